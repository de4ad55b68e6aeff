// How a call is judged by what sold, and what that makes a person's vote weigh.
import ./garment { Pieces }
import ./votes { Choice, Weight }

pub type PiecesSold = Int where 0 <= it <= 1_000_000, "Enter a whole number from 0 to 1,000,000."

pub data Sales { made: Pieces, sold: PiecesSold }
  where sold <= made, "You can't sell more than were made."

// What became of a sample after its verdict.
pub type Outcome = undecided | not_made | in_production | sold(Sales)

pub type Judgment = right | wrong | unjudged

// How sales compare with their target. If the shop ran out first, nobody knows whether they'd have
// reached it.
pub type Showing = met | missed | sold_out_below

pub fn Sales.showing(self, target: Pieces) -> Showing {
  if @sold >= target { :met } else if @sold == @made { :sold_out_below } else { :missed }
}

pub fn judge(choice: Choice, target: Pieces, outcome: Outcome) -> Judgment {
  claim match (outcome, choice) {
    (:sold(sales), _) if sales.sold == sales.made and sales.made < target => result is :unjudged
    (:sold(sales), :yes) => if sales.sold >= target { result is :right } else { result is :wrong }
    (:sold(sales), :no) => if sales.sold < target { result is :right } else { result is :wrong }
    else => result is :unjudged
  }

  :sold(sales) = outcome else return :unjudged
  match sales.showing(target) {
    :met => if choice is :yes { :right } else { :wrong }
    :missed => if choice is :no { :right } else { :wrong }
    :sold_out_below => :unjudged
  }
}

pub const starting_weight = 5

// A person's right and wrong calls.
pub data Score { right: Size = 0, wrong: Size = 0 }

pub fn Score.of(judgments: [Judgment]) -> Score {
  claim result.right == judgments.count(it => it is :right)
  claim result.wrong == judgments.count(it => it is :wrong)

  Score { right: judgments.count(it => it is :right), wrong: judgments.count(it => it is :wrong) }
}

// The sum before it's kept between one and ten.
pub fn Score.total(self) -> Int { starting_weight + @right - @wrong }

pub fn Score.weight(self) -> Weight {
  claim result == max(1, min(10, 5 + @right - @wrong))

  @total().clamp(1, 10)
}

// The weight before any of these judgments, and then after each.
pub fn running(judgments: [Judgment]) -> List<Weight> {
  claim result.size == judgments.size + 1
  claim every i in 0..=judgments.size { result[i] == Score.of(judgments[..i]).weight() }

  var score = Score {}, so_far: List<Weight> = [starting_weight]
  for judgment in judgments {
    if judgment is :right { score.right += 1 }
    if judgment is :wrong { score.wrong += 1 }
    so_far.push(score.weight())
  }

  so_far
}

// Nobody loses by being right, or gains by being wrong, and no one call moves a weight by over 1.
pub proof fn one_more_call_is_fair(earlier: [Judgment], latest: Judgment) {
  require earlier.size < Size.max_items()

  spec change = Score.of(earlier + [latest]).weight() - Score.of(earlier).weight()
  claim match latest {
    :right => 0 <= change <= 1
    :wrong => -1 <= change <= 0
    :unjudged => change == 0
  }
}
