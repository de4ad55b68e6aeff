// What became of a sample, and what that did to the reader's own call.
import locale
import messages { translate }
import ../../share/garment { Pieces }
import ../../share/weights { Sales, judge }
import ../../src/outcomes { ShownEntry }
import ../../src/samples { Review }
import ./garment_words
import ./outcome_forms { OutcomeButtons }
import ./outcome_words { JudgmentMark, describe }
import ./verdict { known_as, side_name }

table Say               | text: Literal? {
  you_voted(side: Text) | `Your vote: {side}`
}

Say is translated

pub view OutcomeCard(review: Review, target: Pieces, is_buyer: Bool) {
  live outcome = review.standing.outcome

  <div id="outcome" class="card stack">
    <h2>{describe(@outcome)}</h2>
    match @outcome {
      :undecided => <p class="muted">{translate("The head buyer decides whether it's made.")}</p>
      :not_made => <p class="muted">
        {translate("A sample that isn't made changes nobody's weight.")}
      </p>
      :in_production => <p class="muted">
        {translate("Weights will move when its sales are entered.")}
      </p>
      :sold(sales) => {
        <SalesMeter sales={sales} target={target}/>
        if sales.showing(target) is :sold_out_below {
          <p class="muted">
            {translate("A run that sells out below its target changes nobody's weight.")}
          </p>
        }
      }
    }
    if @outcome is :sold(_) and review.verdict.votes.first_where(it => it.is_mine) is some(mine) {
      <p id="my-call" class="row">
        <span>{say(:you_voted(side_name(mine.choice)))}</span>
        <JudgmentMark judgment={judge(mine.choice, target, @outcome)}/>
      </p>
    }
    if is_buyer {
      <OutcomeButtons standing={review.standing} target={target}/>
    }
    if not review.log.is_empty() { <OutcomeLog entries={review.log}/> }
  </div>
}

// The track is what was made, the fill is what sold, and the line is the target.
view SalesMeter(sales: Sales, target: Pieces) {
  live whole = max(Int(sales.made), Int(target))
  live target_at = target * 100 / @whole

  <svg class="meter {sales.showing(target).name}" aria-hidden="true">
    <rect class="made" y="4" width="{sales.made * 100 / @whole}%" height="14" rx="3"/>
    <rect class="sold" y="4" width="{sales.sold * 100 / @whole}%" height="14" rx="3"/>
    <line x1="{@target_at}%" x2="{@target_at}%" y1="0" y2="24"/>
    <text x="{@target_at}%" y="38" text-anchor={if @target_at < 40 { "start" } else { "end" }}>
      {garment_words.target(target)}
    </text>
  </svg>
}

view OutcomeLog(entries: List<ShownEntry>) {
  <details>
    <summary>{translate("Who entered what")}</summary>
    <ul id="log" class="list">
      for i, entry in entries key i {
        name = known_as(entry.entered_by, entry.entered_by_now)
        <li>
          <div>
            <span>{describe(entry.outcome)}</span>
            <small>"{name} · {locale.date_time(entry.entered_at)}"</small>
          </div>
        </li>
      }
    </ul>
  </details>
}
