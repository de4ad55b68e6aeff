import server/scenarios { TestClient, kill, start }
import ../share/garment { Name }
import ../share/votes { Tally }
import ../share/weights { PiecesSold, Sales }
import ./account { joined, signed_in }
import ./drafts { head_buyer }
import ./main { play }
import ./samples { opened }
import ./verdicts { review_of, verdict_on }
import ./voting { vote }

with scenarios

// Holds a whole vote on a sample whose target is 100, and returns its id.
pub fn voted_on(buyer: TestClient, name: Name, yes: [TestClient], no: [TestClient]) -> Text {
  id = opened(buyer, name, 100)
  for voter in yes { vote(voter, id, :yes) }
  for voter in no { vote(voter, id, :no) }
  buyer.send(Server.verdicts.close(id))
  id
}

pub fn enter(buyer: TestClient, id: Text, outcome: Outcome) {
  buyer.send(Server.outcomes.record(Seen.of(review_of(buyer, id).standing), outcome))
}

pub fn sold(count: PiecesSold) -> Outcome { :sold(Sales { made: 200, sold: count }) }

test "sales move the weights in the next verdict, and unmade samples don't" {
  play(() => {
    (hale, ali, can) = (head_buyer(), joined("Ali"), joined("Can"))
    enter(hale, voted_on(hale, "Met", [ali], [can]), sold(100))
    enter(hale, voted_on(hale, "Missed", [can], [ali]), sold(99))
    enter(hale, voted_on(hale, "Dropped", [ali], [can]), :not_made)
    enter(hale, voted_on(hale, "Being sewn", [ali], [can]), :in_production)
    _ = voted_on(hale, "Undecided", [ali], [can])
    verdict = verdict_on(ali, voted_on(hale, "Next", [ali], [can, hale]))
    expect verdict.votes.map(it => "{it.name} {it.weight}") == ["Ali 7", "Hale 5", "Can 3"]
    expect verdict.weighted == Tally { yes: 7, no: 8 }
  })
}

test "a vote weighs what its voter did at the close, and not when it was cast" {
  play(() => {
    (hale, ali) = (head_buyer(), joined("Ali"))
    (earlier, coat) = (voted_on(hale, "Earlier", [ali], []), opened(hale, "Coat"))
    vote(ali, coat, :yes)
    enter(hale, earlier, sold(150))
    hale.send(Server.verdicts.close(coat))
    expect verdict_on(ali, coat).weighted == Tally { yes: 6, no: 0 }
  })
}

test "no later sale, correction or restart alters a verdict" {
  play(() => {
    (hale, ali, can) = (head_buyer(), joined("Ali"), joined("Can"))
    first = voted_on(hale, "First", [ali], [can])
    enter(hale, first, sold(150))
    second = voted_on(hale, "Second", [ali], [can])
    reached = verdict_on(ali, second)
    expect reached.weighted == Tally { yes: 6, no: 4 }

    enter(hale, first, sold(15))
    enter(hale, second, sold(0))
    kill()
    start([])
    expect verdict_on(ali, second) == reached
    expect verdict_on(ali, voted_on(hale, "Third", [ali], [can])).weighted
      == Tally { yes: 3, no: 7 }
  })
}

test "only a head buyer enters sales, and only after the close" {
  play(() => {
    (hale, ali) = (head_buyer(), joined("Ali"))
    expect enter(ali, voted_on(hale, "Coat", [ali], []), sold(200)) fails e and e.kind is :forbidden
    open = Seen.of(Standing { sample_id: opened(hale, "Skirt"), outcome: :undecided, revision: 0 })
    expect hale.send(Server.outcomes.record(open, sold(200))) fails e
      and e.message == "Close the vote on this sample first."
  })
}

test "one buyer's sales aren't overwritten from another's old screen" {
  play(() => {
    hale = head_buyer()
    coat = voted_on(hale, "Coat", [hale], [])
    stale = Seen.of(review_of(hale, coat).standing)
    enter(signed_in("admin"), coat, sold(150))
    expect hale.send(Server.outcomes.record(stale, :not_made)) fails e
      and e.code == "changed_elsewhere"
    expect review_of(hale, coat).standing.outcome == sold(150)
  })
}

test "the server itself refuses more sold than made" {
  play(() => {
    hale = head_buyer()
    coat = voted_on(hale, "Coat", [hale], [])
    call = Server.outcomes.record(Seen.of(review_of(hale, coat).standing), sold(177))
    count = each("200", "201", "-1")
    reply =
      hale.post("/_calls/outcomes/record", call.body.replace(`"sold":177`, "\"sold\":{count}"))
    expect (reply.status() == 200) == (count == "200")
  })
}
