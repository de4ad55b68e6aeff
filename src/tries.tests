import calls { Seen }
import tasks
import server/scenarios { TestClient, kill, start, wait }
import ../share/garment { Color, Garment, Kind }
import ../share/weights { Outcome }
import ./account { joined, signed_in }
import ./collections { Team, new_team }
import ./drafts { head_buyer }
import ./main { play }
import ./outcomes { enter, sold, voted_on }
import ./photos { setting_photo }
import ./samples { opened }
import ./voting { vote }
import ./verdicts
import ./history

with scenarios

const coat = Garment {
  name: "Coat",
  kind: Kind.coat,
  color: Color.olive,
  price: 900,
  target: 100,
  notes: "Wool",
}

// Coat has a photo, closes at 5–10 and isn't made.
fn lost_coat(team: Team) -> Text {
  Team { hale, ali, can, ece } = team
  draft_id = hale.send(Server.drafts.add(coat))
  hale.send(setting_photo(draft_id))
  id = open_draft(hale, draft_id)
  vote(ali, id, :yes)
  for voter in [can, ece] { vote(voter, id, :no) }
  hale.send(Server.verdicts.close(id))
  enter(hale, id, :not_made)
  id
}

fn open_draft(buyer: TestClient, id: Text) -> Text {
  buyer.send(Server.samples.open_vote(Seen.of(buyer.send(Server.drafts.get(id)))))
}

fn draft_count(buyer: TestClient) -> Int { buyer.send(Server.drafts.list()).size }

test "whatever its verdict or outcome, trying a sample again adds a draft and changes nothing else" {
  play(() => {
    (hale, ali, can) = (head_buyer(), joined("Ali"), joined("Can"))
    (yes, no): (List<TestClient>, List<TestClient>) = each(([ali], []), ([], [ali]), ([ali], [can]))
    id = voted_on(hale, "Coat", yes, no)
    enter(hale, id, each(Outcome.undecided, :not_made, :in_production, sold(150)))
    (page, weight) = (ali.send(Server.samples.get(id)), ali.send(Server.history.my_weight()))
    draft = hale.send(Server.drafts.get(hale.send(Server.tries.add(id))))
    expect draft.garment == page.sample.garment and draft_count(hale) == 1
    expect ali.send(Server.samples.get(id)) == page
    expect ali.send(Server.history.my_weight()) == weight
  })
}

test "only a head buyer tries a sample again, only a closed one, and only once" {
  play(() => {
    (hale, ali) = (head_buyer(), joined("Ali"))
    (skirt, tee) = (voted_on(hale, "Skirt", [ali], []), opened(hale, "Tee"))
    expect ali.send(Server.tries.add(skirt)) fails e and e.kind is :forbidden
    expect hale.send(Server.tries.add(tee)) fails e
      and e.message == "Close the vote on this sample first."
    expect draft_count(hale) == 0

    (again, tried) = (Server.tries.add(skirt), "This sample has already been tried again.")
    draft_id = hale.send(again)
    expect hale.send(Server.tries.add(draft_id)) fails e and e.kind is :not_found
    expect hale.send(again) fails e and e.message == tried
    second = open_draft(hale, draft_id)
    expect hale.send(again) fails e and e.message == tried
    vote(ali, second, :yes)
    hale.send(Server.verdicts.close(second))
    expect hale.send(again) fails e and e.message == tried
    expect draft_count(hale) == 0
  })
}

test "two buyers who try a sample again at once make one draft" {
  play(() => {
    buyers = [head_buyer(), signed_in("admin")]
    again = Server.tries.add(voted_on(buyers[0], "Skirt", [buyers[0]], []))
    replies = simulate(only: [], () => tasks.map_index(2, i => buyers[i].post_call(again)))
    expect replies.map(reply => reply.status()).sorted() == [200, 400]
    expect draft_count(buyers[0]) == 1
  })
}

test "a try is saved once, even if the server crashes or its disk fails" {
  play(() => {
    hale = head_buyer()
    again = Server.tries.add(voted_on(hale, "Skirt", [hale], []))
    same_call = hale.with_header("idempotency-key", "again")
    _ = simulate(() => same_call.post_call(again))
    draft_id = same_call.send(again)
    expect hale.send(Server.drafts.list()).map(it => it.id) == [draft_id]
  })
}

type PhotoFate = replaced | removed | deleted

test "the earlier sample keeps its photo, whatever becomes of the draft's" {
  play(() => {
    team = new_team()
    (hale, id) = (team.hale, lost_coat(team))
    photo = hale.get("/photos/{id}").body
    draft = hale.send(Server.drafts.get(hale.send(Server.tries.add(id))))
    expect hale.get("/photos/{draft.id}").body == photo
    expect team.ali.get("/photos/{draft.id}").status() == 404
    match each(PhotoFate.replaced, :removed, :deleted) {
      :replaced => hale.send(setting_photo(draft.id, "GIF89a, another picture".bytes))
      :removed => hale.send(Server.photos.remove(Seen.of(draft)))
      :deleted => hale.send(Server.drafts.delete(Seen.of(draft)))
    }

    wait(48h, jumps: 8)  // The store clears away unused files later.
    kill()
    start([])
    expect hale.get("/photos/{draft.id}").body != photo
    expect team.ali.get("/photos/{id}").body == photo
  })
}
