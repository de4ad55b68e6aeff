import calls { Seen }
import tasks
import test_tabs { BrowserTab, css }
import server/scenarios { TestClient, becomes_true, kill, start, wait }
import ../share/garment { Color, Garment, Kind }
import ../share/votes { Tally }
import ../share/weights { Outcome, Sales }
import ./collections
import ./drafts
import ./helpers {
  Team, collection_closed_with_votes, column, enter, head_buyer, joined, new_team, open_draft,
  open_plan, opened, png, ranking_on, review_of, setting_photo, signed_in, sold, unsaved_plan,
  verdict_on, vote, voted_on,
}
import ./history
import ./main { play }
import ./photos
import ./plans
import ./samples
import ./verdicts

with scenarios, test_tabs

const coat = Garment {
  name: "Coat",
  kind: Kind.coat,
  color: Color.olive,
  price: 900,
  target: 100,
  notes: "Wool",
}

// Coat has a photo, closes at 5–10 and isn't made.
fn lost_coat(team: Team) -> Text {
  Team { hale, ali, can, ece } = team
  draft_id = hale.send(Server.drafts.add(coat))
  hale.send(setting_photo(draft_id))
  id = open_draft(hale, draft_id)
  vote(ali, id, :yes)
  for voter in [can, ece] { vote(voter, id, :no) }
  hale.send(Server.verdicts.close(id))
  enter(hale, id, :not_made)
  id
}

fn draft_count(buyer: TestClient) -> Int { buyer.send(Server.drafts.list()).size }

// The words of the screen's links to other tries.
fn links_on(tab: BrowserTab) -> List<Text> { tab.texts(css(".try-link")) }

fn id_on(tab: BrowserTab) -> Text {
  Text(tab.address().cut_last('/').1 else panic("it has no id"))
}

fn rename_draft(tab: BrowserTab, name: Str, price: Str = "700", target: Str = "80") {
  tab.click("Edit")
  tab.type("Name", name)
  tab.type("Price in lira", price)
  tab.type("Sales target", target)
  tab.click("Save draft")
}

fn open_by_button(tab: BrowserTab) {
  tab.click("Open the vote")
  tab.click("Open it")
}

test "whatever its verdict or outcome, trying a sample again adds a draft and changes nothing else" {
  play(() => {
    (hale, ali, can) = (head_buyer(), joined("Ali"), joined("Can"))
    (yes, no): (List<TestClient>, List<TestClient>) = each(([ali], []), ([], [ali]), ([ali], [can]))
    id = voted_on(hale, "Coat", yes, no)
    enter(hale, id, each(Outcome.undecided, :not_made, :in_production, sold(150)))
    (page, weight) = (ali.send(Server.samples.get(id)), ali.send(Server.history.my_weight()))
    draft = hale.send(Server.drafts.get(hale.send(Server.tries.add(id))))
    expect draft.garment == page.sample.garment and draft_count(hale) == 1
    expect ali.send(Server.samples.get(id)) == page
    expect ali.send(Server.history.my_weight()) == weight
  })
}

test "only a head buyer tries a sample again, only a closed one, and only once" {
  play(() => {
    (hale, ali) = (head_buyer(), joined("Ali"))
    (skirt, tee) = (voted_on(hale, "Skirt", [ali], []), opened(hale, "Tee"))
    expect ali.send(Server.tries.add(skirt)) fails e and e.kind is :forbidden
    expect hale.send(Server.tries.add(tee)) fails e
      and e.message == "Close the vote on this sample first."
    expect draft_count(hale) == 0

    (again, tried) = (Server.tries.add(skirt), "This sample has already been tried again.")
    draft_id = hale.send(again)
    expect hale.send(Server.tries.add(draft_id)) fails e and e.kind is :not_found
    expect hale.send(again) fails e and e.message == tried
    second = open_draft(hale, draft_id)
    expect hale.send(again) fails e and e.message == tried
    vote(ali, second, :yes)
    hale.send(Server.verdicts.close(second))
    expect hale.send(again) fails e and e.message == tried
    expect draft_count(hale) == 0
  })
}

test "two buyers who try a sample again at once make one draft" {
  play(() => {
    buyers = [head_buyer(), signed_in("admin")]
    again = Server.tries.add(voted_on(buyers[0], "Skirt", [buyers[0]], []))
    replies = simulate(only: [], () => tasks.map_index(2, i => buyers[i].post_call(again)))
    expect replies.map(reply => reply.status()).sorted() == [200, 400]
    expect draft_count(buyers[0]) == 1
  })
}

test "a try is saved once, even if the server crashes or its disk fails" {
  play(() => {
    hale = head_buyer()
    again = Server.tries.add(voted_on(hale, "Skirt", [hale], []))
    same_call = hale.with_header("idempotency-key", "again")
    _ = simulate(() => same_call.post_call(again))
    draft_id = same_call.send(again)
    expect hale.send(Server.drafts.list()).map(it => it.id) == [draft_id]
  })
}

type PhotoFate = replaced | removed | deleted

test "the earlier sample keeps its photo, whatever becomes of the draft's" {
  play(() => {
    team = new_team()
    (hale, id) = (team.hale, lost_coat(team))
    photo = png()
    draft = hale.send(Server.drafts.get(hale.send(Server.tries.add(id))))
    expect hale.get("/photos/{draft.id}").bytes() == photo
    expect team.ali.get("/photos/{draft.id}").status() == 404
    match each(PhotoFate.replaced, :removed, :deleted) {
      :replaced => hale.send(setting_photo(draft.id, "GIF89a, another picture".bytes))
      :removed => hale.send(Server.photos.remove(Seen.of(draft)))
      :deleted => hale.send(Server.drafts.delete(Seen.of(draft)))
    }

    wait(48h, jumps: 8)  // The store clears away unused files later.
    kill()
    start([])
    expect hale.get("/photos/{draft.id}").bytes() != photo
    expect team.ali.get("/photos/{id}").bytes() == photo
  })
}

test "Coat is tried again as Short coat, and that as Cropped coat" {
  set_time_limit(2m)
  play(() => {
    team = new_team()
    (hale, first) = (team.hale, lost_coat(team))
    office = hale.open_tab("/samples/{first}")
    expect links_on(office) == []
    office.click("Try again")
    draft = hale.send(Server.drafts.get(id_on(office)))
    expect office.texts(css("h1")) == ["Coat"] and links_on(office) == ["Another try at Coat"]
    expect draft.garment == coat and office.count(css(".picture img")) == 1

    rename_draft(office, "Short coat")
    office.click("Another try at Coat")
    expect links_on(office) == ["Tried again as Short coat"] and not office.is_visible("Try again")
    expect office.texts(css(".facts dd")) == ["100 pieces", "₺900.00"]
    office.click("Tried again as Short coat")
    expect office.address() == "/desk/drafts/{draft.id}"
    expect office.texts(css(".facts dd")) == ["80 pieces", "₺700.00"]

    // The new try has its own votes, target and sales.
    open_by_button(office)
    second = id_on(office)
    expect hale.send(Server.samples.list_open()).map(it => it.poll.turnout) == [0]
    tab = team.ali.open_tab("/samples/{second}")
    tab.click("Another try at Coat")
    expect tab.address() == "/samples/{first}"
    tab.click("Tried again as Short coat")
    expect tab.address() == "/samples/{second}"
    for voter in [team.ali, team.can] { vote(voter, second, :yes) }
    vote(team.ece, second, :no)
    hale.send(Server.verdicts.close(second))
    enter(hale, second, :sold(Sales { made: 120, sold: 90 }))
    expect verdict_on(hale, second).weighted == Tally { yes: 10, no: 5 }
    expect [team.ali, team.can, team.ece].map(it => Int(it.send(Server.history.my_weight())))
      == [6, 6, 4]
    expect verdict_on(hale, first).weighted == Tally { yes: 5, no: 10 }
    expect review_of(hale, first).standing.outcome is :not_made
    tab.visit("/weight")
    expect column(tab, 1).sorted() == ["Coat", "Short coat"]

    // Each links only to its neighbors.
    office.reload()
    office.click("Try again")
    rename_draft(office, "Cropped coat")
    open_by_button(office)
    third = id_on(office)
    for is_restarted in [false, true] {
      if is_restarted {
        kill()
        start([])
      }

      tab.visit("/samples/{first}")
      expect links_on(tab) == ["Tried again as Short coat"]
      tab.click("Tried again as Short coat")
      expect links_on(tab) == ["Another try at Coat", "Tried again as Cropped coat"]
      tab.click("Tried again as Cropped coat")
      expect tab.address() == "/samples/{third}" and links_on(tab) == ["Another try at Short coat"]
      tab.click("Another try at Short coat")
      expect tab.address() == "/samples/{second}"
    }
  })
}

test "a second buyer's request is refused, and deleting the draft brings the button back" {
  play(() => {
    (hale, admin) = (head_buyer(), signed_in("admin"))
    skirt = voted_on(hale, "Skirt", [hale], [])
    (office, other) = (hale.open_tab("/samples/{skirt}"), admin.open_tab("/samples/{skirt}"))
    other.set_network(:late_request(5s))
    other.click("Try again")
    office.click("Try again")
    wait(10s)
    expect other.is_visible("This sample has already been tried again.")
    expect draft_count(hale) == 1 and office.count(css(".picture .sketch")) == 1

    office.click("Delete")
    office.click("Delete it")
    office.visit("/samples/{skirt}")
    expect links_on(office) == [] and draft_count(hale) == 0
    office.click("Try again")
    expect links_on(office) == ["Another try at Skirt"] and draft_count(hale) == 1
  })
}

test "the buyer lands on the one new draft, even if the reply is lost or late" {
  play(() => {
    hale = head_buyer()
    tab = hale.open_tab("/samples/{voted_on(hale, "Skirt", [hale], [])}")
    tab.set_network(each(:lost_reply(1), :late_reply(5s), :repeat(5s)))
    tab.click("Try again")
    wait(30s)
    expect links_on(tab) == ["Another try at Skirt"]
    expect hale.send(Server.drafts.list()).map(it => it.id) == [id_on(tab)]
  })
}

test "the button is only for a head buyer, on a closed sample" {
  play(() => {
    (hale, ali) = (head_buyer(), joined("Ali"))
    (skirt, tee) = (voted_on(hale, "Skirt", [ali], []), opened(hale, "Tee"))
    expect hale.open_tab("/samples/{skirt}").is_visible("Try again")
    expect not ali.open_tab("/samples/{skirt}").is_visible("Try again")
    expect not hale.open_tab("/samples/{tee}").is_visible("Try again")
  })
}

test "the team only learns of a next try while it isn't a draft" {
  play(() => {
    (hale, ali) = (head_buyer(), joined("Ali"))
    first = voted_on(hale, "Coat", [ali], [])
    office = hale.open_tab("/samples/{first}")
    office.click("Try again")
    rename_draft(office, "Short coat")
    tab = ali.open_tab("/samples/{first}")
    expect links_on(tab) == [] and not tab.received_text().contains("Short coat")
    expect ali.send(Server.tries.links(id_on(office))) == Links { earlier: none, next: none }

    open_by_button(office)
    expect becomes_true(15s, () => links_on(tab) == ["Tried again as Short coat"])
    office.click("Withdraw")
    office.click("Withdraw it")
    expect becomes_true(15s, () => links_on(tab) == [])
    office.click("Another try at Coat")
    office.click("Tried again as Short coat")
    expect office.is_visible("Draft") and office.texts(css("h1")) == ["Short coat"]
  })
}

// Whether each of the earlier samples links to the one that's in its place in `next_ids`, and back.
fn are_linked(buyer: TestClient, earlier_ids: [Text], next_ids: [Text]) -> Bool {
  earlier_ids.map(id => buyer.send(Server.tries.links(id)).next?.id else "") == next_ids
    and next_ids.map(id => buyer.send(Server.tries.links(id)).earlier?.id else "") == earlier_ids
}

test "samples that tied for a place stay linked to their run-off, which leaves the tie alone" {
  play(() => {
    Team { hale, ali, can, ece } = new_team()
    summer = collection_closed_with_votes(hale, 2, [
      ("Dress", [ali, can, ece], []),
      ("Coat", [ali], []),
      ("Skirt", [ali], []),
    ])
    tied = summer.samples[1..]
    draft_ids = tied.map(id => hale.send(Server.tries.add(id)))
    office = hale.open_tab("/desk/drafts/{draft_ids[0]}")
    expect office.is_visible("Open the vote") and not office.is_visible("Collection: Summer")

    plan = unsaved_plan([draft_ids[0], draft_ids[1]], places: 1, name: "Run-off")
    withdrawn = open_plan(hale, hale.send(Server.plans.add(plan)))
    expect are_linked(hale, tied, withdrawn.samples)
    plan_id = hale.send(Server.collections.withdraw(withdrawn.id))
    expect are_linked(hale, tied, hale.send(Server.plans.get(plan_id)).plan.draft_ids)
    run_off = open_plan(hale, plan_id)
    expect are_linked(hale, tied, run_off.samples)

    vote(ali, run_off.samples[0], :yes)
    vote(ali, run_off.samples[1], :no)
    hale.send(Server.verdicts.close_collection(run_off.id))
    expect are_linked(hale, tied, run_off.samples)
    expect ranking_on(ali.open_tab("/collections/{run_off.id}"))
      == ["1 | Coat | Picked | Yes 5–0 | Yes 1–0 | 1", "2 | Skirt |  | No 0–5 | No 0–1 | 2"]
    expect ranking_on(ali.open_tab("/collections/{summer.id}")) == [
      "1 | Dress | Picked | Yes 15–0 | Yes 3–0 | 1",
      "2 | Coat | Tied for a place | Yes 5–0 | Yes 1–0 | 2",
      "2 | Skirt | Tied for a place | Yes 5–0 | Yes 1–0 | 2",
    ]
  })
}

test "the button and the links are in Turkish too" {
  play(() => {
    hale = head_buyer()
    tab = hale.open_tab("/samples/{voted_on(hale, "Kaban", [hale], [])}?lang=tr")
    tab.click("Yeniden dene")
    tab.click("Kaban için yeni bir deneme")
    expect links_on(tab) == ["Kaban adıyla yeniden denendi"]
  })
}
