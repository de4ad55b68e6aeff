import calls { Edit }
import tasks
import test_tabs { css }
import server/scenarios { TestClient, becomes_true }
import ../share/garment { Garment }
import ./drafts
import ./helpers {
  Team, closed_collection_of_five, collection_closed_with_votes, collection_in_preparation,
  collection_open_for_votes, column, drafted, enter, head_buyer, joined, new_team, open_draft,
  open_plan, opened, ranking_on, review_of, seen_plan, setting_photo, signed_in, sold,
  team_with_a_past, unsaved_plan, updating, verdict_on, vote, voted_on,
}
import ./main { play }
import ./verdicts
import ./voting

with scenarios, test_tabs

fn open_names(viewer: TestClient) -> List<Text> {
  viewer.send(Server.samples.list_open()).map(it => Text(it.sample.garment.name))
}

test "the team sees a collection once it opens, which is only on what the buyer has seen" {
  play(() => {
    team = team_with_a_past()
    id = collection_in_preparation(team.hale, ["Dress", "Coat", "Skirt", "Tee", "Blouse"])
    (office, tab) = (team.hale.open_tab("/desk/collections/{id}"), team.ali.open_tab("/"))
    expect not tab.received_text().contains("Summer")

    coat = team.hale.send(Server.drafts.list())[1]
    dearer = Edit.of(coat.garment, Garment { ..coat.garment, price: 950 })
    _ = signed_in("admin").send(Server.drafts.update(coat.id, dearer))
    expect becomes_true(15s, () => office.has_text(css("#drafts"), "₺950.00"))
    office.click("Open the votes")
    office.click("Open them")
    expect office.screen().contains("has changed") and open_names(team.hale) == []
    office.click("Open the votes")
    office.click("Open them")
    expect office.is_visible("Voting is open") and not office.is_visible("Edit")

    expect becomes_true(15s, () => tab.is_visible("You've voted on 0 of 5"))
    expect tab.texts(css(".collection :is(h2, hgroup p, h3)"))
      == ["Summer", "2 places", "Dress", "Coat", "Skirt", "Tee", "Blouse"]
    expect tab.count(css(".collection span", text: "100 pieces in 8 weeks")) == 5
  })
}

test "each collection shows my own progress, apart from other samples and other people's votes" {
  play(() => {
    (hale, ali) = (head_buyer(), joined("Ali"))
    (first, _) =
      (collection_open_for_votes(hale, ["Dress", "Coat", "Skirt"]), opened(hale, "Scarf"))
    _ = collection_open_for_votes(hale, ["Tee", "Blouse"])
    vote(hale, first.samples[2], :yes)
    tab = ali.open_tab("/")
    for button in ["Yes to Dress", "No to Coat", "Yes to Scarf"] { tab.click(button) }
    expect tab.texts(css(".progress")) == ["You've voted on 2 of 3", "You've voted on 0 of 2"]
    expect tab.texts(css("#open h3, #open p")) == ["Scarf", "₺900.00 · Target 100"]
    expect tab.is_visible("3 samples are waiting for your vote.")

    tab.click("Coat")
    expect tab.texts(css(".facts dd")) == ["100 pieces in 8 weeks", "₺900.00"]
    tab.click("Collection: Summer")
    expect tab.texts(css("h3")) == ["Dress", "Coat", "Skirt"]
    expect not tab.is_visible("Withdraw the collection")
  })
}

test "a head buyer finds an open collection on the desk, and withdraws it from the team's sight" {
  play(() => {
    (hale, ali) = (head_buyer(), joined("Ali"))
    _ = collection_open_for_votes(hale, ["Dress", "Coat"])
    (office, tab) = (hale.open_tab("/desk"), ali.open_tab("/"))
    office.click("Summer")
    office.click("Withdraw the collection")
    office.click("Withdraw it")
    expect office.is_visible("In preparation") and office.texts(css("h3")) == ["Dress", "Coat"]
    expect becomes_true(15s, () => not tab.is_visible("Summer"))
  })
}

type Meanwhile = price | photo | places | taken_out | deleted

test "nothing opens if the collection or any of its drafts has changed since the buyer saw it" {
  play(() => {
    (hale, admin) = (head_buyer(), signed_in("admin"))
    id = collection_in_preparation(hale, ["Dress", "Coat", "Skirt"])
    stale = seen_plan(hale, id)
    (was, coat) = (stale.value.plan, stale.value.drafts[1])
    match each(Meanwhile.price, :photo, :places, :taken_out, :deleted) {
      :price => {
        dearer = Edit.of(coat.garment, Garment { ..coat.garment, price: 950 })
        _ = admin.send(Server.drafts.update(coat.id, dearer))
      }
      :photo => admin.send(setting_photo(coat.id))
      :places => _ = admin.send(updating(id, places: 3))
      :taken_out => _ = admin.send(updating(id, unticked: [was.draft_ids[2]]))
      :deleted => admin.send(Server.drafts.delete(Seen.of(coat)))
    }

    expect hale.send(Server.collections.open_votes(stale)) fails e and e.code == "changed_elsewhere"
    expect open_names(hale) == []
  })
}

test "a collection needs two samples to open" {
  play(() => {
    hale = head_buyer()
    expect collection_open_for_votes(hale, each([], ["Dress"])) fails e
      and e.message == "A collection needs at least two samples to open."
  })
}

test "once a collection is open, nothing about it changes and no draft joins it" {
  play(() => {
    hale = head_buyer()
    (spare, plan_id) = (drafted(hale, "Tee"), collection_in_preparation(hale, ["Dress", "Coat"]))
    seen = seen_plan(hale, plan_id)
    open_id = open_plan(hale, plan_id).id
    id = each(plan_id, open_id)
    expect hale.send(each(updating(id, places: 3), updating(id, ticked: [spare]))) fails e
      and e.kind is :not_found
    expect hale.send(Server.collections.open_votes(seen)) fails e and e.kind is :not_found
    expect open_names(hale) == ["Dress", "Coat"]
    expect hale.send(Server.drafts.list()).map(it => it.id) == [spare]
  })
}

test "two buyers who open a collection at once open it once" {
  play(() => {
    buyers = [head_buyer(), signed_in("admin")]
    opening = Server.collections.open_votes(
      seen_plan(buyers[0], collection_in_preparation(buyers[0], ["Dress", "Coat"]))
    )
    replies = simulate(only: [], () => tasks.map_index(2, i => buyers[i].post_call(opening)))
    expect replies.count(reply => reply.status() == 200) == 1
    expect open_names(buyers[0]) == ["Dress", "Coat"]
  })
}

test "a sample is withdrawn alone to a draft outside any collection, unless it's the last" {
  play(() => {
    hale = head_buyer()
    ids = collection_open_for_votes(hale, ["Dress", "Coat"]).samples
    _ = open_draft(hale, hale.send(Server.samples.withdraw(ids[1])))
    expect hale.send(Server.samples.withdraw(ids[0])) fails e
      and e.message == "This is the last sample in its collection. Withdraw the whole collection."
    expect hale.send(Server.samples.list_open()).map(it => it.collection is not none)
      == [true, false]
  })
}

test "a withdrawn collection is back in preparation, and none of its votes come back with it" {
  play(() => {
    (hale, ali) = (head_buyer(), joined("Ali"))
    (tee, first) = (opened(hale, "Tee"), collection_open_for_votes(hale, ["Dress", "Coat"]))
    for id in first.samples + [tee] { vote(ali, id, :yes) }
    expect ali.send(Server.collections.withdraw(first.id)) fails e and e.kind is :forbidden
    plan_id = hale.send(Server.collections.withdraw(first.id))
    expect open_names(ali) == ["Tee"]

    was = hale.send(Server.plans.get(plan_id)).plan
    expect was == unsaved_plan(was.draft_ids)
    _ = hale.send(updating(plan_id, places: 1))
    _ = open_plan(hale, plan_id)
    expect vote(ali, first.samples[0], :yes) fails e and e.kind is :not_found
    expect hale.send(Server.collections.withdraw(first.id)) fails e and e.kind is :not_found
    expect ali.send(Server.samples.list_open())
        .map(it => "{it.sample.garment.name} {it.poll.turnout}")
      == ["Tee 1", "Dress 0", "Coat 0"]
  })
}

test "a collection closes all at once, at the weights of that moment, when every sample has a vote" {
  play(() => {
    (hale, ali) = (head_buyer(), joined("Ali"))
    earlier = voted_on(hale, "Earlier", [ali], [])
    open = collection_open_for_votes(hale, ["Dress", "Coat", "Skirt"])
    for id in open.samples[..2] { vote(ali, id, :yes) }
    expect hale.send(Server.verdicts.close(open.samples[0])) fails e
      and e.message == "This sample is in a collection, so its vote closes with the others."

    office = hale.open_tab("/collections/{open.id}")
    office.click("Close the votes")
    office.click("Close them")
    expect office.is_visible("The collection can't close yet, since nobody has voted on: Skirt")
    expect open_names(ali) == ["Dress", "Coat", "Skirt"]

    office.click("Skirt")
    expect not office.is_visible("Close the vote")
    office.click("Withdraw")
    office.click("Withdraw it")
    expect office.is_visible("Open the vote") and not office.is_visible("Collection: Summer")
    expect ali.open_tab("/").is_visible("You've voted on 2 of 2")

    enter(hale, earlier, sold(150))
    office.visit("/collections/{open.id}")
    office.click("Close the votes")
    office.click("Close them")
    reached = open.samples[..2].map(id => verdict_on(ali, id))
    expect reached.map(it => it.weighted.yes) == [6, 6]
    expect reached[0].closed_at == reached[1].closed_at
    expect column(office, 2) == ["Dress", "Coat"]
  })
}

test "only a head buyer closes a collection, and then it can't be closed again or withdrawn" {
  play(() => {
    (hale, ali) = (head_buyer(), joined("Ali"))
    open = collection_open_for_votes(hale, ["Dress", "Coat"])
    closing = Server.verdicts.close_collection(open.id)
    expect hale.send(closing) fails e and e.message.ends_with("nobody has voted on: Dress, Coat")
    for id in open.samples { vote(ali, id, :yes) }
    expect ali.send(closing) fails e and e.kind is :forbidden
    hale.send(closing)
    closed = "This collection has already closed."
    expect hale.send(closing) fails e and e.message == closed
    expect hale.send(Server.collections.withdraw(open.id)) fails e and e.message == closed
    expect hale.send(Server.samples.withdraw(open.samples[0])) fails e and e.kind is :invalid
  })
}

test "when a vote, a take-back and sales race the close, it's all or none, with one weight each" {
  play(() => {
    (hale, ali, can) = (head_buyer(), joined("Ali"), joined("Can"))
    earlier = Seen.of(review_of(hale, voted_on(hale, "Earlier", [ali], [])).standing)
    open = collection_open_for_votes(hale, ["Dress", "Coat", "Skirt"])
    for id in open.samples { vote(ali, id, :yes) }
    replies = simulate(only: [], () => {
      tasks.map_index(4, i => match i {
        0 => hale.post_call(Server.verdicts.close_collection(open.id))
        1 => can.post_call(Server.voting.cast(open.samples[0], :no))
        2 => ali.post_call(Server.voting.take_back(open.samples[2]))
        else => hale.post_call(Server.outcomes.record(earlier, sold(150)))
      })
    })

    was_accepted = replies.map(reply => reply.status() == 200)
    expect was_accepted[0] != was_accepted[2]
    if was_accepted[0] {
      tallies = open.samples.map(id => verdict_on(hale, id).weighted)
      expect tallies.all(it => it.yes == tallies[0].yes)
      expect tallies.map(it => it.no) == [if was_accepted[1] { 5 } else { 0 }, 0, 0]
    } else {
      expect open_names(hale) == ["Dress", "Coat", "Skirt"]
    }
  })
}

test "a collection's close is saved whole and once, even if the server crashes or its disk fails" {
  play(() => {
    (hale, ali) = (head_buyer(), joined("Ali"))
    open = collection_open_for_votes(hale, ["Dress", "Coat"])
    for id in open.samples { vote(ali, id, :yes) }
    same_call = hale.with_header("idempotency-key", "closing")
    _ = simulate(() => same_call.post_call(Server.verdicts.close_collection(open.id)))
    expect open_names(ali).size is 0 | 2
    same_call.send(Server.verdicts.close_collection(open.id))
    expect open.samples.map(id => verdict_on(ali, id).weighted.yes) == [5, 5]
  })
}

test "everyone finds the ranking from Verdicts and from its samples" {
  play(() => {
    team = team_with_a_past()
    _ = closed_collection_of_five(team)
    _ = collection_open_for_votes(team.hale, ["Still open", "Also open"])
    tab = team.ece.open_tab("/verdicts")
    expect tab.texts(css("#rankings :is(a, small)")) == ["Summer", "2 places · Mar 1, 2027"]
    tab.click("Summer")
    expect ranking_on(tab) == [
      "1 | Dress | Picked | Yes 10–3 | Yes 2–1 | 2",
      "2 | Tee | Picked | Yes 6–0 | Yes 2–0 | 1",
      "3 | Coat |  | Yes 7–6 | No 1–2 | 4",
      "4 | Skirt |  | No 6–7 | Yes 2–1 | 2",
      "5 | Blouse |  | No 0–13 | No 0–3 | 5",
    ]
    expect tab.count(css("#ranking .picture")) == 5

    tab.click("Skirt")
    expect tab.texts(css("#said-no b")) == ["Ali"]
    tab.click("Collection: Summer")
    expect ranking_on(tab).size == 5
  })
}

test "the desk lists a closed collection until none of its samples waits for a decision or sales" {
  play(() => {
    (hale, ali) = (head_buyer(), joined("Ali"))
    _ = voted_on(hale, "Scarf", [ali], [])
    closed = collection_closed_with_votes(hale, 2, [
      ("Dress", [ali], []),
      ("Coat", [], [ali]),
      ("Skirt", [], [ali]),
    ])
    (tab, rows) = (hale.open_tab("/desk"), css("#collections :is(a, .badge)"))
    expect tab.texts(rows) == ["Summer", "Closed"]
    tab.click("Summer")
    expect column(tab, 2) == ["Dress", "Coat", "Skirt"]

    enter(hale, closed.samples[0], :in_production)
    for id in closed.samples[1..] { enter(hale, id, :not_made) }
    tab.visit("/desk")
    expect tab.texts(rows) == ["Summer", "Closed"]

    enter(hale, closed.samples[0], sold(150))
    expect becomes_true(15s, () => tab.count(css("#collections")) == 0)
    tab.click("Verdicts")
    expect tab.texts(css("#rankings a")) == ["Summer"]

    enter(hale, closed.samples[1], :in_production)
    tab.visit("/desk?lang=tr")
    expect tab.texts(rows) == ["Summer", "Kapandı"]
  })
}

test "the desk's closed collections come last, with the one that has waited longest first" {
  play(() => {
    hale = head_buyer()
    for places in [Places.of(1), Places.of(2), Places.of(3)].filter_map(it => it) {
      closed =
        collection_closed_with_votes(hale, places, [("Dress", [hale], []), ("Coat", [hale], [])])
      if places == 2 {
        for id in closed.samples { enter(hale, id, :not_made) }
      }
    }

    (_, _) = (
      collection_open_for_votes(hale, ["Tee", "Blouse"], 4),
      collection_in_preparation(hale, [], 5),
    )
    tab = hale.open_tab("/desk")
    expect tab.texts(css("#collections :is(h2, small, .badge)")) == [
      "Collections 4",
      "5 places · 8 weeks on sale", "In preparation",
      "4 places · 8 weeks on sale", "Voting is open",
      "1 place · 8 weeks on sale", "Closed",
      "3 places · 8 weeks on sale", "Closed",
    ]
  })
}

test "on a phone, a card's picture and name are beside its rank, however long the name is" {
  set_time_limit(2m)
  play(() => {
    (hale, ali) = (head_buyer(), joined("Ali"))
    closed = collection_closed_with_votes(hale, 1, [
      ("Dress", [ali], []),
      ("A long linen coat with patch pockets, and a belt at the waist", [], [ali]),
    ])

    for viewer in [hale, ali] {
      tab = viewer.open_tab("/collections/{closed.id}")
      tab.resize(360, 800)
      ranks = tab.bounding_boxes(css("#ranking tbody tr > :first-child"))
      links = tab.bounding_boxes(css("#ranking .sample-link"))
      expect ranks.size == 2 and not tab.overflows_horizontally(css("#ranking"))
      for i, rank in ranks {
        expect rank.x < links[i].x < rank.x + 40.0
        expect links[i].y <= rank.y < links[i].y + links[i].height
      }
    }
  })
}

test "with four places, one stays empty" {
  play(() => {
    team = team_with_a_past()
    tab = team.ali.open_tab("/collections/{closed_collection_of_five(team, places: 4).id}")
    expect column(tab, 3) == ["Picked", "Picked", "Picked", "", ""]
  })
}

test "equals share a rank, and are tied for a place if only some of them fit" {
  play(() => {
    Team { hale, ali, can, ece } = new_team()
    places = Places.of(each(1..=4)) else panic("that's in range")
    closed = collection_closed_with_votes(hale, places, [
      ("Dress", [ali, can, ece], []),
      ("Coat", [ali], []),
      ("Skirt", [ali, can], [ece]),
      ("Tee", [ali], [can]),
    ])
    tab = ali.open_tab("/collections/{closed.id}")
    second = match places {
      1 => ""
      2 => "Tied for a place"
      else => "Picked"
    }

    expect ranking_on(tab) == [
      "1 | Dress | Picked | Yes 15–0 | Yes 3–0 | 1",
      "2 | Coat | {second} | Yes 5–0 | Yes 1–0 | 2",
      "2 | Skirt | {second} | Yes 10–5 | Yes 2–1 | 2",
      "4 | Tee |  | Tie 5–5 | Tie 1–1 | 4",
    ]
  })
}

test "the plain count decides between equal weighted margins" {
  play(() => {
    Team { hale, ali, can, ece } = team_with_a_past()
    closed = collection_closed_with_votes(hale, 1, [
      ("Coat", [ali], [can]),
      ("Skirt", [hale, can, ece], [ali]),
    ])
    expect ranking_on(ali.open_tab("/collections/{closed.id}"))
      == ["1 | Skirt | Picked | Yes 11–7 | Yes 3–1 | 1", "2 | Coat |  | Yes 7–3 | Tie 1–1 | 2"]
  })
}

test "a collection that's withdrawn, reopened and left with one sample ranks just that one" {
  play(() => {
    Team { hale, ali, can, ece: _ } = new_team()
    first = collection_open_for_votes(hale, ["Dress", "Coat"])
    for id in first.samples { vote(ali, id, :no) }
    second = open_plan(hale, hale.send(Server.collections.withdraw(first.id)))
    _ = hale.send(Server.samples.withdraw(second.samples[1]))
    vote(can, second.samples[0], :yes)
    expect hale.send(Server.verdicts.close_collection(first.id)) fails e and e.kind is :not_found
    hale.send(Server.verdicts.close_collection(second.id))
    expect ranking_on(ali.open_tab("/collections/{second.id}"))
      == ["1 | Dress | Picked | Yes 5–0 | Yes 1–0 | 1"]
  })
}
