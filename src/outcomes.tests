import tasks
import test_tabs { BrowserTab, css }
import server/scenarios { TestClient, becomes_true, kill, start, wait }
import ../share/garment { Name }
import ../share/votes { Tally }
import ../share/weights { Sales }
import ./helpers {
  changing, closed_collection_of_five, collection_closed_with_votes, collection_open_for_votes,
  column, enter, head_buyer, joined, opened, ranking_on, review_of, sign_in_by_form, signed_in,
  sold, team_with_a_past, verdict_on, vote, voted_on,
}
import ./history
import ./main { play }
import ./verdicts

with scenarios, test_tabs

test "sales move the weights in the next verdict, and unmade samples don't" {
  play(() => {
    (hale, ali, can) = (head_buyer(), joined("Ali"), joined("Can"))
    enter(hale, voted_on(hale, "Met", [ali], [can]), sold(100))
    enter(hale, voted_on(hale, "Missed", [can], [ali]), sold(99))
    enter(hale, voted_on(hale, "Dropped", [ali], [can]), :not_made)
    enter(hale, voted_on(hale, "Being sewn", [ali], [can]), :in_production)
    _ = voted_on(hale, "Undecided", [ali], [can])
    verdict = verdict_on(ali, voted_on(hale, "Next", [ali], [can, hale]))
    expect verdict.votes.map(it => "{it.name} {it.weight}") == ["Ali 7", "Hale 5", "Can 3"]
    expect verdict.weighted == Tally { yes: 7, no: 8 }
  })
}

test "a vote weighs what its voter did at the close, and not when it was cast" {
  play(() => {
    (hale, ali) = (head_buyer(), joined("Ali"))
    (earlier, coat) = (voted_on(hale, "Earlier", [ali], []), opened(hale, "Coat"))
    vote(ali, coat, :yes)
    enter(hale, earlier, sold(150))
    hale.send(Server.verdicts.close(coat))
    expect verdict_on(ali, coat).weighted == Tally { yes: 6, no: 0 }
  })
}

test "no later sale, correction or restart alters a verdict" {
  play(() => {
    (hale, ali, can) = (head_buyer(), joined("Ali"), joined("Can"))
    first = voted_on(hale, "First", [ali], [can])
    enter(hale, first, sold(150))
    second = voted_on(hale, "Second", [ali], [can])
    reached = verdict_on(ali, second)
    expect reached.weighted == Tally { yes: 6, no: 4 }

    enter(hale, first, sold(15))
    enter(hale, second, sold(0))
    kill()
    start([])
    expect verdict_on(ali, second) == reached
    expect verdict_on(ali, voted_on(hale, "Third", [ali], [can])).weighted
      == Tally { yes: 3, no: 7 }
  })
}

test "only a head buyer enters sales, and only after the close" {
  play(() => {
    (hale, ali) = (head_buyer(), joined("Ali"))
    expect enter(ali, voted_on(hale, "Coat", [ali], []), sold(200)) fails e and e.kind is :forbidden
    open = Seen.of(Standing { sample_id: opened(hale, "Skirt"), outcome: :undecided, revision: 0 })
    expect hale.send(Server.outcomes.record(open, sold(200))) fails e
      and e.message == "Close the vote on this sample first."
  })
}

test "one buyer's sales aren't overwritten from another's old screen" {
  play(() => {
    hale = head_buyer()
    coat = voted_on(hale, "Coat", [hale], [])
    stale = Seen.of(review_of(hale, coat).standing)
    enter(signed_in("admin"), coat, sold(150))
    expect hale.send(Server.outcomes.record(stale, :not_made)) fails e
      and e.code == "changed_elsewhere"
    expect review_of(hale, coat).standing.outcome == sold(150)
  })
}

test "the server itself refuses more sold than made" {
  play(() => {
    hale = head_buyer()
    coat = voted_on(hale, "Coat", [hale], [])
    call = Server.outcomes.record(Seen.of(review_of(hale, coat).standing), sold(177))
    count = each("200", "201", "-1")
    reply =
      hale.post("/_calls/outcomes/record", call.body.replace(`"sold":177`, "\"sold\":{count}"))
    expect (reply.status() == 200) == (count == "200")
  })
}

// ## Through the page

fn save_sales(tab: BrowserTab, made: Str, pieces_sold: Str) {
  tab.type("Pieces made", made)
  tab.type("Pieces sold", pieces_sold)
  tab.click("Save sales")
}

test "a head buyer makes a sample, enters its sales and corrects them, all on the record" {
  play(() => {
    (hale, ali) = (head_buyer(), joined("Ali"))
    address: Text = "/samples/{voted_on(hale, "Coat", [ali], [hale])}"
    office = hale.open_tab(address)
    office.click("Make it")
    office.click("Enter sales")
    save_sales(office, "200", "15")
    expect office.is_visible("Missed its target")
    expect office.texts(css("#my-call > span")) == ["Your vote: No", "Right call"]
    office.click("Correct the sales")
    expect office.value("Pieces made") == "200" and office.value("Pieces sold") == "15"
    save_sales(office, "200", "150")

    tab = ali.open_tab(address)
    expect tab.is_visible("Met its target") and tab.count(css("#outcome button")) == 0
    expect tab.texts(css("#my-call > span")) == ["Your vote: Yes", "Right call"]
    expect tab.attribute(css(".meter .sold"), "width") == "75%"
    expect tab.attribute(css(".meter line"), "x1") == "50%"
    tab.click("Who entered what")
    expect tab.texts(css("#log span"))
      == ["150 sold of 200 made", "15 sold of 200 made", "In production"]
    expect tab.texts(css("#log small")).all(line => line.starts_with("Hale · Mar 1, 2027"))
  })
}

test "the sales form explains an impossible figure, and warns of a run below the target" {
  play(() => {
    hale = head_buyer()
    coat = voted_on(hale, "Coat", [hale], [])
    tab = hale.open_tab("/samples/{coat}")
    tab.click("Don't make it")
    expect tab.is_visible("A sample that isn't made changes nobody's weight.")
    tab.click("Make it after all")
    tab.click("Enter sales")
    save_sales(tab, "99", "120")
    expect tab.is_visible("You can't sell more than were made.")
    expect tab.has_text(
      css("form"),
      "fewer than the target. If every piece sells, no call is right",
    )
    save_sales(tab, "80", "80")
    expect tab.attribute(css(".meter .sold"), "width") == "80%"
      and tab.count(css(".meter.met")) == 0
    tab.click("Correct the sales")
    save_sales(tab, "100", "100")
    expect tab.count(css(".meter.met")) == 1
    tab.click("Correct the sales")
    expect not tab.has_text(css("form"), "fewer than the target")
    tab.click("Remove the sales")
    expect review_of(hale, coat).standing.outcome is :in_production
  })
}

test "a weighted verdict that overrules the count says so, and its bar is drawn by weight" {
  play(() => {
    (hale, ali, can) = (head_buyer(), joined("Ali"), joined("Can"))
    for _ in 0..2 {
      enter(hale, voted_on(hale, "Earlier", [ali], [can, hale]), sold(150))
    }

    tab = can.open_tab("/samples/{voted_on(hale, "Coat", [ali], [can, hale])}")
    expect tab.texts(css("#weighted strong, #weighted p")) == ["Yes", "7 for, 6 against"]
    expect tab.texts(css("#plain strong, #plain p")) == ["No", "1 for, 2 against"]
    expect tab.is_visible("The weights changed the answer here.")
    expect tab.texts(css(".voters .badge")) == ["Weight 7", "Weight 3", "Weight 3"]
    expect tab.attribute(css("#weighted .bar"), "viewBox") == "0 0 13 1"
    expect tab.attribute(css("#weighted .bar .yes"), "width") == "7"
    expect tab.attribute(css("#weighted .bar rect:last-child"), "x") == "10"
    expect tab.attribute(css("#plain .bar"), "viewBox") == "0 0 3 1"
  })
}

test "a sales form that was open during another buyer's correction doesn't silently undo it" {
  play(() => {
    hale = head_buyer()
    coat = voted_on(hale, "Coat", [hale], [])
    enter(hale, coat, sold(10))
    tab = hale.open_tab("/samples/{coat}")
    tab.click("Correct the sales")
    tab.type("Pieces sold", "11")
    enter(signed_in("admin"), coat, sold(150))
    scenarios.wait(each(0s, 20s))
    tab.click("Save sales")
    expect tab.has_text(css("body"), "has changed since")
    expect review_of(hale, coat).standing.outcome == sold(150)
  })
}

// ## A short run that sells out

// What Ali and Ece, who said yes, and Can, who said no, are shown after some sales.
data Shown { status: Text, weights: List<Text>, results: List<Text>, record: Text, red_marks: Int }

fn shown_to(team: [TestClient], id: Text) -> Shown {
  (sample, archive) = (team[0].open_tab("/samples/{id}"), team[0].open_tab("/verdicts"))
  expect sample.texts(css("#weighted strong, #weighted p")) == ["Yes", "10 for, 5 against"]
  (status, records) = (column(archive, 8)[0], archive.texts(css(".stats dd")))
  expect sample.is_visible(status) and records[0] == records[1]

  histories = team.map(person => person.open_tab("/weight"))
  Shown {
    status,
    weights: histories.map(tab => copy tab.texts(css(".sum dd"))[3]),
    results: histories.map(tab => copy column(tab, 7)[0]),
    record: records[0],
    red_marks: sample.count(css(".badge.danger, .meter.missed, #my-call .danger"))
      + archive.count(css(".badge.danger")),
  }
}

test "a run that sells out below its target judges nobody, and any other run does" {
  play(() => {
    (hale, team) = (head_buyer(), ["Ali", "Ece", "Can"].map(name => joined(name)))
    coat = voted_on(hale, "Coat", team[..2], team[2..])
    sold_out = Shown {
      status: "Sold out below target",
      weights: ["5", "5", "5"],
      results: ["No change", "No change", "No change"],
      record: "0 of 0",
      red_marks: 0,
    }

    enter(hale, coat, :sold(Sales { made: 60, sold: 60 }))
    expect shown_to(team, coat) == sold_out

    enter(hale, coat, :sold(Sales { made: 60, sold: 59 }))
    expect shown_to(team, coat) == Shown {
      status: "Missed its target",
      weights: ["4", "4", "6"],
      results: ["Wrong call", "Wrong call", "Right call"],
      record: "0 of 1",
      red_marks: 4,
    }

    enter(hale, coat, :sold(Sales { made: 99, sold: 99 }))
    expect shown_to(team, coat) == sold_out
    expect hale.open_tab("/samples/{coat}?lang=tr").is_visible("Hedefin altında tükendi")

    enter(hale, coat, :sold(Sales { made: 100, sold: 100 }))
    expect shown_to(team, coat) == Shown {
      status: "Met its target",
      weights: ["6", "6", "4"],
      results: ["Right call", "Right call", "Wrong call"],
      record: "1 of 1",
      red_marks: 0,
    }
  })
}

// ## A whole collection in one save

fn type_sales(tab: BrowserTab, name: Str, sold_count: Str, made: Str) {
  tab.type("Decision on {name}", "sold")
  tab.type("{name}: pieces made", made)
  tab.type("{name}: pieces sold", sold_count)
}

fn marked_rows(tab: BrowserTab) -> List<Text> {
  tab.texts(css("#ranking tr:has([aria-invalid=true]) a"))
}

fn entry_counts(viewer: TestClient, ids: [Text]) -> List<Int> {
  ids.map(id => Int(review_of(viewer, id).log.size))
}

test "one save adds an entry for each changed row, or none if a row is invalid" {
  play(() => {
    team = team_with_a_past()
    summer = closed_collection_of_five(team)
    tab = team.hale.open_tab("/collections/{summer.id}")
    ranking = ranking_on(tab)
    type_sales(tab, "Dress", "150", "200")
    type_sales(tab, "Tee", "60", "60")
    type_sales(tab, "Coat", each("201", "", "-1"), "200")
    tab.type("Decision on Skirt", "not_made")
    tab.click("Save changes")
    expect marked_rows(tab) == ["Coat"]
      and entry_counts(team.ali, summer.samples) == [0, 0, 0, 0, 0]
    expect tab.value("Dress: pieces sold") == "150" and tab.value("Coat: pieces made") == "200"

    tab.type("Coat: pieces sold", "40")
    tab.click("Save changes")
    expect marked_rows(tab) == [] and entry_counts(team.ali, summer.samples) == [1, 1, 1, 1, 0]
    expect review_of(team.ali, summer.samples[1]).log[0].entered_by == "Hale"
    expect [team.ali, team.can, team.ece].map(it => it.send(Server.history.my_weight()))
      == [7, 5, 3]
    tab.click("Save changes")
    expect entry_counts(team.ali, summer.samples) == [1, 1, 1, 1, 0] and ranking_on(tab) == ranking

    kill()
    start([])
    later = team.ali.open_tab("/collections/{summer.id}")
    expect ranking_on(later) == ranking and not later.is_visible("Save changes")
    expect later.texts(css("#ranking td:last-child > *")) == [
      "Met its target", "150 sold of 200 made",
      "Sold out below target", "60 sold of 60 made",
      "Missed its target", "40 sold of 200 made",
      "Not made",
      "Not decided",
    ]
  })
}

// Dress has sold 150 and Coat 40, and Hale has the screen open when Admin corrects Dress to 160.
// She may have been sent that before she types, after it, or not at all.
type Arrival = before_typing | after_typing | too_late

fn while_admin_corrects_dress(
  type_changes: fn(BrowserTab),
  check: fn(BrowserTab, TestClient, [Text]),
) {
  arrival = each(Arrival.before_typing, :after_typing, :too_late)
  play(() => {
    (team, admin) = (team_with_a_past(), signed_in("admin"))
    summer = closed_collection_of_five(team)
    ids = summer.samples[..2]
    enter(team.hale, ids[0], sold(150))
    enter(team.hale, ids[1], sold(40))
    tab = team.hale.open_tab("/collections/{summer.id}")
    if arrival is :after_typing { type_changes(tab) }
    if arrival is :too_late { tab.set_network(:offline) }
    enter(admin, ids[0], sold(160))
    if arrival is not :too_late {
      expect becomes_true(15s, () => tab.is_visible("160 sold of 200 made"))
    }

    if arrival is not :after_typing { type_changes(tab) }
    expect tab.is_visible("150 sold of 200 made") == (arrival is :too_late)
    tab.set_network(:ok)
    tab.click("Save changes")
    check(tab, team.ali, ids)
  })
}

fn outcomes_of(viewer: TestClient, ids: [Text]) -> List<Outcome> {
  ids.map(id => review_of(viewer, id).standing.outcome)
}

test "a row that someone else has changed stops the save, until the buyer has been told" {
  while_admin_corrects_dress(
    tab => {
      tab.type("Dress: pieces sold", "155")
      tab.type("Coat: pieces sold", "45")
    },
    (tab, ali, ids) => {
      expect marked_rows(tab) == ["Dress"] and outcomes_of(ali, ids) == [sold(160), sold(40)]
      expect tab.is_visible(
        "This was changed meanwhile to “160 sold of 200 made”. Save again to replace that."
      )
      expect tab.value("Dress: pieces sold") == "155" and tab.value("Coat: pieces sold") == "45"
      tab.click("Save changes")
      expect marked_rows(tab) == [] and outcomes_of(ali, ids) == [sold(155), sold(45)]
    },
  )
}

test "someone else's change to another row is kept, and doesn't stop the save" {
  while_admin_corrects_dress(
    tab => tab.type("Coat: pieces sold", "45"),
    (tab, ali, ids) => {
      expect outcomes_of(ali, ids) == [sold(160), sold(45)] and entry_counts(ali, ids) == [2, 2]
      expect tab.value("Dress: pieces sold") == "160"

      // Her own save isn't taken for someone else's.
      tab.type("Decision on Coat", "in_production")
      tab.click("Save changes")
      expect outcomes_of(ali, ids) == [sold(160), :in_production]
    },
  )
}

test "figures that are being typed stay when someone else removes that row's sales" {
  play(() => {
    team = team_with_a_past()
    summer = closed_collection_of_five(team)
    enter(team.hale, summer.samples[0], sold(150))
    tab = team.hale.open_tab("/collections/{summer.id}")
    tab.type("Dress: pieces sold", "155")
    enter(signed_in("admin"), summer.samples[0], :not_made)
    expect becomes_true(15s, () => not tab.is_visible("150 sold of 200 made"))
    tab.click("Save changes")
    expect marked_rows(tab) == ["Dress"]
    expect tab.value("Dress: pieces sold") == "155" and tab.value("Dress: pieces made") == "200"
  })
}

test "a save is only for a head buyer, and for one row each of the collection's own samples" {
  play(() => {
    team = team_with_a_past()
    (hale, summer) = (copy team.hale, closed_collection_of_five(team))
    first = changing(hale, summer.samples[0], :in_production)
    expect team.ali.send(Server.outcomes.record_all(summer.id, [first])) fails e
      and e.kind is :forbidden

    again = Change {
      seen: Standing { ..first.seen, outcome: :in_production, revision: 1 },
      outcome: :not_made,
    }

    stranger = changing(hale, voted_on(hale, "Scarf", [hale], []), :not_made)
    expect hale.send(Server.outcomes.record_all(summer.id, [
      first,
      each(first, again, stranger),
    ])) fails e and e.message == "Each row has to be a different sample of this collection."
    expect entry_counts(hale, summer.samples) == [0, 0, 0, 0, 0]
  })
}

test "when two saves that share a row race, one is saved whole and the other not at all" {
  play(() => {
    team = team_with_a_past()
    (summer, buyers) = (closed_collection_of_five(team), [copy team.hale, signed_in("admin")])
    saves = List.filled_by(2, i => {
      rows = [summer.samples[i], summer.samples[2]].map(id => changing(buyers[i], id, :not_made))
      Server.outcomes.record_all(summer.id, rows)
    })

    replies = simulate(only: [], () => tasks.map_index(2, i => buyers[i].post_call(saves[i])))
    won = replies.map(reply => Int(reply.status() == 200))
    expect won.sum() == 1 and entry_counts(team.ali, summer.samples) == [won[0], won[1], 1, 0, 0]
  })
}

test "all sixty samples are on the screen, and the first and the last are saved together" {
  play(() => {
    hale = head_buyer()
    names = List.filled_by(60, i => Name.of("No. {i + 1}") else panic("that's short"))
    summer = collection_open_for_votes(hale, names, places: 60)
    for id in summer.samples { vote(hale, id, :yes) }
    hale.send(Server.verdicts.close_collection(summer.id))
    tab = hale.open_tab("/collections/{summer.id}")
    expect column(tab, 3) == List.filled(60, Text("Picked"))
    tab.type("Decision on No. 1", "not_made")
    type_sales(tab, "No. 60", "150", "200")
    tab.click("Save changes")
    expect outcomes_of(hale, [summer.samples[0], summer.samples[59]]) == [:not_made, sold(150)]
    expect entry_counts(hale, summer.samples).sum() == 2
  })
}

test "a marked row and a refused close are explained in Turkish" {
  play(() => {
    team = team_with_a_past()
    summer = closed_collection_of_five(team)
    tab = team.hale.open_tab("/collections/{summer.id}?lang=tr")
    enter(signed_in("admin"), summer.samples[3], :not_made)
    tab.type("Tee için karar", "in_production")
    tab.click("Değişiklikleri kaydet")
    expect tab.texts(css(".field-error"))
      == ["Bu arada “Üretilmedi” olarak değiştirildi. Üzerine yazmak için yeniden kaydedin."]

    tab.visit("/collections/{collection_open_for_votes(team.hale, ["Etek", "Kaban"]).id}")
    tab.click("Oylamaları kapat")
    tab.click("Hepsini kapat")
    expect tab.is_visible(
      "Şu numunelere kimse oy vermediği için koleksiyon henüz kapatılamaz: Etek, Kaban"
    )
  })
}

// ## Rows that haven't been saved

// Summer has closed with Dress, Coat and Skirt, in that order, and Dress has sold 150 of 200.
fn with_summer_on_screen(scene: fn(BrowserTab, TestClient, [Text])) {
  play(() => {
    (hale, ali) = (head_buyer(), joined("Ali"))
    summer = collection_closed_with_votes(hale, 2, [
      ("Dress", [ali], []),
      ("Coat", [ali], []),
      ("Skirt", [ali], []),
    ])
    enter(hale, summer.samples[0], sold(150))
    scene(hale.open_tab("/collections/{summer.id}"), ali, summer.samples)
  })
}

fn unsaved_rows(tab: BrowserTab) -> List<Text> { tab.texts(css("#ranking tr:has(.unsaved) a")) }

test "unsaved rows come back after a link, Back or a reload, until they're saved or discarded" {
  with_summer_on_screen((tab, ali, ids) => {
    tab.type("Dress: pieces sold", "155")
    tab.type("Decision on Coat", "in_production")
    tab.type("Decision on Skirt", "not_made")
    if each(false, true) {
      tab.reload()
    } else {
      tab.click("Coat")
      tab.click("Collection: Summer")
    }

    expect tab.value("Dress: pieces sold") == "155" and tab.value("Dress: pieces made") == "200"
    expect tab.value("Decision on Coat") == "in_production"
    expect tab.value("Decision on Skirt") == "not_made"
    expect unsaved_rows(tab) == ["Dress", "Coat", "Skirt"]
    expect tab.is_visible("3 rows have unsaved changes.")
    expect outcomes_of(ali, ids) == [sold(150), :undecided, :undecided]

    tab.click("Save changes")
    expect outcomes_of(ali, ids) == [sold(155), :in_production, :not_made]
    expect entry_counts(ali, ids) == [2, 1, 1] and unsaved_rows(tab) == []

    tab.type("Decision on Coat", "not_made")
    tab.click("Dress")
    tab.back()
    expect tab.value("Decision on Coat") == "not_made" and unsaved_rows(tab) == ["Coat"]
    tab.click("Discard changes")
    expect tab.value("Decision on Coat") == "in_production" and unsaved_rows(tab) == []
    tab.click("Save changes")
    expect entry_counts(ali, ids) == [2, 1, 1]
  })
}

test "a row that was changed while the buyer was away is marked, and nobody else gets her rows" {
  with_summer_on_screen((tab, ali, ids) => {
    (admin, address) = (signed_in("admin"), tab.address())
    tab.type("Dress: pieces sold", "155")
    tab.click("Desk")
    enter(admin, ids[0], sold(160))
    enter(admin, ids[1], :not_made)
    if each(false, true) { tab.back() } else { tab.click("Summer") }
    expect becomes_true(5s, () => tab.value("Decision on Coat") == "not_made")
    expect tab.value("Dress: pieces sold") == "155"
    wait(1s)
    tab.click("Save changes")
    expect marked_rows(tab) == ["Dress"] and outcomes_of(ali, ids)[0] == sold(160)
    expect tab.has_text(css("#ranking"), "changed meanwhile to “160 sold of 200 made”")
    tab.click("Save changes")
    expect outcomes_of(ali, ids) == [sold(155), :not_made, :undecided]
    expect entry_counts(ali, ids) == [3, 1, 0]

    tab.type("Dress: pieces sold", "170")
    tab.click("Account menu")
    tab.click("Sign out")
    sign_in_by_form(tab, "admin", "a-password")
    tab.visit(address)
    expect tab.value("Dress: pieces sold") == "155" and unsaved_rows(tab) == []
    expect not tab.screen().contains("170")
  })
}

test "half-typed figures come back as they were, and discarding them clears their marks" {
  with_summer_on_screen((tab, ali, ids) => {
    type_sales(tab, "Coat", "", "200")
    tab.type("Dress: pieces sold", "999")
    tab.click("Skirt")
    if each(false, true) { tab.back() } else { tab.click("Collection: Summer") }
    expect tab.value("Coat: pieces made") == "200" and tab.value("Coat: pieces sold") == ""
    expect not tab.has_text(css("body"), "You had typed")
    tab.type("Coat: pieces sold", "201")
    tab.click("Save changes")
    expect marked_rows(tab) == ["Dress", "Coat"]

    tab.click("Discard changes")
    tab.click("Cancel")
    expect unsaved_rows(tab) == ["Dress", "Coat"]
    tab.click("Discard changes")
    tab.click("Discard them")
    expect marked_rows(tab) == [] and tab.value("Dress: pieces sold") == "150"
    expect not tab.has_text(css("body"), "You had typed")
    tab.reload()
    expect unsaved_rows(tab) == [] and entry_counts(ali, ids) == [1, 0, 0]
  })
}

test "a figure that passes through a colleague's as it's typed is still marked" {
  with_summer_on_screen((tab, ali, ids) => {
    tab.type("Dress: pieces sold", "155")
    tab.click("Desk")
    enter(signed_in("admin"), ids[0], sold(16))
    tab.click("Summer")
    for typed in ["1", "16", "165"] { tab.type("Dress: pieces sold", typed) }
    tab.click("Save changes")
    expect marked_rows(tab) == ["Dress"] and outcomes_of(ali, ids)[0] == sold(16)
  })
}

test "rows stay unsaved through an outage, and say so in Turkish too" {
  with_summer_on_screen((tab, ali, ids) => {
    tab.type("Decision on Coat", "not_made")
    tab.set_network(:offline)
    tab.click("Save changes")
    wait(1m)
    tab.set_network(:ok)
    wait(1m)
    tab.visit("{tab.address()}?lang=tr")
    expect tab.is_visible("1 satırda kaydedilmemiş değişiklik var.")
      and unsaved_rows(tab) == ["Coat"]
    tab.click("Değişiklikleri kaydet")
    expect outcomes_of(ali, ids)[1] is :not_made and unsaved_rows(tab) == []
  })
}

test "a row whose save went through unanswered isn't offered again later" {
  with_summer_on_screen((tab, ali, ids) => {
    tab.type("Decision on Coat", "not_made")
    tab.set_network(:lost_reply(100))
    tab.click("Save changes")
    wait(1m)
    tab.set_network(:ok)
    wait(1m)
    expect outcomes_of(ali, ids)[1] is :not_made and unsaved_rows(tab) == []
    enter(signed_in("admin"), ids[1], :in_production)
    expect becomes_true(15s, () => tab.value("Decision on Coat") == "in_production")
  })
}

test "sixty unsaved rows all come back, each in its own place" {
  set_time_limit(5m)
  play(() => {
    hale = head_buyer()
    names = List.filled_by(60, i => Name.of("No. {i + 1}") else panic("that's short"))
    summer = collection_closed_with_votes(hale, 60, names.map(name => (name, [copy hale], [])))
    tab = hale.open_tab("/collections/{summer.id}")
    for i, name in names { type_sales(tab, name, "{i}", "200") }
    tab.click("No. 60")
    tab.click("Collection: Summer")
    expect tab.is_visible("60 rows have unsaved changes.")
    tab.click("Save changes")
    expect outcomes_of(hale, summer.samples) == List.filled_by(60, i => sold(i))
  })
}

// What can happen to two rows of a collection's screen. Dress begins with 150 sold.
type Piece = dress | coat
type Entry = in_production | not_made | sold_150 | sold_160
type Trip = by_link | by_back | reload
type Step = hale_enters(Piece, Entry) | admin_saves(Piece, Entry) | leave(Trip) | save | discard
type Steps = List<Step> where it.size <= 12

table outcome_of(entry: Entry) -> Outcome {
  :in_production => :in_production
  :not_made      => :not_made
  :sold_150      => sold(150)
  :sold_160      => sold(160)
}

// A row by the rules in NOTES.md. `has_news` is whether Admin has changed it without Hale's being
// told, since she opened the screen on which she began to change it.
data ModelRow {
  name: Text,
  saved: Outcome,
  entries: Int,
  hers: Outcome? = none,
  has_news: Bool = false,
}

fn ModelRow.save(edit self, outcome: Outcome) {
  if outcome != @saved { @entries += 1 }
  @saved = outcome
  if @hers == outcome { @hers = none }
}

fn take_step(
  tab: BrowserTab,
  admin: TestClient,
  ids: [Text],
  edit rows: List<ModelRow>,
  step: Step,
) {
  match step {
    :hale_enters(piece, entry) => {
      edit row = rows[Int(piece)]
      if outcome_of(entry) is :sold(sales) {
        type_sales(tab, row.name, "{sales.sold}", "200")
      } else {
        tab.type("Decision on {row.name}", entry.name)
      }

      row.hers = if outcome_of(entry) == row.saved { none } else { outcome_of(entry) }
    }
    :admin_saves(piece, entry) => {
      edit row = rows[Int(piece)]
      enter(admin, ids[Int(piece)], outcome_of(entry))
      if outcome_of(entry) != row.saved { row.has_news = true }
      row.save(outcome_of(entry))
    }
    :leave(trip) => {
      if trip is :reload { tab.reload() } else { tab.click("Skirt") }
      if trip is :by_link { tab.click("Collection: Summer") }
      if trip is :by_back { tab.back() }
      for edit row in rows { row.has_news = row.has_news and row.hers is not none }
    }
    :save => {
      tab.click("Save changes")
      marked = rows.filter(it => it.hers is not none and it.has_news).map(it => it.name)
      expect marked_rows(tab) == marked
      for edit row in rows {
        outcome = copy (row.hers else continue)
        row.has_news = false
        if marked.is_empty() { row.save(outcome) }
      }
    }
    :discard => if rows.any(it => it.hers is not none) {
      tab.click("Discard changes")
      if rows.all(it => it.hers is not none) { tab.click("Discard them") }
      for edit row in rows {
        if row.hers.take() is not none { row.has_news = false }
      }

      expect marked_rows(tab) == []
    }
  }
}

fn play_out(steps: [Step]) {
  with_summer_on_screen((tab, ali, ids) => {
    admin = signed_in("admin")
    var rows: List<ModelRow> = [
      ModelRow { name: "Dress", saved: sold(150), entries: 1 },
      ModelRow { name: "Coat", saved: :undecided, entries: 0 },
    ]
    for step in steps + [Step.leave(:by_link), :save] {
      take_step(tab, admin, ids, edit rows, step)
      wait(3s)
      for row in rows {
        shown = row.hers else row.saved
        expect tab.value("Decision on {row.name}") == match shown {
          :undecided => "undecided"
          :in_production => "in_production"
          :not_made => "not_made"
          :sold(_) => "sold"
        }

        if shown is :sold(sales) {
          expect tab.value("{row.name}: pieces sold") == "{sales.sold}"
        }
      }

      expect unsaved_rows(tab) == rows.filter(it => it.hers is not none).map(it => it.name)
      expect outcomes_of(ali, ids[..2]) == rows.map(it => it.saved)
      expect entry_counts(ali, ids[..2]) == rows.map(it => it.entries)
    }
  })
}

test "each row shows the buyer's choice as unsaved, or else what's saved" (steps: Steps) {
  set_time_limit(5m)
  play_out(steps)
}

// A scene is only given a few drawn inputs, unless the tests are thorough.
test "that holds for any two steps after she has changed a figure" {
  set_time_limit(5m)
  steps: List<Step> = [
    :hale_enters(:dress, :sold_150), :hale_enters(:coat, :not_made),
    :admin_saves(:dress, :sold_160), :admin_saves(:dress, :not_made), :leave(:by_back),
    :leave(:reload), :save, :discard,
  ]
  play_out([
    :hale_enters(:dress, :sold_160),
    steps[each(0..steps.size)],
    steps[each(0..steps.size)],
  ])
}
