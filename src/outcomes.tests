// One sample's sales. decisions.tests has a whole collection's.
import test_tabs { BrowserTab, css }
import server/scenarios { TestClient, kill, start }
import ../share/votes { Tally }
import ../share/weights { Sales }
import ./helpers {
  column, enter, head_buyer, joined, opened, review_of, signed_in, sold, verdict_on, vote, voted_on,
}
import ./history
import ./main { play }
import ./verdicts

with scenarios, test_tabs

test "sales move the weights in the next verdict, and unmade samples don't" {
  play(() => {
    (hale, ali, can) = (head_buyer(), joined("Ali"), joined("Can"))
    enter(hale, voted_on(hale, "Met", [ali], [can]), sold(100))
    enter(hale, voted_on(hale, "Missed", [can], [ali]), sold(99))
    enter(hale, voted_on(hale, "Dropped", [ali], [can]), :not_made)
    enter(hale, voted_on(hale, "Being sewn", [ali], [can]), :in_production)
    _ = voted_on(hale, "Undecided", [ali], [can])
    verdict = verdict_on(ali, voted_on(hale, "Next", [ali], [can, hale]))
    expect verdict.votes.map(it => "{it.name} {it.weight}") == ["Ali 7", "Hale 5", "Can 3"]
    expect verdict.weighted == Tally { yes: 7, no: 8 }
  })
}

test "a vote weighs what its voter did at the close, and not when it was cast" {
  play(() => {
    (hale, ali) = (head_buyer(), joined("Ali"))
    (earlier, coat) = (voted_on(hale, "Earlier", [ali], []), opened(hale, "Coat"))
    vote(ali, coat, :yes)
    enter(hale, earlier, sold(150))
    hale.send(Server.verdicts.close(coat))
    expect verdict_on(ali, coat).weighted == Tally { yes: 6, no: 0 }
  })
}

test "no later sale, correction or restart alters a verdict" {
  play(() => {
    (hale, ali, can) = (head_buyer(), joined("Ali"), joined("Can"))
    first = voted_on(hale, "First", [ali], [can])
    enter(hale, first, sold(150))
    second = voted_on(hale, "Second", [ali], [can])
    reached = verdict_on(ali, second)
    expect reached.weighted == Tally { yes: 6, no: 4 }

    enter(hale, first, sold(15))
    enter(hale, second, sold(0))
    kill()
    start([])
    expect verdict_on(ali, second) == reached
    expect verdict_on(ali, voted_on(hale, "Third", [ali], [can])).weighted
      == Tally { yes: 3, no: 7 }
  })
}

test "only a head buyer enters sales, and only after the close" {
  play(() => {
    (hale, ali) = (head_buyer(), joined("Ali"))
    expect enter(ali, voted_on(hale, "Coat", [ali], []), sold(200)) fails e and e.kind is :forbidden
    open = Seen.of(Standing { sample_id: opened(hale, "Skirt"), outcome: :undecided, revision: 0 })
    expect hale.send(Server.outcomes.record(open, sold(200))) fails e
      and e.message == "Close the vote on this sample first."
  })
}

test "one buyer's sales aren't overwritten from another's old screen" {
  play(() => {
    hale = head_buyer()
    coat = voted_on(hale, "Coat", [hale], [])
    stale = Seen.of(review_of(hale, coat).standing)
    enter(signed_in("admin"), coat, sold(150))
    expect hale.send(Server.outcomes.record(stale, :not_made)) fails e
      and e.code == "changed_elsewhere"
    expect review_of(hale, coat).standing.outcome == sold(150)
  })
}

test "the server itself refuses more sold than made" {
  play(() => {
    hale = head_buyer()
    coat = voted_on(hale, "Coat", [hale], [])
    call = Server.outcomes.record(Seen.of(review_of(hale, coat).standing), sold(177))
    count = each("200", "201", "-1")
    reply =
      hale.post("/_calls/outcomes/record", call.body.replace(`"sold":177`, "\"sold\":{count}"))
    expect (reply.status() == 200) == (count == "200")
  })
}

// ## Through the page

fn save_sales(tab: BrowserTab, made: Str, pieces_sold: Str) {
  tab.type("Pieces made", made)
  tab.type("Pieces sold", pieces_sold)
  tab.click("Save sales")
}

test "a head buyer makes a sample, enters its sales and corrects them, all on the record" {
  play(() => {
    (hale, ali) = (head_buyer(), joined("Ali"))
    address: Text = "/samples/{voted_on(hale, "Coat", [ali], [hale])}"
    office = hale.open_tab(address)
    office.click("Make it")
    office.click("Enter sales")
    save_sales(office, "200", "15")
    expect office.is_visible("Missed its target")
    expect office.texts(css("#my-call > span")) == ["Your vote: No", "Right call"]
    office.click("Correct the sales")
    expect office.value("Pieces made") == "200" and office.value("Pieces sold") == "15"
    save_sales(office, "200", "150")

    tab = ali.open_tab(address)
    expect tab.is_visible("Met its target") and tab.count(css("#outcome button")) == 0
    expect tab.texts(css("#my-call > span")) == ["Your vote: Yes", "Right call"]
    expect tab.attribute(css(".meter .sold"), "width") == "75%"
    expect tab.attribute(css(".meter line"), "x1") == "50%"
    tab.click("Who entered what")
    expect tab.texts(css("#log span"))
      == ["150 sold of 200 made", "15 sold of 200 made", "In production"]
    expect tab.texts(css("#log small")).all(line => line.starts_with("Hale · Mar 1, 2027"))
  })
}

test "the sales form explains an impossible figure, and warns of a run below the target" {
  play(() => {
    hale = head_buyer()
    coat = voted_on(hale, "Coat", [hale], [])
    tab = hale.open_tab("/samples/{coat}")
    tab.click("Don't make it")
    expect tab.is_visible("A sample that isn't made changes nobody's weight.")
    tab.click("Make it after all")
    tab.click("Enter sales")
    save_sales(tab, "99", "120")
    expect tab.is_visible("You can't sell more than were made.")
    expect tab.has_text(
      css("form"),
      "fewer than the target. If every piece sells, no call is right",
    )
    save_sales(tab, "80", "80")
    expect tab.attribute(css(".meter .sold"), "width") == "80%"
      and tab.count(css(".meter.met")) == 0
    tab.click("Correct the sales")
    save_sales(tab, "100", "100")
    expect tab.count(css(".meter.met")) == 1
    tab.click("Correct the sales")
    expect not tab.has_text(css("form"), "fewer than the target")
    tab.click("Remove the sales")
    expect review_of(hale, coat).standing.outcome is :in_production
  })
}

test "sales that are typed and canceled leave no entry, and move no weight" {
  play(() => {
    (hale, ali) = (head_buyer(), joined("Ali"))
    tab = hale.open_tab("/samples/{voted_on(hale, "Coat", [ali], [])}")
    tab.click("Make it")
    tab.click("Enter sales")
    tab.type("Pieces made", "200")
    tab.type("Pieces sold", "150")
    for label in ["Cancel", "It wasn't made", "Who entered what"] { tab.click(label) }
    expect tab.texts(css("#log span")) == ["Not made", "In production"]
    expect ali.send(Server.history.my_weight()) == 5
  })
}

test "a weighted verdict that overrules the count says so, and its bar is drawn by weight" {
  play(() => {
    (hale, ali, can) = (head_buyer(), joined("Ali"), joined("Can"))
    for _ in 0..2 {
      enter(hale, voted_on(hale, "Earlier", [ali], [can, hale]), sold(150))
    }

    tab = can.open_tab("/samples/{voted_on(hale, "Coat", [ali], [can, hale])}")
    expect tab.texts(css("#weighted strong, #weighted p")) == ["Yes", "7 for, 6 against"]
    expect tab.texts(css("#plain strong, #plain p")) == ["No", "1 for, 2 against"]
    expect tab.is_visible("The weights changed the answer here.")
    expect tab.texts(css(".voters .badge")) == ["Weight 7", "Weight 3", "Weight 3"]
    expect tab.attribute(css("#weighted .bar"), "viewBox") == "0 0 13 1"
    expect tab.attribute(css("#weighted .bar .yes"), "width") == "7"
    expect tab.attribute(css("#weighted .bar rect:last-child"), "x") == "10"
    expect tab.attribute(css("#plain .bar"), "viewBox") == "0 0 3 1"
  })
}

test "a sales form that was open during another buyer's correction doesn't silently undo it" {
  play(() => {
    hale = head_buyer()
    coat = voted_on(hale, "Coat", [hale], [])
    enter(hale, coat, sold(10))
    tab = hale.open_tab("/samples/{coat}")
    tab.click("Correct the sales")
    tab.type("Pieces sold", "11")
    enter(signed_in("admin"), coat, sold(150))
    scenarios.wait(each(0s, 20s))
    tab.click("Save sales")
    expect tab.has_text(css("body"), "has changed since")
    expect review_of(hale, coat).standing.outcome == sold(150)
  })
}

// ## A short run that sells out

// What Ali and Ece, who said yes, and Can, who said no, are shown after some sales.
data Shown { status: Text, weights: List<Text>, results: List<Text>, record: Text, red_marks: Int }

fn shown_to(team: [TestClient], id: Text) -> Shown {
  (sample, archive) = (team[0].open_tab("/samples/{id}"), team[0].open_tab("/verdicts"))
  expect sample.texts(css("#weighted strong, #weighted p")) == ["Yes", "10 for, 5 against"]
  (status, records) = (column(archive, 8)[0], archive.texts(css(".stats dd")))
  expect sample.is_visible(status) and records[0] == records[1]

  histories = team.map(person => person.open_tab("/weight"))
  Shown {
    status,
    weights: histories.map(tab => copy tab.texts(css(".sum dd"))[3]),
    results: histories.map(tab => copy column(tab, 7)[0]),
    record: records[0],
    red_marks: sample.count(css(".badge.danger, .meter.missed, #my-call .danger"))
      + archive.count(css(".badge.danger")),
  }
}

test "a run that sells out below its target judges nobody, and any other run does" {
  play(() => {
    (hale, team) = (head_buyer(), ["Ali", "Ece", "Can"].map(name => joined(name)))
    coat = voted_on(hale, "Coat", team[..2], team[2..])
    sold_out = Shown {
      status: "Sold out below target",
      weights: ["5", "5", "5"],
      results: ["No change", "No change", "No change"],
      record: "0 of 0",
      red_marks: 0,
    }

    enter(hale, coat, :sold(Sales { made: 60, sold: 60 }))
    expect shown_to(team, coat) == sold_out

    enter(hale, coat, :sold(Sales { made: 60, sold: 59 }))
    expect shown_to(team, coat) == Shown {
      status: "Missed its target",
      weights: ["4", "4", "6"],
      results: ["Wrong call", "Wrong call", "Right call"],
      record: "0 of 1",
      red_marks: 4,
    }

    enter(hale, coat, :sold(Sales { made: 99, sold: 99 }))
    expect shown_to(team, coat) == sold_out
    expect hale.open_tab("/samples/{coat}?lang=tr").is_visible("Hedefin altında tükendi")

    enter(hale, coat, :sold(Sales { made: 100, sold: 100 }))
    expect shown_to(team, coat) == Shown {
      status: "Met its target",
      weights: ["6", "6", "4"],
      results: ["Right call", "Right call", "Wrong call"],
      record: "1 of 1",
      red_marks: 0,
    }
  })
}
