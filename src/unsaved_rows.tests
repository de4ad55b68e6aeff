// The rows of a collection's screen that a head buyer has changed, and hasn't saved.
import test_tabs { BrowserTab, css }
import server/scenarios { TestClient, becomes_true, wait }
import ../share/garment { Name }
import ../share/weights { Outcome }
import ./helpers {
  collection_closed_with_votes, drafted, enter, entry_counts, head_buyer, id_of, joined,
  marked_rows, open_plan, outcomes_of, sign_in_by_form, signed_in, sold, type_sales, unsaved_plan,
  vote,
}
import ./main { play }
import ./people
import ./plans
import ./verdicts

with scenarios, test_tabs

// Summer has closed with Dress, Coat and Skirt, in that order, and Dress has sold 150 of 200.
fn with_summer_on_screen(scene: fn(BrowserTab, TestClient, [Text])) {
  play(() => {
    (hale, ali) = (head_buyer(), joined("Ali"))
    summer = collection_closed_with_votes(hale, 2, [
      ("Dress", [ali], []),
      ("Coat", [ali], []),
      ("Skirt", [ali], []),
    ])
    enter(hale, summer.samples[0], sold(150))
    scene(hale.open_tab("/collections/{summer.id}"), ali, summer.samples)
  })
}

fn unsaved_rows(tab: BrowserTab) -> List<Text> { tab.texts(css("#ranking tr:has(.unsaved) a")) }

test "unsaved rows come back after a link, Back or a reload, until they're saved or discarded" {
  with_summer_on_screen((tab, ali, ids) => {
    tab.type("Dress: pieces sold", "155")
    tab.type("Decision on Coat", "in_production")
    tab.type("Decision on Skirt", "not_made")
    if each(false, true) {
      tab.reload()
    } else {
      tab.click("Coat")
      tab.click("Collection: Summer")
    }

    expect tab.value("Dress: pieces sold") == "155" and tab.value("Dress: pieces made") == "200"
    expect tab.value("Decision on Coat") == "in_production"
    expect tab.value("Decision on Skirt") == "not_made"
    expect unsaved_rows(tab) == ["Dress", "Coat", "Skirt"]
    expect tab.is_visible("3 rows have unsaved changes.")
    expect outcomes_of(ali, ids) == [sold(150), :undecided, :undecided]

    tab.click("Save changes")
    expect outcomes_of(ali, ids) == [sold(155), :in_production, :not_made]
    expect entry_counts(ali, ids) == [2, 1, 1] and unsaved_rows(tab) == []

    tab.type("Decision on Coat", "not_made")
    tab.click("Dress")
    tab.back()
    expect tab.value("Decision on Coat") == "not_made" and unsaved_rows(tab) == ["Coat"]
    tab.click("Discard changes")
    expect tab.value("Decision on Coat") == "in_production" and unsaved_rows(tab) == []
    tab.click("Save changes")
    expect entry_counts(ali, ids) == [2, 1, 1]
  })
}

test "a row that was changed while the buyer was away is marked, and nobody else gets her rows" {
  with_summer_on_screen((tab, ali, ids) => {
    (admin, address) = (signed_in("admin"), tab.address())
    tab.type("Dress: pieces sold", "155")
    tab.click("Desk")
    enter(admin, ids[0], sold(160))
    enter(admin, ids[1], :not_made)
    if each(false, true) { tab.back() } else { tab.click("Summer") }
    expect becomes_true(5s, () => tab.value("Decision on Coat") == "not_made")
    expect tab.value("Dress: pieces sold") == "155"
    wait(1s)
    tab.click("Save changes")
    expect marked_rows(tab) == ["Dress"] and outcomes_of(ali, ids)[0] == sold(160)
    expect tab.has_text(css("#ranking"), "changed meanwhile to “160 sold of 200 made”")
    tab.click("Save changes")
    expect outcomes_of(ali, ids) == [sold(155), :not_made, :undecided]
    expect entry_counts(ali, ids) == [3, 1, 0]

    tab.type("Dress: pieces sold", "170")
    tab.click("Account menu")
    tab.click("Sign out")
    sign_in_by_form(tab, "admin", "a-password")
    tab.visit(address)
    expect tab.value("Dress: pieces sold") == "155" and unsaved_rows(tab) == []
    expect not tab.screen().contains("170")
  })
}

test "each collection has its own unsaved rows, and so does each tab" {
  play(() => {
    (hale, ali) = (head_buyer(), joined("Ali"))
    summer = collection_closed_with_votes(hale, 2, [("Dress", [ali], []), ("Coat", [ali], [])])
    plan = unsaved_plan([drafted(hale, "Skirt"), drafted(hale, "Tee")], name: "Winter")
    winter = open_plan(hale, hale.send(Server.plans.add(plan)))
    for id in winter.samples { vote(ali, id, :yes) }
    hale.send(Server.verdicts.close_collection(winter.id))

    tab = hale.open_tab("/collections/{summer.id}")
    tab.type("Decision on Coat", "not_made")
    tab.click("Desk")
    tab.click("Winter")
    expect unsaved_rows(tab) == [] and not tab.screen().contains("unsaved")
    tab.type("Decision on Tee", "in_production")
    tab.click("Save changes")
    expect outcomes_of(ali, [winter.samples[1], summer.samples[1]]) == [:in_production, :undecided]

    tab.click("Desk")
    tab.click("Summer")
    expect tab.value("Decision on Coat") == "not_made"
    expect tab.is_visible("1 row has unsaved changes.")
    expect hale.open_tab("/collections/{summer.id}").value("Decision on Coat") == "undecided"
  })
}

test "unsaved rows are hidden when a session ends, and are back once she signs in there" {
  with_summer_on_screen((tab, _, _) => {
    tab.type("Decision on Coat", "not_made")
    admin = signed_in("admin")
    for is_disabled in [true, false] {
      admin.send(Server.people.set_disabled(id_of(admin, "Hale"), is_disabled))
    }

    expect becomes_true(1m, () => tab.is_visible("Your session has ended."))
    expect not tab.screen().contains("Summer") and not tab.screen().contains("Coat")
    sign_in_by_form(tab, "Hale", "a-password")
    expect tab.value("Decision on Coat") == "not_made" and unsaved_rows(tab) == ["Coat"]
  })
}

test "a row that a colleague saved just as she had it, while she was away, stops no later save" {
  with_summer_on_screen((tab, ali, ids) => {
    tab.type("Decision on Coat", "not_made")
    tab.click("Desk")
    enter(signed_in("admin"), ids[1], :not_made)
    tab.click("Summer")
    expect unsaved_rows(tab) == []
    tab.type("Decision on Coat", "in_production")
    tab.click("Save changes")
    expect marked_rows(tab) == [] and outcomes_of(ali, ids)[1] is :in_production
  })
}

test "a buyer is told just once of a colleague's change, even one that matches her own" {
  with_summer_on_screen((tab, ali, ids) => {
    tab.type("Decision on Coat", "not_made")
    tab.set_network(:late_request(5s), only: "outcomes/record_all")
    tab.click("Save changes")
    enter(signed_in("admin"), ids[1], :not_made)
    wait(30s)
    expect tab.has_text(css("#ranking"), "changed meanwhile to “Not made”")
    expect unsaved_rows(tab) == []
    tab.type("Decision on Coat", "in_production")
    tab.click("Save changes")
    expect marked_rows(tab) == [] and outcomes_of(ali, ids)[1] is :in_production
  })
}

test "half-typed figures come back as they were, and discarding them clears their marks" {
  with_summer_on_screen((tab, ali, ids) => {
    type_sales(tab, "Coat", "", "200")
    tab.type("Dress: pieces sold", "999")
    tab.click("Skirt")
    if each(false, true) { tab.back() } else { tab.click("Collection: Summer") }
    expect tab.value("Coat: pieces made") == "200" and tab.value("Coat: pieces sold") == ""
    expect not tab.has_text(css("body"), "You had typed")
    tab.type("Coat: pieces sold", "201")
    tab.click("Save changes")
    expect marked_rows(tab) == ["Dress", "Coat"]

    tab.click("Discard changes")
    tab.click("Cancel")
    expect unsaved_rows(tab) == ["Dress", "Coat"]
    tab.click("Discard changes")
    tab.click("Discard them")
    expect marked_rows(tab) == [] and tab.value("Dress: pieces sold") == "150"
    expect not tab.has_text(css("body"), "You had typed")
    tab.reload()
    expect unsaved_rows(tab) == [] and entry_counts(ali, ids) == [1, 0, 0]
  })
}

test "a figure that passes through a colleague's as it's typed is still marked" {
  with_summer_on_screen((tab, ali, ids) => {
    tab.type("Dress: pieces sold", "155")
    tab.click("Desk")
    enter(signed_in("admin"), ids[0], sold(16))
    tab.click("Summer")
    for typed in ["1", "16", "165"] { tab.type("Dress: pieces sold", typed) }
    tab.click("Save changes")
    expect marked_rows(tab) == ["Dress"] and outcomes_of(ali, ids)[0] == sold(16)
  })
}

test "rows stay unsaved through an outage, and say so in Turkish too" {
  with_summer_on_screen((tab, ali, ids) => {
    tab.type("Decision on Coat", "not_made")
    tab.set_network(:offline)
    tab.click("Save changes")
    wait(1m)
    tab.set_network(:ok)
    wait(1m)
    tab.visit("{tab.address()}?lang=tr")
    expect tab.is_visible("1 satırda kaydedilmemiş değişiklik var.")
      and unsaved_rows(tab) == ["Coat"]
    tab.click("Değişiklikleri kaydet")
    expect outcomes_of(ali, ids)[1] is :not_made and unsaved_rows(tab) == []
  })
}

test "a row whose save went through unanswered isn't offered again later" {
  with_summer_on_screen((tab, ali, ids) => {
    tab.type("Decision on Coat", "not_made")
    tab.set_network(:lost_reply(100))
    tab.click("Save changes")
    wait(1m)
    tab.set_network(:ok)
    wait(1m)
    expect outcomes_of(ali, ids)[1] is :not_made and unsaved_rows(tab) == []
    enter(signed_in("admin"), ids[1], :in_production)
    expect becomes_true(15s, () => tab.value("Decision on Coat") == "in_production")
  })
}

test "sixty unsaved rows all come back, each in its own place" {
  set_time_limit(5m)
  play(() => {
    hale = head_buyer()
    names = List.filled_by(60, i => Name.of("No. {i + 1}") else panic("that's short"))
    summer = collection_closed_with_votes(hale, 60, names.map(name => (name, [copy hale], [])))
    tab = hale.open_tab("/collections/{summer.id}")
    for i, name in names { type_sales(tab, name, "{i}", "200") }
    tab.click("No. 60")
    tab.click("Collection: Summer")
    expect tab.is_visible("60 rows have unsaved changes.")
    tab.click("Save changes")
    expect outcomes_of(hale, summer.samples) == List.filled_by(60, i => sold(i))
  })
}

// What can happen to two rows of a collection's screen. Dress begins with 150 sold.
type Piece = dress | coat
type Entry = in_production | not_made | sold_150 | sold_160
type Trip = by_link | by_back | reload
type Step = hale_enters(Piece, Entry) | admin_saves(Piece, Entry) | leave(Trip) | save | discard
type Steps = List<Step> where it.size <= 12

table outcome_of(entry: Entry) -> Outcome {
  :in_production => :in_production
  :not_made      => :not_made
  :sold_150      => sold(150)
  :sold_160      => sold(160)
}

// A row by the rules in NOTES.md. `has_news` is whether Admin has changed it without Hale's being
// told, since she opened the screen on which she began to change it.
data ModelRow {
  name: Text,
  saved: Outcome,
  entries: Int,
  hers: Outcome? = none,
  has_news: Bool = false,
}

fn ModelRow.save(edit self, outcome: Outcome) {
  if outcome != @saved { @entries += 1 }
  @saved = outcome
  if @hers == outcome { @hers = none }
}

fn take_step(
  tab: BrowserTab,
  admin: TestClient,
  ids: [Text],
  edit rows: List<ModelRow>,
  step: Step,
) {
  match step {
    :hale_enters(piece, entry) => {
      edit row = rows[Int(piece)]
      if outcome_of(entry) is :sold(sales) {
        type_sales(tab, row.name, "{sales.sold}", "200")
      } else {
        tab.type("Decision on {row.name}", entry.name)
      }

      row.hers = if outcome_of(entry) == row.saved { none } else { outcome_of(entry) }
    }
    :admin_saves(piece, entry) => {
      edit row = rows[Int(piece)]
      enter(admin, ids[Int(piece)], outcome_of(entry))
      if outcome_of(entry) != row.saved { row.has_news = true }
      row.save(outcome_of(entry))
    }
    :leave(trip) => {
      if trip is :reload { tab.reload() } else { tab.click("Skirt") }
      if trip is :by_link { tab.click("Collection: Summer") }
      if trip is :by_back { tab.back() }
      for edit row in rows { row.has_news = row.has_news and row.hers is not none }
    }
    :save => {
      tab.click("Save changes")
      marked = rows.filter(it => it.hers is not none and it.has_news).map(it => it.name)
      expect marked_rows(tab) == marked
      for edit row in rows {
        outcome = copy (row.hers else continue)
        row.has_news = false
        if marked.is_empty() { row.save(outcome) }
      }
    }
    :discard => if rows.any(it => it.hers is not none) {
      tab.click("Discard changes")
      if rows.all(it => it.hers is not none) { tab.click("Discard them") }
      for edit row in rows {
        if row.hers.take() is not none { row.has_news = false }
      }

      expect marked_rows(tab) == []
    }
  }
}

fn play_out(steps: [Step]) {
  with_summer_on_screen((tab, ali, ids) => {
    admin = signed_in("admin")
    var rows: List<ModelRow> = [
      ModelRow { name: "Dress", saved: sold(150), entries: 1 },
      ModelRow { name: "Coat", saved: :undecided, entries: 0 },
    ]
    for step in steps + [Step.leave(:by_link), :save] {
      take_step(tab, admin, ids, edit rows, step)
      wait(3s)
      for row in rows {
        shown = row.hers else row.saved
        expect tab.value("Decision on {row.name}") == match shown {
          :undecided => "undecided"
          :in_production => "in_production"
          :not_made => "not_made"
          :sold(_) => "sold"
        }

        if shown is :sold(sales) {
          expect tab.value("{row.name}: pieces sold") == "{sales.sold}"
        }
      }

      expect unsaved_rows(tab) == rows.filter(it => it.hers is not none).map(it => it.name)
      expect outcomes_of(ali, ids[..2]) == rows.map(it => it.saved)
      expect entry_counts(ali, ids[..2]) == rows.map(it => it.entries)
    }
  })
}

test "each row shows the buyer's choice as unsaved, or else what's saved" (steps: Steps) {
  set_time_limit(5m)
  play_out(steps)
}

// A scene is only given a few drawn inputs, unless the tests are thorough.
test "a changed figure is shown as unsaved, or else saved, after any two more steps" {
  set_time_limit(5m)
  steps: List<Step> = [
    :hale_enters(:dress, :sold_150), :hale_enters(:coat, :not_made),
    :admin_saves(:dress, :sold_160), :admin_saves(:dress, :not_made), :leave(:by_back),
    :leave(:reload), :save, :discard,
  ]
  play_out([
    :hale_enters(:dress, :sold_160),
    steps[each(0..steps.size)],
    steps[each(0..steps.size)],
  ])
}
