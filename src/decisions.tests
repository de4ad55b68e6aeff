// A whole collection's decisions and sales, in one save.
import tasks
import test_tabs { BrowserTab, css }
import server/scenarios { TestClient, becomes_true, kill, start }
import ../share/garment { Name }
import ./helpers {
  changing, closed_collection_of_five, collection_open_for_votes, column, enter, entry_counts,
  head_buyer, marked_rows, outcomes_of, ranking_on, review_of, signed_in, sold, team_with_a_past,
  type_sales, vote, voted_on,
}
import ./history
import ./main { play }
import ./outcomes { Change, Standing }
import ./verdicts

with scenarios, test_tabs

test "one save adds an entry for each changed row, or none if a row is invalid" {
  play(() => {
    team = team_with_a_past()
    summer = closed_collection_of_five(team)
    tab = team.hale.open_tab("/collections/{summer.id}")
    ranking = ranking_on(tab)
    type_sales(tab, "Dress", "150", "200")
    type_sales(tab, "Tee", "60", "60")
    type_sales(tab, "Coat", each("201", "", "-1"), "200")
    tab.type("Decision on Skirt", "not_made")
    tab.click("Save changes")
    expect marked_rows(tab) == ["Coat"]
      and entry_counts(team.ali, summer.samples) == [0, 0, 0, 0, 0]
    expect tab.value("Dress: pieces sold") == "150" and tab.value("Coat: pieces made") == "200"

    tab.type("Coat: pieces sold", "40")
    tab.click("Save changes")
    expect marked_rows(tab) == [] and entry_counts(team.ali, summer.samples) == [1, 1, 1, 1, 0]
    expect review_of(team.ali, summer.samples[1]).log[0].entered_by == "Hale"
    expect [team.ali, team.can, team.ece].map(it => it.send(Server.history.my_weight()))
      == [7, 5, 3]
    tab.click("Save changes")
    expect entry_counts(team.ali, summer.samples) == [1, 1, 1, 1, 0] and ranking_on(tab) == ranking

    kill()
    start([])
    later = team.ali.open_tab("/collections/{summer.id}")
    expect ranking_on(later) == ranking and not later.is_visible("Save changes")
    expect later.texts(css("#ranking td:last-child > *")) == [
      "Met its target", "150 sold of 200 made",
      "Sold out below target", "60 sold of 60 made",
      "Missed its target", "40 sold of 200 made",
      "Not made",
      "Not decided",
    ]
  })
}

// Dress has sold 150 and Coat 40, and Hale has the screen open when Admin corrects Dress to 160.
// She may have been sent that before she types, after it, or not at all.
type Arrival = before_typing | after_typing | too_late

fn while_admin_corrects_dress(
  type_changes: fn(BrowserTab),
  check: fn(BrowserTab, TestClient, [Text]),
) {
  arrival = each(Arrival.before_typing, :after_typing, :too_late)
  play(() => {
    (team, admin) = (team_with_a_past(), signed_in("admin"))
    summer = closed_collection_of_five(team)
    ids = summer.samples[..2]
    enter(team.hale, ids[0], sold(150))
    enter(team.hale, ids[1], sold(40))
    tab = team.hale.open_tab("/collections/{summer.id}")
    if arrival is :after_typing { type_changes(tab) }
    if arrival is :too_late { tab.set_network(:offline) }
    enter(admin, ids[0], sold(160))
    if arrival is not :too_late {
      expect becomes_true(15s, () => tab.is_visible("160 sold of 200 made"))
    }

    if arrival is not :after_typing { type_changes(tab) }
    expect tab.is_visible("150 sold of 200 made") == (arrival is :too_late)
    tab.set_network(:ok)
    tab.click("Save changes")
    check(tab, team.ali, ids)
  })
}

test "a row that someone else has changed stops the save, until the buyer has been told" {
  while_admin_corrects_dress(
    tab => {
      tab.type("Dress: pieces sold", "155")
      tab.type("Coat: pieces sold", "45")
    },
    (tab, ali, ids) => {
      expect marked_rows(tab) == ["Dress"] and outcomes_of(ali, ids) == [sold(160), sold(40)]
      expect tab.is_visible(
        "This was changed meanwhile to “160 sold of 200 made”. Save again to replace that."
      )
      expect tab.value("Dress: pieces sold") == "155" and tab.value("Coat: pieces sold") == "45"
      tab.click("Save changes")
      expect marked_rows(tab) == [] and outcomes_of(ali, ids) == [sold(155), sold(45)]
    },
  )
}

test "someone else's change to another row is kept, and doesn't stop the save" {
  while_admin_corrects_dress(
    tab => tab.type("Coat: pieces sold", "45"),
    (tab, ali, ids) => {
      expect outcomes_of(ali, ids) == [sold(160), sold(45)] and entry_counts(ali, ids) == [2, 2]
      expect tab.value("Dress: pieces sold") == "160"

      // Her own save isn't taken for someone else's.
      tab.type("Decision on Coat", "in_production")
      tab.click("Save changes")
      expect outcomes_of(ali, ids) == [sold(160), :in_production]
    },
  )
}

test "figures that are being typed stay when someone else removes that row's sales" {
  play(() => {
    team = team_with_a_past()
    summer = closed_collection_of_five(team)
    enter(team.hale, summer.samples[0], sold(150))
    tab = team.hale.open_tab("/collections/{summer.id}")
    tab.type("Dress: pieces sold", "155")
    enter(signed_in("admin"), summer.samples[0], :not_made)
    expect becomes_true(15s, () => not tab.is_visible("150 sold of 200 made"))
    tab.click("Save changes")
    expect marked_rows(tab) == ["Dress"]
    expect tab.value("Dress: pieces sold") == "155" and tab.value("Dress: pieces made") == "200"
  })
}

test "a save is only for a head buyer, and for one row each of the collection's own samples" {
  play(() => {
    team = team_with_a_past()
    (hale, summer) = (copy team.hale, closed_collection_of_five(team))
    first = changing(hale, summer.samples[0], :in_production)
    expect team.ali.send(Server.outcomes.record_all(summer.id, [first])) fails e
      and e.kind is :forbidden

    again = Change {
      seen: Standing { ..first.seen, outcome: :in_production, revision: 1 },
      outcome: :not_made,
    }

    stranger = changing(hale, voted_on(hale, "Scarf", [hale], []), :not_made)
    expect hale.send(Server.outcomes.record_all(summer.id, [
      first,
      each(first, again, stranger),
    ])) fails e and e.message == "Each row has to be a different sample of this collection."
    expect entry_counts(hale, summer.samples) == [0, 0, 0, 0, 0]
  })
}

test "when two saves that share a row race, one is saved whole and the other not at all" {
  play(() => {
    team = team_with_a_past()
    (summer, buyers) = (closed_collection_of_five(team), [copy team.hale, signed_in("admin")])
    saves = List.filled_by(2, i => {
      rows = [summer.samples[i], summer.samples[2]].map(id => changing(buyers[i], id, :not_made))
      Server.outcomes.record_all(summer.id, rows)
    })

    replies = simulate(only: [], () => tasks.map_index(2, i => buyers[i].post_call(saves[i])))
    won = replies.map(reply => Int(reply.status() == 200))
    expect won.sum() == 1 and entry_counts(team.ali, summer.samples) == [won[0], won[1], 1, 0, 0]
  })
}

test "all sixty samples are on the screen, and the first and the last are saved together" {
  play(() => {
    hale = head_buyer()
    names = List.filled_by(60, i => Name.of("No. {i + 1}") else panic("that's short"))
    summer = collection_open_for_votes(hale, names, places: 60)
    for id in summer.samples { vote(hale, id, :yes) }
    hale.send(Server.verdicts.close_collection(summer.id))
    tab = hale.open_tab("/collections/{summer.id}")
    expect column(tab, 3) == List.filled(60, Text("Picked"))
    tab.type("Decision on No. 1", "not_made")
    type_sales(tab, "No. 60", "150", "200")
    tab.click("Save changes")
    expect outcomes_of(hale, [summer.samples[0], summer.samples[59]]) == [:not_made, sold(150)]
    expect entry_counts(hale, summer.samples).sum() == 2
  })
}

test "a marked row and a refused close are explained in Turkish" {
  play(() => {
    team = team_with_a_past()
    summer = closed_collection_of_five(team)
    tab = team.hale.open_tab("/collections/{summer.id}?lang=tr")
    enter(signed_in("admin"), summer.samples[3], :not_made)
    tab.type("Tee için karar", "in_production")
    tab.click("Değişiklikleri kaydet")
    expect tab.texts(css(".field-error"))
      == ["Bu arada “Üretilmedi” olarak değiştirildi. Üzerine yazmak için yeniden kaydedin."]

    tab.visit("/collections/{collection_open_for_votes(team.hale, ["Etek", "Kaban"]).id}")
    tab.click("Oylamaları kapat")
    tab.click("Hepsini kapat")
    expect tab.is_visible(
      "Şu numunelere kimse oy vermediği için koleksiyon henüz kapatılamaz: Etek, Kaban"
    )
  })
}
