import tasks
import test_tabs { BrowserTab, css }
import server/scenarios { TestClient, becomes_true, kill, start, wait }
import ../share/garment { Name }
import ./drafts
import ./helpers {
  all_drafted, collection_in_preparation, drafted, head_buyer, joined, open_draft, seen_plan,
  signed_in, unsaved_plan, updating,
}
import ./main { play }

with scenarios, test_tabs

fn names_in(buyer: TestClient, id: Text) -> List<Text> {
  buyer.send(Server.plans.get(id)).drafts.map(it => Text(it.garment.name))
}

fn ticked_on(tab: BrowserTab) -> List<Text> { tab.texts(css("label:has(:checked) b")) }

fn fill_in(tab: BrowserTab, places: Str = "2", weeks: Str = "8") {
  tab.type("Name", "Summer")
  tab.type("Places", places)
  tab.type("Weeks on sale", weeks)
}

test "a head buyer prepares a collection, changes it, and deletes it without losing its drafts" {
  play(() => {
    hale = head_buyer()
    _ = all_drafted(hale, ["Dress", "Coat", "Skirt"])
    tab = hale.open_tab("/desk")
    tab.click("New collection")
    fill_in(tab)
    tab.click("Skirt")
    tab.click("Dress")
    expect tab.is_visible("2 drafts chosen")
    tab.click("Save collection")
    expect tab.texts(css("h1, #terms, h3"))
      == ["Summer", "2 places · 8 weeks on sale", "Dress", "Skirt"]

    tab.click("Edit")
    fill_in(tab, places: "1", weeks: "1")
    tab.click("Skirt")
    tab.click("Coat")
    tab.click("Save collection")
    expect tab.texts(css("#terms, h3")) == ["1 place · 1 week on sale", "Dress", "Coat"]

    tab.click("Dress")
    expect tab.is_visible("Collection: Summer") and not tab.is_visible("Open the vote")
    tab.click("Desk")
    expect tab.count(css("#drafts small", text: "Collection: Summer")) == 2
    tab.click("Summer")
    tab.click("Delete")
    tab.click("Delete it")
    expect tab.texts(css(".trays li a")) == ["Dress", "Coat", "Skirt"]
  })
}

test "a collection needs 1 to 60 places and 1 to 52 weeks" {
  play(() => {
    hale = head_buyer()
    tab = hale.open_tab("/desk/new-collection")
    (places, weeks) = each(("0", "0"), ("61", "53"))
    fill_in(tab, places, weeks)
    tab.click("Save collection")
    expect tab.texts(css(".field-error"))
      == ["Enter a whole number from 1 to 60.", "Enter a whole number from 1 to 52."]
    fill_in(tab, places: "60", weeks: "52")
    tab.click("Save collection")
    expect tab.is_visible("60 places · 52 weeks on sale") and tab.is_visible("No drafts.")
  })
}

test "a collection takes up to 60 drafts" {
  play(() => {
    hale = head_buyer()
    for number in 1..=61 {
      _ = drafted(hale, Name.of("No. {number}") else panic("that's short"))
    }

    tab = hale.open_tab("/desk/new-collection")
    fill_in(tab)
    for number in 1..=61 { tab.click("No. {number}") }
    tab.click("Save collection")
    expect tab.has_text(css("form"), "Choose up to 60 drafts.")
    tab.click("No. 61")
    tab.click("Save collection")
    expect tab.count(css("#drafts li")) == 60

    tab.click("Edit")
    tab.click("No. 61")
    tab.click("Save collection")
    expect tab.has_text(css("form"), "Choose up to 60 drafts.")
    tab.click("No. 1")
    tab.click("Save collection")
    expect tab.count(css("#drafts li")) == 60 and tab.texts(css("#drafts h3"))[59] == "No. 61"
  })
}

test "a ticked draft that another buyer takes is dropped from the form" {
  play(() => {
    (hale, admin) = (head_buyer(), signed_in("admin"))
    ids = all_drafted(hale, ["Coat", "Tee"])
    tab = hale.open_tab("/desk/new-collection")
    fill_in(tab)
    tab.click("Coat")
    tab.click("Tee")
    _ = admin.send(Server.plans.add(unsaved_plan([ids[0]])))
    expect becomes_true(15s, () => tab.is_visible("1 draft chosen"))
    tab.click("Save collection")
    expect tab.texts(css("#drafts h3")) == ["Tee"]
  })
}

test "a new collection's ticks come back after a reload or Back" {
  play(() => {
    hale = head_buyer()
    _ = all_drafted(hale, ["Dress", "Coat", "Skirt"])
    tab = hale.open_tab("/desk/new-collection")
    fill_in(tab)
    for name in ["Coat", "Skirt"] { tab.click(name) }
    if each(false, true) {
      tab.reload()
    } else {
      tab.click("Verdicts")
      tab.back()
    }

    expect ticked_on(tab) == ["Coat", "Skirt"] and tab.is_visible("2 drafts chosen")
    tab.click("Save collection")
    expect tab.texts(css("h1, #drafts h3")) == ["Summer", "Coat", "Skirt"]
  })
}

test "a draft that's taken and freed again keeps its tick in a saved collection, but not a new one" {
  play(() => {
    (hale, admin, is_new) = (head_buyer(), signed_in("admin"), each(false, true))
    (id, skirt) = (collection_in_preparation(hale, []), drafted(hale, "Skirt"))
    tab = hale.open_tab(if is_new { "/desk/new-collection" } else { "/desk/collections/{id}" })
    if not is_new { tab.click("Edit") }
    tab.click("Skirt")
    winter = admin.send(Server.plans.add(unsaved_plan([skirt], name: "Winter")))
    expect becomes_true(15s, () => tab.is_visible("No drafts chosen"))
    admin.send(Server.plans.delete(seen_plan(admin, winter)))
    expect becomes_true(15s, () => tab.is_visible("Skirt"))
    expect tab.is_checked("Skirt") == not is_new
  })
}

test "a draft in a collection can't be opened alone, or put in a second one" {
  play(() => {
    hale = head_buyer()
    id = collection_in_preparation(hale, ["Dress", "Coat"])
    (first, spare) = (hale.send(Server.drafts.list())[0], drafted(hale, "Tee"))
    expect hale.send(Server.samples.open_vote(Seen.of(first))) fails e
      and e.message == "This draft is in a collection, so its vote opens with the others."
    expect hale.send(Server.plans.add(unsaved_plan([spare, first.id]))) fails e
      and e.message == "Dress is already in another collection."
    expect hale.send(Server.plans.list()).map(it => it.id) == [id]
    _ = open_draft(hale, spare)
  })
}

test "a draft is free again once it's taken out, or its collection is deleted" {
  play(() => {
    hale = head_buyer()
    id = collection_in_preparation(hale, ["Dress", "Coat"])
    drafts = hale.send(Server.drafts.list())
    _ = hale.send(updating(id, 5, ticked: [drafts[1].id, drafts[1].id], unticked: [drafts[0].id]))
    expect hale.send(Server.plans.get(id)).plan == unsaved_plan([drafts[1].id], 5)
    _ = hale.send(Server.samples.open_vote(Seen.of(drafts[0])))

    hale.send(Server.plans.delete(seen_plan(hale, id)))
    expect hale.send(Server.plans.list()).is_empty()
    _ = hale.send(Server.samples.open_vote(Seen.of(drafts[1])))
  })
}

test "a deleted draft leaves its collection, and older screens can't delete that" {
  play(() => {
    (hale, admin) = (head_buyer(), signed_in("admin"))
    id = collection_in_preparation(hale, ["Dress", "Coat"])
    stale = seen_plan(hale, id)
    admin.send(Server.drafts.delete(Seen.of(stale.value.drafts[0])))
    expect hale.send(Server.plans.delete(stale)) fails e and e.code == "changed_elsewhere"
    expect names_in(hale, id) == ["Coat"]
  })
}

test "an older screen can't undo another buyer's places, and then changes no draft either" {
  play(() => {
    hale = head_buyer()
    id = collection_in_preparation(hale, ["Dress", "Coat"])
    draft_ids = hale.send(Server.plans.get(id)).plan.draft_ids
    _ = signed_in("admin").send(updating(id, 3))
    expect hale.send(updating(id, unticked: draft_ids)) fails e and e.code == "changed_elsewhere"
    expect hale.send(Server.plans.get(id)).plan == unsaved_plan(draft_ids, 3)
  })
}

test "when two buyers race for a draft, just one gets it" {
  play(() => {
    buyers = [head_buyer(), signed_in("admin")]
    coat = drafted(buyers[0], "Coat")
    replies = simulate(only: [], () => {
      tasks.map_index(2, i => buyers[i].post_call(Server.plans.add(unsaved_plan([coat]))))
    })

    expect replies.count(reply => reply.status() == 200) == 1
    expect buyers[0].send(Server.plans.list()).map(it => it.plan) == [unsaved_plan([coat])]
  })
}

test "only head buyers see or prepare a collection" {
  play(() => {
    (hale, ali) = (head_buyer(), joined("Ali"))
    seen = seen_plan(hale, collection_in_preparation(hale, ["Dress", "Coat"]))
    expect ali.send(Server.plans.list()) fails e and e.kind is :forbidden
    expect ali.send(Server.plans.get(seen.value.id)) fails e and e.kind is :forbidden
    expect ali.send(Server.plans.add(unsaved_plan([]))) fails e and e.kind is :forbidden
    expect ali.send(Server.plans.delete(seen)) fails e and e.kind is :forbidden
  })
}

// ## Two buyers on one collection

// Has this buyer tick or untick the drafts on the collection's own screen.
fn toggle(buyer: TestClient, id: Text, names: [Str]) {
  tab = buyer.open_tab("/desk/collections/{id}")
  tab.click("Edit")
  for name in names { tab.click(name) }
  tab.click("Save collection")
  expect tab.is_visible("In preparation")
  tab.close()
}

type Gap = offline | offline_after_typing | restart | moved_in

test "saving new places keeps a draft that was added while the buyer was cut off" {
  play(() => {
    (hale, admin, gap) = (head_buyer(), signed_in("admin"), each(Gap.all))
    id = collection_in_preparation(hale, ["Dress", "Coat"])
    winter = if gap is :moved_in { collection_in_preparation(admin, ["Skirt"]) } else { "" }
    tab = hale.open_tab("/desk/collections/{id}")
    tab.click("Edit")
    if gap is :offline_after_typing { tab.type("Places", "3") }
    if gap is :restart {
      kill()
      start([])
    } else {
      tab.set_network(:offline)
    }

    if gap is :moved_in { toggle(admin, winter, ["Skirt"]) } else { _ = drafted(admin, "Skirt") }
    toggle(admin, id, ["Skirt"])
    tab.set_network(:ok)
    wait(each(0s, 30s))
    if gap is not :offline_after_typing { tab.type("Places", "3") }
    unticks_coat = each(false, true)
    if unticks_coat { tab.click("Coat") }
    tab.click("Save collection")
    expect tab.is_visible("3 places · 8 weeks on sale")
    expect names_in(hale, id).join(" ")
      == if unticks_coat { "Dress Skirt" } else { "Dress Coat Skirt" }
  })
}

test "a ticked draft that goes to another collection stays there, and the rest are saved" {
  play(() => {
    (hale, admin) = (head_buyer(), signed_in("admin"))
    id = collection_in_preparation(hale, ["Dress", "Coat"])
    free = all_drafted(hale, ["Skirt", "Tee"])
    tab = hale.open_tab("/desk/collections/{id}")
    for label in ["Edit", "Skirt", "Tee"] { tab.click(label) }
    expect tab.is_visible("4 drafts chosen")
    winter = admin.send(Server.plans.add(unsaved_plan([free[0]], name: "Winter")))
    expect becomes_true(15s, () => tab.is_visible("3 drafts chosen"))
    expect not tab.is_visible("Skirt")
    tab.click("Save collection")
    expect names_in(hale, id) == ["Dress", "Coat", "Tee"] and names_in(hale, winter) == ["Skirt"]
  })
}

test "Cancel drops a buyer's changes, and a colleague's new places stop her save once" {
  play(() => {
    hale = head_buyer()
    id = collection_in_preparation(hale, ["Dress", "Coat"])
    was = hale.send(Server.plans.get(id))
    tab = hale.open_tab("/desk/collections/{id}")
    for label in ["Edit", "Coat"] { tab.click(label) }
    tab.type("Places", "5")
    tab.click("Cancel")
    expect hale.send(Server.plans.get(id)) == was
    tab.click("Edit")
    expect tab.value("Places") == "2" and ticked_on(tab) == ["Dress", "Coat"]

    tab.click("Coat")
    _ = signed_in("admin").send(updating(id, places: 3))
    wait(15s)  // Her page hears of it.
    tab.click("Save collection")
    expect tab.value("Places") == "3"
    expect tab.has_text(css("form"), "This changed while you were editing.")
    expect names_in(hale, id) == ["Dress", "Coat"]
    tab.click("Save collection")
    expect tab.texts(css("#terms, h3")) == ["3 places · 8 weeks on sale", "Dress"]
  })
}

test "a box that was ticked and unticked again counts as untouched" {
  play(() => {
    hale = head_buyer()
    id = collection_in_preparation(hale, ["Dress", "Coat"])
    _ = drafted(hale, "Skirt")
    tab = hale.open_tab("/desk/collections/{id}")
    tab.click("Edit")
    for name in ["Coat", "Skirt", "Coat", "Skirt"] { tab.click(name) }
    toggle(signed_in("admin"), id, ["Coat", "Skirt"])
    wait(each(0s, 15s))
    tab.click("Save collection")
    expect tab.texts(css("#drafts h3")) == ["Dress", "Skirt"]
  })
}

test "two buyers who save different drafts at once both keep their changes" {
  play(() => {
    buyers = [head_buyer(), signed_in("admin")]
    (id, spare) =
      (collection_in_preparation(buyers[0], ["Dress"]), all_drafted(buyers[0], ["Coat", "Skirt"]))
    _ = simulate(only: [], () => {
      tasks.map_index(2, i => buyers[i].post_call(updating(id, ticked: [spare[i]])))
    })

    expect names_in(buyers[0], id) == ["Dress", "Coat", "Skirt"]
  })
}

// What can happen while Hale has Summer's form open. It begins with Dress and Coat.
type Piece = dress | coat | skirt | tee
type Step = hale_toggles(Piece) | admin_toggles(Piece) | admin_deletes(Piece) | cut_off | reconnect
type Steps = List<Step> where it.size <= 8

fn play_out(steps: [Step]) {
  play(() => {
    (hale, admin) = (head_buyer(), signed_in("admin"))
    id = collection_in_preparation(hale, ["dress", "coat"])
    _ = all_drafted(hale, ["skirt", "tee"])
    tab = hale.open_tab("/desk/collections/{id}")
    tab.click("Edit")
    tab.type("Places", "3")
    var saved = [true, true, false, false], deleted = Set<Piece>(), hers = Map<Piece, Bool>()
    for step in steps {
      match step {
        :hale_toggles(piece) => if not hers.has(piece) and tab.is_visible(piece.name) {
          tab.click(piece.name)
          hers[piece] = tab.is_checked(piece.name)
        }
        :admin_toggles(piece) => if not deleted.has(piece) {
          toggle(admin, id, [piece.name])
          saved[Int(piece)] = not saved[Int(piece)]
        }
        :admin_deletes(piece) => if deleted.add(piece) {
          draft = admin.send(Server.drafts.list()).first_where(it => it.garment.name == piece.name)
          admin.send(Server.drafts.delete(Seen.of(draft else panic("it's still there"))))
        }
        :cut_off => tab.set_network(:offline, optional: true)
        :reconnect => tab.set_network(:ok)
      }

      wait(15s)
    }

    tab.set_network(:ok)
    wait(15s)
    expected = Piece.all.filter(it => not deleted.has(it) and (hers.get(it) else saved[Int(it)]))
    expect tab.count(css(".draft-choices :checked")) == expected.size
    tab.click("Save collection")
    expect tab.is_visible("3 places · 8 weeks on sale")
    expect names_in(hale, id) == expected.map(it => Text(it.name))
  })
}

test "a save changes just the drafts that the buyer ticked or unticked" (steps: Steps) {
  set_time_limit(5m)
  play_out(steps)
}

// A scene is only given a few drawn inputs, unless the tests are thorough.
test "a save keeps any one change to the drafts by each of two buyers" {
  set_time_limit(5m)
  theirs: List<Step> = [
    :admin_toggles(:coat), :admin_toggles(:skirt), :admin_deletes(:coat), :admin_deletes(:skirt),
  ]
  play_out([
    each(Step.cut_off, :reconnect),
    theirs[each(0..theirs.size)],
    :hale_toggles(each(Piece.dress, :coat, :skirt)),
  ])
}
