import test_tabs { BrowserTab, css }
import server/scenarios { anonymous }
import ./helpers { drafted, dress, head_buyer, joined, signed_in }
import ./main { play }

with scenarios, test_tabs

fn fill_in(tab: BrowserTab, target: Str) {
  tab.type("Name", "Linen coat")
  tab.type("Kind", "coat")
  tab.type("Color", "olive")
  tab.type("Price in lira", "2499.90")
  tab.type("Sales target", target)
}

test "a head buyer saves a draft, and finds it on the desk" {
  play(() => {
    tab = head_buyer().open_tab("/desk")
    expect tab.is_visible("No drafts.")
    tab.click("New sample")
    fill_in(tab, "1200")
    tab.click("Save draft")
    tab.click("Desk")
    expect tab.texts(css("#drafts li a")) == ["Linen coat"]
    expect tab.texts(css("#drafts li small")) == ["Coat · Olive · ₺2,499.90 · Target 1,200"]
  })
}

test "a sample needs a real target, and what was typed stays" {
  play(() => {
    hale = head_buyer()
    tab = hale.open_tab("/desk/new")
    fill_in(tab, each("0", "-5", "1000001"))
    tab.click("Save draft")
    expect tab.is_visible("Enter a whole number from 1 to 1,000,000.")
    expect tab.value("Name") == "Linen coat" and hale.send(Server.drafts.list()).is_empty()
  })
}

test "only head buyers see or add drafts" {
  play(() => {
    ali = joined("Ali")
    expect ali.send(Server.drafts.list()) fails e and e.kind is :forbidden
    expect ali.send(Server.drafts.add(dress("Coat"))) fails e and e.kind is :forbidden
    expect anonymous().send(Server.drafts.list()) fails e and e.kind is :signed_out
    expect not ali.open_tab("/account").is_visible("Desk")
  })
}

test "a draft is edited, and is only deleted once that's confirmed" {
  play(() => {
    hale = head_buyer()
    tab = hale.open_tab("/desk/drafts/{drafted(hale, "Coat")}")
    tab.click("Edit")
    fill_in(tab, "250")
    tab.click("Save draft")
    expect tab.texts(css(".facts dd")) == ["250 pieces", "₺2,499.90"]
    tab.click("Delete")
    tab.click("Cancel")
    expect hale.send(Server.drafts.list()).size == 1
    tab.click("Delete")
    tab.click("Delete it")
    expect tab.address() == "/desk" and tab.is_visible("No drafts.")
  })
}

test "a screen that's out of date can't overwrite or delete another buyer's edit" {
  play(() => {
    (hale, admin) = (head_buyer(), signed_in("admin"))
    id = drafted(hale, "Coat", 100)
    seen = hale.send(Server.drafts.get(id))
    _ = admin.send(Server.drafts.update(id, Edit.of(seen.garment, dress("Coat", 500))))
    late_edit = Server.drafts.update(id, Edit.of(seen.garment, dress("Parka", 100)))
    expect hale.send(late_edit) fails e and e.code == "changed_elsewhere"
    expect hale.send(Server.drafts.delete(Seen.of(seen))) fails e and e.code == "changed_elsewhere"
    expect hale.send(Server.drafts.get(id)).garment == dress("Coat", 500)
  })
}

test "a price can be typed with a decimal comma" {
  play(() => {
    hale = head_buyer()
    tab = hale.open_tab("/desk/new?lang=tr")
    tab.type("Ad", "Kaban")
    tab.type("Fiyat (TL)", "1299,90")
    tab.type("Satış hedefi", "300")
    tab.click("Taslağı kaydet")
    expect hale.send(Server.drafts.list())[0].garment.price == 1299.90
  })
}
