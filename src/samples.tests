import calls { Edit }
import test_tabs { css }
import server/scenarios { anonymous }
import ./drafts
import ./helpers { drafted, dress, head_buyer, joined, opened, signed_in }
import ./main { play }

with scenarios, test_tabs

test "the team sees a sample only once its vote is open" {
  play(() => {
    (hale, ali) = (head_buyer(), joined("Ali").open_tab("/"))
    tab = hale.open_tab("/desk/drafts/{drafted(hale, "Coat", 1_250)}")
    expect ali.count(css("#open li")) == 0 and ali.has_text(css("main"), "No samples are open.")
    expect not ali.is_visible("New sample") and hale.open_tab("/").is_visible("New sample")
    tab.click("Open the vote")
    tab.click("Open it")
    expect tab.is_visible("Voting is open") and hale.send(Server.drafts.list()).is_empty()
    expect scenarios.becomes_true(15s, () => ali.texts(css("#open h3")) == ["Coat"])
    expect ali.is_visible("₺900.00 · Target 1,250")
  })
}

test "a vote isn't opened on a target that the buyer hasn't seen, or opened twice" {
  play(() => {
    (hale, admin) = (head_buyer(), signed_in("admin"))
    id = drafted(hale, "Coat", 100)
    stale = hale.send(Server.drafts.get(id))
    _ = admin.send(Server.drafts.update(id, Edit.of(stale.garment, dress("Coat", 900))))
    expect hale.send(Server.samples.open_vote(Seen.of(stale))) fails e
      and e.code == "changed_elsewhere"

    opening = Server.samples.open_vote(Seen.of(hale.send(Server.drafts.get(id))))
    _ = hale.send(opening)
    expect admin.send(opening) fails e and e.message.contains("put to the vote")
    expect hale.send(Server.samples.list_open()).size == 1
  })
}

test "the target can't be changed once the vote is open" {
  play(() => {
    hale = head_buyer()
    lowering = Edit.of(dress("Coat", 100), dress("Coat", 1))
    expect hale.send(Server.drafts.update(opened(hale, "Coat"), lowering)) fails e
      and e.kind is :not_found
  })
}

test "a withdrawn sample goes back among the drafts, and its old address says so" {
  play(() => {
    hale = head_buyer()
    address: Text = "/samples/{opened(hale, "Coat")}"
    tab = hale.open_tab(address)
    tab.click("Withdraw")
    tab.click("Withdraw it")
    expect tab.is_visible("Draft") and tab.is_visible("Coat")
    expect joined("Ali")
      .open_tab(address)
      .is_visible("That sample has been withdrawn, or was never here.")
  })
}

test "only a head buyer opens or withdraws a vote" {
  play(() => {
    (hale, ali) = (head_buyer(), joined("Ali"))
    (coat, draft_id) = (opened(hale, "Coat"), drafted(hale, "Skirt"))
    draft = Seen.of(hale.send(Server.drafts.get(draft_id)))
    expect not ali.open_tab("/samples/{coat}").is_visible("Withdraw")
    expect ali.send(Server.samples.withdraw(coat)) fails e and e.kind is :forbidden
    expect ali.send(Server.samples.open_vote(draft)) fails e and e.kind is :forbidden
    expect ali.send(Server.samples.get(draft_id)) fails e and e.kind is :not_found
    expect anonymous().send(Server.samples.get(coat)) fails e and e.kind is :signed_out
  })
}
