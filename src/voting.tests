import test_server { NetworkMode }
import test_tabs { css }
import server/scenarios { TestClient, becomes_true, kill, start, wait }
import ./helpers { explaining, head_buyer, joined, open_draft, opened, vote }
import ./main { play }
import ./samples { Poll }

with scenarios, test_tabs

fn poll(viewer: TestClient) -> Poll { copy viewer.send(Server.samples.list_open())[0].poll }

test "someone votes from the first screen, and changing their mind doesn't add a vote" {
  play(() => {
    hale = head_buyer()
    (coat, _) = (opened(hale, "Coat"), opened(hale, "Skirt"))
    vote(hale, coat, :yes)
    tab = joined("Ali").open_tab("/")
    expect tab.is_visible("2 samples are waiting for your vote.")
    expect tab.count(css("#open [aria-pressed=true]")) == 0
    tab.click("Yes to Coat")
    tab.click("No to Coat")
    expect tab.texts(css("#open [aria-pressed=true]")) == ["No"]
    expect tab.texts(css("#open small")) == ["2 votes so far", "No votes yet"]
    expect tab.is_visible("1 sample is waiting for your vote.")
    tab.click("Yes to Skirt")
    expect tab.is_visible("You've voted on every sample.")
  })
}

test "a reason stays with its side, and a vote can be taken back" {
  play(() => {
    (hale, ali) = (head_buyer(), joined("Ali"))
    tab = ali.open_tab("/samples/{opened(hale, "Coat")}")
    tab.click("Yes to Coat")
    tab.type("Your reason, if you like", "Good cloth")
    tab.click("Save reason")
    tab.click("Yes to Coat")
    expect poll(ali).my_vote == Vote { choice: :yes, reason: "Good cloth" }
    tab.click("No to Coat")
    expect poll(ali).my_vote == Vote { choice: :no } and tab.value("Your reason, if you like") == ""
    tab.click("Take back my vote")
    expect poll(ali) == Poll { my_vote: none, turnout: 0 }
  })
}

test "a reason needs the vote that it was written for" {
  play(() => {
    (coat, ali) = (opened(head_buyer(), "Coat"), joined("Ali"))
    late_reason = explaining(coat, :yes, "Good cloth")
    expect ali.send(late_reason) fails e and e.message == "Vote yes or no first."
    vote(ali, coat, :no)
    expect ali.send(late_reason) fails e and e.code == "changed_elsewhere"
  })
}

test "giving a reason can't move a vote to the other side" {
  play(() => {
    (coat, ali) = (opened(head_buyer(), "Coat"), joined("Ali"))
    vote(ali, coat, :yes)
    saved = ali.send(explaining(coat, :yes, "Good cloth"))
    turned = Vote { choice: :no, reason: each("Good cloth", "Poor cut", "") }
    expect ali.send(Server.voting.explain(coat, Edit.of(saved, turned))) fails e
      and e.kind is :invalid
    expect poll(ali).my_vote == Vote { choice: :yes, reason: "Good cloth" }

    ali.open_tab("/samples/{coat}").click("No to Coat")
    expect poll(ali).my_vote == Vote { choice: :no }
  })
}

test "a vote counts once through a bad network and a restart" {
  play(() => {
    (_, ali) = (opened(head_buyer(), "Coat"), joined("Ali"))
    tab = ali.open_tab("/")
    tab.set_network(each(:lost_request(1), :lost_reply(1), :repeat(5s)))
    tab.click("Yes to Coat")
    wait(45s)
    kill()
    start([])
    expect poll(ali) == Poll { my_vote: Vote { choice: :yes }, turnout: 1 }
  })
}

test "a vote that never reached the server isn't shown as cast" {
  play(() => {
    _ = opened(head_buyer(), "Coat")
    tab = joined("Ali").open_tab("/")
    tab.set_network(:offline)
    tab.click("Yes to Coat")
    expect becomes_true(1m, () => tab.has_text(css("body"), "The server can't be reached"))
    expect tab.count(css("#open [aria-pressed=true]")) == 0
  })
}

test "votes on a withdrawn sample don't carry over when it's opened again" {
  play(() => {
    (hale, ali) = (head_buyer(), joined("Ali"))
    coat = opened(hale, "Coat")
    vote(ali, coat, :yes)
    _ = open_draft(hale, hale.send(Server.samples.withdraw(coat)))
    expect vote(ali, coat, :no) fails e and e.message.contains("has been withdrawn")
    expect poll(ali) == Poll { my_vote: none, turnout: 0 }
  })
}

test "the page speaks Turkish, down to its numbers and the server's refusals" {
  play(() => {
    _ = opened(head_buyer(), "Kaban", 1_250)
    tab = joined("Ali").open_tab("/")
    tab.click("Account menu")
    tab.click("Türkçe")
    expect becomes_true(5s, () => tab.is_visible("₺900,00 · Hedef 1.250"))
    tab.click("Kaban için evet")
    expect tab.is_visible("Bütün numunelere oy verdiniz.")
    tab.visit("/samples/yok")
    expect tab.is_visible("Bu numune geri çekilmiş ya da hiç var olmamış.")
  })
}

// ## Quick presses on a slow connection

test "the last of several quick presses on a sample is the vote" {
  play(() => {
    (hale, ali) = (head_buyer(), joined("Ali"))
    _ = (opened(hale, "Coat"), opened(hale, "Skirt"))
    tab = ali.open_tab("/")
    slowly = each(:late_reply(1s), NetworkMode.late_request(1s))
    for label in [
      "Yes to Coat", "No to Coat", "Yes to Coat", "No to Skirt", "Yes to Skirt", "No to Skirt",
    ] {
      tab.set_network(slowly, optional: true)
      tab.click(label)
      wait(300ms)
    }

    wait(30s)
    expect ali.send(Server.samples.list_open()).map(it => it.poll) == [
      Poll { my_vote: Vote { choice: :yes }, turnout: 1 },
      Poll { my_vote: Vote { choice: :no }, turnout: 1 },
    ]
    expect tab.texts(css("#open [aria-pressed=true]")) == ["Yes", "No"]
  })
}

test "a press that's on its way shows so, and one that fails is told though another is saved" {
  play(() => {
    (hale, ali) = (head_buyer(), joined("Ali"))
    (coat, _) = (opened(hale, "Coat"), opened(hale, "Skirt"))
    vote(ali, coat, :yes)
    tab = ali.open_tab("/")
    tab.set_network(:offline)
    tab.click("No to Coat")
    expect tab.texts(css("#open .sending")) == ["No"]
    expect tab.texts(css("#open [aria-pressed=true]")) == ["Yes"]
    wait(20s)
    tab.click("Yes to Skirt")
    wait(15s)
    tab.set_network(:ok)
    wait(1m)
    expect tab.texts(css("#open [aria-pressed=true]")) == ["Yes", "Yes"]
    expect tab.texts(css("#open li:has(.danger) h3")) == ["Coat"]
      and tab.count(css(".sending")) == 0
    tab.click("Coat")
    expect tab.is_visible("Your last press wasn't saved.")
    tab.click("No to Coat")
    expect tab.count(css(".danger")) == 0 and poll(ali).my_vote == Vote { choice: :no }
  })
}

test "taking a vote back says so if it fails, and works when it's pressed again" {
  play(() => {
    (coat, ali) = (opened(head_buyer(), "Coat"), joined("Ali"))
    vote(ali, coat, :yes)
    (tab, pressed) = (ali.open_tab("/samples/{coat}"), css(".choices [aria-pressed=true]"))
    tab.set_network(:offline)
    tab.click("Take back my vote")
    wait(2m)
    tab.set_network(:ok)
    expect tab.texts(pressed) == ["Yes"] and tab.is_visible("1 vote so far")
    expect tab.is_visible("Your last press wasn't saved.")
    tab.click("Take back my vote")
    expect tab.texts(pressed) == [] and tab.is_visible("No votes yet")
    expect not tab.is_visible("Your last press wasn't saved.")
  })
}

type Button = yes | no | take_back | save_reason
type Link = good | slow_request | slow_reply | lost_request | lost_reply
data Press { button: Button, link: Link, is_quick: Bool }
type Presses = List<Press> where it.size <= 8

table label_of(button: Button) -> Str {
  :yes         => "Yes to Coat"
  :no          => "No to Coat"
  :take_back   => "Take back my vote"
  :save_reason => "Save reason"
}

table mode_of(link: Link) -> NetworkMode {
  :good         => :ok
  :slow_request => :late_request(3s)
  :slow_reply   => :late_reply(3s)
  :lost_request => :lost_request(1)
  :lost_reply   => :lost_reply(1)
}

// Ali has voted yes, and presses whichever of these buttons are on the sample's screen.
fn play_out(presses: [Press]) {
  play(() => {
    (coat, ali) = (opened(head_buyer(), "Coat"), joined("Ali"))
    vote(ali, coat, :yes)
    tab = ali.open_tab("/samples/{coat}")
    var last: Choice? = :yes
    for press in presses {
      if not tab.is_visible(label_of(press.button)) { continue }
      tab.set_network(mode_of(press.link), optional: true)
      tab.click(label_of(press.button))
      if press.button is not :save_reason { last = Choice.from_name(press.button.name) }
      wait(if press.is_quick { 300ms } else { 5s })
    }

    wait(1m)
    expect poll(ali).my_vote?.choice == last and poll(ali).turnout == Int(last is not none)
    expect tab.count(css(".yes[aria-pressed=true]")) == Int(last is some(:yes))
    expect tab.count(css(".no[aria-pressed=true]")) == Int(last is some(:no))
  })
}

test "the last press stands, whatever the network does to each" (presses: Presses) {
  set_time_limit(5m)
  play_out(presses)
}

// A scene is only given a few drawn inputs, unless the tests are thorough.
test "the last of any three quick presses stands, while the first is held up" {
  set_time_limit(5m)
  play_out([
    Press { button: each(Button.all), link: each(Link.slow_request, :slow_reply), is_quick: true },
    Press { button: each(Button.yes, :no, :take_back), link: :slow_reply, is_quick: true },
    Press { button: each(Button.yes, :no, :take_back), link: :slow_reply, is_quick: true },
  ])
}
