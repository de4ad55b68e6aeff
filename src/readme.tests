// The example in README.md, press by press.
import test_tabs { BrowserTab, css, open_tab }
import server/scenarios { checkpoint }
import ./helpers { mailed_code, sign_in_by_form }
import ./main { play }

with scenarios, test_tabs

fn press(tab: BrowserTab, labels: [Str]) {
  for label in labels { tab.click(label) }
}

test "the README's example leads from an invitation to a weight of six" {
  play(() => {
    (office, since) = (open_tab("/"), checkpoint())
    sign_in_by_form(office, "admin", "a-password")
    office.click("People")
    office.type("Their name", "Ali")
    office.type("Their email", "ali@example.com")
    office.click("Invite")

    ali = open_tab("/reset#{mailed_code("Ali", since)}", browser: "private")
    ali.type("Password", "another-password")
    press(ali, ["Set password", "Sign in with it"])
    sign_in_by_form(ali, "Ali", "another-password")

    press(office, ["Desk", "New sample"])
    office.type("Name", "Linen coat")
    office.type("Price in lira", "2500")
    office.type("Sales target", "100")
    press(office, ["Save draft", "Open the vote", "Open it"])

    ali.click("Yes to Linen coat")
    press(office, ["No to Linen coat", "Close the vote", "Close it"])
    verdict: List<Text> = ["Tie", "5 for, 5 against", "Tie", "1 for, 1 against"]
    expect office.texts(css(".count strong, .count > p")) == verdict

    press(office, ["Make it", "Enter sales"])
    office.type("Pieces made", "200")
    office.type("Pieces sold", "150")
    office.click("Save sales")
    expect office.is_visible("Met its target")
    expect office.texts(css(".count strong, .count > p")) == verdict

    for tab in [ali, office] { tab.click("Vote weight") }
    expect ali.texts(css(".sum dd")) == ["5", "+1", "−0", "6"]
    expect office.texts(css(".sum dd")) == ["5", "+0", "−1", "4"]
  })
}
