import test_tabs { css }
import server/scenarios { TestClient, wait }
import ./helpers { column, enter, head_buyer, joined, opened, sold, vote, voted_on }
import ./main { play }
import ./verdicts

with scenarios, test_tabs

// The comments give Ali's, Can's and Hale's weights at each close. Coat opens first and closes
// last.
fn hold_a_season(hale: TestClient, ali: TestClient, can: TestClient) {
  coat = opened(hale, "Coat")
  enter(hale, voted_on(hale, "Tee", [ali], [can]), sold(150))          // 5, 5, 5
  enter(hale, voted_on(hale, "Knit", [ali], [can, hale]), sold(120))   // 6, 4, 5
  enter(hale, voted_on(hale, "Skirt", [can, hale], [ali]), sold(40))   // 7, 3, 4
  enter(hale, voted_on(hale, "Blouse", [], [ali, can]), :not_made)     // 8, 2, 3
  enter(hale, voted_on(hale, "Dress", [ali], [can, hale]), sold(100))  // 8, 2, 3
  vote(can, coat, :yes)
  wait(1m)
  hale.send(Server.verdicts.close(coat))  // 9, 1, 2
  vote(ali, opened(hale, "Still open"), :yes)
}

test "every verdict is listed with its plain count, and each way of counting has its record" {
  play(() => {
    (hale, ali, can) = (head_buyer(), joined("Ali"), joined("Can"))
    hold_a_season(hale, ali, can)
    tab = can.open_tab("/verdicts")
    expect column(tab, 1) == ["Coat", "Dress", "Blouse", "Skirt", "Knit", "Tee"]
    expect column(tab, 4) == ["Yes 1–0", "Yes 8–5", "No 0–10", "Tie 7–7", "No 6–9", "Tie 5–5"]
    expect column(tab, 5) == ["Yes 1–0", "No 1–2", "No 0–2", "Yes 2–1", "No 1–2", "Tie 1–1"]
    expect column(tab, 7) == ["", "100", "", "40", "120", "150"]
    expect column(tab, 8)[..4] == ["Not decided", "Met its target", "Not made", "Missed its target"]
    expect tab.texts(css(".stats dd")) == ["1 of 2", "0 of 3", "2 of 6"]

    tab.type(css("input[type=search]"), "ski")
    wait(1s)
    expect column(tab, 1) == ["Skirt"]
  })
}

test "the first screen has the four latest verdicts" {
  play(() => {
    (hale, ali, can) = (head_buyer(), joined("Ali"), joined("Can"))
    hold_a_season(hale, ali, can)
    tab = can.open_tab("/")
    expect tab.texts(css("#latest h3")) == ["Coat", "Dress", "Blouse", "Skirt"]
    expect tab.texts(css("#latest li:nth-child(2) dd")) == ["Yes 8–5", "No 1–2"]
  })
}

test "the verdicts' screen works before any vote has closed" {
  play(() => {
    tab = joined("Ali").open_tab("/verdicts")
    expect tab.is_visible("No vote has closed yet.")
    expect tab.texts(css(".stats dd")) == ["0 of 0", "0 of 0", "0 of 0"]
  })
}

test "the desk has each sample that's waiting for the head buyer, in its own tray" {
  play(() => {
    (hale, ali, can) = (head_buyer(), joined("Ali"), joined("Can"))
    hold_a_season(hale, ali, can)
    enter(hale, voted_on(hale, "Jacket", [ali], [can, hale]), :in_production)
    _ = voted_on(hale, "Trousers", [], [can])
    wait(3h)
    tab = hale.open_tab("/desk")
    expect tab.texts(css("#voting time")) == ["3 hours ago"]
    expect tab.texts(css("#voting a, #voting .badge")) == ["Still open", "1 vote so far"]
    expect tab.texts(css("#undecided a")) == ["Coat", "Trousers"]
    expect tab.texts(css("#in-production a, #in-production dd")) == ["Jacket", "Yes 9–3", "No 1–2"]
    expect tab.texts(css(".trays h2 span")) == ["0", "1", "2", "1"]
  })
}
