import test_tabs { css }
import server/scenarios { becomes_true, wait }
import ./helpers { column, enter, head_buyer, joined, opened, sold, verdict_on, vote, voted_on }
import ./main { play }

with scenarios, test_tabs

test "a newcomer weighs five, and has no history" {
  play(() => {
    hale = head_buyer()
    enter(hale, voted_on(hale, "Coat", [hale], []), sold(150))
    tab = joined("Ali").open_tab("/weight")
    expect tab.texts(css(".sum dd")) == ["5", "+0", "−0", "5"]
    expect tab.is_visible("Your votes will be listed here as they close.")
  })
}

test "the history lists each closed vote, in the order that it moved the weight" {
  play(() => {
    (hale, ali) = (head_buyer(), joined("Ali"))
    (slow, quick) = (voted_on(hale, "Slow", [ali], [hale]), voted_on(hale, "Quick", [], [ali]))
    enter(hale, quick, sold(99))
    enter(hale, voted_on(hale, "Dropped", [ali], []), :not_made)
    enter(hale, voted_on(hale, "Hit", [ali], []), sold(100))
    enter(hale, voted_on(hale, "Skipped", [hale], []), sold(200))
    vote(ali, opened(hale, "Still open"), :yes)
    wait(24h)
    enter(hale, slow, sold(10))

    tab = ali.open_tab("/weight")
    expect tab.texts(css(".sum dd")) == ["5", "+2", "−1", "6"]
    expect column(tab, 1) == ["Slow", "Hit", "Dropped", "Quick"]
    expect column(tab, 2) == ["Mar 2, 2027", "Mar 1, 2027", "Mar 1, 2027", "Mar 1, 2027"]
    expect column(tab, 3) == ["Yes", "Yes", "Yes", "No"]
    expect column(tab, 4) == ["5", "6", "6", "5"]
    expect column(tab, 5) == ["100", "100", "100", "100"]
    expect column(tab, 6)[1..3] == ["100 sold of 200 made", "Not made"]
    expect column(tab, 7) == ["Wrong call", "Right call", "No change", "Right call"]
    expect column(tab, 8) == ["6", "7", "6", "6"]
    expect tab.attribute(css(".chart"), "aria-label") == "5, 6, 7, and 6"
    expect tab.attribute(css(".chart .wrong"), "cy") == "74"
  })
}

test "correcting a sample's sales leaves its call where it was in the history" {
  play(() => {
    (hale, ali) = (head_buyer(), joined("Ali"))
    hit = voted_on(hale, "Hit", [ali], [])
    enter(hale, hit, sold(120))
    wait(24h)
    enter(hale, voted_on(hale, "Miss", [ali], []), sold(10))
    wait(24h)
    enter(hale, hit, sold(180))

    tab = ali.open_tab("/weight")
    expect tab.attribute(css(".chart"), "aria-label") == "5, 6, and 5"
    expect column(tab, 1) == ["Miss", "Hit"]
    expect column(tab, 2) == ["Mar 2, 2027", "Mar 1, 2027"]
    expect column(tab, 6) == ["10 sold of 200 made", "180 sold of 200 made"]
    expect column(tab, 8) == ["5", "6"]
  })
}

test "a weight stops at one and at ten, and the screen says what the sum was" {
  play(() => {
    (hale, ali) = (head_buyer(), joined("Ali"))
    for _ in 0..31 { enter(hale, voted_on(hale, "Hit", [ali], [hale]), sold(150)) }
    enter(hale, voted_on(hale, "Miss", [ali], [hale]), sold(50))
    (high, low) = (ali.open_tab("/weight"), hale.open_tab("/weight"))
    expect high.texts(css(".sum dd")) == ["5", "+31", "−1", "10"]
    expect high.is_visible("That adds up to 35, but a weight stays between 1 and 10.")
    expect high.count(css(".chart circle")) == 30
      and high.count(css(".chart .wrong:last-child")) == 1
    expect low.texts(css(".sum dd")) == ["5", "+1", "−31", "1"]
    expect verdict_on(ali, voted_on(hale, "Next", [ali], [hale])).votes.map(it => it.weight)
      == [10, 1]
  })
}

test "the first screen's weight follows the sales as they're entered" {
  play(() => {
    (hale, ali) = (head_buyer(), joined("Ali"))
    (coat, tab) = (voted_on(hale, "Coat", [], [ali]), ali.open_tab("/"))
    expect tab.texts(css(".my-weight b")) == ["5"]
    enter(hale, coat, sold(150))
    expect becomes_true(15s, () => tab.texts(css(".my-weight b")) == ["4"])
  })
}
