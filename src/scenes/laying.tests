import test_tabs { BrowserTab, css }
import server/scenarios { becomes_true, wait }
import ../../share/samples { places, plain_plan }
import ../helpers/screens { cell_at, choose }
import ../helpers/townspeople { joined }
import ../helpers/worksites { founded, lay_all, seen_by }
import ../main { play }

with scenarios, test_tabs

test "a builder lays their stones, and a neighbor sees each one arrive" {
  play(() => {
    (mabel, id) = founded(plain_plan(allowance: 2))
    (tab, neighbor) = (joined("ann").open_tab("/towers/{id}"), mabel.open_tab("/towers/{id}"))
    expect tab.is_visible("2 of 2 left today") and tab.is_disabled("Lay stone")

    choose(tab, "1: 6")
    tab.click("Lay stone")
    expect tab.is_visible("You laid stone 1.") and tab.is_visible("1 of 2 left today")
    expect tab.count(css(".pips .spent")) == 1 and tab.count(css(".in-hand")) == 0

    tab.click("5 wide")
    choose(tab, "1: 20")
    tab.click("Lay stone")
    expect seen_by(mabel, id).stones.map(it => it.place) == places("1: 5-7, 1: 16-20")
    expect becomes_true(3s, () => neighbor.count(css(".stone")) == 2)
    expect neighbor.is_visible("2 of 2 left today")

    choose(tab, "1: 11")
    expect tab.is_visible("0 of 2 left today") and tab.is_disabled("Lay stone")
  })
}

test "the picture shows the loads as they would be, and marks the stone that would give way" {
  play(() => {
    (mabel, id) = founded(plain_plan())
    lay_all(mabel, id, places("1: 3"))
    tab = mabel.open_tab("/towers/{id}")
    tab.hover(cell_at("2: 3"))
    expect tab.is_visible("It would hold, with no stone over 100% of its limit.")
    expect tab.is_visible("Course 2, from span 2 · weighs 30 cwt")
    expect tab.texts(css(".ground-load")) == ["40"] and tab.is_disabled("Lay stone")

    choose(tab, "2: 3")
    expect not tab.is_disabled("Lay stone")
    tab.click("5 wide")
    expect tab.is_visible("Stone 1 would bear 60 cwt, and its fresh mortar takes only 40.")
    expect tab.texts(css(".stone.failing")) == ["1"] and tab.is_disabled("Lay stone")
    expect tab.attribute(css(".plumb"), "transform") == "translate(90 0)"
    expect tab.texts(css(".stats dd")) == ["1 of 6", "1 of 1", "10 cwt", "10 cwt"]
  })
}

test "the buttons and the keys move a stone, and keep it on the site" {
  play(() => {
    (mabel, id) = founded(plain_plan(height: 2))
    tab = mabel.open_tab("/towers/{id}")
    for _ in 0..3 { tab.click("Move left") }
    tab.click("Move right")
    for _ in 0..3 { tab.click("Move up") }
    expect tab.is_visible("Course 2, from span 2 · weighs 30 cwt")

    for key in ["down", "down", "right", "right", "left", "2"] { tab.press(key) }
    expect tab.is_visible("Course 1, from span 4 · weighs 20 cwt")
    tab.press("escape")
    expect tab.count(css(".in-hand")) == 0
  })
}

test "a stone that looked safe is refused if a neighbor's got there first" {
  play(() => {
    (mabel, id) = founded(plain_plan(allowance: 3))
    lay_all(mabel, id, places("1: 2-3, 2: 1-5"))
    tab = joined("ann").open_tab("/towers/{id}")
    tab.click("1 wide")
    choose(tab, "3: 1")
    tab.set_network(:late_request(2s))
    tab.click("Lay stone")
    lay_all(mabel, id, places("3: 4"))
    wait(10s)
    expect tab.has_text(
      test_tabs.role(:alert),
      "Stone 1 would bear 90 cwt, and its fresh mortar takes only 80.",
    )
    expect tab.is_visible("3 of 3 left today") and seen_by(mabel, id).stones.size == 3
  })
}

test "a stone is laid once, whatever the network does" {
  play(() => {
    (mabel, id) = founded(plain_plan(allowance: 3))
    tab = mabel.open_tab("/towers/{id}")
    choose(tab, "1: 6")
    tab.set_network(each(:lost_request(1), :lost_reply(1), :repeat(5s)))
    tab.click("Lay stone")
    expect becomes_true(45s, () => tab.is_visible("You laid stone 1."))
    wait(10s)
    expect tab.is_visible("2 of 3 left today") and tab.count(css(".stone")) == 1
  })
}

test "a stone can be laid by touch, on a page that fits a phone" {
  set_time_limit(2m)
  play(() => {
    (mabel, id) = founded(plain_plan())
    tab = mabel.open_tab("/towers/{id}")
    tab.resize(360, 800)
    tab.tap(cell_at("1: 6"))
    tab.tap("Lay stone")
    tab.click("Crew")
    expect tab.count(css(".stone")) == 1 and not tab.overflows_horizontally(css("html"))
  })
}

test "no run of clicks and keys on a tower's screen makes it panic" {
  set_time_limit(2m)
  play(() => {
    (mabel, id) = founded(plain_plan(height: 3))
    lay_all(mabel, id, places("1: 1-4, 2: 1-5"))
    mabel.open_tab("/towers/{id}").run_random_steps(60)
  })
}

test "a stone that's slid under an overhang takes its share at once, on fresh mortar" {
  play(() => {
    (mabel, id) = founded(plain_plan(allowance: 4))
    lay_all(mabel, id, places("1: 2"))
    wait(24h)
    lay_all(mabel, id, places("2: 1-4, 3: 1-4, 4: 2-3"))
    tab = mabel.open_tab("/towers/{id}")
    expect tab.count(css(".pips .spent")) == 3 and tab.is_visible("More at 12:00 AM")

    tab.click("1 wide")
    choose(tab, "1: 3")
    expect tab.is_visible("Your stone would bear 60 cwt, and its fresh mortar takes only 40.")
  })
}

test "a place that's picked while the last stone is on its way stays picked" {
  play(() => {
    (mabel, id) = founded(plain_plan())
    tab = mabel.open_tab("/towers/{id}")
    choose(tab, "1: 6")
    tab.set_network(:late_reply(1s))
    tab.click("Lay stone")
    choose(tab, "1: 11")
    expect becomes_true(5s, () => tab.is_visible("You laid stone 1."))
    expect tab.is_visible("Course 1, from span 10 · weighs 30 cwt")
  })
}

// What a builder may do next, and the hand that they then have, as `hand_in` describes it.
table NextMove | controls: [Str]       | hand: Str {
  nothing      | []                    | "3 wide"
  width        | ["2 wide"]            | "2 wide"
  nudge        | ["Move up"]           | "3 wide, Course 2, from span 5 · weighs 30 cwt"
  both         | ["1 wide", "Move up"] | "1 wide, Course 2, from span 6 · weighs 10 cwt"
  inspect      | ["Inspect stone 1"]   | "Stone 1"
}

fn hand_in(tab: BrowserTab) -> Text {
  (
    tab.texts(css(".widths [aria-pressed=true]")).map(it => Text("{it} wide"))
      + tab.texts(css(".forecast small, .inspected h2"))
  ).join(", ")
}

test "a reply puts away the stone that was laid, and undoes nothing that was done since" {
  next = NextMove.all[each(0..NextMove.all.size)]
  play(() => {
    (mabel, id) = founded(plain_plan())
    lay_all(mabel, id, places("1: 1"))
    tab = mabel.open_tab("/towers/{id}")
    choose(tab, "1: 6")
    tab.set_network(:late_reply(3s))
    tab.click("Lay stone")
    for control in next.controls { tab.click(control) }
    wait(10s)
    expect hand_in(tab) == next.hand and tab.count(css(".stone")) == 2
  })
}
