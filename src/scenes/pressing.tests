import calls { Edit, Seen }
import test_tabs { BrowserTab, css }
import server/scenarios { becomes_true, wait }
import ../../share/plan { Plan }
import ../../share/samples { arch, meadow, millstream, pebbles, places }
import ../../share/stones { places_of }
import ../entry { Happening }
import ../helpers/screens { chalk_at, report_in, state_in, verdict_in }
import ../helpers/townspeople { joined }
import ../helpers/worksites {
  chalked, crowded, founded, lay_all, nearly_built, seen_by, stones_in_diary,
}
import ../main { play }
import ../oversight

with scenarios, test_tabs

// What the page says is keeping the button disabled.
fn hindrances_in(tab: BrowserTab) -> List<Text> {
  expect tab.is_disabled("Lay 0 Ready stones")
  tab.texts(css(".ready small"))
}

// Whether the picture singles out just these stones, by a fill and a star, and to a screen reader.
fn singles_out(tab: BrowserTab, written: Str) -> Bool {
  expected = places(written)
  tab.texts(css(".chalk")).count(it => it.starts_with("★")) == expected.size
    and tab.count(css(".counted")) == expected.size
    and expected.all(place => {
      tab.has_text(css(".counted[aria-description][aria-label*='{place.named()}:']"), "★")
    })
}

// The page drops a click on a button that has only just changed or been pressed.
fn press(tab: BrowserTab, button: Str) {
  wait(3s)
  tab.click(button)
}

test "a crew builds the arch a press at a time, until it has to wait for the mortar" {
  set_time_limit(3m)
  play(() => {
    (mabel, id) = chalked(Plan { ..millstream(), allowance: 3 }, arch())
    (ann, bo) = (joined("ann"), joined("bo"))
    anns = ann.open_tab("/towers/{id}")
    expect anns.count(css(".ready small")) == 0 and singles_out(anns, "1: 5-9, 1: 12-16")
    anns.click("Lay 2 Ready stones")
    expect seen_by(ann, id).stones.map(it => (it.number, it.place))
      == [(1, arch()[0]), (2, arch()[1])]
    expect anns.texts(css(".diary p"))[..2]
      == ["ann laid stone 2, 5 wide, in course 1.", "ann laid stone 1, 5 wide, in course 1."]
    expect report_in(anns) == ["Your last press laid 2 stones."]
    expect anns.is_visible("2 of 13 built") and anns.is_visible("1 of 3 left today")
    expect anns.texts(css(".stats dd"))[3] == "100 cwt"

    bos = bo.open_tab("/towers/{id}")
    expect anns.count(css(".chalk.is-ready")) == 3 and bos.is_visible("Lay 3 Ready stones")
    expect singles_out(anns, "2: 5-8") and singles_out(bos, "2: 5-8, 2: 9-12, 2: 13-16")
    press(anns, "Lay 1 Ready stone")
    expect places_of(seen_by(ann, id).stones) == arch()[..3]
    expect hindrances_in(anns) == ["You have no stones left today."] and singles_out(anns, "")

    wait(3s)
    bos.set_network(:late_request(1s))
    bos.click("Lay 2 Ready stones")
    lay_all(mabel, id, places("2: 9-12"))
    wait(10s)
    expect report_in(bos)
      == ["Your last press laid 1 stone.", "The stone in course 2, spans 9–12 was already built."]
    expect bos.is_visible("bo laid stone 5, 4 wide, in course 2.")
    expect places_of(seen_by(bo, id).stones) == arch()[..5] and bos.is_visible("2 of 3 left today")
    expect state_in(bos, "3: 9-12") == "Ready"

    mabels = mabel.open_tab("/towers/{id}")
    for tab in [bos, bos, mabels] { press(tab, "Lay 1 Ready stone") }
    expect report_in(bos) == ["Your last press laid 1 stone."]
    expect places_of(seen_by(mabel, id).stones) == arch()[..8]
      and mabels.is_visible("1 of 3 left today")
    expect hindrances_in(mabels) == ["No stone is Ready."]
    wait(3s)
    expect hindrances_in(bos) == ["No stone is Ready.", "You have no stones left today."]

    for tab in [anns, bos] { tab.close() }
    mabels.hide()
    wait(23h + 58m)
    mabels.show()
    wait(1m)
    expect hindrances_in(mabels) == ["No stone is Ready."]
    expect becomes_true(1m, () => mabels.is_visible("Lay 1 Ready stone"))
    expect not mabels.is_disabled("Lay 1 Ready stone")
  })
}

test "on a phone, twenty stones are laid once and reported, though the reply is lost" {
  set_time_limit(2m)
  play(() => {
    ((_, id), ann) = (chalked(meadow(2, 120), pebbles(20) + places("2: 9-12")), joined("ann"))
    tab = ann.open_tab("/towers/{id}")
    tab.resize(360, 640)
    expect tab.bounding_box("Lay 20 Ready stones").y < tab.bounding_box(css(".elevation")).y
    tab.set_network(:lost_reply(1))
    tab.tap("Lay 20 Ready stones")
    expect becomes_true(45s, () => report_in(tab) == ["Your last press laid 20 stones."])
    expect seen_by(ann, id).stones.map(it => (it.number, it.place))
      == List.filled_by(20, i => (i + 1, pebbles(20)[i]))
    expect stones_in_diary(ann, id)
      == List.filled_by(20, i => (Text("ann"), Happening.laid(i + 1, pebbles(20)[i])))
    expect tab.texts(css(".stats dd"))[3] == "200 cwt"
      and not tab.overflows_horizontally(css("html"))
  })
}

test "a stone that turns ready is left for the next press, whatever the network does" {
  play(() => {
    (mabel, id) = chalked(millstream(), arch())
    tab = mabel.open_tab("/towers/{id}")
    tab.set_network(each(:ok, :lost_request(1), :lost_reply(2), :late_reply(5s), :repeat(5s)))
    tab.double_click("Lay 2 Ready stones")
    wait(45s)
    expect report_in(tab) == ["Your last press laid 2 stones."]
    expect tab.is_visible("18 of 20 left today") and tab.is_visible("Lay 3 Ready stones")
  })
}

test "the keyboard presses the button, on a design that has no seat" {
  play(() => {
    (_, id) = chalked(Plan { ..meadow(2, 120), allowance: 3 }, places("1: 1-2, 1: 5-6, 2: 1-2"))
    ann = joined("ann")
    tab = ann.open_tab("/towers/{id}")
    expect verdict_in(tab)[0] == "No seat"
    tab.press_in("Lay 2 Ready stones", "enter")
    expect places_of(seen_by(ann, id).stones) == places("1: 1-2, 1: 5-6")
    expect tab.is_focused("Lay 1 Ready stone")
  })
}

test "there's no button without a design, on the chalking screen or on a finished tower" {
  play(() => {
    (mabel, id) = founded(meadow(2, 20))
    tab = mabel.open_tab("/towers/{id}")
    expect not tab.screen().contains("Ready stone")

    mabel.send(Server.oversight.save_design(id, 0, places("1: 1, 1: 9-12, 2: 9-12")))
    expect becomes_true(3s, () => tab.is_visible("Lay 2 Ready stones"))
    tab.visit("/towers/{id}/design")
    expect tab.count(css(".chalk.is-ready")) == 2 and not tab.screen().contains("Ready stone")
    expect singles_out(tab, "")

    lay_all(mabel, id, places("1: 9-12, 2: 9-12"))
    mabel.send(Server.oversight.raise_bell(id, Seen.of(meadow(2, 20))))
    tab.visit("/towers/{id}")
    expect tab.count(css(".belfry.raised")) == 1 and not tab.screen().contains("Ready stone")
  })
}

test "a press is reported even if the whole design is rubbed out before it arrives" {
  play(() => {
    (mabel, id) = chalked(millstream(), arch())
    tab = joined("ann").open_tab("/towers/{id}")
    tab.set_network(:late_request(1s))
    tab.click("Lay 2 Ready stones")
    mabel.send(Server.oversight.save_design(id, 1, []))
    wait(10s)
    expect tab.count(css(".ready button")) == 0
      and report_in(tab) == [
        "Your last press laid 0 stones.",
        "The stone in course 1, spans 5–9 is no longer in the design.",
        "The stone in course 1, spans 12–16 is no longer in the design.",
      ]
  })
}

test "a press passes over a stone that's too high by the time that it arrives, and costs nothing" {
  play(() => {
    (mabel, id) = chalked(meadow(3, 20), places("1: 1, 2: 1, 3: 1, 3: 9"))
    lay_all(mabel, id, places("1: 1, 2: 1"))
    tab = joined("ann").open_tab("/towers/{id}")
    tab.set_network(:late_request(1s))
    tab.click("Lay 1 Ready stone")
    _ = mabel.send(Server.oversight.change_plan(id, Edit.of(meadow(3, 20), meadow(2, 20))))
    wait(10s)
    expect report_in(tab) == [
      "Your last press laid 0 stones.",
      "The stone in course 3, span 1 wasn't laid, as the stone in course 3, span 1 would be above the height to reach.",
    ]
    expect tab.is_visible("20 of 20 left today")
  })
}

test "the press that lays the last stone is still reported once the bell is raised" {
  is_reply_lost = each(false, true)
  play(() => {
    ((mabel, id), ann) = (nearly_built(), joined("ann"))
    (anns, bos) = (ann.open_tab("/towers/{id}"), joined("bo").open_tab("/towers/{id}"))
    if is_reply_lost { anns.set_network(:lost_reply(1)) }
    anns.click("Lay 1 Ready stone")
    expect report_in(anns).is_empty() == is_reply_lost
    mabel.send(Server.oversight.raise_bell(id, Seen.of(meadow(2, 20))))
    wait(1m)

    for tab in [anns, bos] {
      expect tab.count(css(".belfry.raised")) == 1 and not tab.screen().contains("Ready stone")
    }

    expect report_in(anns) == ["Your last press laid 1 stone."] and report_in(bos).is_empty()
    expect seen_by(ann, id).stones.size == 2 and seen_by(ann, id).barrow.left == 19

    anns.click("Towers")
    anns.back()
    expect anns.count(css(".belfry.raised")) == 1 and report_in(anns).is_empty()
  })
}

test "a press only puts away a stone in hand that it has laid, and works while one is inspected" {
  play(() => {
    (mabel, id) = chalked(millstream(), arch())
    tab = mabel.open_tab("/towers/{id}")
    tab.click(chalk_at("1: 5-9"))
    press(tab, "Lay 2 Ready stones")
    expect tab.count(css(".in-hand")) == 0

    tab.click(chalk_at("4: 9-12"))
    press(tab, "Lay 3 Ready stones")
    expect tab.is_visible("Course 4, from span 9 · weighs 40 cwt")

    tab.click("Stone 1, in course 1")
    press(tab, "Lay 1 Ready stone")
    expect tab.is_visible("6 of 13 built") and tab.texts(css(".inspected h2")) == ["Stone 1"]
  })
}

test "the largest press lays 20 stones of a design of 60, on a tower of 160" {
  set_time_limit(5m)
  play(() => {
    (mabel, id) = crowded()
    tab = mabel.open_tab("/towers/{id}")
    tab.click("Lay 20 Ready stones")
    expect report_in(tab) == ["Your last press laid 20 stones."]
    expect places_of(seen_by(mabel, id).stones) == pebbles(180) and verdict_in(tab)[0] == "Sound"
  })
}
