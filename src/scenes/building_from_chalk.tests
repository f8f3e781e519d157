import calls { Edit }
import test_tabs { css }
import server/scenarios { TestClient, becomes_true, kill, start, wait }
import ../../share/plan { Plan }
import ../../share/samples { arch, meadow, millstream, places }
import ../../share/stones { places_of }
import ../helpers/screens { chalk_at, concerned_in, note_in, state_in, verdict_in }
import ../helpers/townspeople { joined }
import ../helpers/worksites { chalked, crowded, founded, lay_all, seen_by }
import ../main { play }
import ../oversight

with scenarios, test_tabs

test "everyone sees the arch in chalk, with just its first course ready" {
  play(() => {
    (allowance, ready) = each((0, "+ Ready"), (20, "★ Ready"))
    ((mabel, id), ann) = (founded(Plan { ..millstream(), allowance }), joined("ann"))
    tab = ann.open_tab("/towers/{id}")
    expect verdict_in(tab) == ["Nothing is chalked."]

    mabel.send(Server.oversight.save_design(id, 0, arch()))
    expect becomes_true(3s, () => tab.is_visible("Sound")) and tab.is_visible("0 of 13 built")
    expect tab.texts(css(".chalk"))
      == List<Text>.filled(2, ready) + List<Text>.filled(11, "… Later")
    expect tab.texts(css("figcaption span"))[6..]
      == ["+ Ready", "◷ Waiting", "… Later", "✕ Blocked", "✓ Built", "★ Ready, for your next press"]
    expect tab.texts(css(".stats dd")) == ["0 of 10", "0 of 0", "0 cwt", "0 cwt"]
    expect tab.count(css(".pips .spent, .ground-load, .concerned rect")) == 0

    wait(1s)
    tab.click(chalk_at("2: 9-12"))
    expect tab.is_visible("Your stone would have nothing firm under it.")
    expect note_in(tab) == [
      "Even once today's mortar has cured, the stone in course 2, spans 9–12 would have nothing firm under it.",
    ]
    expect tab.is_disabled("Lay stone")
  })
}

test "picking chalk takes up its width and place, by mouse, keyboard, list or touch" {
  set_time_limit(2m)
  play(() => {
    chalk = places("1: 1, 1: 3-4, 1: 9-12, 1: 16-20")
    (mabel, id) = chalked(meadow(2, 20), chalk)
    tab = mabel.open_tab("/towers/{id}")
    tab.click(chalk_at("1: 1"))
    tab.click("Lay stone")
    tab.press_in(chalk_at("1: 3-4"), "enter")
    tab.click("Lay stone")
    tab.click("2 of 4 built")
    tab.click(css(".chalk-list li:nth-child(3) button"))
    tab.click("Lay stone")
    tab.resize(360, 800)
    tab.tap(chalk_at("1: 16-20"))

    // The test scrolls the button to where it has just tapped, which is like a double tap.
    wait(1s)
    tab.tap("Lay stone")
    expect places_of(seen_by(mabel, id).stones) == chalk and tab.is_visible("4 of 4 built")
    expect tab.texts(css(".seal")) == List<Text>.filled(4, "✓")
    expect not tab.overflows_horizontally(css("html"))

    tab.click(css(".chalk-list li:nth-child(2) button"))
    expect tab.texts(css(".inspected h2")) == ["Stone 2"]
  })
}

test "a waiting stone turns ready on time, and the ready ones finish the tower" {
  set_time_limit(3m)
  play(() => {
    ((mabel, id), ann) = (chalked(millstream(), arch()), joined("ann"))
    for place in arch()[..8] {
      lay_all(ann, id, [place])
      wait(7m)
    }

    // Stone 4 was laid 35 minutes ago, at 9:21.
    wait(23h + 24m)
    tab = ann.open_tab("/towers/{id}")
    tab.click(chalk_at("6: 9-12"))
    expect note_in(tab) == [
      "It can be laid on Mar 2, 2027, 9:21 AM. Until then, stone 4 (course 2, spans 9–12) would bear 200 cwt, and its fresh mortar takes only 160.",
    ]

    wait(55s)
    expect state_in(tab, "6: 9-12") == "Waiting" and tab.is_disabled("Lay stone")
    expect becomes_true(10s, () => state_in(tab, "6: 9-12") == "Ready")
    tab.close()

    for _ in 0..2 {
      wait(24h)
      today = ann.open_tab("/towers/{id}")
      while today.count(css(".chalk.is-ready")) > 0 {
        today.click(css(".chalk.is-ready"))
        today.click("Lay stone")
      }

      today.close()
    }

    wait(24h)
    mabels = mabel.open_tab("/towers/{id}")
    expect mabels.is_visible("13 of 13 built") and mabels.is_visible("Sound")
    mabels.click("Raise the bell")
    mabels.click("Raise it")
    expect mabels.texts(css(".stats dd"))[3] == "660 cwt"
    expect mabels.count(css(".chalk, .seal, .design")) == 0
  })
}

fn replan(mabel: TestClient, id: Str, plan: Plan) {
  _ = mabel.send(Server.oversight.change_plan(id, Edit.of(seen_by(mabel, id).plan, plan)))
  wait(3s)
}

test "the verdict follows the plan, and marks the stones concerned" {
  play(() => {
    (mabel, id) = chalked(millstream(), arch())
    tab = joined("ann").open_tab("/towers/{id}")
    replan(mabel, id, Plan { ..millstream(), bell_weight: 121 })
    expect verdict_in(tab) == [
      "Gives way",
      "With all the chalk built and cured, and the bell hung, the stone in course 2, spans 9–12 would bear 481 cwt, and its mortar takes only 480.",
    ]
    expect concerned_in(tab) == ["288", "-56", "144"]

    replan(mabel, id, Plan { ..millstream(), height: 9 })
    expect verdict_in(tab) == ["Blocked", "There's no room for the chalk in course 10, spans 9–12."]
    expect concerned_in(tab) == ["288", "-280", "144"] and tab.texts(css(".seal")) == ["✕"]
    tab.click(chalk_at("10: 9-12"))
    expect state_in(tab, "10: 9-12") == "Blocked"
      and note_in(tab) == ["It's above the height to reach."]

    replan(mabel, id, millstream())
    expect verdict_in(tab)[0] == "Sound"
    kill()
    start([])
    tab.reload()
    expect verdict_in(tab)[0] == "Sound"
  })
}

test "chalk that's far above the height is still in the picture" {
  play(() => {
    (mabel, id) = chalked(meadow(2, 20), places("20: 1"))
    tab = mabel.open_tab("/towers/{id}")
    expect tab.attribute(css(".elevation"), "viewBox") == "-40 -588 800 670"
    expect tab.count(css(".course-number")) == 20
  })
}

test "a design that only balances under its bell has a stone left over" {
  play(() => {
    (mabel, id) = chalked(meadow(2, 120), places("1: 7-11, 2: 6-9, 2: 10-14"))
    tab = mabel.open_tab("/towers/{id}")
    expect verdict_in(tab) == [
      "No order found",
      "A rehearsal gets stuck, and leaves over course 2, spans 10–14. If that were laid then, the stone in course 2, spans 10–14 would tip to the right, with its load centered outside its supports.",
      "Another order might work.",
    ]
    expect concerned_in(tab) == ["324", "-56", "180"]
  })
}

test "a verdict names the first three stones that are blocked, and counts a single bare span" {
  play(() => {
    (mabel, id) = chalked(meadow(2, 20), places("3: 1, 3: 2, 3: 3, 3: 4, 3: 5"))
    tab = mabel.open_tab("/towers/{id}")
    expect verdict_in(tab) == [
      "Blocked",
      "There's no room for the chalk in course 3, span 1; course 3, span 2; course 3, span 3; and 2 more.",
    ]

    mabel.send(Server.oversight.save_design(id, 1, places("1: 9-12, 2: 9-11")))
    wait(3s)
    expect verdict_in(tab) == [
      "No seat",
      "With all the chalk built, 1 span under the bell would be bare at the full height.",
    ]
  })
}

test "of several stones that a rehearsal leaves over, the verdict explains the first" {
  play(() => {
    (mabel, id) = chalked(meadow(3, 120), places("1: 7-11, 2: 6-9, 2: 10-14, 3: 9-12"))
    expect verdict_in(mabel.open_tab("/towers/{id}")) == [
      "No order found",
      "A rehearsal gets stuck, and leaves over course 2, spans 10–14; course 3, spans 9–12. If the first were laid then, the stone in course 2, spans 10–14 would tip to the right, with its load centered outside its supports.",
      "Another order might work.",
    ]
  })
}

test "a stone that would stand is for later if it would spoil the design, and says why" {
  play(() => {
    (mabel, id) = chalked(meadow(3, 20), places("1: 8-11, 1: 12, 2: 9-12, 3: 9-13"))
    lay_all(mabel, id, places("1: 8-11, 2: 9-12"))
    tab = mabel.open_tab("/towers/{id}")
    expect verdict_in(tab)[0] == "Sound" and tab.texts(css(".chalk")) == ["★", "… Later"]
    tab.click(chalk_at("3: 9-13"))
    expect note_in(tab) == [
      "It would spoil the design, turning Sound into “No order found”. A rehearsal gets stuck, and leaves over course 1, span 12. If that were laid then, the stone in course 1, span 12 would bear 46 cwt, and its fresh mortar takes only 40.",
    ]

    wait(1h)
    lay_all(mabel, id, places("1: 12"))
    expect becomes_true(3s, () => state_in(tab, "3: 9-13") == "Waiting")
    expect note_in(tab)[0].starts_with("It can be laid on Mar 2, 2027, 10:00 AM.")
  })
}

test "a design of 60 stones is judged and built from, on a tower of 160" {
  set_time_limit(5m)
  play(() => {
    (mabel, id) = crowded()
    tab = mabel.open_tab("/towers/{id}")
    expect verdict_in(tab)[0] == "Sound" and tab.count(css(".chalk.is-ready")) == 20
    tab.click(chalk_at("9: 20"))
    tab.click("Lay stone")
    expect tab.is_visible("1 of 60 built") and state_in(tab, "10: 20") == "Ready"
  })
}
