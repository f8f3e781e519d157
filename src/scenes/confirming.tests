import test_tabs { BrowserTab, css }
import server/scenarios { becomes_true, wait }
import ../../share/samples { arch, meadow, millstream, places }
import ../helpers/screens { chalk_at, choose, note_in, state_in, verdict_in }
import ../helpers/townspeople { joined }
import ../helpers/worksites { chalked, founded, lay_all, seen_by }
import ../main { play }
import ../oversight

with scenarios, test_tabs

fn is_warned(tab: BrowserTab) -> Bool {
  tab.is_visible("It would hold, but would spoil the design.")
}

fn is_asked(tab: BrowserTab, reason: Str) -> Bool { tab.has_text(css("dialog"), reason) }

test "a builder is warned of a stone that would spoil the design, and may lay it anyway" {
  play(() => {
    ((mabel, id), ann) = (chalked(millstream(), arch()), joined("ann"))
    lay_all(mabel, id, arch()[..2])
    tab = ann.open_tab("/towers/{id}")
    tab.click("2 wide")
    choose(tab, "1: 1")
    expect not is_warned(tab)
    tab.click("Lay stone")
    expect tab.is_visible("You laid stone 3.") and verdict_in(tab)[0] == "Sound"

    tab.click(chalk_at("2: 5-8"))
    tab.click("3 wide")
    expect is_warned(tab)
      and note_in(tab) == [
        "It would spoil the design, turning Sound into “Blocked”. There's no room for the chalk in course 2, spans 5–8.",
      ]
    tab.click("Lay stone")
    expect is_asked(tab, "no room for the chalk in course 2, spans 5–8")
    tab.click("Cancel")
    expect tab.is_visible("19 of 20 left today") and is_warned(tab)

    wait(1s)
    tab.click("Lay stone")
    tab.click("Spoil the design")
    expect tab.is_visible("18 of 20 left today") and verdict_in(tab)[0] == "Blocked"
    expect tab.is_visible("ann laid stone 4, 3 wide, in course 2, which spoiled the design.")
    tab.click(chalk_at("2: 5-8"))
    expect state_in(tab, "2: 5-8") == "Blocked" and note_in(tab) == ["Stone 4 is in the way."]

    bos = joined("bo").open_tab("/towers/{id}")
    bos.click(chalk_at("2: 13-16"))
    bos.click("3 wide")
    expect not is_warned(bos)
    bos.click("Lay stone")

    mabels = mabel.open_tab("/towers/{id}")
    for number in [4, 5] {
      mabels.click("Stone {number}, in course 2")
      mabels.click("Remove stone")
      mabels.click("Remove")
      wait(1s)
    }

    expect verdict_in(mabels)[0] == "Sound"
  })
}

test "a stone that only spoils the design because of a neighbor's is offered for confirming" {
  play(() => {
    chalk = places("1: 9-12, 2: 8-10, 2: 11-13, 3: 9-12")
    (mabel, id) = chalked(meadow(3, 330), chalk)
    lay_all(mabel, id, chalk[..3])
    (anns, bos) = (joined("ann").open_tab("/towers/{id}"), joined("bo").open_tab("/towers/{id}"))
    for (tab, cell) in [(anns, "3: 8"), (bos, "3: 13")] {
      tab.click("1 wide")
      choose(tab, cell)
      expect not is_warned(tab)
    }

    bos.set_network(:late_request(2s))
    bos.click("Lay stone")
    anns.click("Lay stone")
    wait(10s)
    expect is_asked(bos, "stone 1 (course 1, spans 9–12) would bear 490 cwt")
    expect verdict_in(anns)[0] == "Sound" and bos.has_text(css(".pips"), "20 of 20 left today")

    bos.click("Spoil the design")
    expect becomes_true(10s, () => verdict_in(anns)[0] == "Gives way")
  })
}

test "a builder is asked again if another design is saved while they make up their mind" {
  play(() => {
    (mabel, id) = chalked(meadow(2, 20), places("1: 9-12, 2: 9-12"))
    tab = joined("ann").open_tab("/towers/{id}")
    tab.click(chalk_at("1: 9-12"))
    tab.click("3 wide")
    tab.click("Lay stone")
    mabel.send(Server.oversight.save_design(id, 1, places("1: 8-12, 2: 9-12")))
    wait(3s)
    tab.click("Spoil the design")
    expect is_asked(tab, "course 1, spans 8–12") and seen_by(mabel, id).stones.is_empty()

    wait(1s)
    tab.click("Spoil the design")
    expect tab.is_visible("You laid stone 1.")
  })
}

test "a stone that's on its way as the first design is saved doesn't spoil it" {
  play(() => {
    (mabel, id) = founded(meadow(2, 20))
    tab = joined("ann").open_tab("/towers/{id}")
    choose(tab, "1: 10")
    tab.set_network(:late_request(2s))
    tab.click("Lay stone")
    mabel.send(Server.oversight.save_design(id, 0, places("1: 9-12, 2: 9-12")))
    wait(10s)
    expect is_asked(tab, "course 1, spans 9–12") and seen_by(mabel, id).stones.is_empty()
    expect tab.count(css(".chalk")) == 2 and is_warned(tab)
  })
}
