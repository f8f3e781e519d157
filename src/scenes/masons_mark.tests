// Anyone may join under the mason's name, so the page marks the mason's account.
import test_tabs { BrowserTab, css }
import server/scenarios { becomes_true }
import ../../share/moves { plain_plan }
import ../account { joined, signed_in }
import ../building { build, founded }
import ../diary
import ../main { play }
import ../oversight
import ../people { invited }
import ../towers

with scenarios, test_tabs

// The sentence of each diary line that has the mark, followed by its note if it has one.
fn marked_lines(tab: BrowserTab) -> List<Text> { tab.texts(css(".diary li:has(.masons-mark) p")) }

// How many stones each marked row of the crew has in the tower, which tells namesakes apart.
fn marked_rows(tab: BrowserTab) -> List<Text> {
  tab.click("Crew")
  found = tab.texts(css("tbody tr:has(.masons-mark) td:nth-child(2)"))
  tab.click("Diary")
  found
}

fn is_stone_marked(tab: BrowserTab, number: Int) -> Bool {
  tab.click("Stone {number}, in course 1")
  tab.texts(css(".inspected .masons-mark")) == ["Master mason"]
}

test "the mason's lines, row and stone have her mark, and a namesake's don't" {
  play(() => {
    (mabel, id) = founded(plain_plan())
    eve = invited("eve", known_as: "mabel").0
    fay = invited("fay", known_as: "mabel Master mason").0
    for span, (builder, note) in [(mabel, "Build left"), (eve, "Build right"), (fay, "Stop")] {
      build(builder, id, [(1, span, 1)])
      builder.send(Server.diary.write(id, note))
    }

    tab = joined("ann").open_tab("/towers/{id}")
    expect marked_lines(tab) == [
      "mabel wrote:",
      "Build left",
      "mabel laid stone 1, 1 wide, in course 1.",
      "mabel broke ground.",
    ]
    expect [1, 2, 3].map(number => is_stone_marked(tab, number)) == [true, false, false]
    expect not tab.screen().contains("@")

    tab.click("Crew")
    expect tab.count(css("tbody tr")) == 3 and tab.texts(css(".masons-mark")) == ["Master mason"]
    expect not tab.screen().contains("@")
  })
}

test "a takeover moves the mark, on old lines too, but only on that tower" {
  play(() => {
    ((mabel, id), admin) = (founded(plain_plan()), signed_in("admin"))
    other_id = mabel.send(Server.towers.found(plain_plan()))
    build(mabel, id, [(1, 0, 1)])
    build(admin, id, [(1, 1, 1), (1, 2, 1)])
    tab = joined("ann").open_tab("/towers/{id}")
    expect marked_lines(tab) == ["mabel laid stone 1, 1 wide, in course 1.", "mabel broke ground."]

    admin.send(Server.oversight.take_over(id))
    admin.send(Server.diary.write(id, "Carry on"))
    admin.send(Server.diary.write(other_id, "Well done"))
    expect becomes_true(3s, () => tab.is_visible("Carry on"))
    expect marked_lines(tab) == [
      "Admin wrote:",
      "Carry on",
      "Admin took over as master mason.",
      "Admin laid stone 3, 1 wide, in course 1.",
      "Admin laid stone 2, 1 wide, in course 1.",
    ]
    expect marked_rows(tab) == ["2"] and is_stone_marked(tab, 2) and not is_stone_marked(tab, 1)

    tab.visit("/towers/{other_id}")
    expect tab.is_visible("Well done") and marked_lines(tab) == ["mabel broke ground."]
  })
}
