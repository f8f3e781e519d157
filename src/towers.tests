import calls { Edit }
import test_tabs { css }
import server/scenarios { anonymous }
import ../share/samples { plain_plan }
import ./diary
import ./helpers/townspeople { invited, joined }
import ./main { play }
import ./oversight

with scenarios

test "a mason founds a tower by the form, and a builder sees it" with test_tabs {
  play(() => {
    (mason, ann) = (invited("mabel", :mason).0, joined("ann").open_tab("/"))
    expect ann.has_text(css("main"), "There's no tower yet.")
      and not ann.is_visible("Found a tower")

    tab = mason.open_tab("/")
    tab.click("Found a tower")
    tab.type("Name", "St. Anne's")
    tab.click("Island")
    tab.click("Span 1 is firm")
    tab.type("Where the bell hangs", "7")
    tab.type("Height to reach, in courses", "21")
    tab.click("Break ground")
    expect tab.is_visible("Choose a height from 2 to 20 courses.")

    tab.type("Height to reach, in courses", "8")
    tab.click("Break ground")
    ground = stones.ground_like("#~~~~~########~~~~~~")
    expect mason.send(Server.towers.list()).towers.map(it => it.plan) == [
      Plan { name: "St. Anne's", ground, height: 8, bell_left: 7, bell_weight: 120, allowance: 3 },
    ]
    expect scenarios.becomes_true(3s, () => ann.is_visible("0 of 8 courses · 0 stones"))
    expect ann.is_visible("Master mason: mabel")
  })
}

test "a builder can't found a tower, and a visitor can't see any" {
  play(() => {
    expect joined("ann").send(Server.towers.found(plain_plan())) fails e
      and e.message == "Only a mason can found a tower."
    expect anonymous().send(Server.towers.list()) fails e and e.kind is :signed_out
  })
}

const needs_ground = "At least one span must be firm ground."

test "a tower isn't founded on water alone, or its plan changed to that" with test_tabs {
  play(() => {
    mabel = invited("mabel", :mason).0
    tab = mabel.open_tab("/found")
    tab.type("Name", "St. Anne's")
    tab.type("Height to reach, in courses", "8")
    tab.click("Meadow")
    for span in 1..=20 { tab.click("Span {span} is firm") }
    tab.click("Break ground")
    expect tab.is_visible(needs_ground) and mabel.send(Server.towers.list()).towers.is_empty()
    expect tab.value("Name") == "St. Anne's" and tab.value("Height to reach, in courses") == "8"
    expect tab.count(css(".spans :checked")) == 0

    tab.click("Span 1 is firm")
    tab.click("Break ground")
    [listed] = mabel.send(Server.towers.list()).towers else panic("one tower was founded")
    expect listed.plan.ground == stones.ground_like("#" + "~".repeat(19))
    lines = mabel.send(Server.diary.newest(listed.id, none)).lines

    tab.click("Change the plan")
    tab.click("Span 1 is firm")
    tab.click("Save the plan")
    expect tab.is_visible(needs_ground) and tab.count(css(".spans :checked")) == 0

    // The server needs no page to refuse them.
    flooded = Plan { ..listed.plan, ground: stones.ground_like("~".repeat(20)) }
    expect mabel.send(Server.towers.found(flooded)) fails e and e.message == needs_ground
    flooding = Server.oversight.change_plan(listed.id, Edit.of(listed.plan, flooded))
    expect mabel.send(flooding) fails e and e.message == needs_ground
    expect mabel.send(Server.towers.list()).towers == [listed]
    expect mabel.send(Server.diary.newest(listed.id, none)).lines == lines
  })
}
