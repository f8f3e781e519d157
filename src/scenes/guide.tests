// What a newcomer is told, by the guide and by README.md, is so.
import test_tabs { css, open_tab }
import server/scenarios
import ../helpers/screens { choose, join_by_form, sign_in_by_form, verdict_in }
import ../helpers/townspeople { joined }
import ../main { play }

test "a newcomer joins, and the guide's pictures fail just where its words say"
    with scenarios, test_tabs {
  play(() => {
    tab = open_tab("/")
    expect tab.count(css(".belfry.raised")) == 1
    join_by_form(tab, "ann")
    tab.click("How to build")
    expect tab.texts(css(".failing")) == ["2 · 13%", "1 · 138%"]
    expect tab.texts(css(".card:first-child .ground-load")) == ["57", "43"]
  })
}

test "the guide teaches each verdict, and each state of a chalked stone" with scenarios, test_tabs {
  play(() => {
    tab = joined("ann").open_tab("/guide")
    expect tab.texts(css("main ol b"))
      == ["Blocked:", "No seat:", "Gives way:", "No order found:", "Sound:"]
    expect tab.texts(css("main ul b"))
      == ["✓ Built:", "✕ Blocked:", "… Later:", "◷ Waiting:", "+ Ready:"]
    expect tab.is_visible("◷ Waiting: mortar has to cure first. Pick it to see until when.")
    expect tab.has_text(css("main"), "spoils the design")
    expect tab.has_text(css("main"), "“Lay 3 Ready stones”")
  })
}

test "the example in README.md ends with the bell raised" with scenarios, test_tabs {
  play(() => {
    tab = open_tab("/")
    sign_in_by_form(tab, "admin", "a-password")
    tab.click("Found a tower")
    tab.type("Name", "First Tower")
    tab.click("Meadow")
    tab.type("Height to reach, in courses", "2")
    tab.type("The bell's weight, in cwt", "20")
    tab.click("Break ground")

    tab.click("4 wide")
    choose(tab, "1: 10")
    tab.click("Lay stone")

    tab.click("Chalk the design")
    tab.click("4 wide")
    choose(tab, "2: 10")
    tab.click("Chalk it")
    expect verdict_in(tab)[0] == "Sound"
    tab.click("Save the design")

    tab.click("Lay 1 Ready stone")
    expect tab.is_visible("The top could carry it now.")
    tab.click("Raise the bell")
    tab.click("Raise it")
    expect tab.texts(css(".stats dd"))[2..] == ["100 cwt", "100 cwt"]
  })
}
