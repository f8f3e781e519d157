import test_tabs { css, open_tab }
import server/scenarios
import ../helpers/screens { join_by_form }
import ../helpers/townspeople { joined }
import ../main { play }

test "a newcomer joins, and the guide's pictures fail just where its words say"
    with scenarios, test_tabs {
  play(() => {
    tab = open_tab("/")
    expect tab.count(css(".belfry.raised")) == 1
    join_by_form(tab, "ann")
    tab.click("How to build")
    expect tab.texts(css(".failing")) == ["2 · 13%", "1 · 138%"]
    expect tab.texts(css(".card:first-child .ground-load")) == ["57", "43"]
  })
}

test "the guide teaches each verdict, and each state of a chalked stone" with scenarios, test_tabs {
  play(() => {
    tab = joined("ann").open_tab("/guide")
    expect tab.texts(css("main ol b"))
      == ["Blocked:", "No seat:", "Gives way:", "No order found:", "Sound:"]
    expect tab.texts(css("main ul b"))
      == ["✓ Built:", "✕ Blocked:", "… Later:", "◷ Waiting:", "+ Ready:"]
    expect tab.is_visible("◷ Waiting: mortar has to cure first. Pick it to see until when.")
    expect tab.has_text(css("main"), "spoils the design")
    expect tab.has_text(css("main"), "“Lay 3 Ready stones”")
  })
}
