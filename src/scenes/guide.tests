import test_tabs { css, open_tab }
import server/scenarios
import ../account { join_by_form }
import ../main { play }

test "a newcomer joins, and the guide's pictures fail just where its words say"
    with scenarios, test_tabs {
  play(() => {
    tab = open_tab("/")
    expect tab.count(css(".belfry.raised")) == 1
    join_by_form(tab, "ann")
    tab.click("How to build")
    expect tab.texts(css(".failing")) == ["2 · 13%", "1 · 138%"]
    expect tab.texts(css(".card:first-child .ground-load")) == ["57", "43"]
  })
}
