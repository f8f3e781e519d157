// Names and notes may be one long word, and everyone else's page has to show them.
import test_tabs { css }
import server/scenarios
import ../../share/moves { plain_plan }
import ../building { build, founded }
import ../main { play }
import ../people { invited }

with scenarios, test_tabs

test "a builder's long name doesn't widen the page for whoever inspects their stone" {
  set_time_limit(2m)
  play(() => {
    (mabel, id) = founded(plain_plan())
    build(invited("eve", known_as: "W".repeat(100)).0, id, [(1, 0, 4)])
    tab = mabel.open_tab("/towers/{id}")
    tab.click("Inspect stone 1")
    expect not tab.overflows_horizontally(css("html"))
  })
}
