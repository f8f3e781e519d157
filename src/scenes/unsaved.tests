// What someone has entered and not yet saved is still there when they come back to it.
import test_tabs
import server/scenarios
import ../../share/moves { plain_plan }
import ../building { founded }
import ../main { play }

with scenarios, test_tabs

test "a half-written note is still there after a look at the crew" {
  play(() => {
    (mabel, id) = founded(plain_plan())
    tab = mabel.open_tab("/towers/{id}")
    tab.type("Note", "Who has stones left? I see that")
    tab.click("Crew")
    tab.click("Diary")
    expect tab.value("Note") == "Who has stones left? I see that"
  })
}

test "a plan that was begun from the marsh is still there after a reload" {
  play(() => {
    tab = founded(plain_plan()).0.open_tab("/found")
    tab.click("Marsh")
    tab.click("Span 1 is firm")
    tab.reload()
    expect tab.is_checked("Span 1 is firm") and not tab.is_checked("Span 4 is firm")
  })
}
