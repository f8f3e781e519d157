// What someone has entered and not yet saved is still there when they come back to it.
import test_tabs { BrowserTab, css }
import server/scenarios { TestClient, wait }
import ../../share/plan { Plan }
import ../../share/samples { places, plain_plan }
import ../../share/stones { ground_like }
import ../diary
import ../helpers/worksites { founded, lay_all, seen_by }
import ../main { play }
import ../towers

with scenarios, test_tabs

test "a half-written note is still there after a look at the crew" {
  play(() => {
    (mabel, id) = founded(plain_plan())
    tab = mabel.open_tab("/towers/{id}")
    tab.type("Note", "Who has stones left? I see that")
    tab.click("Crew")
    tab.click("Diary")
    expect tab.value("Note") == "Who has stones left? I see that"
  })
}

test "a plan that was begun from the marsh is still there after a reload" {
  play(() => {
    tab = founded(plain_plan()).0.open_tab("/found")
    tab.click("Marsh")
    tab.click("Span 1 is firm")
    tab.reload()
    expect tab.is_checked("Span 1 is firm") and not tab.is_checked("Span 4 is firm")
  })
}

// ## Every form, through every way of leaving it

type Detour = reload | link_and_back | others_build | crew | crew_and_reload | earlier_notes

fn take_detour(tab: BrowserTab, detour: Detour, builder: TestClient, id: Str) {
  match detour {
    :reload => tab.reload()
    :link_and_back => {
      tab.click("How to build")
      tab.back()
    }
    :others_build => lay_all(builder, id, places("1: {seen_by(builder, id).stones.size + 1}"))
    :crew | :crew_and_reload => {
      tab.click("Crew")
      if detour is :crew_and_reload { tab.reload() }
      tab.click("Diary")
    }
    :earlier_notes => {
      tab.click("Earlier")
      tab.click("Newest")
    }
  }

  wait(3s)
}

test "a note outlasts a detour, and is then posted once and cleared" {
  set_time_limit(3m)
  detour = Detour.all[each(0..Detour.all.size)]
  play(() => {
    (mabel, id) = founded(plain_plan())
    for number in 1..=15 { mabel.send(Server.diary.write(id, "{number}")) }
    tab = mabel.open_tab("/towers/{id}")
    tab.type("Note", "Leave room for a lintel")
    take_detour(tab, detour, mabel, id)

    tab.click("Post")
    expect tab.texts(css(".note"))[..2] == ["Leave room for a lintel", "15"]
    tab.reload()
    expect tab.value("Note") == ""
  })
}

// Uses each kind of control in the form, and returns the plan that it then holds.
fn draw_up(tab: BrowserTab) -> Plan {
  tab.type("Name", "St. Bride's")
  tab.click("Island")
  tab.click("Span 1 is firm")
  tab.type("Height to reach, in courses", "7")
  tab.type("Stones a day for each builder", "5")
  tab.type("The bell's weight, in cwt", "90")
  tab.type("Where the bell hangs", "9")
  ground = ground_like("#~~~~~########~~~~~~")
  Plan { name: "St. Bride's", ground, height: 7, bell_left: 9, bell_weight: 90, allowance: 5 }
}

test "a plan outlasts a detour, and is forgotten once it's saved or canceled" {
  set_time_limit(3m)
  (is_new, is_canceled) = (each(true, false), each(true, false))
  detour: Detour = each(:reload, :link_and_back, :others_build)
  play(() => {
    (mabel, id) = founded(plain_plan())
    address: Text = if is_new { "/found" } else { "/towers/{id}/plan" }
    tab = mabel.open_tab(address)
    plan = draw_up(tab)
    take_detour(tab, detour, mabel, id)

    save = if is_new { "Break ground" } else { "Save the plan" }
    tab.click(if is_canceled { "Cancel" } else { save })
    newest = mabel.send(Server.towers.list()).towers[0].plan
    expect newest == (if is_canceled { plain_plan() } else { plan })
    tab.visit(address)
    expect tab.value("Name") == (if is_new { "" } else { newest.name[..] })
  })
}
