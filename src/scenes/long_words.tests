// Names and notes may be one long word, and everyone else's page has to show them.
import test_tabs { BrowserTab, css }
import server/scenarios { wait }
import ../../share/plan { Plan }
import ../../share/samples { places, plain_plan }
import ../diary
import ../helpers/townspeople { invited, renaming, signed_in }
import ../helpers/worksites { founded, lay_all }
import ../main { play }
import ../towers

with scenarios, test_tabs

test "a builder's long name doesn't widen the page for whoever inspects their stone" {
  set_time_limit(2m)
  play(() => {
    (mabel, id) = founded(plain_plan())
    lay_all(invited("eve", known_as: "W".repeat(100)).0, id, places("1: 1-4"))
    tab = mabel.open_tab("/towers/{id}")
    tab.click("Inspect stone 1")
    expect not tab.overflows_horizontally(css("html"))
  })
}

// A dialog or a table that's too wide scrolls by itself, and hides its buttons that way.
fn fits(tab: BrowserTab) -> Bool {
  not tab.overflows_horizontally(css("html, dialog, .card, :has(> table)"))
}

test "each screen fits its window, with every name, address and note one long word" {
  set_time_limit(3m)
  width = each(360, 1280)
  play(() => {
    name = "W".repeat(100)
    mason = invited("m".repeat(60), :mason, known_as: name).0
    (builder, builder_id) = invited("b".repeat(60), known_as: "M".repeat(100))
    id = mason.send(Server.towers.found(Plan { ..plain_plan(height: 2), name: "W".repeat(60) }))
    lay_all(builder, id, places("1: 1-4, 2: 1-4"))
    mason.send(Server.diary.write(id, "W".repeat(300)))

    builders = builder.open_tab("/towers/{id}")
    builders.resize(width, 800)
    expect fits(builders)
    builders.close()

    tab = mason.open_tab("/")
    tab.resize(width, 800)
    expect fits(tab)
    for control in [
      "W".repeat(60), "Inspect stone 1", "Erase {name}'s note", "Cancel", "Crew",
      "Change {name}'s allowance", "Cancel", "Change the plan", "People", "Your account",
    ] {
      tab.click(control)
      expect fits(tab)
    }

    office = signed_in("admin").open_tab("/people")
    office.resize(width, 800)
    expect fits(office)
    office.click("Rename {"b".repeat(60)}@example.com")
    office.type("Their new name", "Bo")
    _ = signed_in("admin").send(renaming(builder_id, "M".repeat(100), name))
    wait(3s)
    office.click("Save")
    expect fits(office) and not office.overflows_horizontally(css(".field-error"))
  })
}
