// Anyone may join under any name, so an admin can change it.
import calls { Edit, Seen }
import test_tabs { BrowserTab, css }
import server/scenarios { TestClient, kill, start, wait }
import ../../share/samples { places, plain_plan }
import ../building
import ../crew
import ../diary
import ../helpers/townspeople { invited, joined, only_invited, renaming, signed_in }
import ../helpers/worksites { founded, granting, lay_all, race, seen_by }
import ../main { play }
import ../oversight
import ../people
import ../roles { Role }
import ../towers

with scenarios, test_tabs

// `office` is an admin's tab, at People.
fn rename(office: BrowserTab, who: Str, name: Str) {
  wait(3s)
  office.click("Rename {who}@example.com")
  office.type("Their new name", name)
  office.click("Save")
}

fn builder_of(tab: BrowserTab, number: Int) -> Text {
  tab.click("Stone {number}, in course {number}")
  Text(tab.texts(css(".inspected .byline p"))[0].cut(',').0)
}

test "a new name shows on a finished tower, open or not, and a namesake keeps theirs" {
  set_time_limit(2m)
  play(() => {
    ((mabel, id), admin) = (founded(plain_plan(height: 2)), signed_in("admin"))
    rudes = [invited("first", known_as: "Rude"), invited("second", known_as: "Rude")]
    for i, (rude, rude_id) in rudes {
      lay_all(rude, id, places("{i + 1}: 1-4"))
      _ = mabel.send(granting(id, rude_id, 5))
    }

    mabel.send(Server.oversight.raise_bell(id, Seen.of(plain_plan(height: 2))))
    (before, ann) = (seen_by(mabel, id), joined("ann"))
    (tab, office) = (ann.open_tab("/towers/{id}"), admin.open_tab("/people"))
    office.click("Disable first@example.com")
    rename(office, "first", "Builder 7")
    wait(3s)

    for is_restarted in [false, true] {
      if is_restarted {
        kill()
        start([])
        tab.reload()
      }

      expect tab.texts(css(".diary p")) == [
        "mabel raised the bell!",
        "mabel gave Rude 5 stones a day.",
        "Rude laid stone 2, 4 wide, in course 2.",
        "mabel gave Builder 7 5 stones a day.",
        "Builder 7 laid stone 1, 4 wide, in course 1.",
        "mabel broke ground.",
      ]
      expect builder_of(tab, 1) == "Laid by Builder 7" and builder_of(tab, 2) == "Laid by Rude"
      tab.click("Crew")
      expect tab.texts(css("td .person > :last-child")) == ["Builder 7", "Rude"]
      expect tab.texts(css("td:not(:first-child)")) == ["1", "1", "5", "1", "1", "5"]
      expect seen_by(mabel, id) == building.Worksite {
        ..before,
        marks: [building.Mark { ..before.marks[0], builder: "Builder 7" }, before.marks[1]],
      }

      disabled = admin.send(Server.people.list()).filter(it => it.is_disabled)
      expect disabled.map(it => it.name) == ["Builder 7"]
    }
  })
}

// Whether any screen that names people is sent this text, whether or not it shows it.
fn is_sent(viewer: TestClient, id: Str, text: Str) -> Bool {
  tab = viewer.open_tab("/", browser: "looking for {text}")
  for screen in ["/people", "/towers/{id}/design", "/towers/{id}"] { tab.visit(screen) }
  tab.click("Crew")
  is_found = tab.received_text().contains(text)
  tab.close()
  is_found
}

test "an invitation's last name is the one that shows, even once the invitation is deleted" {
  is_by_admin = each(false, true)
  play(() => {
    ((mabel, id), admin) = (founded(plain_plan()), signed_in("admin"))
    eve_id = only_invited("eve", known_as: "Rude")
    _ = mabel.send(granting(id, eve_id, 5))
    if is_by_admin {
      rename(admin.open_tab("/people"), "eve", "Eve")
    } else {
      mabel.send(Server.people.invite("Eve", "eve@example.com", :builder))
    }

    tab = mabel.open_tab("/towers/{id}")
    expect tab.is_visible("mabel gave Eve 5 stones a day.")
    mabel.send(Server.people.withdraw(eve_id))
    tab.reload()
    expect tab.is_visible("mabel gave Eve 5 stones a day.") and not is_sent(mabel, id, "Rude")
    expect mabel.send(Server.crew.list(id)).map(it => it.name) == ["Admin", "mabel"]
  })
}

test "whatever someone has done, their old name is sent to nobody, though notes keep their words" {
  set_time_limit(2m)
  play(() => {
    ((_, id), admin) = (founded(plain_plan()), signed_in("admin"))
    (eve, eve_id) = invited("eve", :admin, known_as: "Rude")
    low = plain_plan(height: 2)
    _ = eve.send(Server.towers.found(low))
    eve.send(Server.oversight.take_over(id))
    _ = eve.send(Server.oversight.change_plan(id, Edit.of(plain_plan(), low)))
    _ = eve.send(granting(id, eve_id, 5))
    eve.send(Server.oversight.save_design(id, 0, places("1: 1-4, 2: 1-4")))
    _ = eve.send(Server.building.lay_ready(id, places("1: 1-4, 2: 1-4")))
    lay_all(eve, id, places("1: 10"))
    eve.send(Server.oversight.remove_stone(id, 3))
    eve.send(Server.diary.write(id, "Hello"))
    if each(false, true) { eve.send(Server.oversight.raise_bell(id, Seen.of(low))) }

    rename(admin.open_tab("/people"), "eve", "Builder 7")
    for viewer in [copy eve, copy admin, joined("ann")] { expect not is_sent(viewer, id, "Rude") }
    expect is_sent(admin, id, "Builder 7")

    eve.send(Server.diary.write(id, "I am Builder 7"))
    tab = admin.open_tab("/towers/{id}")
    tab.click(css(".diary li:first-child button"))
    _ = admin.send(renaming(eve_id, "Builder 7", "Builder 8"))
    wait(3s)
    expect tab.is_visible("Erase Builder 8's note?")
    tab.click("Cancel")
    expect tab.texts(css(".diary p"))[..2] == ["Builder 8 wrote:", "I am Builder 7"]
  })
}

test "only an admin renames anyone, within the limits for joining, and the mason's mark stays put" {
  play(() => {
    ((mabel, id), ann, admin) = (founded(plain_plan()), joined("ann"), signed_in("admin"))
    lay_all(ann, id, places("1: 1-4"))
    before = admin.send(Server.people.list())
    for other in [copy mabel, copy ann] {
      for person in before {
        expect other.send(renaming(person.id, person.name, "Rude")) fails e and e.kind is :forbidden
      }

      for screen in ["/people", "/account"] {
        expect not other.open_tab(screen).screen().contains("Rename")
      }
    }

    // Inviting someone who has joined doesn't rename them either.
    expect mabel.send(Server.people.invite("Rude", "ann@example.com", :builder)) fails _
    expect admin.send(renaming("nobody", "ann", "Amy")) fails e and e.kind is :not_found

    office = admin.open_tab("/people")
    for name in [" ", "W".repeat(101)] {
      rename(office, "ann", name)
      expect office.is_visible("Enter a name of up to 100 characters.")
      office.click("Cancel")
    }

    expect admin.send(Server.people.list()) == before
    for (who, name) in [("ann", "mabel"), ("mabel", "May"), ("admin", "W".repeat(100))] {
      rename(office, who, name)
    }

    expect admin.send(Server.people.list()).map(it => (it.name, it.role))
      == [("W".repeat(100), Role.admin), (Text("May"), Role.mason), (Text("mabel"), Role.builder)]
    tab = ann.open_tab("/towers/{id}")
    expect tab.texts(css(".diary li:has(.masons-mark) p")) == ["May broke ground."]
    expect tab.is_visible("mabel laid stone 1, 4 wide, in course 1.")
  })
}

test "of two admins who rename someone at once, one is told that the other came first" {
  gap_ms = each(-8..=8)
  play(() => {
    (admins, ann_id) = ([signed_in("admin"), invited("al", :admin).0], invited("ann").1)
    answers = race(2, gap_ms, i => {
      (admins[i].send(renaming(ann_id, "ann", "Builder {i}")).name) catch e { Text(e.code else "") }
    })

    expect answers.sorted() == [admins[0].send(Server.people.list())[2].name, "changed_elsewhere"]
  })
}

test "an admin who is overtaken is shown the other's name, and chooses between them" {
  theirs = each("Bo", "“B” o”", "W".repeat(100))
  keeps_own = each(false, true)
  play(() => {
    (admin, ann_id) = (signed_in("admin"), invited("ann").1)
    office = admin.open_tab("/people")
    office.click("Rename ann@example.com")
    office.type("Their new name", "Amy")
    _ = admin.send(renaming(ann_id, "ann", theirs))
    wait(3s)
    office.click("Save")
    expect office.texts(css("dialog bdi")) == [theirs]

    office.click(if keeps_own { "Keep mine" } else { "Use theirs" })
    wait(3s)
    office.click("Save")
    expect admin.send(Server.people.list())[1].name == (if keeps_own { "Amy" } else { theirs })
  })
}
