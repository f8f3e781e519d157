import calls { Edit, Seen }
import test_tabs { css }
import server/scenarios { becomes_true, wait }
import ../share/plan { Plan }
import ../share/samples { meadow, places, plain_plan }
import ./helpers/townspeople { invited, joined, signed_in }
import ./helpers/worksites { chalked, founded, granting, lay_all, laying, race, seen_by }
import ./main { play }
import ./oversight
import ./towers
import ./people

with scenarios

test "the diary tells what was done to this tower, but not what was refused" with test_tabs {
  play(() => {
    ((mabel, id), (ann, ann_id), admin) =
      (founded(plain_plan()), invited("ann"), signed_in("admin"))
    _ = mabel.send(Server.towers.found(plain_plan()))
    lay_all(ann, id, places("1: 1-5, 1: 10, 2: 1-4"))
    expect ann.send(laying(id, "5: 1")) fails _
    mabel.send(Server.oversight.remove_stone(id, 2))
    _ = mabel.send(granting(id, ann_id, 1))
    lower = plain_plan(height: 2, allowance: 3)
    _ = mabel.send(Server.oversight.change_plan(id, Edit.of(plain_plan(), lower)))
    _ = mabel.send(Server.oversight.change_plan(id, Edit.of(lower, lower)))
    admin.send(Server.oversight.take_over(id))
    admin.send(Server.oversight.raise_bell(id, Seen.of(lower)))
    ann.send(Server.diary.write(id, "Hurrah!"))

    expect ann.open_tab("/towers/{id}").texts(css(".diary p")) == [
      "ann wrote:",
      "Hurrah!",
      "Admin raised the bell!",
      "Admin took over as master mason.",
      "mabel changed the plan: 2 courses, a bell of 80 cwt and 3 stones a day.",
      "mabel gave ann 1 stone a day.",
      "mabel removed stone 2.",
      "ann laid stone 3, 4 wide, in course 2.",
      "ann laid stone 2, 1 wide, in course 1.",
      "ann laid stone 1, 5 wide, in course 1.",
      "mabel broke ground.",
    ]
  })
}

test "the diary counts one stone and none, and a builder who is given none is told" with test_tabs {
  play(() => {
    ((mabel, id), (ann, ann_id)) = (chalked(meadow(3, 20), places("1: 1")), invited("ann"))
    _ = mabel.send(granting(id, ann_id, 0))
    lower = Plan { ..meadow(2, 20), allowance: 1 }
    _ = mabel.send(Server.oversight.change_plan(id, Edit.of(meadow(3, 20), lower)))

    tab = ann.open_tab("/towers/{id}")
    expect tab.texts(css(".diary p")) == [
      "mabel changed the plan: 2 courses, a bell of 20 cwt and 1 stone a day.",
      "mabel gave ann 0 stones a day.",
      "mabel saved a design of 1 stone.",
      "mabel broke ground.",
    ]
    expect tab.is_visible("You have no stones left today.")
    expect tab.is_visible("The mason hasn't given you any stones for this tower.")
  })
}

test "a builder leaves a note, which the mason can erase and they can't" with test_tabs {
  play(() => {
    ((mabel, id), ann) = (founded(plain_plan()), joined("ann"))
    (tab, anns) = (mabel.open_tab("/towers/{id}"), ann.open_tab("/towers/{id}"))
    anns.type("Note", "Keep the left side clear")
    anns.click("Post")
    expect anns.value("Note") == "" and not anns.is_visible("Erase ann's note")

    lines = ann.send(Server.diary.newest(id, none)).lines
    expect ann.send(Server.diary.erase_note(id, lines[0].id)) fails e and e.kind is :forbidden
    expect mabel.send(Server.diary.erase_note(id, lines[1].id)) fails e
      and e.message == "Only a note can be erased."

    wait(3s)
    tab.click("Erase ann's note")
    tab.click("Erase")
    expect becomes_true(3s, () => anns.is_visible("ann wrote a note that has been erased."))
    expect not anns.screen().contains("left side")
  })
}

test "an admin erases a note on a finished tower whose mason has left" with test_tabs {
  play(() => {
    ((mabel, mabel_id), ann, admin) = (invited("mabel", :mason), joined("ann"), signed_in("admin"))
    id = mabel.send(Server.towers.found(plain_plan(height: 2)))
    lay_all(mabel, id, places("1: 1-4, 2: 1-4"))
    mabel.send(Server.oversight.raise_bell(id, Seen.of(plain_plan(height: 2))))
    admin.send(Server.people.set_disabled(mabel_id, true))
    ann.send(Server.diary.write(id, "Something rude"))
    (before, written) = (seen_by(ann, id), ann.send(Server.diary.newest(id, none)).lines)
    for other in [copy ann, invited("max", :mason).0] {
      expect other.send(Server.diary.erase_note(id, written[0].id)) fails e and e.kind is :forbidden
    }

    wait(1h)
    (tab, anns) = (admin.open_tab("/towers/{id}"), ann.open_tab("/towers/{id}"))
    tab.click("Erase ann's note")
    tab.click("Erase")
    for page in [tab, anns] {
      expect becomes_true(3s, () => page.is_visible("ann wrote a note that has been erased."))
      expect not page.screen().contains("rude") and page.is_visible("Master mason: mabel")
    }

    expect ann.send(Server.diary.newest(id, none)).lines
      == [Line { ..written[0], happening: :erased }] + written[1..]
    expect seen_by(ann, id) == before
  })
}

test "an admin erases a note without taking over, and gets no other say" with test_tabs {
  play(() => {
    ((mabel, id), admin) = (founded(plain_plan()), signed_in("admin"))
    lay_all(mabel, id, places("1: 1-4"))
    mabel.send(Server.diary.write(id, "Something rude"))
    (before, lines) = (seen_by(mabel, id), admin.send(Server.diary.newest(id, none)).lines)
    admin.send(Server.diary.erase_note(id, lines[0].id))

    expect admin.send(Server.diary.erase_note(id, lines[1].id)) fails e
      and e.message == "Only a note can be erased."
    expect admin.send(Server.oversight.remove_stone(id, 1)) fails e and e.kind is :forbidden
    lowering = Server.oversight.change_plan(id, Edit.of(plain_plan(), plain_plan(height: 3)))
    expect admin.send(lowering) fails e and e.kind is :forbidden

    expect seen_by(mabel, id) == before
    expect admin.open_tab("/towers/{id}").texts(css(".diary p")) == [
      "mabel wrote a note that has been erased.",
      "mabel laid stone 1, 4 wide, in course 1.",
      "mabel broke ground.",
    ]
  })
}

test "just a tower's mason and admins are offered the eraser, and can use it" with test_tabs {
  (is_finished, is_demoted) = (each(false, true), each(false, true))
  play(() => {
    ((mabel, mabel_id), ann, admin) = (invited("mabel", :mason), joined("ann"), signed_in("admin"))
    id = mabel.send(Server.towers.found(plain_plan(height: 2)))
    lay_all(ann, id, places("1: 1-4, 2: 1-4"))
    if is_finished {
      mabel.send(Server.oversight.raise_bell(id, Seen.of(plain_plan(height: 2))))
    }

    if is_demoted { admin.send(Server.people.set_role(mabel_id, :builder)) }

    for (person, may_erase) in [
      (copy mabel, not is_demoted),
      (copy admin, true),
      (copy ann, false),
      (joined("bo"), false),
      (invited("max", :mason).0, false),
    ] {
      ann.send(Server.diary.write(id, "Something rude"))
      tab = person.open_tab("/towers/{id}")
      expect tab.count(css(".diary li:first-child button")) == (if may_erase { 1 } else { 0 })
      tab.close()

      note_id = ann.send(Server.diary.newest(id, none)).lines[0].id
      reply = person.post_call(Server.diary.erase_note(id, note_id))
      expect may_erase
        or (reply.status() == 403
          and reply.contains("Only this tower's mason or an admin can do that."))
      expect (ann.send(Server.diary.newest(id, none)).lines[0].happening is :erased) == may_erase
    }
  })
}

test "the mason and an admin can erase the same note at once" {
  gap_ms = each(-8..=8)
  play(() => {
    ((mabel, id), admin) = (founded(plain_plan()), signed_in("admin"))
    joined("ann").send(Server.diary.write(id, "Something rude"))
    written = mabel.send(Server.diary.newest(id, none)).lines
    erasers = [copy mabel, admin]
    _ = race(2, gap_ms, i => erasers[i].send(Server.diary.erase_note(id, written[0].id)))
    expect mabel.send(Server.diary.newest(id, none)).lines
      == [Line { ..written[0], happening: :erased }, written[1]]
  })
}

test "a chatterer is stopped for the day, and their notes come a page at a time" with test_tabs {
  play(() => {
    (mabel, id) = founded(plain_plan())
    for number in 1..=50 { mabel.send(Server.diary.write(id, "{number}")) }
    expect mabel.send(Server.diary.write(id, "51")) fails e and e.message.contains("50 notes today")
    wait(24h)

    tab = mabel.open_tab("/towers/{id}")
    expect tab.texts(css(".note")).last() == "36"
    tab.click("Earlier")
    expect tab.texts(css(".note")).first() == "35"
    tab.click("Newest")
    expect tab.texts(css(".note")).first() == "50"
    tab.click("Earlier")
    tab.type("Note", "51")
    tab.click("Post")
    expect tab.texts(css(".note")).first() == "51"
  })
}

test "each person's notes are counted across all towers, even those that were erased" {
  play(() => {
    (mabel, id) = founded(plain_plan())
    other_id = mabel.send(Server.towers.found(plain_plan()))
    for number in 1..=50 { mabel.send(Server.diary.write(id, "{number}")) }
    mabel.send(Server.diary.erase_note(id, mabel.send(Server.diary.newest(id, none)).lines[0].id))
    expect mabel.send(Server.diary.write(other_id, "51")) fails e
      and e.message.contains("50 notes today")
    expect joined("ann").send(Server.diary.write(id, "Hush.")) succeeds
  })
}

test "the diary can show only notes, a full page at a time" with test_tabs {
  play(() => {
    (mabel, id) = founded(plain_plan())
    tab = mabel.open_tab("/towers/{id}")
    tab.click("Only notes")
    expect tab.is_visible("Nobody has written a note yet.")
    tab.click("Only notes")

    for number in 1..=17 {
      mabel.send(Server.diary.write(id, "{number}"))
      lay_all(mabel, id, places("1: {number + 1}"))
    }

    mabel.send(Server.diary.erase_note(id, mabel.send(Server.diary.newest(id, none)).lines[1].id))
    wait(3s)
    tab.click("Earlier")
    tab.click("Only notes")
    expect tab.texts(css(".diary p"))[0] == "mabel wrote a note that has been erased."
    expect tab.texts(css(".note")) == List.filled_by(14, i => Text("{16 - i}"))
    tab.click("Earlier")
    expect tab.texts(css(".diary p")) == ["mabel wrote:", "2", "mabel wrote:", "1"]
    expect not tab.is_visible("Earlier")

    tab.click("Only notes")
    expect tab.texts(css(".diary p"))[0] == "mabel laid stone 17, 1 wide, in course 1."
  })
}

test "an allowance is sent with today's name, unless an earlier release saved it with one" {
  stones: Int? = each(5, none)
  var db = State {}
  db.names.put("ann-id", "Amy")
  expect named(db, :granted("Ann", stones)) == :granted("Ann", stones)
  expect named(db, :granted_to("ann-id", stones)) == :granted("Amy", stones)
}
