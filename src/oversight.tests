import test_tabs { css }
import server/scenarios { becomes_true, wait }
import ../share/samples { meadow, places, plain_plan }
import ./helpers/screens { cell_at }
import ./helpers/townspeople { invited, joined, signed_in }
import ./helpers/worksites { founded, granting, lay_all, laying, race, seen_by }
import ./main { play }
import ./towers
import ./people

with scenarios

test "only a tower's own mason removes a stone, and its builder doesn't get it back" {
  play(() => {
    ((mabel, id), ann) = (founded(plain_plan(allowance: 2)), joined("ann"))
    lay_all(ann, id, places("1: 1-2"))
    removal = Server.oversight.remove_stone(id, 1)
    for other in [copy ann, invited("max", :mason).0, signed_in("admin")] {
      expect not seen_by(other, id).may_oversee
      expect other.send(removal) fails e and e.message == "Only this tower's mason can do that."
    }

    mabel.send(removal)
    expect seen_by(ann, id).barrow.left == 1

    // A screen that's behind can't remove the stone that has taken its place.
    lay_all(ann, id, places("1: 1-2"))
    expect mabel.send(removal) fails e and e.message == "Stone 1 isn't in the tower any more."
  })
}

test "a support, a counterweight and a stone that shares a load all have to stay" {
  play(() => {
    (mabel, id) = founded(plain_plan())
    lay_all(mabel, id, places("1: 1-2, 2: 1-4, 3: 1, 3: 4"))
    lay_all(mabel, id, places("1: 12, 1: 13, 2: 11-14"))
    for (number, reason) in [
      (1, "Stone 2 would have nothing"),
      (3, "Stone 2 would tip to the right"),
      (5, "Stone 6 would bear 50 cwt"),
    ] {
      expect mabel.send(Server.oversight.remove_stone(id, number)) fails e
        and e.message.starts_with("Stone {number} has to stay. {reason}")
    }

    expect seen_by(mabel, id).stones.size == 7
  })
}

test "a stone can't both be removed and be built on at the same time" {
  set_time_limit(3m)
  gap_ms = each(-8..=8)
  play(() => {
    ((mabel, id), ann) = (founded(plain_plan()), joined("ann"))
    lay_all(mabel, id, places("1: 1-2"))
    simulate(only: [], () => {
      replies = race(2, gap_ms, i => {
        if i == 0 { return ann.post_call(laying(id, "2: 1-2")) }
        mabel.post_call(Server.oversight.remove_stone(id, 1))
      })

      expect replies.count(reply => reply.status() == 200) == 1
      expect seen_by(ann, id).stones.size == (if replies[0].status() == 200 { 2 } else { 0 })
    })
  })
}

test "anyone can inspect a stone, and the mason can then remove it" with test_tabs {
  play(() => {
    ((mabel, id), ann) = (founded(plain_plan()), joined("ann"))
    lay_all(ann, id, places("1: 1-3, 2: 1-2"))
    wait(3h)
    (tab, anns) = (mabel.open_tab("/towers/{id}"), ann.open_tab("/towers/{id}"))
    anns.click("Inspect stone 1")
    expect anns.texts(css(".inspected dd"))
      == ["30 cwt", "20 cwt", "70 cwt more", "Cures Mar 2, 2027, 9:00 AM"]
    expect anns.is_visible("Laid by you, 3 hours ago") and not anns.is_visible("Remove stone")

    tab.click("Stone 1, in course 1")
    expect tab.is_visible("Laid by ann, 3 hours ago") and tab.is_disabled("Remove stone")
    expect tab.is_visible("It has to stay. Stone 2 would have nothing firm under it.")
    tab.click("Stone 2, in course 2")
    anns.click("Stone 2, in course 2")
    tab.click("Remove stone")
    tab.click("Remove")
    expect tab.is_visible("You removed stone 2.")
    expect becomes_true(3s, () => anns.texts(css(".stone")) == ["1 · 25%"])

    // Ann was looking at the stone that has gone, and can carry on building.
    anns.hover(cell_at("2: 2"))
    expect anns.is_visible("It would hold, with no stone over 50% of its limit.")
  })
}

test "the mason changes the plan, but not so that what's built would fall" with test_tabs {
  play(() => {
    (mabel, id) = founded(plain_plan())
    lay_all(mabel, id, places("1: 1, 2: 1, 3: 1"))
    tab = mabel.open_tab("/towers/{id}")
    tab.click("Change the plan")
    tab.click("Span 1 is firm")
    expect tab.count(css(".water")) == 1 and tab.count(css(".block")) == 3
    tab.click("Save the plan")
    expect tab.has_text(css("form"), "Stone 1 would have nothing firm under it.")

    tab.click("Meadow")
    tab.type("Height to reach, in courses", "2")
    tab.click("Save the plan")
    expect tab.has_text(css("form"), "Stone 3 would be above the height to reach.")

    // The new allowance is less than she has laid today.
    tab.type("Height to reach, in courses", "4")
    tab.type("Stones a day for each builder", "2")
    tab.click("Save the plan")
    expect tab.is_visible("3 of 4") and tab.is_visible("0 of 2 left today")
  })
}

test "a plan isn't changed by a builder, or from a form that's out of date" with test_tabs {
  play(() => {
    ((mabel, id), ann) = (founded(plain_plan()), joined("ann"))
    raising = Server.oversight.change_plan(id, Edit.of(plain_plan(), plain_plan(height: 9)))
    expect ann.send(raising) fails e and e.kind is :forbidden
    expect ann.open_tab("/towers/{id}/plan").is_visible("Only this tower's mason can do that.")
    expect ann.open_tab("/found").is_visible("Only a mason can found a tower.")

    _ = mabel.send(raising)
    lowering = Server.oversight.change_plan(id, Edit.of(plain_plan(), plain_plan(height: 3)))
    expect mabel.send(lowering) fails e and e.code == "changed_elsewhere"
  })
}

test "a mason who's demoted loses their say, and an admin takes over" with test_tabs {
  play(() => {
    ((max, max_id), admin) = (invited("max", :mason), signed_in("admin"))
    id = max.send(Server.towers.found(plain_plan()))
    lay_all(max, id, places("1: 1"))
    admin.send(Server.people.set_role(max_id, :builder))
    expect max.send(Server.oversight.remove_stone(id, 1)) fails e and e.kind is :forbidden
    expect invited("mabel", :mason).0.send(Server.oversight.take_over(id)) fails e
      and e.message == "Only an admin can take over a tower."

    tab = admin.open_tab("/towers/{id}")
    tab.click("Take over")
    tab.click("Take it over")
    expect tab.is_visible("Master mason: Admin") and not tab.is_visible("Take over")
    admin.send(Server.oversight.remove_stone(id, 1))
  })
}

test "an admin can't take over a tower that's already theirs, or a finished one" with test_tabs {
  play(() => {
    ((mabel, id), admin) = (founded(meadow(2, 20)), signed_in("admin"))
    admin.send(Server.oversight.take_over(id))
    expect admin.send(Server.oversight.take_over(id)) fails e
      and e.message == "This tower is already yours."
    expect admin.open_tab("/towers/{id}").texts(css(".diary p"))
      == ["Admin took over as master mason.", "mabel broke ground."]

    finished_id = mabel.send(Server.towers.found(meadow(2, 20)))
    lay_all(mabel, finished_id, places("1: 9-12, 2: 9-12"))
    mabel.send(Server.oversight.raise_bell(finished_id, Seen.of(meadow(2, 20))))
    tab = admin.open_tab("/towers/{finished_id}")
    expect tab.is_visible("Master mason: mabel") and not tab.is_visible("Take over")
    expect admin.send(Server.oversight.take_over(finished_id)) fails e
      and e.message == "The bell has been raised, so this tower is finished."
  })
}

test "a demoted mason, another mason and an admin are refused each part of a mason's job" {
  play(() => {
    ((dora, dora_id), admin, low) =
      (invited("dora", :mason), signed_in("admin"), plain_plan(height: 2))
    id = dora.send(Server.towers.found(low))
    lay_all(dora, id, places("1: 1-4, 2: 1-4"))
    admin.send(Server.people.set_role(dora_id, :builder))

    (before, raising) = (seen_by(dora, id), Server.oversight.raise_bell(id, Seen.of(low)))
    for other in [copy dora, invited("max", :mason).0, copy admin] {
      for reply in [
        other.post_call(raising),
        other.post_call(Server.oversight.remove_stone(id, 2)),
        other.post_call(Server.oversight.change_plan(id, Edit.of(low, plain_plan()))),
        other.post_call(granting(id, dora_id, 9)),
      ] {
        expect reply.status() == 403 and reply.contains("Only this tower's mason can do that.")
      }
    }

    expect seen_by(dora, id) == before
    admin.send(Server.people.set_role(dora_id, :mason))
    dora.send(raising)
    expect seen_by(dora, id).raised_at is not none
  })
}
