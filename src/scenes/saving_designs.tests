// These scenes call the server directly, as anyone could.
import calls { Edit, Seen }
import test_tabs { css }
import server/scenarios { kill, start }
import ../../share/design { Design }
import ../../share/samples { arch, arch_without, meadow, millstream, pebbles, places }
import ../building
import ../helpers/townspeople { invited, joined, signed_in }
import ../helpers/worksites { chalked, founded, lay_all, race, seen_by }
import ../main { play }
import ../oversight
import ../people
import ../towers

with scenarios

test "a saved design outlasts a restart, weighs nothing, holds nothing up and costs no stones" {
  play(() => {
    ((mabel, id), ann) = (founded(millstream()), joined("ann"))
    (mabels, anns) = (seen_by(mabel, id), seen_by(ann, id))
    mabel.send(Server.oversight.save_design(id, 0, arch().reversed()))
    kill()
    start([])

    saved = Design { chalk: arch(), revision: 1 }
    expect seen_by(mabel, id) == building.Worksite { ..mabels, design: saved }
    expect seen_by(ann, id) == building.Worksite { ..anns, design: saved }
    expect lay_all(ann, id, places("2: 9-12")) fails e
      and e.message == "Your stone would have nothing firm under it."
  })
}

test "only a tower's own mason saves its design, and only while they're a mason" {
  play(() => {
    ((mabel, mabel_id), admin) = (invited("mabel", :mason), signed_in("admin"))
    id = mabel.send(Server.towers.found(millstream()))
    admin.send(Server.people.set_role(mabel_id, :builder))
    for other in [joined("ann"), invited("max", :mason).0, copy admin, copy mabel] {
      expect other.send(Server.oversight.save_design(id, 0, arch())) fails e
        and e.message == "Only this tower's mason can do that."
    }

    expect seen_by(admin, id).design == Design {}
  })
}

test "any verdict may be saved, but not stones that overlap, or over 60" {
  play(() => {
    (mabel, id) = chalked(meadow(2, 120), places("1: 7-11, 2: 6-9, 2: 10-14"))
    expect mabel.send(Server.oversight.save_design(id, 1, places("1: 7-11, 1: 11-12"))) fails e
      and e.message
        == "Chalk in course 1, spans 11–12 would overlap the chalk in course 1, spans 7–11."
    expect mabel.send(Server.oversight.save_design(id, 1, places("1: 7, 1: 7"))) fails _
    expect mabel.send(Server.oversight.save_design(id, 1, pebbles(61))) fails e
      and e.message == "A design can have at most 60 stones."
    expect seen_by(mabel, id).design.chalk == places("1: 7-11, 2: 6-9, 2: 10-14")

    mabel.send(Server.oversight.save_design(id, 1, pebbles(60)))
    expect seen_by(mabel, id).design.chalk == pebbles(60)
  })
}

test "a save is refused if the design has changed since, and the diary has all the others"
    with test_tabs {
  play(() => {
    (mabel, id) = chalked(millstream(), arch())

    // The first of these changes nothing, so it's not in the way of the second.
    mabel.send(Server.oversight.save_design(id, 1, arch().reversed()))
    mabel.send(Server.oversight.save_design(id, 1, []))
    mabel.send(Server.oversight.save_design(id, 2, arch()))
    expect mabel.send(Server.oversight.save_design(id, 1, arch_without("10: 9-12"))) fails e
      and e.message.contains("has changed since you began")
    expect mabel.open_tab("/towers/{id}").texts(css(".diary p")) == [
      "mabel saved a design of 13 stones.",
      "mabel saved the design with no stones in it.",
      "mabel saved a design of 13 stones.",
      "mabel saved a design of 13 stones.",
      "mabel broke ground.",
    ]
  })
}

test "of two saves at once from the same design, just one is kept" {
  gap_ms = each(-8..=8)
  play(() => {
    (mabel, id) = chalked(millstream(), arch())
    drafts = [arch()[..1], arch()[..2]]
    replies = race(2, gap_ms, i => mabel.post_call(Server.oversight.save_design(id, 1, drafts[i])))
    expect replies.count(reply => reply.contains("has changed since you began")) == 1
    winner = if replies[0].contains("has changed") { 1 } else { 0 }
    expect seen_by(mabel, id).design == Design { chalk: drafts[winner], revision: 2 }
  })
}

test "chalk never stops a removal, a change of plan or the bell, and then it's gone" {
  play(() => {
    // The design is only sound with a stone in course 2, and a height of 3.
    (mabel, id) = chalked(meadow(3, 20), places("1: 9-12, 3: 9-12"))
    lay_all(mabel, id, places("1: 9-12, 2: 9-12"))
    mabel.send(Server.oversight.remove_stone(id, 2))
    lay_all(mabel, id, places("2: 9-12"))
    _ = mabel.send(Server.oversight.change_plan(id, Edit.of(meadow(3, 20), meadow(2, 20))))
    mabel.send(Server.oversight.raise_bell(id, Seen.of(meadow(2, 20))))

    expect seen_by(mabel, id).design.chalk.is_empty()
    expect mabel.send(Server.oversight.save_design(id, 1, [])) fails e
      and e.message == "The bell has been raised, so this tower is finished."
  })
}
