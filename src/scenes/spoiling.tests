// These scenes call the server directly, as anyone could.
import test_tabs { css }
import server/scenarios { TestClient }
import ../../share/design { Verdict }
import ../../share/samples { arch, meadow, millstream, places }
import ../../share/stones { places_of }
import ../diary
import ../helpers/townspeople { joined }
import ../helpers/worksites { chalked, lay_all, laying, race, seen_by }
import ../main { play }
import ../oversight

with scenarios

fn verdict_for(person: TestClient, id: Str) -> Verdict? {
  site = seen_by(person, id)
  design.verdict_on(site.plan, places_of(site.stones), site.design.chalk)
}

test "a stone that would spoil the design is refused until it's confirmed" with test_tabs {
  play(() => {
    ((mabel, id), ann, bo) = (chalked(millstream(), arch()), joined("ann"), joined("bo"))
    lay_all(mabel, id, arch()[..2])
    lay_all(ann, id, places("1: 1-2"))
    before = seen_by(ann, id)
    expect verdict_for(ann, id) == :sound

    expect lay_all(ann, id, places("2: 5-7")) fails e
      and design.revision_in(e.code) == 1
      and e.message
        == "It would spoil the design, turning Sound into “Blocked”. There's no room for the chalk in course 2, spans 5–8."
    expect seen_by(ann, id) == before

    expect ann.send(laying(id, "2: 5-7", may_spoil: 1)) == 4
    expect verdict_for(ann, id) == :blocked(places("2: 5-8"))
    expect seen_by(ann, id).barrow.left == before.barrow.left - 1

    lay_all(bo, id, places("2: 13-15"))
    expect ann.open_tab("/towers/{id}").texts(css(".diary p"))[..3] == [
      "bo laid stone 5, 3 wide, in course 2.",
      "ann laid stone 4, 3 wide, in course 2, which spoiled the design.",
      "ann laid stone 3, 2 wide, in course 1.",
    ]

    for number in [4, 5] { mabel.send(Server.oversight.remove_stone(id, number)) }
    expect verdict_for(ann, id) == :sound
  })
}

test "a confirmation is for one design, and only counts if the stone stands and spoils it" {
  play(() => {
    (mabel, id) = chalked(meadow(2, 20), places("1: 9-12, 2: 9-12"))
    mabel.send(Server.oversight.save_design(id, 1, places("1: 8-12, 2: 9-12")))
    expect mabel.send(laying(id, "1: 10", may_spoil: 1)) fails e and design.revision_in(e.code) == 2
    expect mabel.send(laying(id, "2: 10", may_spoil: 2)) fails e
      and e.message == "Your stone would have nothing firm under it."

    _ = mabel.send(laying(id, "1: 1", may_spoil: 2))
    expect mabel.send(Server.diary.newest(id, none)).lines[0].happening is :laid(1, _)
  })
}

test "once the design is rubbed out, nothing spoils it, even on a tower that's ready" {
  play(() => {
    // With the bell, the lowest stone is just at its limit.
    (mabel, id) = chalked(meadow(3, 340), places("1: 9-12"))
    lay_all(mabel, id, places("1: 9-12, 2: 8-10, 2: 11-13, 3: 9-12"))
    expect lay_all(mabel, id, places("3: 8")) fails e and design.revision_in(e.code) == 1
    mabel.send(Server.oversight.save_design(id, 1, []))
    expect lay_all(mabel, id, places("3: 8")) succeeds
  })
}

test "of two stones that only spoil the design together, just the first to arrive is laid" {
  set_time_limit(3m)
  gap_ms = each(-8..=8)
  play(() => {
    chalk = places("1: 9-12, 2: 8-10, 2: 11-13, 3: 9-12")
    ((mabel, id), crew) = (chalked(meadow(3, 330), chalk), [joined("ann"), joined("bo")])
    lay_all(mabel, id, chalk[..3])
    extras: List<Text> = ["3: 8", "3: 13"]
    simulate(only: [], () => {
      replies = race(2, gap_ms, i => crew[i].post_call(laying(id, extras[i])))
      expect replies.count(reply => reply.status() == 200) == 1
      expect replies.count(reply => reply.contains("would bear 490 cwt")) == 1

      winner = if replies[0].status() == 200 { 0 } else { 1 }
      expect places_of(seen_by(mabel, id).stones)[3..] == places(extras[winner])
      expect verdict_for(mabel, id) == :sound
      expect seen_by(crew[1 - winner], id).barrow.left == 20
    })
  })
}
