// These scenes call the server directly, as anyone could.
import calls { Seen }
import server/scenarios { anonymous, kill, start }
import ../share/design { Design }
import ../share/models { Near, Site, site_from }
import ../share/plan { BellWeight, Plan }
import ../share/progress
import ../share/samples { arch, meadow, millstream, pebbles, places }
import ../share/stones { Stone, Width, places_of }
import ./helpers/townspeople { joined }
import ./helpers/worksites { chalked, lay_all, race, seen_by, stones_in_diary }
import ./main { play }
import ./oversight
import ./building

with scenarios

fn pressing(id: Str, written: Str) -> calls.ExportCall<Report> {
  Server.building.lay_ready(id, places(written))
}

fn Report.reasons(self) -> List<Text> { @passed_over.map(it => "{it.place.named()} {it.reason}") }

test "each stone of a press has its own number, fresh mortar and diary line, and costs one" {
  play(() => {
    ((mabel, id), ann) = (chalked(millstream(), arch()), joined("ann"))
    lay_all(mabel, id, places("1: 1"))
    mabel.send(Server.oversight.remove_stone(id, 1))
    expect ann.send(pressing(id, "1: 5-9, 1: 12-16")) == Report { laid: arch()[..2] }

    site = seen_by(ann, id)
    expect site.stones.map(it => (it.number, it.place, it.is_fresh))
      == [(2, arch()[0], true), (3, arch()[1], true)]
    expect site.marks.all(it => it.is_mine) and site.barrow.left == 18
    expect stones_in_diary(ann, id)[1..]
      == [("ann", :laid(2, arch()[0])), ("ann", :laid(3, arch()[1]))]
  })
}

test "a stone that's been built, blocked or rubbed out is passed over, and costs nothing" {
  play(() => {
    (mabel, id) = chalked(meadow(2, 20), places("1: 1, 1: 3-4, 1: 8, 1: 10"))
    lay_all(mabel, id, places("1: 1, 1: 4-5"))
    ann = joined("ann")
    report = ann.send(pressing(id, "1: 1, 1: 3-4, 1: 6, 1: 8, 1: 8"))
    expect report.laid == places("1: 8") and seen_by(ann, id).barrow.left == 19
    expect report.reasons() == [
      "course 1, span 1 was already built.",
      "course 1, spans 3–4 wasn't laid, as stone 2 (course 1, spans 4–5) is in the way.",
      "course 1, span 6 is no longer in the design.",
      "course 1, span 8 was already built.",
    ]

    before = seen_by(ann, id)
    expect ann.send(pressing(id, each("", "1: 1, 1: 6"))).laid.is_empty()
    expect seen_by(ann, id) == before and stones_in_diary(ann, id).size == 3
  })
}

test "of stones that would only overload the mortar together, the later one is passed over" {
  play(() => {
    // The pier bears 70 cwt, and takes 80 while it's fresh.
    (mabel, id) = chalked(meadow(3, 20), places("3: 1, 3: 4, 3: 9"))
    lay_all(mabel, id, places("1: 2-3, 2: 1-5, 1: 9, 2: 9"))
    report = mabel.send(pressing(id, "3: 1, 3: 4, 3: 9"))
    expect report.laid == places("3: 1, 3: 9")
    expect report.reasons() == [
      "course 3, span 4 wasn't laid, as stone 1 (course 1, spans 2–3) would bear 90 cwt, and its fresh mortar takes only 80.",
    ]
  })
}

test "a stone that would now spoil the design is passed over" {
  play(() => {
    (mabel, id) = chalked(meadow(3, 20), places("1: 8-11, 1: 12, 2: 9-12, 3: 9-13"))
    lay_all(mabel, id, places("1: 8-11, 2: 9-12"))
    report = mabel.send(pressing(id, "3: 9-13"))
    expect report.laid.is_empty() and seen_by(mabel, id).stones.size == 2
    expect report.reasons()[0].starts_with(
      "course 3, spans 9–13 wasn't laid. It would spoil the design, turning Sound into “No order found”."
    )
  })
}

test "a press stops at the builder's last stone, and one that's passed over doesn't use it" {
  play(() => {
    ((mabel, id), ann) =
      (chalked(Plan { ..meadow(2, 20), allowance: 3 }, pebbles(9)), joined("ann"))
    lay_all(ann, id, places("1: 1"))
    report = ann.send(pressing(id, "1: 1, 1: 2, 1: 3, 1: 4"))
    expect report.laid == places("1: 2, 1: 3") and seen_by(ann, id).barrow.left == 0
    expect report.reasons()[1] == "course 1, span 4 wasn't laid, as you had no stones left today."
    expect seen_by(mabel, id).barrow.left == 3
  })
}

test "a press is refused from a visitor, on a finished tower, or with more than a button counts" {
  play(() => {
    (mabel, id) = chalked(meadow(2, 20), places("1: 1"))
    expect anonymous().send(pressing(id, "1: 1")) fails e and e.kind is :signed_out
    expect mabel.send(pressing("nowhere", "1: 1")) fails e and e.kind is :not_found
    for (count, status) in [(20, 200), (21, 400)] {
      counted = List<Text>.filled(count, `{"course":1,"left":5,"width":1}`).join(",")
      body = "\{\"id\":\"{id}\",\"counted\":[{counted}]}"
      expect mabel.post("/_calls/building/lay_ready", body).status() == status
    }

    lay_all(mabel, id, places("1: 9-12, 2: 9-12"))
    mabel.send(Server.oversight.raise_bell(id, Seen.of(meadow(2, 20))))
    expect mabel.send(pressing(id, "1: 1")) fails e
      and e.message == "The bell has been raised, so this tower is finished."
  })
}

test "a press that's sent again lays nothing more, even a stone that it could lay by then" {
  play(() => {
    (mabel, id) = chalked(meadow(2, 20), pebbles(3))
    lay_all(mabel, id, places("1: 2"))
    same_call = joined("ann").with_header("idempotency-key", "first-press")
    report = same_call.send(pressing(id, "1: 1, 1: 2"))
    expect report.laid == places("1: 1") and report.passed_over.size == 1

    for number in [1, 2] { mabel.send(Server.oversight.remove_stone(id, number)) }
    kill()
    start([])
    expect same_call.send(pressing(id, "1: 1, 1: 2")) == report
    expect seen_by(mabel, id).stones.is_empty()
  })
}

test "a press is laid and spent once, even if the server crashes or its disk fails" {
  set_time_limit(3m)
  play(() => {
    (mabel, id) = chalked(millstream(), arch())
    same_call = mabel.with_header("idempotency-key", "first-press")
    _ = simulate(() => same_call.post_call(pressing(id, "1: 5-9, 1: 12-16")))
    expect same_call.send(pressing(id, "1: 5-9, 1: 12-16")) == Report { laid: arch()[..2] }
    site = seen_by(mabel, id)
    expect site.stones.size == 2 and site.barrow.left == 18 and stones_in_diary(mabel, id).size == 2
  })
}

test "presses at once lay each stone once, and each builder pays for just their own" {
  set_time_limit(3m)
  gap_ms = each(-8..=8)
  play(() => {
    ((_, id), crew) =
      (chalked(Plan { ..meadow(2, 20), allowance: 3 }, pebbles(9)), [joined("ann"), joined("bo")])

    // Ann presses on two devices, and has too few stones for both.
    presses = [(0, "1: 1, 1: 2"), (1, "1: 1, 1: 2, 1: 3"), (0, "1: 3, 1: 4, 1: 5")]
    simulate(only: [], () => {
      reports = race(3, gap_ms, i => crew[presses[i].0].send(pressing(id, presses[i].1)))
      for i, report in reports {
        expect design.in_order(report.laid + report.passed_over.map(it => it.place))
          == places(presses[i].1)
      }

      for i, laid in [reports[0].laid + reports[2].laid, reports[1].laid] {
        site = seen_by(crew[i], id)
        mine = site.stones.filter(
          it => site.marks.any(mark => mark.is_mine and mark.number == it.number)
        )
        expect design.in_order(places_of(mine)) == design.in_order(laid)
        expect site.barrow.left == 3 - laid.size
      }

      standing = design.in_order(places_of(seen_by(crew[0], id).stones))
      expect standing.size >= 3 and standing == pebbles(standing.size)
    })
  })
}

// The server asks what it asks of a stone that's laid by hand, and the page works out each state.
test "a press lays just the counted stones that the page would show as Ready in their turn" (
  drops: [(Near, Width, Bool); 20],
  bell_left: Near,
  bell_weight: BellWeight,
  allowance: Allowance,
) {
  Site { plan, standing, chalk } = site_from(drops, bell_left, bell_weight)
  var built = Tower { plan, mason_id: "mabel", design: Design { chalk } }, now = Moment.epoch()
  for place in standing {
    built = built.with_stone(place, "bo", now)
    now += 24h
  }

  // Most presses send what a button would count, and every third sends all the chalk.
  for round in 0..12 {
    var stones = built.stones_at(now), expected = List<Place>()
    shown = progress.counted(progress.of_all(plan, stones, chalk), allowance)
    counted = if round % 3 == 2 { chalk } else { shown }
    for place in counted {
      if expected.size < allowance and progress.progress_of(plan, stones, chalk, place) is :ready {
        stones.push(Stone { number: stones.size + 1, place, is_fresh: true })
        expected.push(place)
      }
    }

    report = lay_in_turn(edit built, counted, allowance, "ann", now)
    expect report.laid == expected and built.stones_at(now) == stones
    expect report.passed_over.map(it => it.place) == counted.filter(it => not expected.has(it))
    expect report.laid.is_empty() == shown.is_empty()
    now += 9h
  }
}
