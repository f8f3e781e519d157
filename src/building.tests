// These scenes call the server directly, as anyone could.
import time
import server/scenarios { anonymous, kill, move_clock, start, wait }
import ../share/samples { places, plain_plan }
import ./helpers/townspeople { joined }
import ./helpers/worksites { founded, lay_all, laying, race, seen_by }
import ./main { play }
import ./towers

with scenarios

test "a refused stone is explained, changes nothing and isn't spent" {
  play(() => {
    ((_, id), ann) = (founded(plain_plan(allowance: 3)), joined("ann"))
    lay_all(ann, id, places("1: 1-2"))
    before = seen_by(ann, id)
    expect before.barrow.left == 2

    expect ann.send(laying(id, "1: 2-3")) fails e and e.message == "Stone 1 is in the way."
    expect ann.send(laying(id, "2: 2-4")) fails e and e.message.starts_with("Your stone would tip")
    expect ann.send(laying("nowhere", "1: 6")) fails e and e.kind is :not_found
    expect anonymous().send(laying(id, "1: 6")) fails e and e.kind is :signed_out
    expect anonymous().send(Server.building.worksite(id)) fails e and e.kind is :signed_out
    expect seen_by(ann, id) == before
  })
}

// A call counts spans from 0, and these are written as it sends them, since most aren't places.
test "a stone that the page could never offer is refused" {
  play(() => {
    (mabel, id) = founded(plain_plan())
    for (course, left, width, status) in [
      (1, 18, 3, 400), (0, 0, 1, 400), (1, 0, 6, 400), (1, -1, 2, 400), (1, 17, 3, 200),
    ] {
      body = "\{\"id\":\"{id}\",\"place\":\{\"course\":{course},\"left\":{left},\"width\":{width}}}"
      expect mabel.post("/_calls/building/lay", body).status() == status
    }
  })
}

test "mortar cures 24 hours after it's laid, and not at midnight" {
  play(() => {
    (mabel, id) = founded(plain_plan())
    lay_all(mabel, id, places("1: 3"))
    wait(23h + 59m)
    expect mabel.send(laying(id, "2: 1-5")) fails e
      and e.message == "Stone 1 would bear 60 cwt, and its fresh mortar takes only 40."
    wait(1m)
    expect mabel.send(laying(id, "2: 1-5")) == 2
    expect seen_by(mabel, id).stones.map(it => it.is_fresh) == [false, true]
  })
}

// The proofs take it that time goes forward.
test "if the clock goes back to before mortar cured, what rests on it waits for the clock" {
  play(() => {
    (mabel, id) = founded(plain_plan())
    lay_all(mabel, id, places("1: 3"))
    wait(24h + 1m)
    lay_all(mabel, id, places("2: 1-5"))
    move_clock(-10m)
    expect mabel.send(laying(id, "1: 16")) fails e
      and e.message == "Stone 1 would bear 60 cwt, and its fresh mortar takes only 40."
    wait(10m)
    expect mabel.send(laying(id, "1: 16")) == 3
  })
}

test "each builder's stones for each tower last through a restart, until midnight UTC" {
  play(() => {
    ((mabel, id), ann) = (founded(plain_plan(allowance: 2)), joined("ann"))
    lay_all(ann, id, places("1: 1, 1: 2"))
    lay_all(mabel, id, places("1: 3"))
    lay_all(ann, mabel.send(Server.towers.found(plain_plan(allowance: 1))), places("1: 1"))
    kill()
    start([])

    midnight = seen_by(ann, id).barrow.refilled_at
    expect midnight == time.parse("2027-03-02T00:00:00Z")
    wait(14h + 55m)
    expect ann.send(laying(id, "1: 4")) fails e
      and e.message == "You've laid all your stones for today."
    wait(5m)
    lay_all(ann, id, places("1: 4"))
    expect seen_by(ann, id).barrow.left == 1 and seen_by(mabel, id).barrow.left == 2
  })
}

test "of two stones that are each safe alone, only the first to arrive is laid" {
  set_time_limit(3m)
  gap_ms = each(-8..=8)
  play(() => {
    ((mabel, id), crew) = (founded(plain_plan()), [joined("ann"), joined("bo")])

    // The pier bears 70 cwt, and takes 80 while it's fresh.
    lay_all(mabel, id, places("1: 2-3, 2: 1-5"))
    rivals: List<Text> = ["3: 1", "3: 4"]
    simulate(only: [], () => {
      replies = race(2, gap_ms, i => crew[i].post_call(laying(id, rivals[i])))
      expect replies.count(reply => reply.status() == 200) == 1
      expect replies.count(reply => reply.contains("Stone 1 would bear 90 cwt")) == 1

      winner = if replies[0].status() == 200 { 0 } else { 1 }
      expect seen_by(mabel, id).stones[2..].map(it => it.place) == places(rivals[winner])
      expect seen_by(crew[winner], id).barrow.left == 19
      expect seen_by(crew[1 - winner], id).barrow.left == 20
    })
  })
}

test "five calls at once can't spend more than an allowance of two" {
  set_time_limit(3m)
  gap_ms = each(-8..=8)
  play(() => {
    (mabel, id) = founded(plain_plan(allowance: 2))
    simulate(only: [], () => {
      replies = race(5, gap_ms, i => mabel.post_call(laying(id, "1: {i + 1}")))
      expect replies.count(reply => reply.status() == 200) == 2
      expect replies.count(reply => reply.contains("all your stones for today")) == 3
      expect seen_by(mabel, id).stones.map(it => it.number) == [1, 2]
    })
  })
}

test "a stone is laid and spent once, even if the server crashes or its disk fails" {
  set_time_limit(3m)
  play(() => {
    (mabel, id) = founded(plain_plan(allowance: 3))
    same_call = mabel.with_header("idempotency-key", "first-stone")
    _ = simulate(() => same_call.post_call(laying(id, "1: 1-2")))
    expect same_call.send(laying(id, "1: 1-2")) == 1
    site = seen_by(mabel, id)
    expect site.stones.size == 1 and site.barrow.left == 2
  })
}
