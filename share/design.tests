import ./moves { plain_plan }
import ./plan { BellWeight }
import ./stones { Width, ground_like }
import ./survey { Near, dropped }

// Reads places as the ticket writes them, as in "1: 5-9, 2: 12". Spans are counted from 1.
pub fn places(written: Str) -> List<Place> {
  written.split(',').list().filter(part => not part.is_blank()).map(place_at)
}

pub fn place_at(written: Str) -> Place {
  numbers = written.replace(":", "-").split('-').list().filter_map(it => it.trim().to_int())
  (first, last) = (numbers[1], numbers[numbers.size - 1])
  Place { course: numbers[0], left: first - 1, width: last - first + 1 }
}

// Firm ground, with the bell on spans 9 to 12.
pub fn meadow(height: Int, bell_weight: Int) -> Plan {
  Plan { ..plain_plan(height: height), bell_left: 8, bell_weight }
}

pub fn millstream() -> Plan {
  Plan { ..meadow(10, 120), ground: ground_like("########~~~~") }
}

pub fn arch() -> List<Place> {
  places("1: 5-9, 1: 12-16, 2: 5-8, 2: 9-12, 2: 13-16")
    + List.filled_by(8, i => Place { course: i + 3, left: 8, width: 4 })
}

// Stones of one span, which fill each course in turn.
pub fn pebbles(count: Size) -> List<Place> {
  List.filled_by(count, i => Place { course: i / 20 + 1, left: i % 20, width: 1 })
}

pub fn arch_without(written: Str) -> List<Place> {
  arch().filter(it => not places(written).has(it))
}

test "the arch is sound, however much of it is built and however it's listed" {
  built = arch()[..each(0..=13)]
  expect verdict_on(millstream(), built, arch()) == :sound
  expect verdict_on(millstream(), built.reversed(), arch().reversed()) == :sound
}

test "an empty design has no verdict, even on a tower that's ready for its bell" {
  expect verdict_on(millstream(), [], []) is none and verdict_on(millstream(), arch(), []) is none
}

test "chalk is blocked above the height, or by a stone that isn't in exactly its place" {
  expect verdict_on(Plan { ..millstream(), height: 9 }, [], arch()) == :blocked(places("10: 9-12"))
  expect verdict_on(millstream(), places("1: 5-9, 1: 12-16, 2: 5-7, 2: 13-15"), arch())
    == :blocked(places("2: 5-8, 2: 13-16"))
  expect verdict_on(millstream(), places("1: 1-4"), arch()) == :sound
}

test "the bell's seat has to be at the full height, in chalk or in stone" {
  expect verdict_on(millstream(), [], arch_without("10: 9-12")) == :no_seat([8, 9, 10, 11])
  expect verdict_on(meadow(2, 20), places("1: 9-12"), places("2: 10-11")) == :no_seat([8, 11])
  expect verdict_on(meadow(2, 20), places("1: 9-12, 2: 9, 2: 12"), places("2: 10-11")) == :sound
}

test "a design gives way if a stone would tip, be crushed by the bell or rest on nothing" {
  expect verdict_on(millstream(), [], arch_without("2: 5-8, 2: 13-16")) is some(:gives_way(tipped))
    and tipped.stone.place == place_at("1: 5-9")
    and tipped.trouble() == :tips_right
  expect verdict_on(Plan { ..millstream(), bell_weight: 121 }, [], arch())
      is some(:gives_way(crushed))
    and (crushed.stone.place, crushed.load.weight) == (place_at("2: 9-12"), 481)
  expect verdict_on(millstream(), [], arch() + places("3: 1")) is some(:gives_way(loose))
    and loose.trouble() == :unsupported
}

test "no order is found for a design that only balances under its bell" {
  expect verdict_on(meadow(2, 120), [], places("1: 7-11, 2: 6-9, 2: 10-14"))
      is some(:no_order(left_over, :unsound(tipped)))
    and left_over == places("2: 10-14")
    and tipped.trouble() == :tips_right
}

test "the rehearsal passes over a stone that has to wait for its counterweight" {
  expect objection_once_cured(meadow(3, 20), places("1: 9-11, 2: 7-11"), place_at("3: 6-8"))
    is some(:unsound(_))
  expect verdict_on(meadow(3, 20), [], places("1: 9-11, 2: 7-11, 3: 6-8, 3: 9-12")) == :sound
}

// ## A slow model, from the ticket's words

fn as_stones(cured_places: [Place], fresh_places: [Place] = []) -> List<Stone> {
  cured_places.map(place => Stone { number: 1, place, is_fresh: false })
    + fresh_places.map(place => Stone { number: 2, place, is_fresh: true })
}

fn stands_once_cured(plan: Plan, standing: [Place], place: Place) -> Bool {
  moves.objection_to(plan, as_stones(standing, [place])) is none
}

// The verdict's name, and the chalk that's blocked or left over.
pub fn modeled(plan: Plan, standing: [Place], chalk: [Place]) -> (Str, List<Place>) {
  lowest_first = chalk.sorted_by(it => 100 * it.course + it.left)
  blocked = lowest_first.filter(it => {
    it.course > plan.height or standing.any(other => other != it and other.overlaps(it))
  })

  if not blocked.is_empty() { return ("blocked", blocked) }

  whole = as_stones(chalk + standing.filter(it => not chalk.has(it)))
  if bell.top_course(whole) < plan.height or bell.try_on(plan, whole) is :no_seat(_) {
    return ("no seat", [])
  }

  if not bell.can_be_raised(plan, whole) { return ("gives way", []) }

  var built: List<Place> = standing
  loop {
    rest = lowest_first.filter(it => not built.has(it))
    if rest.is_empty() { return ("sound", []) }
    next = rest.first_where(it => stands_once_cured(plan, built, it)) else return ("no order", rest)
    built.push(next)
  }
}

pub data Site { plan: Plan, standing: List<Place>, chalk: List<Place> }

// Most heaps have no seat for a bell. So this keeps just the drops that the heap could bear with
// its seat and bell on top, once it can bear those at all. Some stones are then laid, if they can
// be.
pub fn site_from(drops: [(Near, Width, Bool)], bell_left: Near, bell_weight: BellWeight) -> Site {
  var heap = List<Place>(), plan = plain_plan(), chalk = List<Place>()
  for (left, width, _) in drops {
    place = dropped(as_stones(heap), left, width) else continue
    if place.course > 6 { continue }
    heap.push(place)
    topped = Plan { ..plan, height: bell.top_course(as_stones(heap)) + 1, bell_left, bell_weight }
    whole = heap + [bell.seat(topped)]
    if chalk.is_empty() or bell.can_be_raised(topped, as_stones(whole)) {
      (plan, chalk) = (topped, whole)
    } else if survey.Survey(plan.ground, as_stones(heap)).fault() is not none {
      _ = heap.pop()
    }
  }

  var standing = List<Place>()
  for i, (left, width, is_laid) in drops[..6] {
    if not is_laid { continue }
    place = if i == 0 {
      Place { course: 1, left: left + 6, width }
    } else {
      chalk.get(i) else continue
    }

    if stands_once_cured(plan, standing, place) { standing.push(place) }
  }

  Site { plan, standing, chalk }
}

test "a verdict agrees with the slow model" (
  drops: [(Near, Width, Bool); 20],
  bell_left: Near,
  bell_weight: BellWeight,
) {
  Site { plan, standing, chalk } = site_from(drops, bell_left, bell_weight)
  found: (Str, List<Place>) = match verdict_on(plan, standing, chalk) else panic("it has chalk") {
    :blocked(blocked) => ("blocked", blocked)
    :no_seat(_) => ("no seat", [])
    :gives_way(_) => ("gives way", [])
    :no_order(left_over, _) => ("no order", left_over)
    :sound => ("sound", [])
  }

  expect found == modeled(plan, standing, chalk)
}
