// A slow model of how a design is judged, and the random towers and designs that tests try. The
// model repeats design.stet on purpose, so that one slip can't change both.
import ./bell
import ./moves
import ./plan { BellWeight, Plan }
import ./samples { plain_plan }
import ./stones { Place, Stone, Width }
import ./survey

fn as_stones(cured_places: [Place], fresh_places: [Place] = []) -> List<Stone> {
  cured_places.map(place => Stone { number: 1, place, is_fresh: false })
    + fresh_places.map(place => Stone { number: 2, place, is_fresh: true })
}

fn stands_once_cured(plan: Plan, standing: [Place], place: Place) -> Bool {
  moves.objection_to(plan, as_stones(standing, [place])) is none
}

// The verdict's name, and the chalk that's blocked or left over.
pub fn modeled(plan: Plan, standing: [Place], chalk: [Place]) -> (Str, List<Place>) {
  lowest_first = chalk.sorted_by(it => 100 * it.course + it.left)
  blocked = lowest_first.filter(it => {
    it.course > plan.height or standing.any(other => other != it and other.overlaps(it))
  })

  if not blocked.is_empty() { return ("blocked", blocked) }

  whole = as_stones(chalk + standing.filter(it => not chalk.has(it)))
  for span in plan.bell_left..plan.bell_left + 4 {
    if not whole.any(it => it.place.covers(plan.height, span)) { return ("no seat", []) }
  }

  if not bell.can_be_raised(plan, whole) { return ("gives way", []) }

  var built: List<Place> = standing
  loop {
    rest = lowest_first.filter(it => not built.has(it))
    if rest.is_empty() { return ("sound", []) }
    next = rest.first_where(it => stands_once_cured(plan, built, it)) else return ("no order", rest)
    built.push(next)
  }
}

// ## Random towers and designs

pub type Near = Int where 0 <= it <= 7

// Where a stone lands if it's dropped from above, unless that's too high.
pub fn dropped(built: [Stone], left: Near, width: Width) -> Place? {
  below = built.filter(it => it.place.left < left + width and left < it.place.right())
  course = (below.map(it => Int(it.place.course)).max() else 0) + 1
  if course > 20 { none } else { Place { course, left, width } }
}

pub data Site { plan: Plan, standing: List<Place>, chalk: List<Place> }

// Most heaps have no seat for a bell. So this keeps just the drops that the heap could bear with
// its seat and bell on top, once it can bear those at all. Some stones are then laid, if they can
// be.
pub fn site_from(drops: [(Near, Width, Bool)], bell_left: Near, bell_weight: BellWeight) -> Site {
  var heap = List<Place>(), plan = plain_plan(), chalk = List<Place>()
  for (left, width, _) in drops {
    place = dropped(as_stones(heap), left, width) else continue
    if place.course > 6 { continue }
    heap.push(place)
    topped = Plan { ..plan, height: bell.top_course(as_stones(heap)) + 1, bell_left, bell_weight }
    whole = heap + [bell.seat(topped)]
    if chalk.is_empty() or bell.can_be_raised(topped, as_stones(whole)) {
      (plan, chalk) = (topped, whole)
    } else if survey.Survey(plan.ground, as_stones(heap)).fault() is not none {
      _ = heap.pop()
    }
  }

  var standing = List<Place>()
  for i, (left, width, is_laid) in drops[..6] {
    if not is_laid { continue }
    place = if i == 0 {
      Place { course: 1, left: left + 6, width }
    } else {
      chalk.get(i) else continue
    }

    if stands_once_cured(plan, standing, place) { standing.push(place) }
  }

  Site { plan, standing, chalk }
}
