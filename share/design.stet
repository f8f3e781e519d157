// A design is stones in chalk. Its verdict lets all mortar cure, so that goes only by the places of
// the stones that are `standing`, and doesn't change with time.
import ./bell
import ./moves { Objection }
import ./plan { Plan }
import ./stones { Place, Span, Stone }
import ./survey { Reading }

pub const max_chalked = 60

// `revision` counts the changes, so that a save or a builder's confirmation can say which design it
// was meant for.
pub data Design { chalk: List<Place> = [], revision: Int = 0 }

pub type Flaw = too_many | overlapping(Place, Place)

// Why this chalk can't be saved, whatever its verdict.
pub fn flaw_in(chalk: [Place]) -> Flaw? {
  if chalk.size > max_chalked { return :too_many }
  for later in 0..chalk.size {
    for earlier in 0..later {
      if chalk[earlier].overlaps(chalk[later]) { return :overlapping(chalk[earlier], chalk[later]) }
    }
  }

  none
}

pub fn Flaw.explained(self) -> Text {
  match self {
    :too_many => "A design can have at most {max_chalked} stones."
    :overlapping(one, other) => "Chalk in {other.named()} would overlap the chalk in {one.named()}."
  }
}

// - `blocked` has the chalked stones that there's no room for.
// - `no_seat` has the spans under the bell that would be bare.
// - `gives_way` has a stone that couldn't bear the finished tower and its bell.
// - `no_order` has the chalked stones that the rehearsal couldn't lay.
pub type Verdict =
  | blocked(List<Place>)
  | no_seat(List<Span>)
  | gives_way(Reading)
  | no_order(left_over: List<Place>, against_first: Objection)
  | sound

// An empty design is no design, so it has no verdict.
pub fn verdict_on(plan: Plan, standing: [Place], chalk: [Place]) -> Verdict? {
  if chalk.is_empty() { return none }

  to_lay = unbuilt(standing, chalk)
  blocked = to_lay.filter(place => is_blocked(plan, standing, place))
  if not blocked.is_empty() { return :blocked(blocked) }

  whole = standing + to_lay
  bare = bell.seat(plan).spans().filter(span => not whole.any(it => it.covers(plan.height, span)))
  if not bare.is_empty() { return :no_seat(bare) }

  if bell.survey_with_bell(plan, cured(whole)).fault() is some(weak) { return :gives_way(weak) }
  rehearse(plan, standing, to_lay)
}

// If a stone at `place` would turn Sound into another verdict, this is that verdict.
pub fn spoiled_by(plan: Plan, standing: [Place], chalk: [Place], place: Place) -> Verdict? {
  after = try verdict_on(plan, standing + [place], chalk)
  if after is :sound or verdict_on(plan, standing, chalk) != :sound { return none }
  after
}

// When a stone is refused for spoiling a design, the code says which revision there is to confirm.
pub fn spoiling_code(revision: Int) -> Text { "spoils_design_{revision}" }
pub fn revision_in(code: Str?) -> Int? { (try (try code).strip_prefix("spoils_design_")).to_int() }

// The lowest comes first, and then the leftmost.
pub fn in_order(places: [Place]) -> List<Place> {
  places.sorted_by(place => (place.course, place.left))
}

pub fn unbuilt(standing: [Place], chalk: [Place]) -> List<Place> {
  in_order(chalk).filter(place => not standing.has(place))
}

// This is for a chalked stone that isn't built.
pub fn is_blocked(plan: Plan, standing: [Place], place: Place) -> Bool {
  place.course > plan.height or standing.any(it => it.overlaps(place))
}

// Keeps laying the first stone of `to_lay` that would stand.
fn rehearse(plan: Plan, standing: [Place], to_lay: [Place]) -> Verdict {
  first = to_lay.first() else return :sound
  against_first = objection_once_cured(plan, standing, first)
    else return rehearse(plan, standing + [first], to_lay[1..])

  for at in 1..to_lay.size {
    if objection_once_cured(plan, standing, to_lay[at]) is none {
      return rehearse(plan, standing + [to_lay[at]], to_lay[..at] + to_lay[at + 1..])
    }
  }

  :no_order(to_lay, against_first)
}

// What would keep a stone from being laid at `place`, once all other mortar had cured.
pub fn objection_once_cured(plan: Plan, standing: [Place], place: Place) -> Objection? {
  moves.objection_to(plan, cured(standing) + [Stone { number: 0, place, is_fresh: true }])
}

// A verdict knows its stones by their places, so these have no numbers.
fn cured(places: [Place]) -> List<Stone> {
  places.map(place => Stone { number: 0, place, is_fresh: false })
}
