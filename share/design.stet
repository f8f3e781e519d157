// A design is stones in chalk. Its verdict lets all mortar cure, so that goes only by the places of
// the stones that are `standing`, and doesn't change with time.
import ./bell
import ./moves { Objection }
import ./plan { Plan }
import ./statics
import ./stones { Place, Span, Stone, first_overlap, unlaid }
import ./survey { Reading }

pub const max_chalked = 60

// `revision` counts the changes, so that a save or a builder's confirmation can say which design it
// was meant for.
pub data Design { chalk: List<Place> = [], revision: Int = 0 }

pub type Flaw = too_many | overlapping(Place, Place)

pub spec fn are_apart(places: [Place]) -> Bool {
  every later in 0..places.size {
    every earlier in 0..later { not places[earlier].overlaps(places[later]) }
  }
}

// Why this chalk can't be saved, whatever its verdict.
pub fn flaw_in(chalk: [Place]) -> Flaw? {
  claim (result is none) == (chalk.size <= 60 and are_apart(chalk))

  if chalk.size > max_chalked { return :too_many }
  if first_overlap(chalk, it => it) is some((earlier, later)) {
    return :overlapping(chalk[earlier], chalk[later])
  }

  none
}

pub fn Flaw.explained(self) -> Text {
  match self {
    :too_many => "A design can have at most {max_chalked} stones."
    :overlapping(one, other) => "Chalk in {other.named()} would overlap the chalk in {one.named()}."
  }
}

// - `blocked` has the chalked stones that there's no room for.
// - `no_seat` has the spans under the bell that would be bare.
// - `gives_way` has a stone that couldn't bear the finished tower and its bell.
// - `no_order` has the chalked stones that the rehearsal couldn't lay.
pub type Verdict =
  | blocked(List<Place>)
  | no_seat(List<Span>)
  | gives_way(Reading)
  | no_order(left_over: List<Place>, against_first: Objection)
  | sound

// An empty design is no design, so it has no verdict.
pub fn verdict_on(plan: Plan, standing: [Place], chalk: [Place]) -> Verdict? {
  spec has_room = every place in chalk {
    standing.has(place)
      or (place.course <= plan.height and every other in standing { not other.overlaps(place) })
  }

  claim (result is none) == chalk.is_empty()
  claim (result is some(:blocked(_))) == not has_room
  claim if has_room and result is some(verdict) {
    all_built = completed(standing, chalk)
    missing = bell.bare_spans(plan, all_built, plan.height)
    match verdict {
      :blocked(_) => false
      :no_seat(spans) => spans.size == missing > 0
      :gives_way(weak) => missing == 0
        and weak.trouble() is not none
        and bell.survey_with_bell(plan, all_built).readings.has(weak)
      :no_order(_, _) | :sound => missing == 0
        and statics.is_sound(bell.survey_with_bell(plan, all_built))
        and (verdict is :sound) == can_be_rehearsed(plan, standing, unbuilt(standing, chalk))
    }
  }

  if chalk.is_empty() { return none }

  to_lay = unbuilt(standing, chalk)
  blocked = to_lay.filter(place => is_blocked(plan, standing, place))
  if not blocked.is_empty() { return :blocked(blocked) }

  whole = completed(standing, chalk)
  bare = bell.bare_in_seat(plan, whole, plan.height)
  if not bare.is_empty() { return :no_seat(bare) }

  if bell.survey_with_bell(plan, whole).fault() is some(weak) { return :gives_way(weak) }
  rehearse(plan, standing, to_lay)
}

// If a stone at `place` would turn Sound into another verdict, this is that verdict.
pub fn spoiled_by(plan: Plan, standing: [Place], chalk: [Place], place: Place) -> Verdict? {
  claim (result is not none)
    == (verdict_on(plan, standing, chalk) == :sound
      and verdict_on(plan, standing + [place], chalk) != :sound)

  after = try verdict_on(plan, standing + [place], chalk)
  if after is :sound or verdict_on(plan, standing, chalk) != :sound { return none }
  after
}

// When a stone is refused for spoiling a design, the code says which revision there is to confirm.
pub fn spoiling_code(revision: Int) -> Text { "spoils_design_{revision}" }
pub fn revision_in(code: Str?) -> Int? { (try (try code).strip_prefix("spoils_design_")).to_int() }

// The lowest comes first, and then the leftmost.
pub fn in_order(places: [Place]) -> List<Place> {
  claim is_permutation(result, places)
  claim every i in 1..result.size {
    (result[i - 1].course, result[i - 1].left) <= (result[i].course, result[i].left)
  }

  places.sorted_by(place => (place.course, place.left))
}

pub fn unbuilt(standing: [Place], chalk: [Place]) -> List<Place> {
  claim every place: Place {
    result.has(place) == (chalk.has(place) and not standing.has(place))
  }

  in_order(chalk).filter(place => not standing.has(place))
}

// The tower with all of its chalk built and cured.
pub fn completed(standing: [Place], chalk: [Place]) -> List<Stone> {
  cured(standing + unbuilt(standing, chalk))
}

// This is for a chalked stone that isn't built.
pub fn is_blocked(plan: Plan, standing: [Place], place: Place) -> Bool {
  place.course > plan.height or standing.any(it => it.overlaps(place))
}

// Keeps laying the first stone of `to_lay` that would stand.
fn rehearse(plan: Plan, standing: [Place], to_lay: [Place]) -> Verdict {
  claim result is :sound | :no_order(_, _)
  claim (result is :sound) == can_be_rehearsed(plan, standing, to_lay)

  var built: List<Place> = standing, rest: List<Place> = to_lay
  while not rest.is_empty() {
    invariant can_be_rehearsed(plan, built, rest) == can_be_rehearsed(plan, standing, to_lay)

    at = next_to_lay(plan, built, rest) else {
      against_first = objection_once_cured(plan, built, rest[0]) else panic("it would be next")
      return :no_order(rest, against_first)
    }

    built.push(rest.remove(at))
  }

  :sound
}

pub spec fn can_be_rehearsed(plan: Plan, standing: [Place], to_lay: [Place]) -> Bool {
  decreases to_lay.size

  if to_lay.is_empty() { return true }
  at = next_to_lay(plan, standing, to_lay) else return false
  can_be_rehearsed(plan, standing + [to_lay[at]], to_lay.without(at))
}

// The position of the first stone that would stand.
pub fn next_to_lay(plan: Plan, standing: [Place], to_lay: [Place]) -> Int? {
  claim if result is some(at) {
    0 <= at < to_lay.size and objection_once_cured(plan, standing, to_lay[at]) is none
  }

  to_lay.find_where(place => objection_once_cured(plan, standing, place) is none)
}

// What would keep a stone from being laid at `place`, once all other mortar had cured.
pub fn objection_once_cured(plan: Plan, standing: [Place], place: Place) -> Objection? {
  moves.objection_to(plan, cured(standing) + [Stone.tried_at(place)])
}

// A verdict only tries its stones, and knows them by their places, so it needs no numbers.
pub fn cured(places: [Place]) -> List<Stone> {
  places.map(place => Stone { number: unlaid, place, is_fresh: false })
}
