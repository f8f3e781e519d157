// How far each chalked stone has got, and what it's waiting for.
import ./design { Verdict }
import ./moves { Objection }
import ./plan { Plan }
import ./statics
import ./stones { Place, Stone, places_of, unlaid }
import ./survey { Reading, Survey }

// Why waiting for the mortar wouldn't be enough.
pub type Delay = cannot_stand(Objection) | spoils(Verdict)

// `waiting` has the stones whose mortar has to cure first, as they'd be loaded today.
pub type Progress = built | blocked | later(Delay) | waiting(List<Reading>) | ready

pub data ChalkedStone { key place: Place, progress: Progress }

pub fn of_all(plan: Plan, stones: [Stone], chalk: [Place]) -> List<ChalkedStone> {
  design.in_order(chalk)
    .map(place => ChalkedStone { place, progress: progress_of(plan, stones, chalk, place) })
}

pub fn progress_of(plan: Plan, stones: [Stone], chalk: [Place], place: Place) -> Progress {
  claim (result is :built) == (any stone in stones { stone.place == place })
  claim (result is :blocked)
    == (result is not :built
      and (place.course > plan.height or any stone in stones { stone.place.overlaps(place) }))
  claim if result is :later(_) | :waiting(_) | :ready {
    (result is :later(_))
      == (design.objection_once_cured(plan, places_of(stones), place) is not none
        or design.spoiled_by(plan, places_of(stones), chalk, place) is not none)
  }

  claim if result is :waiting(_) | :ready {
    (result is :ready) == statics.is_sound(
      Survey(plan.ground, stones + [Stone { number: unlaid, place, is_fresh: true }])
    )
  }

  standing = places_of(stones)
  if standing.has(place) { return :built }
  if design.is_blocked(plan, standing, place) { return :blocked }
  if design.objection_once_cured(plan, standing, place) is some(objection) {
    return :later(:cannot_stand(objection))
  }

  if design.spoiled_by(plan, standing, chalk, place) is some(verdict) {
    return :later(:spoils(verdict))
  }

  today = Survey(plan.ground, stones + [Stone.tried_at(place)])
  overloaded = today.readings.filter(reading => reading.trouble() is not none)
  if overloaded.is_empty() { :ready } else { :waiting(overloaded) }
}

// The stones that one press lays. `chalked` is in the order that `of_all` gives.
pub fn counted(chalked: [ChalkedStone], stones_left: Int) -> List<Place> {
  require stones_left >= 0
  spec shown_ready = chalked.filter(it => it.progress is :ready)
  claim result.size == min(shown_ready.size, stones_left)
  claim every i, place in result { place == shown_ready[i].place }

  ready = chalked.filter(it => it.progress is :ready)
  ready[..min(ready.size, stones_left)].map(it => it.place)
}

// A stone's progress without its reasons, as the page names it. Each state has a sign of its own,
// so that none is told by color alone.
pub table ChalkState | title: Str | sign: Str {
  built              | "Built"    | "✓"
  blocked            | "Blocked"  | "✕"
  later              | "Later"    | "…"
  waiting            | "Waiting"  | "◷"
  ready              | "Ready"    | "+"
}

pub table Progress.state(self) -> ChalkState {
  :built      => :built
  :blocked    => :blocked
  :later(_)   => :later
  :waiting(_) => :waiting
  :ready      => :ready
}
