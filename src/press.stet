// What one press of the button for Ready stones does to a tower.
import ../share/plan { Allowance }
import ../share/stones { Place }
import ../share/verdict_words
import ./tower { Tower }

// The stones that a button counted, which are never more than a builder could have left.
pub type Counted = List<Place> where Allowance.of(it.size) is not none

// `reason` is the rest of a sentence that begins with the stone.
pub data PassedOver { place: Place, reason: Text }

pub data Report { laid: List<Place> = [], passed_over: List<PassedOver> = [] }

// Whether the only change is a new stone at each of these places, with the next numbers.
pub spec fn has_gained(
  was: Tower,
  now: Tower,
  places: [Place],
  builder_id: Str,
  laid_at: Moment,
) -> Bool {
  identical(now, Tower { ..was, stones: now.stones, last_number: now.last_number })
    and now.last_number == was.last_number + places.size
    and now.stones.size == was.stones.size + places.size
    and now.stones[..was.stones.size] == was.stones
    and every i, place in places {
      stone = now.stones[was.stones.size + i]
      stone.number == was.last_number + 1 + i
        and stone.place == place
        and stone.builder_id == builder_id
        and stone.laid_at == laid_at
    }
}

// The tower after a press, from the rules' words. Each counted stone in turn is laid if it's
// chalked, its builder has one left, and it would stand without spoiling the design.
pub spec fn after_press(
  was: Tower,
  counted: [Place],
  stones_left: Int,
  builder_id: Str,
  now: Moment,
) -> Tower {
  decreases counted.size

  place = counted.last() else return was
  so_far = after_press(was, counted[..counted.size - 1], stones_left, builder_id, now)
  with_it = so_far.with_stone(place, builder_id, now)
  is_laid = so_far.stones.size - was.stones.size < stones_left
    and so_far.design.chalk.has(place)
    and with_it.objection_at(now) is none
    and so_far.spoiled_by(place) is none
  if is_laid { with_it } else { so_far }
}

// Stones that are each Ready alone may not be so together, so each is judged in its turn.
pub fn lay_in_turn(
  edit built: Tower,
  counted: [Place],
  stones_left: Int,
  builder_id: Str,
  now: Moment,
) -> Report {
  claim identical(built, after_press(old built, counted, stones_left, builder_id, now))
  claim has_gained(old built, built, result.laid, builder_id, now)
  claim built.stones.count(stone => not (old built).stones.has(stone)) <= result.laid.size
  claim result.laid.size <= max(0, stones_left)
  claim every place in result.laid { counted.has(place) and built.design.chalk.has(place) }
  claim is_permutation(result.laid + result.passed_over.map(it => it.place), counted)
  claim result.laid.is_empty() or built.objection_at(now) is none
  claim if (old built).verdict() == :sound { built.verdict() == :sound }

  var report = Report {}
  for done, place in counted {
    invariant has_gained(old built, built, report.laid, builder_id, now)
    invariant if (old built).verdict() == :sound { built.verdict() == :sound }
    invariant identical(
      built,
      after_press(old built, counted[..done], stones_left, builder_id, now),
    )

    if reason_not_to_lay(built, place, stones_left - report.laid.size, builder_id, now)
        is some(reason) {
      report.passed_over.push(PassedOver { place, reason })
    } else {
      spec standing = built.standing()
      built = built.with_stone(place, builder_id, now)
      prove built.standing() == standing + [place]
      report.laid.push(place)
    }
  }

  report
}

// Returns none if the stone may be laid.
fn reason_not_to_lay(
  built: Tower,
  place: Place,
  stones_left: Int,
  builder_id: Str,
  now: Moment,
) -> Text? {
  claim (result is none)
    == (stones_left > 0
      and built.design.chalk.has(place)
      and built.with_stone(place, builder_id, now).objection_at(now) is none
      and built.spoiled_by(place) is none)

  stones = built.stones_at(now)
  if built.with_stone(place, builder_id, now).objection_at(now) is some(objection) {
    if built.standing().has(place) { return "was already built." }
    return "wasn't laid, as {verdict_words.objected(objection, stones)}."
  }

  if not built.design.chalk.has(place) { return "is no longer in the design." }
  if stones_left <= 0 { return "wasn't laid, as you had no stones left today." }
  if built.spoiled_by(place) is some(verdict) {
    return "wasn't laid. {verdict_words.warning(verdict, stones)}"
  }

  none
}
