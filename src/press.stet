// What one press of the button for Ready stones does to a tower.
import ../share/plan { Allowance }
import ../share/stones { Place }
import ../share/verdict_words
import ./tower { Tower }

// The stones that a button counted, which are never more than a builder could have left.
pub type Counted = List<Place> where Allowance.of(it.size) is not none

// `reason` is the rest of a sentence that begins with the stone.
pub data PassedOver { place: Place, reason: Text }

pub data Report { laid: List<Place> = [], passed_over: List<PassedOver> = [] }

// Stones that are each Ready alone may not be so together, so each is judged in its turn.
pub fn lay_in_turn(
  edit built: Tower,
  counted: [Place],
  stones_left: Int,
  builder_id: Str,
  now: Moment,
) -> Report {
  var report = Report {}
  for place in counted {
    if reason_not_to_lay(built, place, stones_left - report.laid.size, builder_id, now)
        is some(reason) {
      report.passed_over.push(PassedOver { place, reason })
    } else {
      built = built.with_stone(place, builder_id, now)
      report.laid.push(place)
    }
  }

  report
}

fn reason_not_to_lay(
  built: Tower,
  place: Place,
  stones_left: Int,
  builder_id: Str,
  now: Moment,
) -> Text? {
  if built.standing().has(place) { return "was already built." }
  if not built.design.chalk.has(place) { return "is no longer in the design." }
  if stones_left <= 0 { return "wasn't laid, as you had no stones left today." }

  stones = built.stones_at(now)
  if built.with_stone(place, builder_id, now).objection_at(now) is some(objection) {
    return "wasn't laid, as {verdict_words.objected(objection, stones)}."
  }

  "wasn't laid. {verdict_words.warning(try built.spoiled_by(place), stones)}"
}
