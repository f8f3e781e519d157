// Whether a tower may be left as it would be after a change. The server decides with this, and the
// page asks it too, to show the answer before a stone is spent.
import ./plan { Plan }
import ./statics
import ./stones { Place, Stone, are_apart, first_overlap }
import ./survey { Reading, Survey }

pub type Objection = too_high(Stone) | in_the_way(Stone) | unsound(Reading)

// The stones are in the order that they were laid.
pub fn objection_to(plan: Plan, stones: [Stone]) -> Objection? {
  claim (result is none)
    == ((every stone in stones { stone.place.course <= plan.height })
      and are_apart(stones)
      and (every reading in Survey(plan.ground, stones).readings { reading.trouble() is none }))
  claim if result is none {
    statics.is_on_firm_ground(
      Survey(plan.ground, stones),
      plan.ground,
      stones.sum(stone => stone.weight()),
    )
  }

  if stones.first_where(it => it.place.course > plan.height) is some(stone) {
    return :too_high(stone)
  }

  if first_overlap(stones, it => it.place) is some((earlier, _)) {
    return :in_the_way(stones[earlier])
  }

  if Survey(plan.ground, stones).fault() is some(weak) { return :unsound(weak) }
  none
}

// `new_number` is the stone that's being laid, if any, which has no name yet but "Your stone".
pub fn Objection.explained(self, new_number: Int? = none) -> Text {
  match self {
    :too_high(stone) => "{name_of(stone, new_number)} would be above the height to reach."
    :in_the_way(stone) => "Stone {stone.number} is in the way."
    :unsound(reading) => "{name_of(reading.stone, new_number)} {what_would_happen(reading)}."
  }
}

fn name_of(stone: Stone, new_number: Int?) -> Text {
  if new_number == stone.number { "Your stone" } else { "Stone {stone.number}" }
}

pub fn what_would_happen(reading: Reading) -> Text {
  mortar = if reading.stone.is_fresh { "fresh mortar" } else { "mortar" }
  match reading.trouble() else panic("only a stone that's in trouble is objected to") {
    :unsupported => "would have nothing firm under it"
    :tips_left => "would tip to the left, with its load centered outside its supports"
    :tips_right => "would tip to the right, with its load centered outside its supports"
    :overloaded =>
      "would bear {reading.load.weight} cwt, and its {mortar} takes only {reading.stone.limit()}"
  }
}
