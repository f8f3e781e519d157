import ./bell
import ./models { Near, dropped }
import ./moves { objection_to }
import ./plan { BellWeight, Plan }
import ./samples { plain_plan }
import ./stones { Place, Stone, Width, ground_like }
import ./survey { Survey, Trouble }

fn flipped(load: Load) -> Load { Load { ..load, moment: 40 * load.weight - load.moment } }
fn flipped_row(row: [Load]) -> List<Load> { row.reversed().map(flipped) }

fn flipped_stone(stone: Stone) -> Stone {
  Stone { ..stone, place: Place { ..stone.place, left: 20 - stone.place.right() } }
}

// This is the limit that README.md gives.
fn picks_a_side(load: Load, supports: [Span]) -> Bool {
  distances = supports.map(span => load.weight * (2 * span + 1) - load.moment)
  load.weight % 2 == 1 and supports.size is 2 | 4 and distances.all(it => distances.has(-it))
}

// A stone with no supports drops its load down all of its spans.
fn any_picks_a_side(found: Survey) -> Bool {
  found.readings.any(it => {
    picks_a_side(it.load, if it.supports.is_empty() { it.stone.place.spans() } else { it.supports })
  })
}

fn expect_mirrored(found: Survey, image: Survey) {
  expect image.on_ground == flipped_row(found.on_ground)
  for reading in found.readings {
    twin = image.reading_of(reading.stone.number) else panic("every stone has a reading")
    expect twin.load == flipped(reading.load) and twin.shares == flipped_row(reading.shares)
    expect twin.trouble() == match reading.trouble() {
      some(:tips_left) => some(Trouble.tips_right)
      some(:tips_right) => some(Trouble.tips_left)
      else => reading.trouble()
    }
  }
}

test "a tower and its mirror image get the same verdict and mirrored loads, at every move" (
  drops: [(Near, Width, Bool); 30],
  bell_left: Near,
  weight: BellWeight,
) {
  ground = ground_like(each("", "##~~~##~#"))

  // A bell of odd weight has to pick a side.
  plan = Plan { ..plain_plan(height: 20), ground, bell_left, bell_weight: weight / 2 * 2 }
  other_plan = Plan { ..plan, ground: ground.reversed(), bell_left: 16 - bell_left }
  var built = List<Stone>()
  for number, (left, width, is_fresh) in drops {
    place = dropped(built, left, width) else continue
    tried = built + [Stone { number, place, is_fresh }]
    (found, image) = (Survey(ground, tried), tried.map(flipped_stone))
    if any_picks_a_side(found) { continue }

    expect_mirrored(found, Survey(other_plan.ground, image))
    stands = objection_to(plan, tried) is none
    expect (objection_to(other_plan, image) is none) == stands
    if stands { built = copy tried }

    with_bell = bell.survey_with_bell(plan, tried)
    if not any_picks_a_side(with_bell) {
      expect_mirrored(with_bell, bell.survey_with_bell(other_plan, image))
    }
  }
}
