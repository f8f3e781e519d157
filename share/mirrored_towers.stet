// Proves that the mirror image of a tower that stands also stands, with mirrored loads. It goes
// down course by course: if what reaches a stone is mirrored, then so is what it hands on.
import ./bell { survey_with_bell }
import ./grounding { lowest_with }
import ./loads { Load }
import ./mirroring { are_mirrored_loads, are_mirrored_spans, has_to_pick_a_side, is_image }
import ./moves { objection_to }
import ./plan { Plan, bell_width }
import ./statics { falling_from, has_span, is_sound, is_survey_of }
import ./stones { Ground, Span, Stone, are_apart, max_height, max_width, site_width }
import ./survey { Reading, Survey }

spec fn opposite(span: Int) -> Int { site_width - 1 - span }

spec fn are_twins(stone: Stone, twin: Stone) -> Bool {
  twin.place.course == stone.place.course
    and twin.place.width == stone.place.width
    and twin.place.left == site_width - stone.place.left - stone.place.width
    and twin.is_fresh == stone.is_fresh
}

spec fn are_mirrored_stones(stones: [Stone], twins: [Stone]) -> Bool {
  stones.size == twins.size and every i, stone in stones { are_twins(stone, twins[i]) }
}

spec fn is_mirrored_ground(ground: Ground, image: Ground) -> Bool {
  every span in 0..site_width { image[opposite(span)] == ground[span] }
}

spec fn is_mirrored_plan(plan: Plan, image: Plan) -> Bool {
  is_mirrored_ground(plan.ground, image.ground)
    and image.height == plan.height
    and image.bell_weight == plan.bell_weight
    and image.bell_left == site_width - plan.bell_left - bell_width
}

// `returns` only rules out a load so large that judging it would overflow.
spec fn picks_no_side(found: Survey) -> Bool {
  every reading in found.readings {
    reading.trouble() returns _ and not has_to_pick_a_side(reading.load, reading.supports)
  }
}

// Whether each stone above `course` bears and hands down the mirror image of what its twin does.
spec fn are_mirrored_above(readings: [Reading], images: [Reading], course: Int) -> Bool {
  every reading in readings {
    every image in images {
      if reading.stone.place.course > course and are_twins(reading.stone, image.stone) {
        is_image(reading.load, image.load) and are_mirrored_loads(reading.shares, image.shares)
      }
    }
  }
}

spec fn are_mirrored_surveys(found: Survey, image: Survey) -> Bool {
  are_mirrored_above(found.readings, image.readings, 0)
    and are_mirrored_loads(found.on_ground, image.on_ground)
}

pub proof fn the_image_stands(plan: Plan, stones: [Stone], image: Plan, twins: [Stone]) {
  require is_mirrored_plan(plan, image) and are_mirrored_stones(stones, twins)
  require objection_to(plan, stones) returns _, objection_to(image, twins) returns _
  require objection_to(plan, stones) is none and picks_no_side(Survey(plan.ground, stones))
  claim objection_to(image, twins) is none
  claim are_mirrored_surveys(Survey(plan.ground, stones), Survey(image.ground, twins))

  prove are_apart(twins)

  at_top = survey.spread(none)
  is_sound_too(
    Side { ground: plan.ground, stones, at_top, found: Survey(plan.ground, stones) },
    Side { ground: image.ground, stones: twins, at_top, found: Survey(image.ground, twins) },
  )
}

pub proof fn the_image_carries_its_bell(plan: Plan, stones: [Stone], image: Plan, twins: [Stone]) {
  require is_mirrored_plan(plan, image) and are_mirrored_stones(stones, twins) and are_apart(stones)
  require bell.can_be_raised(plan, stones) returns _, bell.can_be_raised(image, twins) returns _
  require survey.spread(bell.hung(plan)) returns _, survey.spread(bell.hung(image)) returns _
  require bell.can_be_raised(plan, stones)
  require plan.bell_weight % 2 == 0 and picks_no_side(survey_with_bell(plan, stones))
  claim bell.can_be_raised(image, twins)
  claim are_mirrored_surveys(survey_with_bell(plan, stones), survey_with_bell(image, twins))

  prove are_apart(twins)

  the_seat_is_mirrored(plan, stones, image, twins)
  prove bell.top_course(twins) == image.height
  prove survey_with_bell(image, twins) returns _

  (hung, twin) = (bell.hung(plan), bell.hung(image))
  (at_top, other_top) = (survey.spread(hung), survey.spread(twin))
  rows_are_mirrored(
    Row { left: 0, shares: at_top, load: hung.load, spans: hung.spans },
    Row { left: 0, shares: other_top, load: twin.load, spans: twin.spans },
  )
  is_sound_too(
    Side { ground: plan.ground, stones, at_top, found: survey_with_bell(plan, stones) },
    Side {
      ground: image.ground,
      stones: twins,
      at_top: other_top,
      found: survey_with_bell(image, twins),
    },
  )
}

proof fn the_seat_is_mirrored(plan: Plan, stones: [Stone], image: Plan, twins: [Stone]) {
  require is_mirrored_plan(plan, image) and are_mirrored_stones(stones, twins)
  require bell.bare_spans(plan, stones, plan.height) == 0
  claim bell.bare_spans(image, twins, image.height) == 0

  (left, other) = (plan.bell_left, image.bell_left)
  prove range_list(left, left + 4) == [left, left + 1, left + 2, left + 3]
  prove range_list(other, other + 4) == [other, other + 1, other + 2, other + 3]
  prove every span in left..left + 4 {
    any stone in stones {
      stone.place.course == plan.height and has_span(stone.place, span)
    }
  }

  prove every span in other..other + 4 {
    any twin in twins {
      twin.place.course == plan.height and has_span(twin.place, span)
    }
  } by {
    prove any stone in stones {
      stone.place.course == plan.height and has_span(stone.place, opposite(span))
    }
  }
}

// ## Two surveys

// A tower on one side of the mirror, with what presses on its top and what its survey found.
spec data Side { ground: Ground, stones: [Stone], at_top: [Load], found: Survey }

spec fn Side.is_surveyed(self) -> Bool {
  are_apart(@stones)
    and @at_top.size == site_width
    and is_survey_of(@found, @ground, @stones, @at_top)
}

spec fn Side.faces(self, other: Side) -> Bool {
  @is_surveyed()
    and other.is_surveyed()
    and is_mirrored_ground(@ground, other.ground)
    and are_mirrored_stones(@stones, other.stones)
    and are_mirrored_loads(@at_top, other.at_top)
}

proof fn is_sound_too(one: Side, other: Side) {
  require one.faces(other) and is_sound(one.found) and picks_no_side(one.found)
  claim is_sound(other.found) and are_mirrored_surveys(one.found, other.found)

  (readings, images) = (one.found.readings, other.found.readings)
  is_mirrored_down_to(one, other, 0)
  prove every span in 0..site_width {
    is_image(one.found.on_ground[span], other.found.on_ground[opposite(span)])
  } by {
    the_same_falls(one, readings.size, other, images.size, 0, span)
  }

  each_has_a_twin(one, other)
  prove every image in images {
    every reading in readings {
      if are_twins(reading.stone, image.stone) { image.trouble() is none }
    }
  } by {
    if are_twins(reading.stone, image.stone) {
      supports_are_mirrored(one, reading, other, image)
      twin_is_sound(reading, image)
    }
  }
}

proof fn is_mirrored_down_to(one: Side, other: Side, course: Int) {
  require one.faces(other) and is_sound(one.found) and picks_no_side(one.found)
  claim are_mirrored_above(one.found.readings, other.found.readings, course)
  decreases max(0, max_height - course)

  if course >= max_height { return }
  is_mirrored_down_to(one, other, course + 1)
  prove every i, reading in one.found.readings {
    every j, image in other.found.readings {
      if reading.stone.place.course == course + 1 and are_twins(reading.stone, image.stone) {
        is_image(reading.load, image.load) and are_mirrored_loads(reading.shares, image.shares)
      }
    }
  } by {
    if reading.stone.place.course == course + 1 and are_twins(reading.stone, image.stone) {
      bear_mirrored_loads(one, i, other, j)
      supports_are_mirrored(one, reading, other, image)
      hand_down_mirrored_shares(reading, image)
    }
  }
}

proof fn is_in_order(side: Side) {
  require side.is_surveyed()

  spec readings = side.found.readings
  claim every later, lower in readings {
    every earlier in 0..later {
      readings[earlier].stone.place.course >= lower.stone.place.course
        and not readings[earlier].stone.place.overlaps(lower.stone.place)
    }
  }

  surveyed = readings.map(it => it.stone)
  permutation_all_pairs(surveyed, side.stones, (a, b) => not a.place.overlaps(b.place))
  prove are_apart(surveyed)
}

proof fn each_has_a_twin(one: Side, other: Side) {
  require one.faces(other)
  claim every reading in one.found.readings {
    any image in other.found.readings { are_twins(reading.stone, image.stone) }
  }

  claim every image in other.found.readings {
    any reading in one.found.readings { are_twins(reading.stone, image.stone) }
  }

  each_has_a_reading(one)
  each_has_a_reading(other)
}

proof fn each_has_a_reading(side: Side) {
  require side.is_surveyed()
  claim every stone in side.stones {
    any reading in side.found.readings { reading.stone == stone }
  }

  claim every reading in side.found.readings {
    any stone in side.stones { reading.stone == stone }
  }

  permutation_has_same_items(side.found.readings.map(it => it.stone), side.stones)
}

// ## What reaches a stone

proof fn bear_mirrored_loads(one: Side, i: Int, other: Side, j: Int) {
  spec readings = one.found.readings
  spec images = other.found.readings

  require one.faces(other)
    and 0 <= i < one.found.readings.size
    and 0 <= j < other.found.readings.size
  require are_twins(one.found.readings[i].stone, other.found.readings[j].stone)
  require are_mirrored_above(
    one.found.readings,
    other.found.readings,
    one.found.readings[i].stone.place.course,
  )

  claim is_image(readings[i].load, images[j].load)

  is_in_order(one)
  is_in_order(other)
  place = readings[i].stone.place
  received = statics.reaching(place, readings[..i], one.at_top)
  mirrored = statics.reaching(images[j].stone.place, images[..j], other.at_top)
  prove every at, load in received { is_image(load, mirrored[place.width - 1 - at]) } by {
    the_same_falls(one, i, other, j, place.course, place.left + at)
  }

  sums_are_mirrored(received, mirrored)
  prove statics.bears_itself_and(readings[i], received)
    and statics.bears_itself_and(images[j], mirrored)
}

proof fn sums_are_mirrored(row: [Load], images: [Load]) {
  require row.size <= max_width and are_mirrored_loads(row, images)
  claim images.sum(it => it.weight) == row.sum(it => it.weight) by { cases row.size }
  claim images.sum(it => it.moment)
      == 2 * site_width * row.sum(it => it.weight) - row.sum(it => it.moment) by {
    cases row.size
  }
}

// Whether, of the stones that have this span, the first `count` readings have just those above
// `course`.
spec fn are_those_above(readings: [Reading], count: Int, course: Int, span: Int) -> Bool {
  0 <= count <= readings.size and every i, reading in readings {
    if has_span(reading.stone.place, span) { (i < count) == (reading.stone.place.course > course) }
  }
}

// The lowest stones on a span and on its opposite are twins, since neither's twin can be lower.
proof fn the_same_falls(one: Side, count: Int, other: Side, twins: Int, course: Int, span: Int) {
  require one.faces(other) and 0 <= span < site_width
  require are_those_above(one.found.readings, count, course, span)
  require are_those_above(other.found.readings, twins, course, opposite(span))
  require are_mirrored_above(one.found.readings, other.found.readings, course)
  claim is_image(
    falling_from(one.found.readings[..count], one.at_top, span),
    falling_from(other.found.readings[..twins], other.at_top, opposite(span)),
  )

  is_in_order(one)
  is_in_order(other)
  each_has_a_twin(one, other)
  (readings, images) = (one.found.readings, other.found.readings)
  i = lowest_with(readings[..count], one.at_top, span)
  j = lowest_with(images[..twins], other.at_top, opposite(span))
  prove if i >= 0 {
    any k in 0..=j { are_twins(readings[i].stone, images[k].stone) }
  }

  prove if j >= 0 {
    any k in 0..=i { are_twins(readings[k].stone, images[j].stone) }
  }

  if i >= 0 {
    prove readings[i].stone.place.course == images[j].stone.place.course
    prove are_twins(readings[i].stone, images[j].stone)
    prove are_mirrored_loads(readings[i].shares, images[j].shares)
  }
}

// ## What it hands down

proof fn supports_are_mirrored(one: Side, reading: Reading, other: Side, image: Reading) {
  require one.faces(other) and are_twins(reading.stone, image.stone)
  require statics.has_true_supports(reading, one.ground, one.stones)
  require statics.has_true_supports(image, other.ground, other.stones)
  claim are_mirrored_spans(reading.supports, image.supports)
  claim every span in reading.supports { has_span(reading.stone.place, span) }

  prove every span: Span {
    reading.supports.has(span) == image.supports.has(opposite(span))
  }

  count = reading.supports.size
  flipped = range_list(0, count).map(i => opposite(reading.supports[count - 1 - i]))
  found = image.supports.map(it => Int(it))
  prove every i, span in reading.supports { flipped[count - 1 - i] == opposite(span) }
  prove every span in flipped { found.has(span) }
  prove every span in found { reading.supports.has(opposite(span)) }
  prove every span in found { flipped.has(span) }
  same_members_sorted(flipped, found, (a, b) => a < b)
}

proof fn twin_is_sound(reading: Reading, image: Reading) {
  require are_twins(reading.stone, image.stone) and is_image(reading.load, image.load)
  require are_mirrored_spans(reading.supports, image.supports)
  require reading.trouble() returns _, reading.trouble() is none
  claim image.trouble() is none

  last = reading.supports.size - 1
  prove image.supports[0] == opposite(reading.supports[last])
    and image.supports[last] == opposite(reading.supports[0])
}

proof fn hand_down_mirrored_shares(reading: Reading, image: Reading) {
  require are_twins(reading.stone, image.stone) and is_image(reading.load, image.load)
  require are_mirrored_spans(reading.supports, image.supports)
  require every span in reading.supports { has_span(reading.stone.place, span) }
  require not has_to_pick_a_side(reading.load, reading.supports)
  require reading.trouble() returns _, reading.trouble() is none
  require statics.presses_on_its_supports(reading) and statics.presses_on_its_supports(image)
  claim are_mirrored_loads(reading.shares, image.shares)

  prove 0 <= reading.load.moment <= 2 * site_width * reading.load.weight

  rows_are_mirrored(Row.under(reading), Row.under(image))
}

// What a stone or the bell puts on each span from `left` on, as it shares `load` among `spans`.
spec data Row { left: Int, shares: [Load], load: Load, spans: [Span] }

spec fn Row.under(reading: Reading) -> Row {
  Row {
    left: reading.stone.place.left,
    shares: reading.shares,
    load: reading.load,
    spans: reading.supports,
  }
}

proof fn rows_are_mirrored(row: Row, image: Row) {
  require mirroring.is_mirrored_burden(row.load, row.spans, image.load, image.spans)
  require not has_to_pick_a_side(row.load, row.spans)
  require image.shares.size == row.shares.size
    and image.left == site_width - row.left - row.shares.size
  require statics.is_shared_out(row.shares, row.left, row.load, row.spans)
  require statics.is_shared_out(image.shares, image.left, image.load, image.spans)
  claim are_mirrored_loads(row.shares, image.shares)

  mirroring.shares_are_mirrored(row.load, row.spans, image.load, image.spans)
  last = row.spans.size - 1
  prove every i, span in row.spans {
    is_image(row.shares[span - row.left], image.shares[opposite(span) - image.left])
  } by {
    prove image.spans[last - i] == opposite(span)
  }

  prove every i, span in image.spans { row.spans[last - i] == opposite(span) }
}
