// What a survey has to find, in the terms that its claims use. None of this runs, and it doesn't
// share the survey's helpers for finding supports or adding up loads, so one slip can't change
// both.
import ./loads { Load }
import ./stones { Ground, Place, Span, Stone, site_width }
import ./survey { Reading, Survey }

pub spec fn has_span(place: Place, span: Int) -> Bool { 0 <= span - place.left < place.width }

// ## Supports

// Whether a stone at `place` has this span, with firm ground or another stone directly under it.
pub spec fn rests_at(place: Place, span: Span, ground: Ground, stones: [Stone]) -> Bool {
  is_over_something = if place.course == 1 {
    ground[span]
  } else {
    any below in stones {
      below.place.course + 1 == place.course and has_span(below.place, span)
    }
  }

  has_span(place, span) and is_over_something
}

pub spec fn has_true_supports(reading: Reading, ground: Ground, stones: [Stone]) -> Bool {
  every span: Span {
    reading.supports.has(span) == rests_at(reading.stone.place, span, ground, stones)
  }
}

// ## What a stone bears

// A survey goes from the top down, and along each course from the left.
pub spec fn comes_before(a: Place, b: Place) -> Bool {
  a.course > b.course or (a.course == b.course and a.left < b.left)
}

pub spec fn are_from_the_top(stones: [Stone]) -> Bool {
  every later in 0..stones.size {
    every earlier in 0..later { not comes_before(stones[later].place, stones[earlier].place) }
  }
}

// What comes down a span from the stones `above`, which are listed from the top down. That's the
// share of the lowest one to have the span, or if none has it, whatever presses there `at_top`.
pub spec fn falling_from(above: [Reading], at_top: [Load], span: Int) -> Load {
  lowest = above.last() else return at_top.get(span) else Load {}
  if has_span(lowest.stone.place, span) { return lowest.shares[span - lowest.stone.place.left] }
  falling_from(above[..above.size - 1], at_top, span)
}

pub spec fn reaching(place: Place, above: [Reading], at_top: [Load]) -> [Load] {
  range_list(place.left, place.left + place.width).map(span => falling_from(above, at_top, span))
}

// A stone's own weight presses at its middle.
pub spec fn bears_itself_and(reading: Reading, received: [Load]) -> Bool {
  (place, weight) = (reading.stone.place, reading.stone.weight())
  reading.load.weight == weight + received.sum(load => load.weight)
    and reading.load.moment
      == weight * (2 * place.left + place.width) + received.sum(load => load.moment)
}

pub spec fn bear_what_reaches_them(readings: [Reading], at_top: [Load]) -> Bool {
  every i, reading in readings {
    bears_itself_and(reading, reaching(reading.stone.place, readings[..i], at_top))
  }
}

// ## What it hands down

pub spec fn presses_on_its_supports(reading: Reading) -> Bool {
  reading.supports.is_empty()
    or is_shared_out(reading.shares, reading.stone.place.left, reading.load, reading.supports)
}

// Whether each of `spans` has its share of `load`, and no other span has anything, in a row of
// loads that begins at the span `left`.
pub spec fn is_shared_out(row: [Load], left: Int, load: Load, spans: [Span]) -> Bool {
  if load.weight <= 0 or spans.is_empty() { return false }
  shares = loads.share_out(load, spans)
  shares.size == spans.size
    and (every i, span in spans {
      0 <= span - left < row.size and row[span - left] == shares[i]
    })
    and (every at, share in row {
      share == Load {} or any span in spans { span == left + at }
    })
}

// ## A whole tower

// This gathers the claims of `Survey.new` that the proofs about whole towers start from.
pub spec fn is_survey_of(found: Survey, ground: Ground, stones: [Stone], at_top: [Load]) -> Bool {
  is_permutation(found.readings.map(reading => reading.stone), stones)
    and are_from_the_top(found.readings.map(reading => reading.stone))
    and (every reading in found.readings { has_true_supports(reading, ground, stones) })
    and bear_what_reaches_them(found.readings, at_top)
    and (every reading in found.readings { presses_on_its_supports(reading) })
    and found.on_ground.size == site_width
    and (every span, load in found.on_ground { load == falling_from(found.readings, at_top, span) })
}

// Whether the water gets nothing, and the loads on the firm spans add up to `weight`.
pub spec fn is_on_firm_ground(found: Survey, ground: Ground, weight: Int) -> Bool {
  found.on_ground.size == site_width
    and (every span, load in found.on_ground { ground[span] or load == Load {} })
    and found.on_ground.sum(load => load.weight) == weight
}

// Whether each span that's pressed `at_top` has a stone somewhere to take that.
pub spec fn is_over_stone(at_top: [Load], stones: [Stone]) -> Bool {
  every span, load in at_top {
    load == Load {} or any stone in stones { has_span(stone.place, span) }
  }
}

pub spec fn is_sound(found: Survey) -> Bool {
  every reading in found.readings { reading.trouble() is none }
}
