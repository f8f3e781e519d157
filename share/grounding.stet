// Proves that a tower whose stones all rest on something puts its whole weight on firm ground. The
// lowest stone on a span only presses there if something is under it, which has to be the ground.
import ./loads { Load }
import ./statics { falling_from, has_span }
import ./stones { Ground, Span, Stone, site_width }
import ./survey { Reading, Survey }

pub proof fn water_gets_nothing(found: Survey, ground: Ground, stones: [Stone], at_top: [Load]) {
  require statics.is_survey_of(found, ground, stones, at_top)
  require every reading in found.readings { not reading.supports.is_empty() }
  require statics.is_over_stone(at_top, stones)
  claim every span in 0..site_width { ground[span] or found.on_ground[span] == Load {} }

  permutation_has_same_items(found.readings.map(reading => reading.stone), stones)
  prove every stone in stones {
    any reading in found.readings { reading.stone == stone }
  }

  prove every span in 0..site_width { ground[span] or found.on_ground[span] == Load {} } by {
    lowest = lowest_with(found.readings, at_top, span)
    if lowest >= 0 {
      presses_only_where_it_rests(found.readings[lowest], span, ground, stones)
    }
  }
}

// The position of the last reading to have this span, or -1 if none has it.
pub spec fn lowest_with(readings: [Reading], at_top: [Load], span: Int) -> Int {
  claim -1 <= result < readings.size
  claim every lower in result + 1..readings.size { not has_span(readings[lower].stone.place, span) }
  claim if result < 0 {
    falling_from(readings, at_top, span) == (at_top.get(span) else Load {})
  } else {
    has_span(readings[result].stone.place, span)
      and falling_from(readings, at_top, span)
        == readings[result].shares[span - readings[result].stone.place.left]
  }

  last = readings.last() else return -1
  if has_span(last.stone.place, span) { return readings.size - 1 }
  lowest_with(readings[..readings.size - 1], at_top, span)
}

proof fn presses_only_where_it_rests(
  reading: Reading,
  span: Span,
  ground: Ground,
  stones: [Stone],
) {
  require statics.has_true_supports(reading, ground, stones)
    and statics.presses_on_its_supports(reading)
  require not reading.supports.is_empty() and has_span(reading.stone.place, span)
  claim reading.shares[span - reading.stone.place.left] == Load {}
    or statics.rests_at(reading.stone.place, span, ground, stones)
}
