// Passes a tower's weight down to the ground, and finds any stone that's in trouble.
import ./grounding
import ./loads { Load }
import ./statics
import ./stones { Ground, Place, Span, Stone, go_left_to_right, site_width }

// `load` is the stone's own weight and all that reaches it from above. `supports` are its spans
// that rest on something, from left to right. `shares` has what it hands down at each of its spans.
pub type Reading {
  pub readonly stone: Stone,
  pub readonly load: Load,
  pub readonly supports: List<Span>,
  pub readonly shares: List<Load>,
}
  claim @load.weight > 0 and go_left_to_right(@supports) and @shares.size == @stone.place.width

pub type Trouble = unsupported | tips_left | tips_right | overloaded

pub fn Reading.trouble(self) -> Trouble? {
  // A stone passes just when it's within its limit, and has support both to the left and to the
  // right of its load's center.
  spec is_sound = @load.weight <= @stone.limit()
    and (any span in @supports { 2 * span * @load.weight <= @load.moment })
    and (any span in @supports { 2 * (span + 1) * @load.weight >= @load.moment })
  claim (result is none) == is_sound

  if @supports.is_empty() { return :unsupported }
  if @load.is_left_of(@supports[0]) { return :tips_left }
  if @load.is_right_of(@supports[@supports.size - 1]) { return :tips_right }
  if @load.weight > @stone.limit() { return :overloaded }
  none
}

// The load as a percentage of the limit. It's rounded up, so it's over 100 for any overload.
pub fn Reading.percent(self) -> Int {
  claim (result - 1) * @stone.limit() < 100 * @load.weight <= result * @stone.limit()
  claim (result > 100) == (@load.weight > @stone.limit())

  (100 * @load.weight).ceil_div(@stone.limit())
}

// There's a reading for each stone, from the top down, and a load for each span of the ground.
pub data Survey { readings: List<Reading>, on_ground: List<Load> }

// The highest stone that's in trouble. Any below it may only be in trouble because of that one.
pub fn Survey.fault(self) -> Reading? {
  claim (result is none) == (every reading in @readings { reading.trouble() is none })

  @readings.first_where(reading => reading.trouble() is not none)
}

pub fn Survey.reading_of(self, number: Int) -> Reading? {
  @readings.first_where(reading => reading.stone.number == number)
}

pub fn Survey.most_burdened(self, count: Size) -> List<Reading> {
  claim result.size == min(count, @readings.size)
  claim every listed in result { result.count_of(listed) <= @readings.count_of(listed) }
  claim every i in 1..result.size { result[i - 1].percent() >= result[i].percent() }
  claim every reading in @readings {
    result.has(reading) or every listed in result { listed.percent() >= reading.percent() }
  }

  var ranked = @readings.sorted_by(reading => (-reading.percent(), reading.stone.number))
  ranked.truncate(count)
  ranked
}

// Something that stands on top of the stones, such as the bell.
pub data Burden { load: Load, spans: List<Span> } where load.weight > 0 and not spans.is_empty()

pub fn Survey.new(ground: Ground, stones: [Stone], on_top: Burden? = none) -> Survey {
  claim result.on_ground.sum(load => load.weight)
    == stones.sum(stone => stone.weight()) + (on_top?.load.weight else 0)
  claim every load in result.on_ground { load.weight >= 0 }

  // The ground is pressed exactly under the center of all that's above it.
  claim result.on_ground.sum(load => load.moment)
    == stones.sum(stone => own_load(stone).moment) + (on_top?.load.moment else 0)

  claim is_permutation(result.readings.map(reading => reading.stone), stones)
  claim statics.are_from_the_top(result.readings.map(reading => reading.stone))

  // Each stone bears its own weight and all that reaches it, and shares that among its supports.
  claim every reading in result.readings { statics.has_true_supports(reading, ground, stones) }
  claim statics.bear_what_reaches_them(result.readings, spread(on_top))
  claim every reading in result.readings { statics.presses_on_its_supports(reading) }

  claim result.on_ground.size == site_width
  claim every span, load in result.on_ground {
    load == statics.falling_from(result.readings, spread(on_top), span)
  }

  // If every stone rests on something, and so does what's on top, then the water gets nothing.
  claim if (every reading in result.readings { not reading.supports.is_empty() })
      and statics.is_over_stone(spread(on_top), stones) {
    every span, load in result.on_ground { ground[span] or load == Load {} }
  }

  // This is what's on its way down each span.
  var falling = spread(on_top)
  spec at_top = falling

  top_down = stones.sorted_by(stone => (-stone.place.course, stone.place.left))
  prove statics.are_from_the_top(top_down)
  var readings = List<Reading>()
  for stone in top_down {
    invariant statics.bear_what_reaches_them(readings, at_top)
    invariant every span, load in falling { load == statics.falling_from(readings, at_top, span) }

    prove falling[stone.place.left..stone.place.right()]
      == statics.reaching(stone.place, readings, at_top)
    spec above = readings
    readings.push(pass_through(edit falling, stone, ground, stones))
    prove every i in 0..readings.size { identical(readings[..i], above[..i]) }
  }

  prove readings.map(reading => reading.stone) == top_down
  found = Survey { readings, on_ground: falling }
  proof if (every reading in found.readings { not reading.supports.is_empty() })
      and statics.is_over_stone(at_top, stones) {
    grounding.water_gets_nothing(found, ground, stones, at_top)
  }

  found
}

// What a burden puts on each span of the site.
pub fn spread(on_top: Burden?) -> List<Load> {
  claim result.size == site_width
  claim match on_top {
    some(burden) => if go_left_to_right(burden.spans) {
      statics.is_shared_out(result, 0, burden.load, burden.spans)
    }
    none => every load in result { load == Load {} }
  }

  var pressing = List.filled(site_width, Load {})
  if on_top is some(burden) { press(edit pressing, burden) }
  pressing
}

fn own_load(stone: Stone) -> Load {
  Load.centered(stone.weight(), stone.place.left, stone.place.width)
}

// A stone takes up what falls on it, adds its own weight, and hands it all on to its supports.
fn pass_through(
  edit falling: List<Load>,
  stone: Stone,
  ground: Ground,
  stones: [Stone],
) -> Reading {
  proved require falling.size == site_width and every load in falling { load.weight >= 0 }
  claim falling.size == site_width and every load in falling { load.weight >= 0 }
  claim falling.sum(load => load.weight) == (old falling).sum(load => load.weight) + stone.weight()
  claim falling.sum(load => load.moment)
    == (old falling).sum(load => load.moment) + own_load(stone).moment
  claim result.stone == stone and statics.has_true_supports(result, ground, stones)
  claim statics.bears_itself_and(result, (old falling)[stone.place.left..stone.place.right()])
  claim statics.presses_on_its_supports(result)
  claim every span, load in falling {
    load
      == if statics.has_span(stone.place, span) {
        result.shares[span - stone.place.left]
      } else {
        (old falling)[span]
      }
  }

  var carried = own_load(stone)
  for span in stone.place.left..stone.place.right() {
    invariant falling.size == site_width
    invariant every at, load in falling {
      load == if stone.place.left <= at < span { Load {} } else { (old falling)[at] }
    }

    invariant carried.weight
      == own_load(stone).weight + (old falling)[stone.place.left..span].sum(load => load.weight)
    invariant carried.moment
      == own_load(stone).moment + (old falling)[stone.place.left..span].sum(load => load.moment)

    carried = carried.plus(falling[span])
    falling[span] = Load {}
  }

  spans = stone.place.spans()
  supports = spans.filter(span => is_held_up(stone.place, span, ground, stones))
  prove every span in spans {
    is_held_up(stone.place, span, ground, stones)
      == statics.rests_at(stone.place, span, ground, stones)
  }

  // With nothing to hold it up, the load drops straight down. Such a tower is refused, but it's
  // still drawn as a preview.
  burden = Burden { load: carried, spans: if supports.is_empty() { spans } else { supports } }
  prove go_left_to_right(burden.spans)
  prove every span in burden.spans {
    statics.has_span(stone.place, span) and falling[span] == Load {}
  }

  press(edit falling, burden)
  prove every i, span in burden.spans {
    falling[span] == loads.share_out(burden.load, burden.spans)[i]
  }

  Reading { stone, load: carried, supports, shares: falling[stone.place.left..stone.place.right()] }
}

fn is_held_up(place: Place, span: Span, ground: Ground, stones: [Stone]) -> Bool {
  if place.course == 1 { return ground[span] }
  stones.any(below => below.place.covers(place.course - 1, span))
}

fn press(edit falling: List<Load>, burden: Burden) {
  proved require falling.size == site_width and every load in falling { load.weight >= 0 }
  claim falling.size == site_width and every load in falling { load.weight >= 0 }
  claim falling.sum(load => load.weight)
    == (old falling).sum(load => load.weight) + burden.load.weight
  claim falling.sum(load => load.moment)
    == (old falling).sum(load => load.moment) + burden.load.moment
  claim every span, load in falling { load == (old falling)[span] or burden.spans.has(span) }
  claim if go_left_to_right(burden.spans) {
    every i, span in burden.spans {
      falling[span] == (old falling)[span].plus(loads.share_out(burden.load, burden.spans)[i])
    }
  }

  shares = loads.share_out(burden.load, burden.spans)
  for i, span in burden.spans {
    invariant falling.size == site_width
    invariant every at, load in falling {
      load == (old falling)[at] or any done in 0..i { burden.spans[done] == at }
    }

    invariant if go_left_to_right(burden.spans) {
      every done in 0..i {
        falling[burden.spans[done]] == (old falling)[burden.spans[done]].plus(shares[done])
      }
    }

    falling[span] = falling[span].plus(shares[i])
  }
}
