// A tower as it's saved, and how its mortar cures.
import ../share/bell
import ../share/curing
import ../share/design { Design, Verdict }
import ../share/moves { Objection }
import ../share/plan { Allowance, Plan }
import ../share/stones { Place, Stone }

pub const curing_time = 24h

// Allowances go by days that begin at midnight UTC, and are counted from 1970.
const ms_per_day = 24 * 60 * 60 * 1000

pub fn day_of(moment: Moment) -> Int {
  claim 0 <= moment.ms() - result * 86_400_000 < 86_400_000

  moment.ms().floor_div(ms_per_day)
}

pub fn start_of(day: Int) -> Moment { Moment.epoch() + Duration.from_ms(day * ms_per_day) }

pub data LaidStone { number: Int, place: Place, builder_id: Text, laid_at: Moment }

pub fn LaidStone.cures_at(self) -> Moment { @laid_at + curing_time }

pub fn LaidStone.as_of(self, now: Moment) -> Stone {
  claim result.number == @number and result.place == @place
  claim result.is_fresh == (now < @laid_at + 24h)

  Stone { number: @number, place: @place, is_fresh: now < @cures_at() }
}

pub data Tower {
  plan: Plan,
  mason_id: Text,
  allowances: Map<Text, Allowance> = Map(),  // For the builders who don't have the plan's, by id.
  stones: List<LaidStone> = [],
  last_number: Int = 0,  // A removed stone's number is never given to another.
  raised_at: Moment? = none,
  design: Design = Design {},
}

// Whether the stones' numbers rise from 1 at least to `last_number` at most. So none of them is
// `stones.unlaid`, which is for a stone that's only being tried.
pub fn Tower.is_numbered_in_order(self) -> Bool {
  claim result == @has_rising_numbers()

  var previous = 0
  for stone in @stones {
    if stone.number <= previous { return false }
    previous = stone.number
  }

  previous <= @last_number
}

pub spec fn Tower.has_rising_numbers(self) -> Bool {
  @last_number >= 0 and every later, stone in @stones {
    1 <= stone.number <= @last_number
      and every earlier in 0..later { @stones[earlier].number < stone.number }
  }
}

pub fn Tower.allowance_of(self, builder_id: Str) -> Allowance {
  claim if @allowances.has(builder_id) {
    @allowances.get(builder_id) == result
  } else {
    result == @plan.allowance
  }

  @allowances.get(builder_id) else @plan.allowance
}

pub fn Tower.with_stone(take self, place: Place, builder_id: Str, laid_at: Moment) -> Tower {
  claim result.last_number == old @last_number + 1
  claim identical(result, Tower {
    ..old self,
    stones: result.stones,
    last_number: result.last_number,
  })

  claim result.stones
    == old @stones + [LaidStone { number: result.last_number, place, builder_id, laid_at }]

  @last_number += 1
  @stones.push(LaidStone { number: @last_number, place, builder_id, laid_at })
  self
}

pub fn Tower.without_stone(take self, at: Int) -> Tower {
  require 0 <= at < @stones.size

  _ = @stones.remove(at)
  self
}

pub fn Tower.stones_at(self, now: Moment) -> List<Stone> {
  claim result.size == @stones.size and every i, stone in result { stone == @stones[i].as_of(now) }

  @stones.map(stone => stone.as_of(now))
}

pub fn Tower.objection_at(self, now: Moment) -> Objection? {
  moves.objection_to(@plan, @stones_at(now))
}

pub fn Tower.standing(self) -> List<Place> { @stones.map(stone => stone.place) }

pub spec fn Tower.verdict(self) -> Verdict? { design.verdict_on(@plan, @standing(), @design.chalk) }

pub fn Tower.spoiled_by(self, place: Place) -> Verdict? {
  design.spoiled_by(@plan, @standing(), @design.chalk, place)
}

pub fn Tower.can_raise_bell_at(self, now: Moment) -> Bool {
  bell.can_be_raised(@plan, @stones_at(now))
}

// Whether every stone is sound, with the bell's weight too once that's raised.
pub spec fn Tower.stands_at(self, now: Moment) -> Bool {
  moves.objection_to(@plan, @stones_at(now)) is none
    and (@raised_at is none or bell.can_be_raised(@plan, @stones_at(now)))
}

// Whether its surveys finish, which they wouldn't if a sum overflowed.
pub spec fn Tower.can_be_judged_at(self, now: Moment) -> Bool {
  moves.objection_to(@plan, @stones_at(now)) returns _
    and bell.can_be_raised(@plan, @stones_at(now)) returns _
}

// A tower is only judged when it's changed, so the wait until the next change mustn't weaken it.
pub proof fn time_never_weakens_a_tower(saved: Tower, earlier: Moment, later: Moment) {
  require saved.can_be_judged_at(earlier) and saved.can_be_judged_at(later)
  require earlier <= later and saved.stands_at(earlier)
  claim saved.stands_at(later)

  (was, now) = (saved.stones_at(earlier), saved.stones_at(later))
  curing.a_tower_goes_on_standing(saved.plan, was, now)
  if saved.raised_at is not none {
    curing.a_tower_goes_on_carrying_its_bell(saved.plan, was, now)
  }
}
