// A tower as it's saved, and how its mortar cures.
import ../share/bell
import ../share/moves { Objection }
import ../share/plan { Allowance, Plan }
import ../share/stones { Place, Stone }

pub const curing_time = 24h

// Allowances go by days that begin at midnight UTC, and are counted from 1970.
const ms_per_day = 24 * 60 * 60 * 1000

pub fn day_of(moment: Moment) -> Int { moment.ms().floor_div(ms_per_day) }
pub fn start_of(day: Int) -> Moment { Moment.epoch() + Duration.from_ms(day * ms_per_day) }

pub data LaidStone { number: Int, place: Place, builder_id: Text, laid_at: Moment }

pub fn LaidStone.cures_at(self) -> Moment { @laid_at + curing_time }

pub fn LaidStone.as_of(self, now: Moment) -> Stone {
  Stone { number: @number, place: @place, is_fresh: now < @cures_at() }
}

// A tower is only judged when it's changed, so the wait until the next change mustn't weaken it.
pub proof fn time_never_weakens_a_stone(stone: LaidStone, earlier: Moment, later: Moment) {
  claim if earlier <= later { stone.as_of(earlier).limit() <= stone.as_of(later).limit() }
}

pub data Tower {
  plan: Plan,
  mason_id: Text,
  allowances: Map<Text, Allowance> = Map(),  // For the builders who don't have the plan's, by id.
  stones: List<LaidStone> = [],
  last_number: Int = 0,  // A removed stone's number is never given to another.
  raised_at: Moment? = none,
}

pub fn Tower.allowance_of(self, builder_id: Str) -> Allowance {
  @allowances.get(builder_id) else @plan.allowance
}

pub fn Tower.stones_at(self, now: Moment) -> List<Stone> { @stones.map(stone => stone.as_of(now)) }

pub fn Tower.objection_at(self, now: Moment) -> Objection? {
  moves.objection_to(@plan, @stones_at(now))
}

pub fn Tower.can_raise_bell_at(self, now: Moment) -> Bool {
  bell.can_be_raised(@plan, @stones_at(now))
}
