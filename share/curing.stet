// Proves that a tower goes on standing as its mortar cures. Where the stones lie decides every
// load, so both surveys find the same ones, and only the limits rise.
import ./bell
import ./loads { Load }
import ./moves { objection_to }
import ./plan { Plan }
import ./statics { falling_from, is_sound, is_survey_of }
import ./stones { Ground, Place, Span, Stone, are_apart }
import ./survey { Reading, Survey }

// Whether these are the same stones, with no mortar fresh that had cured.
pub spec fn have_only_cured(earlier: [Stone], later: [Stone]) -> Bool {
  earlier.size == later.size and every i, stone in earlier { has_only_cured(stone, later[i]) }
}

spec fn has_only_cured(earlier: Stone, later: Stone) -> Bool {
  later.place == earlier.place and (earlier.is_fresh or not later.is_fresh)
}

pub proof fn a_tower_goes_on_standing(plan: Plan, earlier: [Stone], later: [Stone]) {
  require have_only_cured(earlier, later)
  require objection_to(plan, earlier) returns _, objection_to(plan, later) returns _
  require objection_to(plan, earlier) is none
  claim objection_to(plan, later) is none

  prove are_apart(later)

  stays_sound(
    Survey(plan.ground, earlier),
    Survey(plan.ground, later),
    plan.ground,
    earlier,
    later,
    survey.spread(none),
  )
}

pub proof fn a_tower_goes_on_carrying_its_bell(plan: Plan, earlier: [Stone], later: [Stone]) {
  require have_only_cured(earlier, later) and are_apart(earlier)
  require bell.can_be_raised(plan, earlier) returns _, bell.can_be_raised(plan, later) returns _
  require bell.can_be_raised(plan, earlier)
  claim bell.can_be_raised(plan, later)

  prove bell.bare_spans(plan, later, plan.height) == 0
  prove bell.top_course(later) == plan.height

  stays_sound(
    bell.survey_with_bell(plan, earlier),
    bell.survey_with_bell(plan, later),
    plan.ground,
    earlier,
    later,
    survey.spread(bell.hung(plan)),
  )
}

// Nor does it matter in which order the stones are listed.
pub proof fn the_bell_is_borne_in_any_order(plan: Plan, one: [Stone], other: [Stone]) {
  require is_permutation(one, other) and are_apart(one)
  require bell.survey_with_bell(plan, one) returns _, bell.survey_with_bell(plan, other) returns _
  require is_sound(bell.survey_with_bell(plan, one))
  claim is_sound(bell.survey_with_bell(plan, other))

  (first, second) = (bell.survey_with_bell(plan, one), bell.survey_with_bell(plan, other))
  permutation_has_same_items(one, other)
  permutation_transitive(second.readings.map(it => it.stone), other, one)
  prove every reading in second.readings { statics.has_true_supports(reading, plan.ground, one) }
  stays_sound(first, second, plan.ground, one, one, survey.spread(bell.hung(plan)))
}

pub proof fn stays_sound(
  first: Survey,
  second: Survey,
  ground: Ground,
  earlier: [Stone],
  later: [Stone],
  at_top: [Load],
) {
  require have_only_cured(earlier, later) and are_apart(earlier)
  require is_survey_of(first, ground, earlier, at_top)
    and is_survey_of(second, ground, later, at_top)
  require is_sound(first)
  claim is_sound(second)

  (was, now) = (first.readings, second.readings)
  are_surveyed_in_one_order(earlier, later, was.map(it => it.stone), now.map(it => it.stone))
  prove was.size == now.size
    and every i, reading in was { has_only_cured(reading.stone, now[i].stone) }
  prove every i, reading in was { reading.supports == now[i].supports } by {
    have_the_same_supports(reading, now[i], ground, earlier, later)
  }

  bear_the_same_loads(was, now, at_top, was.size)
  prove every i, reading in now { reading.trouble() is none } by { prove was[i].trouble() is none }
}

// No two stones share a place, so there's only one way to list their places from the top.
proof fn are_surveyed_in_one_order(
  earlier: [Stone],
  later: [Stone],
  first: [Stone],
  second: [Stone],
) {
  require have_only_cured(earlier, later) and are_apart(earlier)
  require is_permutation(first, earlier) and statics.are_from_the_top(first)
  require is_permutation(second, later) and statics.are_from_the_top(second)
  claim have_only_cured(first, second)

  prove earlier.map(it => it.place) == later.map(it => it.place)

  permutation_map(first, earlier, it => it.place)
  permutation_map(second, later, it => it.place)
  permutation_all_pairs(first, earlier, (a, b) => not a.place.overlaps(b.place))
  prove are_apart(first)
  permutation_sorted(second.map(it => it.place), first.map(it => it.place), statics.comes_before)
  prove first.size == second.size
  prove every i, stone in first { stone.place == second[i].place }
  permutation_has_same_items(first, earlier)
  permutation_has_same_items(second, later)
}

proof fn have_the_same_supports(
  was: Reading,
  now: Reading,
  ground: Ground,
  earlier: [Stone],
  later: [Stone],
) {
  require have_only_cured(earlier, later) and was.stone.place == now.stone.place
  require statics.has_true_supports(was, ground, earlier)
    and statics.has_true_supports(now, ground, later)
  claim was.supports == now.supports

  prove every span: Span { was.supports.has(span) == now.supports.has(span) }

  same_members_sorted(was.supports, now.supports, (a, b) => a < b)
}

// If the stones above one hand down the same shares in both surveys, then so does that one.
proof fn bear_the_same_loads(was: [Reading], now: [Reading], at_top: [Load], count: Int) {
  require 0 <= count <= was.size and was.size == now.size
  require every i, reading in was {
    reading.stone.place == now[i].stone.place and reading.supports == now[i].supports
  }

  require statics.bear_what_reaches_them(was, at_top)
    and statics.bear_what_reaches_them(now, at_top)
  require every reading in was { statics.presses_on_its_supports(reading) }
  require every reading in now { statics.presses_on_its_supports(reading) }
  require every reading in was { not reading.supports.is_empty() }
  claim every i in 0..count {
    was[i].load == now[i].load and was[i].shares == now[i].shares
  }

  if count == 0 { return }
  last = count - 1
  bear_the_same_loads(was, now, at_top, last)
  place = was[last].stone.place
  prove every span in place.left..place.left + place.width {
    falling_from(was[..last], at_top, span) == falling_from(now[..last], at_top, span)
  } by {
    drop_the_same(was[..last], now[..last], at_top, span)
  }

  prove statics.reaching(place, was[..last], at_top) == statics.reaching(place, now[..last], at_top)
  prove was[last].load == now[last].load
  hand_down_the_same(was[last], now[last])
}

proof fn drop_the_same(was: [Reading], now: [Reading], at_top: [Load], span: Int) {
  require was.size == now.size
  require every i, reading in was {
    reading.stone.place == now[i].stone.place and reading.shares == now[i].shares
  }

  claim falling_from(was, at_top, span) == falling_from(now, at_top, span)

  if was.size > 0 {
    drop_the_same(was[..was.size - 1], now[..now.size - 1], at_top, span)
  }
}

proof fn hand_down_the_same(was: Reading, now: Reading) {
  require was.stone.place == now.stone.place and was.load == now.load
  require was.supports == now.supports and not was.supports.is_empty()
  require statics.presses_on_its_supports(was) and statics.presses_on_its_supports(now)
  claim was.shares == now.shares

  prove every at, share in was.shares { share == now.shares[at] }
}
