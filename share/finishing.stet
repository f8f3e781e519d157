// Proves that a crew can't go wrong by laying the Ready stones of a Sound design. Each such stone
// stands and keeps it Sound, there's always one once the mortar has cured, and when none is left to
// build, the tower can take its bell.
import ./bell
import ./curing
import ./design { completed, cured, unbuilt, verdict_on }
import ./moves { objection_to }
import ./plan { Plan }
import ./progress { progress_of }
import ./statics
import ./stones { Place, Stone, are_apart, places_of }
import ./survey { Survey }

pub proof fn a_ready_stone_stands(plan: Plan, stones: [Stone], chalk: [Place], new_stone: Stone) {
  require progress_of(plan, stones, chalk, new_stone.place) returns _
  require objection_to(plan, stones + [new_stone]) returns _
  require progress_of(plan, stones, chalk, new_stone.place) is :ready
  claim objection_to(plan, stones + [new_stone]) is none

  unnumbered = Stone.tried_at(new_stone.place)
  (tried, laid, rehearsed) =
    (stones + [unnumbered], stones + [new_stone], cured(places_of(stones)) + [unnumbered])
  prove objection_to(plan, rehearsed) returns _ and objection_to(plan, rehearsed) is none
  prove Survey(plan.ground, tried) returns _ and statics.is_sound(Survey(plan.ground, tried))
  prove tried.size == rehearsed.size
    and every i, stone in tried { stone.place == rehearsed[i].place }
  prove curing.have_only_cured(tried, laid)
  passes_if_sound(plan, rehearsed, tried, laid)
}

// The rehearsal has shown that these places fit, and the survey that today's mortar holds.
proof fn passes_if_sound(plan: Plan, rehearsed: [Stone], tried: [Stone], laid: [Stone]) {
  require objection_to(plan, rehearsed) returns _, objection_to(plan, laid) returns _
  require Survey(plan.ground, tried) returns _
  require objection_to(plan, rehearsed) is none and statics.is_sound(Survey(plan.ground, tried))
  require tried.size == rehearsed.size
    and every i, stone in tried { stone.place == rehearsed[i].place }
  require curing.have_only_cured(tried, laid)
  claim objection_to(plan, laid) is none

  prove every stone in laid { stone.place.course <= plan.height }
  prove are_apart(tried) and are_apart(laid)
  prove Survey(plan.ground, laid) returns _

  curing.stays_sound(
    Survey(plan.ground, tried),
    Survey(plan.ground, laid),
    plan.ground,
    tried,
    laid,
    survey.spread(none),
  )
}

pub proof fn a_ready_stone_keeps_it_sound(
  plan: Plan,
  stones: [Stone],
  chalk: [Place],
  place: Place,
) {
  require progress_of(plan, stones, chalk, place) returns _
  require verdict_on(plan, places_of(stones), chalk) returns _
  require progress_of(plan, stones, chalk, place) is :ready
  require verdict_on(plan, places_of(stones), chalk) == :sound
  claim verdict_on(plan, places_of(stones) + [place], chalk) == :sound

  prove design.spoiled_by(plan, places_of(stones), chalk, place) returns _
  prove design.spoiled_by(plan, places_of(stones), chalk, place) is none
}

pub proof fn a_stone_is_ready_once_the_mortar_cures(plan: Plan, stones: [Stone], chalk: [Place]) {
  require verdict_on(plan, places_of(stones), chalk) returns _
  require every place in chalk { progress_of(plan, stones, chalk, place) returns _ }
  require are_apart(stones) and design.are_apart(chalk)
  require verdict_on(plan, places_of(stones), chalk) == :sound
  require every stone in stones { not stone.is_fresh }
  require any place in chalk { not places_of(stones).has(place) }
  claim any place in chalk { progress_of(plan, stones, chalk, place) is :ready }

  standing = places_of(stones)
  to_lay = unbuilt(standing, chalk)
  prove not to_lay.is_empty() and design.can_be_rehearsed(plan, standing, to_lay)
  at = design.next_to_lay(plan, standing, to_lay) else return
  place = to_lay[at]
  prove chalk.has(place) and not standing.has(place)
  prove progress_of(plan, stones, chalk, place) returns _
  prove not design.is_blocked(plan, standing, place)
  prove design.spoiled_by(plan, standing, chalk, place) returns _
  the_first_stone_keeps_it_sound(plan, standing, chalk, at)

  new_stone = Stone.tried_at(place)
  (rehearsed, tried) = (cured(standing) + [new_stone], stones + [new_stone])
  curing.stays_sound(
    Survey(plan.ground, rehearsed),
    Survey(plan.ground, tried),
    plan.ground,
    rehearsed,
    tried,
    survey.spread(none),
  )
  prove design.spoiled_by(plan, standing, chalk, place) is none
  prove statics.is_sound(Survey(plan.ground, tried))
  prove progress_of(plan, stones, chalk, place) is :ready
}

pub proof fn a_built_design_takes_its_bell(plan: Plan, stones: [Stone], chalk: [Place]) {
  require verdict_on(plan, places_of(stones), chalk) returns _
  require bell.can_be_raised(plan, bell.once_cured(stones)) returns _
  require are_apart(stones) and every stone in stones { stone.place.course <= plan.height }
  require verdict_on(plan, places_of(stones), chalk) == :sound
  require every place in chalk { places_of(stones).has(place) }
  claim bell.can_be_raised(plan, bell.once_cured(stones))

  (judged, real) = (completed(places_of(stones), chalk), bell.once_cured(stones))
  prove unbuilt(places_of(stones), chalk).is_empty()
  prove curing.have_only_cured(judged, real) and are_apart(judged)
  prove bell.bare_spans(plan, real, plan.height) == 0
  prove bell.top_course(real) == plan.height
  curing.stays_sound(
    bell.survey_with_bell(plan, judged),
    bell.survey_with_bell(plan, real),
    plan.ground,
    judged,
    real,
    survey.spread(bell.hung(plan)),
  )
}

// The stone that the rehearsal lays first leaves the rest of that same rehearsal.
proof fn the_first_stone_keeps_it_sound(plan: Plan, standing: [Place], chalk: [Place], at: Int) {
  require design.are_apart(standing) and design.are_apart(chalk)
  require verdict_on(plan, standing, chalk) returns _
  require verdict_on(plan, standing, chalk) == :sound
  require design.next_to_lay(plan, standing, unbuilt(standing, chalk)) == at
  require verdict_on(plan, standing + [unbuilt(standing, chalk)[at]], chalk) returns _
  claim verdict_on(plan, standing + [unbuilt(standing, chalk)[at]], chalk) == :sound

  to_lay = unbuilt(standing, chalk)
  after = standing + [to_lay[at]]
  unbuilt_stones_are_apart(standing, chalk)
  only_that_one_is_built(standing, chalk, at)
  prove design.can_be_rehearsed(plan, after, unbuilt(after, chalk))

  (was, now) = (completed(standing, chalk), completed(after, chalk))
  prove is_permutation(standing + to_lay, after + to_lay.without(at))
  prove is_permutation(was, now)
  prove design.are_apart(standing + to_lay)
  prove are_apart(was)
  permutation_has_same_items(was, now)
  prove bell.bare_spans(plan, now, plan.height) == 0
  prove every place in unbuilt(after, chalk) { not design.is_blocked(plan, after, place) }
  prove bell.survey_with_bell(plan, was) returns _
  prove bell.survey_with_bell(plan, now) returns _
  curing.the_bell_is_borne_in_any_order(plan, was, now)
}

proof fn unbuilt_stones_are_apart(standing: [Place], chalk: [Place]) {
  require design.are_apart(chalk)
  claim design.are_apart(unbuilt(standing, chalk))

  permutation_all_pairs(design.in_order(chalk), chalk, (a, b) => not a.overlaps(b))
  prove design.are_apart(design.in_order(chalk))
}

proof fn only_that_one_is_built(standing: [Place], chalk: [Place], at: Int) {
  require design.are_apart(unbuilt(standing, chalk)) and 0 <= at < unbuilt(standing, chalk).size
  require standing.size < Size.max_items()
  claim unbuilt(standing + [unbuilt(standing, chalk)[at]], chalk)
    == unbuilt(standing, chalk).without(at)

  to_lay = unbuilt(standing, chalk)
  filters_add_up(design.in_order(chalk), standing, to_lay[at])
  prove unbuilt(standing + [to_lay[at]], chalk) == to_lay.filter(it => it != to_lay[at])
  prove to_lay.filter(it => it != to_lay[at]) == to_lay.without(at)
}

proof fn filters_add_up(places: [Place], standing: [Place], laid: Place) {
  claim places.filter(it => not (standing + [laid]).has(it))
    == places.filter(it => not standing.has(it)).filter(it => it != laid)

  if places.size > 0 { filters_add_up(places[..places.size - 1], standing, laid) }
}
