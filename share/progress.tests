import ./bell
import ./models { Near, Site, modeled, site_from }
import ./plan { BellWeight }
import ./samples { arch, meadow, millstream, place_at, places }
import ./stones { Width }

// The stones are numbered from 1, and the first `cured` of them have cured.
fn laid(standing: [Place], cured: Int = 0) -> List<Stone> {
  List.filled_by(standing.size, i => Stone {
    number: i + 1,
    place: standing[i],
    is_fresh: i >= cured,
  })
}

fn titles(plan: Plan, stones: [Stone], chalk: [Place]) -> List<Text> {
  of_all(plan, stones, chalk).map(it => Text(it.progress.state().title))
}

test "on an empty site, just the arch's first course is ready" {
  expect titles(millstream(), [], arch())
    == List<Text>.filled(2, "Ready") + List<Text>.filled(11, "Later")
}

test "a stone waits for just the mortar that it would overload" {
  sixth = place_at("6: 9-12")
  expect progress_of(millstream(), laid(arch()[..8], cured: each(0..4)), arch(), sixth)
      is :waiting(overloaded)
    and overloaded.map(it => (it.stone.place, it.load.weight)) == [(place_at("2: 9-12"), 200)]
  expect progress_of(millstream(), laid(arch()[..8], cured: 4), arch(), sixth) == :ready
}

test "chalk is built, blocked or ready whatever the verdict" {
  expect titles(Plan { ..millstream(), height: 9 }, laid(arch()[..2] + places("2: 5-7")), arch())
    == ["Built", "Built", "Blocked", "Ready", "Ready"] + List<Text>.filled(7, "Later") + ["Blocked"]
}

test "a stone that would stand is for later, if it would leave no order for the rest" {
  (plan, chalk) = (meadow(3, 20), places("1: 8-11, 1: 12, 2: 9-12, 3: 9-13"))
  stones = laid(places("1: 8-11, 2: 9-12"), cured: each(0, 2))
  expect design.verdict_on(plan, [], chalk) == :sound
  expect titles(plan, stones, chalk) == ["Built", "Ready", "Built", "Later"]
  expect progress_of(plan, stones, chalk, chalk[3])
      is :later(:spoils(:no_order(_, :unsound(crushed))))
    and (crushed.stone.place, crushed.load.weight) == (place_at("1: 12"), 46)

  propped = places("1: 8-11, 2: 9-12, 1: 12")
  expect progress_of(plan, laid(propped, cured: 2), chalk, chalk[3]) is :waiting(overloaded)
    and overloaded.map(it => it.stone.number) == [3]
  expect progress_of(plan, laid(propped, cured: 3), chalk, chalk[3]) == :ready
}

test "a press counts the lowest and then leftmost ready stones, up to the builder's stones left" {
  chalk = places("2: 1, 1: 9, 2: 9, 1: 5, 1: 1, 1: 3")
  stones_left = each(0..=5)
  expect counted(of_all(meadow(2, 20), laid(places("1: 1, 1: 3-4")), chalk), stones_left)
    == places("1: 5, 1: 9, 2: 1")[..min(3, stones_left)]
}

// A slow model of a chalked stone's state, which judges designs by the slow model of those.
fn modeled_title(plan: Plan, stones: [Stone], chalk: [Place], place: Place) -> Str {
  (standing, new_stone) = (stones.map(it => it.place), Stone { number: 99, place, is_fresh: true })
  if standing.has(place) { return "Built" }
  if modeled(plan, standing, [place]).0 == "blocked" { return "Blocked" }
  spoils = modeled(plan, standing, chalk).0 == "sound"
    and modeled(plan, standing + [place], chalk).0 != "sound"
  if spoils or moves.objection_to(plan, bell.once_cured(stones) + [new_stone]) is not none {
    return "Later"
  }

  if moves.objection_to(plan, stones + [new_stone]) is none { "Ready" } else { "Waiting" }
}

test "a crew that lays ready stones in any order, and waits if there's none, ends a sound design" (
  drops: [(Near, Width, Bool); 20],
  bell_left: Near,
  bell_weight: BellWeight,
  picks: [u8; 21],
) {
  Site { plan, standing, chalk } = site_from(drops, bell_left, bell_weight)
  is_sound = design.verdict_on(plan, standing, chalk) == :sound
  var stones = laid(standing, cured: standing.size)
  loop {
    chalked = of_all(plan, stones, chalk)
    for it in chalked {
      expect it.progress.state().title == modeled_title(plan, stones, chalk, it.place)
    }

    ready = chalked.filter(it => it.progress is :ready)
    if not ready.is_empty() {
      place = ready[picks[stones.size % 21] % ready.size].place
      stones.push(Stone { number: stones.size + 1, place, is_fresh: true })
      expect moves.objection_to(plan, stones) is none
    } else {
      oldest = stones.find_where(it => it.is_fresh) else break
      stones[oldest].is_fresh = false
    }
  }

  expect not is_sound
    or (chalk.all(it => places_of(stones).has(it)) and bell.can_be_raised(plan, stones))
}
