import ./models { Near, Site, modeled, site_from }
import ./plan { BellWeight }
import ./samples { arch, arch_without, meadow, millstream, place_at, places }
import ./stones { Width }

test "the arch is sound, however much of it is built and however it's listed" {
  built = arch()[..each(0..=13)]
  expect verdict_on(millstream(), built, arch()) == :sound
  expect verdict_on(millstream(), built.reversed(), arch().reversed()) == :sound
}

test "an empty design has no verdict, even on a tower that's ready for its bell" {
  expect verdict_on(millstream(), [], []) is none and verdict_on(millstream(), arch(), []) is none
}

test "chalk is blocked above the height, or by a stone that isn't in exactly its place" {
  expect verdict_on(Plan { ..millstream(), height: 9 }, [], arch()) == :blocked(places("10: 9-12"))
  expect verdict_on(millstream(), places("1: 5-9, 1: 12-16, 2: 5-7, 2: 13-15"), arch())
    == :blocked(places("2: 5-8, 2: 13-16"))
  expect verdict_on(millstream(), places("1: 1-4"), arch()) == :sound
}

test "the bell's seat has to be at the full height, in chalk or in stone" {
  expect verdict_on(millstream(), [], arch_without("10: 9-12")) == :no_seat([8, 9, 10, 11])
  expect verdict_on(meadow(2, 20), places("1: 9-12"), places("2: 10-11")) == :no_seat([8, 11])
  expect verdict_on(meadow(2, 20), places("1: 9-12, 2: 9, 2: 12"), places("2: 10-11")) == :sound
}

test "a design gives way if a stone would tip, be crushed by the bell or rest on nothing" {
  expect verdict_on(millstream(), [], arch_without("2: 5-8, 2: 13-16")) is some(:gives_way(tipped))
    and tipped.stone.place == place_at("1: 5-9")
    and tipped.trouble() == :tips_right
  expect verdict_on(Plan { ..millstream(), bell_weight: 121 }, [], arch())
      is some(:gives_way(crushed))
    and (crushed.stone.place, crushed.load.weight) == (place_at("2: 9-12"), 481)
  expect verdict_on(millstream(), [], arch() + places("3: 1")) is some(:gives_way(loose))
    and loose.trouble() == :unsupported
}

test "no order is found for a design that only balances under its bell" {
  expect verdict_on(meadow(2, 120), [], places("1: 7-11, 2: 6-9, 2: 10-14"))
      is some(:no_order(left_over, :unsound(tipped)))
    and left_over == places("2: 10-14")
    and tipped.trouble() == :tips_right
}

test "the rehearsal passes over a stone that has to wait for its counterweight" {
  expect objection_once_cured(meadow(3, 20), places("1: 9-11, 2: 7-11"), place_at("3: 6-8"))
    is some(:unsound(_))
  expect verdict_on(meadow(3, 20), [], places("1: 9-11, 2: 7-11, 3: 6-8, 3: 9-12")) == :sound
}

test "a verdict agrees with the slow model" (
  drops: [(Near, Width, Bool); 20],
  bell_left: Near,
  bell_weight: BellWeight,
) {
  Site { plan, standing, chalk } = site_from(drops, bell_left, bell_weight)
  found: (Str, List<Place>) = match verdict_on(plan, standing, chalk) else panic("it has chalk") {
    :blocked(blocked) => ("blocked", blocked)
    :no_seat(_) => ("no seat", [])
    :gives_way(_) => ("gives way", [])
    :no_order(left_over, _) => ("no order", left_over)
    :sound => ("sound", [])
  }

  expect found == modeled(plan, standing, chalk)
}
