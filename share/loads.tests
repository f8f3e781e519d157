fn weights_of(load: Load, supports: [Span]) -> List<Int> {
  share_out(load, supports).map(share => share.weight)
}

test "a centered load is spread evenly, in whole numbers" {
  expect weights_of(Load.centered(30, 4, 3), [4, 5, 6]) == [10, 10, 10]
  expect weights_of(Load.centered(50, 0, 4), [0, 1, 2, 3]) == [13, 12, 12, 13]
  expect weights_of(Load.centered(40, 4, 3), [4, 5, 6]) == [13, 14, 13]
  expect weights_of(Load.centered(53, 0, 5), [0, 1, 2, 3, 4]) == [11, 10, 11, 10, 11]
  expect weights_of(Load.centered(30, 4, 3), [5]) == [30]
}

test "of an odd load that's centered on paired supports, the rightmost takes the odd one" {
  expect weights_of(Load.centered(35, 0, 3), [0, 2]) == [17, 18]
  expect weights_of(Load.centered(81, 0, 4), [0, 1, 2, 3]) == [20, 20, 20, 21]
  expect weights_of(Load.centered(83, 0, 4), [0, 1, 2, 3]) == [21, 20, 20, 22]
}

test "the even share is rounded to the nearest, unless that would leave the outermost less" {
  // The even shares are 8.33, 7.5 and 10.75.
  expect weights_of(Load.centered(50, 0, 5), [1, 2, 3, 4]) == [26, 8, 8, 8]
  expect weights_of(Load.centered(20, 1, 2), [0, 4]) == [12, 8]
  expect weights_of(Load { weight: 54, moment: 269 }, [0, 1, 2, 3, 4]) == [11, 11, 10, 11, 11]
}

test "of two piers, the nearer takes more, as on a lever" {
  expect weights_of(Load.centered(100, 1, 1), [0, 4]) == [75, 25]
  expect weights_of(Load.centered(100, 3, 1), [0, 4]) == [25, 75]
}

test "of three or more, the outermost on the load's side takes the most, and the rest the same" {
  expect weights_of(Load.centered(100, 1, 1), [0, 1, 2, 3, 4]) == [60, 10, 10, 10, 10]
  expect weights_of(Load.centered(100, 1, 2), [0, 2, 4]) == [50, 25, 25]
  expect weights_of(Load.centered(100, 2, 2), [0, 2, 4]) == [25, 25, 50]
}

test "a load at the very edge rests on the last support alone" {
  expect weights_of(Load.centered(40, 0, 4), [0, 1]) == [0, 40]
  expect weights_of(Load.centered(40, 0, 4), [2, 3]) == [40, 0]
}

type Extra = Int where 0 <= it <= 600

// A load and its supports, which are the spans whose bits are set in `pattern`.
fn balanced(pattern: Int, extra: Extra, offset: u16) -> (Load, List<Span>) {
  var supports = List<Span>()
  for span in 0..5 {
    if (pattern >> span) % 2 == 1 { supports.push(span) }
  }

  // A stone is at least as wide as its supports, and its load is centered somewhere over them.
  width = supports[supports.size - 1] + 1 - supports[0]
  weight = 10 * width + extra
  moment = weight * 2 * supports[0] + Int(offset) % (weight * 2 * width + 1)
  (Load { weight, moment }, supports)
}

test "each share of a balanced load presses within its own span" (extra: Extra, offset: u16) {
  (load, supports) = balanced(each(1..32), extra, offset)
  for i, share in share_out(load, supports) {
    expect not share.is_left_of(supports[i]) and not share.is_right_of(supports[i])
  }
}

test "however it's rounded, the outermost on a load's side takes the most" (
  extra: Extra,
  offset: u16,
) {
  (load, supports) = balanced(each(1..32), extra, offset)
  weights = weights_of(load, supports)
  to_the_right = supports.sum(span => load.moment - load.weight * (2 * span + 1))
  if to_the_right < 0 { expect weights.first() == weights.max() }
  if to_the_right > 0 { expect weights.last() == weights.max() }
}

// The tests above leave out a bell, which can weigh less than a stone of its width.
test "each share of any bell presses within its own span" {
  for weight in 10..=400 {
    for span, share in share_out(Load.centered(weight, 0, 4), [0, 1, 2, 3]) {
      expect not share.is_left_of(span) and not share.is_right_of(span)
    }
  }
}
