// How one stone shares its load among the spans that hold it up. The helpers of `share_out` are
// only public for the proofs in mirroring.stet.
import ./stones { Span }

// A weight, and where it presses. `moment` is the weight times its distance from the site's left
// edge. Distances are in half spans, so that the middle of every stone is a whole number.
pub data Load { weight: Int = 0, moment: Int = 0 }

pub fn Load.centered(weight: Int, left: Int, width: Int) -> Load {
  Load { weight, moment: weight * (2 * left + width) }
}

pub fn Load.plus(self, other: Load) -> Load {
  Load { weight: @weight + other.weight, moment: @moment + other.moment }
}

pub fn Load.is_left_of(self, span: Span) -> Bool { @moment < @weight * 2 * span }
pub fn Load.is_right_of(self, span: Span) -> Bool { @moment > @weight * 2 * (span + 1) }

pub fn middle(span: Span) -> Int { 2 * span + 1 }

// Returns each support's share of a load. The supports go from left to right.
pub fn share_out(load: Load, supports: [Span]) -> List<Load> {
  require load.weight > 0 and not supports.is_empty()
  claim result.size == supports.size
  claim result.sum(share => share.weight) == load.weight
  claim every share in result { share.weight >= 0 }

  // If rounding moved the load's center, a tower could lean a little further with every course.
  claim result.sum(share => share.moment) == load.moment

  outermost = leaned_on(load, supports)
  weights = share_weight(load, supports)
  var shares = List.filled_by(supports.size, i => Load.centered(weights[i], supports[i], 1))

  // One share presses a little off the middle of its span, by enough to keep the center.
  missing = load.moment - shares.sum(share => share.moment)
  shares[outermost].moment += missing
  shares
}

// Negative if the load leans to the left, and positive if to the right. That's measured from the
// supports' average, or if it's just there, from halfway between the outermost two.
pub fn lean(load: Load, supports: [Span]) -> Int {
  require not supports.is_empty()

  from_average = load.moment * supports.size - load.weight * supports.sum(middle)
  if from_average != 0 { return from_average }
  load.moment - load.weight * (supports[0] + supports[supports.size - 1] + 1)
}

// The position of the outermost support on the side that the load leans to. If it leans neither
// way, that's the rightmost, which is the only place where left and right are treated differently.
pub fn leaned_on(load: Load, supports: [Span]) -> Int {
  require not supports.is_empty()

  if lean(load, supports) < 0 { 0 } else { supports.size - 1 }
}

// Gives the supports as large an even share as the law of the lever allows, to the nearest whole
// number, and the rest to the one that the load leans on. The others all get just the same, so
// that rounding doesn't tip a stone that lies under two of them.
pub fn share_weight(load: Load, supports: [Span]) -> List<Int> {
  require load.weight > 0 and not supports.is_empty()
  claim result.size == supports.size and result.sum() == load.weight
  claim every weight in result { weight >= 0 }

  count = supports.size
  if count == 1 { return [load.weight] }

  outermost = leaned_on(load, supports)
  pivot = middle(supports[outermost])
  (leverage, reach) = (load.moment - load.weight * pivot, supports.sum(middle) - count * pivot)

  // A load that's centered beyond the pivot rests on that support alone.
  even_share = max(0, (2 * leverage + reach) / (2 * reach))
  rest = load.weight - count * even_share

  // If the load hardly leans, rounding up can leave less than an even share for the outermost.
  if rest < 0 or lean(load, supports) == 0 { return split_evenly(load.weight, count, outermost) }

  var weights = List.filled(count, even_share)
  weights[outermost] += rest
  weights
}

// What doesn't divide is handed out in pairs, from both ends inward. An odd hundredweight goes to
// the middle support, or if there's none, to the one at `outermost`.
pub fn split_evenly(total: Int, count: Size, outermost: Int) -> List<Int> {
  require total >= 0 and 0 <= outermost < count
  claim result.size == count and result.sum() == total
  claim every weight in result { weight >= 0 }

  (even_share, pairs) = (total / count, total % count / 2)
  var weights =
    List.filled_by(count, i => even_share + (if min(i, count - 1 - i) < pairs { 1 } else { 0 }))
  prove every n in 0..=count {
    weights[..n].sum() == n * even_share + min(n, pairs) + max(0, n + pairs - count)
  }

  weights[if count % 2 == 1 { count / 2 } else { outermost }] += total % count % 2
  weights
}
