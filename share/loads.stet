// How one stone shares its load among the spans that hold it up.
import ./stones { Span }

// A weight, and where it presses. `moment` is the weight times its distance from the site's left
// edge. Distances are in half spans, so that the middle of every stone is a whole number.
pub data Load { weight: Int = 0, moment: Int = 0 }

pub fn Load.centered(weight: Int, left: Int, width: Int) -> Load {
  Load { weight, moment: weight * (2 * left + width) }
}

pub fn Load.plus(self, other: Load) -> Load {
  Load { weight: @weight + other.weight, moment: @moment + other.moment }
}

pub fn Load.is_left_of(self, span: Span) -> Bool { @moment < @weight * 2 * span }
pub fn Load.is_right_of(self, span: Span) -> Bool { @moment > @weight * 2 * (span + 1) }

fn middle(span: Span) -> Int { 2 * span + 1 }

// Returns each support's share of a load. The supports go from left to right.
pub fn share_out(load: Load, supports: [Span]) -> List<Load> {
  require load.weight > 0 and not supports.is_empty()
  claim result.size == supports.size
  claim result.sum(share => share.weight) == load.weight
  claim every share in result { share.weight >= 0 }

  // If rounding moved the load's center, a tower could lean a little further with every course.
  claim result.sum(share => share.moment) == load.moment

  weights = share_weight(load, supports)
  var shares = List<Load>()
  for i, weight in weights { shares.push(Load.centered(weight, supports[i], 1)) }

  // The shares all press a little off the middles of their spans, by enough to keep the center.
  missing = load.moment - shares.sum(share => share.moment)
  offsets = apportion(missing, weights)
  for i, offset in offsets {
    invariant shares.sum(share => share.moment) == load.moment - missing + offsets[..i].sum()

    shares[i].moment += offset
  }

  shares
}

// Spreads as much of the weight evenly as the law of the lever allows. The rest goes to the
// outermost support on the side that the load leans to.
fn share_weight(load: Load, supports: [Span]) -> List<Int> {
  require load.weight > 0 and not supports.is_empty()
  claim result.size == supports.size and result.sum() == load.weight
  claim every weight in result { weight >= 0 }

  (count, middles) = (supports.size, supports.sum(middle))
  if count == 1 { return [load.weight] }

  outermost = if load.moment * count > load.weight * middles { count - 1 } else { 0 }
  pivot = middle(supports[outermost])
  by_lever = count * (load.moment - load.weight * pivot) / (middles - count * pivot)

  // A load that's centered beyond the pivot rests on that support alone.
  spread = by_lever.clamp(0, load.weight)
  var weights = apportion(spread, List.filled(count, 1))
  weights[outermost] += load.weight - spread
  weights
}

// Splits a whole number in proportion to `parts`. It rounds the running total, and not each share,
// so that nothing is lost.
fn apportion(total: Int, parts: [Int]) -> List<Int> {
  require parts.sum() > 0 and parts.all(part => part >= 0)
  claim result.size == parts.size and result.sum() == total
  claim if total >= 0 {
    every share in result { share >= 0 }
  }

  whole = parts.sum()
  var shares = List<Int>(), counted = 0, given = 0
  for i, part in parts {
    invariant counted == parts[..i].sum() and counted >= 0
    invariant shares.sum() == given and given == total * counted / whole

    counted += part
    due = total * counted / whole
    shares.push(due - given)
    given = due
  }

  shares
}
