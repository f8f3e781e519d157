// Proves that rounding favors neither left nor right, when one load is shared among its supports.
import ./loads { Load, lean, leaned_on, middle, share_out, share_weight, split_evenly }
import ./stones { Span, cured_limit_per_span, go_left_to_right, max_width, site_width }

// The same weight, as far from the site's right edge as `load` is from its left.
pub spec fn is_image(load: Load, image: Load) -> Bool {
  image.weight == load.weight and image.moment == 2 * site_width * load.weight - load.moment
}

pub spec fn are_mirrored_loads(row: [Load], images: [Load]) -> Bool {
  row.size == images.size and every i, load in row { is_image(load, images[row.size - 1 - i]) }
}

pub spec fn are_mirrored_spans(spans: [Span], images: [Span]) -> Bool {
  spans.size == images.size
    and every i, span in spans { images[spans.size - 1 - i] == site_width - 1 - span }
}

// Whether each support has a partner that's just as far from the load's center, on the other side.
spec fn is_centered_on_pairs(load: Load, supports: [Span]) -> Bool {
  every i, span in supports {
    load.moment == load.weight * (span + supports[supports.size - 1 - i] + 1)
  }
}

// This is the one exception, since no whole numbers could then give both sides the same.
pub spec fn has_to_pick_a_side(load: Load, supports: [Span]) -> Bool {
  load.weight % 2 == 1 and supports.size % 2 == 0 and is_centered_on_pairs(load, supports)
}

// Whether one stone could bear `load` on these supports, and the other two are their images.
pub spec fn is_mirrored_burden(load: Load, supports: [Span], image: Load, images: [Span]) -> Bool {
  0 < load.weight <= max_width * cured_limit_per_span
    and 0 <= load.moment <= 2 * site_width * load.weight
    and not supports.is_empty()
    and go_left_to_right(supports)
    and supports[supports.size - 1] - supports[0] < max_width
    and is_image(load, image)
    and are_mirrored_spans(supports, images)
}

pub proof fn shares_are_mirrored(load: Load, supports: [Span], image: Load, images: [Span]) {
  require is_mirrored_burden(load, supports, image, images)
  require not has_to_pick_a_side(load, supports)
  require share_out(load, supports) returns _, share_out(image, images) returns _
  claim are_mirrored_loads(share_out(load, supports), share_out(image, images))

  leans_the_other_way(load, supports, image, images)
  weights_are_mirrored(load, supports, image, images)
  one_presses_off_its_middle(load, supports)
  one_presses_off_its_middle(image, images)
  (shares, twins) = (share_out(load, supports), share_out(image, images))
  if lean(load, supports) == 0 {
    all_press_at_their_middles(load, supports, shares)
    all_press_at_their_middles(image, images, twins)
    prove every i, share in shares { is_image(share, twins[shares.size - 1 - i]) }
  } else {
    outermost = leaned_on(load, supports)
    prove every i, share in shares {
      i == outermost or is_image(share, twins[shares.size - 1 - i])
    }

    the_last_is_mirrored_too(shares, twins, outermost)
  }
}

proof fn leans_the_other_way(load: Load, supports: [Span], image: Load, images: [Span]) {
  require is_mirrored_burden(load, supports, image, images)

  spec count = supports.size
  claim count <= max_width
  claim lean(load, supports) returns _ by { cases count }
  claim lean(image, images) returns _ by { cases count }
  claim images.sum(middle) == 2 * site_width * count - supports.sum(middle) by { cases count }
  claim lean(image, images) == -lean(load, supports) by { cases count }
  claim if lean(load, supports) == 0 { is_centered_on_pairs(load, supports) } by {
    center = supports[0] + supports[count - 1] + 1
    prove load.weight * (count * center) == load.weight * supports.sum(middle)
    prove count * center == supports.sum(middle)
    prove every i, span in supports { span + supports[count - 1 - i] + 1 == center } by {
      cases count
    }
  }
}

proof fn weights_are_mirrored(load: Load, supports: [Span], image: Load, images: [Span]) {
  require is_mirrored_burden(load, supports, image, images)
  require not has_to_pick_a_side(load, supports)
  require share_weight(load, supports) returns _, share_weight(image, images) returns _

  spec count = supports.size
  spec weights = share_weight(load, supports)
  claim every i in 0..count { weights[i] == share_weight(image, images)[count - 1 - i] }
  claim if lean(load, supports) == 0 {
    every i in 0..count { weights[i] == weights[count - 1 - i] }
  }

  if count == 1 { return }
  leans_the_other_way(load, supports, image, images)
  (near, far) = (leaned_on(load, supports), leaned_on(image, images))
  others = share_weight(image, images)
  if lean(load, supports) == 0 {
    prove count % 2 == 1 or load.weight % count % 2 == 0 by { cases count }
    prove weights == split_evenly(load.weight, count, near) and others == weights
    prove every i in 0..count { weights[i] == weights[count - 1 - i] } by { cases count }
    return
  }

  // The leverage and the reach both change sign, so the even share is the same.
  leverage = load.moment - load.weight * middle(supports[near])
  reach = supports.sum(middle) - count * middle(supports[near])
  prove far == count - 1 - near and middle(images[far]) == 2 * site_width - middle(supports[near])
  prove image.moment - image.weight * middle(images[far]) == -leverage
  prove images.sum(middle) - count * middle(images[far]) == -reach
  prove (2 * -leverage - reach) / (2 * -reach) == (2 * leverage + reach) / (2 * reach)
  even_share = max(0, (2 * leverage + reach) / (2 * reach))
  rest = load.weight - count * even_share
  if rest < 0 {
    prove weights == split_evenly(load.weight, count, near)
    prove others == split_evenly(load.weight, count, far)
  } else {
    prove every i, weight in weights {
      weight == even_share + (if i == near { rest } else { 0 })
    }

    prove every i, weight in others {
      weight == even_share + (if i == far { rest } else { 0 })
    }
  }
}

proof fn one_presses_off_its_middle(load: Load, supports: [Span]) {
  require load.weight > 0 and not supports.is_empty()
  require share_out(load, supports) returns _, lean(load, supports) returns _
  claim every i, share in share_out(load, supports) {
    share.weight == share_weight(load, supports)[i]
      and (i == leaned_on(load, supports) or share.moment == share.weight * middle(supports[i]))
  }
}

proof fn all_press_at_their_middles(load: Load, supports: [Span], shares: [Load]) {
  require 1 <= supports.size <= max_width and shares.size == supports.size
  require load.weight > 0 and is_centered_on_pairs(load, supports)
  require shares.sum(it => it.weight) == load.weight and shares.sum(it => it.moment) == load.moment
  require every i, share in shares {
    share.weight == shares[shares.size - 1 - i].weight
      and (i == shares.size - 1 or share.moment == share.weight * middle(supports[i]))
  }

  claim every i, share in shares { share.moment == share.weight * middle(supports[i]) }

  count = supports.size
  center = supports[0] + supports[count - 1] + 1
  prove every i, span in supports { span + supports[count - 1 - i] + 1 == center }
  at_middles = range_list(0, count).map(i => shares[i].weight * middle(supports[i]))
  at_center = shares.map(it => it.weight * center)
  prove every i in 0..count {
    at_middles[i] + at_middles[count - 1 - i] == 2 * at_center[i]
  }

  prove at_middles.sum() == at_center.sum() by { cases count }
  sum_scaled(shares, center, it => it.weight, it => it.weight * center)
  prove at_center.sum() == load.moment
  prove shares[count - 1].moment == at_middles[count - 1] by { cases count }
}

proof fn the_last_is_mirrored_too(row: [Load], images: [Load], last: Int) {
  require 0 <= last < row.size <= max_width and images.size == row.size
  require every i, load in row { i == last or is_image(load, images[row.size - 1 - i]) }
  require row[last].weight == images[row.size - 1 - last].weight
  require row.sum(it => it.moment) + images.sum(it => it.moment)
    == 2 * site_width * row.sum(it => it.weight)
  claim are_mirrored_loads(row, images) by { cases row.size }
}
