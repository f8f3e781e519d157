// Proves that rounding favors neither left nor right.
import ./loads { Load }
import ./stones { Span, go_left_to_right, max_width, site_width }

// The same weight, as far from the site's right edge as `load` is from its left.
pub spec fn is_image(load: Load, image: Load) -> Bool {
  image.weight == load.weight and image.moment == 2 * site_width * load.weight - load.moment
}

pub spec fn are_mirrored_loads(row: [Load], images: [Load]) -> Bool {
  row.size == images.size and every i, load in row { is_image(load, images[row.size - 1 - i]) }
}

pub spec fn are_mirrored_spans(spans: [Span], images: [Span]) -> Bool {
  spans.size == images.size
    and every i, span in spans { images[spans.size - 1 - i] == site_width - 1 - span }
}

// The one exception is an odd load on supports that pair off on either side of its center. No
// whole numbers could give both sides the same.
pub spec fn has_to_pick_a_side(load: Load, supports: [Span]) -> Bool {
  load.weight % 2 == 1 and supports.size % 2 == 0 and every i, span in supports {
    load.moment == load.weight * (span + supports[supports.size - 1 - i] + 1)
  }
}

pub proof fn shares_are_mirrored(load: Load, supports: [Span], image: Load, images: [Span]) {
  require load.weight > 0 and not supports.is_empty() and go_left_to_right(supports)
  require supports[supports.size - 1] - supports[0] < max_width
  require is_image(load, image) and are_mirrored_spans(supports, images)
  require not has_to_pick_a_side(load, supports)
  claim are_mirrored_loads(loads.share_out(load, supports), loads.share_out(image, images))
}
