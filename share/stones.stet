// The stones, and the grid that they're laid on. Across it's measured in spans, and upward in
// courses. Weights are in hundredweight.

pub const site_width = 20
pub const max_height = 20
pub const max_width = 5

pub const weight_per_span = 10
pub const fresh_limit_per_span = 40
pub const cured_limit_per_span = 120

// Spans count from 0 at the left, and courses from 1 on the ground.
pub type Span = Int where 0 <= it < site_width
pub type Course = Int where 1 <= it <= max_height
pub type Width = Int where 1 <= it <= max_width

pub spec fn go_left_to_right(spans: [Span]) -> Bool {
  every later in 0..spans.size {
    every earlier in 0..later { spans[earlier] < spans[later] }
  }
}

// Says for each span whether it's firm. The rest is water, which holds nothing up.
pub type Ground = List<Bool> where it.size == site_width

// Reads a picture of the ground, in which `#` is firm and `~` is water. Any spans left are firm.
pub fn ground_like(picture: Str) -> Ground {
  List.filled_by(site_width, span => span >= picture.size or picture[span] != '~')
}

pub data Place { course: Course, left: Span, width: Width }
  where left + width <= site_width, "That's beyond the edge of the site."

// The first span to the right of this place.
pub fn Place.right(self) -> Int { @left + @width }

pub fn Place.spans(self) -> List<Span> {
  claim result.size == @width and every i, span in result { span == @left + i }
  claim every span: Span { result.has(span) == (@left <= span < @left + @width) }

  var spans = List<Span>()
  for span in @left..@right() { spans.push(span) }
  prove every span in @left..@right() { spans[span - @left] == span }
  spans
}

pub fn Place.covers(self, course: Int, span: Int) -> Bool {
  @course == course and @left <= span < @right()
}

pub fn Place.overlaps(self, other: Place) -> Bool {
  claim result == (any span in @left..@right() { other.covers(@course, span) })

  @course == other.course and @left < other.right() and other.left < @right()
}

// As the picture numbers it, which is from 1.
pub fn Place.named(self) -> Text {
  if @width == 1 { return "course {@course}, span {@right()}" }
  "course {@course}, spans {@left + 1}–{@right()}"
}

// The positions of the first two items whose places overlap, the earlier one first. A rehearsal
// asks this thousands of times, so it takes stones as they are, and not a copy of their places.
pub fn first_overlap<T>(items: [T], place_of: fn(T) -> Place) -> (Int, Int)? {
  claim (result is none) == every later in 0..items.size {
    every earlier in 0..later {
      not place_of(items[earlier]).overlaps(place_of(items[later]))
    }
  }

  claim if result is some((earlier, later)) { 0 <= earlier < later < items.size }

  for later in 0..items.size {
    place = place_of(items[later])
    for earlier in 0..later {
      if place_of(items[earlier]).overlaps(place) { return (earlier, later) }
    }
  }

  none
}

// A stone as it is at one moment. Stones are numbered from 1, in the order that they were laid.
pub data Stone { key number: Int, place: Place, is_fresh: Bool }

// The number of any stone that's only being tried, whether in hand, in chalk or in a rehearsal.
pub const unlaid = 0

// A stone that's being tried here, as if it had just been laid.
pub fn Stone.tried_at(place: Place) -> Stone { Stone { number: unlaid, place, is_fresh: true } }

pub fn places_of(stones: [Stone]) -> List<Place> { stones.map(stone => stone.place) }

pub spec fn are_apart(stones: [Stone]) -> Bool {
  every later in 0..stones.size {
    every earlier in 0..later { not stones[earlier].place.overlaps(stones[later].place) }
  }
}

pub fn Stone.weight(self) -> Int {
  claim result == 10 * @place.width

  @place.width * weight_per_span
}

// The most that its mortar may bear, which includes the stone's own weight.
pub fn Stone.limit(self) -> Int {
  claim result == if @is_fresh { 40 * @place.width } else { 120 * @place.width }

  @place.width * (if @is_fresh { fresh_limit_per_span } else { cured_limit_per_span })
}
