// The stone that a builder is holding, and what would happen if they laid it.
import ../../share/design { Verdict }
import ../../share/moves { Objection }
import ../../share/plan { Plan }
import ../../share/stones { Course, Place, Span, Stone, Width, places_of, site_width }
import ../../share/survey { Survey }

pub data Cell { course: Course, span: Span }

// The stone follows the pointer until a cell is `chosen`. It's put away to inspect one that's laid.
pub data Hand {
  width: Width = 3,
  hovered: Cell? = none,
  chosen: Cell? = none,
  inspected: Int? = none,
}

// The stone is centered on its cell, as far as the edges of the site allow.
pub fn Hand.place(self) -> Place? {
  cell = try (if @chosen is none { @hovered } else { @chosen })
  left = (cell.span - @spans_left_of_grip()).clamp(0, site_width - @width)
  Place { course: cell.course, left, width: @width }
}

pub fn Hand.set_down(self) -> Place? {
  if @chosen is none { none } else { @place() }
}

fn Hand.spans_left_of_grip(self) -> Int { (@width - 1) / 2 }

// The first nudge only sets the stone down where it's shown, or else on the ground under the bell.
pub fn Hand.nudge(edit self, plan: Plan, right: Int = 0, up: Int = 0) {
  (some(_), some(place)) = (@chosen, @place()) else {
    @chosen = @hovered else Cell { course: 1, span: plan.bell_left + 1 }
    return
  }

  @chosen = Cell {
    course: (place.course + up).clamp(1, plan.height),
    span: (place.left + @spans_left_of_grip() + right).clamp(0, site_width - 1),
  }
}

// Takes up a stone's width and place.
pub fn Hand.pick(edit self, place: Place) {
  @width = place.width
  @choose(Cell { course: place.course, span: place.left + @spans_left_of_grip() })
}

pub fn Hand.choose(edit self, cell: Cell) { self = Hand { width: @width, chosen: cell } }
pub fn Hand.inspect(edit self, number: Int) { self = Hand { width: @width, inspected: number } }
pub fn Hand.put_away(edit self) { self = Hand { width: @width } }

// `surveyed` is none if the stone doesn't fit, since there are then no loads to show.
// `spoiled` is what a sound design would become, if the stone would stand but spoil it.
pub data Preview { place: Place, objection: Objection?, surveyed: Survey?, spoiled: Verdict? }

pub fn Hand.preview(self, plan: Plan, stones: [Stone], chalk: [Place]) -> Preview? {
  place = try @place()
  with_it = stones + [Stone.tried_at(place)]
  objection = moves.objection_to(plan, with_it)
  fits = objection is none | some(:unsound(_))
  Preview {
    place,
    objection,
    surveyed: if fits { Survey(plan.ground, with_it) } else { none },
    spoiled: if objection is none {
      design.spoiled_by(plan, places_of(stones), chalk, place)
    } else {
      none
    },
  }
}
