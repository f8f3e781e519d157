// The controls that size and move the stone in hand, whether it's to be laid or chalked. keys.stet
// has the keyboard's shortcuts for them.
import icons { Icon }
import ../../share/plan { Height, Plan }
import ../../share/stones { max_width, site_width }
import ./geometry { course_size, span_size, top_of, x_of }
import ./hand { Cell, Hand }

pub view WidthPicker(edit hand: Hand) {
  <div class="widths" role="group" aria-label="Width">
    for width in 1..=max_width {
      <button
        class="plain"
        style.flex-grow={width}
        aria-label="{width} wide"
        aria-pressed={@hand.width == width}
        on.click={@hand.width = width}
      >
        "{width}"
      </button>
    }
  </div>
}

// The children are the buttons that act on the stone in hand.
pub view Arrows(plan: Plan, edit hand: Hand, children: view()) {
  <div class="row arrows">
    <button class="icon" aria-label="Move left" on.click={@hand.nudge(plan, right: -1)}>
      <Icon name={icons.arrow_left}/>
    </button>
    <button class="icon" aria-label="Move down" on.click={@hand.nudge(plan, up: -1)}>
      <Icon name={icons.arrow_down}/>
    </button>
    <button class="icon" aria-label="Move up" on.click={@hand.nudge(plan, up: 1)}>
      <Icon name={icons.arrow_up}/>
    </button>
    <button class="icon" aria-label="Move right" on.click={@hand.nudge(plan, right: 1)}>
      <Icon name={icons.arrow_right}/>
    </button>
    children()
  </div>
}

// This is for the pointer. The keyboard reaches the same places by the buttons beside the picture.
pub view Grid(height: Height, edit hand: Hand) {
  <g on.pointerleave={@hand.hovered = none}>
    for course in 1..=height {
      for span in 0..site_width {
        <rect
          class="cell"
          role="presentation"
          x={x_of(span)}
          y={top_of(course)}
          width={span_size}
          height={course_size}
          on.pointerenter={if not event.touch { @hand.hovered = Cell { course, span } }}
          on.click={@hand.choose(Cell { course, span })}
        />
      }
    }
  </g>
}
