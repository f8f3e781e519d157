// The sky, the town and the ground, which every picture of a tower is drawn on.
import ../../share/plan { Plan }
import ../../share/stones { Ground, site_width }
import ./geometry { span_size, top_of, x_of }

const margin = 40
const room_for_belfry = 185
const depth = 56
const ruler_size = 26

// The scenery runs this far past each side, to fill a frame that's wider than the picture.
const overrun = 600

// Given `courses`, it has room for that many, and numbers them and the spans.
pub view Landscape(plan: Plan, courses: Int? = none, children: view(), ...svg) {
  live top = min(top_of(max(plan.height, 7)) - room_for_belfry, top_of((courses else 0) + 1))
  live bottom = if courses is none { depth } else { depth + ruler_size }

  <svg
    class="landscape"
    viewBox="{-margin} {@top} {x_of(site_width) + 2 * margin} {@bottom - @top}"
    ...
  >
    <g transform="translate(0 {@top})"><Sky/></g>
    <path class="far-hills" d="M-600 0V-90Q-300-170-40-110T330-120T760-130T1320-90V0Z"/>
    <path class="near-hills" d="M-600 0V-50Q-200-20 60-62T480-48T900-60T1320-40V0Z"/>
    for x in [-150, -96, -22, 26, 84, 596, 648, 706, 800] { <House x={x}/> }
    <Soil ground={plan.ground}/>
    if courses is some(count) { <Rulers courses={count}/> }
    children()
  </svg>
}

view Sky() {
  <circle class="sun" cx="650" cy="66" r="28"/>
  <path class="cloud" d="M30 96a18 18 0 0 1 20-24a26 26 0 0 1 50-4a17 17 0 0 1 22 28Z"/>
  <path class="cloud" d="M560 112a13 13 0 0 1 14-18a20 20 0 0 1 38-2a12 12 0 0 1 16 20Z"/>
}

view House(x: Int) {
  <g class="house" transform="translate({x} {-26 - x.floor_mod(5) * 3})">
    <path class="wall" d="M0 0V-22H34V0Z"/>
    <path class="thatch" d="M-4-21L7-38H27L38-21Z"/>
    <path class="window" d="M6-15h6v7h-6ZM22-15h6v7h-6Z"/>
  </g>
}

view Soil(ground: Ground) {
  for span, is_firm in ground key span {
    left = if span == 0 { -overrun } else { x_of(span) }
    width = x_of(span) + span_size - left + (if span == site_width - 1 { overrun } else { 0 })
    if is_firm {
      <rect class="earth" x={left} y="0" width={width} height={depth}/>
      <rect class="turf" x={left} y="0" width={width} height="5"/>
    } else {
      <rect class="near-hills" x={left} y="-1" width={width} height="10"/>
      <rect class="water" x={left} y="8" width={width} height={depth}/>
      <path class="ripple" d="M{x_of(span) + 6} {22 + span % 2 * 16}q6-5 12 0t12 0"/>
    }
  }
}

// Both count from 1. The spans' numbers have a strip of their own, apart from the ground's loads.
view Rulers(courses: Int) {
  <g class="rulers" aria-hidden="true">
    <rect x={-overrun} y={depth} width={x_of(site_width) + 2 * overrun} height={ruler_size}/>
    for span in 0..site_width {
      <text class="span-number" x={x_of(span) + span_size / 2} y={depth + 19}>"{span + 1}"</text>
    }
    for course in 1..=courses {
      <text class="course-number" x={-margin / 2} y={top_of(course) + 20}>"{course}"</text>
    }
  </g>
}
