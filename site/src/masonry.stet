// The parts of a tower's picture.
import ../../share/loads { Load }
import ../../share/plan { Plan }
import ../../share/stones { Place, site_width }
import ../../share/survey { Reading }
import ./geometry { course_size, span_size, top_of, x_of }

pub type Strain = light | heavy | critical

pub table strain_at(percent: Int) -> Strain {
  0..=49  => :light
  50..=79 => :heavy
  else    => :critical
}

expect [49, 50, 79, 80].map(strain_at) == [Strain.light, :heavy, :heavy, :critical]

pub view Block(place: Place) {
  <rect
    class="block shade-{(place.course + place.left) % 3}"
    x={x_of(place.left)}
    y={top_of(place.course)}
    width={x_of(place.width)}
    height={course_size}
    rx="3"
  />
}

// A stone with its number and its strain. Fresh mortar shows where it rests on its supports.
pub view LoadedStone(reading: Reading, ...g) {
  live place = reading.stone.place

  <g
    class="stone strain-{strain_at(reading.percent()).name}"
    class.failing={reading.trouble() is not none}
    ...
  >
    <Block place={@place}/>
    for span in reading.supports if reading.stone.is_fresh {
      <rect
        class="mortar"
        x={x_of(span)}
        y={top_of(@place.course - 1) - 5}
        width={span_size}
        height="5"
      />
    }
    <text x={x_of(@place.left) + x_of(@place.width) / 2} y={top_of(@place.course) + 17}>
      <tspan class="stone-number">"{reading.stone.number}"</tspan>
      if @place.width > 1 { <tspan class="percent">" · {reading.percent()}%"</tspan> }
    </text>
  </g>
}

pub view Outline(place: Place) {
  <rect
    class="outline"
    x={x_of(place.left)}
    y={top_of(place.course)}
    width={x_of(place.width)}
    height={course_size}
    rx="3"
  />
}

// A plumb bob at the center of a stone's load, and a bracket that it has to stay within.
pub view Balance(reading: Reading) {
  live bed = top_of(reading.stone.place.course - 1)
  live center = reading.load.moment * span_size / (2 * reading.load.weight)

  if (reading.supports.first(), reading.supports.last()) is (some(first), some(last)) {
    <path class="bracket" d="M{x_of(first)} {@bed + 7}v-7H{x_of(last + 1)}v7"/>
  }
  <path class="plumb" transform="translate({@center} {@bed})" d="M0-8l6 8l-6 8l-6-8Z"/>
}

pub view GroundLoads(loads: [Load]) {
  for span, load in loads if load.weight > 0 key span {
    <g class="ground-load" transform="translate({x_of(span) + span_size / 2} 0)">
      <path d="M-5 12h10l-5 7Z"/>
      <text y="37">"{load.weight}"</text>
    </g>
  }
}

// Until it's raised, the belfry is a faint outline on a line that marks the height to reach.
pub view Belfry(plan: Plan, is_raised: Bool = false) {
  if not is_raised {
    <path class="goal" d="M0 {top_of(plan.height)}H{x_of(site_width)}"/>
    <text
      class="goal-label"
      x={if plan.bell_left < 4 { 680 } else { 40 }}
      y={top_of(plan.height) - 8}
    >
      "{plan.height} courses"
    </text>
  }
  <g
    class="belfry"
    class.raised={is_raised}
    transform="translate({x_of(plan.bell_left)} {top_of(plan.height)})"
  >
    <path class="timber" d="M0 0V-10H12V-104H132V-10H144V0ZM24-10H120V-70L104-92H40L24-70Z"/>
    <path class="roof" d="M-6-102Q52-122 72-166Q92-122 150-102Z"/>
    <g class="bell">
      <circle cx="72" cy="-27" r="7"/>
      <path d="M68-92h8v8C98-82 88-50 106-36V-30H38V-36C56-50 46-82 68-84Z"/>
    </g>
  </g>
}
