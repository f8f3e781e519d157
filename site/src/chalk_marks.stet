// A design, as it's drawn on a tower's picture.
import ../../share/design { Verdict }
import ../../share/plan { Plan }
import ../../share/progress { ChalkState, ChalkedStone }
import ../../share/stones { Place }
import ./geometry { course_size, top_of, x_of }
import ./masonry { Outline }

// This takes the place of a Ready stone's sign, if the next press lays it.
pub const star = "★"

pub view KeyToSigns() {
  for state in ChalkState.all.reversed() key state { <span>"{state.sign} {state.title}"</span> }
}

// Chalk may be above the height to reach, and the picture still has to show it.
pub fn courses_to_show(plan: Plan, chalked: [ChalkedStone]) -> Int {
  max(plan.height, chalked.map(it => Int(it.place.course)).max() else 0)
}

// A stone that the next press lays is filled in, and has a star for its sign.
pub view ChalkButton(stone: ChalkedStone, is_counted: Bool = false, on.pick) {
  live place = stone.place
  live state = stone.progress.state()

  <g
    class="chalk is-{@state.name}"
    class.counted={is_counted}
    role="button"
    tabindex="0"
    aria-label="Chalk in {@place.named()}: {@state.title}"
    aria-description={if is_counted { "Your next press lays this." }}
    on.click={on.pick()}
    on.keydown.enter={on.pick()}
    on.keydown.space.prevent={on.pick()}
  >
    <ChalkLine place={@place}/>
    if stone.progress is :built | :blocked { return }
    <text x={x_of(@place.left) + x_of(@place.width) / 2} y={top_of(@place.course) + 18}>
      {if is_counted { star } else { @state.sign }}
      if @place.width > 1 {
        <tspan class="state-word">" {@state.title}"</tspan>
      }
    </text>
  </g>
}

view ChalkLine(place: Place) {
  <rect
    class="chalk-line"
    x={x_of(place.left) + 2}
    y={top_of(place.course) + 2}
    width={x_of(place.width) - 4}
    height={course_size - 4}
    rx="3"
  />
}

// This goes over the standing stones, which would hide it, and lets clicks through to them.
pub view ChalkOverStone(plan: Plan, chalked: [ChalkedStone], verdict: Verdict?) {
  <g class="over-stone" aria-hidden="true">
    if verdict is some(judged) {
      <g class="concerned">
        for place in concerned(plan, judged) key place { <Outline place={place}/> }
      </g>
    }
    for stone in chalked if stone.progress is :built | :blocked {
      state = stone.progress.state()
      <g class="is-{state.name}">
        if stone.progress is :blocked { <ChalkLine place={stone.place}/> }
        <g
          class="seal"
          transform="translate({x_of(stone.place.right()) - 8} {top_of(stone.place.course) + 8})"
        >
          <circle r="7"/>
          <text y="4">{state.sign}</text>
        </g>
      </g>
    }
  </g>
}

// The stones that a verdict is about, or the bare spans of the bell's seat.
fn concerned(plan: Plan, verdict: Verdict) -> List<Place> {
  match verdict {
    :blocked(places) | :no_order(places, _) => places
    :no_seat(bare) => bare.map(left => Place { course: plan.height, left, width: 1 })
    :gives_way(weak) => [weak.stone.place]
    :sound => []
  }
}
