// Towers that are only for show. Their loads are worked out by the game's own rules.
import ../../share/bell
import ../../share/plan { Plan }
import ../../share/stones { Place, Stone, ground_like, site_width }
import ../../share/survey { Survey }
import ./landscape { Landscape }
import ./masonry { Balance, Belfry, Block, GroundLoads, LoadedStone }

// Each stone is given by its course, its left span and its width.
fn stones_at(places: [(Int, Int, Int)], is_fresh: Bool = false) -> List<Stone> {
  var laid = List<Stone>()
  for i, (course, left, width) in places {
    laid.push(Stone { number: i + 1, place: Place { course, left, width }, is_fresh })
  }

  laid
}

// Shows the first seven spans of the lowest three courses.
pub view CloseUp(places: [(Int, Int, Int)], is_fresh: Bool = false) {
  live surveyed = Survey(ground_like(""), stones_at(places, is_fresh: is_fresh))

  <svg class="close-up" viewBox="0 -100 252 146" aria-hidden="true">
    <rect width="252" height="46" fill="#6b5039"/>
    for reading in @surveyed.readings key reading.stone.number { <LoadedStone reading={reading}/> }
    <GroundLoads loads={@surveyed.on_ground}/>
    if @surveyed.fault() is some(reading) and reading.trouble() != :overloaded {
      <Balance reading={reading}/>
    }
  </svg>
}

const showpiece = Plan {
  name: "Millstream Tower",
  ground: ground_like("########~~~~"),
  height: 8,
  bell_left: 8,
  bell_weight: 120,
  allowance: 3,
}

const left_half = [(1, 4, 4), (2, 5, 4), (3, 6, 2), (4, 6, 4), (5, 7, 2), (6, 7, 3), (8, 8, 2)]
const middle = [(3, 8, 4), (5, 9, 2), (7, 8, 4)]

fn showpiece_stones() -> List<Stone> {
  right_half = left_half.map(((course, left, width)) => (course, site_width - left - width, width))
  stones_at(right_half + left_half + middle)
}

expect bell.can_be_raised(showpiece, showpiece_stones())

pub view FinishedTower() {
  <Landscape plan={showpiece} aria-hidden="true">
    <Belfry plan={showpiece} is_raised={true}/>
    for stone in showpiece_stones() { <Block place={stone.place}/> }
  </Landscape>
}
