import ./models { Near, dropped }
import ./samples { drawn, pebbles }
import ./stones { ground_like, Width }

fn surveyed(rows: [Str], ground: Str = "") -> Survey { Survey(ground_like(ground), drawn(rows)) }

fn fault_in(rows: [Str], ground: Str = "") -> (Int, Trouble)? {
  reading = try surveyed(rows, ground: ground).fault()
  (reading.stone.number, try reading.trouble())
}

test "an empty site is sound, and nothing reaches its ground" {
  expect fault_in([]) is none and surveyed([]).on_ground.all(load => load.weight == 0)
}

test "a lintel over water passes more to the pier that's nearer its load" {
  // The lintel gives 25 to each pier. D is 3/8 of the way across, so it gives 12.5 and 7.5.
  bridge = surveyed([" DD", "CCCCC", "A   B"], ground: "#~~~#")
  expect bridge.fault() is none
  expect bridge.on_ground[..6].map(load => load.weight) == [47, 0, 0, 0, 43, 0]
  expect bridge.most_burdened(3).map(it => (it.stone.number, it.percent()))
    == [(1, 40), (2, 36), (3, 12)]
}

test "a stone needs something under it, and water won't do" {
  expect fault_in(["  BB", "AA"]) == (2, :unsupported)
  expect fault_in(["AA"], ground: "~~") == (1, :unsupported)
  expect fault_in(["AAA"], ground: "#~~") == (1, :tips_right)
}

test "a load may be centered on the edge of its supports, but not beyond it" {
  expect fault_in([" BB", "AA"]) is none and fault_in(["BB", " AA"]) is none
  expect fault_in([" BBB", "AA"]) == (2, :tips_right)
  expect fault_in(["BBB", "  AA"]) == (2, :tips_left)
}

test "a stone that's balanced itself can tip one below, unless that has a counterweight" {
  expect fault_in(["   C", "BBBB", "AA"]) == (2, :tips_right)
  expect fault_in(["D  C", "BBBB", "AA"]) is none
}

test "fresh mortar bears four courses, and cured mortar twelve" {
  expect fault_in(["d", "c", "b", "a"]) is none
  expect fault_in(["e", "d", "c", "b", "a"]) == (1, :overloaded)
  twelve: List<Str> = ["L", "K", "J", "I", "H", "G", "F", "E", "D", "C", "B", "A"]
  expect fault_in(twelve) is none
  expect fault_in(["M"] + twelve) == (1, :overloaded)
}

test "a site that's full of the narrowest stones is weighed exactly" {
  site = pebbles(400)
  full = List.filled_by(400, i => Stone { number: i, place: site[i], is_fresh: false })
  expect Survey(ground_like(""), full).on_ground.all(load => load.weight == 200)
}

// ## Towers that are built at random

// Drops each stone from above, and keeps it if the tower is still sound.
fn grown(ground: Ground, drops: [(Near, Width)]) -> List<Stone> {
  var built = List<Stone>()
  for number, (left, width) in drops {
    place = dropped(built, left, width) else continue
    built.push(Stone { number, place, is_fresh: false })
    if Survey(ground, built).fault() is not none { _ = built.pop() }
  }

  built
}

// This knows nothing of how loads are shared. It's true of any real pile of stones that stands.
test "at any course, the tower above is centered over what holds it" (drops: [(Near, Width); 30]) {
  ground = ground_like(each("", "##~~~##~#", "~~~~#~~~~~~~"))
  built = grown(ground, drops)
  for course in 1..=20 {
    above = built.filter(it => it.place.course >= course).map(it => it.place)
    if above.is_empty() { break }

    var joints = List<Int>()
    for span in 0..20 {
      is_on_something = if course == 1 {
        ground[span]
      } else {
        built.any(it => it.place.covers(course - 1, span))
      }

      if is_on_something and above.any(it => it.covers(course, span)) { joints.push(span) }
    }

    mass = above.sum(it => it.width)
    center = F64(above.sum(it => it.width * (it.left + it.right()))) / F64(2 * mass)
    expect F64(joints[0]) <= center <= F64(joints[joints.size - 1] + 1)
  }
}

test "each course carries all that's above it, and water none" (drops: [(Near, Width); 30]) {
  ground = ground_like("##~~~##~#")
  built = grown(ground, drops)
  whole = Survey(ground, built)
  for course in 1..=20 {
    expect whole.readings.filter(it => it.stone.place.course == course).sum(it => it.load.weight)
      == built.filter(it => it.place.course >= course).sum(it => 10 * it.place.width)
  }

  for span, load in whole.on_ground { expect ground[span] or load.weight == 0 }
  expect Survey(ground, built.reversed()) == whole
}

// The proofs are only about surveys that finish, and a preview surveys towers that would fall.
test "no sum overflows in a heap of more stones than a site holds" (places: [Place; 401]) {
  heap = places.map(place => Stone { number: 1, place, is_fresh: true })
  heaviest_bell = Burden { load: Load.centered(400, 16, 4), spans: [16, 17, 18, 19] }
  found = Survey(ground_like("##~~~##~#"), heap, on_top: heaviest_bell)
  expect found.on_ground.sum(it => it.weight) == 400 + places.sum(it => 10 * it.width)
}
