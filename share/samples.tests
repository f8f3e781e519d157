// The stones, plans and designs that tests share.
import ./plan { Plan }
import ./stones { Place, Stone, ground_like }

// ## Stones

// Reads places such as "1: 5-9, 2: 12", which are in course 1 on spans 5 to 9, and in course 2 on
// span 12. Spans are counted from 1, as the page counts them.
pub fn places(written: Str) -> List<Place> {
  written.split(',').list().filter(part => not part.is_blank()).map(place_at)
}

pub fn place_at(written: Str) -> Place {
  numbers = written.replace(":", "-").split('-').list().filter_map(it => it.trim().to_int())
  (first, last) = (numbers[1], numbers[numbers.size - 1])
  Place { course: numbers[0], left: first - 1, width: last - first + 1 }
}

// Reads a picture of a tower, with the top course first. A run of one letter is a stone, which is
// fresh if that's in lower case. A is stone 1, B is stone 2, and so on.
pub fn drawn(rows: [Str]) -> List<Stone> {
  var found = List<Stone>()
  for i, row in rows {
    for left, letter in row.bytes {
      if letter == ' ' or row.bytes.find(letter) != some(left) { continue }
      place = Place { course: rows.size - i, left, width: row.bytes.count(it => it == letter) }
      found.push(Stone { number: Int(letter) % 32, place, is_fresh: letter >= 'a' })
    }
  }

  found.sorted_by(stone => stone.number)
}

// ## Plans

// A plan on firm ground, with a bell of 80 cwt on spans 1 to 4.
pub fn plain_plan(height: Int = 6, allowance: Int = 20) -> Plan {
  ground = ground_like("")
  Plan { name: "St. Anne's", ground, height, bell_left: 0, bell_weight: 80, allowance }
}

// Firm ground, with the bell on spans 9 to 12.
pub fn meadow(height: Int, bell_weight: Int) -> Plan {
  Plan { ..plain_plan(height: height), bell_left: 8, bell_weight }
}

// The bell hangs over four spans of water.
pub fn millstream() -> Plan {
  Plan { ..meadow(10, 120), ground: ground_like("########~~~~") }
}

// ## Designs

// A Sound design for the millstream.
pub fn arch() -> List<Place> {
  places("1: 5-9, 1: 12-16, 2: 5-8, 2: 9-12, 2: 13-16")
    + List.filled_by(8, i => place_at("{i + 3}: 9-12"))
}

pub fn arch_without(written: Str) -> List<Place> {
  arch().filter(it => not places(written).has(it))
}

// Stones of one span, which fill each course in turn.
pub fn pebbles(count: Size) -> List<Place> {
  List.filled_by(count, i => Place { course: i / 20 + 1, left: i % 20, width: 1 })
}
