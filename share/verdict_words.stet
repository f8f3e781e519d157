// A design's verdict in words. `stones` are those that stand, which give the others their numbers.
import ./design { Verdict }
import ./moves { Objection }
import ./stones { Place, Stone }

pub table title(verdict: Verdict) -> Str {
  :blocked(_)     => "Blocked"
  :no_seat(_)     => "No seat"
  :gives_way(_)   => "Gives way"
  :no_order(_, _) => "No order found"
  :sound          => "Sound"
}

pub fn explained(verdict: Verdict, stones: [Stone]) -> Text {
  match verdict {
    :blocked(blocked) => "There's no room for the chalk in {listed(blocked)}."
    :no_seat(bare) => "With all the chalk built, {bare.size.with_noun("span", "spans")} under the bell would be bare at the full height."
    :gives_way(weak) =>
      "With all the chalk built and cured, and the bell hung, {objected(:unsound(weak), stones)}."
    :no_order(left_over, against_first) => "A rehearsal gets stuck, and leaves over {listed(left_over)}. If {if left_over.size == 1 { "that" } else { "the first" }} were laid then, {objected(against_first, stones)}."
    :sound => "It can be built, and would then carry the bell."
  }
}

// Says what a stone would do to a sound design.
pub fn warning(spoiled: Verdict, stones: [Stone]) -> Text {
  "It would spoil the design, turning Sound into “{title(spoiled)}”. {explained(spoiled, stones)}"
}

// The rest of a sentence, in a refusal's words, but naming a stone by its place too.
pub fn objected(objection: Objection, stones: [Stone]) -> Text {
  match objection {
    :too_high(stone) => "{name_at(stone.place, stones)} would be above the height to reach"
    :in_the_way(stone) => "{name_at(stone.place, stones)} is in the way"
    :unsound(reading) => "{name_at(reading.stone.place, stones)} {moves.what_would_happen(reading)}"
  }
}

fn name_at(place: Place, stones: [Stone]) -> Text {
  stone = stones.first_where(it => it.place == place) else return "the stone in {place.named()}"
  "stone {stone.number} ({place.named()})"
}

// The picture marks them all, so a sentence only names a few.
fn listed(places: [Place]) -> Text {
  few = places[..min(3, places.size)].map(it => it.named()).join("; ")
  if places.size > 3 { "{few}; and {places.size - 3} more" } else { few }
}
