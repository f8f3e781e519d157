import ./samples { drawn, place_at, plain_plan }

fn verdict(rows: [Str], written: Str) -> Text {
  new_stone = Stone { number: 99, place: place_at(written), is_fresh: true }
  objection_to(plain_plan(height: 5), drawn(rows) + [new_stone])?.explained(new_number: 99)
    else "Fine."
}

test "a stone may touch its neighbors, but not overlap them" {
  expect verdict(["AA  BB"], "1: 3-4") == "Fine."
  expect verdict(["AA  BB"], "1: 2-3") == "Stone 1 is in the way."
  expect verdict(["AA  BB"], "1: 3-5") == "Stone 2 is in the way."
  expect verdict(["  A"], "1: 1-5") == "Stone 1 is in the way."
}

test "a stone may reach the height, but not pass it" {
  expect verdict(["D", "C", "B", "A"], "5: 1") == "Fine."
  expect verdict(["E", "D", "C", "B", "A"], "6: 1")
    == "Your stone would be above the height to reach."
}

test "an objection names the stone that would give way, and says why" {
  expect verdict([], "2: 1") == "Your stone would have nothing firm under it."
  expect verdict(["BBBB", "AA"], "3: 4")
    == "Stone 2 would tip to the right, with its load centered outside its supports."
  expect verdict(["  AA"], "2: 1-3")
    == "Your stone would tip to the left, with its load centered outside its supports."
  expect verdict(["  a"], "2: 1-5")
    == "Stone 1 would bear 60 cwt, and its fresh mortar takes only 40."
  expect verdict(["  A"], "2: 1-5") == "Fine."
}
