import ./samples { drawn, plain_plan }

fn trial(rows: [Str]) -> Trial { try_on(plain_plan(), drawn(rows)) }

test "the bell needs stone under all four of its spans, in the top course" {
  expect trial([]) == :no_seat(4)
  expect trial([" AAAA"]) == :no_seat(1)
  expect trial(["BB", "AAAA"]) == :no_seat(2)
  expect trial(["BBCC", "AAAA"]) == :carries
}

test "the bell waits for just the mortar that it would overload" {
  // With the bell, the courses bear 120, 160, 200 and 240. Fresh, each takes 160.
  expect trial(["dddd", "cccc", "bbbb", "aaaa"]) == :curing([2, 1])
  expect trial(["dddd", "cccc", "BBBB", "AAAA"]) == :carries
}

test "no wait helps a tower that the bell would crush or tip" {
  expect trial(["BBBB", " A"]) is :too_weak(crushed) and crushed.load.weight == 130

  leaning: List<Str> = ["CCCCDD", " BBBBB", "   AA"]
  expect Survey(plain_plan().ground, drawn(leaning)).fault() is none
  expect trial(leaning) is :too_weak(tipped) and tipped.trouble() == :tips_left
}

test "the bell can only be raised at the full height" {
  expect not can_be_raised(plain_plan(height: 2), drawn(["AAAA"]))
  expect can_be_raised(plain_plan(height: 2), drawn(["BBBB", "AAAA"]))
  expect not can_be_raised(plain_plan(height: 2), drawn(["     C", "AAAA B"]))
}

test "a bell on a bridge is carried by the piers, and the water gets none of it" {
  // The bell is 3/8 of the way across, so it gives 50 and 30. The stones give each pier 35.
  bridge = Plan { ..plain_plan(), ground: stones.ground_like("#~~~#") }
  expect survey_with_bell(bridge, drawn(["CCCCC", "A   B"])).on_ground[..6].map(it => it.weight)
    == [85, 0, 0, 0, 65, 0]
}
