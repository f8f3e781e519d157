// A design and its mirror image get the same answers, from the server and in the preview.
import test_tabs { css }
import server/scenarios
import ../../share/samples { plain_plan }
import ../helpers/screens { choose }
import ../helpers/worksites { build, founded, laying }
import ../main { play }
import ../towers

with scenarios, test_tabs

// Reads stones that are given by their course, and their first and last spans as the page counts.
fn places(stones: [(Int, Int, Int)]) -> List<(Int, Int, Int)> {
  stones.map(((course, first, last)) => (course, first - 1, last + 1 - first))
}

// Lays the stones on a new tower, the last one by the page. Returns the ground loads that it shows,
// from left to right, which the preview has to have foretold.
fn ground_loads(mabel: scenarios.TestClient, stones: [(Int, Int, Int)]) -> List<Text> {
  id = mabel.send(Server.towers.found(plain_plan()))
  build(mabel, id, places(stones[..stones.size - 1]))

  (course, left, width) = places(stones)[stones.size - 1]
  tab = mabel.open_tab("/towers/{id}")
  tab.click("{width} wide")
  choose(tab, course, left + (width - 1) / 2)
  expect tab.texts(css(".verdict .danger")) == []
  previewed = tab.texts(css(".ground-load"))

  tab.click("Lay stone")
  expect tab.is_visible("You laid stone {stones.size}.")
  expect tab.texts(css(".ground-load")) == previewed
  tab.close()
  previewed
}

test "a stone whose load is just on its edge stands, whichever way the design faces" {
  play(() => {
    mabel = founded(plain_plan()).0
    loads = ground_loads(mabel, [(1, 1, 4), (2, 2, 3), (2, 4, 5), (3, 1, 5)])
    expect loads.size == 4 and loads.sum(it => it.to_int() else 0) == 130
    expect ground_loads(mabel, [(1, 17, 20), (2, 18, 19), (2, 16, 17), (3, 16, 20)])
      == loads.reversed()
  })
}

test "so does one that's part of a tower on two footings" {
  play(() => {
    mabel = founded(plain_plan()).0
    loads =
      ground_loads(mabel, [(1, 9, 11), (2, 11, 11), (1, 7, 8), (2, 6, 7), (2, 8, 9), (3, 6, 10)])
    expect loads.sum(it => it.to_int() else 0) == 150
    expect ground_loads(mabel, [
      (1, 10, 12), (2, 10, 10), (1, 13, 14), (2, 14, 15), (2, 12, 13), (3, 11, 15),
    ]) == loads.reversed()
  })
}

test "a stone may overhang as far as either edge of its support, but no further" {
  (pier, too_far, side) = each((9, 9, "right"), (10, 8, "left"))
  play(() => {
    (mabel, id) = founded(plain_plan())
    build(mabel, id, [(1, pier, 1)])
    expect mabel.send(laying(id, 2, too_far, 3)) fails e
      and e.message.starts_with("Your stone would tip to the {side}")
    expect mabel.send(laying(id, 2, 9, 2)) == 2
  })
}
