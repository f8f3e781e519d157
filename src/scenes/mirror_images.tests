// A design and its mirror image get the same answers, from the server and in the preview.
import test_tabs { css }
import server/scenarios
import ../../share/samples { places, plain_plan }
import ../helpers/screens { hold_at }
import ../helpers/worksites { founded, lay_all, laying }
import ../main { play }
import ../towers

with scenarios, test_tabs

// Lays the stones on a new tower, the last one by the page. Returns the ground loads that it shows,
// from left to right, which the preview has to have foretold.
fn ground_loads(mabel: scenarios.TestClient, written: Str) -> List<Text> {
  stones = places(written)
  id = mabel.send(Server.towers.found(plain_plan()))
  lay_all(mabel, id, stones[..stones.size - 1])

  tab = mabel.open_tab("/towers/{id}")
  hold_at(tab, stones[stones.size - 1])
  expect tab.texts(css(".forecast .danger")) == []
  previewed = tab.texts(css(".ground-load"))

  tab.click("Lay stone")
  expect tab.is_visible("You laid stone {stones.size}.")
  expect tab.texts(css(".ground-load")) == previewed
  tab.close()
  previewed
}

test "a stone whose load is just on its edge stands, whichever way the design faces" {
  play(() => {
    mabel = founded(plain_plan()).0
    loads = ground_loads(mabel, "1: 1-4, 2: 2-3, 2: 4-5, 3: 1-5")
    expect loads.size == 4 and loads.sum(it => it.to_int() else 0) == 130
    expect ground_loads(mabel, "1: 17-20, 2: 18-19, 2: 16-17, 3: 16-20") == loads.reversed()
  })
}

test "so does one that's part of a tower on two footings" {
  play(() => {
    mabel = founded(plain_plan()).0
    loads = ground_loads(mabel, "1: 9-11, 2: 11, 1: 7-8, 2: 6-7, 2: 8-9, 3: 6-10")
    expect loads.sum(it => it.to_int() else 0) == 150
    expect ground_loads(mabel, "1: 10-12, 2: 10, 1: 13-14, 2: 14-15, 2: 12-13, 3: 11-15")
      == loads.reversed()
  })
}

test "a stone may overhang as far as either edge of its support, but no further" {
  (pier, too_far, side) = each(("1: 10", "2: 10-12", "right"), ("1: 11", "2: 9-11", "left"))
  play(() => {
    (mabel, id) = founded(plain_plan())
    lay_all(mabel, id, places(pier))
    expect mabel.send(laying(id, too_far)) fails e
      and e.message.starts_with("Your stone would tip to the {side}")
    expect mabel.send(laying(id, "2: 10-11")) == 2
  })
}
