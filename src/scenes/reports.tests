// Each figure here was worked out by hand.
import test_tabs { css }
import server/scenarios { becomes_true, wait }
import ../../share/plan { Plan }
import ../../share/samples { meadow, place_at, places, plain_plan }
import ../../share/stones { Place, ground_like }
import ../helpers/screens { cell_at }
import ../helpers/townspeople { joined }
import ../helpers/worksites { founded, lay_all }
import ../main { play }

with scenarios, test_tabs

test "a new site shows its ground, its height and where the bell will hang" {
  play(() => {
    (mabel, id) = founded(Plan { ..plain_plan(), ground: ground_like("##~~"), bell_left: 5 })
    tab = mabel.open_tab("/")
    tab.click("St. Anne's")
    expect tab.address() == "/towers/{id}"
    expect tab.texts(css(".stats dd")) == ["0 of 6", "0 of 0", "0 cwt", "0 cwt"]
    expect tab.is_visible("No stone has been laid yet.")
    expect tab.count(css(".water")) == 2 and tab.count(css(".water[x='72'], .water[x='108']")) == 2
    expect tab.attribute(css(".belfry"), "transform") == "translate(180 -168)"
  })
}

test "a bridge's stones, strains and ground loads are shown, and follow the mortar as it cures" {
  play(() => {
    (mabel, id) = founded(Plan { ..plain_plan(), ground: ground_like("#~~~#") })
    lay_all(mabel, id, places("1: 1"))
    wait(1h)
    lay_all(mabel, id, places("1: 5"))
    wait(23h + 59m)
    lay_all(mabel, id, places("2: 1-5, 3: 2"))
    tab = mabel.open_tab("/towers/{id}")

    // Each pier weighs 10 and takes 25 of the lintel. The nearer takes 3/4 of the top stone's 10.
    expect tab.texts(css(".ground-load")) == ["42", "38"]
    expect tab.texts(css(".ground-load[transform='translate(162 0)']")) == ["38"]
    expect tab.texts(css(".stats dd")) == ["3 of 6", "3 of 4", "80 cwt", "80 cwt"]
    expect tab.texts(css(".stone")) == ["4", "3 · 30%", "1", "2"]
    expect tab.count(css(".block[x='0'][y='-56'][width='180']")) == 1
    expect tab.texts(css(".burden small"))
      == ["38 of 40 cwt, fresh", "42 of 120 cwt", "60 of 200 cwt, fresh", "10 of 40 cwt, fresh"]
    expect tab.texts(css(".stone.strain-critical")) == ["2"] and tab.count(css(".mortar")) == 4

    wait(65s)
    expect tab.texts(css(".burden .number")) == ["35%", "32%", "30%", "25%"]
    expect tab.count(css(".stone.strain-critical")) == 0 and tab.count(css(".mortar")) == 3
  })
}

test "only the five most burdened stones are listed" {
  play(() => {
    (mabel, id) = founded(plain_plan())
    lay_all(mabel, id, places("1: 10-14, 1: 1, 2: 1, 3: 1, 1: 5-6, 2: 5"))
    tab = mabel.open_tab("/towers/{id}")
    expect tab.texts(css(".burden b")) == ["Stone 2", "Stone 3", "Stone 5", "Stone 1", "Stone 4"]
    expect tab.texts(css(".burden .number")) == ["75%", "50%", "38%", "25%", "25%"]
    expect tab.texts(css(".stone.strain-heavy")) == ["3", "2"]

    tab.click("Towers")
    expect tab.is_visible("3 of 6 courses · 6 stones") and tab.count(css(".block")) == 6
  })
}

test "the bell's report says what it's waiting for, and until when" {
  play(() => {
    (mabel, id) = founded(plain_plan())
    lay_all(mabel, id, places("1: 1-4, 2: 1-4"))
    wait(2h)
    lay_all(mabel, id, places("3: 1-3"))
    tab = mabel.open_tab("/towers/{id}")
    expect tab.has_text(css(".bell-report"), "the top course leaves 1 bare.")
    expect tab.is_visible("3 courses still to build.")

    // Only the first stone would be overloaded, so the later ones needn't cure.
    lay_all(mabel, id, places("3: 4"))
    expect becomes_true(3s, () => tab.is_visible("The top could carry it once it cures."))
    expect tab.has_text(css(".bell-report"), "strong enough on Mar 2, 2027, 9:00")
    tab.close()
    wait(22h)
    expect mabel.open_tab("/towers/{id}").is_visible("The top could carry it now.")
  })
}

fn full_course(course: Int) -> List<Place> {
  ["1-5", "6-10", "11-15", "16-20"].map(spans => place_at("{course}: {spans}"))
}

test "the last course is counted, and then a weight of over a thousand, with the bell's" {
  play(() => {
    (mabel, id) = founded(meadow(5, 20))
    for course in 1..=4 { lay_all(mabel, id, full_course(course)) }
    wait(24h)
    tab = mabel.open_tab("/towers/{id}")
    expect tab.texts(css(".bell-report p"))
      == ["Today", "The top could carry it now.", "1 course still to build."]

    lay_all(mabel, id, full_course(5))
    wait(3s)
    expect tab.texts(css(".stats dt"))[2..] == ["Weight above", "Load on the ground"]
    expect tab.texts(css(".stats dd"))[2..] == ["1,000 cwt", "1,000 cwt"]
    tab.click("Raise the bell")
    tab.click("Raise it")
    expect tab.texts(css(".stats dd"))[2..] == ["1,020 cwt", "1,020 cwt"]
  })
}

test "the bell's report names a stone that it would crush" {
  play(() => {
    (mabel, id) = founded(Plan { ..plain_plan(), bell_weight: 200 })
    lay_all(mabel, id, places("1: 2-3, 2: 1-4"))
    tab = mabel.open_tab("/towers/{id}")
    expect tab.is_visible("Stone 1 would bear 260 cwt, and its mortar takes only 240.")
  })
}

test "the bell waits for the last of the stones that it would overload" {
  play(() => {
    (mabel, id) = founded(Plan { ..plain_plan(), bell_weight: 130 })
    lay_all(mabel, id, places("1: 1-4"))
    wait(2h)
    lay_all(mabel, id, places("2: 1-4"))
    expect mabel.open_tab("/towers/{id}").has_text(css(".bell-report"), "on Mar 2, 2027, 11:00 AM")
  })
}

test "an inspected stone shows the center of its whole load, and the reach of its supports" {
  set_time_limit(2m)
  play(() => {
    (mabel, id) = founded(plain_plan())
    lay_all(mabel, id, places("1: 2-3, 2: 1-4, 3: 1"))
    tab = mabel.open_tab("/towers/{id}")
    tab.click("Inspect stone 2")

    // It has 40 cwt at 2 spans and 10 at half a span, which is 50 at 1.7 spans.
    expect tab.attribute(css(".plumb"), "transform") == "translate(61 -28)"
    expect tab.attribute(css(".bracket"), "d") == "M36 -21v-7H108v7"
    expect tab.count(css("li:first-child .gauge [style*='88%']")) == 1
  })
}

test "a builder sees a half-built tower's progress, and just where its mortar is fresh" {
  play(() => {
    (mabel, id) = founded(plain_plan())
    lay_all(mabel, id, places("1: 2, 1: 10"))
    wait(24h)
    lay_all(mabel, id, places("2: 1-3"))
    tab = joined("ann").open_tab("/")
    expect tab.attribute(css("progress"), "value") == "2"
      and tab.attribute(css("progress"), "max") == "6"

    tab.click("St. Anne's")
    expect tab.texts(css(".goal-label")) == ["6 courses"] and not tab.is_visible("Change the plan")
    expect tab.count(css(".mortar")) == 1 and tab.attribute(css(".mortar"), "x") == "36"

    // A stone would fit in either place, but has nothing under it in the second.
    tab.hover(cell_at("1: 16"))
    expect tab.count(css(".in-hand")) == 1 and tab.count(css(".in-hand.refused")) == 0
    tab.hover(cell_at("2: 16"))
    expect tab.count(css(".in-hand.refused")) == 1

    tab.click("Inspect stone 1")
    expect tab.texts(css(".inspected dd")) == ["10 cwt", "30 cwt", "80 cwt more", "Cured"]
  })
}

test "the picture numbers its spans and courses from 1" {
  play(() => {
    (mabel, id) = founded(plain_plan(height: 3))
    tab = mabel.open_tab("/towers/{id}")
    expect tab.texts(css(".course-number")) == ["1", "2", "3"]
    expect tab.texts(css(".span-number")) == List.filled_by(20, i => Text("{i + 1}"))

    // The cell of course 2 and span 5 is 36 across from 144, and 28 down from -56.
    expect tab.attribute(css(".span-number", text: "5"), "x") == "162"
    expect tab.attribute(css(".course-number", text: "2"), "y") == "-36"
  })
}

test "during a preview, the page says which loads are today's" {
  play(() => {
    (mabel, id) = founded(plain_plan())
    lay_all(mabel, id, places("1: 3"))
    tab = mabel.open_tab("/towers/{id}")
    expect tab.is_visible("Today's loads") and tab.texts(css(".ground-load")) == ["10"]

    tab.hover(cell_at("2: 3"))
    expect tab.is_visible("Preview: the loads with your stone")
    expect tab.texts(css(".ground-load")) == ["40"] and tab.texts(css(".stats dd"))[3] == "10 cwt"
    expect tab.texts(css(".as-of-today")) == List<Text>.filled(3, "Today, without your stone")

    // A stone that doesn't fit has no loads to show.
    tab.hover(cell_at("1: 4"))
    expect tab.is_visible("Today's loads") and not tab.is_visible("Today, without your stone")
  })
}
