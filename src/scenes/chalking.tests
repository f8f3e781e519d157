import calls { Seen }
import test_tabs { BrowserTab, css }
import server/scenarios { becomes_true, wait }
import ../../share/samples { arch, arch_without, meadow, millstream, pebbles, places }
import ../helpers/screens { chalk_at, choose, concerned_in, hold_at, verdict_in }
import ../helpers/townspeople { joined }
import ../helpers/worksites { chalked, founded, lay_all, seen_by }
import ../main { play }
import ../oversight
import ../towers

with scenarios, test_tabs

fn chalk_in(tab: BrowserTab, written: Str) {
  for place in places(written) {
    hold_at(tab, place)
    tab.click("Chalk it")
  }
}

fn rub_out(tab: BrowserTab, written: Str) {
  tab.click(chalk_at(written))
  tab.click("Rub out")
}

test "the mason chalks a design, sees its verdict as she goes, and saves it" {
  play(() => {
    (mabel, id) = founded(meadow(2, 120))
    tab = mabel.open_tab("/towers/{id}")
    tab.click("Chalk the design")
    expect verdict_in(tab) == ["Nothing is chalked."] and tab.is_disabled("Chalk it")

    chalk_in(tab, "1: 7-11, 2: 6-9")
    expect verdict_in(tab)[1].contains("3 spans under the bell would be bare")
    chalk_in(tab, "2: 10-14")
    expect verdict_in(tab)[0] == "No order found" and tab.is_visible("3 of 60 stones")

    tab.click("Save the design")
    expect tab.address() == "/towers/{id}" and verdict_in(tab)[0] == "No order found"
    expect seen_by(mabel, id).design.chalk == places("1: 7-11, 2: 6-9, 2: 10-14")

    // The next draft begins from what was saved, and an empty one is no design.
    tab.click("Chalk the design")
    expect tab.count(css(".chalk")) == 3 and tab.count(css(".overtaken")) == 0
    tab.click("Rub out all")
    tab.click("Rub it out")
    tab.click("Save the design")
    expect verdict_in(tab) == ["Nothing is chalked."]
  })
}

test "a builder tries changes that nobody else sees, and can't save them" {
  play(() => {
    (_, id) = chalked(millstream(), arch())
    (tab, bos) = (joined("ann").open_tab("/towers/{id}"), joined("bo").open_tab("/towers/{id}"))
    tab.click("Try changes in chalk")
    rub_out(tab, "10: 9-12")
    expect verdict_in(tab) == [
      "No seat",
      "With all the chalk built, 4 spans under the bell would be bare at the full height.",
    ]
    expect tab.count(css(".concerned rect[y='-280']")) == 4

    tab.click("Chalk it")
    rub_out(tab, "2: 5-8")
    rub_out(tab, "2: 13-16")
    expect verdict_in(tab) == [
      "Gives way",
      "With all the chalk built and cured, and the bell hung, the stone in course 1, spans 5–9 would tip to the right, with its load centered outside its supports.",
    ]
    expect concerned_in(tab) == ["144", "-28", "180"] and not tab.is_visible("Save the design")

    wait(3s)
    expect bos.count(css(".chalk")) == 13 and verdict_in(bos)[0] == "Sound"
    tab.click("Back to the tower")
    expect tab.count(css(".chalk")) == 13
    tab.click("Try changes in chalk")
    expect tab.count(css(".chalk")) == 11
    tab.click("Discard draft")
    tab.click("Discard")
    expect tab.count(css(".chalk")) == 13
  })
}

test "the chalking card says what's at the place that's picked, and offers just what can be done" {
  play(() => {
    (_, id) = chalked(meadow(2, 20), places("1: 9-12"))
    tab = joined("ann").open_tab("/towers/{id}/design")
    expect tab.is_visible("Pick a width and a place, or pick a chalked stone to rub it out.")
    tab.click(chalk_at("1: 9-12"))
    expect tab.is_visible("There's a stone chalked in course 1, spans 9–12.")

    tab.click("Rub out")
    expect tab.is_visible("There's no chalk in course 1, spans 9–12.")
    expect verdict_in(tab) == ["Nothing is chalked."]
    expect tab.is_disabled("Rub out") and tab.is_disabled("Rub out all")
    expect not tab.is_disabled("Chalk it")
  })
}

test "of two screens that began from one design, the second to save is refused and keeps its draft" {
  is_begun_early = each(true, false)
  play(() => {
    (mabel, id) = chalked(millstream(), arch())
    (first, second) = (mabel.open_tab("/towers/{id}/design"), mabel.open_tab("/towers/{id}/design"))
    if is_begun_early { rub_out(second, "2: 5-8") }
    rub_out(first, "10: 9-12")
    first.click("Save the design")
    wait(3s)
    if not is_begun_early { rub_out(second, "2: 5-8") }

    for _ in 0..2 {
      second.click("Save the design")
      expect second.has_text(test_tabs.role(:alert), "so yours wasn't saved.")
      expect second.count(chalk_at("10: 9-12")) == 1 and second.count(chalk_at("2: 5-8")) == 0
      expect seen_by(mabel, id).design.chalk == arch_without("10: 9-12")
      second.reload()
    }

    second.click("Let my draft replace it")
    second.click("Save the design")
    expect seen_by(mabel, id).design.chalk == arch_without("2: 5-8")
  })
}

test "a draft belongs to one tower, and can't be changed while it's being saved" {
  play(() => {
    (mabel, id) = founded(meadow(2, 20))
    tab = mabel.open_tab("/towers/{id}/design")
    chalk_in(tab, "1: 1-3")
    tab.visit("/towers/{mabel.send(Server.towers.found(meadow(2, 20)))}/design")
    expect tab.count(css(".chalk")) == 0

    tab.visit("/towers/{id}/design")
    tab.set_network(:late_reply(2s))
    tab.click("Save the design")
    choose(tab, "1: 10")
    tab.press("c")
    expect tab.is_disabled("Chalk it") and tab.count(css(".chalk")) == 1
    expect becomes_true(10s, () => tab.address() == "/towers/{id}")
  })
}

test "chalk can't overlap other chalk, or come to over 60 stones" {
  play(() => {
    (mabel, id) = chalked(meadow(4, 20), pebbles(59))
    tab = mabel.open_tab("/towers/{id}/design")
    choose(tab, "3: 20")
    expect tab.is_visible(
      "Chalk in course 3, spans 18–20 would overlap the chalk in course 3, span 18."
    )
    expect tab.is_disabled("Chalk it") and tab.is_disabled("Rub out")

    chalk_in(tab, "3: 20")
    choose(tab, "4: 1")
    tab.press("c")
    expect tab.is_visible("A design can have at most 60 stones.") and tab.is_disabled("Chalk it")
    expect tab.is_visible("60 of 60 stones")
  })
}

test "the keyboard chalks and rubs out, and so can a standing stone be chalked" {
  play(() => {
    (mabel, id) = founded(meadow(2, 20))
    lay_all(mabel, id, places("1: 1-2"))
    tab = mabel.open_tab("/towers/{id}/design")
    tab.click("Move up")
    for key in ["4", "c", "up", "c", "r", "right", "c"] { tab.press(key) }
    tab.click(css(".stone"))
    tab.click("Chalk it")
    expect tab.is_visible("1 of 3 built")
    tab.click("Save the design")
    expect seen_by(mabel, id).design.chalk == places("1: 1-2, 1: 9-12, 2: 10-13")
  })
}

test "no chalk shows once the bell is raised, even on a screen where it's being edited" {
  play(() => {
    (mabel, id) = chalked(meadow(2, 20), places("1: 1-2"))
    lay_all(mabel, id, places("1: 9-12, 2: 9-12"))
    tab = mabel.open_tab("/towers/{id}/design")
    chalk_in(tab, "1: 5")
    mabel.send(Server.oversight.raise_bell(id, Seen.of(meadow(2, 20))))
    expect becomes_true(3s, () => tab.count(css(".chalk")) == 0)
    expect tab.is_visible("The bell has been raised, so this tower is finished.")
  })
}

test "chalking works by touch on a phone, and no run of clicks and keys makes it panic" {
  set_time_limit(3m)
  play(() => {
    (mabel, id) = chalked(millstream(), arch())
    lay_all(mabel, id, arch()[..3])
    tab = mabel.open_tab("/towers/{id}/design")
    tab.resize(360, 800)
    tab.tap(chalk_at("2: 5-8"))
    wait(1s)
    tab.tap("Rub out")
    expect tab.is_visible("2 of 12 built") and not tab.overflows_horizontally(css("html, .card"))
    tab.run_random_steps(60)
  })
}
