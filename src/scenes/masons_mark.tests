// Anyone may join under the mason's name, so the page marks the mason's account.
import calls { Seen }
import test_tabs { BrowserTab, css }
import server/scenarios { TestClient, becomes_true }
import ../../share/samples { places, plain_plan }
import ../diary
import ../helpers/townspeople { invited, joined, signed_in }
import ../helpers/worksites { founded, lay_all }
import ../main { play }
import ../oversight
import ../people
import ../roles { Role }
import ../towers

with scenarios, test_tabs

// The sentence of each diary line that has the mark, followed by its note if it has one.
fn marked_lines(tab: BrowserTab) -> List<Text> { tab.texts(css(".diary li:has(.masons-mark) p")) }

// How many stones each marked row of the crew has in the tower, which tells namesakes apart.
fn marked_rows(tab: BrowserTab) -> List<Text> {
  tab.texts(css("tbody tr:has(.masons-mark) td:nth-child(2)"))
}

fn is_stone_marked(tab: BrowserTab, number: Int) -> Bool {
  tab.click("Stone {number}, in course 1")
  tab.texts(css(".inspected .masons-mark")) == ["Master mason"]
}

test "the mason's lines, row and stone have her mark, and a namesake's don't" {
  play(() => {
    (mabel, id) = founded(plain_plan())
    eve = invited("eve", known_as: "mabel").0
    fay = invited("fay", known_as: "mabel Master mason").0
    for i, (builder, note) in [(mabel, "Build left"), (eve, "Build right"), (fay, "Stop")] {
      lay_all(builder, id, places("1: {i + 1}"))
      builder.send(Server.diary.write(id, note))
    }

    tab = joined("ann").open_tab("/towers/{id}")
    expect marked_lines(tab) == [
      "mabel wrote:",
      "Build left",
      "mabel laid stone 1, 1 wide, in course 1.",
      "mabel broke ground.",
    ]
    expect [1, 2, 3].map(number => is_stone_marked(tab, number)) == [true, false, false]
    expect not tab.screen().contains("@")

    tab.click("Crew")
    expect tab.count(css("tbody tr")) == 3 and tab.texts(css(".masons-mark")) == ["Master mason"]
    expect not tab.screen().contains("@")
  })
}

test "a takeover moves the mark, on old lines too, but only on that tower" {
  play(() => {
    ((mabel, id), admin) = (founded(plain_plan()), signed_in("admin"))
    other_id = mabel.send(Server.towers.found(plain_plan()))
    lay_all(mabel, id, places("1: 1"))
    lay_all(admin, id, places("1: 2, 1: 3"))
    (tab, crew) = (joined("ann").open_tab("/towers/{id}"), joined("bo").open_tab("/towers/{id}"))
    crew.click("Crew")
    expect marked_lines(tab) == ["mabel laid stone 1, 1 wide, in course 1.", "mabel broke ground."]

    admin.send(Server.oversight.take_over(id))
    admin.send(Server.diary.write(id, "Carry on"))
    admin.send(Server.diary.write(other_id, "Well done"))
    expect becomes_true(3s, () => tab.is_visible("Carry on"))
    expect marked_lines(tab) == [
      "Admin wrote:",
      "Carry on",
      "Admin took over as master mason.",
      "Admin laid stone 3, 1 wide, in course 1.",
      "Admin laid stone 2, 1 wide, in course 1.",
    ]
    expect is_stone_marked(tab, 2) and not is_stone_marked(tab, 1)
    expect becomes_true(3s, () => marked_rows(crew) == ["2"])

    tab.visit("/towers/{other_id}")
    expect tab.is_visible("Well done") and marked_lines(tab) == ["mabel broke ground."]
  })
}

type History = nothing | demoted | disabled | finished | taken_over | taken_over_and_finished

// All four are called mabel, and the first founds the tower. The last is an admin.
const cast: List<Role> = [:mason, :builder, :mason, :admin]

test "whatever has happened, everyone sees the mark on the tower's mason, and on nobody else" {
  set_time_limit(3m)
  history = History.all[each(0..History.all.size)]
  play(() => {
    (admin, low) = (signed_in("admin"), plain_plan(height: 2))
    var people = List<(TestClient, Text)>()
    for i, role in cast { people.push(invited("person{i}", role, known_as: "mabel")) }
    ((founder, founder_id), (other_mason, _), (successor, _)) = (people[0], people[2], people[3])
    id = founder.send(Server.towers.found(low))
    _ = other_mason.send(Server.towers.found(low))

    // They have from 1 to 4 stones in the tower, and each writes a note that says how many.
    for i, (person, _) in people { lay_all(person, id, places("1: {i + 1}")) }
    lay_all(people[1].0, id, places("2: 1-4"))
    lay_all(other_mason, id, places("1: 6, 1: 7"))
    lay_all(successor, id, places("1: 8, 1: 9, 1: 10"))
    for i, (person, _) in people { person.send(Server.diary.write(id, "{i + 1}")) }

    mason = if history is :taken_over | :taken_over_and_finished { 3 } else { 0 }
    if mason == 3 { successor.send(Server.oversight.take_over(id)) }
    match history {
      :nothing | :taken_over => {}
      :demoted => admin.send(Server.people.set_role(founder_id, :builder))
      :disabled => admin.send(Server.people.set_disabled(founder_id, true))
      :finished | :taken_over_and_finished =>
        people[mason].0.send(Server.oversight.raise_bell(id, Seen.of(low)))
    }

    for i, (person, _) in people {
      if i == 0 and history is :disabled { continue }
      tab = person.open_tab("/towers/{id}")
      expect tab.texts(css(".diary li:has(.masons-mark) .note")) == ["{mason + 1}"]
      tab.click("Crew")
      expect marked_rows(tab) == ["{mason + 1}"]
      for laid_by in 0..cast.size {
        expect is_stone_marked(tab, laid_by + 1) == (laid_by == mason)
      }

      tab.close()
    }
  })
}
