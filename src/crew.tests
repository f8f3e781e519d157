import test_tabs { css, in_row }
import server/scenarios { becomes_true, wait }
import ../share/samples { meadow, places, plain_plan }
import ./helpers/townspeople { invited, joined }
import ./helpers/worksites { founded, granting, lay_all, laying, seen_by }
import ./main { play }
import ./oversight

with scenarios

test "the crew's table counts standing stones and today's apart" with test_tabs {
  play(() => {
    ((mabel, id), ann, bo) = (founded(plain_plan(allowance: 4)), joined("ann"), joined("bo"))
    lay_all(bo, id, places("1: 1, 1: 2"))
    lay_all(joined("cy"), id, places("1: 9, 1: 10"))
    wait(24h)
    lay_all(bo, id, places("1: 3"))
    lay_all(ann, id, places("1: 4, 1: 5"))
    mabel.send(Server.oversight.remove_stone(id, 7))

    tab = ann.open_tab("/towers/{id}")
    tab.click("Crew")
    expect tab.texts(css("td .person > :last-child")) == ["bo", "cy", "ann"]
    expect tab.texts(css("td:not(:first-child)")) == ["3", "1", "4", "2", "0", "4", "1", "2", "4"]
  })
}

test "the mason gives one builder their own allowance, and takes it back" with test_tabs {
  play(() => {
    ((mabel, id), ann) = (founded(plain_plan(allowance: 0)), joined("ann"))
    (tab, anns) = (mabel.open_tab("/towers/{id}"), ann.open_tab("/towers/{id}"))
    no_stones = "The mason hasn't given you any stones for this tower."
    expect ann.send(laying(id, "1: 1")) fails e and e.message == no_stones

    tab.click("Crew")
    tab.click("Change ann's allowance")
    tab.type("Their stones a day", "21")
    tab.click("Save")
    expect tab.is_visible("Choose from 0 to 20 stones.")
    tab.type("Their stones a day", "1")
    tab.click("Save")
    expect becomes_true(3s, () => anns.is_visible("1 of 1 left today"))
      and tab.is_visible(no_stones)
    lay_all(ann, id, places("1: 1"))
    expect ann.send(laying(id, "1: 2")) fails e and e.message.contains("all your stones")

    wait(3s)
    tab.click("Change ann's allowance")
    tab.type("Their stones a day", "")
    tab.click("Save")
    expect becomes_true(3s, () => anns.is_visible(no_stones))
  })
}

test "only the mason sets an allowance, which can stop a builder altogether" {
  play(() => {
    ((mabel, id), (ann, ann_id)) = (founded(plain_plan()), invited("ann"))
    expect ann.send(granting(id, ann_id, 0)) fails e and e.kind is :forbidden
    expect mabel.send(granting(id, "nobody", 0)) fails e and e.kind is :not_found
    _ = mabel.send(granting(id, ann_id, 0))
    expect ann.send(laying(id, "1: 1")) fails e and e.kind is :forbidden
  })
}

test "whoever laid a stone today or has their own allowance is in the crew" with test_tabs {
  play(() => {
    ((mabel, id), ann, (_, bo_id)) =
      (founded(plain_plan(allowance: 4)), joined("ann"), invited("bo"))
    lay_all(ann, id, places("1: 1"))
    mabel.send(Server.oversight.remove_stone(id, 1))
    _ = mabel.send(granting(id, bo_id, 7))
    expect ann.send(Server.crew.list(id)).map(it => it.name).sorted() == ["ann", "bo"]

    tab = mabel.open_tab("/towers/{id}")
    tab.click("Crew")
    expect tab.is_visible("7 · change")
    tab.click("Change bo's allowance")
    expect tab.value("Their stones a day") == "7"
    expect tab.is_visible("Leave it blank to give them the plan's 4.")
    tab.close()

    _ = mabel.send(granting(id, bo_id, none, was: 7))
    wait(24h)
    expect ann.send(Server.crew.list(id)).is_empty()
    expect ann.open_tab("/towers/{id}").is_visible("mabel gave bo the plan's allowance.")
  })
}

test "the mason's crew is the whole town, which she can search once it's over ten" with test_tabs {
  play(() => {
    // With the admin and Mabel, these make ten.
    ((mabel, id), ann) = (founded(meadow(2, 20)), joined("ann"))
    for name in ["bo", "cy", "di", "ed", "fay", "gus", "hal"] { _ = joined(name) }
    (tab, anns) = (mabel.open_tab("/towers/{id}"), ann.open_tab("/towers/{id}"))
    for page in [tab, anns] { page.click("Crew") }
    expect tab.count(css("tbody tr")) == 10 and not tab.is_visible("Find a builder")

    _ = joined("zoe")
    expect becomes_true(3s, () => tab.is_visible("Find a builder"))
    tab.type("Find a builder", "zoe")
    wait(1s)
    expect tab.count(css("tbody tr")) == 1 and tab.texts(css("tbody bdi")) == ["zoe"]
    expect anns.is_visible("Nobody has laid a stone yet.")
  })
}

test "the mason can tell two builders of the same name apart" with test_tabs {
  play(() => {
    (mabel, id) = founded(plain_plan(allowance: 0))
    _ = (joined("ann"), invited("eve", known_as: "ann"))
    tab = mabel.open_tab("/towers/{id}")
    tab.click("Crew")
    rows = tab.texts(css("tbody tr"))
    expect rows.size == 4 and Set.of(rows).size == 4
  })
}

// Comparing names wouldn't do, since these all look alike. The last begins with a Cyrillic letter.
test "stones go to the builder whom the mason means, whatever others are called" with test_tabs {
  lookalike = each("ann", "ann ", "an\u{200b}n", "\u{430}nn")
  meant = each("ann", "eve")
  play(() => {
    (mabel, id) = founded(plain_plan(allowance: 0))
    (ann, eve) = (joined("ann"), invited("eve", known_as: lookalike).0)
    tab = mabel.open_tab("/towers/{id}")
    tab.click("Crew")
    tab.click(in_row("{meant}@example.com", css("button")))
    expect tab.has_text(css("dialog"), "{meant}@example.com")
    tab.type("Their stones a day", "3")
    tab.click("Save")
    expect (seen_by(ann, id).barrow.left, seen_by(eve, id).barrow.left)
      == (if meant == "ann" { (3, 0) } else { (0, 3) })
  })
}
