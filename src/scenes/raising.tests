import calls { Seen }
import test_tabs { css }
import server/scenarios { becomes_true, kill, start, wait }
import ../../share/plan { Plan }
import ../../share/samples { millstream, places, plain_plan }
import ../helpers/townspeople { joined }
import ../helpers/worksites { founded, lay_all, laying }
import ../main { play }
import ../oversight
import ../towers

with scenarios

test "two people bridge the millstream in three days, and raise the bell" with test_tabs {
  play(() => {
    plan = Plan { ..millstream(), allowance: 3 }
    ((mabel, id), ann) = (founded(plan), joined("ann"))
    raising = Server.oversight.raise_bell(id, Seen.of(plan))

    // Two corbels with counterweights reach out from the banks, and a lintel joins them.
    lay_all(ann, id, places("1: 5-9, 1: 12-16, 2: 5-8"))
    lay_all(mabel, id, places("2: 13-16, 2: 9-12, 3: 9-12"))
    wait(24h)
    expect mabel.send(raising) fails e and e.message.starts_with("The bell has to wait")
    lay_all(ann, id, places("4: 9-12, 5: 9-12, 6: 9-12"))
    lay_all(mabel, id, places("7: 9-12"))
    expect mabel.send(laying(id, "8: 9-12")) fails e and e.message.contains("fresh mortar")
    wait(24h)
    lay_all(ann, id, places("8: 9-12, 9: 9-12, 10: 9-12"))
    expect mabel.send(raising) fails e and e.message.starts_with("The bell has to wait")
    early = mabel.open_tab("/towers/{id}")
    expect not early.is_visible("Raise the bell")
    early.close()

    wait(24h)
    kill()
    start([])
    (tab, anns) = (mabel.open_tab("/towers/{id}"), ann.open_tab("/towers/{id}"))
    expect anns.is_visible("The tower is ready for mabel to raise it.")
    expect ann.send(raising) fails e and e.kind is :forbidden
    stale = Seen.of(Plan { ..plan, bell_weight: 100 })
    expect mabel.send(Server.oversight.raise_bell(id, stale)) fails e
      and e.code == "changed_elsewhere"
    tab.click("Raise the bell")
    tab.click("Raise it")

    // The stones weigh 540, and the bell 120.
    expect becomes_true(3s, () => anns.count(css(".belfry.raised")) == 1)
    expect anns.texts(css(".stats dd")) == ["10 of 10", "0 of 13", "660 cwt", "660 cwt"]
    expect anns.texts(css(".burden small"))[0] == "480 of 480 cwt"
    expect anns.has_text(css(".bell-report"), "It was raised on Mar 4, 2027")
    expect not anns.is_visible("Lay stone")
    anns.click("Towers")
    expect anns.is_visible("The bell is raised")
  })
}

test "a finished tower can't be changed" {
  play(() => {
    (mabel, id) = founded(plain_plan(height: 2))
    lay_all(mabel, id, places("1: 1-4, 2: 1-4"))
    raising = Server.oversight.raise_bell(id, Seen.of(plain_plan(height: 2)))
    mabel.send(raising)

    finished = "The bell has been raised, so this tower is finished."
    expect mabel.send(laying(id, "1: 10")) fails e and e.message == finished
    expect mabel.send(Server.oversight.remove_stone(id, 2)) fails e and e.message == finished
    expect mabel.send(raising) fails e and e.message == finished
  })
}

test "the newest towers are listed first, and the finished ones last" with test_tabs {
  play(() => {
    (mabel, _) = founded(Plan { ..plain_plan(), name: "Old" })
    _ = mabel.send(Server.towers.found(Plan { ..plain_plan(), name: "New" }))
    low = Plan { ..plain_plan(height: 2), name: "Done" }
    id = mabel.send(Server.towers.found(low))
    lay_all(mabel, id, places("1: 1-4, 2: 1-4"))
    mabel.send(Server.oversight.raise_bell(id, Seen.of(low)))
    expect mabel.open_tab("/").texts(css("h2")) == ["New", "Old", "Done"]
  })
}
