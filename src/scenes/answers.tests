// A builder is told what became of their stone, whatever the tower goes through meanwhile.
import calls { Edit, Seen }
import test_tabs { BrowserTab }
import server/scenarios { TestClient, becomes_true, wait }
import ../../share/samples { meadow, places }
import ../helpers/screens { chalk_at, report_in }
import ../helpers/townspeople { invited, joined, signed_in }
import ../helpers/worksites { granting, lay_all, nearly_built }
import ../main { play }
import ../oversight

with scenarios, test_tabs

type Change = removed | replanned | rubbed_out | allowance_cut | taken_over | finished

fn make(change: Change, mabel: TestClient, id: Str, builder_id: Str) {
  match change {
    :removed => mabel.send(Server.oversight.remove_stone(id, 2))
    :replanned =>
      _ = mabel.send(Server.oversight.change_plan(id, Edit.of(meadow(2, 20), meadow(3, 20))))
    :rubbed_out => mabel.send(Server.oversight.save_design(id, 1, []))
    :allowance_cut => _ = mabel.send(granting(id, builder_id, 0))
    :taken_over => signed_in("admin").send(Server.oversight.take_over(id))
    :finished => mabel.send(Server.oversight.raise_bell(id, Seen.of(meadow(2, 20))))
  }
}

fn lay_last_stone(tab: BrowserTab, is_by_hand: Bool) {
  if not is_by_hand { return tab.click("Lay 1 Ready stone") }
  tab.click(chalk_at("2: 9-12"))
  tab.click("Lay stone")
}

test "a stone that's laid is reported, whatever changes before or after the reply comes" {
  set_time_limit(3m)
  (change, is_by_hand) = (Change.all[each(0..Change.all.size)], each(true, false))
  play(() => {
    ((mabel, id), (ann, ann_id)) = (nearly_built(), invited("ann"))
    tab = ann.open_tab("/towers/{id}")
    tab.set_network(each(:ok, :lost_reply(1), :late_reply(5s)))
    lay_last_stone(tab, is_by_hand)
    make(change, mabel, id, ann_id)
    if is_by_hand {
      expect becomes_true(45s, () => tab.is_visible("You laid stone 2."))
    } else {
      wait(1m)
      expect report_in(tab) == ["Your last press laid 1 stone."]
    }
  })
}

test "a stone that arrives after the bell is refused, and its builder is told why" {
  is_by_hand = each(false, true)
  play(() => {
    (mabel, id) = nearly_built()
    tab = joined("ann").open_tab("/towers/{id}")
    tab.set_network(each(:lost_request(1), :late_request(5s)))
    lay_last_stone(tab, is_by_hand)
    lay_all(mabel, id, places("2: 9-12"))
    mabel.send(Server.oversight.raise_bell(id, Seen.of(meadow(2, 20))))
    wait(10s)
    expect tab.screen().contains("The bell has been raised, so this tower is finished.")
    expect report_in(tab).is_empty()
  })
}
