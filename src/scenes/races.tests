// Races each kind of change to a tower against each other kind, and against itself.
import calls { Edit, Seen }
import server/scenarios { TestClient }
import ../../share/design { Design }
import ../../share/plan { Plan }
import ../../share/samples { places, plain_plan }
import ../../share/stones { Stone, ground_like }
import ../helpers/townspeople { invited, signed_in }
import ../helpers/worksites { granting, lay_all, laying, race, seen_by }
import ../main { play }
import ../oversight
import ../towers

data Town { mabel: TestClient, ann: TestClient, ann_id: Text, admin: TestClient }

fn low_plan() -> Plan { plain_plan(height: 2, allowance: 3) }

// The tower is ready for its bell, and has a third stone off to one side. Ann has one stone left.
fn Town.new_tower(self) -> Text {
  id = @mabel.send(Server.towers.found(low_plan()))
  lay_all(@ann, id, places("1: 1-4, 2: 1-4"))
  lay_all(@mabel, id, places("1: 10-11"))
  id
}

// Each of these is allowed on a new tower, and is in the way of some of the others.
type Deed =
  | build_on_third
  | build_on_ground
  | remove_third
  | remove_seat
  | flood_ground
  | chalk_design
  | stop_ann
  | raise_bell
  | take_over

// Returns the reply's status.
fn Town.perform(self, id: Str, deed: Deed) -> Int {
  flooded = Plan { ..low_plan(), ground: ground_like("######~") }
  reply = match deed {
    :build_on_third => @ann.post_call(laying(id, "2: 10-11"))
    :build_on_ground => @ann.post_call(laying(id, "1: 7"))
    :remove_third => @mabel.post_call(Server.oversight.remove_stone(id, 3))
    :remove_seat => @mabel.post_call(Server.oversight.remove_stone(id, 2))
    :flood_ground =>
      @mabel.post_call(Server.oversight.change_plan(id, Edit.of(low_plan(), flooded)))
    :chalk_design => @mabel.post_call(Server.oversight.save_design(id, 0, places("1: 6-8")))
    :stop_ann => @mabel.post_call(granting(id, @ann_id, 0))
    :raise_bell => @mabel.post_call(Server.oversight.raise_bell(id, Seen.of(low_plan())))
    :take_over => @admin.post_call(Server.oversight.take_over(id))
  }

  reply.status()
}

data Outcome {
  statuses: List<Int>,
  plan: Plan,
  mason: Text,
  stones: List<Stone>,
  design: Design,
  anns_stones_left: Int,
  is_raised: Bool,
}

fn Town.outcome(self, id: Str, statuses: [Int]) -> Outcome {
  site = seen_by(@ann, id)
  Outcome {
    statuses,
    plan: site.plan,
    mason: site.mason,
    stones: site.stones,
    design: site.design,
    anns_stones_left: site.barrow.left,
    is_raised: site.raised_at is not none,
  }
}

// Does the deeds one at a time, on a tower of their own.
fn Town.in_turn(self, first: Deed, second: Deed) -> Outcome {
  id = @new_tower()
  expect @perform(id, first) == 200
  @outcome(id, [200, @perform(id, second)])
}

const pairs = Deed.all.flat_map(one => Deed.all[Int(one)..].map(other => (one, other)))

test "two changes at once end just as if one had come after the other" with scenarios {
  set_time_limit(5m)
  (one, other) = pairs[each(0..pairs.size)]
  play(() => {
    (ann, ann_id) = invited("ann")
    town = Town { mabel: invited("mabel", :mason).0, ann, ann_id, admin: signed_in("admin") }
    (forward, backward) = (town.in_turn(one, other), town.in_turn(other, one))

    id = town.new_tower()
    statuses = simulate(only: [], () => race(2, 0, i => town.perform(id, [one, other][i])))
    expect town.outcome(id, statuses) == forward
      or town.outcome(id, statuses.reversed()) == backward
  })
}
