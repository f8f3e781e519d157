// These tests break each rule in `State.rules` on purpose. The mutations never do, so nothing else
// would notice if a rule were weakened or removed.
import ../share/moves { plain_plan }

const today = Moment.epoch() + 240h

// Mabel's tower has the id "t".
fn sample_state() -> State {
  var sample = State {}
  sample.towers.insert("t", Tower { plan: plain_plan(), mason_id: "mabel" })
  sample
}

// Returns the name of the first rule that this edit breaks, or "". Mabel and Max are masons.
fn broken_by(user_id: Str, make_edit: fn(edit State)) -> Text {
  role: Role = match user_id {
    "admin" => :admin
    "mabel" | "max" => :mason
    else => :builder
  }

  before = sample_state()
  var after = copy before, tx = saved_state.fake_tx(user_id, today, role.rank())
  make_edit(edit after)
  saved_state.run_rules(before, after, edit tx)
  if tx.broken_rule is some(rule) { "{rule.text()}" } else { "" }
}

test "only a mason can set someone else's name" {
  expect broken_by(each("ann", "mabel"), db => db.names.put("ann", "Ann")) == ""
  expect broken_by("bo", db => db.names.put("ann", "Ann")).contains("someone else's name")
}

test "only a mason founds a tower, and it starts empty" {
  (anns, maxs) =
    (Tower { plan: plain_plan(), mason_id: "ann" }, Tower { plan: plain_plan(), mason_id: "max" })
  expect broken_by("max", db => db.towers.put("new", maxs)) == ""
  expect broken_by(each("ann", "max"), db => db.towers.put("new", anns)).contains("founds")
  expect broken_by("max", db => db.towers.put("new", Tower { ..maxs, raised_at: today }))
    .contains("founds")
}
