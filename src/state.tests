// These tests break each rule in `State.rules` on purpose. The mutations never do, so nothing else
// would notice if a rule were weakened or removed.
import system { FakeDisk }
import ../share/design { Design }
import ../share/plan { Plan }
import ../share/samples { pebbles, place_at, places, plain_plan }
import ../share/stones { Place, Span, ground_like, site_width }

const today = Moment.epoch() + 240h

// Mabel's tower has the id "t". Each builder has a stone a day, and Ann has laid hers.
fn sample_state() -> State {
  var sample = State {}
  sample.towers.insert("t", Tower { plan: plain_plan(height: 2, allowance: 1), mason_id: "mabel" })
  force_stone(edit sample, "ann", place_at("1: 3"))
  sample
}

fn edit_tower(edit db: State, change: fn(edit Tower)) { _ = db.towers.update("t", change) }

// Lays a stone and tallies it, without any of the mutation's checks.
fn force_stone(edit db: State, builder_id: Str, place: Place, laid_at: Moment = today) {
  edit_tower(edit db, it => {
    it.last_number += 1
    it.stones.push(tower.LaidStone { number: it.last_number, place, builder_id, laid_at })
  })

  db.tallies.put(("t", builder_id, 10), db.laid_on(10, "t", builder_id) + 1)
}

const free_place = place_at("1: 10-11")

// Returns the name of the first rule that this edit breaks, or "".
fn broken_by(user_id: Str, before: State = sample_state(), make_edit: fn(edit State)) -> Text {
  broken_in(tx_by(user_id), before, make_edit)
}

// Mabel and Max are masons.
fn tx_by(user_id: Str) -> saved_state.Tx {
  role: Role = match user_id {
    "admin" => :admin
    "mabel" | "max" => :mason
    else => :builder
  }

  saved_state.fake_tx(user_id, today, role.rank())
}

fn broken_in(take tx: saved_state.Tx, before: State, make_edit: fn(edit State)) -> Text {
  var after = copy before
  make_edit(edit after)
  saved_state.run_rules(before, after, edit tx)
  if tx.broken_rule is some(rule) { "{rule.text()}" } else { "" }
}

test "only a mason can set someone else's name" {
  expect broken_by(each("ann", "mabel"), db => db.names.put("ann", "Ann")) == ""
  expect broken_by("bo", db => db.names.put("ann", "Ann")).contains("someone else's name")
}

test "only an admin renames someone who has joined"
    with Fs, Disk, FileInfo, FileControl = FakeDisk.new() {
  (renamer, has_joined) = (each("admin", "mabel"), each(false, true))
  var tx = tx_by(renamer), sample = sample_state()
  var password = members.no_password()
  with saved_state.Store = database.open_in("data") {
    if has_joined { password = members.hash_password("a-password", database) }
  }

  ann = members.add_account(edit tx, "ann", password, database)
  sample.names.put(ann.id, "Ann")
  expect broken_in(tx, sample, db => db.names.put(ann.id, "Amy")).contains("only an admin renames")
    == (has_joined and renamer != "admin")
}

test "a deleted invitation keeps the name that it had" {
  var sample = sample_state()
  sample.names.put("di", "Di")
  sample.withdrawn_names.put("cy", "Cy")
  expect broken_by("mabel", before: sample, db => db.withdrawn_names.put("di", "Di")) == ""
  expect broken_by("mabel", before: sample, db => db.withdrawn_names.put(each("di", "cy"), "Rude"))
    .contains("deleted invitation")
  expect broken_by("mabel", before: sample, db => db.withdrawn_names.remove("cy"))
    .contains("deleted invitation")
}

test "only a mason founds a tower, and it starts empty" {
  (anns, maxs) =
    (Tower { plan: plain_plan(), mason_id: "ann" }, Tower { plan: plain_plan(), mason_id: "max" })
  expect broken_by("max", db => db.towers.put("new", maxs)) == ""
  expect broken_by(each("ann", "max"), db => db.towers.put("new", anns)).contains("founds")
  expect broken_by("max", db => db.towers.put("new", Tower { ..maxs, raised_at: today }))
    .contains("founds")
}

test "a plan is saved just when it has somewhere to lay a first stone" (firm: List<Span>) {
  var plan = plain_plan()
  for span in 0..site_width { plan.ground[span] = firm.has(span) }
  has_room = List.filled_by(site_width, left => Place { course: 1, left, width: 1 }).any(place => {
    Tower { plan, mason_id: "max" }.with_stone(place, "ann", today).objection_at(today) is none
  })

  expected = if has_room { "" } else { "a new or changed plan has firm ground" }
  expect broken_by("max", db => db.towers.put("new", Tower { plan, mason_id: "max" })) == expected
  expect broken_by("mabel", db => edit_tower(edit db, it => {
    it.stones.clear()
    it.plan = plan
  })) == expected
}

test "a tower that's already all water can be taken over, and its mason can give it ground" {
  var flooded = State {}
  plan = Plan { ..plain_plan(), ground: ground_like("~".repeat(site_width)) }
  flooded.towers.insert("t", Tower { plan, mason_id: "mabel" })
  expect broken_by("admin", before: flooded, db => edit_tower(edit db, it => {
    it.mason_id = "admin"
  })) == ""

  expect broken_by("mabel", before: flooded, db => edit_tower(edit db, it => {
    it.plan.ground[0] = true
  })) == ""

  expect broken_by("mabel", before: flooded, db => edit_tower(edit db, it => {
    it.plan.height = 9
  })).contains("firm ground")
}

test "a tower is never deleted" {
  expect broken_by("mabel", db => db.towers.remove("t")).contains("never deleted")
}

test "no stone is overloaded, off balance, too high or in another's place" {
  expect broken_by("bo", db => force_stone(edit db, "bo", free_place)) == ""
  place = place_at(each("2: 1-5", "2: 3-5", "2: 10", "3: 3", "1: 2-3"))
  expect broken_by("bo", db => force_stone(edit db, "bo", place)).contains("overloaded")
}

test "a stone is never backdated or put in someone else's name" {
  expect broken_by("bo", db => force_stone(edit db, "cy", free_place)).contains("backdated")
  expect broken_by("bo", db => force_stone(edit db, "bo", free_place, laid_at: today - 24h))
    .contains("backdated")
}

// Lays a stone, and gives it this number in place of the next.
fn force_number(edit db: State, builder_id: Str, number: Int) {
  force_stone(edit db, builder_id, free_place)
  edit_tower(edit db, it => { it.stones[it.stones.size - 1].number = number })
}

test "a stone's number is never used again, even once that stone has been removed" {
  var cleared = sample_state()
  edit_tower(edit cleared, it => it.stones.clear())
  for before in [sample_state(), copy cleared] {
    expect broken_by("bo", before: before, db => force_number(edit db, "bo", 2)) == ""
    expect broken_by("bo", before: before, db => force_number(edit db, "bo", 1))
      .contains("used again")
  }

  // That would free the number for the next change.
  expect broken_by("mabel", before: cleared, db => edit_tower(edit db, it => {
    it.last_number = 0
  })).contains("used again")
}

test "not even the mason moves a stone, by laying it afresh under its old number" {
  moved = broken_by("mabel", db => {
    edit_tower(edit db, it => it.stones.clear())
    force_number(edit db, "mabel", 1)
  })

  expect moved.contains("used again")
}

test "stones' numbers are distinct and in order, and none is still to be given" {
  var generous = sample_state()
  edit_tower(edit generous, it => { it.plan.allowance = 2 })
  twins = broken_by("bo", before: generous, db => {
    force_stone(edit db, "bo", place_at("1: 16"))
    force_number(edit db, "bo", 2)
  })

  shuffled = broken_by("bo", db => {
    force_stone(edit db, "bo", free_place)
    edit_tower(edit db, it => it.stones.reverse())
  })

  expect twins.contains("distinct numbers") and shuffled.contains("distinct numbers")
  expect broken_by("bo", db => force_number(edit db, "bo", 3)).contains("distinct numbers")
}

test "nobody lays more stones in a day than their allowance" {
  expect broken_by("ann", db => force_stone(edit db, "ann", free_place)).contains("allowance")
  expect broken_by("ann", db => db.tallies.remove(("t", "ann", 10))).contains("allowance")
  untallied = broken_by("bo", db => {
    force_stone(edit db, "bo", free_place)
    db.tallies.remove(("t", "bo", 10))
  })

  expect untallied.contains("allowance")
}

test "a builder's own allowance counts in place of the plan's, whether it's higher or lower" {
  var sample = sample_state()
  edit_tower(edit sample, it => {
    it.allowances["ann"] = 2
    it.allowances["bo"] = 0
  })

  expect broken_by("ann", before: sample, db => force_stone(edit db, "ann", free_place)) == ""
  expect broken_by("bo", before: sample, db => force_stone(edit db, "bo", free_place))
    .contains("allowance")
}

test "only a tower's mason removes a stone, or changes its plan or allowances" {
  expect broken_by("mabel", db => edit_tower(edit db, it => it.stones.clear())) == ""
  other = each("ann", "max", "admin")
  expect broken_by(other, db => edit_tower(edit db, it => { it.allowances["ann"] = 9 }))
    .contains("tower's mason")
  expect broken_by(other, db => edit_tower(edit db, it => it.stones.clear()))
    .contains("tower's mason")
  expect broken_by(other, db => edit_tower(edit db, it => { it.plan.allowance = 9 }))
    .contains("tower's mason")
}

fn force_design(edit db: State, chalk: [Place], revision: Int = 1) {
  edit_tower(edit db, it => { it.design = Design { chalk, revision } })
}

test "only a tower's mason changes its design" {
  expect broken_by("mabel", db => force_design(edit db, [free_place])) == ""
  expect broken_by(each("ann", "max", "admin"), db => force_design(edit db, [free_place]))
    .contains("tower's mason")
}

test "a design has at most 60 stones, none of which overlap, and each change is a new revision" {
  expect broken_by("mabel", db => force_design(edit db, pebbles(60))) == ""
  for chalk in [pebbles(61), places("1: 7-11, 1: 11-12")] {
    expect broken_by("mabel", db => force_design(edit db, chalk)).contains("at most 60")
  }

  expect broken_by("mabel", db => force_design(edit db, [free_place], revision: 0))
    .contains("new revision")
}

test "the bell is only raised on a tower that's ready, which then never changes" {
  expect broken_by("mabel", db => edit_tower(edit db, it => { it.raised_at = today }))
    .contains("ready")

  var finished = sample_state()
  edit_tower(edit finished, it => { it.raised_at = today })
  expect broken_by("bo", before: finished, db => force_stone(edit db, "bo", free_place))
    .contains("never changes")
}

// Two courses lie under the bell, and could carry it today.
fn ready_state() -> State {
  var ready = sample_state()
  edit_tower(edit ready, it => it.stones.clear())
  for place in places("1: 1-4, 2: 1-4") { force_stone(edit ready, "cy", place) }
  ready
}

fn force_bell(edit db: State, raised_at: Moment = today) {
  edit_tower(edit db, it => { it.raised_at = raised_at })
}

test "only a tower's mason raises its bell, even when it's ready" {
  expect broken_by("mabel", before: ready_state(), db => force_bell(edit db)) == ""
  expect broken_by(
    each("ann", "cy", "max", "admin", ""),
    before: ready_state(),
    db => force_bell(edit db),
  ).contains("raises its bell")
}

test "a bell is never backdated, or raised on mortar that has yet to cure enough" {
  expect broken_by("mabel", before: ready_state(), db => force_bell(edit db, raised_at: today - 1h))
    .contains("raised now")

  // The lower stone is just at its limit with a bell of 80 cwt.
  var heavier = ready_state()
  edit_tower(edit heavier, it => { it.plan.bell_weight = 81 })
  expect broken_by("mabel", before: heavier, db => force_bell(edit db)).contains("ready")
}

type Oversight = remove_stone | change_plan | save_design | set_allowance | raise_bell

fn force_oversight(edit db: State, deed: Oversight) {
  edit_tower(edit db, it => match deed {
    :remove_stone => _ = it.stones.pop()
    :change_plan => it.plan.allowance = 9
    :save_design => it.design = Design { chalk: [free_place], revision: 1 }
    :set_allowance => it.allowances["ann"] = 9
    :raise_bell => it.raised_at = today
  })
}

test "a mason who has been demoted can only build on their tower, like anyone else" {
  // Dora is a builder now, but the tower is still in her name.
  var doras = ready_state()
  edit_tower(edit doras, it => { it.mason_id = "dora" })
  for deed in Oversight.all {
    expect broken_by("mabel", before: ready_state(), db => force_oversight(edit db, deed)) == ""
    expect broken_by("dora", before: doras, db => force_oversight(edit db, deed))
      .starts_with("only a tower's mason")
  }

  note = Entry { author_id: "ann", at: today, happening: :wrote("Hello") }
  doras.diary.insert(("t", "note"), note)
  erased = Entry { ..note, happening: :erased }
  expect broken_by("dora", before: doras, db => db.diary.put(("t", "note"), erased))
    .contains("diary")
  expect broken_by("dora", before: doras, db => force_stone(edit db, "dora", free_place)) == ""
}

test "neither its mason nor an admin changes a finished tower, or lowers its bell" {
  var finished = ready_state()
  force_bell(edit finished, raised_at: today - 1h)
  for deed in Oversight.all {
    expect broken_by("mabel", before: finished, db => force_oversight(edit db, deed))
      .contains("never changes")
  }

  expect broken_by("mabel", before: finished, db => edit_tower(edit db, it => {
    it.raised_at = none
  })).contains("never changes")

  expect broken_by("admin", before: finished, db => edit_tower(edit db, it => {
    it.mason_id = "admin"
  })).contains("never changes")
}

test "only an admin takes over a tower" {
  expect broken_by("admin", db => edit_tower(edit db, it => { it.mason_id = "admin" })) == ""
  expect broken_by("max", db => edit_tower(edit db, it => { it.mason_id = "max" }))
    .contains("takes over")
  expect broken_by("admin", db => edit_tower(edit db, it => { it.mason_id = "max" }))
    .contains("takes over")
}

test "the ground can't be taken from under a stone" {
  expect broken_by("mabel", db => edit_tower(edit db, it => { it.plan.ground[2] = false }))
    .contains("off balance")
}

test "the diary is never forged or rewritten, though a tower's mason or an admin may erase a note" {
  note = Entry { author_id: "ann", at: today, happening: :wrote("Hello") }
  erased = Entry { ..note, happening: :erased }
  var sample = sample_state()
  sample.diary.insert(("t", "note"), note)
  sample.diary.insert(("t", "deed"), Entry { ..note, happening: :removed(1) })

  eraser = each("mabel", "admin")
  expect broken_by("ann", before: sample, db => db.diary.put(("t", "new"), note)) == ""
  expect broken_by(eraser, before: sample, db => db.diary.put(("t", "note"), erased)) == ""
  expect broken_by("bo", before: sample, db => db.diary.put(("t", "new"), note)).contains("diary")
  expect broken_by(each("max", "ann"), before: sample, db => db.diary.put(("t", "note"), erased))
    .contains("diary")
  expect broken_by(eraser, before: sample, db => db.diary.put(("t", "deed"), erased))
    .contains("diary")
  expect broken_by(eraser, before: sample, db => db.diary.remove(("t", "note"))).contains("diary")

  backdated = Entry { ..note, at: today - 1h }
  expect broken_by("ann", before: sample, db => db.diary.put(("t", "new"), backdated))
    .contains("diary")
  for rewritten in [
    Entry { ..note, happening: :wrote("Bye") },
    Entry { ..erased, author_id: "bo" },
  ] {
    expect broken_by(eraser, before: sample, db => db.diary.put(("t", "note"), rewritten))
      .contains("diary")
  }
}
