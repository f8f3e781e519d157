// The tests behind `State.rules`. Most compare a tower as it `was` with how it is `now`.
import server/saved_state { Tx }
import ../share/design
import ./entry { Entry }
import ./roles { Role }
import ./state { State }
import ./tower { LaidStone, Tower, day_of }

// Tests each tower that has been edited. Founding one has a rule of its own.
pub fn all_edits(before: State, after: State, rule: fn(Str, Tower, Tower) -> Bool) -> Bool {
  after.towers.all_changes(before.towers, (id, old_tower, new_tower) => {
    (some(was), some(now)) = (old_tower, new_tower) else return true
    rule(id, was, now)
  })
}

pub fn is_founded_and_kept(was: Tower?, now: Tower?, tx: Tx) -> Bool {
  kept = now else return false
  was is not none
    or (tx.role >= Role.mason.rank() and kept == Tower { plan: kept.plan, mason_id: tx.user_id })
}

pub fn is_planned_on_ground(was: Tower?, now: Tower?) -> Bool {
  kept = now else return true
  kept.plan.has_firm_ground() or (was is some(earlier) and earlier.plan == kept.plan)
}

pub fn still_stands(was: Tower, now: Tower, tx: Tx) -> Bool {
  (was.plan == now.plan and was.stones == now.stones) or now.objection_at(tx.now) is none
}

// A stone that's moved or altered in any way counts as a new one.
fn added(was: Tower, now: Tower) -> List<LaidStone> {
  now.stones.filter(stone => not was.stones.has(stone))
}

pub fn is_marked_truly(was: Tower, now: Tower, tx: Tx) -> Bool {
  added(was, now).all(stone => stone.builder_id == tx.user_id and stone.laid_at == tx.now)
}

// Every number that has ever been given is at most `last_number`, so one above that is new.
pub fn gives_new_numbers(was: Tower, now: Tower) -> Bool {
  now.last_number >= was.last_number
    and added(was, now).all(stone => stone.number > was.last_number)
}

pub fn is_within_allowances(before: State, after: State, tx: Tx) -> Bool {
  today = day_of(tx.now)
  all_edits(before, after, (id, was, now) => {
    (count, tally) = (added(was, now).size, after.laid_on(today, id, tx.user_id))
    count == 0
      or before.laid_on(today, id, tx.user_id) + count <= tally <= was.allowance_of(tx.user_id)
  }) and after.tallies.all_changes(before.tallies, (_, was, now) => (now else 0) >= (was else 0))
}

fn is_by_its_mason(saved: Tower, tx: Tx) -> Bool {
  tx.user_id == saved.mason_id and tx.role >= Role.mason.rank()
}

pub fn is_overseen_by_its_mason(was: Tower, now: Tower, tx: Tx) -> Bool {
  if is_by_its_mason(was, tx) { return true }
  was.stones.all(stone => now.stones.has(stone))
    and now.plan == was.plan
    and now.design == was.design
    and now.allowances == was.allowances
    and now.raised_at == was.raised_at
}

pub fn is_chalked_properly(was: Tower, now: Tower) -> Bool {
  now.design == was.design
    or (design.flaw_in(now.design.chalk) is none and now.design.revision > was.design.revision)
}

pub fn is_finished_properly(was: Tower, now: Tower, tx: Tx) -> Bool {
  was.raised_at is none
    and (now.raised_at is none or (now.raised_at == tx.now and now.can_raise_bell_at(tx.now)))
}

pub fn keeps_its_mason(was: Tower, now: Tower, tx: Tx) -> Bool {
  now.mason_id == was.mason_id or (now.mason_id == tx.user_id and tx.role >= Role.admin.rank())
}

pub fn is_honest_entry(old_entry: Entry?, new_entry: Entry?, its_tower: Tower?, tx: Tx) -> Bool {
  now = new_entry else return false
  was = old_entry else return now.author_id == tx.user_id and now.at == tx.now
  was.happening is :wrote(_)
    and now == Entry { ..was, happening: :erased }
    and its_tower is some(saved)
    and (is_by_its_mason(saved, tx) or tx.role >= Role.admin.rank())
}

// The harm that these rules are there to prevent is a tower that falls, whether at a change or
// while nobody touches it. So a new tower stands, and no change that they allow puts an end to
// that.
pub proof fn a_new_tower_stands(founded: Tower, tx: Tx) {
  require is_founded_and_kept(none, founded, tx) and founded.can_be_judged_at(tx.now)
  claim founded.stands_at(tx.now)
}

pub proof fn no_allowed_change_fells_a_tower(was: Tower, stood_at: Moment, now: Tower, tx: Tx) {
  require was.can_be_judged_at(stood_at)
    and was.can_be_judged_at(tx.now)
    and now.can_be_judged_at(tx.now)
  require stood_at <= tx.now and was.stands_at(stood_at)
  require still_stands(was, now, tx) and is_finished_properly(was, now, tx)
  claim now.stands_at(tx.now)

  tower.time_never_weakens_a_tower(was, stood_at, tx.now)
}
