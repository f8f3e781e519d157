// What a tower's mason does to it.
import calls { Edit, Seen }
import server/backend { Tx, User }
import ../share/design { Design }
import ../share/plan { Plan }
import ../share/stones { Place }
import ./access
import ./diary
import ./state { State }
import ./tower { Tower }
import ./towers

// A stone never changes and its number is never used again, so the number says all that was seen.
export mutation remove_stone(user: User, edit db: State, edit tx: Tx, id: Text, number: Int) {
  claim if succeeds and (old db).towers.row(id) is some(was) and was.has_rising_numbers() {
    db.towers.row(id) is some(now)
      and now.stones.size == was.stones.size - 1
      and every stone in was.stones { now.stones.has(stone) == (stone.number != number) }
  }

  // Its mason is only refused a stone if the rest wouldn't stand without it.
  claim if (old db).towers.row(id) is some(was)
      and was.has_rising_numbers()
      and access.refusal(user, was, :oversee) is none {
    every i, stone in was.stones {
      if stone.number == number { succeeds == was.without_stone(i).stands_at(old tx.now) }
    }
  }

  saved = access.tower_for(db, user, id, :oversee)
  at = saved.stones.find_where(stone => stone.number == number)
    else fail calls.invalid("Stone {number} isn't in the tower any more.")

  changed = saved.without_stone(at)
  if changed.objection_at(tx.now) is some(objection) {
    fail calls.invalid("Stone {number} has to stay. {objection.explained()}")
  }

  db.towers.put(id, changed)
  diary.record(edit db, edit tx, id, :removed(number))
}

// This can't be undone, so it's refused if the plan isn't the one that the mason was looking at.
export mutation raise_bell(user: User, edit db: State, edit tx: Tx, id: Text, seen: Seen<Plan>) {
  var changed = access.tower_for(db, user, id, :oversee)
  seen.check_unchanged(changed.plan)
  if not changed.can_raise_bell_at(tx.now) {
    fail calls.invalid("The bell has to wait until the tower has its full height and can carry it.")
  }

  changed.raised_at = tx.now
  db.towers.put(id, changed)
  diary.record(edit db, edit tx, id, :raised)
}

export mutation change_plan(
  user: User,
  edit db: State,
  edit tx: Tx,
  id: Text,
  change: Edit<Plan>,
) -> Plan {
  saved = access.tower_for(db, user, id, :oversee)
  changed = Tower { ..saved, plan: change.over(saved.plan) }
  if changed.plan != saved.plan { towers.check_has_firm_ground(changed.plan) }
  if changed.objection_at(tx.now) is some(objection) {
    fail calls.invalid("That plan doesn't suit what's been built. {objection.explained()}")
  }

  db.towers.put(id, changed)
  if changed.plan != saved.plan { diary.record(edit db, edit tx, id, :replanned(changed.plan)) }
  changed.plan
}

// `begun_from` is the revision that was saved when the editing began. Any verdict may be saved.
export mutation save_design(
  user: User,
  edit db: State,
  edit tx: Tx,
  id: Text,
  begun_from: Int,
  chalk: List<Place>,
) {
  claim if (old db).towers.row(id) is some(was) {
    succeeds
        == (access.refusal(user, was, :oversee) is none
          and chalk.size <= 60
          and design.are_apart(chalk)
          and begun_from == was.design.revision)
      and (fails
        or (db.towers.row(id) is some(now)
          and is_permutation(now.design.chalk, chalk)
          and identical(now, Tower { ..was, design: now.design })))
  }

  // Chalk costs no stones.
  claim identical(db.tallies, (old db).tallies)

  var changed = access.tower_for(db, user, id, :oversee)
  if design.flaw_in(chalk) is some(flaw) { fail calls.invalid(flaw.explained()) }
  if begun_from != changed.design.revision {
    fail calls.invalid("The saved design has changed since you began, so yours wasn't saved.")
  }

  ordered = design.in_order(chalk)
  if ordered != changed.design.chalk {
    changed.design = Design { chalk: ordered, revision: begun_from + 1 }
    db.towers.put(id, changed)
  }

  diary.record(edit db, edit tx, id, :chalked(chalk.size))
}

// Without this, a tower whose mason has left could never be finished.
export mutation take_over(user: User, edit db: State, edit tx: Tx, id: Text) {
  saved = access.tower_for(db, user, id, :take_over)
  db.towers.put(id, Tower { ..saved, mason_id: user.id })
  diary.record(edit db, edit tx, id, :took_over)
}
