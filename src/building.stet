// One tower's worksite, and the work that's done there.
import calls
import server/backend { Now, Tx, User }
import ../share/design { Design }
import ../share/plan { Plan }
import ../share/stones { Place, Stone }
import ../share/verdict_words
import ./access
import ./account
import ./diary
import ./entry { Happening }
import ./press { Counted, Report }
import ./state { State }
import ./tower { LaidStone, Tower, day_of, start_of }

// Who laid a stone, and when.
pub data Mark {
  key number: Int,
  builder: Text,
  is_mine: Bool,
  is_by_mason: Bool,
  laid_at: Moment,
  cures_at: Moment,
}

// The user's own stones for today.
pub data Barrow { left: Int, allowance: Int, refilled_at: Moment }

pub data Worksite {
  id: Text,
  plan: Plan,
  mason: Text,
  stones: List<Stone>,
  marks: List<Mark>,
  design: Design,  // A finished tower shows no chalk.
  barrow: Barrow,
  raised_at: Moment?,
  may_oversee: Bool,
  may_take_over: Bool,
}

export query worksite(user: User, db: State, now: Now, id: Text) -> Worksite {
  claim if succeeds and db.towers.row(id) is some(its_tower) {
    result.marks.size == its_tower.stones.size and every i, stone in its_tower.stones {
      result.marks[i].number == stone.number
        and result.marks[i].is_by_mason == (stone.builder_id == its_tower.mason_id)
    }
  }

  saved = access.tower_for(db, user, id, :see)
  Worksite {
    id,
    plan: saved.plan,
    mason: account.name_of(db, saved.mason_id),
    stones: saved.stones_at(now),
    marks: saved.stones.map(stone => mark_of(db, saved, stone, user.id)),
    design: if saved.raised_at is none { saved.design } else { Design {} },
    barrow: barrow_of(db, id, saved, user.id, now),
    raised_at: saved.raised_at,
    may_oversee: access.refusal(user, saved, :oversee) is none,
    may_take_over: access.refusal(user, saved, :take_over) is none,
  }
}

fn mark_of(db: State, saved: Tower, stone: LaidStone, user_id: Str) -> Mark {
  Mark {
    number: stone.number,
    builder: account.name_of(db, stone.builder_id),
    is_mine: stone.builder_id == user_id,
    is_by_mason: stone.builder_id == saved.mason_id,
    laid_at: stone.laid_at,
    cures_at: stone.cures_at(),
  }
}

fn barrow_of(db: State, id: Str, saved: Tower, user_id: Str, now: Moment) -> Barrow {
  Barrow {
    left: stones_left(db, id, saved, user_id, now),
    allowance: saved.allowance_of(user_id),
    refilled_at: start_of(day_of(now) + 1),
  }
}

// The mason may have cut an allowance to less than its builder has laid today.
fn stones_left(db: State, id: Str, saved: Tower, builder_id: Str, now: Moment) -> Int {
  max(0, saved.allowance_of(builder_id) - db.laid_on(day_of(now), id, builder_id))
}

fn add_to_tally(edit db: State, id: Str, builder_id: Str, now: Moment, count: Size) {
  today = day_of(now)
  db.tallies.put((id, builder_id, today), db.laid_on(today, id, builder_id) + count)
}

// The page sends only the place. It's judged against the tower as it's saved, whatever the
// builder's screen showed, and a refusal undoes the whole change. Returns the new stone's number.
// `may_spoil` is the revision of the design that the builder has agreed to spoil, if they have.
export mutation lay(
  user: User,
  edit db: State,
  edit tx: Tx,
  id: Text,
  place: Place,
  may_spoil: Int? = none,
) -> Int {
  spec today = day_of(old tx.now)
  spec laid = (old db).laid_on(today, id, user.id)

  // A sound stone within the allowance is always accepted, unless it would spoil the design without
  // its builder's word. It goes where it was put, and costs one.
  claim if (old db).towers.row(id) is some(was) {
    built = was.with_stone(place, user.id, old tx.now)
    succeeds
        == (was.raised_at is none
          and laid < was.allowance_of(user.id)
          and built.stands_at(old tx.now)
          and (was.spoiled_by(place) is none or may_spoil == was.design.revision))
      and (fails or (db.towers.row(id) is some(now) and identical(now, built)))
  }

  // Whatever was saved or built just before, a sound design stays sound without that word.
  claim if succeeds and (old db).towers.row(id) is some(was) and db.towers.row(id) is some(now) {
    may_spoil == was.design.revision or was.verdict() != :sound or now.verdict() == :sound
  }

  claim if succeeds { db.laid_on(today, id, user.id) == laid + 1 }

  saved = access.tower_for(db, user, id, :build)
  spend_a_stone(edit db, id, saved, user.id, tx.now)

  changed = saved.with_stone(place, user.id, tx.now)
  number = changed.last_number
  if changed.objection_at(tx.now) is some(objection) {
    fail calls.invalid(objection.explained(new_number: number))
  }

  spoiled = saved.spoiled_by(place)
  if spoiled is some(verdict) and may_spoil != saved.design.revision {
    warning = verdict_words.warning(verdict, saved.stones_at(tx.now))
    fail calls.invalid(warning).with_code(design.spoiling_code(saved.design.revision))
  }

  db.towers.put(id, changed)
  happening: Happening = if spoiled is none {
    :laid(number, place)
  } else {
    :spoiled(number, place)
  }

  diary.record(edit db, edit tx, id, happening)
  number
}

fn spend_a_stone(edit db: State, id: Str, saved: Tower, builder_id: Str, now: Moment) {
  if saved.allowance_of(builder_id) == 0 {
    fail calls.forbidden("The mason hasn't given you any stones for this tower.")
  }

  if stones_left(db, id, saved, builder_id, now) == 0 {
    fail calls.invalid("You've laid all your stones for today.")
  }

  add_to_tally(edit db, id, builder_id, now, 1)
}

// Lays those of the counted stones that are Ready when their turn comes. The page sends the places,
// and not a number of them, so that no other stone can take the place of one that's passed over.
export mutation lay_ready(
  user: User,
  edit db: State,
  edit tx: Tx,
  id: Text,
  counted: Counted,
) -> Report {
  spec day = day_of(old tx.now)
  claim succeeds == ((old db).towers.row(id) is some(was) and was.raised_at is none)

  // It lays only stones that were counted and are chalked, and reports just those as laid.
  claim if succeeds and (old db).towers.row(id) is some(was) {
    db.towers.row(id) is some(now)
      and press.has_gained(was, now, result.laid, user.id, old tx.now)
      and (every place in result.laid { counted.has(place) and was.design.chalk.has(place) })
      and (was.verdict() != :sound or now.verdict() == :sound)
  }

  // No stone is passed over without cause.
  claim if succeeds and (old db).towers.row(id) is some(was) {
    left = max(0, was.allowance_of(user.id) - (old db).laid_on(day, id, user.id))
    db.towers.row(id) is some(now)
      and identical(now, press.after_press(was, counted, left, user.id, old tx.now))
  }

  // It names each of the rest, and costs exactly as many stones as it lays.
  claim if succeeds {
    is_permutation(result.laid + result.passed_over.map(it => it.place), counted)
      and db.laid_on(day, id, user.id) == (old db).laid_on(day, id, user.id) + result.laid.size
  }

  var built = access.tower_for(db, user, id, :build)
  (left, last_number) = (stones_left(db, id, built, user.id, tx.now), built.last_number)
  report = press.lay_in_turn(edit built, counted, left, user.id, tx.now)
  if report.laid.is_empty() { return report }

  db.towers.put(id, built)
  add_to_tally(edit db, id, user.id, tx.now, report.laid.size)
  for i, place in report.laid {
    diary.record(edit db, edit tx, id, :laid(last_number + 1 + i, place))
  }

  report
}
