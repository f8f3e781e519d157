// What the server saves, and the rules that it follows. Rows are held in memory, and each change is
// synced to a log on disk before the reply is sent.
import server/members
import server/saved_state
import server/store
import ./entry { Entry, EntryIndexes }
import ./roles { Role }
import ./rules { all_edits }
import ./tower { Tower }

// A form shows the message that follows each `where`.
pub type UserName = Text
  where not it.is_blank() and it.char_count() <= 100, "Enter a name of up to 100 characters."

// Everyone who has signed in may see all of these rows, so no table is private.
pub type State {
  // By user id. Show these to others, and not email addresses.
  pub names: store.Table<Text, UserName> = store.Table(),
  pub towers: store.Table<Text, Tower> = store.Table(),  // by id

  // How many stones have been laid, by the tower, the builder and the day.
  pub tallies: store.Table<(Text, Text, Int), Size> = store.Table(),

  // By the tower, and then an id that sorts by time.
  pub diary: store.Table<(Text, Text), Entry, store.InMemory, EntryIndexes> = store.Table(),

  // Of those whose invitations were deleted, by user id, since a diary may still mention them.
  pub withdrawn_names: store.Table<Text, UserName> = store.Table(),
}

pub State is store.Tables

pub fn State.laid_on(self, day: Int, tower_id: Str, builder_id: Str) -> Size {
  @tallies.get((tower_id, builder_id, day)) else 0
}

spec fn State.is_valid(self) -> Bool {
  every id: Text {
    if @towers.row(id) is some(saved) { saved.has_rising_numbers() }
  }
}

pub proof fn new_state_is_valid() { claim State {}.is_valid() }

pub const database = saved_state.Database<State>.new()

// Users sign in with an email address that they've shown is theirs. Their session is in a cookie.
pub const store_options: saved_state.Options = saved_state.Options {
  members: members.Options {
    token_transport: :cookie,
    names: :confirmed_emails,
    // So that an admin who leaves can be removed by another.
    top_role: Role.admin.rank(),
  },
}

pub State is saved_state.Stored {
  keeps_members = true
  keeps_jobs = true
  staff_role = Role.mason.rank()  // The lowest rank for an export that takes `Staff`.

  // This runs after every change, whichever mutation, job or sign-up made it. If a rule is broken,
  // nothing is saved. state.tests breaks each one on purpose.
  fn rules(before: State, after: State, edit tx: saved_state.Tx) {
    // A new table won't compile until it's listed here. Give it a rule, or write `name: _`.
    State { names, towers, tallies: _, diary, withdrawn_names } = after

    only_own_name = names.all_changes(before.names, (member_id, _, _) => member_id == tx.user_id)
    tx.guard_rule(
      "only a mason can set someone else's name",
      only_own_name or tx.role >= Role.mason.rank(),
    )

    none_renamed = names.all_changes(
      before.names,
      (member_id, was, _) => was is none or tx.members.get(member_id)?.invited != false,
    )
    tx.guard_rule(
      "only an admin renames someone who has joined",
      none_renamed or tx.role >= Role.admin.rank(),
    )

    kept_last_names = tx.keeps_rule(
      "a deleted invitation keeps the name that it had",
      withdrawn_names.all_changes(
        before.withdrawn_names,
        (id, _, now) => now is not none and now == before.names.get(id),
      ),
    )
    proved require kept_last_names

    kept_founding = tx.keeps_rule(
      "only a mason founds a tower, which starts empty and is never deleted",
      towers.all_changes(before.towers, (_, was, now) => rules.is_founded_and_kept(was, now, tx)),
    )
    proved require kept_founding

    kept_ground = tx.keeps_rule(
      "a new or changed plan has firm ground",
      towers.all_changes(before.towers, (_, was, now) => rules.is_planned_on_ground(was, now)),
    )
    proved require kept_ground

    kept_standing = tx.keeps_rule(
      "no stone is overloaded, off balance, too high or in another's place",
      all_edits(before, after, (_, was, now) => rules.still_stands(was, now, tx)),
    )
    proved require kept_standing

    kept_marks = tx.keeps_rule(
      "a stone is never backdated or put in someone else's name",
      all_edits(before, after, (_, was, now) => rules.is_marked_truly(was, now, tx)),
    )
    proved require kept_marks

    kept_numbers = tx.keeps_rule(
      "a stone's number is never used again",
      all_edits(before, after, (_, was, now) => rules.gives_new_numbers(was, now)),
    )
    proved require kept_numbers

    // So no mutation is ever stopped by `invariants`.
    if not tx.skips_proof {
      proved require if before.is_valid() { after.is_valid() }
    }

    kept_allowances = tx.keeps_rule(
      "nobody lays more stones in a day than their allowance",
      rules.is_within_allowances(before, after, tx),
    )
    proved require kept_allowances

    kept_oversight = tx.keeps_rule(
      "only a tower's mason removes a stone, changes its plan, design or allowances, or raises its bell",
      all_edits(before, after, (_, was, now) => rules.is_overseen_by_its_mason(was, now, tx)),
    )
    proved require kept_oversight

    kept_chalk = tx.keeps_rule(
      "a design has at most 60 stones, none of which overlap, and each change is a new revision",
      all_edits(before, after, (_, was, now) => rules.is_chalked_properly(was, now)),
    )
    proved require kept_chalk

    kept_masons = tx.keeps_rule(
      "only an admin takes over a tower",
      all_edits(before, after, (_, was, now) => rules.keeps_its_mason(was, now, tx)),
    )
    proved require kept_masons

    kept_finish = tx.keeps_rule(
      "the bell is only raised now, on a tower that's ready, which then never changes",
      all_edits(before, after, (_, was, now) => rules.is_finished_properly(was, now, tx)),
    )
    proved require kept_finish

    kept_diary = tx.keeps_rule(
      "the diary is never forged or rewritten, though a tower's mason or an admin may erase a note",
      diary.all_changes(
        before.diary,
        (ids, was, now) => rules.is_honest_entry(was, now, before.towers.get(ids.0), tx),
      ),
    )
    proved require kept_diary
  }

  // This also runs at a start, on rows that another release saved.
  fn invariants(before: State, after: State, edit checks: saved_state.Checks) {
    are_in_order =
      after.towers.all_changes(before.towers, (_, _, now) => now?.is_numbered_in_order() != false)
    checks.guard_rule(
      "a tower's stones have distinct numbers, in the order that they were laid",
      are_in_order,
    )

    proved require if before.is_valid() and checks.have_passed() { after.is_valid() }
  }
}
