// Each tower's diary, which has all that's been done to it and the notes that its builders leave.
import calls
import server/backend { Tx, User }
import ./access
import ./account
import ./entry { Entry, Happening, Note }
import ./roles { Role }
import ./state { State }
import ./tower { day_of }

const page_size = 15

// This keeps one person from burying the diary, or filling the server.
const notes_a_day = 50

pub fn record(edit db: State, edit tx: Tx, tower_id: Str, happening: Happening) {
  db.diary.insert((tower_id, tx.new_id()), Entry { author_id: tx.user_id, at: tx.now, happening })
}

// A happening as the page gets it. An allowance has its builder's name, however it was saved.
pub type NamedHappening = Happening where it is not :granted_to(_, _)

pub data Line {
  key id: Text,
  author: Text,
  is_by_mason: Bool,
  at: Moment,
  happening: NamedHappening,
}

// `earlier` is what to pass as `before` for the following page, if there is one.
pub data DiaryPage { lines: List<Line>, earlier: Text?, may_erase: Bool }

export query newest(
  user: User,
  db: State,
  id: Text,
  before: Text?,
  only_notes: Bool = false,
) -> DiaryPage {
  claim if succeeds and db.towers.row(id) is some(its_tower) {
    every line in result.lines {
      db.diary.row((id, line.id)) is some(row)
        and line.is_by_mason == (row.author_id == its_tower.mason_id)
    }
  }

  saved = access.tower_for(db, user, id, :see)
  found = db.diary.all().under(id).reversed().page(before else "", page_size, (ids, row) => {
    if only_notes and row.happening is not :wrote(_) | :erased { return none }
    some(Line {
      id: ids.1,
      author: account.name_of(db, row.author_id),
      is_by_mason: row.author_id == saved.mason_id,
      at: row.at,
      happening: named(db, row.happening),
    })
  })

  DiaryPage {
    lines: found.items,
    earlier: found.next,
    may_erase: access.refusal(user, saved, :erase_note) is none,
  }
}

fn named(db: State, happening: Happening) -> NamedHappening {
  :granted_to(builder_id, stones) = happening else return happening
  :granted(account.name_of(db, builder_id), stones)
}

export mutation write(user: User, edit db: State, edit tx: Tx, id: Text, note: Note) {
  _ = access.tower_for(db, user, id, :write_note)
  if db.diary.count_by(it => it.notes, (user.id, day_of(tx.now))) >= notes_a_day {
    fail calls.invalid("You've written {notes_a_day} notes today. Save the rest for tomorrow.")
  }

  record(edit db, edit tx, id, :wrote(note))
}

export mutation erase_note(user: User, edit db: State, id: Text, entry_id: Text) {
  // No note is beyond an admin's reach, whatever has become of its tower or that tower's mason.
  claim if (old db).towers.row(id) is some(its_tower)
      and (old db).diary.row((id, entry_id)) is some(was)
      and was.happening is :wrote(_) {
    is_its_mason = user.id == its_tower.mason_id and user.role >= Role.mason.rank()
    succeeds == (is_its_mason or user.role >= Role.admin.rank())
      and (fails
        or (db.diary.row((id, entry_id)) is some(now)
          and now == Entry { ..was, happening: :erased }))
  }

  claim identical(db, State { ..old db, diary: db.diary })

  _ = access.tower_for(db, user, id, :erase_note)
  saved = db.diary.get((id, entry_id)) else fail calls.not_found("There's no such note.")
  if saved.happening is :erased { return }
  if saved.happening is not :wrote(_) { fail calls.forbidden("Only a note can be erased.") }
  db.diary.put((id, entry_id), Entry { ..saved, happening: :erased })
}
