// An entry in a tower's diary, as it's saved.
import server/store
import ../share/plan { Allowance, Plan }
import ../share/stones { Place }
import ./tower { day_of }

pub type Note = Text
  where not it.is_blank() and it.char_count() <= 300, "Write a note of up to 300 characters."

// A name can change, so an allowance is saved by its builder's id, as `granted_to`. The page gets
// it by name, as `granted`, which is also how earlier releases saved it.
pub type Happening =
  | founded
  | laid(number: Int, place: Place)
  | removed(number: Int)
  | replanned(Plan)
  | granted(builder_name: Text, stones: Allowance?)
  | took_over
  | raised
  | wrote(Note)
  | erased
  | chalked(stones: Int)
  | spoiled(number: Int, place: Place)
  | granted_to(builder_id: Text, stones: Allowance?)

pub data Entry { author_id: Text, at: Moment, happening: Happening }

// Finds notes by their author and day.
pub data EntryIndexes { notes: store.Index<(Text, Int)> }

pub EntryIndexes is store.Indexes<(Text, Text), Entry> {
  fn add_keys(edit self, _key: (Text, Text), saved: Entry) {
    if saved.happening is :wrote(_) | :erased { @notes.add((saved.author_id, day_of(saved.at))) }
  }
}
