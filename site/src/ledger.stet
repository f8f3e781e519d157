// The diary and the crew, in tabs under a tower's picture.
import widgets/tabs
import ../../src/building { Worksite }
import ../../src/crew
import ../../src/diary
import ../../src/people
import ./crew_table { CrewTable }
import ./diary_list { DiaryList, NoteForm }

table Book | label: Str {
  diary    | "Diary"
  crew     | "Crew"
}

pub view Ledger(site: Worksite) {
  var open_book = Book.diary

  // The arrow keys change tabs here, so they mustn't also move the stone in hand.
  <div class="stack" role="presentation" on.keydown={event.stop_propagation()}>
    <tabs.Tabs
      id="ledger"
      aria-label="Records"
      items={Book.all}
      selected={@open_book}
      on.select={@open_book = value}
    >
      view label(book) { {book.label} }
    </tabs.Tabs>
    <tabs.Panel id="ledger" class="stack">
      match @open_book {
        :diary => <DiaryPanel id={site.id}/>
        :crew if site.may_oversee => <MasonsCrewPanel site={site}/>
        :crew => <CrewPanel site={site} emails={Map()}/>
      }
    </tabs.Panel>
  </div>
}

view DiaryPanel(id: Text) {
  var before: Text? = none
  var only_notes = false
  live fetched = Server.diary.newest(id, @before, @only_notes)

  <NoteForm id={id} on.post={@before = none}/>
  <label>
    <input type="checkbox" role="switch" checked={edit @only_notes} on.change={@before = none}/>
    "Only notes"
  </label>
  if @fetched is some(shown) {
    if shown.lines.is_empty() { <p class="muted">"Nobody has written a note yet."</p> }
    <DiaryList id={id} shown={shown} is_newest={@before is none} on.turn={@before = value}/>
  }
}

// Anyone can join under any name, so the mason goes by addresses, which only masons may ask for.
view MasonsCrewPanel(site: Worksite) {
  live everyone = Server.people.list()

  <CrewPanel site={site} emails={Map.of(@everyone else [], person => (person.id, person.email))}/>
}

view CrewPanel(site: Worksite, emails: Map<Text, Text>) {
  live fetched = Server.crew.list(site.id)

  if @fetched is some(workers) {
    <CrewTable site={site} workers={workers} emails={emails}/>
  }
}
