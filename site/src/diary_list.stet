// A tower's diary, newest first, with a form to leave a note.
import avatar { Avatar }
import drafts
import editing { Draft }
import icons { Icon }
import widgets/dialog
import widgets/relative_time { RelativeTime }
import ../../src/diary { DiaryPage, Line, NamedHappening }
import ../../src/entry { Note }
import ./masons_mark { MasonsMark }
import ./user_text { UserText }

pub view NoteForm(id: Text, on.post) {
  var draft = Draft<Note>.blank()

  <form
    edits={edit @draft}
    key={id}
    on.submit={
      await Server.diary.write(id, form)
      form.reset()
      await on.post()
    }
  >
    <div class="row">
      <div class="note-field">
        <input
          value={edit @draft}
          aria-label="Note"
          placeholder="Leave a note for the crew"
          required
          autocomplete="off"
        />
      </div>
      <button>"Post"</button>
    </div>
    <drafts.Autosave name="note"/>
  </form>
}

pub view DiaryList(id: Text, shown: DiaryPage, is_newest: Bool, on.turn: Text?) {
  var erasing: Line? = none

  <ul class="list diary">
    for line in shown.lines {
      <DiaryLine line={line} may_erase={shown.may_erase} on.erase={@erasing = line}/>
    }
  </ul>
  <div class="row">
    if not is_newest {
      <button class="link" on.click={on.turn(none)}>"Newest"</button>
    }
    if shown.earlier is not none {
      <button class="link end" on.click={on.turn(shown.earlier)}>"Earlier"</button>
    }
  </div>
  if @erasing is some(picked) {
    // Its author may have been renamed since, or newer lines may have pushed it off this page.
    line = shown.lines.first_where(it => it.id == picked.id) else picked
    <EraseDialog id={id} line={line} on.close={@erasing = none}/>
  }
}

view DiaryLine(line: Line, may_erase: Bool, on.erase) {
  <li>
    <Avatar name={line.author}/>
    <div>
      <div class="byline">
        <p><b><UserText text={line.author}/></b> " " <Told happening={line.happening}/></p>
        if line.is_by_mason { <MasonsMark/> }
      </div>
      if line.happening is :wrote(note) { <p class="note"><UserText text={note}/></p> }
    </div>
    if may_erase and line.happening is :wrote(_) {
      <button
        class="ghost icon small"
        aria-label="Erase {line.author}'s note"
        on.click={on.erase()}
      >
        <Icon name={icons.eraser}/>
      </button>
    }
    <RelativeTime class="muted" at={line.at} is_past={true}/>
  </li>
}

// `dialog.confirm` only takes plain text, which wouldn't keep the name to its own place.
view EraseDialog(id: Text, line: Line, on.close) {
  <dialog.AlertDialog class="confirm" aria-labelledby="erase-title" on.close={on.close()}>
    <h2 id="erase-title">"Erase " <UserText text={line.author}/>"'s note?"</h2>
    <div class="confirm-buttons">
      <button autofocus on.click={on.close()}>"Cancel"</button>
      <button
        class="danger"
        on.click={
          on.close()
          await Server.diary.erase_note(id, line.id)
        }
      >
        "Erase"
      </button>
    </div>
  </dialog.AlertDialog>
}

// The rest of a sentence that begins with who did it.
view Told(happening: NamedHappening) {
  match happening {
    :founded => "broke ground."
    :laid(number, place) => "laid stone {number}, {place.width} wide, in course {place.course}."
    :spoiled(number, place) => {
      "laid stone {number}, {place.width} wide, in course {place.course}, which spoiled the design."
    }
    :removed(number) => "removed stone {number}."
    :replanned(plan) => {
      "changed the plan: {plan.height} courses, a bell of {plan.bell_weight} cwt and {a_day(plan.allowance)}."
    }
    :chalked(0) => "saved the design with no stones in it."
    :chalked(stones) => "saved a design of {stones.with_noun("stone", "stones")}."
    :granted(name, stones) => {
      "gave " <UserText text={name}/> " {stones.map(it => a_day(it)) else "the plan's allowance"}."
    }
    :took_over => "took over as master mason."
    :raised => "raised the bell!"
    :wrote(_) => "wrote:"
    :erased => "wrote a note that has been erased."
    :granted_to(_, _) => {}  // NamedHappening rules this out, but a match has to list it.
  }
}

fn a_day(stones: Int) -> Text { "{stones.with_noun("stone", "stones")} a day" }
