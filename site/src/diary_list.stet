// A tower's diary, newest first, with a form to leave a note.
import avatar { Avatar }
import drafts
import editing { Draft }
import icons { Icon }
import widgets/dialog
import widgets/relative_time { RelativeTime }
import ../../src/diary { DiaryPage, Line }
import ../../src/entry { Happening, Note }
import ./masons_mark { MasonsMark }

pub view NoteForm(id: Text, on.post) {
  var draft = Draft<Note>.blank()

  <form
    edits={edit @draft}
    key={id}
    on.submit={
      await Server.diary.write(id, form)
      form.reset()
      await on.post()
    }
  >
    <div class="row">
      <div class="note-field">
        <input
          value={edit @draft}
          aria-label="Note"
          placeholder="Leave a note for the crew"
          required
          autocomplete="off"
        />
      </div>
      <button>"Post"</button>
    </div>
    <drafts.Autosave name="note"/>
  </form>
}

pub view DiaryList(id: Text, shown: DiaryPage, is_newest: Bool, on.turn: Text?) {
  <ul class="list diary">
    for line in shown.lines {
      <DiaryLine id={id} line={line} may_erase={shown.may_erase}/>
    }
  </ul>
  <div class="row">
    if not is_newest {
      <button class="link" on.click={on.turn(none)}>"Newest"</button>
    }
    if shown.earlier is not none {
      <button class="link end" on.click={on.turn(shown.earlier)}>"Earlier"</button>
    }
  </div>
}

view DiaryLine(id: Text, line: Line, may_erase: Bool) {
  <li>
    <Avatar name={line.author}/>
    <div>
      <div class="byline">
        <p>
          <b>{line.author}</b>
          if line.recipient is some(name) { " gave {name}" }
          " {told(line.happening)}"
        </p>
        if line.is_by_mason { <MasonsMark/> }
      </div>
      if line.happening is :wrote(note) { <p class="note">{note}</p> }
    </div>
    if may_erase and line.happening is :wrote(_) {
      <button
        class="ghost icon small"
        aria-label="Erase {line.author}'s note"
        on.click={await erase(id, line)}
      >
        <Icon name={icons.eraser}/>
      </button>
    }
    <RelativeTime class="muted" at={line.at} is_past={true}/>
  </li>
}

fn erase(id: Text, line: Line) {
  if await dialog.confirm("Erase {line.author}'s note?", accept: "Erase", is_destructive: true) {
    await Server.diary.erase_note(id, line.id)
  }
}

// The rest of a sentence that begins with who did it, and whom they gave any allowance.
fn told(happening: Happening) -> Text {
  match happening {
    :founded => "broke ground."
    :laid(number, place) => "laid stone {number}, {place.width} wide, in course {place.course}."
    :spoiled(number, place) =>
      "laid stone {number}, {place.width} wide, in course {place.course}, which spoiled the design."
    :removed(number) => "removed stone {number}."
    :replanned(plan) => "changed the plan: {plan.height} courses, a bell of {plan.bell_weight} cwt and {a_day(plan.allowance)}."
    :chalked(0) => "saved the design with no stones in it."
    :chalked(stones) => "saved a design of {stones.with_noun("stone", "stones")}."
    :granted_to(_, some(stones)) | :granted(_, some(stones)) => "{a_day(stones)}."
    :granted_to(_, none) | :granted(_, none) => "the plan's allowance."
    :took_over => "took over as master mason."
    :raised => "raised the bell!"
    :wrote(_) => "wrote:"
    :erased => "wrote a note that has been erased."
  }
}

fn a_day(stones: Int) -> Text { "{stones.with_noun("stone", "stones")} a day" }
