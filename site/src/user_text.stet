// A name or a note, which may be any text at all. Always draw one with these, so that it can't
// reorder the words around it or draw over them.
import notices { Notices }

pub view UserText(text: Str) { <bdi><span>{text}</span></bdi> }

// Put this after the field for a draft's `name`. If someone else has changed that, Stet's message
// quotes what they saved.
pub view NameNotices() {
  <Notices field="name">
    view show(notice) {
      <small class="field-error">
        if around_quotes(notice.text) is some((before, quoted, after)) {
          "{before}“"<UserText text={quoted}/>"”{after} "
        } else {
          "{notice.text} "
        }
        if not notice.quote.is_empty() { <UserText text={notice.quote}/> }
        <notices.Buttons notice={notice}/>
      </small>
    }
  </Notices>
}

// Stet leaves `notice.quote` empty for a value as short as a name, and puts it in the message,
// as in "This changed to “NAME” while you were editing." So it has to be cut out, to be drawn by
// `UserText`. A name may have quotation marks of its own, so this goes by the outermost.
fn around_quotes(message: Str) -> (Str, Str, Str)? {
  (before, some(rest)) = message.cut_text("“") else return none
  (quoted, some(after)) = rest.cut_last_text("”") else return none
  (before, quoted, after)
}
