// A design's verdict, and what each of its stones is waiting for.
import locale
import ../../share/design { Verdict }
import ../../share/progress { ChalkedStone }
import ../../share/stones { Place }
import ../../share/verdict_words { objected }
import ../../src/building { Worksite }

pub view DesignReport(site: Worksite, chalked: [ChalkedStone], verdict: Verdict?, on.pick: Place) {
  <div class="stack judgment" role="status">
    if verdict is some(judged) {
      <p class="status" class.success={judged is :sound} class.danger={judged is not :sound}>
        {verdict_words.title(judged)}
      </p>
      <p>{verdict_words.explained(judged, site.stones)}</p>
      if judged is :no_order(_, _) { <p class="muted">"Another order might work."</p> }
    } else {
      <p class="muted">"Nothing is chalked."</p>
    }
  </div>
  if chalked.is_empty() { return }
  <details>
    <summary>"{chalked.count(it => it.progress is :built)} of {chalked.size} built"</summary>
    <ul class="chalk-list">
      for stone in chalked {
        <li>
          <button type="button" class="plain" on.click={on.pick(stone.place)}>
            <ChalkNote site={site} stone={stone}/>
          </button>
        </li>
      }
    </ul>
  </details>
}

pub view ChalkNote(site: Worksite, stone: ChalkedStone) {
  live state = stone.progress.state()

  <span class="chalk-note is-{@state.name}">
    <span>
      <b><span aria-hidden="true">"{@state.sign} "</span>{@state.title}</b>
      " · {stone.place.named()}"
    </span>
    if reason_for(site, stone) is some(reason) { <small class="muted">{reason}</small> }
  </span>
}

fn reason_for(site: Worksite, stone: ChalkedStone) -> Text? {
  match stone.progress {
    :built | :ready => none
    :blocked => {
      other = site.stones.first_where(it => it.place.overlaps(stone.place))
        else return "It's above the height to reach."
      "Stone {other.number} is in the way."
    }
    :later(:cannot_stand(objection)) =>
      "Even once today's mortar has cured, {objected(objection, site.stones)}."
    :later(:spoils(verdict)) => verdict_words.warning(verdict, site.stones)
    :waiting(overloaded) => {
      curing = site.marks.filter(mark => overloaded.any(it => it.stone.number == mark.number))
      last = try curing.max_by(mark => mark.cures_at)
      weakest = try overloaded.first_where(it => it.stone.number == last.number)
      "It can be laid on {locale.date_time(last.cures_at)}. Until then, {objected(:unsound(weakest), site.stones)}."
    }
  }
}
