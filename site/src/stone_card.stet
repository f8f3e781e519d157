// All about one stone, with the mason's button to remove it.
import icons { Icon }
import locale
import widgets/dialog
import widgets/relative_time { RelativeTime }
import widgets/toasts
import ../../share/moves
import ../../share/survey { Reading }
import ../../src/building { Worksite }
import ../../src/oversight
import ./masons_mark { MasonsMark }
import ./user_text { UserText }

pub view StoneCard(site: Worksite, reading: Reading, on.close) {
  live stone = reading.stone

  <section class="card stack inspected">
    <h2>
      <Icon name={icons.search}/>
      "Stone {@stone.number}"
      <button class="ghost icon small end" aria-label="Close" on.click={on.close()}>
        <Icon name={icons.x}/>
      </button>
    </h2>
    mark = site.marks.first_where(it => it.number == @stone.number) else return
    <div class="byline">
      <p class="muted">
        "Laid by "
        if mark.is_mine { "you" } else { <UserText text={mark.builder}/> }
        ", "
        <RelativeTime at={mark.laid_at} is_past={true}/>
      </p>
      if mark.is_by_mason { <MasonsMark/> }
    </div>
    <dl>
      <dt>"Its own weight"</dt><dd>"{@stone.weight()} cwt"</dd>
      <dt>"From above"</dt><dd>"{reading.load.weight - @stone.weight()} cwt"</dd>
      <dt>"Room for"</dt><dd>"{@stone.limit() - reading.load.weight} cwt more"</dd>
      <dt>"Mortar"</dt>
      <dd>
        if @stone.is_fresh { "Cures {locale.date_time(mark.cures_at)}" } else { "Cured" }
      </dd>
    </dl>
    if site.may_oversee { <Removal site={site} number={@stone.number}/> }
  </section>
}

view Removal(site: Worksite, number: Int) {
  live objection = moves.objection_to(site.plan, site.stones.filter(it => it.number != number))

  if @objection is some(reason) { <p class="muted">"It has to stay. {reason.explained()}"</p> }
  <button class="danger" disabled={@objection is not none} on.click={await remove(site.id, number)}>
    "Remove stone"
  </button>
}

fn remove(tower_id: Text, number: Int) {
  detail = "Its builder won't get it back."
  if await dialog.confirm(
    "Remove stone {number}?",
    detail: detail,
    accept: "Remove",
    is_destructive: true,
  ) {
    await Server.oversight.remove_stone(tower_id, number)
    toasts.show("You removed stone {number}.")
  }
}
