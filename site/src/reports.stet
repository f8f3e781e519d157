// What everyone can read about a tower, beside its picture.
import calls
import icons { Icon }
import locale
import widgets/dialog
import ../../share/bell
import ../../share/moves { Objection }
import ../../share/survey { Survey }
import ../../src/building { Worksite }
import ../../src/oversight
import ./masonry { strain_at }
import ./user_text { UserText }

// The picture's loads count a stone that's being previewed, and these reports don't. The line is
// always there, so that the page doesn't jump as the pointer crosses the picture.
view AsOfToday(is_previewing: Bool) {
  <p class="muted as-of-today">
    if is_previewing { "Today, without your stone" } else { "Today" }
  </p>
}

pub view Figures(site: Worksite, surveyed: Survey, is_previewing: Bool) {
  <AsOfToday is_previewing={is_previewing}/>
  <dl class="stats">
    <div><dt>"Courses"</dt><dd>"{bell.top_course(site.stones)} of {site.plan.height}"</dd></div>
    <div>
      <dt>"Stones still curing"</dt>
      <dd>"{site.stones.count(it => it.is_fresh)} of {site.stones.size}"</dd>
    </div>
    <div><dt>"Weight above"</dt><dd>"{weight_above(site).with_commas()} cwt"</dd></div>
    <div>
      <dt>"Load on the ground"</dt>
      <dd>"{surveyed.on_ground.sum(it => it.weight).with_commas()} cwt"</dd>
    </div>
  </dl>
}

fn weight_above(site: Worksite) -> Int {
  site.stones.sum(it => it.weight())
    + (if site.raised_at is none { 0 } else { site.plan.bell_weight })
}

pub view MostBurdened(surveyed: Survey, is_previewing: Bool, on.inspect: Int) {
  <section class="card stack burdened">
    <h2><Icon name={icons.weight}/>"Most burdened"</h2>
    <AsOfToday is_previewing={is_previewing}/>
    if surveyed.readings.is_empty() { <p class="muted">"No stone has been laid yet."</p> }
    <ol>
      for reading in surveyed.most_burdened(5) key reading.stone.number {
        <li class="strain-{strain_at(reading.percent()).name}">
          <button
            class="plain burden"
            aria-label="Inspect stone {reading.stone.number}"
            on.click={on.inspect(reading.stone.number)}
          >
            <b>"Stone {reading.stone.number}"</b>
            <small class="muted">
              "{reading.load.weight} of {reading.stone.limit()} cwt"
              if reading.stone.is_fresh { ", fresh" }
            </small>
            <span class="number">"{reading.percent()}%"</span>
            <span class="gauge"><span style.width="{reading.percent()}%"></span></span>
          </button>
        </li>
      }
    </ol>
  </section>
}

pub view BellReport(site: Worksite, is_previewing: Bool) {
  <section class="card stack bell-report">
    <h2>
      <Icon name={icons.bell}/>
      "The bell"
      <small class="muted end">"{site.plan.bell_weight} cwt"</small>
    </h2>
    if site.raised_at is some(raised_at) {
      <p>
        "It was raised on {locale.moment_date(raised_at)}, and the tower is finished. Thank you, all!"
      </p>
    } else {
      <AsOfToday is_previewing={is_previewing}/>
      <BellTrial site={site}/>
      if bell.can_be_raised(site.plan, site.stones) { <Raising site={site}/> }
    }
  </section>
}

view BellTrial(site: Worksite) {
  live to_go = site.plan.height - bell.top_course(site.stones)

  match bell.try_on(site.plan, site.stones) {
    :no_seat(bare) => {
      <p class="status">"The top can't carry it yet."</p>
      <p>"It needs stone under all four of its spans, and the top course leaves {bare} bare."</p>
    }
    :too_weak(reading) => {
      <p class="status danger">"The top couldn't carry it, even when cured."</p>
      <p>{Objection.unsound(reading).explained()}</p>
    }
    :curing(numbers) => {
      <p class="status warning">"The top could carry it once it cures."</p>
      if site.marks.filter(it => numbers.has(it.number)).map(it => it.cures_at).max()
          is some(cured_at) {
        <p>"The mortar will be strong enough on {locale.date_time(cured_at)}."</p>
      }
    }
    :carries => <p class="status success">"The top could carry it now."</p>
  }
  if @to_go > 0 {
    <p class="muted">"{@to_go.with_noun("course", "courses")} still to build."</p>
  }
}

view Raising(site: Worksite) {
  live decision = calls.deciding_on(site.plan)

  if site.may_oversee {
    <button
      class="primary"
      on.click={
        detail = "That finishes the tower. No stone can be laid or removed afterward."
        if await dialog.confirm("Raise the bell?", detail: detail, accept: "Raise it") {
          await Server.oversight.raise_bell(site.id, @decision.seen)
        }
      }
    >
      "Raise the bell"
    </button>
  } else {
    <p>"The tower is ready for " <UserText text={site.mason}/> " to raise it."</p>
  }
}
