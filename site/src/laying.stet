// The card for laying a stone by hand.
import icons { Icon }
import locale
import widgets/dialog
import widgets/toasts
import ../../share/design
import ../../share/progress { ChalkedStone }
import ../../share/stones { Place, unlaid, weight_per_span }
import ../../share/verdict_words
import ../../src/building { Barrow, Worksite }
import ./design_report { ChalkNote }
import ./hand { Hand, Preview }
import ./hand_controls { Arrows, WidthPicker }

pub view LayingCard(site: Worksite, chalked: [ChalkedStone], preview: Preview?, edit hand: Hand) {
  var is_asking = false

  // It's the server that knows whether a stone would spoil the design, with whatever others have
  // just built or saved. Returns none if it would, and the builder thinks better of it.
  fn send(place: Place) -> Int? {
    var may_spoil: Int? = none
    loop {
      return await Server.building.lay(site.id, place, may_spoil) catch e {
        may_spoil = design.revision_in(e.code) else fail e
        @is_asking = true
        is_confirmed = await confirm_spoiling(e.message)
        @is_asking = false
        if is_confirmed { continue }
        return none
      }
    }
  }

  action lay(place: Place) {
    skip if running

    chosen = @hand.chosen
    number = await send(place) else return

    // The builder may have picked the next stone's place by now.
    if @hand.chosen == chosen { @hand.put_away() }
    toasts.show("You laid stone {number}.", kind: :success)
  }

  <section class="card stack laying">
    <h2><Icon name={icons.brick_wall}/>"Your stones"</h2>
    <StonesLeft barrow={site.barrow}/>
    <WidthPicker hand={edit @hand}/>
    <div class="forecast" role="status">
      if lay.running and not @is_asking {
        <p class="muted">"Spreading the mortar…"</p>
      } else if preview is some(shown) {
        <Forecast preview={shown}/>
      } else {
        <p class="muted">
          "Pick a width, and click a place in the picture. You'll see if it would hold before you lay it."
        </p>
      }
    </div>
    <Arrows plan={site.plan} hand={edit @hand}>
      <button
        class="primary end"
        disabled={@hand.chosen is none or preview?.objection is not none or site.barrow.left == 0}
        on.click={if @hand.place() is some(place) { lay(place) }}
      >
        "Lay stone"
      </button>
    </Arrows>
    <div class="stack about-the-design" role="status">
      if chalked.first_where(it => it.place == preview?.place) is some(picked) {
        <ChalkNote site={site} stone={picked}/>
      } else if preview?.spoiled is some(spoiled) {
        <small class="muted">{verdict_words.warning(spoiled, site.stones)}</small>
      }
    </div>
  </section>
}

fn confirm_spoiling(warning: Text) -> Bool {
  await dialog.confirm(
    "Lay it anyway?",
    detail: warning,
    accept: "Spoil the design",
    is_destructive: true,
  )
}

view StonesLeft(barrow: Barrow) {
  if barrow.allowance == 0 {
    <p>"The mason hasn't given you any stones for this tower."</p>
  } else {
    <div class="row pips">
      for i in 0..barrow.allowance { <i class.spent={i >= barrow.left}></i> }
      <b>"{barrow.left} of {barrow.allowance} left today"</b>
      <small class="muted end">"More at {locale.moment_time(barrow.refilled_at)}"</small>
    </div>
  }
}

// What would happen if the stone in hand were laid.
view Forecast(preview: Preview) {
  live place = preview.place

  if preview.objection is some(objection) {
    <p class="danger">{objection.explained(new_number: unlaid)}</p>
  } else if preview.spoiled is not none {
    <p class="warning">"It would hold, but would spoil the design."</p>
  } else if preview.surveyed is some(surveyed) {
    worst = surveyed.readings.map(it => it.percent()).max() else return
    <p class="success">"It would hold, with no stone over {worst}% of its limit."</p>
  }
  <small class="muted">
    "Course {@place.course}, from span {@place.left + 1} · weighs {@place.width * weight_per_span} cwt"
  </small>
}
