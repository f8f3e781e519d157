// The side view of a tower that's being built.
import ../../share/design { Verdict }
import ../../share/progress { ChalkedStone }
import ../../share/stones { Place, unlaid }
import ../../share/survey { Reading, Survey }
import ../../src/building { Worksite }
import ./chalk_marks { ChalkButton, ChalkOverStone, KeyToSigns, star }
import ./hand { Hand, Preview }
import ./hand_controls { Grid }
import ./landscape { Landscape }
import ./masonry { Balance, Belfry, GroundLoads, LoadedStone, Outline }

// While a stone is in hand, this shows the loads as they would be with it.
pub view Elevation(
  site: Worksite,
  surveyed: Survey,
  chalked: [ChalkedStone],
  counted: [Place],
  verdict: Verdict?,
  preview: Preview?,
  inspected: Reading?,
  edit hand: Hand,
) {
  live shown = preview?.surveyed else surveyed

  <figure class="framed">
    <p class="whose-loads" class.previewed={preview?.surveyed is not none}>
      if preview?.surveyed is none { "Today's loads" } else { "Preview: the loads with your stone" }
    </p>
    <Landscape
      plan={site.plan}
      courses={chalk_marks.courses_to_show(site.plan, chalked)}
      class="elevation"
      role="group"
      aria-label="Side view of the tower"
    >
      <Belfry plan={site.plan} is_raised={site.raised_at is not none}/>
      if site.raised_at is none { <Grid height={site.plan.height} hand={edit @hand}/> }
      for stone in chalked if stone.progress is not :built {
        <ChalkButton
          stone={stone}
          is_counted={counted.has(stone.place)}
          on.pick={@hand.pick(stone.place)}
        />
      }
      for reading in @shown.readings if reading.stone.number != unlaid key reading.stone.number {
        stone = reading.stone
        <LoadedStone
          reading={reading}
          role="button"
          tabindex="0"
          aria-label="Stone {stone.number}, in course {stone.place.course}"
          on.click={@hand.inspect(stone.number)}
          on.keydown.enter={@hand.inspect(stone.number)}
        />
      }
      <ChalkOverStone plan={site.plan} chalked={chalked} verdict={verdict}/>
      <GroundLoads loads={@shown.on_ground}/>
      if preview is some(held) {
        <StoneInHand preview={held} is_set_down={@hand.chosen is not none}/>
      }
      if inspected is some(reading) {
        <g class="picked"><Outline place={reading.stone.place}/><Balance reading={reading}/></g>
      }
    </Landscape>
    <Legend has_chalk={not chalked.is_empty()}/>
  </figure>
}

// The plumb bob hangs from the stone that would give way, or else from the one in hand.
view StoneInHand(preview: Preview, is_set_down: Bool) {
  <g
    class="in-hand"
    class.hovering={not is_set_down}
    class.refused={preview.objection is not none}
    class.spoiling={preview.spoiled is not none}
  >
    <Outline place={preview.place}/>
    surveyed = preview.surveyed else return
    watched = surveyed.fault()?.stone.number else unlaid
    if surveyed.reading_of(watched) is some(reading) { <Balance reading={reading}/> }
  </g>
}

view Legend(has_chalk: Bool) {
  <figcaption class="row muted">
    <span><i class="strain-light"></i>"Lightly loaded"</span>
    <span><i class="strain-heavy"></i>"From 50%"</span>
    <span><i class="strain-critical"></i>"From 80%"</span>
    <span><i class="strain-light fresh"></i>"Fresh mortar"</span>
    <span>"◆ Center of a load"</span>
    <span>"▾ Ground load, in cwt"</span>
    if has_chalk {
      <KeyToSigns/>
      <span>"{star} Ready, for your next press"</span>
    }
  </figcaption>
}
