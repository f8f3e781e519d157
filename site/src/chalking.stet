// The picture and the controls for chalking stones and rubbing them out.
import icons { Icon }
import ../../share/design { Verdict, max_chalked }
import ../../share/plan { Plan }
import ../../share/progress { ChalkedStone }
import ../../share/stones { Place }
import ../../share/survey { Survey }
import ../../src/building { Worksite }
import ./chalk_marks { ChalkButton, ChalkOverStone, KeyToSigns }
import ./hand { Hand }
import ./hand_controls { Arrows, Grid, WidthPicker }
import ./landscape { Landscape }
import ./masonry { Belfry, LoadedStone, Outline }

// Chalk goes over the standing stones here, so that any of it can be picked and rubbed out.
pub view Slate(site: Worksite, chalked: [ChalkedStone], verdict: Verdict?, edit hand: Hand) {
  live surveyed = Survey(site.plan.ground, site.stones)

  <figure class="framed">
    <Landscape
      plan={site.plan}
      courses={chalk_marks.courses_to_show(site.plan, chalked)}
      class="slate"
      role="group"
      aria-label="Side view of the design"
    >
      <Belfry plan={site.plan}/>
      <Grid height={site.plan.height} hand={edit @hand}/>
      for reading in @surveyed.readings key reading.stone.number {
        <LoadedStone
          reading={reading}
          role="presentation"
          on.click={@hand.pick(reading.stone.place)}
        />
      }
      for stone in chalked {
        <ChalkButton stone={stone} on.pick={@hand.pick(stone.place)}/>
      }
      <ChalkOverStone plan={site.plan} chalked={chalked} verdict={verdict}/>
      if @hand.place() is some(place) {
        <g class="chalk-in-hand" class.hovering={@hand.chosen is none}><Outline place={place}/></g>
      }
    </Landscape>
    <figcaption class="row muted"><KeyToSigns/></figcaption>
  </figure>
}

pub view ChalkingCard(
  plan: Plan,
  chalk: [Place],
  is_locked: Bool,
  edit hand: Hand,
  on.chalk,
  on.rub_out,
) {
  live place = @hand.place()
  live is_chalked = chalk.any(it => it == @place)
  live flaw = @place.map(it => design.flaw_in(chalk + [it])) else none
  live is_idle = is_locked or @hand.chosen is none

  <section class="card stack chalking">
    <h2>
      <Icon name={icons.pencil}/>
      "Your chalk"
      <small class="muted end">"{chalk.size} of {max_chalked} stones"</small>
    </h2>
    <WidthPicker hand={edit @hand}/>
    <div class="hint" role="status">
      if @place is none {
        <p class="muted">"Pick a width and a place, or pick a chalked stone to rub it out."</p>
      } else if @flaw is some(found) and not @is_chalked {
        <p class="danger">{found.explained()}</p>
      } else if @place is some(held) {
        <p>
          "There's {if @is_chalked { "a stone chalked" } else { "no chalk" }} in {held.named()}."
        </p>
      }
    </div>
    <Arrows plan={plan} hand={edit @hand}>
      <button class="end" disabled={@is_idle or not @is_chalked} on.click={on.rub_out()}>
        "Rub out"
      </button>
      <button disabled={@is_idle or @flaw is not none} on.click={on.chalk()}>"Chalk it"</button>
    </Arrows>
  </section>
}
