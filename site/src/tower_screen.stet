// One tower, where the building is done.
import icons { Icon }
import widgets/dialog
import widgets/shortcuts
import ../../share/bell
import ../../share/design
import ../../share/progress
import ../../share/stones { Place, places_of }
import ../../share/survey { Survey }
import ../../src/building { Worksite }
import ../../src/oversight
import ./design_report { DesignReport }
import ./elevation { Elevation }
import ./hand { Hand }
import ./keys
import ./laying { LayingCard }
import ./layout { Shell }
import ./ledger { Ledger }
import ./ready_card { ReadyCard }
import ./reports { BellReport, Figures, MostBurdened }
import ./stone_card { StoneCard }
import ./user_text { UserText }

view TowerScreen(id: Text) at "/towers/{id}" in Shell {
  live site = await Server.building.worksite(id)
  live surveyed = survey_of(@site)
  live is_open = @site.raised_at is none
  live verdict = design.verdict_on(@site.plan, places_of(@site.stones), @site.design.chalk)
  live chalked = progress.of_all(@site.plan, @site.stones, @site.design.chalk)
  live counted = progress.counted(@chalked, @site.barrow.left)
  var hand = Hand {}
  live inspected = if @hand.inspected is some(number) { @surveyed.reading_of(number) } else { none }
  live preview = if @is_open and @inspected is none {
    @hand.preview(@site.plan, @site.stones, @site.design.chalk)
  } else {
    none
  }

  live is_previewing = @preview?.surveyed is not none
  var listener = shortcuts.Listener()

  // A chalked stone that's built can't be laid again, but it can be inspected.
  fn pick(place: Place) {
    match @site.stones.first_where(it => it.place == place) {
      some(stone) => @hand.inspect(stone.number)
      none => @hand.pick(place)
    }
  }

  <title>{@site.plan.name}</title>
  <main
    class="flow"
    on.keydown={
      gesture = @listener.press(event, keys.commands(@hand)) else return
      keys.perform(gesture, edit @hand, @site.plan)
    }
  >
    <header>
      <hgroup>
        <h1><UserText text={@site.plan.name}/></h1>
        <p>"Master mason: " <UserText text={@site.mason}/></p>
      </hgroup>
      if @site.may_oversee {
        <a class="button" href="/towers/{id}/plan">
          <Icon name={icons.drafting_compass}/>"Change the plan"
        </a>
      }
      if @site.may_take_over {
        <button on.click={await take_over(id)}>"Take over"</button>
      }
    </header>
    <div class="worksite">
      <Elevation
        site={@site}
        surveyed={@surveyed}
        chalked={@chalked}
        counted={@counted}
        verdict={@verdict}
        preview={@preview}
        inspected={@inspected}
        hand={edit @hand}
      />
      <div class="stack beside">
        <ReadyCard site={@site} chalked={@chalked} counted={@counted} hand={edit @hand}/>
        if @inspected is some(reading) {
          <StoneCard site={@site} reading={reading} on.close={@hand.put_away()}/>
        } else if @is_open {
          <LayingCard site={@site} chalked={@chalked} preview={@preview} hand={edit @hand}/>
        }
        if @is_open {
          <section class="card stack design">
            <h2><Icon name={icons.pencil_ruler}/>"The design"</h2>
            <DesignReport site={@site} chalked={@chalked} verdict={@verdict} on.pick={pick(value)}/>
            <a class="button" href="/towers/{id}/design">
              if @site.may_oversee { "Chalk the design" } else { "Try changes in chalk" }
            </a>
          </section>
        }
        <BellReport site={@site} is_previewing={@is_previewing}/>
        <MostBurdened
          surveyed={@surveyed}
          is_previewing={@is_previewing}
          on.inspect={@hand.inspect(value)}
        />
      </div>
      <div class="stack below">
        <Figures site={@site} surveyed={@surveyed} is_previewing={@is_previewing}/>
        <Ledger site={@site}/>
      </div>
    </div>
  </main>
}

fn survey_of(site: Worksite) -> Survey {
  if site.raised_at is none { return Survey(site.plan.ground, site.stones) }
  bell.survey_with_bell(site.plan, site.stones)
}

fn take_over(id: Text) {
  detail = "Its mason will only be able to build on it, like anyone else."
  if await dialog.confirm("Become this tower's mason?", detail: detail, accept: "Take it over") {
    await Server.oversight.take_over(id)
  }
}
