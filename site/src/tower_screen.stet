// One tower, where the building is done.
import ../../share/bell
import ../../share/survey { Survey }
import ../../src/building { Worksite }
import ./elevation { Elevation }
import ./layout { Shell }
import ./reports { BellReport, Figures, MostBurdened }

view TowerScreen(id: Text) at "/towers/{id}" in Shell {
  live site = await Server.building.worksite(id)
  live surveyed = survey_of(@site)

  <title>{@site.plan.name}</title>
  <main class="flow">
    <header>
      <hgroup><h1>{@site.plan.name}</h1><p>"Master mason: {@site.mason}"</p></hgroup>
    </header>
    <div class="worksite">
      <Elevation site={@site} surveyed={@surveyed}/>
      <div class="stack beside">
        <BellReport site={@site}/>
        <MostBurdened surveyed={@surveyed}/>
      </div>
      <div class="stack below">
        <Figures site={@site} surveyed={@surveyed}/>
      </div>
    </div>
  </main>
}

fn survey_of(site: Worksite) -> Survey {
  if site.raised_at is none { return Survey(site.plan.ground, site.stones) }
  bell.survey_with_bell(site.plan, site.stones)
}
