// The first screen, which has every tower.
import icons { Icon }
import ../../share/bell
import ../../src/towers { ListedTower }
import ./landscape { Landscape }
import ./layout { Shell }
import ./masonry { Belfry, Block }
import ./user_text { UserText }

view TownScreen() at "/" in Shell {
  live town = await Server.towers.list()

  <main class="flow">
    <header>
      <hgroup>
        <h1>"The town's towers"</h1>
        <p>"A few stones each, every day, until the bell rings."</p>
      </hgroup>
      if @town.may_found {
        <a class="button primary" href="/found"><Icon name={icons.plus}/>"Found a tower"</a>
      }
    </header>
    if @town.towers.is_empty() {
      <p class="empty">"There's no tower yet. Once a mason has founded one, everyone can build."</p>
    }
    <ul class="towers">
      for tower in @town.towers { <TowerCard tower={tower}/> }
    </ul>
  </main>
}

view TowerCard(tower: ListedTower) {
  live top = bell.top_course(tower.stones)

  <li>
    <a class="card" href="/towers/{tower.id}" aria-label={tower.plan.name}>
      <Landscape plan={tower.plan} class="thumbnail" aria-hidden="true">
        <Belfry plan={tower.plan} is_raised={tower.is_raised}/>
        for stone in tower.stones { <Block place={stone.place}/> }
      </Landscape>
      if tower.is_raised { <span class="badge success">"The bell is raised"</span> }
      <div class="stack">
        <h2><UserText text={tower.plan.name}/></h2>
        <progress aria-label="Height" max={tower.plan.height} value={@top}></progress>
        <p>
          "{@top} of {tower.plan.height} courses · {tower.stones.size.with_noun("stone", "stones")}"
        </p>
        <small class="muted">"Master mason: " <UserText text={tower.mason}/></small>
      </div>
    </a>
  </li>
}
