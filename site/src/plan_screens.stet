// Where a mason draws up a tower's plan.
import editing { Draft }
import router
import ../../share/plan { Plan, bell_width }
import ../../share/stones { ground_like, site_width }
import ./landscape { Landscape }
import ./layout { Field, Shell }
import ./masonry { Belfry }
import ../../src/towers

table Terrain | label: Str   | picture: Str {
  meadow      | "Meadow"     | "####################"
  millstream  | "Millstream" | "########~~~~########"
  island      | "Island"     | "~~~~~~########~~~~~~"
  marsh       | "Marsh"      | "~##~~##~~##~~##~~##~"
}

pub const suggested = Plan {
  name: "Millstream Tower",
  ground: ground_like(Terrain.millstream.picture),
  height: 10,
  bell_left: 8,
  bell_weight: 120,
  allowance: 3,
}

// Fills in all but the name.
fn suggest(edit draft: Draft<Plan>) {
  draft.ground.set(suggested.ground)
  draft.height.set(suggested.height)
  draft.bell_left.set(suggested.bell_left)
  draft.bell_weight.set(suggested.bell_weight)
  draft.allowance.set(suggested.allowance)
}

view FoundScreen() at "/found" in Shell {
  var draft = Draft<Plan>.blank().preset(suggest)

  <title>"Found a tower"</title>
  <main class="flow">
    <h1>"Found a tower"</h1>
    <form
      edits={edit @draft}
      key={1}
      on.submit={
        id = await Server.towers.found(form)
        router.push("/towers/{id}")
      }
    >
      <PlanFields draft={edit @draft}>
        <button class="primary">"Break ground"</button>
        <button type="button" on.click={router.push("/")}>"Cancel"</button>
      </PlanFields>
    </form>
  </main>
}

// Enough of a plan to draw, even while some of its fields are blank or wrong.
fn sketch_of(draft: Draft<Plan>) -> Plan {
  Plan {
    ..suggested,
    ground: draft.ground.value() else suggested.ground,
    height: draft.height.value() else suggested.height,
    bell_left: draft.bell_left.value() else suggested.bell_left,
  }
}

// The children are the form's buttons.
view PlanFields(edit draft: Draft<Plan>, children: view()) {
  live sketch = sketch_of(@draft)

  <div class="worksite">
    <div class="stack">
      <div class="framed">
        <Landscape plan={@sketch} role="img" aria-label="The site as planned">
          <Belfry plan={@sketch}/>
        </Landscape>
      </div>
      <GroundFields draft={edit @draft}/>
    </div>
    <div class="card stack">
      <Field label="Name" value={edit @draft.name} required autocomplete="off"/>
      <Field label="Height to reach, in courses" type="number" value={edit @draft.height} required/>
      <Field
        label="Stones a day for each builder"
        type="number"
        value={edit @draft.allowance}
        required
      />
      <Field
        label="The bell's weight, in cwt"
        type="number"
        value={edit @draft.bell_weight}
        required
      />
      <Field
        label="Where the bell hangs"
        type="range"
        min="0"
        max={site_width - bell_width}
        value={edit @draft.bell_left}
      />
      <p class="muted">
        "Ten courses take about 20 well-placed stones. Above that, the foot has to be much wider than the top."
      </p>
      <div class="row">children()</div>
    </div>
  </div>
}

view GroundFields(edit draft: Draft<Plan>) {
  <div class="spans" role="group" aria-label="The ground">
    for span, _ in @draft.ground key span {
      <input
        type="checkbox"
        aria-label="Span {span + 1} is firm"
        checked={edit @draft.ground[span]}
      />
    }
  </div>
  <div class="row">
    <p class="muted">"Tick the ground that's firm, or start from:"</p>
    for terrain in Terrain.all {
      <button
        type="button"
        class="small"
        on.click={@draft.ground.set(ground_like(terrain.picture))}
      >
        {terrain.label}
      </button>
    }
  </div>
}
