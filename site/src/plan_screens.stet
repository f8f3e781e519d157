// Where a mason draws up a tower's plan.
import drafts
import editing { Draft }
import router
import ../../share/plan { Plan, bell_width }
import ../../share/stones { Stone, ground_like, site_width }
import ../../src/building
import ../../src/oversight
import ../../src/towers
import ./landscape { Landscape }
import ./layout { Field, Shell }
import ./masonry { Belfry, Block }
import ./user_text { NameNotices }

table Terrain | label: Str   | picture: Str {
  meadow      | "Meadow"     | "####################"
  millstream  | "Millstream" | "########~~~~########"
  island      | "Island"     | "~~~~~~########~~~~~~"
  marsh       | "Marsh"      | "~##~~##~~##~~##~~##~"
}

const suggested = Plan {
  name: "Millstream Tower",
  ground: ground_like(Terrain.millstream.picture),
  height: 10,
  bell_left: 8,
  bell_weight: 120,
  allowance: 3,
}

// Fills in all but the name.
fn suggest(edit draft: Draft<Plan>) {
  draft.ground.set(suggested.ground)
  draft.height.set(suggested.height)
  draft.bell_left.set(suggested.bell_left)
  draft.bell_weight.set(suggested.bell_weight)
  draft.allowance.set(suggested.allowance)
}

view FoundScreen() at "/found" in Shell {
  live _allowed = await Server.towers.check_may_found()
  var draft = Draft<Plan>.blank().preset(suggest)

  <title>"Found a tower"</title>
  <main class="flow">
    <h1>"Found a tower"</h1>
    <form
      edits={edit @draft}
      key={1}
      on.submit={
        id = await Server.towers.found(form)
        router.push("/towers/{id}")
      }
    >
      <drafts.Autosave name="plan"/>
      <PlanFields draft={edit @draft} built={[]}>
        <button class="primary">"Break ground"</button>
        <button
          type="button"
          on.click={
            form.reset()
            router.push("/")
          }
        >
          "Cancel"
        </button>
      </PlanFields>
    </form>
  </main>
}

view PlanScreen(id: Text) at "/towers/{id}/plan" in Shell {
  live saved = await Server.towers.plan_to_change(id)
  live site = await Server.building.worksite(id)
  var draft = Draft.of(@saved)

  <title>"Change the plan"</title>
  <main class="flow">
    <h1>"Change the plan"</h1>
    <form
      edits={edit @draft}
      key={id}
      on.submit={
        await Server.oversight.change_plan(id, form)
        router.push("/towers/{id}")
      }
    >
      <drafts.Autosave name="plan"/>
      <PlanFields draft={edit @draft} built={@site.stones}>
        <button class="primary">"Save the plan"</button>
        <button
          type="button"
          on.click={
            form.reset()
            router.push("/towers/{id}")
          }
        >
          "Cancel"
        </button>
      </PlanFields>
    </form>
  </main>
}

// Enough of a plan to draw, even while some of its fields are blank or wrong.
fn sketch_of(draft: Draft<Plan>) -> Plan {
  Plan {
    ..suggested,
    ground: draft.ground.value() else suggested.ground,
    height: draft.height.value() else suggested.height,
    bell_left: draft.bell_left.value() else suggested.bell_left,
  }
}

// The children are the form's buttons.
view PlanFields(edit draft: Draft<Plan>, built: [Stone], children: view()) {
  live sketch = sketch_of(@draft)

  <div class="worksite">
    <div class="stack">
      <div class="framed">
        <Landscape plan={@sketch} role="img" aria-label="The site as planned">
          <Belfry plan={@sketch}/>
          for stone in built { <Block place={stone.place}/> }
        </Landscape>
      </div>
      <GroundFields draft={edit @draft}/>
    </div>
    <div class="card stack">
      <div>
        <Field label="Name" value={edit @draft.name} required autocomplete="off"/>
        <NameNotices/>
      </div>
      <Field label="Height to reach, in courses" type="number" value={edit @draft.height} required/>
      <Field
        label="Stones a day for each builder"
        type="number"
        value={edit @draft.allowance}
        required
      />
      <Field
        label="The bell's weight, in cwt"
        type="number"
        value={edit @draft.bell_weight}
        required
      />
      <Field
        label="Where the bell hangs"
        type="range"
        min="0"
        max={site_width - bell_width}
        value={edit @draft.bell_left}
      />
      <p class="muted">
        "A plain stack carries a bell of 120 cwt up to nine courses. Any higher, or over water, and the crew will have to plan ahead."
      </p>
      <div class="row">children()</div>
    </div>
  </div>
}

view GroundFields(edit draft: Draft<Plan>) {
  <div class="spans" role="group" aria-label="The ground">
    for span, _ in @draft.ground key span {
      <input
        type="checkbox"
        aria-label="Span {span + 1} is firm"
        checked={edit @draft.ground[span]}
      />
    }
  </div>
  <div class="row">
    <p class="muted">"Tick the ground that's firm, or start from:"</p>
    for terrain in Terrain.all {
      <button
        type="button"
        class="small"
        on.click={@draft.ground.set(ground_like(terrain.picture))}
      >
        {terrain.label}
      </button>
    }
  </div>
}
