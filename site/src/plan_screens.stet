// Where a mason draws up a tower's plan.
import editing { Draft }
import router
import ../../share/plan { Plan, bell_width }
import ../../share/stones { ground_like, site_width }
import ./layout { Field, Shell }
import ../../src/towers

table Terrain | label: Str   | picture: Str {
  meadow      | "Meadow"     | "####################"
  millstream  | "Millstream" | "########~~~~########"
  island      | "Island"     | "~~~~~~########~~~~~~"
  marsh       | "Marsh"      | "~##~~##~~##~~##~~##~"
}

fn suggest(edit draft: Draft<Plan>) {
  draft.ground.set(ground_like(Terrain.millstream.picture))
  draft.height.set(10)
  draft.bell_left.set(8)
  draft.bell_weight.set(120)
  draft.allowance.set(3)
}

view FoundScreen() at "/found" in Shell {
  var draft = Draft<Plan>.blank().preset(suggest)

  <title>"Found a tower"</title>
  <main class="flow">
    <h1>"Found a tower"</h1>
    <form
      edits={edit @draft}
      key={1}
      on.submit={
        _ = await Server.towers.found(form)
        router.push("/")
      }
    >
      <PlanFields draft={edit @draft}>
        <button class="primary">"Break ground"</button>
        <button type="button" on.click={router.push("/")}>"Cancel"</button>
      </PlanFields>
    </form>
  </main>
}

// The children are the form's buttons.
view PlanFields(edit draft: Draft<Plan>, children: view()) {
  <div class="worksite">
    <div class="stack">
      <GroundFields draft={edit @draft}/>
    </div>
    <div class="card stack">
      <Field label="Name" value={edit @draft.name} required autocomplete="off"/>
      <Field label="Height to reach, in courses" type="number" value={edit @draft.height} required/>
      <Field
        label="Stones a day for each builder"
        type="number"
        value={edit @draft.allowance}
        required
      />
      <Field
        label="The bell's weight, in cwt"
        type="number"
        value={edit @draft.bell_weight}
        required
      />
      <Field
        label="Where the bell hangs"
        type="range"
        min="0"
        max={site_width - bell_width}
        value={edit @draft.bell_left}
      />
      <p class="muted">
        "Ten courses take about 20 well-placed stones. Above that, the foot has to be much wider than the top."
      </p>
      <div class="row">children()</div>
    </div>
  </div>
}

view GroundFields(edit draft: Draft<Plan>) {
  <div class="spans" role="group" aria-label="The ground">
    for span, _ in @draft.ground key span {
      <input
        type="checkbox"
        aria-label="Span {span + 1} is firm"
        checked={edit @draft.ground[span]}
      />
    }
  </div>
  <div class="row">
    <p class="muted">"Tick the ground that's firm, or start from:"</p>
    for terrain in Terrain.all {
      <button
        type="button"
        class="small"
        on.click={@draft.ground.set(ground_like(terrain.picture))}
      >
        {terrain.label}
      </button>
    }
  </div>
}
