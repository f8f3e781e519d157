// A tower's builders, with the mason's form for one builder's allowance.
import avatar { Avatar }
import editing { Draft }
import extra/data_table { column }
import widgets/dialog
import ../../src/building { Worksite }
import ../../src/crew { Grant, Worker }
import ./layout { Field }
import ./masons_mark { MasonsMark }
import ./user_text { UserText }

// `emails` is by id, and is empty for anyone but the tower's mason.
pub view CrewTable(site: Worksite, workers: List<Worker>, emails: Map<Text, Text>) {
  live columns = [
    column("name", "Builder"),
    column("standing", "In the tower", numeric: true),
    column("laid_today", "Laid today", numeric: true),
    column("allowance", "Stones a day", numeric: true),
  ]
  live rows = data_table.table(workers, worker => worker.id, @columns, default_sort: "-standing")
  var editing_id: Text? = none

  if workers.size > 10 { <data_table.Search table={@rows} label="Find a builder"/> }
  <data_table.Table table={@rows} label="Crew" empty="Nobody has laid a stone yet.">
    view cell(worker, field) {
      match field {
        "name" => {
          <span class="person">
            <Avatar name={worker.name}/>
            <span>
              <UserText text={worker.name}/>
              if emails.get(worker.id) is some(email) { <small class="muted">{email}</small> }
            </span>
            if worker.is_mason { <MasonsMark/> }
          </span>
        }
        "allowance" if site.may_oversee => {
          <button
            class="link"
            aria-label="Change {worker.name}'s allowance"
            on.click={@editing_id = worker.id}
          >
            "{worker.allowance} · change"
          </button>
        }
        else => "{@rows.cell_text(worker, field)}"
      }
    }
  </data_table.Table>
  if workers.size > 10 { <data_table.Footer table={@rows}/> }

  if workers.first_where(it => @editing_id == it.id) is some(worker) {
    <AllowanceDialog
      key={worker.id}
      site={site}
      worker={worker}
      email={emails.get(worker.id)}
      on.close={@editing_id = none}
    />
  }
}

view AllowanceDialog(site: Worksite, worker: Worker, email: Str?, on.close) {
  var draft =
    Draft.of(Grant { stones: if worker.has_own_allowance { worker.allowance } else { none } })

  <dialog.Dialog aria-label="Allowance" on.close={on.close()}>
    <form
      edits={edit @draft}
      key={worker.id}
      on.submit={
        await Server.crew.set_allowance(site.id, worker.id, form)
        on.close()
      }
    >
      <h2><UserText text={worker.name}/>"'s allowance"</h2>
      if email is some(address) { <p class="muted">{address}</p> }
      <Field label="Their stones a day" type="number" value={edit @draft.stones} autofocus/>
      <p class="muted">"Leave it blank to give them the plan's {site.plan.allowance}."</p>
      <footer>
        <button type="button" on.click={on.close()}>"Cancel"</button>
        <button class="primary">"Save"</button>
      </footer>
    </form>
  </dialog.Dialog>
}
