// Where anyone can try changes to a tower's design, and its mason can save them.
import icons { Icon }
import json { Json }
import router
import storage
import widgets/dialog
import widgets/shortcuts
import widgets/toasts
import ../../share/design
import ../../share/progress
import ../../share/stones { Place, places_of }
import ../../src/building { Worksite }
import ../../src/oversight
import ./chalking { ChalkingCard, Slate }
import ./design_report { DesignReport }
import ./hand { Hand }
import ./keys
import ./layout { Shell }
import ./user_text { UserText }

// `begun_from` is the revision that was saved when the editing began.
data Draft { chalk: List<Place>, begun_from: Int }
Draft is Json

fn draft_of(site: Worksite) -> Draft {
  Draft { chalk: site.design.chalk, begun_from: site.design.revision }
}

view DesignScreen(id: Text) at "/towers/{id}/design" in Shell {
  live site = await Server.building.worksite(id)

  // Each tab has a draft of its own, which it stores from the first change on.
  live kept = storage.slot<Draft?>("design-{id}", none, area: :session)
  var opened = draft_of(@site)
  live draft = @kept.value else @opened

  live verdict = design.verdict_on(@site.plan, places_of(@site.stones), @draft.chalk)
  live chalked = progress.of_all(@site.plan, @site.stones, @draft.chalk)
  var hand = Hand {}
  var listener = shortcuts.Listener()

  fn redraw(chalk: [Place]) {
    if save.running or design.flaw_in(chalk) is not none { return }
    @kept.set(Draft { ..@draft, chalk })
  }

  fn chalk_it() {
    if @hand.set_down() is some(place) { redraw(@draft.chalk + [place]) }
  }

  fn rub_it_out() {
    if @hand.set_down() is some(place) { redraw(@draft.chalk.filter(it => it != place)) }
  }

  fn start_again() {
    @opened = draft_of(@site)
    @kept.set(none)
  }

  action save() {
    skip if running

    await Server.oversight.save_design(id, @draft.begun_from, @draft.chalk)
    start_again()
    toasts.show("You saved the design.", kind: :success)
    router.push("/towers/{id}")
  }

  <title>"Chalk a design"</title>
  <main
    class="flow"
    on.keydown={match @listener.press(event, keys.chalking_commands(@hand)) {
      some(:chalk) => chalk_it()
      some(:rub_out) => rub_it_out()
      some(:move(gesture)) => keys.perform(gesture, edit @hand, @site.plan)
      none => {}
    }}
  >
    <header>
      <hgroup><h1>"Chalk a design"</h1><p><UserText text={@site.plan.name}/></p></hgroup>
      <a class="button" href="/towers/{id}"><Icon name={icons.castle}/>"Back to the tower"</a>
    </header>
    if @site.raised_at is not none {
      <p>"The bell has been raised, so this tower is finished."</p>
    } else {
      <div class="worksite">
        <Slate site={@site} chalked={@chalked} verdict={@verdict} hand={edit @hand}/>
        <div class="stack beside">
          <ChalkingCard
            plan={@site.plan}
            chalk={@draft.chalk}
            is_locked={save.running}
            hand={edit @hand}
            on.chalk={chalk_it()}
            on.rub_out={rub_it_out()}
          />
          <section class="card stack design">
            <h2><Icon name={icons.pencil_ruler}/>"Your draft"</h2>
            <DesignReport
              site={@site}
              chalked={@chalked}
              verdict={@verdict}
              on.pick={@hand.pick(value)}
            />
            if @draft.begun_from != @site.design.revision and not save.running {
              <Overtaken
                site={@site}
                on.insist={@kept.set(Draft { ..@draft, begun_from: @site.design.revision })}
              />
            }
            <div class="row">
              if @site.may_oversee {
                <button class="primary" disabled={save.running} on.click={save()}>
                  "Save the design"
                </button>
              }
              <button
                disabled={save.running}
                on.click={if await confirm_discarding() { start_again() }}
              >
                "Discard draft"
              </button>
              <button
                class="ghost"
                disabled={save.running or @draft.chalk.is_empty()}
                on.click={if await confirm_clearing() { redraw([]) }}
              >
                "Rub out all"
              </button>
            </div>
            if not @site.may_oversee {
              <small class="muted">
                "Only you see this draft. Only this tower's mason can save a design."
              </small>
            }
          </section>
        </div>
      </div>
    }
  </main>
}

view Overtaken(site: Worksite, on.insist) {
  <div class="alert warning stack overtaken">
    <p>"The saved design has changed since you began. Discard your draft to start from it."</p>
    if site.may_oversee {
      <button class="small" on.click={on.insist()}>"Let my draft replace it"</button>
    }
  </div>
}

fn confirm_discarding() -> Bool {
  detail = "You'll start again from the saved design."
  await dialog.confirm(
    "Discard your draft?",
    detail: detail,
    accept: "Discard",
    is_destructive: true,
  )
}

fn confirm_clearing() -> Bool {
  await dialog.confirm("Rub out all of your draft?", accept: "Rub it out", is_destructive: true)
}
