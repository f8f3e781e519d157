// The button that lays a design's Ready stones with one press, and what the last press did.
import ../../share/progress { ChalkedStone }
import ../../share/stones { Place }
import ../../src/building { Worksite }
import ../../src/press { Report }
import ./hand { Hand }

pub view ReadyCard(site: Worksite, chalked: [ChalkedStone], counted: [Place], edit hand: Hand) {
  var report: Report? = none

  fn lay_counted() {
    @report = none
    answer = await Server.building.lay_ready(site.id, counted)

    // Otherwise the stone in hand would be shown as refused, for being in its own way.
    if answer.laid.any(it => it == @hand.set_down()) { @hand.put_away() }
    @report = answer
  }

  // The report outlasts the chalk, which goes when it's rubbed out or the bell is raised.
  if chalked.is_empty() and @report is none { return }
  <section class="card stack ready" aria-label="Ready stones">
    if not chalked.is_empty() {
      <button class="primary" disabled={counted.is_empty()} on.click={await lay_counted()}>
        "Lay {counted.size.with_noun("Ready stone", "Ready stones")}"
      </button>
      if not chalked.any(it => it.progress is :ready) {
        <small class="muted">"No stone is Ready."</small>
      }
      if site.barrow.left == 0 {
        <small class="muted">"You have no stones left today."</small>
      }
    }
    <div class="stack press-report" role="status">
      if @report is some(report) {
        <p class={if report.passed_over.is_empty() { "success" } else { "warning" }}>
          "Your last press laid {report.laid.size.with_noun("stone", "stones")}."
        </p>
        for passed in report.passed_over key passed.place {
          <p>"The stone in {passed.place.named()} {passed.reason}"</p>
        }
      }
    </div>
  </section>
}
