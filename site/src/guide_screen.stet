// The rules of the game, for a new builder.
import widgets/shortcuts
import ../../share/design { max_chalked }
import ../../share/progress { ChalkState }
import ../../share/stones { cured_limit_per_span, fresh_limit_per_span, weight_per_span }
import ./chalk_marks { star }
import ./layout { Shell }
import ./sketches { CloseUp }

view GuideScreen() at "/guide" in Shell {
  <title>"How to build"</title>
  <main class="flow">
    <hgroup>
      <h1>"How to build"</h1>
      <p>
        "You can't bring the tower down. A stone that wouldn't hold is refused, and you keep it."
      </p>
    </hgroup>
    <div class="columns">
      <div class="card stack">
        <CloseUp places={[(1, 1, 1), (1, 5, 1), (2, 1, 5), (3, 1, 3)]}/>
        <h2>"Weight goes down"</h2>
        <p>
          "A stone weighs {weight_per_span} hundredweight (cwt) for each span of its width. It hands that to its supports, with all that it carries. If that's off center, the outermost support on that side takes the most."
        </p>
      </div>
      <div class="card stack">
        <CloseUp places={[(1, 1, 2), (2, 1, 4), (3, 3, 2)]}/>
        <h2>"Keep it balanced"</h2>
        <p>
          "Each stone's load has to be centered between its outermost supports. Here stone 3 would tip stone 2, unless a counterweight went on the left first."
        </p>
      </div>
      <div class="card stack">
        <CloseUp places={[(1, 3, 2), (2, 1, 5), (3, 2, 4)]} is_fresh={true}/>
        <h2>"Let the mortar cure"</h2>
        <p>
          "For 24 hours a stone bears only {fresh_limit_per_span} cwt a span, counting its own weight. After that it bears {cured_limit_per_span}. Here stone 3 has to wait until tomorrow."
        </p>
      </div>
    </div>
    <div class="columns">
      <section>
        <h2>"Laying a stone"</h2>
        <p>
          "Pick a width, and click or tap a place. The picture shows the loads as they would be, so try a few places before you press Lay stone."
        </p>
        <p>
          "With a keyboard, " <shortcuts.KeyCaps keys="1"/> " to " <shortcuts.KeyCaps keys="5"/>
          " pick a width, the arrows move a stone that you've set down, and "
          <shortcuts.KeyCaps keys="escape"/>
          " puts it away."
        </p>
      </section>
      <section>
        <h2>"Working together"</h2>
        <p>
          "You get only a few stones a day, and can't save them up, so follow the design, and talk it over in the diary. Only the tower's mason can take a stone out. Names can be shared, so know the mason by the Master mason badge."
        </p>
      </section>
      <section>
        <h2>"Raising the bell"</h2>
        <p>
          "Build up to the dashed line, with stone under all four spans of the belfry. Once every stone can take the bell's weight too, the mason raises it, and the whole town has won."
        </p>
      </section>
    </div>
    <ChalkGuide/>
  </main>
}

view ChalkGuide() {
  <div class="columns">
    <section>
      <h2>"Chalking a design"</h2>
      <p>
        "A design is up to {max_chalked} stones in chalk, which everyone sees until the bell is raised. Chalk weighs nothing, holds nothing up and costs no stones."
      </p>
      <p>
        "Anyone can try changes on their own screen, from the tower's design card. Pick a width and a place and press Chalk it, or pick a chalked stone and press Rub out. The keys are "
        <shortcuts.KeyCaps keys="c"/> " and " <shortcuts.KeyCaps keys="r"/> "."
      </p>
      <p>
        "Only the tower's mason can save a design, whatever its verdict. If another has been saved meanwhile, the save is refused and the draft is kept. An empty design is no design."
      </p>
    </section>
    <section>
      <h2>"Its verdict"</h2>
      <p>"This counts every standing stone too, and is the first of these that applies."</p>
      <ol>
        <li>
          <b>"Blocked:"</b>
          " some chalk is above the height, or overlaps a stone that isn't in exactly its place."
        </li>
        <li><b>"No seat:"</b> " with all of it built, some spans under the bell would be bare."</li>
        <li>
          <b>"Gives way:"</b>
          " with all of it cured and the bell hung, a stone would tip or be crushed."
        </li>
        <li>
          <b>"No order found:"</b>
          " a rehearsal gets stuck. It keeps laying the lowest, then leftmost, chalked stone that would stand, and lets the mortar cure each time. Another order might work."
        </li>
        <li>
          <b>"Sound:"</b>
          " lay only Ready stones, in any order, and wait if there's none. You'll end with a tower that can take its bell."
        </li>
      </ol>
    </section>
    <section>
      <h2>"Building from it"</h2>
      <p>
        "One button on the tower's screen, such as “Lay 3 Ready stones”, lays as many as you have stones for today, lowest and then leftmost first. The picture marks them with a {star}. If one can't be laid when its turn comes, you keep that stone and are told why."
      </p>
      <p>
        "To lay one by hand, click or tap a chalked stone, or tab to it and press Enter, to take up its width and place. Each shows its state."
      </p>
      <ul>
        for state in ChalkState.all key state {
          <li><b>"{state.sign} {state.title}:"</b> " {meaning_of(state)}"</li>
        }
      </ul>
      <p>
        "Any stone that would turn Sound into another verdict spoils the design. You're warned, and it's only laid if you confirm it, which the diary then says. Chalk never stops a removal, a change of plan or the bell."
      </p>
    </section>
  </div>
}

table meaning_of(state: ChalkState) -> Str {
  :built   => "a stone stands in exactly its place."
  :blocked => "there's no room for it."
  :later   => "it wouldn't stand even on cured mortar, or would spoil the design. Pick it to see why."
  :waiting => "mortar has to cure first. Pick it to see until when."
  :ready   => "it can be laid now."
}
