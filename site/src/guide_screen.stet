// The rules of the game, for a new builder.
import widgets/shortcuts
import ../../share/stones { cured_limit_per_span, fresh_limit_per_span, weight_per_span }
import ./layout { Shell }
import ./sketches { CloseUp }

view GuideScreen() at "/guide" in Shell {
  <title>"How to build"</title>
  <main class="flow">
    <hgroup>
      <h1>"How to build"</h1>
      <p>
        "You can't bring the tower down. A stone that wouldn't hold is refused, and you keep it."
      </p>
    </hgroup>
    <div class="columns">
      <div class="card stack">
        <CloseUp places={[(1, 1, 1), (1, 5, 1), (2, 1, 5), (3, 1, 3)]}/>
        <h2>"Weight goes down"</h2>
        <p>
          "A stone weighs {weight_per_span} hundredweight (cwt) for each span of its width. It hands that to its supports, with all that it carries. If that's off center, the outermost support on that side takes the most."
        </p>
      </div>
      <div class="card stack">
        <CloseUp places={[(1, 1, 2), (2, 1, 4), (3, 3, 2)]}/>
        <h2>"Keep it balanced"</h2>
        <p>
          "Each stone's load has to be centered between its outermost supports. Here stone 3 would tip stone 2, unless a counterweight went on the left first."
        </p>
      </div>
      <div class="card stack">
        <CloseUp places={[(1, 3, 2), (2, 1, 5), (3, 2, 4)]} is_fresh={true}/>
        <h2>"Let the mortar cure"</h2>
        <p>
          "For 24 hours a stone bears only {fresh_limit_per_span} cwt a span, counting its own weight. After that it bears {cured_limit_per_span}. Here stone 3 has to wait until tomorrow."
        </p>
      </div>
    </div>
    <div class="columns">
      <section>
        <h2>"Laying a stone"</h2>
        <p>
          "Pick a width, and click or tap a place. The picture shows the loads as they would be, so try a few places before you press Lay stone."
        </p>
        <p>
          "With a keyboard, " <shortcuts.KeyCaps keys="1"/> " to " <shortcuts.KeyCaps keys="5"/>
          " pick a width, the arrows move a stone that you've set down, and "
          <shortcuts.KeyCaps keys="escape"/>
          " puts it away."
        </p>
      </section>
      <section>
        <h2>"Working together"</h2>
        <p>
          "You get only a few stones a day, and can't save them up, so agree on a design in the diary. Only the tower's mason can take a stone out. Names can be shared, so know the mason by the Master mason badge."
        </p>
      </section>
      <section>
        <h2>"Raising the bell"</h2>
        <p>
          "Build up to the dashed line, with stone under all four spans of the belfry. Once every stone can take the bell's weight too, the mason raises it, and the whole town has won."
        </p>
      </section>
    </div>
  </main>
}
