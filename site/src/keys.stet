// The keyboard's shortcuts on a tower's screen, and where its design is chalked.
import widgets/shortcuts { Command }
import ../../share/plan { Plan }
import ../../share/stones { Width, max_width }
import ./hand { Hand }

pub type Gesture = pick_width(Width) | across(Int) | upward(Int) | put_away

// The arrow keys scroll the page as usual until a place has been chosen.
pub fn commands(hand: Hand) -> List<Command<Gesture>> {
  var offered = List<Command<Gesture>>()
  for width in 1..=max_width {
    offered.push(Command { id: :pick_width(width), label: "{width} wide", keys: "{width}" })
  }

  offered.push(Command { id: :put_away, label: "Put the stone away", keys: "escape" })
  if hand.chosen is none { return offered }

  offered.push(Command { id: :across(-1), label: "Move left", keys: "left" })
  offered.push(Command { id: :across(1), label: "Move right", keys: "right" })
  offered.push(Command { id: :upward(1), label: "Move up", keys: "up" })
  offered.push(Command { id: :upward(-1), label: "Move down", keys: "down" })
  offered
}

pub type Stroke = move(Gesture) | chalk | rub_out

pub fn chalking_commands(hand: Hand) -> List<Command<Stroke>> {
  commands(hand).map(it => Command { id: Stroke.move(it.id), label: it.label, keys: it.keys }) + [
    Command { id: Stroke.chalk, label: "Chalk it", keys: "c" },
    Command { id: Stroke.rub_out, label: "Rub out", keys: "r" },
  ]
}

pub fn perform(gesture: Gesture, edit hand: Hand, plan: Plan) {
  match gesture {
    :pick_width(width) => hand.width = width
    :across(spans) => hand.nudge(plan, right: spans)
    :upward(courses) => hand.nudge(plan, up: courses)
    :put_away => hand.put_away()
  }
}
