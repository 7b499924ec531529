// The keyboard shortcuts.
import widgets/shortcuts { Command, Listener }
import ./game
import ./rules/puzzle { unused_card }
import ./rules/things { Stroke }

pub type Order = mime(Stroke) | take_back | go_on

table key_for(stroke: Stroke) -> Str {
  :arch   => "a"
  :ripple => "r"
  :line   => "l"
  :ring   => "o"
  :peak   => "p"
  :curl   => "c"
}

pub const commands: List<Command<Order>> = Stroke.all.map(mime_command) + [
  Command { id: Order.take_back, label: "Take back the last gesture", keys: "backspace" },
  Command { id: Order.go_on, label: "Send them off, hurry them or go on", keys: "g" },
]

fn mime_command(stroke: Stroke) -> Command<Order> {
  Command { id: Order.mime(stroke), label: "Mime the {stroke.label}", keys: key_for(stroke) }
}

var listener = Listener()

pub fn press(event: KeyEvent) {
  if event.repeat and game.is_settling { game.settle() }
  order = @listener.press(event, commands) else return
  match order {
    :mime(stroke) => {
      spent = game.plan.cards + game.plan.crossed_out
      game.add(unused_card(game.plan.puzzle.hand, spent, stroke) else return)
    }
    :take_back => game.take_back(game.plan.cards.last() else return)
    :go_on => game.go_on()
  }
}
