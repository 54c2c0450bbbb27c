// The keyboard's shortcuts.
import rules/balloon { Card, biggest_card }
import widgets/shortcuts { Command }
import ./play

pub type Order = burn(Card) | hint | undo | restart | lower

pub live commands = List.filled_by(biggest_card, i => burn_command(i + 1)) + [
  Command { id: Order.hint, label: "Hint", keys: "h" },
  Command { id: Order.undo, label: "Undo", keys: "u" },
  Command { id: Order.restart, label: "Restart", keys: "r" },
  Command { id: Order.lower, label: "Fly it lower, after a landing", keys: "l" },
]

var listener = shortcuts.Listener()

fn burn_command(card: Card) -> Command<Order> {
  Command { id: Order.burn(card), label: "Burn a {card}", keys: "{card}" }
}

pub fn press(event: KeyEvent) {
  // A key that's held down mustn't burn the second of a pair.
  if event.repeat { return }
  order = @listener.press(event, @commands) else return
  match order {
    :burn(card) => play.burn(card)
    :hint => play.ask_for_hint()
    :undo => play.undo()
    :restart => play.go_back_to(0)
    :lower => play.fly_lower()
  }
}
