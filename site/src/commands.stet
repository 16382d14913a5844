// The keyboard's shortcuts. With the tray's buttons, they're enough to play without a pointer.
import widgets/shortcuts { Command }
import ./game
import ./hand
import ./rules/bench { Adjustment }

pub type Action =
  | next_piece
  | adjust(Adjustment)
  | put_back
  | let_go
  | undo
  | squeeze
  | retry
  | turn_by(Int)

pub const all: List<Command<Action>> = [
  Command { id: :next_piece, label: "Pick the next piece", keys: "n" },
  Command { id: :adjust(:left), label: "Nudge it left", keys: "left" },
  Command { id: :adjust(:right), label: "Nudge it right", keys: "right" },
  Command { id: :adjust(:far_left), label: "Move it further left", keys: "shift+left" },
  Command { id: :adjust(:far_right), label: "Move it further right", keys: "shift+right" },
  Command { id: :adjust(:up), label: "Move it up the stack", keys: "up" },
  Command { id: :adjust(:down), label: "Move it down the stack", keys: "down" },
  Command { id: :adjust(:turn), label: "Turn a spoon or a teapot", keys: "t" },
  Command { id: :put_back, label: "Put it back", keys: "backspace" },
  Command { id: :let_go, label: "Leave it alone", keys: "escape" },
  Command { id: :undo, label: "Undo", keys: "mod+z" },
  Command { id: :squeeze, label: "Start or stop squeezing", keys: "s" },
  Command { id: :retry, label: "Try again", keys: "r" },
  Command { id: :turn_by(-1), label: "Turn back a picture", keys: "[" },
  Command { id: :turn_by(1), label: "Turn on a picture", keys: "]" },
]

var listener = shortcuts.Listener()

// With no piece picked, the arrow keys are left for the slider and for scrolling.
live available =
  all.filter(command => game.bench.selected is not none or command.id is not :adjust(_))

pub fn press(event: KeyEvent) {
  action = @listener.press(event, @available) else return
  match action {
    :next_piece => game.select_next()
    :adjust(adjustment) => game.adjust(adjustment)
    :put_back => game.put_back_selected()
    :undo => game.undo()
    :squeeze if event.repeat => {}
    :squeeze => if game.is_squeezing { game.let_go() } else { game.squeeze() }
    :retry => game.retry()
    :turn_by(count) => game.turn_by(count)
    :let_go => {
      hand.cancel()
      game.select(none)
    }
  }
}
