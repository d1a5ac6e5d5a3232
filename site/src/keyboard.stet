// Keys. The arrows move a marker along the roll and drag from there, just as a pointer would.
import widgets/shortcuts { Command, Listener }
import ./kitchen { Tool }
import ./rules/outline { mm, roll_length, to_mm }
import ./scene { Point }
import ./session

const marker_step = 5 * mm
const drag_step = 6.0

pub type RollKey = left | right | down | up | let_go
pub type PageKey = choose(Tool) | peek | undo

pub const roll_commands: List<Command<RollKey>> = [
  Command { id: :left, label: "Move left along the roll", keys: "left" },
  Command { id: :right, label: "Move right along the roll", keys: "right" },
  Command { id: :down, label: "Pull a tie, squeeze, or roll down", keys: "down" },
  Command { id: :up, label: "Ease a tie, stop squeezing, or roll up", keys: "up" },
  Command { id: :let_go, label: "Let go", keys: "enter" },
]

pub const page_commands: List<Command<PageKey>> = [
  Command { id: :choose(:tie), label: "Tie", keys: "t" },
  Command { id: :choose(:squeeze), label: "Squeeze", keys: "s" },
  Command { id: :choose(:roll), label: "Roll", keys: "r" },
  Command { id: :choose(:move), label: "Move", keys: "m" },
  Command { id: :peek, label: "Peek inside", keys: "p" },
  Command { id: :undo, label: "Undo", keys: "mod+z" },
]

pub var marker = roll_length / 2
var listener = Listener()

pub fn press_on_page(event: KeyEvent) {
  key = @listener.press(event, page_commands) else return
  match key {
    :choose(tool) => session.choose(tool)
    :peek => session.toggle_inside()
    :undo => session.undo()
  }
}

pub fn press_on_roll(event: KeyEvent) {
  if session.current.stage != :tying { return }
  key = @listener.press(event, roll_commands) else return
  match key {
    :left => move_marker(-marker_step)
    :right => move_marker(marker_step)
    :up if session.tool == :squeeze => session.let_go()
    :up if session.tool == :move => {}
    :up => drag(-drag_step, event)
    :down => drag(drag_step, event)
    :let_go => session.let_go()
  }
}

// A hand that's moving a tie goes along with the marker, and any other lets go.
fn move_marker(distance: Int) {
  from = @marker
  @marker = (from + distance).clamp(0, roll_length)
  if session.current.gesture is some(:holding(:move(_, _))) {
    session.move_hand(session.current.hand + Point { x: to_mm(@marker - from) })
  } else {
    session.let_go()
  }
}

fn drag(distance: F64, event: KeyEvent) {
  if not session.current.is_pressed() {
    // A key that's still held after its tie has snapped or been let go shouldn't begin another.
    has_nothing_to_ease =
      distance < 0.0 and session.tool == :tie and session.current.tie_near(@marker) is none
    if event.repeat or has_nothing_to_ease { return }
    session.press_at(@marker)
  }

  reach = if session.tool == :roll { 36.0 } else { 120.0 }
  hand = session.current.hand
  session.move_hand(Point { x: hand.x, y: (hand.y + distance).clamp(-reach, reach) })
}
