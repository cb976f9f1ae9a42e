// The keyboard shortcuts, and the dialogs that they can open.
import widgets/shortcuts { Command }
import ./review/why
import ./rules/position { Move }
import ./session
import ./sound
import ./words

pub type Popup = nights | help

pub type Action =
  | make(Move)
  | wait_for_hum
  | give_up
  | earlier
  | later
  | close_line
  | hints
  | take_back
  | start_over
  | mute
  | open(Popup)

pub var popup: Popup? = none
var listener = shortcuts.Listener()

pub live available: List<Command<Action>> = @for_now + for_any_time

live for_now: List<Command<Action>> = if session.is_playing {
  @for_moves + (if session.has_hum_button { for_hum } else { [] }) + for_play
} else if session.line is none {
  for_replay
} else {
  for_replay + for_line
}

// The moves are numbered in the order of their buttons.
live for_moves = List.filled_by(session.offered_moves.size, index => {
  move = session.offered_moves[index]
  Command { id: Action.make(move), label: words.label(move), keys: "{index + 1}" }
})

const for_hum: List<Command<Action>> = [
  Command { id: Action.wait_for_hum, label: words.wait_for_hum, keys: "4" },
]

const for_play: List<Command<Action>> = [
  Command { id: Action.give_up, label: "Give up a lost game", keys: "g" },
]

const for_replay: List<Command<Action>> = [
  Command { id: Action.earlier, label: "Earlier moment", keys: "left" },
  Command { id: Action.later, label: "Later moment", keys: "right" },
]

const for_line: List<Command<Action>> = [
  Command { id: Action.earlier, label: "Up the line", keys: "up" },
  Command { id: Action.later, label: "Down the line", keys: "down" },
  Command { id: Action.close_line, label: "Back to the review", keys: "escape" },
]

const for_any_time: List<Command<Action>> = [
  Command { id: Action.hints, label: "Show or hide hints", keys: "h" },
  Command { id: Action.take_back, label: "Take a move back", keys: "u" },
  Command { id: Action.start_over, label: "Start the night over", keys: "shift+r" },
  Command { id: Action.mute, label: "Turn the sound off or on", keys: "m" },
  Command { id: Action.open(:nights), label: "Choose a night", keys: "n" },
  Command { id: Action.open(:help), label: "Show the rules", keys: "?" },
]

pub fn press(key: KeyEvent) {
  command = @listener.press(key, @available) else return
  if key.repeat and command is not :earlier | :later | :take_back { return }

  match command {
    :make(move) => session.attempt(move)
    :wait_for_hum => session.wait_for_hum()
    :give_up => session.give_up()
    :earlier => session.step_by(-1)
    :later => session.step_by(1)
    :close_line => why.go_back()
    :hints => session.toggle_hints()
    :take_back => session.take_back()
    :start_over => session.start_over()
    :mute => sound.toggle()
    :open(wanted) => open(wanted)
  }
}

pub fn open(wanted: Popup) { @popup = wanted }
pub fn close() { @popup = none }
