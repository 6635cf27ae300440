// The keyboard shortcuts. One list feeds both the keys and the help.
import widgets/shortcuts { Command }
import ./counting
import ./history
import ./modal
import ./today

pub type Shortcut = rider_on | rider_off | left_behind | head_count | next_stop | undo | redo | help

pub const commands: List<Command<Shortcut>> = [
  Command { id: :rider_on, label: "Rider on", keys: "i" },
  Command { id: :rider_off, label: "Rider off", keys: "o" },
  Command { id: :left_behind, label: "Left at the curb", keys: "l" },
  Command { id: :head_count, label: "Head count", keys: "h" },
  Command { id: :next_stop, label: "Next stop", keys: "n" },
  Command { id: :undo, label: "Undo", keys: "mod+z" },
  Command { id: :redo, label: "Redo", keys: "mod+shift+z" },
  Command { id: :help, label: "How it works", keys: "?" },
]

pub fn run(shortcut: Shortcut) {
  match shortcut {
    :rider_on => counting.tap(:ons, 1)
    :rider_off => counting.tap(:offs, 1)
    :left_behind => counting.tap(:left_behind, 1)
    :head_count => modal.open(:head_count(today.day.stops_made()))
    :next_stop => counting.depart()
    :undo => history.step_back()
    :redo => history.step_forward()
    :help => modal.open(:help)
  }
}
