// The keys for examining pieces with one hand, while the other holds the piece.
import widgets/shortcuts { Command }
import ../rules/faults { Severity }

pub type Key = pass | mark(Severity) | step(Int) | measure

const always_there: List<Command<Key>> = [
  Command { id: :pass, label: "No faults, or next piece", keys: "0" },
  Command { id: :mark(:minor), label: "Tick a minor fault", keys: "1" },
  Command { id: :mark(:major), label: "Tick a major fault", keys: "2" },
  Command { id: :mark(:critical), label: "Tick a critical fault", keys: "3" },
  Command { id: :step(-1), label: "Go back a piece", keys: "left" },
  Command { id: :step(1), label: "Go forward a piece", keys: "right" },
]

pub fn commands(is_measured: Bool) -> List<Command<Key>> {
  var all = copy always_there
  if is_measured {
    all.push(Command { id: :measure, label: "Go to the readings", keys: "m" })
  }

  all
}

pub view KeyHelp(is_measured: Bool) {
  <details class="wide-only">
    <summary>"Keyboard shortcuts"</summary>
    <shortcuts.Sheet commands={commands(is_measured)}/>
  </details>
}
