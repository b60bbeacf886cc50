import ./measurement_draft { MeasurementDraft }

const scratch = Fault { severity: :minor, name: "Scratch" }
const burr = Fault { severity: :minor, name: "Burr" }
const bent = Fault { severity: :major, name: "Bent" }
const cracked = Fault { severity: :critical, name: "Cracked" }

test "a piece with several faults counts once, under its worst" {
  entries = [
    Entry { faults: [scratch, burr] },
    Entry { faults: [scratch, bent, burr] },
    Entry { faults: [bent, scratch] },
    Entry { faults: [bent, cracked, scratch] },
    Entry { is_passed: true },
    Entry { note: "A note isn't an examination." },
  ]
  expect tally(entries.map(entry => entry.grade([])))
    == Tally { unexamined: 1, sound: 1, minor: 1, major: 2, critical: 1 }
}

test "unticking faults falls back to the next worst, and then to unexamined" {
  var entry = Entry { is_passed: true }
  entry.toggle(scratch)
  entry.toggle(bent)
  expect entry.grade([]) == :faulty(:major)
  entry.toggle(bent)
  expect entry.grade([]) == :faulty(:minor)
  entry.toggle(scratch)
  expect entry.grade([]) == :unexamined
}

test "passing a piece doesn't erase its faults" {
  var entry = Entry { faults: [bent] }
  entry.pass()
  expect entry.grade([]) == :faulty(:major)
}

fn length() -> Measurement {
  MeasurementDraft { name: "Length", lower: "75.8", upper: "76.2" }.checked() catch _ {
    panic("it's sound")
  }
}

fn plating() -> Measurement {
  MeasurementDraft { name: "Plating", severity: :minor, lower: "8" }.checked() catch _ {
    panic("it's sound")
  }
}

test "a piece is examined once it has all its readings, and has been passed or ticked" {
  both = [length(), plating()]
  var entry = Entry {}
  entry.measure(length().quantity, 76)
  entry.measure(plating().quantity, 10)
  expect entry.grade(both) == :unexamined
  entry.pass()
  expect entry.grade(both) == :sound
  entry.measure(plating().quantity, none)
  expect entry.grade(both) == :unexamined and entry.grade([length()]) == :sound
  entry.toggle(scratch)
  expect entry.grade(both) == :faulty(:minor) and not entry.is_examined(both)
}

test "a reading that's outside is a fault until it's corrected, and the piece keeps its pass" {
  both = [length(), plating()]
  var entry = Entry {}
  entry.measure(length().quantity, 76.5)
  entry.measure(plating().quantity, 7)
  entry.pass()
  expect entry.grade(both) == :faulty(:major) and entry.is_examined(both)
  entry.measure(length().quantity, 76)
  expect entry.grade(both) == :faulty(:minor)
  entry.measure(plating().quantity, 8)
  expect entry.grade(both) == :sound
}
