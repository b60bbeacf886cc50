const scratch = Fault { severity: :minor, name: "Scratch" }
const burr = Fault { severity: :minor, name: "Burr" }
const bent = Fault { severity: :major, name: "Bent" }
const cracked = Fault { severity: :critical, name: "Cracked" }

test "a piece with several faults counts once, under its worst" {
  entries = [
    Entry { faults: [scratch, burr] },
    Entry { faults: [scratch, bent, burr] },
    Entry { faults: [bent, scratch] },
    Entry { faults: [bent, cracked, scratch] },
    Entry { is_passed: true },
    Entry { note: "A note isn't an examination." },
  ]
  expect tally(entries.map(entry => entry.grade()))
    == Tally { unexamined: 1, sound: 1, minor: 1, major: 2, critical: 1 }
}

test "unticking faults falls back to the next worst, and then to unexamined" {
  var entry = Entry { is_passed: true }
  entry.toggle(scratch)
  entry.toggle(bent)
  expect entry.grade() == :faulty(:major)
  entry.toggle(bent)
  expect entry.grade() == :faulty(:minor)
  entry.toggle(scratch)
  expect entry.grade() == :unexamined
}

test "passing a piece doesn't erase its faults" {
  var entry = Entry { faults: [bent] }
  entry.pass()
  expect entry.grade() == :faulty(:major)
}
