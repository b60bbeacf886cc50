const stiff = Fault { severity: :major, name: "Stiff" }

fn part(name: Str, measured: [Str] = []) -> PartDraft {
  measurements = measured.map(it => MeasurementDraft { name: it, upper: "1" })
  PartDraft { name, checklist: [], measurements }
}

fn refusal(draft: PartDraft, replaced: Text? = none) -> Text? {
  listed =
    Map.of(["Butt hinge", "Washer"], name => (name_key(name), part(name).checked(Map(), none)))
  _ = draft.checked(listed, replaced) catch e { return e.message }
  none
}

test "a part needs a name of its own, whatever its case and spacing" {
  expect refusal(part(" ")) == "The part needs a name."
  expect refusal(part(" BUTT  HINGE ")) == "Butt hinge is already listed."
  expect refusal(part("washer"), replaced: "Butt hinge") == "Washer is already listed."
  expect refusal(part("Butt Hinge"), replaced: "Butt hinge") is none
  expect refusal(part("Hinge")) is none
}

test "it has up to ten measurements, and no two share a name" {
  names = List.filled_by(11, at => "Hole {at}")
  expect refusal(part("Plate", measured: names[..10])) is none
  expect refusal(part("Plate", measured: names)) == "A part can have at most 10 measurements."
  var twice = part("Plate", measured: ["Length", "Width", "length "])
  twice.measurements[2].unit = "in"
  expect refusal(twice) == "There's already a measurement named length."
}

test "what wasn't edited follows what another tab has saved" {
  was = part("Hinge", measured: ["Length"]).checked(Map(), none)
  theirs = PartDraft { ..PartDraft(was), checklist: [stiff] }
  mine = part("Hinge", measured: ["Length", "Width"])
  expect mine.on_top_of(was, theirs.checked(Map(), none))
    == PartDraft { ..mine, checklist: [stiff] }
}
