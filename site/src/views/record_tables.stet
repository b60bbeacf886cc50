// The tables on a record.
import fields
import extra/data_table { column }
import ../rules/amounts { plain }
import ../rules/counts
import ../rules/faults { Tally }
import ../rules/measurements { Measurement }
import ../rules/sheet { Sheet }
import ../rules/trays { Tray }
import ../wording

pub data Counts { sample: Text, pieces: Int, found: Tally }
pub Counts is fields.Fields

pub view CountsTable(sheet: Sheet) {
  live rows = counts.rows(sheet)
    .map(row => Counts { sample: row.tray.label, pieces: row.pieces, found: row.found })

  live columns = [
    column("sample", "Sample", sortable: false),
    column("pieces", "Pieces", sortable: false),
    column("found.unexamined", "Unexamined", sortable: false),
    column("found.sound", "No faults", sortable: false),
    column("found.minor", "Minor", sortable: false),
    column("found.major", "Major", sortable: false),
    column("found.critical", "Critical", sortable: false),
  ]
  live table = data_table.table(@rows, row => row.sample, @columns)
  live stage = sheet.verdict().stage()
  live unfinished = counts.faulty_and_unfinished(sheet)

  <data_table.Table table={@table} label="Counts" class="counts"/>
  <small class="muted allowance">
    if @stage == :first { "The first sample passes" } else { "The two samples together pass" }
    " with at most {@stage.bounds(sheet.scheme().minor).0} minor,"
    " {@stage.bounds(sheet.scheme().major).0} major and no critical."
  </small>
  if @unfinished == 1 {
    <p class="left-unfinished">
      "1 faulty piece was unfinished. It's counted once, under its grade."
    </p>
  } else if @unfinished > 1 {
    <p class="left-unfinished">
      "{@unfinished} faulty pieces were unfinished. Each is counted once, under its grade."
    </p>
  }
}

pub data Measured {
  name: Text,
  limits: Text,
  grade: Text,
  readings: Int,
  lowest: Text,
  highest: Text,
  outside: Int,
}

pub Measured is fields.Fields

fn measured_on(sheet: Sheet, measurement: Measurement) -> Measured {
  found = counts.summary(sheet, measurement)
  Measured {
    name: measurement.name,
    limits: wording.limits(measurement),
    grade: measurement.severity.name,
    readings: found.readings,
    lowest: found.lowest.map(plain) else "None",
    highest: found.highest.map(plain) else "None",
    outside: found.outside,
  }
}

pub view MeasurementsTable(sheet: Sheet) {
  live rows = sheet.measurements().map(measurement => measured_on(sheet, measurement))
  live columns = [
    column("name", "Measurement", sortable: false, cell_class: "wrap"),
    column("limits", "Limits", sortable: false, cell_class: "wrap"),
    column("grade", "Grade", sortable: false),
    column("readings", "Readings", sortable: false),
    column("lowest", "Lowest", sortable: false, numeric: true),
    column("highest", "Highest", sortable: false, numeric: true),
    column("outside", "Outside", sortable: false),
  ]
  live table = data_table.table(@rows, row => row.name, @columns)

  <data_table.Table table={@table} label="Measurements" class="measured"/>
}

pub data Finding { piece: Text, sample: Text, grade: Text, details: Text }
pub Finding is fields.Fields

fn finding_on(sheet: Sheet, at: Size) -> Finding {
  entry = sheet.entries[at]
  var details = entry.faults.map(fault => fault.name)
  for measurement in sheet.measurements() {
    if entry.reading(measurement.quantity) is some(value) and not measurement.allows(value) {
      details.push(
        "{measurement.name} {wording.in_units(value, measurement)} ({wording.limits(measurement)})"
      )
    }
  }

  if not entry.note.is_blank() { details.push("“{entry.note.trim()}”") }
  Finding {
    piece: wording.piece_name(sheet.picks[at]),
    sample: trays.tray_of(sheet, at).label,
    grade: wording.grade_name(sheet.grade(at)),
    details: details.join(if sheet.is_measured() { ",\n" } else { ", " }),
  }
}

pub view FindingsTable(sheet: Sheet) {
  live rows = counts.with_findings(sheet).map(at => finding_on(sheet, at))
  live columns = [
    column("piece", "Piece", sortable: false),
    column("sample", "Sample", sortable: false),
    column("grade", "Grade", sortable: false),
    column("details", "Faults and notes", sortable: false, cell_class: "wrap"),
  ]

  // They're all on one page, since a printout has to have every one.
  live query = data_table.Query { page_size: sheet.picks.size }
  live table = data_table.table(@rows, row => row.piece, @columns, @query)

  if @rows.is_empty() {
    <p>"No faults were found."</p>
  } else {
    <data_table.Table table={@table} label="Findings" class="findings"/>
  }
}
