// Every sheet in this browser, whether it's open or issued.
import browser
import csv
import fields
import icons { Icon }
import locale
import extra/data_table { DataTable, column }
import ../app { Layout }
import ../rules/sheet { Sheet }
import ../store
import ../wording

pub data Line {
  number: Int,
  name: Text,
  started: Moment,
  supplier: Text,
  part: Text,
  reference: Text,
  pieces: Int,
  level: Text,
  result: Text,
  next_level: Text,
}

pub Line is fields.Fields

fn line_of(sheet: Sheet) -> Line {
  record = sheet.record_in_force()
  Line {
    number: sheet.number,
    name: wording.sheet_name(sheet.number),
    started: sheet.started,
    supplier: sheet.delivery.supplier,
    part: sheet.delivery.part,
    reference: sheet.delivery.reference,
    pieces: sheet.lot.size,
    level: sheet.level().label,
    result: record?.outcome.label else if sheet.records.is_empty() { "Open" } else { "Reopened" },
    next_level: record?.next.level.label else "",
  }
}

fn as_csv(lines: [Line]) -> Text {
  var writer = csv.Writer.for_people(',')
  writer.write_row([
    "Sheet", "Started", "Supplier", "Part", "Delivery note", "Pieces", "Inspection", "Result",
    "Next",
  ])
  for line in lines {
    writer.write_row([
      line.name,
      "{line.started}",
      line.supplier,
      line.part,
      line.reference,
      "{line.pieces}",
      line.level,
      line.result,
      line.next_level,
    ])
  }

  "\u{feff}{writer.take_text()}"  // Excel needs this mark to read the file as UTF-8.
}

view Register() at "/sheets" in Layout {
  live lines: List<Line>? = if store.is_loading { none } else { store.sheets.map(line_of) }
  live columns = [
    column("name", "Sheet"),
    column("started", "Started"),
    column("supplier", "Supplier", filter: true, cell_class: "wrap"),
    column("part", "Part", cell_class: "wrap"),
    column("reference", "Delivery note"),
    column("pieces", "Pieces"),
    column("level", "Inspection"),
    column("result", "Result", filter: true),
    column("next_level", "Next"),
  ]
  live table = data_table.table(@lines, line => line.name, @columns, default_sort: "-name")

  <title>"Register"</title>
  <main class="flow">
    <header>
      <hgroup>
        <h1>"Register"</h1>
        <p>"Sheets are kept only in this browser, so print any record that has to last."</p>
      </hgroup>
      <button
        disabled={@table.total == 0}
        on.click={Files.download(File([as_csv(@table.matching_rows())], "register.csv"))}
      >
        <Icon name={icons.download}/>"Download CSV"
      </button>
    </header>
    <div class="card">
      <DataTable
        table={@table}
        label="Sheets"
        empty="No sheets yet. Receive a delivery to start one."
      >
        view cell(line, field) {
          match field {
            "name" => <a class="row-link" href="/sheets/{line.number}">{line.name}</a>
            "started" => "{locale.moment_date(line.started)}"
            "pieces" => "{line.pieces.with_commas()}"
            "result" => <span class="badge {tone_of(line.number)}">{line.result}</span>
            else => "{@table.cell_text(line, field)}"
          }
        }
      </DataTable>
    </div>
  </main>
}

fn tone_of(number: Int) -> Literal {
  record = store.find(number)?.record_in_force() else return "primary"
  wording.outcome_tone(record.outcome)
}
