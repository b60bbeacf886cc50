// The listed parts, and what each one is inspected for.
import fields
import icons { Icon }
import extra/data_table { DataTable, column }
import widgets/dialog
import ../app { Layout }
import ../rules/parts { Part, find_part }
import ../store
import ../wording
import ./part_dialog { PartDialog }

pub data PartLine { name: Text, measurements: Text, faults: Text }
pub PartLine is fields.Fields

fn line_of(part: Part) -> PartLine {
  faults = part.requirements.checklist.sorted_by(fault => Int(fault.severity))
  PartLine {
    name: part.name,
    measurements: listing(part.requirements.measurements.map(wording.requirement), "; "),
    faults: listing(faults.map(fault => fault.name), ", "),
  }
}

fn listing(items: [Text], between: Str) -> Text {
  if items.is_empty() { "None" } else { items.join(between) }
}

action ask_to_remove(name: Text) {
  skip if running

  is_sure = await dialog.confirm(
    "Remove {name}?",
    detail: "Its new sheets will have Plan's faults and no measurements. Those that are already drawn stay as they are.",
    accept: "Remove it",
    decline: "Keep it",
    is_destructive: true,
  )
  if is_sure { store.remove_part(name) }
}

view PartsScreen() at "/parts" in Layout {
  var editing: Part? = none
  var is_adding = false

  live lines: List<PartLine>? = if store.is_loading {
    none
  } else {
    store.listed_parts.values().map(line_of)
  }

  live columns = [
    column("name", "Part", cell_class: "wrap"),
    column("measurements", "Measurements", sortable: false, cell_class: "wrap"),
    column("faults", "Faults to look for", sortable: false, cell_class: "wrap"),
    data_table.actions_column("Edit or remove", width: 96),
  ]
  live table = data_table.table(@lines, line => line.name, @columns, default_sort: "name")

  <title>"Parts"</title>
  <main class="flow">
    <header>
      <hgroup>
        <h1>"Parts"</h1>
        <p>
          "Give a part its own faults and measurements. A sheet that's already drawn keeps those that it has."
        </p>
      </hgroup>
      <button class="primary" disabled={store.is_loading} on.click={@is_adding = true}>
        <Icon name={icons.plus}/>"Add a part"
      </button>
    </header>
    <div class="card parts">
      <DataTable
        table={@table}
        label="Listed parts"
        empty="No parts yet. One that isn't listed has Plan's faults, and no measurements."
      >
        view cell(line, field) {
          if field == "actions" {
            <div class="buttons">
              <button
                class="ghost icon small"
                aria-label="Edit {line.name}"
                on.click={@editing = find_part(store.listed_parts, line.name)}
              >
                <Icon name={icons.pencil}/>
              </button>
              <button
                class="ghost icon small"
                aria-label="Remove {line.name}"
                on.click={ask_to_remove(line.name)}
              >
                <Icon name={icons.trash}/>
              </button>
            </div>
          } else {
            "{@table.cell_text(line, field)}"
          }
        }
      </DataTable>
    </div>
  </main>
  if @is_adding or @editing is not none {
    <PartDialog part={@editing} on.close={(@editing, @is_adding) = (none, false)}/>
  }
}
