// The fields that describe a delivery and its supplier's results.
import icons { Icon }
import text_search
import widgets/combobox
import ../rules/drafts { DeliveryDraft }
import ../rules/parts { part_names }
import ../rules/plan { LotSize }
import ../rules/sheet { Sheet }
import ../rules/suppliers
import ../rules/switching { History, Level, Outcome, PastLot }
import ../store
import ../wording
import ./presses

const lots_shown = 20
const parts_suggested = 100

// `sheets` are those that the supplier's results come from.
pub view DeliveryFields(edit draft: DeliveryDraft, sheets: [Sheet]) {
  live known = suppliers.names(store.sheets)
    .filter(name => text_search.contains(name, @draft.delivery.supplier))
  live listed =
    part_names(store.listed_parts).filter(name => text_search.contains(name, @draft.delivery.part))

  <label>
    "Supplier"
    <combobox.Combobox
      aria-label="Supplier"
      required
      pattern=".*\\S.*"
      text={@draft.delivery.supplier}
      options={@known}
      no_options=""
      on.input={@draft.set_supplier(value, sheets)}
      on.pick={@draft.set_supplier(value, sheets)}
    >
      view row(name) { {name} }
    </combobox.Combobox>
  </label>
  <div class="pair">
    <label>
      "Part"
      <combobox.Combobox
        aria-label="Part"
        required
        pattern=".*\\S.*"
        text={@draft.delivery.part}
        options={@listed[..min(@listed.size, parts_suggested)]}
        no_options=""
        on.input={@draft.delivery.part = value}
        on.pick={@draft.delivery.part = value}
      >
        view row(name) { {name} }
      </combobox.Combobox>
    </label>
    <label>
      "Delivery note" <input placeholder="Optional" value={edit @draft.delivery.reference}/>
    </label>
  </div>
}

pub view LotFields(edit size: LotSize?, edit per_carton: LotSize?) {
  <div class="pair">
    <label>"Pieces in the lot" <input inputmode="numeric" required value={edit @size}/></label>
    <label>
      "Pieces per carton" <input inputmode="numeric" required value={edit @per_carton}/>
    </label>
  </div>
}

pub view SupplierResults(edit draft: DeliveryDraft, sheets: [Sheet]) {
  live history = @draft.history(sheets)
  live hidden = max(@history.lots.size - lots_shown, 0)

  fn change(make_change: fn(edit History)) {
    var changed = copy @history
    make_change(edit changed)
    @draft.set_history(changed, sheets)
  }

  fn remove(at: Size) {
    change(it => _ = it.lots.remove(at))
    next = @history.lots.get(at) else return
    if next.sheet is none { Window.focus("remove-result-{at + 1}") }
  }

  <ol class="lots" aria-label="Results, oldest first" tabindex="-1">
    if @history.lots.is_empty() {
      <li class="muted">"No results yet. Add any that you know of, oldest first."</li>
    }
    if @hidden > 0 { <li class="muted">"{@hidden} earlier, then"</li> }
    // The first half of a double click moves the next result to where the removed one was.
    for at, lot in @history.lots if at >= @hidden key presses.row_key(at, @history.lots.size) {
      <li><LotChip lot={lot} number={at + 1} on.remove={remove(at)}/></li>
    }
  </ol>
  <div class="row" role="group" aria-label="Add a result">
    for outcome in Outcome.all {
      <button
        type="button"
        class="small"
        aria-label="Add: {outcome.label}"
        on.click={change(it => it.lots.push(PastLot { outcome }))}
      >
        <Icon name={icons.plus}/>{outcome.label}
      </button>
    }
  </div>
  <label class="start">
    "Level before these results"
    <select value={@history.start} on.change={change(it => it.start = value)}>
      for level in Level.all { <option value={level.name}>{level.label}</option> }
    </select>
  </label>
}

// A result that came from a record can only be changed on its own sheet.
view LotChip(lot: PastLot, number: Int, on.remove) {
  <span class="badge {wording.outcome_tone(lot.outcome)}">
    if lot.outcome == :accepted_on_second { "Second sample" } else { {lot.outcome.label} }
    if lot.tightens { " and tightened" }
    if lot.sheet is some(sheet) {
      <small>" {wording.sheet_name(sheet)}"</small>
    } else {
      <button
        id="remove-result-{number}"
        type="button"
        class="plain"
        aria-label="Remove result {number}"
        on.click={on.remove()}
      >
        <Icon name={icons.x}/>
      </button>
    }
  </span>
}
