// An issued record, laid out to be printed.
import icons { Icon }
import locale
import ../rules/sheet { Record, Sheet }
import ../rules/trays
import ../store
import ../wording
import ./record_tables { CountsTable, FindingsTable, MeasurementsTable }
import ./verdict_card

pub view IssuedRecord(sheet: Sheet) {
  record = sheet.record_in_force() else panic("only a closed sheet shows a record")

  <main class="flow">
    <div class="row actions">
      <button on.click={store.reopen(sheet.number)}>
        <Icon name={icons.pencil}/>"Reopen to correct"
      </button>
      <button on.click={Window.print()}><Icon name={icons.printer}/>"Print"</button>
      <a class="button primary end" href="/">"Next delivery"</a>
    </div>
    <article class="card stack record">
      <div class="masthead">
        <div>
          <p class="eyebrow">"Receiving inspection record"</p>
          <h1>{wording.sheet_name(sheet.number)}</h1>
          if sheet.records.size > 1 { <p>"Revision {sheet.records.size}"</p> }
        </div>
        if record.outcome == :rejected {
          <p class="stamp danger">"Rejected"</p>
        } else {
          <p class="stamp success">"Accepted"</p>
        }
      </div>
      <Particulars sheet={sheet} record={record}/>
      <NextLevel record={record}/>
      <h2 class="eyebrow">"Pieces, by their worst fault"</h2>
      <p class="reason">{verdict_card.reason(sheet)}</p>
      <verdict_card.SetAside sheet={sheet}/>
      <CountsTable sheet={sheet}/>
      if sheet.is_measured() {
        <h2 class="eyebrow">"Measurements, over the whole sheet"</h2>
        <MeasurementsTable sheet={sheet}/>
      }
      <h2 class="eyebrow">"Findings"</h2>
      <FindingsTable sheet={sheet}/>
      for at, earlier in sheet.records[..sheet.records.size - 1] key at {
        <small class="muted replaced">
          "Replaces revision {at + 1} ({earlier.outcome.label}), signed by {earlier.inspector} on {locale.date_time(earlier.at)}."
        </small>
      }
    </article>
  </main>
}

view NextLevel(record: Record) {
  (next, standing) = (record.next.level, record.standing())

  <div class="next-level">
    <h2>
      "Next inspection of this supplier: "
      <span class={wording.level_tone(next)}>{next.label}</span>
    </h2>
    if standing.level != next {
      <p>"That's repeated from the last revision."</p>
      <h2>
        "The level that applies now: "
        <span class={wording.level_tone(standing.level)}>{standing.level.label}</span>
      </h2>
    }
    <p>{wording.outlook(standing, record.switching)}</p>
  </div>
}

view Particulars(sheet: Sheet, record: Record) {
  cartons = trays.opened_cartons(sheet).map(carton => "{carton}")

  <dl>
    <Fact name="Supplier" text={sheet.delivery.supplier}/>
    <Fact name="Part" text={sheet.delivery.part}/>
    <Fact name="Delivery note" text={sheet.delivery.reference}/>
    <Fact name="Lot" text={wording.packing(sheet.lot)}/>
    <Fact name="Inspection" text={sheet.level().label}/>
    <Fact name="Cartons sampled" text={cartons.join(", ")}/>
    <Fact name="Inspected by" text={record.inspector}/>
    <Fact name="Started" text={locale.date_time(sheet.started)}/>
    <Fact name="Issued" text={locale.date_time(record.at)}/>
    if sheet.lot != sheet.first_lot() {
      <Fact name="First entered" text={wording.quantities(sheet.first_lot())}/>
      <Fact name="Corrected to" text={wording.quantities(sheet.lot)}/>
    }
  </dl>
}

view Fact(name: Str, text: Str) {
  <div>
    <dt>{name}</dt>
    <dd>
      if text.is_blank() { "None" } else { {text} }
    </dd>
  </div>
}
