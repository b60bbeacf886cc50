// Says that an open sheet's part is listed with other requirements, and offers to take them.
import ../rules/adopting
import ../rules/faults { Fault }
import ../rules/measurements { Measurement }
import ../rules/sheet { Sheet }
import ../store
import ../wording
import ./verdict_card { Foretold }

pub view Offer(sheet: Sheet) {
  live offered = adopting.on_offer(sheet, store.listed_parts, store.plan.checklist)

  if @offered is some(offered) {
    own = spelled_out(sheet.measurements(), sheet.checklist(store.plan.checklist))
    theirs = spelled_out(offered.measurements, offered.checklist)
    <div class="alert warning offer">
      <div>
        <p>
          <strong>
            "{sheet.delivery.part} is listed with other requirements than this sheet's."
          </strong>
        </p>
        <Difference label="Only on Parts" items={theirs.filter(item => not own.has(item))}/>
        <Difference label="Only on this sheet" items={own.filter(item => not theirs.has(item))}/>
        <p>"If you take them, the draw and your entries stay."</p>
        <Foretold changed={sheet.after([:adopt(offered)])}/>
        <button on.click={store.apply(sheet.number, [:adopt(offered)])}>
          "Take the new requirements"
        </button>
      </div>
    </div>
  }
}

fn spelled_out(measurements: [Measurement], checklist: [Fault]) -> List<Text> {
  measurements.map(wording.requirement)
    + checklist.map(fault => "{fault.name}, {fault.severity.name}")
}

view Difference(label: Str, items: [Text]) {
  if not items.is_empty() { <p class="difference">"{label}: {items.join("; ")}."</p> }
}
