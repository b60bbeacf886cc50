// The parts of the plan that apply to lots of every size.
import widgets/combobox { MultiSelect, Option }
import ../rules/faults { Fault, Severity }
import ../rules/switching { LotCount, Switching }
import ../store

pub view SwitchingCard() {
  live rules = store.plan.switching

  <div class="card stack">
    <h2>"When the level changes"</h2>
    <label>
      "Tighten at two rejections within this many lots"
      <CountField
        saved={@rules.window}
        on.change={store.set_switching(Switching { ..@rules, window: value })}
      />
    </label>
    <label>
      "Return to normal after this many accepted in a row"
      <CountField
        saved={@rules.to_normal}
        on.change={store.set_switching(Switching { ..@rules, to_normal: value })}
      />
    </label>
    <label>
      "Reduce after this many first samples pass in a row"
      <CountField
        saved={@rules.to_reduced}
        on.change={store.set_switching(Switching { ..@rules, to_reduced: value })}
      />
    </label>
    <small class="muted">"Reduced inspection ends at a rejection or a second sample."</small>
  </div>
}

// This saves at each key, since Back and a reload don't leave the field. While what's typed isn't
// valid, the var has the number from before the edit, so 70 doesn't leave 7 saved.
view CountField(saved: LotCount, on.change: LotCount) {
  var count = saved

  task follow_the_plan {
    restart on saved

    @count = saved
  }

  <input inputmode="numeric" value={edit @count} on.input={on.change(@count)}/>
}

pub view ChecklistCard() {
  <div class="card stack">
    <h2>"Faults to look for"</h2>
    for severity in Severity.all {
      <Checklist
        severity={severity}
        faults={store.plan.checklist}
        on.change={store.set_checklist(severity, value)}
      />
    }
    <small class="muted">
      "Type a fault and press Enter. These are for parts that aren't listed, and a new part starts with a copy."
    </small>
  </div>
}

pub view Checklist(severity: Severity, faults: [Fault], on.change: List<Text>) {
  live listed = faults.filter(fault => fault.severity == severity)

  <div data-grade={severity.name}>
    <span class="swatch">{severity.label}</span>
    <MultiSelect
      aria-label="{severity.label} faults to look for"
      allows_custom={true}
      options={[]}
      chosen={@listed.map(fault => Option { value: fault.name, label: fault.name })}
      on.change={on.change(value.map(option => option.label))}
    />
  </div>
}
