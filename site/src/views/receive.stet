// The first screen, where a delivery is entered and its sample is sized.
import icons { Icon }
import json
import router
import ../app { Layout }
import ../rules/drafts { ArrivalDraft }
import ../rules/draw { Lot }
import ../rules/parts { Part, find_part }
import ../rules/sheet { Arrival, Delivery, scheme_of }
import ../rules/switching { History, Level, Outcome, PastLot }
import ../store
import ../wording
import ./delivery_fields { DeliveryFields, LotFields, SupplierResults }
import ./gauges { Gauges }

// Each tab keeps its half-filled form, so that it outlasts a look at the plan or a reload.
var entered = json.try_decode<ArrivalDraft>(Storage.get(:tab, "receive") else "")
  else ArrivalDraft {}

task keep_the_form {
  restart on @entered

  _ = Storage.set(:tab, "receive", json.encode(@entered))
}

view Receive() at "/" in Layout {
  live lot = @entered.lot()
  live history = @entered.details.history(store.sheets)
  live standing = @history.standing(store.plan.switching)
  live part = find_part(store.listed_parts, @entered.details.delivery.part)

  fn fill_in_example() {
    @entered.details.delivery = Delivery {
      supplier: "Harlow Fittings",
      part: "Butt hinge, 75 mm",
      reference: "DN-20417",
    }

    @entered.details.keep_apart()
    (@entered.size, @entered.per_carton) = (4000, 100)
    if @history.lots.is_empty() {
      outcomes = [Outcome.accepted, :accepted, :rejected, :accepted]
      @entered.details.set_history(
        History { lots: outcomes.map(outcome => PastLot { outcome }) },
        store.sheets,
      )
    }
  }

  fn draw_cartons() {
    arrival = Arrival {
      delivery: @entered.details.delivery,
      lot: @lot else return,
      history: @history,
      requirements: @part?.requirements,
    }

    router.push("/sheets/{store.start_sheet(arrival)}")
    @entered = ArrivalDraft {}
  }

  <title>"Incoming Goods Inspection"</title>
  <main class="flow">
    <header>
      <hgroup>
        <h1>"Receive a delivery"</h1>
        <p>
          "You can't examine every piece. Say what came in, and get a fair sample to judge it by."
        </p>
      </hgroup>
      <button on.click={fill_in_example()}>"Try it with 4,000 hinges"</button>
    </header>
    <OpenSheets/>
    <form class="workbench" on.submit={draw_cartons()}>
      <div class="stack">
        <div class="card stack">
          <h2>"The delivery"</h2>
          <DeliveryFields draft={edit @entered.details} sheets={store.sheets}/>
          <LotFields size={edit @entered.size} per_carton={edit @entered.per_carton}/>
        </div>
        <div class="card stack">
          <h2>"The supplier's recent results"</h2>
          <SupplierResults draft={edit @entered.details} sheets={store.sheets}/>
        </div>
      </div>
      <aside class="card stack ticket" aria-label="The sample">
        <h2 class="level status {wording.level_tone(@standing.level)}">
          "{@standing.level.label} inspection"
        </h2>
        <p class="muted outlook">{wording.outlook(@standing, store.plan.switching)}</p>
        if @lot is some(lot) {
          <Forecast lot={lot} level={@standing.level}/>
        } else {
          <div class="empty">
            <img src="/pallet.svg" alt="" width="260" height="170"/>
            <p>"Enter the lot size and its packing to see how many pieces to pull."</p>
          </div>
        }
        if not store.is_loading and not @entered.details.delivery.part.is_blank() {
          <ToMeasure name={@entered.details.delivery.part.trim()} part={@part}/>
        }
        <button class="primary" disabled={store.is_loading}>
          <Icon name={icons.dices}/>"Draw the cartons"
        </button>
      </aside>
    </form>
  </main>
}

view OpenSheets() {
  live open = store.sheets.filter(sheet => sheet.is_open)

  if not @open.is_empty() {
    <div class="row unfinished">
      <span class="eyebrow">"Still open"</span>
      for sheet in @open key sheet.number {
        <a href="/sheets/{sheet.number}">
          "{wording.sheet_name(sheet.number)}, {sheet.delivery.part}"
        </a>
      }
    </div>
  }
}

view Forecast(lot: Lot, level: Level) {
  band = store.plan.bands.covering(lot.size)
  scheme = scheme_of(band, level, lot)
  (cartons, is_exact) = lot.fewest_cartons(band.cartons, scheme.first)

  <p class="pull">
    <strong>"Pull {scheme.first.with_noun("piece", "pieces")} "</strong>
    "from {if is_exact { "" } else { "at least " }}{cartons} of {lot.cartons().with_noun("carton", "cartons")}"
    if scheme.can_be_inconclusive() { ", and {scheme.second} more if those are inconclusive" }
  </p>
  <Gauges scheme={scheme}/>
}

view ToMeasure(name: Str, part: Part?) {
  <div class="to-measure">
    match part {
      none => <p>"{name} isn't listed on Parts, so it has Plan's faults and nothing to measure."</p>
      some(listed) if listed.requirements.measurements.is_empty() => {
        <p>"{listed.name} has its own faults to look for, and nothing to measure."</p>
      }
      some(listed) => {
        <p><strong>"Measure on every piece"</strong></p>
        <ul>
          for measurement in listed.requirements.measurements key measurement.name {
            <li>{wording.requirement(measurement)}</li>
          }
        </ul>
      }
    }
  </div>
}
