// The first screen, where a delivery is entered and its sample is sized.
import ../app { Layout }
import ../rules/draw { Lot }
import ../rules/plan { LotSize }
import ../rules/sheet { scheme_of }
import ../rules/switching { Level }
import ../store
import ../wording
import ./delivery_fields { DeliveryDraft, DeliveryFields, SupplierResults }
import ./gauges { Gauges }

view Receive() at "/" in Layout {
  var draft = DeliveryDraft {}
  var size: LotSize? = none
  var per_carton: LotSize? = none

  live lot = lot_of(@size, @per_carton)
  live history = @draft.history(store.sheets)
  live standing = @history.standing(store.plan.switching)

  <title>"Incoming Goods Inspection"</title>
  <main class="flow">
    <header>
      <hgroup>
        <h1>"Receive a delivery"</h1>
        <p>
          "You can't examine every piece. Say what came in, and get a fair sample to judge it by."
        </p>
      </hgroup>
    </header>
    <form class="workbench">
      <div class="stack">
        <div class="card stack">
          <h2>"The delivery"</h2>
          <DeliveryFields draft={edit @draft} sheets={store.sheets}/>
          <div class="pair">
            <label>
              "Pieces in the lot" <input inputmode="numeric" required value={edit @size}/>
            </label>
            <label>
              "Pieces per carton" <input inputmode="numeric" required value={edit @per_carton}/>
            </label>
          </div>
        </div>
        <div class="card stack">
          <h2>"The supplier's recent results"</h2>
          <SupplierResults draft={edit @draft} sheets={store.sheets}/>
        </div>
      </div>
      <aside class="card stack ticket" aria-label="The sample">
        <h2 class="level status {wording.level_tone(@standing.level)}">
          "{@standing.level.label} inspection"
        </h2>
        <p class="muted outlook">{wording.outlook(@standing, store.plan.switching)}</p>
        if @lot is some(lot) {
          <Forecast lot={lot} level={@standing.level}/>
        } else {
          <p class="empty">"Enter the lot size and its packing to see how many pieces to pull."</p>
        }
      </aside>
    </form>
  </main>
}

fn lot_of(size: LotSize?, per_carton: LotSize?) -> Lot? {
  Lot { size: try size, per_carton: try per_carton }
}

view Forecast(lot: Lot, level: Level) {
  band = store.plan.bands.covering(lot.size)
  scheme = scheme_of(band, level, lot)
  (cartons, is_exact) = lot.fewest_cartons(band.cartons, scheme.first)

  <p class="pull">
    <strong>"Pull {scheme.first.with_noun("piece", "pieces")} "</strong>
    "from {if is_exact { "" } else { "at least " }}{cartons} of {lot.cartons().with_noun("carton", "cartons")}"
    if scheme.can_be_inconclusive() { ", and {scheme.second} more if those are inconclusive" }
  </p>
  <Gauges scheme={scheme}/>
}
