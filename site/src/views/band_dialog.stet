// Edits one band of the plan at one level, or adds a band.
import widgets/dialog
import ../rules/drafts { merged }
import ../rules/level_order { Rule }
import ../rules/plan { Band, LotSize, Spread }
import ../rules/problem { Problem }
import ../rules/scheme_draft { LimitsDraft, SchemeDraft }
import ../rules/switching { Level }
import ../store
import ../wording

// `band` is none for a new one, which starts as a copy of the band that it splits.
pub view BandDialog(band: Band?, level: Level, on.close) {
  <dialog.AlertDialog aria-label="Band of lot sizes" on.close={on.close()}>
    if band is some(found) {
      <EditBand band={found} level={level} on.close={on.close()}/>
    } else {
      <AddBand on.close={on.close()}/>
    }
  </dialog.AlertDialog>
}

fn check_is_free(from: LotSize) {
  if store.plan.bands.covering(from).from == from {
    fail Problem { message: "Another band already starts at {from.with_commas()}." }
  }
}

fn saved_band(from: LotSize) -> Band {
  saved = store.plan.bands.covering(from)
  if saved.from != from {
    fail Problem { message: "This band has been moved or removed in another tab." }
  }

  saved
}

fn effect_of_removing(from: LotSize) -> Text {
  require from > 1

  below = store.plan.bands.covering(saved_band(from).from - 1)
  "The band from {below.from.with_commas()} will cover lots of {wording.band_name(store.plan.bands, from)}."
}

view AddBand(on.close) {
  var from: LotSize? = none
  var problem: Text? = none

  fn add() {
    start = @from else return
    check_is_free(start)
    split = store.plan.bands.covering(start)
    store.save_band(Band { ..split, from: start }, none) catch _ {
      name = wording.band_name(store.plan.bands, split.from)
      fail Problem {
        message: "It would be a copy of {name}, so put that band's levels in order first.",
      }
    }

    on.close()
  }

  <form on.submit={add() catch e { @problem = e.message }}>
    <h2>"Add a band"</h2>
    <p>"It starts as a copy of the band that it splits, and you can then edit it at each level."</p>
    <label>"Smallest lot" <input inputmode="numeric" required value={edit @from}/></label>
    if @problem is some(message) { <p class="alert danger" role="alert">{message}</p> }
    <footer>
      <button type="button" on.click={on.close()}>"Cancel"</button>
      <button class="primary">"Add"</button>
    </footer>
  </form>
}

// Names the other level's number that's in the way of an edit to `level`.
fn objection(rule: Rule, band: Band, level: Level) -> Text {
  (other, relation) = if level == rule.low { (rule.high, "more") } else { (rule.low, "less") }
  number = rule.figure.of(band.scheme(other))
  var message =
    "{wording.figure_name(rule.figure)} can't be {relation} than {other.label}'s {number}."
  if rule.figure is :in_all(severity) and band.normal.second == 0 {
    message.add(
      " Normal has no second sample, so its {wording.figure_name(:accept(severity))} stands for that."
    )
  }

  message
}

view EditBand(band: Band, level: Level, on.close) {
  var from: LotSize? = band.from
  var cartons: Spread? = band.cartons
  var draft = SchemeDraft(band.scheme(level))
  var problem: Text? = none

  fn save() {
    saved = saved_band(band.from)
    var edited = Band { ..saved, from: @from else return }
    if edited.from != band.from { check_is_free(edited.from) }
    edited.cartons = merged(band.cartons, @cartons else return, saved.cartons)
    edited.set_scheme(level, merged(band.scheme(level), @draft.checked(), saved.scheme(level)))
    store.save_band(edited, band.from) catch e {
      fail Problem { message: objection(e.rule, edited, level) }
    }

    on.close()
  }

  fn ask_to_remove() {
    effect = effect_of_removing(band.from)
    is_sure = await dialog.confirm(
      "Remove this band?",
      detail: effect,
      accept: "Remove it",
      decline: "Keep it",
      is_destructive: true,
    )
    if not is_sure { return }
    if effect_of_removing(band.from) != effect {
      fail Problem { message: "The bands have changed in another tab, so this one was kept." }
    }

    store.remove_band(band.from)
    await on.close()
  }

  <form on.submit={save() catch e { @problem = e.message }}>
    <h2>"Edit the band"</h2>
    <h3 class="eyebrow">"At every level"</h3>
    <div class="pair">
      <label>
        "Smallest lot"
        <input inputmode="numeric" required disabled={band.from == 1} value={edit @from}/>
      </label>
      <label>"Cartons to open" <input inputmode="numeric" required value={edit @cartons}/></label>
    </div>
    <h3 class="eyebrow">"{level.label} inspection"</h3>
    <div class="pair">
      <label>"First sample" <input inputmode="numeric" value={edit @draft.first}/></label>
      <label>"Second sample" <input inputmode="numeric" value={edit @draft.second}/></label>
    </div>
    <LimitFields name="Minor" limits={edit @draft.minor} has_second={@draft.second != 0}/>
    <LimitFields name="Major" limits={edit @draft.major} has_second={@draft.second != 0}/>
    if @problem is some(message) { <p class="alert danger" role="alert">{message}</p> }
    <footer>
      if band.from > 1 {
        <button
          type="button"
          class="ghost"
          on.click={await ask_to_remove() catch Problem(e) { @problem = e.message }}
        >
          "Remove the band"
        </button>
      }
      <button type="button" on.click={on.close()}>"Cancel"</button>
      <button class="primary">"Save"</button>
    </footer>
  </form>
}

view LimitFields(name: Str, edit limits: LimitsDraft, has_second: Bool) {
  <div class="limits">
    <label>"{name}: pass up to" <input inputmode="numeric" value={edit @limits.accept}/></label>
    <label>"{name}: reject from" <input inputmode="numeric" value={edit @limits.reject}/></label>
    if has_second {
      <label>
        "{name}: both pass up to" <input inputmode="numeric" value={edit @limits.accept_both}/>
      </label>
    }
  </div>
}
