// The verdict as it stands, and the reason for it.
import ../rules/counts { card_count, left_to_examine, tally_of }
import ../rules/faults { Severity }
import ../rules/sheet { Sheet }
import ../rules/verdict { Stage, Verdict }
import ../wording { pieces }
import ./gauges { SheetGauges }

// `children` is the button for the next step.
pub view VerdictCard(sheet: Sheet, children: view()) {
  live verdict = sheet.verdict()

  <div
    id="verdict"
    class="card stack verdict"
    data-tone={tone(@verdict)}
    tabindex={if sheet.is_measured() { -1 }}
  >
    <div class="row">
      <div role="status">
        <h2 class={tone(@verdict)}>{headline(@verdict)}</h2>
        <p class="reason">{reason(sheet)}</p>
      </div>
      children()
    </div>
    <SheetGauges sheet={sheet}/>
    <SetAside sheet={sheet}/>
  </div>
}

// How many faulty pieces are set aside, if any, and the limits that they count against.
pub view SetAside(sheet: Sheet) {
  (found, scheme) = (tally_of(sheet, :aside), sheet.scheme())
  faulty = Severity.all
    .filter(severity => found.of(severity) > 0)
    .map(severity => "{found.of(severity)} {severity.name}")

  if not faulty.is_empty() {
    <p class="set-aside">
      <strong>"Set aside: {faulty.join(", ")}."</strong>
      " The whole sheet may have at most {scheme.allows_in_all(:minor)} minor,"
      " {scheme.allows_in_all(:major)} major and no critical."
    </p>
  }
}

table headline(verdict: Verdict) -> Str {
  :unfinished(:first)  => "No verdict yet"
  :unfinished(:second) => "Second sample needed"
  :accepted(_)         => "Accept the lot"
  :rejected(_, _)      => "Reject the lot"
}

table tone(verdict: Verdict) -> Literal {
  :unfinished(:first)  => "primary"
  :unfinished(:second) => "warning"
  :accepted(_)         => "success"
  :rejected(_, _)      => "danger"
}

// `changed` is the sheet as it will be, if the clerk goes ahead.
pub view Foretold(changed: Sheet) {
  <p class="foretold">
    "The verdict will be: " <strong>"{headline(changed.verdict())}."</strong> " {reason(changed)}"
  </p>
}

pub fn reason(sheet: Sheet) -> Text {
  left = pieces(left_to_examine(sheet))
  match sheet.verdict() {
    :unfinished(:first) => "{left} still to examine."
    :unfinished(:second) => "The first was inconclusive, with {doubts(sheet)}. Both now count together. {left} still to examine."
    :accepted(:first) => "The first sample is complete, and within its limits."
    :accepted(:second) => "Both samples are complete, and together they're within the limits."
    :rejected(stage, severity) => rejection(sheet, stage, severity)
  }
}

fn doubts(sheet: Sheet) -> Text {
  (found, scheme) = (tally_of(sheet, :first), sheet.scheme())
  var over = List<Text>()
  if found.minor > scheme.minor.accept { over.push("{found.minor} minor") }
  if found.major > scheme.major.accept { over.push("{found.major} major") }
  over.join(" and ")
}

fn rejection(sheet: Sheet, stage: Stage, severity: Severity) -> Text {
  shown = card_count(sheet, severity)
  (faulty, (allowed, rejects_at)) = (pieces(shown.count), shown.bounds)
  if severity == :critical { return "{faulty} had a critical fault, and none is allowed." }
  if shown.is_in_all {
    aside = tally_of(sheet, :aside).of(severity)
    share = if shown.count == 1 { "though it's" } else { "{aside} of them" }
    return "{faulty} counted as {severity.name}, {share} set aside, and {sheet.level().label} inspection allows {allowed} in all."
  }

  sample = if stage == :first { "the first sample" } else { "the two samples" }
  "{faulty} in {sample} counted as {severity.name}, and the plan rejects at {rejects_at}."
}
