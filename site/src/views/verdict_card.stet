// The verdict as it stands, and the reason for it.
import ../rules/counts { counted, tally_of }
import ../rules/faults { Severity }
import ../rules/sheet { Sheet }
import ../rules/verdict { Stage, Verdict }
import ../wording { pieces }
import ./gauges { Gauges }

// `children` is the button for the next step.
pub view VerdictCard(sheet: Sheet, children: view()) {
  live verdict = sheet.verdict()

  <div id="verdict" class="card stack verdict" data-tone={tone(@verdict)}>
    <div class="row">
      <div role="status">
        <h2 class={tone(@verdict)}>{headline(@verdict)}</h2>
        <p class="reason">{reason(sheet)}</p>
      </div>
      children()
    </div>
    <Gauges scheme={sheet.scheme()} stage={@verdict.stage()} found={counted(sheet)}/>
  </div>
}

table headline(verdict: Verdict) -> Str {
  :unfinished(:first)  => "No verdict yet"
  :unfinished(:second) => "Second sample needed"
  :accepted(_)         => "Accept the lot"
  :rejected(_, _)      => "Reject the lot"
}

table tone(verdict: Verdict) -> Literal {
  :unfinished(:first)  => "primary"
  :unfinished(:second) => "warning"
  :accepted(_)         => "success"
  :rejected(_, _)      => "danger"
}

pub fn reason(sheet: Sheet) -> Text {
  left = pieces(counted(sheet).unexamined)
  match sheet.verdict() {
    :unfinished(:first) => "{left} still to examine."
    :unfinished(:second) => "The first was inconclusive, with {doubts(sheet)}. Both now count together. {left} still to examine."
    :accepted(:first) => "The first sample is complete, and within its limits."
    :accepted(:second) => "Both samples are complete, and together they're within the limits."
    :rejected(stage, severity) => rejection(sheet, stage, severity)
  }
}

fn doubts(sheet: Sheet) -> Text {
  (found, scheme) = (tally_of(sheet, :first), sheet.scheme())
  var over = List<Text>()
  if found.minor > scheme.minor.accept { over.push("{found.minor} minor") }
  if found.major > scheme.major.accept { over.push("{found.major} major") }
  over.join(" and ")
}

fn rejection(sheet: Sheet, stage: Stage, severity: Severity) -> Text {
  found = counted(sheet)
  (count, limits) = match severity {
    :minor => (found.minor, sheet.scheme().minor)
    :major => (found.major, sheet.scheme().major)
    :critical => return "{pieces(found.critical)} had a critical fault, and none is allowed."
  }

  sample = if stage == :first { "the first sample" } else { "the two samples" }
  "{pieces(count)} in {sample} counted as {severity.name}, and the plan rejects at {stage.bounds(limits).1}."
}
