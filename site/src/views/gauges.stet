// Shows, for each severity, which counts of faulty pieces lead to which verdict.
import ../rules/counts
import ../rules/faults { Severity }
import ../rules/scheme { Scheme }
import ../rules/sheet { Sheet }
import ../rules/verdict { Stage }
import ../wording

// The first sample's limits, before anything has been counted.
pub view Gauges(scheme: Scheme) {
  <div class="gauges">
    for severity in Severity.all {
      <Gauge severity={severity} bounds={Stage.first.bounds(scheme.limits(severity))}/>
    }
  </div>
}

pub view SheetGauges(sheet: Sheet) {
  <div class="gauges">
    for severity in Severity.all {
      shown = counts.card_count(sheet, severity)
      <Gauge
        severity={severity}
        bounds={shown.bounds}
        count={shown.count}
        is_in_all={shown.is_in_all}
      />
    }
  </div>
}

view Gauge(severity: Severity, bounds: (Int, Int), count: Size? = none, is_in_all: Bool = false) {
  (accept, reject) = bounds

  <div class="gauge" data-grade={severity.name}>
    <p>
      <span class="swatch">{severity.label}</span>
      if count is some(n) {
        <span class="count">
          {wording.pieces(n)}
          if is_in_all { " in all" }
        </span>
      }
    </p>
    <ol>
      <li class="passes" class.reached={count is some(n) and n <= accept}>
        <b>"{wording.span(0, accept)} "</b>"pass"
      </li>
      if reject > accept + 1 {
        <li class="doubtful" class.reached={count is some(n) and accept < n < reject}>
          <b>"{wording.span(accept + 1, reject - 1)} "</b>"pull more"
        </li>
      }
      <li class="rejects" class.reached={count is some(n) and n >= reject}>
        <b>"{reject}+ "</b>"reject"
      </li>
    </ol>
  </div>
}
