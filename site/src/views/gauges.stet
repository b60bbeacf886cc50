// Shows, for each severity, which counts of faulty pieces lead to which verdict.
import ../rules/faults { Severity, Tally }
import ../rules/scheme { Scheme }
import ../rules/verdict { Stage }
import ../wording

pub view Gauges(scheme: Scheme, stage: Stage = :first, found: Tally? = none) {
  <div class="gauges">
    <Gauge severity={:minor} bounds={stage.bounds(scheme.minor)} count={found?.minor}/>
    <Gauge severity={:major} bounds={stage.bounds(scheme.major)} count={found?.major}/>
    <Gauge severity={:critical} bounds={(0, 1)} count={found?.critical}/>
  </div>
}

view Gauge(severity: Severity, bounds: (Int, Int), count: Size?) {
  (accept, reject) = bounds

  <div class="gauge" data-grade={severity.name}>
    <p>
      <span class="swatch">{severity.label}</span>
      if count is some(n) { <span class="count">{wording.pieces(n)}</span> }
    </p>
    <ol>
      <li class="passes" class.reached={count is some(n) and n <= accept}>
        <b>"{wording.span(0, accept)} "</b>"pass"
      </li>
      if reject > accept + 1 {
        <li class="doubtful" class.reached={count is some(n) and accept < n < reject}>
          <b>"{wording.span(accept + 1, reject - 1)} "</b>"pull more"
        </li>
      }
      <li class="rejects" class.reached={count is some(n) and n >= reject}>
        <b>"{reject}+ "</b>"reject"
      </li>
    </ol>
  </div>
}
