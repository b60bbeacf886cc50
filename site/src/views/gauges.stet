// Shows, for each severity, which counts of faulty pieces lead to which verdict.
import ../rules/faults { Severity }
import ../rules/scheme { Scheme }
import ../wording

pub view Gauges(scheme: Scheme) {
  <div class="gauges">
    <Gauge severity={:minor} accept={scheme.minor.accept} reject={scheme.minor.reject}/>
    <Gauge severity={:major} accept={scheme.major.accept} reject={scheme.major.reject}/>
    <Gauge severity={:critical} accept={0} reject={1}/>
  </div>
}

view Gauge(severity: Severity, accept: Int, reject: Int) {
  <div class="gauge" data-grade={severity.name}>
    <p><span class="swatch">{severity.label}</span></p>
    <ol>
      <li class="passes"><b>"{wording.span(0, accept)} "</b>"pass"</li>
      if reject > accept + 1 {
        <li class="doubtful"><b>"{wording.span(accept + 1, reject - 1)} "</b>"pull more"</li>
      }
      <li class="rejects"><b>"{reject}+ "</b>"reject"</li>
    </ol>
  </div>
}
