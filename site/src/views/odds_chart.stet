// Plots the chance that each level accepts a lot against how faulty the lot really is.
import ../rules/odds { chance_of_acceptance }
import ../rules/plan { LotSize }
import ../rules/scheme { Scheme }
import ../rules/switching { Level }
import ../store

const width = 440
const height = 180
const steps = 40

// The percentage at the right edge, which is far enough along for every curve to have fallen.
fn right_edge(schemes: [Scheme]) -> Int {
  [4, 8, 20, 40].first_where(
    percent => schemes.all(scheme => chance_of_acceptance(scheme, F64(percent) / 100.0) < 0.05)
  ) else 60
}

fn share_at(step: Int, edge: Int) -> F64 { F64(step * edge) / F64(steps * 100) }

fn x_of(step: Int) -> Int { step * width / steps }

fn y_of(chance: F64) -> F64 { (1.0 - chance) * F64(height) }

pub view OddsCard() {
  var lot_size: LotSize = 4000
  var step = 14

  live band = store.plan.bands.covering(@lot_size)
  live schemes = Level.all.map(level => @band.scheme(level).fitted(@lot_size))
  live edge = right_edge(@schemes)
  live percent = (share_at(@step, @edge) * 100.0).to_fixed(1)

  <div class="card workbench">
    <div class="stack">
      <h2>"What would this plan let through?"</h2>
      <svg
        viewBox="-40 -22 496 240"
        role="img"
        aria-label="The chance of acceptance at each level, as a lot gets worse"
      >
        <Axes edge={@edge}/>
        <line class="cursor" x1={x_of(@step)} x2={x_of(@step)} y1="0" y2={height}/>
        for level in Level.all {
          <Curve level={level} scheme={@schemes[Int(level)]} edge={@edge} marked={@step}/>
        }
      </svg>
    </div>
    <div class="stack">
      <label>
        "For a lot of this many pieces" <input inputmode="numeric" value={edit @lot_size}/>
      </label>
      <label>
        "If {@percent}% of them have a major fault"
        <input type="range" min="0" max={steps} aria-valuetext="{@percent}%" value={edit @step}/>
      </label>
      for level in Level.all {
        chance = chance_of_acceptance(@schemes[Int(level)], share_at(@step, @edge))
        <p class="odds" data-level={level.name}>
          <span class="swatch">"{level.label} accepts "</span>
          <strong>"{(chance * 100.0).to_fixed(0)}% of such lots"</strong>
        </p>
      }
      <small class="muted">
        "These are estimates, for faults that are scattered at random through a lot that's much larger than its sample."
      </small>
    </div>
  </div>
}

view Axes(edge: Int) {
  <g>
    for quarter in 0..=4 {
      y = height - quarter * height / 4
      <line x1="0" x2={width} y1={y} y2={y}/>
      <text x="-6" y={y + 3} text-anchor="end">"{quarter * 25}%"</text>
      <text class="share" x={quarter * width / 4} y={height + 16} text-anchor="middle">
        "{quarter * edge / 4}%"
      </text>
    }
    <text x="0" y="-10">"Lots accepted"</text>
    <text x={width / 2} y={height + 33} text-anchor="middle">"Pieces with a major fault"</text>
  </g>
}

view Curve(level: Level, scheme: Scheme, edge: Int, marked: Int) {
  live heights =
    List.filled_by(steps + 1, step => y_of(chance_of_acceptance(scheme, share_at(step, edge))))
  live points = List.filled_by(steps + 1, step => "{x_of(step)},{@heights[step].to_fixed(1)}")

  <g data-level={level.name}>
    <polyline points={@points.join(" ")}/>
    <circle cx={x_of(marked)} cy={@heights[marked]} r="3.5"/>
  </g>
}
