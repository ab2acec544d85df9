// The balance as it's seen from above, with a petal for each side. A petal's area is its live wood.
import ./balance
import ./compass { Direction }
import ./plan { Plan }
import ./space { Point }

const longest_petal = 74.0

fn toward(degrees: Int, radius: F64) -> Point { Point { y: -radius }.turned(F64(degrees)) }

fn petal(side: Direction, wood: Int, most: Int) -> Text {
  radius = longest_petal * (F64(wood) / F64(max(most, 1))).sqrt()
  (from, to) = (toward(side.degrees() - 20, radius), toward(side.degrees() + 20, radius))
  "M0 0L{from.pair()}A{radius.to_fixed(1)} {radius.to_fixed(1)} 0 0 1 {to.pair()}Z"
}

pub view Rose(plan: Plan) {
  live before = balance.wood_by_side(plan.tree, [])
  live after = balance.wood_by_side(plan.tree, plan.cuts)
  live most = @before.max() else 0

  <svg
    viewBox="-100 -100 200 200"
    role="img"
    aria-label="The live wood on each side, before and after"
  >
    <circle r={longest_petal + 3.0}/>
    for at, side in Direction.all key at {
      <g data-side={side.short}>
        <path class="before" d={petal(side, @before[at], @most)}/>
        <path class="after" d={petal(side, @after[at], @most)}/>
        <text transform="translate({toward(side.degrees(), 90.0).pair()})">{side.short}</text>
      </g>
    }
  </svg>
}
