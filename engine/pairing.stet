// Decides which ring becomes which, by size and position.
import graph
import ./geometry { Bounds, signed_area }
import ./shapes { Ring }

// What pairing knows about a ring.
pub data Footprint { bounds: Bounds, area: F64 }

pub fn Footprint.of(ring: Ring) -> Footprint {
  Footprint { bounds: Bounds.of(ring), area: signed_area(ring).abs() }
}

// Measures how different two rings are, as a squared length. Squaring makes two short moves cheaper
// than one long one, so that pieces don't pass each other.
fn mismatch(a: Footprint, b: Footprint) -> F64 {
  box_mismatch(a.bounds, b.bounds) + (a.area.sqrt() - b.area.sqrt()).powi(2)
}

fn box_mismatch(a: Bounds, b: Bounds) -> F64 {
  (a.low - b.low).length_squared() + (a.high - b.high).length_squared()
}

// Gives each of `many` the position of its partner in `few`, with the least total mismatch. Each of
// `few` is used exactly once, so the rest of `many` get none.
pub fn partners(many: [Footprint], few: [Footprint]) -> List<Size?> {
  require many.size >= few.size

  costs = many.flat_map(a => few.map(b => mismatch(a, b)))

  // The solver takes integers, so the costs are scaled to fill their range.
  worst = costs.max() else 0.0
  scaled = costs.map(cost => if cost == 0.0 { u32(0) } else { u32(cost / worst * 4e9) })
  graph.min_cost_assignment(many.size, few.size, scaled).map(found => found.map(at => Size(at)))
}
