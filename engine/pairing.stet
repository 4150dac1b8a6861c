// Decides which ring becomes which, by size and position.
import graph
import ./geometry { Bounds, signed_area }
import ./shapes { Ring }

// What pairing knows about a ring.
pub data Footprint { bounds: Bounds, area: F64 }

pub fn Footprint.of(ring: Ring) -> Footprint {
  Footprint { bounds: Bounds.of(ring), area: signed_area(ring).abs() }
}

// Measures how different two rings are, as a squared length. Squaring makes two short moves cheaper
// than one long one, so that pieces don't pass each other.
fn mismatch(a: Footprint, b: Footprint) -> F64 {
  box_mismatch(a.bounds, b.bounds) + (a.area.sqrt() - b.area.sqrt()).powi(2)
}

fn box_mismatch(a: Bounds, b: Bounds) -> F64 {
  (a.low - b.low).length_squared() + (a.high - b.high).length_squared()
}

// Gives each of `many` the position of its partner in `few`, with the least total mismatch. Each of
// `few` is used exactly once, so the rest of `many` get none.
pub fn partners(many: [Footprint], few: [Footprint]) -> List<Size?> {
  require many.size >= few.size

  costs = many.flat_map(a => few.map(b => mismatch(a, b)))

  // The solver takes integers, so the costs are scaled to fill their range.
  worst = costs.max() else 0.0
  scaled = costs.map(cost => if cost == 0.0 { u32(0) } else { u32(cost / worst * 4e9) })
  graph.min_cost_assignment(many.size, few.size, scaled).map(found => found.map(at => Size(at)))
}

// Returns the pieces of `many` that each of `few` should split into. The first is its partner, and
// often that's the only one. A piece that's in no group has to grow from nothing.
pub fn groups(many: [Footprint], few: [Footprint]) -> List<List<Size>> {
  require many.size >= few.size

  var found = List.filled(few.size, List<Size>())
  for i, partner in partners(many, few) {
    if partner is some(host) {
      found[host].insert(0, i)
    } else if nearest_host(many[i], few) is some(host) {
      found[host].push(i)
    }
  }

  // A piece that its partner already accounts for stays whole, like a radio button gaining its dot.
  for host, edit group in found {
    alone = box_mismatch(few[host].bounds, many[group[0]].bounds)
    together = box_mismatch(few[host].bounds, Bounds.around(group.map(i => many[i].bounds)))
    if together >= alone { group.truncate(1) }
  }

  found
}

// A piece can only split off from one that it overlaps.
fn nearest_host(piece: Footprint, hosts: [Footprint]) -> Size? {
  indexes = List.filled_by(hosts.size, i => Size(i))
  overlapping = indexes.filter(i => hosts[i].bounds.overlaps(piece.bounds))
  overlapping.min_by(i => mismatch(piece, hosts[i]))
}
