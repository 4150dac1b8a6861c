// Decides which ring becomes which, by size and position, and by shape where those are alike.
import ./assignment { cheapest_pairs }
import ./geometry { Bounds, filled_point_near, gap_to_edges, gap_to_piece, signed_area }
import ./shapes { Piece, Point, Ring }

// What pairing knows about a ring. `profile` is empty unless it's needed: see `footprints`.
pub data Footprint { bounds: Bounds, area: F64, profile: List<F64> = [] }

pub fn Footprint.of(ring: Ring) -> Footprint {
  Footprint { bounds: Bounds.of(ring), area: signed_area(ring).abs() }
}

// Returns the footprints of two icons' pieces. Boxes and areas can't tell apart pieces that lie
// over each other, like the bars of an ×, so if either icon has some, shapes are compared too.
pub fn footprints(a: [Piece], b: [Piece]) -> (List<Footprint>, List<Footprint>) {
  var first = a.map(piece => Footprint.of(piece.outline))
  var second = b.map(piece => Footprint.of(piece.outline))
  if has_look_alikes(first) or has_look_alikes(second) {
    for i, edit print in first { print.profile = profile(a[i], print.bounds) }
    for i, edit print in second { print.profile = profile(b[i], print.bounds) }
  }

  (first, second)
}

// Says whether two differ, in box and area, by less than a quarter of the larger one's diagonal.
fn has_look_alikes(prints: [Footprint]) -> Bool {
  prints.any(print => {
    limit = (print.bounds.diagonal() / 4.0).powi(2)
    prints.count(other => mismatch(print, other) < limit) > 1
  })
}

// How many cells there are across a profile's grid.
const cells = 5

// Returns the distance to a piece's nearest edge from the middle of each cell of a grid on its box.
fn profile(piece: Piece, bounds: Bounds) -> List<F64> {
  List.filled_by(cells * cells, i => {
    place = (Point { x: F64(i % cells), y: F64(i / cells) } + 0.5) / F64(cells)
    gap_to_edges(bounds.low + (bounds.high - bounds.low) * place, piece)
  })
}

// Measures how different two rings are, as a squared length. Squaring makes two short moves cheaper
// than one long one, so that pieces don't pass each other.
fn mismatch(a: Footprint, b: Footprint) -> F64 {
  var total = box_mismatch(a.bounds, b.bounds) + (a.area.sqrt() - b.area.sqrt()).powi(2)
  for i, gap in a.profile { total += (gap - b.profile[i]).powi(2) }
  total
}

fn box_mismatch(a: Bounds, b: Bounds) -> F64 {
  (a.low - b.low).length_squared() + (a.high - b.high).length_squared()
}

// Gives each of `many` the position of its partner in `few`, with the least total mismatch. Each of
// `few` is used exactly once, so the rest of `many` get none.
pub fn partners(many: [Footprint], few: [Footprint]) -> List<Size?> {
  require many.size >= few.size

  cheapest_pairs(many.size, few.size, many.flat_map(a => few.map(b => mismatch(a, b))))
}

// Returns the position of the one of `others` that's most like one of `own`, if that's mutual.
pub fn closest_match(at: Size, own: [Footprint], others: [Footprint]) -> Size? {
  found = try others.find_min_by(other => mismatch(own[at], other))
  if own.find_min_by(print => mismatch(print, others[found])) == at { found } else { none }
}

// Returns the pieces of `many` that each of `few` should split into. The first is its partner, and
// often that's the only one. A piece that's in no group has to grow from nothing.
pub fn groups(many: [Piece], few: [Piece]) -> List<List<Size>> {
  require many.size >= few.size

  (parts, hosts) = footprints(many, few)
  nearest = List.filled_by(many.size, i => nearest_host(many[i], parts[i], few, hosts))
  paired = trimmed(around_partners(nearest, parts, hosts), parts, hosts)

  // A frame that's in parts may look less like any one of them than like the piece inside it, and
  // so get the wrong partner. Leaving every piece with its nearest host then fits better.
  in_place = by_place(nearest, parts, hosts) else return paired
  placed = trimmed(in_place, parts, hosts)
  if misfit(placed, parts, hosts) < misfit(paired, parts, hosts) { placed } else { paired }
}

// Gives each host its partner, and then the other parts that are nearest to it.
fn around_partners(nearest: [Size?], parts: [Footprint], hosts: [Footprint]) -> List<List<Size>> {
  var found = List.filled(hosts.size, List<Size>())
  for i, partner in partners(parts, hosts) {
    if partner is some(host) {
      found[host].insert(0, i)
    } else if nearest[i] is some(host) {
      found[host].push(i)
    }
  }

  found
}

// Gives each host the parts that are nearest to it, beginning with the one that's most like it.
// Returns none if that leaves a host without any.
fn by_place(nearest: [Size?], parts: [Footprint], hosts: [Footprint]) -> List<List<Size>>? {
  var found = List.filled(hosts.size, List<Size>())
  for i, choice in nearest {
    if choice is some(host) { found[host].push(i) }
  }

  if found.any(group => group.is_empty()) { return none }
  for host, edit group in found { group.sort_by(i => mismatch(parts[i], hosts[host])) }
  found
}

// A piece that its partner already accounts for stays whole, like a radio button gaining its dot.
fn trimmed(found: [List<Size>], parts: [Footprint], hosts: [Footprint]) -> List<List<Size>> {
  List.filled_by(found.size, host => {
    (group, bounds) = (found[host], hosts[host].bounds)
    alone = box_mismatch(bounds, parts[group[0]].bounds)
    if box_mismatch(bounds, box_of(group, parts)) < alone { group } else { [group[0]] }
  })
}

// Measures how badly the groups fit their hosts. The areas of parts don't add up to that inside a
// host's outline if it has holes, so a group of several is judged by its box alone.
fn misfit(found: [List<Size>], parts: [Footprint], hosts: [Footprint]) -> F64 {
  var total = 0.0
  for host, group in found {
    total += match group {
      [only] => mismatch(hosts[host], parts[only])
      else => box_mismatch(hosts[host].bounds, box_of(group, parts))
    }
  }

  total
}

fn box_of(group: [Size], parts: [Footprint]) -> Bounds {
  Bounds.around(group.map(i => parts[i].bounds))
}

// A piece can only split off from one whose box it overlaps. Among those, the filled areas decide,
// since boxes can't tell a part of a frame from a part of what's inside it.
fn nearest_host(piece: Piece, own: Footprint, hosts: [Piece], prints: [Footprint]) -> Size? {
  inside = filled_point_near(piece, own.bounds.center())
  indexes = List.filled_by(hosts.size, i => Size(i))
  overlapping = indexes.filter(i => prints[i].bounds.overlaps(own.bounds))
  gaps = overlapping.map(i => (i, gap_to_piece(inside, hosts[i])))
  (host, gap) = try gaps.min_by(((i, gap)) => (gap, mismatch(own, prints[i])))

  // A piece that's farther off than its own size, like a speck inside a frame, stays by itself.
  if gap <= own.bounds.diagonal() { host } else { none }
}
