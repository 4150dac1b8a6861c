// Decides which pieces turn, together or alone, and matches up the rest.
import ./blend { Matching, match_icons, match_pieces }
import ./canonical { canonical_piece, distinct, piece_key }
import ./fit { turn_between }
import ./history { History }
import ./pairing { closest_match, footprints }
import ./resume { resume }
import ./shapes { Icon, Piece }
import ./simplify { simplify, simplify_piece }
import ./stills { Parts, set_aside }
import ./turn { LoneTurn, Turn }

// `parts` has all the pieces that don't turn. `matching` says which of those that move becomes
// which, once the detail within the tolerance has been dropped.
pub data Bodies { turns: List<Turn>, parts: Parts, matching: Matching = Matching.empty() }

// Divides up two canonical icons when turning is on. What isn't still turns as one body if it can,
// or else the whole icon does, or else pieces turn alone.
pub fn bodies_with_turning(from: Icon, to: Icon, tolerance: F64, history: History) -> Bodies {
  var parts = set_aside(from, to)
  is_mid_turn = history.is_mid_turn()
  if turn_of(parts.from.pieces, parts.to.pieces, is_mid_turn) is some(turn) {
    return Bodies { turns: [turn], parts: Parts { still: parts.still } }
  }

  if as_a_whole(from, to, parts, is_mid_turn) is some(turn) {
    return Bodies { turns: [turn], parts: Parts {} }
  }

  // A single piece has already been tried as one body.
  if parts.from.pieces.size == 1 and parts.to.pieces.size == 1 { return unturned(parts, tolerance) }

  resumed = take_out(edit parts, resumed_turns(parts, history))
  (found, matching) = piece_by_piece(parts.from.pieces, parts.to.pieces, tolerance)
  turns = resumed + take_out(edit parts, found)
  Bodies { turns, parts, matching }
}

// Divides up two canonical icons when turning is off. Pieces that are in both stay still, unless
// the whole icon slides or turns and they only happen to land where others were.
pub fn bodies_without_turning(from: Icon, to: Icon, tolerance: F64) -> Bodies {
  claim result.turns.is_empty()

  parts = set_aside(from, to)
  if as_a_whole(from, to, parts) is some(turn) and parts.is_disturbed_by(turn.ends, from, to) {
    return unturned(Parts { from, to }, tolerance)
  }

  unturned(parts, tolerance)
}

fn unturned(take parts: Parts, tolerance: F64) -> Bodies {
  claim result.turns.is_empty()

  matching = match_icons(simplify(parts.from, tolerance), parts.to)
  Bodies { turns: [], parts, matching }
}

// Returns the turn of a whole icon, including the pieces that were set aside, if there are both
// those and others.
fn as_a_whole(from: Icon, to: Icon, parts: Parts, is_mid_turn: Bool = false) -> Turn? {
  if parts.still.pieces.is_empty() or parts.from.pieces.is_empty() { return none }
  turn_of(from.pieces, to.pieces, is_mid_turn)
}

// Returns the turns of the pieces in mid-turn that have copies to go on to.
fn resumed_turns(parts: Parts, history: History) -> List<LoneTurn> {
  if not history.is_mid_turn() { return [] }
  (from, to) = (parts.from.pieces, parts.to.pieces)
  rows = List.filled_by(from.size, i => Size(i)).filter(i => history.has_in_mid_turn(from[i]))
  var found = resume(rows.map(i => distinct(from[i])), to.map(distinct))
  for edit lone in found { lone.from = rows[lone.from] }
  found
}

// Returns the turn of each piece that's paired, one to one, with a turned copy of itself, and the
// matching of the others.
fn piece_by_piece(from: [Piece], to: [Piece], tolerance: F64) -> (List<LoneTurn>, Matching) {
  // Pieces are paired without their fine detail, as in any blend, but they turn with all of it.
  simplified = without_detail(from, to, tolerance)
  var matching = match_pieces(simplified.map(((_, piece)) => piece), to)
  var found = List<LoneTurn>()
  for pair in copy matching.one_to_one {
    (i, j) = (simplified[pair.from].0, pair.to)
    turn = turn_of(from[i..=i], to[j..=j]) else continue
    found.push(LoneTurn { from: i, to: j, turn })
    matching.leave_out(pair)
  }

  (found, matching)
}

// Returns the simplified pieces of `from` in canonical order, each with the position that it had.
fn without_detail(from: [Piece], to: [Piece], tolerance: F64) -> List<(Size, Piece)> {
  var simplified = List<(Size, Piece)>()
  (before, after) = footprints(from, to)
  for i, piece in from {
    if simplify_piece(piece, tolerance) is some(simple) {
      simplified.push((i, canonical_piece(simple)))
    } else if closest_match(i, before, after) is some(j)
        and turn_of(from[i..=i], to[j..=j]) is not none {
      // A blend would drop this piece, but it has a copy to go to.
      simplified.push((i, piece))
    }
  }

  simplified.sorted_by(((_, piece)) => piece_key(piece))
}

fn turn_of(from: [Piece], to: [Piece], is_mid_turn: Bool = false) -> Turn? {
  if from.size != to.size { return none }
  turn_between(from.map(distinct), to.map(distinct), is_mid_turn)
}

// Takes out the pieces that turn alone, along with their copies, and returns their turns.
fn take_out(edit parts: Parts, take found: List<LoneTurn>) -> List<Turn> {
  if found.is_empty() { return [] }
  parts.from = without(parts.from.pieces, Set.of(found.map(lone => lone.from)))
  parts.to = without(parts.to.pieces, Set.of(found.map(lone => lone.to)))
  var turns = List<Turn>()
  for lone in take found { turns.push(lone.turn) }
  turns
}

fn without(pieces: [Piece], taken: Set<Size>) -> Icon {
  var others = List<Piece>()
  for i, piece in pieces {
    if not taken.has(i) { others.push(piece) }
  }

  Icon { pieces: others }
}
