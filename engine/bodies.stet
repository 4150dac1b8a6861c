// Decides which pieces stay still, and which turn together.
import ./blend { Matching, match_icons, match_pieces }
import ./canonical { canonical_piece, distinct, piece_key, plain_form }
import ./fit { turn_between }
import ./pairing { closest_match, footprints }
import ./resume { resume }
import ./shapes { Icon, Piece }
import ./simplify { simplify, simplify_piece }
import ./stills { Parts, max_drift, set_aside }
import ./turn { Turn }
import ./tween { Tween }

// The pieces that stay still, those that turn, and the others. `from` and `to` are the others in
// each icon, and `matching` says which becomes which, once the detail within the tolerance has been
// dropped.
pub data Bodies {
  still: Tween = Tween { pieces: [] },
  turns: List<Turn> = [],
  from: Icon = Icon { pieces: [] },
  to: Icon = Icon { pieces: [] },
  matching: Matching = Matching.empty(),
}

// What a plan needs to know about a change, which the visible shape and the target don't show.
pub data History {
  // The visible pieces that are in mid-turn, each in its `plain_form`.
  turning: List<Piece> = [],

  // Whether the target, or an icon that the visible shape came from, has a ring that crosses
  // itself. A frame between other icons can cross itself too, but reversing it would turn it inside
  // out.
  has_lobes: Bool = false,
}

// Both icons have to be canonical.
pub fn find_bodies(from: Icon, to: Icon, tolerance: F64, history: History) -> Bodies {
  var parts = set_aside(from, to)
  is_mid_turn = not history.turning.is_empty()
  if turn_of(parts.from.pieces, parts.to.pieces, is_mid_turn) is some(turn) {
    return Bodies { still: parts.still, turns: [turn] }
  }

  if as_a_whole(from, to, parts, is_mid_turn) is some(turn) { return Bodies { turns: [turn] } }

  // A single piece has already been tried as one body.
  if parts.from.pieces.size == 1 and parts.to.pieces.size == 1 { return blended(parts, tolerance) }

  turns = take_resumed(edit parts, history.turning)
  others = piece_by_piece(parts.from.pieces, parts.to.pieces, tolerance)
  Bodies { ..others, still: parts.still, turns: turns + others.turns }
}

// Does that job with turning off.
pub fn find_stills(from: Icon, to: Icon, tolerance: F64) -> Bodies {
  claim result.turns.is_empty()

  var parts = set_aside(from, to)

  // If the whole icon slides or turns, a piece may only happen to land where another was.
  if as_a_whole(from, to, parts) is some(turn) {
    drift = max_drift(from, to)
    unmoved = turn.ends.pieces.count(piece => {
      piece.outline.all(track => (track.to - track.from).length() <= drift)
    })

    if unmoved < parts.still.pieces.size { parts = Parts { still: Tween { pieces: [] }, from, to } }
  }

  blended(parts, tolerance)
}

fn blended(parts: Parts, tolerance: F64) -> Bodies {
  claim result.turns.is_empty()

  matching = match_icons(simplify(parts.from, tolerance), parts.to)
  Bodies { still: parts.still, from: parts.from, to: parts.to, matching }
}

// Returns the turn of a whole icon, including the pieces that were set aside, if there are both
// those and others.
fn as_a_whole(from: Icon, to: Icon, parts: Parts, is_mid_turn: Bool = false) -> Turn? {
  if parts.still.pieces.is_empty() or parts.from.pieces.is_empty() { return none }
  turn_of(from.pieces, to.pieces, is_mid_turn)
}

// Takes out the pieces that go on turning, along with their copies, and returns their turns.
fn take_resumed(edit parts: Parts, turning: [Piece]) -> List<Turn> {
  if turning.is_empty() { return [] }
  (from, to) = (parts.from.pieces, parts.to.pieces)
  rows = List.filled_by(from.size, i => Size(i)).filter(i => turning.has(plain_form(from[i])))
  pairs = resume(rows.map(i => distinct(from[i])), to.map(distinct))
  parts.from = without(from, Set.of(pairs.map(pair => rows[pair.from])))
  parts.to = without(to, Set.of(pairs.map(pair => pair.to)))
  pairs.map(pair => pair.turn)
}

// Turns each piece that's paired, one to one, with a turned copy of itself.
fn piece_by_piece(from: [Piece], to: [Piece], tolerance: F64) -> Bodies {
  // Pieces are paired without their fine detail, as in any blend, but they turn with all of it.
  var simplified = List<(Size, Piece)>()
  (before, after) = footprints(from, to)
  for i, piece in from {
    if simplify_piece(piece, tolerance) is some(simple) {
      simplified.push((i, canonical_piece(simple)))
    } else if closest_match(i, before, after) is some(j)
        and turn_of(from[i..=i], to[j..=j]) is not none {
      // A blend would drop this piece, but it has a copy to go to.
      simplified.push((i, piece))
    }
  }

  simplified = simplified.sorted_by(((_, piece)) => piece_key(piece))
  var turns = List<Turn>(), from_taken = Set<Size>(), to_taken = Set<Size>()
  var matching = match_pieces(simplified.map(((_, piece)) => piece), to)
  for pair in copy matching.one_to_one {
    (i, j) = (simplified[pair.from].0, pair.to)
    turns.push(turn_of(from[i..=i], to[j..=j]) else continue)
    from_taken.add(i)
    to_taken.add(j)
    matching.leave_out(pair)
  }

  Bodies { turns, from: without(from, from_taken), to: without(to, to_taken), matching }
}

fn turn_of(from: [Piece], to: [Piece], is_mid_turn: Bool = false) -> Turn? {
  if from.size != to.size { return none }
  turn_between(from.map(distinct), to.map(distinct), is_mid_turn)
}

fn without(pieces: [Piece], taken: Set<Size>) -> Icon {
  var others = List<Piece>()
  for i, piece in pieces {
    if not taken.has(i) { others.push(piece) }
  }

  Icon { pieces: others }
}
