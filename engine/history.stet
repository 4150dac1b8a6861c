// What a change remembers about how the visible shape came about, which that shape doesn't show.
import ./canonical { plain_form }
import ./crossing
import ./shapes { Icon, Piece }
import ./turn { Turn }
import ./tween { Tween }

pub type History {
  // The visible pieces that are in mid-turn. Each is in its `plain_form`, so that the next plan can
  // recognize it.
  mid_turn: List<Piece>,

  // Whether any icon since the last rest has a ring that crosses itself. A frame between other
  // icons can cross itself too, but reversing it would turn it inside out.
  pub readonly has_lobes: Bool,
}

pub fn History.at_rest(icon: Icon) -> History {
  History { mid_turn: [], has_lobes: crossing.has_lobes(icon) }
}

// Returns the history that a change to `target` starts with.
pub fn History.toward(take self, target: Icon) -> History {
  has_lobes = @has_lobes or crossing.has_lobes(target)
  History { mid_turn: @mid_turn, has_lobes }
}

// Says whether any piece is in mid-turn.
pub fn History.is_mid_turn(self) -> Bool { not @mid_turn.is_empty() }

pub fn History.has_in_mid_turn(self, piece: Piece) -> Bool { @mid_turn.has(plain_form(piece)) }

// Returns the history at a fraction of the way through a change that started with this one, given
// that change's turns and still pieces.
pub fn History.at(self, fraction: F64, turns: [Turn], still: Tween) -> History {
  mid_turn = if fraction == 0.0 { @at_start(turns) } else { @under_way(fraction, turns, still) }
  History { mid_turn, has_lobes: @has_lobes }
}

// The first frame is just what was visible, without the rounding that a pose adds. Nothing has
// lost its shape yet, so all that was in mid-turn still is, along with what's about to turn.
fn History.at_start(self, turns: [Turn]) -> List<Piece> {
  var found = copy @mid_turn
  for turn in turns {
    if turn.angle == 0.0 { continue }
    for piece in turn.ends.at(0.0).pieces { found.push_unique(plain_form(piece)) }
  }

  found
}

// A piece that turns by some angle is in mid-turn. One that slides or stays still only is if it
// already was.
fn History.under_way(self, fraction: F64, turns: [Turn], still: Tween) -> List<Piece> {
  var found = @carried_by(still, fraction)
  for turn in turns {
    if turn.angle == 0.0 {
      found.append(@carried_by(turn.ends, fraction))
    } else {
      found.append(turn.at(fraction).pieces.map(plain_form))
    }
  }

  found
}

// Returns where a movement with no angle has taken the pieces that began it in mid-turn.
fn History.carried_by(self, tween: Tween, fraction: F64) -> List<Piece> {
  if not @is_mid_turn() { return [] }
  starts = tween.at(0.0).pieces
  var found = List<Piece>()
  for i, piece in tween.at(fraction).pieces {
    if @has_in_mid_turn(starts[i]) { found.push(plain_form(piece)) }
  }

  found
}
