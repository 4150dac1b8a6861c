// The rules of quick returns, which take two calls to state: one to set out, and one to come back.
// Each holds whatever the button did before, and for every `time` at which it's looked at.
import ./engine/canonical { is_same_icon }
import ./morph { Icon, Morph }

// Two changes in a row.
pub data Trip { away: Icon, out: Duration, next: Icon, back: Duration }

// Returns the button after both changes, or none if an icon is refused or is already the target.
fn Trip.taken_by(self, button: Morph) -> Morph? {
  spec limit = button.options.max_points
  claim (result is none)
    == (is_same_icon(@away, button.target)
      or is_same_icon(@next, @away)
      or @away.problem(limit) is not none
      or @next.problem(limit) is not none)

  if is_same_icon(@away, button.target) or is_same_icon(@next, @away) { return none }
  var moved = copy button
  moved.go_to(@away, @out) catch _ { return none }
  moved.go_to(@next, @back) catch _ { return none }
  moved
}

// An icon that set out from rest is home after as long again.
pub proof fn comes_back_as_quickly_as_it_went(button: Morph, trip: Trip, time: Duration) {
  require button.options.quick_returns and not button.is_moving(trip.out)
  require is_same_icon(trip.next, button.target)
  require 0s <= trip.back - trip.out < button.options.duration

  claim if trip.taken_by(button) is some(after) {
    after.is_moving(time) == (time - trip.back < trip.back - trip.out)
  }
}

// With the option off, to any other icon, or once the way out has had its time, nothing is
// shortened.
pub proof fn other_changes_take_the_duration(button: Morph, trip: Trip, time: Duration) {
  require not button.options.quick_returns
    or not is_same_icon(trip.next, button.target)
    or trip.back - trip.out >= button.options.duration

  claim if trip.taken_by(button) is some(after) {
    after.is_moving(time) == (time - trip.back < button.options.duration)
  }
}

// Going away and coming back is no shortcut. While the icon would still have been on its way had it
// been left alone, it's still on its way, as long as the duration allows.
pub proof fn a_detour_never_arrives_sooner(button: Morph, trip: Trip, time: Duration) {
  require -1_000_000h <= trip.out <= trip.back <= time <= 1_000_000h
  require button.is_moving(time) and time - trip.back < button.options.duration

  claim if trip.taken_by(button) is some(after) { after.is_moving(time) }
}
