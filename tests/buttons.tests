// Ways for the other tests to click a button and watch it.
import morph { Icon, Morph, Options }

pub const linear = Options { easing: :linear }

// Starts at rest on an icon, and asks for others at the given times.
pub fn clicked(first: Icon, clicks: [(Duration, Icon)], options: Options = Options {}) -> Morph {
  var button = Morph.new(first, options)
  for (time, icon) in clicks { button.go_to(icon, time) }
  button
}

// Returns ten frames from across a change.
pub fn frames(button: Morph, start: Duration) -> List<Icon> {
  List.filled_by(10, i => button.at(start + 15ms + i * 30ms))
}
