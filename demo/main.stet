// Prints an SVG picture with a row of frames for each of several changes.
import markup
import morph { Icon, Morph, Options, Piece }
import ./icons

const frame_time = 40ms
const frames_in_row = 11
const cell_size = 28

// A row starts on one icon, and asks for others at the given times.
data Row { first: Icon, clicks: List<(Duration, Icon)> }

fn change(from: Icon, to: Icon) -> Row { Row { first: from, clicks: [(0ms, to)] } }

fn rows() -> List<Row> {
  [
    change(icons.play(), icons.pause()),
    Row { first: icons.play(), clicks: [(0ms, icons.pause()), (160ms, icons.play())] },
    Row { first: icons.stop(), clicks: [(0ms, icons.grid()), (160ms, icons.star())] },
    change(icons.stop(), icons.play()),
    change(icons.menu(), icons.cross()),
    change(icons.cross(), icons.check()),
    change(icons.radio_off(), icons.radio_on()),
    change(icons.radio_off(), icons.pause()),
    change(icons.star(), icons.radio_off()),
    change(icons.window(), icons.radio_on()),
    change(icons.window(), icons.play()),

    // These are turned copies: whole, redirected, inside a frame that stays, and as one piece of
    // two.
    change(icons.left(), icons.right()),
    Row { first: icons.left(), clicks: [(0ms, icons.up()), (160ms, icons.right())] },
    change(icons.framed(icons.left()), icons.framed(icons.up())),
    change(icons.badged(icons.left(), icons.stop()), icons.badged(icons.up(), icons.star())),
  ]
}

fn frames(row: Row) -> List<Icon> {
  // The last change of each row ends on its last frame.
  (last_click, _) = row.clicks[row.clicks.size - 1]
  duration = frame_time * (frames_in_row - 1) - last_click
  var button = Morph.new(row.first, Options { duration, easing: :linear })
  List.filled_by(frames_in_row, frame => {
    now = frame_time * frame
    for (time, icon) in row.clicks {
      if time == now { button.go_to(icon, now) }
    }

    button.at(now)
  })
}

fn path(piece: Piece) -> Html {
  rings = piece.rings().map(ring => {
    points = ring.map(point => "{point.x.round_to(3)},{point.y.round_to(3)}")
    "M{points.join(" ")}Z"
  })

  "<path d='{rings.join("")}'/>"
}

fn main() {
  all_rows = rows()
  var cells = List<Html>()
  for y, row in all_rows {
    for x, icon in frames(row) {
      paths = icon.pieces.map(path)
      cells.push("<g transform='translate({x * cell_size} {y * cell_size})'>{paths}</g>\n")
    }
  }

  view = "-2 -2 {frames_in_row * cell_size} {all_rows.size * cell_size}"
  picture: Html = """
    <svg xmlns="http://www.w3.org/2000/svg" viewBox="{view}" fill-rule="evenodd">
    {cells}</svg>
    """

  Console.print(picture.text())
}
