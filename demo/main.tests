import system { FakeLog, FakeStdout }

test "each row runs from its first icon to the last one that was asked for" {
  for row in rows() {
    strip = frames(row)
    expect strip.first() == row.first
    expect strip.last() == row.clicks[row.clicks.size - 1].1
  }
}

test "the picture has every frame, and begins with the play triangle" {
  var stdout = FakeStdout.new()
  code = with Console = edit stdout, Log = FakeLog.new() { main() }
  picture = stdout.out.utf8_lossy()
  expect code == 0
  expect picture.count("<g ") == rows().size * frames_in_row
  expect picture.contains("<g transform='translate(0 0)'><path d='M8,5 19,12 8,19Z'/></g>")
}

test "the left arrow points up or down halfway to the right" {
  row = rows().first_where(row => row.first == icons.left()) else panic("an arrow has a row")
  outline = frames(row)[frames_in_row / 2].pieces[0].outline
  expect outline.size == 9
  expect outline.count(point => point.x.is_near(12.0, 0.02)) == 1
  expect outline.count(point => point.y.is_near(4.0, 0.02) or point.y.is_near(20.0, 0.02)) == 3
}
