import system { FakeLog, FakeStdout }

test "each row runs from its first icon to the last one that was asked for" {
  for row in rows() {
    strip = frames(row)
    expect strip.first() == row.first
    expect strip.last() == row.clicks[row.clicks.size - 1].1
  }
}

test "the picture has every frame, and begins with the play triangle" {
  var stdout = FakeStdout.new()
  code = with Console = edit stdout, Log = FakeLog.new() { main() }
  picture = stdout.out.utf8_lossy()
  expect code == 0
  expect picture.count("<g ") == rows().size * frames_in_row
  expect picture.contains("<g transform='translate(0 0)'><path d='M8,5 19,12 8,19Z'/></g>")
}
