import /share/notation { part_of }

test "every bar is on one line, and no line is wider than the page" {
  // A bar of eighths is 235 wide, so three fit beside the margin.
  lines = break_into_lines([part_of("8*64"), part_of("1*3")], [], :four_four, 8, 760.0)
  expect lines.map(line => line.bar_lines.size) == [3, 3, 2]
  expect lines.map(line => line.start / whole_note) == [0, 3, 6]
  expect lines.all(line => line.right < 760.0 and line.width == 760.0)
}

test "notes that start apart get columns of their own, however close they are" {
  [line] = break_into_lines([part_of("16t7 4"), part_of("32 4")], [], :four_four, 1, 700.0)
    else panic("one bar")
  expect line.x_of(whole_note / 28) - line.x_of(whole_note / 32) >= narrowest_column
}

test "a bar that's too full for the page widens its line" {
  [line] = break_into_lines([part_of("64*64")], [], :four_four, 1, 350.0) else panic("one bar")
  expect line.width > line.right > 64.0 * narrowest_column
}

test "a sign inside a bar gets room between its notes, even after the last of them" {
  [line] =
    break_into_lines([part_of("16 |: 16 :|")], [], :four_four, 1, 100.0) else panic("one bar")
  sixteenth = whole_note / 16
  expect line.x_of(0) + 30.0 < line.sign_at(sixteenth) <= line.x_of(sixteenth) - 20.0
  expect line.x_of(sixteenth) + 30.0 < line.sign_at(2 * sixteenth) < line.right
}

test "a sign at the start of a bar stands on its bar line" {
  [line] = break_into_lines([part_of("1 |: 1 :|")], [], :four_four, 2, 700.0) else panic("one line")
  expect (line.sign_at(whole_note) - line.bar_lines[1].x).abs() < 0.01
}
