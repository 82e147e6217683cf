test "a drawing has the cells that were drawn, and no others" {
  drawing = Drawing(["##.", ".##"])
  expect (drawing.length, drawing.width, drawing.area()) == (3, 2, 4)
  expect drawing.has(Cell { x: 1, y: 0 }) and drawing.has(Cell { x: 2, y: 1 })
  for (x, y) in [(2, 0), (0, 1), (-1, 0), (3, 1), (1, -1), (1, 2)] {
    expect not drawing.has(Cell { x, y })
  }
}

test "a flawed drawing is refused" {
  expect Drawing([]) fails :wrong_size
  expect Drawing([""]) fails :wrong_size
  expect Drawing(["##", "#"]) fails :ragged
  expect Drawing(["# #"]) fails :unknown_cell
  with_margins: List<List<Text>> = [["."], [".#"], ["#."], [".", "#"], ["#", "."]]
  for rows in with_margins { expect Drawing(rows) fails :blank_margin }
}

test "a drawing may reach the limits, but not pass them" {
  expect Drawing(["#".repeat(1024)]).length == 1024
  expect Drawing(["#".repeat(1025)]) fails :wrong_size
  expect Drawing(List.filled(1025, "#")) fails :wrong_size
  expect Drawing(["#" + ".#".repeat(15)]).area() == 16
  expect Drawing(["#" + ".#".repeat(16)]) fails :too_intricate
  expect Drawing(List.filled_by(33, y => if y % 2 == 0 { "#" } else { "." })) fails :too_intricate
}
