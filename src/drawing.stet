// A piece's shape, as the cutter drew it on the grid.

// The most cells that a drawing may have each way, and that the cloth may have across.
pub const max_extent = 1024

// The most separate runs of cloth that one row or column of a drawing may have. The work of
// comparing two pieces grows with the square of this.
const max_runs = 16

pub type Extent = Int where 1 <= it <= max_extent

// x counts along the roll, and y counts across it. In a drawing, those are the column and the row.
pub data Cell { x: Int, y: Int }

// In a row, `#` is cloth and `.` is not. The grain runs along the rows.
pub type Drawing { rows: List<Text>, pub readonly length: Extent, pub readonly width: Extent }
  claim @rows.size == @width and every row in @rows { row.size == @length }

  // It has no blank margin, so a piece really is as long and as wide as its drawing.
  claim has_row(@rows, 0) and has_row(@rows, @width - 1)
  claim has_column(@rows, 0) and has_column(@rows, @length - 1)

spec fn has_row(rows: [Text], y: Int) -> Bool {
  any x: Int { is_drawn(rows, Cell { x, y }) }
}

spec fn has_column(rows: [Text], x: Int) -> Bool {
  any y: Int { is_drawn(rows, Cell { x, y }) }
}

pub table Flaw  | advice: Str {
  wrong_size    | "a drawing has 1 to {max_extent} rows, of 1 to {max_extent} cells"
  ragged        | "a drawing's rows all have the same length"
  unknown_cell  | "a drawing has only # and ."
  blank_margin  | "a drawing has a # on each of its four edges"
  too_intricate | "a drawing has at most {max_runs} runs of # in each row and column"
}

pub fn Drawing.new(rows: [Text]) -> Drawing fails Flaw {
  claim if succeeds {
    every cell: Cell { result.has(cell) == is_drawn(rows, cell) }
  }

  width = Extent.of(rows.size) else fail Flaw.wrong_size
  length = Extent.of(rows[0].size) else fail Flaw.wrong_size
  if rows.any(row => row.size != length) { fail Flaw.ragged }
  if rows.any(row => row.bytes.any(cell => cell is not '#' | '.')) { fail Flaw.unknown_cell }

  row_runs = List.filled_by(width, y => count_runs(length, x => rows[y][x] == '#'))
  column_runs = List.filled_by(length, x => count_runs(width, y => rows[y][x] == '#'))
  for runs in [row_runs, column_runs] {
    if runs.first() == 0 or runs.last() == 0 { fail Flaw.blank_margin }
    if runs.any(count => count > max_runs) { fail Flaw.too_intricate }
  }

  Drawing { rows: copy rows, length, width }
}

pub spec fn is_drawn(rows: [Text], cell: Cell) -> Bool {
  0 <= cell.y < rows.size and 0 <= cell.x < rows[cell.y].size and rows[cell.y][cell.x] == '#'
}

fn count_runs(size: Extent, is_cloth: fn(Int) -> Bool) -> Int {
  claim result == 0 or any at in 0..size { is_cloth(at) }

  var runs = 0
  for at in 0..size {
    if is_cloth(at) and (at == 0 or not is_cloth(at - 1)) { runs += 1 }
  }

  runs
}

// Whether this cell of the drawing is cloth.
pub fn Drawing.has(self, cell: Cell) -> Bool {
  0 <= cell.x < @length and 0 <= cell.y < @width and @rows.get(cell.y)?.get(cell.x) == '#'
}

pub fn Drawing.area(self) -> Int {
  claim result == @cells().size

  @rows.sum(row => row.count("#"))
}

// Lists each cell that's cloth, once.
pub spec fn Drawing.cells(self) -> [Cell] {
  claim result.all_distinct(cell => cell) and every cell in result { @has(cell) }

  @cells_above(@width)
}

spec fn Drawing.cells_above(self, y: Int) -> [Cell] {
  require 0 <= y <= @width
  claim result.size == @rows[..y].sum(row => row.count("#"))
  claim result.all_distinct(cell => cell) and every cell in result { @has(cell) and cell.y < y }

  if y == 0 { [] } else { @cells_above(y - 1) + @cells_left_of(@length, y - 1) }
}

spec fn Drawing.cells_left_of(self, x: Int, y: Int) -> [Cell] {
  require 0 <= x <= @length, 0 <= y < @width
  claim result.size == @rows[y].bytes[..x].count(cell => cell == '#')
  claim result.all_distinct(cell => cell)
  claim every cell in result { @has(cell) and cell.x < x and cell.y == y }

  if x == 0 { return [] }
  last = Cell { x: x - 1, y }
  if @has(last) { @cells_left_of(x - 1, y) + [last] } else { @cells_left_of(x - 1, y) }
}
