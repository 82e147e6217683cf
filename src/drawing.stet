// A piece's shape, as the cutter drew it on the grid.

// The most cells that a drawing may have each way, and that the cloth may have across.
pub const max_extent = 1024

// The most separate runs of cloth that one row or column of a drawing may have. The work of
// comparing two pieces grows with the square of this.
const max_runs = 16

pub type Extent = Int where 1 <= it <= max_extent

// x counts along the roll, and y counts across it. In a drawing, those are the column and the row.
pub data Cell { x: Int, y: Int }

// In a row, `#` is cloth and `.` is not. The grain runs along the rows.
pub type Drawing { rows: List<Text>, pub readonly length: Extent, pub readonly width: Extent }

pub table Flaw  | advice: Str {
  wrong_size    | "a drawing has 1 to {max_extent} rows, of 1 to {max_extent} cells"
  ragged        | "a drawing's rows all have the same length"
  unknown_cell  | "a drawing has only # and ."
  blank_margin  | "a drawing has a # on each of its four edges"
  too_intricate | "a drawing has at most {max_runs} runs of # in each row and column"
}

pub fn Drawing.new(rows: [Text]) -> Drawing fails Flaw {
  claim if succeeds {
    every cell: Cell { result.has(cell) == is_drawn(rows, cell) }
  }

  width = Extent.of(rows.size) else fail Flaw.wrong_size
  length = Extent.of(rows[0].size) else fail Flaw.wrong_size
  if rows.any(row => row.size != length) { fail Flaw.ragged }
  if rows.any(row => row.bytes.any(cell => cell is not '#' | '.')) { fail Flaw.unknown_cell }

  row_runs = List.filled_by(width, y => count_runs(length, x => rows[y][x] == '#'))
  column_runs = List.filled_by(length, x => count_runs(width, y => rows[y][x] == '#'))
  for runs in [row_runs, column_runs] {
    if runs.first() == 0 or runs.last() == 0 { fail Flaw.blank_margin }
    if runs.any(count => count > max_runs) { fail Flaw.too_intricate }
  }

  Drawing { rows: copy rows, length, width }
}

pub spec fn is_drawn(rows: [Text], cell: Cell) -> Bool {
  0 <= cell.y < rows.size and 0 <= cell.x < rows[cell.y].size and rows[cell.y][cell.x] == '#'
}

fn count_runs(size: Extent, is_cloth: fn(Int) -> Bool) -> Int {
  var runs = 0
  for at in 0..size {
    if is_cloth(at) and (at == 0 or not is_cloth(at - 1)) { runs += 1 }
  }

  runs
}

// Whether this cell of the drawing is cloth.
pub fn Drawing.has(self, cell: Cell) -> Bool {
  0 <= cell.x < @length and 0 <= cell.y < @width and @rows.get(cell.y)?.get(cell.x) == '#'
}

pub fn Drawing.area(self) -> Int { @rows.sum(row => row.count("#")) }
