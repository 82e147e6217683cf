// A mirrored and turned piece, in a form that's quick to compare with another.
import ./drawing { Cell }
import ./mix { Turn }
import ./order { Cut }
import ./placing { Spot, covers, length_of, width_of }

// Rows are compared this many at a time.
const lanes = 16

// Strand k holds the kth run of cloth in each row. Most pieces have one strand, and a neckline or
// an armhole adds a short second one.
pub type Outline {
  pub readonly length: Int,
  pub readonly width: Int,
  // Grows slowly with the piece's size. A clash between large pieces is the hardest to clear.
  pub readonly heft: F64,
  strands: List<Strand>,
}

// Row `top + k` has cloth from `starts[k]` up to `ends[k]`. Both are 0 if the row has no such run,
// and in the `lanes` extra rows after `bottom`, which let a comparison run past the end.
data Strand { top: Int, bottom: Int, starts: List<i16>, ends: List<i16> }

data Run { start: i16 = 0, end: i16 = 0 }

pub fn Outline.new(cut: Cut, turn: Turn) -> Outline {
  (length, width) = (length_of(cut.drawing, turn), width_of(cut.drawing, turn))
  rows = List.filled_by(width, y => runs_in_row(cut, turn, y))
  heft = F64(length * width).pow(0.375)

  var strands = List<Strand>()
  loop {
    k = strands.size
    top = rows.find_where(row => row.size > k) else return Outline { length, width, heft, strands }
    bottom = 1 + (rows.find_last_where(row => row.size > k) else panic("the top row has one"))
    runs = rows[top..bottom].map(row => row.get(k) else Run {}) + List.filled(lanes, Run {})
    (starts, ends) = (runs.map(run => run.start), runs.map(run => run.end))
    strands.push(Strand { top, bottom, starts, ends })
  }
}

fn runs_in_row(cut: Cut, turn: Turn, y: Int) -> List<Run> {
  var runs = List<Run>()
  for x in 0..length_of(cut.drawing, turn) {
    if not covers(cut, Spot { x: 0, y: 0, turn }, Cell { x, y }) { continue }
    if runs.last()?.end != i16(x) { runs.push(Run { start: i16(x) }) }
    runs[runs.size - 1].end = i16(x + 1)
  }

  runs
}

// Counts the cells that both pieces cover, when the other's corner is (dx, dy) from this one's.
pub simd fn Outline.overlap(self, other: Outline, dx: Int, dy: Int) -> Int {
  if dx >= @length or dx <= -other.length { return 0 }

  var cells = 0
  for mine in @strands {
    for theirs in other.strands { cells += mine.overlap(theirs, i16(dx), dy) }
  }

  cells
}

// The most rows that `overlap` can have to compare.
pub fn Outline.work_to_compare(self, other: Outline) -> Int {
  @strands.size * other.strands.size * min(@width, other.width)
}

// The operators that wrap spare the loop its guards. Nothing does wrap, since no piece is over 1024
// cells each way.
inline fn Strand.overlap(self, other: Strand, dx: i16, dy: Int) -> Int {
  (top, bottom) = (max(@top, other.top + dy), min(@bottom, other.bottom + dy))
  var cells: i32 = 0
  for row in top..bottom by lanes {
    (i, j) = (row - @top, row - dy - other.top)
    (starts, ends) = (@starts[i..i + lanes], @ends[i..i + lanes])
    (other_starts, other_ends) = (other.starts[j..j + lanes], other.ends[j..j + lanes])
    var in_these_rows: i16 = 0
    for k in 0..lanes {
      common = min(ends[k], other_ends[k] +% dx) -% max(starts[k], other_starts[k] +% dx)
      in_these_rows = in_these_rows +% max(common, 0)
    }

    cells = cells +% i32(in_these_rows)
  }

  cells
}

// Returns the least x at which the piece, with its top in row y, is past each row's `frontier`.
pub fn Outline.rest_against(self, frontier: [Int], y: Int) -> Int {
  first = @strands[0]
  var x = 0
  for row in 0..@width {
    if first.ends[row] > 0 { x = max(x, frontier[y + row] - first.starts[row]) }
  }

  x
}

// Moves each row's `frontier` past the piece.
pub fn Outline.push_frontier(self, edit frontier: [Int], x: Int, y: Int) {
  for strand in @strands {
    for k, end in strand.ends {
      row = y + strand.top + k
      if end > 0 { frontier[row] = max(frontier[row], x + end) }
    }
  }
}
