// Pieces on a length of cloth that may be too short for them, so that they overlap or stick out.
// Each such clash has a cost, and one that persists costs more and more, until moving a piece
// elsewhere is cheaper. This is guided local search.
import ./placing { Spot }
import ./plan { Plan }

// After each sweep, a clash's weight grows by a factor in this range, the worst clash by the most.
const least_growth = 1.05
const most_growth = 1.3
const max_weight = 1e30

// The weight of a clash that has gone shrinks by this factor, back to 1.
const decay = 0.99

pub type Board {
  plan: Frozen<Plan>,
  pub readonly length: Int,
  pub readonly spots: List<Spot>,
  boxes: List<BoundingBox>,
  // For each pair of pieces. A piece's entry for itself is for sticking out past the end.
  weights: List<F32>,
}

data BoundingBox { left: i32, right: i32, top: i32, bottom: i32 }

fn BoundingBox.new(plan: Plan, piece: Int, spot: Spot) -> BoundingBox {
  outline = plan.outline(piece, spot.turn)
  BoundingBox {
    left: i32(spot.x),
    right: i32(spot.x + outline.length),
    top: i32(spot.y),
    bottom: i32(spot.y + outline.width),
  }
}

// `&` takes one branch where `and` would take four, which are hard to predict.
fn BoundingBox.meets(self, other: BoundingBox) -> Bool {
  (@left < other.right) & (other.left < @right) & (@top < other.bottom) & (other.top < @bottom)
}

pub fn Board.new(plan: Frozen<Plan>, spots: [Spot], length: Int) -> Board {
  Board {
    plan,
    length,
    spots: copy spots,
    boxes: List.filled_by(spots.size, piece => BoundingBox(plan, piece, spots[piece])),
    weights: List.filled(spots.size * spots.size, F32(1)),
  }
}

pub fn Board.move(edit self, piece: Int, spot: Spot) {
  @spots[piece] = spot
  @boxes[piece] = BoundingBox(@plan, piece, spot)
}

// Nothing clashes with the piece until it's next moved.
pub fn Board.lift(edit self, piece: Int) {
  @boxes[piece] = BoundingBox { left: 0, right: 0, top: 0, bottom: 0 }
}

// Calls `visit` with each piece that this one would clash with at the spot, and how badly, until it
// returns false. `work` counts the effort, in rows compared.
inline fn Board.each_clash(
  self,
  piece: Int,
  spot: Spot,
  edit work: Int,
  visit: fn(Int, F64) -> Bool,
) {
  outline = @plan.outline(piece, spot.turn)
  box = BoundingBox(@plan, piece, spot)
  work += 32 + 4 * @spots.size

  overhang = box.right - @length
  if overhang > 0 {
    cells = overhang * outline.width
    if not visit(piece, F64(cells).sqrt() * outline.heft * outline.heft) { return }
  }

  for other, other_box in @boxes {
    if not box.meets(other_box) or other == piece { continue }
    other_spot = @spots[other]
    other_outline = @plan.outline(other, other_spot.turn)
    work += 32 + outline.work_to_compare(other_outline)
    cells = outline.overlap(other_outline, other_spot.x - spot.x, other_spot.y - spot.y)
    if cells > 0 and not visit(other, F64(cells).sqrt() * outline.heft * other_outline.heft) {
      return
    }
  }
}

// What the piece's clashes would cost at the spot. It stops adding once it has reached `enough`.
pub fn Board.cost(self, piece: Int, spot: Spot, enough: F64, edit work: Int) -> F64 {
  var cost = 0.0
  @each_clash(piece, spot, edit work, (other, severity) => {
    cost += severity * F64(@weights[piece * @spots.size + other])
    cost < enough
  })

  cost
}

// The pieces that clash, and how bad that is in all, leaving the weights aside.
pub data Survey { pieces: List<Int>, severity: F64 }

data Clash { piece: Int, other: Int, severity: F64 }

// Finds every clash, and makes each weigh more.
pub fn Board.reweigh(edit self, edit work: Int) -> Survey {
  var clashes = List<Clash>()
  for piece, spot in @spots {
    @each_clash(piece, spot, edit work, (other, severity) => {
      clashes.push(Clash { piece, other, severity })
      true
    })
  }

  for edit weight in @weights { weight = max(weight * F32(decay), 1.0) }

  worst = clashes.max_by(clash => clash.severity)?.severity
    else return Survey { pieces: [], severity: 0.0 }
  for clash in clashes {
    growth = least_growth + (most_growth - least_growth) * clash.severity / worst
    edit weight = @weights[clash.piece * @spots.size + clash.other]
    weight = F32(min(F64(weight) * growth, max_weight))
  }

  var pieces = clashes.map(clash => clash.piece)
  pieces.dedup()
  Survey { pieces, severity: clashes.sum(clash => clash.severity) }
}
