// Moves a piece to where it clashes least: it tries spots at random, and slides the best downhill.
import random { Rng }
import ./board { Board }
import ./placing { Spot }
import ./plan { Plan }

const nearby_samples = 12
const distant_samples = 24

const directions: [(Int, Int); 8] = [
  (-1, 0),
  (1, 0),
  (0, -1),
  (0, 1),
  (-1, -1),
  (1, 1),
  (-1, 1),
  (1, -1),
]

data Trial { spot: Spot, cost: F64 }

pub fn move_piece(plan: Plan, edit board: Board, piece: Int, edit rng: Rng, edit work: Int) {
  start = board.spots[piece]
  var nearby = Trial { spot: start, cost: board.cost(piece, start, F64.infinity(), edit work) }
  if nearby.cost == 0.0 { return }

  outline = plan.outline(piece, start.turn)
  for _ in 0..nearby_samples {
    x = start.x + rng.between(-outline.length / 2, outline.length / 2)
    y = start.y + rng.between(-outline.width / 2, outline.width / 2)
    _ = try_spot(plan, board, piece, Spot { x, y, turn: start.turn }, edit nearby, edit work)
  }

  var distant = Trial { spot: start, cost: F64.infinity() }
  for _ in 0..distant_samples {
    turn = rng.choice(plan.turns(piece)) else panic("a piece has a turn")
    x = rng.between(0, max(board.length - plan.outline(piece, turn).length, 0))
    y = rng.between(0, plan.last_y(piece, turn))
    _ = try_spot(plan, board, piece, Spot { x, y, turn }, edit distant, edit work)
  }

  slide_downhill(plan, board, piece, edit nearby, edit work)
  slide_downhill(plan, board, piece, edit distant, edit work)
  board.move(piece, if distant.cost < nearby.cost { distant.spot } else { nearby.spot })
}

// Steps in any direction that's cheaper, and halves the step when none is.
fn slide_downhill(plan: Plan, board: Board, piece: Int, edit best: Trial, edit work: Int) {
  outline = plan.outline(piece, best.spot.turn)
  var step = max(outline.length, outline.width).ceil_div(8)
  while step > 0 and best.cost > 0.0 {
    var has_moved = false
    for (dx, dy) in directions {
      spot = Spot { ..best.spot, x: best.spot.x + dx * step, y: best.spot.y + dy * step }
      if try_spot(plan, board, piece, spot, edit best, edit work) { has_moved = true }
    }

    if not has_moved { step /= 2 }
  }
}

// Tries the spot on the cloth that's nearest to `wanted`. Returns true if it's the new best.
fn try_spot(
  plan: Plan,
  board: Board,
  piece: Int,
  wanted: Spot,
  edit best: Trial,
  edit work: Int,
) -> Bool {
  last_x = board.length - plan.outline(piece, wanted.turn).length
  spot = Spot {
    ..wanted,
    x: max(min(wanted.x, last_x), 0),
    y: wanted.y.clamp(0, plan.last_y(piece, wanted.turn)),
  }

  cost = board.cost(piece, spot, best.cost, edit work)
  if cost >= best.cost { return false }
  best = Trial { spot, cost }
  true
}
