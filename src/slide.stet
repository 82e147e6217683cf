// The search's three moves: of one piece, of a group that seams tie together, and of two pieces at
// once. Each looks for where the pieces clash least, by trying spots at random and sliding the best
// downhill. Every move keeps the stripes, and leaves the seams matched.
import random { Rng }
import ./board { Board }
import ./drawing { Cell }
import ./grid { Grid }
import ./mix { Turn }
import ./placing { Spot }
import ./plan { Plan }

const nearby_samples = 12
const distant_samples = 24

const directions = [(-1, 0), (1, 0), (0, -1), (0, 1), (-1, -1), (1, 1), (-1, 1), (1, -1)]

// A spot for one piece, and what it costs.
data Trial { piece: Int, spot: Spot, cost: F64 }

// Moves the piece and no other, so if seams tie it to others, it moves by whole repeats.
pub fn move_piece(plan: Plan, edit board: Board, piece: Int, edit rng: Rng, edit work: Int) {
  var best = stay(board, piece, edit work)
  if best.cost == 0.0 { return }

  start = best.spot
  tether = tether_of(plan, board, piece)
  grid = tether else plan.grid(piece, start.turn)
  outline = plan.outline(piece, start.turn)
  for _ in 0..nearby_samples {
    x = start.x + rng.between(-outline.length / 2, outline.length / 2)
    y = start.y + rng.between(-outline.width / 2, outline.width / 2)
    best.try_spot(plan, board, grid, Cell { x, y }, edit work)
  }

  best.slide_downhill(plan, board, tether, edit work)
  distant = search_cloth(plan, board, piece, tether, edit rng, edit work)
  board.move(piece, if distant.cost < best.cost { distant.spot } else { best.spot })
}

// Tries the piece's group on another point of the plaid, and keeps that if the group clashes less.
pub fn realign_group(plan: Plan, edit board: Board, leader: Int, edit rng: Rng, edit work: Int) {
  here = stay(board, leader, edit work)
  if here.cost == 0.0 { return }

  spot = propose_lead(plan, board, here, edit rng, edit work)
  if spot == here.spot or not plan.has_room(leader, spot) { return }

  members = plan.groups.members(leader)
  before = members.map(member => board.spots[member])
  cost_before = group_cost(board, members, edit work)
  board.move(leader, spot)
  for i, member in members {
    if member == leader { continue }
    grid = plan.groups.grid(member, leader, spot)
    board.move(member, nearest_on_board(plan, board, member, grid, before[i].corner()))
  }

  for member in members { move_piece(plan, edit board, member, edit rng, edit work) }

  if group_cost(board, members, edit work) >= cost_before {
    for i, member in members { board.move(member, before[i]) }
  }
}

// Lifts two pieces and lays them afresh, and keeps that if they clash less. This finds what neither
// can by moving alone, such as changing places, or each going to the other edge of the cloth.
pub fn lay_afresh(plan: Plan, edit board: Board, pair: [Int; 2], edit rng: Rng, edit work: Int) {
  [first, second] = pair
  before = pair.map(piece => board.spots[piece])
  cost_before = group_cost(board, pair, edit work)

  // The first is laid as if the second weren't there, and the second has to fit in with it.
  board.lift(second)
  first_tether = tether_of(plan, board, first, lifted: second)
  spot = search_cloth(plan, board, first, first_tether, edit rng, edit work).spot
  if plan.has_room(first, spot) {
    board.move(first, spot)
    second_tether = tether_of(plan, board, second)
    board.move(second, search_cloth(plan, board, second, second_tether, edit rng, edit work).spot)
    for piece in pair {
      var trial = stay(board, piece, edit work)
      trial.slide_downhill(plan, board, tether_of(plan, board, piece), edit work)
      board.move(piece, trial.spot)
    }

    if group_cost(board, pair, edit work) < cost_before { return }
  }

  for i, piece in pair { board.move(piece, before[i]) }
}

// Where the piece's seams let it lie, if they hold it to another piece that isn't `lifted`. Any
// such piece will do, since those that are on the board all match each other.
fn tether_of(plan: Plan, board: Board, piece: Int, lifted: Int? = none) -> Grid? {
  holder =
    try plan.groups.members(piece).first_where(member => member != piece and member != lifted)
  plan.groups.grid(piece, holder, board.spots[holder])
}

// Picks a spot for a group's leader, as if it had no seams. That's usually one that suits it, but
// it may be any, since what's best for the group may be bad for its leader.
fn propose_lead(plan: Plan, board: Board, here: Trial, edit rng: Rng, edit work: Int) -> Spot {
  match rng.below(4) {
    0 => {
      grid = plan.grid(here.piece, random_turn(plan, here.piece, edit rng))
      wanted = random_corner(plan, board, here.piece, grid.turn, edit rng)
      nearest_on_board(plan, board, here.piece, grid, wanted)
    }
    1 => search_cloth(plan, board, here.piece, none, edit rng, edit work).spot
    else => {
      var freed = here
      freed.slide_downhill(plan, board, none, edit work)
      freed.spot
    }
  }
}

fn group_cost(board: Board, members: [Int], edit work: Int) -> F64 {
  var cost = 0.0
  for member in members { cost += stay(board, member, edit work).cost }
  cost
}

// The trial of leaving the piece where it is.
fn stay(board: Board, piece: Int, edit work: Int) -> Trial {
  spot = board.spots[piece]
  cost = board.cost(piece, spot, F64.infinity(), edit work)
  Trial { piece, spot, cost }
}

// Looks all over the cloth, on the `tether` if there is one, and otherwise with any turn.
fn search_cloth(
  plan: Plan,
  board: Board,
  piece: Int,
  tether: Grid?,
  edit rng: Rng,
  edit work: Int,
) -> Trial {
  var best = Trial { piece, spot: board.spots[piece], cost: F64.infinity() }
  for _ in 0..distant_samples {
    grid = tether else plan.grid(piece, random_turn(plan, piece, edit rng))
    wanted = random_corner(plan, board, piece, grid.turn, edit rng)
    best.try_spot(plan, board, grid, wanted, edit work)
  }

  best.slide_downhill(plan, board, tether, edit work)
  best
}

fn random_turn(plan: Plan, piece: Int, edit rng: Rng) -> Turn {
  rng.choice(plan.turns(piece)) else panic("every piece has a turn")
}

fn random_corner(plan: Plan, board: Board, piece: Int, turn: Turn, edit rng: Rng) -> Cell {
  last = last_corner(plan, board, piece, turn)
  Cell { x: rng.between(0, max(last.x, 0)), y: rng.between(0, last.y) }
}

// Steps in any direction that's cheaper, and halves the step when none is.
fn Trial.slide_downhill(edit self, plan: Plan, board: Board, tether: Grid?, edit work: Int) {
  grid = tether else plan.grid(@piece, @spot.turn)
  outline = plan.outline(@piece, @spot.turn)
  var step = max(outline.length, outline.width).ceil_div(8)
  while @cost > 0.0 {
    cost_before = @cost
    for direction in directions {
      @try_spot(plan, board, grid, grid.step(@spot, direction, step), edit work)
    }

    if @cost < cost_before { continue }
    if step <= grid.least_step() { return }
    step /= 2
  }
}

// Takes the grid's spot that's nearest to `wanted`, if that's cheaper.
fn Trial.try_spot(edit self, plan: Plan, board: Board, grid: Grid, wanted: Cell, edit work: Int) {
  if @cost == 0.0 { return }
  spot = nearest_on_board(plan, board, @piece, grid, wanted)
  cost = board.cost(@piece, spot, @cost, edit work)
  if cost < @cost { self = Trial { piece: @piece, spot, cost } }
}

fn nearest_on_board(plan: Plan, board: Board, piece: Int, grid: Grid, wanted: Cell) -> Spot {
  grid.nearest(wanted, last_corner(plan, board, piece, grid.turn))
}

// The furthest that the piece can go each way, and stay on the board.
fn last_corner(plan: Plan, board: Board, piece: Int, turn: Turn) -> Cell {
  Cell { x: board.length - plan.outline(piece, turn).length, y: plan.last_y(piece, turn) }
}
