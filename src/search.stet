// Looks for shorter layouts. An attempt squeezes the best layout onto a shorter length of cloth,
// and then moves the pieces that clash, in sweeps, until none does or it's getting nowhere.
import random { Rng }
import ./board { Board }
import ./placing { Spot }
import ./plan { Plan }
import ./slide

// An attempt is given up after this many sweeps that don't make its clashes milder.
const max_stale_sweeps = 400

// After this many, pieces are also moved two at a time, if nothing shorter has been found in so
// many moves for each pair. That's soon in a small mix, and late in a large one, where single moves
// do better.
const stuck_sweeps = 100
const stuck_moves_per_pair = 200

pub type Search {
  plan: Frozen<Plan>,
  free: List<Int>,  // the pieces that aren't pinned
  rng: Rng,
  best: List<Spot>,
  best_length: Int,
  // How much shorter the attempt is than the best layout. It's halved when an attempt fails.
  squeeze: Int,
  attempt: Attempt?,
  // How many moves have been made since the best layout was found.
  pub readonly idle_moves: Int = 0,
}

data Attempt {
  board: Board,
  unmoved: List<Int> = [],  // the pieces that this sweep has yet to move
  mildest: F64 = F64.infinity(),
  stale_sweeps: Int = 0,
}

pub fn Search.new(plan: Frozen<Plan>, spots: [Spot]) -> Search {
  best_length = length_taken(plan, spots)
  Search {
    plan,
    free: List.filled_by(spots.size, piece => piece).filter(piece => plan.pins[piece] is none),
    rng: random.new(1),
    best: copy spots,
    best_length,
    squeeze: best_length.ceil_div(64),
    attempt: none,
  }
}

// Starts again from these spots. It keeps its random numbers, so that it doesn't repeat itself.
pub fn Search.restarted(self, plan: Frozen<Plan>, spots: [Spot]) -> Search {
  Search { ..Search(plan, spots), rng: @rng }
}

fn length_taken(plan: Plan, spots: [Spot]) -> Int {
  var length = 0
  for piece, spot in spots {
    length = max(length, spot.x + plan.outline(piece, spot.turn).length)
  }

  length
}

// Whether it's certain that no layout is shorter.
pub fn Search.is_at_shortest(self) -> Bool { @best_length <= @plan.least_length }

// Takes one small step, and adds its effort to `work`. Returns true if it found a shorter layout.
pub fn Search.step(edit self, edit work: Int) -> Bool {
  edit attempt = @attempt else {
    @attempt = Attempt { board: @squeezed_board() }
    return false
  }

  if attempt.unmoved.pop() is some(piece) {
    slide.move_piece(@plan, edit attempt.board, piece, edit @rng, edit work)

    // Realigning moves the whole group, so a larger group is realigned less often.
    can_realign = @plan.is_tied(piece) and @plan.anchor(piece) is none
    if can_realign and @rng.below(@plan.groups.members(piece).size) == 0 {
      slide.realign_group(@plan, edit attempt.board, piece, edit @rng, edit work)
    }

    @idle_moves += 1
    return false
  }

  survey = attempt.board.reweigh(edit work)
  if survey.pieces.is_empty() {
    @best = attempt.board.spots
    @best_length = length_taken(@plan, @best)
    @attempt = none
    @idle_moves = 0
    return true
  }

  attempt.unmoved = survey.pieces.filter(piece => @plan.pins[piece] is none)
  @rng.shuffle(edit attempt.unmoved)
  attempt.stale_sweeps = if survey.severity < attempt.mildest {
    0
  } else {
    attempt.stale_sweeps + 1
  }

  attempt.mildest = min(attempt.mildest, survey.severity)
  pairs = @free.size * (@free.size - 1) / 2
  if attempt.stale_sweeps >= max_stale_sweeps {
    @squeeze = @squeeze.ceil_div(2)
    @attempt = none
  } else if attempt.stale_sweeps >= stuck_sweeps and @idle_moves >= stuck_moves_per_pair * pairs {
    pair = pair_to_move(attempt.unmoved, @free, edit @rng) else return false
    slide.lay_afresh(@plan, edit attempt.board, pair, edit @rng, edit work)
  }

  false
}

// The two free pieces that clash, or the only one and any other, in a random order.
fn pair_to_move(clashing: [Int], free: [Int], edit rng: Rng) -> [Int; 2]? {
  match clashing {
    [first, second] => [first, second]
    [only] => {
      other = try rng.choice(free.filter(piece => piece != only))
      if rng.chance(0.5) { [only, other] } else { [other, only] }
    }
    else => none
  }
}

// Takes a strip out of the best layout at a random place, and closes up the pieces beyond it.
fn Search.squeezed_board(edit self) -> Board {
  length = max(@best_length - @squeeze, @plan.least_length)
  (strip_at, strip) = (@rng.below(@best_length), @best_length - length)
  closed_up = List.filled_by(@best.size, piece => {
    spot = @best[piece]
    if @plan.pins[piece] is some(pin) { return pin }
    closed = Spot { ..spot, x: spot.x - if spot.x >= strip_at { strip } else { 0 } }
    grid = @plan.grid(piece, spot.turn) else return closed
    grid.nearest(closed.corner(), spot.corner())
  })

  // Each piece follows a leader in its group, so that their seams still match.
  spots = List.filled_by(closed_up.size, piece => {
    leader = @plan.anchor(piece) else @plan.groups.members(piece)[0]
    lattice = @plan.groups.lattice(piece, leader, closed_up[leader])
    lattice.nearest(closed_up[piece].corner(), @best[piece].corner())
  })

  Board(@plan, spots, length)
}

pub fn Search.best_spots(self) -> [Spot] { @best }
