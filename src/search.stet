// Looks for shorter layouts. An attempt squeezes the best layout onto a shorter length of cloth,
// and then moves the pieces that clash, in sweeps, until none does or it's getting nowhere.
import random { Rng }
import ./board { Board }
import ./placing { Spot }
import ./plan { Plan }
import ./slide

// An attempt is given up after this many sweeps that don't make its clashes milder.
const max_stale_sweeps = 400

// After this many, pieces are also moved two at a time, if nothing shorter has been found in so
// many moves for each pair. That's soon in a small mix, and late in a large one, where single moves
// do better.
const stuck_sweeps = 100
const stuck_moves_per_pair = 200

pub type Search {
  plan: Frozen<Plan>,
  free: List<Int>,  // the pieces that aren't pinned
  rng: Rng,
  best: List<Spot>,
  best_length: Int,
  // How much shorter the attempt is than the best layout. It's halved when an attempt fails.
  squeeze: Int,
  attempt: Attempt?,
  // How many moves have been made since the best layout was found.
  pub readonly idle_moves: Int = 0,
}

data Attempt {
  board: Board,
  unmoved: List<Int> = [],  // the pieces that this sweep has yet to move
  mildest: F64 = F64.infinity(),
  stale_sweeps: Int = 0,
}

// What an attempt finds between two sweeps.
type Progress = no_clashes | under_way | stuck | hopeless

pub fn Search.new(plan: Frozen<Plan>, spots: [Spot]) -> Search {
  best_length = length_taken(plan, spots)
  Search {
    plan,
    free: List.filled_by(spots.size, piece => piece).filter(piece => plan.pins[piece] is none),
    rng: random.new(1),
    best: copy spots,
    best_length,
    squeeze: best_length.ceil_div(64),
    attempt: none,
  }
}

// Starts again from these spots. It keeps its random numbers, so that it doesn't repeat itself.
pub fn Search.restarted(self, plan: Frozen<Plan>, spots: [Spot]) -> Search {
  Search { ..Search(plan, spots), rng: @rng }
}

fn length_taken(plan: Plan, spots: [Spot]) -> Int {
  var length = 0
  for piece, spot in spots {
    length = max(length, spot.x + plan.outline(piece, spot.turn).length)
  }

  length
}

// Whether it's certain that no layout is shorter.
pub fn Search.is_at_shortest(self) -> Bool { @best_length <= @plan.least_length }

pub fn Search.best_spots(self) -> [Spot] { @best }

// Takes one small step, and adds its effort to `work`. Returns true if it found a shorter layout.
pub fn Search.step(edit self, edit work: Int) -> Bool {
  edit attempt = @attempt else {
    @attempt = Attempt { board: @squeezed_board() }
    return false
  }

  if attempt.unmoved.pop() is some(piece) {
    attempt.move_one(@plan, piece, edit @rng, edit work)
    @idle_moves += 1
    return false
  }

  match attempt.start_sweep(@plan, edit @rng, edit work) {
    :no_clashes => {
      @keep_as_best(copy attempt.board.spots)
      return true
    }
    :under_way => {}
    :stuck => if is_time_for_pairs(@idle_moves, @free.size) {
      attempt.move_two(@plan, @free, edit @rng, edit work)
    }
    :hopeless => @give_up_attempt()
  }

  false
}

// Takes a strip out of the best layout at a random place, and closes up the pieces beyond it.
fn Search.squeezed_board(edit self) -> Board {
  length = max(@best_length - @squeeze, @plan.least_length)
  (strip_at, strip) = (@rng.below(@best_length), @best_length - length)
  closed_up = List.filled_by(@best.size, piece => {
    spot = @best[piece]
    if @plan.pins[piece] is some(pin) { return pin }
    cells = if spot.x >= strip_at { strip } else { 0 }
    Spot { ..spot, x: @plan.grid(piece, spot.turn).along.back_from(spot.x, cells) }
  })

  // Each piece follows a leader in its group, so that their seams still match. This also brings
  // back any piece that was pushed past the start of the roll.
  spots = List.filled_by(closed_up.size, piece => {
    leader = @plan.anchor(piece) else @plan.groups.first_member(piece)
    grid = @plan.groups.grid(piece, leader, closed_up[leader])
    grid.nearest(closed_up[piece].corner(), @best[piece].corner())
  })

  Board(@plan, spots, length)
}

fn Search.keep_as_best(edit self, take spots: List<Spot>) {
  @best_length = length_taken(@plan, spots)
  @best = spots
  @attempt = none
  @idle_moves = 0
}

fn Search.give_up_attempt(edit self) {
  @squeeze = @squeeze.ceil_div(2)
  @attempt = none
}

fn is_time_for_pairs(idle_moves: Int, free_pieces: Int) -> Bool {
  pairs = free_pieces * (free_pieces - 1) / 2
  idle_moves >= stuck_moves_per_pair * pairs
}

// Finds the pieces that clash, and lines up those that aren't pinned to be moved.
fn Attempt.start_sweep(edit self, plan: Plan, edit rng: Rng, edit work: Int) -> Progress {
  survey = @board.reweigh(edit work)
  if survey.pieces.is_empty() { return :no_clashes }

  @unmoved = survey.pieces.filter(piece => plan.pins[piece] is none)
  rng.shuffle(edit @unmoved)
  @stale_sweeps = if survey.severity < @mildest { 0 } else { @stale_sweeps + 1 }
  @mildest = min(@mildest, survey.severity)
  if @stale_sweeps >= max_stale_sweeps { return :hopeless }
  if @stale_sweeps >= stuck_sweeps { :stuck } else { :under_way }
}

// Moves the piece, and now and then its whole group, if no pin fixes that on the plaid.
fn Attempt.move_one(edit self, plan: Plan, piece: Int, edit rng: Rng, edit work: Int) {
  slide.move_piece(plan, edit @board, piece, edit rng, edit work)

  // Realigning moves the whole group, so a larger group is realigned less often.
  can_realign = plan.is_tied(piece) and plan.anchor(piece) is none
  if can_realign and rng.below(plan.groups.members(piece).size) == 0 {
    slide.realign_group(plan, edit @board, piece, edit rng, edit work)
  }
}

fn Attempt.move_two(edit self, plan: Plan, free: [Int], edit rng: Rng, edit work: Int) {
  pair = pair_to_move(@unmoved, free, edit rng) else return
  slide.lay_afresh(plan, edit @board, pair, edit rng, edit work)
}

// The two free pieces that clash, or the only one and any other, in a random order.
fn pair_to_move(clashing: [Int], free: [Int], edit rng: Rng) -> [Int; 2]? {
  match clashing {
    [first, second] => [first, second]
    [only] => {
      other = try rng.choice(free.filter(piece => piece != only))
      if rng.chance(0.5) { [only, other] } else { [other, only] }
    }
    else => none
  }
}
