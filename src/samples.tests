// Helpers that the tests share.
import random
import ./mix { Cloth, Hand, Mark, Pattern, Piece, Plaid, Seam, Stripe, Turn }
import ./order { Order }

// A piece from its rows, which are written with a / between them.
pub fn piece(name: Str, rows: Str, turns: [Turn] = [0], pair: Bool = false) -> Piece {
  Piece { name, rows: rows.split('/').map(row => copy row), turns: copy turns, pair }
}

pub fn mark(name: Str, x: Int, y: Int, hand: Hand = :single) -> Mark {
  Mark { piece: name, hand, x, y }
}

pub fn stripe(on: Mark, along: List<Int>? = none, across: List<Int>? = none) -> Stripe {
  Stripe { piece: on.piece, hand: on.hand, x: on.x, y: on.y, along, across }
}

pub fn plain_cloth(width: Int) -> Cloth { Cloth { width } }

pub fn plaid_cloth(width: Int, along: Int, across: Int) -> Cloth {
  Cloth { width, plaid: Plaid { along, across } }
}

// The size S, which is the only one in most tests' mixes.
pub fn size_s(
  pieces: [Piece],
  count: Int = 1,
  seams: [Seam] = [],
  stripes: [Stripe] = [],
) -> Pattern {
  Pattern { name: "S", count, pieces: copy pieces, seams: copy seams, stripes: copy stripes }
}

// An order for the size S alone.
pub fn order_of(
  cloth: Cloth,
  pieces: [Piece],
  count: Int = 1,
  seams: [Seam] = [],
  stripes: [Stripe] = [],
) -> Frozen<Order> {
  Frozen.of(Order(cloth, [size_s(pieces, count, seams, stripes)]))
}

// A pair that narrows from `width` cells at one end to `end_width` at the other.
fn taper(name: Str, length: Int, width: Int, end_width: Int) -> Piece {
  rows = List.filled_by(width, y => {
    cells = if y < end_width { length } else { (length * (width - y)).ceil_div(width - end_width) }
    "#".repeat(cells).pad_end(length, '.')
  })

  Piece { name, rows, pair: true, turns: [0, 180] }
}

// A panel whose last `slope` rows narrow to a point at its start, or else at its end.
pub fn panel(name: Str, length: Int, width: Int, slope: Int, is_at_start: Bool) -> Piece {
  rows = List.filled_by(width, y => {
    cells = "#".repeat(min(length, (length * (width - y)).ceil_div(slope)))
    if is_at_start { cells.pad_end(length, '.') } else { cells.pad_start(length, '.') }
  })

  Piece { name, rows }
}

// Six shirts. Seams tie all eight pieces of each into one group.
pub fn plaid_shirts(width: Int, along: Int, across: Int, stripes: [Stripe] = []) -> Order {
  pieces = [
    taper("back", 36, 14, 9),
    taper("front", 34, 13, 7),
    taper("sleeve", 28, 16, 8),
    taper("pocket", 7, 6, 4),
  ]
  var seams: List<Seam> = [Seam { a: mark("back", 2, 0, :left), b: mark("back", 2, 0, :right) }]
  for hand in [Hand.left, :right] {
    seams.push(Seam { a: mark("back", 3, 13, hand), b: mark("front", 3, 12, hand) })
    seams.push(Seam { a: mark("front", 1, 4, hand), b: mark("sleeve", 0, 8, hand) })
    seams.push(Seam { a: mark("front", 10, 3, hand), b: mark("pocket", 0, 0, hand) })
  }

  order_of(plaid_cloth(width, along, across), pieces, 6, seams, stripes).value
}

// A ragged piece of up to `max_side` cells each way, which may have holes and loose parts.
pub fn random_piece(edit rng: random.Rng, name: Str, max_side: Int) -> Piece {
  (length, width) = (rng.between(1, max_side), rng.between(1, max_side))
  var cells = List.filled_by(width, _ => List.filled_by(length, _ => rng.chance(0.7)))
  for y in [0, width - 1] { cells[y][rng.below(length)] = true }
  for x in [0, length - 1] { cells[rng.below(width)][x] = true }

  rows = cells.map(row => row.map(is_cloth => if is_cloth { "#" } else { "." }).join(""))
  all_turns: List<Turn> = [0, 90, 180, 270]
  Piece { name, rows, pair: rng.chance(0.5), turns: rng.sample(all_turns, rng.between(1, 4)) }
}

// A mark on any hand and cell of the piece.
pub fn random_mark(edit rng: random.Rng, on: Piece) -> Mark {
  hand: Hand = if not on.pair { :single } else if rng.chance(0.5) { :left } else { :right }
  loop {
    (x, y) = (rng.below(on.rows[0].size), rng.below(on.rows.size))
    if on.rows[y][x] == '#' { return mark(on.name, x, y, hand) }
  }
}

// A size whose seams can always match on `random_cloth`: they form no ring, and its pieces have a
// turn in common.
pub fn random_size(edit rng: random.Rng, name: Str) -> Pattern {
  var pieces = List.filled_by(rng.between(1, 3), i => random_piece(edit rng, "piece {i}", 5))
  var seams = List<Seam>()
  for i in 1..pieces.size {
    if rng.chance(0.3) { continue }
    other = pieces[rng.below(i)]
    seams.push(Seam { a: random_mark(edit rng, pieces[i]), b: random_mark(edit rng, other) })
    common_turn = pieces[0].turns[0]
    for edit each in pieces { each.turns.push_unique(common_turn) }
  }

  Pattern { name, count: rng.between(1, 2), pieces, seams }
}

pub fn random_cloth(edit rng: random.Rng) -> Cloth {
  plaid = Plaid { along: rng.between(1, 6), across: rng.between(1, 4) }
  Cloth { width: rng.between(8, 12), plaid: if rng.chance(0.6) { plaid } else { none } }
}

// A small order that can always be laid out.
pub fn random_order(edit rng: random.Rng) -> Frozen<Order> {
  Frozen.of(Order(random_cloth(edit rng), [random_size(edit rng, "S"), random_size(edit rng, "M")]))
}
