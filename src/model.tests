// A plain model of the spec, which tests judge the server by. It cuts the pieces out of text, and
// shares no geometry with the server.
import ./mix { Hand, Mark, Pattern, Piece, Plaid, Seam }
import ./protocol { Marker, Nest, Placement }

type Paper = List<List<u8>>

// The cloth cells under each character of `paper` that's `wanted`, once it's laid as placed.
fn cells_under(take paper: Paper, placement: Placement, wanted: u8) -> List<(Int, Int)> {
  if placement.hand is :right { paper.reverse() }
  for _ in 0..placement.turn / 90 {
    upside_down = paper.reversed()
    paper = List.filled_by(upside_down[0].size, x => upside_down.map(row => row[x]))
  }

  var cells = List<(Int, Int)>()
  for y, row in paper {
    for x, character in row {
      if character == wanted { cells.push((placement.x + x, placement.y + y)) }
    }
  }

  cells
}

fn paper_of(piece: Piece) -> Paper { piece.rows.map(row => copy row.bytes) }

pub fn placement_of(
  marker: Marker,
  size: Pattern,
  garment: Int,
  piece: Str,
  hand: Hand,
) -> Placement {
  found = marker.pieces.filter(each => {
    each.size == size.name and each.garment == garment and each.piece == piece and each.hand == hand
  })

  [only] = found else panic("a piece appears {found.size} times")
  only
}

// The mark's point of the plaid, and the way that its piece is turned.
pub fn plaid_under(nest: Nest, placement: Placement, mark: Mark) -> (Int, Int, Int) {
  plaid = nest.cloth.plaid else return (0, 0, 0)
  var paper = paper_of(piece_of(nest, placement))
  paper[mark.y][mark.x] = '*'
  (x, y) = cells_under(paper, placement, '*')[0]
  (x % plaid.along, y % plaid.across, placement.turn)
}

// Whether each of the piece's marks is on a stripe that it lists.
fn is_on_its_stripes(nest: Nest, placement: Placement) -> Bool {
  plaid = nest.cloth.plaid else return true
  size_of(nest, placement).stripes.all(stripe => {
    mark = Mark { piece: stripe.piece, hand: stripe.hand, x: stripe.x, y: stripe.y }
    if not has_mark(placement, mark) { return true }
    (x, y, _) = plaid_under(nest, placement, mark)
    xs = stripe.along.map(numbers => numbers.map(n => (plaid.origin.x + n) % plaid.along))
    ys = stripe.across.map(numbers => numbers.map(n => (plaid.origin.y + n) % plaid.across))
    xs?.has(x) != false and ys?.has(y) != false
  })
}

// Returns the first rule that the layout breaks.
pub fn broken_rule(nest: Nest, pins: [Placement], marker: Marker) -> Text? {
  var cut_cells = List<(Int, Int)>(), piece_count = 0
  for size in nest.sizes {
    for garment in 1..=size.count {
      for piece in size.pieces {
        hands: List<Hand> = if piece.pair { [:left, :right] } else { [:single] }
        for hand in hands {
          placement = placement_of(marker, size, garment, piece.name, hand)
          if not piece.turns.has(placement.turn) { return "turn" }
          if not is_on_its_stripes(nest, placement) { return "stripe" }
          cut_cells.append(cells_under(paper_of(piece), placement, '#'))
          piece_count += 1
        }
      }

      for seam in size.seams {
        a = placement_of(marker, size, garment, seam.a.piece, seam.a.hand)
        b = placement_of(marker, size, garment, seam.b.piece, seam.b.hand)
        if plaid_under(nest, a, seam.a) != plaid_under(nest, b, seam.b) { return "plaid" }
      }
    }
  }

  if marker.pieces.size != piece_count { return "extra piece" }
  if Set.of(cut_cells).size != cut_cells.size { return "overlap" }
  if cut_cells.any(((x, y)) => x < 0 or y < 0 or y >= nest.cloth.width) { return "off the cloth" }
  if cut_cells.map(((x, _)) => x + 1).max() != marker.length { return "length" }
  if not pins.all(pin => marker.pieces.has(pin)) { return "pin" }
  none
}

// The layout as it lies once `start` cells of the roll are taken.
pub fn moved(marker: Marker, start: Int) -> Marker {
  pieces = marker.pieces.map(piece => Placement { ..piece, x: piece.x + start })
  Marker { ..marker, length: marker.length + start, pieces }
}

// Every piece that the mix needs, each at the origin.
pub fn pieces_needed(nest: Nest) -> List<Placement> {
  var needed = List<Placement>()
  for size in nest.sizes {
    for garment in 1..=size.count {
      for piece in size.pieces {
        hands: List<Hand> = if piece.pair { [:left, :right] } else { [:single] }
        for hand in hands {
          needed.push(Placement {
            size: size.name,
            garment,
            piece: piece.name,
            hand,
            x: 0,
            y: 0,
            turn: 0,
          })
        }
      }
    }
  }

  needed
}

fn size_of(nest: Nest, placement: Placement) -> read Pattern {
  nest.sizes.first_where(size => size.name == placement.size) else panic("no such size")
}

fn piece_of(nest: Nest, placement: Placement) -> read Piece {
  size_of(nest, placement).pieces.first_where(piece => piece.name == placement.piece)
    else panic("no such piece")
}

// A piece that has been put down, and the cells that it covers.
data Laid { placement: Placement, cells: List<(Int, Int)> }

fn lay(nest: Nest, placement: Placement) -> Laid {
  Laid { placement, cells: cells_under(paper_of(piece_of(nest, placement)), placement, '#') }
}

// Each permitted way to put the piece on the cloth, with its corner in the given box.
fn ways_to_lay(nest: Nest, piece: Placement, columns: Int, rows: Int) -> List<Laid> {
  var ways = List<Laid>()
  for turn in piece_of(nest, piece).turns {
    for x in 0..columns {
      for y in 0..rows { ways.push(lay(nest, Placement { ..piece, x, y, turn })) }
    }
  }

  ways
    .filter(way => way.cells.all(((_, y)) => y < nest.cloth.width))
    .filter(way => is_on_its_stripes(nest, way.placement))
}

fn has_mark(placement: Placement, mark: Mark) -> Bool {
  placement.piece == mark.piece and placement.hand == mark.hand
}

// The seams that run from a to b, which may be the same piece.
fn seams_from(nest: Nest, a: Placement, b: Placement) -> List<Seam> {
  if a.size != b.size or a.garment != b.garment { return [] }
  size_of(nest, a).seams.filter(seam => has_mark(a, seam.a) and has_mark(b, seam.b))
}

fn seams_match(nest: Nest, a: Placement, b: Placement) -> Bool {
  [(a, b), (b, a)].all(((from, to)) => {
    seams_from(nest, from, to).all(seam => {
      plaid_under(nest, from, seam.a) == plaid_under(nest, to, seam.b)
    })
  })
}

// Whether the piece may be added to those that are laid.
fn can_add(nest: Nest, laid: [Laid], next: Laid) -> Bool {
  laid.all(other => not next.cells.any(cell => other.cells.has(cell)))
    and laid.all(other => seams_match(nest, other.placement, next.placement))
    and seams_match(nest, next.placement, next.placement)
}

fn unpinned(nest: Nest, pins: [Placement]) -> List<Placement> {
  pieces_needed(nest).filter(piece => not pins.any(pin => pin.label() == piece.label()))
}

// Whether some layout keeps the pins, which have to be sound, and takes no more than this length.
// It tries every spot for every piece, so the mix has to be tiny.
pub fn fits_within(nest: Nest, pins: [Placement], length: Int) -> Bool {
  choices = pins.map(pin => List.filled(1, lay(nest, pin)))
    + unpinned(nest, pins).map(piece => ways_to_lay(nest, piece, length, nest.cloth.width))
  short_enough = choices.map(ways => ways.filter(way => way.cells.all(((x, _)) => x < length)))
  can_pick_one_of_each(nest, [], short_enough.sorted_by(ways => ways.size))
}

fn can_pick_one_of_each(nest: Nest, laid: [Laid], choices: [List<Laid>]) -> Bool {
  ways = choices.first() else return true
  ways.any(way => {
    can_add(nest, laid, way) and can_pick_one_of_each(nest, laid + [way], choices[1..])
  })
}

// Whether some layout keeps the pins, however long it is. The roll has no end, so each piece that
// isn't pinned can have a stretch to itself, and only the cloth's width and the plaid constrain it.
pub fn has_a_layout(nest: Nest, pins: [Placement]) -> Bool {
  var pinned = List<Laid>()
  for pin in Set.of(pins) {
    if not piece_of(nest, pin).turns.has(pin.turn) { return false }
    if pinned.any(other => other.placement.label() == pin.label()) { return false }
    next = lay(nest, pin)
    if next.cells.any(((x, y)) => x < 0 or y < 0 or y >= nest.cloth.width) { return false }
    if not is_on_its_stripes(nest, pin) or not can_add(nest, pinned, next) { return false }
    pinned.push(next)
  }

  loose = unpinned(nest, pins)
  loose.all(piece => can_sew_in(nest, pins, [], piece, loose))
}

// Whether the piece can be laid so that its seams match, along with all of the loose pieces that
// seams lead to from it. It tries every point of the plaid for each.
fn can_sew_in(
  nest: Nest,
  pins: [Placement],
  laid: [Placement],
  piece: Placement,
  loose: [Placement],
) -> Bool {
  repeat = nest.cloth.plaid else Plaid { along: 1, across: 1 }
  rest = loose.filter(other => other != piece)
  ways_to_lay(nest, piece, repeat.along, repeat.across).any(way => {
    with_it = laid + [way.placement]
    if not (pins + with_it).all(other => seams_match(nest, other, way.placement)) { return false }
    next =
      rest.first_where(other => with_it.any(each => are_sewn(nest, each, other))) else return true
    can_sew_in(nest, pins, with_it, next, rest)
  })
}

fn are_sewn(nest: Nest, a: Placement, b: Placement) -> Bool {
  nest.cloth.plaid is not none and seams_from(nest, a, b).size + seams_from(nest, b, a).size > 0
}
