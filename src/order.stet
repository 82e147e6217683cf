// What the cutter asks for in one call, and the list of pieces to cut that follows from it.
import json { Json }
import ./drawing { Cell, Drawing, Extent, is_drawn, max_extent }

// The most pieces that one layout may hold.
pub const max_cuts = 500

// The most pairs of marks that one layout may have to match.
const max_joins = 4000

// The most marks that one layout may have to put on stripes, and the most stripes that one of them
// may list in each direction.
const max_targets = 4000
const max_listed = 1024

pub type Name = Text where 1 <= it.size <= 64, "must be 1 to 64 bytes"

// Degrees clockwise.
pub type Turn = Int where it is 0 | 90 | 180 | 270, "must be 0, 90, 180 or 270"

// A left or a single piece is cut as it was drawn, and a right one is its mirror image.
pub type Hand = single | left | right

// The plaid repeats after this many cells, along the roll and across it. Its stripes are counted
// from the `origin`.
pub data Plaid is Json { along: Extent, across: Extent, origin: Origin = Origin { x: 0, y: 0 } }

pub data Origin is Json { x: Int, y: Int }

pub data Cloth is Json { width: Extent, plaid: Plaid? = none }

pub data Piece is Json { name: Name, rows: List<Text>, pair: Bool = false, turns: List<Turn> = [0] }

// A cell of a piece's drawing. On a right piece, it's mirrored along with the rest.
pub data Mark is Json { piece: Name, hand: Hand = :single, x: Int, y: Int }

// Two marks that are sewn together, and so have to be cut from the same point of the plaid.
pub data Seam is Json { a: Mark, b: Mark }

// A mark that has to land one of these many cells past the plaid's origin, give or take whole
// repeats. These are the cloth's directions, and one that's left out is free.
pub data Stripe is Json {
  piece: Name,
  hand: Hand = :single,
  x: Int,
  y: Int,
  along: List<Int>? = none,
  across: List<Int>? = none,
}

pub fn Stripe.mark(self) -> Mark { Mark { piece: @piece, hand: @hand, x: @x, y: @y } }

pub type GarmentCount = Int where 0 <= it <= max_cuts

// One size in a mix: the pieces of one garment, and how many garments to make.
pub data Pattern is Json {
  name: Name,
  count: GarmentCount,
  pieces: List<Piece>,
  seams: List<Seam> = [],
  stripes: List<Stripe> = [],
}

// Names one piece to cut. A size's garments are numbered from 1.
pub data Label { size: Name, garment: Int, piece: Name, hand: Hand }

Label is Shown {
  fn text(self) -> Text {
    hand = if @hand is :single { "" } else { "{@hand} " }
    "the {hand}{@piece} of garment {@garment} in size {@size}"
  }
}

// One piece to cut.
pub data Cut { label: Label, drawing: Frozen<Drawing>, turns: List<Turn> }

// A seam of one garment. `cut` is a position in the order's cuts.
pub data Join { a: CutMark, b: CutMark }
pub data CutMark { cut: Size, cell: Cell }

// A stripe of one garment. All of a size's garments share its lists.
pub data Target { mark: CutMark, stripe: Frozen<Stripe> }

pub type Order {
  pub readonly cloth: Cloth,
  pub readonly cuts: List<Cut>,
  pub readonly joins: List<Join>,
  pub readonly targets: List<Target>,
}
  claim every join in @joins { join.a.cut < @cuts.size and join.b.cut < @cuts.size }
  claim every target in @targets { target.mark.cut < @cuts.size }

// Why the cutter's request can't be met, in words for the cutter.
pub data Refusal { reason: Text }

// The order is just what the cutter asked for.
pub spec fn Order.is_for(self, cloth: Cloth, sizes: [Pattern]) -> Bool {
  @cloth == cloth
    // Every piece that was asked for is listed once, and nothing else is.
    and (every label: Label { times_listed(@cuts, label) == times_wanted(sizes, label) })
    and (every label: Label { times_listed(@cuts, label) <= 1 })
    // Each has the shape and the turns that the cutter gave it.
    and (every cut in @cuts { is_as_asked(cut, sizes) })
    // Every garment has each of its size's seams, and no others.
    and (every size in sizes { has_seams(@cuts, @joins, size) })
    and (every join in @joins {
      any size in sizes { is_seam_of(@cuts, join, size) }
    })
    // The same goes for its stripes.
    and (every size in sizes { has_stripes(@cuts, @targets, size) })
    and every target in @targets {
      any size in sizes { is_stripe_of(@cuts, target, size) }
    }
}

pub fn Order.new(cloth: Cloth, sizes: [Pattern]) -> Order fails Refusal {
  claim if succeeds { result.is_for(cloth, sizes) }
  claim if succeeds { has_sound_stripes(cloth, sizes) }

  check_names(sizes)
  if not 1 <= sizes.sum(size => size.count * size.cut_count()) <= max_cuts {
    fail Refusal { reason: "a mix has 1 to {max_cuts} pieces to cut" }
  }

  if sizes.sum(size => size.count * size.seams.size) > max_joins {
    fail Refusal { reason: "a mix has at most {max_joins} seams" }
  }

  check_stripes(cloth, sizes)

  var cuts = List<Cut>()
  for at, size in sizes {
    invariant every cut in cuts { is_as_asked(cut, sizes) }

    for index, piece in size.pieces {
      invariant every label: Label {
        times_listed(cuts, label)
          == times_wanted(sizes[..at], label)
            + size.pieces[..index].count(each => calls_for(size, each, label))
      }

      cuts.append(cuts_of(size, piece))
    }
  }

  prove every label: Label { times_listed(cuts, label) == times_wanted(sizes, label) }
  var joins = List<Join>()
  for size in sizes { joins.append(joins_of(size, cuts)) }

  targets = list_targets(sizes, cuts)
  Order { cloth, cuts, joins, targets }
}

spec fn times_listed(cuts: [Cut], label: Label) -> Int { cuts.count(cut => cut.label == label) }

spec fn times_wanted(sizes: [Pattern], label: Label) -> Int {
  sizes.sum(size => size.pieces.count(piece => calls_for(size, piece, label)))
}

spec fn calls_for(size: Pattern, piece: Piece, label: Label) -> Bool {
  label.size == size.name
    and label.piece == piece.name
    and 1 <= label.garment <= size.count
    and (label.hand is :single) != piece.pair
}

spec fn is_as_asked(cut: Cut, sizes: [Pattern]) -> Bool {
  any size in sizes {
    any piece in size.pieces { is_cut_of(cut, size, piece) }
  }
}

spec fn is_cut_of(cut: Cut, size: Pattern, piece: Piece) -> Bool {
  calls_for(size, piece, cut.label)
    and (every turn: Turn { cut.turns.has(turn) == piece.turns.has(turn) })
    and every cell: Cell { cut.drawing.has(cell) == is_drawn(piece.rows, cell) }
}

spec fn has_seams(cuts: [Cut], joins: [Join], size: Pattern) -> Bool {
  every garment in 1..size.count + 1 {
    every seam in size.seams { has_seam(cuts, joins, size, garment, seam) }
  }
}

spec fn has_seam(cuts: [Cut], joins: [Join], size: Pattern, garment: Int, seam: Seam) -> Bool {
  any join in joins { is_seam(cuts, join, size, garment, seam) }
}

spec fn is_seam_of(cuts: [Cut], join: Join, size: Pattern) -> Bool {
  any garment in 1..size.count + 1 {
    any seam in size.seams { is_seam(cuts, join, size, garment, seam) }
  }
}

spec fn is_seam(cuts: [Cut], join: Join, size: Pattern, garment: Int, seam: Seam) -> Bool {
  is_mark(cuts, join.a, size, garment, seam.a) and is_mark(cuts, join.b, size, garment, seam.b)
}

spec fn has_stripes(cuts: [Cut], targets: [Target], size: Pattern) -> Bool {
  every stripe in size.stripes {
    every garment in 1..size.count + 1 { has_stripe(cuts, targets, size, garment, stripe) }
  }
}

spec fn has_stripe(
  cuts: [Cut],
  targets: [Target],
  size: Pattern,
  garment: Int,
  stripe: Stripe,
) -> Bool {
  any target in targets { is_stripe(cuts, target, size, garment, stripe) }
}

spec fn is_stripe_of(cuts: [Cut], target: Target, size: Pattern) -> Bool {
  any stripe in size.stripes {
    any garment in 1..size.count + 1 { is_stripe(cuts, target, size, garment, stripe) }
  }
}

spec fn is_stripe(
  cuts: [Cut],
  target: Target,
  size: Pattern,
  garment: Int,
  stripe: Stripe,
) -> Bool {
  mark = Mark { piece: stripe.piece, hand: stripe.hand, x: stripe.x, y: stripe.y }
  is_mark(cuts, target.mark, size, garment, mark) and target.stripe.value == stripe
}

spec fn is_mark(cuts: [Cut], found: CutMark, size: Pattern, garment: Int, mark: Mark) -> Bool {
  found.cut < cuts.size
    and cuts[found.cut].label
      == Label { size: size.name, garment, piece: mark.piece, hand: mark.hand }
    and (found.cell.x, found.cell.y) == (mark.x, mark.y)
}

fn Pattern.cut_count(self) -> Int {
  @pieces.sum(piece => if piece.pair { 2 } else { 1 })
}

fn check_names(sizes: [Pattern]) fails Refusal {
  claim if succeeds {
    every label: Label { times_wanted(sizes, label) <= 1 }
  }

  var names = Set<Text>()
  for at, size in sizes {
    invariant every label: Label {
      times_wanted(sizes[..at], label) <= Int(names.has(label.size))
    }

    if not names.add(size.name) { fail Refusal { reason: "two sizes are named {size.name}" } }
    check_piece_names(size)
  }
}

fn check_piece_names(size: Pattern) fails Refusal {
  claim if succeeds {
    every label: Label {
      size.pieces.count(piece => calls_for(size, piece, label)) <= Int(label.size == size.name)
    }
  }

  var names = Set<Text>()
  for at, piece in size.pieces {
    invariant every label: Label {
      size.pieces[..at].count(each => calls_for(size, each, label))
        <= Int(label.size == size.name and names.has(label.piece))
    }

    if not names.add(piece.name) {
      fail Refusal { reason: "two pieces in size {size.name} are named {piece.name}" }
    }
  }
}

// These numbers are the README's, and not the code's own limits.
spec fn has_sound_stripes(cloth: Cloth, sizes: [Pattern]) -> Bool {
  (along, across) = (cloth.plaid?.along else 1024, cloth.plaid?.across else 1024)
  (if cloth.plaid?.origin is some(origin) { 0 <= origin.x < along and 0 <= origin.y < across })
    and sizes.sum(size => size.count * size.stripes.size) <= 4000
    and every size in sizes {
      every stripe in size.stripes {
        (stripe.along is not none or stripe.across is not none)
          and is_well_listed(stripe.along, along)
          and is_well_listed(stripe.across, across)
      }
    }
}

spec fn is_well_listed(listed: List<Int>?, repeat: Int) -> Bool {
  numbers = listed else return true
  1 <= numbers.size <= 1024 and every number in numbers { 0 <= number < repeat }
}

fn check_stripes(cloth: Cloth, sizes: [Pattern]) fails Refusal {
  claim succeeds == has_sound_stripes(cloth, sizes)

  // Plain cloth takes any stripe that some plaid has.
  plaid = cloth.plaid else Plaid { along: max_extent, across: max_extent }
  if not (0 <= plaid.origin.x < plaid.along and 0 <= plaid.origin.y < plaid.across) {
    fail Refusal {
      reason: "the plaid's origin is from (0, 0) to ({plaid.along - 1}, {plaid.across - 1})",
    }
  }

  if sizes.sum(size => size.count * size.stripes.size) > max_targets {
    fail Refusal { reason: "a mix has at most {max_targets} stripes" }
  }

  for size in sizes {
    for stripe in size.stripes {
      advice = stripe.flaw(plaid) else continue
      fail Refusal { reason: "a stripe on the {stripe.piece} in size {size.name}: {advice}" }
    }
  }
}

fn Stripe.flaw(self, plaid: Plaid) -> Text? {
  if @along is none and @across is none { return "it needs `along`, `across` or both" }
  list_flaw("along", @along, plaid.along) else list_flaw("across", @across, plaid.across)
}

fn list_flaw(direction: Str, listed: List<Int>?, repeat: Extent) -> Text? {
  numbers = try listed
  if 1 <= numbers.size <= max_listed and numbers.all(number => 0 <= number < repeat) { return none }
  "`{direction}` has 1 to {max_listed} numbers, each from 0 to {repeat - 1}"
}

// Lists this piece for each of the size's garments.
fn cuts_of(size: Pattern, piece: Piece) -> List<Cut> fails Refusal {
  claim if succeeds {
    every label: Label {
      times_listed(result, label) == Int(calls_for(size, piece, label))
    }
  }

  claim if succeeds {
    every cut in result { is_cut_of(cut, size, piece) }
  }

  drawing = Frozen.of(Drawing(piece.rows)) catch flaw { fail refuse(size, piece, flaw.advice) }
  turns = Set.of(piece.turns).keys()
  if turns.is_empty() { fail refuse(size, piece, "a piece has at least one turn") }

  var cuts = List<Cut>()
  for done in 0..size.count {
    invariant every label: Label {
      times_listed(cuts, label) == Int(calls_for(size, piece, label) and label.garment <= done)
    }

    single = Label { size: size.name, garment: done + 1, piece: piece.name, hand: :single }
    if piece.pair {
      cuts.push(Cut { label: Label { ..single, hand: :left }, drawing, turns })
      cuts.push(Cut { label: Label { ..single, hand: :right }, drawing, turns })
    } else {
      cuts.push(Cut { label: single, drawing, turns })
    }
  }

  cuts
}

fn refuse(size: Pattern, piece: Piece, advice: Str) -> Refusal {
  Refusal { reason: "the {piece.name} in size {size.name}: {advice}" }
}

fn joins_of(size: Pattern, cuts: [Cut]) -> List<Join> fails Refusal {
  claim if succeeds { has_seams(cuts, result, size) }
  claim if succeeds {
    every join in result { is_seam_of(cuts, join, size) }
  }

  claim if succeeds {
    every join in result { join.a.cut < cuts.size and join.b.cut < cuts.size }
  }

  var joins = List<Join>()
  for garment in 1..size.count + 1 {
    for seam in size.seams {
      joins.push(Join {
        a: find_mark(cuts, size, garment, seam.a, "seam"),
        b: find_mark(cuts, size, garment, seam.b, "seam"),
      })
    }
  }

  joins
}

fn list_targets(sizes: [Pattern], cuts: [Cut]) -> List<Target> fails Refusal {
  claim if succeeds {
    every size in sizes { has_stripes(cuts, result, size) }
  }

  claim if succeeds {
    every target in result {
      target.mark.cut < cuts.size and any size in sizes { is_stripe_of(cuts, target, size) }
    }
  }

  var targets = List<Target>()
  for size in sizes { targets.append(targets_of(size, cuts)) }

  targets
}

fn targets_of(size: Pattern, cuts: [Cut]) -> List<Target> fails Refusal {
  claim if succeeds { has_stripes(cuts, result, size) }
  claim if succeeds {
    every target in result {
      is_stripe_of(cuts, target, size) and target.mark.cut < cuts.size
    }
  }

  var targets = List<Target>()
  for each in size.stripes {
    stripe = Frozen.of(each)
    for garment in 1..size.count + 1 {
      targets.push(Target { mark: find_mark(cuts, size, garment, stripe.mark(), "stripe"), stripe })
    }
  }

  targets
}

// `purpose` is what a refusal says that the mark is for.
fn find_mark(cuts: [Cut], size: Pattern, garment: Int, mark: Mark, purpose: Str) -> CutMark
    fails Refusal {
  claim if succeeds { is_mark(cuts, result, size, garment, mark) }

  label = Label { size: size.name, garment, piece: mark.piece, hand: mark.hand }
  cut = cuts.find_where(each => each.label == label) else fail Refusal {
    reason: "a {purpose} is marked on a {mark.hand} {mark.piece}, and size {size.name} has none",
  }

  cell = Cell { x: mark.x, y: mark.y }
  if not cuts[cut].drawing.has(cell) {
    fail Refusal { reason: "a {purpose}'s mark at ({mark.x}, {mark.y}) isn't on {label}" }
  }

  CutMark { cut, cell }
}

// The number of cells that the pieces cover.
pub fn Order.area(self) -> Int { @cuts.sum(cut => cut.drawing.area()) }
