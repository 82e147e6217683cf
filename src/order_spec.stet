// What it means for an order to be just what the cutter asked for. The claims use these terms. They
// are kept apart from the code that they check, so that one slip can't change both.
part of order

// The order is just what the cutter asked for.
pub spec fn Order.is_for(self, cloth: Cloth, sizes: [Pattern]) -> Bool {
  @cloth == cloth
    // Every piece that was asked for is listed once, and nothing else is.
    and (every label: Label { times_listed(@cuts, label) == times_wanted(sizes, label) })
    and (every label: Label { times_listed(@cuts, label) <= 1 })
    // Each has the shape and the turns that the cutter gave it.
    and (every cut in @cuts { is_as_asked(cut, sizes) })
    // Every garment has each of its size's seams, and no others.
    and (every size in sizes { has_seams(@cuts, @joins, size) })
    and (every join in @joins {
      any size in sizes { is_seam_of(@cuts, join, size) }
    })
    // The same goes for its stripes.
    and (every size in sizes { has_stripes(@cuts, @targets, size) })
    and every target in @targets {
      any size in sizes { is_stripe_of(@cuts, target, size) }
    }
}

spec fn times_listed(cuts: [Cut], label: Label) -> Int { cuts.count(cut => cut.label == label) }

spec fn times_wanted(sizes: [Pattern], label: Label) -> Int {
  sizes.sum(size => size.pieces.count(piece => calls_for(size, piece, label)))
}

spec fn calls_for(size: Pattern, piece: Piece, label: Label) -> Bool {
  label.size == size.name
    and label.piece == piece.name
    and 1 <= label.garment <= size.count
    and (label.hand is :single) != piece.pair
}

spec fn is_as_asked(cut: Cut, sizes: [Pattern]) -> Bool {
  any size in sizes {
    any piece in size.pieces { is_cut_of(cut, size, piece) }
  }
}

spec fn is_cut_of(cut: Cut, size: Pattern, piece: Piece) -> Bool {
  calls_for(size, piece, cut.label)
    and (every turn: Turn { cut.turns.has(turn) == piece.turns.has(turn) })
    and every cell: Cell { cut.drawing.has(cell) == is_drawn(piece.rows, cell) }
}

spec fn has_seams(cuts: [Cut], joins: [Join], size: Pattern) -> Bool {
  every garment in 1..size.count + 1 {
    every seam in size.seams { has_seam(cuts, joins, size, garment, seam) }
  }
}

spec fn has_seam(cuts: [Cut], joins: [Join], size: Pattern, garment: Int, seam: Seam) -> Bool {
  any join in joins { is_seam(cuts, join, size, garment, seam) }
}

spec fn is_seam_of(cuts: [Cut], join: Join, size: Pattern) -> Bool {
  any garment in 1..size.count + 1 {
    any seam in size.seams { is_seam(cuts, join, size, garment, seam) }
  }
}

spec fn is_seam(cuts: [Cut], join: Join, size: Pattern, garment: Int, seam: Seam) -> Bool {
  is_mark(cuts, join.a, size, garment, seam.a) and is_mark(cuts, join.b, size, garment, seam.b)
}

spec fn has_stripes(cuts: [Cut], targets: [Target], size: Pattern) -> Bool {
  every stripe in size.stripes {
    every garment in 1..size.count + 1 { has_stripe(cuts, targets, size, garment, stripe) }
  }
}

spec fn has_stripe(
  cuts: [Cut],
  targets: [Target],
  size: Pattern,
  garment: Int,
  stripe: Stripe,
) -> Bool {
  any target in targets { is_stripe(cuts, target, size, garment, stripe) }
}

spec fn is_stripe_of(cuts: [Cut], target: Target, size: Pattern) -> Bool {
  any stripe in size.stripes {
    any garment in 1..size.count + 1 { is_stripe(cuts, target, size, garment, stripe) }
  }
}

spec fn is_stripe(
  cuts: [Cut],
  target: Target,
  size: Pattern,
  garment: Int,
  stripe: Stripe,
) -> Bool {
  mark = Mark { piece: stripe.piece, hand: stripe.hand, x: stripe.x, y: stripe.y }
  is_mark(cuts, target.mark, size, garment, mark) and target.stripe.value == stripe
}

spec fn is_mark(cuts: [Cut], found: CutMark, size: Pattern, garment: Int, mark: Mark) -> Bool {
  found.cut < cuts.size
    and cuts[found.cut].label
      == Label { size: size.name, garment, piece: mark.piece, hand: mark.hand }
    and (found.cell.x, found.cell.y) == (mark.x, mark.y)
}

// These numbers are the README's, and not the code's own limits.
spec fn has_sound_stripes(cloth: Cloth, sizes: [Pattern]) -> Bool {
  (along, across) = (cloth.plaid?.along else 1024, cloth.plaid?.across else 1024)
  (if cloth.plaid?.origin is some(origin) { 0 <= origin.x < along and 0 <= origin.y < across })
    and sizes.sum(size => size.count * size.stripes.size) <= 4000
    and every size in sizes {
      every stripe in size.stripes {
        (stripe.along is not none or stripe.across is not none)
          and is_well_listed(stripe.along, along)
          and is_well_listed(stripe.across, across)
      }
    }
}

spec fn is_well_listed(listed: List<Int>?, repeat: Int) -> Bool {
  numbers = listed else return true
  1 <= numbers.size <= 1024 and every number in numbers { 0 <= number < repeat }
}
