// The list of pieces to cut that follows from a mix, with each garment's seams and stripes.
part order_checks, order_spec

import ./drawing { Cell, Drawing, Extent, is_drawn, max_extent }
import ./mix { Cloth, Hand, Mark, Name, Pattern, Piece, Plaid, Seam, Stripe, Turn, max_cuts }

// Names one piece to cut. A size's garments are numbered from 1.
pub data Label { size: Name, garment: Int, piece: Name, hand: Hand }

pub fn Label.in_first_garment(self) -> Label { Label { ..self, garment: 1 } }

Label is Shown {
  fn text(self) -> Text {
    hand = if @hand is :single { "" } else { "{@hand} " }
    "the {hand}{@piece} of garment {@garment} in size {@size}"
  }
}

// One piece to cut.
pub data Cut { label: Label, drawing: Frozen<Drawing>, turns: List<Turn> }

// A seam of one garment. `cut` is a position in the order's cuts.
pub data Join { a: CutMark, b: CutMark }
pub data CutMark { cut: Size, cell: Cell }

// A stripe of one garment. All of a size's garments share its lists.
pub data Target { mark: CutMark, stripe: Frozen<Stripe> }

pub type Order {
  pub readonly cloth: Cloth,
  pub readonly cuts: List<Cut>,
  pub readonly joins: List<Join>,
  pub readonly targets: List<Target>,
}
  claim every join in @joins { join.a.cut < @cuts.size and join.b.cut < @cuts.size }
  claim every target in @targets { target.mark.cut < @cuts.size }

// Why the cutter's request can't be met, in words for the cutter.
pub data Refusal { reason: Text }

pub fn Order.new(cloth: Cloth, sizes: [Pattern]) -> Order fails Refusal {
  claim if succeeds { result.is_for(cloth, sizes) }
  claim if succeeds { has_sound_stripes(cloth, sizes) }

  check_mix(cloth, sizes)
  cuts = list_cuts(sizes)
  joins = list_joins(sizes, cuts)
  targets = list_targets(sizes, cuts)
  Order { cloth, cuts, joins, targets }
}

fn list_cuts(sizes: [Pattern]) -> List<Cut> fails Refusal {
  claim if succeeds {
    every label: Label { times_listed(result, label) == times_wanted(sizes, label) }
  }

  claim if succeeds {
    every cut in result { is_as_asked(cut, sizes) }
  }

  var cuts = List<Cut>()
  for at, size in sizes {
    for index, piece in size.pieces {
      invariant every label: Label {
        times_listed(cuts, label)
          == times_wanted(sizes[..at], label)
            + size.pieces[..index].count(each => calls_for(size, each, label))
      }

      cuts.append(cuts_of(size, piece))
    }
  }

  cuts
}

// Lists this piece for each of the size's garments.
fn cuts_of(size: Pattern, piece: Piece) -> List<Cut> fails Refusal {
  claim if succeeds {
    every label: Label {
      times_listed(result, label) == Int(calls_for(size, piece, label))
    }
  }

  claim if succeeds {
    every cut in result { is_cut_of(cut, size, piece) }
  }

  drawing = Frozen.of(Drawing(piece.rows)) catch flaw { fail refuse(size, piece, flaw.advice) }
  turns = Set.of(piece.turns).keys()
  if turns.is_empty() { fail refuse(size, piece, "a piece has at least one turn") }

  var cuts = List<Cut>()
  for done in 0..size.count {
    invariant every label: Label {
      times_listed(cuts, label) == Int(calls_for(size, piece, label) and label.garment <= done)
    }

    single = Label { size: size.name, garment: done + 1, piece: piece.name, hand: :single }
    if piece.pair {
      cuts.push(Cut { label: Label { ..single, hand: :left }, drawing, turns })
      cuts.push(Cut { label: Label { ..single, hand: :right }, drawing, turns })
    } else {
      cuts.push(Cut { label: single, drawing, turns })
    }
  }

  cuts
}

fn refuse(size: Pattern, piece: Piece, advice: Str) -> Refusal {
  Refusal { reason: "the {piece.name} in size {size.name}: {advice}" }
}

fn list_joins(sizes: [Pattern], cuts: [Cut]) -> List<Join> fails Refusal {
  claim if succeeds {
    every size in sizes { has_seams(cuts, result, size) }
  }

  claim if succeeds {
    every join in result {
      max(join.a.cut, join.b.cut) < cuts.size and any size in sizes { is_seam_of(cuts, join, size) }
    }
  }

  var joins = List<Join>()
  for size in sizes {
    for garment in 1..size.count + 1 {
      for seam in size.seams {
        joins.push(Join {
          a: find_mark(cuts, size, garment, seam.a, "seam"),
          b: find_mark(cuts, size, garment, seam.b, "seam"),
        })
      }
    }
  }

  joins
}

fn list_targets(sizes: [Pattern], cuts: [Cut]) -> List<Target> fails Refusal {
  claim if succeeds {
    every size in sizes { has_stripes(cuts, result, size) }
  }

  claim if succeeds {
    every target in result {
      target.mark.cut < cuts.size and any size in sizes { is_stripe_of(cuts, target, size) }
    }
  }

  var targets = List<Target>()
  for size in sizes {
    for each in size.stripes {
      stripe = Frozen.of(each)
      for garment in 1..size.count + 1 {
        mark = find_mark(cuts, size, garment, stripe.mark(), "stripe")
        targets.push(Target { mark, stripe })
      }
    }
  }

  targets
}

// `purpose` is what a refusal says that the mark is for.
fn find_mark(cuts: [Cut], size: Pattern, garment: Int, mark: Mark, purpose: Str) -> CutMark
    fails Refusal {
  claim if succeeds { is_mark(cuts, result, size, garment, mark) }

  label = Label { size: size.name, garment, piece: mark.piece, hand: mark.hand }
  cut = cuts.find_where(each => each.label == label) else fail Refusal {
    reason: "a {purpose} is marked on a {mark.hand} {mark.piece}, and size {size.name} has none",
  }

  cell = Cell { x: mark.x, y: mark.y }
  if not cuts[cut].drawing.has(cell) {
    fail Refusal { reason: "a {purpose}'s mark at ({mark.x}, {mark.y}) isn't on {label}" }
  }

  CutMark { cut, cell }
}

// The number of cells that the pieces cover.
pub fn Order.area(self) -> Int { @cuts.sum(cut => cut.drawing.area()) }
