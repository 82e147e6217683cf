// The checks on a mix's names and limits, which come before any of its pieces is listed.
part of order

// The most pairs of marks that one layout may have to match.
const max_joins = 4000

// The most marks that one layout may have to put on stripes, and the most stripes that one of them
// may list in each direction.
const max_targets = 4000
const max_listed = 1024

fn check_mix(cloth: Cloth, sizes: [Pattern]) fails Refusal {
  claim if succeeds {
    every label: Label { times_wanted(sizes, label) <= 1 }
  }

  claim if succeeds { has_sound_stripes(cloth, sizes) }

  check_names(sizes)
  if not 1 <= sizes.sum(size => size.count * cuts_per_garment(size)) <= max_cuts {
    fail Refusal { reason: "a mix has 1 to {max_cuts} pieces to cut" }
  }

  if sizes.sum(size => size.count * size.seams.size) > max_joins {
    fail Refusal { reason: "a mix has at most {max_joins} seams" }
  }

  check_stripes(cloth, sizes)
}

fn cuts_per_garment(size: Pattern) -> Int {
  size.pieces.sum(piece => if piece.pair { 2 } else { 1 })
}

fn check_names(sizes: [Pattern]) fails Refusal {
  claim if succeeds {
    every label: Label { times_wanted(sizes, label) <= 1 }
  }

  var names = Set<Text>()
  for at, size in sizes {
    invariant every label: Label {
      times_wanted(sizes[..at], label) <= Int(names.has(label.size))
    }

    if not names.add(size.name) { fail Refusal { reason: "two sizes are named {size.name}" } }
    check_piece_names(size)
  }
}

fn check_piece_names(size: Pattern) fails Refusal {
  claim if succeeds {
    every label: Label {
      size.pieces.count(piece => calls_for(size, piece, label)) <= Int(label.size == size.name)
    }
  }

  var names = Set<Text>()
  for at, piece in size.pieces {
    invariant every label: Label {
      size.pieces[..at].count(each => calls_for(size, each, label))
        <= Int(label.size == size.name and names.has(label.piece))
    }

    if not names.add(piece.name) {
      fail Refusal { reason: "two pieces in size {size.name} are named {piece.name}" }
    }
  }
}

fn check_stripes(cloth: Cloth, sizes: [Pattern]) fails Refusal {
  claim succeeds == has_sound_stripes(cloth, sizes)

  // Plain cloth takes any stripe that some plaid has.
  plaid = cloth.plaid else Plaid { along: max_extent, across: max_extent }
  if not (0 <= plaid.origin.x < plaid.along and 0 <= plaid.origin.y < plaid.across) {
    fail Refusal {
      reason: "the plaid's origin is from (0, 0) to ({plaid.along - 1}, {plaid.across - 1})",
    }
  }

  if sizes.sum(size => size.count * size.stripes.size) > max_targets {
    fail Refusal { reason: "a mix has at most {max_targets} stripes" }
  }

  for size in sizes {
    for stripe in size.stripes {
      advice = stripe_flaw(stripe, plaid) else continue
      fail Refusal { reason: "a stripe on the {stripe.piece} in size {size.name}: {advice}" }
    }
  }
}

fn stripe_flaw(stripe: Stripe, plaid: Plaid) -> Text? {
  if stripe.along is none and stripe.across is none { return "it needs `along`, `across` or both" }
  list_flaw("along", stripe.along, plaid.along)
    else list_flaw("across", stripe.across, plaid.across)
}

fn list_flaw(direction: Str, listed: List<Int>?, repeat: Extent) -> Text? {
  numbers = try listed
  if 1 <= numbers.size <= max_listed and numbers.all(number => 0 <= number < repeat) { return none }
  "`{direction}` has 1 to {max_listed} numbers, each from 0 to {repeat - 1}"
}
