import random
import ./samples { order_of, piece, plain_cloth, random_piece }

test "the overlap is the number of cells that both pieces cover" (seed: u32) {
  var rng = random.new(seed)
  cuts = order_of(plain_cloth(40), [
    random_piece(edit rng, "a", 24),
    random_piece(edit rng, "b", 24),
  ]).cuts
  (a, b) = (cuts[0], cuts[cuts.size - 1])
  at_a = Spot { x: 0, y: 0, turn: 90 * rng.below(4) }
  at_b = Spot { x: rng.between(-12, 12), y: rng.between(-12, 12), turn: 90 * rng.below(4) }

  var cells = 0
  for x in 0..24 {
    for y in 0..24 {
      cells += Int(covers(a, at_a, Cell { x, y }) and covers(b, at_b, Cell { x, y }))
    }
  }

  expect Outline(a, at_a.turn).overlap(Outline(b, at_b.turn), at_b.x, at_b.y) == cells
}

test "the largest pieces' overlap doesn't wrap" {
  rows = List.filled(1024, "#".repeat(1024)).join("/")
  square = Outline(order_of(plain_cloth(1024), [piece("square", rows)]).cuts[0], 0)
  expect square.overlap(square, 0, 0) == 1024 * 1024
  expect square.overlap(square, -1023, 1023) == 1
  expect square.overlap(square, 65536, 0) == 0
}
