import random

test "stops are found as a scan would find them" (seed: u32) {
  var rng = random.new(seed)
  (repeat, shift) = (rng.between(1, 9), rng.between(-9, 9))
  certain = rng.below(repeat)
  places = List.filled_by(repeat + 3, i => i).filter(i => i == certain or rng.chance(0.4))
  stops = Stops(repeat, places).moved(shift)
  all = List.filled_by(80, i => i - 30).filter(at => places.has((at - shift).floor_mod(repeat)))

  for at in -12..30 {
    expect stops.from(at) == all.first_where(stop => stop >= at)
    expect stops.up_to(at) == all.last_where(stop => stop <= at)

    last = rng.between(-2, 25)
    nearest = all.filter(stop => 0 <= stop <= last).min_by(stop => ((stop - at).abs(), -stop))
    expect stops.nearest(at, last) == (nearest else stops.from(0))
  }
}

test "a free direction of the longest repeat is one run" {
  stops = Stops(1024, List.filled_by(1024, i => i))
  expect stops.runs.size == 1
  at = each(0, 1023, 1024, 2_000_000)
  expect stops.from(at) == at and stops.up_to(at) == at
}

test "a step goes at least as far as the next stop" {
  stops = Stops(10, [2, 3])
  expect [-15, -1, 0, 1, 15].map(cells => stops.step(22, 22 + cells)) == [7, 13, 22, 23, 37]
  expect stops.step(23, 24) == 32
}
