import random

test "stops are found as a scan would find them" (seed: u32) {
  var rng = random.new(seed)
  (repeat, shift) = (rng.between(1, 9), rng.between(-9, 9))
  certain = rng.below(repeat)
  is_even = each(false, true)
  places = List
    .filled_by(repeat + 3, i => i)
    .filter(i => i == certain or (not is_even and rng.chance(0.4)))
  unmoved = if is_even { Stops.evenly(repeat, certain) } else { Stops(repeat, places) }
  stops = unmoved.moved(shift)
  all = List.filled_by(80, i => i - 30).filter(at => places.has((at - shift).floor_mod(repeat)))

  expect stops.first() == all.first_where(stop => stop >= 0)
  for at in -12..30 {
    expect stops.has(at) == all.has(at)
    expect stops.from(at) == all.first_where(stop => stop >= at)
    expect stops.up_to(at) == all.last_where(stop => stop <= at)

    last = rng.between(-2, 25)
    nearest = all.filter(stop => 0 <= stop <= last).min_by(stop => ((stop - at).abs(), -stop))
    expect stops.nearest(at, last) == (nearest else stops.from(0))
  }
}

test "a free direction of the longest repeat is one run" {
  stops = Stops(1024, List.filled_by(1024, i => i))
  expect stops.runs?.size == 1
  at = each(0, 1023, 1024, 2_000_000)
  expect stops.from(at) == at and stops.up_to(at) == at
}

test "a step goes at least as far as the next stop" {
  stops = Stops(10, [2, 3])
  expect [-15, -1, 0, 1, 15].map(cells => stops.step(22, cells.sign(), cells.abs()))
    == [7, 13, 22, 23, 37]
  expect stops.step(23, 1, 1) == 32
}

test "a step between evenly spaced stops goes whole repeats" {
  stops = Stops.evenly(10, 2)
  expect [-15, -1, 0, 1, 10, 15].map(cells => stops.step(22, cells.sign(), cells.abs()))
    == [2, 12, 22, 32, 32, 42]
}

test "only evenly spaced stops are followed back below 0" {
  expect [0, 3, 7].map(cells => Stops.evenly(1, 0).back_from(5, cells)) == [5, 2, -2]
  expect [0, 3, 7].map(cells => Stops(4, [1, 2]).back_from(5, cells)) == [5, 2, 1]
}
