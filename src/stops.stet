// The places in one direction at which a piece's corner may lie, in a form that's quick to step
// through. They recur with the plaid, and go on both ways without end.

// A repeat begins at `shift`. Stripes leave `runs` of stops in each repeat, and moving every stop
// copies none, so all of a group's pieces share them. With no `runs`, the stops are evenly spaced,
// one at the start of each repeat. That's the usual case, and arithmetic alone finds them.
pub type Stops { repeat: Int, shift: Int = 0, runs: Frozen<List<Run>>? = none }

// Stops that follow each other, so that a direction with no stripes takes little memory.
data Run { first: i16, last: i16 }

// One stop in each repeat, and `stop` is one of them. With a repeat of 1, that's every place.
pub fn Stops.evenly(repeat: Int, stop: Int) -> Stops {
  Stops { repeat, shift: stop.floor_mod(repeat) }
}

// `places` are in order. Those of the first repeat are the stops, and there has to be one.
pub fn Stops.new(repeat: Int, places: [Int]) -> Stops {
  var runs = List<Run>()
  for place in places {
    if place >= repeat { break }
    if runs.last()?.last != i16(place - 1) { runs.push(Run { first: i16(place), last: 0 }) }
    runs[runs.size - 1].last = i16(place)
  }

  Stops { repeat, runs: Frozen.of(runs) }
}

pub fn Stops.moved(self, cells: Int) -> Stops {
  Stops { ..self, shift: (@shift + cells).floor_mod(@repeat) }
}

// The stops are evenly spaced, and this is one of them.
pub spec fn Stops.includes(self, at: Int) -> Bool {
  @runs is none and @repeat > 0 and at.floor_mod(@repeat) == @shift
}

pub fn Stops.has(self, at: Int) -> Bool {
  claim if @includes(at) { result }

  @from(at) == at
}

// The first stop that isn't negative.
pub fn Stops.first(self) -> Int {
  claim every at: Int {
    if at >= 0 and @includes(at) { result <= at }
  }

  if @runs is none { @shift } else { @from(0) }
}

// The first stop that's at least `at`.
pub fn Stops.from(self, at: Int) -> Int {
  runs = @runs else return at + (@shift - at).floor_mod(@repeat)
  place = (at - @shift).floor_mod(@repeat)
  run = runs.get(runs.partition_point(each => each.last < place))
    else return at - place + @repeat + runs[0].first
  at + max(run.first - place, 0)
}

// The last stop that's at most `at`.
pub fn Stops.up_to(self, at: Int) -> Int {
  place = (at - @shift).floor_mod(@repeat)
  runs = @runs else return at - place
  run = runs.get(runs.partition_point(each => each.first <= place) - 1)
    else return at - place - @repeat + runs[runs.size - 1].last
  at - max(place - run.last, 0)
}

// The stop from 0 to `last` that's nearest to `wanted`. If there's none, it's the first from 0.
pub fn Stops.nearest(self, wanted: Int, last: Int) -> Int {
  // The search asks this of every spot that it tries, so the simple cases have shortcuts.
  at = max(min(wanted, last), 0)
  if @repeat == 1 { return at }
  if @runs is none {
    return @shift + max(min(wanted + @repeat / 2, last) - @shift, 0) / @repeat * @repeat
  }

  (below, above) = (@up_to(at), @from(at))
  if below < 0 or (above <= last and above - at <= at - below) { above } else { below }
}

// Goes this many cells from the stop `start`, in a direction of -1, 0 or 1, or further if that
// wouldn't reach another stop. Between evenly spaced stops, it goes whole repeats.
pub inline fn Stops.step(self, start: Int, direction: Int, cells: Int) -> Int {
  if direction == 0 { return start }
  if @runs is none { return start + direction * cells.round_up(@repeat) }
  if direction > 0 {
    max(start + cells, @from(start + 1))
  } else {
    min(start - cells, @up_to(start - 1))
  }
}

// Asking for a shorter step than this makes no difference.
pub fn Stops.least_step(self) -> Int {
  if @runs is none { @repeat } else { 1 }
}

// A stop that's about this many cells before the stop `start`. Evenly spaced stops are followed on
// below 0, and any others only as far as the first.
pub fn Stops.back_from(self, start: Int, cells: Int) -> Int {
  if @runs is none { @step(start, -1, cells) } else { @nearest(start - cells, start) }
}
