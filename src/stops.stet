// The places in one direction at which a striped piece's corner may lie, in a form that's quick to
// step through. They recur with the plaid, and go on both ways without end.

// Moving every stop copies no runs, so all of a group's pieces share them.
pub type Stops { repeat: Int, runs: Frozen<List<Run>>, shift: Int = 0 }

// Stops that follow each other, so that a direction with no stripes takes little memory.
data Run { first: i16, last: i16 }

// `places` are in order. Those of the first repeat are the stops, and there has to be one.
pub fn Stops.new(repeat: Int, places: [Int]) -> Stops {
  var runs = List<Run>()
  for place in places {
    if place >= repeat { break }
    if runs.last()?.last != i16(place - 1) { runs.push(Run { first: i16(place), last: 0 }) }
    runs[runs.size - 1].last = i16(place)
  }

  Stops { repeat, runs: Frozen.of(runs) }
}

pub fn Stops.moved(self, cells: Int) -> Stops { Stops { ..self, shift: @shift + cells } }

// The first stop that's at least `at`.
pub fn Stops.from(self, at: Int) -> Int {
  place = (at - @shift).floor_mod(@repeat)
  run = @runs.get(@runs.partition_point(each => each.last < place))
    else return at - place + @repeat + @runs[0].first
  at + max(run.first - place, 0)
}

// The last stop that's at most `at`.
pub fn Stops.up_to(self, at: Int) -> Int {
  place = (at - @shift).floor_mod(@repeat)
  run = @runs.get(@runs.partition_point(each => each.first <= place) - 1)
    else return at - place - @repeat + @runs[@runs.size - 1].last
  at - max(place - run.last, 0)
}

// The stop from 0 to `last` that's nearest to `wanted`. If there's none, it's the first from 0.
pub fn Stops.nearest(self, wanted: Int, last: Int) -> Int {
  at = max(min(wanted, last), 0)
  (below, above) = (@up_to(at), @from(at))
  if below < 0 or (above <= last and above - at <= at - below) { above } else { below }
}

// Returns `wanted`, or the next stop that way from `start` if that's further.
pub fn Stops.step(self, start: Int, wanted: Int) -> Int {
  if wanted > start { return max(wanted, @from(start + 1)) }
  if wanted < start { return min(wanted, @up_to(start - 1)) }
  start
}
