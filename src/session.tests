// Plays a cutter against a session, and judges every answer by the plain model in model.tests.
import json
import random
import ./model {
  broken_rule, fits_within, has_a_layout, moved, pieces_needed, placement_of, plaid_under,
}
import ./mix { Cloth, Origin, Pattern, Piece, Plaid, Seam, Stripe }
import ./protocol { Placement }
import ./samples {
  mark, panel, piece, plaid_cloth, plain_cloth, random_cloth, random_mark, random_piece,
  random_size, size_s, stripe,
}

// What the cutter has asked for in one call, and has been sent.
data Trial { nest: Nest, pins: List<Placement> = [], markers: List<Marker> = [] }

fn Session.ask(edit self, request: Request) -> List<Event> {
  @answer(protocol.parse_request(json.encode(request)))
}

// Searches until every call rests, and returns what the cutter is sent meanwhile.
fn Session.search_to_rest(edit self) -> List<Event> {
  var events = List<Event>()
  while @is_searching() { events.append(@advance() else panic("canceled")) }
  events
}

// The call "a".
fn nest_of(cloth: Cloth, size: Pattern, patience: Int? = none) -> Nest {
  Nest { call: "a", cloth, sizes: [size], patience }
}

// Gives the mix any origin, and up to three stripes in each size. They may leave it no layout.
fn add_stripes(edit nest: Nest, edit rng: random.Rng) {
  plaid = nest.cloth.plaid else Plaid { along: 9, across: 9 }
  origin = Origin { x: rng.below(plaid.along), y: rng.below(plaid.across) }
  nest.cloth.plaid = nest.cloth.plaid.map(each => Plaid { ..each, origin })
  for edit size in nest.sizes {
    for _ in 0..rng.between(0, 3) {
      along = List.filled_by(rng.between(1, 3), _ => rng.below(plaid.along))
      across = List.filled_by(rng.between(1, 3), _ => rng.below(plaid.across))
      on = random_mark(edit rng, size.pieces[rng.below(size.pieces.size)])
      size.stripes.push(match rng.below(3) {
        0 => stripe(on, along: along)
        1 => stripe(on, across: across)
        else => stripe(on, along, across)
      })
    }
  }
}

// Adds to each list the stripe that its mark is on in the layout, for every garment.
fn list_stripes_of(edit nest: Nest, marker: Marker) {
  before = copy nest
  plaid = before.cloth.plaid else return
  for at, size in before.sizes {
    for edit entry in nest.sizes[at].stripes {
      for garment in 1..=size.count {
        placement = placement_of(marker, size, garment, entry.piece, entry.hand)
        (x, y, _) = plaid_under(before, placement, entry.mark())
        if edit entry.along is some(along) {
          along.push((x - plaid.origin.x).floor_mod(plaid.along))
        }

        if edit entry.across is some(across) {
          across.push((y - plaid.origin.y).floor_mod(plaid.across))
        }
      }
    }
  }
}

// A mix that has a layout. Its stripes, if any, are known to allow one that was made without them.
fn sound_nest(edit rng: random.Rng, call: Str, is_striped: Bool) -> Nest {
  sizes: List<Pattern> = [random_size(edit rng, "S"), random_size(edit rng, "M")]
  var nest = Nest { call, cloth: random_cloth(edit rng), sizes, patience: 12 }
  if not is_striped { return nest }

  var session = Session()
  [_, :layout(unstriped), ..] = session.ask(:nest(nest)) else panic("the mix was refused")
  add_stripes(edit nest, edit rng)
  list_stripes_of(edit nest, unstriped)
  nest
}

fn open_trial(edit session: Session, edit rng: random.Rng, call: Str, is_striped: Bool) -> Trial {
  nest = sound_nest(edit rng, call, is_striped)
  [:started(_), :layout(first), ..] = session.ask(:nest(nest)) else panic("the mix was refused")
  expect broken_rule(nest, [], first) is none
  Trial { nest, markers: [first] }
}

// Accepts the trial's latest layout, in a copy of the session. That's refused just if the moved
// layout would break a rule, and a refusal for stripes gives the next start at which it wouldn't.
fn try_start(session: Session, trial: Trial, start: Int) {
  var after = copy session
  sent = trial.markers[trial.markers.size - 1]
  events = after.ask(:accept(Accept { call: sent.call, layout: sent.layout, start }))
  if broken_rule(trial.nest, trial.pins, moved(sent, start)) is none {
    expect events == [Event.accepted(moved(sent, start))]
    return
  }

  [:refused(refused)] = events else panic("a layout that breaks a rule was accepted")
  expect after.calls[sent.call].offers == session.calls[sent.call].offers
  if trial.pins.is_empty() {
    var next = start
    while broken_rule(trial.nest, [], moved(sent, next)) is not none { next += 1 }
    expect refused.reason.ends_with("off its stripes, so use {next}")
  } else {
    expect refused.reason.contains("which is pinned")
  }
}

test "a start is refused just when it would break a rule" (seed: u32) {
  var rng = random.new(seed), session = Session()
  trial = open_trial(edit session, edit rng, "a", is_striped: each(false, true))
  first = each(0, rng.below(1_999_990))
  for start in first..first + 7 { try_start(session, trial, start) }
}

test "every layout follows the spec, whatever the cutter pins" (seed: u32) {
  var rng = random.new(seed), session = Session()
  is_striped = each(false, true)
  var trials = ["0", "1"].map(call => open_trial(edit session, edit rng, call, is_striped))
  for _ in 0..6 {
    for event in session.advance() else panic("canceled") {
      :layout(marker) = event else continue
      edit trial = trials[marker.call.to_int() else panic("an unknown call")]
      expect marker.length < trial.markers[trial.markers.size - 1].length
      expect broken_rule(trial.nest, trial.pins, marker) is none
      trial.markers.push(marker)
    }

    // The cutter pins a piece from any layout so far, and may drag it first.
    edit trial = trials[rng.below(2)]
    seen = trial.markers[rng.below(trial.markers.size)]
    var pin = seen.pieces[rng.below(seen.pieces.size)]
    if rng.chance(0.5) {
      (pin.x, pin.y) = (pin.x + rng.between(-3, 9), pin.y + rng.between(-2, 2))
    }

    match session.ask(:pin(Pins { call: trial.nest.call, pieces: [pin] })) {
      [:pinned(_), :layout(marker), ..] => {
        trial.pins.push(pin)
        expect broken_rule(trial.nest, trial.pins, marker) is none
        if trial.pins.all(each => seen.pieces.has(each)) { expect marker.length <= seen.length }
        trial.markers.push(marker)
      }
      [:refused(_)] => expect not has_a_layout(trial.nest, trial.pins + [pin])
      else => panic("a pin wasn't answered")
    }
  }

  for trial in trials {
    for start in 0..7 { try_start(session, trial, start) }
    wanted = trial.markers[rng.below(trial.markers.size)]
    events = session.ask(:accept(Accept { call: wanted.call, layout: wanted.layout }))
    if broken_rule(trial.nest, trial.pins, wanted) is some(rule) {
      expect rule == "pin" and events is [:refused(_)]
    } else {
      expect events == [Event.accepted(wanted)]
    }
  }
}

// Searches until the session's one call rests. `events` are those that it has sent so far. Returns
// the last layout's length, and why it rests.
fn Session.settle(edit self, events: [Event]) -> (Int, call.Rest) {
  sent = events + @search_to_rest()
  [.., :layout(best), :resting(resting)] = sent else panic("the call didn't rest")
  (best.length, resting.why)
}

test "a piece that's pinned at a turn is only as long as it lies" {
  pieces = [piece("bar", "######", [0, 90]), piece("button", "#")]
  var session = Session()
  _ = session.ask(:nest(nest_of(plain_cloth(6), size_s(pieces), patience: 100)))
  bar = Placement { size: "S", garment: 1, piece: "bar", hand: :single, x: 3, y: 0, turn: 90 }
  events = session.ask(:pin(Pins { call: "a", pieces: [bar] }))
  expect session.settle(events) == (4, call.Rest.shortest_possible)
}

// A mix of two or three small pieces, for which the model can try every layout.
fn tiny_nest(edit rng: random.Rng) -> Nest {
  var pieces = List.filled_by(2, i => random_piece(edit rng, "piece {i}", 4))
  pieces[0].pair = false
  pieces[1].turns.push_unique(pieces[0].turns[0])
  seam = Seam { a: random_mark(edit rng, pieces[0]), b: random_mark(edit rng, pieces[1]) }
  plaid = Plaid { along: rng.between(1, 3), across: rng.between(1, 2) }
  cloth = Cloth { width: rng.between(5, 7), plaid: if rng.chance(0.5) { plaid } else { none } }
  nest_of(cloth, size_s(pieces, seams: [seam]), patience: 20)
}

test "a call only rests at `shortest_possible` if no layout is shorter" (seed: u32) {
  var rng = random.new(seed), session = Session(), pins = List<Placement>()
  var nest = tiny_nest(edit rng)
  if each(false, true) { add_stripes(edit nest, edit rng) }
  var events = session.ask(:nest(nest))
  for needed in pieces_needed(nest) {
    if events is not [:refused(_)] and session.settle(events) is (length, :shortest_possible) {
      expect not fits_within(nest, pins, length - 1)
      expect fits_within(nest, pins, length)
    }

    turn = rng.choice(nest.sizes[0].pieces[0].turns) else panic("a piece has a turn")
    pin = Placement { ..needed, x: rng.below(8), y: rng.below(3), turn }
    events = session.ask(:pin(Pins { call: "a", pieces: [pin] }))
    if events is [:pinned(_), ..] { pins.push(pin) }
  }
}

// Opens the call "a", and sends the pins one at a time, with or without a search before each. The
// length then has to come within 5% of the shortest in 100 slices, which is about a second.
fn expect_near(shortest: Int, nest: Nest, pins: [Placement], edit rng: random.Rng) {
  var session = Session()
  expect session.ask(:nest(nest)) is [:started(_), ..]
  for pin in pins {
    if rng.chance(0.3) { _ = session.advance() }
    expect session.ask(:pin(Pins { call: "a", pieces: [pin] })) is [:pinned(_), ..]
  }

  enough = shortest * 105 / 100
  for _ in 0..100 {
    if session.calls["a"].best().layout.length <= enough { break }
    _ = session.advance()
  }

  best = Marker("a", session.calls["a"].best())
  expect broken_rule(nest, pins, best) is none
  expect best.length <= enough
}

// Tries each way across the cloth for two unturned pieces with one run in each row, and pushes the
// second up against the first.
fn shortest_in_order(width: Int, first: Piece, second: Piece) -> Int {
  var shortest = Int.max_value()
  for shift in first.rows.size - width..=width - second.rows.size {
    var x = 0
    for y, row in first.rows {
      beside = second.rows.get(y - shift) else continue
      x = max(x, 1 + (row.find_last('#') else panic("the row has cloth")) - beside.find_or_end('#'))
    }

    shortest = min(shortest, max(first.rows[0].size, x + second.rows[0].size))
  }

  shortest
}

test "two tapered panels come within 5% of their shortest length" (seed: u32) {
  var rng = random.new(seed)
  pieces = ["a", "b"].map(name => {
    (length, width) = (rng.between(15, 45), rng.between(25, 55))
    panel(name, length, width, rng.between(width / 4, width), is_at_start: rng.chance(0.5))
  })

  (a, b) = (pieces[0], pieces[1])
  width = rng.between(max(a.rows.size, b.rows.size), a.rows.size + b.rows.size)
  shortest = min(shortest_in_order(width, a, b), shortest_in_order(width, b, a))
  expect_near(shortest, nest_of(plain_cloth(width), size_s(pieces)), [], edit rng)
}

test "two striped blocks of a row find their places, whenever the rest are pinned" (seed: u32) {
  var rng = random.new(seed)
  (along, rows, count) = (rng.between(2, 16), rng.between(1, 9), rng.between(3, 5))
  gap = rng.below(count - 2)
  var pieces = List<Piece>(), stripes = List<Stripe>(), pins = List<Placement>(), x = 0
  for i in 0..count {
    (name, length) = ("{i}", rng.between(5, 60))
    pieces.push(Piece { name, rows: List.filled(rows, "#".repeat(length)) })
    if i == gap or i == gap + 1 {
      stripes.push(stripe(mark(name, 0, 0), along: [x % along]))
    } else {
      pins.push(Placement { size: "S", garment: 1, piece: name, hand: :single, x, y: 0, turn: 0 })
    }

    x += length
  }

  nest = nest_of(plaid_cloth(rows, along, 1), size_s(pieces, stripes: stripes))
  expect_near(x, nest, pins, edit rng)
}

test "two sewn blocks find their places before a pin, whichever block they're sewn to" (seed: u32) {
  var rng = random.new(seed)
  (along, a, b) = (rng.between(2, 16), rng.between(16, 60), rng.between(16, 60))
  pieces = [piece("a", "#".repeat(a)), piece("b", "#".repeat(b)), piece("c", "#".repeat(16))]
  var nest = nest_of(plaid_cloth(1, along, 1), size_s(pieces))

  // Each seam matches when the blocks lie end to end, in that order.
  a_to_b = Seam { a: mark("a", a % along, 0), b: mark("b", 0, 0) }
  a_to_c = Seam { a: mark("a", (a + b) % along, 0), b: mark("c", 0, 0) }
  b_to_c = Seam { a: mark("b", b % along, 0), b: mark("c", 0, 0) }
  nest.sizes[0].seams = rng.sample([a_to_b, a_to_c, b_to_c], rng.between(1, 2))
  pin = Placement { size: "S", garment: 1, piece: "c", hand: :single, x: a + b, y: 0, turn: 0 }
  expect_near(a + b + 16, nest, [pin], edit rng)
}

test "any two free pieces come within 5% of their shortest length, whatever binds them" (
  seed: u32,
) {
  var rng = random.new(seed), session = Session()
  var nest = Nest { ..tiny_nest(edit rng), patience: none }
  nest.cloth.width = rng.between(4, 5)
  if rng.chance(0.5) { nest.sizes[0].seams.clear() }
  if rng.chance(0.5) { add_stripes(edit nest, edit rng) }
  [_, :layout(first), ..] = session.ask(:nest(nest)) else return
  pins = rng.sample(first.pieces, first.pieces.size - 2)
  var shortest = first.length
  while fits_within(nest, pins, shortest - 1) { shortest -= 1 }
  expect_near(shortest, nest, pins, edit rng)
}

// A mix that may well have no layout. The cloth is narrow, and each garment has up to eight pieces,
// whose seams may form chains and rings, or sew a piece to itself.
fn awkward_nest(edit rng: random.Rng) -> Nest {
  sizes = ["S", "M"].first_items(rng.between(1, 2)).map(name => {
    var pieces = List.filled_by(rng.between(1, 4), i => random_piece(edit rng, "piece {i}", 4))
    for edit each in pieces {
      if rng.chance(0.7) { each.turns = [0, 90, 180, 270] }
    }

    seams = List.filled_by(rng.below(2 * pieces.size), _ => {
      (a, b) = (pieces[rng.below(pieces.size)], pieces[rng.below(pieces.size)])
      Seam { a: random_mark(edit rng, a), b: random_mark(edit rng, b) }
    })

    Pattern { name, count: rng.between(1, 2), pieces, seams }
  })

  plaid = Plaid { along: rng.between(1, 3), across: rng.between(1, 5) }
  cloth = Cloth { width: rng.between(3, 6), plaid: if rng.chance(0.9) { plaid } else { none } }
  Nest { call: "a", cloth, sizes, patience: 0 }
}

// Asks for an awkward mix, and then for pins that are put anywhere, one or two at a time.
fn try_awkward_requests(edit rng: random.Rng, is_striped: Bool) {
  var session = Session(), pins = List<Placement>()
  var nest = awkward_nest(edit rng)
  if is_striped { add_stripes(edit nest, edit rng) }
  reply = session.ask(:nest(nest))
  expect (reply is [:refused(_)]) == not has_a_layout(nest, [])
  [:started(_), :layout(first), ..] = reply else return
  expect broken_rule(nest, [], first) is none

  for _ in 0..12 {
    pieces = rng.sample(first.pieces, min(rng.between(1, 2), first.pieces.size)).map(piece => {
      turn = if rng.chance(0.7) { piece.turn } else { 90 * rng.below(4) }
      Placement { ..piece, x: rng.between(-1, 12), y: rng.between(-1, 8) / 2, turn }
    })

    match session.ask(:pin(Pins { call: "a", pieces })) {
      [:pinned(_), :layout(marker), ..] => {
        pins.append(pieces)
        expect broken_rule(nest, pins, marker) is none
        expect has_a_layout(nest, pins)
      }
      [:refused(_)] => expect not has_a_layout(nest, pins + pieces)
      else => panic("a pin wasn't answered")
    }
  }
}

test "a mix or a pin is refused just when it has no layout" (seed: u32) {
  var rng = random.new(seed)
  is_striped = each(false, true)
  for _ in 0..10 { try_awkward_requests(edit rng, is_striped) }
}

// All that the cutter is sent, until the call rests.
fn events_for(nest: Nest) -> List<Event> {
  var session = Session()
  reply = session.ask(:nest(nest))
  reply + session.search_to_rest()
}

test "an origin changes nothing without stripes, and stripes change nothing on plain cloth" (
  seed: u32,
) {
  var rng = random.new(seed)
  nest = sound_nest(edit rng, "a", is_striped: false)
  var changed = copy nest
  add_stripes(edit changed, edit rng)
  if nest.cloth.plaid is not none { changed.sizes = nest.sizes }
  expect events_for(changed) == events_for(nest)
}
