import random
import ./mix { Seam, Stripe, Turn }
import ./samples {
  mark, order_of, piece, plaid_cloth, plaid_shirts, plain_cloth, random_order, stripe,
}

// Searches until the call rests.
fn Call.run(edit self) {
  while @rest() is none { _ = @advance(@search_a_slice()) }
}

fn ring_and_button() -> Call {
  pieces = [piece("ring", "###/#.#/###"), piece("button", "#")]
  Call(order_of(plain_cloth(3), pieces).value, patience: 1000)
}

test "the search fills a square that sliding in from one end can't" {
  // The only way is a pinwheel of bars around the button.
  pieces = [
    piece("bar", "###/###", [0, 90], pair: true),
    piece("tab", "###/###", [0, 90], pair: true),
    piece("button", "#"),
  ]
  var call = Call(order_of(plain_cloth(5), pieces).value, patience: 10_000)
  expect call.best().layout.length > 5
  call.run()
  expect call.best().layout.length == 5 and call.rest() == :shortest_possible
}

test "the search puts a piece in another's hole" {
  var call = ring_and_button()
  call.run()
  expect call.offers.map(offer => offer.layout.length) == [4, 3]
}

test "the search moves a garment to another point of the plaid, if that saves cloth" {
  // With the back at the origin, the front can't start before 9, and the other way around
  // they touch.
  seam = Seam { a: mark("back", 1, 0), b: mark("front", 0, 0) }
  pieces = [piece("back", "######"), piece("front", "###")]
  order = order_of(plaid_cloth(1, 4, 3), pieces, seams: [seam])
  var call = Call(order.value, patience: 1000)
  call.run()
  expect call.offers.map(offer => offer.layout.length) == [12, 9]
}

// The cloth that shirts take on four plaids, in all. One length depends too much on luck to tell a
// good search from a poor one. With `is_pinned`, each left back stays where it was first laid, so
// that no shirt can move to another point of the plaid.
fn length_of_plaid_shirts(is_pinned: Bool, stripes: [Stripe] = []) -> Int {
  [(75, 4, 3), (70, 5, 5), (56, 3, 2), (75, 6, 4)].sum(((width, along, across)) => {
    var call = Call(plaid_shirts(width, along, across, stripes), patience: 5000)
    first = call.best().layout
    for i, cut in first.order.cuts {
      if is_pinned and cut.label.piece == "back" and cut.label.hand is :left {
        call.pin([Pin { label: cut.label, spot: first.spots[i] }])
      }
    }

    call.run()
    call.best().layout.length
  })
}

// The first layouts take 1,239 cells. Twelve seeds for the search gave 1,047 to 1,082, and a search
// that had lost one of its kinds of move gave 1,107 to 1,215.
test "the search saves cloth on plaid shirts" {
  expect length_of_plaid_shirts(is_pinned: false) <= 1090
}

// Here those seeds gave 1,084 to 1,103.
test "the search saves cloth on plaid shirts that are pinned" {
  expect length_of_plaid_shirts(is_pinned: true) <= 1115
}

// Here the first layouts take 1,274. Six seeds gave 1,056 to 1,098, and a search that never moved a
// shirt to another stripe or turn gave 1,112.
test "the search saves cloth on plaid shirts with stripes" {
  centre = stripe(mark("back", 0, 0, :left), along: [2], across: [0, 1])
  expect length_of_plaid_shirts(is_pinned: false, stripes: [centre]) <= 1105
}

// A tab with these stripes only saves cloth if it's in the ring's hole. Returns where it's first
// laid, and where the search leaves it.
fn spots_of_tab(turns: [Turn], along: List<Int>, across: List<Int>) -> (Spot, Spot) {
  pieces = [piece("ring", "########/#####..#/#####.##/########"), piece("tab", "##/#.", turns)]
  stripes = [stripe(mark("tab", 0, 0), along, across)]
  order = order_of(plaid_cloth(4, 4, 4), pieces, stripes: stripes)
  var call = Call(order.value, patience: 1000)
  call.run()
  (call.offers[0].layout.spots[1], call.best().layout.spots[1])
}

test "the search moves a striped piece to another repeat, stripe or turn" {
  in_hole = Spot { x: 5, y: 1, turn: 0 }
  expect spots_of_tab([0], [1], [1]) == (Spot { x: 9, y: 1, turn: 0 }, in_hole)
  expect spots_of_tab([0], [0, 1], [0, 1]) == (Spot { x: 8, y: 0, turn: 0 }, in_hole)
  expect spots_of_tab([0, 180], [1], [1]) == (Spot { x: 8, y: 0, turn: 180 }, in_hole)
}

test "the search moves a garment to another of its stripes, if that saves cloth" {
  // The front is a cell further along the plaid than the back, so it can only be at 0 on stripe 3.
  seam = Seam { a: mark("back", 1, 0), b: mark("front", 0, 0) }
  (along, length) = each(([0, 3], 9), ([0, 2], 10))
  pieces = [piece("back", "######"), piece("front", "###")]
  stripes = [stripe(mark("back", 0, 0), along)]
  order = order_of(plaid_cloth(1, 4, 4), pieces, seams: [seam], stripes: stripes)
  var call = Call(order.value, patience: 1000)
  call.run()
  expect call.offers[0].layout.length == 12 and call.best().layout.length == length
}

// `advance` panics if the search proposes a layout that's faulty or isn't shorter.
test "the search's layouts pass the check, and never beat the least length" (seed: u32) {
  var rng = random.new(seed)
  var call = Call(random_order(edit rng).value, patience: 30)
  call.run()
  expect call.best().layout.length >= call.plan.least_length
}

test "only the latest 256 layouts stay on offer" {
  var call = ring_and_button()
  call.last_number = 256
  call.offers = List.filled_by(256, i => {
    spots = [Spot { x: 0, y: 0, turn: 0 }, Spot { x: 258 - i, y: 0, turn: 0 }]
    Offer { number: i + 1, layout: checked(call.plan, spots) }
  })

  call.run()
  expect call.offer(1) fails Refusal { reason: "layout 1 isn't on offer" }
  expect call.offer(2) succeeds
  expect call.offer(257).layout.length == 3
}

fn pin(name: Str, x: Int, y: Int, turn: Turn = 0) -> Pin {
  Pin {
    label: Label { size: "S", garment: 1, piece: name, hand: :single },
    spot: Spot { x, y, turn },
  }
}

test "a pin withdraws just the layouts that disagree with it" {
  var call = ring_and_button()
  call.run()
  call.pin([pin("ring", 0, 0)])
  expect call.offers.map(offer => offer.number) == [1, 2]
  call.pin([pin("button", 3, 0)])
  expect call.offers.map(offer => offer.number) == [1] and call.rest() == :shortest_possible
}

test "the search closes up around a piece that's pinned at a new spot" {
  var call = ring_and_button()
  call.pin([pin("button", 20, 1)])
  expect call.offers.map(offer => (offer.number, offer.layout.length)) == [(2, 24)]
  call.run()
  expect call.best().layout.length == 21
  expect call.best().layout.spots[1] == Spot { x: 20, y: 1, turn: 0 }
}

test "patience counts the moves since the last shorter layout" {
  var call = Call(plaid_shirts(75, 4, 3), patience: 200), search = copy call.search.value
  var work = 0, layouts = 0
  while search.idle_moves < 200 {
    if search.step(edit work) {
      expect search.idle_moves == 0
      layouts += 1
    }
  }

  call.run()
  expect layouts > 1 and call.rest() == :out_of_patience
  expect call.search.idle_moves == 200 and call.best().layout.spots == search.best_spots()
}

test "an empty list of pins wakes a search that ran out of patience" {
  order = order_of(plain_cloth(3), [piece("square", "##/##")], count: 2)
  var call = Call(order.value, patience: 5)
  call.run()
  expect call.rest() == :out_of_patience
  call.pin([])
  expect call.rest() is none
}

// Why a new call for the order refuses the pins, without the words that most reasons share.
fn refusal_of(order: Order, pins: [Pin]) -> Text {
  var call = Call(order, patience: 0)
  call.pin(pins) catch refusal {
    return refusal.reason
      .replace(" of garment 1 in size S", "")
      .replace("can't be pinned there", "…")
  }

  "none"
}

// Pins the back at the origin, and then tries one more pin.
fn refusal_beside_back(name: Str, x: Int, y: Int, turn: Turn) -> Text {
  pieces = [
    piece("back", "##/##", [0, 180]),
    piece("front", "##/##", [0, 90, 180]),
    piece("tag", "#"),
  ]
  seam = Seam { a: mark("back", 0, 0), b: mark("front", 0, 0) }
  order = order_of(plaid_cloth(6, 4, 3), pieces, seams: [seam])
  refusal_of(order, [pin("back", 0, 0), pin(name, x, y, turn)])
}

test refusal_beside_back {
  "back", 0, 0, 0              => "none"
  "front", 4, 3, 0             => "none"
  "tag", 2_000_000, 5, 0       => "none"
  "back", 4, 0, 0              => "the back is already pinned elsewhere"
  "hood", 4, 0, 0              => "the hood isn't in this mix"
  "tag", 4, 0, 90              => "the tag …: it may not be turned that way"
  "tag", -1, 0, 0              => "the tag …: it would be off the cloth"
  "tag", 0, 6, 0               => "the tag …: it would be off the cloth"
  "tag", 0, Int.max_value(), 0 => "the tag …: it would be off the cloth"
  "tag", Int.max_value(), 0, 0 => "the tag …: a pin's x is at most 2000000"
  "tag", 1, 1, 0               => "the tag …: it would overlap the back"
  "front", 4, 0, 90            => "the front …: its seams couldn't match"
  "front", 5, 0, 0             => "the front …: its plaid wouldn't match that of the back"
  "front", 4, 1, 0             => "the front …: its plaid wouldn't match that of the back"
  "front", 4, 0, 180           => "the front …: its plaid wouldn't match that of the back"
}

test "a pin is refused if it would push the other side of a seam off the cloth" {
  seam = Seam { a: mark("pocket", 0, 0), b: mark("front", 0, 0) }
  pieces = [piece("pocket", "#"), piece("front", "#/#")]
  order = order_of(plaid_cloth(3, 4, 3), pieces, seams: [seam])
  var call = Call(order.value, patience: 0)
  expect call.pin([pin("pocket", 0, 2)]) fails Refusal { .. }
  expect call.pin([pin("pocket", 0, 1)]) succeeds
}

// Only the front has a stripe, and the back is sewn to it.
fn refusal_on_stripes(pins: [Pin]) -> Text {
  pieces = [piece("front", "##/##", [0, 90, 180]), piece("back", "##/##", [0, 90, 180])]
  seam = Seam { a: mark("front", 1, 0), b: mark("back", 0, 0) }
  stripes = [stripe(mark("front", 0, 0), [0, 1], [0])]
  refusal_of(order_of(plaid_cloth(6, 4, 4), pieces, seams: [seam], stripes: stripes), pins)
}

test refusal_on_stripes {
  [pin("front", 5, 4)]                    => "none"
  [pin("back", 2, 0)]                     => "none"
  [pin("front", 1_999_999, 3, 180)]       => "none"
  [pin("front", 0, 0), pin("back", 5, 4)] => "none"
  [pin("front", 2, 0)]                    => "the front …: the front would be off its stripes"
  [pin("front", 0, 0, 180)]               => "the front …: the front would be off its stripes"
  [pin("back", 0, 0)]                     => "the back …: the front would be off its stripes"
  [pin("front", 0, 0), pin("back", 6, 4)] => "the back …: its plaid wouldn't match that of the front"
}
