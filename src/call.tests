import random
import ./order { Seam }
import ./samples { mark, order_of, piece, plaid_order, random_order }

// Searches until the call rests.
fn Call.run(edit self) {
  while @rest() is none { _ = @advance() }
}

test "the search fills a square that sliding in from one end can't" {
  // The only way is a pinwheel of bars around the button.
  pieces = [
    piece("bar", "###/###", [0, 90], pair: true),
    piece("tab", "###/###", [0, 90], pair: true),
    piece("button", "#"),
  ]
  var call = Call(order_of(5, pieces).value, patience: 10_000)
  expect call.best().layout.length > 5
  call.run()
  expect call.best().layout.length == 5 and call.rest() == :shortest_possible
}

test "the search puts a piece in another's hole" {
  var call =
    Call(order_of(3, [piece("ring", "###/#.#/###"), piece("button", "#")]).value, patience: 10_000)
  call.run()
  expect call.offers.map(offer => offer.layout.length) == [4, 3]
}

test "the search moves a garment to another point of the plaid, if that saves cloth" {
  // With the back at the origin, the front can't start before 9, and the other way around
  // they touch.
  seam = Seam { a: mark("back", 1, 0), b: mark("front", 0, 0) }
  order = plaid_order(1, [piece("back", "######"), piece("front", "###")], [seam])
  var call = Call(order.value, patience: 1000)
  call.run()
  expect call.offers.map(offer => offer.layout.length) == [12, 9]
}

// `advance` panics if the search proposes a layout that's faulty or isn't shorter.
test "the search's layouts pass the check, and never beat the least length" (seed: u32) {
  var rng = random.new(seed)
  var call = Call(random_order(edit rng).value, patience: 30)
  call.run()
  expect call.best().layout.length >= call.plan.least_length()
}

test "only the latest 256 layouts stay on offer" {
  var call =
    Call(order_of(3, [piece("ring", "###/#.#/###"), piece("button", "#")]).value, patience: 10_000)
  call.offers = List.filled_by(256, i => Offer { ..call.best(), number: i + 1 })
  call.run()
  expect call.offer(1) fails Refusal { reason: "layout 1 isn't on offer" }
  expect call.offer(2) succeeds
  expect call.offer(257).layout.length == 3
}
