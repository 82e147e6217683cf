// Runs the built server with the largest requests, and with many cutters.
import json { Json }
import tasks
import server/listener { Connection }
import ./cutter {
  Event, accept, connect, max_line_size, nest, next_event, stripe, taper, wait_for, with_server,
}

// The longest line, with 500 of the largest pieces on the widest cloth, and 4,000 seams.
fn check_largest(edit server: Connection, stripes: [Text]) {
  pieces = [taper("a", 1024, 1024, 100), taper("b", 1024, 500, 200)]
  seam =
    `{"a":{"piece":"a","hand":"left","x":0,"y":0},"b":{"piece":"b","hand":"right","x":5,"y":9}}`
  cloth = `{"width":1024,"plaid":{"along":40,"across":30}}`
  request = nest("large", cloth, 125, pieces, List.filled(32, seam), stripes)
  server.send(request.pad_end(max_line_size) + "\n")
  if wait_for(edit server, "started").pieces?.text() != "500" { panic("pieces are missing") }

  first = wait_for(edit server, "layout")
  second = wait_for(edit server, "layout")
  if second.length >= first.length { panic("the second layout isn't shorter") }

  all_pieces = second.pieces?.text() else panic("the layout has no pieces")
  server.send(`{"op":"pin","call":"large","pieces":` + all_pieces + "}\n")
  _ = wait_for(edit server, "resting")
  accept(edit server, second)

  server.send(request + "\n")
  check_furthest_start(edit server, has_stripes: not stripes.is_empty())

  server.send(request.pad_end(max_line_size + 1) + "\n")
  if next_event(edit server).event != "bye" { panic("a line over the limit was read") }
}

data Corner is Json { x: Int, y: Int, turn: Int }

// Accepts the first layout of the call "large" from the greatest start, which is a whole number of
// repeats. One less would take its marks off their stripes.
fn check_furthest_start(edit server: Connection, has_stripes: Bool) {
  first = wait_for(edit server, "layout")
  accept_from = `{"op":"accept","call":"large","layout":1,"start":`
  if has_stripes {
    server.send(accept_from + "1999999}\n")
    _ = wait_for(edit server, "refused")
  }

  server.send(accept_from + "2000000}\n")
  accepted = wait_for(edit server, "accepted")
  moved = corners_of(first).map(corner => Corner { ..corner, x: corner.x + 2_000_000 })
  if corners_of(accepted) != moved or accepted.length != first.length + 2_000_000 {
    panic("the layout wasn't moved as a whole")
  }
}

fn corners_of(layout: Event) -> List<Corner> {
  (layout.pieces else panic("the layout has no pieces")).decode<List<Corner>>()
}

// Skirt panels waste over 20% of the cloth at first, and the search has to bring that to 12%.
fn check_savings(edit server: Connection) {
  pieces = [taper("front", 60, 40, 18), taper("back", 62, 44, 20), taper("pocket", 18, 14, 8)]
  server.send(nest("skirts", `{"width":150}`, 4, pieces) + "\n")
  area = wait_for(edit server, "started").area
  loop {
    offer = wait_for(edit server, "layout")
    if 100 * area >= 88 * 150 * offer.length { return accept(edit server, offer) }
  }
}

// Each of a cutter's 16 calls has to get a shorter layout, while the others search too.
fn check_all_calls_advance(edit server: Connection) {
  pieces = [taper("front", 60, 40, 18), taper("pocket", 18, 14, 8)]
  for call in 0..16 {
    server.send(nest("{call}", `{"width":150}`, 4, pieces) + "\n")
  }

  var improved = Set<Text>()
  while improved.size < 16 {
    offer = wait_for(edit server, "layout")
    if offer.layout > 1 { improved.add(offer.call) }
  }
}

fn main() {
  with_server([], port => {
    connect(port, (edit server) => check_largest(edit server, []))

    // This makes 4,000 stripes, with the longest lists.
    stripes = List.filled(32, stripe("a", List.filled_by(1024, i => i % 10 * 3)))
    connect(port, (edit server) => check_largest(edit server, stripes))
    connect(port, (edit server) => check_savings(edit server))
    tasks.each_index(4, _ => connect(port, (edit server) => check_all_calls_advance(edit server)))
  })
}
