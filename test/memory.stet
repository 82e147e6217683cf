// Runs the built server with little memory, and has its cutters ask for more than there is. It may
// refuse new calls, but every cutter has to keep the call that they already had.
import exec
import json
import net
import random
import tasks
import server/listener { Connection }
import ./cutter {
  Event, accept, max_line_size, nest, next_event, stripe, taper, wait_for, with_server,
}

// With this much memory, the server takes this many connections.
const memory = "1G"
const cutter_count = 8

// A mix of 250 pairs, which are all drawn alike and may be turned any way. Its search rests at
// once.
fn pairs(call: Str, row: Str, rows: Int) -> Text {
  pieces = List.filled_by(250, i => {
    json.object()
      .put("name", "{i}")
      .put("rows", List.filled(rows, row))
      .put("pair", true)
      .put("turns", [0, 90, 180, 270])
      .finish()
  })

  nest(call, `{"width":1024},"patience":0`, 1, pieces)
}

// With 490 rows, the line is nearly the longest, and its call keeps about 40 MB.
fn combs(call: Str, rows: Int) -> Text { pairs(call, "#.".repeat(15) + "#", rows) }

// The ways to make the server use memory.
type Load =
  | large_mix
  | medium_mixes
  | slivers
  | bad_drawing
  | repeated_turns
  | many_fields
  | long_pin
  | searches
  | stripes

fn Load.requests(self) -> List<Text> {
  cloth = `{"width":150}`
  match self {
    :large_mix => [combs("rush", 490)]
    :medium_mixes => List.filled_by(3, i => combs("rush {i}", 120))

    // These take the most memory for each byte of the line, and the last two only while it's read.
    :slivers => [pairs("rush", "#", 1024)]
    :bad_drawing => [nest("rush", cloth, 1, [`{"name":"a","rows":[` + items(`"#"`) + "]}"])]
    :repeated_turns => [
      nest("rush", cloth, 1, [`{"name":"a","rows":["#"],"turns":[` + items("0") + "]}"]),
    ]

    :many_fields => [`{"op":"cancel","call":"rush",` + items(`"":0`) + "}"]
    :long_pin => {
      pin = `{"size":"S","garment":1,"piece":"cuff","hand":"left","x":0,"y":0,"turn":0}`
      [`{"op":"pin","call":"small","pieces":[` + items(pin) + "]}"]
    }

    // These lines are short, and their calls only grow once they've all been opened.
    :searches => List.filled_by(12, i => nest("rush {i}", cloth, 250, [taper("a", 60, 40, 18)]))

    // Each garment may lie on hundreds of stripes in each turn, though they're only listed once.
    :stripes => {
      dot = `{"name":"a","rows":["#"],"pair":true,"turns":[0,90,180,270]}`
      plaid = `{"width":1024,"plaid":{"along":1024,"across":1024}},"patience":0`
      stripes = List.filled(16, stripe("a", List.filled_by(512, i => 2 * i)))
      List.filled_by(3, i => nest("rush {i}", plaid, 250, [dot], [], stripes))
    }
  }
}

// Repeats the item until it nearly fills a line.
fn items(item: Str) -> Text {
  List.filled((max_line_size - 200) / (item.size + 1), item).join(",")
}

// One connection, the layout of the small call that it opened first, and its other open calls.
type Cutter { server: Connection, offer: Event, calls: List<Text> = [] }

fn Cutter.new(take server: Connection) -> Cutter {
  server.send(nest("small", `{"width":2}`, 1, [taper("cuff", 2, 1, 1)]) + "\n")
  offer = wait_for(edit server, "layout")
  Cutter { server, offer }
}

// Sends all of the requests, and then reads their replies. The small call's pins may not be
// refused.
fn Cutter.ask(edit self, requests: [Text]) {
  @server.send(requests.map(request => "{request}\n").join(""))
  var replies = 0
  while replies < requests.size {
    event = next_event(edit @server)
    match event.event {
      "layout" | "resting" => continue
      "started" => @calls.push(event.call)
      "pinned" => {}
      "refused" if event.call != "small" => {}
      else => panic("a cutter got {event.event}")
    }

    replies += 1
  }
}

// Cancels the latest calls, until this many are left.
fn Cutter.keep(edit self, count: Int) {
  while @calls.size > count and @calls.pop() is some(call) {
    @server.send(`{"op":"cancel","call":"` + call + "\"}\n")
    _ = wait_for(edit @server, "canceled")
  }
}

// Opens calls of this size until one is refused, and returns how many it opened.
fn Cutter.fill(edit self, rows: Int) -> Int {
  for call in 0..15 {
    @ask([combs("{call}", rows)])
    if @calls.size == call { break }
  }

  @calls.size
}

// All of the cutters send their loads at once. Returns how many calls that opened, and cancels
// them.
fn rush(edit cutters: [Cutter], loads: [Load]) -> Int {
  counts = cutters.map(each => each.calls.size)
  requests = loads.map(load => load.requests())
  tasks.each(edit cutters, (i, each) => each.ask(requests[i]))
  opened = cutters.sum(each => each.calls.size) - counts.sum()
  tasks.each(edit cutters, (i, each) => each.keep(counts[i]))
  opened
}

// Tries each load from all of the cutters, and then mixtures. Returns the calls that each opened.
fn check_rushes(edit cutters: [Cutter]) -> Map<Load, Int> {
  var rng = random.new(1), opened = Map<Load, Int>()
  for load in Load.all {
    opened[load] = rush(edit cutters, List.filled(cutters.size, load))
  }

  for _ in 0..3 {
    _ = rush(edit cutters, cutters.map(_ => Load.all[rng.below(Load.all.size)]))
  }

  opened
}

fn main() {
  with_server([exec.EnvVar { name: "STET_MEMORY", value: memory }], port => {
    sockets = List.filled_by(cutter_count, _ => net.connect("127.0.0.1", port))
    var cutters = sockets.map(socket => Cutter(listener.wrap_outgoing(socket.id(), 120s)))
    large_calls = cutters[0].fill(490)
    if large_calls < 8 { panic("calls were refused with most of the memory free") }

    // Now there's under 40 MB of room, and each of those searches may grow to 5 MB.
    _ = cutters[1].fill(120)
    if check_rushes(edit cutters)[:searches] > 8 { panic("no room was kept for searches to grow") }

    // Now there's room for just one of the largest calls.
    cutters[1].keep(0)
    cutters[0].keep(large_calls - 1)
    if check_rushes(edit cutters)[:large_mix] != 1 { panic("the last room didn't go to one call") }

    cutters[0].keep(0)
    if cutters[0].fill(490) < large_calls { panic("calls that have ended still take room") }
    for edit each in cutters { accept(edit each.server, each.offer) }
  })
}
