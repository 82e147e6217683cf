// What a search streams back, and when it stops.
import server/scenarios { close, wait }
import /src/mix { Pattern, Piece }
import /src/protocol { Resting }
import /src/samples { mark, panel, piece, plaid_cloth, plain_cloth, size_s, stripe }
import ./client {
  checked_layouts_in, events_in, layouts_in, refusal, search_until, send, send_only, with_server,
}
import ./mixes { bars }
import ./requests { accept, nest, pin, placed }

// The notes allow two free pieces 10 seconds of search, and this is about 1 of them.
const a_short_search = 100ms

// Solid blocks `a`, `b` and `c` of these lengths, with `a` starting on stripe 0 and `b` on
// stripe 1.
fn blocks(rows: Int, lengths: [Int; 3]) -> Pattern {
  pieces = List.filled_by(3, i => {
    Piece { name: ["a", "b", "c"][i], rows: List.filled(rows, "#".repeat(lengths[i])) }
  })

  stripes = [stripe(mark("a", 0, 0), along: [0]), stripe(mark("b", 0, 0), along: [1])]
  size_s(pieces, stripes: stripes)
}

// The length and each piece's `x`, if the lines end with the call at the shortest possible.
fn shortest_in(lines: [Text]) -> (Int, List<Int>)? {
  events = events_in(lines)
  [.., :layout(last), :resting(Resting { why: :shortest_possible, .. })] = events else return none
  (last.length, last.pieces.map(piece => piece.x))
}

test "shorter layouts stream back for several calls at once" with scenarios {
  with_server(() => {
    lines = send("ann", [bars("a"), bars("b", has_spare_row: true, patience: 50)])
    for call in ["a", "b"] {
      expect layouts_in(lines, call).map(marker => (marker.layout, marker.length))
        == [(1, 7), (2, 6)]
    }

    expect lines.filter(line => line.contains("resting")) == [
      `{"event":"resting","call":"a","why":"shortest_possible"}`,
      `{"event":"resting","call":"b","why":"out_of_patience"}`,
    ]
  })
}

test "a search that would go on forever ends when a layout is accepted" with scenarios {
  set_time_limit(120s)
  with_server(() => {
    _ = search_until(`"layout":2`, [bars("a", has_spare_row: true)], 1s)
    expect send("ann", [accept("a", 2)]).map(line => line.contains("accepted")) == [true]
    wait(1h)
    expect send("ann", []).map(line => line.contains("idle")) == [true]
  })
}

// A search that went on would keep the simulated clock from ever getting through the hour.
test "a search that would go on forever ends with its connection" with scenarios {
  set_time_limit(120s)
  with_server(() => {
    _ = search_until(`"layout":2`, [bars("a", has_spare_row: true)], 1s)
    close("ann")
    wait(1h)
    expect send("ann", [accept("a", 2)]) == refusal("a", "no such call is open")
  })
}

test "two panels each go to their own edge of the cloth, if that saves some" with scenarios {
  a = panel("a", 30, 37, 24, is_at_start: true)
  b = panel("b", 25, 50, 26, is_at_start: false)
  pair = piece("p", "..#/##./###", [270], pair: true)
  (request, length) = each(
    (nest("c", plain_cloth(75), [size_s([a, b])]), 40),
    (nest("c", plain_cloth(3), [size_s([pair])]), 4),
  )

  with_server(() => {
    lines = search_until(`"length":` + "{length},", [request], a_short_search)
    expect checked_layouts_in(lines, request).last()?.length == length
  })
}

test "two striped blocks change places to fit before a pin, whenever it arrives" with scenarios {
  set_time_limit(120s)
  with_server(() => {
    send_only(nest("c", plaid_cloth(57, 8, 8), [blocks(50, [25, 40, 10])]))
    wait(each(0ms, 10ms, 100ms))
    lines = search_until("shortest_possible", [pin("c", [placed("c", 66, 0)])], a_short_search)
    expect shortest_in(lines) == (76, [0, 25, 66])
  })
}

test "two striped blocks change places to fit before a pin that's sent with them" with scenarios {
  with_server(() => {
    requests = [
      nest("c", plaid_cloth(1, 4, 1), [blocks(1, [5, 8, 2])]),
      pin("c", [placed("c", 13, 0)]),
    ]
    expect shortest_in(search_until("shortest_possible", requests, a_short_search))
      == (15, [0, 5, 13])
  })
}
