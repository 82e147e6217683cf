# Uniform Cutting Layouts

This is a TCP server that helps a school uniform maker waste less cloth. You send it the shapes of the
pieces to cut and the width of the roll. It arranges the pieces on as short a length of cloth as it
can find, keeping them on the grain and making the plaid match at their seams. It sends each shorter
arrangement as it finds it, until you accept one.

This page uses a few words in a special way:
- The **cutter** is the person who uses the server. That's you.
- A **piece** is one part of a garment, drawn on a grid of **cells**. You choose how large a cell is.
- A **mix** says how many garments to make in each size, and which pieces each size has.
- A **layout** says where each piece of a mix lies on the cloth.
- A **call** is the search for one mix's layouts. You can have several open at once, to compare mixes.
- A **mark** is a cell of a piece that has to land at a certain place in the plaid. A **seam** makes two
  marks land on the same point of it, and a **stripe** makes one land on a line that you choose.
- A **pin** fixes a piece where you want it, and the search goes on around it.

## Running it
Build the server and start it. It has no accounts, so anyone who can reach the address can use it.

    stet build
    tmp/main --listen 127.0.0.1:9000

In another bash shell, connect and open a call. This mix is one garment, on cloth that's 3 cells wide.
It has a collar with a hole in the middle, and a tab of one cell.

    exec 3<>/dev/tcp/127.0.0.1/9000
    echo '{"op":"nest","call":"first","cloth":{"width":3},"sizes":[{"name":"S","count":1,"pieces":[{"name":"collar","rows":["###","#.#","###"]},{"name":"tab","rows":["#"]}]}]}' >&3
    head -n 4 <&3

Four lines come back:

    {"event":"started","call":"first","pieces":2,"area":9}
    {"event":"layout","call":"first","layout":1,"length":4,"pieces":[{"size":"S","garment":1,"piece":"collar","hand":"single","x":0,"y":0,"turn":0},{"size":"S","garment":1,"piece":"tab","hand":"single","x":3,"y":0,"turn":0}]}
    {"event":"layout","call":"first","layout":2,"length":3,"pieces":[{"size":"S","garment":1,"piece":"collar","hand":"single","x":0,"y":0,"turn":0},{"size":"S","garment":1,"piece":"tab","hand":"single","x":1,"y":1,"turn":0}]}
    {"event":"resting","call":"first","why":"shortest_possible"}

Layout 1 puts the tab after the collar, and takes 4 cells of the roll. Layout 2 puts it in the hole,
and takes 3. The last line says that nothing is shorter, so accept layout 2:

    echo '{"op":"accept","call":"first","layout":2}' >&3
    head -n 1 <&3

The reply is the layout to cut, and it ends the call:

    {"event":"accepted","call":"first","layout":2,"length":3,"pieces":[{"size":"S","garment":1,"piece":"collar","hand":"single","x":0,"y":0,"turn":0},{"size":"S","garment":1,"piece":"tab","hand":"single","x":1,"y":1,"turn":0}]}

Ctrl-C stops the server. If it can't start, it says why, and exits with 2 for a bad option or 1 for an
address that it can't listen on.

## How far to trust it
**A layout that you're sent is safe to cut.** Each one is checked first, and it's proved that the check
can't be skipped or miss a fault. So every piece is there once, in the right hand and a permitted turn,
nothing overlaps, seams and stripes match, and pinned pieces haven't moved. It's also proved that
`shortest_possible` is true whenever you're told it.

**That the search finds a short layout is only tested,** and it may miss the very shortest. Reading and
writing the JSON, and keeping your connection open, are only tested too.
[The last section](#whats-proved-and-whats-tested) has the details.

## The protocol
Each message is one line of JSON. Calls belong to their connection and end with it, so keep both
directions open. The server saves nothing, so keep the layout that you accept. Everything is measured
in cells. `x` counts along the roll and `y` across it, from 0.

| Request | Fields | Reply |
|-|-|-|
| `"op":"nest"` | `call`, `cloth`, `sizes`, and perhaps `patience` | `started`, then `layout`s |
| `"op":"pin"` | `call`, `pieces` | `pinned`, then `layout`s that keep the pins |
| `"op":"accept"` | `call`, `layout` (its number), and perhaps `start` | `accepted`, which ends the call |
| `"op":"cancel"` | `call` | `canceled`, which ends the call |

| Event | Fields |
|-|-|
| `"event":"started"` | `call`, the number of `pieces`, and their `area` |
| `"event":"layout"`, `"accepted"` | `call`, `layout`, `length`, `pieces` |
| `"event":"resting"` | `call`, and `why` no more layouts are coming: `shortest_possible` or `out_of_patience`. The call stays open |
| `"event":"pinned"`, `"canceled"` | `call` |
| `"event":"refused"` | `reason`, and `call` if the request named one. Nothing has changed |
| `"event":"bye"` | `reason`. The connection then closes |

A line that isn't a JSON object with an `op` is a stray line. While you have a call open, it's `refused`
with no `call`, and the searches go on. Otherwise it gets a `bye`. The `reason` is the first of these
that applies: the line is blank, isn't UTF-8, isn't JSON, or isn't an object with an `op`.

### Opening a call
This request is for two plaid skirts. Its first layout takes 20 cells of cloth, and its second takes 12.
It's examples/skirts.jsonl, spread over several lines:
```json
{"op": "nest", "call": "two-small", "patience": 20000,
 "cloth": {"width": 9, "plaid": {"along": 2, "across": 2}},
 "sizes": [{"name": "S", "count": 2,
   "pieces": [
     {"name": "back", "turns": [0, 180],
      "rows": ["....##", "..####", "######", "######", "..####", "....##"]},
     {"name": "front", "pair": true, "turns": [0, 180], "rows": ["######", "..####", "....##"]},
     {"name": "band", "turns": [0, 90], "rows": ["#####"]}],
   "seams": [
     {"a": {"piece": "back", "x": 5, "y": 0}, "b": {"piece": "front", "hand": "left", "x": 5, "y": 2}},
     {"a": {"piece": "back", "x": 5, "y": 5}, "b": {"piece": "front", "hand": "right", "x": 5, "y": 2}}]}]}
```
- `call` is a name of your choice, and `count` is how many garments to make in that size.
- `plaid` is how often the pattern repeats. Leave it out for plain cloth, where seams bind nothing.
  For cloth that's only striped one way, give the other direction a repeat of 1.
- In `rows`, `#` is cloth. The grain runs along the rows. Leave no blank margin, and draw in any seam
  or knife allowance, since pieces may touch.
- A `pair` is cut twice: the `left` as drawn, and the `right` with its rows in reverse order.
- `turns` are the permitted ones, of 0, 90, 180 and 270 degrees clockwise. The default is `[0]`.
- A seam's marks are cells of the drawings, and are mirrored with a right piece. In each garment they
  land on the same point of the plaid, both along the roll and across it.
- The two pieces at a seam are turned the same way, or an uneven plaid would run opposite ways on each
  side of it. So draw a cuff that's cut across the grain as it will lie, and then sew it to its sleeve.
- `patience` is how many moves in a row may find nothing shorter before the search rests. Without it,
  the search goes on until the call ends or it's certain that nothing is shorter.

### Stripes
To make every garment look the same, give its size a list of `stripes`. In examples/stripes.jsonl,
this puts the middle of each front's hem on one bar of the plaid, and on either of two stripes:
```json
"stripes": [{"piece": "front", "x": 24, "y": 15, "along": [3], "across": [0, 4]}]
```
- `piece`, `hand`, `x` and `y` give a mark as in a seam. It's mirrored and turned with its piece.
- `along` and `across` list where the mark may land, in the cloth's directions: so many cells past the
  plaid's origin, give or take whole repeats. Each number is from 0 to one less than that repeat. Any
  of them will do, and garments may use different ones. Leave one list out if that direction is free.
- The origin is (0, 0), or the cell of the first repeat that you give, as in
  `"plaid": {"along": 8, "across": 8, "origin": {"x": 1, "y": 2}}`.
- All of a piece's marks hold, and they also bind the pieces that seams lead to. A mix or a pin that
  can't keep them is refused, and the reason names a piece at fault.
- On plain cloth, stripes bind nothing, and their numbers may be 0 to 1,023.

Stripes cost cloth. That example has six skirts, each with a front and a back of 25 by 31 cells that
are sewn together, a band and two pockets. The cloth is 75 wide, and its plaid repeats every 8 cells.
With a `patience` of 20,000, they take these lengths:

| The middle of the hem is on | First layout | Last layout |
|-|-|-|
| any stripe | 164 | 138 |
| `across` [0, 4] | 164 | 148 |
| `across` [0] | 164 | 151 |
| `along` [3] and `across` [0, 4] | 188 | 180 |

The last costs most because a panel of 25 cells is just too long for three repeats, and takes four.

### Layouts and pins
A layout's `pieces` look like this:

    {"size":"S","garment":1,"piece":"front","hand":"right","x":6,"y":0,"turn":180}

Mirror the drawing if it's a right one, turn it, and put its top left corner at (`x`, `y`).

A `pin` lists pieces in the same form, so copy them from any layout, or change them to put a piece
where you want it. Layouts that disagree with a pin are withdrawn. The reply is the shortest one
that's left, or a new one, so it may be longer than the last. Shorter ones follow from there. An empty
list of pins wakes a search that ran out of patience. A pin can't be taken out, so to undo one, cancel
the call and open it again.

### Laying mixes end to end
An `accept` may have a `start`, the number of cells of the roll that are already taken. The reply has
each piece's `x` and the `length` that much greater, so that `length` can be the next mix's `start`.
`layout` events still count from 0, and the server neither keeps track of the roll nor picks a
`start` for you.

In the shell above, this lays the two skirts out twice, after 5 cells of soiled cloth:

    cat examples/skirts.jsonl >&3; timeout 2 cat <&3
    echo '{"op":"accept","call":"two-small","layout":2,"start":5}' >&3; head -n 1 <&3
    cat examples/skirts.jsonl >&3; timeout 2 cat <&3
    echo '{"op":"accept","call":"two-small","layout":2,"start":17}' >&3; head -n 1 <&3

The first reply has a `length` of 17, and the second of 29. Pins and the plaid stay where they are on
the roll, so two kinds of `start` are refused. The call stays open, with the same layouts on offer.
- **Any but 0, if a piece is pinned.** A pinned piece never moves. Leave `start` out, or open the mix
  again without pins.
- **One that would take a mark off its `along` stripes.** The plaid's origin counts from the roll's 0.
  The reason names the piece, and gives the next `start` that would do, if there's one within the
  limit. A whole number of repeats always does, and so does any other that leaves each mark on a
  listed stripe. For layout 1 of examples/stripes.jsonl, 29 is refused with "so use 32".

### What ends a connection
With a call open, you may be silent, or leave your layouts unread, for as long as you like. The search
waits for you. This is all that ends a connection, and its calls with it:

| | You get a `bye` |
|-|-|
| You close it, or just your sending side, or the network fails | no |
| You send a line over 4 MiB | yes |
| You stall for a minute partway through a line | yes |
| You go on sending without reading, until the server has had no room for more for a minute. It holds 64 MiB, or much less if it's short of memory | no |
| With no open call, you send a stray line | yes |
| With no open call, you leave replies unread for a minute, once they've filled the network | no |
| With no open call, you're silent for 10 minutes | yes |
| The server is full when you connect. While it's full, you may also lose your place by taking over 5 seconds to send a first line, or over a minute for each 16 KB of a later one | yes |
| The server is short of memory while your line is arriving slowly | yes |
| Your first line begins as HTTP, TLS or STUN does | no |
| The server shuts down | yes, unless you're too far behind in reading |
| The server crashes, or your connection takes over 512 MiB, or 10 seconds of work without a break | no |

### Limits
| | |
|-|-|
| A line | 4 MiB |
| Open calls on a connection | 16 |
| A mix | 1 to 500 pieces, and up to 4,000 seams and 4,000 stripes, over all its garments |
| A stripe's `along` or `across` | 1 to 1,024 numbers |
| The cloth's width, a plaid's repeat, a drawing's sides | 1,024 cells |
| Runs of `#` in a drawing's row or column | 16 |
| A name | 64 bytes |
| A pin's `x` | 2,000,000 |
| An accept's `start` | 0 to 2,000,000 |
| Layouts that can still be accepted | a call's latest 256 |

## How it works
src/talk.stet runs a connection, and src/session.stet answers its requests. src/order.stet turns a mix
(src/mix.stet) into a list of pieces to cut, and src/first_fit.stet makes a first layout of them.
src/search.stet then squeezes the best layout onto less cloth, and slides the pieces apart again. When
that gets nowhere, it lifts two pieces and lays them afresh. Each piece keeps to a grid of spots
(src/grid.stet), which src/plaid.stet works out from seams, and src/stripes.stet from stripes.

The first fit and the search only propose. src/layout.stet decides whether a layout may be offered, and
src/call.stet holds the offers and the pins. src/bounds.stet and src/proofs/ prove what every layout has
to take. To check a change, run `stet prove --thorough` and `stet test --thorough --scripts`.

On four cores, four mixes of shirts or trousers, of 33 to 495 pieces, went from using 69 to 74% of
the cloth to 84 to 87% in 20 seconds. Shirts on plaid went from 63 to 69% to 80 to 83%.

## What's proved, and what's tested
The proofs start at a request that has been read from its JSON, and end at the events that are to be
sent. They don't rule out a crash, which would drop the connection and all of its calls. Where they say
that no layout exists, or that none is shorter, they count only layouts that pass the check. So on
plaid, one that turns the two pieces at a seam differently doesn't count.

**Every layout is checked** for the rules under "How far to trust it", and also that it stays on the
cloth and is shorter than the call's other offers. The search itself isn't proved. If it ever failed
the check, the connection would be dropped and the layout never sent.

**These are proved:**
- A call has just the cloth, pieces, shapes, turns, seams, stripes and pins that you gave it, leaving
  out any pins that were refused. A right piece is flipped over, no other is, and none is stretched.
- A `layout` event shows the call's shortest offer, just as it was checked, with no cloth to spare at
  its end. Its number never means another layout of that call. The search leaves the latest 256 on
  offer, and a pin withdraws only those that disagree with it.
- A layout on offer can be accepted with a `start` of 0, and with any other within the limit unless the
  call has a pin or a mark would leave its stripes. You get that layout, moved as a whole by `start`.
  It still keeps every rule, and lies between the `start` and the `length`.
- If you're told `shortest_possible`, no layout with your stripes and pins is shorter.
- Pins on an open call are only refused if no layout has them all, or if one passes the limit on `x`.
  A mix that passes the checks on its names, drawings, marks and limits is only refused if it has no
  layout, its call's name is in use, or there's no room for another call.
- No call is opened with an origin, a stripe's list or a number of stripes that's outside its limits.
- A request changes only the call that it names, and a refused one changes nothing. The search never
  ends a call.

**These are only tested:**
- Every well-formed mix passes those checks, a mix or a pin with no layout is refused, and the search's
  layouts pass their check. Generated sessions are judged by a plain model that shares no geometry
  with the server (src/model.tests).
- The search saves cloth on skirts and on plaid shirts, with and without pins or stripes. With only two
  pieces free, it comes within 5% of the shortest length in about a second, on the mixes that we drew.
  It can still miss a much shorter layout, so only `shortest_possible` tells you that there's none.
- The search rests when it should. It often can't tell that a layout is the shortest, and then only
  `patience` makes it rest.
- A refusal names a piece that's at fault, and a `start` that it suggests is the next that works.
- The JSON, its defaults and the other limits are as this page says, and an origin changes nothing
  without stripes.
- Events come in order, and neither a stray line nor a pause in reading costs you a call. Cutters keep
  their open calls when memory runs short, which rests on estimates that are tried with 1 GB.
- The timeouts, a full server, HTTP and a shutdown end a connection as the table says. What it says of
  TLS and STUN, of losing your place, of a slow line when memory is short and of a connection's limits
  comes from the documentation of Stet's listener, and isn't tested here.
