# Reviews

## 2027-01-09, of 7f2b87a
One bug was found, and it wastes cloth. No layout broke a rule, and nothing panicked.

### Bug: a mix of two pieces can stay on its first layout, when a far shorter one is easy
**Input.** Two tapered panels on plain cloth 75 wide, as in recutting two flawed pieces. There's one
size `S` with a `count` of 1, no `patience`, and the default `turns`. For each row y, from 0:
- `a` has 37 rows of 30 cells, of which the first min(30, ceil(30 × (37 − y) / 24)) are `#`.
- `b` has 50 rows of 25 cells, of which the last min(25, ceil(25 × (50 − y) / 26)) are `#`.

**The right answer** is a shorter layout within seconds. SPEC.md says that the server slides pieces
together and streams shorter layouts. `a` at (0, 0) and `b` at (15, 25) take 40 cells, and if `a` is
pinned at (0, 0), the server sends just that in about 10 ms. Nothing promises the very shortest
layout, but this is minutes of work where milliseconds would do.

**What it did.** It sent layout 1, of length 55, with the pieces end to end. It then searched for 3
minutes, on a whole core, and sent nothing more.

This line does the same. It stays at 6 for 3 minutes, though the left at (1, 0) and the right at
(0, 0) take 4. Pinning the right there gets 4 and `shortest_possible` in 5 ms.

    {"op":"nest","call":"c","cloth":{"width":3},"sizes":[{"name":"S","count":1,"pieces":[{"name":"p","pair":true,"turns":[270],"rows":["..#","##.","###"]}]}]}

With a `patience` of 20,000, one pin saved over 5% of the cloth in 45 of 841 generated mixes of two
panels, in 5 of 656 of four, and in none of 116 of eight. Two of those with four were run again
without `patience`, and both caught up within a second.

### For the owner to decide
Each of these is as README.md or NOTES.md says. Each was tried, and could hurt a cutter.
- **A pinned mix can't be laid after another.** Any `start` but 0 is refused, so the cutter gives up
  the pins or goes back to adding to each `x` by hand. This is the first open question in NOTES.md.
- **One mix's `length` may not do as a striped mix's `start`.** examples/stripes.jsonl refuses 29 and
  suggests 32. This is the second open question.
- **A cutter who doesn't read while they think can lose every call.** With 16 calls of 496 pieces
  left unread for 100 seconds, the connection was reset, with no `bye`. README.md's shell example
  stops reading like this, and only NOTES.md gives the rule.
- **One stray line ends all of a connection's calls.** A blank line does, and so does a `start` of
  `007`, or a size named "Größe" in Latin-1, since they aren't JSON. The `bye` doesn't say what's wrong.
- **Without `patience`, a call can keep a core busy for as long as it's open.** Two 3 by 3 squares
  on cloth 4 wide get their shortest length, 6, at once, but the search goes on. There's no quota.
- **Pieces at a seam have to share a turn.** On plaid, a sleeve with `turns` [0] that's sewn to a cuff
  with [90] is refused. The cuff has to be drawn as it will lie.

### What was tried, and held
- About 100,000 generated mixes, with pairs, holes, seams, stripes, origins, pins and starts. A checker
  that was written apart from the program judged every layout, accept and suggested `start`.
- About 3,700 mixes of one or two pieces, against a search of every spot. No refusal and no
  `shortest_possible` was false.
- Odd requests: numbers at and past each end of 64 bits, repeated and reordered fields, deep nesting,
  half a surrogate pair, a byte-order mark, CRLF, and quotes, newlines and emoji in names.
- 500 pieces of up to 1,024 by 1,024, with up to 16 such calls on a connection. Another cutter's
  replies took about 10 ms at most. 15 of the calls that take the most memory lost none.
- Shirts of 48 to 496 pieces, on plain cloth, plaid and stripes, before and after a piece was moved
  and pinned.
- A stranger's accept, a repeated accept, two cutters with one call name, a stall partway through a
  line, 100 quiet seconds with a call open, and a shutdown.

## 2027-01-09, of 5e50735
A second look at the same code, where the first review didn't go. One bug was found, and it wastes
cloth. It's like the one above, which is still open, but it comes after a pin and reaches larger
mixes. Nothing panicked.

### Bug: after a pin on plaid, a piece can be left past the end, though there's room for it
**Input.** The cloth is 57 wide, with a plaid of 8 by 8. There's one size `S` with a `count` of 1, no
`patience`, and the default `turns`. Its pieces are solid rectangles of 50 rows: `a` is 25 cells long,
`b` is 40 and `c` is 10. The mark (0, 0) of `a` has the stripe `"along":[0]`, and that of `b` has
`"along":[1]`. Open the call, and pin `c` at (66, 0), with a `turn` of 0.

**The right answer** is a length of 76, within seconds, with `a` at (0, 0) and `b` at (25, 0). SPEC.md
and README.md say that shorter layouts follow a pin. If `a` is pinned there too, the server sends 76
and `shortest_possible` within 15 ms. Nothing promises the very shortest layout, but this is minutes
of work where milliseconds would do, and it takes 38% more cloth.

**What it did.** It sent 153 and then 105, with `b` at (1, 0) and `a` at (80, 0), past the pin. It then
searched for 3 minutes, and sent nothing more. That was with the pin sent at once, after 0.1 seconds
and after 1 second. With the pin sent after 5 seconds, it found 76, so timing plays a part.

These two lines, sent together, do the same. They stay at 21 for 3 minutes, though `a` at 0 and `b`
at 5 take 15.

    {"op":"nest","call":"c","cloth":{"width":1,"plaid":{"along":4,"across":1}},"sizes":[{"name":"S","count":1,"pieces":[{"name":"a","rows":["#####"]},{"name":"b","rows":["########"]},{"name":"c","rows":["##"]}],"stripes":[{"piece":"a","x":0,"y":0,"along":[0]},{"piece":"b","x":0,"y":0,"along":[1]}]}]}
    {"op":"pin","call":"c","pieces":[{"size":"S","garment":1,"piece":"c","hand":"single","x":13,"y":0,"turn":0}]}

Of 200 generated mixes of that form, 46 missed their known layout, with a `patience` of 200,000. It's
rare with garments, but seams can do it without stripes. About 9,700 times, a generated mix was
opened again, with all but two or three of its pieces pinned where an earlier call had laid them. With
a `patience` of 300,000, 15 ended over 3% longer than that earlier layout. Three of those mixes were
run again without `patience`. Two caught up within 9 seconds, and one of 14 pieces stayed at 150 for 3
minutes, where 117 would do.

### For the owner to decide
Each of these is as README.md or NOTES.md says, and isn't in the list above. Each was tried.
- **One mistyped pin loses the layouts that were found.** With examples/stripes.jsonl, a pocket was
  pinned at an `x` of 1000. The layout of length 180 could then no longer be accepted. A pin can't be
  taken out, so the cutter has to cancel and search again.
- **A few quiet cutters can shut everyone else out.** With 1 GB, the server takes 8 connections. Once
  each has an open call, which never times out, the next cutter is told that the server is full.
- **When memory is short, a cutter who sends a large batch before reading can lose every call.** On a
  nearly full server of 1 GB, seven cutters with small receive buffers each sent 56 MB of mixes and
  only then read. Three were reset after a minute, with no `bye`. With memory free, none was.

### What was tried, and held
- The real timeouts: a silent or idle connection got its `bye` at 10 minutes, and a resting call and
  a searching one were each accepted after 11. A line of 4 MB that took 200 seconds was answered.
- An accept that's followed at once by a half-close, a blank line or 300 KB of junk. Its reply arrived
  each time, and the search stopped when its connection closed.
- A `start` with a point, an exponent or `null`, `null` for other fields, and an escaped `op`.
- Sixteen of the mixes that take the most memory, on one connection, and servers of 64 MB to 1 GB.
  Memory stayed level over 6,000 connections, half of which left with a call open.
- Comb-shaped pieces, with up to 500 of them tied by one chain of seams. Replies took under a second.
- 1,600 calls searching on 100 connections. A newcomer was answered in 4 ms, and at a shutdown every
  cutter got a `bye`.
- Mixes built from a known layout, with many equal pieces, or behind a pinned piece as wide as the
  cloth, as far out as 2,000,000. All came within 5% of the known length in 8 seconds.
- 557 generated mixes, each run again with fewer turns, narrower cloth and, on plaid, a stripe. The
  stricter mix never saved over 8%.
- The limit of 256 offers: five mixes of 30 to 200 pieces sent at most 58 layouts in 20 seconds.
