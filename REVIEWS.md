# Reviews

## 2027-01-09, of 7f2b87a
One bug was found, and it wastes cloth. No layout broke a rule, and nothing panicked.

### Bug: a mix of two pieces can stay on its first layout, when a far shorter one is easy
**Input.** Two tapered panels on plain cloth 75 wide, as in recutting two flawed pieces. There's one
size `S` with a `count` of 1, no `patience`, and the default `turns`. For each row y, from 0:
- `a` has 37 rows of 30 cells, of which the first min(30, ceil(30 × (37 − y) / 24)) are `#`.
- `b` has 50 rows of 25 cells, of which the last min(25, ceil(25 × (50 − y) / 26)) are `#`.

**The right answer** is a shorter layout within seconds. SPEC.md says that the server slides pieces
together and streams shorter layouts. `a` at (0, 0) and `b` at (15, 25) take 40 cells, and if `a` is
pinned at (0, 0), the server sends just that in about 10 ms. Nothing promises the very shortest
layout, but this is minutes of work where milliseconds would do.

**What it did.** It sent layout 1, of length 55, with the pieces end to end. It then searched for 3
minutes, on a whole core, and sent nothing more.

This line does the same. It stays at 6 for 3 minutes, though the left at (1, 0) and the right at
(0, 0) take 4. Pinning the right there gets 4 and `shortest_possible` in 5 ms.

    {"op":"nest","call":"c","cloth":{"width":3},"sizes":[{"name":"S","count":1,"pieces":[{"name":"p","pair":true,"turns":[270],"rows":["..#","##.","###"]}]}]}

With a `patience` of 20,000, one pin saved over 5% of the cloth in 45 of 841 generated mixes of two
panels, in 5 of 656 of four, and in none of 116 of eight. Two of those with four were run again
without `patience`, and both caught up within a second.

### For the owner to decide
Each of these is as README.md or NOTES.md says. Each was tried, and could hurt a cutter.
- **A pinned mix can't be laid after another.** Any `start` but 0 is refused, so the cutter gives up
  the pins or goes back to adding to each `x` by hand. This is the first open question in NOTES.md.
- **One mix's `length` may not do as a striped mix's `start`.** examples/stripes.jsonl refuses 29 and
  suggests 32. This is the second open question.
- **A cutter who doesn't read while they think can lose every call.** With 16 calls of 496 pieces
  left unread for 100 seconds, the connection was reset, with no `bye`. README.md's shell example
  stops reading like this, and only NOTES.md gives the rule.
- **One stray line ends all of a connection's calls.** A blank line does, and so does a `start` of
  `007`, or a size named "Größe" in Latin-1, since they aren't JSON. The `bye` doesn't say what's wrong.
- **Without `patience`, a call can keep a core busy for as long as it's open.** Two 3 by 3 squares
  on cloth 4 wide get their shortest length, 6, at once, but the search goes on. There's no quota.
- **Pieces at a seam have to share a turn.** On plaid, a sleeve with `turns` [0] that's sewn to a cuff
  with [90] is refused. The cuff has to be drawn as it will lie.

### What was tried, and held
- About 100,000 generated mixes, with pairs, holes, seams, stripes, origins, pins and starts. A checker
  that was written apart from the program judged every layout, accept and suggested `start`.
- About 3,700 mixes of one or two pieces, against a search of every spot. No refusal and no
  `shortest_possible` was false.
- Odd requests: numbers at and past each end of 64 bits, repeated and reordered fields, deep nesting,
  half a surrogate pair, a byte-order mark, CRLF, and quotes, newlines and emoji in names.
- 500 pieces of up to 1,024 by 1,024, with up to 16 such calls on a connection. Another cutter's
  replies took about 10 ms at most. 15 of the calls that take the most memory lost none.
- Shirts of 48 to 496 pieces, on plain cloth, plaid and stripes, before and after a piece was moved
  and pinned.
- A stranger's accept, a repeated accept, two cutters with one call name, a stall partway through a
  line, 100 quiet seconds with a call open, and a shutdown.
