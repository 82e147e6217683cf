# Notes

## Open questions
None.

## Rules that must always hold
1. Every piece that I asked for is in the layout exactly once, and nothing else is.
2. A left piece is cut as I drew it, and a right piece is its mirror image.
3. No two pieces overlap, and none hangs off the cloth or past the length that I'm told.
4. A piece is only turned in a way that I allowed.
5. The two marks of a seam land on the same point of the plaid, and each mark that I put on a stripe
   is on one that I listed for it. That goes for every layout, even the first, and for one that's
   accepted further along the roll.
6. A piece that I pinned never moves, even by a `start`.
7. Until I pin something, each layout is shorter than the last, and the one that I accept is the one
   that I get, moved as a whole by my `start`. No piece turns, or shifts against another.
8. If I'm told `shortest_possible`, no layout with my stripes and pins is shorter.
9. A mix or a pin that's well formed and within the limits is only refused if no layout keeps its
   stripes, seams and pins together, or if there's no room for another call.
10. No piece of an accepted layout lies before the `start` that I gave, or past the length that I'm
    told.
11. An accept with no `start`, or a `start` of 0, gets the layout just as it was sent.
12. I don't lose an open call by pausing in my reading. When I read again, I get whole lines, in
    order. Meanwhile the server's memory doesn't keep growing, and no other cutter waits for me.
13. I don't lose an open call by sending a stray line that's within the limit.
14. When only two pieces are free to move, I'm not left on a layout that's far longer than an easy
    one, whenever my pins arrive. Mixes such as two tapered panels, or two striped blocks and a pin,
    come within 5% of their shortest length in 10 seconds, unless my `patience` runs out first.

## Other rules
- The two pieces at a marked seam are turned the same way, or an uneven plaid would run opposite ways
  on each side of it. A cuff that's cut across the grain is drawn as it will lie, and then sewn to
  its sleeve. `shortest_possible` doesn't count layouts that would turn the two differently.
- A seam matches both along the roll and across it. For cloth that's only striped one way, give the
  other direction a repeat of 1.
- A turn in which a piece can't meet its stripes isn't used. If that leaves no layout, the refusal
  names the piece of a stripe that can't be kept along with those that are listed before it.
- Pins and the plaid's origin count from the roll's 0, and not from a `start`. So a call with a pin is
  refused any `start` but 0, and a `start` that would take a mark off its stripes is refused too.
- An origin has both an `x` and a `y`. One that's off the plaid's repeat is refused, even in a mix
  with no stripes.
- A `start` needn't be a whole number of repeats, so long as each mark lands on a stripe that's listed
  for it. If one wouldn't, the refusal names its piece and the next `start` that would do. The server
  never picks a `start` itself.
- A pin can't be taken out. Cancel the call and start again.
- Nothing is kept. Calls belong to their connection and end with it, so the cutter keeps the accepted
  layout.
- There's no quota, and an open call never times out. So on a private network, one address can hold
  every connection or all of the room for calls.
- A connection's calls search in rounds, at the pace of the slowest, and a request waits for the
  round. That's seconds with the very largest mixes. They also pause while a line is arriving. Other
  connections don't wait, so a large mix can have its own.
- A size with garments but no pieces is accepted, and adds nothing to the layout.
- A misspelled or unknown field is refused, so that a slip such as `piar` can't lose a piece.
- A line is blank if it has only white space, which includes a no-break space.
- Any mistake in a JSON object that has an `op` is refused, even one in `op` itself, and even with no
  open call.
- A size may have a count of 0, but a mix needs at least one piece. Such a size's marks aren't looked
  up, in its seams or its stripes, but its stripes' lists still have to be well formed.
- If one pin in a request is refused, they all are. Pinning a piece again at its pin does nothing.
- No layout from before a request is sent after that request's reply.
- A call's name is free again once it has been accepted or canceled.
- While a cutter isn't reading, their connection's searches and requests wait, once the network is
  full.
- A server that's short of memory refuses new calls, and goes on with the open ones. Calls get about
  half of its memory, and a new one needs 8 MB and 32 times the size of its line to be free.
- A shutdown ends open calls with a `bye`, and takes 4 seconds at most. A cutter who is too far behind
  in reading is reset without one, after half a second.
