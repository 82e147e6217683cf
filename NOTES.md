# Notes

## Open questions
None.

## Rules that must always hold
1. Every piece that I asked for is in the layout exactly once, and nothing else is.
2. A left piece is cut as I drew it, and a right piece is its mirror image. A piece is only turned in
   a way that I allowed.
3. No two pieces overlap, and none hangs off the cloth or past the length that I'm told.
4. The two marks of a seam land on the same point of the plaid, and each mark that I put on a stripe
   is on one that I listed for it. That goes for every layout, even the first, and for one that's
   accepted further along the roll.
5. A piece that I pinned never moves, even by a `start`.
6. Until I pin something, each layout is shorter than the last. The one that I accept is the one that
   I get, just as it was sent, but moved as a whole by my `start` if I gave one. So no piece turns,
   shifts against another or lies before that `start`.
7. If I'm told `shortest_possible`, no layout with my stripes and pins is shorter.
8. A mix or a pin that's well formed and within the limits is only refused if no layout keeps its
   stripes, seams and pins together, or if there's no room for another call.
9. I don't lose an open call by sending a stray line that's within the limit, or by pausing in my
   reading. When I read again, I get whole lines, in order. Meanwhile the server's memory doesn't keep
   growing, and no other cutter waits for me.
10. When only two pieces are free to move, I'm not left on a layout that's far longer than an easy
    one, whenever my pins arrive. Mixes such as two tapered panels, or two striped blocks and a pin,
    come within 5% of their shortest length in 10 seconds, unless my `patience` runs out first.

## Other rules
- A misspelled or unknown field is refused, so that a slip such as `piar` can't lose a piece. So is
  any other mistake in a JSON object that has an `op`, even in `op` itself, and even with no open call.
- A line is blank if it has only white space, which includes a no-break space.
- A size may have no pieces, or a count of 0, and then adds nothing to the layout. With a count of 0,
  its marks aren't looked up, but its stripes' lists still have to be well formed.
- An origin has both an `x` and a `y`. One that's off the plaid's repeat is refused, even in a mix
  with no stripes.
- A turn in which a piece can't meet its stripes isn't used. If that leaves no layout, the refusal
  names the piece of a stripe that can't be kept along with those that are listed before it.
- If one pin in a request is refused, they all are. Pinning a piece again at its pin does nothing.
- A call's name is free again once it has been accepted or canceled.
- No layout from before a request is sent after that request's reply.
- A connection's calls search in rounds, at the pace of the slowest, and a request waits for the
  round. That's seconds with the very largest mixes. They also pause while a line is arriving. Other
  connections don't wait, so a large mix can have its own.
- Once a cutter's unread replies have filled the network, their requests wait along with their
  searches.
- There's no quota, so on a private network, one address can hold every connection or all of the room
  for calls.
- A server that's short of memory refuses new calls, and goes on with the open ones. Calls get about
  half of its memory, and a new one needs 8 MB and 32 times the size of its line to be free.
- A shutdown takes 4 seconds at most. A cutter who is too far behind in reading is reset after half a
  second.
