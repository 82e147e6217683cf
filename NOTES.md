# Notes

## Open questions
SPEC.md is a brief, so these were decided here. The owner may want them otherwise.
- **May two pieces that meet at a marked seam be turned differently?** No. Their marks could share
  a point of the plaid, but an uneven plaid would then run opposite ways on each side of the seam.
  The cost is more than a little cloth. On plaid, a cuff that may only lie across the grain can't be
  sewn to a sleeve that lies along it, so that mix is refused. And `shortest_possible` doesn't count
  layouts that would turn the two differently.
- **Does a seam have to match in both directions?** Yes, along the roll and across it. For stripes,
  give the other direction a repeat of 1.
- **Can a pin be taken out?** No, since "pinned pieces never move". Cancel the call and start again.
- **Is anything kept?** No. Calls belong to their connection and end with it, so there are no
  accounts, and the cutter keeps the accepted layout.
- **May one cutter take the whole server?** Yes, on a private network. There's no quota, and an open
  call never times out, so one address can hold every connection or all of the room for calls.
- **May a connection's calls wait for each other?** Yes. They search in rounds, at the pace of the
  slowest, and a request waits for the round. That's seconds with the very largest mixes. They also
  pause while a line is arriving. Other connections don't wait, so a large mix can have its own.
- **Is a size with garments but no pieces a mistake?** No. It adds nothing to the layout.

## Rules that must always hold
1. Every piece that I asked for is in the layout exactly once, and nothing else is.
2. A left piece is cut as I drew it, and a right piece is its mirror image.
3. No two pieces overlap, and none hangs off the cloth or past the length that I'm told.
4. A piece is only turned in a way that I allowed.
5. The two marks of a seam land on the same point of the plaid.
6. A piece that I pinned never moves.
7. Until I pin something, each layout is shorter than the last, and the one that I accept is the one
   that I get.
8. If I'm told `shortest_possible`, no layout with my pins is shorter.
9. A mix or a pin that's well formed and within the limits is only refused if it has no layout, or
   if there's no room for another call.

## Other rules
- A misspelled or unknown field is refused, so that a slip such as `piar` can't lose a piece.
- A line that isn't a JSON object with an `op`, even a blank one, closes the connection. So does
  one that's over the limit. Any other mistake is refused, even in `op` itself.
- A size may have a count of 0, but a mix needs at least one piece.
- If one pin in a request is refused, they all are. Pinning a piece again at its pin does nothing.
- No layout from before a request is sent after that request's reply.
- A call's name is free again once it has been accepted or canceled.
- A connection with no open call is closed after 10 idle minutes. One with an open call never is.
- A cutter who stalls for a minute partway through a line, or in reading, is disconnected.
- A server that's short of memory refuses new calls, and goes on with the open ones. Calls get about
  half of its memory, and a new one needs 8 MB and 32 times the size of its line to be free.
- A shutdown ends open calls with a `bye`.
