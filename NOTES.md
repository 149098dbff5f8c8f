# Notes

## Open questions
- **Does the torch go home after the last seam?** The spec only names a start position, so the tour
  ends at the last seam, and no way back is counted.
- **Which seams are timed "as the number of seams grows"?** The engineer's own: the first part of
  the job, doubling in size up to all of it.
- **What are the units, and how large can a cell be?** The spec gives neither. Any one unit will do.
  Each air move is rounded to a billionth of it, so that totals are exact and rounding can't keep an
  improver going. To fit that, a coordinate has to be within a billion units of zero.
- **May rounding decide whether a move is taken?** Today it does, when the true saving is within two
  billionths of the tolerance, or about a millionth where air moves are a billion units long. With
  `-t 0`, `start 2 2 2` and `seam 1 1 1 0 0 0` twice, a move is taken that saves exactly nothing.
  The alternative is a margin on top of the tolerance, which would pass over some moves that do pay.
- **How fast may the "straightforward" list improver be made?** It still works on lists, on one
  thread, goes through every try in turn and makes each reversal at once. But it skips measuring a
  try whose two air moves are too far apart, as the flat one does. So `time` shows a gap of about
  two to one, and not the 200 or so that the flat improver gains over measuring everything on 5,000
  seams. The alternative is to time the plain improver as the spec's "naive" one.

## Rules that must always hold
1. Every seam is welded exactly once, in one direction.
2. Reversing a stretch reverses its order and flips every seam inside it, and touches no other seam.
3. A move is taken only when it shortens the total air distance by more than the tolerance, so my
   tour never gets longer.
4. An improver always stops, and only when no reversal is left that's worth taking.
5. Both improvers give me the same tour.
6. The air distances that I'm told are those of the tour that I gave and the tour that I get.

## Other rules
- The first tour is the seams in the order given, each welded from its first point to its second.
- The order of tries is fixed. A sweep tries each first position in turn, and for each, every last
  position from there on. It takes a good move at once, and goes on with the next try. Sweeps are
  repeated until one takes no move.
- A stretch may be one seam long, which only flips that seam.
- A job may have no seams. A seam's ends may be one point (a spot weld), and two seams may be alike.
- A line of a job ends at an LF, a CR LF or a CR, and so does a comment.
- The start line may come anywhere in a job, but only once.
- The tolerance is from 0 to a billion, and is rounded to a billionth as air moves are. A move that
  saves exactly the tolerance isn't taken.
- A job may have up to 2^31 seams. More is a mistake in the job, or a wrong option of `sample`.
- Air distances are printed to three decimal places, with a half rounded up, and coordinates with
  all their digits.
- If the improvers ever disagreed, the tool would panic and print no tour.
