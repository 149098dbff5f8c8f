# Notes

## Open questions
None.

## Rules that must always hold
1. Every seam is welded exactly once, in one direction.
2. Reversing a stretch reverses its order and flips every seam inside it, and touches no other seam.
3. A move is taken only when it shortens the total air distance by more than the tolerance, so my
   tour never gets longer.
4. An improver always stops, and only when no reversal is left that's worth taking.
5. The improvers all give me the same tour and count of moves. `time` never prints a row for which
   those that it ran gave different ones.
6. The air distances that I'm told are those of the tour that I gave and the tour that I get.
7. Each time in a row of `time` is that of the improver that its column names, on that row's seams,
   at the tolerance that I gave.
8. `tune` never runs the plain improver, so I don't wait for it.

## Other rules
- The first tour is the seams in the order given, each welded from its first point to its second.
- The tour ends at the last seam, and no way home is counted.
- Any one unit will do, and a coordinate is within a billion of zero.
- "Shorter" is meant in air moves rounded to a billionth, and there's no margin on top of the
  tolerance. So rounding may decide a move whose true saving is within two billionths of the
  tolerance, or about a millionth where air moves are a billion units long. With `-t 0`,
  `start 2 2 2` and `seam 1 1 1 0 0 0` twice, a move is taken that saves exactly nothing.
- The order of tries is fixed. A sweep tries each first position in turn, and for each, every last
  position from there on. It takes a good move at once, and goes on with the next try. Sweeps are
  repeated until one takes no move.
- A stretch may be one seam long, which only flips that seam.
- A job may have no seams. A seam's ends may be one point (a spot weld), and two seams may be alike.
- A line of a job ends at an LF, a CR LF or a CR, and so does a comment.
- The start line may come anywhere in a job, but only once.
- The tolerance is from 0 to a billion, and is rounded to a billionth as air moves are. A move that
  saves exactly the tolerance isn't taken.
- A job may have up to 2^31 seams. More is a mistake in the job, or a wrong option of `sample`.
- Air distances are printed to three decimal places, with a half rounded up, and coordinates with
  all their digits.
- The seams timed are the job's own. The rows are for its first 16, 32, 64 and so on, and the last
  is for all of them.
- The plain improver is the spec's "naive" one. `time` runs it on each row of at most 1,024 seams.
  On a larger row it isn't run at all, and both of its columns show `-`.
- The list improver stays as fast as it is, and so skips tries as the flat one does.
- If the improvers ever disagreed, the tool would panic and print no tour or table.
