# Notes

## Open questions
There are none.

## Rules that must always hold
1. Every seam is welded exactly once in a tour, in one direction, and the return pass is a tour too.
   A one-way seam is never welded backwards, in either.
2. Reversing a stretch reverses its order and flips every seam inside it, and touches no other seam.
   Shifting a stretch keeps its order and directions, and those of the other seams.
3. A move is taken only when it shortens the total air distance by more than the tolerance, so my
   tour never gets longer. The same goes for replacing my tour with the nearest-first one.
4. An improver always stops, and only when no allowed reversal is left that's worth taking. If the
   job is rearranged, no such shift is left either.
5. The improvers all give me the same tour and count of moves. `time` never prints a row for which
   those that it ran gave different ones.
6. The air distances that I'm told are those of the tour that I gave, the nearest-first tour if it's
   used, and the tour that I get. The return pass's is that of the steps printed for it.
7. Each time in a row of `time` is that of the improver that its column names, on that row's seams,
   with the options that I gave.
8. `tune` never runs the plain improver, so I don't wait for it.

## Other rules
- A line of a job ends at an LF, a CR LF or a CR, and so does a comment.
- The start line may come anywhere in a job.
- A job may have no seams, and two seams may be alike. More than 2^31 seams is a mistake in the job,
  or a wrong option of `sample`.
- A coordinate is within a billion of zero.
- A seam's ends may be one point (a spot weld), and it still has a direction. The return pass flips
  it, unless it's one-way. Then it stays `one way`, and a stretch that holds it is never reversed.
- The order of tries is fixed. A round is a sweep of reversals, and then a sweep of shifts if the
  job is rearranged. Rounds are repeated until one takes no move. A sweep takes a good move at once,
  counts it as one move, and goes on with the next try.
  - A sweep of reversals tries each first position in turn, and for each, every last position from
    there on. So a stretch may be one seam long, which only flips that seam.
  - A sweep of shifts tries each position in turn, and for each, the stretches of one, two and three
    seams that begin there at that try.
- There's no margin on top of the tolerance. So rounding may decide a move whose true saving is
  within two billionths of the tolerance (three for a shift), or about a millionth where air moves
  are a billion units long. With `-t 0`, `start 2 2 2` and `seam 1 1 1 0 0 0` twice, a move is taken
  that saves exactly nothing.
- Air distances are printed to three decimal places, with a half rounded up, and coordinates with
  all their digits.
- If the improvers ever disagreed, the tool would panic and print no tour or table.
