# Notes

## Open questions
- **Does every job of 5,000 seams, a third of them one-way, have to take under ten seconds?** The
  shapes that the tickets name do. A few others take up to about 20, since the order of tries gives
  them tens of thousands of shifts, or turns most of the tour round in every round. README.md has
  the slowest. Their reports are kept, and a limit for every job would probably mean changing those.

## Rules that must always hold
1. Every seam is welded exactly once in a tour, in one direction, and the return pass is a tour too.
   A one-way seam is never welded backwards, in either.
2. Reversing a stretch reverses its order and flips every seam inside it, and touches no other seam.
   Shifting a stretch keeps its order and directions, and those of the other seams.
3. A move is taken only when it shortens the total air distance by more than the tolerance, so my
   tour never gets longer. The same goes for replacing my tour with the nearest-first one.
4. An improver always stops, and only when no allowed reversal is left that's worth taking. If the
   job is rearranged, no such shift is left either.
5. The improvers all give me the same tour and count of moves. `time` never prints a row for which
   those that it ran gave different ones.
6. The air distances that I'm told are those of the tour that I gave, the nearest-first tour if it's
   used, and the tour that I get. The return pass's is that of the steps printed for it.
7. Each time in a row of `time` is that of the improver that its column names, on that row's seams,
   with the options that I gave.
8. `tune` never runs the plain improver, so I don't wait for it.

## Other rules
- The tour as given is the seams in the order given, each welded from its first point to its second.
- A stretch that holds a one-way seam is never reversed, even if that seam's ends are one point.
- A job is rearranged if it has a one-way seam, or with `--rearrange`. Any other job begins with the
  tour as given, and only has reversals.
- A rearranged job begins with the nearest-first tour, if that's shorter by more than the tolerance.
  That counts as no move. Of two ends that are as near, it goes to that of the lower seam number,
  and then to the seam's first point.
- `--rearrange` may give a longer tour than leaving it out, and the report doesn't say so.
- The tour ends at the last seam, and no way home is counted.
- The return pass begins where the tuned tour ends, and takes its seams in the opposite order. It
  isn't tuned, and no way home is counted for it either.
- It welds each seam from the end at which the tuned tour left it, so `as given` and `flipped` trade
  places, even for a spot weld. A one-way seam stays `one way`, even if its ends are one point,
  and a job that has one isn't refused.
- If the tuned tour ends with a one-way seam, the air move back to that seam's first point counts in
  the return pass's distance.
- Any one unit will do, and a coordinate is within a billion of zero.
- "Shorter" is meant in air moves rounded to a billionth, and there's no margin on top of the
  tolerance. So rounding may decide a move whose true saving is within two billionths of the
  tolerance (three for a shift), or about a millionth where air moves are a billion units long. With
  `-t 0`, `start 2 2 2` and `seam 1 1 1 0 0 0` twice, a move is taken that saves exactly nothing.
- The order of tries is fixed. A round is a sweep of reversals, and then a sweep of shifts if the
  job is rearranged. Rounds are repeated until one takes no move.
- A sweep of reversals tries each first position in turn, and for each, every last position from
  there on. It takes a good move at once, and goes on with the next try.
- A sweep of shifts tries each position in turn, and for each, the stretches of one, two and three
  seams that begin there at that try. It finds the place that saves most, the earliest on a tie, and
  takes a good move at once. A shift counts as one move.
- A stretch may be one seam long, which only flips that seam.
- A job may have no seams. A seam's ends may be one point (a spot weld), and two seams may be alike.
- A line of a job ends at an LF, a CR LF or a CR, and so does a comment. The last needs no line end.
- The start line may come anywhere in a job, but only once.
- The tolerance is from 0 to a billion, and is rounded to a billionth as air moves are. A move that
  saves exactly the tolerance isn't taken.
- A job may have up to 2^31 seams. More is a mistake in the job, or a wrong option of `sample`.
- Air distances are printed to three decimal places, with a half rounded up, and coordinates with
  all their digits.
- The seams timed are the job's own. The rows are for its first 16, 32, 64 and so on, and the last
  is for all of them.
- `time` treats a row as `tune` would treat its seams alone. So without `--rearrange`, the rows
  before the job's first one-way seam aren't rearranged. A time includes making the first tour.
- The plain improver is the spec's "naive" one. `time` runs it on each row of at most 1,024 seams.
  On a larger row it isn't run at all, and both of its columns show `-`.
- The list improver stays as fast as it is, and so skips tries as the flat one does.
- If the improvers ever disagreed, the tool would panic and print no tour or table.
