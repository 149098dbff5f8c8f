# seamtune

Shortens the air moves between a welding program's seams, by reversing stretches of the tour. A
reversal also flips the welding direction of every seam in the stretch. The tool does this with a
straightforward list-based improver and with a fast flat-array one, and can time the two.

The result is a tour that no single reversal improves by more than the tolerance. A shorter one may
still exist.

## Running it
Build it with `stet build -o tmp/seamtune`.

A job has one `start X Y Z` line, and a `seam X1 Y1 Z1 X2 Y2 Z2` line for each seam, in any one
unit. `#` begins a comment. Seams are numbered from 1, in the order given.

    $ tmp/seamtune tune demo/bracket.job
    tour           air distance  moves
    as given           2246.459
    list improver       474.012      7
    flat improver       474.012      7

    The air distance is 78.9% shorter. Both improvers returned this tour.

    step  seam  direction  from       to
       1     5  flipped    100 50 80  100 50 0
       2     1  as given   100 50 0   100 350 0
       3     3  flipped    110 350 0  110 50 0
       4     2  as given   400 50 0   400 350 0
       5     4  flipped    410 350 0  410 50 0
       6     6  as given   410 50 0   410 50 80

`time` runs both improvers on more and more of a job's seams, and `sample` makes up a job.

    $ tmp/seamtune sample 1000 | tmp/seamtune time
    seams  moves  list ms  flat ms  flat against list
       16     38    0.021    0.014  1.59x faster
       32     90    0.092    0.031  3.22x faster
       64    244    0.620    0.105  5.64x faster
      128    520    2.885    0.255  11.24x faster
      256   1119   13.056    0.562  21.20x faster
      512   2643   75.384    2.113  34.16x faster
     1000   5589  236.612    4.618  56.21x faster

`tune` and `time` read a file or standard input, and take `--tolerance DISTANCE`, which is 0.000001
by default. `sample` takes `--seed`. The exit code is 1 for a mistake in the job, and 2 for a wrong
option or a file that can't be read.

Both improvers' times grow at least with the square of the seam count. For 10,000 seams, the list
improver takes about 50 seconds and the flat one half a second. `time` repeats each run at least
eight times, so it suits jobs of up to a few thousand seams.

## How the flat improver works
It keeps a rough copy of the tour in arrays of 32-bit floats (src/screen.stet). Vector code rules
out hopeless tries 32 at a time, and bounding boxes rule out whole blocks of them. Whatever is left
is measured exactly, in the list improver's order, so both take the same moves.

## What's proved
Here an air move's length is rounded to a billionth of a unit.
- A tour has every seam exactly once, in one direction.
- The list improver's reversal reverses the stretch, flips each seam in it, and changes no other.
- The list improver takes a move only if it shortens the whole air distance by more than the
  tolerance, and never returns a longer tour than it was given.
- It always stops, and then no reversal is left that would save more than the tolerance.
- A tour's total is the exact sum of its air moves.

## What's only tested, or checked at run time
- That the flat improver returns the list improver's tour. It's tested on generated jobs, with ties
  and with huge, tiny and lopsided cells, and `tune` and `time` compare the two on every job. That
  it stops is only tested, and that it keeps every seam is checked on every call.
- The formula for a distance, which end of a seam the torch enters by, and the order of tries are
  tested against a model.
- Reading a job, printing the report and the timing are only tested.
