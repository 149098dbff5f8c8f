# seamtune

Shortens the air moves between a welding program's seams, by reversing stretches of the tour. A
reversal also flips the welding direction of every seam in the stretch. The tool does this with a
straightforward list-based improver and with a fast flat-array one, and can time the two.

The result is a tour that no single reversal improves by more than the tolerance. A shorter one may
still exist.

## Running it
Build it with `stet build -o tmp/seamtune`.

A job has one `start X Y Z` line, and a `seam X1 Y1 Z1 X2 Y2 Z2` line for each seam, in any one
unit. `#` begins a comment. Seams are numbered from 1, in the order given.

    $ tmp/seamtune tune demo/bracket.job
    tour           air distance  moves
    as given           2246.459
    list improver       474.012      7
    flat improver       474.012      7

    The air distance is 78.9% shorter. Both improvers returned this tour.

    step  seam  direction  from       to
       1     5  flipped    100 50 80  100 50 0
       2     1  as given   100 50 0   100 350 0
       3     3  flipped    110 350 0  110 50 0
       4     2  as given   400 50 0   400 350 0
       5     4  flipped    410 350 0  410 50 0
       6     6  as given   410 50 0   410 50 80

`time` runs both improvers on more and more of a job's seams, and `sample` makes up a job.

    $ tmp/seamtune sample 5000 | tmp/seamtune time
    seams  moves  list ms  flat ms  flat against list
       16     38    0.019    0.027  1.31x slower
       32     90    0.035    0.038  not clear (1.14x slower)
       64    244    0.126    0.101  not clear (1.13x faster)
      128    520    0.374    0.248  1.51x faster
      256   1119    0.859    0.543  1.57x faster
      512   2643    2.335    1.462  1.59x faster
     1024   5743    5.673    3.722  1.41x faster
     2048  12699   20.498   12.464  1.65x faster
     4096  28040   62.826   23.110  1.93x faster
     5000  34578   67.406   30.138  2.11x faster

`tune` and `time` read a file or standard input, and take `--tolerance DISTANCE`, which is 0.000001
by default. `sample` takes `--seed`. The exit code is 1 for a mistake in the job, and 2 for a wrong
option or a file that can't be read.

`tune` runs the two improvers side by side. With AVX-512 it takes about 60 ms and 2.8 MB for 5,000
seams, and test/load.sh makes two such jobs. Both improvers' times grow at least with the square of
the seam count: for 50,000 seams, the list improver takes about 7 seconds and the flat one 1.5. A
job is several times slower if many of its air moves overlap, as when its seams share one point or
lie in clusters that are far apart.

## How the improvers work
A reversal exchanges two air moves, and can only pay if those are close together. So each air move
has a 4-byte cube around it (src/cube.stet), and a try is only measured if its two cubes touch.
- **The list improver** keeps a list of visits and a list of cubes. It goes through every try in
  turn, and makes each reversal at once.
- **The flat improver** keeps an array for each byte of a cube (src/flat_tour.stet), and makes all
  the reversals from one position in a single pass. Once good moves are scarce, it stops searching
  for them, and keeps a list of them up to date (src/endgame.stet).
- **The plain improver** measures every try. The tool never runs it, but it defines the answer, and
  the other two are tested against it.

## What's proved
Here an air move's length is rounded to a billionth of a unit.
- A tour has every seam exactly once, in one direction.
- The list improver's reversal reverses the stretch, flips each seam in it, and changes no other.
- The list improver takes a move only if it shortens the whole air distance by more than the
  tolerance. It always stops, and never returns a longer tour than it was given.
- The same holds for the plain improver, and when that one stops, no reversal is left that would
  save more than the tolerance.
- A tour's total is the exact sum of its air moves.

## What's only tested, or checked at run time
- That the list and flat improvers return the plain improver's tour, and so that they leave no good
  move. It's tested on generated jobs, with ties and with huge, tiny and lopsided cells. The margins
  that the cubes and a first rough measure leave for rounding were worked out by hand.
- `tune` and `time` compare the list and flat improvers on every job. Both use the same cubes and the
  same rough measure, so that can't show a mistake in those.
- That the flat improver stops is only tested, and that it keeps every seam is checked on every call.
- The formula for a distance, which end of a seam the torch enters by, and the order of tries are
  tested against a model.
- Reading a job, printing the report and the timing are only tested.
