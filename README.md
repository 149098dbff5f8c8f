# seamtune

Shortens the air moves between a welding program's seams, by reversing stretches of the tour. A
reversal also flips the welding direction of every seam in the stretch. The tool does this with a
straightforward list-based improver and with a fast flat-array one, and can time the two.

The result is a tour that no single reversal improves by more than the tolerance. A shorter one may
still exist.

## Running it
Build it with `stet build -o tmp/seamtune`.

A job has one `start X Y Z` line, and a `seam X1 Y1 Z1 X2 Y2 Z2` line for each seam, in any one
unit. `#` begins a comment. Seams are numbered from 1, in the order given.

    $ tmp/seamtune tune demo/bracket.job
    tour           air distance  moves
    as given           2246.459
    list improver       474.012      7
    flat improver       474.012      7

    The air distance is 78.9% shorter. Both improvers returned this tour.

    step  seam  direction  from       to
       1     5  flipped    100 50 80  100 50 0
       2     1  as given   100 50 0   100 350 0
       3     3  flipped    110 350 0  110 50 0
       4     2  as given   400 50 0   400 350 0
       5     4  flipped    410 350 0  410 50 0
       6     6  as given   410 50 0   410 50 80

`time` runs both improvers on more and more of a job's seams, and `sample` makes up a job.

    $ tmp/seamtune sample 5000 | tmp/seamtune time
    seams  moves  list ms  flat ms  flat against list
       16     38    0.019    0.027  1.31x slower
       32     90    0.035    0.038  not clear (1.14x slower)
       64    244    0.126    0.101  not clear (1.13x faster)
      128    520    0.374    0.248  1.51x faster
      256   1119    0.859    0.543  1.57x faster
      512   2643    2.335    1.462  1.59x faster
     1024   5743    5.673    3.722  1.41x faster
     2048  12699   20.498   12.464  1.65x faster
     4096  28040   62.826   23.110  1.93x faster
     5000  34578   67.406   30.138  2.11x faster

`tune` and `time` read a file or standard input, and take `--tolerance DISTANCE`, which is 0.000001
by default. `sample` takes `--seed`. The exit code is 1 for a mistake in the job, and 2 for a wrong
option or a file that can't be read. It's 101 if the output can't be written.

`tune` runs the two improvers side by side. With AVX-512 it takes about 60 ms and 2.8 MB for 5,000
seams, and test/load.sh makes two such jobs. Both improvers' times grow at least with the square of
the seam count: for 50,000 seams, the list improver takes about 7 seconds and the flat one 1.5. A
job is slower if many of its air moves overlap. 5,000 seams take about 0.15 seconds in clusters that
are far apart, and 2 seconds if they share one point, or 5 if the tolerance is also 0.

## How the improvers work
A reversal exchanges two air moves, and can only pay if those are close together. So each air move
has a 4-byte cube around it (src/cube.stet), and a try is only measured if its two cubes touch.
- **The list improver** keeps a list of visits and a list of cubes. It goes through every try in
  turn, and makes each reversal at once.
- **The flat improver** keeps an array for each byte of a cube (src/flat_tour.stet), and makes all
  the reversals from one position in a single pass. Once good moves are scarce, it stops searching
  for them, and keeps a list of them up to date (src/endgame.stet).
- **The plain improver** measures every try. The tool never runs it, but the other two are proved
  and tested against it.

src/rules.stet states the rules that all three follow, in the terms of src/legs.stet. Neither is
compiled. The lemmas are in src/proofs.

## What's proved
This holds for every job and tolerance, however the floats round. An air move's length and the
tolerance are counted in whole billionths of a unit, and "shorter" is meant in those. NOTES.md has a
job where that differs from exact geometry.

Of the list, flat and plain improvers:
- All three return the same tour and the same count of moves, which are those that the rules give.
  So the two tours that `tune` compares never differ.
- That tour has every seam exactly once, in one direction.
- A reversal reverses its stretch, flips each seam in it, and changes no other. Where the flat
  improver makes several in one pass, the result is that of making them in turn.
- A move is only taken if it shortens the whole air distance by more than the tolerance, so the tour
  never gets longer.
- They always stop, and then no reversal is left that would save more than the tolerance.
- They don't panic, unless a job takes 2^63 moves or more. Running out of memory isn't covered.
- `time` runs the list and flat improvers at the same tolerance.

Of the shortcuts and the distances:
- Neither the cubes nor the first rough measure ever rules out a try that pays.
- An air move goes from where one seam is left to where the next is entered, and a flipped seam is
  entered at its second point.
- Its length is that of the straight line as floats give it, to within two billionths of a unit and
  one part in 10^14. A tour's total is the exact sum of those lengths.

## What's only tested
The proofs begin with a job that has been read, and end with the tours and their totals.
- Reading a job and the options, and passing them to the improvers. Generated jobs are read with
  any comments and line ends. Only the limit of 2^31 seams is proved.
- Printing the report. On generated jobs, and on 2,000 seams, both air distances are worked out
  again from the job and the printed steps.
- That each timed call gets its row's seams. The tests compare them at every call, with no clock.
- The rest of `time`, `sample`, and how fast anything is.
- That a length is rounded to the nearest billionth, and not just to a near one.
- That src/rules.stet says what the spec means. The list improver is also tested against a separate
  model, which measures and reverses tours in its own way.
- The vector code that the compiler makes. The scripts in test/ run it on large jobs, and `tune` and
  `time` still compare the two improvers on every job.
