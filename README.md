# seamtune

A welding robot visits many seams, and between them its torch travels through the air. seamtune
takes a start position and a list of seams, and finds an order and a direction for the seams that
shortens those air moves.

It works by reversing stretches of the tour, which also flips the welding direction of every seam in
the stretch. It stops when no single allowed move saves more than a set tolerance, so a shorter tour
may still exist. It does the job twice, with a straightforward list-based improver and with a fast
flat-array one, and it can time both against a naive one, called the plain improver.

## Tuning a job
A job has one `start X Y Z` line, and a `seam X1 Y1 Z1 X2 Y2 Z2` line for each seam. Any one unit
will do, and `#` begins a comment. To build the tool, run `stet build -o tmp/seamtune` in this
folder. Then give `tune` a job:

    $ cat demo/bracket.job
    # A base plate with two ribs, in millimeters. Each rib has a fillet on both sides and a short
    # upright seam. The seams are listed as they were drawn, all in the same direction.
    start 0 0 200

    seam 100 50 0   100 350 0
    seam 400 50 0   400 350 0
    seam 110 50 0   110 350 0
    seam 410 50 0   410 350 0
    seam 100 50 0   100 50 80
    seam 410 50 0   410 50 80

    $ tmp/seamtune tune demo/bracket.job
    tour           air distance  moves
    as given           2246.459
    list improver       474.012      7
    flat improver       474.012      7

    The air distance is 78.9% shorter. Both improvers returned this tour.

    step  seam  direction  from       to
       1     5  flipped    100 50 80  100 50 0
       2     1  as given   100 50 0   100 350 0
       3     3  flipped    110 350 0  110 50 0
       4     2  as given   400 50 0   400 350 0
       5     4  flipped    410 350 0  410 50 0
       6     6  as given   410 50 0   410 50 80

The first table gives the air distance before and after, and how many moves each improver took. The
tour as given takes the seams in the job's order, each from its first point to its second. A tour
ends at its last seam, and no way home is counted.

The second table lists the tuned tour's steps. Seams are numbered from 1, in the job's order, and a
`flipped` seam is welded from its second point to its first.

### Commands and options
`tune` and `time` read the job from a file, or from standard input if you name none or `-`. `sample`
prints a job of random seams.

| Option                       | Commands       | What it does                                     |
|------------------------------|----------------|--------------------------------------------------|
| `-t`, `--tolerance DISTANCE` | `tune`, `time` | Takes a move only if it saves more than this.    |
| `--rearrange`                | `tune`, `time` | Rearranges a job even if it has no one-way seam. |
| `--return-pass`              | `tune`         | Also prints a second run, back along the tour.   |
| `--seed N`                   | `sample`       | Chooses the job. One seed always gives the same. |

The tolerance is 0.000001 unless you give it, and may be from 0 to a billion.

### Exit codes
| Code | What it means                                                                |
|-----:|------------------------------------------------------------------------------|
|    0 | The command succeeded.                                                       |
|    1 | The job has a mistake.                                                       |
|    2 | An option is wrong, or the file can't be read.                               |
|  101 | The output couldn't be written.                                              |
|  141 | The output went to a pipe that was closed early, as it may be with `\| head`. |

### Limits
- **A job that's cut short may not be noticed.** The last line needs no line end, and nothing else
  marks a job's end. If `seam 3 0 0 4 0 12` loses its last digit, that seam is welded to `4 0 1`.
- **With `--rearrange`, the tour can be longer than without it,** though it's never longer than the
  one that you gave. The report doesn't say when, so try both. It was longer for 54 of 200 samples
  of 30 seams.
- **Some regular jobs are slow.** 5,000 scattered seams take well under a second, but the slowest
  known job of that size takes 18 seconds. [Speed](#speed) has the slowest jobs.

## One-way seams and rearranging
A line `oneway X1 Y1 Z1 X2 Y2 Z2` gives a seam that may only be welded from its first point to its
second. It's numbered among the other seams, and a stretch that holds it is never reversed. A job
that has one is always rearranged, and any other is with `--rearrange`:
- **The first tour** always goes on to the nearest end at which an unwelded seam may be entered. It
  replaces the given tour if it's shorter by more than the tolerance, and then has the row
  `nearest first`. That counts as no move.
- **A shift** takes out a stretch of one, two or three seams, and puts it back where that saves
  most, in the same order and directions. A sweep of shifts follows each sweep of reversals.

demo/uphill.job has the bracket's seams, with the last two given as `oneway`.

    $ tmp/seamtune tune demo/uphill.job
    tour           air distance  moves
    as given           2246.459
    nearest first       569.612
    list improver       564.150      1
    flat improver       564.150      1

    The air distance is 74.9% shorter. Both improvers returned this tour.

    step  seam  direction  from       to
       1     3  as given   110 50 0   110 350 0
       2     1  flipped    100 350 0  100 50 0
       3     5  one way    100 50 0   100 50 80
       4     2  as given   400 50 0   400 350 0
       5     4  flipped    410 350 0  410 50 0
       6     6  one way    410 50 0   410 50 80

## The return pass
For seams that take two runs, `tune --return-pass` prints the usual report and then a second tour.
It begins where the tuned tour ends, takes the seams in the opposite order, and welds each from its
other end. It isn't tuned, and no way home is counted. Directions are still told against the job's
own lines, so `as given` and `flipped` trade places.

    $ tmp/seamtune tune --return-pass demo/bracket.job | tail -n 9
    The return pass has an air distance of 310.000.

    step  seam  direction  from       to
       1     6  flipped    410 50 80  410 50 0
       2     4  as given   410 50 0   410 350 0
       3     2  flipped    400 350 0  400 50 0
       4     3  as given   110 50 0   110 350 0
       5     1  flipped    100 350 0  100 50 0
       6     5  as given   100 50 0   100 50 80

**A one-way seam isn't turned round.** It has its place in the opposite order, but is welded from
its first point again, so its two runs start and stop at the same points. The air distance includes
the move to that point, even for the pass's first step.

## Timing the improvers
`time` runs all three improvers on a job's first 16, 32, 64 seams and so on, and last on all of
them. Your times will differ from these.

    $ tmp/seamtune sample 5000 | tmp/seamtune time
    seams  moves  plain ms  list ms  flat ms  flat against plain  flat against list
       16     38     0.013    0.013    0.019  1.52x slower        1.52x slower
       32     90     0.066    0.029    0.033  1.95x faster        1.17x slower
       64    244     0.250    0.066    0.069  3.65x faster        not clear (1.03x slower)
      128    520     1.336    0.200    0.167  7.75x faster        1.21x faster
      256   1119     6.580    0.488    0.348  18.60x faster       1.40x faster
      512   2643    35.625    1.623    1.029  37.85x faster       1.58x faster
     1024   5743   139.752    3.341    2.449  53.06x faster       1.36x faster
     2048  12699         -   11.222    6.354  -                   1.76x faster
     4096  28040         -   35.855   17.224  -                   2.02x faster
     5000  34578         -   45.740   23.701  -                   1.96x faster

The plain improver is only run on rows of at most 1,024 seams, since more would take too long. A
larger row has a `-` in both of its columns. A row is rearranged if its own seams would be, and its
times then include making the first tour.

## What's proved
The proofs hold for every job and tolerance, however the floats round. An air move's length and the
tolerance are counted in whole billionths of a unit, and "shorter" is meant in those. NOTES.md has a
job where that differs from exact geometry. Reading the job and the options is only tested, and so
is turning the answers into text.

These things are proved of the list, flat and plain improvers:
- All three return the same tour and the same count of moves, which are those that src/rules.stet
  gives. So the two tours that `tune` compares never differ.
- That tour has every seam exactly once, in one direction, and no one-way seam backwards.
- A reversal reverses its stretch, flips each seam in it, and changes no other. Where the flat
  improver makes several in one pass, the result is that of making them in turn.
- A move is only taken if it shortens the whole air distance by more than the tolerance, so the tour
  never gets longer.
- They always stop, and then no allowed reversal is left that would save more than the tolerance.
  How soon they stop isn't proved.
- They don't panic, unless a job takes 2^63 moves or more. Running out of memory isn't covered.

All of that holds of a rearranged job too, and so does this:
- Each step of the nearest-first tour goes to the nearest end that may be entered. A tie goes to the
  lower seam number, and then to the direction as given.
- That tour is used if, and only if, it's shorter than the given one by more than the tolerance.
- A stretch that holds a one-way seam is never reversed.
- A shift keeps the order and directions of its stretch, and of the other seams. It goes to the
  place that saves most, and the earliest on a tie.
- When the improvers stop, no shift is left that would save more than the tolerance.
- A job is rearranged if it has a one-way seam, or with `--rearrange`. Any other gets no shift, and
  begins with the tour as given.

These are proved of the return pass, and the tour that it's made from. Only tests show that this is
the tuned tour.
- The pass has every seam exactly once, in the opposite order to that tour.
- It welds a one-way seam from its first point again, and all the rest from their other ends.
- Its air distance is the sum of its own air moves. The first of those begins where that tour ends.
- The steps that go to be printed are the ones whose air distance was worked out.

These are proved of the commands:
- No tour that goes to be printed has a one-way seam backwards.
- `time` gives all three improvers the same tolerance, and records each one's times under its own
  name.
- Each row of `time` is for the job's start and first seams, with `--rearrange` if that was given.
  Its `seams` column counts those seams. That the timed calls get them is only tested.
- The plain improver is run for each row of at most 1,024 seams, and never for a larger one, or by
  `tune`.
- A row is only made once its improvers' tours and counts of moves have been compared. That's
  checked on every run, though they can't differ.

These are proved of the shortcuts and the distances:
- Neither the cubes nor the rough measures ever rule out a reversal that pays, or the best place for
  a shift that does. Nor does skipping the tries whose air moves haven't changed.
- An air move goes from where one seam is left to where the next is entered, and a flipped seam is
  entered at its second point.
- Its length is that of the straight line as floats give it, to within two billionths of a unit and
  one part in 10^14. A tour's total is the exact sum of those lengths.

## What's only tested
The proofs begin with a job that has been read, and end with the tours and their totals.
- Tests check how a job and the options are read and passed to the improvers. That includes `oneway`
  lines and `--rearrange`, and generated jobs with any comments and line ends. Only the limit of
  2^31 seams is proved.
- Tests check the printed report. On generated jobs, and on 2,000 seams, they work out both air
  distances again from the job and the printed steps. The generated jobs also check that each
  one-way seam is printed as one, from its first point. The `nearest first` row is only tested on
  examples.
- Tests check that the return pass is printed just with `--return-pass`, and is made from the tour
  printed above it. On generated jobs, and on 5,000 seams, they work out its order, its directions
  and its air distance again from the job and the two tables. Its layout is tested on examples.
- The prover can't follow a row's seams through extra/timing, so the tests compare them at every
  timed call of each improver, whatever the times are.
- The rest of `time` is only tested, such as which rows there are and which column a time goes in.
  So are `sample` and the exit codes.
- Speed is only tested. test/load.sh gives five jobs of 5,000 seams ten seconds each, and three of
  them are rearranged. test/regular.sh does the same for the regular jobs in the table below, and
  for 38 drawn ones of those kinds.
- Tests check that a length is rounded to the nearest billionth, and not just to a near one.
- No proof can show that src/rules.stet says what the spec means. So the list improver is also
  tested against a separate model, which makes the first tour, and measures, reverses and shifts
  tours, in its own way.
- The vector code that the compiler makes isn't proved. The scripts in test/ run it on large jobs,
  and `tune` and `time` still compare the improvers that they run on every job.

## Speed
`tune` runs the list and flat improvers side by side. With AVX-512 it takes about 50 ms and 3.5 MB
for 5,000 seams, and test/load.sh makes two such jobs. Their times grow at least with the square of
the seam count, and 50,000 seams take about 5 seconds. A job is slower if many of its air moves
overlap. 5,000 seams take about 0.1 seconds in clusters that are far apart, and 0.4 if they share
one point, or 5 if the tolerance is also 0.

Rearranging 5,000 seams, a third of them one-way, takes about 0.2 seconds, and 50,000 take 30. Tall
uprights on a small plate take 0.6, since the air moves down from them all overlap.

Regular jobs are often slower, since the order of tries can take thousands of rounds over them:

| 5,000 seams                      | One-way        |     Moves | Seconds |
|----------------------------------|----------------|----------:|--------:|
| A back-step weld                 | the last third |     1,665 |       1 |
| The same                         | all            |     4,999 |     2.5 |
| A row of ribs                    | a third        |     3,329 |       1 |
| The same                         | every other    |     4,997 |     1.5 |
| A grating                        | the last third |     7,652 |     1.5 |
| 4,999 diagonals across a corner  | none           | 2,152,021 |       5 |

With `--rearrange`, the diagonals get the same air distance in 0.25 seconds. With `-t 0`, they take
6 seconds, and the others take up to 3.5.

**The slowest known job of 5,000 seams takes 18 seconds,** for 69,967 moves. Its seams are long and
nearly in line, from `-10k 300 0` to `25000-10k 0 0` for k = 0 to 4,999, and the last 1,666 are
one-way. With no one-way seam, the slowest takes 14. It's a back-step weld along a diagonal, whose
seams overlap by half. slow/slowest.sh makes both. Of 1,600 drawn jobs with one or two rows of
seams, five took over ten seconds, and there may well be slower ones.

## For programmers
A change has to pass `stet prove --thorough`, and then `stet test --thorough --scripts`. The scripts
need `--thorough`, since their time limits are meant for an optimized build. NOTES.md has the rules
that this page doesn't give.

A module's tests are beside it, and its lemmas are in src/proofs. src/commands tests the whole
command, with a file for each topic. src/rules.stet states the rules that all three improvers
follow, in the terms of src/legs.stet. Neither is compiled. They and the plain improver check the
other code, so don't merge them with it.

A reversal exchanges two air moves, and can only pay if those are close together. So each air move
has a 4-byte cube around it (src/cube.stet), and a try is only measured if its two cubes touch.
- **The list improver** keeps a list of visits and a list of cubes (src/list_tour.stet), and makes
  each reversal at once.
- **The flat improver** keeps an array for each byte of a cube (src/flat_tour.stet), and makes all
  the reversals from one position in a single pass. Once good moves are scarce, it stops searching
  for them, and keeps a list of them up to date (src/endgame.stet).
- **The plain improver** is the naive one, and measures every try. Only `time` runs it, and the
  other two are proved and tested against it.

All three make the first tour in the same way (src/first_tour.stet). For a shift, the plain improver
measures every place. The other two only look where a cube touches one around the stretch
(src/shift.stet). The flat improver keeps no list of good moves for a rearranged job.

The list and flat improvers share two more shortcuts. src/shortcuts.stet keeps the records for both,
tells an improver which tries are left, and follows the moves that it takes.
- They skip a try if none of its air moves has changed in this round or the last (src/changes.stet).
  A stretch that hasn't changed is only measured against the places that have
  (src/calm_shifts.stet).
- They measure 16 air moves roughly at a time (src/runs.stet). They do that for a shift, and for
  reversals whose cubes keep touching (src/ends.stet).
