# Reviews

## 2027-01-07, of f3c11fa
One bug was found, and it's about speed. No wrong tour or distance was seen, and no panic.

### Bug: a row of parallel ribs, some of them one-way, takes far too long
**Input.** 5,000 ribs, 300 long and 10 apart. From rib 1,670 on, each even one is one-way. That's
1,666 of them, or a third.

    awk 'BEGIN { print "start 0 0 0"; for (i = 1; i <= 5000; i++)
      print (i % 2 || i <= 1668 ? "seam" : "oneway"), 10*i, 0, 0, 10*i, 300, 0 }' > ribs.job
    tmp/main tune ribs.job

**The right answer** is the same report, in under ten seconds. The ticket for one-way seams
(TICKET.md at 29c3eb6) says "Rearranging 5,000 seams, a third of them one-way, should take `tune`
under ten seconds." README.md gives 0.15 seconds for such a job, and 3.4 for the slowest tried.

**What it did.** It took 21 seconds, for 3,329 moves, in a `stet build` on an idle machine with
AVX-512. With each even rib one-way from the start (drop `|| i <= 1668`), twice the seams take about
eight times as long, and it comes to minutes:

| seams  | moves | `tune` |
|-------:|------:|-------:|
|  1,250 | 1,247 |  0.6 s |
|  2,500 | 2,497 |  4.1 s |
|  5,000 | 4,997 |   29 s |
| 10,000 | 9,997 |  239 s |

A `sample` of 5,000 with each even seam one-way takes 0.3 seconds on the same machine. Ribs of rising
length can be slow too. On 5,000 of those, with a random third one-way, `tune` took 7.6 seconds and
`time` took four minutes. The flat improver was only 1.13 times as fast as the list one there.

### For the owner to decide
- **A one-way seam's two runs start and stop at the same points,** which is what the return pass is
  meant to avoid. `tune --return-pass demo/uphill.job` welds seams 5 and 6 from the same end twice.
  The help and README.md say so, but the report only shows `one way`. It's NOTES.md's open question.
- **A job that's cut short may be tuned without a warning,** since nothing marks a job's end. If
  `seam 3 0 0 4 0 12` loses its last digit and its line end, the seam is welded to `4 0 1`. Refusing
  a last line that has no line end would catch that, but would also refuse some hand-typed jobs.

### What was tried
- 4,014 generated jobs of up to 410 seams, against a separate model written for this review. Every
  distance, count of moves and step agreed, the return pass's too. They had ties, spot welds, one-way
  seams, coordinates from 1e-30 to a billion, tolerances from 0 to a billion, and mixed line ends.
- Odd text: a byte-order mark, comments that look like seams or aren't UTF-8, `nan`, `1,5`, `1e400`,
  an empty job, a job given twice, and a report piped back in.
- Wrong options, a folder, a link and a full disk. The exit codes were those in README.md.
- NOTES.md's job in which rounding decides a move. It does as described, and does no harm.
- Thirteen shapes of 5,000 seams, such as ribs, rings, spokes and uprights. Each was tried in order
  and shuffled, with none, a third and all of its seams one-way.

## 2027-01-07, of 9c289cb
A second review of the same code, which looked where the first didn't. Two bugs were found, and both
are about speed. No wrong tour or distance was seen, and no panic. The times are of a `stet build`
on an idle machine with AVX-512.

### Bug: diagonal seams across a corner take minutes, in a job that isn't rearranged
**Input.** 4,999 parallel seams that fill a corner, listed from the shortest. None is one-way, and
there's no option. So the job has only reversals, unlike that of the first review's bug.

    awk 'BEGIN { print "start 0 0 0"; for (i = 1; i <= 4999; i++)
      print "seam", 4*i, 0, 0, 0, 4*i, 0 }' > corner.job
    tmp/main tune corner.job

**The right answer** is a tuned tour within seconds. README.md gives 60 ms for 5,000 seams, and 2
seconds for its slowest job at this tolerance. With `--rearrange`, this job gets the same air
distance, 19996.000, in 0.2 seconds.

**What it did.** It took 65 seconds, where a `sample` of that size takes 0.06. Twice the seams take
about eight times as long. Some sizes are far quicker, so a fix should be tried on several: 3,000
seams take 1 second, and 5,000 take 7.5.

| seams  |     moves | `tune` |
|-------:|----------:|-------:|
|  1,250 |   136,039 |  0.9 s |
|  2,500 |   540,400 |  7.3 s |
|  4,999 | 2,152,021 |   65 s |
| 10,000 | 8,593,084 |  496 s |

### Bug: a grating or a back-step weld, a third of it one-way, takes up to 137 seconds
This misses the same target as the first review's ribs, on other shapes and by more. A fix for those
should be tried on these too.

**Input.** Each job has 5,000 seams, and the last 1,666 are one-way. The grating has 2,500 bars each
way. The back-step weld goes along a line in short seams, each of which is welded toward the start.

    awk 'BEGIN { print "start 0 0 0"; for (i = 0; i < 5000; i++) {
      word = i < 3334 ? "seam" : "oneway"; at = 10 * (i % 2500)
      if (i < 2500) print word, at, 0, 0, at, 25000, 0; else print word, 0, at, 0, 25000, at, 0
    } }' > grating.job
    awk 'BEGIN { print "start 0 0 0"; for (i = 0; i < 5000; i++)
      print (i < 3334 ? "seam" : "oneway"), 100*i + 100, 0, 0, 100*i, 0, 0 }' > backstep.job

**The right answer** is the same reports, each in under ten seconds, as the ticket for one-way seams
asks (TICKET.md at 29c3eb6).

**What it did.** `tune grating.job` took 137 seconds, for 7,652 moves. `tune backstep.job` took 29
seconds, for 1,665 moves, and 70 seconds with all of its seams one-way.

### For the owner to decide
- **`--rearrange` can give a longer tour than leaving it out,** and nothing says so. That follows the
  ticket's rules, but the help's "also try" reads as if it could only help. It happened in 307 of
  1,500 random jobs of up to 30 seams, by up to 38%. This job gets 1241.421 without the option, and
  1458.430 with it:

      start 0 0 0
      seam 700 100 0  0 800 0
      seam 900 100 0  500 500 0
      seam 800 500 0  500 900 0
      seam 600 500 0  900 400 0

### What was tried
- 311 timed runs on 25 shapes of 5,000 seams, such as stitch, skip and back-step welds, cladding,
  walls, a helix and grids of spots. They were in order, backwards and shuffled, with `--rearrange`,
  with `-t 0`, and with one, a third or all of the seams one-way.
- `time` on 0, 1, 2, 16, 17, 1,024 and 1,025 seams. On a job whose first one-way seam is its 33rd,
  each row's moves were those of `tune` on that row's seams, under four sets of options.
- 1,500 tuned tours, given back as jobs. Each had the same distance, and took no further move.
- One core, and a processor without AVX-512 (under valgrind). The reports were the same.
- 27 ways to write a number, UTF-16, NUL bytes, no-break spaces, doubled CRs, and 20,000 seams with
  only CRs or written 7 bytes at a time. Each was read correctly, or refused with its line's number.
- `-`, a pipe as the file, a closed input or output, the lowest and highest seeds, and 100,000 seams
  with `--return-pass`, which took 25 seconds.
