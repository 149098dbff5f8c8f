# Reviews

## 2027-01-07, of f3c11fa
One bug was found, and it's about speed. No wrong tour or distance was seen, and no panic.

### Bug: a row of parallel ribs, some of them one-way, takes far too long
**Input.** 5,000 ribs, 300 long and 10 apart. From rib 1,670 on, each even one is one-way. That's
1,666 of them, or a third.

    awk 'BEGIN { print "start 0 0 0"; for (i = 1; i <= 5000; i++)
      print (i % 2 || i <= 1668 ? "seam" : "oneway"), 10*i, 0, 0, 10*i, 300, 0 }' > ribs.job
    tmp/main tune ribs.job

**The right answer** is the same report, in under ten seconds. The ticket for one-way seams
(TICKET.md at 29c3eb6) says "Rearranging 5,000 seams, a third of them one-way, should take `tune`
under ten seconds." README.md gives 0.15 seconds for such a job, and 3.4 for the slowest tried.

**What it did.** It took 21 seconds, for 3,329 moves, in a `stet build` on an idle machine with
AVX-512. With each even rib one-way from the start (drop `|| i <= 1668`), twice the seams take about
eight times as long, and it comes to minutes:

| seams  | moves | `tune` |
|-------:|------:|-------:|
|  1,250 | 1,247 |  0.6 s |
|  2,500 | 2,497 |  4.1 s |
|  5,000 | 4,997 |   29 s |
| 10,000 | 9,997 |  239 s |

A `sample` of 5,000 with each even seam one-way takes 0.3 seconds on the same machine. Ribs of rising
length can be slow too. On 5,000 of those, with a random third one-way, `tune` took 7.6 seconds and
`time` took four minutes. The flat improver was only 1.13 times as fast as the list one there.

### For the owner to decide
- **A one-way seam's two runs start and stop at the same points,** which is what the return pass is
  meant to avoid. `tune --return-pass demo/uphill.job` welds seams 5 and 6 from the same end twice.
  The help and README.md say so, but the report only shows `one way`. It's NOTES.md's open question.
- **A job that's cut short may be tuned without a warning,** since nothing marks a job's end. If
  `seam 3 0 0 4 0 12` loses its last digit and its line end, the seam is welded to `4 0 1`. Refusing
  a last line that has no line end would catch that, but would also refuse some hand-typed jobs.

### What was tried
- 4,014 generated jobs of up to 410 seams, against a separate model written for this review. Every
  distance, count of moves and step agreed, the return pass's too. They had ties, spot welds, one-way
  seams, coordinates from 1e-30 to a billion, tolerances from 0 to a billion, and mixed line ends.
- Odd text: a byte-order mark, comments that look like seams or aren't UTF-8, `nan`, `1,5`, `1e400`,
  an empty job, a job given twice, and a report piped back in.
- Wrong options, a folder, a link and a full disk. The exit codes were those in README.md.
- NOTES.md's job in which rounding decides a move. It does as described, and does no harm.
- Thirteen shapes of 5,000 seams, such as ribs, rings, spokes and uprights. Each was tried in order
  and shuffled, with none, a third and all of its seams one-way.
