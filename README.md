# fewwaits

Simulating a building through an earthquake means solving the same sparse triangular equations
thousands of times, with new loads at each time step. fewwaits divides the rows among threads that
signal each other directly, and removes every wait that the other waits imply. It prints the
displacements, and compares its waits and time with those of a barrier after each *level*, which is
a set of rows that can be computed at once.

## Try it

Build it with `stet build -o tmp/fewwaits`, and then `cd tmp`. The file examples/small.mtx holds
the left sides of these four equations, and each line of examples/small.txt holds four loads. The
first line is `2 1 3 0`, and the second is `4 1 4 2`.

    row 1:   2 a                     = 2
    row 2:         0.5 b             = 1
    row 3:    -a +     b + 4 c       = 3
    row 4:          -2 b + 2 c + d   = 0

This solves them on two threads. `--grain 1` makes it divide even so small a job.

    $ ./fewwaits --threads 2 --grain 1 ../examples/small.mtx ../examples/small.txt
    1 2 0.5 3
    2 2 1 4
    4 rows, 3 levels, 2 steps, 2 threads; planned in 0.1 ms
                       waits/step  us/step  total ms
    single thread               0      0.5       0.0
    barrier per level           6      4.0       0.0
    all signals                 4      6.0       0.0
    reduced signals             2      7.5       0.0
    All results match bit for bit.

The first two lines are the displacements a, b, c and d at each step. The rest is the report, which
goes to standard error. Your times will differ, and they leave out reading, checking and printing.

A wait is one thread waiting for one other, so three barriers between two threads make six. Here
the second thread has only row 2. With all signals, rows 3 and 4 each wait for row 2, and each
thread waits for the other to end the step, which makes four. But once row 3 has waited for row 2,
its thread needn't wait for it again, either at row 4 or at the end. That leaves two.

For a larger job, `python3 ../examples/frame.py 12 12 40 2000` writes frame.mtx and 230 MB of loads
in sway.txt. On 4 cores, a step of that takes about 290 us with barriers, 240 on a single thread and
70 with signals. Removing waits saves little more time on so few cores.

**If you have many records to run side by side, pass `--threads 1` to each run.** Threads that share
their cores keep waiting for each other, and the report's times then mean little. On 4 cores, two of
those frames at once took 11 to 13 seconds, and 2 seconds with that option.

## Shake a building

Still in tmp, this writes a tower of 12 by 12 joints and 20 floors, with its masses and 20 seconds
of an earthquake, and then finds its roof's peak sway:

    $ python3 ../examples/tower.py 12 12 20 2000 0.01
    A corner of the roof is row 2526.
    $ ./fewwaits --shake masses.txt --dt 0.01 --watch 2526 --peaks tower.mtx ground.txt
    2526 -0.3577784578730552 518

So the roof sways furthest at step 518, after 5.18 seconds, by 36 cm. If the building next door is
25 cm away, this finds when the roof first strikes it:

    $ ./fewwaits --shake masses.txt --dt 0.01 --watch 2526 --peaks --until 0.25 tower.mtx ground.txt
    2526 0.2509312257702303 387
    Stopped at step 387: row 2526 passed the limit.

**MATRIX must factor the stiffness with `r*c + r*r*m` added to its diagonal,** where r is
2 / SECONDS. Any other factor gives wrong answers, and its entries can't show that. So state the
step in MATRIX, by a comment such as `% dt 0.01`, and `--shake` refuses any other `--dt`.
**Without that comment nothing is checked, and the masses never are.** A factor that was made for
other masses gives wrong answers and no warning. The tower states its step:

    $ ./fewwaits --shake masses.txt --dt 0.0101 --watch 2526 --peaks tower.mtx ground.txt
    fewwaits: --dt is 0.0101, but line 2 of the matrix says that its step is 0.01

## Usage

    fewwaits [--threads N] [--grain N] [--both] [--shake MASSES --dt SECONDS]
             [--watch ROWS] [--peaks] [--until LIMIT] MATRIX LOADS

- `MATRIX` is a Matrix Market file that's `coordinate`, `real` or `integer`, and `general`. It has
  to be lower triangular, with no zero on its diagonal.
- `LOADS` has a line for each time step, with a number for each row. Pass `-` for standard input.
- `--threads`, or `-t`, is the most threads to use, up to 256. The default is one for each core.
- `--grain` allows one thread for every N entries of the widest level, and the larger it is, the
  more a thread does between signals. The default is 256.
- `--both` takes MATRIX as a Cholesky factor L. Each step solves L y = load and then Lᵀ u = y, and
  prints u.
- `--shake` and `--dt` need each other, and imply `--both`. `SECONDS` is the length of a step.
  `MASSES` has a line for each row, with its mass m, its damping c and its share s of the ground's
  motion. Neither m nor c may be negative. Each line of `LOADS` is then the ground's acceleration g.
- `--watch`, such as `3,1,40`, prints only those rows, in that order. Rows and steps count from 1.
- `--peaks` prints a line for each watched row, or for every row, in place of the steps. It has the
  row, its displacement of greatest magnitude, and the earliest step with that magnitude.
- `--until` ends the run after the first step in which a watched row, or any row without `--watch`,
  has a magnitude greater than `LIMIT`. The rest of `LOADS` is only read, to look for a bad line.

The command exits with 0 if it solves or stops, and with 2 for a bad option or input, such as an
option that's given a value twice. It exits with 1 if it can't solve, as when any displacement
overflows, and with 3 if the displacements or the report couldn't be written.

`--shake` steps through time by Newmark's average acceleration. Every row's u, v and a start at 0,
and each step does this for every row, in 64-bit floats with no fused multiply-add:

    p = r*u + v
    q = r*(p + v) + a
    load = m*(q - s*g) + c*p
    u = its result from both solves
    v = r*u - p
    a = r*(r*u) - q

## What's proved, and what's only tested

These things are proved of the plan for signals, for every matrix and any options, and for both
solves with `--both`. They hold whatever the speeds of the threads.
- Every row is computed once, and never before all the rows it reads. No thread ends a step until
  every row is computed.
- A wait is removed only when the remaining waits and each thread's own order imply it, and every
  such wait is removed. The waits have no cycle.
- A row that another thread needs is sent after it's computed, and is received before it's read and
  before the next step could overwrite it.

It's also proved that each thread does its part of that plan in order, makes and counts just its
planned waits, and signals only after the work is done. No one proof covers the threads running
together, and the runtime's counters and locks are taken on trust. It isn't proved that the planner
always ends without a panic, or that its plan is quick.

The options are proved in part:
- `--watch` gives only rows of the matrix, and none twice. That they're the rows you listed, in your
  order, is only tested.
- Of two displacements, a peak keeps the one of greater magnitude, or in a tie the earlier. That it
  sees every step is only tested.
- `--until` misses no stop in the steps and rows that it searches, and once it has recorded a stop,
  no later step is counted. That this is the first stop of the whole history, and that the output
  ends there, is only tested.
- No building is shaken with a step other than those that were found in its matrix's comments.
  Finding them is only tested.

The arithmetic isn't proved, but it's checked on every run. At every step and in every row, all four
methods have to match plain substitution bit for bit, or nothing is printed.

The rest is only tested. That includes reading the files, printing every bit, the barriers, the
formulas for shaking, the fairness of the report's times, the figures for memory, and that runs
don't hang, even on shared cores. The threads are run in many simulated orders, and for real against
solves that are written in Python, on x86-64 only.

## Memory

The frame above takes about 150 MB on 4 cores. Shaking a building of 54,000 rows for 20,000 steps
with `--peaks` takes about 60 MB. Any run takes at most the sum of one column of this table, which
was measured on Linux, whatever `--watch`, `--peaks`, `--until` and `--grain` are.

| Bytes for each                        | One solve  | `--both`   | `--shake`  |
|---------------------------------------|-----------:|-----------:|-----------:|
| run                                   | 30,000,000 | 30,000,000 | 30,000,000 |
| core                                  |  2,000,000 |  2,000,000 |  2,000,000 |
| thread                                |  1,000,000 |  1,000,000 |  1,000,000 |
| entry of MATRIX                       |        100 |        140 |        140 |
| row                                   |         50 |        150 |        550 |
| row, on each thread                   |         32 |         64 |         64 |
| row, on each of the first 8 threads   |        150 |        200 |          0 |
| row, on each core, if all are printed |         90 |        110 |         60 |
| level, on each thread                 |      1,200 |      1,200 |      1,200 |
| copy                                  |        400 |        800 |        800 |
| step that's printed                   |        200 |        200 |        200 |
| displacement that's printed           |         11 |         11 |         11 |

- Threads and levels are those in the report's first line, which a single step is enough to show.
  There are no more levels than rows, or twice that with both solves.
- Every core is used to read MATRIX and to print, whatever `--threads` says.
- A *copy* is a row that a thread reads of another's. Count the entries off the diagonal, or the
  rows times the threads after the first, whichever is less.
- Nothing is printed until every step has been checked, so the displacements are kept until then.
  With `--peaks`, no step or displacement counts as printed.
- The figures are for files that are accepted. They allow 50 characters for each entry's line, and
  25 for each number of the other files. Much longer text, such as megabytes of comments, adds more.

So a diagonal matrix of a million rows, with 16 steps and `--watch 1` on 4 cores, is allowed 371 MB
on one thread and 1,652 MB on eight. It takes about 150 and 900.

## Changing it

AGENTS.md is a map of the code, and NOTES.md has the rules that it must keep and the finer points
of its behavior.
