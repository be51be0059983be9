# fewwaits

Solves the same sparse lower triangular equations for thousands of loads, on threads that are
started once. The rows are divided among the threads, which signal each other directly in place of
meeting at a barrier. A transitive reduction then removes every wait that the others imply. It
prints the displacements, and compares waits and times with a barrier per level. Given a Cholesky
factor, it can solve forward and backward, and shake a building from a ground record.

## Try it

    stet build -o tmp/fewwaits
    cd tmp
    python3 ../examples/building.py 30 30 60 2000
    ./fewwaits building.mtx quake.txt --threads 4 > displacements.txt

That shakes a braced building of 30 by 30 joints and 60 floors for 2,000 time steps, which takes
900 MB of loads and gives 2.3 GB of displacements. The comparison goes to standard error:

    54,000 rows, 118 levels, 2,000 steps, 4 threads; planned in 10.8 ms
                       waits/step  us/step  total ms
    single thread               0     96.2     192.5
    barrier per level        1416    133.5     266.9
    all signals                81     59.0     118.0
    reduced signals            38     58.5     117.0
    All results match bit for bit.

A wait is one thread waiting for one other, so a barrier among four threads counts as 12. The
threads count their waits as they make them. All four methods run the same code on the rows, and the
last three run them on the same threads. The single thread has them arranged as `--threads 1` would.
With signals, a thread does several levels between waits where it can. The waits and times leave out
reading, checking and printing, none of which goes on while a method is timed. A removed wait was
only a look at a counter, so on a few cores the reduction saves many waits, but less time than one
run differs from the next.

A method's time runs from when the first of its threads starts until every row is computed, so it
covers all of the solving, however many threads share a core.

`python3 ../examples/frame.py 12 12 40 2000` writes a Cholesky factor with its fill, in frame.mtx
and sway.txt. Its 568 levels are mostly narrow, so there a step takes about 290 us with barriers,
240 on a single thread and 70 with signals.

## Shake a building

Still in tmp, this writes a tower of 12 by 12 joints and 20 floors, with its masses and 20 seconds
of an earthquake, and then finds its roof's peak sway:

    $ python3 ../examples/tower.py 12 12 20 2000 0.01
    A corner of the roof is row 2526.
    $ ./fewwaits --shake masses.txt --dt 0.01 --watch 2526 --peaks tower.mtx ground.txt
    2526 -0.3577784578730552 518

So the roof is furthest from its place over the ground at step 518, after 5.18 seconds, by 36 cm.
Without `--peaks`, it prints the roof's sway at each step.

If the building next door is 25 cm away, this finds when the roof first strikes it:

    $ ./fewwaits --shake masses.txt --dt 0.01 --watch 2526 --peaks --until 0.25 tower.mtx ground.txt
    2526 0.2509312257702303 387
    Stopped at step 387: row 2526 passed the limit.

That's after 3.87 seconds, and the run doesn't go on through the other 1,613 steps.

**MATRIX must factor the stiffness with `r*c + r*r*m` added to its diagonal,** where r is
2 / SECONDS. Any other factor gives wrong answers, and its entries can't show that. So state the
step in MATRIX, by a comment such as `% dt 0.01`, and `--shake` refuses any other `--dt`.
**Without that comment nothing is checked, and the masses never are.** A factor that was made for
other masses gives wrong answers and no warning. The tower states its step:

    $ ./fewwaits --shake masses.txt --dt 0.0101 --watch 2526 --peaks tower.mtx ground.txt
    fewwaits: --dt is 0.0101, but line 2 of the matrix says that its step is 0.01

## Usage

    fewwaits [--threads N] [--grain N] [--both] [--shake MASSES --dt SECONDS]
             [--watch ROWS] [--peaks] [--until LIMIT] MATRIX LOADS

- `MATRIX` is a Matrix Market file: `coordinate`, `real` or `integer`, and `general`. It has to be
  lower triangular, with no zero on its diagonal. A comment before the line of sizes states its step
  if its only words after the `%` are `dt` and a number. Other comments mean nothing, and neither
  does this one without `--shake`.
- `LOADS` has a line for each time step, with a number for each row, or is `-` for standard input.
  The displacements are printed in the same form.
- `--threads` is the most threads to use, up to 256. The default is one for each core.
- `--grain` allows one thread for every N entries of the widest level, and the larger it is, the
  more work a thread does between signals. The default is 256. Pass 1 to have every level divided,
  and to see signals in a small example.
- `--both` takes MATRIX as a Cholesky factor L. Each step solves L y = load and then Lᵀ u = y, and
  prints u. The report counts the levels, waits and time of both solves, and the matrix's own rows.
- `--shake` and `--dt` need each other, and imply `--both`. `SECONDS` is the length of a step, and
  is finite and above 0. `MASSES` has a line for each row, with its mass m, its damping c and its
  share s of the ground's motion. Neither m nor c is negative. `LOADS` then has one number to a
  line, which is the ground's acceleration g at that step. `SECONDS` has to equal, as a number,
  every step that MATRIX states.
- `--watch`, such as `3,1,40`, prints only those rows, in that order. A row outside the matrix, a
  repeat or an empty item is refused.
- `--peaks` prints, in place of the steps, a line for each watched row, or for every row: the row,
  its displacement of greatest magnitude with its sign, and that step. Rows and steps count from 1.
  The earliest step wins a tie, and 0 ties with -0.
- `--until` stops at the first step in which a watched row, or any row without `--watch`, has a
  magnitude greater than `LIMIT`, which is finite and above 0. That step is the last of the output,
  the peaks and the report, and the exit code is 0. Before the report, standard error names the step
  and the row: the first that passed in the order of `--watch`, or else the lowest. An overflow in a
  later step doesn't matter. The rest of `LOADS` is still read, and a bad line there is refused.

An option that takes a value is refused if it's given twice, even with the same value. `-t` and
`--threads` are one option.

`--shake` steps through time by Newmark's average acceleration. Every row's u, v and a start at 0,
and each step does this for every row, in 64-bit floats with no fused multiply-add:

    p = r*u + v
    q = r*(p + v) + a
    load = m*(q - s*g) + c*p
    u = its result from both solves
    v = r*u - p
    a = r*(r*u) - q

Each method carries its own results from step to step, and its time includes this arithmetic.

It exits with 2 for a bad option or input, with 1 if it can't solve, as when a displacement
overflows, watched or not, and with 3 if the displacements or the comparison couldn't be written.
After an overflow the rest of `LOADS` is only read, and a bad line there is reported in its place.

On 4 cores, with the output discarded, the first example's building takes about 2 seconds and 55 MB,
and the frame 2 seconds and 150 MB. Shaking that building's 54,000 rows for 20,000 steps with
`--peaks` takes under a minute and 60 MB, since every step is solved five times: once by each
method, and once plainly. A single chain of 50,000 rows takes over two minutes.

A thread that has to wait spins at first, and sleeps if that doesn't pay. So several runs can share
the cores, though each barrier then costs a sleep, and the times in the report mean little.

## Memory

A run takes at most the sum of one column, with any `--watch`, `--peaks`, `--until` and `--grain`.

| Bytes for each                        | One solve  | `--both`   | `--shake`  |
|---------------------------------------|-----------:|-----------:|-----------:|
| run                                   | 30,000,000 | 30,000,000 | 30,000,000 |
| core                                  |  2,000,000 |  2,000,000 |  2,000,000 |
| thread                                |  1,000,000 |  1,000,000 |  1,000,000 |
| entry of MATRIX                       |        100 |        140 |        140 |
| row                                   |         50 |        150 |        550 |
| row, on each thread                   |         32 |         64 |         64 |
| row, on each of the first 8 threads   |        150 |        200 |          0 |
| row, on each core, if all are printed |         90 |        110 |         60 |
| level, on each thread                 |      1,200 |      1,200 |      1,200 |
| copy                                  |        400 |        800 |        800 |
| step that's printed                   |        200 |        200 |        200 |
| displacement that's printed           |         11 |         11 |         11 |

- Threads and levels are those in the report's first line, which a single step is enough to show.
  There are no more levels than rows, or twice that with both solves.
- The first eight threads also read and check the loads, each on its own steps.
- Every core is used to read MATRIX and to print, whatever `--threads` says. Printing needs room for
  all the rows only without `--watch` and `--peaks`.
- A *copy* is a row that a thread reads of another's. Count the entries off the diagonal, or the
  rows times the threads after the first, whichever is less.
- Nothing is printed until every step has been checked, so the displacements are kept until then.
  They take far less where a line of loads has long runs of one load. With `--peaks`, no step or
  displacement counts as printed.
- The figures are for files that are accepted. They allow 50 characters for each entry's line, and
  25 for each number of the other files. Much longer text, such as megabytes of comments, adds more.

So a diagonal matrix of a million rows, with 16 steps and `--watch 1` on 4 cores, is allowed 371 MB
on one thread and 1,652 MB on eight. It takes about 150 and 900.

## How it works

1. **Divide** (src/partition.stet, src/plan.stet). It tries cutting up each level, cutting the
   structure into strips, and sharing out subtrees, and takes what it expects to be quickest. One
   thread's part of one level is a *stage*.
2. **Group** each thread's stages into *tasks* (src/grouping.stet), find the waits between those,
   and reduce them (src/waits.stet). A thread *signals* by adding to its counter (src/signals.stet),
   and sends the others copies of its rows through mailboxes (src/shipments.stet).
3. **Compute** many rows at once (src/kernel.stet), each with its terms in their order: *bands* of
   neighbors in a regular structure, *panels* of the terms that a chain of long rows shares, and
   *blocks* of any others.
4. **Compare** the methods a few steps at a time (src/rounds.stet), and then print (src/output.stet).

With `--both`, the two solves are first *joined* into one lower triangular matrix with twice the
rows (src/matrix.stet), which is planned like any other. So with signals no barrier separates them,
and the waits are reduced over the whole step. A forward row and its backward *twin* share a thread,
so `--shake` has nothing more to hand between threads (src/motion.stet).

## What's proved, and what isn't

**Proved of the plan that runs,** for every matrix and any options (`is_plan_for` in src/plan.stet,
and the claims on Division). These hold with signals, whatever the speeds of the threads, as long as
each keeps its own order and its waits. With `--both`, "row" means a forward or a backward one.
- With `--both`, a forward row reads just what it does in L. Its backward twin reads it, and the
  twins of the rows in its column of L, and no others. Twins are on the same thread.
- Every row is in just one stage, and every stage is in just one task, which is its own thread's.
- A row is never computed before all the rows it reads. Nor is a panel. A row's panels are made on
  its thread, in the order of their columns, before it.
- The closing waits cover the whole solve: no thread ends a step until every row is computed.
- A wait is removed only when the remaining waits and each thread's own order imply it.
- Every wait that the others imply is removed: without any one of the reduced signals, its task
  could start before the one that it waits for has ended. The reduction adds no wait.
- Every wait is for an earlier task, so the waits have no cycle.
- Each row that a thread reads of another's is sent after it's computed, and is received after it's
  sent and before it's read. It's looked for where it was put, and each sending task has a mailbox
  of its own. All that's sent is received before any thread ends the step, so the next step
  overwrites no mailbox that's still needed.

The order of the stages and tasks is proved, and not checked as the planner runs. Finding the waits
and reducing them can't panic.

**Proved of each thread,** with signals (src/signals.stet, src/team.stet, src/counters.stet):
- In a step, it runs each of its tasks once, in order. Before each, it makes just that task's
  planned waits, and counts them. It signals only after the task, and at most once.
- A task collects just its planned copies, computes, and then sends just its planned rows.
- A wait returns only after it has seen the counter reach its target, and in every step the target
  is reached exactly when the awaited task has signaled.
- A thread that spins in vain, and then sleeps, pays for that spinning from an allowance. That the
  allowance refills only slowly is only tested.

**Proved of watching and peaks** (src/watch.stet, src/peaks.stet):
- `--watch` gives only rows of the matrix, and none twice. That they're the rows you listed, in your
  order, is only tested.
- When a row's peak meets another step's displacement, or another thread's peak, the one of greater
  magnitude is kept unchanged, and in a tie the earlier. That it meets every step is only tested.

**Proved of stopping** (src/limit.stet, src/rounds.stet):
- The history is searched a few steps at a time. Each search finds the first of its steps in which
  one of the rows that it's given passes the limit, and the first such row. It misses none.
- Once a stop is recorded, its step is the last that's counted, and no other stop replaces it.

That the stop is the first *of the whole history* is only tested: no proof says that the searches
get the right rows, or that their results are recorded in order. That the output ends at the stop is
only tested too.

**Proved of `--dt`** (src/main.stet): no building is shaken with a step other than those that were
found in its matrix's comments. Finding them is only tested.

**Where the proofs stop.** No one proof covers the threads running together: it's by reasoning that
threads which each behave so keep to the plan. The runtime's counters, locks and wakeups are taken
on trust. The proofs say which rows are computed when, and not that the numbers are right: the
arithmetic, and where each number is stored (src/layout.stet, src/kernel.stet), are checked on every
run. They don't say that the rest of the planner always ends without a panic, or that a plan is a
quick one.

**Checked on every run:**
- At every step and in every row, watched or not, each method's displacements match plain
  substitution bit for bit, and so match each other, or none are printed. With `--both`, so do the
  forward results. The plain solve works from L itself, and with `--shake` it carries a history of
  its own (src/newmark.stet).
- Where the loads were kept in place of the displacements, they're solved again for printing. The
  results have the 64-bit fingerprint of those that were checked, or the output stops before them.
- The quick parser puts each row's entries in order and left of the diagonal, or the plain one is
  used.

**Only tested:**
- Bands, panels and blocks give the bits of plain substitution, and the checks above notice
  when they don't.
- The barriers keep the levels in order, the mailboxes copy the right numbers, and the threads don't
  hang. They're run in many simulated orders, and for real against a solve written in Python, on
  x86-64 only.
- A run ends in good time when two share the cores, and when four threads share one.
- The single thread's time is about that of signals on one thread, and doesn't grow with
  `--threads`. On one core, no method is reported as more than a tenth quicker than it.
- The totals of the waits that the threads count, which the report shows, are those of the plan.
- The plain history follows the formulas above, balances a mass's forces, and keeps the energy of
  one that swings freely.
- Watching and peaks print the numbers of the whole history, report an overflow in any row, and keep
  no other rows in memory. slow/long_quake.py runs 20,000 steps of 54,000 rows.
- A stopped history, its peaks and its waits are those of the full one up to the stop, which is the
  same whatever the threads and the grain. Shaking 54,000 rows and stopping at step 200 of 20,000
  takes about as long as a record of 200 steps.
- The steps after an overflow add little more to a run's time than their reading.
- A run stays within the table under "Memory". Its figures were measured, on Linux, with the
  patterns that were found to need the most.
- Files are read correctly, bad ones are refused, and printing loses no bit.
