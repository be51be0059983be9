# fewwaits

Solves the same sparse lower triangular equations for thousands of loads, on threads that are
started once. Each level of independent rows is divided among the threads, which signal each other
directly in place of meeting at a barrier. A transitive reduction then removes every wait that the
others imply. It prints the displacements, and compares waits and times with a barrier per level.

## Try it

    stet build -o tmp/fewwaits
    cd tmp
    python3 ../examples/building.py 30 30 60 200
    ./fewwaits building.mtx quake.txt --threads 4 > displacements.txt

That shakes a braced building of 30 by 30 joints and 60 floors for 200 time steps. The comparison
goes to standard error:

    54,000 rows, 118 levels, 200 steps, 4 threads; planned in 8.3 ms
                       waits/step  us/step  total ms
    single thread               0    341.5      68.3
    barrier per level        1416    243.3      48.7
    all signals              1122    194.2      38.8
    reduced signals           534    182.9      36.6
    All results match bit for bit.

A wait is one thread waiting for one other, so a barrier among four threads counts as 12. The last
three methods run the same rows on the same threads, and differ only in how they wait. The single
thread runs plain forward substitution, whereas they compute four rows at a time, so part of their
gain shows with `--threads 1` too. The times leave out reading and printing. A removed wait was only
a look at a counter, so on a few cores the reduction saves many waits, but less time than one
run differs from the next.

## Usage

    fewwaits [--threads N] [--grain N] MATRIX LOADS

- `MATRIX` is a Matrix Market file: `coordinate`, `real` or `integer`, and `general`. It has to be
  lower triangular, with no zero on its diagonal.
- `LOADS` has a line for each time step, with a number for each row, or is `-` for standard input.
  The displacements are printed in the same form.
- `--threads` is the most threads to use, up to 256. The default is one for each core.
- `--grain` gives a level one thread for every N of its entries. The default, 256, keeps narrow
  levels on one thread. Pass 1 to see signals in a small example.

It exits with 2 for a bad option or input, with 1 if it can't solve, as when a displacement
overflows, and with 3 if output was lost. All steps are kept in memory, at about 32 bytes a load:
5,000 steps of the building above take 8.5 GB and 22 seconds.

## What's proved, and what isn't

**Proved** of every plan that's made, whatever the speeds of the threads, as long as each keeps its
own order and its waits (src/waits.stet, src/schedule.stet):
- Every row is assigned, and is never computed before all the rows it reads.
- A wait is removed only when the remaining waits and each thread's own order imply it.
- The reduction adds no wait, and the remaining waits have no cycle.

**Checked on every run:**
- The levels are in order. The planner would stop with a panic if they weren't, and the first and
  third proofs rest on that check.
- Each method's displacements match the single-threaded solve bit for bit, or none are printed.

**Only tested:**
- No remaining wait could be removed, no row is assigned twice, and a plan's closing waits cover the
  whole solve.
- The threads follow the plan, pass each other the right numbers and don't hang. They're run in many
  simulated orders, and for real against a solve written in Python, on x86-64 only.
- Files are read correctly, bad ones are refused, and printing loses no bit.
