# Reviews

## 2027-01-09, at fd48dae

One bug, of time. No wrong number, panic or hang was seen.

### Bug: a run that has overflowed takes minutes to say so

In tmp, give a tower half the `--dt` that it was made for, which is an easy slip:

    python3 ../examples/tower.py 16 16 40 20000 0.01
    time ./main --shake masses.txt --dt 0.005 --watch 1 --peaks tower.mtx ground.txt

- **The right answer** is `step 269: the displacement of row 1 overflows` and exit code 1, within
  seconds. The first 300 lines of the record give just that in 3.6 s. Nothing after step 269 can
  change it but a bad line, and reading 20,000 lines takes milliseconds.
- **The program** gives that answer after 3 min 11 s, in silence. That's longer than the 2 min 15 s
  that the whole record takes with the right `--dt`.

The time goes with the record's length, wherever the overflow is. With `1e308` as the first of
20,000 accelerations, a grid of 54,000 rows took 56 s to report step 1. A chain of 50,000 rows took
205 s, against 0.1 s for that line alone. All these times are on 4 cores.

### For the owner to decide

README.md or NOTES.md names each of the first three, but they could hurt a user.

1. **A `--dt` that isn't the matrix's can make a failed building look safe.** README's tower sways
   36 cm, and passes `--until 0.25` at step 387. With `--dt 0.0101` its peak is 3 cm, and with
   `--dt 0.02` it's 0.09 mm. Both exit with 0 and end with "All results match bit for bit."
2. **A file that's cut short is solved with no warning.** The first 2,502 bytes of that tower's
   record end inside a number, and give a peak of 20 cm, no stop and exit code 0. Only the report's
   "299 steps" shows it. A matrix whose last number is cut from `2.5e+09` to `2.5` turns a
   displacement of 2 into 2000000000.
3. **`--until` waits for the end of a pipe.** With README's record piped in and the pipe held open,
   nothing was printed in 5 s, though the stop is at step 387. An endless source would never get an
   answer. This is the open question in NOTES.md.
4. **A slip in a record's last line is refused only after the rest is solved.** `x` on line 20,000,
   with 54,000 rows, took 102 s to exit with 2.

### Tried, and right

- 7,600 random runs against a solve written in Python, comparing every bit, the exit code, and the
  step and row named. They had up to a few thousand rows in ten kinds of pattern, 1 to 256 threads,
  up to 20,000 steps, and every mix of the options, three runs at a time. They included limits equal
  to a displacement and one float below it, ties, -0, subnormals, overflows and bad lines before and
  after a stop, shuffled entries, tabs and CRLF.
- 2.1 million floats read and printed, including those beside every power of 2 and of 10. All came
  back as the shortest decimal.
- Odd numbers and options, empty files, folders, links, pipes, a full disk, closed streams, and the
  program's output as its own loads.
- Chains, arrows, bands, grids and dense matrices of up to a million rows. Stopping at step 200 of
  20,000 took about as long as a record of 200 steps. One row ran for 3 million steps in 47 MB.

## 2027-01-09, at caf971e

A second look, mostly at the report, at memory and at the program's surroundings. Two bugs, and
neither changes a displacement. The code is the same as above, so the slow overflow is still there.

### Bug 1: with more threads than cores, the report shows a speedup that didn't happen

In tmp, write 16 separate structures as one matrix:

    import random
    e = [f"{r} {r} 2\n" for r in range(1, 20001)]
    for r in range(10001, 20001):
        base = (r - 10001) // 625 * 625
        e += [f"{r} {base + c} 0.01\n" for c in random.sample(range(1, 626), 100)]
    open("parts.mtx", "w").write("%%MatrixMarket matrix coordinate real general\n"
                                 f"20000 20000 {len(e)}\n" + "".join(e))
    open("parts.txt", "w").write(("1 " * 20000 + "\n") * 400)

Then run four threads on one core, with nothing else running:

    taskset -c 0 ./main parts.mtx parts.txt --threads 4 --watch 1 > /dev/null

- **The right answer** has signals taking about as long as the single thread, or longer, since one
  core does all the same arithmetic. Comparing these times is what SPEC.md asks for, and NOTES.md
  lets threads outnumber the cores. README.md's warning about times is for several runs at once.
- **The program** had reduced signals beating the single thread in 10 runs of 10, by 6% to 40%. A
  typical one gave 459 ms for the single thread, and 318 ms for reduced signals.

A scratch copy that logged its clock readings shows that the time is really missing. Where it
reported 421 ms for the single thread and 267 ms for reduced signals, the latter took 406 ms from
the first thread's start to the last one's end. That's 34% left out, against 6% for barriers, so the
comparison favors signals. With `--threads 8` on 4 cores, 31% to 40% was left out, and with README's
building on one core, about a quarter. With a core for each thread, README's examples were timed
rightly.

### Bug 2: a thread takes three or four times the memory that README.md allows

    n = 1000000
    open("big.mtx", "w").write(f"%%MatrixMarket matrix coordinate real general\n{n} {n} {n}\n"
                               + "".join(f"{r} {r} 2\n" for r in range(1, n + 1)))
    open("big.txt", "w").write((" ".join(str(r / 7) for r in range(n)) + "\n") * 16)

- **The right answer,** by README.md: "Each thread also takes up to 32 bytes for every row of the
  whole matrix, and about twice that with `--both`." So seven more threads add at most 224 MB here,
  or about 450 MB with `--both`. Someone who sizes a large job by that would run out of memory.
- **The program's** peak resident memory, for `./main big.mtx big.txt` with these options:

| Options            | `-t 1` | `-t 4` | `-t 8`   | Bytes a row for each added thread |
|--------------------|--------|--------|----------|-----------------------------------|
| `--watch 1`        | 147 MB | 482 MB | 897 MB   | 107                               |
| `--peaks`          | 195 MB | 601 MB | 1,122 MB | 132                               |
| `--both --watch 1` | 238 MB | 770 MB | 1,422 MB | 169                               |

Threads after the eighth stay within README's figure, and so do those of `--shake`.

### For the owner to decide

1. **A second `--watch` silently replaces the first, and can hide a strike.** On README's tower,
   `--watch 2526 --watch 1 --peaks --until 0.25` prints a peak of 3 cm, doesn't stop, and exits with
   0. With `--watch 2526,1` it stops at step 387. A second `--until` replaces the first too.
2. **Runs side by side take much longer than one after another.** README's frame takes about 3 s
   alone. Two at once took 14 to 17 s, and four took 29 s, against 4.5 s for four with `--threads 1`.
   README.md says that barriers then cost a sleep, but an engineer with many records isn't told to
   pass `--threads 1`.
3. **Barriers can look six times slower where nobody waits.** A chain of 50,000 rows gets one thread
   and 0 waits by every method, but the report gives 2,879 us a step for barriers and 486 for signals.

### Tried, and right

- 5,725 runs on meshes of up to 30,000 rows, against Python, bit for bit. They had 1 to 6 unknowns a
  joint, seven orderings, holes, twin towers, Cholesky fill and rows that read all the others, on 2
  to 12 threads, with and without `--both`. The report's rows, levels, steps and barrier waits
  matched too, and it never had more threads than were asked for.
- Planning took under 1.5 s for six awkward patterns of 400,000 rows, such as hubs and long tails.
- The building, the frame and the tower give the same bytes without AVX-512, under valgrind.
- Streams that don't block, a slow reader or writer, a terminal, a reset socket and a limit on file
  size. Signals while solving and while printing, and 941 pauses in one run.
- Loads that are replaced or added to during a run are read as they were when opened. Loads that
  are emptied during a run are refused.
