# Reviews

## 2027-01-09, at fd48dae

One bug, of time. No wrong number, panic or hang was seen.

### Bug: a run that has overflowed takes minutes to say so

In tmp, give a tower half the `--dt` that it was made for, which is an easy slip:

    python3 ../examples/tower.py 16 16 40 20000 0.01
    time ./main --shake masses.txt --dt 0.005 --watch 1 --peaks tower.mtx ground.txt

- **The right answer** is `step 269: the displacement of row 1 overflows` and exit code 1, within
  seconds. The first 300 lines of the record give just that in 3.6 s. Nothing after step 269 can
  change it but a bad line, and reading 20,000 lines takes milliseconds.
- **The program** gives that answer after 3 min 11 s, in silence. That's longer than the 2 min 15 s
  that the whole record takes with the right `--dt`.

The time goes with the record's length, wherever the overflow is. With `1e308` as the first of
20,000 accelerations, a grid of 54,000 rows took 56 s to report step 1. A chain of 50,000 rows took
205 s, against 0.1 s for that line alone. All these times are on 4 cores.

### For the owner to decide

README.md or NOTES.md names each of the first three, but they could hurt a user.

1. **A `--dt` that isn't the matrix's can make a failed building look safe.** README's tower sways
   36 cm, and passes `--until 0.25` at step 387. With `--dt 0.0101` its peak is 3 cm, and with
   `--dt 0.02` it's 0.09 mm. Both exit with 0 and end with "All results match bit for bit."
2. **A file that's cut short is solved with no warning.** The first 2,502 bytes of that tower's
   record end inside a number, and give a peak of 20 cm, no stop and exit code 0. Only the report's
   "299 steps" shows it. A matrix whose last number is cut from `2.5e+09` to `2.5` turns a
   displacement of 2 into 2000000000.
3. **`--until` waits for the end of a pipe.** With README's record piped in and the pipe held open,
   nothing was printed in 5 s, though the stop is at step 387. An endless source would never get an
   answer. This is the open question in NOTES.md.
4. **A slip in a record's last line is refused only after the rest is solved.** `x` on line 20,000,
   with 54,000 rows, took 102 s to exit with 2.

### Tried, and right

- 7,600 random runs against a solve written in Python, comparing every bit, the exit code, and the
  step and row named. They had up to a few thousand rows in ten kinds of pattern, 1 to 256 threads,
  up to 20,000 steps, and every mix of the options, three runs at a time. They included limits equal
  to a displacement and one float below it, ties, -0, subnormals, overflows and bad lines before and
  after a stop, shuffled entries, tabs and CRLF.
- 2.1 million floats read and printed, including those beside every power of 2 and of 10. All came
  back as the shortest decimal.
- Odd numbers and options, empty files, folders, links, pipes, a full disk, closed streams, and the
  program's output as its own loads.
- Chains, arrows, bands, grids and dense matrices of up to a million rows. Stopping at step 200 of
  20,000 took about as long as a record of 200 steps. One row ran for 3 million steps in 47 MB.
