# Notes

## Open questions
None.

## Rules that must always hold
1. No row, forward or backward, is computed before all the rows it reads, and no value is
   overwritten while another thread still needs it.
2. A wait is removed just when the remaining waits and each thread's own order imply it, over the
   whole step.
3. At every step and in every row, the displacements match the single-threaded solve and plain
   substitution bit for bit, whatever the threads and the grain. So does a whole shaken history, in
   which each method carries its own results from step to step. Printing them loses no bit.
4. The threads never wait for each other forever, and a run doesn't stall when the cores are shared.
5. Equations, masses or loads that can't be solved are refused with the reason, and never answered.
   Only an overflow after the step where `--until` stops doesn't count.
6. The report is fair. It counts the waits that the threads really made, including those that keep a
   timed step from starting until the one before has ended. Every method is timed in the same
   conditions, a few steps at a time, with no reading, checking or printing going on beside it. The
   time runs from the first thread's start until the first thread knows that every row is computed,
   and adds each thread's arithmetic for `--shake` after that. So it leaves out no solving, however
   many threads share a core. The single thread does just what it would with `--threads 1`.
7. Watching and peaks change no number, and hide no failure.
8. A history ends at its stop or its first overflow, and the step and the row that are named are the
   same whatever the threads and the grain. Up to a stop it has just the numbers of the full
   history, and no later step reaches the output, the peaks or the report. The steps after either
   end cost only the time to read them.
9. No value on the command line is dropped.
10. No building is shaken with a step that its matrix contradicts.
11. A run stays within the memory that README.md gives. With `--watch` or `--peaks`, that doesn't
    grow with the steps times all the rows.

## Other rules

### Solving
- A forward row subtracts its terms from left to right, and a backward row from right to left. Each
  then divides by its diagonal, in 64-bit floats with no fused multiply-add. So the order of a
  file's entries doesn't change a bit of the result.
- Only a displacement has to be finite. A velocity or an acceleration that overflows is reported at
  the next step, whose displacement it spoils, and not at all if there's no next step.
- A bad line of loads, wherever it is, is reported in place of an overflow or a stop.
- `--until` names the first row that passed in the order of `--watch`, or else the lowest, on
  standard error before the report. In a peak, 0 ties with -0.
- An overflow in the very step that passes the limit is reported as an overflow, in any row.
- Steps whose loads take far less memory than their displacements are solved again for printing. If
  one then comes out differently, which only a bug can cause, the command exits with 1. Earlier
  steps may have been printed by then.
- Displacements are printed as the shortest decimals that read back the same, including `-0`.

### Threads and the report
- Threads may outnumber the cores. Those that would get no rows aren't started, and the report
  counts only those that are. With `--both`, the forward solve's levels decide how many that is.
- With `--both`, the report counts the levels, waits and time of both solves, and the matrix's own
  rows. The forward results have to match plain substitution too.
- The barrier version runs the division that was chosen for signals, so that both compute the same
  rows on the same threads. Barriers keep their cost on one thread.
- Every threaded method takes a brief lock to copy numbers between threads, which orders no rows
  and isn't counted as a wait.

### Input
- An entry that's given twice is refused, and not added up. One whose value is 0 is still a
  dependency.
- Every file may have blank lines, and comment lines that begin with `%`. There must be at least one
  row and one step, and every number must be finite. A mass or a damping of `-0` isn't negative.
- No file has to end with a newline. So one that's cut short inside its very last number is solved
  with no warning, as when `2.5e+09` becomes `2.5`.
- The loads and the masses may begin with a byte-order mark. The matrix may not.
- A matrix can have up to 4,294,967,295 rows, since a row's number has 32 bits. The threads' spare
  slots come out of that: 32 for each, and 32 more. With `--both`, each row counts twice.
- A comment states a step if it comes before the line of sizes, and its only words after the `%` are
  `dt`, in lower case, and a number. `--dt` has to equal every such number, so `0`, `-1` or `1e999`
  contradicts them all. `inf` and `nan` state nothing. Without `--shake`, no comment means anything.
- `SECONDS` and `LIMIT` are finite and above 0.
- An item of `--watch` has only digits, with no sign or space. A row outside the matrix, a repeat or
  an empty item is refused.
- An option that takes a value is refused the second time even if the value is the same.
- A pipe of loads has to end before anything is printed. A bad line may be found only when the run
  reaches it. Loads are read some lines ahead, so from a pipe its report may wait for more input.
