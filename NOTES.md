# Notes

## Open questions
- **May two solves overlap?** All the loads are given, so they could. But in a simulation each time
  step needs the one before, and times that came from overlapping them would say nothing about
  one. So no thread starts a timed solve until the one before has ended, and those waits count.
  The solves for checking and printing aren't timed, and do overlap.
- **Must the barrier version divide every level evenly?** It runs the division that was chosen for
  signals, with a barrier after each level, so that both compute the same rows on the same threads.
- **What is a barrier's cost in waits?** A wait is taken to be one thread waiting for one other, so
  a barrier among T threads counts as T(T - 1). Every threaded method also takes a brief lock to
  copy numbers between threads, which orders no rows and isn't counted.
- **Should a file have to end with a newline?** Neither has to, since files that are typed or joined
  by a script often don't. So a file that's cut short inside its very last number is solved with no
  warning, as when `2.5e+09` becomes `2.5`. Requiring one would catch that, though not loads that
  are cut between two lines, since nothing gives the number of steps.
- **Which formats?** The spec names none. The equations are a lower triangular Matrix Market file,
  and the loads and the displacements are plain text with a line for each solve.

## Rules that must always hold
1. A row is never computed before all the rows it reads.
2. A wait is removed only when the remaining waits and each thread's own order imply it.
3. Every wait that the others imply is removed.
4. At every step, the displacements match the single-threaded solve and plain forward substitution
   bit for bit, and printing them loses no bit.
5. The threads never wait for each other forever, and a run doesn't stall when the cores are shared.
6. Equations or loads that can't be solved are refused with the reason, and never answered.
7. The report counts the waits that the threads really made.
8. Every method is timed in the same conditions, with no reading or checking going on beside it.
   The single thread does just what it would with `--threads 1`.

## Other rules
- A row subtracts its terms from left to right and then divides by its diagonal, in 64-bit floats
  with no fused multiply-add. So the order of a file's entries doesn't change a bit of the result.
- An entry that's given twice is refused, and not added up. One whose value is 0 is still a
  dependency.
- Both files may have blank lines, and comment lines that begin with `%`. There must be at least one
  row and one step, and every number must be finite.
- A matrix can have up to 4,294,967,295 rows, since a row's number has 32 bits. The threads' spare
  slots come out of that: 32 for each, and 32 more.
- A bad line of loads is reported even if an earlier step overflows. Loads are read some lines
  ahead, so from a pipe the report may wait for more input, or for its end.
- If a step comes out differently when it's solved again for printing, which only a bug can cause,
  the command exits with 1. Earlier steps may have been printed by then.
- Threads that would get no rows aren't started, and the report counts only those that are.
- Displacements are printed as the shortest decimals that read back the same, including `-0`.
