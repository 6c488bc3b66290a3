# Notes

## Open questions about the spec
- Should a line that begins with `#` leave the model's state as it was? It may have run into the only
  line to say that a move began, so rule 1 wins, and the state is unknown after it, as after any line
  that can't be made out. A log that leaves `moving` empty then loses samples until that's next given.
- Is a sample whose first cell begins with `#`, such as a position called `#3`, meant to be damaged? It
  can't be told from one that was commented out, so it is, unless that cell is quoted.

## Rules that must always hold
1. A sample taken while the model moves never enters an average.
2. I'm told to move on only when the reading has settled and is as certain as I asked. The
   limit is that a force whose time constant is more than about four blocks can pass for settled
   while it's still well off, even in a quiet tunnel, unless `--settle` waits it out. Gusts can
   also hide a creep, which nothing waits out. README.md has the figures.
3. A gain that's smaller than its uncertainty is labeled undecided.
4. A drift correction is provisional until there's an accepted baseline on each side of the point.
5. A baseline that I haven't accepted has no effect on any comparison.
6. A key changes only the point that I selected, and never a measurement.
7. A point that was saved is never lost or counted twice, even after a crash.
8. No average includes a hold's first S seconds, where S is the `--settle` that it was measured with.
9. A gain that's no larger than `--repeat` is undecided. For drag, that's `--drag-repeat`.
10. I'm never told to move on for a point that I've rejected.
11. A point's force and drag are averages of exactly the same samples.
12. With drag on, I'm told to move on only when both have settled and each is as certain as I asked.
    Rule 2's limit applies to each.
13. Without `--drag-target`, the log's `drag_n` has no effect on any answer or saved table.
14. A line that gives `moving` takes nothing from the lines before it, so a log that never leaves it
    empty is read just as it's written.
15. A time, speed, force or drag is never filled in from another line. An empty one makes its line
    damaged, though for drag only with `--drag-target`.
16. The model's state is never carried across a gap or a step back in time.
17. A reading's average is never swayed toward a block just because that block has more samples.

## Other rules
The log
- Samples come from a CSV log that the tunnel's data system appends to. Its `moving` column is
  trusted.
- A line is damaged if it has the wrong number of cells, a value that can't be read, a force beyond
  a million newtons or a time beyond ten billion seconds. A last line with no line ending is waited
  for.
- A bare CR is only looked for until a line has given a time. Later, a stray one at worst damages its
  line, and a log that changes to them just gives NO DATA. If a log's first lines come after the
  screen has opened, it's the banner that says what's wrong with them.
- `moving` is `true`, `false` or any number that equals 1 or 0. Any other number makes the line
  damaged.
- A `moving` that's empty, or has only spaces, is as on the line before. On such a line, so is an
  empty `position`. On a line that gives `moving`, an empty `position` is a position with no name.
- A line that leaves `moving` empty is damaged while the model's state isn't known. That's from the
  start of the log until a line gives `moving`, and again from any of these:
  - a later header, or a line that begins with `#`, has the wrong number of cells or has a `moving`
    that can't be read
  - a line that leaves `moving` empty and has a time that's there but can't be read, since that may
    be the start of a lost line run into the next
  - a line whose time is more than a block after the last that could be read, or is before it. That
    last time may be from a damaged line, if it had the right number of cells.
- Any other damaged line, such as one with no force, still passes on its `moving` and `position`.
  They also carry across blank lines.
- While that state is all that a line lacks, the banner says that it's waiting for `moving`.
- A line that isn't UTF-8 is read as Latin-1. A quote inside an unquoted cell is ordinary text.
- A line that begins with `#`, after any spaces, is damaged, even before the header. The exception is
  a first header that has all its columns, which may call the first of them `#`.
- A later header counts as a damaged line, and names the columns from there on. If it lacks one,
  every line is damaged until the next header. Of two columns with the same name, the first is read.
- The end of a log doesn't end its last hold, since the log may still grow. If that hold hasn't met
  the target it gives no point, even if it's the closing baseline. A line marked as moving ends it.

Holds
- A hold also ends at a new position name, air that's more than 5% off the test speed, a gap of more
  than a block between samples, a step back in time, or a damaged line. That sample isn't averaged.
- Every hold waits for `--settle` from its first sample, even one that's begun by `m`, and the banner
  counts that down. Blocks begin after the wait. A hold that ends during it ended unsettled.
- The opening that's then discarded is one and a half times the MSER cut, and at least one block. A
  reading needs 20 blocks after it. While that cut is the latest allowed, which is halfway, the
  opening isn't over if the reading's halves differ by more than half the target.
- A force that's still heading one way isn't settled, unless the reading's halves differ by less than
  half the target. It's heading one way if they differ by more than its average step, up or down,
  from one block to the next. A reading of 40 blocks or more is judged on 20 to 29 groups of them.
- A reading is the mean of its blocks' means, for the force and for drag. Within a block, each sample
  counts for the same.
- An uncertainty is never less than the difference between those halves, nor than 0.01 N.
- A point is fixed at the moment that it meets the target. Later samples of that hold aren't used.
- A hold that ends after settling but before meeting the target gives a point that's shown as cut
  short, and may be accepted. One that ends unsettled gives none, and is counted on the screen
  if it lasted a block or more.
- A hold is dropped once `force_n`, as logged, has kept exactly one value in it for ten blocks' time.
  It gives no point, even one cut short, and is counted on the screen as stuck. A point that was
  already taken stays, and so does its MOVE ON.
- The banner then says that the force is stuck, and no hold begins until the value changes, even
  after a move or `m`. So a freeze that lasts through several positions counts as one stuck hold.
- `m` drops a hold that's under way, and gives no point for it. It does nothing during CATCHING UP.
- Nothing is measured until the log's clock is past the last point. Two rising times in a row from
  before that point's average began mean that the clock has restarted. Nothing more is measured from
  that log, and the screen says to begin a new log and a new table. A smaller step back, or a step
  forward, isn't allowed for in the drift correction.

Comparisons
- A gain that exactly equals its uncertainty is undecided too. Both are rounded to 0.01 N.
- A provisional correction uses the nearest accepted baseline as it is, with no guess at the drift
  since. Drift is reported from the first accepted baseline.
- From three accepted baselines on, no run counts as more certain than they repeat: twice their
  scatter about the drift line. So a later baseline can change the verdict on a bracketed point.
- No run counts as more certain than `--repeat` either, however few baselines there are. That changes
  neither a point's own uncertainty nor when MOVE ON comes. Like `--target`, it has at most two
  decimal places, and is at most ten million newtons.
- Rejected and pending points are compared too. Baselines get a drift, and no verdict.

Drag, with `--drag-target`
- `drag_n` is a required column. It's read, scaled and found damaged or stuck as `force_n` is.
- If both stick at once, that's one stuck hold, and no hold begins until each has changed.
- Each has its own opening, and is settled or not, by the rules above and against its own target. The
  longer opening is discarded from both. Each is judged for heading one way on what's left, and its
  uncertainty is of that too.
- A hold that ends with both settled but either target unmet is cut short. If either hasn't settled,
  it ended unsettled.
- The banner names whichever hasn't settled. Once both have, it names whichever is over its target.
- Drag is compared by the rules above, with the same accepted baselines, but less is always a gain.
  How well the baselines repeat is worked out for each separately.
- `--drag-target` and `--drag-repeat` have the limits of `--target` and `--repeat`. `--exchange` is
  from 0.01 to 1000, with at most two decimal places. It and `--drag-repeat`, even 0, are refused
  without `--drag-target`.
- The net is worked out from the two gains and uncertainties as they're shown. It's rounded to the
  nearest 0.01 N, a tie to the even one, and its uncertainty is rounded up. A baseline has no net.
- The list begins with the force, also after a restart. The sentence below it is about what it shows.
- The saved table has `exchange` in every row if it was given, even in a row that has no net.

The screen
- Lines that were in the log at the start give points, but no signal. If the log stands still for
  2 s more than a block, the signal gives way to NO DATA.
- While the present position's point is rejected, the banner says so in place of MOVE ON, and that
  `m` measures again. Accepting it, or making it pending, brings MOVE ON back if the stay is
  unbroken.
- A log that's removed, replaced or cut short isn't read any further. One that's written over in
  place is noticed by a change in the last 256 bytes that were read.
- `--settle`, `--repeat` and `--drag-repeat` are each shown unless they're 0.
- The selected row's name is shown below the table, and is whole if it has up to 60 characters.
- A number that's too wide for its column is shown as `####`. The saved table has it in full.

The saved table
- Every point is saved with its status, even a rejected one, so that a decision can be changed after
  a restart. A report should keep just the accepted rows.
- A change is saved within about a tenth of a second. If that fails, the screen says so and it's
  tried again. If it still fails at the end, the table is printed and the exit code is 1.
- A table that another program has changed meanwhile isn't overwritten, so run one monitor for each.
  That's noticed at the next change, or at the end. One that's removed or emptied is then written
  again.
- A restart is refused if `--speed` or `--better` has changed, if the table's columns have, or if its
  last point can't be found in the log, with the model still and the air at speed. The screen opens
  once that point has been found, which takes about a second for every two million lines.
- `--block` may change at a restart. An unevenly sampled last point is then found only if the old one
  had at most three significant digits, since the table doesn't record it.
- A last point that's the plain mean of its samples, as in an older table, is found and kept as it is.
- The last point is found even among lines that now lack the model's state, as they may with a shorter
  `--block`. Its MOVE ON doesn't carry on then.
- With drag on, the last point has to be found by both its averages. Turning drag on or off is
  refused if the table has points. If it has none, it's given the new columns.
- A restart reads the log again from the end of the last point, and forgets `m`. So a hold after that
  point that was dropped by `m` comes back as a pending point, and a position that was being measured
  again is back at its earlier point. A lower `--target` or `--drag-target` may measure the last
  position again, since MOVE ON only carries on if the last point meets the present targets.
- After a restart, the counts on the screen are of what came after the last saved point.
- `--settle` and `--repeat` may change at a restart. The new `--settle` applies to the holds after
  the last point, and the new `--repeat` to every comparison. A longer `--settle` doesn't reach back,
  so an earlier point keeps its average and its MOVE ON. The table records neither option.
- All three drag options may change at a restart too, and every comparison and net follows.
- The demo saves nothing, and prints its table at the end.
