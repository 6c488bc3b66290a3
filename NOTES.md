# Notes
There are no open questions about the spec.

## Rules that must always hold
1. A sample taken while the model moves never enters an average. Nor does one from a hold's first S
   seconds, where S is the `--settle` that it was measured with.
2. I'm told to move on only when the force, and the drag if it's watched, has settled and is as
   certain as I asked, and never for a point that I've rejected. The limit is that either can pass
   for settled while it's still well off, if its time constant is more than about four blocks and
   `--settle` doesn't wait it out, or if gusts hide a creep. README.md has the figures.
3. A gain that's no larger than its uncertainty, or than `--repeat`, is undecided. For drag, that's
   `--drag-repeat`.
4. A drift correction is provisional until there's an accepted baseline on each side of the point. A
   baseline that I haven't accepted has no effect on any comparison.
5. A key changes only the point that I selected, and never a measurement.
6. A point that was saved is never lost or counted twice, even after a crash.
7. A point's force and drag are averages of exactly the same samples, and neither is swayed toward a
   block just because that block has more of them.
8. A time, speed, force or drag is never filled in from another line. Only the model's state is, on a
   line that leaves `moving` empty, and never across a gap or a step back in time.

## Other rules
These are the ones that neither SPEC.md nor README.md gives.

The log
- A line is damaged if it has the wrong number of cells, a number that's empty or can't be read, a
  force beyond a million newtons or a time beyond ten billion seconds.
- `moving` is `true`, `false` or any number that equals 1 or 0, and it's trusted. Only spaces count as
  empty, and anything else makes the line damaged.
- The model's state is also forgotten at a line that leaves `moving` empty and has a time that's there
  but can't be read, since that may be the start of a lost line run into the next.
- A gap or a step back is measured from the last time that could be read. That may be from a damaged
  line, if it had the right number of cells.
- A line that's damaged only in its numbers, such as one with no force, otherwise still passes on its
  `moving` and `position`. They also carry across blank lines.
- A `#` makes a line damaged even after spaces, or before the header. So a sample whose first cell
  begins with one, such as a position called `#3`, is damaged unless that cell is quoted. The
  exception is a first header that has all its columns, which may call the first of them `#`.
- A later header counts as a damaged line. Of two columns with the same name, the first is read.
- A line that isn't UTF-8 is read as Latin-1. A quote inside an unquoted cell is ordinary text.
- A bare CR is only looked for until a line has given a time. Later, a stray one at worst damages its
  line, and a log that changes to them just gives NO DATA. If a log's first lines come after the
  screen has opened, it's the banner that says what's wrong with them.
- A last line with no line ending is waited for.
- The end of a log doesn't end its last hold, since the log may still grow. If that hold hasn't met
  the target it gives no point, even if it's the closing baseline. A line marked as moving ends it.
- A log that's removed, replaced or cut short isn't read any further. One that's written over in
  place is noticed by a change in the last 256 bytes that were read.

Holds
- The sample that ends a hold isn't averaged, even if it only has a new position name.
- The banner counts down `--settle`, and blocks begin after it. A hold that ends during it ended
  unsettled.
- The opening that's then discarded is one and a half times the MSER cut. While that cut is the latest
  allowed, which is halfway, the opening isn't over if the reading's halves differ by more than half
  the target.
- A force is heading one way if the reading's halves differ by more than its average step, up or down,
  from one block to the next. A reading of 40 blocks or more is judged on 20 to 29 groups of them.
- Within a block, each sample counts for the same.
- An uncertainty is never less than the difference between the reading's halves, nor than 0.01 N.
- A point is fixed at the moment that it meets the target. Later samples of that hold aren't used.
- A hold that ends after settling but before meeting the target gives a point that's shown as cut
  short, and may be accepted. One that ends unsettled gives none, and is counted on the screen
  if it lasted a block or more.
- A stuck hold is counted on the screen, and the banner says what's stuck. No hold begins until that
  value changes, even after a move or `m`. So a freeze that lasts through several positions counts as
  one stuck hold. It's the value as logged that counts, before it's scaled.
- `m` drops a hold that's under way, and gives no point for it.
- Two rising times in a row from before the last point's average began mean that the log's clock has
  restarted. The screen then says to begin a new log and a new table. A smaller step back, or a step
  forward, isn't allowed for in the drift correction.

Comparisons
- Drift is reported from the first accepted baseline.
- How well the baselines repeat is twice their scatter about the drift line. So a later baseline can
  change the verdict on a bracketed point.
- `--repeat` changes neither a point's own uncertainty nor when MOVE ON comes.
- The targets and the repeats have at most two decimal places, and are at most ten million newtons.
- Rejected and pending points are compared too. A baseline gets a drift, and no comparison or net.

Drag, with `--drag-target`
- If the force and the drag stick at once, that's one stuck hold, and no hold begins until each has
  changed.
- Each has its own opening, and is settled or not against its own target. Each is judged for heading
  one way on what's left after the longer opening, and its uncertainty is of that too.
- A hold that ends with both settled but either target unmet is cut short. If either hasn't settled,
  it ended unsettled.
- The banner names whichever hasn't settled. Once both have, it names whichever is over its target.
- How well the baselines repeat is worked out for each separately.
- `--exchange` has at most two decimal places. Even `--drag-repeat 0` needs `--drag-target`.
- The net is worked out from the two gains and uncertainties as they're shown, and a tie is rounded to
  the even 0.01 N.
- The list begins with the force, also after a restart. The sentence below it is about what it shows.
- The saved table has `exchange` in every row if it was given, even in a row that has no net.

The screen
- While the present position's point is rejected, the banner says so in place of MOVE ON, and that
  `m` measures again. Accepting it, or making it pending, brings MOVE ON back if the stay is
  unbroken.
- `--settle`, `--repeat` and `--drag-repeat` are each shown unless they're 0.
- The selected row's name is shown below the table, and is whole if it has up to 60 characters.
- A number that's too wide for its column is shown as `####`. The saved table has it in full.

The saved table
- Every point is saved with its status, even a rejected one, so that a decision can be changed after
  a restart. A report should keep just the accepted rows.
- A change is saved within about a tenth of a second. If that fails, the screen says so and it's
  tried again. If it still fails at the end, the table is printed and the exit code is 1.
- A table that another program has changed meanwhile isn't overwritten, so run one monitor for each.
  That's noticed at the next change, or at the end. One that's removed or emptied is then written
  again.
- The demo saves nothing, and prints its table at the end.

Restarts
- A restart is refused if `--speed` or `--better` has changed, if the table's columns have, or if its
  last point can't be found in the log, with the model still and the air at speed. The screen opens
  once that point has been found, which takes about a second for every two million lines.
- With drag on, the last point has to be found by both its averages. If drag is turned on or off for a
  table that has no points, it's given the new columns.
- `--block` may change. An unevenly sampled last point is then found only if the old one had at most
  three significant digits, since the table doesn't record it.
- A last point that's the plain mean of its samples, as in an older table, is found and kept as it is.
- The last point is found even among lines that now lack the model's state, as they may with a shorter
  `--block`. Its MOVE ON doesn't carry on then.
- The log is read again from the end of the last point, and `m` is forgotten. So a hold after that
  point that was dropped by `m` comes back as a pending point, and a position that was being measured
  again is back at its earlier point. The counts on the screen are of what came after that point.
- A lower `--target` or `--drag-target` may measure the last position again, since MOVE ON only
  carries on if the last point meets the present targets.
- A new `--settle` applies to the holds after the last point. It doesn't reach back, so an earlier
  point keeps its average and its MOVE ON. A new `--repeat`, `--drag-repeat` or `--exchange` applies
  to every comparison. The table records neither `--settle` nor the repeats.
