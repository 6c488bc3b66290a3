# Wind Tunnel Settling Watch
Wind tunnel time is scarce, so a team wants to hold each car position only as long as it has to. This
terminal program follows the tunnel's log, and shows **MOVE ON** once the force has been averaged for
long enough. It discards the unsettled opening of each hold, and averages the rest in blocks that each
count for the same, until the uncertainty meets your target.

Each hold gives a point, which you accept or reject. A point is compared with baselines, which are
runs of the unchanged car, allowing for the drift between them. The program can also watch drag along
with the force, and weigh one against the other.

## Try it
examples/samples.csv is a short, made-up log of a baseline, a new flap and the baseline again. Run
this from the top of the project, in a terminal of at least 80 by 24.

    stet build -o out/settle
    out/settle watch examples/samples.csv out/results.csv

The screen lists three pending points. This log is finished, so the banner says WAITING and then
NO DATA, and never MOVE ON.

1. Press `a` twice, to accept the first baseline and the flap. The flap shows a gain of 6.21 ± 0.18 N.
   That's provisional, since there's no accepted baseline after it yet.
2. Press `a` again, to accept the second baseline. That one has drifted by 0.58 N, so the flap's gain
   is corrected to **5.91 ± 0.15 N**, and is now bracketed.

        # Position         Force N     ±  Gain N     ± Verdict   Drift       Status
        1 baseline         1500.08  0.13               baseline  0.00 N      accepted
        2 flap             1506.29  0.11   +5.91  0.15 gain      bracketed   accepted
        3 baseline         1500.66  0.12               baseline  +0.58 N     accepted

3. Press `q` to quit. The results are in out/results.csv. Remove that file to start again.

To see MOVE ON as it happens, run `out/settle demo`, which makes up a live tunnel.

## Use it in a tunnel
Give `watch` the log that your data system appends to, and a file for the results table. The table is
saved as it changes, and the same command carries on from it. The log is a CSV file like this one.

    time_s,speed_mps,force_n,moving,position
    12.00,50.02,1493.1,1,baseline
    12.05,49.98,1501.7,0,baseline

Columns are found by name, and others are ignored. `moving` is 1 while the model moves. `position` is
optional, and a position named `baseline` is the unchanged car. Lines must end in LF or CRLF. A log
whose lines end in a bare CR is refused, as is one that lacks a column.

While you hold a position, the banner says SETTLING, then AVERAGING if the target isn't yet met, and
then MOVE ON. It says NO DATA if the log stops growing. A point's verdict is `gain`, `loss` or
`undecided`. Its drift correction is `provisional` until there's an accepted baseline on each side,
and then it's `bracketed`.

**Read "Warnings and limits" below before you trust a small gain.** NOTES.md has the finer rules.

| Key | |
|-|-|
| `a` `r` | Accept or reject the selected point, and select the next that's pending. |
| `u` | Make it pending again. |
| `b` | Mark it as a baseline, or unmark it. |
| `m` | Measure the present position again. |
| `f` | With drag on, step the list through force, drag and, given `--exchange`, net. |
| `↑` `↓` | Select a point. |
| `q` | Quit. |

| Option | Default | |
|-|-|-|
| `--speed` | 50 | The test speed, in m/s. Forces are scaled to it. |
| `--target` | 0.5 | The uncertainty at which to move on, in newtons. |
| `--block` | 0.5 | A block's length, in seconds. A hold takes at least 21. Make it longer than the time between samples, and than a typical gust, and at least a quarter of the time constant with which the force settles, unless `--settle` waits that out. |
| `--better` | more | `more` for downforce, `less` for drag. |
| `--settle` | 0 | How long to wait at the start of each hold, in seconds. Nothing from that time is averaged. |
| `--repeat` | 0 | How well runs are known to repeat, as a 95% interval in newtons. In a comparison, no run counts as more certain. |
| `--drag-target` | | Watch the log's `drag_n` too, and move on only when its uncertainty is within this many newtons. |
| `--drag-repeat` | 0 | What `--repeat` is to the force, for drag. It needs `--drag-target`. |
| `--exchange` | | How many newtons of force a newton of drag costs, from 0.01 to 1000. It needs `--drag-target`. |

### Drag
With `--drag-target`, the log needs a `drag_n` column, which is otherwise ignored. Run this, press `a`
three times, and press `↑` twice to select the flap. Below the list, it shows 5.92 N more force for
1.04 N more drag, which is a net gain of 2.80 ± 0.42 N.

    out/settle watch examples/samples.csv out/drag.csv --drag-target 0.2 --exchange 3

`drag_n` is read, scaled and found damaged or stuck just as `force_n` is. A point has two averages of
the same samples, and is taken once both have settled and each meets its target. Until then the
banner says which is holding things up. The demo takes these options too.

Drag is compared with the same accepted baselines, and has its own drift, gain, uncertainty and
verdict. Less drag is always a gain. The **net** is the force's gain plus the exchange times the
drag's, so 6 N more force for 1 N more drag is a net of 3 N at an exchange of 3. The same gusts move
both, so the net's uncertainty is the plain sum of the force gain's and the exchange times the drag
gain's. The selected point's two gains and its net are shown below the list, and the chart shows drag
along with the drag list.

The saved table gains the columns `drag_n`, `drag_uncertainty_n`, `drag_reference_n`,
`drag_drift_n`, `drag_gain_n`, `drag_gain_uncertainty_n`, `drag_verdict`, `net_n`,
`net_uncertainty_n`, `net_verdict` and `exchange`. A restart may change all three options, but can't
turn drag on or off for a table that has points. The warnings below about a force that settles
slowly or creeps apply to drag too.

## What's proved
The compiler proves these rules for every input. Where part of a job is only tested, the rule says so.

### The log
- A line that gives `moving` is read with its own state and position name.
- A line that leaves `moving` empty takes the state of the line before, and its name unless it gives
  another. The empty cell makes the line damaged only if that state isn't known.
- The state isn't known after a `#` line, or one with the wrong number of cells or an unreadable
  `moving`. It's never carried to a line whose time is before the last readable one, or more than a
  block after it.
- A sample's time, speed, force and drag all come from its own line.

Finding the columns, splitting a line into cells and reading each value are only tested. So are
telling a later header or a `#` line from a sample, carrying the state and the last time from line to
line, and forgetting the state after a header or a garbled time.

### Averages
- A sample that's marked as moving is never added to an average, and it ends the hold. **If the log
  gives the state only now and then, and loses the line that begins a move but leaves no gap of more
  than a block,** the samples of that move aren't marked. They can then give a point and MOVE ON, with
  no warning.
- An average never spans a change of position, a gap, a step back in time, a damaged line or air
  that's more than 5% off speed. It counts just the samples in its time, leaves out the hold's first
  `--settle` seconds and at least a block more, and spans 20 blocks or more. A hold that's begun by
  `m` has the whole wait too.
- A block's force and drag are added up over the same samples, which are just those in its time. A
  reading averages the same blocks for both. It's only made once each has an opening to discard, and
  begins after the longer one. Finding an opening, scaling to the test speed, counting each block for
  the same and passing the averages on to the point are only tested.
- The force counts as stuck from when it has kept one value within a hold for ten blocks' time until
  it changes. That hold gives no point, and nothing is averaged meanwhile. With drag on, the same
  goes for the drag. The banner and the count of such holds are only tested.
- Once the log's clock is found to have restarted, nothing more is measured. Finding that is only
  tested.
- A sample that none of these rules turns away begins or continues a hold, if it's later than the
  last point and the monitor isn't waiting for you to move on. That a steady force then gives a
  reading is only tested.

### The signal
- MOVE ON is shown only while the latest point's uncertainty is within the target, and that point
  isn't rejected. With drag on, the point also has a drag that's within `--drag-target`. That either
  has really settled is **not** proved, and isn't always so (see below).
- It's for the present position. It begins with a point taken there, and ends at a move, a new
  position name, a gap, a step back in time, a damaged line or air that's off speed. A balance that
  sticks after the point was taken doesn't end it. After a restart it carries on from the last saved
  point, and finding that in the log is only tested.
- It needs the log to have been read to its end, and to have grown since the start. It goes once no
  line has been read for 2 s more than a block. No line that's read is passed over. Splitting the log
  into lines, and looking at it ten times a second, are only tested.

### Comparisons
- A comparison is undecided exactly when its gain is no larger than its uncertainty, either way. A
  change in the wrong direction is never called a gain.
- That uncertainty is the root sum of squares of the point's and its baselines', each baseline by
  its weight in the correction. Rounding never lowers it, and adds less than 0.04 N. No run counts
  as more certain than `--repeat`, nor, from three accepted baselines on, than they repeat. Working
  out how well they repeat is only tested.
- A gain or a loss that's no larger than `--repeat` is undecided.
- A correction is provisional exactly when it lacks an accepted baseline on one side. Only accepted
  baselines are used. A point is compared with the straight line between the nearest on each side, to
  0.01 N, or with the nearest as it is if they're all on one side.
- All of that holds for drag, with `--drag-repeat`. More drag is never called a gain, nor less a
  loss, whatever `--better` says.
- The net is the force's gain plus the exchange times the drag's, to the nearest 0.01 N, and its
  uncertainty is the same sum of theirs, rounded up. It's undecided exactly when it's no larger than
  that, and provisional exactly when either of them is. It's never a gain unless the force or the
  drag is one, nor a loss unless one of them is.

### Keys and the table
- Accepting, rejecting or marking changes only that setting of the selected point. No key adds a
  point, removes one or changes a measurement. A new sample never changes a point, accepts one or
  moves the selection. No key affects an old hold while the log is being caught up with. Which key
  does what is only tested.
- Each row of the saved table is given its point's measurement, status and comparison, and with
  drag on, its drag, that comparison and its net. That every point has its row, that each change is
  saved, writing the CSV and showing the same on the screen are only tested.
- Saving the table is the only way in which a file is written, and a save that fails is recorded as
  failed. What a crash leaves on the disk is only tested.

That no two points overlap in time is checked at run time, each time one is added. It isn't proved
that the program never panics.

## What's only tested
Only tests cover the options, the screen and its keys, the table's format, restarts and failing disks.
The same goes for the statistics, which decide where the opening is cut, whether a force is heading
one way, and how uncertain a reading is. They're compared with a slow, plain version, and tried on
simulated holds. That `drag_n` changes nothing without `--drag-target` is only tested too.

## Warnings and limits
An uncertainty is meant as a 95% interval, but stopping at the first moment that it meets the target
flatters it a little. Unsteadiness that's slower than the hold itself can't be seen in it, and only
shows in how the baselines repeat. With few baselines that's poorly known, so a small gain is called
too readily unless you give `--repeat` (see below). The program hasn't been tried on a real tunnel's
data.

### A balance that sticks
A hold is dropped as stuck once `force_n` has kept exactly one value for ten blocks' time, which is
5 s by default. **A shorter freeze isn't noticed,** and nor is one that hasn't yet lasted that long
when the point is taken. A balance that's too coarse to show the gusts counts as stuck too.

### A force that settles slowly
**A force that settles slowly gets MOVE ON too soon,** and the uncertainty doesn't show it. Once the
gusts hide its change, it passes for settled, though it may still have far to go. How fast it dies
away matters much more than how large it was. Each figure is from 240 simulated holds, at 20 samples
a second, with gusts of about 1.7 N and the default target of 0.5 N.

| Time constant | Starts off by | `--block` | Points within their uncertainty | Average error |
|-|-|-|-|-|
| 1.5 s | 5 N | 0.5 | 90% | 0.1 N |
| 6 s | 2 N, or 30 N | 0.5 | 60%, or 75% | 0.4 N, or 0.3 N |
| 10 s | 2, 5 or 30 N | 0.5 | 30% to 40% | 0.7 N |
| 20 s | 5 N | 0.5 | 10% | 1.5 N |
| 60 s | 5 N | 0.5 | 0% | 3.8 N |
| 10 s | 2 or 5 N | 2.5 | 90% | 0.1 N |

The error is toward where the force started, so it can pass for a gain. Either use `--settle`, or
make `--block` at least a quarter of the slowest time constant that you expect. In the last row, a
hold takes 70 to 80 s.

### A force that creeps
A force that's still heading one way isn't settled, unless the halves of its reading differ by less
than half the target. In a quiet tunnel, that catches a rise or fall of any shape. But **gusts can
hide a creep,** since it only shows once the halves differ by more than the force moves from one
block to the next. **`--settle` can't wait a creep out,** as it never ends. These holds are simulated
as above, and each has 30 s after its wait.

| Creep | `--settle` | MOVE ON | Cut short | Ended unsettled |
|-|-|-|-|-|
| None | 0 | 97% | 2% | 1% |
| 0.03 N/s | 0 | 93% | 5% | 2% |
| 0.07 N/s | 0 | 79% | 7% | 14% |
| 0.07 N/s | 60 | 78% | 10% | 12% |
| 0.2 N/s | 0 | 17% | 12% | 71% |
| 0.5 N/s | 0 | 0% | 0% | 100% |

Gusts that last much longer than a block can themselves look like a creep, and a hold that's ended
early may then give no point.

### Choosing `--settle`
Log one long hold after your largest move. Note how far off the force starts, and its time constant,
which is how long it takes to come 63% of the way. Then wait until what's left is about a fifth of
the target, which takes the time constant × ln(5 × offset ÷ target). At the default target, that's
four time constants for 5 N, and six for 30 N. These figures are simulated as above, with the
default block.

| Time constant | Starts off by | `--settle` | Points within their uncertainty | Average hold |
|-|-|-|-|-|
| 10 s | 5 N | 0 | 39% | 31 s |
| 10 s | 5 N | 10 | 30% | 30 s |
| 10 s | 5 N | 20 | 74% | 36 s |
| 10 s | 5 N | 30 | 87% | 46 s |
| 10 s | 5 N | 40 | 92% | 56 s |
| 10 s | 30 N | 30 | 38% | 49 s |
| 10 s | 30 N | 60 | 94% | 76 s |
| 20 s | 5 N | 80 | 91% | 96 s |
| 60 s | 5 N | 240 | 92% | 257 s |

Another 240 holds would move a figure by about three points. A wait that's much too short is no help,
since what's left of the change then hides in the gusts.

### Choosing `--repeat`
Use twice the standard deviation of an unchanged car's runs, after drift. The screen gives that
figure for a selected baseline once three are accepted, so take it from a test that had many. This
is how often a change that does nothing is called a gain or a loss, in 2,000 simulated tests whose
runs are each within ± 0.3 N by their own account, but have a standard deviation of 1 N.

| Accepted baselines | 2 | 3 | 5 | 10 |
|-|-|-|-|-|
| `--repeat 0` | 75% | 26% | 16% | 11% |
| `--repeat 2` | 4% | 3% | 3% | 3% |

## Finer points of the log
### Giving the model's state only now and then
A log may give the model's state only now and then, so long as it gives every change.

    time_s,speed_mps,force_n,moving,position
    11.95,50.01,1490.4,1,flap
    12.00,50.02,1493.1,,
    12.05,49.98,1501.7,0,flap
    12.10,50.00,1506.2,,
    12.15,49.99,1505.8,,

An empty `moving` means the same as on the line before, and on such a line so does an empty
`position`. On a line that gives `moving`, an empty `position` is a position with no name. A time,
speed, force or drag is never filled in.

Lines that leave `moving` empty are damaged until a line has given it. That's so again after a later
header, a line whose `moving` can't be made out, a gap of more than a block or a step back in time,
since a move may have begun there. The banner then says that it's waiting for `moving`. **A loss that
leaves no such gap still isn't noticed,** even if it takes the line that begins a move. So have your
data system repeat the state every second or so, and one bad line won't cost the rest of a position.

### Later headers, notes and comments
A later header names the columns from there on, and if it lacks one, every line is damaged until the
next. A line that can't be read as a sample is taken for a header if two of its cells are the names
of required columns. It never is if it begins with `#`, which just makes it damaged. Nor is it if it
fits a sample: it has the right number of cells, and where the time, speed, force, `moving` and any
watched drag belong there's no such name, and at least one number or empty cell. So a note or a
position may say anything, with two limits:
- A line that doesn't fit a sample passes for a header if its free text has two such cells. **Quote
  a note that has commas in it.**
- A real later header is missed if its line begins with `#`, or happens to fit a sample.
