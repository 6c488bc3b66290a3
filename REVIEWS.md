# Reviews

## 2027-01-07, of 4deedc4
One bug was found. Logs below have 20 samples a second at 50 m/s, and "steady" and "thinned" are as
in the ticket on a log that gives the model's state only now and then. The usual log has `baseline`
steady at 1500, `flap` at 1506 and `baseline` at 1500, each for 30 s after 1 s of movement.

### Bug: a note that names two columns loses the rest of the log
**Input.** The usual log, not thinned, with a drag that's steady at 500 and a `note` column that's
empty but for one line. There the balance drops out for a sample, as the move to `flap` begins. It's
read with `--drag-target 0.2`.

    time_s,speed_mps,force_n,moving,position,drag_n,note
    ...
    31.000,50,,1,flap,,"no reading, force_n, drag_n"

**Right answer.** One damaged line and three points, with `flap` a gain of 6.00 ± 0.03 N. README.md
says that other columns are ignored, and NOTES.md lets only a later header change how the lines after
it are read. This is a sample's line, with the right number of cells. With the note
`"balance dropout"`, the program does give that answer.

**What it did.** It counted 1,240 damaged lines, which is that one and every good line after it, and
saved only the first baseline. A restart gives the same, and good lines that are then added live get
"a line of the log can't be read".

Each of these, at the same place, loses the same two points:
- `31.000,,,1,flap,"speed_mps,force_n"`, with no drag column or option, and a `note` column
- `31.000,50,,1,moving,force_n`, likewise, where the position is called `moving` during the move
- an added line `# zeroed, force_n, drag_n`, with `--drag-target`. Without that option it's just one
  damaged line.

### For the owner to decide
NOTES.md or README.md names each of these gaps. Each was tried, and could hurt. The first matters most.
1. **In a thinned log, losing the line that begins a move gives MOVE ON while the model moves.** Let
   the move to `flap` take 15 s, at a steady 1400 N, and drop the 2 s of lines from 31 s. Live, the
   banner says "MOVE ON, point 2 is 1400.00 ± 0.01 N". That point is saved as a `baseline`, and
   nothing is counted on the screen. Accepted, it turns `flap` from a gain of 6.00 N into 76.42 ±
   204.67 N. It's the same if just that line is cut off after `31` and runs into the next, as
   `3131.050,50,1400.100,,`. The gap does no harm in the whole log, or if the state is repeated every
   second. A gap or a step back in time already ends a hold. Should it also make the state unknown, as
   a garbled line does? That would keep rule 1 here, at the cost in 2.
2. **In a thinned log, one stray line can cost a position.** With that 15 s move, a line
   `# fan trimmed` or a repeated header 4 s into the stay gives 521 damaged lines and no point for
   `flap`. This is the open question in NOTES.md.
3. **A log whose lines end in a bare CR gives no points and no reason,** only NO DATA, since a line
   with no ending is waited for.

These were decided in an earlier ticket, and are still as described:
- A force that settles slowly passes for a gain. Starting 5 N off, with a time constant of 60 s, an
  unchanged car was a gain of 4.13 ± 0.52 N without `--settle`.
- With two baselines and no `--repeat`, a run that differs by 1 N is a gain of 1.00 ± 0.03 N.
- A clock that restarts at 40 s, after a last point from 32.5 s to 42.45 s, isn't noticed. The drift
  correction then spans both clocks.
- A balance that froze 7 s into a hold still gave a point, with 3.5 s of the frozen value in it.
- A closing baseline that hasn't met the target when the log ends gives no point.

### What else was tried, with no fault found
- 300 random logs with gaps, steps back, gusts, freezes and damaged lines, with and without drag and
  `--settle`. Each was read whole, and also thinned with five restarts at random bytes. The tables
  were the same, and all 1,524 points' averages agreed with sums made outside the program.
- 36 odd position names, and negative times and forces, through a save and two restarts. Logs with
  CRLF, a byte order mark, quoted or padded cells, and the same content twice. Extreme options.
- A table that's cut short, reached through a link, removed or changed while in use, or is the log
  itself. A log that's linked or replaced. SIGHUP, SIGTERM, SIGKILL and a closed terminal.
- The screen from 1 by 1 to 700 by 20, every option at 80 by 24, stray keys, and the demo.
- 10,000 points in 3 million lines (5 s), 3 million samples in one hold (3 s), 500 extra columns,
  a 100 MB line, and forces at the limit.

## 2027-01-07, of 8efee14
This looked where the review above didn't, and found two more bugs. The code hasn't changed since, so
that review's bug and questions still stand. Each input is the usual log with another force for
`flap`, read with no options and with all points accepted. `t` is the time since the model stopped.

### Bug 1: a force that's still climbing counts as settled, unless the climb is a straight line
**Input.** The force for `flap` is 1500 + 5·exp(−t) + 0.07·t, alternating 0.1 N either side as a
steady one does. That's a 5 N upset with a time constant of two blocks, and a creep that never stops.

**Right answer.** SETTLING throughout, no point for `flap`, and one hold that ended unsettled.
NOTES.md says that a force that's still heading one way isn't settled, unless it moves by less than
half the target, 0.25 N, from one half of the reading to the other. No gusts hide this creep. With
1500 + 0.07·t alone, the program does give that answer.

**What it did.** It showed "MOVE ON, point 2 is 1500.58 ± 0.36 N", and saved a gain of 0.58 ± 0.37 N,
bracketed. The halves of that reading, from 35 s to 44.95 s, differ by 0.30 N. The force was 1502.1 N
by the end of the stay. A drag of that shape, with `--drag-target 0.5`, passes too.

A climb that gets steeper also passes, however large it is:
- 1500 + 0.007·t² gave MOVE ON at 1500.27 ± 0.48 N, with halves 0.38 N apart. It went on to 1506.3 N.
- 1500 + 0.05·t² climbs 45 N and never levels off. The banner said AVERAGING, and it was saved as a
  point that's cut short, of 1514.72 ± 22.47 N, with halves 21.7 N apart. NOTES.md says that a hold
  that ends unsettled gives no point, and the straight 1500 + 1.5·t gives none.

### Bug 2: a burst of faster samples moves the average but not its uncertainty, for a false gain
**Input.** The force for `flap` is 1500 + 1.2·sin(2π·t), to three places, which is an unchanged car
that shakes once a second. From 37 s up to 37.5 s the log has 1,000 samples a second in place of 20,
as when a data system makes a triggered capture. Nothing says that the rate has to be even.

**Right answer.** `flap` is undecided, with a force that's within its uncertainty of 1500 N. With
either rate throughout, the program gives 1500.00 ± 0.37 N, undecided.

**What it did.** It showed "MOVE ON, point 2 is 1500.54 ± 0.37 N", and saved a gain of 0.54 ± 0.38 N,
bracketed, with no warning. With the burst half a second later, it saved a loss of the same size.

It's the same with random gusts of 1.7 N. Of 200 holds at an even rate, 188 were within their
uncertainty, which README.md calls a 95% interval. With one such burst of 1 s in each hold, just 106
were. All 200 met the target of 0.5 N, and the worst was 1.79 N off.

### For the owner to decide
- **In gusts, even a straight creep usually gives a point.** This is near the limit that rule 2 names,
  though README.md's figures are only for a force that does settle. Of 200 holds of 30 s with gusts of
  1.7 N, a creep of 0.07 N/s met the target in 157. One of 0.2 N/s, or 6 N in the stay, met it in 32
  and gave 129 more points that were cut short. No `--settle` waits out a creep.

### What else was tried, with no fault found
- 120 random logs with drag, each with up to 80 random keys sent at once, and then a restart. They
  varied `--speed`, `--better`, both repeats and `--exchange`, and had negative and Unix times. Every
  status matched a model of the keys, and 736 comparisons agreed with sums made outside the program.
- 3,005 names made of quotes, separators, formula signs and control characters, through two restarts.
- Two monitors on one table, a table's folder that's taken away and put back, and its permissions.
  `-`, `/dev/stdout` or an empty path as a file, and redirected input or output.
- Pasted text, Alt and Ctrl keys, terminal replies, Ctrl-C just after a decision, and 6,000 keys at
  once. Rejecting a live point, measuring again and restarting.
- Speeds of 0, 5e-324 and ±1.7e308, and the drag screen at 80 by 24 with numbers that don't fit.
