# Reviews

## 2027-01-07, of 4deedc4
One bug was found. Logs below have 20 samples a second at 50 m/s, and "steady" and "thinned" are as
in the ticket on a log that gives the model's state only now and then. The usual log has `baseline`
steady at 1500, `flap` at 1506 and `baseline` at 1500, each for 30 s after 1 s of movement.

### Bug: a note that names two columns loses the rest of the log
**Input.** The usual log, not thinned, with a drag that's steady at 500 and a `note` column that's
empty but for one line. There the balance drops out for a sample, as the move to `flap` begins. It's
read with `--drag-target 0.2`.

    time_s,speed_mps,force_n,moving,position,drag_n,note
    ...
    31.000,50,,1,flap,,"no reading, force_n, drag_n"

**Right answer.** One damaged line and three points, with `flap` a gain of 6.00 ± 0.03 N. README.md
says that other columns are ignored, and NOTES.md lets only a later header change how the lines after
it are read. This is a sample's line, with the right number of cells. With the note
`"balance dropout"`, the program does give that answer.

**What it did.** It counted 1,240 damaged lines, which is that one and every good line after it, and
saved only the first baseline. A restart gives the same, and good lines that are then added live get
"a line of the log can't be read".

Each of these, at the same place, loses the same two points:
- `31.000,,,1,flap,"speed_mps,force_n"`, with no drag column or option, and a `note` column
- `31.000,50,,1,moving,force_n`, likewise, where the position is called `moving` during the move
- an added line `# zeroed, force_n, drag_n`, with `--drag-target`. Without that option it's just one
  damaged line.

### For the owner to decide
NOTES.md or README.md names each of these gaps. Each was tried, and could hurt. The first matters most.
1. **In a thinned log, losing the line that begins a move gives MOVE ON while the model moves.** Let
   the move to `flap` take 15 s, at a steady 1400 N, and drop the 2 s of lines from 31 s. Live, the
   banner says "MOVE ON, point 2 is 1400.00 ± 0.01 N". That point is saved as a `baseline`, and
   nothing is counted on the screen. Accepted, it turns `flap` from a gain of 6.00 N into 76.42 ±
   204.67 N. It's the same if just that line is cut off after `31` and runs into the next, as
   `3131.050,50,1400.100,,`. The gap does no harm in the whole log, or if the state is repeated every
   second. A gap or a step back in time already ends a hold. Should it also make the state unknown, as
   a garbled line does? That would keep rule 1 here, at the cost in 2.
2. **In a thinned log, one stray line can cost a position.** With that 15 s move, a line
   `# fan trimmed` or a repeated header 4 s into the stay gives 521 damaged lines and no point for
   `flap`. This is the open question in NOTES.md.
3. **A log whose lines end in a bare CR gives no points and no reason,** only NO DATA, since a line
   with no ending is waited for.

These were decided in an earlier ticket, and are still as described:
- A force that settles slowly passes for a gain. Starting 5 N off, with a time constant of 60 s, an
  unchanged car was a gain of 4.13 ± 0.52 N without `--settle`.
- With two baselines and no `--repeat`, a run that differs by 1 N is a gain of 1.00 ± 0.03 N.
- A clock that restarts at 40 s, after a last point from 32.5 s to 42.45 s, isn't noticed. The drift
  correction then spans both clocks.
- A balance that froze 7 s into a hold still gave a point, with 3.5 s of the frozen value in it.
- A closing baseline that hasn't met the target when the log ends gives no point.

### What else was tried, with no fault found
- 300 random logs with gaps, steps back, gusts, freezes and damaged lines, with and without drag and
  `--settle`. Each was read whole, and also thinned with five restarts at random bytes. The tables
  were the same, and all 1,524 points' averages agreed with sums made outside the program.
- 36 odd position names, and negative times and forces, through a save and two restarts. Logs with
  CRLF, a byte order mark, quoted or padded cells, and the same content twice. Extreme options.
- A table that's cut short, reached through a link, removed or changed while in use, or is the log
  itself. A log that's linked or replaced. SIGHUP, SIGTERM, SIGKILL and a closed terminal.
- The screen from 1 by 1 to 700 by 20, every option at 80 by 24, stray keys, and the demo.
- 10,000 points in 3 million lines (5 s), 3 million samples in one hold (3 s), 500 extra columns,
  a 100 MB line, and forces at the limit.
