# Notes

## Open questions about the spec
- **Where do samples come from?** The spec doesn't say. The program follows a CSV log that the
  tunnel's data system appends to, and trusts its `moving` column.
- **Which force, and which way is a gain?** One force channel is watched. More is better, as for
  downforce, unless the operator says that less is, as for drag.
- **What of a gain that exactly equals its uncertainty?** The spec only covers a smaller one. Both
  are rounded to 0.01 N, so a tie is called undecided too.

## Rules that must always hold
1. A sample taken while the model moves never enters an average.
2. I'm told to move on only when the reading has settled and is as certain as I asked.
3. A gain that's smaller than its uncertainty is labeled undecided.
4. A drift correction is provisional until there's an accepted baseline on each side of the point.
5. A baseline that I haven't accepted has no effect on any comparison.
6. A key changes only the point that I selected, and never a measurement.
7. A point that was saved is never lost or counted twice, even after a crash.
