# Notes

## Open questions
None.

## Rules that must always hold
1. Expected frequencies always scale with the speed recorded for that reading. With whole rpm, a peak
   fits whatever it would at any true speed within half an rpm, rounding aside.
2. A peak that fits two components, within the instrument's resolution or the wider reach of whole
   rpm, is marked ambiguous, and is never blamed on one of them alone.
3. Every reading is counted once, as used, stopped, unsteady or unreadable.
4. Growth is only measured against earlier readings from the same sensor under similar load, and
   of similar resolution: the coarser is at most 1.25 times the finer.
5. A component at its danger level is never ranked below one that isn't. A component that got
   worse can be passed, but only by another that did. Ranks go by peaks alone.
6. Every ranked component cites peaks that are really in this week's used readings. One above `normal`
   always cites a peak as strong as any that fits it that week.
7. A component that wasn't measured is never passed off as healthy. It's "Measured, with no peak"
   only if every sensor of its drive had a used reading that week, and no line near its covered
   frequencies reached half the alert level of its `limits`.
8. One peak shows the same growth wherever it's cited.
9. A peak never shows growth above zero if it's no stronger than the median at one of its frequencies,
   in each of its components' histories that gives one.
10. `min_crest` never loses a peak.
11. In a given week, asking for sidebands never lowers any component's `alert` or `danger` grade.
12. A peak that fits a pair's mesh is always rated, for that pair, by its `limits`.
13. A family's count and total are exactly those of its peaks in the named reading, which resolves
    that wheel.
14. A new part's growth, at its sidebands too, is measured only against readings dated after the day
    it was `replaced`. The one exception is a peak that fits another component too, by rule 8.
15. A date of replacement never changes which components are graded `alert`, or which are graded
    `danger`, and never lowers the grade of a component that has none.
16. A date of replacement never changes the list of a week that ended before that day.

## Other rules
- A peak is a crest of at least `min_peak` that's four times the median of the 32 lines to each side.
  A crest at the drive's lowest alert level is always a peak. The sideband alert level of a pair that
  has sidebands counts toward that lowest level.
- A peak at the very edge of a frequency's reach still fits, and none further does.
- A pair with 0 sidebands may give `sideband_limits`, which are checked and have no effect.
- A sideband's frequency is rounded once, as a sum, to a millionth of a Hz. Whether a wheel is
  resolved goes by its shaft's rotation frequency, rounded in the same way.
- `peaks` lists a pair's fits in this order: mesh, the `from` shaft's sidebands, the `to` shaft's,
  each from the lowest up.
- A damaged file is unreadable whatever its speed. After that, stopped comes before unsteady.
- A reading is also unreadable if its sensor is unknown, its time is over a day in the future, or
  its lines are over 1.5 resolutions apart.
- Readings with the same sensor, time, speeds, load, resolution and spectrum are copies. The first by
  file name stands, and the others are unreadable. `peaks` sees one file, so it can't tell. `180` and
  `180.0` are the same speed here, so the copy that stands decides the reach.
- A reading's separator is the one in its `hz,mm_s` row: a comma, a semicolon, a tab or a bar. Other
  rows may have stray quotes, but a cell that opens with one has to close it.
- A number with a point, in a file with semicolons, is unreadable, since 1.200 may mean 1200.
- A reading's week goes by the date as written in its file.
- Growth is measured from no lower than `min_peak`, and is +0% if a peak and its baseline are both
  under that. One comparable reading is enough.
- A frequency that no comparable reading covered is left out of a peak's baseline. If that leaves
  none, growth is "unknown", and the peak is rated by severity alone.
- `replaced` can't be `null`. Replacing a shaft doesn't replace its bearings or gears.
- A replacement may raise the growth of another component, on a peak that the two share. Moving or
  removing the date may take that back.
- A citation names a pair's mesh if the peak fits it, and otherwise its component's nearest frequency,
  with the order of `peaks` settling a tie. The median that it gives, and the limits that the peak is
  rated by, may come from another frequency that the peak fits, such as the other wheel's sideband.
- A component that's above normal cites up to five peaks, with at most one for each sensor and
  expected frequency, and then perhaps its strongest. That goes by exact strengths, so it may be shown
  with the same figure as another. A normal component cites its worst.
- Of equally strong lines, "Strong, with no peak" names the one in the first file by name, and then
  at the lowest expected frequency. A line that's near two components' frequencies is named for each
  that it's strong for, and isn't marked ambiguous.
- A family counts peaks, so two that fit one sideband make a family. A peak that fits both wheels of
  a pair counts for both, and is only ambiguous if it fits another component.
- Families are compared by their exact totals, which are rounded down when they're shown. Of equal
  ones, "Sidebands" names the one in the first file by name, and then about the lowest multiple.
