# Notes

## Open questions
None.

## Rules that must always hold
1. Expected frequencies always scale with the speed recorded for that reading.
2. A peak that fits two components, within the instrument's resolution or the wider reach of whole
   rpm, is marked ambiguous, and is never blamed on one of them alone.
3. Every reading is counted once, as used, stopped, unsteady or unreadable.
4. Growth is only measured against earlier readings from the same sensor under similar load, and
   of similar resolution: the coarser is at most 1.25 times the finer.
5. A component at its danger level is never ranked below one that isn't. A component that got
   worse can be passed, but only by another that did. Ranks go by peaks alone.
6. Every ranked component cites peaks that are really in this week's used readings.
7. A component that wasn't measured is never passed off as healthy. It's "Measured, with no peak"
   only if every sensor of its drive had a used reading that week, and no line near its covered
   frequencies reached half the alert level of its `limits`.
8. One peak shows the same growth wherever it's cited.
9. A peak never shows growth above zero if it's no stronger than the median at one of its frequencies,
   in each of its components' histories that gives one. A new part's history is its own readings.
10. `min_crest` never loses a peak.
11. In a given week, asking for sidebands never lowers any component's `alert` or `danger` grade.
12. A peak that fits a pair's mesh is always rated, for that pair, by its `limits`.
13. A family's count and total are exactly those of its peaks in the named reading, which resolves
    that wheel.
14. A new part's growth, at its sidebands too, is measured only against readings dated after the day
    it was `replaced`. The one exception is a peak that fits another component too, by rule 8.
    The old part, and the drive's other components, keep their whole history.
15. A date of replacement never changes which components are graded `alert`, or which are graded
    `danger`.
16. A date of replacement never changes the list of a week that ended before that day.
17. With whole rpm, a peak fits whatever it would at any true speed within half an rpm, rounding aside.
18. A date of replacement never lowers the grade of a component that has none.
19. A component above `normal` always cites a peak as strong as any that fits it that week.

## Other rules
- A peak is a crest of at least `min_peak` that's four times the median of the 32 lines to each side.
  A crest at the drive's lowest alert level is always a peak. A spectrum's end lines never are.
  The sideband alert level of a pair that has sidebands counts toward that lowest level.
- A peak at the very edge of a frequency's reach still fits, and none further does. A recorded speed
  that's 0.1% out moves a 500 Hz frequency by 0.5 Hz, and may leave its peak unmatched.
- Only the `rpm` row decides whether a speed is whole. `rpm_min` and `rpm_max` don't.
- An ambiguous peak counts against each component that it fits, by that component's own limits.
- Electrical frequencies aren't matched, and nor are any sidebands but those that a gear pair asks
  for. They show as unmatched, or count against a component that they happen to fit.
- A pair with 0 sidebands may give `sideband_limits`, which are checked and have no effect.
- A sideband's frequency is rounded once, as a sum, to a millionth of a Hz. Whether a wheel is
  resolved goes by its shaft's rotation frequency, rounded in the same way.
- `peaks` lists a pair's fits in this order: mesh, the `from` shaft's sidebands, the `to` shaft's,
  each from the lowest up.
- Compared readings needn't have a similar speed, so running much faster can look like growth.
- Any component of a drive can cause a peak at any of its sensors, and the plant file doesn't say
  which sensor hears which part. A pair of gears is one component.
- A damaged file is unreadable whatever its speed. After that, stopped comes before unsteady.
- A reading is also unreadable if its sensor is unknown, its time is over a day in the future, or
  its lines are over 1.5 resolutions apart.
- Readings with the same sensor, time, speeds, load, resolution and spectrum are copies. The first by
  file name stands, and the others are unreadable. `peaks` sees one file, so it can't tell. A
  corrected export isn't a copy, so the wrong one counts until it's removed. `180` and `180.0` are
  the same speed here, so the copy that stands decides the reach.
- Spectra that share a sensor's name share its history, so each axis needs a name of its own.
- Each file is read whole, so a large archive in the folder takes a few times its size in memory.
- A reading's separator is the one in its `hz,mm_s` row: a comma, a semicolon, a tab or a bar. Other
  rows may have stray quotes, but a cell that opens with one has to close it.
- A file needn't end with a line break, so one that's cut inside its last number is read with the
  digits that are left.
- A number with a point, in a file with semicolons, is unreadable, since 1.200 may mean 1200.
- Values are refused above 100,000 rpm, 1,000,000 Hz, 10,000 mm/s or 1000% load, and rounded to 3, 6,
  4 and 2 decimal places. At most 100 multiples are matched.
- A reading's week goes by the date as written in its file. An unreadable file belongs to no week.
- Growth is measured from no lower than `min_peak`, and is +0% if a peak and its baseline are both
  under that. One comparable reading is enough.
- A frequency that no comparable reading covered is left out of a peak's baseline. If that leaves
  none, growth is "unknown", and the peak is rated by severity alone.
- `replaced` can't be `null`. Replacing a shaft doesn't replace its bearings or gears.
- In the week of a change, the old and the new part are one component, with one rank. Of their peaks
  at one sensor and expected frequency, only the worst is cited, besides the week's strongest.
- A replacement may raise the growth of another component, on a peak that the two share. Moving or
  removing the date may take that back.
- A citation names its component's nearest frequency, though the median that it gives may be that of
  another which the peak fits.
- A pair's citation names the mesh if the peak fits it, and otherwise the nearest sideband, with the
  order of `peaks` settling a tie. So it may name an unresolved wheel's sideband for a peak that's
  rated by `sideband_limits`, because it fits the other wheel's too.
- In a tie, a peak that isn't ambiguous goes first, and then the plant file's order decides.
- A component that's above normal cites up to five peaks, with at most one for each sensor and
  expected frequency, and then perhaps its strongest. That goes by exact strengths, so it may be shown
  with the same figure as another. A normal component cites its worst.
- Each sensor shows up to five unmatched peaks, from the week's reading that has the strongest.
- A component is "not measured" if one of its fundamental frequencies was outside all of the week's
  used spectra. Otherwise it is if any sensor of its drive had no used reading that week, and its
  line names those sensors in the plant file's order. It can be ranked as well, by the peaks seen.
  Sidebands aren't fundamental frequencies.
- Of equally strong lines, "Strong, with no peak" names the one in the first file by name, and then
  at the lowest expected frequency. A line that's near two components' frequencies is named for each
  that it's strong for, and isn't marked ambiguous.
- A family counts peaks, so two that fit one sideband make a family. A peak that fits both wheels of
  a pair counts for both, and is only ambiguous if it fits another component.
- Families are compared by their exact totals, which are rounded down when they're shown. Of equal
  ones, "Sidebands" names the one in the first file by name, and then about the lowest multiple.
