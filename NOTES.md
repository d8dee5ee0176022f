# Notes

## Open questions
- **What are the mine's alert and danger levels?** The spec gives none. The defaults are
  placeholders, and the plant file can set them for each component.
- **What do the instruments export?** The spec names no format, so README.md defines one.
- **Is the recorded speed exact enough?** A peak fits only within the instrument's resolution, as the
  spec says. A speed that's 0.1% out moves a 500 Hz peak by 0.5 Hz, and may leave it unmatched.
- **Should an ambiguous peak count against a component?** It counts against each one that it fits,
  and is marked. Otherwise a fault in one of two identical bearings would never be listed.
- **Should sidebands and electrical frequencies be matched?** The spec names only peaks and their
  multiples, so these show as unmatched, or count against a component that they happen to fit.
- **Should compared readings have a similar speed too?** The spec asks only for similar load. On a
  variable-speed mill, running much faster can look like growth.

## Rules that must always hold
1. Expected frequencies always scale with the speed recorded for that reading.
2. A peak that fits two components within the instrument's resolution is marked ambiguous, and is
   never blamed on one of them alone.
3. Every reading is counted once, as used, stopped, unsteady or unreadable.
4. Growth is only measured against earlier readings from the same sensor under similar load.
5. A component at its danger level is never ranked below one that isn't, and getting worse never
   moves a component down the list.
6. Every ranked component cites peaks that are really in this week's used readings.
7. A component that wasn't measured is never passed off as healthy.

## Other rules
- A peak is a crest of at least `min_peak` that's four times the median of the 32 lines to each side.
  A crest at the drive's lowest alert level is always a peak. A spectrum's end lines never are.
- A peak exactly one resolution away still fits.
- Any component of a drive can cause a peak at any of its sensors. A pair of gears is one component.
- A damaged file is unreadable whatever its speed. After that, stopped comes before unsteady.
- A reading is also unreadable if its sensor is unknown, its time is over a day in the future, its
  spectrum is flat while the drive runs steadily, or its lines are over 1.5 resolutions apart.
- Readings with the same sensor, time, resolution and number of lines are copies. The first by file
  name stands, and the others are unreadable. `peaks` sees one file, so it can't tell.
- A number with a point, in a file with semicolons, is unreadable, since 1.200 may mean 1200.
- Values are refused above 100,000 rpm, 1,000,000 Hz, 10,000 mm/s or 1000% load, and rounded to 3, 6,
  4 and 2 decimal places. At most 100 multiples are matched.
- A reading's week goes by the date as written in its file. An unreadable file belongs to no week.
- Growth is measured from no lower than `min_peak`. With no comparable reading it's "unknown", and
  the peak is rated by severity alone. One comparable reading is enough.
- In a tie, a peak that isn't ambiguous goes first, and then the plant file's order decides.
- A component that's above normal cites up to five peaks, with at most one for each sensor and
  expected frequency. A normal one cites its worst.
- Each sensor shows up to five unmatched peaks, from the week's reading that has the strongest.
- A component is "not measured" if one of its fundamental frequencies was outside all of the week's
  used spectra. It can be ranked as well, by the peaks that were seen.
