# Notes

## Open questions
- **What are the mine's alert and danger levels?** The spec gives none. The defaults are
  placeholders, and the plant file can set them for each component.
- **What do the instruments export?** The spec names no format, so README.md defines one.
- **Is the recorded speed exact enough?** A peak fits only within the instrument's resolution, as the
  spec says. A speed that's 0.1% out moves a 500 Hz peak by 0.5 Hz, and may leave it unmatched.
- **Should an ambiguous peak count against a component?** It counts against each one that it fits,
  and is marked. Otherwise a fault in one of two identical bearings would never be listed.

## Rules that must always hold
1. Expected frequencies always scale with the speed recorded for that reading.
2. A peak that fits two components within the instrument's resolution is marked ambiguous, and is
   never blamed on one of them alone.
3. Every reading is counted once, as used, stopped, unsteady or unreadable.
4. Growth is only measured against earlier readings from the same sensor under similar load.
5. A component at its danger level is never ranked below one that isn't, and getting worse never
   moves a component down the list.
6. Every ranked component cites peaks that are really in this week's used readings.
7. A component that wasn't measured is never passed off as healthy.
