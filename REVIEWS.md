# Reviews

## 2027-01-08, at 7c5a345
One bug, about speed. No wrong answer or panic was found, beyond the gaps below.

Tried on the built program: 25 values of `replaced`; the ticket's bearing, alone and on a shared peak;
the week of a change; 52 odd readings (encodings, line ends, quotes, notes that look like headings,
odd times and file names); copies and corrected exports; links; the list written into its own folder;
the largest values; the ends of the calendar; a 500 MB archive; and up to 65,520 readings from one
sensor. Not tried: a subfolder that can't be read, or a file that's replaced during a run.

### Bug: `list` takes minutes when a sensor is read often
**Input.** example/plant.json, and 13 weeks of readings from SAG1-PINION alone, at 955 to 965 rpm and
78 to 82% load, as an online monitor would give of a steady mill. Each has 1,600 lines at 0.25 Hz, and
about 27 peaks: 1 to 3x of the motor shaft, the pinion shaft and the pinion bearing's outer race, the
gearbox's mesh, 1 to 6x of the girth gear's mesh, and two pinion sidebands to each side of the first three.

**Right.** Seconds, in rough proportion to the number of files. SPEC.md is for engineers with more
readings than they can study, and README.md gives 6 s for 26,280 larger files.

**Seen.** Twice the readings take four times as long, nearly all on one of the four cores. These times
are for one sensor:

| A reading every | Files | `readings` | `list` |
|-|-|-|-|
| 60 minutes | 2,184 | 0.2 s | 0.2 s |
| 10 minutes | 13,104 | 0.9 s | 4.5 s |
| 5 minutes | 26,208 | 1.6 s | 19 s |
| 2 minutes | 65,520 | 4.5 s | 131 s |

The 5-minute folder takes 2 s with `--week` set to its first week, which has no history.

### For the owner to decide
The first two use the example's Ball 2, with a reading each Wednesday up to 2025-06-25, at 180 rpm and
0.25 Hz. Its peak at 27.75 Hz fits both bearings, and the inboard one is `"replaced": "2025-06-10"`.
1. **The ticket's own fault remains on a shared peak.** With 2.4, 2.4, 2.4, 0.15, 0.15 and 0.8 mm/s,
   the new bearing is `normal`, -66%, and nothing says that this is against the old one's readings. On
   a peak of its own, it's `growing`, +433%. This is the open question in NOTES.md.
2. **Replacing the wrong bearing can clear the one that's failing.** With 0.2, 0.2, 0.2, 0.2, 0.6, 0.7
   and 0.85 mm/s, and no date, both are `growing`, +325%. With the date, both are `normal`, +41%, though
   the outboard one wasn't touched. The ticket says that it keeps its whole history, and NOTES.md
   allows this. A growth for each component would settle both cases, but give up rule 8 there.
3. **In the week of a change, the old part can hide a bad new one.** A bearing gives 3.0 mm/s on Monday,
   is replaced on Tuesday, and gives 2.9 on Friday. The list says `danger` and "replaced on", and cites
   only Monday's peak, so it reads as already mended. NOTES.md allows this.
4. **A week of only unreadable files brings back an old list.** With one good reading on 2025-06-18,
   and a dead sensor's on 06-25 and 07-02, `list` shows the week of 06-16, with the bearing "Measured,
   with no peak". Only the heading's date and the count of unreadable files hint at it. NOTES.md says
   that an unreadable file belongs to no week.
5. **A link to a reading outside the folder isn't read.** It's "unreadable: access is denied", though
   `peaks` reads it, and standard error advises editing package.stet. A link to a file inside the folder
   is read, and a linked subfolder is one unreadable file. README.md doesn't mention links.
6. **A near miss can be left off the page.** A 2.9 mm/s peak two resolutions from a bearing's outer race,
   as a wrong recorded speed would give, fits nothing. If another of the week's readings has a stronger
   unmatched peak, only that reading is shown, and the bearing is "Measured, with no peak". NOTES.md
   allows each step.

### What's called proved
README.md said that it's proved that a component whose peaks grow can only be passed by another whose
peaks did. `getting_worse_never_moves_down` only compares peaks of readings with equal headers, and a
header holds its spectrum's checksum. So it covers adding readings to a week, and says nothing of a
component whose peak has grown within a reading. That case is tested, and README.md now says so.
