# Reviews

## 2027-01-08, at 7c5a345
One bug, about speed. No wrong answer or panic was found, beyond the gaps below.

Tried on the built program: 25 values of `replaced`; the ticket's bearing, alone and on a shared peak;
the week of a change; 52 odd readings (encodings, line ends, quotes, notes that look like headings,
odd times and file names); copies and corrected exports; links; the list written into its own folder;
the largest values; the ends of the calendar; a 500 MB archive; and up to 65,520 readings from one
sensor. Not tried: a subfolder that can't be read, or a file that's replaced during a run.

### Bug: `list` takes minutes when a sensor is read often
**Input.** example/plant.json, and 13 weeks of readings from SAG1-PINION alone, at 955 to 965 rpm and
78 to 82% load, as an online monitor would give of a steady mill. Each has 1,600 lines at 0.25 Hz, and
about 27 peaks: 1 to 3x of the motor shaft, the pinion shaft and the pinion bearing's outer race, the
gearbox's mesh, 1 to 6x of the girth gear's mesh, and two pinion sidebands to each side of the first three.

**Right.** Seconds, in rough proportion to the number of files. SPEC.md is for engineers with more
readings than they can study, and README.md gives 6 s for 26,280 larger files.

**Seen.** Twice the readings take four times as long, nearly all on one of the four cores. These times
are for one sensor:

| A reading every | Files | `readings` | `list` |
|-|-|-|-|
| 60 minutes | 2,184 | 0.2 s | 0.2 s |
| 10 minutes | 13,104 | 0.9 s | 4.5 s |
| 5 minutes | 26,208 | 1.6 s | 19 s |
| 2 minutes | 65,520 | 4.5 s | 131 s |

The 5-minute folder takes 2 s with `--week` set to its first week, which has no history.

### For the owner to decide
The first two use the example's Ball 2, with a reading each Wednesday up to 2025-06-25, at 180 rpm and
0.25 Hz. Its peak at 27.75 Hz fits both bearings, and the inboard one is `"replaced": "2025-06-10"`.
1. **The ticket's own fault remains on a shared peak.** With 2.4, 2.4, 2.4, 0.15, 0.15 and 0.8 mm/s,
   the new bearing is `normal`, -66%, and nothing says that this is against the old one's readings. On
   a peak of its own, it's `growing`, +433%. This is the open question in NOTES.md.
2. **Replacing the wrong bearing can clear the one that's failing.** With 0.2, 0.2, 0.2, 0.2, 0.6, 0.7
   and 0.85 mm/s, and no date, both are `growing`, +325%. With the date, both are `normal`, +41%, though
   the outboard one wasn't touched. The ticket says that it keeps its whole history, and NOTES.md
   allows this. A growth for each component would settle both cases, but give up rule 8 there.
3. **In the week of a change, the old part can hide a bad new one.** A bearing gives 3.0 mm/s on Monday,
   is replaced on Tuesday, and gives 2.9 on Friday. The list says `danger` and "replaced on", and cites
   only Monday's peak, so it reads as already mended. NOTES.md allows this.
4. **A week of only unreadable files brings back an old list.** With one good reading on 2025-06-18,
   and a dead sensor's on 06-25 and 07-02, `list` shows the week of 06-16, with the bearing "Measured,
   with no peak". Only the heading's date and the count of unreadable files hint at it. NOTES.md says
   that an unreadable file belongs to no week.
5. **A link to a reading outside the folder isn't read.** It's "unreadable: access is denied", though
   `peaks` reads it, and standard error advises editing package.stet. A link to a file inside the folder
   is read, and a linked subfolder is one unreadable file. README.md doesn't mention links.
6. **A near miss can be left off the page.** A 2.9 mm/s peak two resolutions from a bearing's outer race,
   as a wrong recorded speed would give, fits nothing. If another of the week's readings has a stronger
   unmatched peak, only that reading is shown, and the bearing is "Measured, with no peak". NOTES.md
   allows each step.

### What's called proved
README.md said that it's proved that a component whose peaks grow can only be passed by another whose
peaks did. `getting_worse_never_moves_down` only compares peaks of readings with equal headers, and a
header holds its spectrum's checksum. So it covers adding readings to a week, and says nothing of a
component whose peak has grown within a reading. That case is tested, and README.md now says so.

## 2027-01-08, second review, at 48bb427
Two bugs: a false alarm, and a small one in reading notes. No panic. The first review's bug and gaps
still stand, and aren't repeated.

Tried on the built program: 500 drawn plants, with gear trains, sidebands and replaced parts, against a
separate model in exact fractions (every rank, grade, score and family agreed); steady machines whose
recorded speed is rounded; 22 odd plant files; 22 odd notes; linked, relative and Latin-1 paths; `peaks`
from a pipe; 900 runs while files were rewritten, renamed and removed; 480 sensors; spectra of 409,600
lines; a risen noise floor; and a 4 GB archive. Not tried: a subfolder that's refused by its permissions.

### Bug 1: a steady gear is `growing` or `alert` when speeds are recorded in whole rpm
**Input.** example/plant.json, and a reading each Wednesday from 2025-06-04 to 06-25, at 80% load, with
6,400 lines at 0.0625 Hz, a floor of 0.01 mm/s, and one peak.
- A: SAG1-GEARBOX, with `rpm` 960, `rpm_min` 959 and `rpm_max` 961, as in README.md's sample. The mesh is
  1.2 mm/s every week. It's at 368.125 Hz in the first three (a true 960.3 rpm), and 368 Hz in the last.
- B: BALL2-PINION, with all three speeds 180. The mesh is 1.5 mm/s every week. It's at 63 Hz in the first
  three, and 63.1875 Hz in the last (a true 180.45 rpm).

**Right.** Neither gear is above `normal`. No peak changed in strength, each is well under its pair's
alert level of 2.8, and each speed is right to its last digit. The owner has called this wrong before, in
the ticket "A peak that never changed is listed as growing". NOTES.md says only that a speed that's a
little out may leave a peak unmatched, and README.md gives false growth as a limit only for things that
the plant file doesn't list.

**Seen.**
- A: the gearbox is first, as `growing`, 5.14, "+1100% from under 0.100 mm/s, the median of 3 earlier
  readings", though all three had that peak at 1.2.
- B: the girth gear is first, as `alert`, 22.50, +1400%, for "1x tooth mesh + 1x mill".

It's common. I drew 50 folders of 13 weekly readings from those two sensors, at 900 to 990 and 179 to
181 rpm, with peaks that never change. These many lists had something `growing` or `alert`:

| Resolution | Mesh peaks | Whole rpm | Tenths of an rpm |
|-|-|-|-|
| 0.0625 Hz | 1x | 29, of which 8 had an `alert` | 0 |
| 0.25 Hz | 1x | 0 | 0 |
| 0.25 Hz | 1x to 3x | 35 | 0 |

Each step follows a written rule, and the owner has settled that a peak fits only within the resolution.
So a fix may need the owner's word on which rule gives way.

### Bug 2, small: a note with an inch mark inside quotes loses the reading
**Input.** Any good reading, with `note,"6"" shaft" worn` as its first row.

**Right.** It's used. README.md says that other rows are ignored, and NOTES.md asks only that a cell which
opens with a quote closes it. This one does, and `note,"Norte" side` is read.

**Seen.** "unreadable: there's text after a cell's closing quote, on line 1".

### For the owner to decide
The first three use SAG1-PINION at 960 rpm and 0.25 Hz, for the week of 2025-06-23.

7. **Watching a bearing more closely can clear it.** Its outer race gives 0.2 mm/s for 11 weeks, then 0.6
   for a week, and then 0.85. With one reading a week, it's `growing`, +325%. If the week at 0.6 is read
   twice a day, as it might be after a warning, it's `normal`, +41%. The median counts readings, not weeks.
8. **The week's strongest peak can be missing from the page.** The outer race goes from 0.3 to 2.6 mm/s at
   60% load on Monday. On Friday it gives 15 mm/s at 85% load, which has no history. The list says `danger`
   at 2.600, just over the limit of 2.5, and never mentions 15 or Friday's file, whose score is lower.
9. **Mending a dead sensor makes a sound drive `growing`.** For 7 of the last 12 weeks it gave only noise,
   up to 0.02 mm/s, which passes for live. Once it's mended, the girth gear's usual 2 mm/s is +1900%, and
   the pinion shaft's 0.9 is +800%. README.md gives the limit of `min_crest`, but not this result of it.
10. **A clock that was reset hides a reading.** One that's dated 2000-01-01, with 5 mm/s at a bearing's
    inner race, counts as used. If its sensor has another reading that week, the bearing is "Measured, with
    no peak". A date in the future is at least counted as unreadable.
11. **One subfolder that can't be listed stops the whole list,** with exit code 2, where a file that can't
    be read is only counted. I saw this with a path that was too long. A disk's `lost+found` would
    probably do the same.
12. **A risen noise floor is slow at the largest settings.** With 100 multiples, the most sidebands, and
    noise of about 1 mm/s, 2,184 hourly readings of 6,400 lines take 72 s. With the example's settings they
    take 1.6 s. README.md's 10 s for 26,280 files is for a quiet floor.
