# millwatch

A mine takes more vibration readings from its grinding mills than its engineers can study. This command
reads months of them, and prints a weekly *watch list* that says which shafts, gears and bearings to
look at first. It works out which component could cause each peak of vibration, and ranks the
components by how strong their peaks are, and how much those have grown under similar load.

## Trying it
You need Stet and Python 3. From this folder, these commands build the program, make up three months of
readings for two mills, and print the list for the last week.

    stet build
    python3 example/make_readings.py tmp/readings
    tmp/main list example/plant.json tmp/readings

The list begins like this:

    Watch list for the week of Monday 2025-06-23

    Rank  Grade    Score  Component                                  Hz   mm/s  Growth  Reading
       1  danger   19.94  SAG 1, pinion bearing                  24.625  3.237   +516%  sag1-pinion/20250627-0000.csv
       2  alert     1.31  SAG 1, girth gear                      55.188  3.550     +3%  sag1-pinion/20250626-0000.csv
       3  growing   2.33  Ball 2, inboard bearing (ambiguous)    27.750  0.621   +276%  ball2-pinion/20250629-0000.csv
       4  growing   2.33  Ball 2, outboard bearing (ambiguous)   27.750  0.621   +276%  ball2-pinion/20250629-0000.csv

So SAG 1's pinion bearing is failing, and its girth gear is loud but steady. One of Ball 2's bearings
has begun to wear, and their frequencies are too close to say which. The rest of the list cites the
peaks behind those ranks, and says what the ranks don't show.

These commands list an earlier week, say what became of each file, and show what each peak of one
reading fits:

    tmp/main list example/plant.json tmp/readings --week 2025-06-04
    tmp/main readings example/plant.json tmp/readings
    tmp/main peaks example/plant.json tmp/readings/sag1-pinion/20250629-0000.csv

## The words that this page uses
- A *drive* is the machinery that turns one mill. Its *components* are its shafts, its bearings and its
  pairs of gears. Any of them can cause vibration at any of the drive's sensors.
- A *reading* is one spectrum from one sensor, with the drive's speed and load at the time. Each *line*
  of the spectrum gives the strength of vibration, in mm/s, at one frequency. The *resolution* is the
  smallest difference of frequency that the instrument can tell.
- A *crest* is a line, or a run of equal lines, that's stronger than the line to each side of it. A
  *peak* is a crest that stands well clear of the noise around it, or is strong enough for an alert.
  [NOTES.md](NOTES.md) gives the exact test.
- An *expected frequency* is one at which a component can vibrate, at the speed that a reading records.
  The *fundamental* ones are a shaft's rotation, a gear pair's tooth *mesh* and a bearing's fault
  frequencies. The others are their multiples, and any [sidebands](#sidebands).
- A spectrum *covers* the frequencies from its second line to its last but one.
- A peak *fits* an expected frequency if it's within *reach*, which is one resolution. Where the `rpm`
  row is written with no decimal point or comma, the true speed may be half an rpm away, so the reach
  grows by that frequency's value at 0.5 rpm.
- A peak is *ambiguous* if it fits more than one component. It counts against each of them, by that
  component's own alert and danger levels.

## Making a weekly list
1. Describe your drives in a [plant file](#the-plant-file).
2. Put the [readings](#a-reading) in one folder. Add to it each week, and keep the earlier ones, since
   growth is measured against them.
3. Run `tmp/main list PLANT FOLDER --week DATE`, where DATE is any day of the week that you want. A week
   runs from Monday to Sunday.
4. Look at the counts at the end of the list. Each file is counted as used, stopped, unsteady or
   unreadable, and `tmp/main readings PLANT FOLDER` gives the reasons.

Without `--week`, the list is for the week of the latest reading. **For a list made on a Monday, give
`--week` a day of the week before.** Otherwise one reading just after midnight starts a new week, and
the list leaves out a danger that Sunday's readings showed.

The program changes no files. It exits with 0 once it has printed its report, even if some readings
were unreadable. It exits with 2 for a bad command line, plant file or path, and with 3 if the output
was lost.

### The plant file
Start from [example/plant.json](example/plant.json). Each drive has a `name`, and these fields:
- `sensors` lists the names that its readings go by. Readings with the same name are compared with each
  other, so each axis of a sensor needs a name of its own.
- `stopped_below_rpm` is the speed below which a reading counts as stopped.
- `shafts` lists its shafts. The first is the one whose speed the readings record.
- `gears` lists its meshing pairs, in order outward from the first shaft. A pair may ask for
  [`sidebands`](#sidebands).
- `bearings` lists its bearings. Their fault frequencies are multiples of their own shaft's speed, as
  catalogs give them: `outer_race` (BPFO), `inner_race` (BPFI), and optionally `roller` (BSF) and
  `cage` (FTF).

Any component may have `limits`, which are its alert and danger levels in mm/s. **The defaults are
placeholders, so set your own.** They're 4.5 and 7.1 for a shaft, 2.8 and 7.1 for gears, and 1 and 2.8
for a bearing. Any component may also give the day on which it was last [`replaced`](#replaced-parts).

| In `settings` | Default | Meaning |
|-|-|-|
| `multiples` | 6 | How many multiples of each frequency are matched |
| `min_peak` | 0.1 | The weakest peak, in mm/s |
| `min_crest` | 0.01 | A running, steady reading is unreadable if it has no peak, and no crest of at least this, in mm/s |
| `max_speed_swing_percent` | 1 | A reading is unsteady if `rpm_max` − `rpm_min` is more than this share of `rpm` |
| `similar_load_percent` | 5 | Loads are similar if they're within this many points |
| `history_weeks` | 12 | How many earlier weeks growth is measured against |
| `growing_percent` | 50 | The growth at which a peak below its alert level is `growing` |

### A reading
Every file in the folder, or below it, is one reading. Other rows above `hz,mm_s` are ignored, and a
file with semicolons has decimal commas. `rpm` is the mean speed, and `lines` counts the spectrum's rows.

    sensor,SAG1-PINION
    time,2025-06-29T08:00:00-04:00
    rpm,960.3
    rpm_min,959.1
    rpm_max,961.0
    load_percent,82
    resolution_hz,0.25
    lines,3
    hz,mm_s
    23.75,0.02
    24.00,1.40
    24.25,0.03

**Record tenths of an rpm,** even in `180.0`, since a whole number widens the reach.

## How components are ranked
Each of the week's peaks gets a grade and a score for each component that it fits. The grade is `danger`
or `alert` if the peak has reached that level of the component's. Otherwise it's `growing` if the peak
has grown by `growing_percent`, and `normal` if it hasn't.

A peak's *severity* is its strength over the component's alert level. Its *growth* is its strength over
its *baseline*, which is how strong it used to be. Its score is the two multiplied, or the severity
alone if it hasn't grown.

A component takes its worst peak of the week. The list goes by grade, and then by score. In a tie, a
peak that isn't ambiguous goes first, and then the plant file's order decides.

A component above `normal` has a section that cites its worst peaks. If it had a peak that week that's
stronger than all of those, the section ends with a full citation of its strongest, which changes no
rank or row. Of equal peaks, that's the one in the first file by name, and then at the lowest frequency:

    strongest: 3.256 mm/s at 24.125 Hz fits 1x outer race at 24.135

### Baselines
Each expected frequency that a peak fits has a median strength in earlier weeks, from the same sensor
under similar load, and at a similar resolution: the coarser is at most 1.25 times the finer. It's the
median of the weeks' own medians, so a week counts once however often it was read. A week with no such
reading is skipped, both steps take the lower of two middle values, and a citation counts the readings.

The baseline is the highest of those medians, or of equal ones, that from more readings. It's the same
for every component that the peak counts against.

### Replaced parts
A worn part's readings would hide the growth of the one that replaces it. So give any shaft, gear pair
or bearing the day on which it was last replaced. It has to be a real date in this form, and may be in
the future:

    "replaced": "2025-06-10"

A reading dated after that day is of the new part, and one dated on or before it is of the old. That
goes by the date as written in the reading. A component's *history* is the earlier readings that its
growth can be measured against.
- The new part's growth, at its sidebands too, is measured only against readings of the new part. They
  still have to be from earlier weeks, with similar load and resolution. If there are none, as in the
  week of the change, growth is `unknown`. An ambiguous peak is the exception, as below.
- The old part's peaks still count in their own week, even the week of the change, and are compared as
  before.
- The drive's other components keep their whole history.

If the day is in the listed week or before it, the heading over the component's citations gives it:

    1. SAG 1, pinion bearing: growing (alert at 1 mm/s, danger at 2.8; replaced on 2025-06-10)

A day of replacement never changes which components are graded `alert` or `danger`, or the list of a
week that ended before it.

**An ambiguous peak has grown if it has in the history of any component that it fits.** Each of those
histories gives the highest median of all the peak's frequencies, including other components'. The
peak's one baseline is the lowest of those, or of equal ones, that from more readings. A history that
gives none is skipped, so until a new part has a history, a peak that it shares goes by the other's. A
day of replacement never lowers the grade of a component that has none.

### Sidebands
A cracked tooth leaves the mesh peak steady, and raises *sidebands* beside it, spaced at the damaged
wheel's speed. To look for them, give a gear pair `sidebands`, a whole number from 0 (the default) to
10 that's under half of each wheel's teeth. The example's girth gears have 3. So they also expect
each multiple of their mesh, plus and minus 1 to 3 times the rotation frequency of each of their two
shafts, such as `1x tooth mesh - 2x pinion shaft`. Those belong to the pair, and not to the shaft.

A reading *resolves* a wheel if its shaft's rotation frequency is at least three times the
resolution. A peak that fits a resolved wheel's sideband is rated by the pair's `sideband_limits`,
which are written like `limits`, and are 1 and 2.8 by default. The pair's other peaks go by `limits`,
and so does "Strong, with no peak".

The list's "Sidebands" section says which wheel to look at, and changes no rank:

    SAG 1, girth gear, wheel on pinion shaft: 2 peaks (1 ambiguous) about 1x tooth mesh, 3.300 mm/s in all, in p0625.csv
    SAG 1, girth gear, wheel on mill: not measured

A *family* is all the peaks of one reading that fit one resolved wheel's sidebands about one multiple
of the mesh, if there are two or more. A peak that fits the pair's mesh is in none of its families.
Each wheel shows the week's family with the highest total. One with no family has no line if one of
the week's used readings both resolves it and covers one of its sidebands, and is otherwise "not
measured". A mill at 10 rpm needs a resolution of 0.055 Hz or finer.

## What a rank doesn't show
The list ends with these sections, which change no rank or grade. A ranked component may also be
strong, or not measured, or both.
- **Strong, with no peak** names a component's strongest line of the week, within reach of
  any of its expected frequencies that the spectrum covers. The line has to be at least half the
  alert level, and stronger than each of the week's peaks that fit the component. It may be on the
  side of a stronger crest, or in a risen noise floor.
- **Peaks that fit no component** shows up to five of them for each sensor.
- **Not measured this week** names a component if one of its fundamental frequencies was outside all
  of the week's used spectra. Otherwise it names the component if any sensor of its drive had no used
  reading, and gives those sensors in the plant file's order.
- **Sensors with no used reading this week** gives the day of each one's last used reading before it.
- **Measured, with no peak** names each component that has no rank, and is in none of the sections
  above.
- **Readings** counts the week's readings, and then all of the folder's.

## Known limits
**Reading the folder**
- An unreadable file belongs to no week. So if all of the latest week's files are unreadable, the
  default list is an earlier week's.
- A reading from a clock that was reset is used, in a week long past.
- A link to outside the folder is unreadable, and a subfolder that can't be listed stops the run.
- A note such as `"6"" shaft" worn` makes a reading unreadable.
- A file needn't end with a line break, so one that's cut inside its last number is read with the
  digits that are left.
- A corrected export doesn't replace the wrong one, which counts until you remove it.
- Values are refused above 100,000 rpm, 1,000,000 Hz, 10,000 mm/s or 1000% load, and are rounded to 3,
  6, 4 and 2 decimal places. At most 100 multiples are matched.

**Matching peaks**
- A recorded speed that's 0.1% out moves a 500 Hz frequency by 0.5 Hz, and may leave its peak unmatched.
- A sensor shows only one reading's unmatched peaks, from the week's reading that has the strongest. So
  a near miss in another reading can be left off.
- Electrical frequencies aren't matched, and nor are any sidebands but those that a gear pair asks
  for. They show as unmatched, or count against a component that they happen to fit.
- With whole rpm, a close sideband can pass for the mesh.

**Measuring growth**
- After a change of resolution, growth is unknown until an earlier week has a reading like the new ones.
- Compared readings needn't have a similar speed, so running much faster can look like growth.
- A steady peak from something that the plant file doesn't list, such as mains hum, may look like growth
  when the speed changes, and brings a quiet expected frequency onto it.
- While a weak fault shares a peak with something stronger, it shows no growth until that peak passes
  the stronger one's median. The alert and danger levels apply whatever the growth.
- In a reading with whole rpm, a close sideband's strength may be the mesh's. Readings in tenths are
  compared with those too, which can hide that sideband's growth while they make up most of its weeks.
- Once a pair asks for sidebands, a peak that they fit may become ambiguous, or take a higher baseline,
  and so lose some of its score or a `growing` grade. It never loses an `alert` or `danger` grade.

**The week in which a part is replaced**
- The old and the new part are one component, with one rank, so the list may grade it by a part that's
  gone.
- The old part's peak can hide a weaker one of the new part, at the same sensor and expected frequency.

**Sensors and noise**
- A dead sensor whose noise reaches `min_crest` passes for a live one. Mending it can then make a sound
  drive `growing`.
- A noise floor can hide a crest that's under half the alert level, and leave its component "Measured,
  with no peak".
- Each sensor needn't cover a component's frequencies. If the one that hears a bearing stops short of
  them, and another on the drive covers them, the bearing still counts as measured.

**Time and memory**
- On four cores, a year of hourly readings from three sensors (26,280 files, 2.4 GB) took 6 to 9 s and
  65 MB. With 100 multiples, and the most sidebands that each pair allows, it took 10 to 13 s and 1.7 GB.
- A risen noise floor takes minutes with 100 multiples and the most sidebands.
- Thirteen weeks from one sensor, read every two minutes (65,520 files of 1,600 lines), took 7 s and
  400 MB, with a steady load or with loads from 30 to 110%.
- Each file is read whole, so a large archive in the folder takes a few times its size in memory.

## What's proved, and what's tested
Stet's compiler proves the rules below for every input on which the program doesn't stop with a panic.
What's *only tested* has been tried on some inputs. To check both kinds, run `stet prove --thorough`
and then `stet test --thorough --scripts`.

**The plant**
- A sensor is on one drive. Each component has a fundamental frequency, and the limits and the day of
  replacement that its entry gives. Decoding the file, with its settings, dates and defaults, is only
  tested.
- A driven shaft's speed is its driver's times the ratio of their teeth, in floating point. Turning
  those speeds into expected frequencies is only tested, against exact fractions. Which sidebands a
  pair gets, and their order, are only tested too.
- An expected frequency is in proportion to the speed, to the nearest millionth of a Hz. A sideband's
  is rounded once, as a sum.

The rules below about `sidebands` and `replaced` assume that adding either to the plant file changes
nothing else about a drive. That's only tested.

**A reading**
- A file that parses is judged by its own sensor's drive, and is "stopped" or "unsteady" by the limits
  above. Otherwise it's used exactly when it has a peak, or a crest of at least `min_crest`, so that
  setting never loses a peak. The four counts add up to the number of readings. Listing and parsing
  the files, and refusing a time in the future, are only tested.
- A file is set aside as a copy exactly when one before it in the folder has the same sensor, time,
  speeds, load, resolution and checksum of its spectrum. That the checksum tells spectra apart is only
  tested.
- The peaks are exactly the crests that NOTES.md describes, and none is dropped before matching. A
  crest with a flat top is one peak, and fits only what its middle line does.
- A peak is matched to every expected frequency of that drive within reach, and to no other,
  at the reading's own speed and resolution. It's marked ambiguous exactly when those frequencies
  belong to more than one component.
- With whole rpm, a peak fits each frequency that it would be less than one resolution from, at any
  true speed within half an rpm. Telling how a speed was written is only tested.
- A spectrum's strength at an expected frequency that it covers is that of the strongest line within
  reach. It has none at any other.

**The list**
- Every component that one of the week's peaks fits is listed once, by its worst peak, and no other
  is. A crest in one of the week's used spectra that fits a component, and is at the danger level
  that applies to it, always lists it as `danger`.
- Every cited peak is in the file that's named, which is a used reading of that week and that drive.
  It fits the component, and is graded and scored by that component's limits. Which frequency a
  citation names is only tested.
- The peaks that are chosen for a component's section include its worst, and one as strong as any that
  fits it that week. Which others are chosen, and which of several equal ones, are only tested.
- A peak that fits a pair's mesh is rated, for that pair, by its `limits`. Any other peak goes by the
  pair's `sideband_limits` exactly when it fits a resolved wheel's sideband.
- Giving sidebands to a pair that had none lowers no component's `alert` or `danger` grade. Giving more
  to a pair that has some is only tested.
- A family's count, ambiguous count and total are exactly those of its peaks in the named file, which
  is a used reading of that week and drive that resolves the wheel. A wheel that has a family is
  shown with one of the highest total. One that has none is "not measured" exactly when the rule above
  says so. The order of the wheels, and which of several equal families is named, are only tested.
- A peak has one baseline wherever it's cited: the lowest, among its components' histories, of the
  highest median of the frequencies that it fits. Each is the median of its weeks' medians, over the
  earlier readings from the same sensor with similar load and resolution.
- A peak that's no stronger than a median in each history that gives one is never graded `growing`, and
  its growth is never above 0%. One that's no weaker than its baseline never shows growth below 0%.
- A new part's medians leave out the old part's readings, and no others. So a peak that fits only the
  new part is measured only against its readings. That doesn't hold for an
  [ambiguous peak](#replaced-parts).
- A day of replacement doesn't change how a reading is judged or matched, or which components are
  graded `alert` or `danger`. A day after the listed week changes no rank, grade, score or baseline.
  That the rest of that week's list stays the same is only tested.
- Giving days of replacement to some components never lowers the grade of one that has none.
- The list goes by grade, and then by score, so nothing is above a component in danger but another in
  danger. Ties are settled [as above](#how-components-are-ranked).
- Adding readings to the week never takes a component off the list, or lowers its grade. Only a
  component with a peak in the added readings can pass it.
- With the same baseline and limits, a stronger peak never rates lower. If a peak grows within a
  reading, its component should be passed only by another that got worse, but that's only tested. Both
  are about peaks, and a rising noise floor can hide one that's below the alert level.
- A component is "not measured" for exactly those fundamental frequencies that none of the week's
  used spectra covered. If it has none of those, it's "not measured" exactly when a sensor of its drive
  had no used reading, and those sensors are named in the plant file's order.
- A component is "strong, with no peak" exactly when the rule above says so, with its strongest line,
  which is in the file that's named. Which of several equal lines is named is only tested.
- A component is "measured, with no peak" only if its fundamental frequencies were covered, every
  sensor of its drive had a used reading that week, no peak fit it, and no line near its covered
  frequencies reached half its alert level.

The proofs stop before the wording, and don't cover how main passes the files from one step to the
next. So all that's printed is only tested, as are choosing the week and the peaks that fit no
component. Drawn readings from two drives are checked against a plain model, in src/model.tests, as
far as the printed rows. The tests use made-up spectra, and none from a real mill.

## Finding your way in src/
| To change | Look in |
|-|-|
| The command line, and the reading of files | main |
| The plant file, and its expected frequencies, which the code calls *tones* | plant, matching |
| How one reading is parsed and judged, and its peaks found | reading, spectrum, outcome |
| Copies, counts and weeks | survey, calendar |
| What a baseline is, and how it's found quickly | trend, and then medians and pool |
| How peaks are rated, which are kept, and the components' order | rating and findings, extremes, ranking |
| The sections below the citations | families, strong_lines, blind_spots |
| What's printed | watch_list, readings_page, peaks_page, wording |

Claims stand on the functions that they're about. The terms that they use for findings and standings
are in terms/, and the longer proofs are in proofs/. Each module's tests are beside it. Those that run
a whole command are in main.tests and scenes/.
