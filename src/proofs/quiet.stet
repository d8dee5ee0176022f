// The lemmas about what's called quiet.
part of blind_spots

import ../reading { Reading }

// If a used reading of the week has any line at half a component's alert level, within reach
// of one of its tones that the spectrum covers, the component isn't called quiet.
pub proof fn a_strong_line_is_never_quiet(
  standings: [Standing],
  entries: [Entry],
  site: Plant,
  week: Week,
  entry: Entry,
  parsed: Reading,
  drive_at: Size,
  tone_at: Size,
  line: Line,
) {
  require drive_at < site.drives.size, tone_at < site.drives[drive_at].tones.size
  require ranking.accounts_for_week(standings, entries, site, week)

  spec drive = site.drives[drive_at]
  spec tone = drive.tones[tone_at]
  spec expected = tone.frequency_at(parsed.header.speed.mean)
  spec reach = tone.reach(parsed.header.capture())

  require entries.has(entry), entry.used_on(drive, week) is not none
  require entry.outcome.is_outcome_of(parsed, drive, site.settings)
  require spectrum.covers(parsed.lines, expected), parsed.lines.has(line)
  require (line.hz.units - expected.units).abs() <= reach.units
  require 2 * line.strength.units >= drive.components[tone.component].limits.alert.units

  claim if spectrum.strength_near(parsed.lines, expected, reach) returns _
      and DriveWeek.of(drive_at, standings, entries, site, week) returns found {
    found.coverage[tone.component] is not :quiet
  }
}

proof fn without_peaks_any_strong_line_is_found(
  found: StrongLine?,
  component: Int,
  drive: Drive,
  entries: [Entry],
  week: Week,
) {
  require strong_lines.is_answer(found, component, drive, entries, week)
  claim if every seen: Sighting {
    if seen.is_in(entries, drive, week) { drive.tones[seen.tone].component != component }
  } {
    (found is none) == stayed_under_half_alert(component, drive, entries, week)
  }

  prove every entry in entries {
    if entry.used_on(drive, week) is some(analysis) {
      every at, tone in drive.tones {
        if tone.component == component and analysis.strengths.get(at) is some(some(strength)) {
          2 * strength.units < drive.components[component].limits.alert.units
            or StrongLine {
              file: entry.name,
              rpm: analysis.header.speed.mean,
              tone: at,
              strength,
            }.is_in(component, drive, entries, week)
        }
      }
    }
  }
}

proof fn silence_agrees(sensors: [SensorWeek], names: [Text], entries: [Entry], week: Week) {
  require sensors.size == names.size
  require every at, each in sensors {
    each.sensor == names[at] and each.used.is_empty() == is_silent(names[at], entries, week)
  }

  claim sensors.filter(each => each.used.is_empty()).map(each => copy each.sensor)
    == names.filter(sensor => is_silent(sensor, entries, week))

  rest = names.size - 1
  if rest >= 0 {
    silence_agrees(sensors[..rest], names[..rest], entries, week)
  }
}
