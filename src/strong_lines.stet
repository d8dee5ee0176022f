// Finds strong vibration that the ranking misses, because it isn't a peak. It may be on the side of
// a stronger crest, or in a risen noise floor.
part proofs/strong_lines

import ./calendar { Week }
import ./findings { Sighting }
import ./plant { Drive }
import ./survey { Entry, Used }
import ./units { Rpm, Strength }

// The strongest line within reach of one of a drive's tones, in one reading.
pub data StrongLine { file: Str, rpm: Rpm, tone: Size, strength: Strength }

// Returns an item for each of a drive's components: its strongest line of the week, if that's at
// least half its alert level, and stronger than each peak that fits it.
pub fn find(drive: Drive, entries: [Entry], week: Week) -> List<StrongLine?> {
  claim result.size == drive.components.size
  claim every component, found in result { is_answer(found, component, drive, entries, week) }

  used = survey.used_in_week(drive, entries, week)
  List.filled_by(drive.components.size, component => {
    found = find_for(component, drive, used)
    proof answers_agree(found, component, drive, used, entries, week)
    found
  })
}

fn find_for(component: Size, drive: Drive, used: [Used]) -> StrongLine? {
  claim is_answer_among(result, component, drive, used)

  strongest = try at_half_alert(component, drive, used).min_by(
    line => (-line.strength.units, line.file, drive.tones[line.tone].frequency_at(line.rpm).units)
  )
  if has_peak_of(strongest.strength, component, drive, used) { none } else { strongest }
}

fn at_half_alert(component: Size, drive: Drive, used: [Used]) -> List<StrongLine> {
  claim every line in result { line.is_among(component, drive, used) }
  claim every line: StrongLine {
    if line.is_among(component, drive, used) { result.has(line) }
  }

  alert = drive.components[component].limits.alert
  var lines = List<StrongLine>()
  for at, tone in drive.tones {
    if tone.component != component { continue }
    for each in used {
      if each.analysis.strengths[at] is some(strength) and strength * 2 >= alert {
        lines.push(StrongLine {
          file: each.file,
          rpm: each.analysis.header.speed.mean,
          tone: at,
          strength,
        })
      }
    }
  }

  lines
}

fn has_peak_of(least: Strength, component: Size, drive: Drive, used: [Used]) -> Bool {
  claim result == shows_peak_of(least, component, drive, used)

  used.any(
    each => each.analysis.peaks.any(
      peak => peak.line.strength >= least
        and peak.fit.tones.any(at => drive.tones[at].component == component)
    )
  )
}

// The rest of this file defines the terms that the claims of `find` use.

// It's in one of the week's used readings from this drive, and at least half the alert level.
pub spec fn StrongLine.is_in(
  self,
  component: Int,
  drive: Drive,
  entries: [Entry],
  week: Week,
) -> Bool {
  drive.tones.get(@tone) is some(tone)
    and tone.component == component
    and 2 * @strength.units >= drive.components[tone.component].limits.alert.units
    and any entry in entries {
      entry.name == @file
        and entry.used_on(drive, week) is some(analysis)
        and analysis.header.speed.mean == @rpm
        and analysis.strengths.get(@tone) is some(some(strength))
        and strength == @strength
    }
}

spec fn StrongLine.has_as_strong_a_peak(
  self,
  component: Int,
  drive: Drive,
  entries: [Entry],
  week: Week,
) -> Bool {
  any seen: Sighting {
    seen.is_in(entries, drive, week)
      and drive.tones[seen.tone].component == component
      and seen.peak.line.strength >= @strength
  }
}

pub spec fn is_answer(
  found: StrongLine?,
  component: Int,
  drive: Drive,
  entries: [Entry],
  week: Week,
) -> Bool {
  if found is some(line) {
    line.is_in(component, drive, entries, week)
      and not line.has_as_strong_a_peak(component, drive, entries, week)
      and every other: StrongLine {
        if other.is_in(component, drive, entries, week) { other.strength <= line.strength }
      }
  } else {
    every line: StrongLine {
      if line.is_in(component, drive, entries, week) {
        line.has_as_strong_a_peak(component, drive, entries, week)
      }
    }
  }
}
