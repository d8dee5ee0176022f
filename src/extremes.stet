// Chooses which of a week's findings to keep: the worst and the strongest of each tone at each
// sensor.
import ./calendar { Week }
import ./findings { Finding, Sighting }
import ./plant { Drive, Settings }
import ./survey { Entry }
import ./trend { Medians }

// The worst needn't be the strongest, since a rating goes by growth too.
pub data Extremes { worst: Finding, strongest: Finding } where worst.tone == strongest.tone

pub fn Extremes.tone(self) -> Size { @worst.tone }

// Returns an item for each sensor and tone that had a peak. They're in the order of the drive's
// sensors, and then of each tone's first finding.
pub fn on_drive(drive: Drive, entries: [Entry], week: Week, settings: Settings) -> List<Extremes> {
  claim every each in result { each.are_sound(entries, drive, week, settings) }
  claim every seen: Sighting {
    if seen.is_in(entries, drive, week) {
      any each in result { each.speak_for(seen, entries, drive, week, settings) }
    }
  }

  drive.sensors.flat_map(sensor => at_sensor(sensor, entries, drive, week, settings))
}

// Taking just the week's latest reading would hide a fault that only shows under heavy load.
fn at_sensor(
  sensor: Str,
  entries: [Entry],
  drive: Drive,
  week: Week,
  settings: Settings,
) -> List<Extremes> {
  proved require drive.sensors.has(sensor)
  claim every each in result { each.are_sound(entries, drive, week, settings) }
  claim every seen: Sighting {
    if seen.is_in(entries, drive, week) and seen.header.sensor == sensor {
      any each in result { each.speak_for(seen, entries, drive, week, settings) }
    }
  }

  used = survey.used_from(entries, sensor)
  medians = Medians.of(used.map(each => each.analysis), drive, week, settings)
  var by_tone = Map<Size, Extremes>()
  for at, each in used {
    invariant every tone, kept in by_tone {
      kept.tone() == tone and kept.are_sound(entries, drive, week, settings)
    }

    invariant every seen: Sighting {
      if seen.is_in(entries, drive, week) and used[..at].any(done => seen.is_from(done)) {
        any _, kept in by_tone { kept.speak_for(seen, entries, drive, week, settings) }
      }
    }

    if not week.has(each.analysis.header.date) { continue }
    found = findings.in_reading(each, medians, drive, settings)
    proof findings.account_for_reading(found, each, medians, entries, drive, week, settings)
    keep(edit by_tone, found)
  }

  by_tone.values()
}

// In a tie, the finding that came first is kept.
fn keep(edit by_tone: Map<Size, Extremes>, found: [Finding]) {
  proved require every tone, kept in by_tone { kept.tone() == tone }
  claim every tone, kept in by_tone {
    kept.tone() == tone
      and ((old by_tone).get(tone)?.worst == kept.worst or found.has(kept.worst))
      and ((old by_tone).get(tone)?.strongest == kept.strongest or found.has(kept.strongest))
  }

  claim every tone, before in old by_tone {
    by_tone.get(tone) is some(kept) and kept.are_at_least(before.worst, before.strongest)
  }

  claim every finding in found {
    by_tone.get(finding.tone) is some(kept) and kept.are_at_least(finding, finding)
  }

  for at, finding in found {
    invariant every done in found[..at] {
      by_tone.get(done.tone) is some(kept) and kept.are_at_least(done, done)
    }

    if edit by_tone.get(finding.tone) is some(kept) {
      if finding.is_worse_than(kept.worst) { kept.worst = finding }
      if finding.strongest_first() < kept.strongest.strongest_first() { kept.strongest = finding }
    } else {
      by_tone[finding.tone] = Extremes { worst: finding, strongest: finding }
    }
  }
}

// The rest of this file defines the terms that its claims use.

pub spec fn Extremes.are_sound(
  self,
  entries: [Entry],
  drive: Drive,
  week: Week,
  settings: Settings,
) -> Bool {
  @worst.is_sound(entries, drive, week, settings)
    and @strongest.is_sound(entries, drive, week, settings)
}

pub spec fn Extremes.speak_for(
  self,
  seen: Sighting,
  entries: [Entry],
  drive: Drive,
  week: Week,
  settings: Settings,
) -> Bool {
  @worst.speaks_for(seen, entries, drive, week, settings)
    and @strongest.peak.line.strength >= seen.peak.line.strength
}

spec fn Extremes.are_at_least(self, worst: Finding, strongest: Finding) -> Bool {
  @worst.key() >= worst.key() and @strongest.peak.line.strength >= strongest.peak.line.strength
}
