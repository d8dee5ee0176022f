// Finds what a week's ranking can't speak for, so that silence isn't taken for health.
part proofs/quiet

import time
import ./calendar { Week }
import ./findings { Sighting }
import ./matching { Source }
import ./plant { Drive, Plant }
import ./ranking { Standing }
import ./spectrum { Line }
import ./strong_lines { StrongLine }
import ./survey { Entry, Used }

// What one sensor gave in a week.
pub data SensorWeek { sensor: Str, used: List<Used>, last_used_before: time.Date? }

// It has all of its sensor's used readings of the week, and no others.
spec fn SensorWeek.is_from(self, entries: [Entry], week: Week) -> Bool {
  (every each in @used {
    each.is_among(entries)
      and each.analysis.header.sensor == @sensor
      and week.has(each.analysis.header.date)
  })
    and every entry in entries {
      if entry.outcome is :used(analysis)
          and analysis.header.sensor == @sensor
          and week.has(analysis.header.date) {
        any each in @used { each.analysis == analysis }
      }
    }
}

pub fn SensorWeek.of(sensor: Str, entries: [Entry], week: Week) -> SensorWeek {
  claim result.sensor == sensor and result.is_from(entries, week)
  claim result.used.is_empty() == is_silent(sensor, entries, week)

  all = survey.used_from(entries, sensor)
  SensorWeek {
    sensor,
    used: all.filter(each => week.has(each.analysis.header.date)),
    last_used_before: all
      .map(each => each.analysis.header.date)
      .filter(date => date < week.monday)
      .max(),
  }
}

// One of the week's used readings from this drive had the tone inside its spectrum.
spec fn is_measured(tone: Int, drive: Drive, entries: [Entry], week: Week) -> Bool {
  any entry in entries {
    entry.used_on(drive, week) is some(analysis) and analysis.strengths.get(tone) is some(some(_))
  }
}

spec fn is_missed(
  source: Source,
  component: Int,
  drive: Drive,
  entries: [Entry],
  week: Week,
) -> Bool {
  any at, tone in drive.tones {
    tone.component == component
      and tone.source == source
      and tone.multiple == 1
      and tone.sideband is none
      and not is_measured(at, drive, entries, week)
  }
}

spec fn is_silent(sensor: Str, entries: [Entry], week: Week) -> Bool {
  every entry in entries {
    if entry.outcome is :used(analysis) and analysis.header.sensor == sensor {
      not week.has(analysis.header.date)
    }
  }
}

spec fn is_seen_by(tone: Int, sensors: [SensorWeek]) -> Bool {
  any sensor in sensors {
    any each in sensor.used { each.analysis.strengths.get(tone) is some(some(_)) }
  }
}

// Returns a component's sources whose fundamental frequency was outside all of the week's spectra.
fn unmeasured(drive: Drive, component: Size, sensors: [SensorWeek]) -> List<Source> {
  claim every source: Source {
    result.has(source) == any at, tone in drive.tones {
      tone.component == component
        and tone.source == source
        and tone.multiple == 1
        and tone.sideband is none
        and not is_seen_by(at, sensors)
    }
  }

  var sources = List<Source>()
  for at, tone in drive.tones {
    if tone.component != component or not tone.is_fundamental() { continue }
    is_covered =
      sensors.any(sensor => sensor.used.any(each => each.analysis.strengths[at] is not none))
    if not is_covered { sources.push(tone.source) }
  }

  sources
}

spec fn stayed_under_half_alert(
  component: Int,
  drive: Drive,
  entries: [Entry],
  week: Week,
) -> Bool {
  every entry in entries {
    if entry.used_on(drive, week) is some(analysis) {
      every at, tone in drive.tones {
        if tone.component == component and analysis.strengths.get(at) is some(some(strength)) {
          2 * strength.units < drive.components[tone.component].limits.alert.units
        }
      }
    }
  }
}

// What the list says of a component, besides any rank. One that's partly measured may be ranked
// too. It's `unheard` if its frequencies were covered, but these sensors of its drive were silent.
// It's `strong` if it was measured and had no peak, but has a strong line.
pub type Coverage = not_measured(List<Source>) | unheard(List<Text>) | ranked | strong | quiet

// One drive's week, apart from its ranks. `sensors` has an item for each of its sensors, and the
// other lists have one for each of its components.
pub data DriveWeek {
  drive: read Drive,
  sensors: List<SensorWeek>,
  strong: List<StrongLine?>,
  coverage: List<Coverage>,
}

pub fn DriveWeek.of(
  drive_at: Size,
  standings: [Standing],
  entries: [Entry],
  site: Plant,
  week: Week,
) -> DriveWeek {
  require drive_at < site.drives.size
  proved require ranking.accounts_for_week(standings, entries, site, week)
  spec own = site.drives[drive_at]
  claim result.drive == own
  claim result.coverage.size == own.components.size and result.strong.size == own.components.size
  claim every component, found in result.strong {
    strong_lines.is_answer(found, component, own, entries, week)
  }

  // "Not measured" names exactly the sources that were missed.
  claim every component, item in result.coverage {
    every source: Source {
      is_missed(source, component, own, entries, week)
        == (item is :not_measured(sources) and sources.has(source))
    }
  }

  claim every component, item in result.coverage {
    match item {
      :not_measured(sources) => not sources.is_empty()
      :unheard(names) => not names.is_empty()
        and names == own.sensors.filter(sensor => is_silent(sensor, entries, week))
      :ranked => any standing in standings { standing.place() == (drive_at, component) }
      :strong | :quiet => every standing in standings { standing.place() != (drive_at, component) }
    }
  }

  // A component is never called quiet if nobody listened to it, or if it had a peak.
  claim every component, item in result.coverage {
    if item is :quiet {
      (any at, tone in own.tones {
        tone.component == component and is_measured(at, own, entries, week)
      })
        and every seen: Sighting {
          if seen.is_in(entries, own, week) { own.tones[seen.tone].component != component }
        }
    }
  }

  // Any of the sensors may be the only one that hears a component, so none may be missing.
  claim every item in result.coverage {
    if item is :ranked | :strong | :quiet {
      every sensor in own.sensors { not is_silent(sensor, entries, week) }
    }
  }

  // A component that reached half its alert level is never quiet, even if that was no peak.
  claim every component, item in result.coverage {
    if item is :strong | :quiet {
      (item is :quiet) == stayed_under_half_alert(component, own, entries, week)
    }
  }

  drive = site.drives[drive_at]
  sensors = drive.sensors.map(sensor => SensorWeek.of(sensor, entries, week))
  prove every at in 0..drive.tones.size {
    is_seen_by(at, sensors) == is_measured(at, drive, entries, week)
  }

  silent: List<Text> = sensors.filter(each => each.used.is_empty()).map(each => copy each.sensor)
  proof silence_agrees(sensors, drive.sensors, entries, week)
  strong = strong_lines.find(drive, entries, week)
  coverage: List<Coverage> = List.filled_by(drive.components.size, component => {
    proof without_peaks_any_strong_line_is_found(strong[component], component, drive, entries, week)
    missed = unmeasured(drive, component, sensors)
    if not missed.is_empty() {
      :not_measured(missed)
    } else if not silent.is_empty() {
      :unheard(silent)
    } else if standings.any(ranked => ranked.drive == drive_at and ranked.component == component) {
      :ranked
    } else if strong[component] is not none {
      :strong
    } else {
      :quiet
    }
  })

  DriveWeek { drive, sensors, strong, coverage }
}

// The peaks of one reading that fit no component, strongest first.
pub data Unexplained { file: Str, peaks: List<Line> }

// Chooses the reading with the week's strongest unmatched peak. If a recorded speed is wrong, or a
// part is missing from the plant file, this is where its fault shows.
pub fn SensorWeek.unexplained(self) -> Unexplained? {
  @used
    .map(each => Unexplained {
      file: each.file,
      peaks: each.analysis.peaks
        .filter(peak => peak.fit.verdict is :unmatched)
        .map(peak => peak.line)
        .sorted_by(line => -line.strength.units),
    })
    .filter(found => not found.peaks.is_empty())
    .max_by(found => found.peaks[0].strength)
}
