// Finds what a week's ranking can't speak for, so that silence isn't taken for health.
import time
import ./matching { Source }
import ./plant { Drive }
import ./spectrum { Line }
import ./survey { Entry, Used }
import ./trend { Week }

// What one sensor gave in a week.
pub data SensorWeek { sensor: Str, used: List<Used>, last_used_before: time.Date? }

pub fn SensorWeek.of(sensor: Str, entries: [Entry], week: Week) -> SensorWeek {
  all = survey.used_from(entries, sensor)
  SensorWeek {
    sensor,
    used: all.filter(each => week.has(each.analysis.header.date)),
    last_used_before: all
      .map(each => each.analysis.header.date)
      .filter(date => date < week.monday)
      .max(),
  }
}

// Returns a component's sources whose fundamental frequency was outside all of the week's spectra.
pub fn unmeasured(drive: Drive, component: Size, sensors: [SensorWeek]) -> List<Source> {
  var sources = List<Source>()
  for at, tone in drive.tones {
    if tone.component != component or tone.multiple != 1 { continue }
    is_covered =
      sensors.any(sensor => sensor.used.any(each => each.analysis.strengths[at] is not none))
    if not is_covered { sources.push(tone.source) }
  }

  sources
}

// The peaks of one reading that fit no component, strongest first.
pub data Unexplained { file: Str, peaks: List<Line> }

// Chooses the reading with the week's strongest unmatched peak. If a recorded speed is wrong, or a
// part is missing from the plant file, this is where its fault shows.
pub fn SensorWeek.unexplained(self) -> Unexplained? {
  @used
    .map(each => Unexplained {
      file: each.file,
      peaks: each.analysis.peaks
        .filter(peak => peak.fit.verdict is :unmatched)
        .map(peak => peak.line)
        .sorted_by(line => -line.strength.units),
    })
    .filter(found => not found.peaks.is_empty())
    .max_by(found => found.peaks[0].strength)
}
