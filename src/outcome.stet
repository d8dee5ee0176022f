// Decides whether a reading can be used, and if so, matches its peaks.
import ./matching { Match }
import ./plant { Drive, Plant, RunningRpm, Settings }
import ./reading { Header, Reading, Speed }
import ./spectrum { Line, Thresholds }
import ./units { Level, Strength, Tolerance }

pub data Peak { line: Line, fit: Match }

// All that's kept of a used reading, since months of whole spectra needn't fit in memory.
// `strengths` has an item for each of the drive's tones, which is none outside the spectrum.
pub data Analysis { header: Header, peaks: List<Peak>, strengths: List<Strength?> }

pub type Outcome = used(Analysis) | stopped(Header) | unsteady(Header) | unreadable(Text)

pub fn Outcome.header(self) -> read Header? {
  match self {
    :used(analysis) => analysis.header
    :stopped(header) | :unsteady(header) => header
    :unreadable(_) => none
  }
}

// An instrument's clock may be set to the wrong time zone, but one that's further ahead is broken.
const clock_allowance = 24h

fn is_in_future(header: Header, now: Moment) -> Bool { header.taken > now + clock_allowance }

pub fn of_file(contents: [u8], site: Plant, now: Moment) -> Outcome {
  // A reading is judged and matched by the drive that its own sensor is on.
  claim if reading.parse(contents) returns parsed {
    every drive in site.drives {
      if drive.sensors.has(parsed.header.sensor) and not is_in_future(parsed.header, now) {
        result.is_outcome_of(parsed, drive, site.settings)
      }
    }
  }

  // Any other file is unreadable.
  claim if result is not :unreadable(_) {
    reading.parse(contents) returns parsed
      and not is_in_future(parsed.header, now)
      and any drive in site.drives { drive.sensors.has(parsed.header.sensor) }
  }

  // A dead sensor may give faint noise, which vouches for nothing.
  claim if result is :used(analysis) {
    reading.parse(contents) returns parsed
      and spectrum.shows_a_crest(parsed.lines, 0)
      and (not analysis.peaks.is_empty()
        or spectrum.shows_a_crest(parsed.lines, site.settings.min_crest))
  }

  parsed = reading.parse(contents) catch e { return :unreadable(e.reason) }
  sensor = parsed.header.sensor
  drive = site.drive_with(sensor) else return :unreadable("the plant has no sensor named {sensor}")
  if is_in_future(parsed.header, now) { return :unreadable("its time is in the future") }
  of_reading(parsed, drive, site.settings)
}

pub spec fn Outcome.is_outcome_of(self, parsed: Reading, drive: Drive, settings: Settings) -> Bool {
  speed = parsed.header.speed
  is_running = speed.mean >= drive.stopped_below
  swing = speed.high.units - speed.low.units
  is_steady = swing * 100 * 100 <= speed.mean.units * settings.max_speed_swing_percent.units
  thresholds = Thresholds { least: settings.min_peak, always: drive.lowest_alert() }
  is_live = not spectrum.find_peaks(parsed.lines, thresholds).is_empty()
    or spectrum.shows_a_crest(parsed.lines, settings.min_crest)
  match self {
    :stopped(header) => not is_running and header == parsed.header
    :unsteady(header) => is_running and not is_steady and header == parsed.header
    :unreadable(_) => is_running and is_steady and not is_live
    :used(analysis) =>
      is_running and is_steady and is_live and analysis.is_analysis_of(parsed, drive, settings)
  }
}

fn of_reading(parsed: Reading, drive: Drive, settings: Settings) -> Outcome {
  claim result.is_outcome_of(parsed, drive, settings)

  if is_stopped(parsed.header.speed, drive.stopped_below) { return :stopped(parsed.header) }
  if swings_too_far(parsed.header.speed, settings.max_speed_swing_percent) {
    return :unsteady(parsed.header)
  }

  // A dead or unplugged sensor mustn't pass for a healthy machine.
  analysis = analyze(parsed, drive, settings)
  if analysis.peaks.is_empty() and not spectrum.has_crest(parsed.lines, settings.min_crest) {
    least = settings.min_crest.text().without_trailing_zeros()
    return :unreadable(
      "the spectrum has no crest of {least} mm/s or more, though the drive was running"
    )
  }

  :used(analysis)
}

// A reading that has a peak is used, with the same peaks, however high min_crest is set.
pub proof fn min_crest_never_loses_a_peak(
  parsed: Reading,
  drive: Drive,
  settings: Settings,
  min_crest: Level,
) {
  claim if of_reading(parsed, drive, settings) returns before
      and of_reading(parsed, drive, Settings { ..settings, min_crest }) returns after
      and before is :used(analysis)
      and not analysis.peaks.is_empty() {
    after is :used(again) and again.peaks == analysis.peaks
  }
}

fn is_stopped(speed: Speed, stopped_below: RunningRpm) -> Bool { speed.mean < stopped_below }

fn swings_too_far(speed: Speed, allowed: Tolerance) -> Bool {
  (speed.high - speed.low).units * 10_000 > speed.mean.units * allowed.units
}

// No peak is dropped, and everything is matched at this reading's own speed and resolution.
pub spec fn Analysis.is_analysis_of(
  self,
  parsed: Reading,
  drive: Drive,
  settings: Settings,
) -> Bool {
  own = parsed.header.capture()
  thresholds = Thresholds { least: settings.min_peak, always: drive.lowest_alert() }
  @header == parsed.header
    and @peaks.map(peak => peak.line) == spectrum.find_peaks(parsed.lines, thresholds)
    and (every peak in @peaks {
      parsed.lines.has(peak.line) and peak.fit == matching.classify(drive.tones, peak.line.hz, own)
    })
    and @strengths.size == drive.tones.size
    and every at, tone in drive.tones {
      @strengths[at]
        == spectrum.strength_near(parsed.lines, tone.frequency_at(own.rpm), tone.reach(own))
    }
}

fn analyze(parsed: Reading, drive: Drive, settings: Settings) -> Analysis {
  claim result.is_analysis_of(parsed, drive, settings)

  capture = parsed.header.capture()
  thresholds = Thresholds { least: settings.min_peak, always: drive.lowest_alert() }
  Analysis {
    header: parsed.header,
    peaks: spectrum.find_peaks(parsed.lines, thresholds)
      .map(line => Peak { line, fit: matching.classify(drive.tones, line.hz, capture) }),
    strengths: drive.tones.map(
      tone => spectrum.strength_near(
        parsed.lines,
        tone.frequency_at(capture.rpm),
        tone.reach(capture),
      )
    ),
  }
}
