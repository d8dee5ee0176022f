// Decides whether a reading can be used, and if so, matches its peaks.
import ./matching { Capture, Match }
import ./plant { Drive, Plant, RunningRpm, Settings }
import ./reading { Header, Reading, Speed }
import ./spectrum { Line, Thresholds }
import ./units { Strength, Tolerance }

pub data Peak { line: Line, fit: Match }

// All that's kept of a used reading, since months of whole spectra needn't fit in memory.
// `strengths` has an item for each of the drive's tones, which is none outside the spectrum.
pub data Analysis { header: Header, peaks: List<Peak>, strengths: List<Strength?> }

pub type Outcome = used(Analysis) | stopped(Header) | unsteady(Header) | unreadable(Text)

pub fn Outcome.header(self) -> read Header? {
  match self {
    :used(analysis) => analysis.header
    :stopped(header) | :unsteady(header) => header
    :unreadable(_) => none
  }
}

// An instrument's clock may be set to the wrong time zone, but one that's further ahead is broken.
const clock_allowance = 24h

pub fn of_file(contents: [u8], site: Plant, now: Moment) -> Outcome {
  parsed = reading.parse(contents) catch e { return :unreadable(e.reason) }
  sensor = parsed.header.sensor
  drive = site.drive_with(sensor) else return :unreadable("the plant has no sensor named {sensor}")
  if parsed.header.taken > now + clock_allowance { return :unreadable("its time is in the future") }
  of_reading(parsed, drive, site.settings)
}

fn of_reading(parsed: Reading, drive: Drive, settings: Settings) -> Outcome {
  spec speed = parsed.header.speed
  spec is_running = speed.mean >= drive.stopped_below
  spec swing = speed.high.units - speed.low.units
  spec is_steady = swing * 100 * 100 <= speed.mean.units * settings.max_speed_swing_percent.units
  claim (result is :stopped(_)) == not is_running
  claim (result is :unsteady(_)) == (is_running and not is_steady)
  claim (result is :used(_)) == (is_running and is_steady and has_signal(parsed.lines))

  if is_stopped(parsed.header.speed, drive.stopped_below) { return :stopped(parsed.header) }
  if swings_too_far(parsed.header.speed, settings.max_speed_swing_percent) {
    return :unsteady(parsed.header)
  }

  if not has_signal(parsed.lines) {
    return :unreadable("the spectrum is flat, though the drive was running")
  }

  :used(analyze(parsed, drive, settings))
}

fn is_stopped(speed: Speed, stopped_below: RunningRpm) -> Bool { speed.mean < stopped_below }

fn swings_too_far(speed: Speed, allowed: Tolerance) -> Bool {
  (speed.high - speed.low).units * 10_000 > speed.mean.units * allowed.units
}

// A dead or unplugged sensor gives a flat spectrum, which mustn't pass for a healthy machine.
fn has_signal(lines: [Line]) -> Bool { lines.any(line => line.strength != lines[0].strength) }

fn analyze(parsed: Reading, drive: Drive, settings: Settings) -> Analysis {
  // Everything is matched at this reading's own speed and resolution.
  spec own = Capture { rpm: parsed.header.speed.mean, resolution: parsed.header.resolution }
  claim every peak in result.peaks {
    parsed.lines.has(peak.line) and peak.fit == matching.classify(drive.tones, peak.line.hz, own)
  }

  claim result.strengths.size == drive.tones.size
  claim every at, tone in drive.tones {
    result.strengths[at]
      == spectrum.strength_near(parsed.lines, tone.frequency_at(own.rpm), own.resolution)
  }

  capture = Capture { rpm: parsed.header.speed.mean, resolution: parsed.header.resolution }
  thresholds = Thresholds { least: settings.min_peak, always: drive.lowest_alert() }
  Analysis {
    header: parsed.header,
    peaks: spectrum.find_peaks(parsed.lines, thresholds)
      .map(line => Peak { line, fit: matching.classify(drive.tones, line.hz, capture) }),
    strengths: drive.tones.map(
      tone => spectrum.strength_near(
        parsed.lines,
        tone.frequency_at(capture.rpm),
        capture.resolution,
      )
    ),
  }
}
