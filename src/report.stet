// Words the readings, their outcomes and their peaks for people.
import printf
import unicode
import ./matching { Tone }
import ./outcome { Outcome, Peak }
import ./plant { Drive, Plant }
import ./reading { Header }
import ./survey { Entry }
import ./units { Hz, MmPerSecond, Rpm }

pub fn readings(entries: [Entry]) -> Text {
  var rows: List<List<Text>> = [["File", "Outcome"]]
  for entry in entries { rows.push([entry.name, describe(entry.outcome)]) }
  "{unicode.format_table(rows, [])}\n{counts(entries)}\n"
}

pub fn peaks(result: Outcome, site: Plant) -> Text {
  heading = "{printf.replace_control_chars(describe(result))}\n"
  :used(analysis) = result else return heading
  if analysis.peaks.is_empty() { return "{heading}\nIt has no peaks.\n" }

  drive = site.drive_with(analysis.header.sensor) else panic("a used reading's sensor is known")
  var rows: List<List<Text>> = [["Hz", "mm/s", "Verdict", "Fits"]]
  for peak in analysis.peaks {
    rows.push([
      hz(peak.line.hz),
      strength(peak.line.strength),
      peak.fit.verdict.name,
      causes(peak, drive, analysis.header.speed.mean),
    ])
  }

  "{heading}\n{unicode.format_table(rows, [:right, :right])}"
}

fn causes(peak: Peak, drive: Drive, rpm: Rpm) -> Text {
  peak.fit.tones
    .map(at => {
      tone = drive.tones[at]
      "{drive.components[tone.component].name}: {tone_at(tone, rpm)}"
    })
    .join("; ")
}

pub fn tone_at(tone: Tone, rpm: Rpm) -> Text {
  var name = "{tone.multiple}x {tone.source.label}"
  if tone.sideband is some(band) {
    name.add(" {if band.offset < 0 { "-" } else { "+" }} {band.offset.abs()}x {band.wheel.shaft}")
  }

  "{name} at {hz(tone.frequency_at(rpm))}"
}

fn describe(result: Outcome) -> Text {
  match result {
    :used(analysis) => "used: {conditions(analysis.header)}"
    :stopped(header) => "stopped: {plain(header.speed.mean)} rpm"
    :unsteady(header) => "unsteady: {plain(header.speed.low)} to {plain(header.speed.high)} rpm"
    :unreadable(reason) => "unreadable: {reason}"
  }
}

pub fn counts(entries: [Entry]) -> Text {
  counted = survey.count(entries)
  noun = if entries.size == 1 { "reading" } else { "readings" }
  "{entries.size} {noun}: {counted.used} used, {counted.stopped} stopped, "
    + "{counted.unsteady} unsteady, {counted.unreadable} unreadable"
}

pub fn conditions(header: Header) -> Text {
  "{header.sensor}, {header.date}, {plain(header.speed.mean)} rpm, {plain(header.load)}% load"
}

pub fn plain<D: Decimal>(number: D) -> Text { number.text().without_trailing_zeros() }

type Thousandths = Decimal(3)

pub fn hz(frequency: Hz) -> Text {
  (Thousandths.from_decimal(frequency, :half_up) else panic("fewer places always fit")).text()
}

// This rounds down, so that a peak is never shown at a limit that it hasn't reached.
pub fn strength(value: MmPerSecond) -> Text {
  (Thousandths.from_decimal(value, :down) else panic("fewer places always fit")).text()
}
