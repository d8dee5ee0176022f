// The phrases and number formats that the commands' pages share.
import ./matching { Tone }
import ./outcome { Outcome }
import ./reading { Header }
import ./survey { Entry }
import ./units { Hz, MmPerSecond, Rpm }

pub fn tone_at(tone: Tone, rpm: Rpm) -> Text {
  var name = "{tone.multiple}x {tone.source.label}"
  if tone.sideband is some(band) {
    name.add(" {if band.offset < 0 { "-" } else { "+" }} {band.offset.abs()}x {band.wheel.shaft}")
  }

  "{name} at {hz(tone.frequency_at(rpm))}"
}

pub fn outcome(result: Outcome) -> Text {
  match result {
    :used(analysis) => "used: {conditions(analysis.header)}"
    :stopped(header) => "stopped: {plain(header.speed.mean)} rpm"
    :unsteady(header) => "unsteady: {plain(header.speed.low)} to {plain(header.speed.high)} rpm"
    :unreadable(reason) => "unreadable: {reason}"
  }
}

pub fn counts(entries: [Entry]) -> Text {
  counted = survey.count(entries)
  noun = if entries.size == 1 { "reading" } else { "readings" }
  "{entries.size} {noun}: {counted.used} used, {counted.stopped} stopped, "
    + "{counted.unsteady} unsteady, {counted.unreadable} unreadable"
}

pub fn conditions(header: Header) -> Text {
  "{header.sensor}, {header.date}, {plain(header.speed.mean)} rpm, {plain(header.load)}% load"
}

pub fn plain<D: Decimal>(number: D) -> Text { number.text().without_trailing_zeros() }

type Thousandths = Decimal(3)

pub fn hz(frequency: Hz) -> Text {
  (Thousandths.from_decimal(frequency, :half_up) else panic("fewer places always fit")).text()
}

// This rounds down, so that a peak is never shown at a limit that it hasn't reached.
pub fn strength(value: MmPerSecond) -> Text {
  (Thousandths.from_decimal(value, :down) else panic("fewer places always fit")).text()
}
