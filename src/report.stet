// Words the readings and their outcomes for people.
import unicode
import ./outcome { Outcome }
import ./reading { Header }
import ./survey { Entry }

pub fn readings(entries: [Entry]) -> Text {
  var rows: List<List<Text>> = [["File", "Outcome"]]
  for entry in entries { rows.push([entry.name, describe(entry.outcome)]) }
  "{unicode.format_table(rows, [])}\n{counts(entries)}\n"
}

pub fn describe(result: Outcome) -> Text {
  match result {
    :used(analysis) => "used: {conditions(analysis.header)}"
    :stopped(header) => "stopped: {plain(header.speed.mean)} rpm"
    :unsteady(header) => "unsteady: {plain(header.speed.low)} to {plain(header.speed.high)} rpm"
    :unreadable(reason) => "unreadable: {reason}"
  }
}

pub fn counts(entries: [Entry]) -> Text {
  counted = survey.count(entries)
  "{entries.size.with_noun("reading", "readings")}: {counted.used} used, {counted.stopped} stopped, "
    + "{counted.unsteady} unsteady, {counted.unreadable} unreadable"
}

pub fn conditions(header: Header) -> Text {
  "{header.sensor}, {header.date}, {plain(header.speed.mean)} rpm, {plain(header.load)}% load"
}

pub fn plain<D: Decimal>(number: D) -> Text { number.text().without_trailing_zeros() }
