// Reads one reading's file: rows of names and values, and then the spectrum under `hz,mm_s`.
import csv
import sha256
import time
import ./matching { Capture }
import ./spectrum { Line }
import ./units { Hz, Load, MeasuredHz, MmPerSecond, PerMinute, Percent, Rpm, Strength }

// The mean, lowest and highest speeds while the reading was taken.
pub data Speed { mean: Rpm, low: Rpm, high: Rpm } where low <= mean <= high

pub data Header {
  sensor: Text,
  taken: Moment,
  date: time.Date,  // by the mine's own clock, as it was written
  speed: Speed,
  is_whole_rpm: Bool,  // the mean speed was written with no decimal point or comma
  load: Load,
  resolution: MeasuredHz,
  line_count: Int,
  digest: [u8; 32],  // of the spectrum, to tell a copy from another reading once the lines are gone
}

pub fn Header.capture(self) -> Capture {
  claim result.rpm == @speed.mean and result.resolution == @resolution
  claim result.is_whole_rpm == @is_whole_rpm

  Capture { rpm: @speed.mean, is_whole_rpm: @is_whole_rpm, resolution: @resolution }
}

pub type Reading { pub readonly header: Header, pub readonly lines: List<Line> }
  claim spectrum.is_spectrum(@lines, @header.resolution)
  claim @lines.size == @header.line_count
  claim @header.digest == digest_of(@lines)

pub data Unreadable { reason: Text }

pub fn parse(contents: [u8]) -> Reading {
  // A Spanish-language Windows saves text in a superset of Latin-1.
  if contents.utf8() is some(text) {
    parse_text(text)
  } else {
    parse_text(Text.from_latin1(contents))
  }
}

fn parse_text(text: Str) -> Reading {
  separator = find_separator(text) else fail no_spectrum()
  style = if separator == ';' { NumberStyle.decimal_comma } else { NumberStyle.decimal_point }

  // A note may have a quote in it, as in 6" shaft.
  repaired =
    csv.repair(text, separator, csv.Leniency { quotes: :allow_stray, trim_around_quotes: true })
  var rows = csv.reader(repaired, separator)
  {
    fields = read_fields(edit rows, style)
    read_reading(fields, edit rows)
  } catch csv.ParseError(e) {
    fail Unreadable { reason: "{e}" }
  }
}

const separators: List<csv.Separator> = [',', ';', '\t', '|']
const padding = ascii_set(" \t\r\"")

// The spectrum's heading decides, since the rows above it may hold anything.
fn find_separator(text: Str) -> csv.Separator? {
  for line in text.split('\n') {
    for separator in separators {
      (left, right) = line.cut(separator)
      if left.trim_chars(padding) == "hz" and right?.trim_chars(padding) == "mm_s" {
        return separator
      }
    }
  }

  none
}

fn no_spectrum() -> Unreadable { Unreadable { reason: "there's no spectrum under hz,mm_s" } }

const decimal_marks = ascii_set(".,")

type NumberStyle = decimal_point | decimal_comma

// Instruments write more digits than they measure, so the extra ones are rounded off.
fn NumberStyle.read<D: Decimal>(self, cell: Str) -> D? {
  number = match self {
    :decimal_point => try cell.trim().to_float()
    :decimal_comma => {
      // Here 1.200 may mean 1200, so a point is never guessed at.
      if cell.has('.') { return none }
      try cell.trim().replace(",", ".").to_float()
    }
  }

  D.from_float(number, :half_even)
}

// The rows above the spectrum. An export may have others, which are never looked at.
type Fields { rows: List<List<Text>>, style: NumberStyle }

fn read_fields(edit rows: csv.Reader, style: NumberStyle) -> Fields {
  var fields = Fields { rows: [], style }
  while rows.next() {
    if rows.row is [left, right] and left.trim() == "hz" and right.trim() == "mm_s" {
      return fields
    }

    fields.rows.push(rows.row)
  }

  fail no_spectrum()
}

fn Fields.text(self, name: Str) -> Text {
  match @rows.filter(row => row.first()?.trim() == name) {
    [] => fail Unreadable { reason: "{name} is missing" }
    [[_, value]] => value.trim()
    else => fail Unreadable { reason: "{name} has to have exactly one value" }
  }
}

fn Fields.number<D: Decimal>(self, name: Str) -> D {
  @style.read<D>(@text(name)) else fail Unreadable { reason: "{name} isn't a number" }
}

fn out_of_range(name: Str) -> Unreadable { Unreadable { reason: "{name} is out of range" } }

fn Fields.rpm(self, name: Str) -> Rpm {
  Rpm.of(@number<PerMinute>(name)) else fail out_of_range(name)
}

fn read_reading(fields: Fields, edit rows: csv.Reader) -> Reading {
  sensor = fields.text("sensor")
  written_time = fields.text("time")
  (stamp, offset_minutes) = time.Timestamp.parse_zoned(written_time) catch _ {
    fail Unreadable { reason: "time isn't like 2025-03-10T08:00:00-03:00" }
  }

  mean = fields.rpm("rpm")
  low = fields.rpm("rpm_min")
  high = fields.rpm("rpm_max")
  if mean < low or mean > high {
    fail Unreadable { reason: "rpm isn't between rpm_min and rpm_max" }
  }

  load = Load.of(fields.number<Percent>("load_percent")) else fail out_of_range("load_percent")
  resolution =
    MeasuredHz.of(fields.number<Hz>("resolution_hz")) else fail out_of_range("resolution_hz")
  if resolution == 0 { fail out_of_range("resolution_hz") }

  line_count = fields.text("lines").to_int()
    else fail Unreadable { reason: "lines isn't a whole number" }
  lines = read_lines(edit rows, line_count, resolution, fields.style)
  header = Header {
    sensor,
    taken: stamp.moment(),
    date: time.date(stamp.moment() + 1m * offset_minutes),
    speed: Speed { mean, low, high },
    is_whole_rpm: fields.text("rpm").find_in(decimal_marks) is none,
    load,
    resolution,
    line_count,
    digest: digest_of(lines),
  }

  Reading { header, lines }
}

// It goes by the numbers, so it's the same however they were written.
fn digest_of(lines: [Line]) -> [u8; 32] {
  var numbers = List<u8>()
  for line in lines {
    numbers.put_le64(u64(line.hz.units))
    numbers.put_le32(u32(line.strength.units))
  }

  sha256.sha256(numbers)
}

fn read_lines(
  edit rows: csv.Reader,
  line_count: Int,
  resolution: MeasuredHz,
  style: NumberStyle,
) -> List<Line> {
  claim if succeeds { spectrum.is_spectrum(result, resolution) }
  claim if succeeds { result.size == line_count }

  var lines = List<Line>()
  while rows.next() {
    line = read_line(rows.row, style)
      else fail Unreadable { reason: "line {rows.line}: expected a frequency and a strength" }
    if lines.last() is some(previous) and not follows(previous, line, resolution) {
      fail Unreadable {
        reason: "line {rows.line}: frequencies have to rise, by no more than the resolution",
      }
    }

    lines.push(line)
  }

  // A file that was cut short would otherwise pass for a quieter machine.
  if lines.size != line_count {
    fail Unreadable { reason: "the spectrum has {lines.size} lines, and not {line_count}" }
  }

  lines
}

fn read_line(row: [Text], style: NumberStyle) -> Line? {
  [hz, strength] = row else return none
  Line {
    hz: try MeasuredHz.of(try style.read<Hz>(hz)),
    strength: try Strength.of(try style.read<MmPerSecond>(strength)),
  }
}

// A step may be half as much again as the resolution, since exports round their frequencies.
fn follows(previous: Line, line: Line, resolution: MeasuredHz) -> Bool {
  previous.hz < line.hz and (line.hz - previous.hz) * 2 <= resolution * 3
}
