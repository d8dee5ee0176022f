const file = """
  sensor,Piñón
  operator,Muñoz,night shift
  time,2025-03-09T23:30:00-03:00
  rpm,600.5
  rpm_min,599
  rpm_max,602
  load_percent,81.5
  resolution_hz,0.25
  lines,3
  hz,mm_s
  0,0.01
  0.25,1.23456e-1
  0.5,2
  """

const expected_lines: List<Line> = [
  Line { hz: 0, strength: 0.01 },
  Line { hz: 0.25, strength: 0.1235 },
  Line { hz: 0.5, strength: 2 },
]

const expected = Reading {
  header: Header {
    sensor: "Piñón",
    taken: Moment.from_seconds(1_741_573_800),
    date: time.Date { year: 2025, month: 3, day: 9 },
    speed: Speed { mean: 600.5, low: 599, high: 602 },
    is_whole_rpm: false,
    load: 81.5,
    resolution: 0.25,
    line_count: 3,
    digest: digest_of(expected_lines),
  },
  lines: expected_lines,
}

fn refusal(text: Str) -> Text {
  _ = parse(text) catch e { return e.reason }
  "accepted"
}

test "a reading is read, and keeps its local date" {
  expect parse(file) == expected
  expect parse("\u{feff}" + file.replace("\n", "\r\n").replace(",", ", ") + "\r\n\r\n") == expected
}

test "a Chilean spreadsheet's semicolons, decimal commas and Latin-1 are read" {
  chilean = file.replace(",", ";").replace(".", ",")
  expect parse(chilean.char_list().map(letter => u8(Int(letter)))) == expected
  expect refusal(chilean.replace("602", "1.200")) == "rpm_max isn't a number"
}

test "a speed is in whole rpm if it's written with no decimal point or comma" {
  (written, is_whole) = each(("600", true), (`" 600"`, true), ("600.0", false), ("6.0e2", false))
  plain = file.replace("600.5", written).replace("599", each("599", "599.5"))
  chilean = plain.replace(",", ";").replace(".", ",")
  expect parse(each(plain, chilean)).header.is_whole_rpm == is_whole
}

test "a damaged header is refused" {
  expect refusal("") == "there's no spectrum under hz,mm_s"
  expect refusal(file.replace("mm_s", "g")) == "there's no spectrum under hz,mm_s"
  expect refusal(file.replace("rpm,600.5\n", "")) == "rpm is missing"
  expect refusal(file.replace("600.5", each("600,5", "600\nrpm,601")))
    == "rpm has to have exactly one value"
  expect refusal(file.replace("600.5", each("", "NaN", "inf", "1e300"))) == "rpm isn't a number"
  expect refusal(file.replace("600.5", "-1")) == "rpm is out of range"
  expect refusal(file.replace("600.5", each("598", "603")))
    == "rpm isn't between rpm_min and rpm_max"
  expect refusal(file.replace("81.5", "8150")) == "load_percent is out of range"
  expect refusal(file.replace("hz,0.25", each("hz,0", "hz,-1"))) == "resolution_hz is out of range"
  expect refusal(file.replace("-03:00", "")) == "time isn't like 2025-03-10T08:00:00-03:00"
  expect refusal(file.replace("lines,3", "lines,x")) == "lines isn't a whole number"
}

test "a damaged spectrum is refused" {
  expect refusal(file.replace("0.5,2", each("0.5", "0.5,-2", "0.5,x", "0,5,2")))
    == "line 13: expected a frequency and a strength"
  expect refusal(file.replace("0.5,2", each("0.25,2", "0.1,2", "0.75,2")))
    == "line 13: frequencies have to rise, by no more than the resolution"
  expect refusal(file.replace("0.5,2", "\"0.5,2")).contains("quote")
  expect refusal(file.replace("\n0.5,2", "")) == "the spectrum has 2 lines, and not 3"
}

test "a file that's cut short anywhere before its last number is refused" {
  expect parse(file.bytes[..each(0..file.size)]) fails Unreadable { .. }
}

// A file needn't end with a line break, so nothing shows the cut.
test "a file that's cut inside its last number passes for a whole one" {
  whole = file + ".75\n"
  expect parse(whole.bytes[..file.size + 2]).lines.last()?.strength == 2.7
}

test "times at the ends of the calendar keep their dates" {
  written = each("0000-01-01T00:00:00-23:59", "9999-12-31T23:59:59+23:59")
  expect "{parse(file.replace("2025-03-09T23:30:00-03:00", written)).header.date}" == written[..10]
}

test "times beyond the calendar are refused" {
  written = each("0000-01-01T00:00:00+23:59", "9999-12-31T23:59:59-23:59")
  expect parse(file.replace("2025-03-09T23:30:00-03:00", written)) fails Unreadable { .. }
}

test "damage never causes a panic" (at: u8, removed: u8, inserted: List<u8>) {
  start = at % file.size
  end = min(start + removed % 8, file.size)
  _ = parse(concat([file.bytes[..start], inserted, file.bytes[end..]])) catch _ {}
}

test "a long title, or a note with commas or quotes, is ignored" {
  above = each("Informe\n".repeat(20), "Fecha: lunes, 3 de marzo\n".repeat(12), "nota;eje de 6\"\n")
  expect parse(above + file.replace(",", ";").replace(".", ",")) == expected
}

const notes = [
  "Informe",
  "",
  "a, b",
  "a; b; c",
  "a\tb",
  "a|b",
  "hz; mm_s, peak",
  `eje de 6"`,
  `"SAG" 1`,
  `a, "b"`,
  `a; "b"`,
  "\"two\nlines\"",
]

// A note that's written `times` times, above one of the rows of the header.
data Note { which: u8, times: Int where 1 <= it <= 30, above: Int where 0 <= it < 10 }
type Notes = List<Note> where it.size <= 6

test "no other rows above the spectrum change what's read" (added: Notes) {
  (separator, point) = each((",", "."), (";", ","), ("\t", "."), ("|", "."))
  var rows = file.lines().map(row => row.replace(",", separator).replace(".", point))
  if each(false, true) {
    rows = rows.map(row => "\"{row.replace(separator, "\"{separator}\"")}\"")
  }

  for note in added {
    rows[note.above] = "{notes[note.which % notes.size]}\n".repeat(note.times) + rows[note.above]
  }

  expect parse(rows.join(each("\n", "\r\n"))) == expected
}
