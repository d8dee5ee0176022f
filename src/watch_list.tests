// The claims stop before the wording, so these tests read the printed page.
import time
import ./fixtures { Peaks, Sample, plant_json, plant_with_gear, surveyed }
import ./model { Evidence, Part, Replacements, Taken }
import ./outcome

fn page_for(all: [Taken], replaced: Replacements = Map()) -> Text {
  plant_file = model.plant_file_with(replaced)
  write(model.entries_of(all, plant_file), plant.parse(plant_file), model.week)
}

fn latest_page(samples: [Sample], plant_file: Str = plant_json) -> Text {
  entries = surveyed(samples, plant_file)
  write(entries, plant.parse(plant_file), latest_week(entries) else panic("a sample has a date"))
}

// Returns the lines under the title that begins this way, with single spaces between their words.
fn section(page: Str, title: Str) -> List<Text> {
  found = page.split_text("\n\n").first_where(block => block.starts_with(title)) else return []
  found.lines()[1..].map(line => line.words().list().join(" "))
}

fn hundredths(number: Int) -> Text { "{number / 100}.{(number % 100).zero_pad(2)}" }

fn Evidence.row(self, rank: Int, part: Part) -> Text {
  growth = if @baseline is some(before) {
    percent = 100 * (@strength - max(before, 10)) / max(before, 10)
    "{if percent >= 0 { "+" } else { "" }}{percent}%"
  } else {
    "unknown"
  }

  "{rank} {@weight.grade.name} {hundredths(@weight.score)} {part.name}"
    + (if @weight.is_certain { " " } else { " (ambiguous) " })
    + "{hundredths(@hz)}0 {hundredths(@strength)}0 {growth} {@file}"
}

test "each row shows one of its component's worst peaks, as the model rates it" (
  seed: Int,
  days_seed: Int,
) {
  all = model.draw_readings(seed)
  replaced: Replacements = each(Map(), model.draw_replacements(days_seed))
  page = page_for(all, replaced)
  rows = section(page, "Rank ")
  expected = model.ranked_parts(all, replaced)
  expect rows.size == expected.size

  for at, part in expected {
    worst = part.evidence(all, replaced)
      .filter(evidence => evidence.weight == part.worst_weight(all, replaced))
    shown = worst.first_where(evidence => evidence.row(at + 1, part) == rows[at])
      else panic("the model has no row like {rows[at]}")

    cited = section(page, "{at + 1}. {part.name}: ")
    expect cited.is_empty() == (shown.weight.grade is :normal)
    if cited.is_empty() { continue }

    var beside: Text = if part.wheels.is_empty() { "" } else { "; sidebands at 0.9 and 4.5" }
    if replaced.get(part.name) is some(day) and day <= model.sunday {
      beside.add("; replaced on 2025-03-{day.zero_pad(2)}")
    }

    expect page.contains(
      "\n{at + 1}. {part.name}: {rows[at].words().list()[1]} "
        + "(alert at {F64(part.alert) / 100.0} mm/s, danger at {F64(part.danger) / 100.0}{beside})\n"
    )
    expect cited[0].starts_with("{hundredths(shown.strength)}0 mm/s at {hundredths(shown.hz)}0 Hz")
    expect cited[1].starts_with("in {shown.file} (")
    expect (cited.get(3) is some(line) and line.starts_with("ambiguous: "))
      == not shown.weight.is_certain
  }
}

test "a component above normal cites its strongest peak, and adds it only if it has to" (
  seed: Int,
) {
  all = model.draw_readings(seed)
  page = page_for(all)
  for at, part in model.ranked_parts(all, Map()) {
    lines = section(page, "{at + 1}. {part.name}: ")
    if lines.is_empty() { continue }

    strongest = part.evidence(all).sorted_by(peak => (-peak.strength, peak.file[..], peak.hz))[0]
    strength = "{hundredths(strongest.strength)}0 mm/s at "
    added = lines[(lines.find_where(line => line.starts_with("strongest: ")) else lines.size)..]
    expect added.is_empty() == lines.any(line => line.starts_with(strength))
    if added.is_empty() { continue }

    expect added[0].starts_with("strongest: {strength}{hundredths(strongest.hz)}0 Hz fits ")
    expect added[1].starts_with("in {strongest.file} (")
    expect added.size == if strongest.weight.is_certain { 3 } else { 4 }
  }
}

// Returns the grade and the name of each component that's at its alert level or above.
fn warnings_on(page: Str) -> Set<Text> {
  Set.of(section(page, "Rank ").filter_map(row => {
    [_, grade, _, drive, component, ..] = row.words().list() else panic("a row is short: {row}")
    if grade is "alert" | "danger" { "{grade} {drive} {component}" } else { none }
  }))
}

test "replacements change no alert or danger grade, and no section below the citations" (
  seed: Int,
  days_seed: Int,
) {
  all = model.draw_readings(seed)
  plain = page_for(all)
  dated = page_for(all, model.draw_replacements(days_seed))
  expect warnings_on(dated) == warnings_on(plain)
  for title in ["Sidebands", "Strong", "Peaks", "Not measured", "Sensors", "Measured", "Readings"] {
    expect section(dated, title) == section(plain, title)
  }
}

test "replacements after the week leave its whole page as it was" (seed: Int, days_seed: Int) {
  all = model.draw_readings(seed)
  replaced = model.draw_replacements(days_seed)
  day = each(17, 31)
  with_later = Map.of(model.parts, part => (part.name, replaced.get(part.name) else day))
  expect page_for(all, with_later) == page_for(all, replaced)
}

fn Part.why_not_measured(self, all: [Taken]) -> Text? {
  if not @missed(all).is_empty() { return @missed(all).join(", ") }
  if @silent_sensors(all).is_empty() { return none }
  "no used reading from {@silent_sensors(all).join(", ")}"
}

test "the page names what wasn't measured, and calls only the rest quiet" (seed: Int) {
  all = model.draw_readings(seed)
  page = page_for(all)
  expect section(page, "Not measured this week")
    == model.parts.filter_map(part => part.why_not_measured(all).map(why => "{part.name}: {why}"))
  expect section(page, "Measured, with no peak")
    == model.parts
      .filter(part => part.why_not_measured(all) is none and part.evidence(all).is_empty())
      .filter(part => part.strong_line(all) is none)
      .map(part => part.name)

  heard = all.filter(taken => taken.is_used() and taken.is_this_week()).map(taken => taken.sensor)
  expect section(page, "Sensors with no used reading").map(line => line[..1])
    == ["A", "B", "C"].filter(sensor => not heard.has(sensor))
  expect section(page, "Readings")[0].starts_with("This week: {heard.size} used, ")
}

test "the page names each component's strong line, as the model finds it" (seed: Int) {
  all = model.draw_readings(seed)
  expect section(page_for(all), "Strong, with no peak") == model.parts.filter_map(part => {
    line = try part.strong_line(all)
    "{part.name}: {hundredths(line.strength)}0 mm/s near {line.name} "
      + "at {hundredths(line.hz)}0, in {line.file}"
  })
}

test "the page gives each wheel's family, or says that it wasn't measured, as the model does" (
  seed: Int,
) {
  all = model.draw_readings(seed)
  expect section(page_for(all), "Sidebands") == model.gear.wheels.filter_map(wheel => {
    name = "SAG, gear, wheel on {wheel.shaft}"
    family = wheel.family(all) else {
      return if wheel.is_measured(all) { none } else { "{name}: not measured" }
    }

    ambiguous = family.peaks.count(peak => not peak.weight.is_certain)
    "{name}: {family.peaks.size} peaks ({ambiguous} ambiguous) ".replace("(0 ambiguous) ", "")
      + "about {family.multiple}x tooth mesh, {hundredths(family.total())}0 mm/s in all, "
      + "in {family.file}"
  })
}

// The bearing's cage is its last source, and has its lowest frequency.
test "of equal lines, the first file by name is named, and then the lowest frequency" {
  var entries = surveyed(["A", "B"].map(sensor => Sample { sensor, floor: 0.5 }))
  entries[each(0, 1)].name = "0-first.csv"
  expect section(write(entries, plant.parse(plant_json), model.week), "Strong, with no peak")
    == ["SAG 1, bearing: 0.500 mm/s near 1x cage at 4.200, in 0-first.csv"]
}

test "a strong line has to pass every peak that fits, and not just the one that's cited" {
  (steady, is_named) = each((0.8999, true), (0.9, false))
  page = latest_page([
    Sample { date: "2025-03-05", peaks: [(72.0, 0.1)] },
    Sample { date: "2025-03-10", peaks: [(72.0, 0.4)] },
    Sample { date: "2025-03-11", load: 50.0, peaks: [(72.0, steady)] },
    Sample { floor: 0.3, peaks: [(98.0, 0.9)] },
  ])
  expect section(page, "Rank ") == ["1 growing 1.60 SAG 1, bearing 72.000 0.400 +300% 1.csv"]
  expect page.contains("Strong, with no peak") == is_named
}

test "a peak that fits three components names the other two for each" {
  plant_file = plant_json.replace("184", "69").replace("3.05", "1.05")
  entries = surveyed([Sample { peaks: [(10.0, 9.0)] }], plant_file)
  page = write(entries, plant.parse(plant_file), model.week)
  expect section(page, "1. SAG 1, bearing").last() == "ambiguous: it also fits motor, mill"
  expect section(page, "2. SAG 1, motor").last() == "ambiguous: it also fits mill, bearing"
  expect section(page, "3. SAG 1, mill").last() == "ambiguous: it also fits motor, bearing"
}

test "the latest week goes by the readings' dates, and not by their files' order" {
  entries = surveyed(["2025-03-04", "2025-03-23", "2025-03-12"].map(date => Sample { date }))
  expect latest_week(entries)?.monday == time.Date { year: 2025, month: 3, day: 17 }
}

test "a dangerous line on the side of a stronger peak is named, but not ranked" {
  page =
    latest_page([Sample { peaks: [(72.0, 3.0), (72.5, 3.2), (73.0, 3.4)] }, Sample { sensor: "B" }])
  expect section(page, "Strong, with no peak")
    == ["SAG 1, bearing: 3.200 mm/s near 1x outer race at 72.000, in 0.csv"]
  expect not section(page, "Measured, with no peak").has("SAG 1, bearing")
  expect not section(page, "Rank ").any(row => row.contains("bearing"))
  expect section(page, "Peaks that fit no component").has("3.400 mm/s at 73.000 Hz")
}

test "one reading from another sensor starts a new week, but doesn't speak for the whole drive" {
  page = latest_page([
    Sample { date: "2025-03-16", peaks: [(72.0, 5.0)] },
    Sample { date: "2025-03-17", time: "00:10:00-03:00", sensor: "B" },
  ])
  expect section(page, "Measured, with no peak").is_empty()
  expect section(page, "Not measured this week").has("SAG 1, bearing: no used reading from A")
  expect section(page, "Sensors with no used reading") == ["A: the last was on 2025-03-16"]
}

test "a dead sensor whose noise is above min_crest counts as measuring" {
  page = latest_page([Sample { peaks: [(50.0, 0.0101)] }, Sample { sensor: "B" }])
  expect section(page, "Measured, with no peak").has("SAG 1, bearing")
}

test "a coarser reading in the past doesn't take a neighbor into the baseline" {
  site = plant.parse(plant_json)
  before = Sample { date: "2025-03-05", peaks: [(72.0, 0.2), (74.0, 2.0)] }.file()
  after = Sample { peaks: [(72.0, 0.8), (74.0, 2.0)] }.file()
  (resolution, shown) = each(("0.5", "+300%"), ("2", "unknown"))
  entries = [before.replace("resolution_hz,0.5", "resolution_hz,{resolution}"), after].map(
    file => Entry { name: "a.csv", outcome: outcome.of_file(file, site, fixtures.now) }
  )
  expect section(write(entries, site, model.week), "Rank ")[0].ends_with("0.800 {shown} a.csv")
}

// README.md gives this limit.
test "a sensor whose spectrum stops short of a bearing isn't silent" {
  page = latest_page([
    Sample { date: "2025-03-05", peaks: [(72.0, 5.0)] },
    Sample { top_hz: 20.0 },
    Sample { sensor: "B" },
  ])
  expect section(page, "Measured, with no peak").has("SAG 1, bearing")
}

// It covers the sidebands about the mesh at 230 Hz, and has the same lines at any resolution.
fn past_the_mesh(resolution: F64, peaks: Peaks) -> Sample {
  Sample { resolution, spacing: 0.5, top_hz: 250.0, peaks }
}

test "a citation names the mesh, or else the nearest sideband, or else the first that's listed" {
  (peak, resolution, named) = each(
    (231.0, 1.0, "1x tooth mesh at 230.000"),
    (232.0, 1.0, "1x tooth mesh + 2x mill at 232.500"),
    (239.0, 1.0, "1x tooth mesh + 7x mill at 238.750"),
    (240.0, 0.5, "1x tooth mesh + 1x motor at 240.000"),
  )
  sample = past_the_mesh(resolution, [(peak, 3.0)])
  page = latest_page([sample], plant_with_gear(`"sidebands": 8`))
  expect section(page, "1. SAG 1, girth gear")[0].ends_with(" fits {named}")
}

test "a strong line at a sideband is named, and one outside the spectrum isn't missed" {
  slope = Sample { top_hz: 235.0, peaks: [(220.5, 1.4), (221.0, 1.6)] }
  page = latest_page([slope, Sample { sensor: "B" }], plant_with_gear(`"sidebands": 1`))
  expect section(page, "Strong, with no peak")
    == ["SAG 1, girth gear: 1.400 mm/s near 1x tooth mesh - 1x motor at 220.000, in 0.csv"]
  expect section(page, "Not measured this week").is_empty()
}

// At 600 rpm the mill turns at 1.25 Hz, which a resolution of 0.416666 Hz only just resolves.
test "only a resolved wheel's sideband goes by the sideband limits" {
  (peak, resolution, rated) = each(
    (220.0, 0.5, "danger 3.00"),
    (230.0, 0.4, "alert 1.07"),
    (232.5, 0.416666, "danger 3.00"),
    (232.5, 0.416667, "alert 1.07"),
  )
  sample = past_the_mesh(resolution, [(peak, 3.0)])
  page = latest_page([sample], plant_with_gear(`"sidebands": 2`))
  expect section(page, "Rank ")[0].starts_with("1 {rated} SAG 1, girth gear ")
  expect page.contains("(alert at 2.8 mm/s, danger at 7.1; sidebands at 1 and 2.8)\n")
}

// With 23 and 69 teeth at 270 rpm, the mill turns at exactly 1.5 Hz.
test "a wheel at exactly three resolutions is resolved, though its ratio is a third" {
  sample = Sample { rpm: 270, peaks: [(105.0, 3.0)] }
  page = latest_page([sample], plant_with_gear(`"sidebands": 1`).replace("184", "69"))
  expect section(page, "Rank ")[0].starts_with("1 danger 3.00 SAG 1, girth gear ")
}

test "a peak that fits a resolved wheel goes by the sideband limits, though the other is nearer" {
  sample = past_the_mesh(1.0, [(239.0, 3.0)])
  page = latest_page([sample], plant_with_gear(`"sidebands": 7`))
  expect section(page, "1. SAG 1, girth gear: danger")[0]
    == "3.000 mm/s at 239.000 Hz fits 1x tooth mesh + 7x mill at 238.750"
}

test "lenient sideband limits apply to a sideband, and never to the mesh" {
  fields = `"sidebands": 2, "sideband_limits": {"alert": 20, "danger": 30}`
  (peak, grade) = each((220.0, "normal"), (231.0, "danger"))
  sample = past_the_mesh(1.0, [(peak, 8.0)])
  expect section(latest_page([sample], plant_with_gear(fields)), "Rank ")[0]
    .starts_with("1 {grade}")
}

fn sidebands_of(peaks: Peaks, plant_file: Str = plant_with_gear(`"sidebands": 8`)) -> List<Text> {
  section(latest_page([past_the_mesh(0.4, peaks)], plant_file), "Sidebands")
}

test "a wheel that was measured has no line for one peak, or for its mesh" {
  expect sidebands_of([(220.0, 5.0), (230.0, 5.0)]).is_empty()
}

// At 120 rpm the mesh is at 46 Hz, and the mill turns at 0.25. Half an rpm moves the mesh by 0.19.
test "a peak that fits the mesh makes no family with a sideband" {
  (is_whole_rpm, lines) = each((true, 0), (false, 1))
  peaks: Peaks = [(45.5, 0.3), (46.1875, 1.5)]
  sample = Sample { rpm: 120, is_whole_rpm, resolution: 0.0625, from_hz: 0.0625, peaks }
  expect section(latest_page([sample], plant_with_gear(`"sidebands": 2`)), "Sidebands").size
    == lines
}

test "a peak that fits both wheels counts for both, and isn't ambiguous" {
  expect sidebands_of([(220.0, 0.5), (232.5, 0.2), (240.0, 0.4)]) == [
    "SAG 1, girth gear, wheel on motor: 2 peaks about 1x tooth mesh, 0.900 mm/s in all, in 0.csv",
    "SAG 1, girth gear, wheel on mill: 3 peaks about 1x tooth mesh, 1.100 mm/s in all, in 0.csv",
  ]
}

test "a total is rounded down once, and may pass the strongest that a line can be" {
  (each_peak, total) = each((0.4999, "0.999"), (0.5005, "1.001"), (10_000.0, "20000.000"))
  expect sidebands_of([(220.0, each_peak), (240.0, each_peak)])[0].contains(" {total} mm/s in all")
}

// The second pair meshes at 110 Hz, and its pump turns at 1 Hz, which isn't resolved.
test "two pairs on one shaft each have their own wheel there" {
  second = `{"name": "pump gear", "from": "motor", "from_teeth": 11, "to": "pump", "to_teeth": 110`
  plant_file = plant_with_gear(`"sidebands": 1}, ` + second + `, "sidebands": 1`)
    .replace(`{"name": "mill"}`, `{"name": "mill"}, {"name": "pump"}`)
  expect sidebands_of([(100.0, 0.5), (120.0, 0.4), (220.0, 0.3)], plant_file) == [
    "SAG 1, pump gear, wheel on motor: 2 peaks about 1x tooth mesh, 0.900 mm/s in all, in 0.csv",
    "SAG 1, pump gear, wheel on pump: not measured",
  ]
}
