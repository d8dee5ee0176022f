// Words the weekly watch list.
import printf
import unicode
import ./blind_spots { DriveWeek, SensorWeek }
import ./calendar { Week }
import ./families { Family }
import ./findings { Finding }
import ./plant { Component, Drive, Plant, Settings }
import ./ranking { Standing }
import ./rating
import ./spectrum { Line }
import ./survey { Entry }
import ./wording { hz, plain, strength }

// How many peaks are cited in one place. The peaks command shows all of a reading's.
const max_cited = 5

// The week of the latest reading, even a stopped one, so that a shutdown doesn't repeat an old
// list.
pub fn latest_week(entries: [Entry]) -> Week? {
  Week.of(try entries.filter_map(entry => entry.outcome.header()?.date).max())
}

pub fn write(entries: [Entry], site: Plant, week: Week) -> Text {
  standings = ranking.rank(entries, site, week)
  var page = Page {}
  page.line("Watch list for the week of Monday {week.monday}")
  page.add_ranking(standings, site)
  for at, standing in standings {
    if standing.worst.rating.grade is not :normal {
      page.add_evidence(at + 1, standing, site, week)
    }
  }

  page.add_sidebands(entries, site, week)
  page.add_blind_spots(
    List.filled_by(site.drives.size, at => DriveWeek.of(at, standings, entries, site, week))
  )
  page.add_counts(entries, week)
  page.text
}

type Page { text: Text = "" }

// Names come from other people's files, so each line is made safe for a terminal.
fn Page.line(edit self, line: Str) { @text.add("{printf.replace_control_chars(line)}\n") }

fn Page.section(edit self, title: Str, lines: [Text]) {
  if lines.is_empty() { return }
  @line("")
  @line(title)
  for line in lines { @line("  {line}") }
}

fn full_name(drive: Drive, component: Size) -> Text {
  "{drive.name}, {drive.components[component].name}"
}

fn Page.add_ranking(edit self, standings: [Standing], site: Plant) {
  @line("")
  if standings.is_empty() { return @line("No component is ranked.") }

  var rows: List<List<Text>> = [
    ["Rank", "Grade", "Score", "Component", "Hz", "mm/s", "Growth", "Reading"],
  ]
  for at, standing in standings {
    worst = standing.worst
    mark = if worst.is_ambiguous() { " (ambiguous)" } else { "" }
    rows.push([
      "{at + 1}",
      worst.rating.grade.name,
      "{worst.rating.score}",
      full_name(site.drives[standing.drive], standing.component) + mark,
      hz(worst.peak.line.hz),
      strength(worst.peak.line.strength),
      growth(worst, site.settings),
      worst.file,
    ])
  }

  @text.add(unicode.format_table(rows, [:right, :left, :right, :left, :right, :right, :right]))
}

fn growth(finding: Finding, settings: Settings) -> Text {
  baseline = finding.baseline else return "unknown"
  percent = rating.growth_percent(finding.peak.line.strength, baseline.strength, settings)
  if percent >= 0 { "+{percent}%" } else { "{percent}%" }
}

// What a component's section cites: its worst findings, a count of the rest, and its strongest peak
// if that's stronger than all of those worst.
data Selection { worst: List<Finding>, left_out: Size, strongest: Finding? }

fn Selection.of(standing: Standing) -> Selection {
  claim result.worst.first() == standing.worst
  claim every cited in result.worst[1..] { standing.others.has(cited) }
  claim result.strongest is none or result.strongest == standing.strongest
  claim result.strongest is not none or any cited in result.worst {
    cited.peak.line.strength >= standing.strongest.peak.line.strength
  }

  others = standing.others.first_items(max_cited - 1)
  worst = [standing.worst] + others
  is_cited = worst.any(cited => cited.peak.line.strength >= standing.strongest.peak.line.strength)
  Selection {
    worst,
    left_out: standing.others.size - others.size,
    strongest: if is_cited { none } else { standing.strongest },
  }
}

fn Page.add_evidence(edit self, rank: Int, standing: Standing, site: Plant, week: Week) {
  drive = site.drives[standing.drive]
  cited = Selection.of(standing)
  var lines = cited.worst.flat_map(finding => citation(finding, drive, site.settings))
  if cited.left_out > 0 {
    lines.push("and {cited.left_out.with_noun("more peak", "more peaks")}")
  }

  if cited.strongest is some(finding) {
    lines.append(citation(finding, drive, site.settings, label: "strongest: "))
  }

  component = drive.components[standing.component]
  @section(
    "{rank}. {full_name(drive, standing.component)}: {standing.worst.rating.grade.name} "
      + "({levels(component)}{replacement(component, week)})",
    lines,
  )
}

fn levels(component: Component) -> Text {
  own = "alert at {plain(component.limits.alert)} mm/s, danger at {plain(component.limits.danger)}"
  beside = component.sideband_limits else return own
  "{own}; sidebands at {plain(beside.alert)} and {plain(beside.danger)}"
}

fn replacement(component: Component, week: Week) -> Text {
  day = component.replaced else return ""
  if week.ends_before(day) { "" } else { "; replaced on {day}" }
}

fn citation(finding: Finding, drive: Drive, settings: Settings, label: Str = "") -> List<Text> {
  tone = drive.tones[finding.tone]
  var lines: List<Text> = [
    "{label}{describe(finding.peak.line)} fits {wording.tone_at(tone, finding.header.speed.mean)}",
    "  in {finding.file} ({wording.conditions(finding.header)})",
    "  {comparison(finding, settings)}",
  ]
  if finding.is_ambiguous() {
    var rivals = finding.peak.fit.tones
      .map(at => drive.tones[at].component)
      .filter(other => other != tone.component)
    rivals.dedup()
    lines.push(
      "  ambiguous: it also fits {rivals.map(other => drive.components[other].name).join(", ")}"
    )
  }

  lines
}

fn describe(peak: Line) -> Text { "{strength(peak.strength)} mm/s at {hz(peak.hz)} Hz" }

fn comparison(finding: Finding, settings: Settings) -> Text {
  baseline = finding.baseline
    else return "no earlier reading with similar load and resolution to compare with"
  base = strength(rating.growth_base(baseline.strength, settings))
  usual = if baseline.strength < settings.min_peak { "under {base}" } else { base }
  readings = baseline.readings.with_noun("earlier reading", "earlier readings")
  "{growth(finding, settings)} from {usual} mm/s, the median of {readings} under similar load"
}

fn Page.add_sidebands(edit self, entries: [Entry], site: Plant, week: Week) {
  var lines = List<Text>()
  for drive in site.drives {
    for pair in 0..drive.components.size {
      for wheel in families.wheels_of(pair, drive) {
        name = "{full_name(drive, pair)}, wheel on {wheel.shaft}"
        match families.find(pair, wheel, drive, entries, week) {
          :family(family) => lines.push("{name}: {family_line(family)}")
          :not_measured => lines.push("{name}: not measured")
          :quiet => {}
        }
      }
    }
  }

  @section("Sidebands", lines)
}

fn family_line(family: Family) -> Text {
  doubt = if family.ambiguous > 0 { " ({family.ambiguous} ambiguous)" } else { "" }
  "{family.peaks} peaks{doubt} about {family.multiple}x tooth mesh, "
    + "{strength(family.total)} mm/s in all, in {family.file}"
}

// Every component that isn't ranked is named here, as strong, not measured or quiet.
fn Page.add_blind_spots(edit self, drives: [DriveWeek]) {
  @section("Strong, with no peak", drives.flat_map(strong_components))
  @section("Peaks that fit no component", drives.flat_map(unmatched_peaks))
  @section("Not measured this week", drives.flat_map(unmeasured_components))
  @section("Sensors with no used reading this week", drives.flat_map(silent_sensors))
  @section("Measured, with no peak", drives.flat_map(quiet_components))
}

fn strong_components(seen: DriveWeek) -> List<Text> {
  var lines = List<Text>()
  for component, found in seen.strong {
    line = found else continue
    name = full_name(seen.drive, component)
    expected = wording.tone_at(seen.drive.tones[line.tone], line.rpm)
    lines.push("{name}: {strength(line.strength)} mm/s near {expected}, in {line.file}")
  }

  lines
}

fn unmatched_peaks(seen: DriveWeek) -> List<Text> {
  var lines = List<Text>()
  for sensor in seen.sensors {
    found = sensor.unexplained() else continue
    lines.push("{sensor.sensor}, in {found.file}")
    for peak in found.peaks.first_items(max_cited) { lines.push("  {describe(peak)}") }
    if found.peaks.size > max_cited { lines.push("  and {found.peaks.size - max_cited} more") }
  }

  lines
}

fn unmeasured_components(seen: DriveWeek) -> List<Text> {
  var lines = List<Text>()
  for component, coverage in seen.coverage {
    reason = match coverage {
      :not_measured(sources) => sources.map(source => source.label).join(", ")
      :unheard(names) => "no used reading from {names.join(", ")}"
      :ranked | :strong | :quiet => continue
    }

    lines.push("{full_name(seen.drive, component)}: {reason}")
  }

  lines
}

fn silent_sensors(seen: DriveWeek) -> List<Text> {
  seen.sensors.filter(sensor => sensor.used.is_empty()).map(sensor => {
    date = sensor.last_used_before else return "{sensor.sensor}: none earlier either"
    "{sensor.sensor}: the last was on {date}"
  })
}

fn quiet_components(seen: DriveWeek) -> List<Text> {
  var lines = List<Text>()
  for component, coverage in seen.coverage {
    if coverage is :quiet { lines.push(full_name(seen.drive, component)) }
  }

  lines
}

// An unreadable file has no date to trust, so the week's own line can't say that it had none.
fn Page.add_counts(edit self, entries: [Entry], week: Week) {
  dated = survey.count(
    entries.filter(entry => entry.outcome.header() is some(header) and week.has(header.date))
  )
  var lines: List<Text> = [
    "This week: {dated.used} used, {dated.stopped} stopped, {dated.unsteady} unsteady",
    "In all, {wording.counts(entries)}",
  ]
  if entries.any(entry => entry.outcome is :unreadable(_)) {
    lines.push("Unreadable files may be from any week. The readings command gives the reasons.")
  }

  @section("Readings", lines)
}
