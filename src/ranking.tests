import time
import ./fixtures { Sample, march, plant_json, surveyed, with_replaced }
import ./matching { Source }
import ./model { Evidence, Grade, Replacements, Taken, Weight }
import ./units { PerMinute }

const week = Week.of(time.Date { year: 2025, month: 3, day: 12 })

fn ranked(samples: [Sample], plant_file: Str = plant_json) -> List<Text> {
  site = plant.parse(plant_file)
  rank(surveyed(samples, plant_file), site, week).map(standing => {
    worst = standing.worst
    name = site.drives[0].components[standing.component].name
    "{name} {worst.rating.grade.name} {worst.rating.score} {worst.file}{if worst.is_ambiguous() { "?" } else { "" }}"
  })
}

test "growth lifts a component above a steady one of the same grade" {
  before = Sample { date: "2025-03-01", peaks: [(10.0, 6.75), (72.0, 0.6)] }
  expect ranked([before, Sample { peaks: [(10.0, 6.75), (72.0, 1.2)] }])
    == ["bearing alert 2.40 1.csv", "motor alert 1.50 1.csv"]
}

test "no growth lifts a component above one that's in danger" {
  before = Sample { date: "2025-03-01", peaks: [(10.0, 9.0)] }
  expect ranked([before, Sample { peaks: [(10.0, 9.0), (72.0, 2.0)] }])
    == ["motor danger 2.00 1.csv", "bearing alert 40.00 1.csv"]
}

test "a heavier load doesn't pass for growth" {
  light = Sample { date: "2025-03-01", load: 50.0, peaks: [(72.0, 0.3)] }
  expect ranked([light, Sample { peaks: [(72.0, 0.9)] }]) == ["bearing normal 0.90 1.csv"]
}

test "a quiet reading later in the week doesn't hide a bad one" {
  later = Sample { date: "2025-03-16", load: 50.0, peaks: [(72.0, 0.2)] }
  expect ranked([Sample { peaks: [(72.0, 3.0)] }, later]) == ["bearing danger 3.00 0.csv"]
}

test "an ambiguous peak counts against both components, by each one's limits" {
  expect ranked([Sample { peaks: [(30.0, 1.8)] }])
    == ["bearing alert 1.80 0.csv?", "motor normal 0.40 0.csv?"]
}

test "in a tie, the component that's certain goes first" {
  expect ranked([Sample { peaks: [(2.5, 0.9), (30.0, 0.9)] }])[1..]
    == ["mill normal 0.20 0.csv", "motor normal 0.20 0.csv?"]
}

test "other weeks, and stopped and unsteady readings, rank nothing" {
  expect ranked([
    Sample { date: "2025-03-09" },
    Sample { date: "2025-03-17" },
    Sample { date: "2025-03-11", rpm: 60, peaks: [(1.0, 9.0)] },
    Sample { swing: 40 },
  ]) == []
}

// The model knows which peaks were planted, so it needs no spectrum and no matching.
data Planted {
  is_sensor_b: Bool,
  day: Int where -21 <= it < 21,  // from Monday 2025-03-03, so the ranked week is 7 to 13
  is_fast: Bool,
  load_step: Int where 0 <= it < 4,
  is_unsteady: Bool,
  tenths: Int where 1 <= it <= 40,  // the strength at the bearing's outer race
}

type Campaign = List<Planted> where it.size <= 16

fn Planted.sample(self, minute: Int) -> Sample {
  Sample {
    sensor: if @is_sensor_b { "B" } else { "A" },
    date: march(3 + @day),
    time: "08:{minute.zero_pad(2)}:00-03:00",
    rpm: if @is_fast { 750 } else { 600 },
    swing: if @is_unsteady { 30 } else { 0 },
    load: F64(70 + 5 * @load_step),
    peaks: [(if @is_fast { 90.0 } else { 72.0 }, F64(@tenths) / 10.0)],
  }
}

fn model_weight(current: Planted, all: [Planted]) -> Weight {
  earlier = all
    .filter(other => other.day < 7 and not other.is_unsteady)
    .filter(other => other.is_sensor_b == current.is_sensor_b)
    .filter(other => (other.load_step - current.load_step).abs() <= 1)

  // These are the weeks before the ranked one, numbered from that of day 0.
  weekly = [-3, -2, -1, 0].filter_map(number => {
    in_week = earlier.filter(other => other.day.floor_div(7) == number)
    model.lower_middle(in_week.map(other => other.tenths))
  })

  strength = current.tenths
  before = model.lower_middle(weekly) else strength
  grade: Grade = if strength >= 28 {
    :danger
  } else if strength >= 10 {
    :alert
  } else if 2 * strength >= 3 * before {
    :growing
  } else {
    :normal
  }

  Weight { grade, score: 10 * strength * max(strength, before) / before, is_certain: true }
}

fn weight_of(finding: Finding) -> Weight {
  grade = Grade.from_name(finding.rating.grade.name) else panic("the model has the same grades")
  Weight { grade, score: finding.rating.score.units, is_certain: not finding.is_ambiguous() }
}

test "the ranking agrees with a plain model, and cites a real peak" (all: Campaign) {
  entries = surveyed(List.filled_by(all.size, at => all[at].sample(at)))
  standings = rank(entries, plant.parse(plant_json), week)
  this_week = all.filter(planted => 7 <= planted.day <= 13 and not planted.is_unsteady)
  expect standings.size == min(this_week.size, 1)

  expected = this_week.map(planted => model_weight(planted, all)).max_by(weight => weight.order())
    else return
  worst = standings[0].worst
  expect weight_of(worst) == expected

  cited = all[entries.find_where(entry => entry.name == worst.file) else panic("the file exists")]
  expect this_week.has(cited) and model_weight(cited, all) == expected
  expect (F64(worst.peak.line.hz), F64(worst.peak.line.strength)) == cited.sample(0).peaks[0]
}

// A week in which the bearing stayed at one strength, and how many times it was read.
data Watched { tenths: Int where 1 <= it <= 9, times: Int where 1 <= it <= 7 }
type WatchedWeeks = List<Watched> where it.size <= 12

test "how often each week was read changes no grade or score" (weeks: WatchedWeeks) {
  var weekly: List<Sample> = [Sample { peaks: [(72.0, 0.9)] }]
  var often = copy weekly
  for back, watched in weeks {
    samples = List.filled_by(watched.times, day => Sample {
      date: march(3 - 7 * back + day),
      peaks: [(72.0, F64(watched.tenths) / 10.0)],
    })

    weekly.push(samples[0])
    often.append(samples)
  }

  expect ranked(often) == ranked(weekly)
}

// The orders of the motor's and the bearing's tones that a sample covers at any Speed. The slower
// the drive runs, the more of them fit one peak.
const orders = [0.84, 1.0, 1.26, 2.0, 3.0, 3.05, 6.1, 7.2, 9.15, 9.8]

type Speed = Int where 100 <= it <= 700
data RecordedSpeed { rpm: Speed, is_whole: Bool }
type Speeds = List<RecordedSpeed> where 1 <= it.size <= 4
data SteadyTone { order_at: Int where 0 <= it < 10, tenths: Int where 1 <= it <= 40 }
type SteadyTones = List<SteadyTone> where 1 <= it.size <= 6

// Each tone shows on its nearest line, and of two on one line, the stronger does.
fn steady_sample(tones: [SteadyTone], day: Int, rpm: Speed, is_whole_rpm: Bool = false) -> Sample {
  peaks = tones
    .sorted_by(tone => -tone.tenths)
    .map(tone => ((orders[tone.order_at] * F64(rpm) / 30.0).round() / 2.0, F64(tone.tenths) / 10.0))
  Sample { date: "2025-03-{day.zero_pad(2)}", rpm: PerMinute(rpm), is_whole_rpm, peaks }
}

test "a machine that never changes shows no growth at any speeds" (
  tones: SteadyTones,
  last_week: Speeds,
  this_week: Speeds,
) {
  var samples = List<Sample>()
  for at, speed in last_week {
    samples.push(steady_sample(tones, 3 + at, speed.rpm, speed.is_whole))
  }

  for at, speed in this_week {
    samples.push(steady_sample(tones, 10 + at, speed.rpm, speed.is_whole))
  }

  standings = rank(surveyed(samples), plant.parse(plant_json), week)
  expect not standings.is_empty()
  for finding in standings.flat_map(standing => [standing.worst] + standing.others) {
    expect finding.baseline is some(before) and finding.peak.line.strength <= before.strength
    expect finding.rating.grade is not :growing
  }
}

test "a steady cage peak that slows onto the motor's frequency hasn't grown" {
  cage = [SteadyTone { order_at: 0, tenths: 9 }]
  expect ranked([steady_sample(cage, 3, 211), steady_sample(cage, 10, 100)])
    == ["bearing normal 0.90 1.csv?", "motor normal 0.20 1.csv?"]
}

// How far the true speed is from the recorded one, in hundredths of an rpm.
type SpeedError = Int where -50 <= it <= 50
type SpeedErrors = List<SpeedError> where 2 <= it.size <= 4

test "a gear that never changes is normal at any true speeds that round to its whole rpm" (
  rpm: Speed,
  errors: SpeedErrors,
) {
  resolution = each(0.25, 0.0625)
  samples = List.filled_by(errors.size, at => {
    mesh_line = 23.0 * (F64(rpm) + F64(errors[at]) / 100.0) / 60.0 / resolution
    Sample {
      date: march(10 - at),
      rpm: PerMinute(rpm),
      is_whole_rpm: true,
      resolution,
      from_hz: resolution,
      top_hz: F64(rpm),
      peaks: [1.0, 2.0].map(times => ((times * mesh_line).round() * resolution, 1.5)),
    }
  })

  plant_file = fixtures.plant_with_gear("\"sidebands\": {each(0, 3)}")
  expect ranked(samples, plant_file).filter(row => row.starts_with("girth gear"))
    == ["girth gear normal 0.53 0.csv"]
}

fn Standing.name(self, site: Plant) -> Text {
  "{site.drives[@drive].name}, {site.drives[@drive].components[@component].name}"
}

fn evidence_of(finding: Finding) -> Evidence {
  Evidence {
    file: finding.file,
    hz: finding.peak.line.hz.units / 10_000,
    strength: finding.peak.line.strength.units / 100,
    baseline: finding.baseline.map(baseline => baseline.strength.units / 100),
    weight: weight_of(finding),
  }
}

test "two drives are ranked as the model says, and cite only their own peaks" (
  seed: Int,
  days_seed: Int,
) {
  all = model.draw_readings(seed)
  replaced: Replacements = each(Map(), model.draw_replacements(days_seed))
  plant_file = model.plant_file_with(replaced)
  site = plant.parse(plant_file)
  standings = rank(model.entries_of(all, plant_file), site, model.week)
  expected = model.ranked_parts(all, replaced)
  expect standings.map(standing => standing.name(site)) == expected.map(part => part.name)

  for at, standing in standings {
    cited = [standing.worst] + standing.others
    evidence = expected[at].evidence(all, replaced)
    expect weight_of(standing.worst) == expected[at].worst_weight(all, replaced)
    expect cited.all(finding => evidence.has(evidence_of(finding)))
    expect evidence_of(standing.strongest)
      == evidence.sorted_by(peak => (-peak.strength, peak.file[..], peak.hz))[0]
    expect cited.map(finding => weight_of(finding)) == expected[at].cited_weights(all, replaced)
    expect Set.of(cited.map(finding => (finding.header.sensor, finding.tone))).size == cited.size
    expect Set.of(cited.map(finding => (finding.file, finding.peak.line.hz))).size == cited.size
  }
}

fn listed(all: [Taken]) -> List<Text> {
  site = model.two_drives()
  rank(model.entries_of(all), site, model.week).map(standing => standing.name(site))
}

test "when a peak grows, only a component that shares it can pass its own" (
  seed: Int,
  which: u8,
  slot: u8,
  growth: u8,
) {
  before = model.draw_readings(seed)
  this_week = List.filled_by(before.size, at => at).filter(at => before[at].is_this_week())
  if this_week.is_empty() { return }

  at = this_week[which % this_week.size]
  var after = copy before
  after[at].strengths[slot % before[at].strengths.size] += 10 + 2 * Int(growth)
  worse =
    model.parts.filter(part => part.evidence(before) != part.evidence(after)).map(part => part.name)
  was = listed(before)
  now = listed(after)
  for was_at, name in was {
    now_at = now.find(name) else panic("{name} has dropped off the list")
    expect now[..now_at].all(above => was[..was_at].has(above) or worse.has(above))
    if worse == [name] { expect now_at <= was_at }
  }
}

fn grades_with(sidebands: Int, all: [Taken]) -> Map<Text, rating.Grade> {
  plant_file = model.two_drives_json.replace(`"sidebands": 2`, "\"sidebands\": {sidebands}")
  site = plant.parse(plant_file)
  standings = rank(model.entries_of(all, plant_file), site, model.week)
  Map.of(standings, standing => (standing.name(site), standing.worst.rating.grade))
}

test "asking for sidebands, or for more of them, lowers no alert or danger grade" (seed: Int) {
  all = model.draw_readings(seed)
  after = grades_with(2, all)
  for name, grade in grades_with(each(0, 1), all) {
    if grade is :danger { expect after[name] is :danger }
    if grade is :alert { expect after[name] is :alert | :danger }
  }
}

// Both components get worse here, so rule 5 of NOTES.md lets one pass the other.
test "a shared peak that grows puts first the component whose danger level it reaches" {
  reading = Taken {
    file: "0.csv",
    sensor: "A",
    day: 10,
    rpm: 600,
    is_steady: true,
    load: 80,
    top_hz: 110,
    strengths: [0, 299],
  }

  expect listed([reading]) == ["SAG, inboard", "SAG, motor"]
  expect listed([Taken { ..reading, strengths: [0, 300] }]) == ["SAG, motor", "SAG, inboard"]
}

test "a peak that fits two of a component's frequencies is cited once, by the nearer" {
  (hz, source) = each((72.0, Source.outer_race), (72.5, Source.inner_race))
  plant_file = plant_json.replace("9.8", "7.25")
  site = plant.parse(plant_file)
  [standing] = rank(surveyed([Sample { peaks: [(hz, 2.0)] }], plant_file), site, week)
    else panic("only the bearing has a peak")
  expect standing.worst.peak.fit.tones.size == 2
  expect site.drives[0].tones[standing.worst.tone].source == source
  expect standing.others.is_empty()
}

// A peak that fell after 2025-03-04, and has grown again.
fn repaired_at(hz: F64) -> List<Sample> {
  [("03", 2.4), ("04", 2.4), ("05", 0.15), ("12", 0.8)].map(((day, strength)) => Sample {
    date: "2025-03-{day}",
    peaks: [(hz, strength)],
  })
}

test "the old part's fault doesn't hide the new part's growth" {
  expect ranked(repaired_at(72.0)) == ["bearing normal 0.80 3.csv"]
  expect ranked(repaired_at(72.0), with_replaced("bearing", "2025-03-04"))
    == ["bearing growing 4.26 3.csv"]
}

// 30 Hz fits both the motor and the bearing.
test "a shared peak starts afresh once either of its components is replaced" {
  expect ranked(repaired_at(30.0), with_replaced(each("bearing", "motor"), "2025-03-04"))
    == ["bearing growing 4.26 3.csv?", "motor growing 0.94 3.csv?"]
}

test "a shared peak goes by the other component's history until the new part has one" {
  expect ranked(repaired_at(30.0), with_replaced(each("bearing", "motor"), "2025-03-11"))
    == ["bearing normal 0.80 3.csv?", "motor normal 0.17 3.csv?"]
}

test "a shared peak starts afresh once both of its components are replaced" {
  plant_file = with_replaced("motor", "2025-03-04", with_replaced("bearing", "2025-03-04"))
  expect ranked(repaired_at(30.0), plant_file)
    == ["bearing growing 4.26 3.csv?", "motor growing 0.94 3.csv?"]
}

test "a shared peak that the new part always gave has still grown in the other's history" {
  samples = [("03", 0.2), ("04", 0.2), ("05", 0.8), ("12", 0.8)].map(((day, strength)) => Sample {
    date: "2025-03-{day}",
    peaks: [(30.0, strength)],
  })

  expect ranked(samples, with_replaced("bearing", "2025-03-04"))
    == ["bearing growing 3.20 3.csv?", "motor growing 0.71 3.csv?"]
}

test "a new part's history has the medians of the other component's frequencies too" {
  cage = [SteadyTone { order_at: 0, tenths: 9 }]
  plant_file = with_replaced(each("bearing", "motor"), "2025-03-02")
  expect ranked([steady_sample(cage, 3, 211), steady_sample(cage, 10, 100)], plant_file)
    == ["bearing normal 0.90 1.csv?", "motor normal 0.20 1.csv?"]
}

type Tenths = Int where 1 <= it <= 9
type WeeklyTenths = List<Tenths> where 2 <= it.size <= 8

fn rating_of(name: Str, samples: [Sample], plant_file: Str = plant_json) -> (Int, Int) {
  site = plant.parse(plant_file)
  standings = rank(surveyed(samples, plant_file), site, week)
  standing = standings.first_where(each => each.name(site) == name) else panic("{name} has a peak")
  standing.worst.rating.key()
}

// The samples go back a week at a time from the listed one.
test "on a shared peak, neither history hides growth that the other shows" (
  strengths: WeeklyTenths,
) {
  samples = List.filled_by(strengths.size, back => Sample {
    date: march(12 - 7 * back),
    peaks: [(30.0, F64(strengths[back]) / 10.0)],
  })

  for new_weeks in 1..samples.size {
    dated = with_replaced("bearing", march(12 - 7 * new_weeks))
    expect rating_of("SAG 1, motor", samples, dated) >= rating_of("SAG 1, motor", samples)
    expect rating_of("SAG 1, bearing", samples, dated)
      >= rating_of("SAG 1, bearing", samples[..new_weeks])
  }
}
