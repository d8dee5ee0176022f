import ./fixtures { Sample, now, plant_json }
import ./units { PerMinute }

fn outcome_of(sample: Sample) -> Outcome { of_file(sample.file(), plant.parse(plant_json), now) }

fn verdicts(sample: Sample) -> List<Text> {
  :used(analysis) = outcome_of(sample) else panic("the sample is usable")
  analysis.peaks.map(peak => peak.fit.verdict.name)
}

test "the same peaks mean different things at different speeds" {
  peaks: List<(F64, F64)> = [(30.0, 1.0), (72.0, 1.0), (108.0, 1.0)]
  expect verdicts(Sample { peaks, rpm: 600 }) == ["ambiguous", "matched", "unmatched"]
  expect verdicts(Sample { peaks, rpm: 900 }) == ["matched", "unmatched", "matched"]
}

test "a drive below its running speed is stopped, even if it's silent or coasting" {
  expect outcome_of(Sample { rpm: 0, peaks: [] }) is :stopped(_)
  expect outcome_of(Sample { rpm: 99, swing: 50 }) is :stopped(_)
  expect outcome_of(Sample { rpm: 100 }) is :used(_)
}

test "a speed that swings by more than 1% is unsteady" {
  expect outcome_of(Sample { swing: 6 }) is :used(_)
  expect outcome_of(Sample { swing: 7 }) is :unsteady(_)
}

test "a dead sensor, an unknown one, a broken clock and a damaged file are unreadable" {
  expect outcome_of(Sample { peaks: [], top_hz: each(0.0, 120.0) })
    == :unreadable("the spectrum has no crest of 0.01 mm/s or more, though the drive was running")
  expect outcome_of(Sample { sensor: "C" }) == :unreadable("the plant has no sensor named C")
  expect outcome_of(Sample { date: "2025-06-17" }) == :unreadable("its time is in the future")
  expect outcome_of(Sample { date: "2025-06-16" }) is :used(_)
  expect outcome_of(Sample { rpm: -1 }) == :unreadable("rpm is out of range")
}

test "a strength is kept for each tone that the spectrum covers" {
  :used(analysis) = outcome_of(Sample { top_hz: 25.0 }) else panic("the sample is usable")
  expect analysis.strengths[..3] == [1, 0.01, none]
}

test "a clock may be up to exactly one day ahead" {
  expect outcome_of(Sample { date: "2025-06-16", time: "15:06:40Z" }) is :used(_)
  expect outcome_of(Sample { date: "2025-06-16", time: "15:06:41Z" })
    == :unreadable("its time is in the future")
}

fn outcome_with(settings: Str, sample: Sample) -> Outcome {
  of_file(sample.file(), plant.parse(plant_json.replace(`"multiples": 3`, settings)), now)
}

test "the reason gives min_crest without trailing zeros" {
  (written, shown) = each(("0.50", "0.5"), ("10", "10"), ("100.0", "100"), ("0.0201", "0.0201"))
  expect outcome_with("\"min_crest\": {written}", Sample { peaks: [(50.0, 0.02)] }) == :unreadable(
    "the spectrum has no crest of {shown} mm/s or more, though the drive was running"
  )
}

test "a peak under min_crest is kept, even if only an alert level makes it one" {
  settings = each(`"min_crest": 5`, `"min_crest": 5, "min_peak": 5`)
  expect outcome_with(settings, Sample { peaks: [(72.0, 1.0)] }) is :used(analysis)
    and analysis.peaks.size == 1
}

type WholeRpm = Int where 101 <= it <= 700
type Hundredths = Int where -50 <= it <= 50

test "whole rpm misses no fit, and no strong line, of any true speed within half an rpm" (
  rpm: WholeRpm,
  error: Hundredths,
) {
  site = plant.parse(fixtures.plant_with_gear(`"sidebands": 2`))
  peaks = List.filled_by(48, at => (2.5 * F64(at), 1.0 + F64(at % 7)))
  file = Sample { rpm: PerMinute(rpm), is_whole_rpm: true, swing: 1, peaks }.file()
    .replace("rpm_min,{rpm}\nrpm_max,{rpm + 1}", "rpm_min,{rpm - 1}.5\nrpm_max,{rpm}.5")
  true_speed = (F64(rpm) + F64(error) / 100.0).to_fixed(2)
  :used(whole) = of_file(file, site, fixtures.now) else panic("the sample is usable")
  :used(exact) = of_file(file.replace("rpm,{rpm}", "rpm,{true_speed}"), site, fixtures.now)
    else panic("the sample is usable")

  for at, peak in exact.peaks {
    expect peak.fit.tones.all(tone => whole.peaks[at].fit.tones.has(tone))
  }

  for at, strength in exact.strengths {
    if strength is some(least) and whole.strengths[at] is some(found) { expect found >= least }
  }
}
