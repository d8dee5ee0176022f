import ./fixtures { Sample, now, plant_json, with_replaced }
import ./survey { Entry }

const week = Week.of(time.Date { year: 2025, month: 3, day: 12 })
const motor_rotation = 0
const outer_race = 9

fn analyzed(sample: Sample) -> Analysis {
  :used(analysis) =
    outcome.of_file(sample.file(), plant.parse(plant_json), now) else panic("the sample is usable")
  analysis
}

fn baseline_from(
  samples: [Sample],
  tones: List<Size> = [motor_rotation],
  plant_file: Str = plant_json,
) -> Baseline? {
  // Medians are only found for the tones that the week's peaks fit.
  var current = analyzed(Sample {})
  current.peaks[0].fit.tones = tones
  entries = (samples.map(sample => analyzed(sample)) + [current]).map(analysis => Entry {
    name: "a.csv",
    outcome: :used(analysis),
  })

  used = survey.used_from(entries, current.header.sensor).map(each => each.analysis)
  drive = plant.parse(plant_file).drives[0]
  Medians.of(used, drive, week, Settings {}).baseline(tones, current.header, drive)
}

fn earlier(strength: F64 = 1.0) -> Sample {
  Sample { date: "2025-03-05", peaks: [(10.0, strength)] }
}

test "the baseline is the median, or the lower of two" {
  expect baseline_from([earlier(9.0), earlier(1.0), earlier(2.0)])
    == Baseline { strength: 2, readings: 3 }
  expect baseline_from([earlier(9.0), earlier(1.0)]) == Baseline { strength: 1, readings: 2 }
  expect baseline_from([]) is none
}

test "only the same sensor under similar load is compared" {
  expect baseline_from([Sample { ..earlier(), load: each(75.0, 85.0) }]) is not none
  expect baseline_from([Sample { ..earlier(), load: each(74.99, 85.01) }]) is none
  expect baseline_from([Sample { ..earlier(), sensor: "B" }]) is none
}

test "only resolutions within 1.25 times each other are compared" {
  spaced = Sample { ..earlier(), spacing: 0.5 }
  expect baseline_from([Sample { ..spaced, resolution: each(0.4, 0.625) }]) is not none
  expect baseline_from([Sample { ..spaced, resolution: each(0.399999, 0.625001) }]) is none
}

test "only the twelve weeks before are compared" {
  expect baseline_from([Sample { date: each("2024-12-16", "2025-03-09") }]) is not none
  expect baseline_from([Sample { date: each("2024-12-15", "2025-03-10", "2025-04-01") }]) is none
}

test "an earlier reading is read at its own speed" {
  faster = Sample { ..earlier(), rpm: 900, peaks: [(10.0, 5.0), (15.0, 2.0)] }
  expect baseline_from([faster])?.strength == 2
}

test "a spectrum that stops short of a tone doesn't count as silence" {
  expect baseline_from([Sample { ..earlier(), top_hz: 50.0 }], [outer_race]) is none
  expect baseline_from([earlier()], [outer_race]) == Baseline { strength: 0.01, readings: 1 }
}

test "several tones give their highest median, in whichever order they come" {
  var tones: List<Size> = [motor_rotation, outer_race]
  if each(false, true) { tones.reverse() }
  short = Sample { ..earlier(2.0), top_hz: 50.0 }
  equal = Sample { ..earlier(), peaks: [(10.0, 2.0), (72.0, 2.0)] }
  unequal = Sample { ..earlier(), peaks: [(10.0, 2.0), (72.0, 3.0)] }
  expect baseline_from([short, unequal], tones) == Baseline { strength: 3, readings: 1 }
  expect baseline_from([short, equal], tones) == Baseline { strength: 2, readings: 2 }
  expect baseline_from([short], tones) == Baseline { strength: 2, readings: 1 }
  expect baseline_from([Sample { ..earlier(), top_hz: 8.0, peaks: [(4.0, 1.0)] }], tones) is none
}

test "several histories give the lowest of their highest medians, in whichever order they come" {
  var tones: List<Size> = [motor_rotation, outer_race]
  if each(false, true) { tones.reverse() }
  (last, expected) = each(
    (1.0, Baseline { strength: 1, readings: 1 }),
    (2.0, Baseline { strength: 2, readings: 3 }),
    (3.0, Baseline { strength: 2, readings: 3 }),
  )
  samples = [earlier(2.0), earlier(2.0), Sample { ..earlier(last), date: "2025-03-06" }]
  expect baseline_from(samples, tones, with_replaced("bearing", "2025-03-05")) == expected
}

// The reading that's compared is from 2025-03-12.
test "a new part's history starts the day after the change, and the old part keeps all of its own" {
  samples = [
    Sample { ..earlier(3.0), date: "2025-03-04" },
    Sample { ..earlier(2.0), date: "2025-03-05", time: "23:59:59-12:00" },
    Sample { ..earlier(1.0), date: "2025-03-06", time: "00:00:00+14:00" },
  ]
  whole = Baseline { strength: 2, readings: 3 }
  cases: List<(Text, Baseline?)> = [
    ("0001-01-01", whole),
    ("2025-03-03", whole),
    ("2025-03-04", Baseline { strength: 1, readings: 2 }),
    ("2025-03-05", Baseline { strength: 1, readings: 1 }),
    ("2025-03-06", none),
    ("2025-03-11", none),
    ("2025-03-12", whole),
    ("9999-12-31", whole),
  ]
  for (day, expected) in cases {
    expect baseline_from(samples, plant_file: with_replaced("motor", day)) == expected
    expect baseline_from(samples, plant_file: with_replaced("bearing", day)) == whole
  }
}
