import ./fixtures { Sample, plant_json, surveyed }

const week = Week.of(time.Date { year: 2025, month: 3, day: 12 })
const bearing = 3

fn missed(samples: [Sample]) -> List<Source> {
  entries = surveyed(samples)
  drive = plant.parse(plant_json).drives[0]
  unmeasured(drive, bearing, drive.sensors.map(sensor => SensorWeek.of(sensor, entries, week)))
}

test "a source is measured if any of the week's spectra covers it" {
  expect missed([Sample {}]) == []
  expect missed([Sample { top_hz: 80.0 }]) == [:inner_race]
  expect missed([Sample { top_hz: 80.0 }, Sample { sensor: "B" }]) == []
  expect missed([Sample { rpm: 900 }]) == [:inner_race]
}

test "stopped, unsteady and other weeks' readings measure nothing" {
  expect missed([
    Sample { rpm: 50 },
    Sample { sensor: "B", swing: 40 },
    Sample { date: "2025-03-09" },
  ]) == [:outer_race, :inner_race, :roller, :cage]
}

test "a silent sensor's last reading is from before the week" {
  entries = surveyed(["2025-03-04", "2025-02-01", "2025-03-20"].map(date => Sample { date }))
  silent = SensorWeek.of("A", entries, week)
  expect silent.used.is_empty()
  expect silent.last_used_before == time.Date { year: 2025, month: 3, day: 4 }
}

test "the unexplained peaks come from the reading with the strongest one" {
  entries = surveyed([
    Sample { date: "2025-03-10", peaks: [(10.0, 9.0), (50.0, 1.0)] },
    Sample { date: "2025-03-11", peaks: [(50.0, 0.5), (100.0, 2.0)] },
    Sample { sensor: "B" },
  ])
  expect SensorWeek.of("A", entries, week).unexplained() == Unexplained {
    file: "1.csv",
    peaks: [Line { hz: 100, strength: 2 }, Line { hz: 50, strength: 0.5 }],
  }

  expect SensorWeek.of("B", entries, week).unexplained() is none
}
