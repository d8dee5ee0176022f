import time
import ./outcome
import ./plant
import ./survey { Entry }

// A small plant for the tests. At 600 rpm, the motor turns at 10 Hz and the mill at 1.25 Hz, the
// gears mesh at 230 Hz, and the bearing's faults are at 72, 98, 30.5 and 4.2 Hz.
pub const plant_json = """
  \{
    "settings": \{"multiples": 3},
    "drives": [\{
      "name": "SAG 1",
      "stopped_below_rpm": 100,
      "sensors": ["A", "B"],
      "shafts": [\{"name": "motor"}, \{"name": "mill"}],
      "gears": [\{"name": "girth gear", "from": "motor", "from_teeth": 23, "to": "mill", "to_teeth": 184}],
      "bearings": [
        \{"name": "bearing", "shaft": "motor", "outer_race": 7.2, "inner_race": 9.8, "roller": 3.05, "cage": 0.42}
      ]
    }]
  }
  """

// The same plant, with more fields in its gear pair's entry.
pub fn plant_with_gear(fields: Str) -> Text { plant_json.replace("184", "184, {fields}") }

// Gives the first component of that name a day of replacement.
pub fn with_replaced(component: Str, day: Str, plant_file: Str = plant_json) -> Text {
  name = "\"name\": \"{component}\""
  (before, some(after)) = plant_file.cut_text(name) else panic("the plant has no {component}")
  "{before}{name}, \"replaced\": \"{day}\"{after}"
}

// A reading with evenly spaced lines up to `top_hz`, and a level floor under its peaks.
// Its speed has a point unless a test asks otherwise, since whole rpm widens the reach, and a peak
// that's one resolution away would no longer be at its edge.
pub data Sample {
  sensor: Text = "A",
  date: Text = "2025-03-12",
  time: Text = "08:00:00-03:00",
  rpm: Int = 600,
  is_whole_rpm: Bool = false,
  swing: Int = 0,
  load: F64 = 80.0,
  resolution: F64 = 0.5,
  lines_per_hz: Int = 2,
  top_hz: Int = 120,
  floor: F64 = 0.01,
  peaks: List<(F64, F64)> = [(10.0, 1.0)],
}

pub fn Sample.file(self) -> Text {
  var file = "sensor,{@sensor}\ntime,{@date}T{@time}\n"
  file.add("rpm,{@rpm}{if @is_whole_rpm { "" } else { ".0" }}\n")
  file.add("rpm_min,{@rpm}\nrpm_max,{@rpm + @swing}\nload_percent,{@load}\n")
  file.add("resolution_hz,{@resolution}\nlines,{@lines_per_hz * @top_hz}\nhz,mm_s\n")
  for line in 1..=@lines_per_hz * @top_hz {
    hz = F64(line) / F64(@lines_per_hz)
    file.add("{hz},{@peaks.first_where(peak => peak.0 == hz)?.1 else @floor}\n")
  }

  file
}

// Day 0 is the last of February, and so on back.
pub fn march(day: Int) -> Text {
  first = time.Date { year: 2025, month: 3, day: 1 }
  "{first.plus_days(day - 1) else panic("the day is in the calendar")}"
}

// 2025-06-15, which is after every sample.
pub const now = Moment.from_seconds(1_750_000_000)

// The files are named 0.csv, 1.csv and so on.
pub fn surveyed(samples: [Sample], plant_file: Str = plant_json) -> List<Entry> {
  site = plant.parse(plant_file)
  var entries = List.filled_by(samples.size, at => Entry {
    name: "{at}.csv",
    outcome: outcome.of_file(samples[at].file(), site, now),
  })

  survey.reject_repeats(edit entries)
  entries
}
