import time
import ./outcome
import ./plant
import ./survey { Entry }
import ./units { PerMinute }

// A small plant for the tests. At 600 rpm, the motor turns at 10 Hz and the mill at 1.25 Hz, the
// gears mesh at 230 Hz, and the bearing's faults are at 72, 98, 30.5 and 4.2 Hz.
pub const plant_json = """
  \{
    "settings": \{"multiples": 3},
    "drives": [\{
      "name": "SAG 1",
      "stopped_below_rpm": 100,
      "sensors": ["A", "B"],
      "shafts": [\{"name": "motor"}, \{"name": "mill"}],
      "gears": [\{"name": "girth gear", "from": "motor", "from_teeth": 23, "to": "mill", "to_teeth": 184}],
      "bearings": [
        \{"name": "bearing", "shaft": "motor", "outer_race": 7.2, "inner_race": 9.8, "roller": 3.05, "cage": 0.42}
      ]
    }]
  }
  """

// The same plant, with more fields in its gear pair's entry.
pub fn plant_with_gear(fields: Str) -> Text { plant_json.replace("184", "184, {fields}") }

// Gives the first component of that name a day of replacement.
pub fn with_replaced(component: Str, day: Str, plant_file: Str = plant_json) -> Text {
  name = "\"name\": \"{component}\""
  (before, some(after)) = plant_file.cut_text(name) else panic("the plant has no {component}")
  "{before}{name}, \"replaced\": \"{day}\"{after}"
}

// A reading with evenly spaced lines from `from_hz` to `top_hz`, and a level floor under its peaks.
// Its speed has a point unless a test asks otherwise, since whole rpm widens the reach, and a peak
// that's one resolution away would no longer be at its edge.
pub data Sample {
  sensor: Text = "A",
  date: Text = "2025-03-12",
  time: Text = "08:00:00-03:00",
  rpm: PerMinute = 600,
  is_whole_rpm: Bool = false,
  swing: PerMinute = 0,
  load: F64 = 80.0,
  resolution: F64 = 0.5,
  spacing: F64? = none,  // of the lines, if they aren't one resolution apart
  from_hz: F64 = 0.5,
  top_hz: F64 = 120.0,
  floor: F64 = 0.01,
  peaks: Peaks = [(10.0, 1.0)],
}

// The frequency and strength of each line that isn't at the floor.
pub type Peaks = List<(F64, F64)>

pub fn Sample.file(self) -> Text {
  (low, high) =
    (@rpm.text().without_trailing_zeros(), (@rpm + @swing).text().without_trailing_zeros())
  spacing = @spacing else @resolution
  lines = ((@top_hz - @from_hz) / spacing + 1.0).round().to_int() else panic("the band is finite")
  var file = "sensor,{@sensor}\ntime,{@date}T{@time}\n"
  file.add("rpm,{if @is_whole_rpm { low } else { @rpm.text() }}\nrpm_min,{low}\nrpm_max,{high}\n")
  file.add("load_percent,{@load}\nresolution_hz,{@resolution}\nlines,{lines}\nhz,mm_s\n")
  for line in 0..lines {
    hz = @from_hz + F64(line) * spacing
    file.add("{hz},{@peaks.first_where(peak => peak.0 == hz)?.1 else @floor}\n")
  }

  file
}

// Day 0 is the last of February, and so on back.
pub fn march(day: Int) -> Text {
  first = time.Date { year: 2025, month: 3, day: 1 }
  "{first.plus_days(day - 1) else panic("the day is in the calendar")}"
}

// 2025-06-15, which is after every sample.
pub const now = Moment.from_seconds(1_750_000_000)

// The files are named 0.csv, 1.csv and so on.
pub fn surveyed(samples: [Sample], plant_file: Str = plant_json) -> List<Entry> {
  site = plant.parse(plant_file)
  var entries = List.filled_by(samples.size, at => Entry {
    name: "{at}.csv",
    outcome: outcome.of_file(samples[at].file(), site, now),
  })

  survey.reject_repeats(edit entries)
  entries
}
