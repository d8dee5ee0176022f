// Small plants for the scenes. After each comes a reading that covers just the band that matters.
import ../fixtures { Peaks, Sample }
import ../units { Rpm }

// A plant with one pinion shaft. If it has a gear, that turns a mill.
pub data OneDrive {
  name: Text = "SAG 1",
  settings: Text = `"multiples": 1`,
  stopped_below: Int = 50,
  sensors: List<Text> = ["P"],
  gear: Gear? = none,
  bearings: List<Bearing> = [],
}

pub data Gear { pinion_teeth: Int = 10, mill_teeth: Int = 40, fields: Text = `"sidebands": 2` }
pub data Bearing { name: Text = "pinion bearing", faults: Text }

pub fn OneDrive.file(self) -> Text { plant_of([self]) }

// Returns the file of a plant with all of these drives, and the first one's settings.
pub fn plant_of(drives: [OneDrive]) -> Text {
  entries = drives.map(drive => drive.entry())
  """
    \{"settings": \{{drives[0].settings}}, "drives": [{entries.join(", ")}]}
    """
}

fn OneDrive.entry(self) -> Text {
  mill = if @gear is none { "" } else { `, {"name": "mill"}` }
  """
    \{
      "name": "{@name}",
      "stopped_below_rpm": {@stopped_below},
      "sensors": ["{@sensors.join(`", "`)}"],
      "shafts": [\{"name": "pinion shaft"}{mill}],
      "gears": [{@gear?.entry() else ""}],
      "bearings": [{@bearings.map(bearing => bearing.entry()).join(", ")}]
    }
    """
}

fn Gear.entry(self) -> Text {
  """
    \{
      "name": "girth gear", "from": "pinion shaft", "from_teeth": {@pinion_teeth},
      "to": "mill", "to_teeth": {@mill_teeth}, {@fields}
    }
    """
}

fn Bearing.entry(self) -> Text {
  """
    \{"name": "{@name}", "shaft": "pinion shaft", {@faults}}
    """
}

// At 600 rpm, its shaft turns at 10 Hz, and the bearing's races are at 12 and 14.
pub const simple = OneDrive {
  settings: `"multiples": 2`,
  bearings: [Bearing { faults: `"outer_race": 1.2, "inner_race": 1.4` }],
}

// A reading from a day in June 2025, which covers the shaft and both races.
pub fn narrow_band(day: Int, peaks: Peaks) -> Sample {
  Sample {
    sensor: "P",
    date: "2025-06-{day.zero_pad(2)}",
    from_hz: 9.0,
    top_hz: 15.0,
    floor: 0.02,
    peaks,
  }
}

// At 180 rpm, its shaft turns at 3 Hz and 2x cage is at 2.622. At 172 rpm they're at 2.867 and
// 2.505, so a peak at 2.75 Hz fits both.
pub const caged = OneDrive {
  settings: `"multiples": 2`,
  bearings: [Bearing { faults: `"outer_race": 8.31, "inner_race": 10.69, "cage": 0.437` }],
}

// It has a line every 0.25 Hz, and the test is run with both kinds of speed.
pub fn slow_band(day: Int, rpm: Rpm, from_hz: F64, strengths: [F64], load: F64 = 80.0) -> Sample {
  lines = List.filled_by(strengths.size, at => (from_hz + F64(at) / 4.0, strengths[at]))
  Sample {
    ..narrow_band(day, lines),
    rpm,
    is_whole_rpm: each(false, true),
    load,
    resolution: 0.25,
    from_hz,
    top_hz: lines[lines.size - 1].0,
  }
}

// At 120 rpm, its pinion turns at 2 Hz and meshes at 20.
pub const geared = OneDrive { gear: Gear {} }

// Its outer race is then at 17.8 Hz, beside the first lower sideband.
pub const near_sideband = Bearing { faults: `"outer_race": 8.9, "inner_race": 12.6` }

// It covers the mesh, its sidebands and the bearing's races.
pub fn mesh_band(day: Int, peaks: Peaks) -> Sample {
  Sample { ..narrow_band(day, peaks), rpm: 120, from_hz: 15.0, top_hz: 27.0 }
}

// At 180 rpm the mesh is at 63 Hz, and the mill turns at 0.211.
pub fn ball_gears(sidebands: Int) -> OneDrive {
  gear = Gear { pinion_teeth: 21, mill_teeth: 298, fields: "\"sidebands\": {sidebands}" }
  OneDrive { name: "Ball 2", gear }
}

// It covers that mesh, and the mill's sidebands about it.
pub fn fine_band(day: Int, resolution: F64, peaks: Peaks) -> Sample {
  Sample { ..narrow_band(day, peaks), rpm: 180, resolution, from_hz: 62.0, top_hz: 64.0 }
}

// At 180 rpm, a peak at 27.5 Hz fits both of these outer races.
const inboard = Bearing {
  name: "inboard bearing",
  faults: `"outer_race": 9.23, "inner_race": 11.77`,
}

const outboard = Bearing {
  name: "outboard bearing",
  faults: `"outer_race": 9.24, "inner_race": 12.76`,
}

pub const one_bearing = OneDrive { name: "Ball 2", bearings: [inboard] }
pub const two_bearings = OneDrive { name: "Ball 2", bearings: [inboard, outboard] }

// It covers the races of both.
pub fn ball_band(day: Int, peaks: Peaks, month: Int = 6) -> Sample {
  date = "2025-{month.zero_pad(2)}-{day.zero_pad(2)}"
  Sample {
    ..narrow_band(day, peaks),
    date,
    rpm: 180,
    is_whole_rpm: true,
    from_hz: 26.0,
    top_hz: 40.0,
  }
}
