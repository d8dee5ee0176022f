// Reads the plant file, and works out every tone that each drive's components can cause.
import json { Json }
import time
import ./matching { Sideband, Source, Tone, Wheel }
import ./units { Level, Multiple, Order, Ratio, Rpm, Tolerance }

pub data Settings {
  multiples: Multiple = 6,
  min_peak: Level = 0.1,
  min_crest: Level = 0.01,
  max_speed_swing_percent: Tolerance = 1,
  similar_load_percent: Tolerance = 5,
  history_weeks: Weeks = 12,
  growing_percent: GrowthThreshold = 50,
}

pub type Weeks = Int where 1 <= it <= 10_000
pub type GrowthThreshold = Int where 1 <= it <= 10_000

pub data Limits { alert: Level, danger: Level } where alert <= danger, "alert can't be above danger"

const shaft_limits = Limits { alert: 4.5, danger: 7.1 }
const gear_limits = Limits { alert: 2.8, danger: 7.1 }
const gear_sideband_limits = Limits { alert: 1, danger: 2.8 }
const bearing_limits = Limits { alert: 1, danger: 2.8 }

// Only a gear pair that has sidebands has `sideband_limits`. `replaced` is the old part's last day.
pub data Component {
  name: Text,
  limits: Limits,
  sideband_limits: Limits? = none,
  replaced: time.Date? = none,
}

fn Component.lowest_alert(self) -> Level {
  if @sideband_limits is some(beside) { min(@limits.alert, beside.alert) } else { @limits.alert }
}

pub type Drive {
  pub readonly name: Text,
  pub readonly stopped_below: RunningRpm,
  pub readonly sensors: List<Text>,
  pub readonly components: List<Component> = [],
  pub readonly tones: List<Tone> = [],
}
  claim every tone in @tones { tone.component < @components.size }

  // A component with no fundamental frequency would count as measured in any week.
  claim every component in 0..@components.size {
    any tone in @tones {
      tone.component == component and tone.multiple == 1 and tone.sideband is none
    }
  }

pub fn Drive.lowest_alert(self) -> Level {
  claim every component in @components { result <= component.limits.alert }
  claim every component in @components {
    if component.sideband_limits is some(beside) { result <= beside.alert }
  }

  claim any component in @components {
    result == component.limits.alert or result == component.sideband_limits?.alert
  }

  @components.map(component => component.lowest_alert()).min() else panic("a drive has a shaft")
}

// Returns the day on which a tone's component was replaced, if a reading on `date` is of the new
// part. Its history then has only the readings after that day.
pub fn Drive.new_since(self, tone: Size, date: time.Date) -> time.Date? {
  spec replaced = if @tones.get(tone) is some(own) {
    @components[own.component].replaced
  } else {
    none
  }

  claim result is none or result == replaced
  claim (result is not none) == (replaced is some(last) and last.day_number() < date.day_number())

  day = try @components[(try @tones.get(tone)).component].replaced
  if date > day { day } else { none }
}

pub type RunningRpm = Rpm where it > 0

pub type Plant { pub readonly settings: Settings, pub readonly drives: List<Drive> }
  // A sensor is on one drive, so its readings are ranked by the tones that they were matched to.
  claim every at, drive in @drives {
    every earlier in 0..at {
      every sensor in drive.sensors { not @drives[earlier].sensors.has(sensor) }
    }
  }

pub fn Plant.drive_with(self, sensor: Str) -> read Drive? {
  claim if result is some(found) { @drives.has(found) and found.sensors.has(sensor) }
  claim every drive in @drives {
    if drive.sensors.has(sensor) { result == drive }
  }

  @drives.first_where(drive => drive.sensors.any(name => name == sensor))
}

// The file as it's written.
data PlantFile { settings: Settings = Settings {}, drives: Several<DriveEntry> }

data DriveEntry {
  name: Name,
  stopped_below_rpm: RunningRpm,
  sensors: Several<Name>,
  shafts: Several<ShaftEntry>,
  gears: List<GearEntry> = [],
  bearings: List<BearingEntry> = [],
}

data ShaftEntry { name: Name, limits: Limits = shaft_limits, replaced: time.Date? = none }

data GearEntry {
  name: Name,
  from: Name,
  from_teeth: Teeth,
  to: Name,
  to_teeth: Teeth,
  limits: Limits = gear_limits,
  sidebands: SidebandCount = 0,
  sideband_limits: Limits = gear_sideband_limits,
  replaced: time.Date? = none,
}
  where 2 * sidebands < min(from_teeth, to_teeth),
    "sidebands must be under half of each wheel's teeth"

// The fault frequencies are multiples of the speed of the bearing's own shaft.
data BearingEntry {
  name: Name,
  shaft: Name,
  outer_race: FaultOrder,
  inner_race: FaultOrder,
  roller: FaultOrder?? = none,
  cage: FaultOrder?? = none,
  limits: Limits = bearing_limits,
  replaced: time.Date? = none,
}

type Name = Text
  where not it.is_empty() and it == it.trim(), "can't be blank, or begin or end with a space"

type Several<T> = List<T> where not it.is_empty(), "can't be empty"
type Teeth = Int where it >= 1
type SidebandCount = Int where 0 <= it <= 10
type FaultOrder = F64 where it > 0, "must be above 0"

PlantFile is Json

// `replaced` may be left out, but can't be null. `roller` and `cage` can, so they have two levels.
ShaftEntry is Json { null_is_none = false }
GearEntry is Json { null_is_none = false }
BearingEntry is Json { null_is_none = false }

pub data InvalidPlant { message: Text }

pub fn parse(source: [u8]) -> Plant {
  file = json.decode_strict<PlantFile>(source) catch e { fail InvalidPlant { message: "{e}" } }
  refuse_repeats("drives", file.drives.map(drive => drive.name))
  refuse_repeats("sensors", file.drives.flat_map(drive => drive.sensors))
  proof sensors_are_not_shared(file.drives)
  drives = file.drives.map(entry => build_drive(entry, file.settings.multiples) catch e {
    fail InvalidPlant { message: "{entry.name}: {e.message}" }
  })

  Plant { settings: file.settings, drives }
}

spec fn are_distinct(names: [Text]) -> Bool {
  every at, name in names {
    every earlier in 0..at { names[earlier] != name }
  }
}

proof fn sensors_are_not_shared(drives: [DriveEntry]) {
  require are_distinct(drives.flat_map(drive => drive.sensors))
  claim every at, drive in drives {
    every earlier in 0..at {
      every sensor in drive.sensors { not drives[earlier].sensors.has(sensor) }
    }
  }

  if drives.size > 0 { sensors_are_not_shared(drives[..drives.size - 1]) }
}

fn refuse_repeats(kind: Str, names: [Text]) {
  claim succeeds == are_distinct(names)

  var seen = Set<Text>()
  for at, name in names {
    invariant every known in seen { names[..at].has(known) }

    if seen.has(name) { fail InvalidPlant { message: "two {kind} are named {name}" } }
    seen.add(name)
  }
}

// The shaft with more teeth turns more slowly, in proportion.
spec fn GearEntry.is_obeyed_by(self, speeds: Map<Text, F64>) -> Bool {
  speeds.get(@from) is some(driving)
    and speeds.get(@to) is some(driven)
    and identical(driven, driving * F64(@from_teeth) / F64(@to_teeth))
}

// Returns each shaft's speed as a multiple of the first shaft's, which is the one that's recorded.
// These are floats, so that a long gear train is rounded only once, when a tone is made.
fn shaft_speeds(entry: DriveEntry) -> Map<Text, F64> {
  claim if succeeds { result.get(entry.shafts[0].name) == 1.0 }
  claim if succeeds {
    every gear in entry.gears { gear.is_obeyed_by(result) }
  }

  var speeds = Map<Text, F64>()
  speeds[entry.shafts[0].name] = 1.0
  for at, gear in entry.gears {
    invariant every done in entry.gears[..at] { done.is_obeyed_by(speeds) }

    from_speed = speeds.get(gear.from) else fail InvalidPlant {
      message: "{gear.name}: {gear.from} isn't the first shaft, and no earlier gear leads to it",
    }

    if not entry.shafts.any(shaft => shaft.name == gear.to) {
      fail InvalidPlant { message: "{gear.name}: there's no shaft named {gear.to}" }
    }

    if speeds.has(gear.to) {
      fail InvalidPlant { message: "{gear.name}: the speed of {gear.to} is already set" }
    }

    speeds[gear.to] = from_speed * F64(gear.from_teeth) / F64(gear.to_teeth)
  }

  speeds
}

fn build_drive(entry: DriveEntry, multiples: Multiple) -> Drive {
  claim if succeeds {
    result.sensors == entry.sensors and result.stopped_below == entry.stopped_below_rpm
  }

  // Each component has the limits and the day of replacement that the file gives it.
  spec shafts = entry.shafts.map(shaft => Component {
    name: shaft.name,
    limits: shaft.limits,
    replaced: shaft.replaced,
  })

  spec gears = entry.gears.map(gear => Component {
    name: gear.name,
    limits: gear.limits,
    sideband_limits: if gear.sidebands == 0 { none } else { gear.sideband_limits },
    replaced: gear.replaced,
  })

  spec bearings = entry.bearings.map(each => Component {
    name: each.name,
    limits: each.limits,
    replaced: each.replaced,
  })

  claim if succeeds { result.components == shafts + gears + bearings }

  refuse_repeats(
    "components",
    entry.shafts.map(shaft => shaft.name)
      + entry.gears.map(gear => gear.name)
      + entry.bearings.map(bearing => bearing.name),
  )
  speeds = shaft_speeds(entry)
  var drive = Drive {
    name: entry.name,
    stopped_below: entry.stopped_below_rpm,
    sensors: entry.sensors,
  }

  for at, shaft in entry.shafts {
    invariant drive.components == shafts[..at]

    speed = speeds.get(shaft.name)
      else fail InvalidPlant { message: "no gear leads to {shaft.name}" }
    drive.add(
      Component { name: shaft.name, limits: shaft.limits, replaced: shaft.replaced },
      [(:rotation, speed)],
      multiples,
    )
  }

  // Both gears of a pair mesh at one frequency, so the pair is one component.
  for at, gear in entry.gears {
    invariant drive.components == shafts + gears[..at]

    speed = speeds.get(gear.from) else panic("shaft_speeds has checked each gear")
    mesh = speed * F64(gear.from_teeth)
    pair = Component {
      name: gear.name,
      limits: gear.limits,
      sideband_limits: if gear.sidebands > 0 { gear.sideband_limits } else { none },
      replaced: gear.replaced,
    }

    drive.add(pair, [(:mesh, mesh)], multiples)
    for shaft in [gear.from, gear.to] {
      order = to_order(speeds[shaft]) else panic("each shaft's own order was in range")
      drive.add_sidebands(drive.components.size - 1, Wheel { shaft, order }, gear.sidebands)
    }
  }

  for at, bearing in entry.bearings {
    invariant drive.components == shafts + gears + bearings[..at]

    speed = speeds.get(bearing.shaft)
      else fail InvalidPlant { message: "{bearing.name}: there's no shaft named {bearing.shaft}" }
    drive.add(
      Component { name: bearing.name, limits: bearing.limits, replaced: bearing.replaced },
      bearing.faults(speed),
      multiples,
    )
  }

  drive
}

fn BearingEntry.faults(self, shaft_speed: F64) -> List<(Source, F64)> {
  var faults: List<(Source, F64)> = [
    (:outer_race, @outer_race * shaft_speed),
    (:inner_race, @inner_race * shaft_speed),
  ]
  if @roller is some(some(roller)) { faults.push((:roller, roller * shaft_speed)) }
  if @cage is some(some(cage)) { faults.push((:cage, cage * shaft_speed)) }
  faults
}

fn Drive.add(edit self, take component: Component, orders: [(Source, F64)], multiples: Multiple) {
  proved require not orders.is_empty()
  claim if succeeds { @components == old @components + [component] }

  var added = List<Tone>()
  for (source, exact) in orders {
    order = to_order(exact) else fail InvalidPlant {
      message: "{component.name}: its {source.label} frequency is out of range",
    }

    for multiple in 1..=multiples {
      added.push(Tone { component: @components.size, source, order, multiple })
    }
  }

  @tones.append(added)
  @components.push(component)
}

// Adds a wheel's sidebands about each multiple of its pair's mesh, from the lowest up. The order of
// the tones is the one in which a peak's fits are listed.
fn Drive.add_sidebands(edit self, pair: Size, wheel: Wheel, count: SidebandCount) {
  for mesh in @tones.filter(tone => tone.component == pair and tone.sideband is none) {
    for offset in -count..=count {
      if offset != 0 {
        @tones.push(Tone { ..mesh, sideband: Sideband { wheel, offset } })
      }
    }
  }
}

fn to_order(exact: F64) -> Order? { Order.of(try Ratio.from_float(exact, :half_even)) }
