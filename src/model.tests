// A plain model of the watch list for a plant with two drives, written from README.md and NOTES.md.
// It knows which peaks were planted, and calls none of the code that it checks.
import random
import time
import ./calendar { Week }
import ./fixtures { Sample, march, surveyed, with_replaced }
import ./plant { Plant }
import ./survey { Entry }
import ./units { PerMinute }

// The limits cross, so that of two components that share a peak, either may be the worse.
pub const two_drives_json = """
  \{
    "settings": \{"multiples": 2},
    "drives": [
      \{
        "name": "SAG", "stopped_below_rpm": 100, "sensors": ["A", "B"],
        "shafts": [\{"name": "motor", "limits": \{"alert": 2, "danger": 3}}, \{"name": "mill"}],
        "gears": [
          \{"name": "gear", "from": "motor", "from_teeth": 5, "to": "mill", "to_teeth": 50,
           "limits": \{"alert": 2, "danger": 3},
           "sidebands": 2, "sideband_limits": \{"alert": 0.9, "danger": 4.5}}
        ],
        "bearings": [
          \{"name": "inboard", "shaft": "motor", "outer_race": 2.05, "inner_race": 5,
           "limits": \{"alert": 1, "danger": 4}},
          \{"name": "outboard", "shaft": "motor", "outer_race": 3, "inner_race": 2.5}
        ]
      },
      \{
        "name": "Ball", "stopped_below_rpm": 700, "sensors": ["C"],
        "shafts": [\{"name": "pinion"}],
        "bearings": [\{"name": "inboard", "shaft": "pinion", "outer_race": 3, "inner_race": 4.1}]
      }
    ]
  }
  """

pub fn two_drives() -> Plant { plant.parse(two_drives_json) }

// Strengths and orders are in hundredths. `orders` has the rotation, the mesh, or the outer and
// inner races.
pub data Part {
  name: Text,
  sensors: List<Text>,
  alert: Int,
  danger: Int,
  orders: List<Int>,
  wheels: List<GearWheel> = [],
}

pub data GearWheel { shaft: Text, order: Int }

pub const gear = Part {
  name: "SAG, gear",
  sensors: ["A", "B"],
  alert: 200,
  danger: 300,
  orders: [500],
  wheels: [GearWheel { shaft: "motor", order: 100 }, GearWheel { shaft: "mill", order: 10 }],
}

const sideband_alert = 90
const sideband_danger = 450

pub const parts: List<Part> = [
  Part { name: "SAG, motor", sensors: ["A", "B"], alert: 200, danger: 300, orders: [100] },
  Part { name: "SAG, mill", sensors: ["A", "B"], alert: 450, danger: 710, orders: [10] },
  gear,
  Part { name: "SAG, inboard", sensors: ["A", "B"], alert: 100, danger: 400, orders: [205, 500] },
  Part { name: "SAG, outboard", sensors: ["A", "B"], alert: 100, danger: 280, orders: [300, 250] },
  Part { name: "Ball, pinion", sensors: ["C"], alert: 450, danger: 710, orders: [100] },
  Part { name: "Ball, inboard", sensors: ["C"], alert: 100, danger: 280, orders: [300, 410] },
]

// Peaks are planted at these orders. Some fit two parts, some only at one speed, and one fits none.
const planted_orders = [100, 200, 250, 300, 410, 490, 500, 520, 600, 700, 750, 800, 900]

// Days are numbered as in March 2025, so 0 is the last of February, and so on back.
const monday = 10
pub const sunday = monday + 6
pub const week = Week.of(time.Date { year: 2025, month: 3, day: monday })

// No reading is drawn from before these three weeks, so `history_weeks` leaves none out.
const earlier_mondays = [monday - 21, monday - 14, monday - 7]

// The default settings, with `min_peak` in hundredths.
const min_peak = 10
const similar_load_percent = 5
const growing_percent = 50

pub data Taken {
  file: Text,
  sensor: Text,
  day: Int,  // of March 2025
  rpm: Int,
  is_whole_rpm: Bool = false,
  is_steady: Bool,
  load: Int,
  resolution: Int = 50,  // in hundredths of a Hz
  top_hz: Int,
  floor: Int = 1,
  strengths: List<Int>,  // at each planted order, where that's above the floor
}

// Few values are drawn, so that ties, limits that are just met and similar loads are all common.
pub fn draw_readings(seed: Int) -> List<Taken> {
  var rng = random.new(seed), all = List<Taken>()
  for at in 0..rng.below(24) {
    var strengths = List<Int>()
    for _ in planted_orders {
      strengths.push([0, 0, 0, 0, 0, 10, 20, 30, 60, 90, 100, 200, 280, 300, 450][rng.below(15)])
    }

    all.push(Taken {
      file: "{at}.csv",
      sensor: ["A", "A", "B", "C", "C"][rng.below(5)],
      day: [-5, 2, 3, 9, 9, 10, 10, 16, 17][rng.below(9)],
      rpm: [600, 900, 900][rng.below(3)],
      is_whole_rpm: rng.below(2) > 0,
      is_steady: rng.below(8) > 0,
      load: [75, 80, 80, 85][rng.below(4)],
      resolution: [40, 49, 50, 50, 50, 50, 51, 75, 96, 100][rng.below(10)],
      top_hz: [28, 48, 110, 110][rng.below(4)],
      floor: [1, 1, 1, 1, 49, 50, 100][rng.below(7)],
      strengths,
    })
  }

  all
}

// The day of March 2025 on which a part was replaced, by the part's name.
pub type Replacements = Map<Text, Int>

// Readings are drawn on most of these days, or on the day after.
pub fn draw_replacements(seed: Int) -> Replacements {
  var rng = random.new(seed), replaced = Map<Text, Int>()
  for part in parts {
    if rng.below(3) > 0 {
      replaced[part.name] = [2, 3, 3, 8, 9, 10, 15, 16, 17][rng.below(9)]
    }
  }

  replaced
}

pub fn plant_file_with(replaced: Replacements) -> Text {
  var file: Text = two_drives_json
  for name, day in replaced {
    (drive, some(component)) = name.cut_text(", ") else panic("a part's name has its drive's")
    (before, some(rest)) = file.cut_text(drive) else panic("the plant has no {drive}")
    file = "{before}{drive}{with_replaced(component, "2025-03-{day.zero_pad(2)}", rest)}"
  }

  file
}

pub fn entries_of(all: [Taken], plant_file: Str = two_drives_json) -> List<Entry> {
  samples = List.filled_by(all.size, at => {
    taken = all[at]
    Sample {
      sensor: taken.sensor,
      date: march(taken.day),
      time: "23:{at.zero_pad(2)}:00-03:00",
      rpm: PerMinute(taken.rpm),
      is_whole_rpm: taken.is_whole_rpm,
      swing: if taken.is_steady { 0 } else { 30 },
      load: F64(taken.load),
      resolution: F64(taken.resolution) / 100.0,
      spacing: 0.5,
      top_hz: F64(taken.top_hz),
      floor: F64(taken.floor) / 100.0,
      peaks: taken.crests()
        .map(peak => (F64(taken.frequency(peak.order)) / 100.0, F64(peak.strength) / 100.0)),
    }
  })

  surveyed(samples, plant_file)
}

// The rest of this file has the rules.

// This is in hundredths of a Hz.
fn Taken.frequency(self, order: Int) -> Int { order * @rpm / 60 }

pub data PlantedPeak { order: Int, strength: Int }

fn Taken.crests(self) -> List<PlantedPeak> {
  List
    .filled_by(@strengths.size, at => PlantedPeak {
      order: planted_orders[at],
      strength: @strengths[at],
    })
    .filter(peak => peak.strength > @floor and @covers(peak.order))
}

fn Taken.peaks(self) -> List<PlantedPeak> {
  lowest_alert = if @sensor == "C" { 100 } else { sideband_alert }
  @crests().filter(crest => crest.strength >= min(4 * @floor, lowest_alert))
}

fn Taken.strength_near(self, order: Int) -> Int {
  @crests().filter(crest => @fits(crest, order)).map(crest => crest.strength).max() else @floor
}

fn Taken.covers(self, order: Int) -> Bool { @frequency(order) < 100 * @top_hz }

// At half an rpm, an order's frequency is a 120th of it.
fn Taken.fits(self, peak: PlantedPeak, order: Int) -> Bool {
  beyond = (@frequency(peak.order) - @frequency(order)).abs() - @resolution
  beyond <= 0 or (@is_whole_rpm and 120 * beyond <= order)
}

fn Taken.resolves(self, wheel: GearWheel) -> Bool { @frequency(wheel.order) >= 3 * @resolution }

// Of the speeds that are drawn, only the ball mill counts any as stopped.
pub fn Taken.is_used(self) -> Bool {
  @is_steady and (@sensor != "C" or @rpm >= 700) and not @crests().is_empty()
}

pub fn Taken.is_this_week(self) -> Bool { monday <= @day <= sunday }

fn Taken.speaks_for(self, part: Part) -> Bool {
  @is_used() and @is_this_week() and part.sensors.has(@sensor)
}

pub fn lower_middle(values: [Int]) -> Int? { values.sorted().get((values.size - 1) / 2) }

// Returns the median of the earlier weeks' medians, among the readings that are like `current`.
fn median(order: Int, current: Taken, all: [Taken]) -> Int? {
  earlier = all
    .filter(other => other.is_used() and other.day < monday and other.sensor == current.sensor)
    .filter(
      other => (other.load - current.load).abs() <= similar_load_percent and other.covers(order)
    )
    .filter(other => 4 * other.resolution <= 5 * current.resolution)
    .filter(other => 4 * current.resolution <= 5 * other.resolution)
  lower_middle(earlier_mondays.filter_map(start => {
    in_week = earlier.filter(other => start <= other.day < start + 7)
    lower_middle(in_week.map(other => other.strength_near(order)))
  }))
}

// Returns the readings that a part's growth may be measured against, if they're comparable.
fn Part.history(self, current: Taken, all: [Taken], replaced: Replacements) -> List<Taken> {
  last_old_day = replaced.get(@name) else return all
  if current.day > last_old_day { all.filter(other => other.day > last_old_day) } else { all }
}

// An expected frequency. Only a sideband has a wheel.
data Expected { order: Int, name: Text, multiple: Int, wheel: GearWheel? = none }

fn Part.labels(self) -> List<Text> {
  if not @wheels.is_empty() { return ["tooth mesh"] }
  if @orders.size == 1 { ["rotation"] } else { ["outer race", "inner race"] }
}

// These are in the order in which `peaks` lists them.
fn Part.expected(self) -> List<Expected> {
  var all = List<Expected>()
  for at, order in @orders {
    for multiple in 1..=2 {
      all.push(Expected { order: multiple * order, name: "{multiple}x {@labels()[at]}", multiple })
    }
  }

  for wheel in @wheels {
    for multiple in 1..=2 {
      for (times, words) in [(-2, "- 2x"), (-1, "- 1x"), (1, "+ 1x"), (2, "+ 2x")] {
        order = multiple * @orders[0] + times * wheel.order
        name = "{multiple}x tooth mesh {words} {wheel.shaft}"
        all.push(Expected { order, name, multiple, wheel })
      }
    }
  }

  all
}

fn Part.fitting(self, peak: PlantedPeak, taken: Taken) -> List<Expected> {
  if not @sensors.has(taken.sensor) { return [] }
  @expected().filter(expected => taken.fits(peak, expected.order))
}

// Returns the alert and danger levels that a peak goes by. No drawn peak fits both the mesh and a
// resolved wheel's sideband, which takes a finer resolution, so scenes/fits.tests has that case.
fn Part.levels(self, peak: PlantedPeak, taken: Taken) -> (Int, Int) {
  fits = @fitting(peak, taken)
  fits_mesh = fits.any(fit => fit.wheel is none)
  fits_resolved = fits.any(fit => fit.wheel is some(wheel) and taken.resolves(wheel))
  if fits_resolved and not fits_mesh {
    (sideband_alert, sideband_danger)
  } else {
    (@alert, @danger)
  }
}

// Returns the frequency that a citation names.
fn Part.named(self, peak: PlantedPeak, taken: Taken) -> Expected? {
  fits = @fitting(peak, taken)
  fits.first_where(fit => fit.wheel is none) else fits.min_by(fit => (fit.order - peak.order).abs())
}

// Each part that the peak fits has a history. That gives the highest median of all the peak's
// frequencies, and the baseline is the lowest of those.
fn baseline_of(peak: PlantedPeak, taken: Taken, all: [Taken], replaced: Replacements) -> Int? {
  fits = parts.flat_map(part => part.fitting(peak, taken))
  parts
    .filter(part => not part.fitting(peak, taken).is_empty())
    .filter_map(part => {
      history = part.history(taken, all, replaced)
      fits.filter_map(fit => median(fit.order, taken, history)).max()
    })
    .min()
}

// From best to worst.
pub type Grade = normal | growing | alert | danger

// What the list goes by. The score is in hundredths, and a peak is certain if it isn't ambiguous.
pub data Weight { grade: Grade, score: Int, is_certain: Bool }

// The higher this is, the worse the peak.
pub fn Weight.order(self) -> (Int, Int, Bool) { (Int(@grade), @score, @is_certain) }

// A peak as it counts against one part.
pub data Evidence { file: Text, hz: Int, strength: Int, baseline: Int?, weight: Weight }

fn Part.weigh(
  self,
  peak: PlantedPeak,
  taken: Taken,
  all: [Taken],
  replaced: Replacements = Map(),
) -> Evidence {
  baseline = baseline_of(peak, taken, all, replaced)
  strength = peak.strength
  base = max(baseline else strength, min_peak)
  (alert, danger) = @levels(peak, taken)
  grade: Grade = if strength >= danger {
    :danger
  } else if strength >= alert {
    :alert
  } else if 100 * strength >= (100 + growing_percent) * base {
    :growing
  } else {
    :normal
  }

  score = 100 * strength * max(strength, base) / (alert * base)
  is_certain = parts.count(part => not part.fitting(peak, taken).is_empty()) == 1
  hz = taken.frequency(peak.order)
  Evidence { file: taken.file, hz, strength, baseline, weight: Weight { grade, score, is_certain } }
}

pub fn Part.evidence(self, all: [Taken], replaced: Replacements = Map()) -> List<Evidence> {
  all
    .filter(taken => taken.speaks_for(self))
    .flat_map(
      taken => taken.peaks()
        .filter(peak => not @fitting(peak, taken).is_empty())
        .map(peak => @weigh(peak, taken, all, replaced))
    )
}

pub fn Part.worst_weight(self, all: [Taken], replaced: Replacements) -> Weight? {
  @evidence(all, replaced).max_by(evidence => evidence.weight.order())?.weight
}

// Worst first, and in a tie, in the plant file's order.
pub fn ranked_parts(all: [Taken], replaced: Replacements) -> List<Part> {
  var ranked = parts.filter_map(part => (part, try part.worst_weight(all, replaced)))
  ranked.sort_with(((_, a), (_, b)) => a.order() > b.order())
  ranked.map(((part, _)) => part)
}

// Returns the worst weight at each sensor and expected frequency, worst first.
pub fn Part.cited_weights(self, all: [Taken], replaced: Replacements) -> List<Weight> {
  var worst = Map<(Text, Int), Weight>()
  for taken in all.filter(each => each.speaks_for(self)) {
    for peak in taken.peaks() {
      named = @named(peak, taken) else continue
      weight = @weigh(peak, taken, all, replaced).weight
      edit kept = worst.get_or_insert((taken.sensor, named.order), weight)
      if weight.order() > kept.order() { kept = weight }
    }
  }

  worst.values().sorted_by(weight => weight.order()).reversed()
}

// Returns the labels of the fundamental frequencies that none of the week's spectra covered.
pub fn Part.missed(self, all: [Taken]) -> List<Text> {
  var missed = List<Text>()
  for at, order in @orders {
    if not all.any(taken => taken.speaks_for(self) and taken.covers(order)) {
      missed.push(@labels()[at])
    }
  }

  missed
}

pub fn Part.silent_sensors(self, all: [Taken]) -> List<Text> {
  @sensors.filter(sensor => not all.any(taken => taken.speaks_for(self) and taken.sensor == sensor))
}

// `hz` is the expected frequency.
pub data NearLine { strength: Int, file: Text, hz: Int, name: Text }

// Returns the line that's named under "Strong, with no peak".
pub fn Part.strong_line(self, all: [Taken]) -> NearLine? {
  var lines = List<NearLine>()
  for taken in all.filter(each => each.speaks_for(self)) {
    for expected in @expected().filter(each => taken.covers(each.order)) {
      lines.push(NearLine {
        strength: taken.strength_near(expected.order),
        file: taken.file,
        hz: taken.frequency(expected.order),
        name: expected.name,
      })
    }
  }

  most = try lines.map(line => line.strength).max()
  if 2 * most < @alert or @evidence(all).any(peak => peak.strength >= most) { return none }
  lines.filter(line => line.strength == most).sorted_by(line => (line.file[..], line.hz))[0]
}

pub data PlantedFamily { file: Text, multiple: Int, peaks: List<Evidence> }

pub fn PlantedFamily.total(self) -> Int { @peaks.sum(peak => peak.strength) }

// Returns the family that's named under "Sidebands".
pub fn GearWheel.family(self, all: [Taken]) -> PlantedFamily? {
  var found = List<PlantedFamily>()
  for taken in all.filter(each => each.speaks_for(gear) and each.resolves(self)) {
    for multiple in 1..=2 {
      peaks = taken.peaks()
        .filter(peak => gear.fitting(peak, taken).all(fit => fit.wheel is not none))
        .filter(
          peak => gear.fitting(peak, taken)
            .any(fit => fit.wheel == self and fit.multiple == multiple)
        )
        .map(peak => gear.weigh(peak, taken, all))
      if peaks.size >= 2 {
        found.push(PlantedFamily { file: taken.file, multiple, peaks })
      }
    }
  }

  most = try found.map(family => family.total()).max()
  found
    .filter(family => family.total() == most)
    .sorted_by(family => (family.file[..], family.multiple))[0]
}

pub fn GearWheel.is_measured(self, all: [Taken]) -> Bool {
  sidebands = gear.expected().filter(expected => expected.wheel == self)
  all
    .filter(taken => taken.speaks_for(gear) and taken.resolves(self))
    .any(taken => sidebands.any(sideband => taken.covers(sideband.order)))
}
