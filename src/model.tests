// A plain model of the watch list for a plant with two drives, written from README.md and NOTES.md.
// It knows which peaks were planted, and calls none of the code that it checks.
import random
import time
import ./fixtures { Sample, surveyed }
import ./plant { Plant }
import ./survey { Entry }
import ./trend { Week }

// The limits cross, so that of two components that share a peak, either may be the worse.
pub const two_drives_json = """
  \{
    "settings": \{"multiples": 2},
    "drives": [
      \{
        "name": "SAG", "stopped_below_rpm": 100, "sensors": ["A", "B"],
        "shafts": [\{"name": "motor", "limits": \{"alert": 2, "danger": 3}}],
        "bearings": [
          \{"name": "inboard", "shaft": "motor", "outer_race": 2.05, "inner_race": 5,
           "limits": \{"alert": 1, "danger": 4}},
          \{"name": "outboard", "shaft": "motor", "outer_race": 3, "inner_race": 2.5}
        ]
      },
      \{
        "name": "Ball", "stopped_below_rpm": 700, "sensors": ["C"],
        "shafts": [\{"name": "pinion"}],
        "bearings": [\{"name": "inboard", "shaft": "pinion", "outer_race": 3, "inner_race": 4.1}]
      }
    ]
  }
  """

pub fn two_drives() -> Plant { plant.parse(two_drives_json) }

// Strengths and orders are in hundredths. `orders` has the rotation, or the outer and inner races.
pub data Part { name: Text, sensors: List<Text>, alert: Int, danger: Int, orders: List<Int> }

pub const parts: List<Part> = [
  Part { name: "SAG, motor", sensors: ["A", "B"], alert: 200, danger: 300, orders: [100] },
  Part { name: "SAG, inboard", sensors: ["A", "B"], alert: 100, danger: 400, orders: [205, 500] },
  Part { name: "SAG, outboard", sensors: ["A", "B"], alert: 100, danger: 280, orders: [300, 250] },
  Part { name: "Ball, pinion", sensors: ["C"], alert: 450, danger: 710, orders: [100] },
  Part { name: "Ball, inboard", sensors: ["C"], alert: 100, danger: 280, orders: [300, 410] },
]

// Peaks are planted at these orders. Some fit two parts, some only at one speed, and one fits none.
const planted_orders = [100, 200, 300, 410, 500, 600, 700]

pub const week = Week.of(time.Date { year: 2025, month: 3, day: 10 })

pub data Taken {
  file: Text,
  sensor: Text,
  day: Int,  // of March 2025, so the listed week is 10 to 16
  rpm: Int,
  is_steady: Bool,
  load: Int,
  resolution: Int = 50,  // in hundredths of a Hz
  top_hz: Int,
  floor: Int = 1,
  strengths: List<Int>,  // at each planted order, where that's above the floor
}

// Few values are drawn, so that ties, limits that are just met and similar loads are all common.
pub fn draw_readings(seed: Int) -> List<Taken> {
  var rng = random.new(seed), all = List<Taken>()
  for at in 0..rng.below(16) {
    var strengths = List<Int>()
    for _ in planted_orders {
      strengths.push([0, 0, 0, 0, 0, 10, 20, 30, 60, 90, 100, 200, 280, 300, 450][rng.below(15)])
    }

    all.push(Taken {
      file: "{at}.csv",
      sensor: ["A", "A", "B", "C", "C"][rng.below(5)],
      day: [3, 9, 9, 10, 10, 16, 17][rng.below(7)],
      rpm: [600, 900, 900][rng.below(3)],
      is_steady: rng.below(8) > 0,
      load: [75, 80, 80, 85][rng.below(4)],
      resolution: [40, 50, 50, 50, 50, 51, 75][rng.below(7)],
      top_hz: [28, 48, 110, 110][rng.below(4)],
      floor: [1, 1, 1, 1, 49, 50, 100][rng.below(7)],
      strengths,
    })
  }

  all
}

// This is in hundredths of a Hz.
fn Taken.frequency(self, order: Int) -> Int { order * @rpm / 60 }

pub data PlantedPeak { order: Int, strength: Int }

fn Taken.crests(self) -> List<PlantedPeak> {
  List
    .filled_by(@strengths.size, at => PlantedPeak {
      order: planted_orders[at],
      strength: @strengths[at],
    })
    .filter(peak => peak.strength > @floor and @covers(peak.order))
}

// On both drives, the lowest alert level is 1 mm/s.
fn Taken.peaks(self) -> List<PlantedPeak> {
  @crests().filter(crest => crest.strength >= min(4 * @floor, 100))
}

fn Taken.strength_near(self, order: Int) -> Int {
  @crests().first_where(crest => @fits(crest, order))?.strength else @floor
}

fn Taken.covers(self, order: Int) -> Bool { @frequency(order) < 100 * @top_hz }

fn Taken.fits(self, peak: PlantedPeak, order: Int) -> Bool {
  (@frequency(peak.order) - @frequency(order)).abs() <= @resolution
}

pub fn Taken.is_used(self) -> Bool {
  @is_steady and (@sensor != "C" or @rpm >= 700) and not @crests().is_empty()
}

fn Taken.speaks_for(self, part: Part) -> Bool {
  @is_used() and 10 <= @day <= 16 and part.sensors.has(@sensor)
}

pub fn entries_of(all: [Taken]) -> List<Entry> {
  samples = List.filled_by(all.size, at => {
    taken = all[at]
    Sample {
      sensor: taken.sensor,
      date: "2025-03-{taken.day.zero_pad(2)}",
      time: "23:{at.zero_pad(2)}:00-03:00",
      rpm: taken.rpm,
      swing: if taken.is_steady { 0 } else { 30 },
      load: F64(taken.load),
      resolution: F64(taken.resolution) / 100.0,
      top_hz: taken.top_hz,
      floor: F64(taken.floor) / 100.0,
      peaks: taken.crests()
        .map(peak => (F64(taken.frequency(peak.order)) / 100.0, F64(peak.strength) / 100.0)),
    }
  })

  surveyed(samples, two_drives_json)
}

fn median(order: Int, current: Taken, all: [Taken]) -> Int? {
  earlier = all
    .filter(other => other.is_used() and other.day < 10 and other.sensor == current.sensor)
    .filter(other => (other.load - current.load).abs() <= 5 and other.covers(order))
    .filter(other => 4 * other.resolution <= 5 * current.resolution)
    .filter(other => 4 * current.resolution <= 5 * other.resolution)
    .map(other => other.strength_near(order))
    .sorted()
  if earlier.is_empty() { none } else { earlier[(earlier.size - 1) / 2] }
}

fn Part.fitting_orders(self, peak: PlantedPeak, taken: Taken) -> List<Int> {
  if not @sensors.has(taken.sensor) { return [] }
  (@orders + @orders.map(order => 2 * order)).filter(order => taken.fits(peak, order))
}

// A peak as it counts against one part. `key` has the grade, the score and whether it's certain.
pub data Evidence { file: Text, hz: Int, strength: Int, baseline: Int?, key: (Int, Int, Bool) }

fn Part.weigh(self, peak: PlantedPeak, taken: Taken, all: [Taken]) -> Evidence {
  baseline = parts
    .flat_map(part => part.fitting_orders(peak, taken))
    .filter_map(order => median(order, taken, all))
    .max()
  strength = peak.strength
  base = max(baseline else strength, 10)
  grade = if strength >= @danger {
    3
  } else if strength >= @alert {
    2
  } else if 2 * strength >= 3 * base {
    1
  } else {
    0
  }

  score = 100 * strength * max(strength, base) / (@alert * base)
  is_certain = parts.count(part => not part.fitting_orders(peak, taken).is_empty()) == 1
  hz = taken.frequency(peak.order)
  Evidence { file: taken.file, hz, strength, baseline, key: (grade, score, is_certain) }
}

pub fn Part.evidence(self, all: [Taken]) -> List<Evidence> {
  all
    .filter(taken => taken.speaks_for(self))
    .flat_map(
      taken => taken.peaks()
        .filter(peak => not @fitting_orders(peak, taken).is_empty())
        .map(peak => @weigh(peak, taken, all))
    )
}

pub fn Part.worst_key(self, all: [Taken]) -> (Int, Int, Bool)? {
  @evidence(all).map(evidence => evidence.key).max()
}

// Worst first, and in a tie, in the plant file's order.
pub fn ranked_parts(all: [Taken]) -> List<Part> {
  var ranked = parts.filter(part => part.worst_key(all) is not none)
  ranked.sort_by(part => {
    (grade, score, is_certain) = part.worst_key(all) else panic("it has evidence")
    (-grade, -score, not is_certain)
  })

  ranked
}

fn Part.labels(self) -> List<Text> {
  if @orders.size == 1 { ["rotation"] } else { ["outer race", "inner race"] }
}

// Returns the labels of the fundamental frequencies that none of the week's spectra covered.
pub fn Part.missed(self, all: [Taken]) -> List<Text> {
  var missed = List<Text>()
  for at, order in @orders {
    if not all.any(taken => taken.speaks_for(self) and taken.covers(order)) {
      missed.push(@labels()[at])
    }
  }

  missed
}

// Returns the worst key at each sensor and expected frequency, worst first. No planted peak fits
// two frequencies of one part.
pub fn Part.cited_keys(self, all: [Taken]) -> List<(Int, Int, Bool)> {
  var worst = Map<(Text, Int), (Int, Int, Bool)>()
  for taken in all.filter(each => each.speaks_for(self)) {
    for peak in taken.peaks() {
      for order in @fitting_orders(peak, taken) {
        key = @weigh(peak, taken, all).key
        edit kept = worst.get_or_insert((taken.sensor, order), key)
        if key > kept { kept = key }
      }
    }
  }

  worst.values().sorted().reversed()
}

pub fn Part.silent_sensors(self, all: [Taken]) -> List<Text> {
  @sensors.filter(sensor => not all.any(taken => taken.speaks_for(self) and taken.sensor == sensor))
}

// `hz` is the expected frequency.
pub data NearLine { strength: Int, file: Text, hz: Int, multiple: Int, source: Text }

// Returns the line that's named under "Strong, with no peak".
pub fn Part.strong_line(self, all: [Taken]) -> NearLine? {
  var lines = List<NearLine>()
  for taken in all.filter(each => each.speaks_for(self)) {
    for at, fundamental in @orders {
      for multiple in 1..=2 {
        order = multiple * fundamental
        if not taken.covers(order) { continue }
        lines.push(NearLine {
          strength: taken.strength_near(order),
          file: taken.file,
          hz: taken.frequency(order),
          multiple,
          source: @labels()[at],
        })
      }
    }
  }

  most = try lines.map(line => line.strength).max()
  if 2 * most < @alert or @evidence(all).any(peak => peak.strength >= most) { return none }
  lines.filter(line => line.strength == most).sorted_by(line => (line.file[..], line.hz))[0]
}
