// Works out which components could cause a peak.
import ./units { Hz, MeasuredHz, Multiple, Order, Rpm }

// What makes a component vibrate.
pub table Source | label: Str {
  rotation       | "rotation"
  mesh           | "tooth mesh"
  outer_race     | "outer race"
  inner_race     | "inner race"
  roller         | "roller"
  cage           | "cage"
}

// One gear of a pair: the name of its shaft, and how fast that turns.
pub data Wheel { shaft: Text, order: Order }

// A frequency beside a multiple of a pair's mesh, `offset` times a wheel's speed above it.
pub data Sideband { wheel: Wheel, offset: Int where -10 <= it <= 10 }

// One frequency that a component can cause. It holds an order and no Hz, so it can't be used
// without a speed. `component` is a position in the drive's list of components.
pub data Tone {
  component: Size,
  source: Source,
  order: Order,
  multiple: Multiple,
  sideband: Sideband? = none,
}
  // A sideband is above 0 Hz, since a wheel has more teeth than sidebands.
  where if sideband is some(band) {
    order.units + band.offset * band.wheel.order.units > 0
  } else {
    true
  }

pub fn Tone.is_fundamental(self) -> Bool { @multiple == 1 and @sideband is none }

// An Order's units times an Rpm's, divided by this, gives a Hz's units.
const units_per_microhertz = 60_000_000_000

pub fn Tone.frequency_at(self, rpm: Rpm) -> Hz {
  // It is (multiple × order + offset × the wheel's order) × rpm / 60, to the nearest millionth of a
  // Hz. Only the sum is rounded.
  spec beside = if @sideband is some(band) { band.offset * band.wheel.order.units } else { 0 }
  spec exact = (@multiple * @order.units + beside) * rpm.units
  spec tenths = exact * 10_000_000 / (60 * 1000 * 1_000_000_000_000)
  claim result.units == (tenths + 5) / 10

  var order = i128(@multiple) * @order.units
  if @sideband is some(band) { order += band.offset * band.wheel.order.units }
  to_hz(order, rpm)
}

fn to_hz(order_units: i128, rpm: Rpm) -> Hz {
  // Rounding down would put a third of 15 Hz just under 5, and out of reach of a peak at the edge.
  product = order_units * rpm.units
  Hz.units(Int((product + units_per_microhertz / 2) / units_per_microhertz))
}

pub proof fn frequency_scales_with_speed(tone: Tone, slow: Rpm, fast: Rpm, factor: Int) {
  require factor >= 1, fast.units == factor * slow.units

  spec error = tone.frequency_at(fast).units - factor * tone.frequency_at(slow).units
  claim -factor <= 2 * error <= factor
}

// How one reading was taken. A speed that's recorded in whole rpm may be half an rpm out.
pub data Capture { rpm: Rpm, is_whole_rpm: Bool, resolution: MeasuredHz }

// Sidebands that are any closer together can't be told from the mesh, or from each other.
pub fn Capture.resolves(self, wheel: Wheel) -> Bool {
  // The wheel's rotation frequency, to the nearest millionth of a Hz, is three resolutions or more.
  spec tenths = wheel.order.units * @rpm.units * 10_000_000 / (60 * 1000 * 1_000_000_000_000)
  claim result == ((tenths + 5) / 10 >= 3 * @resolution.units)

  to_hz(wheel.order.units, @rpm) >= @resolution * 3
}

pub fn Tone.distance(self, peak: MeasuredHz, rpm: Rpm) -> Hz { (peak - @frequency_at(rpm)).abs() }

// How far a line may be from the tone's expected frequency, and still be taken for it.
pub fn Tone.reach(self, capture: Capture) -> Hz {
  spec allowance = if capture.is_whole_rpm { @frequency_at(0.5).units } else { 0 }
  claim result.units == capture.resolution.units + allowance
  claim result >= capture.resolution

  if capture.is_whole_rpm { capture.resolution + @frequency_at(0.5) } else { capture.resolution }
}

pub spec fn is_within_reach(tone: Tone, peak: MeasuredHz, capture: Capture) -> Bool {
  expected = tone.frequency_at(capture.rpm).units
  reach = tone.reach(capture).units
  expected - reach <= peak.units <= expected + reach
}

// With whole rpm, a peak fits whatever it would at any true speed within half an rpm. Rounding can
// cost a millionth of a Hz, so this leaves out a peak that's exactly one resolution away.
pub proof fn whole_rpm_misses_no_fit(tone: Tone, peak: MeasuredHz, capture: Capture, truth: Rpm) {
  require capture.is_whole_rpm, (truth - capture.rpm).abs() <= 0.5
  require tone.distance(peak, truth) < capture.resolution
  claim is_within_reach(tone, peak, capture)
}

// Returns the positions of the tones that a peak fits.
pub fn fitting_tones(tones: [Tone], peak: MeasuredHz, capture: Capture) -> List<Size> {
  claim every at in result {
    at < tones.size and is_within_reach(tones[at], peak, capture)
  }

  claim every at, tone in tones {
    if is_within_reach(tone, peak, capture) { result.has(at) }
  }

  var fitting = List<Size>()
  for at, tone in tones {
    if tone.distance(peak, capture.rpm) <= tone.reach(capture) { fitting.push(at) }
  }

  fitting
}

pub type Verdict = unmatched | matched | ambiguous

// `tones` has the positions of all the tones that the peak fits.
pub data Match { verdict: Verdict, tones: List<Size> }

pub fn classify(tones: [Tone], peak: MeasuredHz, capture: Capture) -> Match {
  claim every at in result.tones {
    at < tones.size and is_within_reach(tones[at], peak, capture)
  }

  claim every at, tone in tones {
    if is_within_reach(tone, peak, capture) { result.tones.has(at) }
  }

  claim (result.verdict is :unmatched) == result.tones.is_empty()
  claim if result.verdict is :ambiguous {
    any at in result.tones { tones[at].component != tones[result.tones[0]].component }
  }

  // One component never takes the blame alone for a peak that another could have caused.
  claim every a in tones {
    every b in tones {
      if is_within_reach(a, peak, capture) and is_within_reach(b, peak, capture) {
        a.component == b.component or result.verdict is :ambiguous
      }
    }
  }

  fitting = fitting_tones(tones, peak, capture)
  first = fitting.first() else return Match { verdict: :unmatched, tones: [] }
  is_shared = fitting.any(at => tones[at].component != tones[first].component)
  Match { verdict: if is_shared { :ambiguous } else { :matched }, tones: fitting }
}
