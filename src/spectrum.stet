// Finds the peaks in a spectrum, which is a list of lines in order of frequency.
import ./units { Hz, Level, MeasuredHz, Strength }

pub data Line { hz: MeasuredHz, strength: Strength }

// The noise floor at a line is the median of the lines this far to either side. It's local, because
// the floor of a velocity spectrum climbs steeply toward 0 Hz.
const floor_reach = 32

// Random noise reaches four times its median in about one line of 65,000.
const times_the_floor = 4

// A crest below `least` is never a peak, and one at `always` or above always is. Late damage raises
// the noise floor, and without `always` its peaks would sink into it just when they matter most.
pub data Thresholds { least: Level, always: Level }

// A peak is a crest that stands out from the noise floor. A flat crest is one peak, at its middle.
// The first and last lines can't be peaks, since what's beyond them is unknown.
pub fn find_peaks(lines: [Line], thresholds: Thresholds) -> List<Line> {
  claim every peak in result { lines.has(peak) }

  var peaks = List<Line>(), crest_start: Size? = none
  for at in 1..lines.size {
    if lines[at].strength > lines[at - 1].strength {
      crest_start = at
    } else if lines[at].strength < lines[at - 1].strength and crest_start.take() is some(start) {
      middle = (start + at - 1) / 2
      if stands_out(lines, middle, thresholds) { peaks.push(lines[middle]) }
    }
  }

  peaks
}

fn stands_out(lines: [Line], at: Size, thresholds: Thresholds) -> Bool {
  strength = lines[at].strength
  if strength >= thresholds.always { return true }
  if strength < thresholds.least { return false }
  nearby = lines[max(at - floor_reach, 0)..min(at + floor_reach + 1, lines.size)]
  2 * nearby.count(line => line.strength * times_the_floor <= strength) >= nearby.size
}

// Returns the strongest line within one resolution of a frequency, whether or not it's a peak. It's
// none if the spectrum couldn't have shown a peak there.
pub fn strength_near(lines: [Line], hz: Hz, resolution: MeasuredHz) -> Strength? {
  if lines.size < 3 or hz < lines[1].hz or hz > lines[lines.size - 2].hz { return none }
  start = lines.partition_point(line => line.hz < hz - resolution)
  end = lines.partition_point(line => line.hz <= hz + resolution)
  lines[start..end].max_by(line => line.strength)?.strength
}
