// Finds the peaks in a spectrum, which is a list of lines in order of frequency.
import ./units { Hz, Level, MeasuredHz, Strength }

pub data Line { hz: MeasuredHz, strength: Strength }

// The frequencies rise, by steps of at most one and a half resolutions.
pub spec fn is_spectrum(lines: [Line], resolution: Hz) -> Bool {
  (every at, line in lines {
    every earlier in 0..at { lines[earlier].hz < line.hz }
  })
    and every at in 1..lines.size {
      2 * (lines[at].hz.units - lines[at - 1].hz.units) <= 3 * resolution.units
    }
}

// The noise floor at a line is the median of the lines this far to either side. It's local, because
// the floor of a velocity spectrum climbs steeply toward 0 Hz.
const floor_reach = 32

// Random noise reaches four times its median in about one line of 65,000.
const times_the_floor = 4

// A crest below `least` is never a peak, and one at `always` or above always is. Late damage raises
// the noise floor, and without `always` its peaks would sink into it just when they matter most.
pub data Thresholds { least: Level, always: Level }

// Lines `first` to `last` are equally strong, and the line to each side of them is weaker.
pub spec fn is_crest(lines: [Line], first: Int, last: Int) -> Bool {
  0 < first <= last < lines.size - 1
    and lines[first - 1].strength < lines[first].strength
    and lines[last + 1].strength < lines[last].strength
    and every at in first..=last { lines[at].strength == lines[first].strength }
}

pub spec fn shows_a_crest(lines: [Line], least: Strength) -> Bool {
  any first in 0..lines.size {
    any last in 0..lines.size {
      is_crest(lines, first, last) and lines[first].strength >= least
    }
  }
}

// The numbers are those of NOTES.md, so that a slip in a constant above is noticed.
spec fn is_prominent(lines: [Line], at: Int, thresholds: Thresholds) -> Bool {
  line = lines.get(at) else return false
  nearby = lines[max(at - 32, 0)..min(at + 33, lines.size)]
  quiet = nearby.count(other => 4 * other.strength.units <= line.strength.units)
  line.strength >= thresholds.always
    or (line.strength >= thresholds.least and 2 * quiet >= nearby.size)
}

spec fn is_peak(lines: [Line], first: Int, last: Int, thresholds: Thresholds) -> Bool {
  is_crest(lines, first, last) and is_prominent(lines, (first + last) / 2, thresholds)
}

// A peak is a crest that stands out from the noise floor. A flat crest is one peak, at its middle.
// The first and last lines can't be peaks, since what's beyond them is unknown.
pub fn find_peaks(lines: [Line], thresholds: Thresholds) -> List<Line> {
  claim every peak in result { lines.has(peak) }
  claim result.is_empty() or shows_a_crest(lines, 0)
  claim every peak in result {
    any first in 0..lines.size {
      any last in 0..lines.size {
        is_peak(lines, first, last, thresholds) and peak == lines[(first + last) / 2]
      }
    }
  }

  claim every first in 0..lines.size {
    every last in 0..lines.size {
      if is_peak(lines, first, last, thresholds) { result.has(lines[(first + last) / 2]) }
    }
  }

  var peaks = List<Line>(), crest_start: Size? = none
  for at in 1..lines.size {
    invariant if crest_start is some(start) { rises_to_level(lines, start, at) }
    invariant every first in 1..at {
      if rises_to_level(lines, first, at) { crest_start == first }
    }

    invariant every first in 0..lines.size {
      every last in 0..at - 1 {
        if is_peak(lines, first, last, thresholds) { peaks.has(lines[(first + last) / 2]) }
      }
    }

    if lines[at].strength > lines[at - 1].strength {
      crest_start = at
    } else if lines[at].strength < lines[at - 1].strength and crest_start.take() is some(start) {
      middle = (start + at - 1) / 2
      if stands_out(lines, middle, thresholds) { peaks.push(lines[middle]) }
    }
  }

  peaks
}

pub fn has_crest(lines: [Line], least: Level) -> Bool {
  claim result == shows_a_crest(lines, least)

  not find_peaks(lines, Thresholds { least, always: least }).is_empty()
}

// The spectrum rises at `start`, and stays level until just before `end`.
spec fn rises_to_level(lines: [Line], start: Int, end: Int) -> Bool {
  0 < start < end <= lines.size
    and lines[start - 1].strength < lines[start].strength
    and every at in start..end { lines[at].strength == lines[start].strength }
}

fn stands_out(lines: [Line], at: Size, thresholds: Thresholds) -> Bool {
  claim result == is_prominent(lines, at, thresholds)

  strength = lines[at].strength
  if strength >= thresholds.always { return true }
  if strength < thresholds.least { return false }
  nearby = lines[max(at - floor_reach, 0)..min(at + floor_reach + 1, lines.size)]
  2 * nearby.count(line => line.strength * times_the_floor <= strength) >= nearby.size
}

// A peak could show at this frequency, since it's clear of the end lines.
pub spec fn covers(lines: [Line], hz: Hz) -> Bool {
  lines.size >= 3 and lines[1].hz <= hz <= lines[lines.size - 2].hz
}

spec fn Line.is_near(self, hz: Hz, reach: Hz) -> Bool {
  hz.units - reach.units <= @hz.units <= hz.units + reach.units
}

// Returns the strongest line within reach of a frequency, whether or not it's a peak. It's none if
// the spectrum couldn't have shown a peak there.
pub fn strength_near(lines: [Line], hz: Hz, reach: Hz) -> Strength? {
  proved require is_spectrum(lines, reach)
  claim (result is not none) == covers(lines, hz)
  claim if result is some(strongest) {
    (any line in lines { line.is_near(hz, reach) and line.strength == strongest })
      and every line in lines {
        if line.is_near(hz, reach) { line.strength <= strongest }
      }
  }

  if lines.size < 3 or hz < lines[1].hz or hz > lines[lines.size - 2].hz { return none }
  (lowest, highest) = (hz - reach, hz + reach)
  start = lines.partition_point(line => line.hz < lowest)
  end = lines.partition_point(line => line.hz <= highest)
  lines[start..end].max_by(line => line.strength)?.strength
}
