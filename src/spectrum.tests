import random
import ./units { MmPerSecond }

const thresholds = Thresholds { least: 0.1, always: 5 }

// The lines are 1 Hz apart, from 0 Hz.
fn spectrum(strengths: [Strength]) -> List<Line> {
  List.filled_by(strengths.size, at => Line { hz: Hz(at), strength: strengths[at] })
}

fn peak_frequencies(strengths: [Strength]) -> List<MeasuredHz> {
  find_peaks(spectrum(strengths), thresholds).map(peak => peak.hz)
}

test "a peak is one line, and its skirts aren't peaks" {
  expect peak_frequencies([0, 0, 1, 2, 1, 0, 0, 3, 0]) == [3, 7]
}

test "a flat crest is one peak, and a shoulder is none" {
  expect peak_frequencies([0, 0, 0, 2, 2, 2, 0, 0, 0]) == [4]
  expect peak_frequencies([0, 0, 0, 2, 2, 3, 2, 2, 0, 0, 0]) == [5]
}

test "the ends of a spectrum aren't peaks" {
  expect peak_frequencies([9, 0, 0, 0, 9]) == []
  expect peak_frequencies([9]) == []
  expect peak_frequencies([]) == []
}

test "a peak is at least the least strength, and four times the floor" {
  expect peak_frequencies([0, 0.1, 0, 0.0999, 0]) == [1]
  expect peak_frequencies([1, 1, 4, 1, 1, 3.9999, 1]) == [2]
}

test "a strong crest is a peak even on a raised floor" {
  expect peak_frequencies([3, 3, 5, 3, 3, 4.9999, 3]) == [2]
}

test "the floor is local" {
  var strengths = List<Strength>.filled(100, 1) + List<Strength>.filled(300, 0.01)
  strengths[50] = 2
  strengths[300] = 0.2
  expect peak_frequencies(strengths) == [300]
}

test "noise alone gives next to no peaks" {
  var rng = random.new(1), strengths = List<Strength>()
  for _ in 0..6400 {
    noise = 0.1 * (rng.normal().powi(2) + rng.normal().powi(2)).sqrt()
    strengths.push(MmPerSecond.from_float(noise, :half_even) else panic("the noise is small"))
  }

  expect peak_frequencies(strengths).size <= 2
}

test "the strength near a frequency is the strongest line within the resolution" {
  lines = spectrum([0, 9, 1, 2, 3, 8, 0])
  expect strength_near(lines, 3, 1) == 3
  expect strength_near(lines, 2.5, 1) == 2
  expect strength_near(lines, 2, 1) == 9
  expect strength_near(lines, 4, 1) == 8
  expect strength_near(lines, each(0.9, 5.1, 100), 1) is none
}

test "a rising floor hides a crest that's below the alert level" {
  bearing = Thresholds { least: 0.1, always: 1 }
  expect find_peaks(spectrum([0.01, 0.01, 0.6, 0.01, 0.01]), bearing).size == 1
  expect find_peaks(spectrum([0.2, 0.2, 0.7, 0.2, 0.2]), bearing).is_empty()
  expect find_peaks(spectrum([0.3, 0.3, 1, 0.3, 0.3]), bearing).size == 1
}
