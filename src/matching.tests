const tones: List<Tone> = [
  Tone { component: 0, source: :rotation, order: 1, multiple: 1 },
  Tone { component: 0, source: :rotation, order: 1, multiple: 3 },
  Tone { component: 1, source: :roller, order: 3.05, multiple: 1 },
  Tone { component: 1, source: :outer_race, order: 7.2, multiple: 1 },
  Tone { component: 1, source: :inner_race, order: 7.21, multiple: 1 },
]

fn classify_at(peak: MeasuredHz, rpm: Rpm = 600, resolution: MeasuredHz = 0.25) -> Match {
  classify(tones, peak, Capture { rpm, is_whole_rpm: false, resolution })
}

test "a tone's frequency follows the speed" {
  expect tones[1].frequency_at(600) == 30
  expect tones[3].frequency_at(990) == 118.8
  expect tones[3].frequency_at(0) == 0
  expect classify_at(10, rpm: 600) == Match { verdict: :matched, tones: [0] }
  expect classify_at(10, rpm: 900) == Match { verdict: :unmatched, tones: [] }
  expect classify_at(15, rpm: 900) == Match { verdict: :matched, tones: [0] }
}

test "a peak fits up to exactly one resolution away" {
  expect classify_at(9.75).verdict == :matched
  expect classify_at(10.25).verdict == :matched
  expect classify_at(9.749999).verdict == :unmatched
  expect classify_at(10.250001).verdict == :unmatched
}

// At half an rpm, the shaft turns at 0.008333… Hz.
test "whole rpm adds the frequency's value at half an rpm, and no more" {
  whole = Capture { rpm: 600, is_whole_rpm: true, resolution: 0.25 }
  expect classify(tones, each(9.741667, 10.258333), whole).verdict == :matched
  expect classify(tones, each(9.741666, 10.258334), whole).verdict == :unmatched
  expect classify(tones, each(30.224583, 30.275), whole).verdict == :ambiguous
  expect classify(tones, each(30.224582, 30.275001), whole).verdict == :matched
}

test "a peak that fits two components is ambiguous, even if it's exactly on one" {
  expect classify_at(30.25) == Match { verdict: :ambiguous, tones: [1, 2] }
  expect classify_at(30, resolution: 0.5) == Match { verdict: :ambiguous, tones: [1, 2] }
  expect classify_at(30) == Match { verdict: :matched, tones: [1] }
}

test "two tones of one component aren't ambiguous" {
  expect classify_at(72) == Match { verdict: :matched, tones: [3, 4] }
}

test "the largest numbers don't overflow" {
  tone = Tone { component: 0, source: :mesh, order: 100_000, multiple: 100 }
  expect tone.frequency_at(100_000) == 16_666_666_666.666667
}

// At 20 rpm the mesh is at 3.333333… Hz, and the wheel turns at 0.333333…
test "a sideband is rounded once, as a sum" {
  sideband = Sideband { wheel: Wheel { shaft: "pinion", order: 1 }, offset: 1 }
  tone = Tone { component: 0, source: :mesh, order: 10, multiple: 1, sideband }
  expect tone.frequency_at(20) == 3.666667
}

test "the highest sideband doesn't overflow" {
  sideband = Sideband { wheel: Wheel { shaft: "pinion", order: 100_000 }, offset: 10 }
  tone = Tone { component: 0, source: :mesh, order: 100_000, multiple: 100, sideband }
  expect tone.frequency_at(100_000) == 18_333_333_333.333333
}
