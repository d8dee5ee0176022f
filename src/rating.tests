fn rated(strength: Strength, baseline: Strength?) -> Rating {
  rate(strength, baseline, Limits { alert: 2, danger: 5 }, Settings {})
}

test "the score is severity times growth" {
  expect rated(3, 1) == Rating { grade: :alert, score: 4.5 }
  expect rated(1.5, 1) == Rating { grade: :growing, score: 1.12 }
  expect rated(1.4999, 1).grade == :normal
}

test "a peak that's steady, falling or without a baseline scores its severity" {
  expect rated(5, each(5, 9)) == Rating { grade: :danger, score: 2.5 }
  expect rated(5, none) == Rating { grade: :danger, score: 2.5 }
  expect rated(1, none) == Rating { grade: :normal, score: 0.5 }
}

test "growth out of the noise is measured from the least peak" {
  expect rated(0.12, 0) == Rating { grade: :normal, score: 0.07 }
  expect rated(1, 0.001) == Rating { grade: :growing, score: 5 }
}

test "the largest score doesn't overflow" {
  tiny = Limits { alert: 0.0001, danger: 0.0001 }
  expect rate(10_000, 0, tiny, Settings { min_peak: 0.0001 }).score == 10_000_000_000_000_000
}
