// The lemmas behind the claims of trend.stet.
part of trend

proof fn sorting_finds_the_middle(sorted: [Strength], all: [Strength]) {
  require sorted.size > 0, is_permutation(sorted, all)
  require every later, strength in sorted {
    every earlier in 0..later { sorted[earlier] <= strength }
  }

  claim all.has(sorted[(sorted.size - 1) / 2])
  claim every strength in all {
    is_middle(strength, all) == (strength == sorted[(sorted.size - 1) / 2])
  }

  at = (sorted.size - 1) / 2
  position_counts(sorted, at)
  prove sorted.count(each => each < sorted[at]) == all.count(each => each < sorted[at])
  prove every strength in all {
    if is_middle(strength, all) { strength == sorted[at] }
  } by {
    counts_rise(all, strength, sorted[at])  // A second middle can't be lower.
    counts_rise(all, sorted[at], strength)  // Nor can it be higher.
  }
}

proof fn position_counts(sorted: [Strength], at: Int) {
  require 0 <= at < sorted.size
  require every later, strength in sorted {
    every earlier in 0..later { sorted[earlier] <= strength }
  }

  claim sorted.count(each => each < sorted[at]) <= at < sorted.count(each => each <= sorted[at])
}

proof fn counts_rise(all: [Strength], low: Strength, high: Strength) {
  claim if low < high {
    all.count(each => each <= low) <= all.count(each => each < high)
  }
}

pub proof fn baseline_goes_by_histories(
  analyses: [Analysis],
  tones: [Size],
  a: Drive,
  b: Drive,
  date: time.Date,
) {
  require every tone in tones { a.new_since(tone, date) == b.new_since(tone, date) }
  claim baseline_of(analyses, tones, a, date) == baseline_of(analyses, tones, b, date)
}
