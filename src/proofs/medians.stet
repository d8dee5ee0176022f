// The lemmas behind the claims of medians.stet.
part of trend

proof fn sorting_finds_the_middle(sorted: [Strength], all: [Strength]) {
  require sorted.size > 0, is_permutation(sorted, all)
  require every later, strength in sorted {
    every earlier in 0..later { sorted[earlier] <= strength }
  }

  claim all.has(sorted[(sorted.size - 1) / 2])
  claim every strength in all {
    is_middle(strength, all) == (strength == sorted[(sorted.size - 1) / 2])
  }

  claim middle_of(all) == sorted[(sorted.size - 1) / 2]

  at = (sorted.size - 1) / 2
  position_counts(sorted, at)
  prove sorted.count(each => each < sorted[at]) == all.count(each => each < sorted[at])
  prove every strength in all {
    if is_middle(strength, all) { strength == sorted[at] }
  } by {
    counts_rise(all, strength, sorted[at])  // A second middle can't be lower.
    counts_rise(all, sorted[at], strength)  // Nor can it be higher.
  }
}

proof fn position_counts(sorted: [Strength], at: Int) {
  require 0 <= at < sorted.size
  require every later, strength in sorted {
    every earlier in 0..later { sorted[earlier] <= strength }
  }

  claim sorted.count(each => each < sorted[at]) <= at < sorted.count(each => each <= sorted[at])
}

proof fn counts_rise(all: [Strength], low: Strength, high: Strength) {
  claim if low < high {
    all.count(each => each <= low) <= all.count(each => each < high)
  }
}

spec fn past_among(used: [Analysis], week: Week, settings: Settings) -> [Analysis] {
  used.filter(analysis => is_past(analysis.header.date, week, settings))
}

spec fn inside(window: Window, analyses: [Analysis]) -> [Analysis] {
  analyses.filter(analysis => window.has(analysis.header.load, analysis.header.resolution))
}

proof fn window_has_the_comparable(
  used: [Analysis],
  header: Header,
  week: Week,
  settings: Settings,
) {
  require every analysis in used { analysis.header.sensor == header.sensor }

  spec window = window_around(header, settings)
  claim comparable_among(used, header, week, settings)
    == inside(window, past_among(used, week, settings))

  last = used.last()?.header else return
  prove is_comparable(last, header, week, settings)
    == (is_past(last.date, week, settings) and window.has(last.load, last.resolution))
  window_has_the_comparable(used[..used.size - 1], header, week, settings)
}

spec fn are_medians(found: Map<Window, Baseline?>, series: Series, past: [Analysis]) -> Bool {
  opaque
  every window, median in found { is_median(median, series, inside(window, past)) }
}

spec fn is_median(median: Baseline?, series: Series, analyses: [Analysis]) -> Bool {
  median == median_of(analyses, series.tone, series.since)
    and (median is none) == series.strengths(analyses).is_empty()
}

spec fn Series.strengths(self, analyses: [Analysis]) -> [Strength] {
  strengths_of(analyses, @tone, @since)
}

spec fn is_by_week(by_week: Map<Week, List<read Analysis>>, past: [Analysis]) -> Bool {
  (every analysis in past { by_week.has(Week.of(analysis.header.date)) })
    and every week, group in by_week { group == during(week, past) }
}

spec fn point_of(analysis: Analysis, series: Series) -> Point? {
  strength = try own_strength(analysis, series.tone, series.since)
  Point { load: analysis.header.load, resolution: analysis.header.resolution, strength }
}

spec fn Series.points(self, analyses: [Analysis]) -> [Point] {
  analyses.filter_map(analysis => point_of(analysis, self))
}

spec fn is_median_of_weeks(median: Baseline?, pools: [Pool], window: Window) -> Bool {
  weekly = pools.filter_map(week => middle_of(pool.strengths_in(week.points, window)))
  readings = pools.sum(week => pool.strengths_in(week.points, window).size)
  found = median else return readings == 0
  readings > 0 and found.readings == readings and middle_of(weekly) == found.strength
}

proof fn pools_give_the_median(
  median: Baseline?,
  pools: [Pool],
  weeks: [Week],
  past: [Analysis],
  series: Series,
  window: Window,
) {
  require is_median_of_weeks(median, pools, window), past.size <= Size.max_items()
  require lists_weeks(weeks, past), pools.size == weeks.size
  require every at, week in weeks {
    is_permutation(pools[at].points, series.points(during(week, past)))
  }

  claim is_median(median, series, inside(window, past))

  own = inside(window, past)
  prove every at, week in weeks {
    are_alike(pool.strengths_in(pools[at].points, window), series.strengths(during(week, own)))
  } by {
    pool_has_the_week(pools[at].points, week, past, series, window)
  }

  lined_up_medians_agree(
    pools,
    weeks,
    week => middle_of(pool.strengths_in(week.points, window)),
    week => middle_of(series.strengths(during(week, own))),
  )
  prove pools.sum(week => pool.strengths_in(week.points, window).size)
    == weeks.sum(week => series.strengths(during(week, own)).size)
  any_list_of_weeks_will_do(weeks, own, series)
}

proof fn lined_up_medians_agree(
  pools: [Pool],
  weeks: [Week],
  of_pool: fn(Pool) -> Strength?,
  of_week: fn(Week) -> Strength?,
) {
  require pools.size == weeks.size
  require every at, week in weeks { of_pool(pools[at]) == of_week(week) }
  claim pools.filter_map(of_pool) == weeks.filter_map(of_week)

  rest = weeks.size - 1
  if rest >= 0 {
    lined_up_medians_agree(pools[..rest], weeks[..rest], of_pool, of_week)
  }
}

spec fn lists_weeks(weeks: [Week], analyses: [Analysis]) -> Bool {
  weeks.all_distinct(each => each)
    and every analysis in analyses { weeks.has(Week.of(analysis.header.date)) }
}

spec fn are_alike(a: [Strength], b: [Strength]) -> Bool {
  a.size == b.size and middle_of(a) == middle_of(b)
}

proof fn middle_ignores_order(a: [Strength], b: [Strength]) {
  require is_permutation(a, b)
  claim are_alike(a, b)

  if middle_of(a) is some(one) and middle_of(b) is some(other) {
    counts_rise(a, one, other)  // One middle can't be lower than the other.
    counts_rise(a, other, one)  // Nor can it be higher.
  }
}

proof fn pool_has_the_week(
  points: [Point],
  week: Week,
  past: [Analysis],
  series: Series,
  window: Window,
) {
  require is_permutation(points, series.points(during(week, past)))

  spec strengths = series.strengths(during(week, inside(window, past)))
  claim are_alike(pool.strengths_in(points, window), strengths)

  points_give_the_strengths(week, past, series, window)
  middle_ignores_order(pool.strengths_in(points, window), strengths)
}

proof fn points_give_the_strengths(week: Week, past: [Analysis], series: Series, window: Window) {
  claim pool.strengths_in(series.points(during(week, past)), window)
    == series.strengths(during(week, inside(window, past)))
}

proof fn weeks_add_up(weeks: [Week], analyses: [Analysis], series: Series) {
  require lists_weeks(weeks, analyses)
  claim weeks.sum(week => series.strengths(during(week, analyses)).size)
    == series.strengths(analyses).size

  last = analyses.last() else return
  before = analyses[..analyses.size - 1]
  weeks_add_up(weeks, before, series)
  one_week_gains(
    weeks,
    Week.of(last.header.date),
    week => series.strengths(during(week, before)).size,
    week => series.strengths(during(week, analyses)).size,
  )
}

proof fn one_week_gains(weeks: [Week], one: Week, before: fn(Week) -> Int, after: fn(Week) -> Int) {
  require weeks.all_distinct(each => each)
  require every week in weeks { week == one or before(week) == after(week) }
  claim weeks.sum(after) - weeks.sum(before)
    == if weeks.has(one) { after(one) - before(one) } else { 0 }
}

// The weeks may be in any order, and may include some with no reading.
proof fn any_list_of_weeks_will_do(weeks: [Week], analyses: [Analysis], series: Series) {
  require lists_weeks(weeks, analyses), analyses.size <= Size.max_items()

  spec weekly = weeks.filter_map(week => middle_of(series.strengths(during(week, analyses))))
  spec readings = weeks.sum(week => series.strengths(during(week, analyses)).size)
  spec median = median_of(analyses, series.tone, series.since)
  claim readings == series.strengths(analyses).size
  claim median?.strength == middle_of(weekly)
  claim if median is some(found) { found.readings == readings and readings > 0 }

  own = weeks_of(analyses)
  defined = own.filter_map(
    week => middle_of(strengths_of(during(week, analyses), series.tone, series.since))
  )
  prove defined == own.filter_map(week => middle_of(series.strengths(during(week, analyses))))
  weeks_add_up(weeks, analyses, series)
  same_weeks_give_the_same(weeks, own, week => middle_of(series.strengths(during(week, analyses))))
  middle_ignores_order(weekly, defined)
  prove median?.strength == middle_of(defined) by {
    unfold median_of(analyses, series.tone, series.since)
  }
}

proof fn same_weeks_give_the_same(a: [Week], b: [Week], median: fn(Week) -> Strength?) {
  require a.all_distinct(each => each), b.all_distinct(each => each)
  require every week in a { median(week) is none or b.has(week) }
  require every week in b { median(week) is none or a.has(week) }
  claim is_permutation(a.filter_map(median), b.filter_map(median))

  last = a.last() else return
  at = b.find(last) else return same_weeks_give_the_same(a[..a.size - 1], b, median)
  same_weeks_give_the_same(a[..a.size - 1], b[..at] + b[at + 1..], median)
  prove b.filter_map(median)
    == b[..at].filter_map(median) + [last].filter_map(median) + b[at + 1..].filter_map(median)
}
