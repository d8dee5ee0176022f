// Finds the baselines that trend.stet defines. A sensor may be read thousands of times a week, so
// each tone's earlier strengths are pooled once, for all of the week's readings.
part of trend

import parallel
import ./pool { Point, Pool, Window }
import ./units { Hz }
import ./calendar

// One tone's strengths, in a history that may start after the day `since`.
data Series { tone: Size, since: time.Date? }

// One sensor's used readings, with each median that the week's peaks need.
pub type Medians {
  pub readonly used: List<read Analysis>,
  pub readonly week: Week,
  pub readonly settings: Settings,
  by_series: Map<Series, Map<Window, Baseline?>>,
}
  claim every series, found in @by_series {
    are_medians(found, series, past_among(@used, @week, @settings))
  }

pub fn Medians.of(used: [read Analysis], drive: Drive, week: Week, settings: Settings) -> Medians {
  claim result.used == used and result.week == week and result.settings == settings

  past = used.filter(analysis => is_past(analysis.header.date, week, settings))
  by_week = past.group_by(analysis => Week.of(analysis.header.date))
  prove is_by_week(by_week, past)
  needed = needed_medians(used, drive, week, settings).entry_list()
  found =
    parallel.map(needed, each => (each.key, find_medians(each.key, each.value, past, by_week)))
  prove past == past_among(used, week, settings)
  Medians { used, week, settings, by_series: Map.of_pairs(found) }
}

// Returns the one baseline of a peak that fits these tones, or none if no history has a median. It
// only looks up what `needed_medians` foresaw. So it may panic unless this is one of the week's
// peaks, in the reading with this header, and on the drive that `Medians.of` was given.
pub fn Medians.baseline(self, tones: [Size], header: Header, drive: Drive) -> Baseline? {
  proved require every analysis in @used { analysis.header.sensor == header.sensor }
  spec comparable = comparable_among(@used, header, @week, @settings)
  claim result == baseline_of(comparable, tones, drive, header.date)

  window = window_around(header, @settings)
  proof window_has_the_comparable(@used, header, @week, @settings)
  history_starts(tones, drive, header.date)
    .filter_map(since => @highest(tones, since, window))
    .min_by(highest => (highest.strength, -highest.readings))
}

fn Medians.highest(self, tones: [Size], since: time.Date?, window: Window) -> Baseline? {
  claim result == highest_of(inside(window, past_among(@used, @week, @settings)), tones, since)

  tones
    .filter_map(tone => @median(tone, since, window))
    .max_by(median => (median.strength, median.readings))
}

fn Medians.median(self, tone: Size, since: time.Date?, window: Window) -> Baseline? {
  claim result == median_of(inside(window, past_among(@used, @week, @settings)), tone, since)

  by_window = @by_series.get(Series { tone, since }) else panic("needed_medians missed a series")
  by_window.get(window) else panic("needed_medians missed a window")
}

fn is_past(date: time.Date, week: Week, settings: Settings) -> Bool {
  1 <= time.days_between(date, week.monday) <= 7 * settings.history_weeks
}

// Returns the loads and resolutions that are similar to a reading's.
fn window_around(header: Header, settings: Settings) -> Window {
  Window {
    lightest: header.load - settings.similar_load_percent,
    heaviest: header.load + settings.similar_load_percent,
    finest: Hz.units((4 * header.resolution.units).ceil_div(5)),
    coarsest: Hz.units(5 * header.resolution.units / 4),
  }
}

// Most components have the same history, so each start is given once.
fn history_starts(tones: [Size], drive: Drive, date: time.Date) -> List<time.Date?> {
  claim every tone in tones { result.has(drive.new_since(tone, date)) }
  claim every since in result {
    any tone in tones { drive.new_since(tone, date) == since }
  }

  var starts = List<time.Date?>()
  for tone in tones { starts.push_unique(drive.new_since(tone, date)) }
  starts
}

// This has to foresee every lookup that `Medians.baseline` makes for the week's peaks, or the
// program panics. So if either changes which tones, histories or windows it goes through, so must
// the other.
fn needed_medians(
  used: [read Analysis],
  drive: Drive,
  week: Week,
  settings: Settings,
) -> Map<Series, Set<Window>> {
  var needed = Map<Series, Set<Window>>()
  for analysis in used.filter(each => week.has(each.header.date)) {
    window = window_around(analysis.header, settings)
    for peak in analysis.peaks {
      for since in history_starts(peak.fit.tones, drive, analysis.header.date) {
        for tone in peak.fit.tones {
          needed.get_or_insert(Series { tone, since }, Set()).add(window)
        }
      }
    }
  }

  needed
}

fn find_medians(
  series: Series,
  windows: Set<Window>,
  past: [read Analysis],
  by_week: Map<Week, List<read Analysis>>,
) -> Map<Window, Baseline?> {
  proved require is_by_week(by_week, past)
  claim are_medians(result, series, past)

  weeks = by_week.keys()
  pools = weeks.map(week => series.pool_of(by_week[week]))

  var medians = Map<Window, Baseline?>()
  for window in windows {
    median = median_of_weeks(pools, window)
    proof pools_give_the_median(median, pools, weeks, past, series, window)
    medians[window] = median
  }

  medians
}

fn Series.pool_of(self, analyses: [read Analysis]) -> Pool {
  claim is_permutation(result.points, @points(analyses))

  Pool.of(analyses.filter_map(analysis => @point_in(analysis)))
}

// A spectrum that didn't cover the tone says nothing about it, and nor does a reading of the part
// that a new one replaced.
fn Series.point_in(self, analysis: Analysis) -> Point? {
  claim result == point_of(analysis, self)

  header = analysis.header
  if @since is some(day) and header.date <= day { return none }
  Point {
    load: header.load,
    resolution: header.resolution,
    strength: try analysis.strengths[@tone],
  }
}

fn median_of_weeks(weeks: [Pool], window: Window) -> Baseline? {
  claim is_median_of_weeks(result, weeks, window)

  var weekly = weeks.filter_map(week => median_in(week, window))
  spec unsorted = weekly
  prove unsorted == weeks.filter_map(week => middle_of(pool.strengths_in(week.points, window)))
  if weekly.is_empty() { return none }
  weekly.sort_by_int(strength => strength.units)
  proof sorting_finds_the_middle(weekly, unsorted)
  Baseline {
    strength: weekly[(weekly.size - 1) / 2],
    readings: weeks.sum(week => week.count(window)),
  }
}

fn median_in(week: Pool, window: Window) -> Strength? {
  spec strengths = pool.strengths_in(week.points, window)
  claim result == middle_of(strengths)
  claim (result is none) == strengths.is_empty()

  count = week.count(window)
  if count == 0 { return none }
  proof sorting_finds_the_middle(strengths, strengths)
  week.strength_at((count - 1) / 2, window)
}
