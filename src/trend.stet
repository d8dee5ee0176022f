// Works out how strong a peak used to be, under similar load and at a similar resolution.
part proofs/trend

import time
import ./outcome { Analysis }
import ./plant { Drive, Settings }
import ./reading { Header }
import ./units { Strength }

// Monday to Sunday, by the dates that the readings were stamped with.
pub data Week { monday: time.Date }

pub fn Week.of(date: time.Date) -> Week { Week { monday: date.monday() } }

pub fn Week.has(self, date: time.Date) -> Bool {
  spec days_in = date.day_number() - @monday.day_number()
  claim if result { 0 <= days_in < 7 }
  claim if @monday.weekday() == 1 and 0 <= days_in < 7 { result }

  date.monday() == @monday
}

pub fn Week.ends_before(self, date: time.Date) -> Bool { time.days_between(@monday, date) >= 7 }

// Neither is over 1.25 times the other.
pub spec fn has_similar_resolution(a: Header, b: Header) -> Bool {
  100 * a.resolution.units <= 125 * b.resolution.units
    and 100 * b.resolution.units <= 125 * a.resolution.units
}

pub fn is_comparable(earlier: Header, current: Header, week: Week, settings: Settings) -> Bool {
  // Another place, or a change of load or resolution, never passes for wear, and a week isn't
  // compared with itself.
  spec allowed = settings.similar_load_percent.units
  spec start = week.monday.day_number()
  claim result
    == (earlier.sensor == current.sensor
      and current.load.units - allowed <= earlier.load.units <= current.load.units + allowed
      and has_similar_resolution(earlier, current)
      and start - 7 * settings.history_weeks <= earlier.date.day_number() < start)

  days_before = time.days_between(earlier.date, week.monday)
  coarser = max(earlier.resolution, current.resolution)
  finer = min(earlier.resolution, current.resolution)
  (earlier.load - current.load).abs() <= settings.similar_load_percent
    and coarser * 4 <= finer * 5
    and 1 <= days_before <= 7 * settings.history_weeks
    and earlier.sensor == current.sensor
}

pub spec fn comparable_among(
  used: [Analysis],
  current: Header,
  week: Week,
  settings: Settings,
) -> [Analysis] {
  used.filter(each => is_comparable(each.header, current, week, settings))
}

// The readings that one of this week's, from `date`, may be compared with.
pub type History { pub readonly analyses: List<read Analysis>, pub readonly date: time.Date }

pub fn History.of(
  used: [read Analysis],
  current: Header,
  week: Week,
  settings: Settings,
) -> History {
  claim result.date == current.date
  claim result.analyses == comparable_among(used, current, week, settings)
  claim result.analyses.size
    == used.count(each => is_comparable(each.header, current, week, settings))
  claim every analysis in result.analyses {
    used.has(analysis) and is_comparable(analysis.header, current, week, settings)
  }

  History {
    analyses: used.filter(analysis => is_comparable(analysis.header, current, week, settings)),
    date: current.date,
  }
}

// A tone's usual strength, and how many readings that comes from.
pub data Baseline { strength: Strength, readings: Size }

// What an earlier reading says of a tone, in a history that may start after the day `since`.
pub spec fn own_strength(earlier: Analysis, tone: Size, since: time.Date?) -> Strength? {
  if since is some(day) and earlier.header.date <= day { return none }
  earlier.strengths.get(tone) else none
}

spec fn strengths_of(analyses: [Analysis], tone: Size, since: time.Date?) -> [Strength] {
  analyses.filter_map(analysis => own_strength(analysis, tone, since))
}

// Fewer than half are below it, and no more than half are above it.
spec fn is_middle(strength: Strength, all: [Strength]) -> Bool {
  2 * all.count(each => each < strength) < all.size <= 2 * all.count(each => each <= strength)
}

// What a median is, with no sorting.
spec fn middle_of(all: [Strength]) -> Strength? {
  opaque

  claim if result is some(middle) { all.has(middle) and is_middle(middle, all) }

  all[try all.find_where(strength => is_middle(strength, all))]
}

// Of two middle values it's the lower, which errs toward a warning.
fn middle(strengths: [Strength]) -> Strength? {
  claim result == middle_of(strengths)
  claim (result is none) == strengths.is_empty()

  if strengths.is_empty() { return none }
  var sorted = copy strengths
  sorted.sort_by_int(strength => strength.units)
  proof sorting_finds_the_middle(sorted, strengths)
  sorted[(sorted.size - 1) / 2]
}

// Each week that has a reading, once.
spec fn weeks_of(analyses: [Analysis]) -> [Week] {
  last = analyses.last() else return []
  before = weeks_of(analyses[..analyses.size - 1])
  week = Week.of(last.header.date)
  if before.has(week) { before } else { before + [week] }
}

// A tone's median is the median of its weeks' medians.
pub spec fn median_of(analyses: [Analysis], tone: Size, since: time.Date?) -> Baseline? {
  opaque

  claim if result is some(median) {
    any analysis in analyses { own_strength(analysis, tone, since) == median.strength }
  }

  seen = strengths_of(analyses, tone, since)
  if seen.size > Size.max_items() { return none }
  weekly = weeks_of(analyses).filter_map(week => {
    in_week = analyses.filter(analysis => Week.of(analysis.header.date) == week)
    middle_of(strengths_of(in_week, tone, since))
  })

  Baseline { strength: try middle_of(weekly), readings: seen.size }
}

// This is a median, so one knock in the past can't hide growth. Each week counts once, so nor can
// watching a bad week closely. A spectrum that didn't cover the tone says nothing about it, and nor
// does a reading of the part that a new one replaced.
fn History.median(self, tone: Size, since: time.Date?) -> Baseline? {
  spec seen = strengths_of(@analyses, tone, since)
  claim result == median_of(@analyses, tone, since)
  claim (result is none) == seen.is_empty()
  claim if result is some(median) { seen.has(median.strength) and median.readings == seen.size }

  var by_week = Map<Week, List<Strength>>(), readings = 0
  for analysis in @analyses {
    if since is some(day) and analysis.header.date <= day { continue }
    strength = analysis.strengths[tone] else continue
    by_week.get_or_insert(Week.of(analysis.header.date), []).push(strength)
    readings += 1
  }

  weekly = by_week.filter_map((_, strengths) => middle(strengths))
  Baseline { strength: try middle(weekly), readings }
}

// Any of a peak's tones could be its cause, so it has only grown in a history if it's above the
// median of each.
pub spec fn highest_of(analyses: [Analysis], tones: [Size], since: time.Date?) -> Baseline? {
  opaque

  claim if result is some(highest) {
    any tone in tones { median_of(analyses, tone, since) == highest }
  }

  claim every tone in tones {
    if median_of(analyses, tone, since) is some(median) {
      result is some(highest)
        and (median.strength < highest.strength
          or (median.strength == highest.strength and median.readings <= highest.readings))
    }
  }

  tones
    .filter_map(tone => median_of(analyses, tone, since))
    .max_by(median => (median.strength, median.readings))
}

// A peak has grown if it has in the history of any component that it fits, so that neither an old
// part's fault nor a new part's short history can hide that.
pub spec fn baseline_of(
  analyses: [Analysis],
  tones: [Size],
  drive: Drive,
  date: time.Date,
) -> Baseline? {
  opaque

  claim if result is some(lowest) {
    any tone in tones {
      highest_of(analyses, tones, drive.new_since(tone, date)) == lowest
    }
  }

  claim every tone in tones {
    if highest_of(analyses, tones, drive.new_since(tone, date)) is some(highest) {
      result is some(lowest)
        and (lowest.strength < highest.strength
          or (lowest.strength == highest.strength and lowest.readings >= highest.readings))
    }
  }

  tones
    .filter_map(tone => highest_of(analyses, tones, drive.new_since(tone, date)))
    .min_by(highest => (highest.strength, -highest.readings))
}

fn History.highest(self, tones: [Size], since: time.Date?) -> Baseline? {
  claim result == highest_of(@analyses, tones, since)

  tones
    .filter_map(tone => @median(tone, since))
    .max_by(median => (median.strength, median.readings))
}

// Returns the one baseline of a peak that fits these tones, or none if no history has a median.
pub fn History.baseline(self, tones: [Size], drive: Drive) -> Baseline? {
  claim result == baseline_of(@analyses, tones, drive, @date)

  history_starts(tones, drive, @date)
    .filter_map(since => @highest(tones, since))
    .min_by(highest => (highest.strength, -highest.readings))
}

// Most components have the same history, so each start is given once.
fn history_starts(tones: [Size], drive: Drive, date: time.Date) -> List<time.Date?> {
  claim every tone in tones { result.has(drive.new_since(tone, date)) }
  claim every since in result {
    any tone in tones { drive.new_since(tone, date) == since }
  }

  var starts = List<time.Date?>()
  for tone in tones { starts.push_unique(drive.new_since(tone, date)) }
  starts
}
