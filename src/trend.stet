// Works out how strong a peak used to be, under similar load.
import time
import ./outcome { Analysis }
import ./plant { Settings }
import ./reading { Header }
import ./units { Strength }

// Monday to Sunday, by the dates that the readings were stamped with.
pub data Week { monday: time.Date }

pub fn Week.of(date: time.Date) -> Week { Week { monday: date.monday() } }

pub fn Week.has(self, date: time.Date) -> Bool {
  spec days_in = date.day_number() - @monday.day_number()
  claim if result { 0 <= days_in < 7 }
  claim if @monday.weekday() == 1 and 0 <= days_in < 7 { result }

  date.monday() == @monday
}

pub fn is_comparable(earlier: Header, current: Header, week: Week, settings: Settings) -> Bool {
  // Another place or a change of load never passes for wear, and a week isn't compared with itself.
  spec allowed = settings.similar_load_percent.units
  spec start = week.monday.day_number()
  claim result
    == (earlier.sensor == current.sensor
      and current.load.units - allowed <= earlier.load.units <= current.load.units + allowed
      and start - 7 * settings.history_weeks <= earlier.date.day_number() < start)

  days_before = time.days_between(earlier.date, week.monday)
  (earlier.load - current.load).abs() <= settings.similar_load_percent
    and 1 <= days_before <= 7 * settings.history_weeks
    and earlier.sensor == current.sensor
}

// The readings that one of this week's may be compared with.
pub type History { pub readonly analyses: List<read Analysis> }

pub fn History.of(
  used: [read Analysis],
  current: Header,
  week: Week,
  settings: Settings,
) -> History {
  claim result.analyses.size
    == used.count(each => is_comparable(each.header, current, week, settings))
  claim every analysis in result.analyses {
    used.has(analysis) and is_comparable(analysis.header, current, week, settings)
  }

  History {
    analyses: used.filter(analysis => is_comparable(analysis.header, current, week, settings)),
  }
}

// A tone's usual strength, and how many readings that comes from.
pub data Baseline { strength: Strength, readings: Size }

// Claims use this in place of `median`, which panics if a reading doesn't have the tone.
pub spec fn History.spec_median(self, tone: Size) -> Baseline? {
  opaque
  seen = @analyses.filter_map(analysis => analysis.strengths.get(tone) else none)
  if seen.is_empty() { return none }
  Baseline { strength: seen.sorted()[(seen.size - 1) / 2], readings: seen.size }
}

// This is a median, so one knock in the past can't hide growth. Of two middle values it's the
// lower, which errs toward a warning. A spectrum that didn't cover the tone says nothing about it.
pub fn History.median(self, tone: Size) -> Baseline? {
  spec seen = @analyses.filter_map(analysis => analysis.strengths.get(tone) else none)
  claim result == @spec_median(tone)
  claim (result is none) == seen.is_empty()
  claim if result is some(median) { seen.has(median.strength) and median.readings == seen.size }

  claim if result is some(median) {
    2 * seen.count(each => each < median.strength) < seen.size
      and 2 * seen.count(each => each <= median.strength) >= seen.size
  }

  var strengths = @analyses.filter_map(analysis => analysis.strengths[tone])
  if strengths.is_empty() { return none }
  middle = (strengths.size - 1) / 2
  strengths.sort_by_int(strength => strength.units)
  proof position_counts(strengths, middle)
  Baseline { strength: strengths[middle], readings: strengths.size }
}

proof fn position_counts(sorted: [Strength], at: Int) {
  require 0 <= at < sorted.size
  require every later, strength in sorted {
    every earlier in 0..later { sorted[earlier] <= strength }
  }

  claim sorted.count(each => each < sorted[at]) <= at < sorted.count(each => each <= sorted[at])

  prove sorted[at..].count(each => each < sorted[at]) == 0
  prove sorted[..at + 1].count(each => each <= sorted[at]) == at + 1

  count_join(sorted[..at], sorted[at..], each => each < sorted[at])
  count_join(sorted[..at + 1], sorted[at + 1..], each => each <= sorted[at])
}

// Says whether a baseline is the right one for a peak that fits these tones. Any of them could be
// its cause, so the peak has only grown if it's above the median of each.
pub spec fn History.is_highest_median(self, baseline: Baseline?, tones: [Size]) -> Bool {
  chosen = baseline else return every tone in tones { @spec_median(tone) is none }
  (any tone in tones { @spec_median(tone) == chosen }) and every tone in tones {
    if @spec_median(tone) is some(median) {
      median.strength < chosen.strength
        or (median.strength == chosen.strength and median.readings <= chosen.readings)
    }
  }
}

pub spec fn History.spec_baseline(self, tones: [Size]) -> Baseline? {
  opaque

  claim @is_highest_median(result, tones)

  tones.filter_map(tone => @spec_median(tone)).max_by(median => (median.strength, median.readings))
}

// Returns the baseline of a peak that fits these tones, or none if no reading covered any of them.
pub fn History.baseline(self, tones: [Size]) -> Baseline? {
  claim @is_highest_median(result, tones)
  claim result == @spec_baseline(tones)

  tones.filter_map(tone => @median(tone)).max_by(median => (median.strength, median.readings))
}
