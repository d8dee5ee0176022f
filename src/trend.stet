// Works out how strong a peak used to be, under similar load.
import sorted
import time
import ./outcome { Analysis }
import ./plant { Settings }
import ./reading { Header }
import ./units { Strength }

// Monday to Sunday, by the dates that the readings were stamped with.
pub data Week { monday: time.Date }

pub fn Week.of(date: time.Date) -> Week { Week { monday: date.monday() } }

pub fn Week.has(self, date: time.Date) -> Bool { date.monday() == @monday }

pub fn is_comparable(earlier: Header, current: Header, week: Week, settings: Settings) -> Bool {
  // Another place or a change of load never passes for wear, and a week isn't compared with itself.
  spec allowed = settings.similar_load_percent.units
  spec start = week.monday.day_number()
  claim result
    == (earlier.sensor == current.sensor
      and current.load.units - allowed <= earlier.load.units <= current.load.units + allowed
      and start - 7 * settings.history_weeks <= earlier.date.day_number() < start)

  days_before = time.days_between(earlier.date, week.monday)
  (earlier.load - current.load).abs() <= settings.similar_load_percent
    and 1 <= days_before <= 7 * settings.history_weeks
    and earlier.sensor == current.sensor
}

// The readings that one of this week's may be compared with.
pub type History { analyses: List<read Analysis> }

pub fn History.of(
  used: [read Analysis],
  current: Header,
  week: Week,
  settings: Settings,
) -> History {
  claim result.analyses.size
    == used.count(each => is_comparable(each.header, current, week, settings))
  claim every analysis in result.analyses {
    is_comparable(analysis.header, current, week, settings)
  }

  History {
    analyses: used.filter(analysis => is_comparable(analysis.header, current, week, settings)),
  }
}

// A tone's usual strength, and how many readings that comes from.
pub data Baseline { strength: Strength, readings: Size }

// This is a median, so one knock in the past can't hide growth. Of two middle values it's the
// lower, which errs toward a warning. A spectrum that didn't cover the tone says nothing about it.
pub fn History.median(self, tone: Size) -> Baseline? {
  var strengths = @analyses.filter_map(analysis => analysis.strengths[tone])
  if strengths.is_empty() { return none }
  middle = (strengths.size - 1) / 2
  sorted.select_nth(edit strengths, middle, (a, b) => a < b)
  Baseline { strength: strengths[middle], readings: strengths.size }
}

// Says whether a baseline is the right one for a peak that fits these tones. Any of them could be
// its cause, so the peak has only grown if it's above the median of each.
pub spec fn History.is_highest_median(self, baseline: Baseline?, tones: [Size]) -> Bool {
  chosen = baseline else return every tone in tones { @median(tone) is none }
  (any tone in tones { @median(tone) == chosen }) and every tone in tones {
    if @median(tone) is some(median) {
      median.strength < chosen.strength
        or (median.strength == chosen.strength and median.readings <= chosen.readings)
    }
  }
}

// Returns the baseline of a peak that fits these tones, or none if no reading covered any of them.
pub fn History.baseline(self, tones: [Size]) -> Baseline? {
  claim @is_highest_median(result, tones)

  tones.filter_map(tone => @median(tone)).max_by(median => (median.strength, median.readings))
}
