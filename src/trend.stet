// Says how strong a peak used to be, under similar load and at a similar resolution.
// This file defines the answers, and medians.stet finds them.
//
// A reading is measured against the earlier ones that are *comparable* with it. A component's
// *history* is those of them that are its own: all of them, or for a new part, the ones dated after
// the day `since` on which it was replaced.
part medians, proofs/medians

import time
import ./calendar { Week }
import ./outcome { Analysis }
import ./plant { Drive, Settings }
import ./reading { Header }
import ./units { Strength }

// Neither is over 1.25 times the other.
spec fn has_similar_resolution(a: Header, b: Header) -> Bool {
  100 * a.resolution.units <= 125 * b.resolution.units
    and 100 * b.resolution.units <= 125 * a.resolution.units
}

// Another place, or a change of load or resolution, never passes for wear, and a week isn't
// compared with itself.
pub spec fn is_comparable(
  earlier: Header,
  current: Header,
  week: Week,
  settings: Settings,
) -> Bool {
  allowed = settings.similar_load_percent.units
  start = week.monday.day_number()
  earlier.sensor == current.sensor
    and current.load.units - allowed <= earlier.load.units <= current.load.units + allowed
    and has_similar_resolution(earlier, current)
    and start - 7 * settings.history_weeks <= earlier.date.day_number() < start
}

pub spec fn comparable_among(
  used: [Analysis],
  current: Header,
  week: Week,
  settings: Settings,
) -> [Analysis] {
  used.filter(each => is_comparable(each.header, current, week, settings))
}

// A tone's usual strength, and how many readings that comes from.
pub data Baseline { strength: Strength, readings: Size }

// What an earlier reading says of a tone, in a history that may start after the day `since`.
pub spec fn own_strength(earlier: Analysis, tone: Size, since: time.Date?) -> Strength? {
  if since is some(day) and earlier.header.date <= day { return none }
  earlier.strengths.get(tone) else none
}

spec fn strengths_of(analyses: [Analysis], tone: Size, since: time.Date?) -> [Strength] {
  analyses.filter_map(analysis => own_strength(analysis, tone, since))
}

// Fewer than half are below it, and no more than half are above it.
spec fn is_middle(strength: Strength, all: [Strength]) -> Bool {
  2 * all.count(each => each < strength) < all.size <= 2 * all.count(each => each <= strength)
}

// Of two middle values it's the lower, which errs toward a warning.
spec fn middle_of(all: [Strength]) -> Strength? {
  opaque

  claim if result is some(middle) { all.has(middle) and is_middle(middle, all) }

  all[try all.find_where(strength => is_middle(strength, all))]
}

// Each week that has a reading, once.
spec fn weeks_of(analyses: [Analysis]) -> [Week] {
  claim result.all_distinct(each => each)
  claim every analysis in analyses { result.has(Week.of(analysis.header.date)) }

  last = analyses.last() else return []
  before = weeks_of(analyses[..analyses.size - 1])
  week = Week.of(last.header.date)
  if before.has(week) { before } else { before + [week] }
}

spec fn during(week: Week, analyses: [Analysis]) -> [Analysis] {
  analyses.filter(analysis => Week.of(analysis.header.date) == week)
}

// This is a median, so one knock in the past can't hide growth. Each week counts once, so nor can
// watching a bad week closely.
pub spec fn median_of(analyses: [Analysis], tone: Size, since: time.Date?) -> Baseline? {
  opaque

  claim if result is some(median) {
    any analysis in analyses { own_strength(analysis, tone, since) == median.strength }
  }

  seen = strengths_of(analyses, tone, since)

  // A spec's lists have no size limit, but `readings` has to fit in a Size. No list that the
  // program holds is this long, so this never decides a baseline.
  if seen.size > Size.max_items() { return none }

  weekly = weeks_of(analyses)
    .filter_map(week => middle_of(strengths_of(during(week, analyses), tone, since)))
  Baseline { strength: try middle_of(weekly), readings: seen.size }
}

// Any of a peak's tones could be its cause, so it has only grown in a history if it's above the
// median of each.
pub spec fn highest_of(analyses: [Analysis], tones: [Size], since: time.Date?) -> Baseline? {
  opaque

  claim if result is some(highest) {
    any tone in tones { median_of(analyses, tone, since) == highest }
  }

  claim every tone in tones {
    if median_of(analyses, tone, since) is some(median) {
      result is some(highest)
        and (median.strength < highest.strength
          or (median.strength == highest.strength and median.readings <= highest.readings))
    }
  }

  tones
    .filter_map(tone => median_of(analyses, tone, since))
    .max_by(median => (median.strength, median.readings))
}

// A peak has grown if it has in the history of any component that it fits, so that neither an old
// part's fault nor a new part's short history can hide that.
pub spec fn baseline_of(
  analyses: [Analysis],
  tones: [Size],
  drive: Drive,
  date: time.Date,
) -> Baseline? {
  opaque

  claim if result is some(lowest) {
    any tone in tones {
      highest_of(analyses, tones, drive.new_since(tone, date)) == lowest
    }
  }

  claim every tone in tones {
    if highest_of(analyses, tones, drive.new_since(tone, date)) is some(highest) {
      result is some(lowest)
        and (lowest.strength < highest.strength
          or (lowest.strength == highest.strength and lowest.readings >= highest.readings))
    }
  }

  tones
    .filter_map(tone => highest_of(analyses, tones, drive.new_since(tone, date)))
    .min_by(highest => (highest.strength, -highest.readings))
}
