// Proves what a day of replacement leaves alone.
part of ranking

import time
import ../outcome { Analysis, Outcome }
import ../plant { Component }
import ../rating
import ../reading { Reading }
import ../trend

// A reading is judged and matched as it was, so the rules below can take the same entries.
pub proof fn replacement_changes_no_outcome(
  judged: Outcome,
  parsed: Reading,
  before: Drive,
  after: Drive,
  settings: Settings,
) {
  require drives_differ_only_in_days(before, after), judged.is_outcome_of(parsed, before, settings)
  claim judged.is_outcome_of(parsed, after, settings)
}

// Days may be added, moved or removed. The plants can be swapped, so no warning is gained either.
pub proof fn replacement_changes_no_warning(
  entries: [Entry],
  before: Plant,
  after: Plant,
  week: Week,
) {
  require plants_differ_only_in_days(before, after)
  claim if rank(entries, before, week) returns was and rank(entries, after, week) returns now {
    every own in was {
      if own.worst.rating.grade is :alert | :danger { own.has_same_grade_in(now) }
    }
  }

  if rank(entries, before, week) returns was and rank(entries, after, week) returns now {
    prove every own in was { own.keeps_its_warning_in(now) } by {
      warning_ignores_days(own, now, entries, before, after, week)
    }

    prove every own in now { own.keeps_its_warning_in(was) } by {
      warning_ignores_days(own, was, entries, after, before, week)
    }
  }
}

// Entering days for some components never lowers the grade of one that has none.
pub proof fn replacement_lowers_no_other_grade(
  entries: [Entry],
  before: Plant,
  after: Plant,
  week: Week,
) {
  require plants_differ_only_in_days(before, after)
  require every at, drive in before.drives { keeps_days(drive, after.drives[at]) }
  claim if rank(entries, before, week) returns was and rank(entries, after, week) returns now {
    every own in was {
      if own.has_no_day_in(after) { own.rates_no_lower_in(now) }
    }
  }

  if rank(entries, before, week) returns was and rank(entries, after, week) returns now {
    prove every own in was {
      if own.has_no_day_in(after) { own.rates_no_lower_in(now) }
    } by {
      undated_rates_no_lower(own, now, entries, before, after, week)
    }
  }
}

// If the days that differ are all after the week, each component keeps its rank, grade and score.
pub proof fn later_replacement_changes_no_rank(
  entries: [Entry],
  before: Plant,
  after: Plant,
  week: Week,
) {
  require plants_differ_only_in_days(before, after), plants_agree_until(week, before, after)
  claim if rank(entries, before, week) returns was and rank(entries, after, week) returns now {
    was.size == now.size and every at, own in was {
      now[at].place() == own.place() and now[at].worst.rating == own.worst.rating
    }
  }

  if rank(entries, before, week) returns was and rank(entries, after, week) returns now {
    prove every own in was { own.rates_no_lower_in(now) } by {
      rating_ignores_later_days(own, now, entries, before, after, week)
    }

    prove every own in now { own.rates_no_lower_in(was) } by {
      rating_ignores_later_days(own, was, entries, after, before, week)
    }

    order_is_unique(was, now)
  }
}

spec fn drives_differ_only_in_days(a: Drive, b: Drive) -> Bool {
  a.sensors == b.sensors
    and a.stopped_below == b.stopped_below
    and a.tones == b.tones
    and a.components.size == b.components.size
    and every at, own in a.components {
      own == Component { ..b.components[at], replaced: own.replaced }
    }
}

spec fn plants_differ_only_in_days(a: Plant, b: Plant) -> Bool {
  a.settings == b.settings
    and a.drives.size == b.drives.size
    and every at, drive in a.drives { drives_differ_only_in_days(drive, b.drives[at]) }
}

spec fn keeps_days(before: Drive, after: Drive) -> Bool {
  every at, own in before.components {
    own.replaced is none or after.components.get(at)?.replaced == own.replaced
  }
}

spec fn Standing.has_no_day_in(self, site: Plant) -> Bool {
  site.drives.get(@drive) is some(drive)
    and drive.components.get(@component) is some(component)
    and component.replaced is none
}

spec fn is_due_by(day: time.Date?, week: Week) -> Bool {
  day is some(date) and date.day_number() < week.monday.day_number() + 7
}

// Each has the same replacements as the other, up to the week's Sunday.
spec fn plants_agree_until(week: Week, a: Plant, b: Plant) -> Bool {
  every at, drive in a.drives {
    b.drives.get(at) is some(other) and drives_agree_until(week, drive, other)
  }
}

spec fn drives_agree_until(week: Week, a: Drive, b: Drive) -> Bool {
  every at, own in a.components {
    b.components.get(at) is some(other)
      and (own.replaced == other.replaced
        or not (is_due_by(own.replaced, week) or is_due_by(other.replaced, week)))
  }
}

proof fn warning_ignores_days(
  own: Standing,
  standings: [Standing],
  entries: [Entry],
  from: Plant,
  to: Plant,
  week: Week,
) {
  require plants_differ_only_in_days(from, to)
  require own.is_sound(entries, from, week), accounts_for_week(standings, entries, to, week)
  claim own.keeps_its_warning_in(standings)

  seen = own.worst.sighting()
  prove seen.is_in(entries, to.drives[own.drive], week)
  prove findings.limits_of(own.component, seen.peak.fit.tones, seen.header, from.drives[own.drive])
    == findings.limits_of(own.component, seen.peak.fit.tones, seen.header, to.drives[own.drive])
}

proof fn undated_rates_no_lower(
  own: Standing,
  standings: [Standing],
  entries: [Entry],
  from: Plant,
  to: Plant,
  week: Week,
) {
  require plants_differ_only_in_days(from, to), own.has_no_day_in(to)
  require keeps_days(from.drives[own.drive], to.drives[own.drive])
  require own.is_sound(entries, from, week), accounts_for_week(standings, entries, to, week)
  claim own.rates_no_lower_in(standings)

  (before, after) = (from.drives[own.drive], to.drives[own.drive])
  seen = own.worst.sighting()
  (tones, date) = (seen.peak.fit.tones, seen.header.date)
  prove seen.is_in(entries, after, week)
  limits = findings.limits_of(own.component, tones, seen.header, before)
  prove limits == findings.limits_of(own.component, tones, seen.header, after)

  // The peak keeps each history that it had, since this component still has the whole one.
  prove after.new_since(seen.tone, date) is none
  prove every tone in tones {
    before.new_since(tone, date) is none
      or before.new_since(tone, date) == after.new_since(tone, date)
  }

  comparable = findings.comparable_with(seen.header, entries, week, from.settings)
  rating.more_growth_never_rates_lower(
    seen.peak.line.strength,
    trend.baseline_of(comparable, tones, before, date)?.strength,
    trend.baseline_of(comparable, tones, after, date)?.strength,
    limits,
    from.settings,
  )
}

proof fn rating_ignores_later_days(
  own: Standing,
  standings: [Standing],
  entries: [Entry],
  from: Plant,
  to: Plant,
  week: Week,
) {
  require plants_differ_only_in_days(from, to), plants_agree_until(week, from, to)
  require own.is_sound(entries, from, week), accounts_for_week(standings, entries, to, week)
  claim own.rates_no_lower_in(standings)

  seen = own.worst.sighting()
  prove seen.is_in(entries, to.drives[own.drive], week)
  prove findings.limits_of(own.component, seen.peak.fit.tones, seen.header, from.drives[own.drive])
    == findings.limits_of(own.component, seen.peak.fit.tones, seen.header, to.drives[own.drive])
  comparable = findings.comparable_with(seen.header, entries, week, from.settings)
  later_replacement_changes_no_baseline(
    comparable,
    seen.peak.fit.tones,
    seen.header.date,
    from.drives[own.drive],
    to.drives[own.drive],
    week,
  )
}

// Each of the week's peaks keeps its baseline too, and so its growth.
pub proof fn later_replacement_changes_no_baseline(
  comparable: [Analysis],
  tones: [Size],
  date: time.Date,
  before: Drive,
  after: Drive,
  week: Week,
) {
  require drives_differ_only_in_days(before, after), drives_agree_until(week, before, after)
  require week.has(date)
  claim trend.baseline_of(comparable, tones, before, date)
    == trend.baseline_of(comparable, tones, after, date)
}

spec fn is_in_rank_order(standings: [Standing]) -> Bool {
  every at, standing in standings {
    every earlier in 0..at { standings[earlier].goes_above(standing) }
  }
}

spec fn Standing.ties_with(self, other: Standing) -> Bool {
  @place() == other.place() and @worst.key() == other.worst.key()
}

proof fn order_is_unique(a: [Standing], b: [Standing]) {
  require is_in_rank_order(a), is_in_rank_order(b)
  require every own in a {
    any same in b { own.ties_with(same) }
  }

  require every own in b {
    any same in a { own.ties_with(same) }
  }

  claim a.size == b.size and every at, own in a { own.ties_with(b[at]) }

  if a.size > 0 and b.size > 0 {
    prove a[0].ties_with(b[0])
    order_is_unique(a[1..], b[1..])
  }
}
