// Proves that getting worse never moves a component down the list.
part of ranking

import ../rating
import ../reading { Header }

// `before` and `after` differ only in the week's used readings. A component whose peaks are no
// weaker stays on the list, and whatever passes it has got worse too. That can't be left out, since
// a peak that two components share may reach one's danger level first.
pub proof fn getting_worse_never_moves_down(
  before: [Entry],
  after: [Entry],
  site: Plant,
  week: Week,
) {
  require other_than_week(before, week) == other_than_week(after, week)
  claim if rank(before, site, week) returns was and rank(after, site, week) returns now {
    every was_at, own in was {
      if own.is_no_weaker(before, after, site, week) {
        any now_at, same in now {
          same.place() == own.place()
            and same.worst.key() >= own.worst.key()
            and every above in now[..now_at] {
              not above.is_no_weaker(after, before, site, week)
                or any earlier in was[..was_at] { earlier.place() == above.place() }
            }
        }
      }
    }
  }

  if rank(before, site, week) returns was and rank(after, site, week) returns now {
    prove every own in was {
      if own.is_no_weaker(before, after, site, week) { own.rates_no_lower_in(now) }
    } by {
      no_weaker_rates_no_lower(own, before, after, now, site, week)
    }

    prove every above in now {
      if above.is_no_weaker(after, before, site, week) { above.rates_no_lower_in(was) }
    } by {
      no_weaker_rates_no_lower(above, after, before, was, site, week)
    }
  }
}

spec fn other_than_week(entries: [Entry], week: Week) -> [Entry] {
  entries.filter(entry => not (entry.outcome is :used(analysis) and week.has(analysis.header.date)))
}

// Each peak that this standing's component has in `from` is at least as strong in `to`.
spec fn Standing.is_no_weaker(self, from: [Entry], to: [Entry], site: Plant, week: Week) -> Bool {
  opaque
  drive = site.drives.get(@drive) else return false
  every seen: Sighting {
    if seen.is_in(from, drive, week) and drive.tones[seen.tone].component == @component {
      any again: Sighting {
        again.is_in(to, drive, week)
          and again.header == seen.header
          and again.tone == seen.tone
          and again.peak.fit == seen.peak.fit
          and again.peak.line.strength >= seen.peak.line.strength
      }
    }
  }
}

proof fn no_weaker_rates_no_lower(
  own: Standing,
  from: [Entry],
  to: [Entry],
  standings: [Standing],
  site: Plant,
  week: Week,
) {
  require other_than_week(from, week) == other_than_week(to, week)
  require own.is_sound(from, site, week), own.is_no_weaker(from, to, site, week)
  require accounts_for_week(standings, to, site, week)
  claim own.rates_no_lower_in(standings)

  drive = site.drives[own.drive]
  worst = own.worst
  settings = site.settings
  seen = worst.sighting()
  comparison_ignores_week(worst.header, from, week, settings)
  comparison_ignores_week(worst.header, to, week, settings)  // So both have the same baseline.
  limits = findings.limits_of(own.component, worst.peak.fit.tones, worst.header, drive)
  prove every again: Sighting {
    if again.is_in(to, drive, week)
        and again.header == seen.header
        and again.tone == seen.tone
        and again.peak.fit == seen.peak.fit
        and again.peak.line.strength >= seen.peak.line.strength {
      own.rates_no_lower_in(standings)
    }
  } by {
    rating.stronger_never_rates_lower(
      worst.peak.line.strength,
      again.peak.line.strength,
      worst.baseline?.strength,
      limits,
      settings,
    )
  }
}

proof fn comparison_ignores_week(header: Header, entries: [Entry], week: Week, settings: Settings) {
  claim findings.comparable_with(header, entries, week, settings)
    == findings.comparable_with(header, other_than_week(entries, week), week, settings)
}
