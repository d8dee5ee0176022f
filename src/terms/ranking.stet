// The terms that claims use for a standing, and for a list of them.
part of ranking

pub spec fn Standing.place(self) -> (Int, Int) { (@drive, @component) }

spec fn Standing.goes_above(self, other: Standing) -> Bool {
  @worst.key() > other.worst.key()
    or (@worst.key() == other.worst.key() and @place() < other.place())
}

spec fn Standing.cited(self) -> [Finding] { [@worst] + @others + [@strongest] }

pub spec fn Standing.has_strongest(self, entries: [Entry], site: Plant, week: Week) -> Bool {
  drive = site.drives.get(@drive) else return false
  every seen: Sighting {
    if seen.is_in(entries, drive, week) and drive.tones[seen.tone].component == @component {
      seen.peak.line.strength <= @strongest.peak.line.strength
    }
  }
}

// A standing cites only sound findings of its own component.
spec fn Standing.is_sound(self, entries: [Entry], site: Plant, week: Week) -> Bool {
  drive = site.drives.get(@drive) else return false
  every finding in @cited() {
    finding.is_sound(entries, drive, week, site.settings)
      and drive.tones.get(finding.tone)?.component == @component
  }
}

spec fn lists_all(
  standings: [Standing],
  drive_at: Int,
  drive: Drive,
  entries: [Entry],
  week: Week,
  settings: Settings,
) -> Bool {
  every seen: Sighting {
    if seen.is_in(entries, drive, week) {
      any standing in standings {
        standing.drive == drive_at
          and standing.worst.speaks_for(seen, entries, drive, week, settings)
      }
    }
  }
}

// The standings cite nothing false, and leave out no component that had a peak.
pub spec fn accounts_for_week(
  standings: [Standing],
  entries: [Entry],
  site: Plant,
  week: Week,
) -> Bool {
  (every standing in standings { standing.is_sound(entries, site, week) })
    and every drive_at, drive in site.drives {
      lists_all(standings, drive_at, drive, entries, week, site.settings)
    }
}

// The rest compare a standing with the same component's in another list.

spec fn Standing.rates_no_lower_in(self, standings: [Standing]) -> Bool {
  any same in standings {
    same.place() == @place() and same.worst.key() >= @worst.key()
  }
}

spec fn Standing.has_same_grade_in(self, standings: [Standing]) -> Bool {
  any same in standings {
    same.place() == @place() and same.worst.rating.grade == @worst.rating.grade
  }
}

// A warning is a grade of `alert` or `danger`.
spec fn Standing.keeps_its_warning_in(self, standings: [Standing]) -> Bool {
  grade = @worst.rating.grade
  grade is :normal | :growing or any same in standings {
    same.place() == @place()
      and (same.worst.rating.grade == grade or same.worst.rating.grade is :danger)
  }
}
