// The lemmas behind the claims of ranking.stet.
part of ranking

spec fn is_in_plant_order(standings: [Standing]) -> Bool {
  every at, standing in standings {
    every earlier in 0..at { standings[earlier].place() < standing.place() }
  }
}

// It cites only these findings, and has the worst and the strongest of them.
spec fn Standing.sums_up(self, own: [Extremes]) -> Bool {
  (every finding in @cited() {
    any each in own { finding == each.worst or finding == each.strongest }
  })
    and every each in own {
      @worst.key() >= each.worst.key()
        and @strongest.peak.line.strength >= each.strongest.peak.line.strength
    }
}

// A baseline goes by the drive's replacements, but a reading's sensor is on only one drive.
proof fn sound_standings_agree(
  one: Standing,
  another: Standing,
  entries: [Entry],
  site: Plant,
  week: Week,
) {
  about one.is_sound(entries, site, week), another.is_sound(entries, site, week)

  require one.is_sound(entries, site, week), another.is_sound(entries, site, week)

  claim every a in one.cited() {
    every b in another.cited() {
      if a.header == b.header and a.peak == b.peak { a.baseline == b.baseline }
    }
  }
}
