// The lemmas behind the claims of ranking.stet.
part of ranking

spec fn is_in_plant_order(standings: [Standing]) -> Bool {
  every at, standing in standings {
    every earlier in 0..at { standings[earlier].place() < standing.place() }
  }
}

spec fn Finding.is_rated_from(
  self,
  used: Used,
  history: History,
  drive: Drive,
  settings: Settings,
) -> Bool {
  tone = drive.tones.get(@tone) else return false
  limits = drive.components[tone.component].limits
  @file == used.file
    and @header == used.analysis.header
    and used.analysis.peaks.has(@peak)
    and @peak.fit.tones.has(@tone)
    and @baseline == history.spec_baseline(@peak.fit.tones)
    and @rating == rating.rate(@peak.line.strength, @baseline?.strength, limits, settings)
}

spec fn has_finding(findings: [Finding], peak: Peak, drive: Drive) -> Bool {
  every tone in peak.fit.tones {
    any finding in findings {
      finding.peak == peak
        and drive.tones.get(finding.tone)?.component == drive.tones.get(tone)?.component
    }
  }
}

proof fn sound_findings_agree(
  a: Finding,
  a_drive: Drive,
  b: Finding,
  b_drive: Drive,
  entries: [Entry],
  week: Week,
  settings: Settings,
) {
  about a.is_sound(entries, a_drive, week, settings), b.is_sound(entries, b_drive, week, settings)

  require a.is_sound(entries, a_drive, week, settings), b.is_sound(entries, b_drive, week, settings)
  require a.header == b.header, a.peak == b.peak

  claim a.baseline == b.baseline
}

proof fn sound_findings_are_fair(
  finding: Finding,
  entries: [Entry],
  drive: Drive,
  week: Week,
  settings: Settings,
) {
  about finding.is_sound(entries, drive, week, settings),
    finding.is_compared_fairly(entries, week, settings)

  require finding.is_sound(entries, drive, week, settings)

  claim finding.is_compared_fairly(entries, week, settings)
}

proof fn sound_findings_show_no_false_growth(
  finding: Finding,
  entries: [Entry],
  drive: Drive,
  week: Week,
  settings: Settings,
) {
  about finding.is_sound(entries, drive, week, settings),
    finding.shows_no_false_growth(entries, week, settings)

  require finding.is_sound(entries, drive, week, settings)

  claim finding.shows_no_false_growth(entries, week, settings)
}
