// The lemmas about findings.
part of findings

spec fn Finding.is_rated_from(
  self,
  used: Used,
  medians: Medians,
  drive: Drive,
  settings: Settings,
) -> Bool {
  tone = drive.tones.get(@tone) else return false
  limits = limits_of(tone.component, @peak.fit.tones, @header, drive)
  earlier = trend.comparable_among(medians.used, @header, medians.week, medians.settings)
  @file == used.file
    and @header == used.analysis.header
    and used.analysis.peaks.has(@peak)
    and @peak.fit.tones.has(@tone)
    and @baseline == trend.baseline_of(earlier, @peak.fit.tones, drive, @header.date)
    and @rating == rating.rate(@peak.line.strength, @baseline?.strength, limits, settings)
}

spec fn has_finding(findings: [Finding], peak: Peak, drive: Drive) -> Bool {
  every tone in peak.fit.tones {
    any finding in findings {
      finding.peak == peak
        and drive.tones.get(finding.tone)?.component == drive.tones.get(tone)?.component
    }
  }
}

pub proof fn sound_findings_are_fair(
  finding: Finding,
  entries: [Entry],
  drive: Drive,
  week: Week,
  settings: Settings,
) {
  about finding.is_sound(entries, drive, week, settings),
    finding.is_compared_fairly(entries, week, settings)

  require finding.is_sound(entries, drive, week, settings)

  claim finding.is_compared_fairly(entries, week, settings)

  comparable = comparable_with(finding.header, entries, week, settings)
  prove every earlier in comparable {
    trend.is_comparable(earlier.header, finding.header, week, settings)
      and any entry in entries { entry.outcome is :used(analysis) and analysis == earlier }
  }
}

pub proof fn sound_findings_show_no_false_growth(
  finding: Finding,
  entries: [Entry],
  drive: Drive,
  week: Week,
  settings: Settings,
) {
  about finding.is_sound(entries, drive, week, settings),
    finding.shows_no_false_growth(entries, drive, week, settings)

  require finding.is_sound(entries, drive, week, settings)

  claim finding.shows_no_false_growth(entries, drive, week, settings)
}

pub proof fn sound_findings_forget_the_old_part(
  finding: Finding,
  entries: [Entry],
  drive: Drive,
  week: Week,
  settings: Settings,
) {
  about finding.is_sound(entries, drive, week, settings),
    finding.forgets_the_old_part(entries, drive)

  require finding.is_sound(entries, drive, week, settings)

  claim finding.forgets_the_old_part(entries, drive)

  prove every earlier in comparable_with(finding.header, entries, week, settings) {
    any entry in entries { entry.outcome is :used(analysis) and analysis == earlier }
  }
}

pub proof fn sound_findings_keep_limits_at_mesh(
  finding: Finding,
  entries: [Entry],
  drive: Drive,
  week: Week,
  settings: Settings,
) {
  about finding.is_sound(entries, drive, week, settings),
    finding.keeps_limits_at_mesh(drive, settings)

  require finding.is_sound(entries, drive, week, settings)

  claim finding.keeps_limits_at_mesh(drive, settings)
}

pub proof fn account_for_reading(
  found: [Finding],
  used: Used,
  medians: Medians,
  entries: [Entry],
  drive: Drive,
  week: Week,
  settings: Settings,
) {
  require used.is_among(entries), week.has(used.analysis.header.date)
  require drive.sensors.has(used.analysis.header.sensor)
  require trend.comparable_among(medians.used, used.analysis.header, medians.week, medians.settings)
    == comparable_with(used.analysis.header, entries, week, settings)
  require every finding in found { finding.is_rated_from(used, medians, drive, settings) }
  require every peak in used.analysis.peaks { has_finding(found, peak, drive) }
  claim every finding in found { finding.is_sound(entries, drive, week, settings) }
  claim every seen: Sighting {
    if seen.is_in(entries, drive, week) and seen.is_from(used) {
      any finding in found {
        finding.peak == seen.peak and finding.speaks_for(seen, entries, drive, week, settings)
      }
    }
  } by {
    prove has_finding(found, seen.peak, drive)
  }
}
