// Follows a dangerous crest from a reading's spectrum to the list, through each module's claims.
part of ranking

import ../matching
import ../reading
import ../spectrum

// If a used reading of the week has a crest at a component's danger level, within reach of
// one of its tones at that reading's speed, the component is listed as in danger. No noise floor,
// setting, history or other peak can hide it. Only at a sideband may that level be the pair's
// sideband one.
pub proof fn a_dangerous_crest_is_listed(
  entries: [Entry],
  site: Plant,
  week: Week,
  entry: Entry,
  parsed: reading.Reading,
  drive_at: Size,
  tone_at: Size,
  first: Size,
  last: Size,
) {
  require drive_at < site.drives.size, tone_at < site.drives[drive_at].tones.size
  require spectrum.is_crest(parsed.lines, first, last)

  spec drive = site.drives[drive_at]
  spec tone = drive.tones[tone_at]
  spec crest = parsed.lines[(first + last) / 2]
  spec own = parsed.header.capture()

  require entries.has(entry), entry.used_on(drive, week) is not none
  require entry.outcome.is_outcome_of(parsed, drive, site.settings)
  require matching.is_within_reach(tone, crest.hz, own)

  spec fit = matching.classify(drive.tones, crest.hz, own).tones
  spec limits = if tone.sideband is none {
    drive.components[tone.component].limits
  } else {
    findings.limits_of(tone.component, fit, parsed.header, drive)
  }

  require crest.strength >= limits.danger

  claim if rank(entries, site, week) returns standings {
    any standing in standings {
      standing.place() == (drive_at, tone.component) and standing.worst.rating.grade is :danger
    }
  }

  if entry.outcome is :used(analysis) {
    thresholds = spectrum.Thresholds { least: site.settings.min_peak, always: drive.lowest_alert() }
    prove spectrum.find_peaks(parsed.lines, thresholds).has(crest)
    if analysis.peaks.first_where(each => each.line == crest) is some(peak) {
      prove peak.fit.tones.has(tone_at)
      seen = Sighting { header: parsed.header, peak, tone: tone_at }
      prove seen.is_in(entries, drive, week) and seen.is_dangerous(drive)
    }
  }
}
