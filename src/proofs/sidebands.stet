// Proves that asking for sidebands never takes a warning off the list.
part of ranking

import ../matching
import ../outcome { Outcome, Peak }
import ../reading { Header, Reading }
import ../spectrum

// `before` and `after` are the same readings, judged by a plant before and after some of a drive's
// pairs ask for sidebands. No `sideband_limits` can lower a grade, however lenient they are.
pub proof fn sidebands_never_lower_a_grade(
  before: [Entry],
  after: [Entry],
  plain: Plant,
  asking: Plant,
  drive_at: Size,
  week: Week,
) {
  require drive_at < plain.drives.size, drive_at < asking.drives.size
  require plain.settings == asking.settings
  require adds_sidebands(plain.drives[drive_at], asking.drives[drive_at])
  require are_read_again(
    before,
    after,
    plain.drives[drive_at],
    asking.drives[drive_at],
    plain.settings,
  )

  claim if rank(before, plain, week) returns was and rank(after, asking, week) returns now {
    every own in was {
      if own.drive == drive_at { own.keeps_its_warning_in(now) }
    }
  }

  if rank(before, plain, week) returns was and rank(after, asking, week) returns now {
    prove every own in was {
      if own.drive == drive_at { own.keeps_its_warning_in(now) }
    } by {
      warning_is_kept(own, now, before, after, plain, asking, week)
    }
  }
}

// The drives are the same, except that components with no sidebands may have gained some.
spec fn adds_sidebands(plain: Drive, asking: Drive) -> Bool {
  asking.sensors == plain.sensors
    and asking.stopped_below == plain.stopped_below
    and asking.components.size == plain.components.size
    and (every at, component in plain.components {
      asking.components[at].limits == component.limits
        and (component.sideband_limits is none or asking.components[at] == component)
    })
    and (every tone in plain.tones {
      asking.tones.has(tone)
        and (tone.sideband is none or plain.components[tone.component].sideband_limits is not none)
    })
    and every tone in asking.tones {
      plain.tones.has(tone) or plain.components[tone.component].sideband_limits is none
    }
}

// Each of the drive's used readings is judged again, whatever comes of it.
spec fn are_read_again(
  before: [Entry],
  after: [Entry],
  plain: Drive,
  asking: Drive,
  settings: Settings,
) -> Bool {
  every entry in before {
    if entry.outcome is :used(analysis) and plain.sensors.has(analysis.header.sensor) {
      any again in after {
        are_of_one_reading(entry.outcome, again.outcome, plain, asking, settings)
      }
    }
  }
}

spec fn are_of_one_reading(
  was: Outcome,
  now: Outcome,
  plain: Drive,
  asking: Drive,
  settings: Settings,
) -> Bool {
  opaque
  any parsed: Reading {
    was.is_outcome_of(parsed, plain, settings) and now.is_outcome_of(parsed, asking, settings)
  }
}

proof fn warning_is_kept(
  own: Standing,
  now: [Standing],
  before: [Entry],
  after: [Entry],
  plain: Plant,
  asking: Plant,
  week: Week,
) {
  require own.drive < plain.drives.size, own.drive < asking.drives.size
  require plain.settings == asking.settings
  require adds_sidebands(plain.drives[own.drive], asking.drives[own.drive])
  require are_read_again(
    before,
    after,
    plain.drives[own.drive],
    asking.drives[own.drive],
    plain.settings,
  )
  require own.is_sound(before, plain, week), accounts_for_week(now, after, asking, week)
  claim own.keeps_its_warning_in(now)

  from = plain.drives[own.drive]
  to = asking.drives[own.drive]
  seen = own.worst.sighting()
  sighting_is_kept(seen, before, after, from, to, week, plain.settings)
}

// It's the same line, and counts against the same component by the same limits.
spec fn repeats(again: Sighting, seen: Sighting, plain: Drive, asking: Drive) -> Bool {
  tone = plain.tones.get(seen.tone) else return false
  again.header == seen.header
    and again.peak.line == seen.peak.line
    and asking.tones.get(again.tone) == tone
    and findings.limits_of(tone.component, again.peak.fit.tones, again.header, asking)
      == findings.limits_of(tone.component, seen.peak.fit.tones, seen.header, plain)
}

proof fn sighting_is_kept(
  seen: Sighting,
  before: [Entry],
  after: [Entry],
  plain: Drive,
  asking: Drive,
  week: Week,
  settings: Settings,
) {
  require adds_sidebands(plain, asking), are_read_again(before, after, plain, asking, settings)
  require seen.is_in(before, plain, week)
  claim any again: Sighting {
    again.is_in(after, asking, week) and repeats(again, seen, plain, asking)
  }

  was = before.first_where(
    entry => entry.outcome is :used(analysis)
      and analysis.header == seen.header
      and analysis.peaks.has(seen.peak)
  ) else return
  prove every now in after {
    if are_of_one_reading(was.outcome, now.outcome, plain, asking, settings) {
      keeps_peak(now.outcome, seen, plain, asking)
    }
  } by {
    prove every parsed: Reading {
      if was.outcome.is_outcome_of(parsed, plain, settings)
          and now.outcome.is_outcome_of(parsed, asking, settings) {
        keeps_peak(now.outcome, seen, plain, asking)
      }
    } by {
      peak_is_kept(seen, parsed, was.outcome, now.outcome, plain, asking, settings)
    }

    unfold are_of_one_reading(was.outcome, now.outcome, plain, asking, settings)
  }

  now = after.first_where(entry => keeps_peak(entry.outcome, seen, plain, asking)) else return
  :used(analysis) = now.outcome else return
  peak = analysis.peaks.first_where(
    each => each.line == seen.peak.line and has_exact_fits(each, seen.header, asking)
  ) else return
  tone = asking.tones.find(plain.tones[seen.tone]) else return
  limits_are_kept(seen, peak, plain, asking)
  again = Sighting { header: seen.header, peak, tone }
  prove again.is_in(after, asking, week) and repeats(again, seen, plain, asking)
}

// The peak's fits are just the drive's tones that are within reach.
spec fn has_exact_fits(peak: Peak, header: Header, drive: Drive) -> Bool {
  (every at in peak.fit.tones { at < drive.tones.size }) and every at, tone in drive.tones {
    peak.fit.tones.has(at) == matching.is_within_reach(tone, peak.line.hz, header.capture())
  }
}

spec fn keeps_peak(now: Outcome, seen: Sighting, plain: Drive, asking: Drive) -> Bool {
  has_exact_fits(seen.peak, seen.header, plain)
    and now is :used(analysis)
    and analysis.header == seen.header
    and any peak in analysis.peaks {
      peak.line == seen.peak.line and has_exact_fits(peak, seen.header, asking)
    }
}

// The drive's lowest alert level can only fall, and that loses no peak.
proof fn peak_is_kept(
  seen: Sighting,
  parsed: Reading,
  was: Outcome,
  now: Outcome,
  plain: Drive,
  asking: Drive,
  settings: Settings,
) {
  require adds_sidebands(plain, asking), seen.tone < plain.tones.size
  require was.is_outcome_of(parsed, plain, settings), now.is_outcome_of(parsed, asking, settings)
  require was is :used(analysis)
    and analysis.header == seen.header
    and analysis.peaks.has(seen.peak)
  claim keeps_peak(now, seen, plain, asking)

  higher = spectrum.Thresholds { least: settings.min_peak, always: plain.lowest_alert() }
  lower = spectrum.Thresholds { least: settings.min_peak, always: asking.lowest_alert() }
  prove spectrum.find_peaks(parsed.lines, higher).has(seen.peak.line)
  prove spectrum.find_peaks(parsed.lines, lower).has(seen.peak.line)
  prove now is :used(_)
}

// A pair that had no sidebands could only have had this peak at its mesh.
proof fn limits_are_kept(seen: Sighting, peak: Peak, plain: Drive, asking: Drive) {
  require adds_sidebands(plain, asking), peak.line == seen.peak.line
  require seen.tone < plain.tones.size, seen.peak.fit.tones.has(seen.tone)
  require has_exact_fits(seen.peak, seen.header, plain), has_exact_fits(peak, seen.header, asking)

  spec component = plain.tones[seen.tone].component
  claim findings.limits_of(component, peak.fit.tones, seen.header, asking)
    == findings.limits_of(component, seen.peak.fit.tones, seen.header, plain)

  prove every at in seen.peak.fit.tones {
    any again in peak.fit.tones { asking.tones[again] == plain.tones[at] }
  }
}
