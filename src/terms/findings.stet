// The terms that claims use for a peak of the week, and for a finding about it.
part of findings

// A peak of some reading, and one of the tones that it fits.
pub spec data Sighting { header: Header, peak: Peak, tone: Size }

pub spec fn Finding.sighting(self) -> Sighting {
  Sighting { header: @header, peak: @peak, tone: @tone }
}

// It was seen on this drive, in one of the week's used readings.
pub spec fn Sighting.is_in(self, entries: [Entry], drive: Drive, week: Week) -> Bool {
  @tone < drive.tones.size and @peak.fit.tones.has(@tone) and any entry in entries {
    entry.used_on(drive, week) is some(analysis)
      and analysis.header == @header
      and analysis.peaks.has(@peak)
  }
}

pub spec fn Sighting.is_from(self, used: Used) -> Bool {
  used.analysis.header == @header and used.analysis.peaks.has(@peak)
}

pub spec fn Sighting.is_dangerous(self, drive: Drive) -> Bool {
  drive.tones.get(@tone) is some(tone)
    and @peak.line.strength >= limits_of(tone.component, @peak.fit.tones, @header, drive).danger
}

// A peak goes by a pair's sideband limits if it fits a sideband of a resolved wheel, and no
// multiple of the mesh.
pub spec fn limits_of(component: Size, fit: [Size], header: Header, drive: Drive) -> Limits {
  require component < drive.components.size

  own = drive.components[component]
  capture = header.capture()
  fits_mesh = any at in fit {
    drive.tones.get(at) is some(tone) and tone.component == component and tone.sideband is none
  }

  fits_resolved = any at in fit {
    drive.tones.get(at) is some(tone)
      and tone.component == component
      and tone.sideband is some(band)
      and capture.resolves(band.wheel)
  }

  if fits_resolved and not fits_mesh { own.sideband_limits else own.limits } else { own.limits }
}

// The earlier readings that are like this one. A new part's history has only some of them.
pub spec fn comparable_with(
  header: Header,
  entries: [Entry],
  week: Week,
  settings: Settings,
) -> [Analysis] {
  opaque

  claim every earlier in result { trend.is_comparable(earlier.header, header, week, settings) }

  trend.comparable_among(survey.analyses_from(entries, header.sensor), header, week, settings)
}

// The peak is from this week and this drive, and is rated by the limits of the component it fits.
pub spec fn Finding.is_sound(
  self,
  entries: [Entry],
  drive: Drive,
  week: Week,
  settings: Settings,
) -> Bool {
  opaque
  tone = drive.tones.get(@tone) else return false
  limits = limits_of(tone.component, @peak.fit.tones, @header, drive)
  comparable = comparable_with(@header, entries, week, settings)
  @is_real(entries, drive, week)
    and @peak.fit.tones.has(@tone)
    and @baseline == trend.baseline_of(comparable, @peak.fit.tones, drive, @header.date)
    and @rating == rating.rate(@peak.line.strength, @baseline?.strength, limits, settings)
}

// The file that it names is a used reading of this drive and week, and has that peak.
spec fn Finding.is_real(self, entries: [Entry], drive: Drive, week: Week) -> Bool {
  any entry in entries {
    entry.name == @file
      and entry.used_on(drive, week) is some(analysis)
      and analysis.header == @header
      and analysis.peaks.has(@peak)
  }
}

// The finding is about the sighting's component, and rates it no lower than the sighting does.
pub spec fn Finding.speaks_for(
  self,
  seen: Sighting,
  entries: [Entry],
  drive: Drive,
  week: Week,
  settings: Settings,
) -> Bool {
  tone = drive.tones.get(seen.tone) else return false
  comparable = comparable_with(seen.header, entries, week, settings)
  baseline = trend.baseline_of(comparable, seen.peak.fit.tones, drive, seen.header.date)
  limits = limits_of(tone.component, seen.peak.fit.tones, seen.header, drive)
  rated = rating.rate(seen.peak.line.strength, baseline?.strength, limits, settings)
  drive.tones.get(@tone)?.component == tone.component
    and @key() >= (rated.key(), seen.peak.fit.verdict is not :ambiguous)
}

// The baseline is a strength that an earlier reading had, at the same sensor, with similar load and
// resolution.
pub spec fn Finding.is_compared_fairly(
  self,
  entries: [Entry],
  week: Week,
  settings: Settings,
) -> Bool {
  baseline = @baseline else return true
  any entry in entries {
    entry.outcome is :used(earlier)
      and trend.is_comparable(earlier.header, @header, week, settings)
      and any tone in @peak.fit.tones {
        (earlier.strengths.get(tone) else none) == baseline.strength
      }
  }
}

// Nobody is sent to a machine for the growth of a peak that one of its causes always gave, in each
// history that has a median.
pub spec fn Finding.shows_no_false_growth(
  self,
  entries: [Entry],
  drive: Drive,
  week: Week,
  settings: Settings,
) -> Bool {
  comparable = comparable_with(@header, entries, week, settings)
  tones = @peak.fit.tones
  is_usual = every owner in tones {
    since = drive.new_since(owner, @header.date)
    (every tone in tones { trend.median_of(comparable, tone, since) is none })
      or any tone in tones {
        trend.median_of(comparable, tone, since) is some(median)
          and @peak.line.strength <= median.strength
      }
  }

  before = @baseline else return every owner in tones {
    every tone in tones {
      trend.median_of(comparable, tone, drive.new_since(owner, @header.date)) is none
    }
  }

  growth = rating.growth_percent(@peak.line.strength, before.strength, settings)
  not is_usual or (@rating.grade is not :growing and growth <= 0)
}

// A peak that only a new part could cause is never measured from a strength that only the old had.
pub spec fn Finding.forgets_the_old_part(self, entries: [Entry], drive: Drive) -> Bool {
  cited = drive.tones.get(@tone) else return false
  day = drive.components[cited.component].replaced else return true
  baseline = @baseline else return true
  is_shared = any at in @peak.fit.tones { drive.tones.get(at)?.component != cited.component }
  @header.date <= day or is_shared or any entry in entries {
    entry.outcome is :used(earlier) and earlier.header.date > day and any tone in @peak.fit.tones {
      (earlier.strengths.get(tone) else none) == baseline.strength
    }
  }
}

// A peak that fits a pair's mesh goes by its `limits`, whatever sidebands it fits too.
pub spec fn Finding.keeps_limits_at_mesh(self, drive: Drive, settings: Settings) -> Bool {
  cited = drive.tones.get(@tone) else return false
  limits = drive.components[cited.component].limits
  every at in @peak.fit.tones {
    if drive.tones.get(at) is some(tone)
        and tone.component == cited.component
        and tone.sideband is none {
      @rating == rating.rate(@peak.line.strength, @baseline?.strength, limits, settings)
    }
  }
}
