// Ranks the components by the worst peak that each could have caused in a week.
part proofs/danger, proofs/ranking, proofs/replacement, proofs/sidebands, proofs/worsening

import ./outcome { Analysis, Peak }
import ./plant { Drive, Limits, Plant, Settings }
import ./rating { Rating }
import ./reading { Header }
import ./survey { Entry, Used }
import ./trend { Baseline, History, Week }

// A peak in one of the week's readings, taken as one of the drive's tones.
pub type Finding {
  pub readonly file: Text,
  pub readonly header: Header,
  pub readonly peak: Peak,
  pub readonly tone: Size,
  pub readonly baseline: Baseline?,
  pub readonly rating: Rating,
}
  claim if @rating.grade is :growing {
    @baseline is some(before) and @peak.line.strength > before.strength
  }

pub fn Finding.is_ambiguous(self) -> Bool { @peak.fit.verdict is :ambiguous }

// Of two findings with the same rating, the one that's sure of its component goes first.
fn Finding.key(self) -> ((Int, Int), Bool) { (@rating.key(), not @is_ambiguous()) }

fn Finding.is_worse_than(self, other: Finding) -> Bool {
  claim if @rating == other.rating {
    result == (@peak.fit.verdict is not :ambiguous and other.peak.fit.verdict is :ambiguous)
  }

  @key() > other.key()
}

// Of equal peaks, the first file by name goes first, and then the lowest frequency.
fn Finding.strongest_first(self) -> (Int, Str, Int) {
  (-@peak.line.strength.units, @file, @peak.line.hz.units)
}

// `drive` is a position in the plant, and `component` is one in that drive. `others` has the worst
// finding of each other tone at each sensor, worst first. `strongest` needn't be among those.
pub data Standing {
  drive: Size,
  component: Size,
  worst: Finding,
  others: List<Finding>,
  strongest: Finding,
}

pub fn rank(entries: [Entry], site: Plant, week: Week) -> List<Standing> {
  claim every at in 1..result.size {
    result[at - 1].worst.rating.key() >= result[at].worst.rating.key()
  }

  // Nothing is ever above a component that's in danger, except another that's in danger.
  claim every at, standing in result {
    if standing.worst.rating.grade is :danger {
      every above in result[..at] { above.worst.rating.grade is :danger }
    }
  }

  claim every standing in result { standing.is_sound(entries, site, week) }

  // One peak has the same baseline wherever it's cited.
  claim every one in result {
    every another in result {
      every a in one.cited() {
        every b in another.cited() {
          if a.header == b.header and a.peak == b.peak { a.baseline == b.baseline }
        }
      }
    }
  }

  claim every standing in result {
    every finding in standing.cited() {
      finding.is_compared_fairly(entries, week, site.settings)
        and finding.shows_no_false_growth(entries, site.drives[standing.drive], week, site.settings)
    }
  }

  claim every standing in result {
    every finding in standing.cited() {
      finding.keeps_limits_at_mesh(site.drives[standing.drive], site.settings)
    }
  }

  claim every standing in result {
    every finding in standing.cited() {
      finding.forgets_the_old_part(entries, site.drives[standing.drive])
    }
  }

  // Each component that one of the week's peaks fits is listed, by that peak or a worse one.
  claim every drive_at, drive in site.drives {
    lists_all(result, drive_at, drive, entries, week, site.settings)
  }

  // None of the week's peaks that fit a component is stronger than its `strongest`.
  claim every standing in result { standing.has_strongest(entries, site, week) }

  // A peak at a component's danger level always puts it on the list, as in danger.
  claim every drive_at, drive in site.drives {
    every seen: Sighting {
      if seen.is_in(entries, drive, week) and seen.is_dangerous(drive) {
        any standing in result {
          standing.drive == drive_at
            and standing.component == drive.tones[seen.tone].component
            and standing.worst.rating.grade is :danger
        }
      }
    }
  }

  // No component is listed twice, and a tie goes by the plant file.
  claim every at, standing in result {
    every earlier in 0..at {
      result[earlier].place() != standing.place() and result[earlier].goes_above(standing)
    }
  }

  var standings = List<Standing>()
  for drive_at, drive in site.drives {
    invariant every standing in standings {
      standing.is_sound(entries, site, week) and standing.drive < drive_at
    }

    invariant every standing in standings { standing.has_strongest(entries, site, week) }
    invariant is_in_plant_order(standings)

    standings.append(standings_on(drive_at, entries, site, week))
  }

  standings.sort_with((a, b) => a.worst.is_worse_than(b.worst))
  standings
}

// Returns the standings of one drive's components, in the plant file's order.
fn standings_on(drive_at: Size, entries: [Entry], site: Plant, week: Week) -> List<Standing> {
  require drive_at < site.drives.size
  claim every standing in result {
    standing.is_sound(entries, site, week) and standing.drive == drive_at
  }

  claim every standing in result { standing.has_strongest(entries, site, week) }
  claim is_in_plant_order(result)
  claim lists_all(result, drive_at, site.drives[drive_at], entries, week, site.settings)

  drive = site.drives[drive_at]
  chosen = extremes_on(drive, entries, week, site.settings)
  var standings = List<Standing>()
  for component in 0..drive.components.size {
    invariant every standing in standings {
      standing.is_sound(entries, site, week)
        and standing.drive == drive_at
        and standing.component < component
    }

    invariant every standing in standings { standing.has_strongest(entries, site, week) }
    invariant every each in chosen {
      if drive.tones.get(each.tone()) is some(tone) and tone.component < component {
        any standing in standings {
          standing.component == tone.component and standing.worst.key() >= each.worst.key()
        }
      }
    }

    own = chosen.filter(each => drive.tones[each.tone()].component == component)
    if Standing.of(drive_at, component, own) is some(standing) { standings.push(standing) }
  }

  standings
}

// Returns none for a component that had no peak.
fn Standing.of(drive: Size, component: Size, own: [Extremes]) -> Standing? {
  claim (result is none) == own.is_empty()
  claim if result is some(standing) {
    standing.place() == (drive, component) and standing.sums_up(own)
  }

  strongest = (try own.min_by(each => each.strongest.strongest_first())).strongest
  var worst_first = own.map(each => each.worst)
  worst_first.sort_with((a, b) => a.is_worse_than(b))
  Standing { drive, component, worst: worst_first[0], others: worst_first[1..], strongest }
}

// The week's worst finding of one tone at one sensor, and its strongest. They may differ, since a
// rating goes by growth too.
data Extremes { worst: Finding, strongest: Finding } where worst.tone == strongest.tone

fn Extremes.tone(self) -> Size { @worst.tone }

// Returns an item for each sensor and tone that had a peak. They're in the order of the drive's
// sensors, and then of each tone's first finding.
fn extremes_on(drive: Drive, entries: [Entry], week: Week, settings: Settings) -> List<Extremes> {
  claim every each in result { each.are_sound(entries, drive, week, settings) }
  claim every seen: Sighting {
    if seen.is_in(entries, drive, week) {
      any each in result { each.speak_for(seen, entries, drive, week, settings) }
    }
  }

  drive.sensors.flat_map(sensor => extremes_at(sensor, entries, drive, week, settings))
}

// Taking just the week's latest reading would hide a fault that only shows under heavy load.
fn extremes_at(
  sensor: Str,
  entries: [Entry],
  drive: Drive,
  week: Week,
  settings: Settings,
) -> List<Extremes> {
  proved require drive.sensors.has(sensor)
  claim every each in result { each.are_sound(entries, drive, week, settings) }
  claim every seen: Sighting {
    if seen.is_in(entries, drive, week) and seen.header.sensor == sensor {
      any each in result { each.speak_for(seen, entries, drive, week, settings) }
    }
  }

  used = survey.used_from(entries, sensor)
  history = History.of(used.map(each => each.analysis), drive, week, settings)
  var by_tone = Map<Size, Extremes>()
  for at, each in used {
    invariant every tone, kept in by_tone {
      kept.tone() == tone and kept.are_sound(entries, drive, week, settings)
    }

    invariant every seen: Sighting {
      if seen.is_in(entries, drive, week) and used[..at].any(done => seen.is_from(done)) {
        any _, kept in by_tone { kept.speak_for(seen, entries, drive, week, settings) }
      }
    }

    if not week.has(each.analysis.header.date) { continue }
    found = findings_in(each, history, drive, settings)
    proof findings_account_for_reading(found, each, history, entries, drive, week, settings)
    keep_extremes(edit by_tone, found)
  }

  by_tone.values()
}

// Rates each peak of one reading against each component that it fits.
fn findings_in(used: Used, history: History, drive: Drive, settings: Settings) -> List<Finding> {
  proved require every each in history.used { each.header.sensor == used.analysis.header.sensor }
  claim every finding in result { finding.is_rated_from(used, history, drive, settings) }
  claim every peak in used.analysis.peaks { has_finding(result, peak, drive) }

  header = used.analysis.header
  var findings = List<Finding>()
  for peak in used.analysis.peaks {
    baseline = history.baseline(peak.fit.tones, header, drive)
    found = nearest_tones(peak, drive, header).map(tone => {
      limits = limits_for(drive.tones[tone].component, peak, header, drive)
      rated = rating.rate(peak.line.strength, baseline?.strength, limits, settings)
      Finding { file: used.file, header, peak, tone, baseline, rating: rated }
    })

    findings.append(found)
  }

  findings
}

// Returns the limits by which a peak counts against one component that it fits. They go by all that
// it fits, and not by the tone that's cited, which may be a sideband of the unresolved wheel.
fn limits_for(component: Size, peak: Peak, header: Header, drive: Drive) -> Limits {
  require component < drive.components.size
  claim result == limits_of(component, peak.fit.tones, header, drive)

  own = drive.components[component]
  sideband_limits = own.sideband_limits else return own.limits
  var fits_resolved = false
  for at in peak.fit.tones {
    tone = drive.tones[at]
    if tone.component != component { continue }
    band = tone.sideband else return own.limits
    if header.capture().resolves(band.wheel) { fits_resolved = true }
  }

  if fits_resolved { sideband_limits } else { own.limits }
}

// In a tie, the finding that came first is kept.
fn keep_extremes(edit by_tone: Map<Size, Extremes>, found: [Finding]) {
  proved require every tone, kept in by_tone { kept.tone() == tone }
  claim every tone, kept in by_tone {
    kept.tone() == tone
      and ((old by_tone).get(tone)?.worst == kept.worst or found.has(kept.worst))
      and ((old by_tone).get(tone)?.strongest == kept.strongest or found.has(kept.strongest))
  }

  claim every tone, before in old by_tone {
    by_tone.get(tone) is some(kept) and kept.are_at_least(before.worst, before.strongest)
  }

  claim every finding in found {
    by_tone.get(finding.tone) is some(kept) and kept.are_at_least(finding, finding)
  }

  for at, finding in found {
    invariant every done in found[..at] {
      by_tone.get(done.tone) is some(kept) and kept.are_at_least(done, done)
    }

    if edit by_tone.get(finding.tone) is some(kept) {
      if finding.is_worse_than(kept.worst) { kept.worst = finding }
      if finding.strongest_first() < kept.strongest.strongest_first() { kept.strongest = finding }
    } else {
      by_tone[finding.tone] = Extremes { worst: finding, strongest: finding }
    }
  }
}

// Returns one tone for each component that a peak fits, so that no component cites a peak twice.
// A pair's mesh goes before any sideband, however near.
fn nearest_tones(peak: Peak, drive: Drive, header: Header) -> List<Size> {
  claim every tone in result { peak.fit.tones.has(tone) }
  claim every tone in peak.fit.tones {
    any kept in result {
      drive.tones.get(kept)?.component == drive.tones.get(tone)?.component
    }
  }

  var nearest = peak.fit.tones.sorted_by(at => {
    tone = drive.tones[at]
    (tone.component, tone.sideband is not none, tone.distance(peak.line.hz, header.speed.mean))
  })

  nearest.dedup_by(at => drive.tones[at].component)
  nearest
}

// The rest of this file defines the terms that the claims of `rank` use.

pub spec fn Standing.place(self) -> (Int, Int) { (@drive, @component) }

spec fn Standing.goes_above(self, other: Standing) -> Bool {
  @worst.key() > other.worst.key()
    or (@worst.key() == other.worst.key() and @place() < other.place())
}

spec fn Standing.cited(self) -> [Finding] { [@worst] + @others + [@strongest] }

pub spec fn Standing.has_strongest(self, entries: [Entry], site: Plant, week: Week) -> Bool {
  drive = site.drives.get(@drive) else return false
  every seen: Sighting {
    if seen.is_in(entries, drive, week) and drive.tones[seen.tone].component == @component {
      seen.peak.line.strength <= @strongest.peak.line.strength
    }
  }
}

// A peak goes by a pair's sideband limits if it fits a sideband of a resolved wheel, and no
// multiple of the mesh.
spec fn limits_of(component: Size, fit: [Size], header: Header, drive: Drive) -> Limits {
  require component < drive.components.size

  own = drive.components[component]
  capture = header.capture()
  fits_mesh = any at in fit {
    drive.tones.get(at) is some(tone) and tone.component == component and tone.sideband is none
  }

  fits_resolved = any at in fit {
    drive.tones.get(at) is some(tone)
      and tone.component == component
      and tone.sideband is some(band)
      and capture.resolves(band.wheel)
  }

  if fits_resolved and not fits_mesh { own.sideband_limits else own.limits } else { own.limits }
}

// A standing cites only sound findings of its own component.
spec fn Standing.is_sound(self, entries: [Entry], site: Plant, week: Week) -> Bool {
  drive = site.drives.get(@drive) else return false
  every finding in @cited() {
    finding.is_sound(entries, drive, week, site.settings)
      and drive.tones.get(finding.tone)?.component == @component
  }
}

// The peak is from this week and this drive, and is rated by the limits of the component it fits.
spec fn Finding.is_sound(
  self,
  entries: [Entry],
  drive: Drive,
  week: Week,
  settings: Settings,
) -> Bool {
  opaque
  tone = drive.tones.get(@tone) else return false
  limits = limits_of(tone.component, @peak.fit.tones, @header, drive)
  history = history_for(@header, entries, week, settings)
  @is_real(entries)
    and week.has(@header.date)
    and drive.sensors.has(@header.sensor)
    and @peak.fit.tones.has(@tone)
    and @baseline == trend.baseline_of(history, @peak.fit.tones, drive, @header.date)
    and @rating == rating.rate(@peak.line.strength, @baseline?.strength, limits, settings)
}

// The file that it names is a used reading, and has that peak.
spec fn Finding.is_real(self, entries: [Entry]) -> Bool {
  any entry in entries {
    entry.name == @file
      and entry.outcome is :used(analysis)
      and analysis.header == @header
      and analysis.peaks.has(@peak)
  }
}

spec fn history_for(
  header: Header,
  entries: [Entry],
  week: Week,
  settings: Settings,
) -> [Analysis] {
  opaque

  claim every earlier in result { trend.has_similar_resolution(earlier.header, header) }

  trend.comparable_among(survey.analyses_from(entries, header.sensor), header, week, settings)
}

// The baseline is a strength that an earlier reading had, at the same sensor, with similar load and
// resolution.
spec fn Finding.is_compared_fairly(self, entries: [Entry], week: Week, settings: Settings) -> Bool {
  baseline = @baseline else return true
  any entry in entries {
    entry.outcome is :used(earlier)
      and trend.is_comparable(earlier.header, @header, week, settings)
      and trend.has_similar_resolution(earlier.header, @header)
      and any tone in @peak.fit.tones {
        (earlier.strengths.get(tone) else none) == baseline.strength
      }
  }
}

// Nobody is sent to a machine for the growth of a peak that one of its causes always gave, in each
// history that has a median.
spec fn Finding.shows_no_false_growth(
  self,
  entries: [Entry],
  drive: Drive,
  week: Week,
  settings: Settings,
) -> Bool {
  history = history_for(@header, entries, week, settings)
  tones = @peak.fit.tones
  is_usual = every owner in tones {
    since = drive.new_since(owner, @header.date)
    (every tone in tones { trend.median_of(history, tone, since) is none }) or any tone in tones {
      trend.median_of(history, tone, since) is some(median)
        and @peak.line.strength <= median.strength
    }
  }

  before = @baseline else return every owner in tones {
    every tone in tones {
      trend.median_of(history, tone, drive.new_since(owner, @header.date)) is none
    }
  }

  growth = rating.growth_percent(@peak.line.strength, before.strength, settings)
  not is_usual or (@rating.grade is not :growing and growth <= 0)
}

// A peak that only a new part could cause is never measured from a strength that only the old had.
spec fn Finding.forgets_the_old_part(self, entries: [Entry], drive: Drive) -> Bool {
  cited = drive.tones.get(@tone) else return false
  day = drive.components[cited.component].replaced else return true
  baseline = @baseline else return true
  is_shared = any at in @peak.fit.tones { drive.tones.get(at)?.component != cited.component }
  @header.date <= day or is_shared or any entry in entries {
    entry.outcome is :used(earlier) and earlier.header.date > day and any tone in @peak.fit.tones {
      (earlier.strengths.get(tone) else none) == baseline.strength
    }
  }
}

// A peak that fits a pair's mesh goes by its `limits`, whatever sidebands it fits too.
spec fn Finding.keeps_limits_at_mesh(self, drive: Drive, settings: Settings) -> Bool {
  cited = drive.tones.get(@tone) else return false
  limits = drive.components[cited.component].limits
  every at in @peak.fit.tones {
    if drive.tones.get(at) is some(tone)
        and tone.component == cited.component
        and tone.sideband is none {
      @rating == rating.rate(@peak.line.strength, @baseline?.strength, limits, settings)
    }
  }
}

// A peak of some reading, and one of the tones that it fits.
pub spec data Sighting { header: Header, peak: Peak, tone: Size }

// It was seen on this drive, in one of the week's used readings.
pub spec fn Sighting.is_in(self, entries: [Entry], drive: Drive, week: Week) -> Bool {
  week.has(@header.date)
    and drive.sensors.has(@header.sensor)
    and @tone < drive.tones.size
    and @peak.fit.tones.has(@tone)
    and any entry in entries {
      entry.outcome is :used(analysis) and analysis.header == @header and analysis.peaks.has(@peak)
    }
}

pub spec fn Sighting.is_dangerous(self, drive: Drive) -> Bool {
  drive.tones.get(@tone) is some(tone)
    and @peak.line.strength >= limits_of(tone.component, @peak.fit.tones, @header, drive).danger
}

// The finding is about the sighting's component, and rates it no lower than the sighting does.
spec fn Finding.speaks_for(
  self,
  seen: Sighting,
  entries: [Entry],
  drive: Drive,
  week: Week,
  settings: Settings,
) -> Bool {
  tone = drive.tones.get(seen.tone) else return false
  history = history_for(seen.header, entries, week, settings)
  baseline = trend.baseline_of(history, seen.peak.fit.tones, drive, seen.header.date)
  limits = limits_of(tone.component, seen.peak.fit.tones, seen.header, drive)
  rated = rating.rate(seen.peak.line.strength, baseline?.strength, limits, settings)
  drive.tones.get(@tone)?.component == tone.component
    and @key() >= (rated.key(), seen.peak.fit.verdict is not :ambiguous)
}

spec fn lists_all(
  standings: [Standing],
  drive_at: Int,
  drive: Drive,
  entries: [Entry],
  week: Week,
  settings: Settings,
) -> Bool {
  every seen: Sighting {
    if seen.is_in(entries, drive, week) {
      any standing in standings {
        standing.drive == drive_at
          and standing.worst.speaks_for(seen, entries, drive, week, settings)
      }
    }
  }
}

// The standings cite nothing false, and leave out no component that had a peak.
pub spec fn accounts_for_week(
  standings: [Standing],
  entries: [Entry],
  site: Plant,
  week: Week,
) -> Bool {
  (every standing in standings { standing.is_sound(entries, site, week) })
    and every drive_at, drive in site.drives {
      lists_all(standings, drive_at, drive, entries, week, site.settings)
    }
}
