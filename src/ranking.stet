// Ranks the components by the worst peak that each could have caused in a week.
part proofs/ranking

import ./outcome { Analysis, Peak }
import ./plant { Drive, Plant, Settings }
import ./rating { Rating }
import ./reading { Header }
import ./survey { Entry, Used }
import ./trend { Baseline, History, Week }

// A peak in one of the week's readings, taken as one of the drive's tones.
pub type Finding {
  pub readonly file: Text,
  pub readonly header: Header,
  pub readonly peak: Peak,
  pub readonly tone: Size,
  pub readonly baseline: Baseline?,
  pub readonly rating: Rating,
}
  claim if @rating.grade is :growing {
    @baseline is some(before) and @peak.line.strength > before.strength
  }

pub fn Finding.is_ambiguous(self) -> Bool { @peak.fit.verdict is :ambiguous }

// Of two findings with the same rating, the one that's sure of its component goes first.
fn Finding.key(self) -> ((Int, Int), Bool) { (@rating.key(), not @is_ambiguous()) }

fn Finding.is_worse_than(self, other: Finding) -> Bool { @key() > other.key() }

// `drive` is a position in the plant, and `component` is one in that drive. `others` has the worst
// finding of each other tone at each sensor, worst first.
pub data Standing { drive: Size, component: Size, worst: Finding, others: List<Finding> }

pub fn rank(entries: [Entry], site: Plant, week: Week) -> List<Standing> {
  claim every at in 1..result.size {
    result[at - 1].worst.rating.key() >= result[at].worst.rating.key()
  }

  // Nothing is ever above a component that's in danger, except another that's in danger.
  claim every at, standing in result {
    if standing.worst.rating.grade is :danger {
      every above in result[..at] { above.worst.rating.grade is :danger }
    }
  }

  claim every standing in result { standing.is_sound(entries, site, week) }

  // One peak has the same baseline wherever it's cited.
  claim every one in result {
    every another in result {
      every a in one.cited() {
        every b in another.cited() {
          if a.header == b.header and a.peak == b.peak { a.baseline == b.baseline }
        }
      }
    }
  }

  claim every standing in result {
    every finding in standing.cited() {
      finding.is_compared_fairly(entries, week, site.settings)
        and finding.shows_no_false_growth(entries, week, site.settings)
    }
  }

  var standings = List<Standing>()
  for drive_at, drive in site.drives {
    invariant every standing in standings { standing.is_sound(entries, site, week) }

    findings = findings_on(drive, entries, week, site.settings)
    for component in 0..drive.components.size {
      invariant every standing in standings { standing.is_sound(entries, site, week) }

      own = findings.filter(finding => drive.tones[finding.tone].component == component)
      worst = own.first() else continue
      standings.push(Standing { drive: drive_at, component, worst, others: own[1..] })
    }
  }

  standings.sort_with((a, b) => a.worst.is_worse_than(b.worst))
  standings
}

spec fn Standing.cited(self) -> [Finding] { [@worst] + @others }

// A standing cites only sound findings of its own component.
pub spec fn Standing.is_sound(self, entries: [Entry], site: Plant, week: Week) -> Bool {
  drive = site.drives.get(@drive) else return false
  every finding in @cited() {
    finding.is_sound(entries, drive, week, site.settings)
      and drive.tones.get(finding.tone)?.component == @component
  }
}

spec fn Finding.is_sound(
  self,
  entries: [Entry],
  drive: Drive,
  week: Week,
  settings: Settings,
) -> Bool {
  opaque
  tone = drive.tones.get(@tone) else return false
  limits = drive.components[tone.component].limits
  @is_real(entries)
    and week.has(@header.date)
    and drive.sensors.has(@header.sensor)
    and @peak.fit.tones.has(@tone)
    and history_for(@header, entries, week, settings).is_highest_median(@baseline, @peak.fit.tones)
    and @rating == rating.rate(@peak.line.strength, @baseline?.strength, limits, settings)
}

// The file that it names is a used reading, and has that peak.
spec fn Finding.is_real(self, entries: [Entry]) -> Bool {
  any entry in entries {
    entry.name == @file
      and entry.outcome is :used(analysis)
      and analysis.header == @header
      and analysis.peaks.has(@peak)
  }
}

// The baseline is a strength that an earlier reading had, at the same sensor under similar load.
spec fn Finding.is_compared_fairly(self, entries: [Entry], week: Week, settings: Settings) -> Bool {
  baseline = @baseline else return true
  any entry in entries {
    entry.outcome is :used(earlier)
      and trend.is_comparable(earlier.header, @header, week, settings)
      and any tone in @peak.fit.tones {
        (earlier.strengths.get(tone) else none) == baseline.strength
      }
  }
}

// Nobody is sent to a machine for the growth of a peak that one of its causes always gave.
spec fn Finding.shows_no_false_growth(
  self,
  entries: [Entry],
  week: Week,
  settings: Settings,
) -> Bool {
  every tone in @peak.fit.tones {
    if history_for(@header, entries, week, settings).median(tone) is some(median)
        and @peak.line.strength <= median.strength {
      @rating.grade is not :growing
        and @baseline is some(before)
        and rating.growth_percent(@peak.line.strength, before.strength, settings) <= 0
    }
  }
}

spec fn history_for(header: Header, entries: [Entry], week: Week, settings: Settings) -> History {
  all = survey.used_from(entries, header.sensor).map(each => each.analysis)
  History.of(all, header, week, settings)
}

// Returns the findings of all of a drive's sensors, worst first.
fn findings_on(drive: Drive, entries: [Entry], week: Week, settings: Settings) -> List<Finding> {
  claim every finding in result { finding.is_sound(entries, drive, week, settings) }

  var findings = List<Finding>()
  for sensor in drive.sensors {
    invariant every finding in findings { finding.is_sound(entries, drive, week, settings) }

    findings.append(findings_at(sensor, entries, drive, week, settings))
  }

  findings.sort_with((a, b) => a.is_worse_than(b))
  findings
}

// Returns the week's worst finding for each tone. Taking just the latest reading would hide a fault
// that only shows under heavy load.
fn findings_at(
  sensor: Str,
  entries: [Entry],
  drive: Drive,
  week: Week,
  settings: Settings,
) -> List<Finding> {
  proved require drive.sensors.has(sensor)
  claim every finding in result { finding.is_sound(entries, drive, week, settings) }

  used = survey.used_from(entries, sensor)
  analyses = used.map(each => each.analysis)
  var worst_by_tone = Map<Size, Finding>()
  for Used { file, analysis } in used {
    invariant every _, kept in worst_by_tone { kept.is_sound(entries, drive, week, settings) }

    if not week.has(analysis.header.date) { continue }
    history = History.of(analyses, analysis.header, week, settings)
    for peak in analysis.peaks {
      invariant every _, kept in worst_by_tone { kept.is_sound(entries, drive, week, settings) }

      baseline = history.baseline(peak.fit.tones)
      for tone in nearest_tones(peak, drive, analysis.header) {
        invariant every _, kept in worst_by_tone { kept.is_sound(entries, drive, week, settings) }

        limits = drive.components[drive.tones[tone].component].limits
        finding = Finding {
          file,
          header: analysis.header,
          peak,
          tone,
          baseline,
          rating: rating.rate(peak.line.strength, baseline?.strength, limits, settings),
        }

        prove finding.is_real(entries)
        prove finding.is_sound(entries, drive, week, settings)
        if worst_by_tone.get(tone) is some(worst) and not finding.is_worse_than(worst) { continue }
        worst_by_tone[tone] = finding
      }
    }
  }

  worst_by_tone.values()
}

// Returns one tone for each component that a peak fits, so that no component cites a peak twice.
fn nearest_tones(peak: Peak, drive: Drive, header: Header) -> List<Size> {
  claim every tone in result { peak.fit.tones.has(tone) }

  var nearest = peak.fit.tones.sorted_by(at => {
    tone = drive.tones[at]
    (tone.component, tone.distance(peak.line.hz, header.speed.mean))
  })

  nearest.dedup_by(at => drive.tones[at].component)
  nearest
}
