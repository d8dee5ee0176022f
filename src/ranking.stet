// Ranks the components by the worst peak that each could have caused in a week.
import ./outcome { Analysis, Peak }
import ./plant { Drive, Plant, Settings }
import ./rating { Rating }
import ./reading { Header }
import ./survey { Entry, Used }
import ./trend { Baseline, History, Week }

// A peak in one of the week's readings, taken as one of the drive's tones.
pub type Finding {
  pub readonly file: Text,
  pub readonly header: Header,
  pub readonly peak: Peak,
  pub readonly tone: Size,
  pub readonly baseline: Baseline?,
  pub readonly rating: Rating,
}
  claim if @rating.grade is :growing {
    @baseline is some(before) and @peak.line.strength > before.strength
  }

pub fn Finding.is_ambiguous(self) -> Bool { @peak.fit.verdict is :ambiguous }

// Of two findings with the same rating, the one that's sure of its component goes first.
fn Finding.key(self) -> ((Int, Int), Bool) { (@rating.key(), not @is_ambiguous()) }

fn Finding.is_worse_than(self, other: Finding) -> Bool { @key() > other.key() }

// `drive` is a position in the plant, and `component` is one in that drive. `others` has the worst
// finding of each other tone at each sensor, worst first.
pub data Standing { drive: Size, component: Size, worst: Finding, others: List<Finding> }

pub fn rank(entries: [Entry], site: Plant, week: Week) -> List<Standing> {
  claim every at in 1..result.size {
    result[at - 1].worst.rating.key() >= result[at].worst.rating.key()
  }

  // Nothing is ever above a component that's in danger, except another that's in danger.
  claim every at, standing in result {
    if standing.worst.rating.grade is :danger {
      every above in result[..at] { above.worst.rating.grade is :danger }
    }
  }

  var standings = List<Standing>()
  for drive_at, drive in site.drives {
    var findings =
      drive.sensors.flat_map(sensor => findings_at(sensor, entries, drive, week, site.settings))
    findings.sort_with((a, b) => a.is_worse_than(b))
    for component in 0..drive.components.size {
      own = findings.filter(finding => drive.tones[finding.tone].component == component)
      worst = own.first() else continue
      standings.push(Standing { drive: drive_at, component, worst, others: own[1..] })
    }
  }

  standings.sort_with((a, b) => a.worst.is_worse_than(b.worst))
  standings
}

// A baseline takes in every tone that the peak fits, whichever one the finding names.
spec fn Finding.has_right_baseline(
  self,
  all: [read Analysis],
  week: Week,
  settings: Settings,
) -> Bool {
  History.of(all, @header, week, settings).is_highest_median(@baseline, @peak.fit.tones)
}

// Returns the week's worst finding for each tone. Taking just the latest reading would hide a fault
// that only shows under heavy load.
fn findings_at(
  sensor: Str,
  entries: [Entry],
  drive: Drive,
  week: Week,
  settings: Settings,
) -> List<Finding> {
  spec all = survey.used_from(entries, sensor).map(each => each.analysis)
  claim every finding in result { finding.has_right_baseline(all, week, settings) }

  // One peak has the same baseline wherever it's cited.
  claim every a in result {
    every b in result {
      if a.header == b.header and a.peak == b.peak { a.baseline == b.baseline }
    }
  }

  // Nobody is sent to a machine for the growth of a peak that one of its causes always gave.
  claim every finding in result {
    every tone in finding.peak.fit.tones {
      if History.of(all, finding.header, week, settings).median(tone) is some(median)
          and finding.peak.line.strength <= median.strength {
        finding.rating.grade is not :growing
      }
    }
  }

  used = survey.used_from(entries, sensor)
  analyses = used.map(each => each.analysis)
  var worst_by_tone = Map<Size, Finding>()
  for Used { file, analysis } in used {
    invariant every _, kept in worst_by_tone { kept.has_right_baseline(all, week, settings) }

    if not week.has(analysis.header.date) { continue }
    history = History.of(analyses, analysis.header, week, settings)
    for peak in analysis.peaks {
      invariant every _, kept in worst_by_tone { kept.has_right_baseline(all, week, settings) }

      baseline = history.baseline(peak.fit.tones)
      for tone in nearest_tones(peak, drive, analysis.header) {
        invariant every _, kept in worst_by_tone { kept.has_right_baseline(all, week, settings) }

        limits = drive.components[drive.tones[tone].component].limits
        finding = Finding {
          file,
          header: analysis.header,
          peak,
          tone,
          baseline,
          rating: rating.rate(peak.line.strength, baseline?.strength, limits, settings),
        }

        if worst_by_tone.get(tone) is some(worst) and not finding.is_worse_than(worst) { continue }
        worst_by_tone[tone] = finding
      }
    }
  }

  worst_by_tone.values()
}

// Returns one tone for each component that a peak fits, so that no component cites a peak twice.
fn nearest_tones(peak: Peak, drive: Drive, header: Header) -> List<Size> {
  var nearest = peak.fit.tones.sorted_by(at => {
    tone = drive.tones[at]
    (tone.component, tone.distance(peak.line.hz, header.speed.mean))
  })

  nearest.dedup_by(at => drive.tones[at].component)
  nearest
}
