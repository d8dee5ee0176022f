// Rates each peak of a reading against each component that it fits.
part terms/findings, proofs/findings

import ./calendar { Week }
import ./outcome { Analysis, Peak }
import ./plant { Drive, Limits, Settings }
import ./rating { Rating }
import ./reading { Header }
import ./survey { Entry, Used }
import ./trend { Baseline, Medians }

// A peak in one of the week's readings, taken as one of the drive's tones.
pub type Finding {
  pub readonly file: Text,
  pub readonly header: Header,
  pub readonly peak: Peak,
  pub readonly tone: Size,
  pub readonly baseline: Baseline?,
  pub readonly rating: Rating,
}
  claim if @rating.grade is :growing {
    @baseline is some(before) and @peak.line.strength > before.strength
  }

pub fn Finding.is_ambiguous(self) -> Bool { @peak.fit.verdict is :ambiguous }

// Of two findings with the same rating, the one that's sure of its component goes first.
pub fn Finding.key(self) -> ((Int, Int), Bool) { (@rating.key(), not @is_ambiguous()) }

pub fn Finding.is_worse_than(self, other: Finding) -> Bool {
  claim if @rating == other.rating {
    result == (@peak.fit.verdict is not :ambiguous and other.peak.fit.verdict is :ambiguous)
  }

  @key() > other.key()
}

// Of equal peaks, the first file by name goes first, and then the lowest frequency.
pub fn Finding.strongest_first(self) -> (Int, Str, Int) {
  (-@peak.line.strength.units, @file, @peak.line.hz.units)
}

pub fn in_reading(used: Used, medians: Medians, drive: Drive, settings: Settings) -> List<Finding> {
  proved require every each in medians.used { each.header.sensor == used.analysis.header.sensor }
  claim every finding in result { finding.is_rated_from(used, medians, drive, settings) }
  claim every peak in used.analysis.peaks { has_finding(result, peak, drive) }

  header = used.analysis.header
  var findings = List<Finding>()
  for peak in used.analysis.peaks {
    baseline = medians.baseline(peak.fit.tones, header, drive)
    found = nearest_tones(peak, drive, header).map(tone => {
      limits = limits_for(drive.tones[tone].component, peak, header, drive)
      rated = rating.rate(peak.line.strength, baseline?.strength, limits, settings)
      Finding { file: used.file, header, peak, tone, baseline, rating: rated }
    })

    findings.append(found)
  }

  findings
}

// Returns the limits by which a peak counts against one component that it fits. They go by all that
// it fits, and not by the tone that's cited, which may be a sideband of the unresolved wheel.
fn limits_for(component: Size, peak: Peak, header: Header, drive: Drive) -> Limits {
  require component < drive.components.size
  claim result == limits_of(component, peak.fit.tones, header, drive)

  own = drive.components[component]
  sideband_limits = own.sideband_limits else return own.limits
  var fits_resolved = false
  for at in peak.fit.tones {
    tone = drive.tones[at]
    if tone.component != component { continue }
    band = tone.sideband else return own.limits
    if header.capture().resolves(band.wheel) { fits_resolved = true }
  }

  if fits_resolved { sideband_limits } else { own.limits }
}

// Returns one tone for each component that a peak fits, so that no component cites a peak twice.
// A pair's mesh goes before any sideband, however near.
fn nearest_tones(peak: Peak, drive: Drive, header: Header) -> List<Size> {
  claim every tone in result { peak.fit.tones.has(tone) }
  claim every tone in peak.fit.tones {
    any kept in result {
      drive.tones.get(kept)?.component == drive.tones.get(tone)?.component
    }
  }

  var nearest = peak.fit.tones.sorted_by(at => {
    tone = drive.tones[at]
    (tone.component, tone.sideband is not none, tone.distance(peak.line.hz, header.speed.mean))
  })

  nearest.dedup_by(at => drive.tones[at].component)
  nearest
}
