// Finds which wheel of a gear pair is damaged. Its sidebands are spaced at its own speed.
import ./matching { Tone, Wheel }
import ./outcome { Peak }
import ./plant { Drive }
import ./survey { Entry, Used }
import ./trend { Week }
import ./units { MmPerSecond, Multiple }

// All the peaks of one reading that fit a resolved wheel's sidebands about one multiple of the
// mesh.
pub data Family { file: Str, multiple: Multiple, peaks: Size, ambiguous: Size, total: MmPerSecond }

// What a week's readings show of a wheel. It's `quiet` if it was measured, and had no family.
pub type Sign = family(Family) | not_measured | quiet

// Returns a pair's wheels, `from` first, or none for a component that has no sidebands.
pub fn wheels_of(pair: Size, drive: Drive) -> List<Wheel> {
  var wheels = List<Wheel>()
  for tone in drive.tones {
    if tone.component == pair and tone.sideband is some(band) { wheels.push_unique(band.wheel) }
  }

  wheels
}

pub fn find(pair: Size, wheel: Wheel, drive: Drive, entries: [Entry], week: Week) -> Sign {
  resolving = survey.used_in_week(drive, entries, week)
    .filter(each => each.analysis.header.capture().resolves(wheel))
  strongest = resolving
    .flat_map(each => families_in(each, pair, wheel, drive))
    .min_by(family => (-family.total.units, family.file, family.multiple))
  if strongest is some(family) { return :family(family) }
  if resolving.any(each => covers_a_sideband(each, pair, wheel, drive)) {
    :quiet
  } else {
    :not_measured
  }
}

fn families_in(used: Used, pair: Size, wheel: Wheel, drive: Drive) -> List<Family> {
  var multiples = List<Multiple>()
  for tone in drive.tones {
    if is_sideband_of(tone, pair, wheel) { multiples.push_unique(tone.multiple) }
  }

  multiples.filter_map(multiple => family_about(multiple, used, pair, wheel, drive))
}

fn family_about(multiple: Multiple, used: Used, pair: Size, wheel: Wheel, drive: Drive) -> Family? {
  peaks = used.analysis.peaks.filter(
    peak => peak.fit.tones.any(
      at => drive.tones[at].multiple == multiple and is_sideband_of(drive.tones[at], pair, wheel)
    )
  )
  if peaks.size < 2 { return none }
  Family {
    file: used.file,
    multiple,
    peaks: peaks.size,
    ambiguous: peaks.count(peak => peak.fit.verdict is :ambiguous),
    total: MmPerSecond.units(peaks.sum(peak => peak.line.strength.units)),
  }
}

fn covers_a_sideband(used: Used, pair: Size, wheel: Wheel, drive: Drive) -> Bool {
  for at, tone in drive.tones {
    if is_sideband_of(tone, pair, wheel) and used.analysis.strengths[at] is not none { return true }
  }

  false
}

// One shaft may carry a wheel of each of several pairs.
fn is_sideband_of(tone: Tone, pair: Size, wheel: Wheel) -> Bool {
  tone.component == pair and tone.sideband is some(band) and band.wheel == wheel
}
