// Finds which wheel of a gear pair is damaged. Its sidebands are spaced at its own speed.
import ./calendar { Week }
import ./matching { Tone, Wheel }
import ./outcome { Analysis, Peak }
import ./plant { Drive }
import ./survey { Entry, Used }
import ./units { MmPerSecond, Multiple }

// All the peaks of one reading that fit a resolved wheel's sidebands about one multiple of the
// mesh, and not the mesh itself.
pub data Family { file: Str, multiple: Multiple, peaks: Size, ambiguous: Size, total: MmPerSecond }

// What a week's readings show of a wheel. It's `quiet` if it was measured, and had no family.
pub type Sign = family(Family) | not_measured | quiet

// Returns a pair's wheels, `from` first, or none for a component that has no sidebands.
pub fn wheels_of(pair: Size, drive: Drive) -> List<Wheel> {
  claim every wheel: Wheel {
    result.has(wheel)
      == any tone in drive.tones { tone.component == pair and tone.sideband?.wheel == wheel }
  }

  var wheels = List<Wheel>()
  for tone in drive.tones {
    if tone.component == pair and tone.sideband is some(band) { wheels.push_unique(band.wheel) }
  }

  wheels
}

pub fn find(pair: Size, wheel: Wheel, drive: Drive, entries: [Entry], week: Week) -> Sign {
  // A family's numbers are exactly those of its peaks in the named reading, which resolves the
  // wheel.
  claim if result is :family(family) {
    any entry in entries {
      entry.name == family.file
        and entry.used_on(drive, week) is some(analysis)
        and analysis.header.capture().resolves(wheel)
        and family.sums_up(members(family.multiple, analysis, pair, wheel, drive))
    }
  }

  // No family of the week is missed, or passed over for a weaker one.
  claim every entry in entries {
    if entry.used_on(drive, week) is some(analysis) and analysis.header.capture().resolves(wheel) {
      every multiple: Multiple {
        peaks = members(multiple, analysis, pair, wheel, drive)
        peaks.size < 2 or (result is :family(family) and family.total.units >= total_of(peaks))
      }
    }
  }

  // A wheel goes without a line only if a single reading could have shown its sidebands.
  claim if result is not :family(_) {
    (result is :quiet) == any entry in entries {
      entry.used_on(drive, week) is some(analysis)
        and analysis.header.capture().resolves(wheel)
        and has_sideband_strength(analysis, pair, wheel, drive)
    }
  }

  resolving = survey.used_in_week(drive, entries, week)
    .filter(each => each.analysis.header.capture().resolves(wheel))
  found = resolving.flat_map(each => families_in(each, pair, wheel, drive))
  prove every family in found {
    any each in resolving {
      family.file == each.file
        and family.sums_up(members(family.multiple, each.analysis, pair, wheel, drive))
    }
  }

  prove every each in resolving {
    every multiple: Multiple {
      peaks = members(multiple, each.analysis, pair, wheel, drive)
      peaks.size < 2 or any family in found { family.total.units == total_of(peaks) }
    }
  }

  strongest = found.min_by(family => (-family.total.units, family.file, family.multiple))
  if strongest is some(family) { return :family(family) }
  if resolving.any(each => covers_a_sideband(each, pair, wheel, drive)) {
    :quiet
  } else {
    :not_measured
  }
}

fn families_in(used: Used, pair: Size, wheel: Wheel, drive: Drive) -> List<Family> {
  claim every family in result {
    family.file == used.file
      and family.sums_up(members(family.multiple, used.analysis, pair, wheel, drive))
  }

  claim every multiple: Multiple {
    members(multiple, used.analysis, pair, wheel, drive).size < 2
      or any family in result { family.multiple == multiple }
  }

  var multiples = List<Multiple>()
  for at, tone in drive.tones {
    invariant every done in drive.tones[..at] {
      if is_sideband_of(done, pair, wheel) { multiples.has(done.multiple) }
    }

    if is_sideband_of(tone, pair, wheel) { multiples.push_unique(tone.multiple) }
  }

  multiples.filter_map(multiple => family_about(multiple, used, pair, wheel, drive))
}

fn family_about(multiple: Multiple, used: Used, pair: Size, wheel: Wheel, drive: Drive) -> Family? {
  spec own = members(multiple, used.analysis, pair, wheel, drive)
  claim (result is none) == (own.size < 2)
  claim if result is some(family) {
    family.file == used.file and family.multiple == multiple and family.sums_up(own)
  }

  peaks = used.analysis.peaks.filter(
    peak => peak.fit.tones.any(
      at => drive.tones[at].multiple == multiple and is_sideband_of(drive.tones[at], pair, wheel)
    ) and not fits_mesh(peak, pair, drive)
  )
  if peaks.size < 2 { return none }
  Family {
    file: used.file,
    multiple,
    peaks: peaks.size,
    ambiguous: peaks.count(peak => peak.fit.verdict is :ambiguous),
    total: MmPerSecond.units(peaks.sum(peak => peak.line.strength.units)),
  }
}

// With whole rpm, a mesh peak may be within reach of a resolved wheel's sideband.
fn fits_mesh(peak: Peak, pair: Size, drive: Drive) -> Bool {
  peak.fit.tones.any(at => drive.tones[at].component == pair and drive.tones[at].sideband is none)
}

fn covers_a_sideband(used: Used, pair: Size, wheel: Wheel, drive: Drive) -> Bool {
  claim result == has_sideband_strength(used.analysis, pair, wheel, drive)

  for at, tone in drive.tones {
    if is_sideband_of(tone, pair, wheel) and used.analysis.strengths[at] is not none { return true }
  }

  false
}

// One shaft may carry a wheel of each of several pairs.
fn is_sideband_of(tone: Tone, pair: Size, wheel: Wheel) -> Bool {
  tone.component == pair and tone.sideband is some(band) and band.wheel == wheel
}

// The rest of this file defines the terms that the claims of `find` use.

spec fn members(
  multiple: Multiple,
  analysis: Analysis,
  pair: Size,
  wheel: Wheel,
  drive: Drive,
) -> [Peak] {
  opaque

  claim if result.size > 0 {
    any tone in drive.tones {
      tone.component == pair and tone.multiple == multiple and tone.sideband?.wheel == wheel
    }
  }

  analysis.peaks.filter(
    peak => (any at in peak.fit.tones {
      drive.tones.get(at) is some(tone)
        and tone.component == pair
        and tone.multiple == multiple
        and tone.sideband?.wheel == wheel
    })
      and every at in peak.fit.tones {
        if drive.tones.get(at) is some(tone) and tone.component == pair {
          tone.sideband is not none
        }
      }
  )
}

spec fn total_of(peaks: [Peak]) -> Int { peaks.sum(peak => peak.line.strength.units) }

spec fn Family.sums_up(self, peaks: [Peak]) -> Bool {
  @peaks == peaks.size
    and peaks.size >= 2
    and @ambiguous == peaks.count(peak => peak.fit.verdict is :ambiguous)
    and @total.units == total_of(peaks)
}

spec fn has_sideband_strength(analysis: Analysis, pair: Size, wheel: Wheel, drive: Drive) -> Bool {
  any at, tone in drive.tones {
    tone.component == pair
      and tone.sideband?.wheel == wheel
      and analysis.strengths.get(at) is some(some(_))
  }
}
