// The lemmas behind the claims of strong_lines.stet.
part of strong_lines

spec fn StrongLine.is_among(self, component: Int, drive: Drive, used: [Used]) -> Bool {
  drive.tones.get(@tone) is some(tone)
    and tone.component == component
    and 2 * @strength.units >= drive.components[tone.component].limits.alert.units
    and any each in used {
      each.file == @file
        and each.analysis.header.speed.mean == @rpm
        and each.analysis.strengths.get(@tone) is some(some(strength))
        and strength == @strength
    }
}

spec fn shows_peak_of(least: Strength, component: Int, drive: Drive, used: [Used]) -> Bool {
  any each in used {
    any peak in each.analysis.peaks {
      peak.line.strength >= least
        and any at in peak.fit.tones { drive.tones.get(at)?.component == component }
    }
  }
}

spec fn is_answer_among(found: StrongLine?, component: Int, drive: Drive, used: [Used]) -> Bool {
  if found is some(line) {
    line.is_among(component, drive, used)
      and not shows_peak_of(line.strength, component, drive, used)
      and every other: StrongLine {
        if other.is_among(component, drive, used) { other.strength <= line.strength }
      }
  } else {
    every line: StrongLine {
      if line.is_among(component, drive, used) {
        shows_peak_of(line.strength, component, drive, used)
      }
    }
  }
}

proof fn answers_agree(
  found: StrongLine?,
  component: Int,
  drive: Drive,
  used: [Used],
  entries: [Entry],
  week: Week,
) {
  require survey.is_week_of(used, drive, entries, week),
    is_answer_among(found, component, drive, used)
  claim is_answer(found, component, drive, entries, week)

  prove every line: StrongLine {
    line.is_among(component, drive, used) == line.is_in(component, drive, entries, week)
      and shows_peak_of(line.strength, component, drive, used)
        == line.has_as_strong_a_peak(component, drive, entries, week)
  } by {
    terms_agree(line, component, drive, used, entries, week)
  }
}

proof fn terms_agree(
  line: StrongLine,
  component: Int,
  drive: Drive,
  used: [Used],
  entries: [Entry],
  week: Week,
) {
  require survey.is_week_of(used, drive, entries, week)
  claim line.is_among(component, drive, used) == line.is_in(component, drive, entries, week)
  claim shows_peak_of(line.strength, component, drive, used)
    == line.has_as_strong_a_peak(component, drive, entries, week)

  prove every each in used {
    every peak in each.analysis.peaks {
      every tone in peak.fit.tones {
        if tone < drive.tones.size {
          Sighting { header: each.analysis.header, peak, tone }.is_in(entries, drive, week)
        }
      }
    }
  }
}
