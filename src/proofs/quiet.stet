// The lemmas about what's called quiet.
part of blind_spots

proof fn without_peaks_any_strong_line_is_found(
  found: StrongLine?,
  component: Int,
  drive: Drive,
  entries: [Entry],
  week: Week,
) {
  require strong_lines.is_answer(found, component, drive, entries, week)
  claim if every seen: Sighting {
    if seen.is_in(entries, drive, week) { drive.tones[seen.tone].component != component }
  } {
    (found is none) == stayed_under_half_alert(component, drive, entries, week)
  }

  prove every entry in entries {
    if entry.outcome is :used(analysis)
        and drive.sensors.has(analysis.header.sensor)
        and week.has(analysis.header.date) {
      every at, tone in drive.tones {
        if tone.component == component and analysis.strengths.get(at) is some(some(strength)) {
          2 * strength.units < drive.components[component].limits.alert.units
            or StrongLine {
              file: entry.name,
              rpm: analysis.header.speed.mean,
              tone: at,
              strength,
            }.is_in(component, drive, entries, week)
        }
      }
    }
  }
}
