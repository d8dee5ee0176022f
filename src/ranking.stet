// Ranks the components by the worst peak that each could have caused in a week.
part terms/ranking
part proofs/danger, proofs/ranking, proofs/replacement, proofs/sidebands, proofs/worsening

import ./calendar { Week }
import ./extremes { Extremes }
import ./findings { Finding, Sighting }
import ./plant { Drive, Plant, Settings }
import ./survey { Entry }

// `drive` is a position in the plant, and `component` is one in that drive. `others` has the worst
// finding of each other tone at each sensor, worst first. `strongest` needn't be among those.
pub data Standing {
  drive: Size,
  component: Size,
  worst: Finding,
  others: List<Finding>,
  strongest: Finding,
}

pub fn rank(entries: [Entry], site: Plant, week: Week) -> List<Standing> {
  claim every at in 1..result.size {
    result[at - 1].worst.rating.key() >= result[at].worst.rating.key()
  }

  // Nothing is ever above a component that's in danger, except another that's in danger.
  claim every at, standing in result {
    if standing.worst.rating.grade is :danger {
      every above in result[..at] { above.worst.rating.grade is :danger }
    }
  }

  claim every standing in result { standing.is_sound(entries, site, week) }

  // One peak has the same baseline wherever it's cited.
  claim every one in result {
    every another in result {
      every a in one.cited() {
        every b in another.cited() {
          if a.header == b.header and a.peak == b.peak { a.baseline == b.baseline }
        }
      }
    }
  }

  claim every standing in result {
    every finding in standing.cited() {
      finding.is_compared_fairly(entries, week, site.settings)
        and finding.shows_no_false_growth(entries, site.drives[standing.drive], week, site.settings)
    }
  }

  claim every standing in result {
    every finding in standing.cited() {
      finding.keeps_limits_at_mesh(site.drives[standing.drive], site.settings)
    }
  }

  claim every standing in result {
    every finding in standing.cited() {
      finding.forgets_the_old_part(entries, site.drives[standing.drive])
    }
  }

  // Each component that one of the week's peaks fits is listed, by that peak or a worse one.
  claim every drive_at, drive in site.drives {
    lists_all(result, drive_at, drive, entries, week, site.settings)
  }

  // None of the week's peaks that fit a component is stronger than its `strongest`.
  claim every standing in result { standing.has_strongest(entries, site, week) }

  // A peak at a component's danger level always puts it on the list, as in danger.
  claim every drive_at, drive in site.drives {
    every seen: Sighting {
      if seen.is_in(entries, drive, week) and seen.is_dangerous(drive) {
        any standing in result {
          standing.drive == drive_at
            and standing.component == drive.tones[seen.tone].component
            and standing.worst.rating.grade is :danger
        }
      }
    }
  }

  // No component is listed twice, and a tie goes by the plant file.
  claim every at, standing in result {
    every earlier in 0..at {
      result[earlier].place() != standing.place() and result[earlier].goes_above(standing)
    }
  }

  var standings = List<Standing>()
  for drive_at, drive in site.drives {
    invariant every standing in standings {
      standing.is_sound(entries, site, week) and standing.drive < drive_at
    }

    invariant is_in_plant_order(standings)

    standings.append(standings_on(drive_at, entries, site, week))
  }

  standings.sort_with((a, b) => a.worst.is_worse_than(b.worst))
  standings
}

// Returns the standings of one drive's components, in the plant file's order.
fn standings_on(drive_at: Size, entries: [Entry], site: Plant, week: Week) -> List<Standing> {
  require drive_at < site.drives.size
  claim every standing in result {
    standing.is_sound(entries, site, week) and standing.drive == drive_at
  }

  claim every standing in result { standing.has_strongest(entries, site, week) }
  claim is_in_plant_order(result)
  claim lists_all(result, drive_at, site.drives[drive_at], entries, week, site.settings)

  drive = site.drives[drive_at]
  chosen = extremes.on_drive(drive, entries, week, site.settings)
  var standings = List<Standing>()
  for component in 0..drive.components.size {
    invariant every standing in standings {
      standing.is_sound(entries, site, week)
        and standing.drive == drive_at
        and standing.component < component
    }

    invariant every standing in standings { standing.has_strongest(entries, site, week) }
    invariant every each in chosen {
      if drive.tones.get(each.tone()) is some(tone) and tone.component < component {
        any standing in standings {
          standing.component == tone.component and standing.worst.key() >= each.worst.key()
        }
      }
    }

    own = chosen.filter(each => drive.tones[each.tone()].component == component)
    if Standing.of(drive_at, component, own) is some(standing) { standings.push(standing) }
  }

  standings
}

// Returns none for a component that had no peak.
fn Standing.of(drive: Size, component: Size, own: [Extremes]) -> Standing? {
  claim (result is none) == own.is_empty()
  claim if result is some(standing) {
    standing.place() == (drive, component) and standing.sums_up(own)
  }

  strongest = (try own.min_by(each => each.strongest.strongest_first())).strongest
  var worst_first = own.map(each => each.worst)
  worst_first.sort_with((a, b) => a.is_worse_than(b))
  Standing { drive, component, worst: worst_first[0], others: worst_first[1..], strongest }
}
