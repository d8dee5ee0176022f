// Accounts for every reading in the folder, once each.
import time
import ./calendar { Week }
import ./outcome { Analysis, Outcome }
import ./plant { Drive }
import ./reading { Header }

// One file, and what became of it.
pub data Entry { name: Text, outcome: Outcome }

// Returns the file's analysis, if it's a used reading of this drive, from this week.
pub spec fn Entry.used_on(self, drive: Drive, week: Week) -> Analysis? {
  :used(analysis) = @outcome else return none
  if drive.sensors.has(analysis.header.sensor) and week.has(analysis.header.date) {
    analysis
  } else {
    none
  }
}

// The sensor and time aren't enough, since an instrument may take several bands or axes at once.
// So it's the whole header, apart from how its time and speed were written.
fn Entry.identity(self) -> Header? {
  header = try @outcome.header()
  Header { ..header, date: time.date(header.taken), is_whole_rpm: false }
}

// One moment can be written in several time zones, and one speed as 180 or 180.0.
spec fn Entry.is_copy_of(self, other: Entry) -> Bool {
  @outcome.header() is some(own)
    and other.outcome.header() is some(original)
    and Header { ..own, date: original.date, is_whole_rpm: original.is_whole_rpm } == original
}

spec fn is_repeat(entries: [Entry], at: Int) -> Bool {
  0 <= at < entries.size and any earlier in 0..at { entries[at].is_copy_of(entries[earlier]) }
}

// A reading that was exported twice would weigh double, so each later copy becomes unreadable.
pub fn reject_repeats(edit entries: List<Entry>) {
  claim entries.size == (old entries).size
  claim every at, entry in entries { entry.name == (old entries)[at].name }
  claim every at, entry in entries {
    every earlier in 0..at { not entry.is_copy_of(entries[earlier]) }
  }

  // A file is set aside exactly when an earlier one says all that it does.
  claim every at, entry in old entries {
    if is_repeat(old entries, at) {
      entries[at].outcome is :unreadable(_)
    } else {
      identical(entries[at], entry)
    }
  }

  var first_names = Map<Header, Text>()
  for at in 0..entries.size {
    invariant every done in 0..at {
      if entries[done].identity() is some(seen) { first_names.has(seen) }
    }

    invariant every seen, _ in first_names {
      any earlier in 0..at { (old entries)[earlier].identity() == seen }
    }

    invariant every done in 0..at {
      if (old entries)[done].identity() is some(seen) { first_names.has(seen) }
    }

    identity = entries[at].identity() else continue
    if first_names.get(identity) is some(first) {
      entries[at].outcome = :unreadable("it repeats {first}")
    } else {
      first_names[identity] = entries[at].name
    }
  }
}

pub data Counts { used: Size = 0, stopped: Size = 0, unsteady: Size = 0, unreadable: Size = 0 }

pub fn count(entries: [Entry]) -> Counts {
  claim result.used + result.stopped + result.unsteady + result.unreadable == entries.size
  claim result.used == entries.count(entry => entry.outcome is :used(_))
  claim result.stopped == entries.count(entry => entry.outcome is :stopped(_))
  claim result.unsteady == entries.count(entry => entry.outcome is :unsteady(_))

  var counts = Counts {}
  for entry in entries {
    match entry.outcome {
      :used(_) => counts.used += 1
      :stopped(_) => counts.stopped += 1
      :unsteady(_) => counts.unsteady += 1
      :unreadable(_) => counts.unreadable += 1
    }
  }

  counts
}

pub data Used { file: Str, analysis: read Analysis }

pub spec fn Used.is_among(self, entries: [Entry]) -> Bool {
  any entry in entries {
    entry.name == @file and entry.outcome is :used(analysis) and analysis == @analysis
  }
}

pub spec fn analyses_from(entries: [Entry], sensor: Str) -> [Analysis] {
  entries.filter_map(entry => {
    if entry.outcome is :used(analysis) and analysis.header.sensor == sensor {
      analysis
    } else {
      none
    }
  })
}

pub fn used_from(entries: [Entry], sensor: Str) -> List<Used> {
  claim result.map(each => each.analysis) == analyses_from(entries, sensor)
  claim every each in result {
    each.analysis.header.sensor == sensor and each.is_among(entries)
  }

  claim every entry in entries {
    if entry.outcome is :used(analysis) and analysis.header.sensor == sensor {
      any each in result { each.file == entry.name and each.analysis == analysis }
    }
  }

  var used = List<Used>()
  for entry in entries {
    if entry.outcome is :used(analysis) and analysis.header.sensor == sensor {
      used.push(Used { file: entry.name, analysis })
    }
  }

  used
}

pub fn used_in_week(drive: Drive, entries: [Entry], week: Week) -> List<Used> {
  claim is_week_of(result, drive, entries, week)

  all = drive.sensors.flat_map(sensor => used_from(entries, sensor))
  prove every each in all {
    each.is_among(entries) and drive.sensors.has(each.analysis.header.sensor)
  }

  prove every entry in entries {
    if entry.outcome is :used(analysis) and drive.sensors.has(analysis.header.sensor) {
      any each in all { each.file == entry.name and each.analysis == analysis }
    }
  }

  all.filter(each => week.has(each.analysis.header.date))
}

// These are all of the drive's used readings of the week, and no others.
pub spec fn is_week_of(used: [Used], drive: Drive, entries: [Entry], week: Week) -> Bool {
  (every each in used {
    any entry in entries {
      entry.name == each.file
        and entry.used_on(drive, week) is some(analysis)
        and analysis == each.analysis
    }
  })
    and every entry in entries {
      if entry.used_on(drive, week) is some(analysis) {
        any each in used { each.file == entry.name and each.analysis == analysis }
      }
    }
}
