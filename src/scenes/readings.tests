// Which files are used, and which are stopped, unsteady or unreadable.
import server/scenarios { CommandResult, run_command, write_file }
import ../fixtures { Sample, plant_json }
import ../main { with_plant, write_one_of_each, write_reading }
import ./plants { OneDrive, ball_band, narrow_band, one_bearing, simple }

test "readings accounts for each file once" with scenarios {
  with_plant(plant_json, () => {
    write_one_of_each()
    expect run_command("readings plant.json in") == CommandResult {
      stdout: """
        File          Outcome
        march/a.csv   used: A, 2025-03-12, 600 rpm, 80% load
        march/b.csv   stopped: 0 rpm
        march/c.csv   unsteady: 600 to 640 rpm
        notes.txt     unreadable: there's no spectrum under hz,mm_s
        second-a.csv  unreadable: it repeats march/a.csv

        5 readings: 1 used, 1 stopped, 1 unsteady, 2 unreadable

        """,
    }
  })
}

test "a reading at a limit is used, and damage comes before stopped, and that before unsteady"
    with scenarios {
  with_plant(one_bearing.file(), () => {
    running = ball_band(24, [(27.5, 1.0)])
    coasting = Sample { ..ball_band(23, []), rpm: 49.9, is_whole_rpm: false, swing: 20 }
    write_file("in/a.csv", Sample { ..running, date: "2025-06-23", rpm: 50 }.file())
    write_file("in/b.csv", coasting.file())
    write_file("in/c.csv", Sample { ..running, swing: 1.8 }.file())
    write_file("in/d.csv", Sample { ..running, swing: 1.801 }.file())
    write_file("in/e.csv", Sample { ..ball_band(25, []), rpm: 0 }.file().trim_suffix("40,0.02\n"))
    write_file("in/old/f.csv", Sample { ..running, sensor: "X", date: "2025-06-25" }.file())
    expect run_command("readings plant.json in") == CommandResult {
      stdout: """
        File       Outcome
        a.csv      used: P, 2025-06-23, 50 rpm, 80% load
        b.csv      stopped: 49.9 rpm
        c.csv      used: P, 2025-06-24, 180 rpm, 80% load
        d.csv      unsteady: 180 to 181.801 rpm
        e.csv      unreadable: the spectrum has 28 lines, and not 29
        old/f.csv  unreadable: the plant has no sensor named X

        6 readings: 2 used, 1 stopped, 1 unsteady, 2 unreadable

        """,
    }
  })
}

test "a reading is a copy whatever its separator, notes or time zone" with scenarios {
  with_plant(one_bearing.file(), () => {
    sample = Sample { ..ball_band(25, [(27.5, 1.0)]), load: 80.5 }
    in_utc = Sample { ..sample, time: "11:00:00+00:00" }.file()
    chilean = in_utc.replace(",", ";").replace(".", ",").replace("\n", "\r\n")
    write_file("in/a.csv", sample.file())
    write_file("in/b.csv", chilean)
    write_file("in/c.csv", "note\t6\" shaft\n" + sample.file().replace(",", "\t"))
    write_file("in/d.csv", sample.file().replace(",", "|"))
    write_file("in/e.csv", chilean.replace("80,5", "81,5"))
    write_file("in/f.csv", chilean.replace("80,5", "80.5"))
    expect run_command("readings plant.json in") == CommandResult {
      stdout: """
        File   Outcome
        a.csv  used: P, 2025-06-25, 180 rpm, 80.5% load
        b.csv  unreadable: it repeats a.csv
        c.csv  unreadable: it repeats a.csv
        d.csv  unreadable: it repeats a.csv
        e.csv  used: P, 2025-06-25, 180 rpm, 81.5% load
        f.csv  unreadable: load_percent isn't a number

        6 readings: 2 used, 0 stopped, 0 unsteady, 4 unreadable

        """,
    }
  })
}

test "a second spectrum from the same sensor and time isn't dropped as a copy" with scenarios {
  with_plant(plant_json, () => {
    write_file("in/horizontal.csv", Sample {}.file())
    write_file("in/vertical.csv", Sample { peaks: [(72.0, 5.0)] }.file())
    listed = run_command("list plant.json in").stdout
    expect listed.contains("1  danger   5.00  SAG 1, bearing  72.000  5.000  unknown  vertical.csv")
    expect listed.contains("2 readings: 2 used, 0 stopped, 0 unsteady, 0 unreadable")
  })
}

test "a dead sensor with an offset doesn't pass for a quiet machine" with scenarios {
  with_plant(plant_json, () => {
    write_file("in/a.csv", Sample { peaks: [(0.5, 0.3), (1.0, 0.15)] }.file())
    write_file("in/b.csv", Sample { sensor: "B" }.file())
    listed = run_command("list plant.json in").stdout
    expect not listed.contains("Measured, with no peak")
    expect listed.contains("2 readings: 1 used, 0 stopped, 0 unsteady, 1 unreadable")
  })
}

test "peaks says that a spectrum of faint noise is unreadable" with scenarios {
  with_plant(simple.file(), () => {
    write_reading(Sample { ..narrow_band(25, [(10.5, 0.002), (12.5, 0.0099)]), floor: 0.001 })
    expect run_command("peaks plant.json in/p0625.csv") == CommandResult {
      stdout: "unreadable: the spectrum has no crest of 0.01 mm/s or more, "
        + "though the drive was running\n",
    }
  })
}

test "a running drive's reading needs a peak, or else a crest of min_crest" with scenarios {
  with_plant(OneDrive { ..simple, settings: `"min_crest": 0.3, "multiples": 2` }.file(), () => {
    write_reading(Sample { ..narrow_band(23, [(13.0, 0.3)]), floor: 0.1 })
    write_reading(Sample { ..narrow_band(24, [(13.0, 0.299)]), floor: 0.1 })
    write_reading(narrow_band(25, [(10.0, 0.2)]))
    write_reading(Sample { ..narrow_band(26, []), rpm: 0, floor: 0.001 })
    expect run_command("list plant.json in") == CommandResult {
      stdout: """
        Watch list for the week of Monday 2025-06-23

        Rank  Grade   Score  Component                Hz   mm/s   Growth  Reading
           1  normal   0.04  SAG 1, pinion shaft  10.000  0.200  unknown  p0625.csv

        Measured, with no peak
          SAG 1, pinion bearing

        Readings
          This week: 2 used, 1 stopped, 0 unsteady
          In all, 4 readings: 2 used, 1 stopped, 0 unsteady, 1 unreadable
          Unreadable files may be from any week. The readings command gives the reasons.

        """,
    }
  })
}
