// Which files are used, and which are stopped, unsteady or unreadable.
import server/scenarios { CommandResult, run_command, write_file }
import ../fixtures { Sample, plant_json }
import ../main { with_plant, write_one_of_each, write_reading }
import ./plants { OneDrive, narrow_band, simple }

test "readings accounts for each file once" with scenarios {
  with_plant(plant_json, () => {
    write_one_of_each()
    expect run_command("readings plant.json in") == CommandResult {
      stdout: """
        File          Outcome
        march/a.csv   used: A, 2025-03-12, 600 rpm, 80% load
        march/b.csv   stopped: 0 rpm
        march/c.csv   unsteady: 600 to 640 rpm
        notes.txt     unreadable: there's no spectrum under hz,mm_s
        second-a.csv  unreadable: it repeats march/a.csv

        5 readings: 1 used, 1 stopped, 1 unsteady, 2 unreadable

        """,
    }
  })
}

test "a second spectrum from the same sensor and time isn't dropped as a copy" with scenarios {
  with_plant(plant_json, () => {
    write_file("in/horizontal.csv", Sample {}.file())
    write_file("in/vertical.csv", Sample { peaks: [(72.0, 5.0)] }.file())
    listed = run_command("list plant.json in").stdout
    expect listed.contains("1  danger   5.00  SAG 1, bearing  72.000  5.000  unknown  vertical.csv")
    expect listed.contains("2 readings: 2 used, 0 stopped, 0 unsteady, 0 unreadable")
  })
}

test "a dead sensor with an offset doesn't pass for a quiet machine" with scenarios {
  with_plant(plant_json, () => {
    write_file("in/a.csv", Sample { peaks: [(0.5, 0.3), (1.0, 0.15)] }.file())
    write_file("in/b.csv", Sample { sensor: "B" }.file())
    listed = run_command("list plant.json in").stdout
    expect not listed.contains("Measured, with no peak")
    expect listed.contains("2 readings: 1 used, 0 stopped, 0 unsteady, 1 unreadable")
  })
}

test "peaks says that a spectrum of faint noise is unreadable" with scenarios {
  with_plant(simple.file(), () => {
    write_reading(Sample { ..narrow_band(25, [(10.5, 0.002), (12.5, 0.0099)]), floor: 0.001 })
    expect run_command("peaks plant.json in/p0625.csv") == CommandResult {
      stdout: "unreadable: the spectrum has no crest of 0.01 mm/s or more, "
        + "though the drive was running\n",
    }
  })
}

test "a running drive's reading needs a peak, or else a crest of min_crest" with scenarios {
  with_plant(OneDrive { ..simple, settings: `"min_crest": 0.3, "multiples": 2` }.file(), () => {
    write_reading(Sample { ..narrow_band(23, [(13.0, 0.3)]), floor: 0.1 })
    write_reading(Sample { ..narrow_band(24, [(13.0, 0.299)]), floor: 0.1 })
    write_reading(narrow_band(25, [(10.0, 0.2)]))
    write_reading(Sample { ..narrow_band(26, []), rpm: 0, floor: 0.001 })
    expect run_command("list plant.json in") == CommandResult {
      stdout: """
        Watch list for the week of Monday 2025-06-23

        Rank  Grade   Score  Component                Hz   mm/s   Growth  Reading
           1  normal   0.04  SAG 1, pinion shaft  10.000  0.200  unknown  p0625.csv

        Measured, with no peak
          SAG 1, pinion bearing

        Readings
          This week: 2 used, 1 stopped, 0 unsteady
          In all, 4 readings: 2 used, 1 stopped, 0 unsteady, 1 unreadable
          Unreadable files may be from any week. The readings command gives the reasons.

        """,
    }
  })
}
