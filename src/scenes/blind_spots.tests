// What the list says of silent sensors, and of strong lines that aren't peaks.
import server/scenarios { CommandResult, run_command }
import ../fixtures { Sample }
import ../main { with_plant, write_reading }
import ./plants { OneDrive, narrow_band, simple }

test "one sensor doesn't vouch for a drive whose other sensor is silent" with scenarios {
  with_plant(OneDrive { ..simple, sensors: ["P", "G"] }.file(), () => {
    write_reading(narrow_band(18, [(12.0, 4.0)]))
    write_reading(Sample { ..narrow_band(25, [(10.0, 0.9)]), sensor: "G" })
    expect run_command("list plant.json in") == CommandResult {
      stdout: """
        Watch list for the week of Monday 2025-06-23

        Rank  Grade   Score  Component                Hz   mm/s   Growth  Reading
           1  normal   0.20  SAG 1, pinion shaft  10.000  0.900  unknown  g0625.csv

        Not measured this week
          SAG 1, pinion shaft: no used reading from P
          SAG 1, pinion bearing: no used reading from P

        Sensors with no used reading this week
          P: the last was on 2025-06-18

        Readings
          This week: 1 used, 0 stopped, 0 unsteady
          In all, 2 readings: 2 used, 0 stopped, 0 unsteady, 0 unreadable

        """,
    }
  })
}

test "silent sensors are named in the plant file's order" with scenarios {
  with_plant(OneDrive { ..simple, sensors: ["Q", "P", "G"] }.file(), () => {
    write_reading(narrow_band(25, [(12.0, 4.0)]))
    listed = run_command("list plant.json in").stdout
    expect listed.contains("1  danger   4.00  SAG 1, pinion bearing")
    expect listed.contains("\n  SAG 1, pinion bearing: no used reading from Q, G\n")
  })
}

test "a cut cable's noise doesn't vouch for a bearing" with scenarios {
  with_plant(OneDrive { ..simple, sensors: ["P", "G"] }.file(), () => {
    write_reading(narrow_band(18, [(12.0, 4.0)]))
    write_reading(Sample { ..narrow_band(25, [(10.5, 0.002), (12.5, 0.0099)]), floor: 0.001 })
    write_reading(Sample { ..narrow_band(25, [(10.5, 0.03)]), sensor: "G" })
    expect run_command("list plant.json in") == CommandResult {
      stdout: """
        Watch list for the week of Monday 2025-06-23

        No component is ranked.

        Not measured this week
          SAG 1, pinion shaft: no used reading from P
          SAG 1, pinion bearing: no used reading from P

        Sensors with no used reading this week
          P: the last was on 2025-06-18

        Readings
          This week: 1 used, 0 stopped, 0 unsteady
          In all, 3 readings: 2 used, 0 stopped, 0 unsteady, 1 unreadable
          Unreadable files may be from any week. The readings command gives the reasons.

        """,
    }
  })
}

test "a strong line on the side of a stronger crest is named" with scenarios {
  with_plant(simple.file(), () => {
    write_reading(narrow_band(25, [(12.0, 3.0), (12.5, 3.2), (13.0, 3.4)]))
    expect run_command("list plant.json in") == CommandResult {
      stdout: """
        Watch list for the week of Monday 2025-06-23

        No component is ranked.

        Strong, with no peak
          SAG 1, pinion bearing: 3.200 mm/s near 1x outer race at 12.000, in p0625.csv

        Peaks that fit no component
          P, in p0625.csv
            3.400 mm/s at 13.000 Hz

        Measured, with no peak
          SAG 1, pinion shaft

        Readings
          This week: 1 used, 0 stopped, 0 unsteady
          In all, 1 reading: 1 used, 0 stopped, 0 unsteady, 0 unreadable

        """,
    }
  })
}

test "a line at half the alert level on a risen floor is named, beside a weaker peak's rank"
    with scenarios {
  with_plant(simple.file(), () => {
    write_reading(narrow_band(24, [(12.0, 0.4)]))
    write_reading(Sample { ..narrow_band(25, [(12.0, 0.5), (14.0, 0.5)]), floor: 0.2 })
    write_reading(Sample { ..narrow_band(26, [(9.0, 2.3), (9.5, 2.249), (12.0, 0.5)]), floor: 0.2 })
    expect run_command("list plant.json in") == CommandResult {
      stdout: """
        Watch list for the week of Monday 2025-06-23

        Rank  Grade   Score  Component                  Hz   mm/s   Growth  Reading
           1  normal   0.40  SAG 1, pinion bearing  12.000  0.400  unknown  p0624.csv

        Strong, with no peak
          SAG 1, pinion bearing: 0.500 mm/s near 1x outer race at 12.000, in p0625.csv

        Measured, with no peak
          SAG 1, pinion shaft

        Readings
          This week: 3 used, 0 stopped, 0 unsteady
          In all, 3 readings: 3 used, 0 stopped, 0 unsteady, 0 unreadable

        """,
    }
  })
}
