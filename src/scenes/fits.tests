// Which frequencies a peak fits, with a speed in tenths or in whole rpm.
import server/scenarios { CommandResult, run_command, write_file }
import ../fixtures { Sample, plant_json }
import ../main { with_plant, write_reading }
import ../model
import ./plants { Gear, OneDrive, ball_gears, fine_band, narrow_band }

test "peaks names all that each peak fits" with scenarios {
  with_plant(plant_json, () => {
    write_file("a.csv", Sample { peaks: [(30.0, 0.9999), (50.0, 2.0), (72.5, 0.4)] }.file())
    expect run_command("peaks plant.json a.csv") == CommandResult {
      stdout: """
        used: A, 2025-03-12, 600 rpm, 80% load

            Hz   mm/s  Verdict    Fits
        30.000  0.999  ambiguous  motor: 3x rotation at 30.000; bearing: 1x roller at 30.500
        50.000  2.000  unmatched
        72.500  0.400  matched    bearing: 1x outer race at 72.000

        """,
    }
  })
}

test "peaks names the components of the reading's own drive" with scenarios {
  with_plant(model.two_drives_json, () => {
    write_file("c.csv", Sample { sensor: "C", rpm: 900, peaks: [(15.0, 1.0), (61.5, 2.0)] }.file())
    expect run_command("peaks plant.json c.csv").stdout == """
      used: C, 2025-03-12, 900 rpm, 80% load

          Hz   mm/s  Verdict  Fits
      15.000  1.000  matched  pinion: 1x rotation at 15.000
      61.500  2.000  matched  inboard: 1x inner race at 61.500

      """
  })
}

test "peaks says why there's nothing to match" with scenarios {
  with_plant(plant_json, () => {
    write_file("unsteady.csv", Sample { swing: 40 }.file())
    write_file("quiet.csv", Sample { peaks: [(10.0, 0.02)] }.file())
    write_file("escape.csv", Sample { sensor: "\u{1b}[2J" }.file())
    expect run_command("peaks plant.json unsteady.csv").stdout == "unsteady: 600 to 640 rpm\n"
    expect run_command("peaks plant.json quiet.csv").stdout.ends_with("\n\nIt has no peaks.\n")
    expect run_command("peaks plant.json escape.csv").stdout
      == "unreadable: the plant has no sensor named \u{fffd}[2J\n"
    expect run_command("peaks plant.json missing.csv").exit_code == 2
  })
}

// With 23 and 69 teeth at 900 rpm, the mill turns at exactly 5 Hz.
test "a peak exactly one resolution from a geared shaft's frequency fits it too" with scenarios {
  with_plant(plant_json.replace("184", "69").replace("0.42", "0.4"), () => {
    write_file("a.csv", Sample { rpm: 900, peaks: [(5.5, 8.0)] }.file())
    expect run_command("peaks plant.json a.csv").stdout.lines().last()
      == "5.500  8.000  ambiguous  mill: 1x rotation at 5.000; bearing: 1x cage at 6.000"
  })
}

test "a peak fits at one resolution, and not a millionth of a Hz further" with scenarios {
  drive = OneDrive {
    settings: `"multiples": 2`,
    gear: Gear { pinion_teeth: 23, mill_teeth: 69, fields: `"sidebands": 0` },
  }

  with_plant(drive.file().replace("pinion shaft", "motor"), () => {
    peaks = [(5.5, 8.0), (10.5, 2.0), (14.5, 1.0), (15.0, 1.0), (15.5, 1.0)]
    sample = Sample { ..narrow_band(25, peaks), rpm: 900, from_hz: 3.0, top_hz: 18.0 }
    write_file("in/p0625.csv", sample.file().replace("10.5,", "10.500001,"))
    expect run_command("peaks plant.json in/p0625.csv") == CommandResult {
      stdout: """
        used: P, 2025-06-25, 900 rpm, 80% load

            Hz   mm/s  Verdict    Fits
         5.500  8.000  matched    mill: 1x rotation at 5.000
        10.500  2.000  unmatched
        15.000  1.000  matched    motor: 1x rotation at 15.000

        """,
    }
  })
}

test "only a speed that's written with no point allows for half an rpm" with scenarios {
  with_plant(ball_gears(0).file(), () => {
    write_reading(fine_band(18, 0.025, [(63.0, 1.0), (63.2, 2.0)]))
    write_reading(fine_band(24, 0.025, [(63.2, 9.0)]))
    last = fine_band(25, 0.025, [(62.775, 8.0), (63.2, 3.0)])
    write_reading(Sample { ..last, is_whole_rpm: true })
    expect run_command("list plant.json in") == CommandResult {
      stdout: """
        Watch list for the week of Monday 2025-06-23

        Rank  Grade  Score  Component               Hz   mm/s  Growth  Reading
           1  alert   3.21  Ball 2, girth gear  63.200  3.000   +200%  p0625.csv

        1. Ball 2, girth gear: alert (alert at 2.8 mm/s, danger at 7.1)
          3.000 mm/s at 63.200 Hz fits 1x tooth mesh at 63.000
            in p0625.csv (P, 2025-06-25, 180 rpm, 80% load)
            +200% from 1.000 mm/s, the median of 1 earlier reading under similar load

        Peaks that fit no component
          P, in p0624.csv
            9.000 mm/s at 63.200 Hz

        Not measured this week
          Ball 2, pinion shaft: rotation
          Ball 2, mill: rotation

        Readings
          This week: 2 used, 0 stopped, 0 unsteady
          In all, 3 readings: 3 used, 0 stopped, 0 unsteady, 0 unreadable

        """,
    }
  })
}

test "a steady mesh isn't taken for a sideband when the speed is in whole rpm" with scenarios {
  with_plant(ball_gears(3).file(), () => {
    for (day, mesh) in [(11, 62.875), (18, 62.875), (25, 63.1875)] {
      band = fine_band(day, 0.0625, [(62.375, 0.3), (mesh, 1.5), (63.625, 0.3)])
      write_reading(Sample { ..band, is_whole_rpm: true })
    }

    expect run_command("list plant.json in") == CommandResult {
      stdout: """
        Watch list for the week of Monday 2025-06-23

        Rank  Grade   Score  Component               Hz   mm/s  Growth  Reading
           1  normal   0.53  Ball 2, girth gear  63.188  1.500     +0%  p0625.csv

        Sidebands
          Ball 2, girth gear, wheel on pinion shaft: not measured
          Ball 2, girth gear, wheel on mill: 2 peaks about 1x tooth mesh, 0.600 mm/s in all, in p0625.csv

        Not measured this week
          Ball 2, pinion shaft: rotation
          Ball 2, mill: rotation

        Readings
          This week: 1 used, 0 stopped, 0 unsteady
          In all, 3 readings: 3 used, 0 stopped, 0 unsteady, 0 unreadable

        """,
    }
  })
}

test "of two copies written as 180.0 and 180, the first by name decides the reach" with scenarios {
  with_plant(ball_gears(0).file(), () => {
    sample = fine_band(25, 0.025, [(63.2, 3.0)])
    write_file("in/a.csv", sample.file())
    write_file("in/b.csv", Sample { ..sample, is_whole_rpm: true }.file())
    expect run_command("list plant.json in") == CommandResult {
      stdout: """
        Watch list for the week of Monday 2025-06-23

        No component is ranked.

        Peaks that fit no component
          P, in a.csv
            3.000 mm/s at 63.200 Hz

        Not measured this week
          Ball 2, pinion shaft: rotation
          Ball 2, mill: rotation

        Measured, with no peak
          Ball 2, girth gear

        Readings
          This week: 1 used, 0 stopped, 0 unsteady
          In all, 2 readings: 1 used, 0 stopped, 0 unsteady, 1 unreadable
          Unreadable files may be from any week. The readings command gives the reasons.

        """,
    }
  })
}
