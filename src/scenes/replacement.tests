// What a day of replacement changes, and what it leaves alone.
import server/scenarios { CommandResult, run_command, write_file }
import ../fixtures { Sample, plant_json, with_replaced }
import ../main { with_plant, write_one_of_each, write_reading }
import ./plants { Gear, OneDrive, ball_band, geared, mesh_band, near_sideband, two_bearings }

const mesh_and_bearing = OneDrive {
  gear: Gear { fields: `"sidebands": 0` },
  bearings: [near_sideband],
}

fn new_bearing(day: Str) -> Text {
  with_replaced("pinion bearing", day, mesh_and_bearing.file())
}

test "a new bearing grows from its own readings, and the gear keeps its history" with scenarios {
  with_plant(new_bearing("2025-06-10"), () => {
    for day in [3, 5, 9] { write_reading(mesh_band(day, [(18.0, 2.4), (20.0, 1.2)])) }
    write_reading(mesh_band(12, [(18.0, 0.15), (20.0, 1.8)]))
    write_reading(mesh_band(18, [(18.0, 0.16), (20.0, 1.8)]))
    write_reading(mesh_band(25, [(18.0, 0.8), (20.0, 1.8)]))
    expect run_command("list plant.json in") == CommandResult {
      stdout: """
        Watch list for the week of Monday 2025-06-23

        Rank  Grade    Score  Component                  Hz   mm/s  Growth  Reading
           1  growing   4.26  SAG 1, pinion bearing  18.000  0.800   +433%  p0625.csv
           2  growing   0.96  SAG 1, girth gear      20.000  1.800    +50%  p0625.csv

        1. SAG 1, pinion bearing: growing (alert at 1 mm/s, danger at 2.8; replaced on 2025-06-10)
          0.800 mm/s at 18.000 Hz fits 1x outer race at 17.800
            in p0625.csv (P, 2025-06-25, 120 rpm, 80% load)
            +433% from 0.150 mm/s, the median of 2 earlier readings under similar load

        2. SAG 1, girth gear: growing (alert at 2.8 mm/s, danger at 7.1)
          1.800 mm/s at 20.000 Hz fits 1x tooth mesh at 20.000
            in p0625.csv (P, 2025-06-25, 120 rpm, 80% load)
            +50% from 1.200 mm/s, the median of 5 earlier readings under similar load

        Not measured this week
          SAG 1, pinion shaft: rotation
          SAG 1, mill: rotation

        Readings
          This week: 1 used, 0 stopped, 0 unsteady
          In all, 6 readings: 6 used, 0 stopped, 0 unsteady, 0 unreadable

        """,
    }
  })
}

test "a reading late on the day of the change is of the old part" with scenarios {
  with_plant(new_bearing("2025-06-17"), () => {
    write_reading(Sample { ..mesh_band(17, [(18.0, 0.12)]), time: "23:00:00-04:00" })
    write_reading(Sample { ..mesh_band(18, [(18.0, 0.3)]), time: "00:00:00-04:00" })
    write_reading(mesh_band(25, [(18.0, 0.6)]))
    expect run_command("list plant.json in") == CommandResult {
      stdout: """
        Watch list for the week of Monday 2025-06-23

        Rank  Grade    Score  Component                  Hz   mm/s  Growth  Reading
           1  growing   1.20  SAG 1, pinion bearing  18.000  0.600   +100%  p0625.csv

        1. SAG 1, pinion bearing: growing (alert at 1 mm/s, danger at 2.8; replaced on 2025-06-17)
          0.600 mm/s at 18.000 Hz fits 1x outer race at 17.800
            in p0625.csv (P, 2025-06-25, 120 rpm, 80% load)
            +100% from 0.300 mm/s, the median of 1 earlier reading under similar load

        Not measured this week
          SAG 1, pinion shaft: rotation
          SAG 1, mill: rotation

        Measured, with no peak
          SAG 1, girth gear

        Readings
          This week: 1 used, 0 stopped, 0 unsteady
          In all, 3 readings: 3 used, 0 stopped, 0 unsteady, 0 unreadable

        """,
    }
  })
}

test "in the week of the change, both parts count, and only the old has a history" with scenarios {
  with_plant(new_bearing("2025-06-25"), () => {
    write_reading(mesh_band(18, [(18.0, 1.5), (25.0, 0.2)]))
    write_reading(mesh_band(25, [(18.0, 3.0)]))
    write_reading(mesh_band(26, [(25.0, 0.3)]))
    write_reading(mesh_band(27, [(25.0, 1.2)]))
    expect run_command("list plant.json in") == CommandResult {
      stdout: """
        Watch list for the week of Monday 2025-06-23

        Rank  Grade   Score  Component                  Hz   mm/s  Growth  Reading
           1  danger   6.00  SAG 1, pinion bearing  18.000  3.000   +100%  p0625.csv

        1. SAG 1, pinion bearing: danger (alert at 1 mm/s, danger at 2.8; replaced on 2025-06-25)
          3.000 mm/s at 18.000 Hz fits 1x outer race at 17.800
            in p0625.csv (P, 2025-06-25, 120 rpm, 80% load)
            +100% from 1.500 mm/s, the median of 1 earlier reading under similar load
          1.200 mm/s at 25.000 Hz fits 1x inner race at 25.200
            in p0627.csv (P, 2025-06-27, 120 rpm, 80% load)
            no earlier reading with similar load and resolution to compare with

        Not measured this week
          SAG 1, pinion shaft: rotation
          SAG 1, mill: rotation

        Measured, with no peak
          SAG 1, girth gear

        Readings
          This week: 3 used, 0 stopped, 0 unsteady
          In all, 4 readings: 4 used, 0 stopped, 0 unsteady, 0 unreadable

        """,
    }
  })
}

test "a week that ended the day before the change doesn't mention it" with scenarios {
  with_plant(new_bearing("2025-06-23"), () => {
    write_reading(mesh_band(11, [(18.0, 1.5)]))
    write_reading(mesh_band(22, [(18.0, 3.0)]))
    write_reading(mesh_band(25, [(18.0, 0.15)]))
    expect run_command("list plant.json in --week 2025-06-18") == CommandResult {
      stdout: """
        Watch list for the week of Monday 2025-06-16

        Rank  Grade   Score  Component                  Hz   mm/s  Growth  Reading
           1  danger   6.00  SAG 1, pinion bearing  18.000  3.000   +100%  p0622.csv

        1. SAG 1, pinion bearing: danger (alert at 1 mm/s, danger at 2.8)
          3.000 mm/s at 18.000 Hz fits 1x outer race at 17.800
            in p0622.csv (P, 2025-06-22, 120 rpm, 80% load)
            +100% from 1.500 mm/s, the median of 1 earlier reading under similar load

        Not measured this week
          SAG 1, pinion shaft: rotation
          SAG 1, mill: rotation

        Measured, with no peak
          SAG 1, girth gear

        Readings
          This week: 1 used, 0 stopped, 0 unsteady
          In all, 3 readings: 3 used, 0 stopped, 0 unsteady, 0 unreadable

        """,
    }
  })
}

test "a new pair's sidebands start afresh with its mesh" with scenarios {
  with_plant(with_replaced("girth gear", "2025-06-10", geared.file()), () => {
    for day in [4, 9] {
      write_reading(mesh_band(day, [(18.0, 2.5), (20.0, 3.0), (22.0, 2.5)]))
    }

    write_reading(mesh_band(18, [(18.0, 0.2), (20.0, 1.5), (22.0, 0.25)]))
    write_reading(mesh_band(25, [(18.0, 0.6), (20.0, 1.8), (22.0, 0.5)]))
    expect run_command("list plant.json in") == CommandResult {
      stdout: """
        Watch list for the week of Monday 2025-06-23

        Rank  Grade    Score  Component              Hz   mm/s  Growth  Reading
           1  growing   1.80  SAG 1, girth gear  18.000  0.600   +200%  p0625.csv

        1. SAG 1, girth gear: growing (alert at 2.8 mm/s, danger at 7.1; sidebands at 1 and 2.8; replaced on 2025-06-10)
          0.600 mm/s at 18.000 Hz fits 1x tooth mesh - 1x pinion shaft at 18.000
            in p0625.csv (P, 2025-06-25, 120 rpm, 80% load)
            +200% from 0.200 mm/s, the median of 1 earlier reading under similar load
          0.500 mm/s at 22.000 Hz fits 1x tooth mesh + 1x pinion shaft at 22.000
            in p0625.csv (P, 2025-06-25, 120 rpm, 80% load)
            +100% from 0.250 mm/s, the median of 1 earlier reading under similar load
          1.800 mm/s at 20.000 Hz fits 1x tooth mesh at 20.000
            in p0625.csv (P, 2025-06-25, 120 rpm, 80% load)
            +20% from 1.500 mm/s, the median of 1 earlier reading under similar load

        Sidebands
          SAG 1, girth gear, wheel on pinion shaft: 2 peaks about 1x tooth mesh, 1.100 mm/s in all, in p0625.csv
          SAG 1, girth gear, wheel on mill: not measured

        Not measured this week
          SAG 1, pinion shaft: rotation
          SAG 1, mill: rotation

        Readings
          This week: 1 used, 0 stopped, 0 unsteady
          In all, 4 readings: 4 used, 0 stopped, 0 unsteady, 0 unreadable

        """,
    }
  })
}

test "a new part's readings must still be comparable, and a change on Sunday is named"
    with scenarios {
  drive = OneDrive { ..mesh_and_bearing, settings: `"multiples": 1, "history_weeks": 1` }
  new_shaft = with_replaced("pinion shaft", "2025-06-03", drive.file())
  with_plant(with_replaced("girth gear", "2025-06-29", new_shaft), () => {
    write_reading(Sample { ..mesh_band(11, [(2.0, 0.2)]), from_hz: 1.0, top_hz: 4.0 })
    write_reading(Sample { ..mesh_band(16, [(2.0, 0.3)]), load: 60.0, from_hz: 1.0, top_hz: 4.0 })
    write_reading(Sample {
      ..mesh_band(17, [(2.0, 0.4)]),
      resolution: 0.25,
      from_hz: 1.0,
      top_hz: 4.0,
    })

    write_reading(Sample { ..mesh_band(18, [(2.0, 1.0), (20.0, 2.0)]), from_hz: 1.0, top_hz: 21.0 })
    write_reading(Sample { ..mesh_band(25, [(2.0, 2.0), (20.0, 3.0)]), from_hz: 1.0, top_hz: 21.0 })
    expect run_command("list plant.json in") == CommandResult {
      stdout: """
        Watch list for the week of Monday 2025-06-23

        Rank  Grade    Score  Component                Hz   mm/s  Growth  Reading
           1  alert     1.60  SAG 1, girth gear    20.000  3.000    +50%  p0625.csv
           2  growing   0.88  SAG 1, pinion shaft   2.000  2.000   +100%  p0625.csv

        1. SAG 1, girth gear: alert (alert at 2.8 mm/s, danger at 7.1; replaced on 2025-06-29)
          3.000 mm/s at 20.000 Hz fits 1x tooth mesh at 20.000
            in p0625.csv (P, 2025-06-25, 120 rpm, 80% load)
            +50% from 2.000 mm/s, the median of 1 earlier reading under similar load

        2. SAG 1, pinion shaft: growing (alert at 4.5 mm/s, danger at 7.1; replaced on 2025-06-03)
          2.000 mm/s at 2.000 Hz fits 1x rotation at 2.000
            in p0625.csv (P, 2025-06-25, 120 rpm, 80% load)
            +100% from 1.000 mm/s, the median of 1 earlier reading under similar load

        Not measured this week
          SAG 1, mill: rotation
          SAG 1, pinion bearing: inner race

        Readings
          This week: 1 used, 0 stopped, 0 unsteady
          In all, 5 readings: 5 used, 0 stopped, 0 unsteady, 0 unreadable

        """,
    }
  })
}

test "the old part's fault doesn't hide growth on a peak that the new part shares" with scenarios {
  with_plant(with_replaced("inboard bearing", "2025-06-10", two_bearings.file()), () => {
    for day in [21, 28] { write_reading(ball_band(day, [(27.5, 2.4)], month: 5)) }
    for (day, strength) in [(4, 2.4), (11, 0.15), (18, 0.15), (25, 0.8)] {
      write_reading(ball_band(day, [(27.5, strength)]))
    }

    expect run_command("list plant.json in") == CommandResult {
      stdout: """
        Watch list for the week of Monday 2025-06-23

        Rank  Grade    Score  Component                                 Hz   mm/s  Growth  Reading
           1  growing   4.26  Ball 2, inboard bearing (ambiguous)   27.500  0.800   +433%  p0625.csv
           2  growing   4.26  Ball 2, outboard bearing (ambiguous)  27.500  0.800   +433%  p0625.csv

        1. Ball 2, inboard bearing: growing (alert at 1 mm/s, danger at 2.8; replaced on 2025-06-10)
          0.800 mm/s at 27.500 Hz fits 1x outer race at 27.690
            in p0625.csv (P, 2025-06-25, 180 rpm, 80% load)
            +433% from 0.150 mm/s, the median of 2 earlier readings under similar load
            ambiguous: it also fits outboard bearing

        2. Ball 2, outboard bearing: growing (alert at 1 mm/s, danger at 2.8)
          0.800 mm/s at 27.500 Hz fits 1x outer race at 27.720
            in p0625.csv (P, 2025-06-25, 180 rpm, 80% load)
            +433% from 0.150 mm/s, the median of 2 earlier readings under similar load
            ambiguous: it also fits inboard bearing

        Not measured this week
          Ball 2, pinion shaft: rotation

        Readings
          This week: 1 used, 0 stopped, 0 unsteady
          In all, 6 readings: 6 used, 0 stopped, 0 unsteady, 0 unreadable

        """,
    }
  })
}

test "replacing the wrong bearing doesn't clear the one that's failing" with scenarios {
  with_plant(with_replaced("inboard bearing", "2025-06-10", two_bearings.file()), () => {
    for day in [14, 21, 28] { write_reading(ball_band(day, [(27.5, 0.2)], month: 5)) }
    for (day, strength) in [(4, 0.2), (11, 0.6), (18, 0.7), (25, 0.85)] {
      write_reading(ball_band(day, [(27.5, strength)]))
    }

    expect run_command("list plant.json in") == CommandResult {
      stdout: """
        Watch list for the week of Monday 2025-06-23

        Rank  Grade    Score  Component                                 Hz   mm/s  Growth  Reading
           1  growing   3.61  Ball 2, inboard bearing (ambiguous)   27.500  0.850   +325%  p0625.csv
           2  growing   3.61  Ball 2, outboard bearing (ambiguous)  27.500  0.850   +325%  p0625.csv

        1. Ball 2, inboard bearing: growing (alert at 1 mm/s, danger at 2.8; replaced on 2025-06-10)
          0.850 mm/s at 27.500 Hz fits 1x outer race at 27.690
            in p0625.csv (P, 2025-06-25, 180 rpm, 80% load)
            +325% from 0.200 mm/s, the median of 6 earlier readings under similar load
            ambiguous: it also fits outboard bearing

        2. Ball 2, outboard bearing: growing (alert at 1 mm/s, danger at 2.8)
          0.850 mm/s at 27.500 Hz fits 1x outer race at 27.720
            in p0625.csv (P, 2025-06-25, 180 rpm, 80% load)
            +325% from 0.200 mm/s, the median of 6 earlier readings under similar load
            ambiguous: it also fits inboard bearing

        Not measured this week
          Ball 2, pinion shaft: rotation

        Readings
          This week: 1 used, 0 stopped, 0 unsteady
          In all, 7 readings: 7 used, 0 stopped, 0 unsteady, 0 unreadable

        """,
    }
  })
}

test "a history with no median is skipped, and of equal ones, the longer is cited" with scenarios {
  drive = OneDrive { ..two_bearings, settings: `"multiples": 2` }
  with_plant(with_replaced("inboard bearing", "2025-06-12", drive.file()), () => {
    for (day, strength) in [(10, 0.2), (24, 0.4)] {
      write_reading(Sample { ..ball_band(day, [(55.5, strength)]), load: 60.0, top_hz: 57.0 })
    }

    for (day, strength) in [(11, 0.3), (18, 0.3), (25, 0.6)] {
      write_reading(ball_band(day, [(27.5, strength)]))
    }

    expect run_command("list plant.json in") == CommandResult {
      stdout: """
        Watch list for the week of Monday 2025-06-23

        Rank  Grade    Score  Component                                 Hz   mm/s  Growth  Reading
           1  growing   1.20  Ball 2, inboard bearing (ambiguous)   27.500  0.600   +100%  p0625.csv
           2  growing   1.20  Ball 2, outboard bearing (ambiguous)  27.500  0.600   +100%  p0625.csv

        1. Ball 2, inboard bearing: growing (alert at 1 mm/s, danger at 2.8; replaced on 2025-06-12)
          0.600 mm/s at 27.500 Hz fits 1x outer race at 27.690
            in p0625.csv (P, 2025-06-25, 180 rpm, 80% load)
            +100% from 0.300 mm/s, the median of 2 earlier readings under similar load
            ambiguous: it also fits outboard bearing
          0.400 mm/s at 55.500 Hz fits 2x outer race at 55.380
            in p0624.csv (P, 2025-06-24, 180 rpm, 60% load)
            +100% from 0.200 mm/s, the median of 1 earlier reading under similar load
            ambiguous: it also fits outboard bearing

        2. Ball 2, outboard bearing: growing (alert at 1 mm/s, danger at 2.8)
          0.600 mm/s at 27.500 Hz fits 1x outer race at 27.720
            in p0625.csv (P, 2025-06-25, 180 rpm, 80% load)
            +100% from 0.300 mm/s, the median of 2 earlier readings under similar load
            ambiguous: it also fits inboard bearing
          0.400 mm/s at 55.500 Hz fits 2x outer race at 55.440
            in p0624.csv (P, 2025-06-24, 180 rpm, 60% load)
            +100% from 0.200 mm/s, the median of 1 earlier reading under similar load
            ambiguous: it also fits inboard bearing

        Not measured this week
          Ball 2, pinion shaft: rotation

        Readings
          This week: 2 used, 0 stopped, 0 unsteady
          In all, 5 readings: 5 used, 0 stopped, 0 unsteady, 0 unreadable

        """,
    }
  })
}

test "a day of replacement that's no date makes a bad plant file" with scenarios {
  (name, day) = each(("pinion bearing", "2025-02-29"), ("pinion shaft", "10/06/2025"))
  with_plant(with_replaced(name, day, mesh_and_bearing.file()), () => {
    write_reading(mesh_band(25, [(20.0, 1.8)]))
    refused = run_command("list plant.json in")
    expect refused.exit_code == 2 and refused.stdout == ""
    expect refused.stderr.starts_with("millwatch: the plant file: ")
    expect refused.stderr.contains("replaced")
  })
}

test "a replacement changes neither peaks nor readings" with scenarios {
  with_plant(plant_json, () => {
    write_one_of_each()
    command = each("readings plant.json in", "peaks plant.json in/march/a.csv")
    before = run_command(command).stdout
    write_file("plant.json", with_replaced("motor", each("2025-03-11", "2025-03-12")))
    expect run_command(command) == CommandResult { stdout: before }
  })
}
