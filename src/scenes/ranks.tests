// The order of the list, and which peaks it cites.
import server/scenarios { CommandResult, run_command, write_file }
import ../fixtures { Sample, plant_json }
import ../main { with_plant, write_reading }
import ./plants { OneDrive, ball_band, one_bearing, plant_of, two_bearings }

test "the list goes by grade, score, certainty and the plant file's order, across drives"
    with scenarios {
  drives = [
    two_bearings,
    OneDrive { ..one_bearing, name: "Ball 1", stopped_below: 100, sensors: ["Q"] },
    OneDrive { ..one_bearing, name: "Ball 3", sensors: ["R"] },
  ]
  with_plant(plant_of(drives), () => {
    write_reading(ball_band(25, [(27.5, 1.5)]))
    write_reading(Sample { ..ball_band(25, [(27.5, 1.5)]), sensor: "Q" })
    write_reading(Sample { ..ball_band(26, [(27.5, 9.0)]), sensor: "Q", rpm: 99 })
    for (day, race) in [(18, 0.2), (25, 2.0)] {
      write_reading(Sample {
        ..ball_band(day, [(3.0, 7.1), (27.5, race)]),
        sensor: "R",
        from_hz: 2.0,
      })
    }

    expect run_command("list plant.json in") == CommandResult {
      stdout: """
        Watch list for the week of Monday 2025-06-23

        Rank  Grade   Score  Component                                 Hz   mm/s   Growth  Reading
           1  danger   1.57  Ball 3, pinion shaft                   3.000  7.100      +0%  r0625.csv
           2  alert   20.00  Ball 3, inboard bearing               27.500  2.000    +900%  r0625.csv
           3  alert    1.50  Ball 1, inboard bearing               27.500  1.500  unknown  q0625.csv
           4  alert    1.50  Ball 2, inboard bearing (ambiguous)   27.500  1.500  unknown  p0625.csv
           5  alert    1.50  Ball 2, outboard bearing (ambiguous)  27.500  1.500  unknown  p0625.csv

        1. Ball 3, pinion shaft: danger (alert at 4.5 mm/s, danger at 7.1)
          7.100 mm/s at 3.000 Hz fits 1x rotation at 3.000
            in r0625.csv (R, 2025-06-25, 180 rpm, 80% load)
            +0% from 7.100 mm/s, the median of 1 earlier reading under similar load

        2. Ball 3, inboard bearing: alert (alert at 1 mm/s, danger at 2.8)
          2.000 mm/s at 27.500 Hz fits 1x outer race at 27.690
            in r0625.csv (R, 2025-06-25, 180 rpm, 80% load)
            +900% from 0.200 mm/s, the median of 1 earlier reading under similar load

        3. Ball 1, inboard bearing: alert (alert at 1 mm/s, danger at 2.8)
          1.500 mm/s at 27.500 Hz fits 1x outer race at 27.690
            in q0625.csv (Q, 2025-06-25, 180 rpm, 80% load)
            no earlier reading with similar load and resolution to compare with

        4. Ball 2, inboard bearing: alert (alert at 1 mm/s, danger at 2.8)
          1.500 mm/s at 27.500 Hz fits 1x outer race at 27.690
            in p0625.csv (P, 2025-06-25, 180 rpm, 80% load)
            no earlier reading with similar load and resolution to compare with
            ambiguous: it also fits outboard bearing

        5. Ball 2, outboard bearing: alert (alert at 1 mm/s, danger at 2.8)
          1.500 mm/s at 27.500 Hz fits 1x outer race at 27.720
            in p0625.csv (P, 2025-06-25, 180 rpm, 80% load)
            no earlier reading with similar load and resolution to compare with
            ambiguous: it also fits inboard bearing

        Not measured this week
          Ball 2, pinion shaft: rotation
          Ball 1, pinion shaft: rotation

        Readings
          This week: 3 used, 1 stopped, 0 unsteady
          In all, 5 readings: 4 used, 1 stopped, 0 unsteady, 0 unreadable

        """,
    }
  })
}

test "peaks past the fifth are counted" with scenarios {
  with_plant(plant_json, () => {
    frequencies = [4.0, 8.5, 12.5, 61.0, 72.0, 98.0, 40.0, 42.0, 44.0, 46.0, 48.0, 50.0, 52.0]
    write_file("in/a.csv", Sample { peaks: frequencies.map(hz => (hz, 1.5)) }.file())
    listed = run_command("list plant.json in").stdout
    expect listed.contains("\n  and 1 more peak\n") and listed.contains("\n    and 2 more\n")
  })
}

test "the week's strongest peak is cited, though it has no history" with scenarios {
  with_plant(one_bearing.file(), () => {
    write_reading(Sample { ..ball_band(18, [(27.5, 0.3), (35.5, 0.3)]), load: 60.0 })
    write_reading(Sample { ..ball_band(23, [(27.5, 2.9), (35.5, 2.8)]), load: 60.0 })
    write_reading(Sample { ..ball_band(26, [(27.5, 15.0), (35.5, 15.0)]), load: 85.0 })
    write_reading(Sample { ..ball_band(27, [(27.5, 15.0)]), load: 85.0 })
    expect run_command("list plant.json in") == CommandResult {
      stdout: """
        Watch list for the week of Monday 2025-06-23

        Rank  Grade   Score  Component                    Hz   mm/s  Growth  Reading
           1  danger  28.03  Ball 2, inboard bearing  27.500  2.900   +866%  p0623.csv

        1. Ball 2, inboard bearing: danger (alert at 1 mm/s, danger at 2.8)
          2.900 mm/s at 27.500 Hz fits 1x outer race at 27.690
            in p0623.csv (P, 2025-06-23, 180 rpm, 60% load)
            +866% from 0.300 mm/s, the median of 1 earlier reading under similar load
          2.800 mm/s at 35.500 Hz fits 1x inner race at 35.310
            in p0623.csv (P, 2025-06-23, 180 rpm, 60% load)
            +833% from 0.300 mm/s, the median of 1 earlier reading under similar load
          strongest: 15.000 mm/s at 27.500 Hz fits 1x outer race at 27.690
            in p0626.csv (P, 2025-06-26, 180 rpm, 85% load)
            no earlier reading with similar load and resolution to compare with

        Not measured this week
          Ball 2, pinion shaft: rotation

        Readings
          This week: 3 used, 0 stopped, 0 unsteady
          In all, 4 readings: 4 used, 0 stopped, 0 unsteady, 0 unreadable

        """,
    }
  })
}

test "the strongest peak comes after the count of the rest, unless it's cited already"
    with scenarios {
  with_plant(OneDrive { ..two_bearings, settings: `"multiples": 3` }.file(), () => {
    peaks = [(27.5, 0.6), (35.5, 0.5), (55.5, 0.4), (70.5, 0.3), (83.0, 0.9), (106.0, 0.2)]
    write_reading(Sample { ..ball_band(18, [(83.0, 0.9)]), top_hz: 108.0 })
    write_reading(Sample { ..ball_band(25, peaks), top_hz: 108.0 })
    expect run_command("list plant.json in") == CommandResult {
      stdout: """
        Watch list for the week of Monday 2025-06-23

        Rank  Grade    Score  Component                                 Hz   mm/s  Growth  Reading
           1  growing   3.60  Ball 2, inboard bearing (ambiguous)   27.500  0.600   +500%  p0625.csv
           2  growing   3.60  Ball 2, outboard bearing (ambiguous)  27.500  0.600   +500%  p0625.csv

        1. Ball 2, inboard bearing: growing (alert at 1 mm/s, danger at 2.8)
          0.600 mm/s at 27.500 Hz fits 1x outer race at 27.690
            in p0625.csv (P, 2025-06-25, 180 rpm, 80% load)
            +500% from under 0.100 mm/s, the median of 1 earlier reading under similar load
            ambiguous: it also fits outboard bearing
          0.500 mm/s at 35.500 Hz fits 1x inner race at 35.310
            in p0625.csv (P, 2025-06-25, 180 rpm, 80% load)
            +400% from under 0.100 mm/s, the median of 1 earlier reading under similar load
          0.400 mm/s at 55.500 Hz fits 2x outer race at 55.380
            in p0625.csv (P, 2025-06-25, 180 rpm, 80% load)
            +300% from under 0.100 mm/s, the median of 1 earlier reading under similar load
            ambiguous: it also fits outboard bearing
          0.300 mm/s at 70.500 Hz fits 2x inner race at 70.620
            in p0625.csv (P, 2025-06-25, 180 rpm, 80% load)
            +200% from under 0.100 mm/s, the median of 1 earlier reading under similar load
          0.200 mm/s at 106.000 Hz fits 3x inner race at 105.930
            in p0625.csv (P, 2025-06-25, 180 rpm, 80% load)
            +100% from under 0.100 mm/s, the median of 1 earlier reading under similar load
          and 1 more peak
          strongest: 0.900 mm/s at 83.000 Hz fits 3x outer race at 83.070
            in p0625.csv (P, 2025-06-25, 180 rpm, 80% load)
            +0% from 0.900 mm/s, the median of 1 earlier reading under similar load
            ambiguous: it also fits outboard bearing

        2. Ball 2, outboard bearing: growing (alert at 1 mm/s, danger at 2.8)
          0.600 mm/s at 27.500 Hz fits 1x outer race at 27.720
            in p0625.csv (P, 2025-06-25, 180 rpm, 80% load)
            +500% from under 0.100 mm/s, the median of 1 earlier reading under similar load
            ambiguous: it also fits inboard bearing
          0.400 mm/s at 55.500 Hz fits 2x outer race at 55.440
            in p0625.csv (P, 2025-06-25, 180 rpm, 80% load)
            +300% from under 0.100 mm/s, the median of 1 earlier reading under similar load
            ambiguous: it also fits inboard bearing
          0.900 mm/s at 83.000 Hz fits 3x outer race at 83.160
            in p0625.csv (P, 2025-06-25, 180 rpm, 80% load)
            +0% from 0.900 mm/s, the median of 1 earlier reading under similar load
            ambiguous: it also fits inboard bearing

        Not measured this week
          Ball 2, pinion shaft: rotation

        Readings
          This week: 1 used, 0 stopped, 0 unsteady
          In all, 2 readings: 2 used, 0 stopped, 0 unsteady, 0 unreadable

        """,
    }
  })
}
