// What a peak's growth is measured from.
import server/scenarios { CommandResult, run_command, write_file }
import ../fixtures { Sample, plant_json }
import ../main { with_plant, write_reading }
import ./plants {
  OneDrive, ball_band, ball_gears, caged, fine_band, narrow_band, one_bearing, simple, slow_band,
}

test "a peak that never changed isn't growing for any component that it fits" with scenarios {
  with_plant(caged.file(), () => {
    write_reading(slow_band(18, 180, 2.0, [0.02, 0.02, 0.02, 0.45, 0.9, 0.45, 0.02]))
    write_reading(slow_band(25, 172, 2.0, [0.02, 0.02, 0.45, 0.9, 0.45, 0.02, 0.02]))
    expect run_command("list plant.json in") == CommandResult {
      stdout: """
        Watch list for the week of Monday 2025-06-23

        Rank  Grade   Score  Component                             Hz   mm/s  Growth  Reading
           1  normal   0.90  SAG 1, pinion bearing (ambiguous)  2.750  0.900     +0%  p0625.csv
           2  normal   0.20  SAG 1, pinion shaft (ambiguous)    2.750  0.900     +0%  p0625.csv

        Not measured this week
          SAG 1, pinion bearing: outer race, inner race, cage

        Readings
          This week: 1 used, 0 stopped, 0 unsteady
          In all, 2 readings: 2 used, 0 stopped, 0 unsteady, 0 unreadable

        """,
    }
  })
}

test "an ambiguous peak that grew shows the same growth for both components" with scenarios {
  with_plant(caged.file(), () => {
    write_reading(slow_band(18, 180, 2.0, [0.02, 0.02, 0.02, 0.3, 0.6, 0.3, 0.02]))
    write_reading(slow_band(25, 172, 2.0, [0.02, 0.02, 0.45, 0.9, 0.45, 0.02, 0.02]))
    expect run_command("list plant.json in") == CommandResult {
      stdout: """
        Watch list for the week of Monday 2025-06-23

        Rank  Grade    Score  Component                             Hz   mm/s  Growth  Reading
           1  growing   1.35  SAG 1, pinion bearing (ambiguous)  2.750  0.900    +50%  p0625.csv
           2  growing   0.30  SAG 1, pinion shaft (ambiguous)    2.750  0.900    +50%  p0625.csv

        1. SAG 1, pinion bearing: growing (alert at 1 mm/s, danger at 2.8)
          0.900 mm/s at 2.750 Hz fits 2x cage at 2.505
            in p0625.csv (P, 2025-06-25, 172 rpm, 80% load)
            +50% from 0.600 mm/s, the median of 1 earlier reading under similar load
            ambiguous: it also fits pinion shaft

        2. SAG 1, pinion shaft: growing (alert at 4.5 mm/s, danger at 7.1)
          0.900 mm/s at 2.750 Hz fits 1x rotation at 2.867
            in p0625.csv (P, 2025-06-25, 172 rpm, 80% load)
            +50% from 0.600 mm/s, the median of 1 earlier reading under similar load
            ambiguous: it also fits pinion bearing

        Not measured this week
          SAG 1, pinion bearing: outer race, inner race, cage

        Readings
          This week: 1 used, 0 stopped, 0 unsteady
          In all, 2 readings: 2 used, 0 stopped, 0 unsteady, 0 unreadable

        """,
    }
  })
}

test "a peak that fits two frequencies of one component takes the higher median" with scenarios {
  with_plant(caged.file().replace(`"cage": 0.437`, `"roller": 4.2`), () => {
    write_reading(slow_band(18, 180, 24.25, [0.02, 0.02, 0.8, 0.02, 0.02, 0.02, 0.02, 0.02]))
    write_reading(slow_band(25, 172, 23.25, [0.02, 0.02, 0.02, 0.8, 0.02, 0.02, 0.02]))
    expect run_command("list plant.json in") == CommandResult {
      stdout: """
        Watch list for the week of Monday 2025-06-23

        Rank  Grade   Score  Component                  Hz   mm/s  Growth  Reading
           1  normal   0.80  SAG 1, pinion bearing  24.000  0.800     +0%  p0625.csv

        Not measured this week
          SAG 1, pinion shaft: rotation
          SAG 1, pinion bearing: inner race, roller

        Readings
          This week: 1 used, 0 stopped, 0 unsteady
          In all, 2 readings: 2 used, 0 stopped, 0 unsteady, 0 unreadable

        """,
    }
  })
}

test "the baseline is the highest median, and not the median of each reading's highest"
    with scenarios {
  with_plant(caged.file(), () => {
    write_reading(slow_band(16, 180, 2.0, [0.02, 0.02, 0.9, 0.02, 0.2, 0.02, 0.02]))
    write_reading(slow_band(17, 180, 2.0, [0.02, 0.02, 0.2, 0.02, 0.9, 0.02, 0.02]))
    write_reading(slow_band(18, 180, 2.0, [0.02, 0.02, 0.3, 0.02, 0.5, 0.02, 0.02]))
    write_reading(slow_band(19, 180, 2.0, [0.02, 0.02, 0.02, 0.02, 0.2, 0.02, 0.02], load: 60.0))
    write_reading(slow_band(25, 172, 2.0, [0.02, 0.02, 0.45, 0.9, 0.45, 0.02, 0.02]))
    expect run_command("list plant.json in") == CommandResult {
      stdout: """
        Watch list for the week of Monday 2025-06-23

        Rank  Grade    Score  Component                             Hz   mm/s  Growth  Reading
           1  growing   1.62  SAG 1, pinion bearing (ambiguous)  2.750  0.900    +80%  p0625.csv
           2  growing   0.36  SAG 1, pinion shaft (ambiguous)    2.750  0.900    +80%  p0625.csv

        1. SAG 1, pinion bearing: growing (alert at 1 mm/s, danger at 2.8)
          0.900 mm/s at 2.750 Hz fits 2x cage at 2.505
            in p0625.csv (P, 2025-06-25, 172 rpm, 80% load)
            +80% from 0.500 mm/s, the median of 3 earlier readings under similar load
            ambiguous: it also fits pinion shaft

        2. SAG 1, pinion shaft: growing (alert at 4.5 mm/s, danger at 7.1)
          0.900 mm/s at 2.750 Hz fits 1x rotation at 2.867
            in p0625.csv (P, 2025-06-25, 172 rpm, 80% load)
            +80% from 0.500 mm/s, the median of 3 earlier readings under similar load
            ambiguous: it also fits pinion bearing

        Not measured this week
          SAG 1, pinion bearing: outer race, inner race, cage

        Readings
          This week: 1 used, 0 stopped, 0 unsteady
          In all, 5 readings: 5 used, 0 stopped, 0 unsteady, 0 unreadable

        """,
    }
  })
}

test "a frequency that no comparable reading covered is left out of the baseline" with scenarios {
  with_plant(caged.file(), () => {
    write_reading(slow_band(18, 180, 2.5, [0.02, 0.3, 0.6, 0.3, 0.02]))
    write_reading(slow_band(25, 172, 2.0, [0.02, 0.02, 0.45, 0.9, 0.45, 0.02, 0.02]))
    expect run_command("list plant.json in") == CommandResult {
      stdout: """
        Watch list for the week of Monday 2025-06-23

        Rank  Grade    Score  Component                             Hz   mm/s  Growth  Reading
           1  growing   1.35  SAG 1, pinion bearing (ambiguous)  2.750  0.900    +50%  p0625.csv
           2  growing   0.30  SAG 1, pinion shaft (ambiguous)    2.750  0.900    +50%  p0625.csv

        1. SAG 1, pinion bearing: growing (alert at 1 mm/s, danger at 2.8)
          0.900 mm/s at 2.750 Hz fits 2x cage at 2.505
            in p0625.csv (P, 2025-06-25, 172 rpm, 80% load)
            +50% from 0.600 mm/s, the median of 1 earlier reading under similar load
            ambiguous: it also fits pinion shaft

        2. SAG 1, pinion shaft: growing (alert at 4.5 mm/s, danger at 7.1)
          0.900 mm/s at 2.750 Hz fits 1x rotation at 2.867
            in p0625.csv (P, 2025-06-25, 172 rpm, 80% load)
            +50% from 0.600 mm/s, the median of 1 earlier reading under similar load
            ambiguous: it also fits pinion bearing

        Not measured this week
          SAG 1, pinion bearing: outer race, inner race, cage

        Readings
          This week: 1 used, 0 stopped, 0 unsteady
          In all, 2 readings: 2 used, 0 stopped, 0 unsteady, 0 unreadable

        """,
    }
  })
}

test "of equal medians, the one from more readings is cited" with scenarios {
  with_plant(caged.file(), () => {
    write_reading(slow_band(17, 180, 2.5, [0.02, 1.5, 3.0, 1.5, 0.02]))
    write_reading(slow_band(18, 172, 2.0, [0.02, 0.02, 1.5, 3.0, 1.5, 0.02, 0.02]))
    write_reading(slow_band(25, 172, 2.0, [0.02, 0.02, 1.5, 3.0, 1.5, 0.02, 0.02]))
    expect run_command("list plant.json in") == CommandResult {
      stdout: """
        Watch list for the week of Monday 2025-06-23

        Rank  Grade   Score  Component                             Hz   mm/s  Growth  Reading
           1  danger   3.00  SAG 1, pinion bearing (ambiguous)  2.750  3.000     +0%  p0625.csv
           2  normal   0.66  SAG 1, pinion shaft (ambiguous)    2.750  3.000     +0%  p0625.csv

        1. SAG 1, pinion bearing: danger (alert at 1 mm/s, danger at 2.8)
          3.000 mm/s at 2.750 Hz fits 2x cage at 2.505
            in p0625.csv (P, 2025-06-25, 172 rpm, 80% load)
            +0% from 3.000 mm/s, the median of 2 earlier readings under similar load
            ambiguous: it also fits pinion shaft

        Not measured this week
          SAG 1, pinion bearing: outer race, inner race, cage

        Readings
          This week: 1 used, 0 stopped, 0 unsteady
          In all, 3 readings: 3 used, 0 stopped, 0 unsteady, 0 unreadable

        """,
    }
  })
}

test "a strong peak doesn't hide the growth of a separate one beside it" with scenarios {
  with_plant(caged.file(), () => {
    write_reading(slow_band(18, 180, 2.0, [0.02, 0.02, 0.2, 0.02, 0.9, 0.02, 0.02]))
    write_reading(slow_band(25, 180, 2.0, [0.02, 0.02, 0.6, 0.02, 0.9, 0.02, 0.02]))
    expect run_command("list plant.json in") == CommandResult {
      stdout: """
        Watch list for the week of Monday 2025-06-23

        Rank  Grade    Score  Component                 Hz   mm/s  Growth  Reading
           1  growing   1.80  SAG 1, pinion bearing  2.500  0.600   +200%  p0625.csv
           2  normal    0.20  SAG 1, pinion shaft    3.000  0.900     +0%  p0625.csv

        1. SAG 1, pinion bearing: growing (alert at 1 mm/s, danger at 2.8)
          0.600 mm/s at 2.500 Hz fits 2x cage at 2.622
            in p0625.csv (P, 2025-06-25, 180 rpm, 80% load)
            +200% from 0.200 mm/s, the median of 1 earlier reading under similar load

        Not measured this week
          SAG 1, pinion bearing: outer race, inner race, cage

        Readings
          This week: 1 used, 0 stopped, 0 unsteady
          In all, 2 readings: 2 used, 0 stopped, 0 unsteady, 0 unreadable

        """,
    }
  })
}

test "a peak that's at its alert level but under min_peak isn't shown as falling" with scenarios {
  with_plant(plant_json.replace(`"multiples": 3`, `"min_peak": 1.5`), () => {
    write_file("in/a.csv", Sample { date: "2025-03-05", peaks: [(72.0, 0.3)] }.file())
    write_file("in/b.csv", Sample { peaks: [(72.0, 1.2)] }.file())
    listed = run_command("list plant.json in").stdout
    expect listed.contains("1  alert   1.20  SAG 1, bearing  72.000  1.200     +0%  b.csv")
    expect listed.contains("+0% from under 1.500 mm/s")
  })
}

test "coarser readings in the history don't hide a bearing's growth" with scenarios {
  with_plant(simple.file(), () => {
    write_reading(Sample { ..narrow_band(16, [(12.0, 0.2), (13.0, 2.0)]), resolution: 1.0 })
    write_reading(Sample { ..narrow_band(17, [(12.0, 0.2), (13.0, 2.0)]), resolution: 1.0 })
    write_reading(Sample { ..narrow_band(18, [(12.125, 0.2)]), resolution: 0.625, top_hz: 14.625 })
    write_reading(narrow_band(25, [(12.0, 0.8), (13.0, 2.0)]))
    expect run_command("list plant.json in") == CommandResult {
      stdout: """
        Watch list for the week of Monday 2025-06-23

        Rank  Grade    Score  Component                  Hz   mm/s  Growth  Reading
           1  growing   3.20  SAG 1, pinion bearing  12.000  0.800   +300%  p0625.csv

        1. SAG 1, pinion bearing: growing (alert at 1 mm/s, danger at 2.8)
          0.800 mm/s at 12.000 Hz fits 1x outer race at 12.000
            in p0625.csv (P, 2025-06-25, 600 rpm, 80% load)
            +300% from 0.200 mm/s, the median of 1 earlier reading under similar load

        Peaks that fit no component
          P, in p0625.csv
            2.000 mm/s at 13.000 Hz

        Measured, with no peak
          SAG 1, pinion shaft

        Readings
          This week: 1 used, 0 stopped, 0 unsteady
          In all, 4 readings: 4 used, 0 stopped, 0 unsteady, 0 unreadable

        """,
    }
  })
}

test "a coarser reading this week doesn't make a steady machine look growing" with scenarios {
  with_plant(OneDrive { ..simple, sensors: ["Q", "P", "G"] }.file(), () => {
    write_reading(Sample {
      ..narrow_band(18, [(12.0, 0.2), (13.0, 0.9)]),
      from_hz: 11.0,
      top_hz: 16.0,
    })

    write_reading(Sample {
      ..narrow_band(25, [(12.0, 0.2), (13.0, 0.9)]),
      resolution: 1.0,
      from_hz: 11.0,
      top_hz: 16.0,
    })

    expect run_command("list plant.json in") == CommandResult {
      stdout: """
        Watch list for the week of Monday 2025-06-23

        Rank  Grade   Score  Component                  Hz   mm/s   Growth  Reading
           1  normal   0.90  SAG 1, pinion bearing  13.000  0.900  unknown  p0625.csv

        Not measured this week
          SAG 1, pinion shaft: rotation
          SAG 1, pinion bearing: no used reading from Q, G

        Sensors with no used reading this week
          Q: none earlier either
          G: none earlier either

        Readings
          This week: 1 used, 0 stopped, 0 unsteady
          In all, 2 readings: 2 used, 0 stopped, 0 unsteady, 0 unreadable

        """,
    }
  })
}

test "a week that's read often counts once in the baseline" with scenarios {
  with_plant(one_bearing.file(), () => {
    write_reading(ball_band(28, [(27.5, 0.3)], month: 5))
    for (day, strength) in [(2, 0.2), (8, 0.7), (9, 0.25), (25, 0.85)] {
      write_reading(ball_band(day, [(27.5, strength)]))
    }

    for day in [16, 18, 20, 22] { write_reading(ball_band(day, [(27.5, 0.6)])) }
    expect run_command("list plant.json in") == CommandResult {
      stdout: """
        Watch list for the week of Monday 2025-06-23

        Rank  Grade    Score  Component                    Hz   mm/s  Growth  Reading
           1  growing   2.89  Ball 2, inboard bearing  27.500  0.850   +240%  p0625.csv

        1. Ball 2, inboard bearing: growing (alert at 1 mm/s, danger at 2.8)
          0.850 mm/s at 27.500 Hz fits 1x outer race at 27.690
            in p0625.csv (P, 2025-06-25, 180 rpm, 80% load)
            +240% from 0.250 mm/s, the median of 8 earlier readings under similar load

        Not measured this week
          Ball 2, pinion shaft: rotation

        Readings
          This week: 1 used, 0 stopped, 0 unsteady
          In all, 9 readings: 9 used, 0 stopped, 0 unsteady, 0 unreadable

        """,
    }
  })
}

// README.md gives this limit.
test "earlier readings in whole rpm put the mesh into a close sideband's baseline" with scenarios {
  with_plant(ball_gears(3).file(), () => {
    for day in [11, 18] {
      write_reading(Sample { ..fine_band(day, 0.0625, [(63.0, 1.5)]), is_whole_rpm: true })
    }

    write_reading(fine_band(25, 0.0625, [(62.8125, 0.8), (63.0, 1.5), (63.1875, 1.2)]))
    expect run_command("list plant.json in") == CommandResult {
      stdout: """
        Watch list for the week of Monday 2025-06-23

        Rank  Grade  Score  Component               Hz   mm/s  Growth  Reading
           1  alert   1.20  Ball 2, girth gear  63.188  1.200    -20%  p0625.csv

        1. Ball 2, girth gear: alert (alert at 2.8 mm/s, danger at 7.1; sidebands at 1 and 2.8)
          1.200 mm/s at 63.188 Hz fits 1x tooth mesh + 1x mill at 63.211
            in p0625.csv (P, 2025-06-25, 180 rpm, 80% load)
            -20% from 1.500 mm/s, the median of 2 earlier readings under similar load
          0.800 mm/s at 62.813 Hz fits 1x tooth mesh - 1x mill at 62.789
            in p0625.csv (P, 2025-06-25, 180 rpm, 80% load)
            -46% from 1.500 mm/s, the median of 2 earlier readings under similar load
          1.500 mm/s at 63.000 Hz fits 1x tooth mesh at 63.000
            in p0625.csv (P, 2025-06-25, 180 rpm, 80% load)
            +0% from 1.500 mm/s, the median of 2 earlier readings under similar load

        Sidebands
          Ball 2, girth gear, wheel on pinion shaft: not measured
          Ball 2, girth gear, wheel on mill: 2 peaks about 1x tooth mesh, 2.000 mm/s in all, in p0625.csv

        Not measured this week
          Ball 2, pinion shaft: rotation
          Ball 2, mill: rotation

        Readings
          This week: 1 used, 0 stopped, 0 unsteady
          In all, 3 readings: 3 used, 0 stopped, 0 unsteady, 0 unreadable

        """,
    }
  })
}
