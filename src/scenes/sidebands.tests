// How a gear pair's sidebands are named and rated, and which wheel they point to.
import server/scenarios { CommandResult, run_command }
import ../fixtures { Sample }
import ../main { with_plant, write_reading }
import ./plants { Gear, OneDrive, geared, mesh_band, near_sideband }

test "peaks names each sideband that a peak fits, as the pair's" with scenarios {
  drive = OneDrive {
    settings: `"multiples": 2`,
    gear: Gear { mill_teeth: 16 },
    bearings: [near_sideband],
  }

  with_plant(drive.file(), () => {
    peaks = [(22.5, 1.2), (25.0, 1.8), (26.5, 0.4), (28.0, 0.9), (35.0, 0.2), (45.0, 0.3)]
    write_reading(Sample { ..mesh_band(25, peaks), rpm: 150, from_hz: 19.0, top_hz: 46.0 })
    expect run_command("peaks plant.json in/p0625.csv") == CommandResult {
      stdout: """
        used: P, 2025-06-25, 150 rpm, 80% load

            Hz   mm/s  Verdict    Fits
        22.500  1.200  ambiguous  girth gear: 1x tooth mesh - 1x pinion shaft at 22.500; pinion bearing: 1x outer race at 22.250
        25.000  1.800  matched    girth gear: 1x tooth mesh at 25.000
        26.500  0.400  matched    girth gear: 1x tooth mesh + 1x mill at 26.563
        28.000  0.900  matched    girth gear: 1x tooth mesh + 1x pinion shaft at 27.500; girth gear: 1x tooth mesh + 2x mill at 28.125
        35.000  0.200  unmatched
        45.000  0.300  ambiguous  girth gear: 2x tooth mesh - 2x pinion shaft at 45.000; pinion bearing: 2x outer race at 44.500

        """,
    }
  })
}

test "too many sidebands for a wheel make a bad plant file" with scenarios {
  with_plant(OneDrive { gear: Gear { fields: `"sidebands": 5` } }.file(), () => {
    write_reading(Sample { ..mesh_band(25, [(20.0, 1.8)]), from_hz: 19.0, top_hz: 21.0 })
    refused = run_command("list plant.json in")
    expect refused.exit_code == 2 and refused.stdout == "" and refused.stderr.contains("sidebands")
  })
}

test "grown sidebands beside a steady mesh put the pair in danger, and name the wheel"
    with scenarios {
  with_plant(geared.file(), () => {
    write_reading(Sample {
      ..mesh_band(18, [(22.5, 0.5), (25.0, 1.8), (27.5, 0.4)]),
      rpm: 150,
      from_hz: 19.0,
      top_hz: 31.0,
    })

    write_reading(Sample {
      ..mesh_band(25, [(14.0, 0.3), (16.0, 0.6), (18.0, 2.5), (20.0, 1.8), (22.0, 2.8)]),
      from_hz: 13.0,
    })

    expect run_command("list plant.json in") == CommandResult {
      stdout: """
        Watch list for the week of Monday 2025-06-23

        Rank  Grade   Score  Component              Hz   mm/s  Growth  Reading
           1  danger  19.60  SAG 1, girth gear  22.000  2.800   +600%  p0625.csv

        1. SAG 1, girth gear: danger (alert at 2.8 mm/s, danger at 7.1; sidebands at 1 and 2.8)
          2.800 mm/s at 22.000 Hz fits 1x tooth mesh + 1x pinion shaft at 22.000
            in p0625.csv (P, 2025-06-25, 120 rpm, 80% load)
            +600% from 0.400 mm/s, the median of 1 earlier reading under similar load
          2.500 mm/s at 18.000 Hz fits 1x tooth mesh - 1x pinion shaft at 18.000
            in p0625.csv (P, 2025-06-25, 120 rpm, 80% load)
            +400% from 0.500 mm/s, the median of 1 earlier reading under similar load
          0.600 mm/s at 16.000 Hz fits 1x tooth mesh - 2x pinion shaft at 16.000
            in p0625.csv (P, 2025-06-25, 120 rpm, 80% load)
            +500% from under 0.100 mm/s, the median of 1 earlier reading under similar load
          1.800 mm/s at 20.000 Hz fits 1x tooth mesh at 20.000
            in p0625.csv (P, 2025-06-25, 120 rpm, 80% load)
            +0% from 1.800 mm/s, the median of 1 earlier reading under similar load

        Sidebands
          SAG 1, girth gear, wheel on pinion shaft: 3 peaks about 1x tooth mesh, 5.900 mm/s in all, in p0625.csv
          SAG 1, girth gear, wheel on mill: not measured

        Peaks that fit no component
          P, in p0625.csv
            0.300 mm/s at 14.000 Hz

        Not measured this week
          SAG 1, pinion shaft: rotation
          SAG 1, mill: rotation

        Readings
          This week: 1 used, 0 stopped, 0 unsteady
          In all, 2 readings: 2 used, 0 stopped, 0 unsteady, 0 unreadable

        """,
    }
  })
}

test "a reading that's just too slow to resolve a wheel gives it no family" with scenarios {
  with_plant(geared.file(), () => {
    write_reading(Sample {
      ..mesh_band(18, [(13.5, 1.2), (15.0, 1.8)]),
      rpm: 89.9,
      from_hz: 11.0,
      top_hz: 19.0,
    })

    write_reading(Sample {
      ..mesh_band(24, [(12.0, 2.7), (15.0, 1.7), (16.5, 0.5)]),
      rpm: 89.9,
      from_hz: 11.0,
      top_hz: 19.0,
    })

    write_reading(Sample {
      ..mesh_band(25, [(13.5, 1.2), (15.0, 1.8), (16.5, 0.7)]),
      rpm: 90,
      from_hz: 11.0,
      top_hz: 19.0,
    })

    expect run_command("list plant.json in") == CommandResult {
      stdout: """
        Watch list for the week of Monday 2025-06-23

        Rank  Grade  Score  Component              Hz   mm/s  Growth  Reading
           1  alert   1.20  SAG 1, girth gear  13.500  1.200     +0%  p0625.csv

        1. SAG 1, girth gear: alert (alert at 2.8 mm/s, danger at 7.1; sidebands at 1 and 2.8)
          1.200 mm/s at 13.500 Hz fits 1x tooth mesh - 1x pinion shaft at 13.500
            in p0625.csv (P, 2025-06-25, 90 rpm, 80% load)
            +0% from 1.200 mm/s, the median of 1 earlier reading under similar load
          2.700 mm/s at 12.000 Hz fits 1x tooth mesh - 2x pinion shaft at 11.987
            in p0624.csv (P, 2025-06-24, 89.9 rpm, 80% load)
            +2600% from under 0.100 mm/s, the median of 1 earlier reading under similar load
          0.700 mm/s at 16.500 Hz fits 1x tooth mesh + 1x pinion shaft at 16.500
            in p0625.csv (P, 2025-06-25, 90 rpm, 80% load)
            +600% from under 0.100 mm/s, the median of 1 earlier reading under similar load
          1.800 mm/s at 15.000 Hz fits 1x tooth mesh at 15.000
            in p0625.csv (P, 2025-06-25, 90 rpm, 80% load)
            +0% from 1.800 mm/s, the median of 1 earlier reading under similar load

        Sidebands
          SAG 1, girth gear, wheel on pinion shaft: 2 peaks about 1x tooth mesh, 1.900 mm/s in all, in p0625.csv
          SAG 1, girth gear, wheel on mill: not measured

        Not measured this week
          SAG 1, pinion shaft: rotation
          SAG 1, mill: rotation

        Readings
          This week: 2 used, 0 stopped, 0 unsteady
          In all, 3 readings: 3 used, 0 stopped, 0 unsteady, 0 unreadable

        """,
    }
  })
}

test "a sideband that a bearing shares goes by each one's limits, and counts as ambiguous"
    with scenarios {
  fields = `"sidebands": 2, "sideband_limits": {"alert": 2, "danger": 4}`
  with_plant(OneDrive { gear: Gear { fields }, bearings: [near_sideband] }.file(), () => {
    write_reading(Sample {
      ..mesh_band(18, [(18.0, 1.5), (20.0, 1.8), (22.0, 0.3)]),
      from_hz: 13.0,
    })

    write_reading(Sample {
      ..mesh_band(25, [(18.0, 3.0), (20.5, 2.1), (22.0, 0.3)]),
      from_hz: 13.0,
    })

    expect run_command("list plant.json in") == CommandResult {
      stdout: """
        Watch list for the week of Monday 2025-06-23

        Rank  Grade   Score  Component                              Hz   mm/s  Growth  Reading
           1  danger   6.00  SAG 1, pinion bearing (ambiguous)  18.000  3.000   +100%  p0625.csv
           2  alert    3.00  SAG 1, girth gear (ambiguous)      18.000  3.000   +100%  p0625.csv

        1. SAG 1, pinion bearing: danger (alert at 1 mm/s, danger at 2.8)
          3.000 mm/s at 18.000 Hz fits 1x outer race at 17.800
            in p0625.csv (P, 2025-06-25, 120 rpm, 80% load)
            +100% from 1.500 mm/s, the median of 1 earlier reading under similar load
            ambiguous: it also fits girth gear

        2. SAG 1, girth gear: alert (alert at 2.8 mm/s, danger at 7.1; sidebands at 2 and 4)
          3.000 mm/s at 18.000 Hz fits 1x tooth mesh - 1x pinion shaft at 18.000
            in p0625.csv (P, 2025-06-25, 120 rpm, 80% load)
            +100% from 1.500 mm/s, the median of 1 earlier reading under similar load
            ambiguous: it also fits pinion bearing
          2.100 mm/s at 20.500 Hz fits 1x tooth mesh at 20.000
            in p0625.csv (P, 2025-06-25, 120 rpm, 80% load)
            +16% from 1.800 mm/s, the median of 1 earlier reading under similar load
          0.300 mm/s at 22.000 Hz fits 1x tooth mesh + 1x pinion shaft at 22.000
            in p0625.csv (P, 2025-06-25, 120 rpm, 80% load)
            +0% from 0.300 mm/s, the median of 1 earlier reading under similar load

        Sidebands
          SAG 1, girth gear, wheel on pinion shaft: 2 peaks (1 ambiguous) about 1x tooth mesh, 3.300 mm/s in all, in p0625.csv
          SAG 1, girth gear, wheel on mill: not measured

        Not measured this week
          SAG 1, pinion shaft: rotation
          SAG 1, mill: rotation

        Readings
          This week: 1 used, 0 stopped, 0 unsteady
          In all, 2 readings: 2 used, 0 stopped, 0 unsteady, 0 unreadable

        """,
    }
  })
}

test "of equal families, the first file's is shown, and then the lowest multiple's" with scenarios {
  gear = Gear { mill_teeth: 8, fields: `"sidebands": 3` }
  with_plant(OneDrive { settings: `"multiples": 2`, gear }.file(), () => {
    write_reading(Sample {
      ..mesh_band(23, [(14.0, 0.2), (16.0, 0.2), (24.0, 0.2)]),
      from_hz: 13.0,
    })

    write_reading(Sample {
      ..mesh_band(24, [(17.5, 0.3), (24.0, 0.5), (25.0, 0.15), (36.0, 0.35), (44.0, 0.45)]),
      top_hz: 45.0,
    })

    write_reading(Sample { ..mesh_band(25, [(16.0, 0.7), (24.0, 0.1)]), top_hz: 25.0 })
    expect run_command("list plant.json in") == CommandResult {
      stdout: """
        Watch list for the week of Monday 2025-06-23

        Rank  Grade   Score  Component              Hz   mm/s   Growth  Reading
           1  normal   0.70  SAG 1, girth gear  16.000  0.700  unknown  p0625.csv

        Sidebands
          SAG 1, girth gear, wheel on pinion shaft: 2 peaks about 1x tooth mesh, 0.800 mm/s in all, in p0624.csv
          SAG 1, girth gear, wheel on mill: 2 peaks about 1x tooth mesh, 0.450 mm/s in all, in p0624.csv

        Not measured this week
          SAG 1, pinion shaft: rotation
          SAG 1, mill: rotation

        Readings
          This week: 3 used, 0 stopped, 0 unsteady
          In all, 3 readings: 3 used, 0 stopped, 0 unsteady, 0 unreadable

        """,
    }
  })
}

test "a crest at the sideband alert level is a peak, and a strong line goes by limits"
    with scenarios {
  with_plant(geared.file(), () => {
    write_reading(Sample {
      ..mesh_band(25, [(16.0, 0.999), (18.0, 1.0), (24.0, 1.2), (24.5, 1.4), (25.0, 1.6)]),
      from_hz: 13.0,
      floor: 0.4,
    })

    expect run_command("list plant.json in") == CommandResult {
      stdout: """
        Watch list for the week of Monday 2025-06-23

        Rank  Grade  Score  Component              Hz   mm/s   Growth  Reading
           1  alert   1.00  SAG 1, girth gear  18.000  1.000  unknown  p0625.csv

        1. SAG 1, girth gear: alert (alert at 2.8 mm/s, danger at 7.1; sidebands at 1 and 2.8)
          1.000 mm/s at 18.000 Hz fits 1x tooth mesh - 1x pinion shaft at 18.000
            in p0625.csv (P, 2025-06-25, 120 rpm, 80% load)
            no earlier reading with similar load and resolution to compare with

        Sidebands
          SAG 1, girth gear, wheel on mill: not measured

        Strong, with no peak
          SAG 1, girth gear: 1.400 mm/s near 1x tooth mesh + 2x pinion shaft at 24.000, in p0625.csv

        Peaks that fit no component
          P, in p0625.csv
            1.600 mm/s at 25.000 Hz

        Not measured this week
          SAG 1, pinion shaft: rotation
          SAG 1, mill: rotation

        Readings
          This week: 1 used, 0 stopped, 0 unsteady
          In all, 1 reading: 1 used, 0 stopped, 0 unsteady, 0 unreadable

        """,
    }
  })
}

test "a wheel is measured only if one reading both resolves and covers it" with scenarios {
  with_plant(geared.file(), () => {
    write_reading(Sample { ..mesh_band(24, [(20.0, 0.05)]), resolution: 1.0, from_hz: 13.0 })

    write_reading(Sample {
      ..mesh_band(25, [(2.0, 0.9)]),
      resolution: 0.125,
      from_hz: 0.0,
      top_hz: 3.0,
    })

    expect run_command("list plant.json in") == CommandResult {
      stdout: """
        Watch list for the week of Monday 2025-06-23

        Rank  Grade   Score  Component               Hz   mm/s   Growth  Reading
           1  normal   0.20  SAG 1, pinion shaft  2.000  0.900  unknown  p0625.csv

        Sidebands
          SAG 1, girth gear, wheel on pinion shaft: not measured
          SAG 1, girth gear, wheel on mill: not measured

        Measured, with no peak
          SAG 1, mill
          SAG 1, girth gear

        Readings
          This week: 2 used, 0 stopped, 0 unsteady
          In all, 2 readings: 2 used, 0 stopped, 0 unsteady, 0 unreadable

        """,
    }
  })
}
