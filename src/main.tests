// These tests run the real main on a simulated machine. They cover the command line and the choice
// of a week. Each other subject has a file in scenes/, which uses the helpers here.
import server/scenarios { CommandResult, run_command, write_file }
import ./fixtures { Sample, plant_json }
import ./scenes/plants { ball_band, one_bearing }

pub fn with_plant(plant_file: Str, scene: fn()) {
  scenarios.run(main, autostart: false, files: [("plant.json", plant_file)], scene)
}

// The file is named for its sensor, month and day, as in in/p0625.csv.
pub fn write_reading(sample: Sample) {
  write_file(
    "in/{sample.sensor.lower_ascii()}{sample.date[5..].replace("-", "")}.csv",
    sample.file(),
  )
}

pub fn write_one_of_each() {
  write_file("in/march/a.csv", Sample {}.file())
  write_file("in/march/b.csv", Sample { date: "2025-03-13", rpm: 0 }.file())
  write_file("in/march/c.csv", Sample { date: "2025-03-14", swing: 40 }.file())
  write_file("in/notes.txt", "Check the pinion.")
  write_file("in/second-a.csv", Sample {}.file())
}

test "a bad plant file or a missing folder stops the command" with scenarios {
  with_plant(plant_json, () => {
    write_file("bad.json", plant_json.replace(`"B"`, `"A"`))
    expect run_command("readings bad.json in") == CommandResult {
      exit_code: 2,
      stderr: "millwatch: the plant file: two sensors are named A\n",
    }

    expect run_command("readings plant.json in")
      == CommandResult { exit_code: 2, stderr: "millwatch: \"in\": no such file or folder\n" }
    expect run_command("readings plant.json").exit_code == 2
  })
}

test "list ranks the latest week, cites its peaks and says what it couldn't see" with scenarios {
  with_plant(plant_json, () => {
    write_file(
      "in/feb.csv",
      Sample { date: "2025-02-20", rpm: 750, peaks: [(12.5, 2.0), (90.0, 1.0)] }.file(),
    )
    write_file("in/idle.csv", Sample { sensor: "B", rpm: 0 }.file())
    write_file("in/junk.csv", "")
    write_file(
      "in/mar.csv",
      Sample { peaks: [(10.0, 1.8), (30.0, 0.4), (50.0, 0.7), (72.5, 3.0)] }.file(),
    )
    expect run_command("list plant.json in") == CommandResult {
      stdout: """
        Watch list for the week of Monday 2025-03-10

        Rank  Grade    Score  Component                     Hz   mm/s  Growth  Reading
           1  danger    9.00  SAG 1, bearing            72.500  3.000   +200%  mar.csv
           2  growing   0.35  SAG 1, motor (ambiguous)  30.000  0.400   +300%  mar.csv

        1. SAG 1, bearing: danger (alert at 1 mm/s, danger at 2.8)
          3.000 mm/s at 72.500 Hz fits 1x outer race at 72.000
            in mar.csv (A, 2025-03-12, 600 rpm, 80% load)
            +200% from 1.000 mm/s, the median of 1 earlier reading under similar load
          0.400 mm/s at 30.000 Hz fits 1x roller at 30.500
            in mar.csv (A, 2025-03-12, 600 rpm, 80% load)
            +300% from under 0.100 mm/s, the median of 1 earlier reading under similar load
            ambiguous: it also fits motor

        2. SAG 1, motor: growing (alert at 4.5 mm/s, danger at 7.1)
          0.400 mm/s at 30.000 Hz fits 3x rotation at 30.000
            in mar.csv (A, 2025-03-12, 600 rpm, 80% load)
            +300% from under 0.100 mm/s, the median of 1 earlier reading under similar load
            ambiguous: it also fits bearing
          1.800 mm/s at 10.000 Hz fits 1x rotation at 10.000
            in mar.csv (A, 2025-03-12, 600 rpm, 80% load)
            -10% from 2.000 mm/s, the median of 1 earlier reading under similar load

        Peaks that fit no component
          A, in mar.csv
            0.700 mm/s at 50.000 Hz

        Not measured this week
          SAG 1, motor: no used reading from B
          SAG 1, mill: no used reading from B
          SAG 1, girth gear: tooth mesh
          SAG 1, bearing: no used reading from B

        Sensors with no used reading this week
          B: none earlier either

        Readings
          This week: 1 used, 1 stopped, 0 unsteady
          In all, 4 readings: 2 used, 1 stopped, 0 unsteady, 1 unreadable
          Unreadable files may be from any week. The readings command gives the reasons.

        """,
    }
  })
}

test "a week of shutdown ranks nothing, and --week goes back to an earlier one" with scenarios {
  with_plant(plant_json, () => {
    write_file("in/a.csv", Sample { date: "2025-03-05", peaks: [(72.0, 3.0)] }.file())
    write_file("in/b.csv", Sample { rpm: 0 }.file())
    latest = run_command("list plant.json in").stdout
    expect latest.contains("No component is ranked.")
    expect latest.contains("SAG 1, bearing: outer race, inner race, roller, cage")
    expect latest.contains("A: the last was on 2025-03-05")
    expect not latest.contains("Measured")

    earlier = run_command("list plant.json in --week 2025-03-09").stdout
    expect earlier.starts_with("Watch list for the week of Monday 2025-03-03")
    expect earlier.contains("1  danger   3.00  SAG 1, bearing  72.000  3.000  unknown  a.csv")
    expect earlier.contains("no earlier reading with similar load and resolution to compare with")
    expect run_command("list plant.json in --week March").exit_code == 2
  })
}

test "a folder with nothing readable still gives an honest list" with scenarios {
  with_plant(plant_json, () => {
    write_file("in/junk.csv", "")
    listed = run_command("list plant.json in").stdout
    expect listed.contains("No component is ranked.") and listed.contains("Not measured this week")
    expect listed.contains("In all, 1 reading: 0 used, 0 stopped, 0 unsteady, 1 unreadable\n")
  })
}

// README.md gives both limits.
test "neither a week of unreadable files nor a reset clock decides which week is listed"
    with scenarios {
  with_plant(one_bearing.file(), () => {
    write_reading(ball_band(18, [(27.5, 3.0)]))
    write_reading(Sample { ..ball_band(24, [(27.5, 3.0)]), swing: 20 })
    write_reading(Sample { ..ball_band(25, []), rpm: 0 })
    write_reading(ball_band(2, [], month: 7))
    write_reading(Sample { ..ball_band(1, [(27.5, 5.0)]), date: "2000-01-01" })
    expect run_command("list plant.json in") == CommandResult {
      stdout: """
        Watch list for the week of Monday 2025-06-23

        No component is ranked.

        Not measured this week
          Ball 2, pinion shaft: rotation
          Ball 2, inboard bearing: outer race, inner race

        Sensors with no used reading this week
          P: the last was on 2025-06-18

        Readings
          This week: 0 used, 1 stopped, 1 unsteady
          In all, 5 readings: 2 used, 1 stopped, 1 unsteady, 1 unreadable
          Unreadable files may be from any week. The readings command gives the reasons.

        """,
    }
  })
}
