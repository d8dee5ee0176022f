// These tests run the real main on a simulated machine.
import server/scenarios { CommandResult, run_command, write_file }
import ./fixtures { Sample, plant_json }

fn with_mill(scene: fn()) {
  scenarios.run(main, autostart: false, files: [("plant.json", plant_json)], scene)
}

fn write_one_of_each() {
  write_file("in/march/a.csv", Sample {}.file())
  write_file("in/march/b.csv", Sample { date: "2025-03-13", rpm: 0 }.file())
  write_file("in/march/c.csv", Sample { date: "2025-03-14", swing: 40 }.file())
  write_file("in/notes.txt", "Check the pinion.")
  write_file("in/second-a.csv", Sample {}.file())
}

test "readings accounts for each file once" with scenarios {
  with_mill(() => {
    write_one_of_each()
    expect run_command("readings plant.json in") == CommandResult {
      stdout: """
        File          Outcome
        march/a.csv   used: A, 2025-03-12, 600 rpm, 80% load
        march/b.csv   stopped: 0 rpm
        march/c.csv   unsteady: 600 to 640 rpm
        notes.txt     unreadable: there's no spectrum under hz,mm_s
        second-a.csv  unreadable: it repeats march/a.csv

        5 readings: 1 used, 1 stopped, 1 unsteady, 2 unreadable

        """,
    }
  })
}

test "a bad plant file or a missing folder stops the command" with scenarios {
  with_mill(() => {
    write_file("bad.json", plant_json.replace(`"B"`, `"A"`))
    expect run_command("readings bad.json in") == CommandResult {
      exit_code: 2,
      stderr: "millwatch: the plant file: two sensors are named A\n",
    }

    expect run_command("readings plant.json in")
      == CommandResult { exit_code: 2, stderr: "millwatch: \"in\": no such file or folder\n" }
    expect run_command("readings plant.json").exit_code == 2
  })
}

test "peaks names all that each peak fits" with scenarios {
  with_mill(() => {
    write_file("a.csv", Sample { peaks: [(30.0, 0.9999), (50.0, 2.0), (72.5, 0.4)] }.file())
    expect run_command("peaks plant.json a.csv") == CommandResult {
      stdout: """
        used: A, 2025-03-12, 600 rpm, 80% load

            Hz   mm/s  Verdict    Fits
        30.000  0.999  ambiguous  motor: 3x rotation at 30.000; bearing: 1x roller at 30.500
        50.000  2.000  unmatched
        72.500  0.400  matched    bearing: 1x outer race at 72.000

        """,
    }
  })
}

test "peaks says why there's nothing to match" with scenarios {
  with_mill(() => {
    write_file("unsteady.csv", Sample { swing: 40 }.file())
    write_file("quiet.csv", Sample { peaks: [(10.0, 0.02)] }.file())
    write_file("escape.csv", Sample { sensor: "\u{1b}[2J" }.file())
    expect run_command("peaks plant.json unsteady.csv").stdout == "unsteady: 600 to 640 rpm\n"
    expect run_command("peaks plant.json quiet.csv").stdout.ends_with("\n\nIt has no peaks.\n")
    expect run_command("peaks plant.json escape.csv").stdout
      == "unreadable: the plant has no sensor named \u{fffd}[2J\n"
    expect run_command("peaks plant.json missing.csv").exit_code == 2
  })
}
