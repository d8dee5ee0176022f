import ./fixtures { Sample, surveyed }
import ./plant

test "a second copy of a reading is rejected, however its time or speed is written" {
  entries =
    surveyed([Sample {}, Sample { time: "11:00:00Z" }, Sample {}, Sample { is_whole_rpm: true }])
  expect entries[0].outcome is :used(_)
  expect entries[each(1, 2, 3)].outcome == :unreadable("it repeats 0.csv")
}

test "another sensor, time or range is another reading" {
  entries = surveyed([
    Sample {},
    Sample { sensor: "B" },
    Sample { time: "08:00:01-03:00" },
    Sample { top_hz: 60.0 },
  ])
  expect count(entries) == Counts { used: 4 }
}

test "a damaged copy doesn't displace a good one" {
  expect count(surveyed([Sample { peaks: [] }, Sample {}])) == Counts { used: 1, unreadable: 1 }
}

// All that a file measures. At most one value is raised, so that drawn files often agree.
type Value = sensor | second | rpm | rpm_min | rpm_max | load | resolution | band | floor | peak
data Export { raised: Value?, is_chilean: Bool }
type Exports = List<Export> where it.size <= 8

fn Export.step(self, value: Value) -> Int {
  if @raised == value { 1 } else { 0 }
}

fn Export.file(self, rpm: Int, swing: Int) -> Text {
  band = 70 + @step(:band)
  file = """
    sensor,{["A", "B"][@step(:sensor)]}
    time,2025-03-12T08:00:0{@step(:second)}-03:00
    rpm,{rpm + 1 + @step(:rpm)}
    rpm_min,{rpm + @step(:rpm_min)}
    rpm_max,{rpm + 2 + swing + @step(:rpm_max)}
    load_percent,{80 + @step(:load)}
    resolution_hz,{1 + @step(:resolution)}
    lines,3
    hz,mm_s
    {band},0.000{@step(:floor)}
    {band + 1},1.000{@step(:peak)}
    {band + 2},0
    """
  if @is_chilean { file.replace(",", ";").replace(".", ",") } else { file }
}

test "a file is a copy exactly when an earlier one measured all the same" (exports: Exports) {
  (rpm, swing) = each((600, 0), (600, 40), (0, 0))
  site = plant.parse(fixtures.plant_json)
  var entries = exports.map(export => Entry {
    name: "a.csv",
    outcome: outcome.of_file(export.file(rpm, swing), site, fixtures.now),
  })

  reject_repeats(edit entries)
  for at, export in exports {
    expect (entries[at].outcome is :unreadable(_))
      == exports[..at].any(earlier => earlier.raised == export.raised)
  }
}
