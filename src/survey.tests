import ./fixtures { Sample, surveyed }

test "a second copy of a reading is rejected, however its time is written" {
  entries = surveyed([Sample {}, Sample { time: "11:00:00Z" }, Sample {}])
  expect entries[0].outcome is :used(_)
  expect entries[each(1, 2)].outcome == :unreadable("it repeats 0.csv")
}

test "another sensor, time or range is another reading" {
  entries = surveyed([
    Sample {},
    Sample { sensor: "B" },
    Sample { time: "08:00:01-03:00" },
    Sample { top_hz: 60 },
  ])
  expect count(entries) == Counts { used: 4 }
}

test "a damaged copy doesn't displace a good one" {
  expect count(surveyed([Sample { peaks: [] }, Sample {}])) == Counts { used: 1, unreadable: 1 }
}
