// A small plant for the tests. At 600 rpm, the motor turns at 10 Hz and the mill at 1.25 Hz, the
// gears mesh at 230 Hz, and the bearing's faults are at 72, 98, 30.5 and 4.2 Hz.
pub const plant_json = """
  \{
    "settings": \{"multiples": 3},
    "drives": [\{
      "name": "SAG 1",
      "stopped_below_rpm": 100,
      "sensors": ["A", "B"],
      "shafts": [\{"name": "motor"}, \{"name": "mill"}],
      "gears": [\{"name": "girth gear", "from": "motor", "from_teeth": 23, "to": "mill", "to_teeth": 184}],
      "bearings": [
        \{"name": "bearing", "shaft": "motor", "outer_race": 7.2, "inner_race": 9.8, "roller": 3.05, "cage": 0.42}
      ]
    }]
  }
  """
