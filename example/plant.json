{
  "settings": {"similar_load_percent": 5, "history_weeks": 12},
  "drives": [
    {
      "name": "SAG 1",
      "stopped_below_rpm": 100,
      "sensors": ["SAG1-GEARBOX", "SAG1-PINION"],
      "shafts": [{"name": "motor shaft"}, {"name": "pinion shaft"}, {"name": "mill"}],
      "gears": [
        {"name": "gearbox", "from": "motor shaft", "from_teeth": 23, "to": "pinion shaft", "to_teeth": 127},
        {
          "name": "girth gear", "from": "pinion shaft", "from_teeth": 19, "to": "mill", "to_teeth": 326,
          "sidebands": 3
        }
      ],
      "bearings": [
        {"name": "motor bearing", "shaft": "motor shaft", "outer_race": 3.58, "inner_race": 5.42},
        {
          "name": "pinion bearing", "shaft": "pinion shaft",
          "outer_race": 8.31, "inner_race": 10.69, "roller": 3.87, "cage": 0.437,
          "limits": {"alert": 1, "danger": 2.5}
        }
      ]
    },
    {
      "name": "Ball 2",
      "stopped_below_rpm": 50,
      "sensors": ["BALL2-PINION"],
      "shafts": [{"name": "pinion shaft"}, {"name": "mill"}],
      "gears": [
        {
          "name": "girth gear", "from": "pinion shaft", "from_teeth": 21, "to": "mill", "to_teeth": 298,
          "sidebands": 3
        }
      ],
      "bearings": [
        {"name": "inboard bearing", "shaft": "pinion shaft", "outer_race": 9.23, "inner_race": 11.77},
        {"name": "outboard bearing", "shaft": "pinion shaft", "outer_race": 9.24, "inner_race": 12.76}
      ]
    }
  ]
}
