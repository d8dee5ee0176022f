import ./fixtures { plant_json }

fn fundamentals(drive: Drive) -> List<Text> {
  drive.tones
    .filter(tone => tone.multiple == 1)
    .map(
      tone => "{drive.components[tone.component].name} {tone.source.label} {tone.frequency_at(600)}"
    )
}

fn refusal(from: Str, to: Str) -> Text {
  _ = parse(plant_json.replace(from, to)) catch e { return e.message }
  "accepted"
}

test "tooth counts and fault frequencies become tones, with their multiples" {
  drive = parse(plant_json).drives[0]
  expect fundamentals(drive) == [
    "motor rotation 10.000000",
    "mill rotation 1.250000",
    "girth gear tooth mesh 230.000000",
    "bearing outer race 72.000000",
    "bearing inner race 98.000000",
    "bearing roller 30.500000",
    "bearing cage 4.200000",
  ]
  expect drive.tones.size == 21
  expect drive.tones[..3].map(tone => tone.frequency_at(600)) == [10, 20, 30]
}

test "speeds carry through a gear train, to a second stage and to its bearing" {
  plant = parse(
    plant_json
      .replace(`{"name": "mill"}`, `{"name": "mill"}, {"name": "idler"}`)
      .replace(
        `184}`,
        `184}, {"name": "second", "from": "mill", "from_teeth": 184, "to": "idler", "to_teeth": 21}`,
      )
      .replace(`"shaft": "motor"`, `"shaft": "idler"`)
  )
  expect fundamentals(plant.drives[0])[2..6] == [
    "idler rotation 10.952380",
    "girth gear tooth mesh 230.000000",
    "second tooth mesh 230.000000",
    "bearing outer race 78.857142",
  ]
}

test "a component has its kind's limits unless it has its own" {
  plant = parse(plant_json.replace(`"mill"}`, `"mill", "limits": {"alert": 2, "danger": 3}}`))
  expect plant.drives[0].components.map(component => component.limits.alert) == [4.5, 2, 2.8, 1]
}

test "a sensor belongs to its drive" {
  plant = parse(plant_json)
  expect plant.drive_with("B")?.name == "SAG 1"
  expect plant.drive_with("C") is none
}

test "a plant that doesn't add up is refused" {
  expect refusal(`"B"`, `"A"`) == "two sensors are named A"
  expect refusal(`"bearing"`, `"mill"`) == "SAG 1: two components are named mill"
  expect refusal(`"from": "motor"`, `"from": "mill"`)
    == "SAG 1: girth gear: mill isn't the first shaft, and no earlier gear leads to it"
  expect refusal(`"to": "mill"`, `"to": "x"`) == "SAG 1: girth gear: there's no shaft named x"
  expect refusal(`"to": "mill"`, `"to": "motor"`)
    == "SAG 1: girth gear: the speed of motor is already set"
  expect refusal(`"mill"}`, `"mill"}, {"name": "x"}`) == "SAG 1: no gear leads to x"
  expect refusal(`"shaft": "motor"`, `"shaft": "x"`) == "SAG 1: bearing: there's no shaft named x"
  expect refusal("7.2", each("1e300", "1e-12"))
    == "SAG 1: bearing: its outer race frequency is out of range"
}

test "a misspelled or impossible value is refused, and named" {
  expect refusal("multiples", "multiple").contains("multiple")
  expect refusal("184", "0").contains("to_teeth")
  expect refusal("7.2", "-7.2").contains("outer_race")
  expect refusal(`["A", "B"]`, "[]").contains("can't be empty")
  expect refusal(`"mill"}`, `"mill", "limits": {"alert": 3, "danger": 2}}`)
    .contains("alert can't be above danger")
}
