import ./fixtures { plant_json, plant_with_gear, with_replaced }

fn fundamentals(drive: Drive) -> List<Text> {
  drive.tones
    .filter(tone => tone.is_fundamental())
    .map(
      tone => "{drive.components[tone.component].name} {tone.source.label} {tone.frequency_at(600)}"
    )
}

fn refusal(from: Str, to: Str) -> Text {
  _ = parse(plant_json.replace(from, to)) catch e { return e.message }
  "accepted"
}

test "tooth counts and fault frequencies become tones, with their multiples" {
  drive = parse(plant_json).drives[0]
  expect fundamentals(drive) == [
    "motor rotation 10.000000",
    "mill rotation 1.250000",
    "girth gear tooth mesh 230.000000",
    "bearing outer race 72.000000",
    "bearing inner race 98.000000",
    "bearing roller 30.500000",
    "bearing cage 4.200000",
  ]
  expect drive.tones.size == 21
  expect drive.tones[..3].map(tone => tone.frequency_at(600)) == [10, 20, 30]
}

test "speeds carry through a gear train, to a second stage and to its bearing" {
  plant = parse(
    plant_json
      .replace(`{"name": "mill"}`, `{"name": "mill"}, {"name": "idler"}`)
      .replace(
        `184}`,
        `184}, {"name": "second", "from": "mill", "from_teeth": 184, "to": "idler", "to_teeth": 21}`,
      )
      .replace(`"shaft": "motor"`, `"shaft": "idler"`)
  )
  expect fundamentals(plant.drives[0])[2..6] == [
    "idler rotation 10.952381",
    "girth gear tooth mesh 230.000000",
    "second tooth mesh 230.000000",
    "bearing outer race 78.857143",
  ]
}

test "a component has its kind's limits unless it has its own" {
  plant = parse(plant_json.replace(`"mill"}`, `"mill", "limits": {"alert": 2, "danger": 3}}`))
  expect plant.drives[0].components.map(component => component.limits.alert) == [4.5, 2, 2.8, 1]
}

test "a sensor belongs to its drive" {
  plant = parse(plant_json)
  expect plant.drive_with("B")?.name == "SAG 1"
  expect plant.drive_with("C") is none
}

test "a plant that doesn't add up is refused" {
  expect refusal(`"B"`, `"A"`) == "two sensors are named A"
  expect refusal(`"bearing"`, `"mill"`) == "SAG 1: two components are named mill"
  expect refusal(`"from": "motor"`, `"from": "mill"`)
    == "SAG 1: girth gear: mill isn't the first shaft, and no earlier gear leads to it"
  expect refusal(`"to": "mill"`, `"to": "x"`) == "SAG 1: girth gear: there's no shaft named x"
  expect refusal(`"to": "mill"`, `"to": "motor"`)
    == "SAG 1: girth gear: the speed of motor is already set"
  expect refusal(`"mill"}`, `"mill"}, {"name": "x"}`) == "SAG 1: no gear leads to x"
  expect refusal(`"shaft": "motor"`, `"shaft": "x"`) == "SAG 1: bearing: there's no shaft named x"
  expect refusal("7.2", each("1e300", "1e-12"))
    == "SAG 1: bearing: its outer race frequency is out of range"
}

test "a misspelled or impossible value is refused, and named" {
  expect refusal("multiples", "multiple").contains("multiple")
  expect refusal("184", "0").contains("to_teeth")
  expect refusal("7.2", "-7.2").contains("outer_race")
  expect refusal(`["A", "B"]`, "[]").contains("can't be empty")
  expect refusal(`"mill"}`, `"mill", "limits": {"alert": 3, "danger": 2}}`)
    .contains("alert can't be above danger")
}

// A pair of gears that drives a new shaft from any earlier one, with a bearing on the new shaft.
data Stage { from: u8, from_teeth: DrawnTeeth, to_teeth: DrawnTeeth, tenths: FaultTenths }
type DrawnTeeth = Int where 20 <= it <= 300
type FaultTenths = Int where 3 <= it <= 200
type Train = List<Stage> where 1 <= it.size <= 3

fn train_json(train: Train, multiples: Int) -> Text {
  var shafts: List<Text> = [`{"name": "shaft 0"}`], gears = List<Text>(), bearings = List<Text>()
  for at, stage in train {
    shaft = "\"shaft {at + 1}\""
    shafts.push("\{\"name\": {shaft}}")
    gears.push("""
      \{"name": "gear {at + 1}", "from": "shaft {stage.from % (at + 1)}", "to": {shaft},
       "from_teeth": {stage.from_teeth}, "to_teeth": {stage.to_teeth}}
      """)
    bearings.push("""
      \{"name": "bearing {at + 1}", "shaft": {shaft}, "outer_race": {stage.tenths}e-1,
       "inner_race": {stage.tenths + 1}e-1, "roller": {stage.tenths + 2}e-1,
       "cage": {stage.tenths + 3}e-1}
      """)
  }

  """
    \{"settings": \{"multiples": {multiples}}, "drives": [\{
      "name": "SAG 1", "stopped_below_rpm": 100, "sensors": ["A"], "shafts": [{shafts.join(",")}],
      "gears": [{gears.join(",")}], "bearings": [{bearings.join(",")}]
    }]}
    """
}

// A fundamental frequency as an exact fraction of the first shaft's speed.
data ExactOrder { component: Text, source: Source, over: Int, under: Int }

fn ExactOrder.tones_in(self, drive: Drive) -> List<Tone> {
  drive.tones.filter(
    tone => drive.components[tone.component].name == @component and tone.source == @source
  )
}

fn exact_orders(train: Train) -> List<ExactOrder> {
  var speeds: List<(Int, Int)> = [(1, 1)]
  var orders: List<ExactOrder> = [
    ExactOrder { component: "shaft 0", source: :rotation, over: 1, under: 1 },
  ]
  for at, stage in train {
    driving = speeds[stage.from % (at + 1)]
    (over, under) = (driving.0 * stage.from_teeth, driving.1 * stage.to_teeth)
    speeds.push((over, under))
    orders.push(ExactOrder { component: "shaft {at + 1}", source: :rotation, over, under })

    // The code counts the driving gear's teeth as they pass, so this counts the driven one's.
    orders.push(ExactOrder {
      component: "gear {at + 1}",
      source: :mesh,
      over: over * stage.to_teeth,
      under,
    })

    for extra, source in [Source.outer_race, :inner_race, :roller, :cage] {
      orders.push(ExactOrder {
        component: "bearing {at + 1}",
        source,
        over: over * (stage.tenths + extra),
        under: under * 10,
      })
    }
  }

  orders
}

test "any gear train gives the tones that exact fractions do, to a billionth" (train: Train) {
  multiples = each(1, 4)
  drive = parse(train_json(train, multiples)).drives[0]
  expected = exact_orders(train)
  expect drive.tones.size == expected.size * multiples
  for exact in expected {
    tones = exact.tones_in(drive)
    expect tones.map(tone => Int(tone.multiple)) == List.filled_by(multiples, at => at + 1)
    for tone in tones {
      error = i128(tone.order.units) * exact.under - i128(exact.over) * 1_000_000_000_000
      expect -1000 * exact.under <= error <= 1000 * exact.under
    }
  }
}

// In a real gearbox, many frequencies come out as round numbers, and so do the lines of a spectrum.
data RoundStage { from: u8, from_tens: Tens, to_tens: Tens, tenths: FaultTenths }
type Tens = Int where 2 <= it <= 15
type RoundTrain = List<RoundStage> where 1 <= it.size <= 3

test "any gear train's frequencies are the exact ones, to the nearest millionth of a Hz" (
  stages: RoundTrain,
) {
  train = stages.map(stage => Stage {
    from: stage.from,
    from_teeth: 10 * stage.from_tens,
    to_teeth: 10 * stage.to_tens,
    tenths: stage.tenths,
  })

  drive = parse(train_json(train, 100)).drives[0]
  rpm: Rpm = each(180, 900, 991.7, 99_000)
  for exact in exact_orders(train) {
    for tone in exact.tones_in(drive) {
      if tone.frequency_at(rpm) > 2_000_000 { continue }  // No reading can have a peak that fits.

      // Both sides are in millionths of a Hz, times `scale`. A near tie may go either way.
      scale = 60 * exact.under
      error = i128(tone.frequency_at(rpm).units) * scale
        - i128(exact.over) * tone.multiple * rpm.units * 1000
      expect -6 * scale <= 10 * error <= 6 * scale
    }
  }
}

test "each setting is read from the file" {
  settings = `"multiples": 2, "min_peak": 0.3, "max_speed_swing_percent": 4, `
    + `"similar_load_percent": 7.5, "history_weeks": 9, "growing_percent": 20, "min_crest": 0.05`
  expect parse(plant_json.replace(`"multiples": 3`, settings)).settings == Settings {
    multiples: 2,
    min_peak: 0.3,
    min_crest: 0.05,
    max_speed_swing_percent: 4,
    similar_load_percent: 7.5,
    history_weeks: 9,
    growing_percent: 20,
  }
}

test "the default limits are those that README.md gives" {
  expect parse(plant_json).drives[0].components.map(component => component.limits) == [
    Limits { alert: 4.5, danger: 7.1 },
    Limits { alert: 4.5, danger: 7.1 },
    Limits { alert: 2.8, danger: 7.1 },
    Limits { alert: 1, danger: 2.8 },
  ]
}

test "min_crest has the same allowed values as min_peak" {
  setting = each("min_peak", "min_crest")
  expect refusal(`"multiples": 3`, "\"{setting}\": {each("0.0001", "10000")}") == "accepted"
  expect refusal(`"multiples": 3`, "\"{setting}\": {each("0", "-1", "10000.0001")}")
    .contains(setting)
}

test "sidebands follow the mesh, with the from wheel's first, each from the lowest up" {
  drive = parse(plant_with_gear(`"sidebands": 1`)).drives[0]
  tones = drive.tones.filter(tone => tone.component == 2).map(tone => tone.frequency_at(600))
  expect tones[..3] == [230, 460, 690]
  expect tones[3..9] == [220, 240, 450, 470, 680, 700]
  expect tones[9..] == [228.75, 231.25, 458.75, 461.25, 688.75, 691.25]
  expect fundamentals(drive) == fundamentals(parse(plant_json).drives[0])
}

test "sidebands is a whole number from 0 to 10" {
  expect parse(plant_with_gear(`"sidebands": 0`)) == parse(plant_json)
  expect refusal("184", `184, "sidebands": 10`) == "accepted"

  value = each("-1", "11", "2.5", `"2"`, "true", "null", "[]", "1e30")
  expect refusal("184", "184, \"sidebands\": {value}").contains("sidebands")
}

test "sidebands must be under half of each wheel's teeth" {
  teeth = each("23", "184")
  expect refusal(teeth, each("1", `7, "sidebands": 3`)) == "accepted"
  expect refusal(teeth, `6, "sidebands": 3`).contains("sidebands must be under half")
}

test "sideband_limits are checked like limits, even with no sidebands" {
  limits = each(`{"alert": 3, "danger": 2}`, `{"alert": 0, "danger": 2}`, `{"alert": 1}`)
  expect refusal("184", "184, \"sidebands\": {each(0, 1)}, \"sideband_limits\": {limits}")
    .contains("sideband_limits")
}

test "the sideband alert level is a drive's lowest only if the pair has sidebands" {
  (count, lowest) = each((0, 1.0), (1, 0.5))
  fields = "\"sidebands\": {count}, " + `"sideband_limits": {"alert": 0.5, "danger": 2}`
  expect F64(parse(plant_with_gear(fields)).drives[0].lowest_alert()) == lowest
}

// The proof that sidebands never lower a grade starts from two drives that differ in this way.
test "asking for sidebands adds them and their limits to the pair, and changes nothing else" (
  train: Train,
) {
  source = train_json(train, 2)
  plain = parse(source).drives[0]
  asking = parse(source.replace(`"gear 1"`, `"gear 1", "sidebands": 9`)).drives[0]
  pair = train.size + 1

  var components = copy plain.components
  components[pair].sideband_limits = Limits { alert: 1, danger: 2.8 }
  expect Drive { ..plain, components, tones: asking.tones } == asking
  expect asking.tones.filter(tone => tone.component != pair or tone.sideband is none) == plain.tones
  expect asking.tones.size == plain.tones.size + 2 * 4 * 9
}

test "any component may give the day it was replaced, which changes nothing else" {
  at = each(0..4)
  day = each("2025-06-10", "2024-02-29", "0001-01-01", "9999-12-31")
  plain = parse(plant_json).drives[0]
  dated = parse(with_replaced(plain.components[at].name, day)).drives[0]
  expect plain.components.all(component => component.replaced is none)
  expect dated.components[at].replaced is some(date) and "{date}" == day

  var components = copy dated.components
  components[at].replaced = none
  expect Drive { ..dated, components } == plain
}

test "replaced has to be a real date, written as YYYY-MM-DD" {
  name = "\"name\": \"{each("mill", "girth gear", "bearing")}\""
  not_real: List<Text> = ["2025-02-29", "2100-02-29", "2025-06-31", "2025-13-01", "2025-06-00"]
  misshapen: List<Text> = ["", "10/06/2025", "2025-6-10", "20250610", "25-06-10", "2025-06"]
  padded: List<Text> = [" 2025-06-10", "2025-06-10 ", "2025-06-10T08:00:00Z"]
  long_years: List<Text> = ["+2025-06-10", "-2025-06-10", "12025-06-10", "+012025-06-10"]
  for text in not_real + misshapen + padded + long_years {
    expect refusal(name, "{name}, \"replaced\": \"{text}\"").contains("replaced")
  }

  for value in [
    "null",
    "true",
    "20249",
    "20250610",
    `["2025-06-10"]`,
    `{"year": 2025, "month": 6, "day": 10}`,
  ] {
    expect refusal(name, "{name}, \"replaced\": {value}").contains("replaced")
  }
}

test "a bearing's roller and cage may be null" {
  expect refusal(each("3.05", "0.42"), "null") == "accepted"
}
