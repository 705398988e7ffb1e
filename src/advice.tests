import ./airing { Point }
import ./diary { Diary }
import ./fixtures { example_house, july }
import ./house { Celsius, House }
import ./houses { example }
import ./outlook { Projection }
import ./thermometers { Reading }

// A round that opens or shuts Jasmine and Cedar, as that house describes them. Jasmine faces the
// courtyard, and Cedar the street.
fn proposal(at: Moment, opens: Bool = true, house: House = example_house()) -> Round {
  Round { at, changes: house.rooms[..2].map(room => Change { room, opens }) }
}

// A day of cooler air outside both of those rooms, from 21:00.
fn cool_day() -> Map<Text, Projection> {
  points = List.filled(144, Point { air: 25.0, outside: 20.0, is_open: true })
  Map.of(["Jasmine", "Cedar"], name => (Text(name), Projection { walls: 25.0, points }))
}

const cool_evening: List<(Text, Celsius)> = [
  ("Jasmine", 25.0),
  ("Cedar", 25.0),
  ("courtyard", 20.0),
  ("street", 20.0),
]

// What's left of these rounds at 21:05 on July 1.
fn vetted(
  proposed: [Round],
  reports: [(Text, Celsius)] = cool_evening,
  made: [Str] = [],
  projections: Map<Text, Projection> = cool_day(),
  has_finished: Bool = false,
  house: House = example_house(),
) -> List<Text> {
  now = july(1, "21:05")
  var readings = Thermometers.new(house)
  for (name, celsius) in reports { readings.record(name, Reading { at: now, celsius }, now) }
  var diary = Diary.new(july(1, "00:00"))
  for clock in made { diary.toggle("Salon", july(1, clock)) }
  if has_finished { diary.finish_round() }
  plan = Plan { made_at: now, rounds: proposed, projections }
  Advice.vet(plan, Facts { house, diary, thermometers: readings, now }).rounds.map(round => {
    "{house.routine.clock(round.at)} {round.changes.map(change => change.room.name).join(" ")}"
  })
}

test "a plan within the rules is passed whole, and an overdue round is due now" {
  expect vetted([proposal(july(1, "21:00")), proposal(july(2, "06:30"))])
    == ["21:05 Jasmine Cedar", "06:30 Jasmine Cedar"]
}

test "the thermometers overrule the projection once a round is due" {
  reports = cool_evening + [("street", 25.1), ("courtyard", 25.0)]
  expect vetted([proposal(july(1, "21:00")), proposal(july(1, "22:00"))], reports)
    == ["21:05 Jasmine", "22:00 Jasmine Cedar"]
}

test "a later opening is dropped if its own projection is of warmer air" {
  var projections = cool_day()
  outside = each(25.1, (-1.0).sqrt())
  for _, edit projection in projections { projection.points[6].outside = outside }
  expect vetted([proposal(july(1, "22:00"))], projections: projections).is_empty()
}

test "warm air in a projection counts only for its own room and time" {
  var projections = cool_day()
  edit cedar = projections.get("Cedar") else panic("Cedar is projected")
  cedar.points[6].outside = 25.1
  proposed = ["21:50", "22:00", "22:10"].map(clock => proposal(july(1, clock)))
  expect vetted(proposed, projections: projections)
    == ["21:50 Jasmine Cedar", "22:00 Jasmine", "22:10 Jasmine Cedar"]
}

test "a later opening is dropped if nothing is projected for it" {
  expect vetted([proposal(july(2, "21:00"))]).is_empty()
  expect vetted([proposal(july(1, "22:00"))], projections: Map()).is_empty()
}

test "a proposal can't say that a room faces the cooler side" {
  var round = proposal(july(1, "21:00"))
  round.changes[1].room.faces = :courtyard
  expect vetted([round], cool_evening + [("street", 30.0)]) == ["21:05 Jasmine"]
}

test "a silent thermometer suspends only the rooms that depend on it" {
  silent = each("Cedar", "street")
  expect vetted([proposal(july(1, "22:00"))], cool_evening.filter(report => report.0 != silent))
    == ["22:00 Jasmine"]
}

test "a shutting is kept however warm the air is" {
  var round = proposal(july(1, each("21:00", "22:00")))
  for edit change in round.changes { change.opens = false }
  kept = vetted([round], cool_evening + [("street", 30.0)], projections: Map())
  expect kept.size == 1 and kept[0].ends_with(" Jasmine Cedar")
}

test "a round in his sleep is dropped" { expect vetted([proposal(july(2, "03:00"))]).is_empty() }

test "he may finish the day's last round, but gets no other until tomorrow" {
  proposed = [proposal(july(1, "21:00")), proposal(july(1, "22:00")), proposal(july(2, "07:00"))]
  expect vetted(proposed, made: ["07:00", "12:00", "21:01"])
    == ["21:05 Jasmine Cedar", "07:00 Jasmine Cedar"]
  expect vetted(proposed, made: ["07:00", "12:00", "20:45"]) == ["07:00 Jasmine Cedar"]
}

test "after a round that he has finished, the next is at least twenty minutes from its start" {
  proposed = ["21:00", "21:10", "21:20"].map(clock => proposal(july(1, clock)))
  expect vetted(proposed, made: ["21:00"], has_finished: true) == ["21:20 Jasmine Cedar"]
}

test "the porter keeps only his own rooms, and only in rounds that fit his duty" {
  house = example().with_porter("01:00", "05:00", 9).house()
  proposed = ["00:50", "01:00", "04:40", "04:50", "05:00"].map(clock => proposal(july(2, clock)))
  expect vetted(proposed, house: house) == ["01:00 Cedar", "04:40 Cedar"]
}

test "the porter's limit is for his whole duty, across midnight and the caretaker's new day" {
  proposed = [july(1, "23:30"), july(2, "03:00"), july(2, "06:10"), july(2, "06:30")]
  expect vetted(
    proposed.map(at => proposal(at)),
    made: ["07:00", "12:00", "20:00"],
    house: example().with_porter().house(),
  ) == ["23:30 Cedar", "03:00 Cedar", "06:30 Jasmine Cedar"]
}

test "the porter gets no round inside the twenty minutes of the caretaker's, planned or made" {
  house = example().with_sleep("21:10", "06:30").with_porter("21:10", "06:30", 9).house()
  proposed = ["20:50", "21:10", "21:20", "21:30"].map(clock => proposal(july(1, clock)))
  expect vetted(proposed, house: house) == ["21:05 Jasmine Cedar", "21:30 Cedar"]
  expect vetted(proposed, made: ["21:00"], house: house) == ["21:05 Jasmine Cedar", "21:20 Cedar"]
}

test "a room is left out from twenty minutes before its do-not-disturb hours to their end" {
  (house, opens) = (example().with_guest("22:00", "08:00").house(), each(false, true))
  times = [july(1, "21:40"), july(1, "21:41"), july(1, "22:00"), july(2, "07:59"), july(2, "08:00")]
  expect vetted(times.map(at => proposal(at, opens, house)), house: house) == [
    "21:40 Jasmine Cedar",
    "21:41 Jasmine",
    "22:00 Jasmine",
    "07:59 Jasmine",
    "08:00 Jasmine Cedar",
  ]
}

test "an overdue round goes by the present time, and the porter keeps those hours too" {
  house = example().with_porter().with_guest("21:05", "08:00").house()
  proposed = [july(1, "21:00"), july(2, "01:00")].map(at => proposal(at, house: house))
  expect vetted(proposed, house: house) == ["21:05 Jasmine"]
}

test "a proposal can't say that a room has no such hours" {
  expect vetted([proposal(july(1, "22:00"))], house: example().with_guest().house())
    == ["22:00 Jasmine"]
}

test "an opening needs forty minutes before its shutting, or twenty once it's due" {
  (opens, shuts, count) =
    each(("21:00", "21:24", 1), ("21:00", "21:25", 2), ("22:00", "22:39", 1), ("22:00", "22:40", 2))
  shutting = proposal(july(1, shuts), opens: false)
  expect vetted([proposal(july(1, opens)), shutting]).size == count
}
