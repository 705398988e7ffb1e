import ./diary { Diary }
import ./fixtures { example_house, july }
import ./house { Celsius }
import ./thermometers { Reading }

// A round that opens Jasmine to the courtyard and Cedar to the street.
fn opening(at: Moment, outside: F64 = 20.0) -> Round {
  Round {
    at,
    changes: example_house().rooms[..2]
      .map(room => Change { room, opens: true, air: 25.0, outside }),
  }
}

const cool_evening: List<(Text, Celsius)> = [
  ("Jasmine", 25.0),
  ("Cedar", 25.0),
  ("courtyard", 20.0),
  ("street", 20.0),
]

// What's left of these rounds at 21:05 on July 1.
fn vetted(
  proposed: [Round],
  reports: [(Text, Celsius)] = cool_evening,
  made: [Str] = [],
) -> List<Text> {
  (house, now) = (example_house(), july(1, "21:05"))
  var readings = Thermometers.new(house)
  for (name, celsius) in reports { readings.record(name, Reading { at: now, celsius }, now) }
  var diary = Diary.new(july(1, "00:00"))
  for clock in made { diary.toggle("Salon", july(1, clock)) }
  Advice.vet(proposed, Facts { house, diary, thermometers: readings, now }).rounds.map(round => {
    "{house.routine.clock(round.at)} {round.changes.map(change => change.room.name).join(" ")}"
  })
}

test "a plan within the rules is passed whole, and an overdue round is due now" {
  expect vetted([opening(july(1, "21:00")), opening(july(2, "06:30"))])
    == ["21:05 Jasmine Cedar", "06:30 Jasmine Cedar"]
}

test "the thermometers overrule the projection once a round is due" {
  reports = cool_evening + [("street", 25.1), ("courtyard", 25.0)]
  expect vetted([opening(july(1, "21:00")), opening(july(1, "22:00"))], reports)
    == ["21:05 Jasmine", "22:00 Jasmine Cedar"]
}

test "a later opening is dropped if its own projection is of warmer air" {
  expect vetted([opening(july(1, "22:00"), outside: each(25.1, (-1.0).sqrt()))]).is_empty()
}

test "a silent thermometer suspends only the rooms that depend on it" {
  silent = each("Cedar", "street")
  expect vetted([opening(july(1, "22:00"))], cool_evening.filter(report => report.0 != silent))
    == ["22:00 Jasmine"]
}

test "a round in his sleep is dropped" { expect vetted([opening(july(2, "03:00"))]).is_empty() }

test "he may finish the day's last round, but gets no other until tomorrow" {
  proposed = [opening(july(1, "21:00")), opening(july(1, "22:00")), opening(july(2, "07:00"))]
  expect vetted(proposed, made: ["07:00", "12:00", "21:01"])
    == ["21:05 Jasmine Cedar", "07:00 Jasmine Cedar"]
  expect vetted(proposed, made: ["07:00", "12:00", "20:45"]) == ["07:00 Jasmine Cedar"]
}
