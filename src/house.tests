import ./fixtures { example_house, hours, house_json, porter_house, porter_json, quiet_json }

test "the example is read, with the defaults" {
  house = example_house()
  expect house.rooms[4] == Room { key: "5", name: "Salon", faces: :courtyard, bedroom: false }
  expect house.rooms[0].bedroom and house.routine.rounds_per_day == 3
  expect house.silent_after == 15m and house.cool_enough == 20.0
}

test "his own limit, hours and time to silence are the ones that are used" {
  text = house_json
    .replace(": 3", `: 5, "silent_after_minutes": 4, "cool_enough": 23`)
    .replace("23:30", "21:45")
  house = House.parse(text, Zone.new_utc())
  expect house.routine.rounds_per_day == 5 and house.routine.sleep == hours("21:45", "06:30")
  expect house.routine.guests_in == hours("18:00", "08:00")
  expect house.silent_after == 4m and house.cool_enough == 23.0
}

test "a mistake is refused, and its place is named" {
  (right, wrong, place) = each(
    (`"Cedar"`, `"Fig"`, "rooms"),
    (`"2"`, `"1"`, "rooms"),
    (`"2"`, `"q"`, "rooms[1].key"),
    (`"2"`, `"22"`, "rooms[1].key"),
    (`"Cedar"`, `"street"`, "rooms[1].name"),
    (`"Cedar"`, `""`, "rooms[1].name"),
    (`"street"`, `"garden"`, "rooms[1].faces"),
    (`"23:30"`, `"06:30"`, "sleep"),
    (`"23:30"`, `"23:30:15"`, "sleep"),
    (": 3", ": -1", "rounds_per_day"),
    (`"bedroom"`, `"bedrom"`, "bedrom"),
  )

  _ = House.parse(house_json.replace(right, wrong), Zone.new_utc()) catch e {
    expect "{e}".contains(place)
    return
  }

  panic("{wrong} was accepted")
}

test "a porter is read, and his rooms may be left out" {
  porter = Porter { on_duty: hours("23:30", "06:30"), rounds_per_night: 2 }
  expect porter_house().routine.porter
    == Porter { ..porter, rooms: ["Cedar", "Roof room", "Salon"] }
  anywhere = porter_json().replace(`, "rooms": ["Cedar", "Roof room", "Salon"]`, "")
  expect porter_house(anywhere).routine.porter == porter
  expect example_house().routine.porter is none
}

test "a porter may have any part of the caretaker's sleep" {
  (from, until) = each(("23:30", "23:31"), ("23:45", "01:00"), ("02:00", "06:30"))
  expect porter_house(porter_json(from, until)).routine.porter?.on_duty == hours(from, until)
}

test "a porter may have no waking minute, even between two sleeping ones" {
  (from, until) = each(("23:29", "06:30"), ("23:30", "06:31"), ("05:00", "01:00"))
  expect House.parse(porter_json(from, until), Zone.new_utc()) fails PorterError.outside_sleep
}

test "a room's do-not-disturb hours are read, and are its own" {
  rooms = House.parse(quiet_json(), Zone.new_utc()).rooms
  expect rooms.map(room => room.do_not_disturb) == [none, hours("21:00", "08:00"), none, none, none]
}
