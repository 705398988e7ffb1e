import ./fixtures { example_house, hours }
import ./houses { HouseFile, example, example_json }

test "the example is read, with the defaults" {
  house = House.parse(example_json, Zone.new_utc())
  expect house.rooms[4] == Room { key: "5", name: "Salon", faces: :courtyard, bedroom: false }
  expect house.rooms[0].bedroom and house.routine.rounds_per_day == 3
  expect house.silent_after == 15m and house.cool_enough == 20.0
}

test "his own limit, hours and time to silence are the ones that are used" {
  his_hours = example().with_sleep("21:45", "06:30").with_limit(5)
  house = HouseFile { ..his_hours, silent_after_minutes: 4, cool_enough: 23.0 }.house()
  expect house.routine.rounds_per_day == 5 and house.routine.sleep == hours("21:45", "06:30")
  expect house.routine.guests_in == hours("18:00", "08:00")
  expect house.silent_after == 4m and house.cool_enough == 23.0
}

test "a mistake is refused, and its place is named" {
  (right, wrong, place) = each(
    (`"Cedar"`, `"Fig"`, "rooms"),
    (`"2"`, `"1"`, "rooms"),
    (`"2"`, `"q"`, "rooms[1].key"),
    (`"2"`, `"22"`, "rooms[1].key"),
    (`"Cedar"`, `"street"`, "rooms[1].name"),
    (`"Cedar"`, `""`, "rooms[1].name"),
    (`"street"`, `"garden"`, "rooms[1].faces"),
    (`"23:30"`, `"06:30"`, "sleep"),
    (`"23:30"`, `"23:30:15"`, "sleep"),
    (": 3", ": -1", "rounds_per_day"),
    (`"bedroom"`, `"bedrom"`, "bedrom"),
  )

  _ = House.parse(example_json.replace(right, wrong), Zone.new_utc()) catch e {
    expect "{e}".contains(place)
    return
  }

  panic("{wrong} was accepted")
}

test "a porter is read, and his rooms may be left out" {
  porter = Porter { on_duty: hours("23:30", "06:30"), rounds_per_night: 2 }
  expect example().with_porter().house().routine.porter
    == Porter { ..porter, rooms: ["Cedar", "Roof room", "Salon"] }
  expect example().with_porter(rooms: none).house().routine.porter == porter
  expect example_house().routine.porter is none
}

test "a porter may have any part of the caretaker's sleep" {
  (from, until) = each(("23:30", "23:31"), ("23:45", "01:00"), ("02:00", "06:30"))
  expect example().with_porter(from, until).house().routine.porter?.on_duty == hours(from, until)
}

test "a porter may have no waking minute, even between two sleeping ones" {
  (from, until) = each(("23:29", "06:30"), ("23:30", "06:31"), ("05:00", "01:00"))
  text = example().with_porter(from, until).json()
  expect House.parse(text, Zone.new_utc()) fails PorterError.outside_sleep
}

test "a room's do-not-disturb hours are read, and are its own" {
  rooms = House.parse(example().with_guest().json(), Zone.new_utc()).rooms
  expect rooms.map(room => room.do_not_disturb) == [none, hours("21:00", "08:00"), none, none, none]
}
