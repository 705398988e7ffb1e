// The houses that the tests use. Each is the example with a few changes.
import json { Json }
import zone { Zone }
import ./house { House }

pub const example_json: [u8] = embed "../example/house.json"

// These types say what's in a house.json, and take anything that a person could write there. They
// aren't the program's own, so that a slip in those can't change the tests' files too.
pub data Span { from: Text, until: Text }

pub data RoomEntry {
  key: Text,
  name: Text,
  faces: Text,
  bedroom: Bool? = none,
  do_not_disturb: Span? = none,
}

pub data PorterEntry { on_duty: Span, rounds_per_night: Int, rooms: List<Text>? }

pub data HouseFile is Json {
  rooms: List<RoomEntry>,
  sleep: Span,
  guests_in: Span,
  rounds_per_day: Int,
  cool_enough: F64? = none,
  silent_after_minutes: Int? = none,
  porter: PorterEntry? = none,
}

pub const porters_rooms: List<Text> = ["Cedar", "Roof room", "Salon"]

pub fn example() -> HouseFile {
  json.decode_strict<HouseFile>(example_json) catch e { panic("the example is invalid: {e}") }
}

// The caretaker sleeps into the afternoon's heat.
pub fn late_sleeper() -> HouseFile { example().with_sleep("01:00", "14:00") }

// The porter has one round in those hours.
pub fn late_sleeper_with_porter() -> HouseFile {
  late_sleeper().with_porter("01:00", "14:00", limit: 1)
}

pub fn HouseFile.with_sleep(self, from: Str, until: Str) -> HouseFile {
  HouseFile { ..self, sleep: Span { from, until } }
}

pub fn HouseFile.with_limit(self, rounds_per_day: Int) -> HouseFile {
  HouseFile { ..self, rounds_per_day }
}

// The defaults are README.md's porter.
pub fn HouseFile.with_porter(
  self,
  from: Str = "23:30",
  until: Str = "06:30",
  limit: Int = 2,
  take rooms: List<Text>? = porters_rooms,
) -> HouseFile {
  HouseFile {
    ..self,
    porter: PorterEntry { on_duty: Span { from, until }, rounds_per_night: limit, rooms },
  }
}

// Cedar's guest isn't to be disturbed in these hours.
pub fn HouseFile.with_guest(take self, from: Str = "21:00", until: Str = "08:00") -> HouseFile {
  var file = self
  file.room("Cedar").do_not_disturb = Span { from, until }
  file
}

pub fn HouseFile.with_key(take self, room: Str, key: Str) -> HouseFile {
  var file = self
  file.room(room).key = key
  file
}

pub fn HouseFile.room(self, name: Str) -> edit RoomEntry {
  @rooms.first_where(room => room.name == name) else panic("{name} isn't a room")
}

pub fn HouseFile.json(self) -> Text { json.encode(self) }

// The house as the program reads it, in UTC.
pub fn HouseFile.house(self) -> House {
  House.parse(@json(), Zone.new_utc()) catch e { panic("the house is invalid: {e}") }
}
