// The house, as house.json describes it.
import json { Json }
import zone { Zone }
import ./routine { Hours, Porter, Routine }

// Air outside this range is a sensor's fault, such as the 85 and -127 that common probes report.
pub type Celsius = F64 where -60.0 <= it <= 70.0

// Where a room's shutters let air in from. Each side has a thermometer of the same name.
pub type Side = courtyard | street

// A room's thermometer has the room's name.
type RoomName = Text
  where is_room_name(it), "must be a name other than street or courtyard, with no space around it"

type RoomKey = Text where is_room_key(it), "must be one character other than f, q or a space"

fn is_room_name(name: Str) -> Bool {
  not name.is_empty()
    and name == name.trim()
    and not name.chars.any(char => char.is_unsafe_to_print())
    and Side.from_name(name) is none
}

fn is_room_key(key: Str) -> Bool {
  key.char_list() is [char] and char is not 'f' | 'q' | ' ' and not char.is_unsafe_to_print()
}

pub data Room {
  key: RoomKey,
  name: RoomName,
  faces: Side,
  bedroom: Bool = true,
  // No round opens or shuts it in these hours.
  do_not_disturb: Hours? = none,
}

pub fn Room.key_char(self) -> Char { @key.char_list()[0] }

pub data House {
  rooms: List<Room>,
  routine: Routine,
  // The temperature to aim for.
  cool_enough: Celsius,
  // A thermometer whose last reading is older than this is silent.
  silent_after: Duration,
}

type Rooms = List<Room>
  where not it.is_empty() and are_distinct(it),
    "must list at least one room, each with its own name and key"

fn are_distinct(rooms: [Room]) -> Bool {
  rooms.all(room => rooms.count(other => other.name == room.name or other.key == room.key) == 1)
}

type Minutes = Int where it >= 1

data Description is Json {
  rooms: Rooms,
  sleep: Hours,
  guests_in: Hours,
  rounds_per_day: Size,
  cool_enough: Celsius = 20.0,
  silent_after_minutes: Minutes = 15,
  porter: Porter? = none,
}

// In a house with a porter, this key marks him as away tonight, or brings him back.
pub const porter_key = 'p'

pub type PorterError = outside_sleep | unknown_room(Text) | key_taken(room: Text)

pub PorterError is Shown {
  fn text(self) -> LogLine {
    match self {
      :outside_sleep => "the porter's on_duty hours must all be within the caretaker's sleep"
      :unknown_room(name) => "the porter's room {name} isn't one of the house's rooms"
      :key_taken(room) => "{room} can't have the key p, which marks the porter as away"
    }
  }
}

fn Description.check_porter(self) {
  porter = @porter else return
  if not @sleep.covers(porter.on_duty) { fail PorterError.outside_sleep }
  for name in porter.rooms else [] {
    if @rooms.all(room => room.name != name) { fail PorterError.unknown_room(name) }
  }

  for room in @rooms {
    if room.key_char() == porter_key { fail PorterError.key_taken(room.name) }
  }
}

pub fn House.parse(text: [u8], take local_zone: Zone) -> House {
  claim if succeeds and result.routine.porter is some(porter) {
    result.routine.sleep.has_all_of(porter.on_duty)
  }

  given = json.decode_strict<Description>(text)
  given.check_porter()
  House {
    rooms: given.rooms,
    routine: Routine {
      zone: local_zone,
      sleep: given.sleep,
      guests_in: given.guests_in,
      rounds_per_day: given.rounds_per_day,
      porter: given.porter,
    },
    cool_enough: given.cool_enough,
    silent_after: 1m * given.silent_after_minutes,
  }
}
