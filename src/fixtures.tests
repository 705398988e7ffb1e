// What several modules' tests share.
import time
import zone { Zone }
import ./house { House }
import ./routine { Hours }

pub const house_json: [u8] = embed "../example/house.json"

pub fn example_house() -> House {
  House.parse(house_json, Zone.new_utc()) catch e { panic("the example is invalid: {e}") }
}

// A time such as "18:30", in UTC, on that day of July 2027.
pub fn july(day: Int, clock: Str) -> Moment {
  time.parse("2027-07-{day.zero_pad(2)}T{clock}:00Z") else panic("that isn't a time")
}

pub fn hours(from: Str, until: Str) -> Hours {
  Hours {
    from: time.TimeOfDay.parse(from) else panic("that isn't a time"),
    until: time.TimeOfDay.parse(until) else panic("that isn't a time"),
  }
}
