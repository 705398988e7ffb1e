// A house to try the panel on. On purpose, its physics isn't the panel's: the walls have two
// layers, the sun heats the masonry, the breeze comes and goes, and the thermometers are noisy.
import math { tau }
import random { Rng }
import ./diary { Diary }
import ./house { House, Room, Side }
import ./thermometers { Reading }
import ./weather { Forecast }

// `lightness` is 1 for an ordinary room, and more for one with thinner walls and more sun.
pub data PretendRoom {
  room: Room,
  lightness: F64,
  air: F64 = 27.0,
  plaster: F64 = 27.0,
  masonry: F64 = 27.0,
}

pub type PretendHouse {
  pub readonly now: Moment,
  pub readonly rooms: List<PretendRoom>,
  courtyard: F64 = 26.0,
  noise: Rng,
}

pub fn PretendHouse.new(house: House, now: Moment, seed: u64) -> PretendHouse {
  rooms = List.filled_by(house.rooms.size, index => PretendRoom {
    room: house.rooms[index],
    lightness: 0.7 + 0.3 * F64(index % 4),
  })

  PretendHouse { now, rooms, noise: random.new(seed) }
}

// A wave between -1 and 1, which peaks at that hour and repeats after so many hours.
fn wave(at: Moment, peak_hour: F64, period_hours: F64) -> F64 {
  (tau * (F64(at.seconds()) / 3600.0 - peak_hour) / period_hours).cos()
}

fn street_at(at: Moment) -> F64 {
  26.0 + 8.5 * wave(at, 16.5, 24.0) + 1.2 * wave(at, 13.0, 12.0) + 2.0 * wave(at, 0.0, 130.0)
}

pub fn PretendHouse.outside(self, side: Side) -> F64 {
  match side {
    :street => street_at(@now)
    :courtyard => @courtyard
  }
}

// The next 24 hours in the street, in whole degrees.
pub fn PretendHouse.forecast(self) -> Forecast {
  hourly =
    List.filled_by(24, hour => street_at(@now + 1h * hour).round()).sorted_by(celsius => celsius)
  Forecast { entered_at: @now, low: hourly[0], high: hourly[23] }
}

// Moves time on, with the shutters as the diary has them.
pub fn PretendHouse.pass(edit self, time: Duration, diary: Diary) {
  end = @now + time
  while @now < end { @pass_briefly(min(end - @now, 1m), diary) }
}

fn PretendHouse.pass_briefly(edit self, time: Duration, diary: Diary) {
  hours = time.float_seconds() / 3600.0
  (street, sun) = (street_at(@now), max(wave(@now, 13.0, 24.0), 0.0))
  breeze = 1.6 + 0.3 * wave(@now, 0.0, 7.0)
  for index in 0..@rooms.size {
    outside = @outside(@rooms[index].room.faces)
    edit inside = @rooms[index]
    draft = if diary.is_open(inside.room.name) { breeze } else { 0.08 }
    (to_air, to_plaster) = (inside.plaster - inside.air, inside.masonry - inside.plaster)
    inside.air += hours
      * (1.3 * to_air + draft * (outside - inside.air) + 0.5 * inside.lightness * sun)
    inside.plaster += hours * (0.6 * to_plaster - 0.25 * to_air)
    inside.masonry += hours * inside.lightness
      * (0.002 * (street - inside.masonry) + 0.03 * sun - 0.11 * to_plaster)
  }

  @courtyard += hours * (24.0 + 0.75 * (street - 26.0) - @courtyard)
  @now += time
}

// What each thermometer says now, to a tenth of a degree.
pub fn PretendHouse.readings(edit self) -> List<(Text, Reading)> {
  truths = Side.all.map(side => ("{side.name}", @outside(side)))
    + @rooms.map(inside => ("{inside.room.name}", inside.air))
  truths.map(
    ((name, truth)) => (
      name,
      Reading { at: @now, celsius: (truth * 10.0 + 0.5 * @noise.normal()).round() / 10.0 },
    )
  )
}
