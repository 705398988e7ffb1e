// All that the panel knows. There are no ports here, so the caller says what time it is.
import ./diary { Diary }
import ./house { Celsius, House }
import ./thermometers { Reading, Thermometers }

pub type Panel {
  pub readonly house: House,
  pub readonly diary: Diary,
  pub readonly now: Moment,
  thermometers: Thermometers,
}

pub fn Panel.new(take house: House, take diary: Diary, now: Moment) -> Panel {
  Panel { thermometers: Thermometers.new(house), house, diary, now }
}

pub fn Panel.advance(edit self, now: Moment) {
  @now = now
  @thermometers.forget_old(now)
}

pub fn Panel.record(edit self, name: Str, reading: Reading, now: Moment) {
  @thermometers.record(name, reading, now)
}

// What the thermometer of this name says now, or none if it's silent.
pub fn Panel.temperature(self, name: Str) -> Celsius? { @thermometers.current(name, @now) }

pub fn Panel.is_open(self, room: Size) -> Bool { @diary.is_open(@house.rooms[room].name) }

// The caretaker has just opened or shut this room.
pub fn Panel.toggle(edit self, room: Size) {
  @diary.toggle(@house.rooms[room].name, @now)
  @diary.forget_old(@now)
}
