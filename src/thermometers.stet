// What each thermometer says now, and what it said over the past days.
import time
import ./diary { memory }
import ./house { Celsius, House, Side }
import ./steps

// How far the logger's clock may run ahead of the panel's.
const clock_slack = 1m

// History is filled in across a gap of up to this long, and a record begins afresh after a longer
// one. It's one limit for both, since walls.stet has to know wherever history has a hole.
pub const longest_gap = 1h

// Every reading is kept for this long after it would fall silent.
pub const recent_time = 3h

pub data Reading { at: Moment, celsius: Celsius }

pub table Refusal | message: Str {
  malformed       | "isn't TIME NAME CELSIUS"
  unknown_name    | "names no thermometer of this house"
  impossible      | "has an impossible temperature"
  in_the_future   | "is dated in the future"
}

// Reads a line such as "2027-07-01T18:00:00Z Roof room 27.4".
pub fn parse_line(line: [u8]) -> (Text, Reading) {
  text = line.trim().utf8() else fail Refusal.malformed
  (stamp, some(rest)) = text.cut(' ') else fail Refusal.malformed
  (name, some(digits)) = rest.cut_last(' ') else fail Refusal.malformed
  at = time.parse(stamp) else fail Refusal.malformed
  number = digits.to_float() else fail Refusal.malformed
  (name.trim(), Reading { at, celsius: Celsius.of(number) else fail Refusal.impossible })
}

// `by_step` has the reading that was taken nearest to the start of each step, and `recent` has all
// those of the last few hours, in order.
type Record {
  latest: Reading? = none,
  by_step: Map<Int, Reading> = Map(),
  recent: List<Reading> = [],
}

pub type Thermometers { records: Map<Text, Record>, pub readonly silent_after: Duration }

pub fn Thermometers.new(house: House) -> Thermometers {
  claim result.silent_after == house.silent_after
  claim every name: Text { result.latest(name) is none }

  var records = Map<Text, Record>()
  for side in Side.all { records[side.name] = Record {} }
  for room in house.rooms { records[room.name] = Record {} }
  Thermometers { records, silent_after: house.silent_after }
}

// Readings may come in any order, and more than once.
pub fn Thermometers.record(edit self, name: Str, reading: Reading, now: Moment) {
  // A reading is taken unless its thermometer is unknown, or it's dated over a minute ahead.
  claim succeeds == ((old @records).has(name) and reading.at <= now + 1m)

  // It becomes the latest, unless a newer one is held that isn't itself dated so far ahead.
  claim if succeeds {
    match (old self).latest(name) {
      some(held) if reading.at < held.at <= now + 1m => identical(@latest(name), some(held))
      else => identical(@latest(name), some(reading))
    }
  }

  // One that's refused leaves its thermometer silent, and none speaks for another thermometer.
  claim if fails { @latest(name) is none }
  claim every other: Text {
    other == name or identical(@latest(other), (old self).latest(other))
  }

  edit record = @records.get(name) else fail Refusal.unknown_name
  if reading.at > now + clock_slack {
    // The logger's clock is ahead, so its earlier readings are older than their dates say.
    record.latest = none
    fail Refusal.in_the_future
  }

  // After the clock is set back, the latest reading is in the future, and mustn't shut others out.
  if not (record.latest is some(latest) and reading.at < latest.at <= now + clock_slack) {
    record.latest = reading
  }

  if reading.at < now - memory { return }

  if now - reading.at <= @silent_after + recent_time {
    place = record.recent.partition_point(held => held.at < reading.at)
    if record.recent.get(place)?.at == reading.at {
      record.recent[place] = reading
    } else {
      record.recent.insert(place, reading)
    }
  }

  step = steps.containing(reading.at + steps.length / 2)
  distance = (reading.at - steps.start(step)).abs()
  if record.by_step.get(step) is some(held) and (held.at - steps.start(step)).abs() < distance {
    return
  }

  record.by_step[step] = reading
}

pub fn Thermometers.forget_old(edit self, now: Moment) {
  claim every name: Text { identical(@latest(name), (old self).latest(name)) }

  kept_for = @silent_after + recent_time
  for _, edit record in @records {
    record.by_step.retain((_, reading) => reading.at >= now - memory)
    record.recent.retain(reading => now - reading.at <= kept_for)
  }
}

pub fn Thermometers.latest(self, name: Str) -> Reading? { (try @records.get(name)).latest }

// What a thermometer says now, or none if it's silent.
pub fn Thermometers.current(self, name: Str, now: Moment) -> Celsius? {
  claim match @latest(name) {
    some(last) if -1m <= now - last.at <= @silent_after =>
      result is some(celsius) and identical(celsius, last.celsius)
    else => result is none
  }

  reading = try @latest(name)
  if -clock_slack <= now - reading.at <= @silent_after { reading.celsius } else { none }
}

// The last few hours' readings in order, up to the latest.
pub fn Thermometers.recent(self, name: Str) -> [Reading] {
  record = @records.get(name) else panic("every room and side has a thermometer")
  latest = record.latest else return []

  // Some are dated after the latest if the clock has been set back.
  record.recent[..record.recent.partition_point(held => held.at <= latest.at)]
}

// The temperature at the start of each of `count` steps from `first`, or none where it's unknown.
pub fn Thermometers.history(self, name: Str, first: Int, count: Size) -> List<F64?> {
  record = @records.get(name) else panic("every room and side has a thermometer")
  var series = List<F64?>(), previous: (Int, F64)? = none
  for index in 0..count {
    reading = record.by_step.get(first + index) else {
      series.push(none)
      continue
    }

    if previous is some((from, before)) and index - from <= longest_gap / steps.length {
      slope = (reading.celsius - before) / F64(index - from)
      for between in from + 1..index { series[between] = before + slope * F64(between - from) }
    }

    series.push(reading.celsius)
    previous = (index, reading.celsius)
  }

  series
}
