// Estimates how warm a room's walls are, which no thermometer measures.
import ./heat { Response }
import ./house { Room }
import ./outlook { Facts }
import ./past { Past }
import ./steps
import ./thermometers { Reading, longest_gap, recent_time }

// The walls' present temperature is judged by this much of the record.
const recent_steps = 6 * steps.per_hour

// A record is short for this long after it begins. That needn't be the same as `longest_gap`, which
// says when one begins.
const short_record = 1h

// The readings that are kept have to show where a short record began, and the gap before it.
expect short_record + longest_gap < recent_time

// While it's short, the walls are within this many degrees of its first reading.
const leeway = 1.0

// A reading that's taken less than this before a record begins is its first.
const same_time = 1m

// The walls' temperature now, when the room's thermometer says `air`.
pub fn estimate(facts: Facts, room: Room, response: Response, air: F64) -> F64 {
  // With no record to go by, the walls are taken to be as warm as the air.
  fitted = best_fit(Past.of(facts, room, steps.per_day), response) else air

  // A short record can't tell cold walls from a breeze.
  start = start_of_short_record(facts, room) else return fitted
  fitted.clamp(start - leeway, start + leeway)
}

// The walls that best explain how the air moved since the last hole in the record. It's none if
// there's no recent sample.
pub fn best_fit(past: Past, response: Response) -> F64? {
  samples = past.samples.last_items(recent_steps)
  runs = Past { first: past.first + past.samples.size - samples.size, samples }.runs(recent_steps)
  (try runs.last()).replay(response).walls
}

// The room's first reading since the panel first ran, or since a gap in either of its thermometers,
// for as long as that record is short.
fn start_of_short_record(facts: Facts, room: Room) -> F64? {
  readings = since_last_gap(facts.thermometers.recent(room.name))
  latest = try readings.last()
  outside_from = (try since_last_gap(facts.thermometers.recent(room.faces.name)).first()).at
  for from in [facts.diary.known_from(), outside_from] {
    first = readings.first_where(reading => reading.at > from - same_time) else continue
    if latest.at - first.at <= short_record { return first.celsius }
  }

  none
}

fn since_last_gap(readings: [Reading]) -> [Reading] {
  for index in reverse 1..readings.size {
    if readings[index].at - readings[index - 1].at > longest_gap { return readings[index..] }
  }

  readings
}
