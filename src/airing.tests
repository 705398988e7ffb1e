import ./fixtures { bedroom_at_noon }

// The hours after noon for which the room is open, given the hours of the rounds.
fn open_hours(room: Prospect, round_hours: [Size]) -> List<Int> {
  points = room.course(round_hours.map(hour => Size(hour * steps.per_hour))).points
  List.filled_by(36, hour => Int(hour)).filter(hour => points[hour * steps.per_hour].is_open)
}

test "a room is aired between two rounds that span cool air" {
  expect open_hours(bedroom_at_noon(), [2, 12, 16]) == [12, 13, 14, 15]
}

test "it stays shut if the next round would come after the air turns warm" {
  expect open_hours(bedroom_at_noon(), [12, 22]).is_empty()
}

test "it stays shut if it's cool enough already" {
  expect open_hours(bedroom_at_noon(16.0), [12, 16]).is_empty()
}

test "a room that's open to the heat is shut at the first round" {
  expect open_hours(Prospect { ..bedroom_at_noon(), is_open: true }, [2]) == [0, 1]
}

test "a round that comes too soon after an opening leaves the room open" {
  points = bedroom_at_noon().course([72, 74, 96]).points
  expect points[72..96].all(point => point.is_open)
}

test "it stays shut if only such a round could shut it in time" {
  for (shutting, is_opened) in [(Size(75), false), (76, true)] {
    expect bedroom_at_noon().course([72, shutting]).points[72].is_open == is_opened
  }
}
