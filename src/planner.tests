import ./diary { Press }
import ./fixtures { bedroom_at_noon, example_house, hours, july }
import ./limits { Limits }
import ./routine { Routine }

fn at_noon(rounds_per_day: Size, made: List<Moment> = []) -> Workload {
  Workload {
    routine: Routine { ..example_house().routine, rounds_per_day },
    made: made.map(at => Press { at, by: :caretaker }),
    now: july(1, "12:00"),
  }
}

fn plan(rooms: [Prospect], workload: Workload) -> Times {
  choose_rounds(rooms, workload, rooms[0].first, [])
}

const three_at_night = 15 * steps.per_hour

test "rooms that differ a little share an evening round and a morning one" {
  rooms = [bedroom_at_noon(25.5), bedroom_at_noon(26.0), bedroom_at_noon(26.5)]
  times = plan(rooms, at_noon(each(2, 50)))
  expect times.count(time => time < steps.per_day) == 2
  expect rooms.all(room => room.course(times).points[three_at_night].is_open)
}

test "a good plan is left alone" {
  rooms = [bedroom_at_noon()]
  times = plan(rooms, at_noon(3))
  expect choose_rounds(rooms, at_noon(3), rooms[0].first, times) == times
}

test "a room that's open to the heat is shut at once, even by the day's last round" {
  room = Prospect { ..bedroom_at_noon(), is_open: true }
  expect plan([room], at_noon(each(1, 3))).first() == 0
}

test "no round is planned for a day whose limit is used up" {
  times = plan([bedroom_at_noon()], at_noon(2, [july(1, "07:00"), july(1, "09:00")]))
  expect not times.is_empty() and times.all(time => time > 18 * steps.per_hour)
  expect plan([bedroom_at_noon()], at_noon(0)).is_empty()
}

test "a late sleeper isn't told to leave a room open into the morning's heat" {
  var workload = at_noon(3)
  workload.routine.sleep = hours("02:00", "11:00")
  room = bedroom_at_noon()
  points = room.course(plan([room], workload)).points
  expect points[12 * steps.per_hour].is_open and not points[three_at_night].is_open
}

test "the search gains nearly as much as trying every plan of three rounds" {
  rooms = [bedroom_at_noon(each(23.0, 26.0)), bedroom_at_noon(each(26.0, 30.0))]
  workload = at_noon(2, [july(1, "07:00")])
  slots = slots_from(workload, rooms[0].first)

  // Every half hour: one round before bed today, and two after waking tomorrow.
  var best = F64.infinity()
  for tonight in 0..=67 by 3 {
    for morning in 111..=211 by 3 {
      for evening in morning..=211 by 3 {
        best = min(best, cost(rooms, [tonight, morning, evening], slots))
      }
    }
  }

  idle = cost(rooms, [], slots)
  expect idle - cost(rooms, plan(rooms, workload), slots) >= 0.98 * (idle - best)
}

// The bedroom, with do-not-disturb hours that begin and end so many hours after noon.
fn quiet_bedroom(from: Int, until: Int) -> Prospect {
  would_disturb = List.filled_by(horizon, time => from <= time / steps.per_hour % 24 < until)
  Prospect { ..bedroom_at_noon(), limits: Limits { would_disturb } }
}

test "a room that's open to the heat is shut as soon as its do-not-disturb hours end" {
  room = Prospect { ..quiet_bedroom(0, 2), is_open: true }
  expect plan([room], at_noon(3)).first() == 2 * steps.per_hour
}

test "a room is opened before its do-not-disturb hours, and shut after them" {
  times = plan([quiet_bedroom(11, 19)], at_noon(3))
  expect times[0] < 11 * steps.per_hour and 19 * steps.per_hour <= times[1] < 22 * steps.per_hour
}

test "it isn't opened for the night if the air would turn warm before those hours end" {
  (room, workload) = (quiet_bedroom(11, 23), at_noon(3))
  slots = slots_from(workload, room.first)
  visits = plan([room, bedroom_at_noon()], workload).filter(time => reaches(room, time, slots))
  expect not room.course(visits).points[three_at_night].is_open
}
