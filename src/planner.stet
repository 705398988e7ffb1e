// Groups the rooms' changes into a few rounds, by a local search over the rounds' times.
import ./airing { Prospect, horizon }
import ./diary { round_length }
import ./routine { Shift }
import ./steps
import ./workload { Workload }

// A round has to do this much good to be worth the stairs. In the units of a course's cost, it's
// about a tenth of a degree off one warm bedroom's walls.
const round_cost = 150.0

// A plan is changed only for a gain of this much, which keeps the countdown steady.
const least_gain = 10.0

// New rounds are tried this many steps apart, and then shifted into place.
const anchor_spacing = 3 * steps.per_hour
const shifts = [-9, -6, -3, -2, -1, 1, 2, 3, 6, 9]

// The rounds of a plan, as steps from now, in order.
pub type Times = List<Size>

// What the two men's hours and limits say about each step ahead, worked out once for the whole
// search.
type Slot {
  is_available: Bool,
  is_under_way: Bool,
  // A round can't be made here as well as at any of these earlier steps.
  overlapped: List<Size>,
  shift: Shift,
  rounds_left: Int,
}

// The last step by which a round that reaches the room at this index has to follow the one that's
// due, to shut it again. It's the horizon if the room needn't be shut.
type Deadline { room: Size, last: Size }

// Chooses the rounds from step `first` on, starting from those of the `previous` plan.
pub fn choose_rounds(rooms: [Prospect], workload: Workload, first: Int, previous: [Size]) -> Times {
  slots = slots_from(workload, first)
  deadlines = deadlines_after_due_round(rooms, slots)
  var best = allowed_among(previous, slots)
  if not keeps_due_round(best, deadlines, rooms, slots) {
    best = allowed_among(rounds_to_meet(deadlines, rooms, slots) + previous, slots)
  }

  places = anchors(rooms, slots)
  loop {
    candidates = neighbors(best, places)
      .filter(times => is_allowed(times, slots) and keeps_due_round(times, deadlines, rooms, slots))
    costs = candidates.map(times => cost(rooms, times, slots))
    cheapest = costs.find_min_by(amount => amount) else return best
    if not (costs[cheapest] < cost(rooms, best, slots) - least_gain) { return best }
    best = candidates[cheapest]
  }
}

// Whether a round now would reach this open room, and no later one could shut it before the air
// outside turns warm.
pub fn is_last_chance(room: Prospect, workload: Workload) -> Bool {
  warm = room.turns_warm_at() else return false
  slots = slots_from(workload, room.first)
  reaches(room, 0, slots) and last_shutting(room, warm, [], slots) is none
}

fn slots_from(workload: Workload, first: Int) -> List<Slot> {
  List.filled_by(horizon, time => slot_at(workload, first, time))
}

fn slot_at(workload: Workload, first: Int, time: Size) -> Slot {
  due = steps.start(first + time)
  var overlapped = List<Size>()
  for earlier in max(time - round_length / steps.length, 0)..time {
    if workload.overlap(max(steps.start(first + earlier), workload.now), due) {
      overlapped.push(earlier)
    }
  }

  shift = workload.shift_at(max(due, workload.now))
  Slot {
    is_available: workload.fits_his_hours(due) and not workload.is_resting(due),
    is_under_way: workload.is_under_way(due),
    overlapped,
    shift,
    rounds_left: workload.left_in(shift),
  }
}

fn is_allowed(times: [Size], slots: [Slot]) -> Bool {
  new_rounds = times.map(time => slots[time]).filter(slot => not slot.is_under_way)
  times.all(
    time => slots[time].is_available and not slots[time].overlapped.any(other => times.has(other))
  )
    and new_rounds.all(
      slot => new_rounds.count(other => other.shift == slot.shift) <= slot.rounds_left
    )
}

// As many of these as are allowed together, with the first ones preferred.
fn allowed_among(wanted: [Size], slots: [Slot]) -> Times {
  var times = Times()
  for time in wanted {
    if is_allowed(adding(times, time), slots) { times = adding(times, time) }
  }

  times
}

// The soonest comes first. There are none if no round is due, or none of its rooms can be kept.
fn deadlines_after_due_round(rooms: [Prospect], slots: [Slot]) -> List<Deadline> {
  if not is_allowed([0], slots) { return [] }
  var deadlines = List<Deadline>()
  for index, room in rooms {
    deadlines.push(Deadline { room: index, last: deadline_for(room, slots) else continue })
  }

  deadlines.sorted_by(deadline => deadline.last)
}

// This is none for a room that its do-not-disturb hours keep out, and for an opening that no round
// could shut before the air turns warm.
fn deadline_for(room: Prospect, slots: [Slot]) -> Size? {
  if room.limits.would_disturb[0] { return none }
  if not (try room.limits.demand_at(0)) { return horizon }
  warm = room.turns_warm_at() else return horizon
  last_shutting(room, warm, [0], slots)
}

// The last step before `warm` at which a later round could shut the room, if there are also rounds
// at the steps in `others`.
fn last_shutting(room: Prospect, warm: Size, others: [Size], slots: [Slot]) -> Size? {
  for time in reverse 1..warm {
    if can_shut(room, time, slots) and is_allowed(adding(others, time), slots) { return time }
  }

  none
}

// Whether a round at that step could shut a room that's open, or is opened now.
fn can_shut(room: Prospect, time: Size, slots: [Slot]) -> Bool {
  time >= (if room.is_open { 1 } else { room.limits.soonest_shutting(0) })
    and reaches(room, time, slots)
}

fn Deadline.is_met_by(self, times: [Size], rooms: [Prospect], slots: [Slot]) -> Bool {
  @last == horizon or times.any(time => time <= @last and can_shut(rooms[@room], time, slots))
}

fn keeps_due_round(times: [Size], deadlines: [Deadline], rooms: [Prospect], slots: [Slot]) -> Bool {
  deadlines.all(deadline => times.has(0) and deadline.is_met_by(times, rooms, slots))
}

// The due round and those that its deadlines need, with the most wanted first, since the limits may
// not allow them all.
fn rounds_to_meet(deadlines: [Deadline], rooms: [Prospect], slots: [Slot]) -> List<Size> {
  pressing = deadlines.filter(deadline => deadline.last < horizon)
  for_caretaker = pressing.filter(deadline => not rooms[deadline.room].limits.is_porters)

  // The soonest of all gets its own round, and so does the soonest that the porter can't meet. Any
  // other gets one if those before it all miss its room.
  foremost = pressing.first_items(1) + for_caretaker.first_items(1)
  var needed: List<Size> = [0]
  for deadline in foremost + pressing {
    if foremost.has(deadline) or not deadline.is_met_by(needed, rooms, slots) {
      needed.push_unique(deadline.last)
    }
  }

  needed
}

fn reaches(room: Prospect, time: Size, slots: [Slot]) -> Bool {
  room.limits.is_reached(time, slots[time].shift.worker)
}

// Finishing a round that's under way is free.
fn cost(rooms: [Prospect], times: [Size], slots: [Slot]) -> F64 {
  new_rounds = times.count(time => not slots[time].is_under_way)
  round_cost * F64(new_rounds)
    + rooms.sum(room => room.course(times.filter(time => reaches(room, time, slots))).cost)
}

// Where a new round is worth trying: now, at each end of a man's hours, on either side of a room's
// do-not-disturb hours, and every few hours between.
fn anchors(rooms: [Prospect], slots: [Slot]) -> Times {
  var times = Times()
  for time, slot in slots {
    is_edge = time == 0
      or time + 1 == slots.size
      or not slots[time - 1].is_available
      or not slots[time + 1].is_available
      or rooms.any(room => room.limits.is_beside_quiet_hours(time))
    if slot.is_available and (is_edge or time % anchor_spacing == 0) { times.push(time) }
  }

  times
}

// The plans that differ from this one by a round or two. An airing takes one round to begin it and
// another to end it, so pairs are added together.
fn neighbors(times: [Size], places: [Size]) -> List<Times> {
  var plans = List<Times>()
  for time in times {
    others = times.filter(other => other != time)
    plans.push(others)
    for shift in shifts {
      if 0 <= time + shift < horizon { plans.push(adding(others, time + shift)) }
    }

    for place in places { plans.push(adding(others, place)) }
  }

  for index, place in places {
    plans.push(adding(times, place))
    for later in places[index + 1..] { plans.push(adding(adding(times, place), later)) }
  }

  plans
}

fn adding(times: [Size], time: Size) -> Times {
  var more = copy times
  more.push_unique(time)
  more.sort()
  more
}
