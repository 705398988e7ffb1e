// What a plan may do with one room: who can go to it and when, what's asked of it now, and how long
// an airing has to last.
import ./airing { horizon }
import ./diary { round_length }
import ./house { Room }
import ./outlook { Facts }
import ./routine { Worker }
import ./steps

// An opening is set this many steps before its shutting, at least. That's twenty minutes for him to
// come, and twenty for the round.
const least_airing = 40 / steps.minutes

// What's asked of a room now. He has still to make an `open` or a `shut`, and he mustn't be asked
// to undo a change that he has made.
pub table Demand | leaves_open: Bool? | is_still_to_do: Bool {
  nothing        | none               | false
  open           | true               | true
  shut           | false              | true
  stay_open      | true               | false
  stay_shut      | false              | false
}

// What the due round asks of this room.
pub fn Demand.of(facts: Facts, room: Room) -> Demand {
  opens = facts.due_round()?.leaves_open(room.name) else return :nothing
  match (opens, facts.diary.is_open(room.name)) {
    (true, false) => :open
    (false, true) => :shut
    (true, true) => :stay_open
    (false, false) => :stay_shut
  }
}

// Times are in steps from the present one.
pub data Limits {
  demand: Demand = :nothing,
  // Whether the porter's rounds reach it, as well as the caretaker's.
  is_porters: Bool = false,
  // Whether a round that's set for each step would run into its do-not-disturb hours.
  would_disturb: List<Bool> = List.filled(horizon, false),
  // How long an airing has to last if it begins now.
  least_airing_now: Size = least_airing,
} where would_disturb.size == horizon

pub fn Limits.of(facts: Facts, room: Room, demand: Demand) -> Limits {
  (routine, now, first) = (facts.house.routine, facts.now, steps.containing(facts.now))

  // A room's hours are like bedtime. A round needs twenty minutes before them, but a change that he
  // has been called to make can be made until they begin.
  would_disturb = List.filled_by(horizon, time => {
    if time == 0 and demand.is_still_to_do { return routine.is_quiet(room.do_not_disturb, now) }
    routine.is_quiet_in_round(room.do_not_disturb, steps.start(first + time), now)
  })

  // An opening that has shown NOW only needs the time for its round.
  round_ends = Size(steps.containing((now + round_length).round_up(steps.length)) - first)
  Limits {
    demand,
    is_porters: routine.can_reach(:porter, room.name),
    would_disturb,
    least_airing_now: if demand == :open { round_ends } else { least_airing },
  }
}

// Whether this man may open or shut it in a round at that step.
pub fn Limits.is_reached(self, time: Size, by: Worker) -> Bool {
  (by == :caretaker or @is_porters) and not @would_disturb[time]
}

// Whether that step is the last that its do-not-disturb hours allow, or the first after them.
pub fn Limits.is_beside_quiet_hours(self, time: Size) -> Bool {
  not @would_disturb[time] and (@would_disturb[time - 1] or @would_disturb[time + 1])
}

// Whether a round at that step has to leave it open or shut, or none if either will do.
pub fn Limits.demand_at(self, time: Size) -> Bool? {
  if time == 0 { @demand.leaves_open } else { none }
}

// The first step at which it may be shut, if it's opened at that one.
pub fn Limits.soonest_shutting(self, opened: Size) -> Size {
  opened + (if opened == 0 { @least_airing_now } else { least_airing })
}
