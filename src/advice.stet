// The last word on what the caretaker is told. The planner proposes rounds from projections that
// may be a minute old, and this module keeps only what the rules allow at this instant.
import ./diary { round_starts }
import ./house { Room }
import ./outlook { Facts, Plan }
import ./thermometers { Thermometers }
import ./workload { Workload, rounds_made }

// Opening or shutting one room.
pub data Change { room: Room, opens: Bool }

pub data Round { at: Moment, changes: List<Change> }

// Only `Advice.vet` can make one, so the screen can't show a round that hasn't been through it.
pub type Advice { pub readonly rounds: List<Round> }

// A round that's overdue is given the present time.
pub fn Advice.vet(plan: Plan, facts: Facts) -> Advice {
  // **No warm air.** A room is opened now by what the thermometers say, and later by its own
  // projection for that time.
  claim every round in result.rounds {
    every change in round.changes { admits_no_warmth(change, round.at, plan, facts) }
  }

  // **Silence.** There's no advice for a room unless both of its thermometers have spoken lately.
  claim every round in result.rounds {
    every change in round.changes { is_heard_from(change.room, facts) }
  }

  // **Sleep.** No round is in the past or in his sleeping hours.
  claim every round in result.rounds {
    round.at >= facts.now and not facts.house.routine.is_in_sleeping_hours(round.at)
  }

  // **The limit.** No day has more new rounds than his limit leaves after those that he has made.
  claim every day: Int { is_within_limit(result.rounds, day, facts) }

  // **Rest.** Once he has finished a round, no other falls inside its twenty minutes.
  claim if facts.diary.has_finished_round() {
    every round in result.rounds { not is_in_his_last_round(round.at, facts) }
  }

  workload = Workload.of(facts.diary, facts.house.routine, facts.now)
  var rounds = List<Round>()
  for proposal in plan.rounds {
    round = vet_changes(proposal, plan, facts)
    if not round.changes.is_empty()
        and workload.is_awake_for(proposal.at)
        and not workload.is_resting(proposal.at)
        and can_add(rounds, round.at, workload) {
      rounds.push(round)
    }
  }

  Advice { rounds }
}

spec fn admits_no_warmth(change: Change, at: Moment, plan: Plan, facts: Facts) -> Bool {
  if not change.opens { return true }
  if at <= facts.now {
    return facts.thermometers.latest(change.room.name) is some(inside)
      and facts.thermometers.latest(change.room.faces.name) is some(outside)
      and outside.celsius <= inside.celsius
  }

  steps_ahead = at.seconds().floor_div(600) - plan.made_at.seconds().floor_div(600)
  plan.projections.get(change.room.name) is some(projection)
    and projection.points.get(steps_ahead) is some(point)
    and point.outside <= point.air
}

spec fn is_heard_from(room: Room, facts: Facts) -> Bool {
  facts.house.rooms.has(room)
    and has_spoken(facts.thermometers, room.name, facts.now)
    and has_spoken(facts.thermometers, room.faces.name, facts.now)
}

spec fn has_spoken(readings: Thermometers, name: Str, now: Moment) -> Bool {
  readings.latest(name) is some(reading) and -1m <= now - reading.at <= readings.silent_after
}

spec fn is_in_his_last_round(at: Moment, facts: Facts) -> Bool {
  round_starts(facts.diary.presses()).last() is some(start) and 0s <= at - start < 20m
}

// Whether a round that's due then is just the rest of one that he began under twenty minutes ago.
spec fn continues_his_round(at: Moment, facts: Facts) -> Bool {
  at <= facts.now and is_in_his_last_round(facts.now, facts)
}

spec fn is_new_on(day: Int, at: Moment, facts: Facts) -> Bool {
  facts.house.routine.is_on_day(at, day) and not continues_his_round(at, facts)
}

spec fn is_within_limit(rounds: [Round], day: Int, facts: Facts) -> Bool {
  routine = facts.house.routine
  asked = rounds.count(round => is_new_on(day, round.at, facts))
  asked == 0 or rounds_made(facts.diary.presses(), routine, day) + asked <= routine.rounds_per_day
}

fn vet_changes(proposal: Round, plan: Plan, facts: Facts) -> Round {
  at = max(proposal.at, facts.now)
  Round { at, changes: proposal.changes.filter(change => change.is_allowed(at, plan, facts)) }
}

fn Change.is_allowed(self, at: Moment, plan: Plan, facts: Facts) -> Bool {
  if not facts.house.rooms.has(@room) { return false }
  inside = facts.thermometers.current(@room.name, facts.now) else return false
  outside = facts.thermometers.current(@room.faces.name, facts.now) else return false
  if not @opens { return true }
  if at <= facts.now { return outside <= inside }
  plan.point_at(@room, at) is some(point) and point.outside <= point.air
}

fn can_add(rounds: [Round], at: Moment, workload: Workload) -> Bool {
  day = workload.routine.day_of(at)
  asked = rounds.count(
    round => workload.routine.day_of(round.at) == day and not workload.is_under_way(round.at)
  )
  workload.is_under_way(at) or workload.made_on(day) + asked < workload.routine.rounds_per_day
}
