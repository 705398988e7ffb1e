// The last word on what the caretaker is told. The planner proposes rounds from projections that
// may be a minute old, and this module keeps only what the rules allow at this instant.
import ./diary { round_starts }
import ./house { Room }
import ./outlook { Facts }
import ./thermometers { Thermometers }
import ./workload { Workload, rounds_made }

// Opening or shutting one room, with the temperatures that are projected for that time.
pub data Change { room: Room, opens: Bool, air: F64, outside: F64 }

pub data Round { at: Moment, changes: List<Change> }

// Only `Advice.vet` can make one, so the screen can't show a round that hasn't been through it.
pub type Advice { pub readonly rounds: List<Round> }

// A round that's overdue is given the present time.
pub fn Advice.vet(proposed: [Round], facts: Facts) -> Advice {
  // **No warm air.** A room is opened now by what the thermometers say, and later by projection.
  claim every round in result.rounds {
    every change in round.changes {
      admits_no_warmth(change, round.at, facts.thermometers, facts.now)
    }
  }

  // **Silence.** There's no advice for a room unless both of its thermometers have spoken lately.
  claim every round in result.rounds {
    every change in round.changes {
      has_spoken(facts.thermometers, change.room.name, facts.now)
        and has_spoken(facts.thermometers, change.room.faces.name, facts.now)
    }
  }

  // **Sleep.** No round is in the past or in his sleeping hours.
  claim every round in result.rounds {
    round.at >= facts.now and not facts.house.routine.is_in_sleeping_hours(round.at)
  }

  // **The limit.** No day has more new rounds than his limit leaves after those that he has made.
  claim every day: Int { is_within_limit(result.rounds, day, facts) }

  workload = Workload.of(facts.diary, facts.house.routine, facts.now)
  var rounds = List<Round>()
  for proposal in proposed {
    round = vet_changes(proposal, facts.thermometers, facts.now)
    if not round.changes.is_empty()
        and workload.is_awake_for(proposal.at)
        and can_add(rounds, round.at, workload) {
      rounds.push(round)
    }
  }

  Advice { rounds }
}

spec fn admits_no_warmth(change: Change, at: Moment, readings: Thermometers, now: Moment) -> Bool {
  if not change.opens { return true }
  if at > now { return change.outside <= change.air }
  readings.latest(change.room.name) is some(inside)
    and readings.latest(change.room.faces.name) is some(outside)
    and outside.celsius <= inside.celsius
}

spec fn has_spoken(readings: Thermometers, name: Str, now: Moment) -> Bool {
  readings.latest(name) is some(reading) and -1m <= now - reading.at <= readings.silent_after
}

// Whether a round that's due then is just the rest of one that he began under twenty minutes ago.
spec fn continues_his_round(at: Moment, facts: Facts) -> Bool {
  at <= facts.now
    and round_starts(facts.diary.presses()).last() is some(start)
    and 0s <= facts.now - start < 20m
}

spec fn is_new_on(day: Int, at: Moment, facts: Facts) -> Bool {
  facts.house.routine.is_on_day(at, day) and not continues_his_round(at, facts)
}

spec fn is_within_limit(rounds: [Round], day: Int, facts: Facts) -> Bool {
  routine = facts.house.routine
  asked = rounds.count(round => is_new_on(day, round.at, facts))
  asked == 0 or rounds_made(facts.diary.presses(), routine, day) + asked <= routine.rounds_per_day
}

fn vet_changes(proposal: Round, readings: Thermometers, now: Moment) -> Round {
  at = max(proposal.at, now)
  Round { at, changes: proposal.changes.filter(change => change.is_allowed(at, readings, now)) }
}

fn Change.is_allowed(self, at: Moment, readings: Thermometers, now: Moment) -> Bool {
  inside = readings.current(@room.name, now) else return false
  outside = readings.current(@room.faces.name, now) else return false
  not @opens or if at > now { @outside <= @air } else { outside <= inside }
}

fn can_add(rounds: [Round], at: Moment, workload: Workload) -> Bool {
  day = workload.routine.day_of(at)
  asked = rounds.count(
    round => workload.routine.day_of(round.at) == day and not workload.is_under_way(round.at)
  )
  workload.is_under_way(at) or workload.made_on(day) + asked < workload.routine.rounds_per_day
}
