// What the words in `Advice.vet`'s claims mean. They don't call the filter's own tests, so that a
// slip in one of those can't change the rules too.
part of advice

spec fn admits_no_warmth(change: Change, at: Moment, plan: Plan, facts: Facts) -> Bool {
  if not change.opens { return true }
  if at <= facts.now {
    return facts.thermometers.latest(change.room.name) is some(inside)
      and facts.thermometers.latest(change.room.faces.name) is some(outside)
      and outside.celsius <= inside.celsius
  }

  steps_ahead = at.seconds().floor_div(600) - plan.made_at.seconds().floor_div(600)
  plan.projections.get(change.room.name) is some(projection)
    and projection.points.get(steps_ahead) is some(point)
    and point.outside <= point.air
}

pub spec fn is_heard_from(room: Room, facts: Facts) -> Bool {
  facts.house.rooms.has(room)
    and has_spoken(facts.thermometers, room.name, facts.now)
    and has_spoken(facts.thermometers, room.faces.name, facts.now)
}

spec fn has_spoken(readings: Thermometers, name: Str, now: Moment) -> Bool {
  readings.latest(name) is some(reading) and -1m <= now - reading.at <= readings.silent_after
}

spec fn whose(at: Moment, facts: Facts) -> Worker {
  facts.house.routine.whose_time(at, facts.diary.night_off)
}

pub spec fn is_working(worker: Worker, at: Moment, facts: Facts) -> Bool {
  facts.house.routine.is_in_his_hours(worker, at, facts.diary.night_off)
}

spec fn is_within_reach(room: Room, at: Moment, facts: Facts) -> Bool {
  if whose(at, facts) == :caretaker { return true }
  his = facts.house.routine.porter?.rooms else return true
  any name in his { name == room.name }
}

pub spec fn disturbs_guest(room: Room, at: Moment, facts: Facts) -> Bool {
  room.do_not_disturb is some(hours) and facts.house.routine.is_during(hours, at)
}

spec fn ends_before_guest_rests(room: Room, at: Moment, facts: Facts) -> Bool {
  at <= facts.now or every minute in 0..20 { not disturbs_guest(room, at + 1m * minute, facts) }
}

spec fn has_time_to_air(change: Change, at: Moment, plan: Plan, facts: Facts) -> Bool {
  least = if at <= facts.now { 20m } else { 40m }
  not change.opens or every other in plan.rounds {
    not (other.changes.has(Change { room: change.room, opens: false })
      and at <= max(other.at, facts.now) < at + least)
  }
}

// Whether a round that began then would count for that shift.
spec fn falls_in(shift: Shift, at: Moment, facts: Facts) -> Bool {
  facts.house.routine.is_in_shift(whose(at, facts), at, shift)
}

spec fn is_in_his_last_round(at: Moment, facts: Facts) -> Bool {
  round_starts(facts.diary.presses()).last() is some(start) and 0s <= at - start.at < 20m
}

// Whether a round that's due then is just the rest of one that he began under twenty minutes ago.
spec fn continues_his_round(at: Moment, facts: Facts) -> Bool {
  at <= facts.now and is_in_his_last_round(facts.now, facts)
}

spec fn last_round_is_of_this_shift(facts: Facts) -> Bool {
  start = round_starts(facts.diary.presses()).last() else return false
  every shift: Shift {
    if falls_in(shift, facts.now, facts) {
      facts.house.routine.is_in_shift(start.by, start.at, shift)
    }
  }
}

spec fn is_new_in(shift: Shift, at: Moment, facts: Facts) -> Bool {
  falls_in(shift, at, facts) and not continues_his_round(at, facts)
}

spec fn rounds_left(shift: Shift, facts: Facts) -> Int {
  routine = facts.house.routine
  limit = match shift.worker {
    :caretaker => routine.rounds_per_day
    :porter => if routine.porter is some(porter) { porter.rounds_per_night } else { 0 }
  }

  limit - rounds_made(facts.diary.presses(), routine, shift)
}

spec fn is_within_limit(rounds: [Round], shift: Shift, facts: Facts) -> Bool {
  asked = rounds.count(round => is_new_in(shift, round.at, facts))
  asked == 0 or asked <= rounds_left(shift, facts)
}

spec fn lawful_changes(proposal: Round, plan: Plan, facts: Facts) -> [Change] {
  at = max(proposal.at, facts.now)
  proposal.changes.filter(
    change => is_heard_from(change.room, facts)
      and is_within_reach(change.room, at, facts)
      and not disturbs_guest(change.room, at, facts)
      and ends_before_guest_rests(change.room, at, facts)
      and admits_no_warmth(change, at, plan, facts)
      and has_time_to_air(change, at, plan, facts)
  )
}

spec fn is_kept_from(round: Round, proposal: Round, plan: Plan, facts: Facts) -> Bool {
  round.at == max(proposal.at, facts.now) and round.changes == lawful_changes(proposal, plan, facts)
}

spec fn is_over_limit_at(at: Moment, facts: Facts) -> Bool {
  any shift: Shift { falls_in(shift, at, facts) and rounds_left(shift, facts) < 0 }
}

// He can go on with an unfinished round until his hours end, if it's within this shift's limit. A
// new one needs twenty minutes of his hours from the time that it was set for, unless he has been
// called to it.
spec fn is_free_for(due: Moment, facts: Facts) -> Bool {
  at = max(due, facts.now)
  worker = whose(at, facts)
  if not is_working(worker, at, facts) { return false }
  if continues_his_round(at, facts) {
    return not facts.diary.has_finished_round()
      and last_round_is_of_this_shift(facts)
      and not is_over_limit_at(at, facts)
  }

  not is_in_his_last_round(at, facts)
    and ((due <= facts.now and has_been_called(facts))
      or every minute in 0..20 { is_working(worker, due + 1m * minute, facts) })
}

spec fn has_been_called(facts: Facts) -> Bool {
  facts.diary.due_round is some(round)
    and 0s <= facts.now - round.from < 20m
    and is_working(round.by, facts.now, facts)
}

// Whether only the limit or another round could rule it out.
spec fn is_feasible(proposal: Round, plan: Plan, facts: Facts) -> Bool {
  is_free_for(proposal.at, facts) and not lawful_changes(proposal, plan, facts).is_empty()
}

spec fn count_feasible(proposed: [Round], shift: Shift, plan: Plan, facts: Facts) -> Int {
  proposed.count(
    proposal => is_feasible(proposal, plan, facts)
      and is_new_in(shift, max(proposal.at, facts.now), facts)
  )
}

// The rest of a round that's under way is left out, as its twenty minutes run from its first key.
spec fn are_too_close(one: Moment, other: Moment, facts: Facts) -> Bool {
  (whose(one, facts) == :porter or whose(other, facts) == :porter)
    and -20m < one - other < 20m
    and not continues_his_round(one, facts)
    and not continues_his_round(other, facts)
}

spec fn are_apart(rounds: [Round], facts: Facts) -> Bool {
  every index, round in rounds {
    every earlier in rounds[..index] { not are_too_close(earlier.at, round.at, facts) }
  }
}

spec fn is_owed(proposal: Round, earlier: [Round], plan: Plan, facts: Facts) -> Bool {
  is_crowded = any other in earlier {
    is_feasible(other, plan, facts)
      and are_too_close(max(other.at, facts.now), max(proposal.at, facts.now), facts)
  }

  is_feasible(proposal, plan, facts) and not is_crowded and every shift: Shift {
    if is_new_in(shift, max(proposal.at, facts.now), facts) {
      count_feasible(earlier, shift, plan, facts) < rounds_left(shift, facts)
    }
  }
}

spec fn are_in_order(rounds: [Round]) -> Bool {
  every index, round in rounds {
    every earlier in rounds[..index] { earlier.at <= round.at }
  }
}
