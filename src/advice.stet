// The last word on what the two men are told. The planner proposes rounds from projections that
// may be a minute old, and this module keeps only what the rules allow at this instant.
part advice_terms, proofs/advice

import ./diary { round_length, round_starts }
import ./house { Room }
import ./outlook { Facts, Plan }
import ./routine { Shift, Worker }
import ./thermometers { Thermometers }
import ./workload { Workload, rounds_made }

// Opening or shutting one room.
pub data Change { room: Room, opens: Bool }

// It's for the man whose time it is then, just as a key would be.
pub data Round { at: Moment, changes: List<Change> }

// Only `Advice.vet` can make one, so the screen can't show a round that hasn't been through it.
pub type Advice { pub readonly rounds: List<Round> }

// A round that's overdue is given the present time.
pub fn Advice.vet(plan: Plan, facts: Facts) -> Advice {
  // **No warm air.** A room is opened now by what the thermometers say, and later by its own
  // projection for that time.
  claim every round in result.rounds {
    every change in round.changes { admits_no_warmth(change, round.at, plan, facts) }
  }

  // **Silence.** There's no advice for a room unless both of its thermometers have spoken lately.
  claim every round in result.rounds {
    every change in round.changes { is_heard_from(change.room, facts) }
  }

  // **Sleep.** No round is in the past, and none is in the caretaker's sleeping hours unless it's
  // the porter's, who has to be on duty and not away.
  claim every round in result.rounds {
    round.at >= facts.now
      and (whose(round.at, facts) == :porter
        or not facts.house.routine.is_in_sleeping_hours(round.at))
  }

  // **The porter.** He's sent only to his own rooms.
  claim every round in result.rounds {
    every change in round.changes { is_within_reach(change.room, round.at, facts) }
  }

  // **Do not disturb.** No round opens or shuts a room in its hours, whoever's round it is.
  claim every round in result.rounds {
    every change in round.changes { not disturbs_guest(change.room, round.at, facts) }
  }

  // Nor do they cut short the twenty minutes of a round that's still to come.
  claim every round in result.rounds {
    every change in round.changes { ends_before_guest_rests(change.room, round.at, facts) }
  }

  // **Time to air.** No room is to be opened now if it's to be shut within twenty minutes, nor
  // later if it's to be shut within forty.
  claim every round in result.rounds {
    every change in round.changes { has_time_to_air(change, round.at, plan, facts) }
  }

  // **The limit.** No shift has more new rounds than its man's limit leaves after those that he has
  // made.
  claim every shift: Shift { is_within_limit(result.rounds, shift, facts) }

  // He's asked for nothing in a shift that's over the limit, not even the rest of a round.
  claim every round in result.rounds { not is_over_limit_at(round.at, facts) }

  // No round escapes its shift's count by having begun in another, or as the other man's.
  claim every round in result.rounds {
    if continues_his_round(round.at, facts) { last_round_is_of_this_shift(facts) }
  }

  // Nor does one man get a round inside the twenty minutes of one that the other has begun.
  claim if round_starts(facts.diary.presses()).last() is some(start) {
    every round in result.rounds {
      whose(round.at, facts) == start.by or not is_in_his_last_round(round.at, facts)
    }
  }

  // **Rest.** Once he has finished a round, no other falls inside its twenty minutes.
  claim if facts.diary.has_finished_round() {
    every round in result.rounds { not is_in_his_last_round(round.at, facts) }
  }

  // **Handing over.** No new round of the porter's shares its twenty minutes with any other.
  claim are_apart(result.rounds, facts)

  // **Nothing else is withheld.** A round that he can make is kept, unless the rounds before it use
  // up its shift's limit or overlap it. It keeps every change that isn't ruled out by silence, warm
  // air, do-not-disturb hours, the porter's reach or a shutting that follows too soon.
  claim every index, proposal in plan.rounds {
    if is_owed(proposal, plan.rounds[..index], plan, facts) {
      any round in result.rounds { is_kept_from(round, proposal, plan, facts) }
    }
  }

  // **Nothing is made up,** no round is empty, and the soonest stays first.
  claim every round in result.rounds {
    not round.changes.is_empty()
      and any proposal in plan.rounds { is_kept_from(round, proposal, plan, facts) }
  }

  claim if are_in_order(plan.rounds) { are_in_order(result.rounds) }

  workload = Workload.of(facts.diary, facts.house.routine, facts.now)
  var rounds = List<Round>()
  for index, proposal in plan.rounds {
    invariant every shift: Shift {
      rounds.count(round => is_new_in(shift, round.at, facts))
        <= count_feasible(plan.rounds[..index], shift, plan, facts)
    }

    invariant every shift: Shift { is_within_limit(rounds, shift, facts) }
    invariant are_apart(rounds, facts)
    invariant every round in rounds {
      any earlier in plan.rounds[..index] {
        is_kept_from(round, earlier, plan, facts) and is_feasible(earlier, plan, facts)
      }
    }

    invariant every done in 0..index {
      if is_owed(plan.rounds[done], plan.rounds[..done], plan, facts) {
        any round in rounds { is_kept_from(round, plan.rounds[done], plan, facts) }
      }
    }

    round = vet_changes(proposal, plan, facts)
    proof tests_match_terms(plan, index, rounds, workload, facts)
    if not round.changes.is_empty() and can_be_made(proposal, rounds, workload) {
      rounds.push(round)
    }
  }

  Advice { rounds }
}

// The changes that `Advice.vet` shows as due now, once the diary has any call that's in `workload`.
pub fn changes_due(plan: Plan, facts: Facts, workload: Workload) -> List<Change> {
  plan.rounds
    .filter(proposal => proposal.at <= facts.now and can_be_made(proposal, [], workload))
    .flat_map(proposal => vet_changes(proposal, plan, facts).changes)
}

// Whether a man can be sent on it, as well as on the rounds that have been `kept`.
fn can_be_made(proposal: Round, kept: [Round], workload: Workload) -> Bool {
  at = max(proposal.at, workload.now)
  workload.fits_his_hours(proposal.at)
    and not workload.is_resting(proposal.at)
    and not kept.any(round => workload.overlap(round.at, at))
    and can_add(kept, at, workload)
}

fn vet_changes(proposal: Round, plan: Plan, facts: Facts) -> Round {
  claim is_kept_from(result, proposal, plan, facts)

  at = max(proposal.at, facts.now)
  Round { at, changes: proposal.changes.filter(change => change.is_allowed(at, plan, facts)) }
}

fn Change.is_allowed(self, at: Moment, plan: Plan, facts: Facts) -> Bool {
  if not facts.house.rooms.has(@room) { return false }
  if not facts.house.routine.can_reach(facts.worker_at(at), @room.name) { return false }
  if facts.house.routine.is_quiet(@room.do_not_disturb, at) { return false }
  if @is_cut_short(at, facts) { return false }
  inside = facts.thermometers.current(@room.name, facts.now) else return false
  outside = facts.thermometers.current(@room.faces.name, facts.now) else return false
  if not @opens { return true }
  if @is_undone_too_soon(at, plan, facts) { return false }
  if at <= facts.now { return outside <= inside }
  plan.point_at(@room, at) is some(point) and point.outside <= point.air
}

// Whether the room's do-not-disturb hours would interrupt a round that's still to come.
fn Change.is_cut_short(self, at: Moment, facts: Facts) -> Bool {
  claim result != ends_before_guest_rests(@room, at, facts)

  at > facts.now and facts.house.routine.is_quiet_in_round(@room.do_not_disturb, at, facts.now)
}

// An opening needs twenty minutes for its round, and one that's still to come needs twenty more for
// him to answer it.
fn Change.is_undone_too_soon(self, at: Moment, plan: Plan, facts: Facts) -> Bool {
  claim if @opens { result != has_time_to_air(self, at, plan, facts) }

  now = facts.now
  soonest = at + (if at <= now { round_length } else { round_length * 2 })
  shutting = Change { room: @room, opens: false }
  plan.rounds.any(round => at <= max(round.at, now) < soonest and round.changes.has(shutting))
}

fn can_add(rounds: [Round], at: Moment, workload: Workload) -> Bool {
  shift = workload.shift_at(at)
  asked = rounds.count(
    round => workload.shift_at(round.at) == shift and not workload.is_under_way(round.at)
  )
  workload.is_under_way(at) or asked < workload.left_in(shift)
}
