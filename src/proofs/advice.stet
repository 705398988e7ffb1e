// Why the filter's tests of one proposal mean what its claims say.
part of advice

proof fn tests_match_terms(
  plan: Plan,
  index: Int,
  kept: [Round],
  workload: Workload,
  facts: Facts,
) {
  require 0 <= index < plan.rounds.size, kept.size <= index
  require identical(workload.routine, facts.house.routine), workload.now == facts.now
  require workload.made == round_starts(facts.diary.presses())
  require workload.is_last_round_unfinished != facts.diary.has_finished_round()
  require workload.night_off == facts.diary.night_off
  require workload.is_called == has_been_called(facts)

  spec proposal = plan.rounds[index]
  spec at = max(proposal.at, facts.now)
  claim (workload.fits_his_hours(proposal.at) and not workload.is_resting(proposal.at))
    == is_free_for(proposal.at, facts)

  claim every shift: Shift {
    counts = is_feasible(proposal, plan, facts) and is_new_in(shift, at, facts)
    count_feasible(plan.rounds[..index + 1], shift, plan, facts)
      == count_feasible(plan.rounds[..index], shift, plan, facts) + (if counts { 1 } else { 0 })
  }

  spec its_shift = workload.shift_at(at)
  claim can_add(kept, at, workload)
    == (continues_his_round(at, facts)
      or kept.count(round => is_new_in(its_shift, round.at, facts)) < rounds_left(its_shift, facts))

  present = workload.shift_at(facts.now)
  prove is_over_limit_at(facts.now, facts) == (workload.left_in(present) < 0)
  if workload.made.last() is some(start) {
    prove last_round_is_of_this_shift(facts)
      == (facts.house.routine.shift_of(start.by, start.at) == present)
  }
}
