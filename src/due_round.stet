// How a man gets called, and what his round has asked of him since it showed NOW, so that later
// plans keep to it. The panel calls `replan` after every key, and at least once a minute.
//
// - A due round begins when a plan has a change for now (`after_advice`). The last chance to shut a
//   room makes such a change even in a man's last twenty minutes (`rooms_to_shut_now`).
// - It's kept because each plan has to meet its requests (`Demand` in limits.stet). Its first key
//   starts its twenty minutes again (`after_key`), and it waits for a silent room (`is_suspended`).
// - A finished round is resumed by a room's key, or when the porter's night off leaves one of his
//   rooms a last chance (`resume`).
// - It ends when nothing is left of it (`after_advice`), or when its time is up or its man's hours
//   end (`Diary.due_round_at`). A forecast or p lets it go (`let_go`, `after_porter_key`), and
//   taking back a slip restores it as it was (`Panel.toggle`).
import json { Json }
import ./advice { Change, Round, changes_due, disturbs_guest, is_heard_from, is_working }
import ./diary { Diary, keeps_his_record, stays_finished }
import ./house { Room }
import ./outlook { Facts, Knowledge, Plan }
import ./routine { Worker }

pub data Request { room: Text, opens: Bool }

// It lasts twenty minutes from `from`, which is when it fell due, and later its first key. The
// requests that he has met are kept until he has met them all, so that he isn't asked to undo one.
pub data DueRound { from: Moment, requests: List<Request>, by: Worker = :caretaker }

pub DueRound is Json { omits_defaults = true }

pub fn Request.is_met(self, diary: Diary) -> Bool { diary.is_open(@room) == @opens }

// Whether the round leaves this room open or shut, or none if it isn't one of the round's.
pub fn DueRound.leaves_open(self, room: Str) -> Bool? {
  @requests.first_where(request => request.room == room)?.opens
}

// Makes the plan that follows `last_plan`, and calls a man to whatever it has for now. Nothing else
// calls him.
pub fn replan(edit facts: Facts, knowledge: Knowledge, last_plan: Plan) -> Plan {
  claim keeps_his_record((old facts).diary, facts.diary)
  claim outlasts_silence((old facts).diary, facts)
  claim facts.are_projected_by(result, knowledge)

  // Only the porter's going resumes a round.
  claim if facts.diary.night_off is none or facts.diary.night_off == last_plan.night_off {
    stays_finished((old facts).diary, facts.diary)
  }

  if porter_has_left_a_last_chance(facts, knowledge, last_plan) { resume(edit facts) }
  plan_and_call(edit facts, knowledge, last_plan.rounds)
}

// The search for a plan starts from the `previous` rounds.
fn plan_and_call(edit facts: Facts, knowledge: Knowledge, previous: [Round]) -> Plan {
  claim keeps_his_record((old facts).diary, facts.diary)
  claim stays_finished((old facts).diary, facts.diary)
  claim outlasts_silence((old facts).diary, facts)
  claim facts.are_projected_by(result, knowledge)

  // A round is finished as soon as nothing is due and none of its rooms is silent, and no sooner.
  claim if not (old facts).diary.has_finished_round() and not facts.diary.presses().is_empty() {
    facts.diary.has_finished_round()
      == ((every round in result.rounds { round.at > facts.now })
        and every room in facts.house.rooms {
          not is_awaited_in_silence(room, (old facts).diary, facts)
        })
  }

  last_chances = rooms_to_shut_now(facts, knowledge)
  workload = facts.workload(has_last_chance: not last_chances.is_empty())
  plan = facts.plan(knowledge, workload, previous, last_chances)
  is_finished = plan.rounds.all(round => round.at > facts.now) and not has_suspended_room(facts)
  facts.diary.due_round = after_advice(facts, changes_due(plan, facts, workload))
  if is_finished { facts.diary.finish_round() }
  plan
}

// A last chance calls a man out, unless he has just finished a round.
fn rooms_to_shut_now(facts: Facts, knowledge: Knowledge) -> List<Room> {
  if facts.workload().has_just_finished() { [] } else { facts.last_chance_rooms(knowledge) }
}

// Whether a room is now to be shut that this plan doesn't have as due.
pub fn misses_last_chance(facts: Facts, knowledge: Knowledge, plan: Plan) -> Bool {
  rooms_to_shut_now(facts, knowledge)
    .any(room => not changes_due(plan, facts, facts.workload()).has(Change { room, opens: false }))
}

// Whether the porter has been marked as away since the last plan, and it's the last chance for a
// room which that plan left for him.
fn porter_has_left_a_last_chance(facts: Facts, knowledge: Knowledge, last_plan: Plan) -> Bool {
  facts.diary.night_off is not none
    and facts.diary.night_off != last_plan.night_off
    and facts.last_chance_rooms(knowledge).any(room => is_left_for_porter(room, last_plan, facts))
}

// Whether the room's next change in that plan falls in the porter's duty.
fn is_left_for_porter(room: Room, plan: Plan, facts: Facts) -> Bool {
  plan.rounds.first_where(round => round.changes.any(change => change.room == room)) is some(next)
    and facts.house.routine.worker_at(max(next.at, facts.now), night_off: none) == :porter
}

// Takes up the caretaker's round again, even if he has finished it, and gives it a full twenty
// minutes. Only its silent rooms stay in it, and the next plan fills in the rest.
fn resume(edit facts: Facts) {
  claim outlasts_silence((old facts).diary, facts)
  claim every room in facts.house.rooms {
    is_awaited_in_silence(room, facts.diary, facts)
      == is_awaited_in_silence(room, (old facts).diary, facts)
  }

  due = facts.due_round() else DueRound { from: facts.now, requests: [] }
  suspended = due.requests.filter(request => request.is_suspended(facts))
  facts.diary.due_round = DueRound { ..due, from: facts.now, requests: suspended }
  facts.diary.resume_round(facts.now)
}

// The due round once these are all the changes that are due now.
fn after_advice(facts: Facts, shown: [Change]) -> DueRound? {
  // It has every change that's shown, and every room that it was waiting for in silence.
  claim every change in shown {
    result is some(round)
      and 0s <= facts.now - round.from < 20m
      and round.requests.has(Request { room: change.room.name, opens: change.opens })
  }

  claim every room in facts.house.rooms {
    if is_awaited_in_silence(room, facts.diary, facts) {
      is_awaited(room, result, facts.diary, facts.now)
    }
  }

  asked = shown.map(change => Request { room: change.room.name, opens: change.opens })
  due = facts.due_round() else {
    if asked.is_empty() { return none }
    return DueRound { from: facts.now, requests: asked, by: facts.worker_at(facts.now) }
  }

  is_begun = facts.diary.rounds().last()?.at == due.from
  if asked.is_empty() and not has_suspended_room(facts) {
    // A round that he has begun keeps its time, in case a key of his own resumes it.
    return if is_begun { DueRound { ..due, requests: [] } } else { none }
  }

  kept = due.requests.filter(
    request => request.is_suspended(facts)
      or (request.is_met(facts.diary) and asked.all(other => other.room != request.room))
  )

  // A NOW for none of the round's own rooms is a new call, and gets its full time.
  is_new_call =
    not is_begun and not asked.is_empty() and not asked.any(request => due.requests.has(request))
  DueRound { ..due, from: if is_new_call { facts.now } else { due.from }, requests: kept + asked }
}

// The due round after a key for this room, which the diary already has.
pub fn after_key(facts: Facts, room: Str) -> DueRound? {
  due = try facts.due_round()
  DueRound {
    ..due,
    from: max(due.from, facts.diary.rounds().last()?.at else due.from),
    requests: due.requests.filter(request => request.room != room or request.is_met(facts.diary)),
  }
}

// The due round once he's let off all that it asked, so that it's planned afresh. A silent room
// can't be, and stays in it.
pub fn let_go(facts: Facts) -> DueRound? {
  claim every room in facts.house.rooms {
    if is_awaited_in_silence(room, facts.diary, facts) {
      is_awaited(room, result, facts.diary, facts.now)
        and result?.from == facts.diary.due_round?.from
        and result?.by == facts.diary.due_round?.by
    }
  }

  after_advice(facts, shown: [])
}

// The porter's key lets go of what was asked, as a forecast does. But a caretaker who has been
// called stays called for the new plan, since it may be too near his bedtime to set another round.
pub fn after_porter_key(facts: Facts) -> DueRound? {
  // A silent room stays in the round, which keeps its man and its time.
  claim every room in facts.house.rooms {
    if is_awaited_in_silence(room, facts.diary, facts) {
      is_awaited(room, result, facts.diary, facts.now)
        and result?.from == facts.diary.due_round?.from
        and result?.by == facts.diary.due_round?.by
    }
  }

  due = try facts.due_round()
  if has_suspended_room(facts) { let_go(facts) } else { DueRound { ..due, requests: [] } }
}

// Whether he has still to do this, but can't be told so for now. He hasn't, once the room's
// do-not-disturb hours have begun.
fn Request.is_suspended(self, facts: Facts) -> Bool {
  claim result
    == (not @is_met(facts.diary) and any room in facts.house.rooms {
      room.name == @room
        and not is_heard_from(room, facts)
        and not disturbs_guest(room, facts.now, facts)
    })

  not @is_met(facts.diary)
    and facts.house.rooms.any(
      room => room.name == @room
        and facts.silent_thermometer(room) is not none
        and not facts.house.routine.is_quiet(room.do_not_disturb, facts.now)
    )
}

fn has_suspended_room(facts: Facts) -> Bool {
  claim result == any room in facts.house.rooms { is_awaited_in_silence(room, facts.diary, facts) }

  facts.due_round() is some(due) and due.requests.any(request => request.is_suspended(facts))
}

// Whether that round still waits for him to open or shut this room.
pub spec fn is_awaited(room: Room, round: DueRound?, diary: Diary, now: Moment) -> Bool {
  round is some(due) and 0s <= now - due.from < 20m and any request in due.requests {
    request.room == room.name and request.opens != diary.is_open(room.name)
  }
}

pub spec fn is_awaited_in_silence(room: Room, diary: Diary, facts: Facts) -> Bool {
  is_awaited(room, diary.due_round, diary, facts.now)
    and diary.due_round is some(due)
    and is_working(due.by, facts.now, facts)
    and not is_heard_from(room, facts)
    and not disturbs_guest(room, facts.now, facts)
}

// Whether each room that the due round was waiting for in silence is still in it, and still keeps
// it unfinished.
pub spec fn outlasts_silence(before: Diary, facts: Facts) -> Bool {
  every room in facts.house.rooms {
    if is_awaited_in_silence(room, before, facts) {
      is_awaited(room, facts.diary.due_round, facts.diary, facts.now)
        and before.due_round is some(earlier)
        and facts.diary.due_round is some(due)
        and due.from >= earlier.from
        and (before.has_finished_round() or not facts.diary.has_finished_round())
    }
  }
}
