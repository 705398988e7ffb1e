// What a round has asked of its man since it showed NOW, so that later plans keep to it.
import json { Json }
import ./advice { Change, disturbs_guest, is_heard_from, is_working }
import ./diary { Diary }
import ./house { Room }
import ./outlook { Facts }
import ./routine { Worker }

pub data Request { room: Text, opens: Bool }

// It lasts twenty minutes from `from`, which is when it fell due, and later its first key. The
// requests that he has met are kept until he has met them all, so that he isn't asked to undo one.
pub data DueRound { from: Moment, requests: List<Request>, by: Worker = :caretaker }

pub DueRound is Json { omits_defaults = true }

pub fn Request.is_met(self, diary: Diary) -> Bool { diary.is_open(@room) == @opens }

// Whether the round leaves this room open or shut, or none if it isn't one of the round's.
pub fn DueRound.leaves_open(self, room: Str) -> Bool? {
  @requests.first_where(request => request.room == room)?.opens
}

// The due round after a key for this room, which the diary already has.
pub fn after_key(facts: Facts, room: Str) -> DueRound? {
  due = try facts.due_round()
  DueRound {
    ..due,
    from: max(due.from, facts.diary.rounds().last()?.at else due.from),
    requests: due.requests.filter(request => request.room != room or request.is_met(facts.diary)),
  }
}

// The porter's key lets go of what was asked, as a forecast does. But a caretaker who has been
// called stays called for the new plan, since it may be too near his bedtime to set another round.
pub fn after_porter_key(facts: Facts) -> DueRound? {
  // A silent room stays in the round, which keeps its man and its time.
  claim every room in facts.house.rooms {
    if is_awaited_in_silence(room, facts.diary, facts) {
      is_awaited(room, result, facts.diary, facts.now)
        and result?.from == facts.diary.due_round?.from
        and result?.by == facts.diary.due_round?.by
    }
  }

  due = try facts.due_round()
  if has_suspended_room(facts) { after_advice(facts, []) } else { DueRound { ..due, requests: [] } }
}

// The due round once the caretaker is called to shut these rooms. It gets its full time, even
// inside a round that he has begun.
pub fn after_call(facts: Facts, rooms: [Room]) -> DueRound {
  claim every room in facts.house.rooms {
    if is_awaited_in_silence(room, facts.diary, facts) {
      is_awaited(room, result, facts.diary, facts.now)
    }
  }

  shuttings = rooms.map(room => Request { room: room.name, opens: false })
  due = facts.due_round() else return DueRound { from: facts.now, requests: shuttings }
  suspended = due.requests.filter(request => request.is_suspended(facts))
  DueRound { ..due, from: facts.now, requests: suspended + shuttings }
}

// Whether he has still to do this, but can't be told so for now. He hasn't, once the room's
// do-not-disturb hours have begun.
fn Request.is_suspended(self, facts: Facts) -> Bool {
  claim result
    == (not @is_met(facts.diary) and any room in facts.house.rooms {
      room.name == @room
        and not is_heard_from(room, facts)
        and not disturbs_guest(room, facts.now, facts)
    })

  not @is_met(facts.diary)
    and facts.house.rooms.any(
      room => room.name == @room
        and facts.silent_thermometer(room) is not none
        and not facts.house.routine.is_quiet(room.do_not_disturb, facts.now)
    )
}

pub fn has_suspended_room(facts: Facts) -> Bool {
  claim result == any room in facts.house.rooms { is_awaited_in_silence(room, facts.diary, facts) }

  facts.due_round() is some(due) and due.requests.any(request => request.is_suspended(facts))
}

// The due round once these are all the changes that are due now.
pub fn after_advice(facts: Facts, shown: [Change]) -> DueRound? {
  // It has every change that's shown, and every room that it was waiting for in silence.
  claim every change in shown {
    result is some(round)
      and 0s <= facts.now - round.from < 20m
      and round.requests.has(Request { room: change.room.name, opens: change.opens })
  }

  claim every room in facts.house.rooms {
    if is_awaited_in_silence(room, facts.diary, facts) {
      is_awaited(room, result, facts.diary, facts.now)
    }
  }

  asked = shown.map(change => Request { room: change.room.name, opens: change.opens })
  due = facts.due_round() else {
    if asked.is_empty() { return none }
    return DueRound { from: facts.now, requests: asked, by: facts.worker_at(facts.now) }
  }

  is_begun = facts.diary.rounds().last()?.at == due.from
  if asked.is_empty() and not has_suspended_room(facts) {
    // A round that he has begun keeps its time, in case a key of his own resumes it.
    return if is_begun { DueRound { ..due, requests: [] } } else { none }
  }

  kept = due.requests.filter(
    request => request.is_suspended(facts)
      or (request.is_met(facts.diary) and asked.all(other => other.room != request.room))
  )

  // A NOW for none of the round's own rooms is a new call, and gets its full time.
  is_new_call =
    not is_begun and not asked.is_empty() and not asked.any(request => due.requests.has(request))
  DueRound { ..due, from: if is_new_call { facts.now } else { due.from }, requests: kept + asked }
}

// Whether that round still waits for him to open or shut this room.
pub spec fn is_awaited(room: Room, round: DueRound?, diary: Diary, now: Moment) -> Bool {
  round is some(due) and 0s <= now - due.from < 20m and any request in due.requests {
    request.room == room.name and request.opens != diary.is_open(room.name)
  }
}

pub spec fn is_awaited_in_silence(room: Room, diary: Diary, facts: Facts) -> Bool {
  is_awaited(room, diary.due_round, diary, facts.now)
    and diary.due_round is some(due)
    and is_working(due.by, facts.now, facts)
    and not is_heard_from(room, facts)
    and not disturbs_guest(room, facts.now, facts)
}
