// What a round has asked of the caretaker since it showed NOW, so that later plans keep to it.
import ./advice { Change }
import ./diary { Diary }
import ./outlook { Facts }

pub data Request { room: Text, opens: Bool }

// It lasts twenty minutes from `from`, which is when it fell due, and later its first key. The
// requests that he has met are kept until he has met them all, so that he isn't asked to undo one.
pub data DueRound { from: Moment, requests: List<Request> }

pub fn Request.is_met(self, diary: Diary) -> Bool { diary.is_open(@room) == @opens }

// Whether the round leaves this room open or shut, or none if it isn't one of the round's.
pub fn DueRound.leaves_open(self, room: Str) -> Bool? {
  @requests.first_where(request => request.room == room)?.opens
}

// The due round after a key for this room, which the diary already has.
pub fn after_key(facts: Facts, room: Str) -> DueRound? {
  due = try facts.diary.due_round_at(facts.now)
  DueRound {
    from: max(due.from, facts.diary.rounds().last() else due.from),
    requests: due.requests.filter(request => request.room != room or request.is_met(facts.diary)),
  }
}

// The due round once these are all the changes that are due now.
pub fn after_advice(facts: Facts, shown: [Change]) -> DueRound? {
  asked = shown.map(change => Request { room: change.room.name, opens: change.opens })
  due = facts.diary.due_round_at(facts.now) else {
    return if asked.is_empty() { none } else { DueRound { from: facts.now, requests: asked } }
  }

  if asked.is_empty() {
    // A round that he has begun keeps its time, in case a key of his own resumes it.
    is_begun = facts.diary.rounds().last() == due.from
    return if is_begun { DueRound { ..due, requests: [] } } else { none }
  }

  kept = due.requests.filter(
    request => request.is_met(facts.diary) and asked.all(other => other.room != request.room)
  )
  DueRound { ..due, requests: kept + asked }
}
