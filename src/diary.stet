// What the caretaker and the porter have told the panel, and the round that it has called one of
// them to. This is all that the panel saves.
part proofs/diary

import json { Json }
import ./due_round { DueRound }
import ./routine { Routine, Worker }
import ./weather { Forecast }

// How far back the panel remembers, and so learns from.
pub const memory = 24h * 14

// Keys that are pressed within this long of a round's first are part of that round.
pub const round_length = 20m

// A key that's pressed again this soon was a slip.
const undo_time = 10s

// `ends_round` is set once nothing is left to do after this key. It's kept with the key, so taking
// back a slip leaves the round as it was before the slip.
pub data Entry {
  at: Moment,
  room: Text,
  is_open: Bool,
  ends_round: Bool = false,
  by: Worker = :caretaker,
}

// A house with no porter saves nothing about one.
pub Entry is Json { omits_defaults = true }

// A room's key, with whose time it was by the clock when it was pressed. A round is the same man's
// as its first key.
pub data Press { at: Moment, by: Worker }

fn Entry.press(self) -> Press { Press { at: @at, by: @by } }

pub type Diary {
  // When the panel first ran. A room is shut until an entry opens it.
  pub readonly since: Moment,
  entries: List<Entry> = [],
  pub forecast: Forecast? = none,
  pub due_round: DueRound? = none,
  // The night that the porter is marked as away for. It lapses as the next one becomes tonight.
  pub night_off: Int? = none,
}

pub Diary is Json { is_saved = true }
pub Diary is Equal

pub fn Diary.new(now: Moment) -> Diary { Diary { since: now } }

// Nothing is known about the shutters before this. A key can be dated before the panel first ran,
// if the clock was fast then.
pub fn Diary.known_from(self) -> Moment {
  min(@since, @entries.map(entry => entry.at).min() else @since)
}

// A room stands as its latest entry left it, and is shut if it has none.
spec fn stands_open(entries: [Entry], room: Str) -> Bool {
  last = entries.last() else return false
  if last.room == room { last.is_open } else { stands_open(entries[..entries.size - 1], room) }
}

fn leaves_open(entries: [Entry], room: Str) -> Bool {
  claim result == stands_open(entries, room)

  entries.last_where(entry => entry.room == room) is some(last) and last.is_open
}

pub fn Diary.is_open(self, room: Str) -> Bool { leaves_open(@entries, room) }

pub spec fn Diary.presses(self) -> [Press] { @entries.map(entry => entry.press()) }

// A key is added to the others, unless the last one flipped the same room under ten seconds ago.
// Then it takes that one back.
pub spec fn Diary.presses_after(self, room: Str, now: Moment, by: Worker) -> [Press] {
  press = Press { at: now, by }
  last = @entries.last() else return [press]
  earlier = @entries[..@entries.size - 1]
  is_slip = stands_open(earlier, room) != stands_open(@entries, room) and 0s <= now - last.at < 10s
  if is_slip { earlier.map(entry => entry.press()) } else { @presses() + [press] }
}

// Records that the room has just been opened if it was shut, or shut if it was open.
pub fn Diary.toggle(edit self, room: Str, now: Moment, by: Worker = :caretaker) {
  // A key flips its own room, and no other.
  claim @is_open(room) != (old self).is_open(room)
  claim every other: Text {
    other == room or @is_open(other) == (old self).is_open(other)
  }

  claim @presses() == (old self).presses_after(room, now, by)

  if @is_taking_back(room, now) {
    _ = @entries.pop()
  } else {
    @entries.push(Entry { at: now, room, is_open: not @is_open(room), by })
  }
}

pub fn Diary.can_take_back(self, now: Moment) -> Bool {
  @entries.last() is some(last) and 0s <= now - last.at < undo_time
}

// Whether this room's key would take back the last one.
pub fn Diary.is_taking_back(self, room: Str, now: Moment) -> Bool {
  @can_take_back(now) and leaves_open(@entries[..@entries.size - 1], room) != @is_open(room)
}

// The round that a man has been called to, unless its time is up or his hours have ended.
pub fn Diary.due_round_at(self, now: Moment, routine: Routine) -> DueRound? {
  due = try @due_round
  if is_in_round(due.from, now) and routine.is_at_work(due.by, now, @night_off) {
    due
  } else {
    none
  }
}

pub spec fn keeps_his_record(before: Diary, after: Diary) -> Bool {
  after.presses() == before.presses()
    and every room: Text { after.is_open(room) == before.is_open(room) }
}

pub spec fn stays_finished(before: Diary, after: Diary) -> Bool {
  after.has_finished_round() or not before.has_finished_round()
}

// Whether he has done all that his last round called for.
pub fn Diary.has_finished_round(self) -> Bool { @entries.last() is some(last) and last.ends_round }

pub fn Diary.finish_round(edit self) {
  claim @has_finished_round() or @presses().is_empty()
  claim every room: Text { @is_open(room) == (old self).is_open(room) }
  claim @presses() == (old self).presses()

  if edit @entries.last() is some(last) { last.ends_round = true }
}

// Takes up the last round again, if its twenty minutes aren't over.
pub fn Diary.resume_round(edit self, now: Moment) {
  claim every room: Text { @is_open(room) == (old self).is_open(room) }
  claim @presses() == (old self).presses()
  claim (old self).has_finished_round() or not @has_finished_round()

  start = @rounds().last() else return
  if is_in_round(start.at, now) and edit @entries.last() is some(last) { last.ends_round = false }
}

// Drops the entries that no longer say how a room stood at any time that's remembered.
pub fn Diary.forget_old(edit self, now: Moment) {
  // The same rooms are open, and the last two weeks have the same keys and the same rounds.
  claim every room: Text { @is_open(room) == (old self).is_open(room) }
  claim @entries.filter(entry => entry.at >= now - 24h * 14)
    == (old @entries).filter(entry => entry.at >= now - 24h * 14)
  claim @rounds_since(now - 24h * 14) == (old self).rounds_since(now - 24h * 14)

  spec all = @entries
  recent = @entries.split_off(count_forgettable(@entries, now - memory))
  kept = lasting_openings(@entries)
  proof old_rounds_drop_out(@entries, recent, now - memory)
  proof old_rounds_drop_out(kept, recent, now - memory)
  prove all == @entries + recent
  prove every room: Text { stands_open(kept + recent, room) == stands_open(all, room) } by {
    same_start_same_end(kept, @entries, recent, room)
  }

  @entries = kept + recent
}

// How many of the first entries are from before `cutoff`, and are followed by a pause. Cutting a
// run of keys anywhere else would group the rest of it into different rounds.
fn count_forgettable(entries: [Entry], cutoff: Moment) -> Size {
  claim result <= entries.size
  claim every entry in entries[..result] {
    entry.at < cutoff and not (entries.get(result) is some(next) and is_in_round(entry.at, next.at))
  }

  var count = entries.find_where(entry => entry.at >= cutoff) else entries.size
  while entries.get(count) is some(next)
      and entries[..count].any(entry => is_in_round(entry.at, next.at)) {
    count -= 1
  }

  count
}

// The entries that opened a room which none of the later ones shut.
fn lasting_openings(entries: [Entry]) -> List<Entry> {
  claim every room: Text { stands_open(result, room) == stands_open(entries, room) }
  claim every entry in result { entries.has(entry) }

  var openings = List<Entry>()
  for entry in entries {
    prove every room: Text {
      stands_open(openings.filter(other => other.room != entry.room), room)
        == (room != entry.room and stands_open(openings, room))
    } by {
      dropping_a_room(openings, entry.room, room)
    }

    openings.retain(other => other.room != entry.room)
    if entry.is_open { openings.push(entry) }
  }

  openings
}

pub fn is_in_round(start: Moment, at: Moment) -> Bool { 0s <= at - start < round_length }

// A key begins a new round, unless it's within twenty minutes of the last round's first.
pub spec fn round_starts(presses: [Press]) -> [Press] {
  // No round is counted that he didn't make, and no key is left out of every round.
  claim every start in result { presses.has(start) }
  claim every press in presses {
    any start in result { 0s <= press.at - start.at < 20m }
  }

  last = presses.last() else return []
  earlier = round_starts(presses[..presses.size - 1])
  if earlier.last() is some(start) and 0s <= last.at - start.at < 20m {
    earlier
  } else {
    earlier + [last]
  }
}

pub spec fn Diary.rounds_since(self, cutoff: Moment) -> [Press] {
  round_starts(@presses()).filter(start => start.at >= cutoff)
}

// The first key of each round that has been made.
pub fn Diary.rounds(self) -> List<Press> {
  claim result == round_starts(@presses())

  var starts = List<Press>()
  for entry in @entries {
    if not (starts.last() is some(start) and is_in_round(start.at, entry.at)) {
      starts.push(entry.press())
    }
  }

  starts
}

// For each of `count` periods from `start`, the share of it for which the room stood open.
pub fn Diary.open_shares(
  self,
  room: Str,
  start: Moment,
  period: Duration,
  count: Size,
) -> List<F64> {
  // They go by date, or one from a clock that was fast would hold up all those after it.
  entries = @entries.filter(entry => entry.room == room).sorted_by(entry => entry.at)
  var shares = List<F64>(), next = 0, is_open = false, reached = start
  for _ in 0..count {
    end = reached + period
    var open_time = 0s
    while entries.get(next) is some(entry) and entry.at < end {
      // An entry is behind `reached` if it's from before `start`.
      changed_at = max(entry.at, reached)
      if is_open { open_time += changed_at - reached }
      (is_open, reached) = (entry.is_open, changed_at)
      next += 1
    }

    if is_open { open_time += end - reached }
    reached = end
    shares.push(open_time.float_seconds() / period.float_seconds())
  }

  shares
}
