// What the caretaker has told the panel. This is all that the panel saves.
import json { Json }
import ./weather { Forecast }

// How far back the panel remembers, and so learns from.
pub const memory = 24h * 14

// Keys that are pressed within this long of a round's first are part of that round.
pub const round_length = 20m

// A key that's pressed again this soon was a slip.
const undo_time = 10s

// `ends_round` is set once nothing is left to do after this key. It's kept with the key, so taking
// back a slip leaves the round as it was before the slip.
pub data Entry { at: Moment, room: Text, is_open: Bool, ends_round: Bool = false }

pub type Diary {
  // Nothing is known about the shutters before this. A room is shut until an entry opens it.
  pub readonly since: Moment,
  entries: List<Entry> = [],
  pub forecast: Forecast? = none,
}

pub Diary is Json { is_saved = true }
pub Diary is Equal

pub fn Diary.new(now: Moment) -> Diary { Diary { since: now } }

// A room stands as its latest entry left it, and is shut if it has none.
spec fn stands_open(entries: [Entry], room: Str) -> Bool {
  last = entries.last() else return false
  if last.room == room { last.is_open } else { stands_open(entries[..entries.size - 1], room) }
}

pub fn Diary.is_open(self, room: Str) -> Bool {
  claim result == stands_open(@entries, room)

  @entries.last_where(entry => entry.room == room) is some(last) and last.is_open
}

// Whether pressing this room's key now would take back the last key.
pub spec fn Diary.is_slip(self, room: Str, now: Moment) -> Bool {
  @entries.last() is some(last) and last.room == room and 0s <= now - last.at < 10s
}

// When each key was pressed.
pub spec fn Diary.presses(self) -> [Moment] { @entries.map(entry => entry.at) }

// Records that the room has just been opened if it was shut, or shut if it was open.
pub fn Diary.toggle(edit self, room: Str, now: Moment) {
  // A key flips its own room, and no other.
  claim @is_open(room) != (old self).is_open(room)
  claim every other: Text {
    other == room or @is_open(other) == (old self).is_open(other)
  }

  // Every key is recorded, unless it takes back a slip.
  claim (old self).is_slip(room, now) or @presses() == (old self).presses() + [now]

  was_open = @is_open(room)
  if @entries.last() is some(last) and last.room == room and 0s <= now - last.at < undo_time {
    _ = @entries.pop()
  }

  // In a diary that was edited by hand, the entry that was taken back may have changed nothing.
  if @is_open(room) == was_open {
    @entries.push(Entry { at: now, room, is_open: not was_open })
  }
}

// Whether he has done all that his last round called for.
pub fn Diary.has_finished_round(self) -> Bool { @entries.last() is some(last) and last.ends_round }

pub fn Diary.finish_round(edit self) {
  claim @has_finished_round() or @presses().is_empty()
  claim every room: Text { @is_open(room) == (old self).is_open(room) }
  claim @presses() == (old self).presses()

  if edit @entries.last() is some(last) { last.ends_round = true }
}

// Drops the entries that no longer say how a room stood at any time that's remembered.
pub fn Diary.forget_old(edit self, now: Moment) {
  old_count = @entries.find_where(entry => entry.at >= now - memory) else @entries.size
  recent = @entries.split_off(old_count)
  last_by_room = Map.of(@entries, entry => (entry.room, entry))
  @entries =
    last_by_room.values().filter(entry => entry.is_open).sorted_by(entry => entry.at) + recent
}

pub fn is_in_round(start: Moment, at: Moment) -> Bool { 0s <= at - start < round_length }

// When each round that he has made began.
pub fn Diary.rounds(self) -> List<Moment> {
  var starts = List<Moment>()
  for entry in @entries {
    if not (starts.last() is some(start) and is_in_round(start, entry.at)) { starts.push(entry.at) }
  }

  starts
}

// For each of `count` periods from `start`, the share of it for which the room stood open.
pub fn Diary.open_shares(
  self,
  room: Str,
  start: Moment,
  period: Duration,
  count: Size,
) -> List<F64> {
  entries = @entries.filter(entry => entry.room == room)
  var shares = List<F64>(), next = 0, is_open = false, reached = start
  for _ in 0..count {
    end = reached + period
    var open_time = 0s
    while entries.get(next) is some(entry) and entry.at < end {
      // An entry is behind `reached` if it's from before `start`, or if the clock was set back.
      changed_at = max(entry.at, reached)
      if is_open { open_time += changed_at - reached }
      (is_open, reached) = (entry.is_open, changed_at)
      next += 1
    }

    if is_open { open_time += end - reached }
    reached = end
    shares.push(open_time.float_seconds() / period.float_seconds())
  }

  shares
}
