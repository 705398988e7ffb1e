// Why forgetting old entries changes neither the open rooms nor the recent rounds.
part of diary

proof fn dropping_a_room(entries: [Entry], dropped: Str, room: Str) {
  claim stands_open(entries.filter(entry => entry.room != dropped), room)
    == (room != dropped and stands_open(entries, room))
}

proof fn same_start_same_end(one: [Entry], other: [Entry], rest: [Entry], room: Str) {
  require stands_open(one, room) == stands_open(other, room)

  claim stands_open(one + rest, room) == stands_open(other + rest, room)
}

proof fn pause_splits_rounds(before: [Press], after: [Press]) {
  require every press in before {
    not (after.first() is some(next) and 0s <= next.at - press.at < 20m)
  }

  claim round_starts(before + after) == round_starts(before) + round_starts(after)
}

proof fn old_rounds_drop_out(earlier: [Entry], recent: [Entry], cutoff: Moment) {
  require every entry in earlier {
    entry.at < cutoff and not (recent.first() is some(next) and 0s <= next.at - entry.at < 20m)
  }

  claim round_starts((earlier + recent).map(entry => entry.press()))
      .filter(start => start.at >= cutoff)
    == round_starts(recent.map(entry => entry.press())).filter(start => start.at >= cutoff)

  (before, after) = (earlier.map(entry => entry.press()), recent.map(entry => entry.press()))
  prove (earlier + recent).map(entry => entry.press()) == before + after
  pause_splits_rounds(before, after)
  prove round_starts(before).filter(start => start.at >= cutoff).is_empty()
}
