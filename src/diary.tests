import ./fixtures { july }

fn diary_of(presses: [(Str, Str)]) -> Diary {
  var diary = Diary.new(july(1, "00:00"))
  for (room, clock) in presses { diary.toggle(room, july(1, clock)) }
  diary
}

fn Diary.round_times(self) -> List<Moment> { @rounds().map(start => start.at) }

test "keys within twenty minutes of the first are one round" {
  diary = diary_of([("Fig", "07:00"), ("Cedar", "07:19"), ("Fig", "07:20")])
  expect diary.round_times() == [july(1, "07:00"), july(1, "07:20")]
  expect diary.is_open("Cedar") and not diary.is_open("Fig") and not diary.is_open("Salon")
}

test "a round is the man's whose time its first key came in" {
  (first, second) = each((Worker.caretaker, Worker.porter), (:porter, :caretaker))
  var diary = diary_of([])
  for (clock, by) in [("06:20", first), ("06:39", second), ("06:40", second)] {
    diary.toggle("Fig", july(1, clock), by)
  }

  expect diary.rounds().map(start => start.by) == [first, second]
}

test "a slip that's taken back at once costs no round" {
  var diary = diary_of([("Fig", "07:00")])
  diary.toggle("Fig", july(1, "07:00") + 9s)
  expect diary.rounds().is_empty() and not diary.is_open("Fig")
}

test "a key flips its room even if an edited diary repeats an entry" {
  var diary = diary_of([("Fig", "07:00")])
  diary.entries.push(diary.entries[0])
  diary.toggle("Fig", july(1, "07:00"))
  expect not diary.is_open("Fig")
}

test "a period is shared between open and shut" {
  diary = diary_of([("Fig", "06:00"), ("Cedar", "07:01"), ("Fig", "07:15"), ("Fig", "07:39")])
  expect diary.open_shares("Fig", july(1, "07:00"), 10m, 5) == [1.0, 0.5, 0.0, 0.1, 1.0]
}

test "a room that was opened long ago is still open, and the rest is forgotten" {
  var diary = diary_of([("Fig", "06:00"), ("Cedar", "07:00"), ("Cedar", "08:00")])
  diary.forget_old(july(20, "00:00"))
  expect diary.entries == [Entry { at: july(1, "06:00"), room: "Fig", is_open: true }]
}

test "forgetting part of an old round doesn't regroup the rounds after it" {
  var diary = diary_of([("Fig", "06:00"), ("Fig", "07:00"), ("Fig", "07:15"), ("Fig", "07:30")])
  diary.forget_old(july(15, each("07:10", "07:20", "07:30")))
  expect diary.round_times().filter(start => start > july(1, "07:00")) == [july(1, "07:30")]
}

test "a diary that was saved before rounds had ends is still read" {
  entry = `{"at":"2027-07-01T07:00:00.000Z","room":"Fig","is_open":true}`
  saved = `{"since":"2027-07-01T00:00:00.000Z","entries":[` + entry + `],"forecast":null}`
  expect json.decode_strict<Diary>(saved) == diary_of([("Fig", "07:00")])
}

test "only the porter's keys are saved with a name" {
  var diary = diary_of([("Fig", "07:00")])
  expect not json.encode(diary).contains("by")
  diary.toggle("Fig", july(2, "01:00"), :porter)
  expect json.decode_strict<Diary>(json.encode(diary)) == diary
}

table Wait    | time: Duration {
  none_at_all | 0s
  a_while     | 15m
  weeks       | 24h * 15
  set_back    | -1h
}

test "a key flips its own room and no other, whatever the clock does" (
  presses: List<(Bool, Wait)>,
) {
  var now = july(1, "00:00"), diary = Diary.new(now), is_fig_open = false, is_cedar_open = false
  for (is_fig, wait) in presses {
    now += wait.time
    diary.toggle(if is_fig { "Fig" } else { "Cedar" }, now)
    diary.forget_old(now)
    if is_fig { is_fig_open = not is_fig_open } else { is_cedar_open = not is_cedar_open }
    expect diary.is_open("Fig") == is_fig_open and diary.is_open("Cedar") == is_cedar_open
  }
}

type KeyNumber = Int where 0 <= it < 12

test "a misdated key spoils only the airing that it began and the one that it's dated in" (
  misdated: KeyNumber,
  hours_out: i16,
) {
  // Fig is opened or shut every hour.
  start = july(1, "00:00")
  var diary = Diary.new(start)
  for key in 0..12 {
    diary.toggle(
      "Fig",
      start + 1h * key + (if key == misdated { 1h * hours_out + 30m } else { 0s }),
    )
  }

  for hour, share in diary.open_shares("Fig", start, 1h, 12) {
    if hour == misdated or hour == misdated + hours_out { continue }
    expect share == F64(1 - hour % 2)
  }
}
