import ./fixtures { example_house, july, panel_at, report }
import ./house { Celsius, House }
import ./houses { HouseFile, example, late_sleeper_with_porter, porters_rooms }
import ./panel { Panel }
import ./weather { Forecast }

fn Panel.rooms_due(self) -> Size {
  @advice().rounds.sum(round => if round.at <= @facts.now { round.changes.size } else { 0 })
}

// Every room fell due at 21:02, and is due at 21:03 only because he has been told so.
fn waiting_for_him() -> Panel {
  var panel = panel_at("21:02", 22.0)
  expect panel.rooms_due() == 5
  report(edit panel, july(1, "21:03"), 26.9)
  expect panel.rooms_due() == 5
  panel
}

test "a round waits twenty minutes from when it fell due, and is then planned afresh" {
  var panel = waiting_for_him()
  report(edit panel, july(1, "21:22") - 1s, 26.9)
  expect panel.rooms_due() == 5
  report(edit panel, july(1, "21:22"), 26.9)
  expect panel.rooms_due() == 0
}

test "a round that he begins in time lasts twenty minutes from its first key" {
  var panel = waiting_for_him()
  for (at, room) in [(july(1, "21:21") + 30s, "Fig"), (july(1, "21:35"), "Cedar")] {
    report(edit panel, at, 26.9)
    panel.toggle(room)
  }

  report(edit panel, july(1, "21:41") + 29s, 26.9)
  expect panel.rooms_due() == 3
  panel.advance(july(1, "21:41") + 30s)
  expect panel.rooms_due() == 0
}

test "a slip that's taken back doesn't lengthen the wait" {
  var panel = waiting_for_him()
  report(edit panel, july(1, "21:21"), 26.9)
  for room in ["Fig", "Cedar", "Cedar", "Fig"] { panel.toggle(room) }
  expect panel.rooms_due() == 5
  report(edit panel, july(1, "21:22"), 26.9)
  expect panel.rooms_due() == 0
}

test "a slip that's taken back leaves no round due that wasn't before" {
  var panel = panel_at("07:33", 22.0)
  before = panel.advice().rounds
  expect panel.rooms_due() == 0
  panel.toggle("Fig")
  expect panel.rooms_due() == 4
  panel.advance(panel.facts.now + 9s)
  panel.toggle("Fig")
  expect panel.advice().rounds == before
}

test "a slip that's taken back after a restart doesn't leave its round due" {
  var panel = panel_at("23:25", 22.0)
  panel.toggle("Fig")
  expect panel.rooms_due() == 4
  panel = Panel.new(example_house(), panel.facts.diary, panel.facts.now)
  report(edit panel, panel.facts.now + 5s, 22.0)
  panel.toggle("Fig")
  expect panel.rooms_due() == 0
}

test "a room that's added to a due round stays in it too" {
  var panel = panel_at("20:40", 30.0)
  report(edit panel, july(1, "21:02"), 22.0, silent: "Fig")
  expect panel.rooms_due() == 4
  for outside in [Celsius(22.0), 26.9] {
    report(edit panel, panel.facts.now + 1m, outside)
    expect panel.rooms_due() == 5
  }
}

test "a round that warm air took away waits a full twenty minutes if it falls due again" {
  var panel = waiting_for_him()
  for (clock, outside, count) in [
    ("21:04", Celsius(27.1), 0),
    ("21:15", 22.0, 5),
    ("21:34", 26.9, 5),
  ] {
    report(edit panel, july(1, clock), outside)
    expect panel.rooms_due() == count
  }
}

test "rooms that fall due while a round's own are silent get their full twenty minutes" {
  var panel = panel_at("20:40", 30.0)
  report(edit panel, july(1, "21:02"), 22.0, silent: "street")
  expect panel.rooms_due() == 3
  report(edit panel, july(1, "21:20"), 22.0, silent: "courtyard")
  expect panel.rooms_due() == 2
  report(edit panel, july(1, "21:39"), 26.9, silent: "courtyard")
  expect panel.rooms_due() == 2
}

test "a NOW in his last twenty minutes lasts until bedtime, though its time started again" {
  var panel = panel_at("22:50", 30.0)
  report(edit panel, july(1, "23:06"), 22.0, silent: "street")
  for clock in ["23:22", "23:23", "23:29"] {
    report(edit panel, july(1, clock), 22.0, silent: "courtyard")
    expect panel.rooms_due() == 2
  }
}

test "a NOW that an unasked key brings on waits for him too, unless his limit forbids it" {
  (earlier_keys, count) = each((0, 3), (2, 0))
  var panel = panel_at("12:00", 33.0)
  for hour in 0..earlier_keys {
    report(edit panel, july(1, "12:00") + 1h * hour, 33.0)
    panel.toggle("Salon")
  }

  // With every thermometer silent, nothing is due after the first key.
  panel.advance(july(1, "23:05"))
  panel.toggle("Fig")
  report(edit panel, july(1, "23:22"), 22.0)
  panel.toggle("Cedar")
  expect panel.rooms_due() == 3
  report(edit panel, july(1, "23:29"), 22.0)
  expect panel.rooms_due() == count
}

test "a silent room keeps a round unfinished after he has done all the others" {
  var panel = waiting_for_him()
  report(edit panel, july(1, "21:19"), 26.9, silent: "Fig")
  for room in ["Jasmine", "Cedar", "Roof room", "Salon"] { panel.toggle(room) }
  expect panel.rooms_due() == 0
  report(edit panel, july(1, "21:38"), 26.9)
  expect panel.rooms_due() == 1
    and panel.workload().made.map(start => start.at) == [july(1, "21:19")]
}

test "a new forecast plans afresh" {
  var panel = waiting_for_him()
  panel.enter_forecast(Forecast { entered_at: panel.facts.now, low: 16.0, high: 35.0 })
  expect panel.rooms_due() == 0
}

// The panel starts at that time with a round due to open every room, whatever it would have
// planned.
fn told_to_open(
  described: HouseFile,
  clock: Str,
  outside: Celsius,
  low: Celsius = 14.0,
  high: Celsius = 25.0,
) -> Panel {
  now = july(1, clock)
  var diary = Diary.new(now)
  diary.forecast = Forecast { entered_at: now, low, high }
  requests = described.rooms.map(room => Request { room: room.name, opens: true })
  diary.due_round = DueRound { from: now, requests }
  var panel = Panel.new(described.house(), diary, now)
  report(edit panel, now, outside)
  panel
}

test "an opening leaves at once if he has no round left, or no time, to shut it before warm air" {
  (limit, high, outside) = each<(Int, Celsius, Celsius)>((1, 25.0, 26.5), (3, 33.0, 26.7))
  var panel = told_to_open(example().with_limit(limit), "09:02", 15.0, high: high)
  expect panel.rooms_due() == 5
  report(edit panel, panel.facts.now + 5s, outside)
  expect panel.rooms_due() == 0
}

test "an opening stays if a round can shut it in time, and that round is planned" {
  var panel = told_to_open(example().with_limit(2), "09:02", 15.0)
  expect panel.rooms_due() == 5
  report(edit panel, panel.facts.now + 5s, 26.5)
  expect panel.rooms_due() == 5
  shutting = panel.advice().rounds[1]
  expect shutting.at < july(1, "14:00") and shutting.changes.count(change => not change.opens) == 5
}

test "a room that he has opened is shut again at once if warm air comes in" {
  var panel = waiting_for_him()
  panel.toggle("Fig")
  report(edit panel, july(1, "21:04"), 28.0)
  expect panel.rooms_due() == 1 and not panel.advice().rounds[0].changes[0].opens
}

test "the porter's round waits for him and for its silent rooms, as the caretaker's does" {
  var panel = panel_at("01:02", 20.0, example().with_porter().house())
  report(edit panel, july(1, "01:21"), 26.9, silent: "Cedar")
  expect panel.rooms_due() == 2
  for room in ["Roof room", "Salon"] { panel.toggle(room) }
  report(edit panel, july(1, "01:40"), 26.9)
  expect panel.rooms_due() == 1 and panel.workload().made.size == 1
}

test "a round that the caretaker never began goes at bedtime, and the porter's is a new one" {
  var panel = panel_at("23:13", 22.0, example().with_porter().house())
  expect panel.rooms_due() == 5
  report(edit panel, july(1, "23:30"), 22.0, silent: "Fig")
  expect panel.rooms_due() == 3
  expect panel.facts.due_round() is some(due) and due.by == :porter and due.requests.size == 3
  report(edit panel, july(1, "23:49"), 26.9)
  expect panel.rooms_due() == 3
}

test "the caretaker isn't asked for the rest of a round that the porter began" {
  var panel = panel_at("06:12", 17.0, example().with_porter().house())
  report(edit panel, july(1, "06:25"), 17.0)
  panel.toggle("Cedar")
  expect panel.rooms_due() == 2
  for clock in ["06:30", "06:44"] {
    report(edit panel, july(1, clock), 17.0)
    expect panel.rooms_due() == 0
  }

  report(edit panel, july(1, "06:50"), 17.0)
  expect panel.rooms_due() == 4
}

test "an opening that only the caretaker could shut isn't kept due on the porter's account" {
  panel = told_to_open(late_sleeper_with_porter(), "00:42", 26.9, low: 16.0, high: 33.0)
  expect panel.advice().rounds[0].changes.map(change => "{change.room.name}")
    == ["Cedar", "Roof room", "Salon"]
  expect panel.rooms_due() == 3
}

test "the porter's round goes when he's marked as away, even if it's waiting in silence" {
  var panel = panel_at("01:02", 20.0, example().with_porter().house())
  report(edit panel, july(1, "01:18"), 20.0, silent: "Cedar")
  panel.toggle_porter()
  expect panel.rooms_due() == 0 and panel.facts.diary.due_round is none
}

test "the porter's key plans the caretaker's due round afresh" {
  var panel = panel_at("21:02", 22.0, example().with_porter().house())
  report(edit panel, july(1, "21:03"), 26.9)
  expect panel.rooms_due() == 5
  panel.toggle_porter()
  expect panel.rooms_due() == 0 and panel.workload().made.is_empty()
}

test "taking back a slip doesn't call a porter who has been marked as away since" {
  var panel = panel_at("01:02", 20.0, example().with_porter().house())
  panel.toggle("Cedar")
  panel.toggle_porter()
  panel.toggle("Cedar")
  expect panel.rooms_due() == 0 and panel.workload().made.is_empty()
}

test "a caretaker who's already called can shut the porter's rooms in his last minutes" {
  var panel = panel_at("23:00", 21.0, late_sleeper_with_porter().house())
  for room in example_house().rooms { panel.toggle(room.name) }
  for clock in ["00:42", "00:55"] {
    report(edit panel, july(2, clock), 21.0)
    expect panel.rooms_due() == 2
  }

  panel.toggle_porter()
  expect panel.rooms_due() == 5 and panel.advice().rounds[0].changes.all(change => not change.opens)
}

test "a room leaves a due round the second that its do-not-disturb hours begin" {
  var panel = panel_at("20:42", 20.0, example().with_guest().house())
  report(edit panel, july(1, "21:00") - 1s, 20.0)
  expect panel.rooms_due() == 5
  panel.advance(july(1, "21:00"))
  expect panel.rooms_due() == 4
  for room in ["Jasmine", "Fig", "Roof room", "Salon"] { panel.toggle(room) }
  expect panel.facts.diary.has_finished_round()
}

test "a silent room keeps a round unfinished only until those hours begin" {
  var panel = panel_at("20:42", 20.0, example().with_guest().house())
  report(edit panel, july(1, "20:58"), 20.0, silent: "Cedar")
  for room in ["Jasmine", "Fig", "Roof room", "Salon"] { panel.toggle(room) }
  expect not panel.facts.diary.has_finished_round()
  report(edit panel, july(1, "21:00"), 20.0, silent: "Cedar")
  expect panel.facts.diary.has_finished_round()
}

test "a room joins a due round when those hours end, even between two steps" {
  var panel = panel_at("22:02", 22.0, example().with_guest("14:00", "22:05").house())
  panel.toggle("Fig")
  expect panel.rooms_due() == 3
  report(edit panel, july(1, "22:05"), 22.0)
  expect panel.rooms_due() == 4
}

test "an opening leaves if its do-not-disturb hours would keep it open to warm air" {
  expect told_to_open(example().with_guest("09:15", "20:00"), "09:02", 26.5).rooms_due() == 4
}

test "an opening stays if a round can shut it before those hours, and that round is planned" {
  panel = told_to_open(example().with_guest("09:55", "20:00"), "09:02", 26.5)
  expect panel.rooms_due() == 5
  shutting = panel.advice().rounds[1]
  expect shutting.at == july(1, "09:30")
  expect shutting.changes.any(change => change.room.name == "Cedar" and not change.opens)
}

// The house has only the porter's rooms. The caretaker, who goes to bed at 01:00, has just opened
// them all.
fn left_for_porter(clock: Str, described: HouseFile = late_sleeper_with_porter()) -> Panel {
  var house = described.house()
  house.rooms.retain(room => porters_rooms.has(room.name))
  var panel = panel_at(clock, 21.0, house)
  for room in porters_rooms { panel.toggle(room) }
  panel.enter_forecast(Forecast { entered_at: panel.facts.now, low: 16.0, high: 33.0 })
  expect panel.facts.diary.has_finished_round()
  panel
}

fn Panel.shuts_now(self) -> List<Text> {
  due = @advice().rounds.filter(round => round.at <= @facts.now).flat_map(round => round.changes)
  due.filter(change => not change.opens).map(change => "{change.room.name}")
}

test "p's call outlasts the round that it resumes, unless his limit forbids it" {
  (described, later) =
    each((late_sleeper_with_porter(), 3), (late_sleeper_with_porter().with_limit(1), 0))
  var panel = left_for_porter("00:33", described)
  report(edit panel, july(1, "00:52"), 21.0)
  panel.toggle_porter()
  expect panel.shuts_now() == porters_rooms
  report(edit panel, july(1, "00:59"), 21.0)
  expect panel.rooms_due() == later
  report(edit panel, july(1, "01:00"), 21.0)
  expect panel.rooms_due() == 0
}

test "p leaves a round finished if a later one can shut the rooms, and not if it was his last" {
  (described, count) =
    each((late_sleeper_with_porter(), 0), (late_sleeper_with_porter().with_limit(1), 3))
  var panel = left_for_porter("00:12", described)
  report(edit panel, july(1, "00:15"), 21.0)
  panel.toggle_porter()
  expect panel.rooms_due() == count
  expect panel.advice().rounds[0].at <= july(1, "00:40")
}

test "p calls him for no room that's silent, or not to be disturbed" {
  (described, silent) = each(
    (late_sleeper_with_porter(), "Cedar"),
    (late_sleeper_with_porter().with_guest("00:45", "05:00"), ""),
  )
  var panel = left_for_porter("00:32", described)
  report(edit panel, july(1, "00:55"), 21.0, silent)
  panel.toggle_porter()
  expect panel.shuts_now() == ["Roof room", "Salon"]
}

test "p calls him at once for a room whose do-not-disturb hours begin before any later round" {
  var panel = left_for_porter("00:12", late_sleeper_with_porter().with_guest("00:30", "05:00"))
  report(edit panel, july(1, "00:15"), 21.0)
  panel.toggle_porter()
  expect panel.shuts_now().has("Cedar")
}

test "p doesn't call him for rooms that he can shut in time when he wakes" {
  var panel = panel_at("22:02", 22.0, example().with_porter().house())
  for room in example_house().rooms { panel.toggle(room.name) }
  report(edit panel, july(1, "23:25"), 21.0)
  panel.toggle_porter()
  expect panel.rooms_due() == 0
}

test "bringing the porter back lets the caretaker go, and p then calls him again" {
  var panel = left_for_porter("00:42")
  for count in [3, 0, 3] {
    report(edit panel, panel.facts.now + 1m, 21.0)
    panel.toggle_porter()
    expect panel.rooms_due() == count and panel.facts.diary.has_finished_round() == (count == 0)
  }
}

test "p twice in the middle of the porter's round finishes it" {
  var panel = panel_at("01:02", 20.0, example().with_porter().house())
  panel.toggle("Cedar")
  for _ in 0..2 { panel.toggle_porter() }
  expect panel.rooms_due() == 0 and panel.facts.diary.has_finished_round()
}

test "taking back a slip from just before p, or just after it, leaves him called" {
  (clock, is_before) = (each("00:12", "00:42"), each(false, true))
  var panel = left_for_porter(clock)
  report(edit panel, july(1, "00:52"), 21.0)
  if not is_before { panel.toggle_porter() }
  panel.toggle("Cedar")
  if is_before { panel.toggle_porter() }
  panel.toggle("Cedar")
  expect panel.shuts_now() == porters_rooms and panel.workload().made.size == 1
}

// Every room has been open since 22:02, and the air is still cool at that time.
fn open_all_night(house: House, at: Moment) -> Panel {
  var panel = panel_at("22:02", 22.0, house)
  for room in house.rooms { panel.toggle(room.name) }
  report(edit panel, at, 22.0)
  expect panel.rooms_due() == 0
  panel
}

test "warm air calls him even in his last minute" {
  var panel = open_all_night(example_house(), july(1, "23:29"))
  report(edit panel, july(1, "23:29") + 10s, 28.0)
  expect panel.shuts_now().size == 5
}

test "in the porter's last twenty minutes, it calls him for his own rooms" {
  var panel = open_all_night(example().with_porter().house(), july(2, "06:21"))
  report(edit panel, july(2, "06:22"), 28.0)
  expect panel.shuts_now() == porters_rooms and panel.facts.due_round()?.by == :porter
}

test "it doesn't resume a round that he has finished, but calls him once that round's time is up" {
  var panel = panel_at("23:02", 22.0)
  for room in example_house().rooms { panel.toggle(room.name) }
  for (clock, count) in [("23:21", 0), ("23:22", 5)] {
    report(edit panel, july(1, clock), 28.0)
    expect panel.shuts_now().size == count
  }
}

test "an open room is due in the last minutes before its hours, only if they'd keep it open too long" {
  (until, shut) = each<(Str, List<Text>)>(("08:00", []), ("12:00", ["Cedar"]))
  var panel = panel_at("19:02", 20.0, example().with_guest("21:00", until).house())
  for room in example_house().rooms { panel.toggle(room.name) }
  report(edit panel, july(1, "20:59"), 20.0)
  expect panel.shuts_now() == shut
  panel.advance(july(1, "21:00"))
  expect panel.rooms_due() == 0
}

test "hours that last just a few minutes keep a room out of the round that they'd interrupt" {
  (clock, has_cedar) = each(("22:02", false), ("22:12", false), ("22:15", true))
  panel = panel_at(clock, 22.0, example().with_guest("22:13", "22:15").house())
  expect (panel.facts.due_round()?.leaves_open("Cedar") == true) == has_cedar
}

test "his last round shuts the rooms that it still can, though a guest's has to stay open" {
  house = example().with_guest("21:00", "12:00").with_limit(1).house()
  var panel = panel_at("19:02", 20.0, house)
  for room in house.rooms { panel.toggle(room.name) }
  report(edit panel, july(2, "11:32"), 28.0)
  expect panel.shuts_now() == ["Jasmine", "Fig", "Roof room", "Salon"]
}
