import ./fixtures { due_now, example_house, july, panel_at, past_readings, report, smooth_day }
import ./houses { late_sleeper, late_sleeper_with_porter }

// The plan's rounds, before the filter.
pub fn proposed_rounds(panel: Panel) -> [Round] { panel.plan.rounds }

fn Panel.next_round(self) -> Round { @advice().rounds[0] }

fn Panel.is_advised(self, name: Str) -> Bool {
  @advice().rounds.any(round => round.changes.any(change => change.room.name == name))
}

test "there's no advice until there's a forecast" {
  var panel = Panel.new(example_house(), Diary.new(july(1, "23:00")), july(1, "23:00"))
  report(edit panel, july(1, "23:00"), 20.0)
  expect panel.advice().rounds.is_empty()
}

test "on a hot afternoon, the next round opens the house late in the evening" {
  round = panel_at("15:00", 35.0).next_round()
  expect july(1, "21:00") <= round.at <= july(1, "23:10")
  expect round.changes.count(change => change.opens) == 5
}

test "a round stays due until every room is done, and counts once" {
  var panel = panel_at("22:00", 22.0)
  for done, room in example_house().rooms {
    now = july(1, "22:15") + 3m * done
    report(edit panel, now, 22.0)
    expect panel.next_round().at == now and panel.next_round().changes.size == 5 - done
    panel.toggle(room.name)
  }

  expect panel.workload().made.map(start => start.at) == [july(1, "22:15")]
  expect panel.next_round().at >= july(2, "06:30")
}

test "once he has finished a round, he isn't sent out again as part of it" {
  var panel = panel_at("21:40", 22.0)
  report(edit panel, july(1, "22:00"), 22.0, silent: "Fig")
  for change in panel.next_round().changes { panel.toggle(change.room.name) }
  report(edit panel, july(1, "22:05"), 22.0)
  expect panel.is_advised("Fig") and panel.next_round().at >= july(1, "22:20")
}

test "a slip that's taken back leaves a finished round finished" {
  var panel = panel_at("21:40", 22.0)
  report(edit panel, july(1, "22:00"), 22.0, silent: "Fig")
  for change in panel.next_round().changes { panel.toggle(change.room.name) }
  report(edit panel, july(1, "22:05"), 22.0)
  for _ in 0..2 { panel.toggle("Cedar") }
  expect panel.is_advised("Fig") and panel.next_round().at >= july(1, "22:20")
}

test "taking back a round's last key makes that room due again" {
  var panel = panel_at("22:00", 22.0)
  for room in example_house().rooms { panel.toggle(room.name) }
  panel.toggle("Salon")
  expect panel.next_round().at == panel.facts.now and panel.next_round().changes.size == 1
}

test "a key of his own after the day's last round doesn't send him round the house" {
  var panel = panel_at("12:00", 33.0)
  for clock in ["12:00", "13:00", "14:00", "22:00"] {
    report(edit panel, july(1, clock), 22.0)
    panel.toggle("Salon")
  }

  expect panel.next_round().at >= july(2, "06:30")
}

test "the waking round counts for its own day, even if he begins it a little early" {
  var panel = panel_at("06:28", 17.0)
  expect panel.next_round().at == july(1, "06:30")
  panel.toggle("Jasmine")
  report(edit panel, july(1, "06:31"), 17.0)
  panel.toggle("Cedar")
  expect panel.next_round().at == july(1, "06:31")
  for clock in ["12:00", "13:00"] {
    report(edit panel, july(1, clock), 33.0)
    panel.toggle("Salon")
  }

  report(edit panel, july(1, "22:00"), 22.0)
  expect panel.next_round().at >= july(2, "06:30")
}

test "advice stops the second that a thermometer is silent, and resumes when it speaks" {
  var panel = panel_at("15:00", 35.0)
  silent = each("Cedar", "street")
  report(edit panel, july(1, "15:15"), 35.0, silent)
  expect panel.is_advised("Cedar")
  panel.advance(july(1, "15:15") + 1s)
  expect not panel.is_advised("Cedar") and panel.is_advised("Fig")
  report(edit panel, july(1, "15:15") + 2s, 35.0)
  expect panel.is_advised("Cedar")
}

test "a gust of warm air withdraws a due opening within the second" {
  var panel = panel_at("22:00", 22.0)
  expect panel.next_round().at == panel.facts.now
  report(edit panel, july(1, "22:00") + 5s, 27.5)
  expect panel.next_round().at > panel.facts.now
}

test "a withdrawn opening leaves the projection too" {
  var panel = panel_at("22:00", 22.0)
  report(edit panel, july(1, "22:00") + 5s, 27.5)
  expect panel.projection(example_house().rooms[0]) is some(found) and not found.points[0].is_open
}

test "it plans afresh when the clock is set back by days" {
  var panel = panel_at("22:00", 22.0)
  report(edit panel, july(1, "22:00") - 72h, 22.0)
  expect panel.next_round().at == panel.facts.now
}

// The panel at 23:00 on July 1, after Fig has been aired since 20:00. `at_noon` is what he did
// while the computer's clock was a year fast.
fn evening_after(at_noon: fn(edit Panel), since: Moment = july(1, "12:00")) -> Panel {
  var panel = Panel.new(example_house(), Diary.new(since), july(1, "12:00") + 24h * 365)
  at_noon(edit panel)
  for step in 0..=3 * 6 {
    report(edit panel, july(1, "20:00") + 10m * step, 22.0)
    if step == 0 { panel.toggle("Fig") }
  }

  panel
}

fn Panel.has_seen_fig_aired(self) -> Bool { @knowledge.lessons[2].hours_aired >= 3.0 }

test "a key that was pressed while the clock was fast doesn't stop a room being learned" {
  panel = evening_after((edit fast) => {
    fast.toggle("Fig")
    fast.advance(fast.facts.now + 1m)
    fast.toggle("Fig")
  })

  expect panel.has_seen_fig_aired()
}

test "a first start while the clock was fast doesn't stop a room being learned" {
  expect evening_after((edit _) => {}, since: july(1, "12:00") + 24h * 365).has_seen_fig_aired()
}

test "a forecast that was entered while the clock was fast is flagged" {
  panel = evening_after((edit fast) => {
    fast.enter_forecast(Forecast { entered_at: fast.facts.now, low: 17.0, high: 35.0 })
  })

  expect panel.facts.diary.forecast is some(forecast) and forecast.is_old(panel.facts.now)
}

test "past days that were like the forecast still show that the courtyard stays cooler" {
  now = july(1, "22:32")
  var panel = Panel.new(example_house(), Diary.new(now), now)
  readings =
    past_readings(now, 2, hour => (smooth_day(hour, 16.0, 33.0), smooth_day(hour, 16.0, 25.0)))
  for (name, reading) in readings { panel.record(name, reading, now) }
  panel.advance(now)

  // Each forecast is held against the days afresh.
  for (high, courtyard) in [(33.0, 25.0), (45.0, 45.0), (33.0, 25.0)] {
    panel.enter_forecast(Forecast { entered_at: now, low: 16.0, high })
    jasmine = panel.projection(example_house().rooms[0]) else panic("Jasmine is projected")
    expect jasmine.points.map(point => point.outside).max() is some(peak)
      and (peak - courtyard).abs() < 0.3
  }
}

type RoomIndex = Int where 0 <= it < 5

type Event =
  | press(RoomIndex)
  | readings(minutes_later: i16, outside: Celsius)
  | forecast(Celsius, Celsius)

test "whatever happens, the planner proposes nothing that has to be withheld" (
  events: List<Event>,
) {
  set_time_limit(120s)
  var panel = panel_at("22:00", 22.0)
  for event in events.first_items(8) {
    now = panel.facts.now
    match event {
      :press(index) => panel.toggle(example_house().rooms[index].name)
      :readings(minutes, outside) => report(edit panel, now + 1m * minutes, outside)
      :forecast(one, other) => panel.enter_forecast(Forecast {
        entered_at: now,
        low: min(one, other),
        high: max(one, other),
      })
    }

    expect panel.advice().rounds.map(round => round.changes)
      == panel.plan.rounds.map(round => round.changes)
  }
}

// He does all that's due.
fn Panel.obey(edit self) {
  for change in due_now(self) { @toggle(change.room.name) }
}

test "whenever p comes before bedtime, he can go to bed with no room open to the morning's heat" {
  set_time_limit(120s)
  (start, minutes_to_p) =
    (each("00:02", "00:21", "00:33", "00:42"), each(0, 1, 9, 17, 19, 20, 38, 57))
  p_at = july(1, start) + 1m * minutes_to_p
  if p_at >= july(1, "01:00") { return }
  var panel = panel_at(start, 21.0, late_sleeper_with_porter().house())
  while panel.facts.now < july(1, "01:00") {
    panel.obey()
    if panel.facts.now == p_at {
      // The rooms have been open too long for his next keys to be taken for slips.
      report(edit panel, p_at + 15s, 21.0)
      panel.toggle_porter()
      panel.obey()
    }

    report(edit panel, panel.facts.now.round_down(1m) + 1m, 21.0)
  }

  expect example_house().rooms.all(room => not panel.facts.diary.is_open(room.name))
  expect 1 <= panel.workload().made.size <= 3
}

test "whenever he comes to open a room, he isn't sent straight back to shut it" {
  set_time_limit(120s)

  // In each house, some room's last shutting can be set for 00:40.
  described = each(
    late_sleeper(),
    late_sleeper_with_porter(),
    late_sleeper_with_porter().with_guest("01:00", "14:00"),
  )
  (start, delay) = (each("00:02", "00:09", "00:12", "00:32"), each(0s, 11m, 11m + 1s, 18m + 1s))
  var panel = panel_at(start, 21.0, described.house())
  came_at = july(1, start) + delay
  for at in [came_at.round_down(1m), came_at] { report(edit panel, at, 21.0) }

  // He takes three minutes over each room.
  var opened = List<Room>()
  while panel.facts.now < came_at + 20m {
    due = due_now(panel)
    expect due.all(change => not opened.has(change.room))
    if due.first() is some(next) and (panel.facts.now == came_at or not opened.is_empty()) {
      panel.toggle(next.room.name)
      opened.push(next.room)
    }

    report(edit panel, panel.facts.now + 3m, 21.0)
  }
}
