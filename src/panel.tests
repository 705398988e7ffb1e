import ./advice { Round }
import ./fixtures { example_house, july, panel_at, report }

fn Panel.next_round(self) -> Round { @advice().rounds[0] }

fn Panel.is_advised(self, name: Str) -> Bool {
  @advice().rounds.any(round => round.changes.any(change => change.room.name == name))
}

test "there's no advice until there's a forecast" {
  var panel = Panel.new(example_house(), Diary.new(july(1, "23:00")), july(1, "23:00"))
  report(edit panel, july(1, "23:00"), 20.0)
  expect panel.advice().rounds.is_empty()
}

test "on a hot afternoon, the next round opens the house late in the evening" {
  round = panel_at("15:00", 35.0).next_round()
  expect july(1, "21:00") <= round.at <= july(1, "23:10")
  expect round.changes.count(change => change.opens) == 5
}

test "a round stays due until every room is done, and counts once" {
  var panel = panel_at("22:00", 22.0)
  for done, room in example_house().rooms {
    now = july(1, "22:15") + 3m * done
    report(edit panel, now, 22.0)
    expect panel.next_round().at == now and panel.next_round().changes.size == 5 - done
    panel.toggle(room.name)
  }

  expect panel.workload().made == [july(1, "22:15")]
  expect panel.next_round().at >= july(2, "06:30")
}

test "once he has finished a round, he isn't sent out again as part of it" {
  var panel = panel_at("21:40", 22.0)
  report(edit panel, july(1, "22:00"), 22.0, silent: "Fig")
  for change in panel.next_round().changes { panel.toggle(change.room.name) }
  report(edit panel, july(1, "22:05"), 22.0)
  expect panel.is_advised("Fig") and panel.next_round().at >= july(1, "22:20")
}

test "a slip that's taken back leaves a finished round finished" {
  var panel = panel_at("21:40", 22.0)
  report(edit panel, july(1, "22:00"), 22.0, silent: "Fig")
  for change in panel.next_round().changes { panel.toggle(change.room.name) }
  report(edit panel, july(1, "22:05"), 22.0)
  for _ in 0..2 { panel.toggle("Cedar") }
  expect panel.is_advised("Fig") and panel.next_round().at >= july(1, "22:20")
}

test "taking back a round's last key makes that room due again" {
  var panel = panel_at("22:00", 22.0)
  for room in example_house().rooms { panel.toggle(room.name) }
  panel.toggle("Salon")
  expect panel.next_round().at == panel.facts.now and panel.next_round().changes.size == 1
}

test "advice stops the second that a thermometer is silent, and resumes when it speaks" {
  var panel = panel_at("15:00", 35.0)
  silent = each("Cedar", "street")
  report(edit panel, july(1, "15:15"), 35.0, silent)
  expect panel.is_advised("Cedar")
  panel.advance(july(1, "15:15") + 1s)
  expect not panel.is_advised("Cedar") and panel.is_advised("Fig")
  report(edit panel, july(1, "15:15") + 2s, 35.0)
  expect panel.is_advised("Cedar")
}

test "a gust of warm air withdraws a due opening within the second" {
  var panel = panel_at("22:00", 22.0)
  expect panel.next_round().at == panel.facts.now
  report(edit panel, july(1, "22:00") + 5s, 27.5)
  expect panel.next_round().at > panel.facts.now
}

test "a withdrawn opening leaves the projection too" {
  var panel = panel_at("22:00", 22.0)
  report(edit panel, july(1, "22:00") + 5s, 27.5)
  expect panel.projection(example_house().rooms[0]) is some(found) and not found.points[0].is_open
}

test "it plans afresh when the clock is set back by days" {
  var panel = panel_at("22:00", 22.0)
  report(edit panel, july(1, "22:00") - 72h, 22.0)
  expect panel.next_round().at == panel.facts.now
}

type RoomIndex = Int where 0 <= it < 5

type Event =
  | press(RoomIndex)
  | readings(minutes_later: i16, outside: Celsius)
  | forecast(Celsius, Celsius)

test "whatever happens, the planner proposes nothing that has to be withheld" (
  events: List<Event>,
) {
  set_time_limit(120s)
  var panel = panel_at("22:00", 22.0)
  for event in events.first_items(8) {
    now = panel.facts.now
    match event {
      :press(index) => panel.toggle(example_house().rooms[index].name)
      :readings(minutes, outside) => report(edit panel, now + 1m * minutes, outside)
      :forecast(one, other) => panel.enter_forecast(Forecast {
        entered_at: now,
        low: min(one, other),
        high: max(one, other),
      })
    }

    expect panel.advice().rounds.map(round => round.changes)
      == panel.plan.rounds.map(round => round.changes)
  }
}
