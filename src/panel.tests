import ./advice { Round }
import ./fixtures { example_house, july, next_round, panel_at, report }

// The plan's rounds, before the filter.
pub fn proposed_rounds(panel: Panel) -> [Round] { panel.plan.rounds }

test "there's no advice until there's a forecast" {
  var panel = Panel.new(example_house(), Diary.new(july(1, "23:00")), july(1, "23:00"))
  report(edit panel, july(1, "23:00"), 20.0)
  expect panel.advice().rounds.is_empty()
}

test "on a hot afternoon, the next round opens the house late in the evening" {
  round = next_round(panel_at("15:00", 35.0))
  expect july(1, "21:00") <= round.at <= july(1, "23:10")
  expect round.changes.count(change => change.opens) == 5
}

type RoomIndex = Int where 0 <= it < 5

type Event =
  | press(RoomIndex)
  | readings(minutes_later: i16, outside: Celsius)
  | forecast(Celsius, Celsius)

test "whatever happens, the planner proposes nothing that has to be withheld" (
  events: List<Event>,
) {
  set_time_limit(120s)
  var panel = panel_at("22:00", 22.0)
  for event in events.first_items(8) {
    now = panel.facts.now
    match event {
      :press(index) => panel.toggle(example_house().rooms[index].name)
      :readings(minutes, outside) => report(edit panel, now + 1m * minutes, outside)
      :forecast(one, other) => panel.enter_forecast(Forecast {
        entered_at: now,
        low: min(one, other),
        high: max(one, other),
      })
    }

    expect panel.advice().rounds.map(round => round.changes)
      == panel.plan.rounds.map(round => round.changes)
  }
}
