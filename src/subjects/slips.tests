// Taking back a key by pressing it again at once.
import ../fixtures {
  example_house, is_advised, july, next_round, panel_at, report, rooms_due, waiting_for_him,
}
import ../panel { Panel }

test "a slip that's taken back doesn't lengthen the wait" {
  var panel = waiting_for_him()
  report(edit panel, july(1, "21:21"), 26.9)
  for room in ["Fig", "Cedar", "Cedar", "Fig"] { panel.toggle(room) }
  expect rooms_due(panel) == 5
  report(edit panel, july(1, "21:22"), 26.9)
  expect rooms_due(panel) == 0
}

test "a slip that's taken back leaves no round due that wasn't before" {
  var panel = panel_at("07:33", 22.0)
  before = panel.advice().rounds
  expect rooms_due(panel) == 0
  panel.toggle("Fig")
  expect rooms_due(panel) == 4
  panel.advance(panel.facts.now + 9s)
  panel.toggle("Fig")
  expect panel.advice().rounds == before
}

test "a slip that's taken back after a restart doesn't leave its round due" {
  var panel = panel_at("23:25", 22.0)
  panel.toggle("Fig")
  expect rooms_due(panel) == 4
  panel = Panel.new(example_house(), panel.facts.diary, panel.facts.now)
  report(edit panel, panel.facts.now + 5s, 22.0)
  panel.toggle("Fig")
  expect rooms_due(panel) == 0
}

test "a slip that's taken back leaves a finished round finished" {
  var panel = panel_at("21:40", 22.0)
  report(edit panel, july(1, "22:00"), 22.0, silent: "Fig")
  for change in next_round(panel).changes { panel.toggle(change.room.name) }
  report(edit panel, july(1, "22:05"), 22.0)
  for _ in 0..2 { panel.toggle("Cedar") }
  expect is_advised(panel, "Fig") and next_round(panel).at >= july(1, "22:20")
}

test "taking back a round's last key makes that room due again" {
  var panel = panel_at("22:00", 22.0)
  for room in example_house().rooms { panel.toggle(room.name) }
  panel.toggle("Salon")
  expect next_round(panel).at == panel.facts.now and next_round(panel).changes.size == 1
}
