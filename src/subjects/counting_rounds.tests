// What makes one round, when it is finished, and which day it counts for.
import ../fixtures { example_house, is_advised, july, next_round, panel_at, report }

test "a round stays due until every room is done, and counts once" {
  var panel = panel_at("22:00", 22.0)
  for done, room in example_house().rooms {
    now = july(1, "22:15") + 3m * done
    report(edit panel, now, 22.0)
    expect next_round(panel).at == now and next_round(panel).changes.size == 5 - done
    panel.toggle(room.name)
  }

  expect panel.workload().made.map(start => start.at) == [july(1, "22:15")]
  expect next_round(panel).at >= july(2, "06:30")
}

test "once he has finished a round, he isn't sent out again as part of it" {
  var panel = panel_at("21:40", 22.0)
  report(edit panel, july(1, "22:00"), 22.0, silent: "Fig")
  for change in next_round(panel).changes { panel.toggle(change.room.name) }
  report(edit panel, july(1, "22:05"), 22.0)
  expect is_advised(panel, "Fig") and next_round(panel).at >= july(1, "22:20")
}

test "a key of his own after the day's last round doesn't send him round the house" {
  var panel = panel_at("12:00", 33.0)
  for clock in ["12:00", "13:00", "14:00", "22:00"] {
    report(edit panel, july(1, clock), 22.0)
    panel.toggle("Salon")
  }

  expect next_round(panel).at >= july(2, "06:30")
}

test "the waking round counts for its own day, even if he begins it a little early" {
  var panel = panel_at("06:28", 17.0)
  expect next_round(panel).at == july(1, "06:30")
  panel.toggle("Jasmine")
  report(edit panel, july(1, "06:31"), 17.0)
  panel.toggle("Cedar")
  expect next_round(panel).at == july(1, "06:31")
  for clock in ["12:00", "13:00"] {
    report(edit panel, july(1, clock), 33.0)
    panel.toggle("Salon")
  }

  report(edit panel, july(1, "22:00"), 22.0)
  expect next_round(panel).at >= july(2, "06:30")
}
