// The porter's rounds, whose round is whose, and handing over between the two men.
import tasks
import server/scenarios { run_command, write_file }
import ../fixtures { july, panel_at, report, rooms_due, told_to_open }
import ../houses { example, late_sleeper, late_sleeper_with_porter }
import ../main { with_house }
import ../real_main {
  log_readings, move_to, press, press_at, read_at, rounds_before, screen, shows, start_in,
  start_panel, start_with_forecast, write_house,
}

test "it won't start with a porter who doesn't fit the house, and says why" with scenarios {
  (described, reason) = each(
    (
      example().with_porter(from: "22:00"),
      "porter's on_duty hours must all be within the caretaker's sleep",
    ),
    (
      example().with_porter(rooms: ["Cedar", "Roof room", "Attic"]),
      "porter's room Attic isn't one of the house's",
    ),
    (
      example().with_porter().with_key("Fig", "p"),
      `"Fig" can't have the key p, which marks the porter`,
    ),
  )

  with_house(() => {
    write_house(described)
    ended = run_command("riad")
    expect ended.exit_code == 1 and ended.stderr.contains(reason)
  })
}

test "with no porter, a room's key may be p" with scenarios {
  with_house(() => {
    write_house(example().with_key("Fig", "p"))
    process = start_panel()
    press(process, "p", "Fig OPEN")
    press(process, "p", "Fig shut")
    expect not screen(process).contains("porter")
  })
}

const porter_opens = "now porter: open Cedar, Roof room, Salon"

test "the porter is sent to his own rooms, and the round is his after a power cut" with scenarios {
  with_house(() => {
    process = start_in(example().with_porter(), "01:02", 20.0)
    expect rounds_before(process, "01:02", "06:30") == porter_opens
    expect screen(process).count("porter: open now") == 3
    press(process, "245", "Salon OPEN")
    expect shows(process, "porter: 1 of 2 tonight") and shows(process, "0 of 3 rounds made today")
    scenarios.power_loss()
    restarted = start_panel()
    expect shows(restarted, "porter: 1 of 2 tonight")
      and shows(restarted, "0 of 3 rounds made today")
  })
}

test "with no porter, a cool night has no round while he sleeps" with scenarios {
  with_house(() => {
    expect rounds_before(start_in(example(), "01:02", 20.0), "01:02", "06:30") == ""
  })
}

test "warm air takes an opening out of the porter's round" with scenarios {
  with_house(() => {
    process = start_in(example().with_porter(), "01:02", 20.0)
    expect shows(process, porter_opens)
    log_readings(["street 28"])
    _ = tasks.sleep(2s)
    expect screen(process).lines().filter(line => line.contains("open now")).map(line => line[..9])
      == [" 5  Salon"]
  })
}

test "a silent room is left out of the porter's round" with scenarios {
  with_house(() => {
    write_house(example().with_porter())
    read_at("00:02", 27.0, 20.0)
    move_to("01:02")
    log_readings(["street 20", "courtyard 20", "Jasmine 27", "Fig 27", "Roof room 27", "Salon 27"])
    process = start_with_forecast()
    expect shows(process, "suspended: Cedar silent")
    expect shows(process, "now porter: open Roof room, Salon")
  })
}

test "the caretaker opens only the rooms that the porter can shut for him" with scenarios {
  with_house(() => {
    rounds = rounds_before(start_in(late_sleeper_with_porter(), "00:42", 21.0), "00:42", "14:00")
    expect rounds.starts_with("now open Cedar, Roof room, Salon ")
    expect rounds[38..] == " porter: shut Cedar, Roof room, Salon"
  })
}

test "with no porter to shut them, a late sleeper opens no rooms at bedtime" with scenarios {
  with_house(() => {
    expect rounds_before(start_in(late_sleeper(), "00:42", 21.0), "00:42", "14:00") == ""
  })
}

test "the porter is called though the caretaker has made all of his rounds" with scenarios {
  with_house(() => {
    write_house(example().with_porter())
    process = start_with_forecast()
    for made, (clock, keys) in [("10:00", "1"), ("15:00", "13"), ("20:00", "3")] {
      press_at(process, clock, keys, "{made + 1} of 3 rounds made today", day: :wednesday)
    }

    read_at("01:02", 27.0, 20.0)
    expect shows(process, porter_opens) and shows(process, "3 of 3 rounds made today")
  })
}

test "the porter's unasked trips use up his limit, and not the caretaker's" with scenarios {
  with_house(() => {
    write_house(example().with_porter())
    process = start_with_forecast()
    press_at(process, "23:40", "5", "Salon OPEN", day: :wednesday)
    press_at(process, "00:20", "5", "Salon shut")
    read_at("01:02", 27.0, 20.0)
    expect rounds_before(process, "01:02", "06:30") == ""
    expect shows(process, "porter: 2 of 2 tonight") and shows(process, "0 of 3 rounds made today")
  })
}

test "a round stays its own man's, and its own night's, when the hours are edited" with scenarios {
  (from, until, porters_count) =
    each(("02:00", "06:30", 1), ("23:30", "06:00", 1), ("23:30", "00:45", 0))
  with_house(() => {
    write_house(example().with_porter("01:00", "06:30"))
    process = start_panel()
    press_at(process, "00:30", "1", "1 of 3 rounds made today")
    press_at(process, "01:00", "2", "porter: 1 of 2 tonight")
    scenarios.power_loss()
    write_house(example().with_porter(from, until))
    restarted = start_panel()
    expect shows(restarted, "1 of 3 rounds made today")
    expect shows(restarted, "porter: {porters_count} of 2 tonight")
  })
}

test "the rounds in a diary from before there were porters are the caretaker's" with scenarios {
  with_house(() => {
    write_house(example().with_porter())
    write_file(
      "riad/diary.json",
      """
        \{"since":"2027-07-01T00:00:00.000Z",
        "entries":[\{"at":"2027-07-01T01:00:00.000Z","room":"Fig","is_open":true,"ends_round":false}],
        "due_round":\{"from":"2027-07-01T01:00:00.000Z","requests":[]}}
        """,
    )
    move_to("01:02")
    process = start_panel()
    expect shows(process, "1 of 3 rounds made today") and shows(process, "porter: 0 of 2 tonight")
  })
}

test "what's left of the caretaker's last round waits out its time, and goes to the porter"
    with scenarios {
  with_house(() => {
    write_house(example().with_porter())
    read_at("23:13", 27.0, 22.0)
    process = start_with_forecast()
    expect shows(process, "now open every room")
    read_at("23:25", 27.0, 22.0)
    press_at(process, "23:25", "1", "Jasmine OPEN")
    read_at("23:30", 27.0, 22.0)
    expect rounds_before(process, "23:30", "23:45") == ""
    press_at(process, "23:32", "3", "Fig OPEN")
    expect shows(process, "1 of 3 rounds made today") and shows(process, "porter: 0 of 2 tonight")
    for clock in ["23:33", "23:44"] {
      read_at(clock, 27.0, 22.0)
      expect rounds_before(process, clock, "23:45") == ""
    }

    read_at("23:51", 27.0, 22.0)
    expect shows(process, porter_opens)
    press(process, "245", "porter: 1 of 2 tonight")
  })
}

// The rest call a Panel directly.

test "the porter's round waits for him and for its silent rooms, as the caretaker's does" {
  var panel = panel_at("01:02", 20.0, example().with_porter().house())
  report(edit panel, july(1, "01:21"), 26.9, silent: "Cedar")
  expect rooms_due(panel) == 2
  for room in ["Roof room", "Salon"] { panel.toggle(room) }
  report(edit panel, july(1, "01:40"), 26.9)
  expect rooms_due(panel) == 1 and panel.workload().made.size == 1
}

test "a round that the caretaker never began goes at bedtime, and the porter's is a new one" {
  var panel = panel_at("23:13", 22.0, example().with_porter().house())
  expect rooms_due(panel) == 5
  report(edit panel, july(1, "23:30"), 22.0, silent: "Fig")
  expect rooms_due(panel) == 3
  expect panel.facts.due_round() is some(due) and due.by == :porter and due.requests.size == 3
  report(edit panel, july(1, "23:49"), 26.9)
  expect rooms_due(panel) == 3
}

test "the caretaker isn't asked for the rest of a round that the porter began" {
  var panel = panel_at("06:12", 17.0, example().with_porter().house())
  report(edit panel, july(1, "06:25"), 17.0)
  panel.toggle("Cedar")
  expect rooms_due(panel) == 2
  for clock in ["06:30", "06:44"] {
    report(edit panel, july(1, clock), 17.0)
    expect rooms_due(panel) == 0
  }

  report(edit panel, july(1, "06:50"), 17.0)
  expect rooms_due(panel) == 4
}

test "an opening that only the caretaker could shut isn't kept due on the porter's account" {
  panel = told_to_open(late_sleeper_with_porter(), "00:42", 26.9, low: 16.0, high: 33.0)
  expect panel.advice().rounds[0].changes.map(change => "{change.room.name}")
    == ["Cedar", "Roof room", "Salon"]
  expect rooms_due(panel) == 3
}
