import ./diary { Diary }
import ./fixtures { example_house, july, panel_at, report }
import ./houses { example }
import ./thermometers { Reading }

type Screen {
  panel: Panel,
  controls: Controls = Controls.new(),
  session: ui.Session = ui.Session.new((80, 24)),
}

// The words on the screen after these keys, with one space between them.
fn Screen.after(edit self, keys: Str) -> Text {
  @session.send_keys(keys)
  frame = @session.render((edit provider) => with ui.View = edit provider {
    show(edit @panel, edit @controls)
  })

  frame.text().words().list().join(" ")
}

test "it asks for a forecast, refuses a wrong one, and then plans" {
  now = july(1, "22:00")
  var screen = Screen { panel: Panel.new(example_house(), Diary.new(now), now) }
  report(edit screen.panel, now, 22.0)
  expect screen.after("").contains("Press f to enter the forecast.")
  expect screen.after("f17\r3\r").contains("The low can't be above the high.")
  expect screen.after("5\r").contains(each("forecast 17.0° to 35.0°", "now open every room"))

  // The forecast's digits are also the keys of rooms.
  expect screen.panel.workload().made.is_empty()
}

test "Esc keeps the forecast, which is flagged once it's a day old" {
  var screen = Screen { panel: panel_at("15:00", 35.0) }
  screen.panel.advance(july(2, "15:01"))
  expect screen.after("f9\x1b")
    .contains(each("OLD forecast 17.0° to 35.0°", "Waiting for the thermometers."))
}

test "it counts down in large figures" {
  var screen = Screen { panel: panel_at("22:00", 22.0) }
  expect screen.after("").contains("┏┓╻ ┏━┓ ╻ ╻")
  _ = screen.after("12345")
  screen.panel.advance(july(1, "22:00") + 13s)

  // This is the middle row of ":47".
  expect screen.after("").contains(": ┗━┫ ┃")
}

test "a room's key takes it off the round" {
  var screen = Screen { panel: panel_at("22:00", 22.0) }
  expect screen.after("124")
    .contains(each("now open Fig, Salon", "Cedar OPEN 27.0°", "1 of 3 rounds made today"))
}

test "a shutting is shown as one, in its round and beside its room" {
  var screen = Screen { panel: panel_at("22:00", 22.0) }
  _ = screen.after("12345")
  round = screen.panel.advice().rounds[0]
  clock = screen.panel.facts.house.routine.clock(round.at)
  expect screen.after("").contains(each("{clock} shut every room", "° shut {clock} 2 Cedar"))
}

test "a round that opens some rooms and shuts another says which is which" {
  var screen = Screen { panel: panel_at("22:00", 22.0) }
  now = screen.panel.facts.now
  screen.panel.record("street", Reading { at: now, celsius: 31.0 }, now)
  expect screen.after("2")
    .contains(each("now open Jasmine, Fig, Salon; shut Cedar", "° shut now, warm air in 3 Fig"))
}

test "a suspended room says which thermometer is silent" {
  var screen = Screen { panel: panel_at("21:40", 22.0) }
  report(edit screen.panel, july(1, "22:00"), 22.0, silent: "courtyard")
  expect screen.after("").contains(
    each("Fig shut 27.0° silent suspended: courtyard silent", "now open Cedar, Roof room")
  )
}

test "warm air is pointed out even when no round is left to shut it out" {
  var screen = Screen { panel: panel_at("12:00", 33.0) }
  for clock in ["12:00", "13:00", "14:00"] {
    report(edit screen.panel, july(1, clock), 33.0)
    _ = screen.after("3")
  }

  report(edit screen.panel, july(1, "15:00"), 33.0)
  expect screen.after("").contains("warm air") and not screen.after("").contains("now")
}

test "no keys or screen size make it panic" (choices: List<u8>, columns: u8, rows: u8) {
  var screen = Screen {
    panel: panel_at("22:00", 22.0),
    session: ui.Session.new((columns, rows / 4)),
  }

  for choice in choices.first_items(12) {
    _ = screen.after("")
    events = screen.session.active_events()
    screen.session.send_event(events[choice % events.size])
  }

  _ = screen.after("")
  expect screen.controls.selected < 5
}

test "a narrow screen keeps the advice and drops the details" {
  var screen = Screen { panel: panel_at("22:00", 22.0), session: ui.Session.new((50, 14)) }
  expect screen.after("").contains("Salon shut 27.0° open now")
}

test "a porter's shutting keeps its warning of warm air, in 80 columns" {
  var screen = Screen { panel: panel_at("01:02", 20.0, example().with_porter().house()) }
  _ = screen.after("245")
  report(edit screen.panel, july(1, "01:05"), 35.0)
  expect screen.after("").contains(
    each("01:30 porter: shut Cedar, Roof room, Salon", "° porter shut 01:30, warm air 3 Fig")
  )
}

test "with a porter, five rooms and a warning, it all fits 80 by 24" {
  var panel = panel_at("01:02", 20.0, example().with_porter().house())
  var controls = Controls { selected: 3 }
  var session = ui.Session.new((80, 24))
  text = session
    .render((edit provider) => with ui.View = edit provider {
      show(edit panel, edit controls, "Not saved")
    })
    .text()
  expect not text.contains("…")
    and text.contains(
      each(
        "now   porter: open Cedar, Roof room, Salon",
        "0 of 3 rounds made today",
        "porter: 0 of 2 tonight",
        " 5  Salon ",
        "━p━━p━",
        "z asleep  p porter",
        "Not saved",
        "4 opened or shut Roof room  p porter off  f forecast  q quit",
      )
    )
}

test "a room's advice gives its do-not-disturb hours for just as long as they last" {
  (clock, is_quiet) = each(("20:59", false), ("21:00", true), ("08:04", true), ("08:05", false))
  var screen = Screen {
    panel: panel_at(clock, 20.0, example().with_guest("21:00", "08:05").house()),
  }

  expect screen.after("").contains("° do not disturb until 08:05 3 Fig") == is_quiet
  expect screen.after("").count("disturb") == (if is_quiet { 1 } else { 0 })
}

test "with those hours and a porter, five rooms still fit 80 by 24" {
  house = example().with_porter().with_guest().house()
  var screen = Screen { panel: panel_at("01:02", 20.0, house) }
  expect not screen.after("").contains("…")
    and screen.after("")
      .contains(each("do not disturb until 08:00", "5 Salon", "z asleep", "q quit"))
}
