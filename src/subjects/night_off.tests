// What p does: it marks the porter as away, and may call the caretaker to shut his rooms.
import server/scenarios { HostProcess }
import ../houses { example, late_sleeper_with_porter }
import ../main { with_house }
import ../real_main {
  enter_forecast, log_readings, move_to, press, press_at, read_at, rounds_at, rounds_before, shows,
  start_in, start_panel, start_with_forecast, start_with_open_rooms, write_house,
}

// The porter was marked as away before a power cut, and the caretaker has since got up for Cedar.
fn start_on_a_night_off() -> HostProcess {
  write_house(example().with_porter())
  press_at(start_with_forecast(), "15:00", "p", "porter away tonight", day: :wednesday)
  scenarios.move_clock(1h)
  scenarios.power_loss()
  read_at("01:02", 27.0, 20.0)
  process = start_panel()
  expect rounds_before(process, "01:02", "06:30") == "" and shows(process, "porter away tonight")
  press_at(process, "01:05", "2", "1 of 3 rounds made today")
  process
}

test "bringing the porter back doesn't give him the rounds made while he was away" with scenarios {
  with_house(() => {
    process = start_on_a_night_off()
    read_at("01:30", 27.0, 20.0)
    press_at(process, "01:30", "p", "porter: 0 of 2 tonight")
    expect shows(process, "1 of 3 rounds made today")
    expect shows(process, "now porter: open Roof room, Salon")
  })
}

test "a night off lapses when that duty ends" with scenarios {
  with_house(() => {
    process = start_on_a_night_off()
    move_to("06:29")
    expect shows(process, "Thu 06:29") and shows(process, "porter away tonight")
    move_to("06:30")
    expect shows(process, "porter: 0 of 2 tonight")
    read_at("23:32", 27.0, 20.0)
    expect shows(process, "now porter: open Roof room, Salon")
  })
}

test "a night off stays that night's when the hours are edited" with scenarios {
  with_house(() => {
    write_house(example().with_porter(until: "05:00"))
    press_at(start_panel(), "06:00", "p", "porter away tonight")
    scenarios.power_loss()
    write_house(example().with_porter(until: "06:30"))
    move_to("23:40")
    expect shows(start_panel(), "porter away tonight")
  })
}

test "if the porter is marked as away, the caretaker shuts what was left for him" with scenarios {
  with_house(() => {
    process = start_with_open_rooms(late_sleeper_with_porter(), "245")
    read_at("00:02", 26.0, 21.0)
    expect rounds_before(process, "00:02", "14:00").contains("porter: shut Cedar, Roof room, Salon")
    press(process, "p", "porter away tonight")
    expect not rounds_before(process, "00:02", "14:00").contains("porter")
    expect rounds_before(process, "00:02", "01:00").ends_with("00:40 shut every room")
    expect shows(process, "1 of 3 rounds made today")
  })
}

const shut_his_rooms = "now shut Cedar, Roof room, Salon"

// Moves to that time, when the plan should be for the porter to shut his rooms.
fn expect_left_for_porter(process: HostProcess, clock: Str) {
  read_at(clock, 26.0, 21.0)
  expect rounds_before(process, clock, "14:00").ends_with("porter: shut Cedar, Roof room, Salon")
}

test "in his last twenty minutes, p calls the caretaker to shut the porter's rooms" with scenarios {
  loses_power = each(false, true)
  with_house(() => {
    var process = start_with_open_rooms(late_sleeper_with_porter(), "245")
    expect_left_for_porter(process, "00:52")
    press(process, "p", "porter away tonight")
    if loses_power {
      scenarios.power_loss()
      process = start_panel()
    }

    expect rounds_before(process, "00:52", "14:00") == shut_his_rooms
    press(process, "245", "Salon shut")
    expect shows(process, "2 of 3 rounds made today")
  })
}

test "p doesn't call him past his limit, or out of bed" with scenarios {
  (clock, rounds_made) = each(("00:52", 3), ("01:02", 1))
  with_house(() => {
    process = start_with_open_rooms(late_sleeper_with_porter(), "245", rounds_made)
    expect_left_for_porter(process, clock)
    press(process, "p", "porter away tonight")
    expect rounds_before(process, clock, "14:00") == ""
  })
}

test "p resumes a round that he has finished, which costs no new one" with scenarios {
  loses_power = each(false, true)
  with_house(() => {
    var process = start_in(late_sleeper_with_porter(), "00:42", 21.0)
    press(process, "245", "Salon OPEN")
    expect not rounds_at(process, "00:42").contains("now")
    read_at("00:45", 27.0, 21.0)
    press_at(process, "00:45", "p", "porter away tonight")
    if loses_power {
      scenarios.power_loss()
      process = start_panel()
    }

    expect rounds_before(process, "00:45", "14:00") == shut_his_rooms
    press(process, "245", "Salon shut")
    expect shows(process, "1 of 3 rounds made today")
    expect rounds_before(process, "00:45", "14:00") == ""
  })
}

test "a forecast doesn't lose p's call" with scenarios {
  with_house(() => {
    process = start_with_open_rooms(late_sleeper_with_porter(), "245")
    expect_left_for_porter(process, "00:52")
    press(process, "p", "porter away tonight")
    enter_forecast(process)
    expect rounds_before(process, "00:52", "14:00") == shut_his_rooms
  })
}

test "rooms that were silent when p was pressed are due once they speak" with scenarios {
  with_house(() => {
    process = start_with_open_rooms(late_sleeper_with_porter(), "245")
    move_to("00:52")
    log_readings(["street 21", "courtyard 21", "Jasmine 26", "Fig 26"])
    press_at(process, "00:52", "p", "porter away tonight")
    expect rounds_before(process, "00:52", "14:00") == ""
    read_at("00:55", 26.0, 21.0)
    expect rounds_before(process, "00:55", "14:00") == shut_his_rooms
  })
}
