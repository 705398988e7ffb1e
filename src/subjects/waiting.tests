// How long a round that shows NOW waits for him, and what takes an opening out of it.
import server/scenarios
import ../main { with_house }
import ../real_main {
  leave_every_room_open, log_readings, press, read_at, rounds_at, shows, start_with_forecast,
}

test "an opening stays due though a later time comes to look better" with scenarios {
  with_house(() => {
    read_at("22:02", 27.0, 26.0)
    process = start_with_forecast()
    expect shows(process, "now open every room")
    for clock in ["22:03", "22:15"] {
      read_at(clock, 27.0, 26.6)
      expect rounds_at(process, clock).starts_with("now open every room")
    }
  })
}

test "a shutting stays due though the air outside cools again" with scenarios {
  with_house(() => {
    leave_every_room_open()
    read_at("09:32", 24.0, 23.9)
    process = start_with_forecast()
    expect shows(process, "now shut every room")
    read_at("09:33", 24.0, 23.0)
    expect rounds_at(process, "09:33").starts_with("now shut every room")
    press(process, "1", "now shut Cedar, Fig, Roof room, Salon")
  })
}

test "the evening's last round stays due until bedtime" with scenarios {
  with_house(() => {
    read_at("23:13", 27.0, 22.0)
    process = start_with_forecast()
    expect shows(process, "now open every room")
    for clock in ["23:21", "23:29"] {
      read_at(clock, 27.0, 22.0)
      expect rounds_at(process, clock).starts_with("now open every room")
    }

    read_at("23:30", 27.0, 22.0)
    expect rounds_at(process, "23:30").starts_with("06:30 open")
  })
}

test "warm air takes an opening out of a due round at once" with scenarios {
  with_house(() => {
    read_at("22:02", 27.0, 26.0)
    process = start_with_forecast()
    expect shows(process, "now open every room")
    log_readings(["street 27.3", "courtyard 27.3"])
    expect not rounds_at(process, "22:02").contains("now")
  })
}
