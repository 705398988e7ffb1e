// Following readings.log.
import server/scenarios { write_file }
import ../main { with_house }
import ../real_main { log_readings, move_to, press, shows, start_panel }

test "the panel follows the log, and reports a bad line without stopping at it" with scenarios {
  with_house(() => {
    process = start_panel()
    expect shows(process, "No readings")
    log_readings(["Cedar 85", "Fig 27.4"])
    expect shows(process, "Fig shut 27.4°")
    expect shows(process, "line 1 of readings.log, which has an impossible temperature")
    scenarios.move_clock(16m)
    expect shows(process, "Fig shut silent")
  })
}

test "readings that a slow clock refused are taken once it's set right" with scenarios {
  with_house(() => {
    log_readings(["Fig 27.4"])
    scenarios.move_clock(-24h)
    process = start_panel()
    expect shows(process, "dated in the future")
    scenarios.move_clock(24h)
    expect shows(process, "Fig shut 27.4°")
  })
}

test "a logger that's hours ahead doesn't pass off old air as the present" with scenarios {
  with_house(() => {
    move_to("07:00")
    write_file(
      "riad/readings.log",
      """
        2027-07-01T07:00:00Z courtyard 20
        2027-07-01T07:00:00Z Fig 27
        2027-07-01T10:00:00Z courtyard 32
        2027-07-01T10:00:00Z Fig 27

        """,
    )
    process = start_panel()
    press(process, "f16\r33\r", "forecast 16.0° to 33.0°")
    expect shows(process, "dated in the future") and not shows(process, "open now")
    log_readings(["courtyard 21", "Fig 27"])
    expect shows(process, "Fig shut 27.0° 27.0° 21.0°")
  })
}
