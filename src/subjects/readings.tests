// Following readings.log.
import tasks
import server/scenarios { write_file }
import ../houses { example }
import ../main { with_house }
import ../real_main {
  add_to_log, log_readings, move_to, press, screen, shows, start_in, start_panel,
}

test "the panel follows the log, and reports a bad line without stopping at it" with scenarios {
  with_house(() => {
    process = start_panel()
    expect shows(process, "No readings")
    log_readings(["Cedar 85", "Fig 27.4"])
    expect shows(process, "Fig shut 27.4°")
    expect shows(process, "line 1 of readings.log, which has an impossible temperature")
    scenarios.move_clock(16m)
    expect shows(process, "Fig shut silent")
  })
}

test "readings that a slow clock refused are taken once it's set right" with scenarios {
  with_house(() => {
    log_readings(["Fig 27.4"])
    scenarios.move_clock(-24h)
    process = start_panel()
    expect shows(process, "dated in the future")
    scenarios.move_clock(24h)
    expect shows(process, "Fig shut 27.4°")
  })
}

test "a logger that's hours ahead doesn't pass off old air as the present" with scenarios {
  with_house(() => {
    move_to("07:00")
    write_file(
      "riad/readings.log",
      """
        2027-07-01T07:00:00Z courtyard 20
        2027-07-01T07:00:00Z Fig 27
        2027-07-01T10:00:00Z courtyard 32
        2027-07-01T10:00:00Z Fig 27

        """,
    )
    process = start_panel()
    press(process, "f16\r33\r", "forecast 16.0° to 33.0°")
    expect shows(process, "dated in the future") and not shows(process, "open now")
    log_readings(["courtyard 21", "Fig 27"])
    expect shows(process, "Fig shut 27.0° 27.0° 21.0°")
  })
}

test "a skipped line is reported by its number for ten minutes, and advice goes on" with scenarios {
  with_house(() => {
    process = start_in(example(), "22:02", 22.0)
    log_readings(["Attic 27"])
    expect shows(
      process,
      "Skipped line 8 of readings.log, which names no thermometer of this house",
    )
    add_to_log("\nhello\n")
    notice = "Skipped line 10 of readings.log, which isn't TIME NAME CELSIUS"
    expect shows(process, notice) and shows(process, "now open every room")

    // The time has to pass second by second, since a jump in the clock has the log read again.
    _ = tasks.sleep(10m - 5s)
    expect shows(process, notice)
    _ = tasks.sleep(7s)
    expect not screen(process).contains("Skipped")
  })
}
