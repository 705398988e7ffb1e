// What outlasts a restart, a power cut or a failing disk.
import server/scenarios { becomes_true, run_command, write_file }
import ../houses { example }
import ../main { with_house }
import ../real_main {
  log_readings, move_to, press, press_at, quit, screen, shows, start_panel, start_with_forecast,
  start_without_fig, write_house,
}

test "a room that's shown as open is still open after a power cut" with scenarios {
  with_house(() => {
    press(start_panel(), "3", "Fig OPEN")
    scenarios.power_loss()
    expect shows(start_panel(), "Fig OPEN")
  })
}

test "the forecast and the count of rounds outlast a power cut" with scenarios {
  with_house(() => {
    press(start_panel(), "f17\r35\r3", "Fig OPEN")
    scenarios.power_loss()
    process = start_panel()
    expect shows(process, "forecast 17.0° to 35.0°") and shows(process, "1 of 3 rounds")
  })
}

test "a round that he has finished is still finished after a restart" with scenarios {
  loses_power = each(false, true)
  with_house(() => {
    process = start_without_fig()
    press(process, "1245", "Salon OPEN")
    log_readings(["Fig 27"])
    expect shows(process, "22:30 open Fig")
    if loses_power { scenarios.power_loss() } else { quit(process) }

    expect shows(start_panel(), "22:30 open Fig")
  })
}

test "a round that he's in the middle of goes on after a power cut" with scenarios {
  with_house(() => {
    press(start_without_fig(), "12", "Cedar OPEN")
    scenarios.power_loss()
    expect shows(start_panel(), "now open Roof room, Salon")
  })
}

test "whatever fails during a save, no key that was shown as saved is lost" with scenarios {
  with_house(() => {
    process = start_panel()
    press(process, "3", "Fig OPEN")
    was_confirmed = simulate(() => {
      process.type_text("2")
      is_saved = shows(process, "Cedar OPEN") and not screen(process).contains("Not saved")
      process.signal(:kill)
      is_saved
    })

    scenarios.power_loss()
    restarted = start_panel()
    expect shows(restarted, "Fig OPEN")
    if was_confirmed { expect shows(restarted, "Cedar OPEN") }
  })
}

test "a full disk is reported, and the change is saved once there's room" with scenarios {
  with_house(() => {
    process = start_panel()
    scenarios.set_disk_fault(:full)
    press(process, "3", "Not saved")
    scenarios.set_disk_fault(:ok)
    expect becomes_true(3s, () => not screen(process).contains("Not saved"))
    scenarios.power_loss()
    expect shows(start_panel(), "Fig OPEN")
  })
}

test "quitting with a change that can't be saved isn't a success" with scenarios {
  with_house(() => {
    process = start_panel()
    scenarios.set_disk_fault(:full)
    process.type_text("3q")
    expect process.wait_for_exit(1s) == 1
  })
}

test "a damaged diary is refused and left alone" with scenarios {
  with_house(() => {
    write_file("riad/diary.json", "[1,")
    ended = run_command("riad")
    expect ended.exit_code == 1 and ended.stderr.contains("can't read diary.json")
    expect scenarios.read_file("riad/diary.json") == "[1,"
  })
}

test "a second panel is kept out of the folder" with scenarios {
  with_house(() => {
    first = start_panel()
    second = run_command("riad")
    expect second.exit_code == 1 and second.stderr.contains("another panel")
    press(first, "3", "Fig OPEN")
  })
}

test "a room that's renamed is taken to be shut, and its round still counts" with scenarios {
  with_house(() => {
    first = start_with_forecast()
    press_at(first, "21:00", "2", "Cedar OPEN")
    quit(first)
    var renamed = example()
    renamed.room("Cedar").name = "Pine"
    write_house(renamed)
    move_to("22:02")
    log_readings(["street 22", "courtyard 22"])
    log_readings(["Jasmine 27", "Pine 27", "Fig 27", "Roof room 27", "Salon 27"])
    process = start_panel()
    expect shows(process, "Pine shut") and shows(process, "now open every room")
    expect shows(process, "1 of 3 rounds made today")
  })
}
