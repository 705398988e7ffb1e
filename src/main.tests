// Starting and stopping the real main, on a simulated machine. subjects/ has the rest of its tests.
import server/scenarios { run_command, start_command, write_file }
import ./houses { example, example_json }
import ./real_main { log_readings, move_to, press, rounds_at, shows, start_in, start_panel }

pub fn with_house(scene: fn()) { with_house_in("UTC", scene) }

pub fn with_house_in(time_zone: Str, scene: fn()) {
  scenarios.run(
    main,
    autostart: false,
    settings: ["TZ={time_zone}"],
    files: [("riad/house.json", example_json)],
    scene,
  )
}

test "q quits, and Ctrl-C isn't a success" with scenarios {
  (key, code) = each(("q", 0), ("\x03", 130))
  with_house(() => {
    process = start_panel()
    process.type_text(key)
    expect process.wait_for_exit(1s) == code
  })
}

test "it says why it can't start" with scenarios {
  with_house(() => {
    write_file("bad/house.json", "[]")
    for (folder, reason) in [
      ("riad", "can't use the terminal"),
      ("nowhere", "no such file"),
      ("bad", "can't read house.json"),
    ] {
      ended = run_command(folder)
      expect ended.exit_code == 1 and ended.stderr.contains(reason)
    }
  })
}

test "it needs either a folder or --demo" with scenarios {
  arguments = each("", "riad --demo")
  with_house(() => { expect run_command(arguments).exit_code == 2 })
}

test "the demo skips ahead to a round, which can then be made" with scenarios {
  set_time_limit(120s)
  with_house(() => {
    process = start_command("--demo", has_terminal: true)
    press(process, " ", "now open")
    press(process, "1", "Jasmine OPEN")
  })
}

test "his sleeping hours go by the computer's time zone" with scenarios {
  with_house_in("EET-2", () => {
    move_to("22:02")
    log_readings(["courtyard 22", "Fig 27"])
    process = start_panel()
    press(process, "f16\r33\r", "06:30 open Fig")
    expect shows(process, "Fri 00:02")
  })
}

test "README.md's example reaches a plan at any hour" with scenarios {
  hour = each(0..24)
  with_house(() => {
    clock = "{hour.zero_pad(2)}:02"
    rounds = rounds_at(start_in(example(), clock, 22.0), clock)
    expect rounds.contains("open every room")
  })
}
