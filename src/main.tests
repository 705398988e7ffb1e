// These tests run the real main on a simulated machine.
import extra/tui
import server/scenarios { HostProcess, becomes_true, run_command, start_command, write_file }
import ./fixtures { house_json }

fn with_house(scene: fn()) {
  scenarios.run(
    main,
    autostart: false,
    settings: ["TZ=UTC"],
    files: [("riad/house.json", house_json)],
    scene,
  )
}

fn screen(process: HostProcess) -> Text {
  var pane = tui.Pane.new(80, 24, 0)
  _ = pane.push(process.terminal_output().bytes)
  pane.frame(0).text()
}

// Waits for these words, however they're spaced.
fn shows(process: HostProcess, words: Str) -> Bool {
  becomes_true(3s, () => screen(process).words().list().join(" ").contains(words))
}

fn start_panel() -> HostProcess {
  process = start_command("riad", has_terminal: true)
  expect shows(process, "Jasmine")
  process
}

test "q quits, and Ctrl-C isn't a success" with scenarios {
  (key, code) = each(("q", 0), ("\x03", 130))
  with_house(() => {
    process = start_panel()
    process.type_text(key)
    expect process.wait_for_exit(1s) == code
  })
}

test "it says why it can't start" with scenarios {
  with_house(() => {
    write_file("bad/house.json", "[]")
    for (folder, reason) in [
      ("riad", "can't use the terminal"),
      ("nowhere", "no such file"),
      ("bad", "can't read house.json"),
    ] {
      ended = run_command(folder)
      expect ended.exit_code == 1 and ended.stderr.contains(reason)
    }
  })
}
