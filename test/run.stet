// Types into the built program, PROGRAM, on a terminal of its own, and checks what it draws.
import exec
import io
import net
import settings
import tasks
import time
import extra/tui

const house_json: [u8] = embed "../example/house.json"

// Plays the program's output on `screen`, which is a terminal emulator, until that shows `text`.
fn wait_for(terminal: net.Conn, edit screen: tui.Pane, text: Str) {
  while not screen.frame(0).text().contains(text) {
    output = tasks.limit_waits(30s, () => terminal.next()) catch _ { none }
    _ = screen.push(output else panic("it didn't show {text}, but {screen.frame(0).text()}"))
  }
}

// A whole summer of readings, one a minute from each thermometer, with cool air outside.
fn write_log() {
  now = Clock.now()
  latest = [
    "street 21", "courtyard 21", "Jasmine 27", "Cedar 27", "Fig 27", "Roof room 27", "Salon 27",
  ]
  io.save_with(
    "readings.log",
    add => for minutes_ago in reverse 0..120 * 24 * 60 {
      stamp = "{now - 1m * minutes_ago}"
      for reading in latest { add("{stamp} {reading}\n") }
    },
  )
}

// Starts the program, types each of these keys and waits for its text, and then quits.
fn run_panel(exchanges: [(Str, Str)]) {
  program = settings.program("PROGRAM") else panic("PROGRAM isn't set")
  options = exec.Start {
    input: :terminal,
    output: :terminal,
    rows: 24,
    columns: 80,
    input_permit: exec.any_input(),
  }

  :started(child) = exec.start("{program} .", options) else panic("it didn't start")
  terminal = Exec.stream(child, :input) else panic("it has no terminal")
  var screen = tui.Pane.new(80, 24, 0)
  wait_for(terminal, edit screen, "street 21.0°")
  for (keys, text) in exchanges {
    terminal.add(keys.bytes)
    wait_for(terminal, edit screen, text)
  }

  if not io.read_text("diary.json").contains("Fig") { panic("the change wasn't saved") }
  terminal.add("q".bytes)

  // Read to the end, since it can't end while the terminal's buffer is full.
  while tasks.limit_waits(30s, () => terminal.next()) is not none {}
  if not exec.wait_for_end(child) is :exited(0) { panic("it didn't end cleanly") }
}

fn main() {
  io.save("house.json", house_json)
  write_log()
  run_panel([("f15\r22\r", "forecast 15.0° to 22.0°"), ("", "z asleep"), ("3", "OPEN")])

  // The same house then takes on a porter.
  porter = `"porter": {"on_duty": {"from": "23:30", "until": "06:30"}, "rounds_per_night": 2}`
  io.save("house.json", house_json.replace(`"sleep"`, porter + `, "sleep"`))
  run_panel([
    ("", "porter: 0 of 2 tonight"),
    ("", "z asleep  p porter"),
    ("p", "porter away tonight"),
  ])

  // Cedar's guest then asks not to be disturbed, for all but a minute that's twelve hours off.
  hour = ((time.time_of_day(Clock.now()).hour + 12) % 24).zero_pad(2)
  quiet =
    `"do_not_disturb": {"from": "HH:01", "until": "HH:00"}, "name": "Cedar"`.replace("HH", hour)
  io.save("house.json", house_json.replace(`"name": "Cedar"`, quiet))
  run_panel([("", "do not disturb until {hour}:00")])
}
