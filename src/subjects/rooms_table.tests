// The table of rooms: choosing the one that's charted, and what each is projected to reach.
import server/scenarios { HostProcess }
import ../houses { HouseFile, example }
import ../main { with_house }
import ../real_main { last_line, press, rounds_at, screen, shows, start_in }

const up = "\x1b[A"
const down = "\x1b[B"

test "Up and Down choose the charted room and make no round, and a room's key charts it"
    with scenarios {
  with_house(() => {
    process = start_in(example(), "22:02", 22.0)
    expect shows(process, "╭ Jasmine:")
    process.type_text(up)
    expect rounds_at(process, "22:02").starts_with("now") and shows(process, "╭ Jasmine:")
    press(process, down, "╭ Cedar:")
    expect shows(process, "⠂⠂ street") and last_line(process).contains("2 opened or shut Cedar")
    press(process, down.repeat(6), "╭ Salon:")
    expect shows(process, "0 of 3 rounds made today")
    press(process, "3", "Fig OPEN")
    expect shows(process, "╭ Fig:")
  })
}

// How many rooms have this under "On return" and "Advice".
fn count_rows_ending(process: HostProcess, words: Str) -> Size {
  screen(process).lines().count(line => line.words().list().join(" ").ends_with(words))
}

test "a cool evening's airing shows in every room's temperature on return" with scenarios {
  with_house(() => {
    expect count_rows_ending(start_in(example(), "22:02", 22.0), "25.7° open now") == 5
  })
}

test "rooms that are cool enough are left shut" with scenarios {
  with_house(() => {
    process = start_in(HouseFile { ..example(), cool_enough: 28.0 }, "22:02", 22.0)
    expect count_rows_ending(process, "27.4° no change") == 5
    expect rounds_at(process, "22:02") == "No round is planned for the next 24 hours."
  })
}
