// The forty minutes between an opening and its shutting.
import server/scenarios
import ../houses { late_sleeper }
import ../main { with_house }
import ../real_main { read_at, rounds_before, start_in }

test "no opening is set under forty minutes before its shutting" with scenarios {
  clock = each("00:12", "00:32")
  with_house(() => {
    expect rounds_before(start_in(late_sleeper(), clock, 21.0), clock, "14:00") == ""
  })
}

test "an opening goes once under twenty minutes remain before its last shutting" with scenarios {
  with_house(() => {
    process = start_in(late_sleeper(), "00:02", 21.0)
    for clock in ["00:02", "00:19"] {
      read_at(clock, 27.0, 21.0)
      expect rounds_before(process, clock, "14:00") == "now open every room 00:40 shut every room"
    }

    read_at("00:21", 27.0, 21.0)
    expect rounds_before(process, "00:21", "14:00") == ""
  })
}
