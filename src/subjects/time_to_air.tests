// The forty minutes between an opening and its shutting.
import server/scenarios
import ../fixtures { due_now, july, panel_at, report }
import ../house { Room }
import ../houses { late_sleeper, late_sleeper_with_porter }
import ../main { with_house }
import ../real_main { read_at, rounds_before, start_in }

test "no opening is set under forty minutes before its shutting" with scenarios {
  clock = each("00:12", "00:32")
  with_house(() => {
    expect rounds_before(start_in(late_sleeper(), clock, 21.0), clock, "14:00") == ""
  })
}

test "an opening goes once under twenty minutes remain before its last shutting" with scenarios {
  with_house(() => {
    process = start_in(late_sleeper(), "00:02", 21.0)
    for clock in ["00:02", "00:19"] {
      read_at(clock, 27.0, 21.0)
      expect rounds_before(process, clock, "14:00") == "now open every room 00:40 shut every room"
    }

    read_at("00:21", 27.0, 21.0)
    expect rounds_before(process, "00:21", "14:00") == ""
  })
}

// The rest call a Panel directly.

test "whenever he comes to open a room, he isn't sent straight back to shut it" {
  set_time_limit(120s)

  // In each house, some room's last shutting can be set for 00:40.
  described = each(
    late_sleeper(),
    late_sleeper_with_porter(),
    late_sleeper_with_porter().with_guest("01:00", "14:00"),
  )
  (start, delay) = (each("00:02", "00:09", "00:12", "00:32"), each(0s, 11m, 11m + 1s, 18m + 1s))
  var panel = panel_at(start, 21.0, described.house())
  came_at = july(1, start) + delay
  for at in [came_at.round_down(1m), came_at] { report(edit panel, at, 21.0) }

  // He takes three minutes over each room.
  var opened = List<Room>()
  while panel.facts.now < came_at + 20m {
    due = due_now(panel)
    expect due.all(change => not opened.has(change.room))
    if due.first() is some(next) and (panel.facts.now == came_at or not opened.is_empty()) {
      panel.toggle(next.room.name)
      opened.push(next.room)
    }

    report(edit panel, panel.facts.now + 3m, 21.0)
  }
}
