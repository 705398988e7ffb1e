import ./fixtures { example_house, hours, july }
import ./houses { example }

test "sleep runs past midnight, from its first minute up to its last" {
  routine = example_house().routine
  expect routine.is_asleep(july(1, each("23:30", "00:00", "06:29")))
  expect not routine.is_asleep(july(1, each("23:29", "06:30", "12:00")))
}

test "the caretaker may sleep by day" {
  routine = Routine { ..example_house().routine, sleep: hours("09:00", "16:00") }
  expect routine.is_asleep(july(1, "12:00")) and not routine.is_asleep(july(1, "00:00"))
}

test "a day begins twenty minutes before he wakes" {
  routine = example_house().routine
  day = routine.day_of(july(1, "06:30"))
  expect routine.day_of(july(2, "06:09")) == day and routine.day_of(july(2, "06:10")) == day + 1
}

test "the hours follow the wall clock when it changes" {
  madrid = zone.parse_posix("CET-1CEST,M3.5.0,M10.5.0/3") else panic("that's a zone")
  routine = Routine { ..example_house().routine, zone: madrid }
  summer = time.parse("2027-10-30T05:00:00Z") else panic("that's a time")
  expect routine.clock(summer) == "07:00" and not routine.is_asleep(summer)
  expect routine.clock(summer + 24h) == "06:00" and routine.is_asleep(summer + 24h)
  expect routine.day_of(summer + 24h) == routine.day_of(summer)
}

test "a key is the porter's from his first minute up to his last" {
  routine = example().with_porter("23:45", "05:00").house().routine
  expect routine.worker_at(july(1, each("23:45", "00:00", "04:59")), none) == :porter
  expect routine.worker_at(july(1, each("23:44", "05:00", "12:00")), none) == :caretaker
}

test "tonight is his present duty or, between duties, his next" {
  routine = example().with_porter("23:45", "05:00").house().routine
  night = routine.night_of(july(1, "23:45"))
  expect routine.night_of(july(2, "04:59")) == night
  expect routine.tonight(july(1, each("05:00", "12:00", "23:45"))) == night
  expect routine.tonight(july(2, "04:59")) == night
    and routine.tonight(july(2, "05:00")) == night + 1
}

test "a night off takes one whole duty, however long the clocks make it, and no other" {
  madrid = zone.parse_posix("CET-1CEST,M3.5.0,M10.5.0/3") else panic("that's a zone")
  routine = Routine { ..example().with_porter().house().routine, zone: madrid }
  (day, duty_hours) = each(("2027-03-27", 6), ("2027-07-01", 7), ("2027-10-30", 8))
  noon = time.parse("{day}T12:00:00Z") else panic("that's a time")
  night_off = routine.tonight(noon)
  minutes = List.filled_by(3 * minutes_per_day, minute => noon - 24h + 1m * minute)
  lost = minutes.filter(at => routine.worker_at(at, none) != routine.worker_at(at, night_off))
  expect lost.size == 60 * duty_hours and lost.all(at => noon < at < noon + 24h)
}
