import ./fixtures { example_house, july }

test "a new round has to fit between waking and bedtime" {
  workload = Workload { routine: example_house().routine, made: [], now: july(1, "00:00") }
  expect workload.fits_his_hours(july(1, each("06:30", "23:10")))
  expect not workload.fits_his_hours(july(1, each("06:20", "23:20", "03:00")))
}

test "a round that was set in time stays due while he's late for it" {
  workload = Workload { routine: example_house().routine, made: [], now: july(1, "23:19") }
  expect workload.fits_his_hours(july(1, "23:10"))
}

test "a round that's under way may go on until bedtime" {
  late = Workload {
    routine: example_house().routine,
    made: [Press { at: july(1, "23:15"), by: :caretaker }],
    now: july(1, "23:29"),
  }

  expect late.fits_his_hours(july(1, "23:20"))
  expect not Workload { ..late, now: july(1, "23:30") }.fits_his_hours(july(1, "23:20"))
}
