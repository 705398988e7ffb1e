fn after_hours(hours: Int, start: Heat, outside: F64, open_share: F64) -> Heat {
  response = Response { steady_gain: 0.0 }
  var heat = start
  for step in 0..hours * steps.per_hour {
    heat = response.after_step(heat, step, outside, open_share)
  }

  heat
}

test "a short airing cools the air but not the walls, which warm it again" {
  aired = after_hours(1, Heat { air: 28.0, walls: 28.0 }, 18.0, 1.0)
  expect aired.air < 24.0 and aired.walls > 27.8
  expect after_hours(3, aired, 18.0, 0.0).air > 26.5
}

test "a night's airing lasts through a hot day" {
  aired = after_hours(9, Heat { air: 28.0, walls: 28.0 }, 18.0, 1.0)
  shut = after_hours(9, Heat { air: 28.0, walls: 28.0 }, 18.0, 0.0)
  expect after_hours(12, aired, 35.0, 0.0).air < after_hours(12, shut, 35.0, 0.0).air - 1.0
}
