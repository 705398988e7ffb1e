// Decides what to do with one room at each of a given set of rounds, and projects its air.
part proofs/airing

import ./heat { Heat, Response }
import ./limits { Limits }
import ./steps

// Plans look this many steps ahead, so that tomorrow's guests count in tonight's rounds.
pub const horizon = 36 * steps.per_hour

// Costs are in units of one step that a guest spends one degree from comfort.
const change_cost = 3.0

// A thermometer's noise can call off an opening for air that's barely cooler. That's worth half an
// hour's wait to avoid, but not a whole night's airing.
const clear_margin = 0.5
const close_call_cost = 60.0

// The walls carry their warmth into the next days, so a degree in them costs about a night.
const wall_cost = 100.0

// Letting in warm air for one step outweighs any gain in comfort.
const warm_air_cost = 1e9

// A room as it is now, with what lies ahead of it from step `first`.
pub data Prospect {
  first: Int,
  response: Response,
  heat: Heat,
  is_open: Bool,
  limits: Limits = Limits {},
  // The air that it would admit, at the start of each step and at the end of the last.
  outside: List<F64>,
  // How much the room matters, and how much each step does.
  importance: F64,
  weights: List<F64>,
  comfortable: F64,
} where outside.size == horizon + 1 and weights.size == horizon

// A room at the start of a step.
pub data Point { air: F64, outside: F64, is_open: Bool }

pub data Course { points: List<Point>, end: Heat, cost: F64 }

// The room's course if someone passes it at these steps from now, which have to be in order.
pub fn Prospect.course(self, rounds: [Size]) -> Course {
  require rounds.is_sorted(), rounds.all(round => round < horizon)

  claim result.points.size == horizon and @is_followed_by(result.points, @heat, 0)

  // From the first round on, the room is never open to air that's warmer than its own.
  claim every step in (rounds.first() else horizon)..horizon {
    admits_no_warmth(result.points[step])
  }

  var course = @hold(@heat, 0, rounds.first() else horizon, @is_open), was_open = @is_open
  var open_until = 0
  for index, from in rounds {
    invariant course.points.size == (rounds.get(index) else horizon)

    // The course so far is one projection, and the next stretch starts where it ends.
    invariant @is_followed_by(course.points, @heat, 0)
    invariant identical(course.end, @heat_after(course.points, @heat, 0))
    invariant every step in (rounds.first() else horizon)..course.points.size {
      admits_no_warmth(course.points[step])
    }

    // An airing that begins here lasts past any rounds that come too soon to shut it.
    until = rounds.get(index + 1) else horizon
    shutting = rounds.first_where(round => round >= @limits.soonest_shutting(from)) else horizon
    wants_open = forty_minute_rule(
      is_too_soon_to_shut: from < open_until,
      is_too_late_to_open: not was_open and @warms_on_the_way(course.end, from, until, shutting),
    ) else @limits.demand_at(from)

    next = @best_stretch(course.end, from, until, was_open, wants_open)
    if next.points.last() is some(last) {
      if last.is_open and not was_open { open_until = shutting }
      was_open = last.is_open
    }

    proof stretches_join(self, course.points, next.points)
    course.points.extend(next.points)
    course.end = next.end
    course.cost += next.cost
  }

  course.cost += @cost_of_walls(course.end)
  course
}

// Whether the least length of an airing has a round leave the room open or shut, if it does either.
table forty_minute_rule(is_too_soon_to_shut: Bool, is_too_late_to_open: Bool) -> Bool? {
  true  | _     => true
  false | true  => false
  false | false => none
}

// Whether an airing from step `from` would have to run past the round at `until`, and would let in
// warm air before its `shutting`. One that can end at `until` is left for `best_stretch` to judge.
fn Prospect.warms_on_the_way(self, heat: Heat, from: Size, until: Size, shutting: Size) -> Bool {
  shutting > until and not @stays_cooler(@hold(heat, from, shutting, true), shutting)
}

spec fn admits_no_warmth(point: Point) -> Bool { not point.is_open or point.outside <= point.air }

// The room's heat after these points, if it has `start` at step `from`.
spec fn Prospect.heat_after(self, points: [Point], start: Heat, from: Int) -> Heat {
  last = points.last() else return start
  earlier = points[..points.size - 1]
  step = (@first + from + earlier.size).floor_mod(steps.per_day)
  open_share = if last.is_open { 1.0 } else { 0.0 }
  @response.after_step(@heat_after(earlier, start, from), step, last.outside, open_share)
}

// Whether each point has the outside air of its own step, and the room's air as its response to the
// earlier points leaves it.
pub spec fn Prospect.is_followed_by(self, points: [Point], start: Heat, from: Int) -> Bool {
  every index, point in points {
    @outside.get(from + index) is some(outside)
      and identical(point.outside, outside)
      and identical(point.air, @heat_after(points[..index], start, from).air)
  }
}

// Chooses between open and shut, from one round to the next. It keeps to `wants_open` if there's
// one, unless that would let in warm air.
fn Prospect.best_stretch(
  self,
  heat: Heat,
  from: Size,
  until: Size,
  was_open: Bool,
  wants_open: Bool?,
) -> Course {
  require from <= until <= horizon

  claim result.points.size == until - from
  claim every point in result.points { admits_no_warmth(point) }
  claim @is_followed_by(result.points, heat, from)
  claim identical(result.end, @heat_after(result.points, heat, from))

  var shut = @hold(heat, from, until, false)
  if was_open { shut.cost += change_cost }
  if @outside[from] > heat.air or wants_open == false { return shut }

  var open = @hold(heat, from, until, true)
  if not was_open { open.cost += change_cost }
  if not was_open and @outside[from] > heat.air - clear_margin { open.cost += close_call_cost }
  helps = open.cost + @cost_of_walls(open.end) < shut.cost + @cost_of_walls(shut.end)
  if @stays_cooler(open, until) and (helps or wants_open == true) { open } else { shut }
}

// Whether the air outside is never the warmer, in a stretch that ends at step `until`.
fn Prospect.stays_cooler(self, stretch: Course, until: Size) -> Bool {
  stretch.points.all(point => point.outside <= point.air) and @outside[until] <= stretch.end.air
}

// The first step at which the air outside would be warmer, if the room stood open from now.
pub fn Prospect.turns_warm_at(self) -> Size? {
  open = @hold(@heat, 0, horizon, true)
  ends_warm = @outside[horizon] > open.end.air
  open.points.find_where(point => point.outside > point.air)
    else (if ends_warm { horizon } else { none })
}

// Projects the room while it stays open, or stays shut.
fn Prospect.hold(self, start: Heat, from: Size, until: Size, is_open: Bool) -> Course {
  require from <= until <= horizon

  claim result.points.size == until - from
  claim every point in result.points { point.is_open == is_open }
  claim @is_followed_by(result.points, start, from)
  claim identical(result.end, @heat_after(result.points, start, from))

  var points = List<Point>(), heat = start, cost = 0.0
  points.reserve(until - from)
  for step in from..until {
    invariant points.size == step - from and @is_followed_by(points, start, from)
    invariant identical(heat, @heat_after(points, start, from))

    outside = @outside[step]
    points.push(Point { air: heat.air, outside, is_open })
    next = @response.after_step(heat, @first + step, outside, if is_open { 1.0 } else { 0.0 })
    if is_open and (outside > heat.air or @outside[step + 1] > next.air) { cost += warm_air_cost }
    cost += @weights[step] * @discomfort(next.air)
    heat = next
  }

  Course { points, end: heat, cost }
}

fn Prospect.cost_of_walls(self, heat: Heat) -> F64 { wall_cost * @discomfort(heat.walls) }

fn Prospect.discomfort(self, celsius: F64) -> F64 {
  @importance * (celsius - @comfortable) * (celsius - @comfortable)
}
