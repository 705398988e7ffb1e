// Brings the record, the forecast and the planner together into a plan for the whole house.
import ./advice { Change, Round }
import ./airing { Point, Prospect, horizon }
import ./diary { Diary, memory }
import ./due_round { DueRound }
import ./heat { Heat }
import ./house { House, Room, Side }
import ./learning { Lesson }
import ./limits { Demand, Limits }
import ./past { Past }
import ./planner
import ./routine { Routine, Worker }
import ./steps
import ./thermometers { Thermometers }
import ./walls
import ./weather { PastDays }
import ./workload { Workload }

// How much these matter, beside a step that guests spend in a bedroom.
const other_room_importance = 0.25
const empty_house_weight = 0.05
const homecoming_weight = 4.0

// All that the thermometers and the caretaker have reported, up to `now`.
pub data Facts { house: House, diary: Diary, thermometers: Thermometers, now: Moment }

// `lessons` is in the order of the house's rooms.
pub data Knowledge { learned_at: Moment, lessons: List<Lesson>, past_days: PastDays }

// `points` begins at the step in which the plan was made.
pub data Projection { walls: F64, points: List<Point> }

// `projections` is by room name, and leaves out the rooms that can't be projected.
pub data Plan {
  made_at: Moment,
  // The porter's night off, as the diary had it then.
  night_off: Int? = none,
  rounds: List<Round> = [],
  projections: Map<Text, Projection> = Map(),
}

// What's projected for the room at the start of the step that this moment falls in.
pub fn Plan.point_at(self, room: Room, at: Moment) -> Point? {
  projection = try @projections.get(room.name)
  projection.points.get(steps.containing(at) - steps.containing(@made_at))
}

pub fn Facts.learn(self) -> Knowledge {
  count = Size(memory / steps.length)
  first = steps.containing(@now) + 1 - count
  street = @thermometers.history(Side.street.name, first, count)
  courtyard = @thermometers.history(Side.courtyard.name, first, count)
  Knowledge {
    learned_at: @now,
    lessons: @house.rooms.map(room => Lesson.learn(Past.of(self, room, count))),
    past_days: PastDays.learn(first, street, courtyard, @house.routine),
  }
}

pub fn Facts.worker_at(self, at: Moment) -> Worker {
  @house.routine.worker_at(at, @diary.night_off)
}

pub fn Facts.due_round(self) -> DueRound? { @diary.due_round_at(@now, @house.routine) }

pub fn Facts.workload(self, has_last_chance: Bool = false) -> Workload {
  Workload.of(@diary, @house.routine, @now, has_last_chance)
}

// The name of a silent thermometer that the room depends on, if there is one.
pub fn Facts.silent_thermometer(self, room: Room) -> Text? {
  if @thermometers.current(room.name, @now) is none { return room.name }
  if @thermometers.current(room.faces.name, @now) is none { return room.faces.name }
  none
}

// The rooms in `last_chances` are to be shut now, whatever else that costs.
pub fn Facts.plan(
  self,
  knowledge: Knowledge,
  workload: Workload,
  previous: [Round],
  last_chances: [Room],
) -> Plan {
  claim @are_projected_by(result, knowledge)
  claim result.night_off == @diary.night_off

  // Once there's a forecast, only silence leaves a room out.
  claim every room in @house.rooms { not @can_project(room) or result.projections.has(room.name) }

  var rooms = List<Room>(), prospects = List<Prospect>()
  for index, room in @house.rooms {
    invariant every done in @house.rooms[..index] { not @can_project(done) or rooms.has(done) }
    invariant rooms.size == prospects.size
      and every at, prospect in prospects { @is_prospect_of(rooms[at], prospect, knowledge) }

    demand = if last_chances.has(room) { Demand.shut } else { Demand.of(self, room) }
    prospects.push(
      @prospect(room, knowledge.lessons[index], knowledge.past_days, demand) else continue
    )
    rooms.push(room)
  }

  first = steps.containing(@now)
  previous_times = previous.map(round => Size(steps.containing(max(round.at, @now)) - first))

  // A round can be beyond the horizon if the clock has been set back.
  times =
    planner.choose_rounds(prospects, workload, first, previous_times.filter(time => time < horizon))

  var plan = Plan {
    made_at: @now,
    night_off: @diary.night_off,
    rounds: times.map(time => Round { at: steps.start(first + time), changes: [] }),
  }

  for index, prospect in prospects {
    invariant @are_projected_by(plan, knowledge)
    invariant every done in rooms[..index] { plan.projections.has(done.name) }

    visits =
      times.filter(time => prospect.limits.is_reached(time, @worker_at(@time_of_round(time))))
    points = prospect.course(visits).points
    var was_open = prospect.is_open
    for round, time in times {
      is_open = points[time].is_open
      if is_open != was_open {
        plan.rounds[round].changes.push(Change { room: rooms[index], opens: is_open })
      }

      was_open = is_open
    }

    plan.projections[rooms[index].name] = Projection { walls: prospect.heat.walls, points }
  }

  plan.rounds.retain(round => not round.changes.is_empty())
  plan
}

// The open rooms that a man could be called to shut now, and that no later round could shut before
// the air turns warm.
pub fn Facts.last_chance_rooms(self, knowledge: Knowledge) -> List<Room> {
  workload = @workload()
  if not workload.can_be_called() { return [] }
  var last_chances = List<Room>()
  for index, room in @house.rooms {
    if @diary.is_open(room.name)
        and @prospect(room, knowledge.lessons[index], knowledge.past_days, demand: :shut)
          is some(prospect)
        and planner.is_last_chance(prospect, workload) {
      last_chances.push(room)
    }
  }

  last_chances
}

// When a round would be made that's set for so many steps from now.
fn Facts.time_of_round(self, time: Size) -> Moment {
  max(steps.start(steps.containing(@now) + time), @now)
}

spec fn Facts.can_project(self, room: Room) -> Bool {
  @diary.forecast is not none
    and @thermometers.current(room.name, @now) is not none
    and @thermometers.current(room.faces.name, @now) is not none
}

// Whether the plan was made at this moment, and each of its projections is its own room's.
pub spec fn Facts.are_projected_by(self, plan: Plan, knowledge: Knowledge) -> Bool {
  plan.made_at == @now and every name, projection in plan.projections {
    any room in @house.rooms {
      room.name == name and projection.points.size == horizon and any prospect: Prospect {
        @is_prospect_of(room, prospect, knowledge)
          and prospect.is_followed_by(projection.points, prospect.heat, 0)
      }
    }
  }
}

// Whether it starts now from the room's own reading, with the response that was learned for that
// room, and the air that's expected on the side that it faces.
spec fn Facts.is_prospect_of(self, room: Room, prospect: Prospect, knowledge: Knowledge) -> Bool {
  forecast = @diary.forecast else return false
  air = @thermometers.latest(room.name) else return false
  outside = @thermometers.latest(room.faces.name) else return false
  prospect.first == @now.seconds().floor_div(600)
    and identical(prospect.heat.air, air.celsius)
    and prospect.is_open == @diary.is_open(room.name)
    and identical(
      prospect.outside,
      knowledge.past_days.project(
        forecast,
        room.faces,
        outside.celsius,
        prospect.first,
        horizon + 1,
      ),
    )
    and any index, lesson in knowledge.lessons {
      @house.rooms.get(index) == room and identical(prospect.response, lesson.response)
    }
}

// This is none until there's a forecast, and while either of the room's thermometers is silent.
fn Facts.prospect(
  self,
  room: Room,
  lesson: Lesson,
  past_days: PastDays,
  demand: Demand,
) -> Prospect? {
  forecast = try @diary.forecast
  air = try @thermometers.current(room.name, @now)
  outside = try @thermometers.current(room.faces.name, @now)
  first = steps.containing(@now)
  Prospect {
    first,
    response: lesson.response,
    heat: Heat { air, walls: walls.estimate(self, room, lesson.response, air) },
    is_open: @diary.is_open(room.name),
    limits: Limits.of(self, room, demand),
    outside: past_days.project(forecast, room.faces, outside, first, horizon + 1),
    importance: if room.bedroom { 1.0 } else { other_room_importance },
    weights: List.filled_by(
      horizon,
      index => weight_at(@house.routine, steps.start(first + index)),
    ),
    comfortable: @house.cool_enough,
  }
}

// Comfort counts most in the hour when the guests return.
fn weight_at(routine: Routine, at: Moment) -> F64 {
  if not routine.has_guests(at) { return empty_house_weight }
  if routine.has_guests(at - 1h) { 1.0 } else { homecoming_weight }
}
