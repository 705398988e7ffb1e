// The walls that a projection of this room would start from, before anything has been learned.
pub fn starting_walls(facts: Facts, room: Room) -> F64 {
  past_days = PastDays.learn(0, [], [], facts.house.routine)
  prospect = facts.prospect(room, Lesson {}, past_days, demand: :nothing)
  (prospect else panic("{room.name} is projected")).heat.walls
}
