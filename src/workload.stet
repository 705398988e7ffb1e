// When the caretaker may be asked to make a round.
import ./diary { Diary, is_in_round, round_length, round_starts }
import ./routine { Routine }

pub data Workload {
  routine: Routine,
  // The start of each round that he has made.
  made: List<Moment>,
  now: Moment,
  // This is false once he has done all that his last round called for.
  is_walking: Bool = true,
  // Whether he has been told NOW, and that round's time isn't up.
  is_called: Bool = false,
}

pub fn Workload.of(diary: Diary, routine: Routine, now: Moment) -> Workload {
  claim every day: Int {
    result.made_on(day) == rounds_made(diary.presses(), routine, day)
  }

  Workload {
    routine,
    made: diary.rounds(),
    now,
    is_walking: not diary.has_finished_round(),
    is_called: diary.due_round_at(now) is not none,
  }
}

// How many rounds these keys make on that day.
pub spec fn rounds_made(presses: [Moment], routine: Routine, day: Int) -> Int {
  round_starts(presses).count(start => routine.is_on_day(start, day))
}

// Today's count depends only on the last two weeks' rounds.
pub proof fn today_is_recent(presses: [Moment], routine: Routine, now: Moment, today: Int) {
  require routine.is_on_day(now, today)

  claim if routine.is_within_a_day_of_utc() {
    recent = round_starts(presses).filter(start => start >= now - 24h * 14)
    rounds_made(presses, routine, today) == recent.count(start => routine.is_on_day(start, today))
  }

  if not routine.is_within_a_day_of_utc() { return }
  prove every start in round_starts(presses) {
    if routine.is_on_day(start, today) { start >= now - 24h * 14 }
  }
}

pub fn Workload.made_on(self, day: Int) -> Size {
  claim result == @made.count(start => @routine.is_on_day(start, day))

  @made.count(start => @routine.day_of(start) == day)
}

// Whether a round that's due at this time is just the rest of one that he's in the middle of.
pub fn Workload.is_under_way(self, due: Moment) -> Bool {
  claim result == (due <= @now and @made.last() is some(start) and 0s <= @now - start < 20m)

  due <= @now and @made.last() is some(start) and is_in_round(start, @now)
}

// Whether it's too soon to send him out again, since the diary would take the two trips for one.
pub fn Workload.is_resting(self, due: Moment) -> Bool {
  @made.last() is some(start)
    and is_in_round(start, max(due, @now))
    and not (due <= @now and @may_go_on(start))
}

// Whether he may be asked for the rest of the round that he began at `start`. It has to be one that
// today's limit allows for, since he can begin one unasked.
fn Workload.may_go_on(self, start: Moment) -> Bool {
  today = @routine.day_of(@now)
  @is_walking and @routine.day_of(start) == today and @made_on(today) <= @routine.rounds_per_day
}

// Whether he's awake for a round that's due at this time. It has to end before he sleeps, unless he
// has begun it or been called to it.
pub fn Workload.is_awake_for(self, due: Moment) -> Bool {
  claim if result { not @routine.is_asleep(max(due, @now)) }

  not @routine.is_asleep(max(due, @now))
    and (@is_under_way(due) or (due <= @now and @is_called) or @has_time_to_finish(due))
}

fn Workload.has_time_to_finish(self, start: Moment) -> Bool {
  claim result == every minute in 0..20 { not @routine.is_in_sleeping_hours(start + 1m * minute) }

  for minute in 0..round_length / 1m {
    if @routine.is_asleep(start + 1m * minute) { return false }
  }

  true
}
