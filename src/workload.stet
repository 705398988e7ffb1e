// When the caretaker or the porter may be asked to make a round.
import ./diary { Diary, Press, is_in_round, round_length, round_starts }
import ./routine { Routine, Shift, Worker }

pub data Workload {
  routine: Routine,
  // The first key of each round that has been made.
  made: List<Press>,
  now: Moment,
  is_last_round_unfinished: Bool = true,
  // Whether he's to go now however soon his hours end, as he is once he has been told NOW.
  is_called: Bool = false,
  night_off: Int? = none,
}

// A room's last chance calls him by itself, before the diary has a due round for it.
pub fn Workload.of(
  diary: Diary,
  routine: Routine,
  now: Moment,
  has_last_chance: Bool = false,
) -> Workload {
  claim every shift: Shift {
    result.made_in(shift) == rounds_made(diary.presses(), routine, shift)
  }

  Workload {
    routine,
    made: diary.rounds(),
    now,
    is_last_round_unfinished: not diary.has_finished_round(),
    is_called: has_last_chance or diary.due_round_at(now, routine) is not none,
    night_off: diary.night_off,
  }
}

// How many rounds these keys make in that shift.
pub spec fn rounds_made(presses: [Press], routine: Routine, shift: Shift) -> Int {
  round_starts(presses).count(start => routine.is_in_shift(start.by, start.at, shift))
}

// A present shift's count depends only on the last two weeks' rounds.
pub proof fn shift_is_recent(presses: [Press], routine: Routine, now: Moment, shift: Shift) {
  require routine.is_in_shift(shift.worker, now, shift)

  claim if routine.is_within_a_day_of_utc() {
    recent = round_starts(presses).filter(start => start.at >= now - 24h * 14)
    rounds_made(presses, routine, shift)
      == recent.count(start => routine.is_in_shift(start.by, start.at, shift))
  }

  if not routine.is_within_a_day_of_utc() { return }
  prove every start in round_starts(presses) {
    if routine.is_in_shift(start.by, start.at, shift) { start.at >= now - 24h * 14 }
  }
}

pub fn Workload.made_in(self, shift: Shift) -> Size {
  claim result == @made.count(start => @routine.is_in_shift(start.by, start.at, shift))

  @made.count(start => @routine.shift_of(start.by, start.at) == shift)
}

// This is negative if he has gone past his limit unasked.
pub fn Workload.left_in(self, shift: Shift) -> Int {
  @routine.limit_of(shift.worker) - @made_in(shift)
}

pub fn Workload.worker_at(self, at: Moment) -> Worker { @routine.worker_at(at, @night_off) }

// The shift that a round would count for, if it began at this time.
pub fn Workload.shift_at(self, at: Moment) -> Shift { @routine.shift_of(@worker_at(at), at) }

// Whether a round that's due at this time is just the rest of one that he's in the middle of.
pub fn Workload.is_under_way(self, due: Moment) -> Bool {
  claim result == (due <= @now and @made.last() is some(start) and 0s <= @now - start.at < 20m)

  due <= @now and @made.last() is some(start) and is_in_round(start.at, @now)
}

// Whether it's too soon to send anyone out again, since the diary would take the two trips for one.
pub fn Workload.is_resting(self, due: Moment) -> Bool {
  @made.last() is some(start)
    and is_in_round(start.at, max(due, @now))
    and not (due <= @now and @is_last_round_unfinished and @is_within_limit(start))
}

// Whether new rounds at these times would share their twenty minutes, and either is the porter's.
// He'd lose a round to the other, and might be the only one who could shut a room in time.
pub fn Workload.overlap(self, one: Moment, other: Moment) -> Bool {
  (one - other).abs() < round_length
    and (@worker_at(one) == :porter or @worker_at(other) == :porter)
    and not (@is_under_way(one) or @is_under_way(other))
}

// Whether the round that began at `start` is one that the present shift's limit allows for. It may
// not be, since he can begin one unasked.
fn Workload.is_within_limit(self, start: Press) -> Bool {
  shift = @shift_at(@now)
  @routine.shift_of(start.by, start.at) == shift and @left_in(shift) >= 0
}

// Whether the man whose time it is is up or on duty, and has a round left or is inside one that
// his limit allows. It doesn't matter how soon his hours end, or whether he has finished that
// round.
pub fn Workload.can_be_called(self) -> Bool {
  if not @routine.is_at_work(@worker_at(@now), @now, @night_off) { return false }
  match @made.last() {
    some(start) if is_in_round(start.at, @now) => @is_within_limit(start)
    else => @left_in(@shift_at(@now)) > 0
  }
}

// Whether the last round is finished, and its twenty minutes aren't yet over.
pub fn Workload.has_just_finished(self) -> Bool {
  @is_under_way(@now) and not @is_last_round_unfinished
}

// Whether the man whose time it is can make a round that's due then. It has to end before his hours
// do, unless he has begun it or been called to it.
pub fn Workload.fits_his_hours(self, due: Moment) -> Bool {
  spec at = max(due, @now)
  claim if result { @worker_at(at) == :porter or not @routine.is_asleep(at) }

  worker = @worker_at(max(due, @now))
  @routine.is_at_work(worker, max(due, @now), @night_off)
    and (@is_under_way(due) or (due <= @now and @is_called) or @has_time_to_finish(worker, due))
}

fn Workload.has_time_to_finish(self, worker: Worker, start: Moment) -> Bool {
  claim result == every minute in 0..20 {
    @routine.is_in_his_hours(worker, start + 1m * minute, @night_off)
  }

  for minute in 0..round_length / 1m {
    if not @routine.is_at_work(worker, start + 1m * minute, @night_off) { return false }
  }

  true
}
