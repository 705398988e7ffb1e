// Random days and hours, in which the panel has to agree with the notebook at every turn.
import random
import ../fixtures { due_now, july }
import ../house { Celsius }
import ../houses { example }
import ../notebook { Duty, Guest, Household, Watch }

// Unasked keys are rare, or they'd use up each day's limit before any round fell due.
table Happening      | weight: Size {
  moments_pass       | 4
  hours_pass         | 3
  he_obeys           | 6
  he_presses_any_key | 1
  he_repeats_his_key | 1
  restart            | 2
  p_is_pressed       | 1
}

fn live_some_days(household: Household, seed: u64) {
  var rng = random.new(seed)
  var watch = Watch.new(household, since: july(1, "21:00"), now: july(1, "21:00"))
  rooms = example().rooms.map(room => room.name)
  deck = Happening.all
    .filter(happening => household.duty is not none or happening != :p_is_pressed)
    .flat_map(happening => List.filled(happening.weight, happening))
  for _ in 0..300 {
    happening = deck[rng.below(deck.size)]
    match happening {
      :moments_pass | :hours_pass => {
        time = 1us * rng.below((if happening is :hours_pass { 2h } else { 6m }).micros())
        var reports = List<(Text, Celsius?)>()
        for name in rooms + ["street", "courtyard"] {
          if rng.below(5) == 0 { continue }
          degrees = if rooms.has(name) { 25 + rng.below(4) } else { 18 + rng.below(12) }
          reports.push((name, F64(degrees)))
        }

        watch.pass(time, reports)
      }
      :he_obeys => match due_now(watch.panel).first() {
        some(change) => watch.press(change.room.name)
        none => watch.check()
      }
      :he_presses_any_key => watch.press(rooms[rng.below(rooms.size)])
      :he_repeats_his_key => match watch.key_just_pressed() {
        some(room) => watch.press(room)
        none => watch.check()
      }
      :p_is_pressed => watch.press_p()
      :restart => watch.restart()
    }
  }
}

test "through slips, silences and restarts, the panel agrees with his own notebook" {
  set_time_limit(120s)
  live_some_days(Household {}, each(1, 2, 3, 4))
}

test "with a porter, and his nights off, the panel agrees with the notebook" {
  set_time_limit(120s)
  (duty, limit, seed) = each((Duty.all_night, 2, 1), (:all_night, 1, 2), (:part_time, 2, 3))
  live_some_days(Household { duty, porters_limit: limit }, u64(seed))
}

test "with a guest who isn't to be disturbed, the panel agrees with the notebook" {
  set_time_limit(120s)
  (duty, guest, seed) = each((some(Duty.all_night), Guest.sleeps_late, 1), (none, :sleeps_early, 2))
  live_some_days(Household { duty, guest }, u64(seed))
}

// The air outside wanders between `coolest` and `warmest`, in tenths of a degree.
table Scene    | clock: Str | is_open: Bool | coolest: Int | warmest: Int {
  evening      | "22:02"    | false         | 245          | 273
  bedtime      | "23:07"    | false         | 245          | 273
  dawn         | "07:02"    | false         | 170          | 250
  morning      | "09:32"    | true          | 240          | 280
  night        | "03:32"    | false         | 200          | 273
  waking       | "06:02"    | false         | 170          | 250
  warm_bedtime | "22:52"    | true          | 255          | 280
  warm_night   | "03:32"    | true          | 255          | 280
  warm_waking  | "05:52"    | true          | 255          | 280
}

// What happens after each few minutes.
table Turn     | weight: Size {
  waits        | 12
  obeys        | 4
  slips        | 3
  goes_unasked | 1
  restarts     | 2
  presses_p    | 1
  forecasts    | 1
}

// Goes minute by minute through one part of a day, with the rooms at 27 degrees.
fn watch_an_hour(scene: Scene, household: Household, seed: u64, has_silences: Bool) {
  var rng = random.new(seed + u64(10 * Int(scene) + 100 * household.limit))
  var watch = Watch.new(
    household,
    since: july(1, "00:00"),
    now: july(1, scene.clock),
    is_open: scene.is_open,
    has_steady_rooms: true,
  )

  rooms = example().rooms.map(room => room.name)
  deck = Turn.all
    .filter(turn => household.duty is not none or turn != :presses_p)
    .flat_map(turn => List.filled(turn.weight, turn))
  for _ in 0..25 {
    names: List<Text> = ["courtyard", "street", "Cedar", "Fig"]
    silent = names.filter(_ => has_silences and rng.below(3) == 0)
    var reports = rooms.map(room => (room, some(Celsius(27.0))))
    for side in ["courtyard", "street"] {
      reports.push((side, F64(scene.coolest + rng.below(scene.warmest - scene.coolest)) / 10.0))
    }

    for edit report in reports {
      if silent.has(report.0) { report.1 = none }
    }

    watch.pass(1m + 1s * rng.below(150), reports)
    any_room = rooms[rng.below(5)]
    match deck[rng.below(deck.size)] {
      :waits => {}
      :obeys => for change in due_now(watch.panel).first_items(1 + rng.below(5)) {
        watch.press(change.room.name)
      }
      :slips => {
        due = due_now(watch.panel)
        for _ in 0..2 { watch.press(any_room) }
        expect due_now(watch.panel) == due
      }
      :restarts => watch.restart()
      :presses_p => watch.press_p()
      :forecasts => watch.enter_forecast()
      :goes_unasked => watch.press(any_room)
    }
  }
}

test "once he's told NOW, each room stays due for the round's twenty minutes" {
  set_time_limit(120s)
  scene: Scene = each(:evening, :bedtime, :dawn, :morning)
  watch_an_hour(scene, Household { limit: each(1, 3) }, each(1, 2, 3), each(false, true))
}

test "a NOW waits for the porter, and goes when its man's hours end" {
  set_time_limit(120s)
  (scene, duty) = each(
    (Scene.bedtime, Duty.all_night),
    (:bedtime, :part_time),
    (:night, :part_time),
    (:waking, :all_night),
  )

  limit: Size = each(1, 3)
  watch_an_hour(
    scene,
    Household { limit, duty, porters_limit: limit },
    each(1, 2),
    each(false, true),
  )
}

test "a NOW loses a room as its do-not-disturb hours begin, and nothing else" {
  set_time_limit(120s)
  (scene, guest) = each(
    (Scene.evening, Guest.sleeps_early),
    (:dawn, :sleeps_early),
    (:bedtime, :sleeps_late),
    (:night, :sleeps_late),
  )

  limit: Size = each(1, 3)
  household = Household { limit, duty: :all_night, porters_limit: limit, guest }
  watch_an_hour(scene, household, each(1, 2), each(false, true))
}

test "until his hours end, a man is called to shut any room that no later round could" {
  set_time_limit(120s)
  (scene, duty, guest) = each<(Scene, Duty?, Guest?)>(
    (:warm_bedtime, none, none),
    (:warm_bedtime, :part_time, :sleeps_late),
    (:warm_night, :part_time, :sleeps_late),
    (:warm_waking, :all_night, none),
  )

  watch_an_hour(
    scene,
    Household { duty, porters_limit: 3, guest },
    each(1, 2, 3),
    each(false, true),
  )
}
