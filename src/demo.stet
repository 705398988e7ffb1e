// Connects a panel to a pretend house that has a week of summer behind it. Nothing is saved.
import time
import zone { Zone }
import extra/term_ui as ui
import ./diary { Diary }
import ./house { House }
import ./panel { Panel }
import ./pretend_house { PretendHouse }
import ./steps
import ./thermometers { Reading }
import ./view { Controls }

const house_json: [u8] = embed "../example/house.json"

pub type Demo { world: PretendHouse, panel: Panel, controls: Controls = Controls.new() }

pub fn Demo.new() -> Demo {
  example = House.parse(house_json, Zone.new_utc()) catch e { panic("the example is invalid: {e}") }
  start = time.parse("2027-07-01T20:00:00Z") else panic("that's a time")
  var world = PretendHouse.new(example, start, 1)
  var past = Diary.new(start)
  var readings = world.readings()

  // Until now, the caretaker has aired the house from dawn until nine.
  for _ in 0..7 * steps.per_day {
    is_airing = 6 * 60 + 30 <= example.routine.minute_at(world.now) < 9 * 60
    for room in example.rooms {
      if past.is_open(room.name) != is_airing { past.toggle(room.name, world.now) }
    }

    world.pass(steps.length, past)
    readings += world.readings()
  }

  past.forecast = world.forecast()
  var demo = Demo { panel: Panel.new(example, past, world.now), world }
  demo.report(readings)
  demo
}

fn Demo.report(edit self, readings: [(Text, Reading)]) {
  for (name, reading) in readings {
    @panel.record(name, reading, @world.now) catch e { panic("a pretend reading {e.message}") }
  }

  @panel.advance(@world.now)
}

fn Demo.pass(edit self, duration: Duration) {
  @world.pass(duration, @panel.facts.diary)
  @report(@world.readings())
}

// Moves on until a round falls due, or for three hours.
fn Demo.skip_ahead(edit self) {
  for _ in 0..3 * steps.per_hour {
    @pass(steps.start(steps.containing(@world.now) + 1) - @world.now)
    if @panel.advice().rounds.any(round => round.at <= @world.now) { return }
  }
}

pub fn Demo.show(edit self) {
  if ui.every("tick", 1s) { @pass(1s) }
  if ui.is_pressed(:char(' '), help: "skip ahead (demo)") { @skip_ahead() }
  view.show(edit @panel, edit @controls)
}
