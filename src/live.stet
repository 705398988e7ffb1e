// Connects a panel to a real house, through the files in its folder.
import io
import json
import system
import zone
import extra/term_ui as ui
import ./diary { Diary }
import ./house { House }
import ./panel { Panel }
import ./view { Controls }

pub data Failure { message: LogLine }

pub type Live {
  panel: Panel,
  controls: Controls = Controls {},
  // What diary.json holds, if that's known.
  saved: Diary?,
  save_problem: Text? = none,
}

pub fn Live.open(folder: Path) -> Live {
  local_zone = zone.local(system.time_zone()) catch e { fail Failure { message: "{e}" } }
  described = House.parse(io.read("{folder}/house.json"), local_zone) catch e {
    fail Failure { message: "can't read house.json: {e}" }
  }

  saved = load_diary(folder) catch e { fail Failure { message: "can't read diary.json: {e}" } }
  now = Clock.now()
  Live { panel: Panel.new(described, saved else Diary.new(now), now), saved }
}

fn load_diary(folder: Path) -> Diary? {
  text = io.read("{folder}/diary.json") catch io.Error { reason: :missing, .. } { return none }
  json.decode_strict<Diary>(text)
}

// Saves the diary, unless the file already holds it.
pub fn Live.save(edit self, folder: Path) {
  if @saved == some(@panel.diary) { return }

  @saved = none  // A save that fails may still have replaced the file.
  io.save("{folder}/diary.json", json.encode(@panel.diary))
  @saved = @panel.diary
}

pub fn Live.show(edit self, folder: Path) {
  if ui.every("tick", 1s) {
    @panel.advance(Clock.now())
    @save_problem = none
  }

  // The view runs again after each key, so a change is saved before it's drawn. The house needs
  // cooling even with a full disk, so a failure is shown, and tried again at the next tick.
  if @save_problem is none {
    @save(folder) catch e { @save_problem = "Not saved: {e}" }
  }

  view.show(edit @panel, edit @controls, @save_problem)
}
