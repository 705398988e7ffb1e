// Connects a panel to a real house, through the files in its folder.
import io
import json
import system
import zone
import extra/term_ui as ui
import ./diary { Diary }
import ./feed { Feed }
import ./house { House }
import ./panel { Panel }
import ./thermometers
import ./view { Controls }

// How long a refused line of readings.log is reported for.
const refusal_notice = 10m

pub data Failure { message: LogLine }

type Notice { text: Text, until: Moment }

pub type Live {
  panel: Panel,
  controls: Controls = Controls.new(),
  // What diary.json holds, if that's known.
  saved: Diary?,
  save_problem: Text? = none,
  feed: Feed = Feed.new(),
  feed_problem: Notice? = none,
}

pub fn Live.open(folder: Path) -> Live {
  local_zone = zone.local(system.time_zone()) catch e { fail Failure { message: "{e}" } }
  described = House.parse(io.read("{folder}/house.json"), local_zone) catch e {
    fail Failure { message: "can't read house.json: {e}" }
  }

  saved = load_diary(folder) catch e { fail Failure { message: "can't read diary.json: {e}" } }
  now = Clock.now()
  var live = Live { panel: Panel.new(described, saved else Diary.new(now), now), saved }
  live.catch_up(folder)
  live
}

fn load_diary(folder: Path) -> Diary? {
  text = io.read("{folder}/diary.json") catch io.Error { reason: :missing, .. } { return none }
  json.decode_strict<Diary>(text)
}

// Takes in the new readings, and brings the panel up to the present.
fn Live.catch_up(edit self, folder: Path) {
  now = Clock.now()

  // A computer with no clock battery starts in the past, and refuses every reading as one from the
  // future. So once its clock has jumped, the log is read again.
  if (now - @panel.facts.now).abs() > 1m { (@feed, @feed_problem) = (Feed.new(), none) }
  if @feed_problem is some(notice) and notice.until <= now { @feed_problem = none }

  var feed = @feed
  feed.read_new("{folder}/readings.log", (number, line) => @take_line(number, line, now)) catch e {
    @feed_problem = Notice { text: "No readings: {e}", until: now }
  }

  @feed = feed

  // A long log takes a while to read, which mustn't look like a jump at the next tick.
  @panel.advance(Clock.now())
}

fn Live.take_line(edit self, number: Size, line: [u8], now: Moment) {
  if line.trim().is_empty() { return }
  {
    (name, reading) = thermometers.parse_line(line)
    @panel.record(name, reading, now)
  } catch refusal {
    text = "Skipped line {number} of readings.log, which {refusal.message}"
    @feed_problem = Notice { text, until: now + refusal_notice }
  }
}

// Saves the diary, unless the file already holds it.
pub fn Live.save(edit self, folder: Path) {
  claim if succeeds { @saved == some(@panel.facts.diary) }
  claim if succeeds and old @saved != some(@panel.facts.diary) { io.save returned _ }
  claim if fails { @saved is none }
  claim before io.save(_, contents, _) { contents == json.encode((old @panel).facts.diary).bytes }

  if @saved == some(@panel.facts.diary) { return }

  @saved = none  // A save that fails may still have replaced the file.
  io.save("{folder}/diary.json", json.encode(@panel.facts.diary))
  @saved = @panel.facts.diary
}

pub fn Live.show(edit self, folder: Path) {
  if ui.every("tick", 1s) {
    @catch_up(folder)
    @save_problem = none
  }

  // The view runs again after each key, so a change is saved before it's drawn. The house needs
  // cooling even with a full disk, so a failure is shown, and tried again at the next tick.
  if @save_problem is none {
    @save(folder) catch e { @save_problem = "Not saved: {e}" }
  }

  view.show(edit @panel, edit @controls, @save_problem else @feed_problem?.text)
}
