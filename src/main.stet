// shutters FOLDER
//
// A cooling panel that counts down to the next round of opening and shutting rooms.
import cli
import io
import screen_io { ScreenIo }
import system
import terminal
import zone
import extra/term_ui as ui
import ./house { House }
import ./panel { Panel }
import ./view { Controls }

// Says when to open and shut the rooms of the house that FOLDER/house.json describes.
data Options { folder: cli.File }

Options is cli.Cli { folder as "FOLDER" }

// How long the program has to finish after a signal such as SIGTERM.
const time_to_stop = 5s

type Failure { message: LogLine }
type State { panel: Panel, controls: Controls = Controls {} }

fn run(folder: Path) -> ui.Ending {
  local_zone = zone.local(system.time_zone()) catch e { fail Failure { message: "{e}" } }
  described = House.parse(io.read("{folder}/house.json"), local_zone) catch e {
    fail Failure { message: "can't read house.json: {e}" }
  }

  var state = State { panel: Panel.new(described, Clock.now()) }
  (ending, received) = terminal.full_screen(time_to_stop, screen => with ScreenIo = screen.io() {
    ui.run(edit state, (edit draft, edit provider) => with ui.View = edit provider {
      if ui.every("tick", 1s) { draft.panel.advance(Clock.now()) }
      view.show(edit draft.panel, edit draft.controls)
    })
  }) catch e {
    fail Failure { message: "can't use the terminal: {e}" }
  }

  // If a signal stopped the program, it exits by that signal once main has returned.
  if received is some(signal) { Signals.exit_with_signal(signal) }
  ending
}

fn main() -> u8 {
  options = cli.read<Options>("shutters") catch e { return cli.report(e) }
  ending = run(options.folder.path()) catch e { return io.report(1, "shutters: {e.message}") }
  match ending {
    :quit => 0
    :interrupted => 130  // as a shell reports Ctrl-C
  }
}
