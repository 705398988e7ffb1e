// shutters FOLDER
// shutters --demo
//
// A cooling panel that counts down to the next round of opening and shutting rooms.
import cli
import io
import screen_io { ScreenIo }
import terminal
import extra/term_ui as ui
import ./demo { Demo }
import ./live { Failure, Live }

// Says when to open and shut the rooms of the house that FOLDER/house.json describes.
data Options {
  folder: cli.File?,
  demo: Bool,  // try the panel on a pretend house
} where demo == (folder is none), "give either a FOLDER or --demo"

Options is cli.Cli { folder as "FOLDER" }

// How long the program has to finish after a signal such as SIGTERM.
const time_to_stop = 5s

fn run_demo() -> ui.Ending {
  var state = Demo.new()
  run_on_screen(edit state, (edit draft, edit provider) => with ui.View = edit provider {
    draft.show()
  })
}

fn run_live(folder: Path) -> ui.Ending {
  // Two panels would each overwrite what the other had been told.
  _lock = io.lock("{folder}/", 0s) catch e {
    if e.reason is :busy {
      fail Failure { message: "another panel is using that folder" }
    }

    fail Failure { message: "{e}" }
  }

  var state = Live.open(folder)
  ending = run_on_screen(edit state, (edit draft, edit provider) => with ui.View = edit provider {
    draft.show(folder)
  })

  state.save(folder) catch e {
    fail Failure { message: "the last changes weren't saved: {e}" }
  }

  ending
}

// Takes over the terminal, runs `show` until it ends, and then puts the terminal back.
fn run_on_screen<S: Copy + Owned>(
  edit state: S,
  show: concurrent fn(edit S, edit ui.ViewProvider),
) -> ui.Ending {
  (ending, received) = terminal.full_screen(time_to_stop, screen => with ScreenIo = screen.io() {
    ui.run(edit state, show)
  }) catch e {
    fail Failure { message: "can't use the terminal: {e}" }
  }

  // If a signal stopped the program, it exits by that signal once main has returned.
  if received is some(signal) { Signals.exit_with_signal(signal) }
  ending
}

fn main() -> u8 {
  options = cli.read<Options>("shutters") catch e { return cli.report(e) }
  ending = (if options.folder is some(folder) {
    run_live(folder.path())
  } else {
    run_demo()
  }) catch e {
    return io.report(1, "shutters: {e.message}")
  }

  match ending {
    :quit => 0
    :interrupted => 130  // as a shell reports Ctrl-C
  }
}
