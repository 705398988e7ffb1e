// The top of the screen: a countdown that can be read from across the hall, and the rounds ahead.
import extra/term_ui as ui
import extra/tui { Run, Style }
import ./advice { Advice, Round }
import ./panel { Panel }
import ./routine { Shift }
import ./workload { Workload }

pub const open_style = Style { color: :cyan, bold: true }
pub const shut_style = Style { color: :yellow, bold: true }
pub const muted = Style { dim: true }

// Later rounds are too close to the end of the plan to be trusted, so they aren't shown.
const shown_ahead = 24h

table glyph(char: Char) -> [Str; 3] {
  '0' or 'O' => ["┏━┓", "┃ ┃", "┗━┛"]
  '1'        => ["╺┓ ", " ┃ ", "╺┻╸"]
  '2'        => ["╺━┓", "┏━┛", "┗━╸"]
  '3'        => ["╺━┓", "╺━┫", "╺━┛"]
  '4'        => ["╻ ╻", "┗━┫", "  ╹"]
  '5'        => ["┏━╸", "┗━┓", "╺━┛"]
  '6'        => ["┏━╸", "┣━┓", "┗━┛"]
  '7'        => ["╺━┓", "  ┃", "  ╹"]
  '8'        => ["┏━┓", "┣━┫", "┗━┛"]
  '9'        => ["┏━┓", "┗━┫", "╺━┛"]
  'N'        => ["┏┓╻", "┃┃┃", "╹┗┛"]
  'W'        => ["╻ ╻", "┃╻┃", "┗┻┛"]
  ':'        => [" ", ":", " "]
  else       => ["   ", "╺━╸", "   "]
}

pub fn coming_rounds(advice: Advice, now: Moment) -> List<Round> {
  advice.rounds.filter(round => round.at - now < shown_ahead)
}

pub fn show(panel: Panel, rounds: [Round]) {
  now = panel.facts.now
  (figure, style) = match rounds.first() {
    some(next) if next.at <= now => (Text("NOW"), Style { color: :green, bold: true })
    some(next) => (time_left(next.at - now), Style { bold: true })
    none => (Text("--:--"), muted)
  }

  counts = round_counts(panel.workload())
  height = Size(5 + counts.size)
  ui.panel("Next round", height: :fixed(height), padding: (1, 0), () => ui.row(gap: 1, () => {
    ui.column(width: :fixed(28), () => {
      for row in 0..3 {
        ui.label(figure.char_list().map(char => glyph(char)[row]).join(" "), style: style)
      }

      for count in counts { ui.label(count, style: muted) }
    })

    ui.column(width: :fill, () => {
      if rounds.is_empty() { ui.text(why_no_round(panel)) }
      for round in rounds { show_round(round, panel) }
    })
  }))
}

// A line for the caretaker, and one for the porter if there is one.
fn round_counts(workload: Workload) -> List<Text> {
  (routine, now) = (workload.routine, workload.now)
  today = "{tally(workload, routine.shift_of(:caretaker, now))} rounds made today"
  night = routine.tonight(now) else return [today]
  if workload.night_off == night { return [today, "porter away tonight"] }
  [today, "porter: {tally(workload, Shift { worker: :porter, date: night })} tonight"]
}

fn tally(workload: Workload, shift: Shift) -> Text {
  "{workload.made_in(shift)} of {workload.routine.limit_of(shift.worker)}"
}

fn time_left(time: Duration) -> Text {
  seconds = time.round_up(1s).seconds()
  "{seconds / 3600}:{(seconds / 60 % 60).zero_pad(2)}:{(seconds % 60).zero_pad(2)}"
}

pub fn time_of(round: Round, panel: Panel) -> Text {
  if round.at <= panel.facts.now { "now" } else { panel.facts.house.routine.clock(round.at) }
}

// What comes before the words of a round, or of one of its rooms, to say whose it is.
pub fn address(round: Round, panel: Panel) -> Str {
  match panel.facts.worker_at(round.at) {
    :caretaker => ""
    :porter => "porter: "
  }
}

fn show_round(round: Round, panel: Panel) {
  var runs = List<Run>()
  for (opens, verb, style) in [(true, "open", open_style), (false, "shut", shut_style)] {
    names = round.changes.filter(change => change.opens == opens).map(change => change.room.name)
    if names.is_empty() { continue }

    is_whole_house = names.size > 1 and names.size == panel.facts.house.rooms.size
    if not runs.is_empty() { runs.push(Run { text: "; " }) }
    runs.push(Run { text: verb, style })
    runs.push(Run { text: if is_whole_house { " every room" } else { " {names.join(", ")}" } })
  }

  runs.insert(0, Run { text: address(round, panel) })
  ui.row(() => {
    ui.label(time_of(round, panel), width: :fixed(6))
    ui.styled_text(runs, width: :fill)
  })
}

fn why_no_round(panel: Panel) -> Str {
  facts = panel.facts
  if facts.diary.forecast is none { return "Press f to enter the forecast." }
  if facts.house.rooms.all(room => facts.silent_thermometer(room) is not none) {
    return "Waiting for the thermometers."
  }

  "No round is planned for the next 24 hours."
}
