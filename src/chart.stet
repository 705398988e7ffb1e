// One room's projection for the next 24 hours, and what has been learned about it.
import extra/term_ui as ui
import extra/tui { Frame, Run, Style }
import ./airing { Point }
import ./countdown { muted, open_style }
import ./learning { Lesson }
import ./outlook { Facts }
import ./panel { Panel }
import ./steps

// The rows that it needs to be worth showing.
pub const least_height = 8

const room_style = Style { color: :green, bold: true }
const outside_style = Style { color: :magenta }

// The columns that the temperature labels take.
const margin = 5

// A braille character is two dots wide and four tall. These are their bits, by row and column.
const dot_bits: [[u32; 2]; 4] = [[0x01, 0x08], [0x02, 0x10], [0x04, 0x20], [0x40, 0x80]]

pub fn show(panel: Panel, room_index: Size) {
  room = panel.facts.house.rooms[room_index]
  ui.panel("{room.name}: {describe(panel.knowledge.lessons[room_index])}", height: :fill, () => {
    projection = panel.projection(room)
      else return ui.label(" A projection needs a forecast and both thermometers.", style: muted)

    points = projection.points[..steps.per_day + 1]
    ui.canvas((edit frame) => if frame.columns > margin and frame.rows > 2 {
      draw_curves(edit frame, points)
      draw_timeline(edit frame, points, panel.facts)
    })

    var legend: List<Run> = [
      Run { text: "⠒⠒ room  ", style: room_style },
      Run { text: "⠂⠂ {room.faces.name}  ", style: outside_style },
      Run { text: "━ open  ", style: open_style },
      Run { text: "─ shut  z asleep ", style: muted },
    ]
    if panel.facts.house.routine.porter is not none {
      legend.push(Run { text: " p porter ", style: muted })
    }

    ui.styled_text(legend, wraps: false, align: :right)
  })
}

fn describe(lesson: Lesson) -> Text {
  if lesson.is_tentative() {
    return "still learning, after {lesson.hours_seen.to_fixed(0)} h ({lesson.hours_aired.to_fixed(0)} h open)"
  }

  (air, walls) = (lesson.response.air_hours(), lesson.response.wall_hours())
  "its air responds in {(air * 60.0).to_fixed(0)} min, its walls in {walls.to_fixed(0)} h"
}

// Fills all but the last two rows.
fn draw_curves(edit frame: Frame, points: [Point]) {
  (air, outside) = (points.map(point => point.air), points.map(point => point.outside))
  all = (air + outside).sorted_by(celsius => celsius)
  (low, high) = (all[0].floor(), all[all.size - 1].floor() + 1.0)
  rows = frame.rows - 2
  for (row, celsius) in [(0, high), (rows - 1, low)] {
    frame.put(0, row, "{celsius.to_fixed(0).pad_start(3)}°", muted)
  }

  draw_curve(
    edit frame,
    outside.map(celsius => (high - celsius) / (high - low)),
    outside_style,
    is_dotted: true,
  )
  draw_curve(
    edit frame,
    air.map(celsius => (high - celsius) / (high - low)),
    room_style,
    is_dotted: false,
  )
}

// `depths` run from 0 at the top of the plot to 1 at its bottom.
fn draw_curve(edit frame: Frame, depths: [F64], style: Style, is_dotted: Bool) {
  (width, height) = (2 * (frame.columns - margin), 4 * (frame.rows - 2))
  var cells = Map<(Int, Int), u32>()
  for x in 0..width {
    if is_dotted and x % 2 == 1 { continue }
    y = (depths[x * depths.size / width] * F64(height)).to_int_clamped(0, height - 1)
    cells.get_or_insert((x / 2, y / 4), 0) |= dot_bits[y % 4][x % 2]
  }

  for (column, row), dots in cells {
    braille = Char.of(0x2800 + dots) else panic("every pattern of dots is a character")
    frame.put(margin + column, row, "{braille}", style)
  }
}

// Fills the last two rows with when the room is open, the porter is on duty and the caretaker is
// asleep, and the time of day.
fn draw_timeline(edit frame: Frame, points: [Point], facts: Facts) {
  (routine, first) = (facts.house.routine, steps.containing(facts.now))
  width = frame.columns - margin
  var was_on_duty = false
  for column in 0..width {
    index = column * points.size / width
    at = steps.start(first + index)
    (line, style) = if points[index].is_open { ("━", open_style) } else { ("─", muted) }

    // His first column is marked too, or a short duty could fall between two marks.
    is_on_duty = facts.worker_at(at) == :porter
    mark = if is_on_duty and (column % 3 == 0 or not was_on_duty) {
      "p"
    } else if column % 3 == 0 and routine.is_asleep(at) {
      "z"
    } else {
      line
    }

    frame.put(margin + column, frame.rows - 2, mark, style)
    was_on_duty = is_on_duty
  }

  label_minutes = if width < 60 { 360 } else { 180 }
  for index in 0..points.size {
    (at, column) = (steps.start(first + index), margin + index * width / points.size)
    if routine.minute_at(at) % label_minutes < steps.minutes and column + 6 <= frame.columns {
      frame.put(column, frame.rows - 1, "╵{routine.clock(at)}", muted)
    }
  }
}
