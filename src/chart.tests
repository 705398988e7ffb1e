import ./fixtures { panel_at }
import ./houses { example }

expect describe(Lesson { hours_seen: 5.0 }) == "still learning, after 5 h (0 h open)"

expect describe(Lesson { hours_seen: 48.0, hours_aired: 9.0 })
  == "its air responds in 26 min, its walls in 25 h"

test "a falling curve runs from the top left to the bottom right" {
  var frame = Frame.new((margin + 2, 3))
  draw_curve(edit frame, [0.0, 0.3, 0.6, 1.0], Style {}, is_dotted: false)
  expect frame.text().trim() == "⠑⢄"
}

test "the timeline has the room shut in the afternoon, and open while he sleeps" {
  panel = panel_at("15:00", 35.0)
  var session = ui.Session.new((80, 10))
  text = session.render((edit provider) => with ui.View = edit provider { show(panel, 0) }).text()
  expect text.contains(each("│     ────", "━━z━━z━━", "╵15:00", "╵03:00"))
}

// The marks on the timeline. From 15:00, the night has one at about ten to each hour.
fn marks(panel: Panel) -> Text {
  var frame = Frame.new((78, 3))
  points = List.filled(steps.per_day + 1, Point { air: 27.0, outside: 20.0, is_open: false })
  draw_timeline(edit frame, points, panel.facts)
  frame.text().lines()[1].trim().replace("─", "")
}

test "the timeline marks the porter's hours, however few, unless he's away" {
  (until, expected) = each(("05:00", "zzzppppz"), ("02:30", "zzzpzzzz"))
  var panel = panel_at("15:00", 35.0, example().with_porter("02:10", until).house())
  expect marks(panel) == expected
  panel.toggle_porter()
  expect marks(panel) == "zzzzzzz"
}
