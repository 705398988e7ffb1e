// What's left of a time when the computer's clock was wrong.
import ../diary { Diary }
import ../fixtures { example_house, july, next_round, panel_at, report }
import ../panel { Panel }
import ../weather { Forecast }

test "the panel plans afresh when the clock is set back by days" {
  var panel = panel_at("22:00", 22.0)
  report(edit panel, july(1, "22:00") - 72h, 22.0)
  expect next_round(panel).at == panel.facts.now
}

// The panel at 23:00 on July 1, after Fig has been aired since 20:00. `at_noon` is what he did
// while the computer's clock was a year fast.
fn evening_after(at_noon: fn(edit Panel), since: Moment = july(1, "12:00")) -> Panel {
  var panel = Panel.new(example_house(), Diary.new(since), july(1, "12:00") + 24h * 365)
  at_noon(edit panel)
  for step in 0..=3 * 6 {
    report(edit panel, july(1, "20:00") + 10m * step, 22.0)
    if step == 0 { panel.toggle("Fig") }
  }

  panel
}

fn Panel.has_seen_fig_aired(self) -> Bool { @knowledge.lessons[2].hours_aired >= 3.0 }

test "a key that was pressed while the clock was fast doesn't stop a room being learned" {
  panel = evening_after((edit fast) => {
    fast.toggle("Fig")
    fast.advance(fast.facts.now + 1m)
    fast.toggle("Fig")
  })

  expect panel.has_seen_fig_aired()
}

test "a first start while the clock was fast doesn't stop a room being learned" {
  expect evening_after((edit _) => {}, since: july(1, "12:00") + 24h * 365).has_seen_fig_aired()
}

test "a forecast that was entered while the clock was fast is flagged" {
  panel = evening_after((edit fast) => {
    fast.enter_forecast(Forecast { entered_at: fast.facts.now, low: 17.0, high: 35.0 })
  })

  expect panel.facts.diary.forecast is some(forecast) and forecast.is_old(panel.facts.now)
}
