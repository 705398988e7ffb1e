import ./diary { Diary }
import ./fixtures { example_house, july }

test "the screen shows the time and each room's key" {
  var panel = Panel.new(example_house(), Diary.new(july(1, "00:00")), july(1, "17:00"))
  var controls = Controls {}
  var session = ui.Session.new((80, 24))
  frame = session.render((edit provider) => with ui.View = edit provider {
    show(edit panel, edit controls)
  })

  expect frame.text().contains(each("17:00", "4 Roof room"))
}
