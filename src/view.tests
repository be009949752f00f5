// A Session runs the view with no terminal.

test "Down selects the next record" {
  file = Records { bytes: [0xc1, 0xc2, 0xc3], length: 2 }
  var app = App {}, session = ui.Session.new((40, 10))
  session.send_keys("\x1b[B")
  frame = session.render((edit provider) => with ui.View = edit provider { show(edit app, file) })
  expect ui.highlighted_text(frame).trim() == "2 c3"
}
