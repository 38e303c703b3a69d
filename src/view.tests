// A Session runs the view with no terminal.

const escape = "\x1b"

type Wizard { app: App = App {}, session: ui.Session = ui.Session.new((80, 24)) }

// Types the keys, and returns the text on the screen.
fn Wizard.press(edit self, keys: Str) -> Text {
  @session.send_keys(keys)
  @session.render((edit provider) => with ui.View = edit provider { show(edit @app) }).text()
}

test "a typed pose joins the table" {
  var wizard = Wizard {}
  screen = wizard.press("a500 -20.5 300 180 0 45\r")
  expect screen.contains("1   500.00   -20.50   300.00  180.00    0.00   45.00")
}

test "a line that's refused stays, to be corrected" {
  var wizard = Wizard {}
  screen = wizard.press("a1 2 3 4 5\r")
  expect screen.contains("This line has 5.") and screen.contains("Touch 1: 1 2 3 4 5")
  expect wizard.press(" 6\r").contains("6.00") and wizard.app.mode is :browsing
}

test "letters aren't commands while a pose is typed, and Escape drops the line" {
  var wizard = Wizard {}
  expect wizard.press("a1 q").contains("Touch 1: 1 q") and not wizard.session.has_quit()
  expect not wizard.press(escape).contains("Touch 1:")
}
