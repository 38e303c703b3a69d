// Runs the view with no terminal, and reads its screen and its file.
import io
import json
import extra/term_ui as ui
import extra/tui
import ./app { App }
import ./formats { Format }
import ./keyboard { keys_to_type, up }
import ./logbook { Action, Logbook }
import ./preferences { Preferences }
import ./record { Tolerance, Touch }
import ./storage
import ./view

pub const file: Path = "tool.json"

// The smallest window that isn't called too small.
pub const smallest = (80, 20)

pub const unexplained = "No one touch explains the errors: add more before you exclude any, "
  + "or press n if the point has moved."

pub data Wizard { app: App, session: ui.Session }

// Starts a run on whatever the file holds.
pub fn Wizard.new(
  format: Format = :rpy,
  tolerance: Tolerance = 1,
  window: (Int, Int) = (80, 24),
  path: Path = file,
) -> Wizard {
  Wizard {
    app: App(path, Preferences { format, tolerance }, storage.load(path)),
    session: ui.Session.new(window),
  }
}

// Types the keys, and returns the text on the screen.
pub fn Wizard.press(edit self, keys: Str) -> Text {
  @session.send_keys(keys)
  @render().text()
}

pub fn Wizard.render(edit self) -> tui.Frame {
  @session.render((edit provider) => with ui.View = edit provider { view.show(edit @app) })
}

pub fn Wizard.add_and_select_second(edit self, lines: [Str]) {
  _ = @press(keys_to_type(lines) + up.repeat(lines.size - 2))
}

// Returns the name of the table's selected row.
pub fn Wizard.highlighted_row(edit self) -> Text {
  highlighted = ui.highlighted_text(@render())
  highlighted.words().first() else panic("a row is selected")
}

// Returns the words of the table's row that has this name, without the border or the scroll bar.
pub fn row_named(screen: Str, name: Str) -> List<Text> {
  rows = screen
    .replace("│", " ")
    .replace("┃", " ")
    .lines()
    .map(line => line.words().map(word => "{word}"))
  rows.first_where(words => words.size >= 8 and words[0] == name) else panic("no row {name}")
}

// Returns the screen's words on one line, so that a sentence can be found wherever it wraps.
pub fn unwrapped(screen: Str) -> Text { screen.replace("│", " ").words().list().join(" ") }

pub fn saved_logbook() -> Logbook { storage.load(file) }

pub fn saved_touches() -> List<Touch> { saved_logbook().in_progress.touches }

pub fn plant(book: Logbook) { io.save(file, json.encode(book)) }

pub fn act_in_another_run(seen: Logbook, action: Action) -> Logbook {
  storage.commit(file, seen, action, Preferences {})
}
