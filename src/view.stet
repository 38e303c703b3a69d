// What the screen shows, and what each key does.
import unicode
import extra/term_ui as ui
import extra/tui
import ./app { App }
import ./calibration { Calibration }
import ./decimals { exact }
import ./guidance
import ./layout { min_columns, min_rows }
import ./logbook { Logbook }
import ./parser
import ./pose { Pose }
import ./preferences { Preferences }
import ./report
import ./storage
import ./styles
import ./suspects
import ./touch_table

spec fn was_pressed(letter: Char) -> Bool {
  last ui.is_pressed(key, _, _) returned true and key == :char(letter)
}

spec fn was_entered(typed: Pose) -> Bool {
  last ui.text_input returned true and last parser.parse returned parsed and parsed == typed
}

spec fn was_selected(row: Size) -> Bool {
  last touch_table.show returned selected and row == selected
}

// This runs again after every key, so it changes the state only inside a handler. Its claims are
// grouped by key, and each action on the logbook has one, under the key that asks for it.
pub fn show(edit app: App) {
  // Any key. The user's preferences never change. The file is only written at Enter, x or y, with
  // those preferences, and with an action on the logbook that's on the screen.
  claim app.preferences == old app.preferences
  claim before storage.commit(_, seen, _, stored) {
    (last ui.text_input returned true or was_pressed('x') or was_pressed('y'))
      and stored == old app.preferences
      and seen == old app.logbook
  }

  // Enter. A pose is read in the user's format, and a check is never saved as a touch, or a touch
  // as a check.
  claim before parser.parse(_, format) { format == old app.preferences.format }
  claim before storage.commit(_, _, action, _) {
    if action is :add_touch(typed) { old app.mode is :typing_touch and was_entered(typed) }
  }

  claim before storage.commit(_, _, action, _) {
    if action is :add_check(typed) { old app.mode is :typing_check and was_entered(typed) }
  }

  // The e key. Only it begins a correction, which is of the table's selected touch, if there's a
  // table. Only Enter at that prompt saves it, and only if a number has changed.
  claim before App.begin_correction(asked) {
    old app.mode is :browsing
      and was_pressed('e')
      and (asked.record().touches.is_empty() or was_selected(asked.selected))
  }

  claim before storage.commit(_, seen, action, _) {
    if action is :correct(index, typed) {
      old app.mode == :correcting(index)
        and was_entered(typed)
        and seen.in_progress.touches.get(index) is some(touch)
        and typed != touch.pose
    }
  }

  // The x key. Only it excludes a touch or puts one back, and it reverses what the selected touch
  // was. The history never moves that selection.
  claim if old app.mode is :history(_) { app.selected == old app.selected }
  claim before storage.commit(_, seen, action, _) {
    if action is :set_excluded(index, is_excluded) {
      old app.mode is :browsing
        and was_pressed('x')
        and was_selected(index)
        and seen.in_progress.touches.get(index) is some(touch)
        and is_excluded != touch.is_excluded
    }
  }

  // The s key, and then y. A calibration is reviewed and saved with the user's tolerance. Only y in
  // the review saves it, while the logbook is the one that was reviewed.
  claim before Logbook.propose(_, tolerance, _) { tolerance == old app.preferences.tolerance }
  claim before storage.commit(_, seen, action, _) {
    if action is :calibrate(tolerance, made_at) {
      old app.mode is :reviewing(shown)
        and was_pressed('y')
        and seen.leads_to(shown)
        and made_at == shown.made_at
        and tolerance == old app.preferences.tolerance
    }
  }

  // The s and h keys. The review and the history show their calibration beside the one before it.
  claim before report.show(_, shown, previous, _, _) {
    saved = old app.logbook.calibrations
    match old app.mode {
      :reviewing(proposed) => shown == proposed and previous == saved.last()
      :history(index) => saved.get(index) == some(shown) and previous == saved.get(index - 1)
      else => false
    }
  }

  // The n key, and then y. Only n asks whether to start again, only y at that question does so, and
  // any other letter closes it.
  claim before App.switch_to(_, mode) {
    if mode is :confirming_restart { was_pressed('n') }
  }

  claim before storage.commit(_, _, action, _) {
    if action is :start_over { old app.mode is :confirming_restart and was_pressed('y') }
  }

  claim if is_letter_but_y returned true { app.mode is :browsing }

  ui.with_size((columns, rows) => {
    heading(app, columns, rows)
    ui.with_size((_, rows_left) => screen(edit app, columns, rows_left))
    ui.column(height: :at_most(layout.max_warning_rows(rows)), () => {
      ui.text(app.warning, style: styles.bad)
    })

    ui.key_help()
  })
}

fn heading(app: App, columns: Size, rows: Size) {
  if columns < min_columns or rows < min_rows {
    ui.label(
      "Window too small: under {min_columns}×{min_rows}, touches and warnings may be hidden.",
      style: styles.bad,
    )
  } else {
    Preferences { format, tolerance } = app.preferences
    ui.row(gap: 2, () => {
      ui.label("Tool Tip Wizard: {app.file.display()}", style: styles.strong, width: :fill)
      ui.label("Format {format.name}, tolerance {exact(tolerance)} mm")
    })
  }
}

fn screen(edit app: App, columns: Size, rows: Size) {
  rows_below_table = layout.rows_below_table(rows, app.mode.has_prompt())
  match app.mode {
    :reviewing(proposed) => review(edit app, proposed, rows_below_table)
    :history(index) => history(edit app, index, rows_below_table)
    else => touches(edit app, columns, rows_below_table)
  }

  controls(edit app)
}

fn touches(edit app: App, columns: Size, rows_below_table: Size) {
  Preferences { format, tolerance } = app.preferences
  suspected = suspects.find(app.record(), tolerance)

  // Another wizard may have begun the attempt, in its own format.
  table_format = app.record().format() else format
  ui.panel("Touches ({table_format.units()})", height: :fill, () => {
    if app.record().touches.is_empty() { return guidance.introduction(app.logbook, format) }
    app.selected = touch_table.show(app.record(), suspected, app.selected)
  })

  guidance.show(app.record(), suspected, app.preferences, columns, rows_below_table)
}

fn review(edit app: App, proposed: Calibration, rows_below_table: Size) {
  previous: read Calibration? = app.logbook.calibrations.last()
  title = "Save this calibration?"
  app.selected = report.show(title, proposed, previous, app.selected, rows_below_table)
}

fn history(edit app: App, index: Size, rows_below_table: Size) {
  saved = app.logbook.calibrations
  title = "Saved calibration {index + 1} of {saved.size}"
  app.history_row =
    report.show(title, saved[index], saved.get(index - 1), app.history_row, rows_below_table)
}

// Shows the mode's prompt, if it has one, and takes its keys.
fn controls(edit app: App) {
  match app.mode {
    :browsing => commands(edit app)
    :typing_touch => pose_input(edit app, "Touch {app.record().touches.size + 1}:")
    :typing_check => pose_input(edit app, "Checking touch:")
    :correcting(index) => pose_input(edit app, "Correct touch {index + 1}:")
    :confirming_restart => restart_question(edit app)
    :reviewing(Calibration { made_at, .. }) => review_keys(edit app, made_at)
    :history(index) => history_keys(edit app, index)
  }
}

fn commands(edit app: App) {
  if ui.is_pressed(:char('a'), help: "add") { app.switch_to(:typing_touch) }
  if ui.is_pressed(:char('e'), help: "correct") { app.begin_correction() }
  if ui.is_pressed(:char('x'), help: "exclude/include") { app.toggle_exclusion() }
  if ui.is_pressed(:char('c'), help: "check") { app.begin_check() }
  if ui.is_pressed(:char('s'), help: "save") { app.begin_review(Clock.now()) }
  if ui.is_pressed(:char('h'), help: "history") { app.show_latest() }
  if ui.is_pressed(:char('n'), help: "new") { app.begin_restart() }
  if ui.is_pressed(:char('q'), help: "quit") { ui.quit() }
}

fn pose_input(edit app: App, prompt: Str) {
  ui.row(gap: 1, () => {
    ui.label(prompt, style: styles.prompt)
    if ui.text_input(
      "pose",
      edit app.typed,
      placeholder: "{app.preferences.format.names()}, then Enter",
    ) {
      app.enter_pose()
    }
  })

  if ui.is_pressed(:escape, help: "cancel") { app.switch_to(:browsing) }
}

fn restart_question(edit app: App) {
  ui.text("Start again with no touches? These stay in the file as abandoned.", style: styles.prompt)
  if ui.is_pressed(:char('y'), help: "start again") { app.restart() }
  if ui.is_pressed(:escape, help: "keep going") { app.switch_to(:browsing) }

  // This comes before the table, so that the letter does nothing else.
  ui.intercept_keys(event => {
    if not is_letter_but_y(event) { return false }
    app.switch_to(:browsing)
    true
  })
}

// A key with Ctrl isn't a letter, so that Ctrl-C, Ctrl-L and Ctrl-Z still work.
fn is_letter_but_y(event: tui.Event) -> Bool {
  :key(:char(typed), mods) = event else return false
  unicode.is_letter(typed) and not mods.has_ctrl and event is not :key(:char('y'), :plain)
}

fn review_keys(edit app: App, made_at: Moment) {
  if ui.is_pressed(:char('y'), help: "save") { app.save_calibration(made_at) }
  if ui.is_pressed(:escape, help: "back") { app.switch_to(:browsing) }
}

fn history_keys(edit app: App, index: Size) {
  proved require index < app.logbook.calibrations.size

  count = app.logbook.calibrations.size
  if index > 0 and ui.is_pressed(:left, help: "older") { app.switch_to(:history(index - 1)) }
  if index + 1 < count and ui.is_pressed(:right, help: "newer") {
    app.switch_to(:history(index + 1))
  }

  if ui.is_pressed(:escape, help: "back") { app.switch_to(:browsing) }
  if ui.is_pressed(:char('q'), help: "quit") { ui.quit() }
}
