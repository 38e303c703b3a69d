// What the screen shows, and what each key does.
import extra/term_ui as ui
import ./app { App }
import ./guidance
import ./styles
import ./touch_table

// This runs again after every key, so it changes the state only inside a handler.
pub fn show(edit app: App) {
  ui.label("Tool Tip Wizard: {app.file.display()}", style: styles.strong)
  ui.panel("Touches (mm and degrees)", height: :fill, () => {
    app.selected = touch_table.show(app.record(), app.tolerance, app.selected)
  })

  guidance.show(app.record(), app.tolerance)
  match app.mode {
    :browsing => commands(edit app)
    :typing_touch => pose_input(edit app, "Touch {app.record().touches.size + 1}:")
    :typing_check => pose_input(edit app, "Checking touch:")
  }

  ui.text(app.warning, style: styles.bad)
  ui.key_help()
}

fn commands(edit app: App) {
  if ui.is_pressed(:char('a'), help: "add touch") { app.switch_to(:typing_touch) }
  if ui.is_pressed(:char('x'), help: "exclude/include") { app.toggle_exclusion() }
  if ui.is_pressed(:char('c'), help: "check") { app.begin_check() }
  if ui.is_pressed(:char('q'), help: "quit") { ui.quit() }
}

fn pose_input(edit app: App, prompt: Str) {
  ui.row(gap: 1, () => {
    ui.label(prompt, style: styles.prompt)
    if ui.text_input("pose", edit app.typed, placeholder: "X Y Z roll pitch yaw, then Enter") {
      app.enter_pose()
    }
  })

  if ui.is_pressed(:escape, help: "cancel") { app.switch_to(:browsing) }
}
