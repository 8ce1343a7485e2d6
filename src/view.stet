// What the screen shows, and what each key does.
import extra/term_ui as ui
import ./app { App }

// This runs again after every key or timer, so change the state only inside a handler, such as
// `if ui.is_pressed(…)` or `if ui.every(…)`.
pub fn show(edit app: App) {
  ui.panel("Permutations", height: :fill, () => {
    if ui.text_input("permutations", edit app.typed) { app.submit() }
    ui.text(app.reply)
  })

  if ui.is_pressed(:escape, help: "quit") { ui.quit() }
  ui.key_help()
}
