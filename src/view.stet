// Chooses the screen to show, and handles the keys that work on every page.
import extra/term_ui as ui
import ./app { App }
import ./screens/list
import ./screens/start

pub fn show(edit app: App) {
  if app.is_choosing_group { start.show(edit app) } else { show_page(edit app) }
  ui.key_help()
}

fn show_page(edit app: App) {
  edit visit = app.trail[app.trail.size - 1]
  catalog = visit.catalog.value
  match edit visit.page {
    :list(page) => list.show(catalog, edit page)
  }

  if ui.is_pressed(:char('g'), help: "new group") { app.choose_group() }
  if ui.is_pressed(:char('q'), help: "quit") { ui.quit() }
}
