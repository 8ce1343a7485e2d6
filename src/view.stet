// Chooses the screen to show, and handles the keys that work on every page.
import extra/term_ui as ui
import ./app { App, Visit }
import ./screens/cosets
import ./screens/help
import ./screens/list
import ./screens/relatives
import ./screens/start
import ./screens/subgroup

pub fn show(edit app: App) {
  if app.is_choosing_group { start.show(edit app) } else { show_page(edit app) }
  ui.key_help()
}

fn show_page(edit app: App) {
  ui.row(gap: 2, () => {
    trail_line(app.trail)
    ui.label("? help", style: ui.theme().muted)
  })

  // Each page of the trail is a component of its own, so that none inherits another's scrolling.
  ui.component("page {app.trail.size}", () => {
    edit visit = app.trail[app.trail.size - 1]
    catalog = visit.catalog.value
    chosen = match edit visit.page {
      :list(page) => list.show(catalog, edit page)
      :subgroup(page) => subgroup.show(catalog, edit page)
      :cosets(page) => cosets.show(catalog, edit page)
      :relatives(page) => relatives.show(catalog, edit page)
    }

    if chosen is some(link) { app.follow(link) }
  })

  if app.can_go_back() and (ui.is_pressed(:escape, help: "back") or ui.is_pressed(:backspace)) {
    app.go_back()
  }

  if ui.is_pressed(:char('g'), help: "group") { app.choose_group() }
  if ui.is_pressed(:char('q'), help: "quit") { ui.quit() }
  if ui.is_pressed(:char('?')) { app.shows_help = true }
  if app.shows_help and help.show() { app.shows_help = false }
}

// Shows how the student got here.
fn trail_line(trail: [Visit]) {
  steps = trail.map(visit => match visit.page {
    :list(_) => visit.catalog.name
    :subgroup(page) => visit.catalog.subgroup_name(page.position)
    :cosets(_) => "cosets"
    :relatives(_) => "relatives"
  })

  ui.with_size(height: :fixed(1), (columns, _) => {
    ui.label(trail_text(steps, columns), style: ui.theme().focus)
  })
}

// A trail that's too long keeps as many of its last steps as fit, or else the end of the last one.
fn trail_text(steps: [Text], columns: Size) -> Text {
  whole = steps.join(" › ")
  if whole.char_count() <= columns { return whole }

  var kept = ""
  for step in reverse steps {
    longer = " › {step}{kept}"
    if longer.char_count() >= columns { break }
    kept = longer
  }

  // Steps are ASCII, so a byte is a column.
  if kept.is_empty() { kept = steps[steps.size - 1].last_bytes(max(columns - 1, 0)) }
  "…{kept}"
}
