// The screen where the student gives her permutations.
import extra/term_ui as ui
import ../app { App }
import ../group { max_order }
import ./input

pub table Example | title: Str                         | permutations: Str {
  s3              | "S3, a triangle's symmetries"      | "(1 2), (1 2 3)"
  d4              | "D4, a square's symmetries"        | "(1 2 3 4), (1 3)"
  q8              | "Q8, the quaternions"              | "(1 2 3 4)(5 6 7 8), (1 5 3 7)(2 8 4 6)"
  c12             | "C12, a clock's hours"             | "(1 2 3 4)(5 6 7)"
  a4              | "A4, a tetrahedron's rotations"    | "(1 2 3), (2 3 4)"
  s4              | "S4, a cube's rotations"           | "(1 2), (1 2 3 4)"
  a5              | "A5, an icosahedron's rotations"   | "(1 2 3), (3 4 5)"
  s5              | "S5, all orderings of five points" | "(1 2), (1 2 3 4 5)"
}

pub fn show(edit app: App) {
  ui.panel("Small Group Explorer", padding: (1, 0), () => {
    ui.text(
      "Type some permutations as cycles, with commas between them. They may generate up to {max_order} elements."
    )
    ui.row(gap: 1, () => {
      ui.label(">", style: ui.theme().focus)
      placeholder = "such as (1 2)(3 4), (1 2 3)"
      if input.show("permutations", edit app.draft.typed, placeholder) { app.submit() }
    })

    // This takes a row even when it's empty, so that a refusal doesn't move the examples.
    ui.text(app.draft.problem else "", style: ui.theme().error)
    if ui.is_pressed(:down, help: "examples") { ui.focus("examples") }
  })

  ui.panel("Examples", padding: (1, 0), () => {
    app.example = ui.list("examples", Example.all.size, app.example, at => ui.row(() => {
      ui.label(Example.all[at].title, width: :fixed(35))
      ui.label(Example.all[at].permutations)
    }))

    if ui.is_pressed(:enter, help: "explore") {
      app.retype(Example.all[app.example].permutations)
      app.submit()
    }

    if ui.is_pressed(:tab, help: "type your own") { ui.focus("permutations") }
  })

  if app.trail.is_empty() {
    if ui.is_pressed(:escape, help: "quit") { ui.quit() }
  } else if ui.is_pressed(:escape, help: "back") {
    app.resume()
  }
}
