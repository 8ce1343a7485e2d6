// The screen for a subgroup's relatives, and the smallest subgroups above it.
import extra/term_ui as ui
import ../app { Link, RelativesPage, RelativesPane }
import ../catalog { Catalog }
import ../relatives { Role }
import ./widgets { Field, bold, headline, keep_focus }

// That's a row for each role, the header and the border.
const roles_height = Role.all.size + 3

// This leaves two rows for the explanation, and four for a list with one subgroup in view. With
// fewer, the lists take turns.
const least_rows_to_share = roles_height + 6

pub fn show(catalog: Catalog, edit page: RelativesPage) -> Link? {
  summary(catalog, page.position)
  keep_focus(edit page.pane, RelativesPane.all, pane => pane.name)

  var link: Link? = none
  ui.with_size((_, rows) => {
    // A list that's waiting its turn is drawn with no height, so that it can still take the focus.
    (upper, lower): (ui.Length, ui.Length) = match page.pane {
      _ if rows >= least_rows_to_share => (:fixed(roles_height), :fill)
      :roles => (:fill, :fixed(0))
      :above => (:fixed(0), :fill)
    }

    ui.column(height: upper, () => {
      if roles_panel(catalog, edit page) { link = :subgroup(page.relatives[page.selected_role]) }
    })

    ui.text(explanation(catalog, page))
    ui.column(height: lower, () => {
      if above_panel(catalog, edit page) {
        link = :subgroup(page.above[page.selected_above].position)
      }
    })
  })

  if ui.is_pressed(:tab, help: "next") {
    ui.focus(RelativesPane.all[(Int(page.pane) + 1) % RelativesPane.all.size].name)
  }

  link
}

// Such as "J2 = H2/H13 ≅ C3, order 3".
fn summary(catalog: Catalog, position: Size) {
  source = if catalog.subgroup_sources is some(sources) { " = {sources[position]}" } else { "" }
  ui.text(headline(catalog, catalog.subgroup_name(position) + source, position), style: bold)
}

// Returns true when the student opens the selected relative.
fn roles_panel(catalog: Catalog, edit page: RelativesPage) -> Bool {
  var is_opened = false
  ui.panel("Relatives", () => {
    fields: List<Field> = [:id, :order, :index, :kind, :generators]
    roles = ui.TableColumn { title: "Role", width: :fixed(Role.normal_closure.label.size) }
    page.selected_role = ui.table_list(
      RelativesPane.roles.name,
      [roles] + fields.map(field => field.column(catalog, page.relatives)),
      Role.all.size,
      page.selected_role,
      (row, column) => match column {
        0 => ui.label(Role.all[row].label)
        else => fields[column - 1].show(catalog, page.relatives[row])
      },
    )
    is_opened = ui.is_pressed(:enter, help: "open")
  })

  is_opened
}

// Returns true when the student opens the selected subgroup.
fn above_panel(catalog: Catalog, edit page: RelativesPage) -> Bool {
  var is_opened = false
  name = catalog.subgroup_name(page.position)
  count = page.above.size
  ui.panel(count.with_noun("smallest subgroup above", "smallest subgroups above"), () => {
    if count == 0 { ui.text("Nothing is above the whole group.") }

    rows = page.above.map(above => above.position)
    fields: List<Field> = [:id, :order, :kind]
    question = "{name} normal in it?"
    columns = fields.map(field => field.column(catalog, rows)) + [
      ui.TableColumn { title: question, width: :fixed(question.size) },
      Field.generators.column(catalog, rows),
    ]
    page.selected_above = ui.table_list(
      RelativesPane.above.name,
      columns,
      count,
      page.selected_above,
      (row, column) => match column {
        0..=2 => fields[column].show(catalog, rows[row])
        3 => ui.label(if page.above[row].normalizes { "yes" } else { "no" })
        else => Field.generators.show(catalog, rows[row])
      },
    )
    is_opened = count > 0 and ui.is_pressed(:enter, help: "open")
  })

  is_opened
}

fn explanation(catalog: Catalog, page: RelativesPage) -> Text {
  name = catalog.subgroup_name(page.position)
  if page.pane is :above {
    return if page.above.is_empty() {
      ""
    } else {
      "Each row below says whether {name} is normal in that subgroup."
    }
  }

  match Role.all[page.selected_role] {
    :normalizer => "The normalizer is every g in the whole group for which g{name}g⁻¹ is {name}."
    :centralizer =>
      "The centralizer is every g in the whole group that commutes with all of {name}."
    :center => "The center is every element of {name} that commutes with all of {name}."
    :commutator => "The commutator is generated by every aba⁻¹b⁻¹, for a and b in {name}."
    :core => "The core is the largest subgroup of {name} that's normal in the whole group."
    :normal_closure => "The normal closure is the smallest normal subgroup that contains {name}."
  }
}
