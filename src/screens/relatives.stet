// The screen for a subgroup's relatives, and the smallest subgroups above it.
import extra/term_ui as ui
import ../app { Link, RelativesPage, RelativesPane }
import ../catalog { Catalog }
import ../relatives { Role }
import ./tables { Column, Extra }
import ./widgets { bold, headline, track_focus }

// That's a row for each role, the header and the border.
const roles_height = Role.all.size + 3

// This leaves two rows for the explanation, and four for a list with one subgroup in view. With
// fewer, the lists take turns.
const least_rows_to_share = roles_height + 6

pub fn show(catalog: Catalog, edit page: RelativesPage) -> Link? {
  summary(catalog, page.position)
  track_focus(edit page.pane, RelativesPane.all, pane => pane.name)

  var link: Link? = none
  ui.with_size((_, rows) => {
    // A list that's waiting its turn is drawn with no height, so that it can still take the focus.
    (upper, lower): (ui.Length, ui.Length) = match page.pane {
      _ if rows >= least_rows_to_share => (:fixed(roles_height), :fill)
      :roles => (:fill, :fixed(0))
      :above => (:fixed(0), :fill)
    }

    ui.column(height: upper, () => {
      if roles_panel(catalog, edit page) is some(opened) { link = :subgroup(opened) }
    })

    ui.text(explanation(catalog, page))
    ui.column(height: lower, () => {
      if above_panel(catalog, edit page) is some(opened) { link = :subgroup(opened) }
    })
  })

  link
}

// Such as "J2 = H2/H13 ≅ C3, order 3".
fn summary(catalog: Catalog, position: Size) {
  source = catalog.as_quotient.map(details => " = {details.subgroup_sources[position]}") else ""
  ui.text(headline(catalog, catalog.subgroup_name(position) + source, position), style: bold)
}

// Returns the relative that the student opens.
fn roles_panel(catalog: Catalog, edit page: RelativesPage) -> Size? {
  var opened: Size? = none
  ui.panel("Relatives", () => {
    roles = Extra {
      title: "Role",
      width: Role.normal_closure.label.size,
      cells: Role.all.map(role => copy role.label),
    }

    columns: List<Column> = [:extra(roles), :name, :order, :index, :kind, :generators]
    opened = tables.show(
      RelativesPane.roles.name,
      catalog,
      page.relatives,
      columns,
      edit page.selected_role,
    )
  })

  opened
}

// Returns the subgroup that the student opens.
fn above_panel(catalog: Catalog, edit page: RelativesPage) -> Size? {
  var opened: Size? = none
  rows = page.above.map(above => above.position)
  ui.panel(rows.size.with_noun("smallest subgroup above", "smallest subgroups above"), () => {
    if rows.is_empty() { ui.text("Nothing is above the whole group.") }
    question = "{catalog.subgroup_name(page.position)} normal in it?"
    answers = Extra {
      title: question,
      width: question.size,
      cells: page.above.map(above => copy if above.normalizes { "yes" } else { "no" }),
    }

    columns: List<Column> = [:name, :order, :kind, :extra(answers), :generators]
    opened = tables.show(RelativesPane.above.name, catalog, rows, columns, edit page.selected_above)
  })

  opened
}

fn explanation(catalog: Catalog, page: RelativesPage) -> Text {
  name = catalog.subgroup_name(page.position)
  if page.pane is :above {
    return if page.above.is_empty() {
      ""
    } else {
      "Each row below says whether {name} is normal in that subgroup."
    }
  }

  match Role.all[page.selected_role] {
    :normalizer => "The normalizer is every g in the whole group for which g{name}g⁻¹ is {name}."
    :centralizer =>
      "The centralizer is every g in the whole group that commutes with all of {name}."
    :center => "The center is every element of {name} that commutes with all of {name}."
    :commutator => "The commutator is generated by every aba⁻¹b⁻¹, for a and b in {name}."
    :core => "The core is the largest subgroup of {name} that's normal in the whole group."
    :normal_closure => "The normal closure is the smallest normal subgroup that contains {name}."
  }
}
