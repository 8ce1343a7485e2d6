// The screen for one subgroup, with its elements, largest proper subgroups and conjugates.
import extra/term_ui as ui
import ../app { Link, Pane, SubgroupPage }
import ../catalog { Catalog }
import ./elements { Section }
import ./tables { Column, Extra }
import ./widgets {
  bold, headline, is_quotient_pressed, property_labels, reading_dialog, track_focus,
}

// This fits the longest title of the largest proper subgroups, and their names, orders and types.
const least_maximal_width = 32

// With fewer rows than this, the elements and the lists take turns, so that each has some to show.
const least_rows_to_share = 10

// That's the border, the header and one subgroup.
const least_list_rows = 4

pub fn show(catalog: Catalog, edit page: SubgroupPage) -> Link? {
  track_focus(edit page.pane, Pane.all, pane => pane.name)

  var link: Link? = none
  ui.with_size((_, rows) => {
    // The lists have the most hints, so a very long summary gives way while they have the focus.
    spare = max(rows - least_list_rows, 0)
    ui.column(height: if page.pane is :elements { :fit } else { :at_most(spare) }, () => {
      summary(catalog, page.position)
    })

    link = panels(catalog, edit page)
  })

  if ui.is_pressed(:char('c'), help: "cosets") { link = :cosets(page.position) }

  // At 80 columns, the extra space makes the hints wrap before "q quit", and not inside it.
  if ui.is_pressed(:char('r'), help: "relatives ") { link = :relatives(page.position) }
  if is_quotient_pressed(catalog, page.position) { link = :quotient(page.position) }
  if page.shows_relabeling { relabeling_dialog(catalog, edit page) }
  link
}

fn panels(catalog: Catalog, edit page: SubgroupPage) -> Link? {
  var link: Link? = none
  ui.with_size((columns, rows) => {
    // A part that's waiting its turn is drawn with no height, so that it can still take the focus.
    idle: ui.Length = if rows < least_rows_to_share { :fixed(0) } else { :fill }
    ui.column(height: if page.pane is :elements { :fill } else { idle }, () => {
      elements_panel(catalog, page.position)
    })

    ui.column(height: if page.pane is :elements { idle } else { :fill }, () => {
      link = lists(catalog, edit page, columns)
    })
  })

  link
}

fn summary(catalog: Catalog, position: Size) {
  index = catalog.index(position)
  name = catalog.subgroup_name(position)
  ui.text("{headline(catalog, name, position)}, index {index} in {catalog.name}", style: bold)
  labels = property_labels(catalog, position)
  is_normal = catalog.facts[position].properties.has(:normal)
  ui.text(if is_normal { labels } else { "{labels} (not normal, so it has no quotient)".trim() })
}

// The generators scroll with the elements, since long ones could fill the screen.
fn elements_panel(catalog: Catalog, position: Size) {
  var sections: List<Section> = [
    Section { heading: "generators:", names: catalog.generator_names(position) },
  ]
  sections += element_sections(catalog, position)
  elements.panel(Pane.elements.name, "Generators and elements", sections)
}

// Permutations are grouped by their order. In a quotient, each coset has a section for its members.
fn element_sections(catalog: Catalog, position: Size) -> List<Section> {
  group = catalog.lattice.group
  members = catalog.lattice.subgroups[position].members.list().sorted_by(a => group.order_of(a))
  if catalog.as_quotient is some(details) {
    return members.map(a => {
      Section {
        heading: "{catalog.element_names[a]}, order {group.order_of(a)}:",
        names: details.element_members[a],
      }
    })
  }

  members.group_by(a => group.order_of(a)).map((order, alike) => {
    Section { heading: "order {order}:", names: catalog.names_of(alike) }
  })
}

// The largest proper subgroups, beside the conjugates.
fn lists(catalog: Catalog, edit page: SubgroupPage, columns: Size) -> Link? {
  var link: Link? = none
  ui.row(() => {
    left_width = maximal_width(columns, relabeling_width(catalog, page))
    if maximal_panel(catalog, edit page, left_width) is some(opened) { link = :subgroup(opened) }
    if conjugates_panel(catalog, edit page, columns - left_width) is some(opened)
        and opened != page.position {
      link = :subgroup(opened)
    }
  })

  link
}

// The two lists share the screen equally. Long relabelings may take more, but only what the largest
// proper subgroups can spare.
fn maximal_width(columns: Size, relabelings: Size) -> Size {
  claim min(least_maximal_width, columns / 2) <= result <= columns / 2

  names_and_borders = 10
  min(columns / 2, max(columns - relabelings - names_and_borders, least_maximal_width))
}

fn relabeling_width(catalog: Catalog, page: SubgroupPage) -> Size {
  sizes = page.conjugates.map(conjugate => catalog.element_names[conjugate.relabeling].size)
  (sizes.max() else 0) + 1
}

// Returns the subgroup that the student opens.
fn maximal_panel(catalog: Catalog, edit page: SubgroupPage, width: Size) -> Size? {
  var opened: Size? = none
  title = page.maximal.size.with_noun("largest proper subgroup", "largest proper subgroups")
  ui.panel(title, width: :fixed(width), () => {
    columns: List<Column> = [:name, :order, :kind, :generators]
    opened =
      tables.show(Pane.maximal.name, catalog, page.maximal, columns, edit page.selected_maximal)
  })

  opened
}

// Returns the conjugate that the student opens.
fn conjugates_panel(catalog: Catalog, edit page: SubgroupPage, width: Size) -> Size? {
  var opened: Size? = none
  count = page.conjugates.size
  title = if count == 1 { "No conjugate but itself" } else { "{count} conjugates" }
  ui.panel(title, width: :fixed(width), () => {
    rows = page.conjugates.map(conjugate => conjugate.position)
    relabelings = Extra {
      title: "By",
      width: relabeling_width(catalog, page),
      cells: catalog.names_of(page.conjugates.map(conjugate => conjugate.relabeling)),
      style: ui.theme().muted,
    }

    columns: List<Column> = [:name, :extra(relabelings), :generators]
    opened = tables.show(Pane.conjugates.name, catalog, rows, columns, edit page.selected_conjugate)
    if count > 1 and ui.is_pressed(:char('b'), help: "By in full") { page.shows_relabeling = true }
  })

  opened
}

fn relabeling_dialog(catalog: Catalog, edit page: SubgroupPage) {
  chosen = page.conjugates[page.selected_conjugate]
  title = "{catalog.subgroup_name(chosen.position)} = g{catalog.subgroup_name(page.position)}g⁻¹"
  reading_dialog("relabeling", title, () => {
    ui.text("g = {catalog.element_names[chosen.relabeling]}")
    if ui.is_pressed(:escape, help: "close") or ui.is_pressed(:char('b')) {
      page.shows_relabeling = false
    }
  })
}
