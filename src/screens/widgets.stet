// Pieces that several screens share.
import extra/term_ui as ui
import extra/tui
import ../catalog { Catalog }

pub const bold = tui.Style { bold: true }

// Such as "H2 ≅ A4, order 12".
pub fn headline(catalog: Catalog, name: Str, position: Size) -> Text {
  facts = catalog.facts[position]
  likeness = if facts.familiar_name is some(familiar) { " ≅ {familiar}" } else { "" }
  "{name}{likeness}, order {facts.order}"
}

pub fn property_labels(catalog: Catalog, position: Size) -> Text {
  catalog.facts[position].properties.map(property => property.label).join(" ")
}

// Only a normal subgroup offers this key.
pub fn is_quotient_pressed(catalog: Catalog, position: Size) -> Bool {
  catalog.facts[position].properties.has(:normal) and ui.is_pressed(:char('/'), help: "quotient")
}

// The widgets forget the focus when a page is left. So this keeps `focused` up to date, and puts
// the focus back there when the page is drawn again.
pub fn keep_focus<T: Plain>(edit focused: T, panels: [T], name_of: fn(T) -> Text) {
  // In a page's first pass, `has_focus` still speaks of the page before, so only a change counts.
  current = panels.first_where(panel => ui.has_focus(name_of(panel)))
  has_moved = ui.has_changed("focus", current.map(panel => name_of(panel)) else "")
  if has_moved and current is some(panel) { focused = panel }
  ui.autofocus(name_of(focused))
}

// A dialog that's only for reading, which scrolls if it has to.
pub fn reading_dialog(name: Str, title: Str, children: fn()) {
  ui.dialog(name, title, width: :fixed(78), () => ui.scroll(name, height: :fit, children))
}

// A column in a table of subgroups.
pub table Field | title: Str {
  id            | "Name"
  order         | "Order"
  index         | "Index"
  kind          | "Type"
  properties    | "Properties"
  generators    | "Generators"
}

// The width goes by all the rows. With `:fit`, it would change as they're scrolled into view.
pub fn Field.column(self, catalog: Catalog, rows: [Size]) -> ui.TableColumn {
  if self is :generators { return ui.TableColumn { title: @title, width: :fill } }
  var widest = @title.size
  for position in rows { widest = max(widest, @cell(catalog, position).char_count()) }
  ui.TableColumn { title: @title, width: :fixed(widest) }
}

pub fn Field.show(self, catalog: Catalog, position: Size) {
  style = if self is :id { bold } else { tui.Style {} }
  ui.label(@cell(catalog, position), style, if self is :order | :index { :right } else { :left })
}

fn Field.cell(self, catalog: Catalog, position: Size) -> Text {
  match self {
    :id => catalog.subgroup_name(position)
    :order => "{catalog.facts[position].order}"
    :index => "{catalog.index(position)}"
    :kind => catalog.facts[position].familiar_name else ""
    :properties => property_labels(catalog, position)
    :generators => catalog.generator_names(position).join(", ")
  }
}
