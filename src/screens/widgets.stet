// Pieces that several screens share.
import extra/term_ui as ui
import extra/tui
import ../catalog { Catalog }

pub const bold = tui.Style { bold: true }

// Such as "H2 ≅ A4, order 12".
pub fn headline(catalog: Catalog, name: Str, position: Size) -> Text {
  facts = catalog.facts[position]
  likeness = if facts.familiar_name is some(familiar) { " ≅ {familiar}" } else { "" }
  "{name}{likeness}, order {facts.order}"
}

pub fn property_labels(catalog: Catalog, position: Size) -> Text {
  catalog.facts[position].properties.map(property => property.label).join(" ")
}

// Only a normal subgroup offers this key.
pub fn is_quotient_pressed(catalog: Catalog, position: Size) -> Bool {
  catalog.facts[position].properties.has(:normal) and ui.is_pressed(:char('/'), help: "quotient")
}

// Tab goes through the panels in order. The widgets forget the focus when a page is left, so this
// also keeps `focused` up to date, and puts the focus back there when the page is drawn again.
pub fn track_focus<T: Plain + Equal>(edit focused: T, panels: [T], name_of: fn(T) -> Text) {
  // In a page's first pass, `has_focus` still speaks of the page before, so only a change counts.
  current = panels.first_where(panel => ui.has_focus(name_of(panel)))
  has_moved = ui.has_changed("focus", current.map(panel => name_of(panel)) else "")
  if has_moved and current is some(panel) { focused = panel }
  ui.autofocus(name_of(focused))

  if ui.is_pressed(:tab, help: "next") {
    at = panels.find(focused) else panic("the focus is on one of the panels")
    ui.focus(name_of(panels[(at + 1) % panels.size]))
  }
}

// A dialog that's only for reading, which scrolls if it has to.
pub fn reading_dialog(name: Str, title: Str, children: fn()) {
  ui.dialog(name, title, width: :fixed(78), () => ui.scroll(name, height: :fit, children))
}
