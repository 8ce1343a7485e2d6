// Pieces that several screens share.
import extra/term_ui as ui
import extra/tui
import ../catalog { Catalog }

pub const bold = tui.Style { bold: true }

// Such as "H2 ≅ A4, order 12".
pub fn headline(catalog: Catalog, name: Str, position: Size) -> Text {
  facts = catalog.facts[position]
  likeness = if facts.familiar_name is some(familiar) { " ≅ {familiar}" } else { "" }
  "{name}{likeness}, order {facts.order}"
}

pub fn property_labels(catalog: Catalog, position: Size) -> Text {
  catalog.facts[position].properties.map(property => property.label).join(" ")
}

// A column in a table of subgroups.
pub table Field | title: Str   | width: ui.Length {
  id            | "Name"       | :fit
  order         | "Order"      | :fit
  kind          | "Type"       | :fit
  properties    | "Properties" | :fit
  generators    | "Generators" | :fill
}

pub fn Field.column(self) -> ui.TableColumn { ui.TableColumn { title: @title, width: @width } }

pub fn Field.show(self, catalog: Catalog, position: Size) {
  facts = catalog.facts[position]
  match self {
    :id => ui.label(catalog.subgroup_name(position), style: bold)
    :order => ui.label("{facts.order}", align: :right)
    :kind => ui.label(facts.familiar_name else "")
    :properties => ui.label(property_labels(catalog, position))
    :generators => ui.label(catalog.generators_text(position))
  }
}
