// A table with a subgroup in each row, one of which is selected and can be opened.
import extra/term_ui as ui
import extra/tui
import ../catalog { Catalog }
import ./widgets { bold, property_labels }

pub type Column = name | order | index | kind | properties | generators | extra(Extra)

// A column that the catalog can't fill. It has a cell for each row.
pub data Extra { title: Text, width: Size, cells: List<Text>, style: tui.Style = tui.Style {} }

// `rows` are positions in the catalog. Returns the selected one when the student opens it.
pub fn show(
  name: Str,
  catalog: Catalog,
  rows: [Size],
  columns: [Column],
  edit selected: Size,
) -> Size? {
  headings = columns.map(column => {
    ui.TableColumn { title: column.title(), width: column.width(catalog, rows) }
  })

  selected = ui.table_list(name, headings, rows.size, selected, (row, at) => {
    column = columns[at]
    ui.label(column.cell(catalog, rows, row), column.style(), column.align())
  })

  if rows.is_empty() or not ui.is_pressed(:enter, help: "open") { return none }
  rows[selected]
}

fn Column.title(self) -> Str {
  match self {
    :name => "Name"
    :order => "Order"
    :index => "Index"
    :kind => "Type"
    :properties => "Properties"
    :generators => "Generators"
    :extra(extra) => extra.title
  }
}

fn Column.cell(self, catalog: Catalog, rows: [Size], row: Size) -> Text {
  position = rows[row]
  match self {
    :name => catalog.subgroup_name(position)
    :order => "{catalog.facts[position].order}"
    :index => "{catalog.index(position)}"
    :kind => catalog.facts[position].familiar_name else ""
    :properties => property_labels(catalog, position)
    :generators => catalog.generator_names(position).join(", ")
    :extra(extra) => extra.cells[row]
  }
}

// The width goes by all the rows. With `:fit`, it would change as they're scrolled into view.
fn Column.width(self, catalog: Catalog, rows: [Size]) -> ui.Length {
  if self is :generators { return :fill }
  if self is :extra(extra) { return :fixed(extra.width) }
  var widest = @title().size
  for row in 0..rows.size { widest = max(widest, @cell(catalog, rows, row).char_count()) }
  :fixed(widest)
}

fn Column.style(self) -> tui.Style {
  match self {
    :name => bold
    :extra(extra) => extra.style
    else => tui.Style {}
  }
}

fn Column.align(self) -> ui.Align {
  if self is :order | :index { :right } else { :left }
}
