// The screen that lists a group's subgroups.
import extra/term_ui as ui
import ../app { ListPage }
import ../catalog { Catalog }
import ../lattice { whole_group }
import ./widgets { Field, bold, headline }

pub fn show(catalog: Catalog, edit page: ListPage) {
  ui.label("{headline(catalog, catalog.name, whole_group)}, {catalog.origin}", style: bold)
  shown = catalog.lattice.positions()
  ui.panel(shown.size.with_noun("subgroup", "subgroups"), () => {
    columns = Field.all.map(field => field.column())
    page.selected = ui.table_list(
      "subgroups",
      columns,
      shown.size,
      page.selected,
      (row, column) => { Field.all[column].show(catalog, shown[row]) },
    )
  })
}
