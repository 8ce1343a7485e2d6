// The screen that lists a group's subgroups, and filters them.
import extra/term_ui as ui
import extra/tui
import ../app { Draft, Link, ListPage }
import ../catalog { Catalog }
import ../filter { Contents, Filter }
import ../lattice { whole_group }
import ../properties { Property }
import ./input
import ./tables { Column }
import ./widgets { bold, headline }

pub fn show(catalog: Catalog, edit page: ListPage) -> Link? {
  ui.label("{headline(catalog, catalog.name, whole_group)}, {catalog.origin}", style: bold)
  filter_bar(edit page)
  shown = page.filter.matching(catalog)
  total = catalog.facts.size.with_noun("subgroup", "subgroups")
  title = if page.filter == Filter {} { total } else { "{shown.size.with_commas()} of {total}" }
  var opened: Size? = none
  ui.panel(title, () => {
    if shown.is_empty() {
      ui.text("No subgroup matches. Press x to clear the filters.")
    }

    columns: List<Column> = [:name, :order, :kind, :properties, :generators]
    opened = tables.show("subgroups", catalog, shown, columns, edit page.selected)
  })

  if page.filter != Filter {} and ui.is_pressed(:char('x'), help: "clear") { page.clear_filter() }
  filter_dialog(catalog, edit page)
  :subgroup(try opened)
}

table key_for(property: Property) -> Char {
  :normal  => 'n'
  :abelian => 'a'
  :cyclic  => 'c'
  :maximal => 'm'
  :sylow   => 's'
}

fn filter_bar(edit page: ListPage) {
  orders = page.filter.orders
  var runs = filter_label('o', "order {orders.describe()}", is_on: orders != filter.Orders {})
  if ui.is_pressed(:char('o')) { page.ask_for_orders() }
  for property in Property.all {
    wanted = page.filter.wanted.get(property)
    label = if wanted is some(false) { "not {property.label}" } else { "{property.label}" }
    runs += filter_label(key_for(property), label, is_on: wanted is not none)
    if ui.is_pressed(:char(key_for(property))) { page.cycle_filter(property) }
  }

  if ui.is_pressed(:char('e')) { page.ask_for_contents() }
  if page.filter.contents == Contents {} {
    ui.styled_text(runs + filter_label('e', "contains", is_on: false))
  } else {
    end_with_contents(runs, page.filter.contents.written)
  }
}

// Wrapping would break the permutations at the spaces inside their cycles. So unless they fit
// beside the other filters, they get a row of their own. All of this is ASCII, so a byte is a
// column.
fn end_with_contents(others: List<tui.Run>, written: Str) {
  ui.with_size(height: :fit, (columns, _) => {
    room = columns - "e [contains ]".size
    shown = if written.size <= room {
      "{written}"
    } else {
      "{written.first_bytes(max(room - 1, 0))}…"
    }

    last = filter_label('e', "contains {shown}", is_on: true)
    if others.sum(run => run.text.size) + written.size <= room {
      ui.styled_text(others + last)
    } else {
      ui.styled_text(others)
      ui.styled_text(last)
    }
  })
}

// The brackets show that a filter is on even where there's no color.
fn filter_label(key: Char, label: Str, is_on: Bool) -> List<tui.Run> {
  state = if is_on {
    tui.Run { text: "[{label}]  ", style: ui.theme().focus }
  } else {
    tui.Run { text: "{label}  ", style: ui.theme().muted }
  }

  [tui.Run { text: "{key} ", style: bold }, state]
}

fn filter_dialog(catalog: Catalog, edit page: ListPage) {
  (name, title, width): (Str, Str, Size) = match page.dialog {
    none => return
    some(:orders(_)) => ("orders", "How many elements?", 50)
    some(:contents(_)) => ("contents", "Contains which permutations?", 78)
  }

  ui.dialog(name, title, width: :fixed(width), () => {
    edit dialog = page.dialog else return
    is_entered = match edit dialog {
      :orders(draft) => orders_field(edit draft)
      :contents(draft) => contents_field(catalog, edit draft)
    }

    if is_entered { page.submit_dialog(catalog) }
    if ui.is_pressed(:escape, help: "cancel") { page.cancel_dialog() }
  })
}

// Returns true when Enter is pressed. It's the library's field, since a pasted line break means no
// comma here.
fn orders_field(edit draft: Draft<Text>) -> Bool {
  ui.text("Type 6, 4-12, 4- or -12, or nothing for any.")
  is_entered = ui.text_input("orders", edit draft.typed)
  problem_text(draft)
  is_entered
}

// Returns true when Enter is pressed.
fn contents_field(catalog: Catalog, edit draft: Draft<tui.Editor>) -> Bool {
  ui.text("Type cycles, with commas between permutations, or nothing for any.")
  if catalog.is_quotient() { ui.text("Each stands for its coset.") }
  is_entered = input.show("contents", edit draft.typed, placeholder: "")
  problem_text(draft)
  is_entered
}

fn problem_text<T>(draft: Draft<T>) {
  if draft.problem is some(problem) { ui.text(problem, style: ui.theme().error) }
}
