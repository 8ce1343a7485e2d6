// What the lists' rows show when room is short or a filter is on, and where they lead. These go by
// the full, unfiltered screens, which tour.tests compares with the model.
import random
import ./keys { clear_field, down, end, escape, home, up }
import ./model { Images }
import ./samples { Recipe, polygon, s4, s5 }
import ./student { Row, Screen, Student, unspaced }
import ./terminals { Columns, Rows }

// A row may end early in an ellipsis, but not before its name, order and type.
fn check_row(shown: Str, whole: Row) {
  (start, after_ellipsis) = shown.cut_text("…")
  if after_ellipsis is none {
    expect shown == text_of(whole, whole.keys())
  } else {
    expect text_of(whole, whole.keys()).starts_with(start)
    expect start.starts_with(text_of(whole, ["Name", "Order", "Type"]))
  }
}

fn text_of(row: Row, columns: [Text]) -> Text {
  cells = columns.filter(column => row.has(column)).map(column => row[column])
  cells.filter(cell => not cell.is_empty()).join(" ")
}

// Steps through both of a subgroup's lists at 80 by 24, and opens each row.
fn check_lists(edit cramped: Student, edit roomy: Student) {
  whole_panels = roomy.read_whole().panels()
  for pane in 1..=2 {
    expect cramped.read().panels()[pane].title == whole_panels[pane].title
    for whole in whole_panels[pane].rows() {
      name = whole["Name"]
      expect cramped.selection() == name
      screen = cramped.read()
      shown = screen.panels()[pane].texts().filter(line => line.starts_with("{name} "))
      expect shown.size == 1
      check_row(shown[0], whole)

      cramped.press("\r")
      expect is_page_of(cramped.read(), name)
      cramped.press(if is_page_of(screen, name) { down } else { escape + down })
    }

    cramped.press("\t")
  }
}

fn is_page_of(screen: Screen, name: Str) -> Bool {
  screen.lines[1].cut(' ').0.trim_suffix(",") == name
}

fn check_subgroups(typed: Str, numbers: [Int]) {
  var cramped = Student(typed), roomy = Student(typed), selected = 1
  for number in numbers {
    keys = down.repeat(number - selected) + "\r"
    selected = number
    cramped.press(keys)
    roomy.press(keys)
    check_lists(edit cramped, edit roomy)
    cramped.press(escape)
    roomy.press(escape)
  }
}

test "at 80 by 24, each largest proper subgroup and conjugate can be read and opened" {
  set_time_limit(120s)
  (corners, count) =
    each((4, 10), (9, 16), (10, 22), (11, 14), (12, 34), (13, 16), (14, 28), (24, 68))
  check_subgroups(polygon(corners), List.filled_by(count, at => at + 1))
}

test "at 80 by 24, the rows with the longest relabelings can be read and opened" {
  set_time_limit(120s)
  check_subgroups(polygon(60), [1, 87, 119])
}

test "at 80 by 24, a row with the longest type, C2×C2×C2×C2×C2, can be read and opened" {
  set_time_limit(120s)
  check_subgroups("(1 2), (3 4), (5 6), (7 8), (9 10)(11 12 13)", [1])
}

// Each row comes into view as it's selected.
fn check_selections(edit cramped: Student, rows: [Row]) {
  for row in rows {
    expect cramped.selection() == row["Name"]
    cramped.press(down)
  }
}

test "from 40 by 12 or 80 by 10 up, every row and element can be brought into view" (
  recipe: Recipe,
  columns: Columns,
  rows: Rows,
  seed: u32,
) {
  set_time_limit(120s)
  size = each(terminals.smallest + [terminals.supported(columns, rows)])
  var cramped = Student(recipe.typed(), size), roomy = Student(recipe.typed())
  var rng = random.new(seed)
  list = roomy.read_whole().panels()[0].rows()
  check_selections(edit cramped, list)

  keys = home + down.repeat(rng.below(list.size)) + "\r"
  cramped.press(keys)
  roomy.press(keys)
  page = roomy.read_whole().panels()
  for pane in 1..=2 {
    check_selections(edit cramped, page[pane].rows())
    cramped.press("\t")
  }

  expect cramped.scroll_through("Generators") == page[0].unspaced()

  cramped.press("c")
  roomy.press("c")
  for side in roomy.read_whole().panels() {
    expect cramped.scroll_through(side.title) == side.unspaced()
    cramped.press("\t")
  }
}

// Each row comes into view as it's selected, and shows at least its first cells in full.
fn check_first_cells(edit cramped: Student, rows: [Row], count: Size) {
  for row in rows {
    expect cramped.selected_row().starts_with(text_of(row, row.keys()[..count]))
    cramped.press(down)
  }
}

// Presses keys that open a subgroup, and steps through its lists and its page of relatives.
fn check_relatives(typed: Str, keys: Str, size: (Int, Int)) {
  var cramped = Student(typed, size), roomy = Student(typed)
  cramped.press(keys)
  roomy.press(keys)
  for list in roomy.read_whole().panels()[1..] {
    check_selections(edit cramped, list.rows())
    cramped.press("\t")
  }

  cramped.press("r")
  roomy.press("r")
  page = roomy.read_whole().panels()
  if size == (80, 24) {
    expect cramped.read().panels()[0].rows().map(row => row.values()[..5].join(" "))
      == page[0].rows().map(row => row.values()[..5].join(" "))
  }

  check_first_cells(edit cramped, page[0].rows(), 2)  // the role and the name
  cramped.press("\t")
  check_first_cells(edit cramped, page[1].rows(), 4)  // as far as the yes or no
}

type Quotients = Int where 0 <= it <= 3

test "small terminals show each relative's role and name, and each yes or no, in quotients too" (
  recipe: Recipe,
  quotients: Quotients,
  columns: Columns,
  rows: Rows,
  seed: u32,
) {
  set_time_limit(120s)
  var rng = random.new(seed), keys = ""

  // The last normal subgroups are the smallest, so they leave the most to show.
  for _ in 0..quotients { keys += "n{end}{up.repeat(rng.below(2))}\r/" }
  keys += "{end}{up.repeat(rng.below(30))}\r"
  check_relatives(
    recipe.typed(),
    keys,
    each(terminals.smallest + [(80, 24), terminals.supported(columns, rows)]),
  )
}

test "small terminals show each role, name and yes or no beside the longest type" {
  set_time_limit(120s)
  six_swaps = "(1 2), (3 4), (5 6), (7 8), (9 10), (11 12)"
  check_relatives(six_swaps, "{down}\r", each(terminals.smallest + [(80, 24)]))
}

test "the relatives can be read at each height where their lists go from taking turns to sharing" {
  check_relatives(polygon(6), "{end}\r", (each(40, 80), each(12..=21)))
}

test "a subgroup's lists can be read while its summary and hints take the most rows" {
  // That's a Sylow 2-subgroup of S3, after this many quotients by the trivial subgroup.
  keys = "{end}\r/".repeat(each(0..=14)) + "{down}{down}\r"
  check_relatives("(1 2), (1 2 3)", keys, each(terminals.smallest))
}

type Copies = Int where 1 <= it <= 40
type S4Position = Int where 0 <= it < 30

// S4, moving several sets of four points in step, so that its elements can be of any length.
fn long_s4(copies: Copies) -> Text {
  starts = List.filled_by(copies, at => 4 * at + 1)
  swaps = starts.map(a => "({a} {a + 1})").join("")
  turns = starts.map(a => "({a} {a + 1} {a + 2} {a + 3})").join("")
  "{swaps}, {turns}"
}

// What she can read about the selected row: in it, in a dialog about it and on its own page.
fn read_details(edit student: Student, name: Str) -> Text {
  var details = unspaced(student.read().lines.filter(line => line.contains("│{name} ")).join(""))
  student.press("b")
  if not student.read().panels("{name} ").is_empty() {
    details += student.scroll_through("{name} ")
    student.press(escape)
  }

  student.press("\r\t\t")
  details += unspaced(student.read().lines[1..3].join("")) + student.scroll_through("Generators")
  student.press(escape)
  details
}

test "whatever a row cuts short can be read in full" (
  copies: Copies,
  position: S4Position,
  columns: Columns,
  rows: Rows,
) {
  set_time_limit(120s)
  var cramped = Student(long_s4(copies), terminals.supported(columns, rows))
  var roomy = Student(long_s4(copies))
  keys = down.repeat(position) + "\r"
  cramped.press(keys)
  roomy.press(keys)
  for list in roomy.read_whole().panels()[1..] {
    if list.rows().last() is some(row) and row["Name"] != "H{position + 1}" {
      cramped.press(end)
      details = read_details(edit cramped, row["Name"])
      for _, cell in row { expect details.contains(unspaced(cell)) }
    }

    cramped.press("\t")
  }
}

type Bound = Int where 0 <= it <= 25

table Label | key: Str | word: Str {
  normal    | "n"      | "normal"
  abelian   | "a"      | "abelian"
  cyclic    | "c"      | "cyclic"
  maximal   | "m"      | "maximal"
  sylow     | "s"      | "Sylow"
}

// Point 5 is outside S4, and a cycle that repeats a point can't be read.
type NearbyPoint = Int where 1 <= it <= 5
type Cycle = List<NearbyPoint> where it.size <= 3
type Cycles = List<Cycle> where it.size <= 2

fn typed_as(cycle: Cycle) -> Text { "(" + cycle.map(point => "{point}").join(" ") + ")" }

type Step = label(Label) | orders(Bound?, Bound?) | contents(Cycles, is_entered: Bool) | clear
type Steps = List<Step> where it.size <= 8

test "whichever filter keys are pressed, the rows that match are shown and can be opened" (
  steps: Steps,
) {
  var reader = Student(s4), presses = List<Label>(), least = 1, most = 24
  var contents = List<Images>()
  all = reader.read_whole().panels()[0].rows()
  for step in steps {
    match step {
      :label(label) => {
        reader.press(label.key)
        presses.push(label)
      }
      :orders(from, to) => {
        reader.press("o{from.map(n => "{n}") else ""}-{to.map(n => "{n}") else ""}\r")
        if to is some(last) and last < (from else 1) {
          reader.press(escape)  // It's refused, so the dialog is still open.
        } else {
          (least, most) = (from else 1, to else 24)
        }
      }
      :contents(cycles, is_entered) => {
        before = (reader.read(), reader.selection())
        reader.press("e{clear_field}" + cycles.map(cycle => typed_as(cycle)).join(", "))
        if is_entered { reader.press("\r") }
        if is_entered and cycles.all(cycle => is_in_s4(cycle)) {
          contents = cycles.map(cycle => model.read(typed_as(cycle)))
        } else {
          reader.press(escape)
          expect (reader.read(), reader.selection()) == before
        }
      }
      :clear => {
        reader.press("x")
        (presses, least, most, contents) = ([], 1, 24, [])
      }
    }

    expected = all.filter(row => {
      least <= order_in(row) <= most and has_wanted_labels(row, presses) and has_all(row, contents)
    })

    expect reader.read_whole().panels()[0].rows() == expected

    last = expected.last() else continue
    reader.press(down.repeat(expected.size) + "\r")
    expect is_page_of(reader.read(), last["Name"])
    reader.press(escape)
  }
}

fn is_in_s4(cycle: Cycle) -> Bool {
  Set.of(cycle).size == cycle.size and (cycle.size == 1 or not cycle.has(5))
}

fn has_all(row: Row, permutations: [Images]) -> Bool {
  members = model.words_in(model.read_all(row["Generators"]))
  permutations.all(permutation => members.has(permutation))
}

fn order_in(row: Row) -> Int { row["Order"].to_int() else panic("an order isn't a number") }

fn has_wanted_labels(row: Row, presses: [Label]) -> Bool {
  Label.all.all(label => match presses.count(pressed => pressed == label) % 3 {
    0 => true
    1 => row["Properties"].contains(label.word)
    else => not row["Properties"].contains(label.word)
  })
}

test "every row can be brought into view while the filters take the most room" {
  // In a quotient, the hints offer a way back too.
  keys = "{end}\r/nnaaccmmsso10-{Int.max_value()}\r" + each("", "e{"(1 2)(3 4), ".repeat(9)}e\r")
  var cramped = Student(s5, each(terminals.smallest)), roomy = Student(s5)
  cramped.press(keys)
  roomy.press(keys)
  rows = roomy.read_whole().panels()[0].rows()
  expect rows.size > 1
  check_selections(edit cramped, rows)
}

type Repeats = Int where 0 <= it <= 15

test "the filter's permutations stay on one row, and are cut short only if they'd overflow it" (
  repeats: Repeats,
  columns: Columns,
  rows: Rows,
) {
  typed = "(1 2), ".repeat(repeats) + "e"
  var reader = Student("(1 2)", terminals.supported(columns, rows))
  reader.press("e{typed}\r")
  whole = "e [contains {typed}]"
  expected = if whole.size <= columns { whole } else { "{whole[..columns - 2]}…]" }
  lines = reader.read().lines
  at = lines.find_where(line => line.ends_with(expected)) else panic("they aren't shown")
  expect lines[at + 1].starts_with("╭")
}
