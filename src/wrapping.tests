// Where the panels of elements break their lines. The last test goes by a terminal that's too wide
// to break any element, and tour.tests compares what that shows with the model.
import random
import ./keys { down }
import ./samples { cycle, polygon }
import ./student { Panel, Student }
import ./terminals { Columns }

fn polygon_at_h29() -> Student { Student(polygon(24)).after("o4\r\r") }

test "a long generator breaks between cycles, and its second line is indented" {
  var student = polygon_at_h29()
  expect student.text().starts_with("G › H29 ")
  expect student.read().panel("Generators").indented()[..2] == [
    "generators: (1 3)(4 24)(5 23)(6 22)(7 21)(8 20)(9 19)(10 18)(11 17)(12 16)",
    "              (13 15),",
  ]
}

test "among the cosets, long elements break between cycles, and only a name starts at the edge" {
  lines = polygon_at_h29().after("c").read().panel(each("Left", "Right")).indented()
  expect lines[1..5] == [
    "  e,",
    "  (1 3)(4 24)(5 23)(6 22)(7 21)(8 20)",
    "    (9 19)(10 18)(11 17)(12 16)",
    "    (13 15),",
  ]

  // Two cosets are in view, and the second one's name takes several lines.
  starts = lines.filter(line => not line.starts_with(" "))
  expect starts.size == 2 and starts[0].ends_with(":") and not starts[1].ends_with(":")
}

test "a cycle that's too long for a line is split between points" {
  expect Student(cycle(30)).after("\r").read().panel("Generators").indented()[..2] == [
    "generators: (1 2 3 4 5 6 7 8 9 10 11 12 13 14 15 16 17 18 19 20 21 22 23 24",
    "              25 26 27 28 29 30)",
  ]
}

const digits = ascii_set("0123456789")

// The part of a name that's on one line, and the column that it starts in.
type Piece { column: Int, text: Text }

// Takes a name's pieces off the front of the lines, where they must all be, in order.
fn take_pieces(edit lines: List<Text>, name: Str) -> List<Piece> {
  var pieces = List<Piece>(), rest = name
  while not rest.is_empty() {
    shown = copy lines[0].trim_start()
    column = lines[0].size - shown.size
    text = shown.first_bytes(rest.size)
    expect not text.is_empty() and rest.starts_with(text)

    pieces.push(Piece { column, text })
    rest = rest[text.size..].trim_start()
    if text == shown {
      _ = lines.remove(0)
    } else {
      lines[0] = " ".repeat(column + text.size) + shown[text.size..]
    }
  }

  pieces
}

// `width` is how long a line may be.
fn check_breaks(name: Str, pieces: [Piece], width: Int) {
  var at = pieces[0].text.size
  for piece in pieces[1..] {
    expect piece.column > pieces[0].column

    (before, after) = (name[..at], name[at..])
    if before.count("(") > before.count(")") {
      cycle = "({before.cut_last('(').1 else ""}{after.cut(')').0})"
      expect cycle.size > width - piece.column
      expect cycle.size > width - pieces[0].column or not name.starts_with(cycle)

      number_start = before[before.trim_end_chars(digits).size..]
      number_end = after[..after.size - after.trim_start_chars(digits).size]
      if not after.starts_with(" ") {
        // A parenthesis stays with its number if there's room for both.
        extra = if number_start.is_empty() or number_end.is_empty() { 1 } else { 0 }
        expect number_start.size + number_end.size + extra > width - piece.column
      }
    }

    at = name.size - after.trim_start().size + piece.text.size
  }
}

fn check_panel(cramped: Panel, roomy: Panel) {
  scrollbar = 1
  width = cramped.lines[0].size - scrollbar
  var lines = cramped.indented()
  for section in roomy.sections() {
    (label, members) = section.cut(':')
    heading = take_pieces(edit lines, "{label}:")
    check_breaks("{label}:", heading, width)
    expect heading[0].column == 0

    for member in (members else "").trim().replace(", ", ",\n").lines() {
      pieces = take_pieces(edit lines, member)
      check_breaks(member, pieces, width)
      expect heading.all(piece => piece.column != pieces[0].column)
    }
  }

  expect lines.all(line => line.is_empty())
}

type Corners = Int where 3 <= it <= 8
type Zeros = Int where 0 <= it <= 18
type Quotients = Int where 0 <= it <= 2

// A polygon's symmetries, with some zeros after the number of each corner.
fn spread_out(corners: Corners, zeros: Zeros) -> Text {
  padding = "0".repeat(zeros)
  polygon(corners).replace(", ", ",").replace(" ", "{padding} ").replace(")", "{padding})")
}

fn press_both(edit cramped: Student, edit roomy: Student, keys: Str) {
  cramped.press(keys)
  roomy.press(keys)
}

fn open_any(edit cramped: Student, edit roomy: Student, edit rng: random.Rng) {
  count = roomy.read_whole().panels()[0].rows().size
  press_both(edit cramped, edit roomy, down.repeat(rng.below(count)) + "\r")
}

test "all of each element comes into view, in order, broken only where it has to be" (
  corners: Corners,
  zeros: Zeros,
  quotients: Quotients,
  columns: Columns,
  seed: u32,
) {
  set_time_limit(120s)
  typed = spread_out(corners, zeros)
  var cramped = Student(typed, terminals.lowest(columns))
  var roomy = Student(typed, (800, 40)), rng = random.new(seed)
  for _ in 0..quotients {
    press_both(edit cramped, edit roomy, "n")
    open_any(edit cramped, edit roomy, edit rng)
    press_both(edit cramped, edit roomy, "/")
  }

  open_any(edit cramped, edit roomy, edit rng)
  cramped.press("\t\t")
  check_panel(cramped.unroll("Generators"), roomy.read_whole().panel("Generators"))

  press_both(edit cramped, edit roomy, "c")
  for side in roomy.read_whole().panels() {
    check_panel(cramped.unroll(side.title), side)
    cramped.press("\t")
  }
}
