// What a paste of several lines means. The examples come first, and then random worksheets, which
// are set beside what the student would have typed.
import random
import ./keys { backspace, home, left, paste, undo }
import ./samples { Recipe, s4 }
import ./student { Field, Screen, Student }

test on_one_line {
  "", "(1 2) \r\n\t\n (3 4)\re\ne\r\n(5 6)" => "(1 2), (3 4), e, e, (5 6)"
  "", "\n(1\r\n2),\r(3 4)\n,e\r\n"          => " (1 2), (3 4) ,e, "
  "", "(1 2) \r\n\t"                        => "(1 2), "
  "", "(1 2),\n"                            => "(1 2), "
  "", "(1 2\n"                              => "(1 2 "
  "", "(1 2) \t(3 4)"                       => "(1 2) \t(3 4)"
  "", "(1 2)\né\n(3 4)"                     => "(1 2) é (3 4)"
  "", ""                                    => ""
  "(1 2)", " \n(3 4)"                       => ", (3 4)"
  "(1 2),", " \n(3 4)"                      => "  (3 4)"
  "(1 2)", "(3\n4)"                         => "(3 4)"
}

test "permutations that are pasted one to a line get commas between them" {
  lines = "(1 2)\n(1 2 3)"
  expect Student.at_start().after(paste(lines)).text().contains("│ > (1 2), (1 2 3) │")
  screen = Student(lines).text()
  expect screen.contains("G ≅ S3, order 6,") and screen.contains("╭ 6 subgroups")
}

test "a line break beside a comma, or before the first permutation, is a blank" {
  screen = Student("\r\n(1 2 3),\r\n\r\n(2 3 4) \r\n\r\ne\r\n").text()
  expect screen.contains("G ≅ A4, order 12, generated by (1 2 3), (2 3 4), e\n")
  expect screen.contains("╭ 10 subgroups")
}

test "a line break inside a cycle is a blank" {
  screen = Student("(1 2\r3 4)\r(1 3)").text()
  expect screen.contains("G ≅ D4, order 8, generated by (1 2 3 4), (1 3)\n")
}

test "lines that are pasted one at a time get commas between them" {
  keys = paste("(1 2)\n") + paste("(1 2 3 4)\r\n")
  expect Student.at_start().after(keys).text().contains("│ > (1 2), (1 2 3 4), │")
  screen = Student.at_start().after("{keys}\r").text()
  expect screen.contains("G ≅ S4, order 24,") and screen.contains("╭ 30 subgroups")
}

test "pastes with no line break are multiplied" {
  screen = Student.at_start().after(paste("(1 2)") + paste("(1 2 3 4)") + "\r").text()
  expect screen.contains("G ≅ C3, order 3, generated by (2 3 4)\n")
}

test "a paste may end inside a cycle, inside a CRLF or before a comma" {
  keys = paste("(1 2\r") + paste("3 4)\r") + paste("\n") + paste(", (1 3)")
  screen = Student.at_start().after("{keys}\r").text()
  expect screen.contains("G ≅ D4, order 8, generated by (1 2 3 4), (1 3)\n")
}

test "a line break that starts a paste follows the text before the cursor, and is undone at once" {
  keys = "(1 2)  , e" + left.repeat(3) + paste(" \n(3 4)")
  expect Student.at_start().after(keys).text().contains("│ > (1 2), (3 4), e │")
  expect Student.at_start().after("{keys}{undo}").shows("> (1 2)  , e ")
}

test "on a terminal that doesn't mark pastes, an LF still separates permutations" {
  expect Student.at_start().after("(1 2)\n(1 2 3 4)\n\r").text().contains("G ≅ S4, order 24,")
  expect Student(s4).after("e(1 2)\n(3 4)\n\r").text().contains("e [contains (1 2), (3 4)]")
}

test "on a terminal that doesn't mark pastes, an LF inside a cycle separates points" {
  expect Student.at_start().after("(1 2\n3 4)").text().contains("│ > (1 2 3 4) │")
  expect Student.at_start().after("(1 2\n3 4)\r").text().contains("G ≅ C4, order 4,")
}

test "cycles that are side by side on one line are multiplied" {
  keys = each("(1 2) (1 2 3)\r", paste("(1 2) (1 2 3)") + "\r")
  expect Student.at_start().after(keys).text().contains("G ≅ C2, order 2, generated by (2 3)\n")
}

test "pasted lines go in at the cursor, and can be edited or undone" {
  keys = "(5 6){home}" + paste("(1 2)\n(3 4)")
  expect Student.at_start().after("{keys}, ").text().contains("│ > (1 2), (3 4), (5 6) │")
  expect Student.at_start().after("{keys}{undo}").text().contains("│ > (5 6) │")

  without_comma = Student.at_start().after(keys + left.repeat(6) + backspace + "\r").text()
  expect without_comma.contains("generated by (1 2)(3 4)(5 6)\n")
}

table Gap | text: Str {
  lf      | "\n"
  cr      | "\r"
  crlf    | "\r\n"
  space   | " "
  tab     | "\t"
}

fn drawn(edit rng: random.Rng, gaps: [Gap]) -> Text {
  List.filled_by(rng.below(3), _ => gaps[rng.below(gaps.size)].text).join("")
}

fn any_gap(edit rng: random.Rng) -> Text { drawn(edit rng, Gap.all) }

fn line_end(edit rng: random.Rng) -> Text {
  any_gap(edit rng) + [Gap.lf, :cr, :crlf][rng.below(3)].text + any_gap(edit rng)
}

// A permutation as a worksheet might set it, with blanks between its cycles and line breaks inside
// them.
fn typeset(edit rng: random.Rng, permutation: Str) -> Text {
  if permutation == "()" { return "e" }
  var text = ""
  for character in permutation.chars {
    text.add(match character {
      '(' => drawn(edit rng, [:space, :tab]) + "(" + any_gap(edit rng)
      ')' => any_gap(edit rng) + ")"
      ' ' => if rng.below(2) == 0 { " " } else { line_end(edit rng) }
      else => "{character}"
    })
  }

  text
}

// The same permutations, one to a line.
fn worksheet(edit rng: random.Rng, typed: Str) -> Text {
  var lines = any_gap(edit rng)
  for at, permutation in typed.split_text(", ").list() {
    if at > 0 {
      lines += match rng.below(4) {
        0 => "," + line_end(edit rng)
        1 => line_end(edit rng) + ","
        else => line_end(edit rng)
      }
    }

    lines += typeset(edit rng, permutation)
  }

  lines + any_gap(edit rng)
}

test "pasting permutations one to a line gives the same group as typing commas between them" (
  recipe: Recipe,
  seed: u32,
) {
  set_time_limit(120s)
  typed = recipe.typed()
  var rng = random.new(seed)
  var paster = Student(worksheet(edit rng, typed)), typist = Student("")
  typist.press("{typed}\r")
  expect paster.read_whole().lines[1].contains("generated by")
  expect paster.read_whole() == typist.read_whole()
}

// The keys that paste this text in pieces, which may end after any character.
fn in_pieces(edit rng: random.Rng, text: Str) -> Text {
  usual_size = 1 + rng.below(6)
  var keys = "", piece = ""
  for character in text.chars {
    piece.push_char(character)
    if rng.below(usual_size) == 0 { keys += paste(replace(edit piece, "")) }
  }

  keys + paste(piece)
}

// The list that these keys and then Enter lead to, or none if the text is refused.
fn list_after(group: Str, field: Field, keys: Str) -> Screen? {
  var student = Student(group)
  student.press("{field.keys}{keys}\r")
  if student.read().panels(field.title).is_empty() { student.read_whole() } else { none }
}

test "lines that are pasted in pieces give the same group or filter as typing commas" (
  recipe: Recipe,
  field: Field,
  seed: u32,
) {
  set_time_limit(120s)
  typed = recipe.typed()
  var rng = random.new(seed)
  lines = worksheet(edit rng, typed)
  expected = list_after(typed, field, typed)
  expect expected is not none
  expect list_after(typed, field, in_pieces(edit rng, lines)) == expected
}

test "lines with LFs and no paste marks give the same group or filter as typing commas" (
  recipe: Recipe,
  field: Field,
  seed: u32,
) {
  set_time_limit(120s)
  typed = recipe.typed()
  var rng = random.new(seed)

  // As keys, a CR is Enter and a tab moves the focus.
  keys = worksheet(edit rng, typed).replace("\r", "\n").replace("\t", " ")
  expected = list_after(typed, field, typed)
  expect expected is not none and list_after(typed, field, keys) == expected
}

// Some of these can't be read, and some only look like blanks.
const scraps: List<Text> = [
  "(1 2)",
  "(2 3)",
  "e",
  "(1",
  "3)",
  ",",
  " ",
  "\n",
  "\r\n",
  "\x0b",
  "\x0c",
  "\u{a0}",
  "é",
]

test "any text means the same in pieces as it does whole, or is refused both ways" {
  set_time_limit(120s)
  (field, first, second) = (each(Field.new_group, Field.filter), each(scraps), each(scraps))
  pieces: List<Text> = ["(1 2)", first, second, "(1 3)"]
  expect list_after("(12), (123)", field, pieces.map(piece => paste(piece)).join(""))
    == list_after("(12), (123)", field, paste(pieces.join("")))
}
