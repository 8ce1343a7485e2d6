// What a paste of several lines means. It's set beside what the student would have typed.
import random
import ./keys { paste }
import ./samples { Recipe }
import ./student { Field, Screen, Student }

table Gap | text: Str {
  lf      | "\n"
  cr      | "\r"
  crlf    | "\r\n"
  space   | " "
  tab     | "\t"
}

fn drawn(edit rng: random.Rng, gaps: [Gap]) -> Text {
  List.filled_by(rng.below(3), _ => gaps[rng.below(gaps.size)].text).join("")
}

fn any_gap(edit rng: random.Rng) -> Text { drawn(edit rng, Gap.all) }

fn line_end(edit rng: random.Rng) -> Text {
  any_gap(edit rng) + [Gap.lf, :cr, :crlf][rng.below(3)].text + any_gap(edit rng)
}

// A permutation as a worksheet might set it, with blanks between its cycles and line breaks inside
// them.
fn typeset(edit rng: random.Rng, permutation: Str) -> Text {
  if permutation == "()" { return "e" }
  var text = ""
  for character in permutation.chars {
    text.add(match character {
      '(' => drawn(edit rng, [:space, :tab]) + "(" + any_gap(edit rng)
      ')' => any_gap(edit rng) + ")"
      ' ' => if rng.below(2) == 0 { " " } else { line_end(edit rng) }
      else => "{character}"
    })
  }

  text
}

// The same permutations, one to a line.
fn worksheet(edit rng: random.Rng, typed: Str) -> Text {
  var lines = any_gap(edit rng)
  for at, permutation in typed.split_text(", ").list() {
    if at > 0 {
      lines += match rng.below(4) {
        0 => "," + line_end(edit rng)
        1 => line_end(edit rng) + ","
        else => line_end(edit rng)
      }
    }

    lines += typeset(edit rng, permutation)
  }

  lines + any_gap(edit rng)
}

test "pasting permutations one to a line gives the same group as typing commas between them" (
  recipe: Recipe,
  seed: u32,
) {
  set_time_limit(120s)
  typed = recipe.typed()
  var rng = random.new(seed)
  var paster = Student(worksheet(edit rng, typed)), typist = Student("")
  typist.press("{typed}\r")
  expect paster.read_whole().lines[1].contains("generated by")
  expect paster.read_whole() == typist.read_whole()
}

// The keys that paste this text in pieces, which may end after any character.
fn in_pieces(edit rng: random.Rng, text: Str) -> Text {
  usual_size = 1 + rng.below(6)
  var keys = "", piece = ""
  for character in text.chars {
    piece.push_char(character)
    if rng.below(usual_size) == 0 { keys += paste(replace(edit piece, "")) }
  }

  keys + paste(piece)
}

// The list that these keys and then Enter lead to, or none if the text is refused.
fn list_after(group: Str, field: Field, keys: Str) -> Screen? {
  var student = Student(group)
  student.press("{field.keys}{keys}\r")
  if student.read().panels(field.title).is_empty() { student.read_whole() } else { none }
}

test "so does pasting them in pieces, and it gives the same filter" (
  recipe: Recipe,
  field: Field,
  seed: u32,
) {
  set_time_limit(120s)
  typed = recipe.typed()
  var rng = random.new(seed)
  lines = worksheet(edit rng, typed)
  expected = list_after(typed, field, typed)
  expect expected is not none
  expect list_after(typed, field, in_pieces(edit rng, lines)) == expected
}

test "so does sending them with no paste marks, and LF between the lines" (
  recipe: Recipe,
  field: Field,
  seed: u32,
) {
  set_time_limit(120s)
  typed = recipe.typed()
  var rng = random.new(seed)

  // As keys, a CR is Enter and a tab moves the focus.
  keys = worksheet(edit rng, typed).replace("\r", "\n").replace("\t", " ")
  expected = list_after(typed, field, typed)
  expect expected is not none and list_after(typed, field, keys) == expected
}

// Some of these can't be read, and some only look like blanks.
const scraps: List<Text> = [
  "(1 2)",
  "(2 3)",
  "e",
  "(1",
  "3)",
  ",",
  " ",
  "\n",
  "\r\n",
  "\x0b",
  "\x0c",
  "\u{a0}",
  "é",
]

test "any text means the same in pieces as it does whole, or is refused both ways" {
  set_time_limit(120s)
  (field, first, second) = (each(Field.new_group, Field.filter), each(scraps), each(scraps))
  pieces: List<Text> = ["(1 2)", first, second, "(1 3)"]
  expect list_after("(12), (123)", field, pieces.map(piece => paste(piece)).join(""))
    == list_after("(12), (123)", field, paste(pieces.join("")))
}
