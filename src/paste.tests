// What a paste of several lines means. It's set beside what the student would have typed.
import random
import ./samples { Recipe }
import ./student { Student }

table Gap | text: Str {
  lf      | "\n"
  cr      | "\r"
  crlf    | "\r\n"
  space   | " "
  tab     | "\t"
}

fn drawn(edit rng: random.Rng, gaps: [Gap]) -> Text {
  List.filled_by(rng.below(3), _ => gaps[rng.below(gaps.size)].text).join("")
}

fn any_gap(edit rng: random.Rng) -> Text { drawn(edit rng, Gap.all) }

fn line_end(edit rng: random.Rng) -> Text {
  any_gap(edit rng) + [Gap.lf, :cr, :crlf][rng.below(3)].text + any_gap(edit rng)
}

// A permutation as a worksheet might set it, with blanks between its cycles and line breaks inside
// them.
fn typeset(edit rng: random.Rng, permutation: Str) -> Text {
  if permutation == "()" { return "e" }
  var text = ""
  for character in permutation.chars {
    text.add(match character {
      '(' => drawn(edit rng, [:space, :tab]) + "(" + any_gap(edit rng)
      ')' => any_gap(edit rng) + ")"
      ' ' => if rng.below(2) == 0 { " " } else { line_end(edit rng) }
      else => "{character}"
    })
  }

  text
}

test "pasting permutations one to a line gives the same group as typing commas between them" (
  recipe: Recipe,
  seed: u32,
) {
  set_time_limit(120s)
  typed = recipe.typed()
  var rng = random.new(seed), lines = any_gap(edit rng)
  for at, permutation in typed.split_text(", ").list() {
    if at > 0 {
      lines += match rng.below(4) {
        0 => "," + line_end(edit rng)
        1 => line_end(edit rng) + ","
        else => line_end(edit rng)
      }
    }

    lines += typeset(edit rng, permutation)
  }

  var paster = Student(lines + any_gap(edit rng)), typist = Student("")
  typist.press("{typed}\r")
  expect paster.read_whole().lines[1].contains("generated by")
  expect paster.read_whole() == typist.read_whole()
}
