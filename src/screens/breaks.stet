// Breaks the name of an element or a coset into lines. Names are ASCII, so a byte is a column.

// The places where a name may be broken, from the best to the worst.
type Seam = before_cycle | after_cycle | before_word | inside_parenthesis | anywhere

fn Seam.is_between(self, left: u8, right: u8) -> Bool {
  match self {
    :before_cycle => right == '('
    :after_cycle => left == ')'
    :before_word => right is ' ' | 'A'..='Z'  // That's a point, or a subgroup's name.
    :inside_parenthesis => left == '(' or right == ')'
    :anywhere => true
  }
}

// Lines of at most `width` columns. All but the first start with `indent` spaces, and get at least
// one character even if those leave no room.
pub fn lines(name: Str, width: Int, indent: Size) -> List<Text> {
  var filled: List<Text> = [""]
  fill(edit filled, name, Seam.all, width, indent)
  filled
}

// Adds the part whole if any line could hold it, and otherwise splits it at the first kind of seam.
fn fill(edit filled: List<Text>, part: Str, seams: [Seam], width: Int, indent: Size) {
  if edit filled.last() is some(line) and line.size + part.size <= width {
    line.add(part)
  } else if indent + part.trim_start().size <= width or seams.is_empty() {
    filled.push(" ".repeat(indent) + part.trim_start())
  } else {
    var start = 0
    for end in 1..=part.size {
      if end == part.size or seams[0].is_between(part[end - 1], part[end]) {
        fill(edit filled, part[start..end], seams[1..], width, indent)
        start = end
      }
    }
  }
}

test lines {
  "(1 2)(3 4),", 11, 2              => ["(1 2)(3 4),"]
  "(1 2)(3 4),", 10, 2              => ["(1 2)", "  (3 4),"]
  "(1 2 3 4),", 9, 2                => ["(1 2 3 4)", "  ,"]
  "(1 2)(3 4 5 6 7)", 9, 2          => ["(1 2)(3 4", "  5 6 7)"]
  "(1 1234567)", 9, 2               => ["(1", "  1234567", "  )"]
  "(1 12345678)", 9, 2              => ["(1 123456", "  78)"]
  "(1 2)H13J10L11, order 2:", 10, 2 => ["(1 2)H13", "  J10L11,", "  order 2:"]
  "(1 2)", 1, 2                     => ["(", "  1", "  ", "  2", "  )"]
}
