// Reads and writes cycle notation, such as "(1 2)(3 4), (1 2 3)".
import scan
import ./permutation { Permutation, Point }

pub type Mistake =
  | expected_cycle
  | expected_point
  | expected_comma
  | bad_point(Text)
  | repeated_point(Point, cycle: Text)
  | ambiguous_cycle(Text)

const digit_set = ascii_set("0123456789")

// The runs of digits between a pair of parentheses.
type WrittenCycle = List<Text>

pub fn write(permutation: Permutation) -> Text {
  cycles = permutation.cycles()
  if cycles.is_empty() { return "e" }
  cycles.map(cycle => "(" + cycle.map(point => "{point}").join(" ") + ")").join("")
}

pub fn write_all(permutations: [Permutation]) -> Text {
  permutations.map(permutation => write(permutation)).join(", ")
}

// Reads one or more permutations with commas between them. Spare commas may follow any of them.
pub fn read_all(text: Str) -> List<Permutation> {
  var scanner = scan.new(text)
  var written: List<List<WrittenCycle>> = [scan_permutation(edit scanner)]
  while scanner.eat_token(",") {
    if scanner.skip_to_token() is none | some(',') { continue }
    written.push(scan_permutation(edit scanner))
  }

  if scanner.skip_to_token() is not none { fail Mistake.expected_comma }

  // Textbooks write (123) for (1 2 3). That's only safe to assume if no cycle separates its points.
  is_compact = written.all(cycles => cycles.all(cycle => cycle.size <= 1))
  written.map(cycles => product_of(cycles.map(cycle => read_cycle(cycle, is_compact))))
}

// Each product copies its factors, so going by halves keeps a long run of cycles from being
// quadratic.
fn product_of(factors: [Permutation]) -> Permutation {
  half = factors.size / 2
  match factors {
    [] => Permutation.identity()
    [only] => only
    else => product_of(factors[..half]).after(product_of(factors[half..]))
  }
}

fn scan_permutation(edit scanner: scan.Scanner) -> List<WrittenCycle> {
  var cycles = List<WrittenCycle>()
  if scanner.eat_token("e") { return cycles }
  while scanner.eat_token("(") { cycles.push(scan_rest_of_cycle(edit scanner)) }
  if cycles.is_empty() { fail Mistake.expected_cycle }
  cycles
}

fn scan_rest_of_cycle(edit scanner: scan.Scanner) -> WrittenCycle {
  var numbers = List<Text>()
  while not scanner.eat_token(")") {
    if not numbers.is_empty() { _ = scanner.eat_token(",") }
    digits = scanner.eat_word(digit_set)
    if digits.is_empty() { fail Mistake.expected_point }
    numbers.push(digits)
  }

  numbers
}

fn read_cycle(cycle: WrittenCycle, is_compact: Bool) -> Permutation {
  points = match cycle {
    [digits] if is_compact => digits.char_list().map(digit => read_point("{digit}"))
    [digits] if digits.size > 1 => fail Mistake.ambiguous_cycle(digits)
    else => cycle.map(digits => read_point(digits))
  }

  if first_repeat(points) is some(at) { fail Mistake.repeated_point(points[at], cycle.join(" ")) }
  Permutation.cycle(points) else panic("no point is repeated")
}

// The position at which a point is first met a second time.
fn first_repeat(points: [Point]) -> Size? {
  claim if result is some(at) { at < points.size and points[..at].has(points[at]) }
  claim every at in 0..(result else points.size) { not points[..at].has(points[at]) }

  var met = Set<Point>()
  for at, point in points {
    if not met.add(point) { return at }
  }

  none
}

fn read_point(digits: Str) -> Point {
  number = digits.to_int() else fail Mistake.bad_point(digits)
  Point.of(number) else fail Mistake.bad_point(digits)
}
