// Why the text in a field can be refused, and what the student is told.
import ./group { max_order }
import ./notation { Mistake }

pub type Refusal =
  | unreadable(Mistake)
  | too_large
  | not_in_group(permutation: Text)
  | subgroup_name
  | not_orders

pub fn Refusal.message(self) -> Text {
  match self {
    :unreadable(mistake) => explain(mistake)
    :too_large => "These generate more than {max_order} elements, which is too many to explore."
    :not_in_group(permutation) => "Not in this group: {permutation}."
    :subgroup_name => "Leave out the subgroup's name, and type only the permutation."
    :not_orders => "That isn't a number or a rising range."
  }
}

fn explain(mistake: Mistake) -> Text {
  match mistake {
    :expected_cycle => "Expected a permutation, written in cycles such as (1 2 3)."
    :expected_point => "Expected a point's number, or a ) to close the cycle."
    :expected_comma => "Expected a comma before the next permutation."
    :bad_point(digits) =>
      "{shortened(digits)} can't be a point. Points run from 1 to {Int.max_value()}."
    :repeated_point(point, cycle) => "Point {point} is repeated in the cycle ({cycle})."
    :ambiguous_cycle(digits) => "({shortened(digits)}) could be one point or several. Add spaces, or leave out a point that stays put."
  }
}

// With more, a number could push the reason that follows it off a small screen.
const most_digits_quoted = 30

fn shortened(digits: Str) -> Text {
  if digits.size <= most_digits_quoted { digits } else { "{digits[..most_digits_quoted]}…" }
}
