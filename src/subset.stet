// A set of a group's elements.
import ./group { Element, max_order }

pub type Subset { flags: [Bool; max_order] }

pub fn Subset.empty() -> Subset { Subset { flags: [false; max_order] } }

// The elements whose numbers are less than `end`.
pub spec fn Subset.below(end: Int) -> Subset {
  require 0 <= end <= max_order
  claim every element in 0..max_order { result.has(element) == (element < end) }

  var set = Subset.empty()
  for element in 0..end { set.flags[element] = true }
  set
}

pub fn Subset.has(self, element: Element) -> Bool { @flags[element] }

pub fn Subset.add(edit self, element: Element) { @flags[element] = true }

pub fn Subset.add_all(edit self, other: Subset) {
  for element in 0..max_order { @flags[element] = @has(element) or other.has(element) }
}

pub fn Subset.count(self) -> Size { @flags.count(flag => flag) }

// The members, in ascending order.
pub fn Subset.list(self) -> List<Element> {
  claim every element in 0..max_order { result.has(element) == @has(element) }
  claim result.size == @count() and result.all_distinct(element => element)

  var members = List<Element>()
  for element in 0..max_order {
    invariant members.size == @flags[..element].count(flag => flag)
    invariant every member in members { member < element }

    if @has(element) { members.push(element) }
  }

  members
}

pub fn Subset.intersection(self, other: Subset) -> Subset {
  claim every element in 0..max_order {
    result.has(element) == (@has(element) and other.has(element))
  }

  var common = Subset.empty()
  for element in 0..max_order { common.flags[element] = @has(element) and other.has(element) }
  common
}

pub spec fn is_subset(inner: Subset, outer: Subset) -> Bool {
  every element in 0..max_order {
    if inner.has(element) { outer.has(element) }
  }
}

pub fn Subset.is_within(self, outer: Subset) -> Bool {
  claim result == is_subset(self, outer)

  for element in 0..max_order {
    if @has(element) and not outer.has(element) { return false }
  }

  true
}

pub proof fn proper_subset_is_smaller(inner: Subset, outer: Subset) {
  require is_subset(inner, outer), inner != outer
  claim inner.count() < outer.count()
}
