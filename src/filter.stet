// Narrows the list of subgroups by size, properties and elements.
import ./catalog { Catalog, has_subgroup_name }
import ./group { Element, Group }
import ./lattice { last_with_all_is_generated }
import ./notation
import ./permutation { Permutation }
import ./properties { Property, deserves }
import ./refusals { Refusal }
import ./span { has_all, is_generated_by }
import ./subset { Subset }

// Both ends are included. With no `most`, there's no upper limit.
pub data Orders { least: Int = 1, most: Int? = none }

// Reads "6", "4-12", "4-" or "-12". A blank allows any order.
pub fn Orders.read(text: Str) -> Orders? {
  (first, second) = text.cut('-')
  last = second else first
  var orders = Orders {}
  if not first.is_blank() { orders.least = try first.trim().to_int() }
  if not last.is_blank() { orders.most = try last.trim().to_int() }
  if orders.most is some(most) and most < orders.least { return none }
  orders
}

pub fn Orders.describe(self) -> Text {
  match @most {
    none if @least <= 1 => "any"
    none => "{@least} or more"
    some(most) if most == @least => "{most}"
    some(most) => "{@least}-{most}"
  }
}

// What a subgroup has to contain.
pub data Contents {
  typed: Text = "",
  // The same permutations, each written in the usual way.
  written: Text = "",
  // The elements that they stand for, without repeats.
  elements: List<Element> = [],
}

// Reads permutations as a new group's are read. A blank asks for none.
pub fn Contents.read(text: Str, catalog: Catalog) -> Contents {
  claim if text.is_blank() {
    succeeds and result == Contents {}
  } else if notation.read_all(text) returns permutations {
    succeeds == every permutation in permutations { catalog.element_for(permutation) is not none }
      and if succeeds {
        result.typed == text and stand_for(catalog, permutations, result.elements)
      }
  } else {
    fails
  }

  claim if succeeds {
    every element in result.elements { element < catalog.lattice.group.order }
  }

  if text.is_blank() { return Contents {} }
  permutations = notation.read_all(text) catch mistake {
    // A quotient's rows invite her to type a subgroup's name, which can never be read.
    if catalog.is_quotient() and has_subgroup_name(text) { fail Refusal.subgroup_name }
    fail Refusal.unreadable(mistake)
  }

  var elements = List<Element>()
  for permutation in permutations {
    element =
      catalog.element_for(permutation) else fail Refusal.not_in_group(notation.write(permutation))
    elements.push_unique(element)
  }

  Contents { typed: text, written: notation.write_all(permutations), elements }
}

// The elements are those that the permutations stand for, and no others.
spec fn stand_for(catalog: Catalog, permutations: [Permutation], elements: [Element]) -> Bool {
  (every permutation in permutations {
    catalog.element_for(permutation) is some(element) and elements.has(element)
  })
    and every element in elements {
      any permutation in permutations { catalog.element_for(permutation) == element }
    }
}

// `wanted` says whether a subgroup must have a property or lack it. Those it leaves out don't
// matter.
pub data Filter {
  orders: Orders = Orders {},
  wanted: Map<Property, Bool> = Map(),
  contents: Contents = Contents {},
}

// Goes from ignoring the property to requiring it, then to excluding it, and back.
pub fn Filter.cycle(edit self, property: Property) {
  match @wanted.get(property) {
    none => @wanted[property] = true
    some(true) => @wanted[property] = false
    some(false) => _ = @wanted.swap_remove(property)
  }
}

// The positions of the subgroups that pass.
pub fn Filter.matching(self, catalog: Catalog) -> List<Size> {
  // It goes by the subgroups' own elements, whatever is listed about them.
  claim every at, subgroup in catalog.lattice.subgroups {
    result.has(at) == suits(self, catalog.lattice.group, subgroup.members)
  }

  claim result.all_distinct(at => at) and every at in result { at < catalog.facts.size }

  // Nothing is hidden until the student asks.
  claim if self == Filter {} {
    every at in 0..catalog.lattice.subgroups.size { result.has(at) }
  }

  // With only this filter on, the last row is the subgroup that the elements generate.
  claim if @asks_only_for_elements_of(catalog.lattice.group) {
    result.last() is some(last)
      and is_generated_by(
        catalog.lattice.group,
        catalog.lattice.subgroups[last].members,
        @contents.elements,
      )
  }

  rows = catalog.lattice.positions().filter(at => @accepts(catalog, at))
  proof if @asks_only_for_elements_of(catalog.lattice.group) {
    last_with_all_is_generated(catalog.lattice, @contents.elements, rows)
  }

  rows
}

spec fn Filter.asks_only_for_elements_of(self, group: Group) -> Bool {
  @orders == Orders {}
    and @wanted.is_empty()
    and every element in @contents.elements { element < group.order }
}

spec fn suits(filter: Filter, group: Group, members: Subset) -> Bool {
  members.count() >= filter.orders.least
    and (if filter.orders.most is some(most) { members.count() <= most })
    and has_all(members, filter.contents.elements)
    and every property, is_wanted in filter.wanted {
      deserves(group, members, property) == is_wanted
    }
}

fn Filter.accepts(self, catalog: Catalog, position: Size) -> Bool {
  require position < catalog.facts.size
  claim result == suits(self, catalog.lattice.group, catalog.lattice.subgroups[position].members)

  facts = catalog.facts[position]
  members = catalog.lattice.subgroups[position].members
  if facts.order < @orders.least { return false }
  if @orders.most is some(most) and facts.order > most { return false }
  if not @contents.elements.all(element => members.has(element)) { return false }
  @wanted.all((property, is_wanted) => facts.properties.has(property) == is_wanted)
}
