// A group that's ready to explore, with names for its elements and facts about each subgroup.
import ./cosets { Coset, Side, position_of_coset }
import ./generate { generate }
import ./group { Element, Group, Order }
import ./lattice { Lattice }
import ./notation
import ./permutation { Permutation }
import ./properties { Property, deserves, element_orders, properties_of }
import ./quotient { quotient, sources }
import ./structure { familiar_name }
import ./subset { Subset }

pub data Facts { order: Order, properties: List<Property>, familiar_name: Text? }

type Depth = Int where it >= 1

// What a quotient has that the student's own group doesn't.
pub data AsQuotient {
  // How many quotients were taken to get here.
  depth: Depth,
  // The names of the members of each element, which is a coset.
  element_members: List<List<Text>>,
  // Where each subgroup comes from, such as "H2/H13".
  subgroup_sources: List<Text>,
}

pub type Catalog {
  pub readonly name: Text,
  // Where the group came from, such as "generated by (1 2), (1 2 3)".
  pub readonly origin: Text,
  pub readonly lattice: Lattice,
  pub readonly element_names: List<Text>,
  // It's none for the student's own group.
  pub readonly as_quotient: AsQuotient? = none,
  // All the permutations of the student's own group, which its quotients share.
  permutations: List<Frozen<Permutation>>,
  // The element that each of those stands for here.
  stands_for: List<Element>,
  // These are in the same order as the lattice's subgroups.
  pub readonly facts: List<Facts>,
}
  claim has_true_facts(@lattice, @facts)
  claim @stands_for.size == @permutations.size
  claim every element in @stands_for { element < @lattice.group.order }

spec fn has_true_facts(lattice: Lattice, facts: [Facts]) -> Bool {
  facts.size == lattice.subgroups.size and every at in 0..facts.size {
    describes(facts[at], lattice.group, lattice.subgroups[at].members)
  }
}

// The order is the number of members, and the labels are all of those that they deserve.
spec fn describes(facts: Facts, group: Group, members: Subset) -> Bool {
  opaque

  facts.order == members.count() and every property: Property {
    facts.properties.has(property) == deserves(group, members, property)
  }
}

pub fn Catalog.new(generators: [Permutation]) -> Catalog {
  claim if generate(generators) returns made {
    succeeds
      and result.lattice.group == made.group
      and result.element_names.size == made.permutations.size
      and every at, permutation in made.permutations {
        result.element_names[at] == notation.write(permutation)
      }
  } else {
    fails
  }

  // Each of the group's permutations stands for itself, and no other stands for anything.
  claim if succeeds and generate(generators) returns made {
    every permutation: Permutation {
      result.element_for(permutation) == made.permutations.find(permutation)
    }
  }

  made = generate(generators)
  lattice = Lattice(made.group)
  facts = facts_of(lattice)
  Catalog {
    name: "G",
    origin: "generated by " + notation.write_all(generators),
    lattice,
    element_names: made.permutations.map(permutation => notation.write(permutation)),
    stands_for: List.filled_by(made.permutations.size, at => Element(at)),
    permutations: frozen_each(take made.permutations),
    facts,
  }
}

// Freezing the whole list at once would take twice its memory, which can be tens of megabytes.
fn frozen_each(take permutations: List<Permutation>) -> List<Frozen<Permutation>> {
  claim result.size == (old permutations).size
  claim every at in 0..result.size { identical(result[at].value, (old permutations)[at]) }

  var frozen = List<Frozen<Permutation>>()
  for permutation in take permutations { frozen.push(Frozen.of(permutation)) }
  frozen
}

// The quotient by the subgroup at `position`, or none if that isn't normal.
pub fn Catalog.quotient(self, position: Size) -> Catalog? {
  require position < @facts.size
  claim (result is not none) == @facts[position].properties.has(:normal)

  // Each element is named as its own coset, and lists that coset's members.
  claim if result is some(inner) {
    quotient(@lattice.group, @lattice.subgroups[position].members) is some(made)
      and inner.lattice.group == made.group
      and inner.as_quotient is some(details)
      and inner.element_names.size == details.element_members.size == made.cosets.size
      and every at, coset in made.cosets {
        inner.element_names[at] == @coset_name(position, :left, coset)
          and details.element_members[at] == @names_of(coset.members.list())
      }
  }

  // The same permutations are accepted there, each for the coset of what it stands for here.
  claim if result is some(inner) {
    quotient(@lattice.group, @lattice.subgroups[position].members) is some(made)
      and every permutation: Permutation {
        match @element_for(permutation) {
          none => inner.element_for(permutation) is none
          some(element) => inner.element_for(permutation) is some(coset)
            and coset < made.cosets.size
            and made.cosets[coset].members.has(element)
        }
      }
  }

  made = try quotient(@lattice.group, @lattice.subgroups[position].members)
  lattice = Lattice(made.group)
  facts = facts_of(lattice)
  divisor = @subgroup_name(position)
  from = sources(@lattice, made.cosets, lattice)
  Catalog {
    name: if @is_quotient() { "({@name})/{divisor}" } else { "{@name}/{divisor}" },
    origin: "made of the cosets of {divisor} in {@name}",
    lattice,
    element_names: made.cosets.map(coset => @coset_name(position, :left, coset)),
    as_quotient: AsQuotient {
      depth: @depth() + 1,
      element_members: made.cosets.map(coset => @names_of(coset.members.list())),
      subgroup_sources: from.map(source => "{@subgroup_name(source)}/{divisor}"),
    },
    permutations: @permutations,
    stands_for: @stands_for.map(element => position_of_coset(made.cosets, element)),
    facts,
  }
}

fn facts_of(lattice: Lattice) -> List<Facts> {
  claim has_true_facts(lattice, result)

  lattice.positions().map(position => {
    properties = properties_of(lattice, position)
    orders = element_orders(lattice.group, lattice.subgroups[position].members)
    name = familiar_name(orders, properties.has(:abelian))
    Facts { order: orders.size, properties, familiar_name: name }
  })
}

// The element that a permutation stands for, which in a quotient is the coset that it falls in.
// Returns none if it isn't in the student's own group.
pub fn Catalog.element_for(self, permutation: Permutation) -> Element? {
  claim if result is some(element) { element < @lattice.group.order }

  @stands_for[try @permutations.find_where(known => known.value == permutation)]
}

pub fn Catalog.is_quotient(self) -> Bool { @as_quotient is not none }

fn Catalog.depth(self) -> Int { @as_quotient?.depth else 0 }

const name_letters = "HJLMN"  // There's no K, since K4 usually means the Klein group.

// A quotient uses the next letter, so that its subgroups aren't mistaken for its parent's.
pub fn Catalog.subgroup_name(self, position: Size) -> Text {
  "{Char(name_letters[@depth() % name_letters.size])}{position + 1}"
}

// Whether any part of the text looks like a subgroup's name, in any group or quotient.
pub fn has_subgroup_name(text: Str) -> Bool {
  for at in 1..text.size {
    if text[at].is_digit() and name_letters.bytes.has(text[at - 1]) { return true }
  }

  false
}

pub fn Catalog.index(self, position: Size) -> Int { @lattice.group.order / @facts[position].order }

pub fn Catalog.coset_name(self, position: Size, side: Side, coset: Coset) -> Text {
  match side {
    :left => @element_names[coset.representative] + @subgroup_name(position)
    :right => @subgroup_name(position) + @element_names[coset.representative]
  }
}

pub fn Catalog.names_of(self, elements: [Element]) -> List<Text> {
  elements.map(element => @element_names[element])
}

// The trivial subgroup needs no generators, but a blank would look like a mistake.
pub fn Catalog.generator_names(self, position: Size) -> List<Text> {
  generators = @lattice.subgroups[position].generators
  if generators.is_empty() { @names_of([group.identity]) } else { @names_of(generators) }
}
