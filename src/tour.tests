// Tours a group's screens, and sets all that they say beside the model.
import random
import ./keys { down, escape, paste }
import ./model { Images }
import ./samples { Recipe, Sample }
import ./student { Panel, Row, Screen, Student }

// A group as the model has it.
type Expected {
  name: Text,
  origin: Text,
  // Each element's name, from the simplest up.
  names: Map<Images, Text>,
  // The element that each of the first group's permutations stands for.
  stands_for: Map<Images, Images>,
  // In a quotient, the names of each coset's members.
  members: Map<Images, Text> = Map(),
  // In a quotient, where each subgroup comes from, such as "H2/H13".
  sources: Map<List<Images>, Text> = Map(),
  // How many quotients were taken to get here.
  depth: Size = 0,
}

fn Expected.new(typed: Str) -> Expected {
  generators = model.read_all(typed)
  elements = model.simplest_first(model.words_in(generators))
  Expected {
    name: "G",
    origin: "generated by " + generators.map(generator => model.write(generator)).join(", "),
    names: Map.of(elements, element => (element, model.write(element))),
    stands_for: Map.of(elements, element => (element, element)),
  }
}

fn Expected.element(self, name: Str) -> Images {
  for element, known in @names {
    if known == name { return element }
  }

  panic("no element is named {name}")
}

// What a list of generators on the screen produces.
fn Expected.produced_by(self, generators: Str) -> List<Images> {
  model.words_in(generators.split(',').map(name => @element(name.trim())))
}

fn Expected.write(self, set: [Images]) -> Text {
  @names.keys().filter(element => set.has(element)).map(element => @names[element]).join(", ")
}

// A coset goes by its simplest member.
type Coset { first: Images, set: List<Images> }

fn Expected.cosets(self, coset_of: fn(Images) -> List<Images>) -> List<Coset> {
  var first_in = Map<List<Images>, Images>()
  for element, _ in @names { _ = first_in.get_or_insert(coset_of(element), element) }
  first_in.map((set, first) => Coset { first, set })
}

// Multiplying by a coset rearranges the cosets, so a quotient is a group of permutations too.
fn Expected.quotient(self, list: [Listed], divided: Listed) -> Expected {
  (divisor, normal) = (divided.row["Name"], divided.set)
  cosets = @cosets(g => model.left_coset(g, normal))
  var inner = Expected {
    name: if @depth == 0 { "G/{divisor}" } else { "({@name})/{divisor}" },
    origin: "made of the cosets of {divisor} in {@name}",
    names: Map(),
    stands_for: Map(),
    depth: @depth + 1,
  }

  sets = cosets.map(coset => coset.set)
  for coset in cosets {
    element = model.action_on(sets, coset.first)
    inner.names[element] = @names[coset.first] + divisor
    inner.members[element] = @write(coset.set)
  }

  for permutation, element in @stands_for {
    inner.stands_for[permutation] = model.action_on(sets, element)
  }

  // The program starts from the quotient's subgroups, so this starts from the parent's.
  for listed in list.filter(outer => normal.all(element => outer.set.has(element))) {
    image = Set.of(listed.set.map(element => model.action_on(sets, element))).keys().sorted()
    inner.sources[image] = "{listed.row["Name"]}/{divisor}"
  }

  inner
}

// A row in the list of all subgroups, and the elements that its generators produce.
type Listed { row: Row, set: List<Images> }

fn Listed.is_normal(self) -> Bool { @row["Properties"].contains("normal") }

fn headline(name: Str, subgroup: Listed) -> Text {
  kind = subgroup.row["Type"]
  likeness = if kind.is_empty() { "" } else { " ≅ {kind}" }
  "{name}{likeness}, order {subgroup.set.size}"
}

fn listed_in(screen: Screen, group: Expected) -> List<Listed> {
  screen.panels()[0].rows().map(row => Listed { row, set: group.produced_by(row["Generators"]) })
}

fn check_list(screen: Screen, group: Expected) -> List<Listed> {
  elements = group.names.keys()
  all = model.subgroups(elements)
  list = listed_in(screen, group)
  expect list.map(listed => listed.set).sorted() == all
  expect list.map(listed => -listed.set.size).is_sorted()
  expect screen.panels()[0].title == all.size.with_noun("subgroup", "subgroups")
  expect screen.lines[1] == "{headline(group.name, list[0])}, {group.origin}"
  for at, listed in list {
    expect listed.row["Name"] == ["H", "J", "L", "M", "N"][group.depth % 5] + "{at + 1}"
    expect listed.row["Order"] == "{listed.set.size}"
    expect listed.row["Type"] == model.type_name(listed.set)
    expect listed.row["Properties"] == model.labels(elements, all, listed.set)
    expect not model.can_generate(listed.set, listed.row["Generators"].split(',').count() - 1)
      or listed.set.size == 1
  }

  list
}

fn check_subgroup(screen: Screen, group: Expected, list: [Listed], opened: Listed) {
  index = group.names.size / opened.set.size
  expect screen.lines[1] == "{headline(opened.row["Name"], opened)}, index {index} in {group.name}"

  labels = opened.row["Properties"]
  remark = if labels.contains("normal") { "" } else { "(not normal, so it has no quotient)" }
  expect screen.lines[2] == "{labels} {remark}".trim()

  panels = screen.panels()
  expect panels[0].sections() == element_sections(group, opened)
  check_maximal(panels[1], list, opened)
  check_conjugates(panels[2], group, list, opened)
}

fn element_sections(group: Expected, opened: Listed) -> List<Text> {
  var sections: List<Text> = ["generators: {opened.row["Generators"]}"]
  members = group.names.keys().filter(a => opened.set.has(a)).sorted_by(a => model.order_of(a))
  if group.depth > 0 {
    return sections
      + members.map(a => "{group.names[a]}, order {model.order_of(a)}: {group.members[a]}")
  }

  for order, alike in members.group_by(a => model.order_of(a)) {
    sections.push("order {order}: {group.write(alike)}")
  }

  sections
}

// The subgroup that a row names, once the given cells are seen to agree with the list's.
fn subgroup_in(row: Row, columns: [Str], list: [Listed]) -> List<Images> {
  listed = list.first_where(other => other.row["Name"] == row["Name"])
    else panic("a row names no subgroup")
  for column in columns { expect row[column] == listed.row[column] }
  listed.set
}

fn check_maximal(panel: Panel, list: [Listed], opened: Listed) {
  expected = model.maximal(list.map(listed => listed.set), opened.set)
  expect panel.rows().map(row => subgroup_in(row, ["Order", "Type", "Generators"], list))
    == expected
  expect panel.title
    == expected.size.with_noun("largest proper subgroup", "largest proper subgroups")
}

fn check_conjugates(panel: Panel, group: Expected, list: [Listed], opened: Listed) {
  rows = panel.rows()
  shown = rows.map(row => subgroup_in(row, ["Generators"], list))
  expect shown.sorted() == model.conjugates(group.names.keys(), opened.set)
  expect shown == rows.map(row => model.relabeled(opened.set, group.element(row["By"])))
  expect shown[0] == opened.set
  expect panel.title
    == if rows.size == 1 { "No conjugate but itself" } else { "{rows.size} conjugates" }
}

fn check_relatives(screen: Screen, group: Expected, list: [Listed], opened: Listed) {
  source = if group.depth > 0 { " = {group.sources[opened.set]}" } else { "" }
  expect screen.lines[1] == headline(opened.row["Name"] + source, opened)

  rows = screen.panel("Relatives").rows()
  expected = model.relatives(group.names.keys(), opened.set)
  expect rows.map(row => row["Role"])
    == ["Normalizer", "Centralizer", "Center", "Commutator", "Core", "Normal closure"]
  expect rows.map(row => subgroup_in(row, ["Order", "Type", "Generators"], list)) == expected
  expect rows.map(row => row["Index"]) == expected.map(set => "{group.names.size / set.size}")
  check_above(screen.panels()[1], list, opened)
}

fn check_above(panel: Panel, list: [Listed], opened: Listed) {
  rows = panel.rows()
  expected = model.above(list.map(listed => listed.set), opened.set)
  expect rows.map(row => subgroup_in(row, ["Order", "Type", "Generators"], list)) == expected
  expect rows.map(row => row["{opened.row["Name"]} normal in it?"])
    == expected.map(outer => copy if model.is_normal_in(opened.set, outer) { "yes" } else { "no" })
  expect panel.title
    == expected.size.with_noun("smallest subgroup above", "smallest subgroups above")
  expect panel.texts()[0].starts_with("Nothing is above") == (opened.set == list[0].set)
}

fn check_cosets(screen: Screen, group: Expected, opened: Listed) {
  name = opened.row["Name"]
  left = group.cosets(g => model.left_coset(g, opened.set))
  right = group.cosets(g => model.right_coset(opened.set, g))
  count = left.size.with_noun("coset", "cosets")
  size = opened.set.size.with_noun("element", "elements")
  expect screen.lines[1] == "{name} splits {group.name} into {count} of {size}"
  expect screen.lines[2].contains(
    if opened.is_normal() { "{name} is normal" } else { "{name} isn't normal" }
  )

  panels = screen.panels()
  expect panels.map(panel => panel.title) == ["Left cosets", "Right cosets"]
  expect panels[0].sections() == coset_sections(group, left, right, g => g + name)
  expect panels[1].sections() == coset_sections(group, right, left, g => name + g)
}

fn coset_sections(
  group: Expected,
  cosets: [Coset],
  other_side: [Coset],
  name: fn(Str) -> Text,
) -> List<Text> {
  cosets.map(coset => {
    mark = if other_side.has(coset) { "" } else { "*" }
    "{name(group.names[coset.first])}{mark}: {group.write(coset.set)}"
  })
}

// Checks the list, and the page, relatives, cosets and quotient of each subgroup that `choose`
// picks. It gets the list, and returns positions in it.
fn tour(
  edit student: Student,
  group: Expected,
  last_depth: Size,
  choose: fn([Listed]) -> List<Int>,
) {
  list = check_list(student.read_whole(), group)
  chosen = choose(list)
  for at, listed in list {
    if chosen.has(at) {
      student.press("\r")
      page = student.read_whole()
      check_subgroup(page, group, list, listed)
      if not listed.is_normal() {
        student.press("/")
        expect student.read_whole() == page
      } else if group.depth < last_depth {
        student.press("/")
        tour(edit student, group.quotient(list, listed), last_depth, choose)
        student.press(escape)
      }

      student.press("r")
      check_relatives(student.read_whole(), group, list, listed)
      student.press(escape + "c")
      check_cosets(student.read_whole(), group, listed)
      student.press(escape + escape)
    }

    student.press(down)
  }
}

fn all_of(list: [Listed]) -> List<Int> { List.filled_by(list.size, at => Int(at)) }

test "every screen of each sample says what the model does" {
  set_time_limit(120s)
  typed = each(Sample.all).typed
  var student = Student(typed)
  tour(edit student, Expected(typed), last_depth: 0, all_of)
}

test "every screen of the small samples says what the model does, down through two quotients" {
  set_time_limit(120s)
  typed = each(Sample.all.filter(sample => sample.order <= 24)).typed
  var student = Student(typed)
  tour(edit student, Expected(typed), last_depth: 2, all_of)
}

test "a few screens of any group say what the model does, down through two quotients" (
  recipe: Recipe,
  seed: u32,
) {
  set_time_limit(120s)
  var student = Student(recipe.typed()), rng = random.new(seed)
  tour(edit student, Expected(recipe.typed()), last_depth: 2, list => {
    normal = all_of(list).filter(at => list[at].is_normal())
    [rng.below(list.size), normal[rng.below(normal.size)]]
  })
}

test "a chain of quotients whose letters start again says what the model does" {
  var student = Student("(1 2), (1 2 3)", size: (120, 40))

  // a swap's, and the trivial one
  (of_a_swap, trivial) = (2, 5)
  tour(edit student, Expected("(1 2), (1 2 3)"), last_depth: 6, _ => [of_a_swap, trivial])
}

// Asks for these permutations, and then clears the filter.
fn check_contents(edit student: Student, group: Expected, list: [Listed], asked: [Images]) {
  typed = asked.map(permutation => model.write(permutation)).join(", ")
  elements = asked.map(permutation => group.stands_for[permutation])
  student.press("e" + paste(typed) + "\r")
  screen = student.read_whole()
  expect screen.lines.any(line => line.ends_with("e [contains {typed}]"))

  shown = screen.panels()[0].rows().map(row => subgroup_in(row, ["Generators"], list))
  expect shown == model.containing(list.map(listed => listed.set), elements)
  expect shown.last() == model.words_in(elements)
  student.press("x")
}

test "in any group and its quotients, the last row that contains some permutations is what they generate" (
  recipe: Recipe,
  seed: u32,
) {
  set_time_limit(120s)
  var student = Student(recipe.typed()), group = Expected(recipe.typed()), rng = random.new(seed)
  permutations = group.names.keys()
  for _ in 0..3 {
    list = listed_in(student.read_whole(), group)
    for count in 1..=3 {
      asked = List.filled_by(count, _ => permutations[rng.below(permutations.size)])
      check_contents(edit student, group, list, asked)
    }

    // The last normal subgroups are the smallest, so they leave the most to filter.
    normal = all_of(list).filter(at => list[at].is_normal()).last_items(3)
    at = normal[rng.below(normal.size)]
    student.press(down.repeat(at) + "\r/")
    group = group.quotient(list, list[at])
  }
}
