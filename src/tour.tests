// Tours a group's screens, and sets all that they say beside the model.
import random
import ./model { Images }
import ./samples { Recipe, Sample }
import ./student { Panel, Row, Screen, Student, down, escape }

// A group as the model has it.
type Expected {
  name: Text,
  origin: Text,
  // Each element's name, from the simplest up.
  names: Map<Images, Text>,
}

fn Expected.new(typed: Str) -> Expected {
  generators = model.read_all(typed)
  elements = model.simplest_first(model.words_in(generators))
  Expected {
    name: "G",
    origin: "generated by " + generators.map(generator => model.write(generator)).join(", "),
    names: Map.of(elements, element => (element, model.write(element))),
  }
}

fn Expected.element(self, name: Str) -> Images {
  for element, known in @names {
    if known == name { return element }
  }

  panic("no element is named {name}")
}

// What a list of generators on the screen produces.
fn Expected.produced_by(self, generators: Str) -> List<Images> {
  model.words_in(generators.split(',').map(name => @element(name.trim())))
}

fn Expected.write(self, set: [Images]) -> Text {
  @names.keys().filter(element => set.has(element)).map(element => @names[element]).join(", ")
}

// A row in the list of all subgroups, and the elements that its generators produce.
type Listed { row: Row, set: List<Images> }

fn headline(name: Str, subgroup: Listed) -> Text {
  kind = subgroup.row["Type"]
  likeness = if kind.is_empty() { "" } else { " ≅ {kind}" }
  "{name}{likeness}, order {subgroup.set.size}"
}

fn check_list(screen: Screen, group: Expected) -> List<Listed> {
  elements = group.names.keys()
  all = model.subgroups(elements)
  panel = screen.panels()[0]
  list = panel.rows().map(row => Listed { row, set: group.produced_by(row["Generators"]) })
  expect list.map(listed => listed.set).sorted() == all
  expect list.map(listed => -listed.set.size).is_sorted()
  expect panel.title == all.size.with_noun("subgroup", "subgroups")
  expect screen.lines[1] == "{headline(group.name, list[0])}, {group.origin}"
  for at, listed in list {
    expect listed.row["Name"] == "H{at + 1}"
    expect listed.row["Order"] == "{listed.set.size}"
    expect listed.row["Properties"] == model.labels(elements, all, listed.set)
  }

  list
}

fn check_subgroup(screen: Screen, group: Expected, list: [Listed], opened: Listed) {
  index = group.names.size / opened.set.size
  expect screen.lines[1] == "{headline(opened.row["Name"], opened)}, index {index} in {group.name}"

  labels = opened.row["Properties"]
  remark = if labels.contains("normal") { "" } else { "(not normal, so it has no quotient)" }
  expect screen.lines[2] == "{labels} {remark}".trim()

  panels = screen.panels()
  expect panels[0].sections() == element_sections(group, opened)
  check_maximal(panels[1], list, opened)
  check_conjugates(panels[2], group, list, opened)
}

fn element_sections(group: Expected, opened: Listed) -> List<Text> {
  var sections: List<Text> = ["generators: {opened.row["Generators"]}"]
  members = group.names.keys().filter(a => opened.set.has(a)).sorted_by(a => model.order_of(a))
  for order, alike in members.group_by(a => model.order_of(a)) {
    sections.push("order {order}: {group.write(alike)}")
  }

  sections
}

// The subgroup that a row names, once the given cells are seen to agree with the list's.
fn subgroup_in(row: Row, columns: [Str], list: [Listed]) -> List<Images> {
  listed = list.first_where(other => other.row["Name"] == row["Name"])
    else panic("a row names no subgroup")
  for column in columns { expect row[column] == listed.row[column] }
  listed.set
}

fn check_maximal(panel: Panel, list: [Listed], opened: Listed) {
  expected = model.maximal(list.map(listed => listed.set), opened.set)
  expect panel.rows().map(row => subgroup_in(row, ["Order", "Type", "Generators"], list))
    == expected
  expect panel.title
    == expected.size.with_noun("largest proper subgroup", "largest proper subgroups")
}

fn check_conjugates(panel: Panel, group: Expected, list: [Listed], opened: Listed) {
  rows = panel.rows()
  shown = rows.map(row => subgroup_in(row, ["Generators"], list))
  expect shown.sorted() == model.conjugates(group.names.keys(), opened.set)
  expect shown == rows.map(row => model.relabeled(opened.set, group.element(row["By"])))
  expect shown[0] == opened.set
  expect panel.title
    == if rows.size == 1 { "No conjugate but itself" } else { "{rows.size} conjugates" }
}

// Checks the list, and the page of each subgroup that `is_chosen` picks, given how many there are.
fn tour(edit student: Student, group: Expected, is_chosen: fn(Size) -> Bool) {
  list = check_list(student.read_whole(), group)
  for listed in list {
    if is_chosen(list.size) {
      student.press("\r")
      check_subgroup(student.read_whole(), group, list, listed)
      student.press(escape)
    }

    student.press(down)
  }
}

test "every screen of each sample says what the model does" {
  set_time_limit(120s)
  typed = each(Sample.all).typed
  var student = Student(typed)
  tour(edit student, Expected(typed), _ => true)
}

test "a few screens of any group say what the model does" (recipe: Recipe, seed: u32) {
  set_time_limit(120s)
  var student = Student(recipe.typed()), rng = random.new(seed)
  tour(edit student, Expected(recipe.typed()), count => rng.below(count) < 2)
}
