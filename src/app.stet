// The program's state, and what the student can do to it. It knows nothing about the screen.
import extra/tui { Editor }
import ./catalog { Catalog }
import ./conjugacy { Conjugate, are_the_conjugates, conjugates }
import ./cosets { Coset, Side, are_the_cosets, cosets_of }
import ./filter { Contents, Filter, Orders }
import ./combinations { TooLarge }
import ./lattice { are_the_maximal }
import ./notation { Mistake }
import ./properties { Property }
import ./refusals { Refusal }
import ./relatives { Above, are_the_above, are_the_relatives, relatives_of, smallest_above }

// What's in a field, and why it was last refused. `T` is what the field's widget edits.
pub type Draft<T> { pub typed: T, pub readonly problem: Text? = none }

fn Draft.refuse(edit self, refusal: Refusal) { @problem = refusal.message() }

// A filter that's being typed.
pub type Dialog = orders(Draft<Text>) | contents(Draft<Editor>)

pub data ListPage {
  filter: Filter = Filter {},
  // A row among those that pass the filter.
  selected: Size = 0,
  dialog: Dialog? = none,
}

pub fn ListPage.cycle_filter(edit self, property: Property) {
  @filter.cycle(property)
  @selected = 0
}

pub fn ListPage.clear_filter(edit self) { self = ListPage {} }

// Opens an empty field.
pub fn ListPage.ask_for_orders(edit self) {
  claim keeps_list(old self, self)

  @dialog = :orders(Draft { typed: "" })
}

// Opens the field on the text that's in force.
pub fn ListPage.ask_for_contents(edit self) {
  claim keeps_list(old self, self)

  @dialog = :contents(draft_of(@filter.contents.typed))
}

// The cursor is at the text's end, and there's nothing to undo.
fn draft_of(text: Str) -> Draft<Editor> { Draft { typed: Editor.with_text(text, []) } }

// Filters by what's typed, or says why it can't.
pub fn ListPage.submit_dialog(edit self, catalog: Catalog) {
  claim if old @dialog is some(:contents(before)) {
    if Contents.read(before.typed.text(), catalog) returns contents {
      @filter == Filter { ..old @filter, contents } and @selected == 0 and @dialog is none
    } else {
      keeps_list(old self, self)
        and @dialog is some(:contents(after))
        and after.typed.text() == before.typed.text()
        and after.problem is not none
    }
  }

  edit dialog = @dialog else panic("no dialog is open")
  filter = match edit dialog {
    :orders(draft) => {
      orders = Orders.read(draft.typed) else return draft.refuse(:not_orders)
      Filter { ..@filter, orders }
    }
    :contents(draft) => {
      contents = Contents.read(draft.typed.text(), catalog) catch refusal {
        return draft.refuse(refusal)
      }

      Filter { ..@filter, contents }
    }
  }

  self = ListPage { filter }
}

pub fn ListPage.cancel_dialog(edit self) {
  claim keeps_list(old self, self)

  @dialog = none
}

spec fn keeps_list(before: ListPage, after: ListPage) -> Bool {
  identical(after.filter, before.filter) and after.selected == before.selected
}

// Tab goes through these in order.
pub type Pane = maximal | conjugates | elements

pub type SubgroupPage {
  pub readonly position: Size,
  pub readonly maximal: List<Size>,
  pub readonly conjugates: List<Conjugate>,
  pub selected_maximal: Size = 0,
  pub selected_conjugate: Size = 0,
  // Where the focus is.
  pub pane: Pane = :maximal,
  // Whether the selected conjugate's relabeling is open in a dialog.
  pub shows_relabeling: Bool = false,
}

pub type CosetsPage {
  pub readonly position: Size,
  pub readonly left: List<Coset>,
  pub readonly right: List<Coset>,
  // Where the focus is.
  pub side: Side = :left,
}

pub type RelativesPane = roles | above

pub type RelativesPage {
  pub readonly position: Size,
  // The position of the subgroup that fills each role.
  pub readonly relatives: List<Size>,
  pub readonly above: List<Above>,
  pub selected_role: Size = 0,
  pub selected_above: Size = 0,
  // Where the focus is.
  pub pane: RelativesPane = :roles,
}

pub type Page =
  | list(ListPage)
  | subgroup(SubgroupPage)
  | cosets(CosetsPage)
  | relatives(RelativesPage)

// Where a page can lead. Each case holds the position of a subgroup in the current catalog.
pub type Link = subgroup(Size) | cosets(Size) | relatives(Size) | quotient(Size)

// The state is copied for every key, so visits share their catalog.
pub data Visit { catalog: Frozen<Catalog>, page: Page }

pub type App {
  // The field on the screen for choosing a group.
  pub draft: Draft<Editor> = draft_of(""),
  pub example: Size = 0,
  pub readonly is_choosing_group: Bool = true,
  pub shows_help: Bool = false,
  // The pages that led to the current one, which is last.
  pub trail: List<Visit> = [],
}

pub fn App.new() -> App { App {} }

// Starts on the group that's typed, or says why it can't.
pub fn App.submit(edit self) {
  catalog = Catalog(notation.read_all(@draft.typed.text())) catch e {
    @draft.refuse(match e {
      Mistake(mistake) => :unreadable(mistake)
      TooLarge(_) => :too_large
    })

    return
  }

  @trail = [first_visit(catalog)]
  @resume()
}

fn first_visit(take catalog: Catalog) -> Visit {
  Visit { catalog: Frozen.of(catalog), page: :list(ListPage {}) }
}

pub fn App.follow(edit self, link: Link) {
  require not @trail.is_empty()

  // The link is read in the group that the student is looking at, and the way back is kept.
  claim @trail.size == old @trail.size + 1 and (old @trail).is_prefix_of(@trail)
  claim answers(@trail[@trail.size - 1], @trail[@trail.size - 2].catalog.value, link)

  @trail.push(destination(@trail[@trail.size - 1].catalog, link))
}

// The visit is to the subgroup that the link names, and has the right lists for it.
spec fn answers(visit: Visit, catalog: Catalog, link: Link) -> Bool {
  lattice = catalog.lattice
  match link {
    :subgroup(position) => visit.catalog.value == catalog
      and visit.page is :subgroup(page)
      and page.position == position
      and are_the_maximal(lattice, position, page.maximal)
      and are_the_conjugates(lattice, position, page.conjugates)
    :cosets(position) => visit.catalog.value == catalog
      and visit.page is :cosets(page)
      and page.position == position
      and lattice.subgroups.get(position) is some(subgroup)
      and are_the_cosets(lattice.group, subgroup.members, :left, page.left)
      and are_the_cosets(lattice.group, subgroup.members, :right, page.right)
    :relatives(position) => visit.catalog.value == catalog
      and visit.page is :relatives(page)
      and page.position == position
      and are_the_relatives(lattice, position, page.relatives)
      and are_the_above(lattice, position, page.above)
    :quotient(position) => visit.page == :list(ListPage {})
      and position < catalog.facts.size
      and catalog.quotient(position) == visit.catalog.value
  }
}

fn destination(catalog: Frozen<Catalog>, link: Link) -> Visit {
  claim answers(result, catalog.value, link)

  match link {
    :subgroup(position) => {
      maximal = catalog.lattice.maximal_in(position)
      page = SubgroupPage { position, maximal, conjugates: conjugates(catalog.lattice, position) }
      Visit { catalog, page: :subgroup(page) }
    }
    :cosets(position) => {
      members = catalog.lattice.subgroups[position].members
      left = cosets_of(catalog.lattice.group, members, :left)
      right = cosets_of(catalog.lattice.group, members, :right)
      Visit { catalog, page: :cosets(CosetsPage { position, left, right }) }
    }
    :relatives(position) => {
      above = smallest_above(catalog.lattice, position)
      page = RelativesPage { position, relatives: relatives_of(catalog.lattice, position), above }
      Visit { catalog, page: :relatives(page) }
    }
    :quotient(position) => first_visit(
      catalog.quotient(position) else panic("only a normal subgroup links to a quotient")
    )
  }
}

pub fn App.can_go_back(self) -> Bool { @trail.size > 1 }

pub fn App.go_back(edit self) {
  require @can_go_back()

  @trail.truncate(@trail.size - 1)
}

pub fn App.retype(edit self, text: Str) { @draft = draft_of(text) }

pub fn App.choose_group(edit self) {
  @retype(@draft.typed.text())
  @is_choosing_group = true
}

// Stops choosing a group, and shows the current page.
pub fn App.resume(edit self) {
  require not @trail.is_empty()

  @draft.problem = none
  @is_choosing_group = false
}
