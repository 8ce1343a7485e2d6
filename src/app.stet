// The program's state, and what the student can do to it. It knows nothing about the screen.
import ./catalog { Catalog }
import ./generate { TooLarge }
import ./group { max_order }
import ./notation { Mistake }

pub data ListPage { selected: Size = 0 }

pub type Page = list(ListPage)

// The state is copied for every key, so visits share their catalog.
pub data Visit { catalog: Frozen<Catalog>, page: Page }

pub type App {
  pub typed: Text = "",
  pub example: Size = 0,
  // Why the last permutations were refused.
  pub readonly problem: Text? = none,
  pub readonly is_choosing_group: Bool = true,
  // The pages that led to the current one, which is last.
  pub trail: List<Visit> = [],
}

pub fn App.new() -> App { App {} }

// Starts on the group that's typed, or says why it can't.
pub fn App.submit(edit self) {
  catalog = Catalog(notation.read_all(@typed)) catch e {
    @problem = match e {
      Mistake(mistake) => mistake.message()
      TooLarge(_) => "These generate more than {max_order} elements, which is too many to explore."
    }

    return
  }

  @trail = [Visit { catalog: Frozen.of(catalog), page: :list(ListPage {}) }]
  @resume()
}

pub fn App.choose_group(edit self) { @is_choosing_group = true }

// Stops choosing a group, and shows the current page.
pub fn App.resume(edit self) {
  require not @trail.is_empty()

  @problem = none
  @is_choosing_group = false
}
