// Explains the keys and the words on the other screens.
import extra/term_ui as ui
import ./widgets { bold, reading_dialog }

const entries: List<(Text, Text)> = [
  ("n a c m s", "In the list, require a property. Press again to exclude it."),
  ("o, x", "In the list, filter by order, or clear the filters."),
  (
    "e",
    "In the list, keep the subgroups that contain some permutations. With no other filter, the last is the one that they generate. In a quotient, each stands for its coset.",
  ),
  ("c, /", "In a subgroup, open its cosets, or its quotient."),
  (
    "r",
    "In a subgroup, open its relatives, such as its center, and the smallest subgroups above it.",
  ),
  ("b", "In the conjugates, show the selected one's g in full."),
  ("(1 2)(2 3)", "Applied from right to left, giving (1 2 3). e moves nothing."),
  ("order", "A subgroup's size, or an element's least power that is e."),
  ("index", "How many cosets a subgroup has."),
  ("conjugate", "gHg⁻¹, which is H with its points relabeled by g."),
  ("normal", "It has no conjugate but itself, in the whole group."),
  ("abelian", "ab = ba for all of its elements."),
  ("cyclic", "One element generates it."),
  ("maximal", "It's proper, and only the whole group is above it."),
  ("Sylow", "Its order is the highest power of a prime in the group's."),
  (
    "Type",
    "Cn is cyclic, Dn is dihedral of order 2n, and Dicn is dicyclic of order 4n. A blank means it isn't recognized.",
  ),
]

// Returns true when the student closes it.
pub fn show() -> Bool {
  var is_closed = false
  reading_dialog("help", "Help", () => {
    for (term, meaning) in entries {
      ui.row(() => {
        ui.label(term, style: bold, width: :fixed(12))
        ui.text(meaning, width: :fill)
      })
    }

    is_closed = ui.is_pressed(:escape, help: "close") or ui.is_pressed(:char('?'))
  })

  is_closed
}
