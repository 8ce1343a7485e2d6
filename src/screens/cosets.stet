// The screen that sets a subgroup's left cosets beside its right ones.
import extra/term_ui as ui
import ../app { CosetsPage, Link }
import ../catalog { Catalog }
import ../cosets { Coset, Side }
import ./elements { Section }
import ./widgets { bold, is_quotient_pressed, track_focus }

pub fn show(catalog: Catalog, edit page: CosetsPage) -> Link? {
  name = catalog.subgroup_name(page.position)
  count = page.left.size.with_noun("coset", "cosets")
  size = catalog.facts[page.position].order.with_noun("element", "elements")
  ui.text("{name} splits {catalog.name} into {count} of {size}", style: bold)
  ui.text(
    if page.left == page.right {
      "The left and right cosets are the same, as {name} is normal."
    } else {
      "{name} isn't normal. A * marks each coset that the other side doesn't have."
    }
  )

  ui.row(() => {
    elements.panel(
      Side.left.name,
      "Left cosets",
      sections(catalog, page.position, :left, page.left, page.right),
    )
    elements.panel(
      Side.right.name,
      "Right cosets",
      sections(catalog, page.position, :right, page.right, page.left),
    )
  })

  track_focus(edit page.side, Side.all, side => side.name)
  if is_quotient_pressed(catalog, page.position) { :quotient(page.position) } else { none }
}

fn sections(
  catalog: Catalog,
  position: Size,
  side: Side,
  cosets: [Coset],
  others: [Coset],
) -> List<Section> {
  cosets.map(coset => {
    name = catalog.coset_name(position, side, coset)
    mark = if others.any(other => other.members == coset.members) { "" } else { "*" }
    Section { heading: "{name}{mark}:", names: catalog.names_of(coset.members.list()) }
  })
}
