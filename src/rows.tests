import ./sample { bedroom, home, household }

fn sketch(side: Side, folded: [HeadingId] = []) -> Text {
  list = household()
  of(list, side, Set.of(folded)).map(row => "-".repeat(row.depth) + row.name(list, side)).join(" ")
}

test "the same items are laid out by place and by category" {
  expect sketch(:rooms)
    == "Home -Lounge --Sofa --Oil painting -Bedroom --Top drawer ---Gold ring ---Earrings --Towels"
  expect sketch(:policy)
    == "Whole policy -Furniture --Sofa -Valuables --Jewelry ---Gold ring ---Earrings --Oil painting -Towels"
}

test "a folded heading hides all that's inside it" {
  expect sketch(:rooms, [bedroom]) == "Home -Lounge --Sofa --Oil painting -Bedroom"
  expect sketch(:rooms, [home]) == "Home"
}

test "each item has one row, inside its own heading" (
  side: Side,
  parents: List<u8>,
  homes: List<u8>,
) {
  var list = household()
  for choice in parents {
    headings = list.outline(side).headings
    _ = list.add_heading(side, headings[choice % headings.size].id, "New")
  }

  headings = list.outline(side).headings
  for at, choice in homes {
    list.move_item(list.items[at % list.items.size].id, side, headings[choice % headings.size].id)
  }

  rows = of(list, side)
  expect rows.size == headings.size + list.items.size
  for item in list.items {
    at = rows.find_where(row => row.entry == :item(item.id)) else panic("{item.id} has no row")
    expect rows[..at].last_where(row => row.depth < rows[at].depth)?.entry
      == :heading(item.heading(side))
  }
}
