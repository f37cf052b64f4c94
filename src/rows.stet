// Lays out one view of the inventory as a list of rows.
import ./inventory { Inventory, ItemId, Side }
import ./outline { HeadingId }

pub type Entry = heading(HeadingId) | item(ItemId)

// `at` is the entry's position among its outline's headings, or among the items.
pub data Row { entry: Entry, at: Size, depth: Size }

pub spec fn Row.points_at_its_entry(self, list: Inventory, side: Side) -> Bool {
  match @entry {
    :heading(id) => list.outline(side).headings.get(@at)?.id == id
    :item(id) => list.items.get(@at)?.id == id
  }
}

// Each heading is followed by the headings inside it, and then by its own items. So the items that
// haven't been sorted yet come last, and don't push the categories off the screen.
pub fn of(list: Inventory, side: Side, folded: Set<HeadingId> = Set()) -> List<Row> {
  // A row's figures are looked up by `at`, so they're those of its own entry.
  claim every row in result { row.points_at_its_entry(list, side) }

  var items_under = Map<HeadingId, List<Size>>()
  for at, item in list.items { items_under.get_or_insert(item.heading(side), []).push(at) }

  // `open` has the unfolded headings around the current one, whose items are still to come.
  var rows = List<Row>(), open = List<HeadingId>()
  for at, heading in list.outline(side).headings {
    if heading.depth > open.size { continue }
    close_to(heading.depth, edit open, edit rows, list, items_under)
    rows.push(Row { entry: :heading(heading.id), at, depth: heading.depth })
    if not folded.has(heading.id) { open.push(heading.id) }
  }

  close_to(0, edit open, edit rows, list, items_under)
  rows
}

fn close_to(
  depth: Size,
  edit open: List<HeadingId>,
  edit rows: List<Row>,
  list: Inventory,
  items_under: Map<HeadingId, List<Size>>,
) {
  while open.size > depth and open.pop() is some(heading) {
    for at in items_under.get(heading) else continue {
      rows.push(Row { entry: :item(list.items[at].id), at, depth: open.size + 1 })
    }
  }
}

pub fn Row.name(self, list: Inventory, side: Side) -> Str {
  match @entry {
    :heading(_) => list.outline(side).headings[@at].name
    :item(_) => list.items[@at].details.name
  }
}

pub fn Entry.name(self, list: Inventory, side: Side) -> Str {
  match self {
    :heading(id) => list.outline(side).name(id)
    :item(id) => list.item(id).details.name
  }
}
