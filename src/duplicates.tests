import ./outline { HeadingId }
import ./sample { bedroom, by, household, lounge, sofa, whole_policy }

fn Inventory.with_item(self, lister: Str, name: Str, place: HeadingId = lounge) -> Inventory {
  var list = copy self
  _ = list.add_item(by(lister, name), place, whole_policy)
  list
}

fn names(list: Inventory) -> List<Text> {
  find(list)
    .map(pair => "{list.item(pair.first).details.name}/{list.item(pair.second).details.name}")
}

test "two relatives name one thing in their own ways, in any room" {
  (first, second) = each(
    ("Sofa", "Green couch"),
    ("Samsung TV, 55 inch", "television"),
    ("Blue wool coat", "Blue winter coat"),
    ("Mattress", "matress"),
    ("Dining chairs", "chair (dining)"),
  )
  var list = Inventory.new()
  attic = list.add_heading(:rooms, list.places.top(), "Attic")
  expect find(list.with_item("Ann", first, attic).with_item("Bo", second, list.places.top())).size
    == 1
}

test "a slip or a plural doesn't hide a thing that two relatives listed" {
  (first, second) = each(
    ("Refrigerator", "Refridgerator"),
    ("Television", "Televison"),
    ("Mattress", "Mattres"),
    ("Bookshelf", "Bookshelves"),
    ("Camera lens", "Camera lenses"),
    ("Axe", "Axes"),
  )
  expect names(household().with_item("Ann", first).with_item("Bo", second)) == ["{first}/{second}"]
}

test "things that only share a word aren't suspected" {
  expect names(household().with_item("Bo", each("Gold watch", "Key ring", "Lamp"))) == []
}

test "one person is suspected only of the same name in the same place" {
  expect names(household().with_item("ann", "Sofa", bedroom)) == []
  expect names(household().with_item("Ann", "Sofa cushion")) == []
  expect names(household().with_item("ANN", "sofa")) == ["Sofa/sofa"]
}

test "an item with no lister may have come from anyone" {
  expect names(household().with_item("", "Lamp").with_item("", "Lamp", bedroom)) == ["Lamp/Lamp"]
}

test "the likeliest pair comes first, and settling one brings up the next" {
  var list = household().with_item("Bo", "Ring").with_item("Bo", "Couch").with_item("Cy", "Settee")
  expect names(list) == ["Sofa/Couch", "Sofa/Settee", "Gold ring/Ring"]
  list.tell_apart(ItemId(7), sofa)
  expect names(list) == ["Sofa/Settee", "Couch/Settee", "Gold ring/Ring"]
}

test "a new item isn't covered by what was said about a removed one" {
  var list = household().with_item("Bo", "Couch")
  list.tell_apart(sofa, ItemId(6))
  expect names(list) == []
  list.remove_item(ItemId(6))
  expect names(list.with_item("Bo", "Settee")) == ["Sofa/Settee"]
}

type Word = red | lamp | desk | cushion | cushoin | sofa | couch

test "the index misses no item that comparing every pair would flag" (
  listed: List<(Bool, Bool, [Word; 3])>,
) {
  var list = household()
  for (is_ann, is_lounge, name) in listed {
    list = list.with_item(
      if is_ann { "Ann" } else { "Bo" },
      name.map(word => word.name).join(" "),
      if is_lounge { lounge } else { bedroom },
    )
  }

  pairs = find(list)
  for item in list.items {
    if list.items.any(other => other.id != item.id and is_like(item, other)) {
      expect pairs.any(pair => pair.first == item.id or pair.second == item.id)
    }
  }

  for pair in pairs {
    (first, second) = (list.item(pair.first), list.item(pair.second))
    expect first.id != second.id and (is_like(first, second) or is_like(second, first))
  }
}

fn is_like(a: inventory.Item, b: inventory.Item) -> Bool {
  (ours, theirs) = (words.of(a.details.name), words.of(b.details.name))
  if a.details.listed_by == b.details.listed_by { return a.place == b.place and ours == theirs }
  spellings = theirs.flat_map(word => words.spellings(word))
  shared = ours.count(word => words.spellings(word).any(spelling => spellings.has(spelling)))
  shared * 3 >= min(ours.size, theirs.size) * 2
}
