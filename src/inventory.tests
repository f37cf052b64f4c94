import ./sample { bedroom, by, drawer, home, household, jewelry, lounge, ring, sofa, valuables }

test "an item moves in one outline, and stays put in the other" {
  var list = household()
  list.move_item(ring, :rooms, lounge)
  expect list.item(ring).place == lounge and list.item(ring).category == jewelry
  list.move_item(ring, :policy, valuables)
  expect list.item(ring).place == lounge and list.item(ring).category == valuables
}

test "the items in a removed place go to the place around it" {
  var list = household()
  list.remove_heading(:rooms, drawer)
  expect list.item(ring).place == bedroom and list.item(ring).category == jewelry
  expect list.items.size == 5 and list.terms == household().terms
}

test "a new category doesn't get the terms of one that was removed" {
  var list = household()
  list.remove_heading(:policy, jewelry)
  expect list.item(ring).category == valuables and list.item(ring).place == drawer
  coins = list.add_heading(:policy, valuables, "Coins")
  expect list.terms_of(coins) == Terms {}
}

test "a new item doesn't get the id of one that's still there" {
  var list = household()
  list.remove_item(sofa)
  lamp = list.add_item(by("Ann", "Lamp"), home, valuables)
  expect list.item(lamp).details.name == "Lamp" and list.items.size == 5
}
