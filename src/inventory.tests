import ./estimate { Estimate }
import ./model { Steps }
import ./sample {
  bedroom, by, drawer, home, household, jewelry, lounge, painting, ring, sofa, towels, valuables,
}

test "an item moves in one outline, and stays put in the other" {
  var list = household()
  list.move_item(ring, :rooms, lounge)
  expect list.item(ring).place == lounge and list.item(ring).category == jewelry
  list.move_item(ring, :policy, valuables)
  expect list.item(ring).place == lounge and list.item(ring).category == valuables
}

test "the items in a removed place go to the place around it" {
  var list = household()
  list.remove_heading(:rooms, drawer)
  expect list.item(ring).place == bedroom and list.item(ring).category == jewelry
  expect list.items.size == 5 and list.terms == household().terms
}

test "a new category doesn't get the terms of one that was removed" {
  var list = household()
  list.remove_heading(:policy, jewelry)
  expect list.item(ring).category == valuables and list.item(ring).place == drawer
  coins = list.add_heading(:policy, valuables, "Coins")
  expect list.terms_of(coins) == Terms {}
}

test "a new item doesn't get the id of one that's still there" {
  var list = household()
  list.remove_item(sofa)
  lamp = list.add_item(by("Ann", "Lamp"), home, valuables)
  expect list.item(lamp).details.name == "Lamp" and list.items.size == 5
}

test "articles that are split off have all that was entered, but for the place and the receipt" {
  var list = household()
  facts = Facts { quantity: 6, price: 10, age: 7, yearly_allowance: 20 }
  details = Details { name: "Towels", listed_by: "Bo", note: "Blue", facts }
  list.set_details(towels, details)
  list.set_receipt(towels, Receipt { spent: 40, replaced: 4 })
  list.move_item(towels, :policy, valuables)
  before = copy list.items

  id = list.split_item(towels, 2, lounge)
  four = Details { ..details, facts: Facts { ..facts, quantity: 4 } }
  two = Details { ..details, facts: Facts { ..facts, quantity: 2, split_after: 4 } }
  expect list.items
    == before[..4] + [
      Item { ..before[4], details: four },
      Item { id, details: two, place: lounge, category: valuables },
    ]
}

test "articles that are split off make a kept pair with the rest, and with all that those did" {
  var list = household()
  lamp = list.add_item(by("Ann", "Lamp"), home, valuables)
  for (a, b) in [(sofa, towels), (towels, lamp), (ring, painting)] { list.keep_both(Pair(a, b)) }
  before = list.kept_pairs()
  id = list.split_item(towels, 2, lounge)
  expect list.kept_pairs() == before + [Pair(towels, id), Pair(sofa, id), Pair(lamp, id)]
}

test "splitting an item changes no category's figures, nor what's paid so far" (
  steps: Steps,
  choice: u8,
  count: Quantity,
) {
  var list = model.replacing_after(steps)
  before = Estimate.of(list)
  item = list.items[choice % list.items.size]
  most = item.details.facts.quantity - max(count_replaced(item.receipt), 1)
  if most == 0 { return }
  _ = list.split_item(item.id, 1 + count % most, home)

  after = Estimate.of(list)
  expect after.coverage.category_losses == before.coverage.category_losses
  expect after.coverage.categories == before.coverage.categories
  expect model.three_figures(list)[..2]
    == [before.payout.payable_now(), before.payout.due_on_receipts()]
}
