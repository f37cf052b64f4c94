// Proofs that compare the figures of two lists, such as before and after a move. None of this runs.
part of estimate

// Moving things between rooms, or changing the rooms themselves, changes no figure but the rooms'.
pub proof fn rooms_are_ignored(before: Inventory, after: Inventory) {
  require differs_only_in_rooms(before, after)
  claim Estimate.of(before).coverage == Estimate.of(after).coverage
  claim Estimate.of(before).payout == Estimate.of(after).payout

  prove filed_items(before) == filed_items(after)
}

// Moving some of an item changes neither the total loss, nor what any category allows.
pub proof fn splits_are_ignored(
  before: Inventory,
  after: Inventory,
  id: ItemId,
  count: Quantity,
  earlier: Coverage,
  later: Coverage,
) {
  require is_split(before, after, id, count)
  require earlier == Estimate.of(before).coverage, later == Estimate.of(after).coverage
  claim earlier.category_losses[0] == later.category_losses[0]
  claim every at, category in earlier.categories {
    later.categories[at].allowed == category.allowed
  }

  spec at = before.position(id)
  spec homes = homes_of(filed_items(before), before.categories)
  prove homes_of(filed_items(after), after.categories) == homes + [homes[at]]
  spec (facts, terms) = (before.items[at].details.facts, earlier.item_terms[homes[at]])
  prove earlier.item_terms == later.item_terms
  prove earlier.items.size == before.items.size and later.items.size == before.items.size + 1
  prove every other in 0..before.items.size {
    other == at or later.items[other] == earlier.items[other]
  }

  prove earlier.items[at] == valuation.value(facts, terms)
  prove later.items[at] == valuation.value(facts.split(count).0, terms)
  prove later.items[before.items.size] == valuation.value(facts.split(count).1, terms)
  valuation.parts_add_up(facts, count, terms)
  totals.parts_have_same_sum(
    earlier.items.map(item => Cents(item.loss)),
    later.items.map(item => Cents(item.loss)),
    at,
  )
  prove earlier.items.sum(item => item.loss) == earlier.items.map(item => Cents(item.loss)).sum()
  prove later.items.sum(item => item.loss) == later.items.map(item => Cents(item.loss)).sum()
  prove earlier.items.sum(item => item.loss) == later.items.sum(item => item.loss)
  prove earlier.category_losses[0] == earlier.items.sum(item => item.loss)
  prove later.category_losses[0] == later.items.sum(item => item.loss)
  totals.parts_allow_the_same(
    before.categories.parents(),
    limits_of(before.categories, before.terms),
    homes,
    estimates_of(earlier.items),
    estimates_of(later.items),
    at,
    earlier.categories,
    later.categories,
    0,
  )
}

// Nor does it change Payable now or Due on receipts.
pub proof fn splits_pay_the_same(
  before: Inventory,
  after: Inventory,
  id: ItemId,
  count: Quantity,
  earlier: Payout,
  later: Payout,
) {
  require is_split(before, after, id, count)
  require earlier == Estimate.of(before).payout, later == Estimate.of(after).payout
  claim earlier.payable_now() == later.payable_now()
  claim earlier.due_on_receipts() == later.due_on_receipts()

  spec at = before.position(id)
  spec item = before.items[at]
  spec terms = Estimate.of(before).coverage.item_terms[earlier.policy.homes[at]]
  prove Estimate.of(before).coverage.item_terms == Estimate.of(after).coverage.item_terms
  prove later.policy.homes == earlier.policy.homes + [earlier.policy.homes[at]]
  prove every other in 0..before.items.size {
    other == at or later.items[other] == earlier.items[other]
  }

  replacement.parts_count_alike(item.details.facts, count, terms, item.receipt)
  earlier.policy.parts_pay_the_same(
    later.policy,
    earlier.items.map(each => each.without_receipt),
    later.items.map(each => each.without_receipt),
    at,
    earlier.without_receipts,
    later.without_receipts,
  )
  earlier.policy.parts_pay_the_same(
    later.policy,
    earlier.items.map(each => each.with_receipt),
    later.items.map(each => each.with_receipt),
    at,
    earlier.with_receipts,
    later.with_receipts,
  )
}

// Entering, updating or taking off a receipt changes no figure in either view, nor Payable now.
pub proof fn receipts_come_later(before: Inventory, after: Inventory, id: ItemId) {
  require differs_only_in_receipt(before, after, id)
  claim Estimate.of(before).coverage == Estimate.of(after).coverage
  claim Estimate.of(before).place_losses == Estimate.of(after).place_losses
  claim Estimate.of(before).payout.payable_now() == Estimate.of(after).payout.payable_now()

  prove filed_items(before) == filed_items(after)
  prove before.items.map(item => before.places.position(item.place))
    == after.items.map(item => after.places.position(item.place))
}

// Giving an item a receipt never lowers what's paid, whatever other receipts there are.
pub proof fn receipts_only_add(
  before: Inventory,
  after: Inventory,
  id: ItemId,
  earlier: Payout,
  later: Payout,
) {
  require differs_only_in_receipt(before, after, id)
  require every item in before.items { item.id != id or item.receipt is none }
  require earlier == Estimate.of(before).payout, later == Estimate.of(after).payout
  claim earlier.with_receipts.paid <= later.with_receipts.paid

  prove filed_items(before) == filed_items(after)
  prove earlier.policy == later.policy
  prove every at in 0..before.items.size {
    earlier.items[at].with_receipt.is_at_most(later.items[at].with_receipt)
  }

  earlier.policy.more_never_pays_less(
    earlier.items.map(item => item.with_receipt),
    later.items.map(item => item.with_receipt),
    earlier.with_receipts,
    later.with_receipts,
  )
}

// The three figures never come to more than would be payable now if everything had been new.
pub proof fn never_more_than_new(
  list: Inventory,
  all_new: Inventory,
  real: Payout,
  as_new: Payout,
) {
  require differs_only_in_items(list, all_new), list.items.size == all_new.items.size
  require every at, item in list.items {
    all_new.items[at].category == item.category
      and all_new.items[at].details.facts == Facts { ..item.details.facts, age: 0 }
  }

  require real == Estimate.of(list).payout, as_new == Estimate.of(all_new).payout
  claim real.payable_now() + real.due_on_receipts() + real.still_held_back() <= as_new.payable_now()

  prove real.policy == as_new.policy
  prove every at in 0..list.items.size {
    real.items[at].all_replaced.is_at_most(as_new.items[at].without_receipt)
  }

  real.policy.more_never_pays_less(
    real.items.map(item => item.all_replaced),
    as_new.items.map(item => item.without_receipt),
    real.all_replaced,
    as_new.without_receipts,
  )
}

// Editing one item, or giving it a category, changes no other item's figures.
pub proof fn other_items_are_unaffected(before: Inventory, after: Inventory, id: ItemId) {
  require differs_only_in_item(before, after, id)
  claim every at, item in before.items {
    item.id == id or Estimate.of(before).coverage.items[at] == Estimate.of(after).coverage.items[at]
  }
}

// What's said about a pair of possible duplicates changes no figure.
pub proof fn answers_are_ignored(before: Inventory, after: Inventory) {
  require before.items == after.items, differs_only_in_items(before, after)
  claim Estimate.of(before) == Estimate.of(after)
}
