// Works out every figure that the two views and the saved estimate show.
import ./inventory {
  Inventory, ItemId, Side, Terms, differs_only_in_item, differs_only_in_items,
  differs_only_in_receipt, differs_only_in_rooms, is_split,
}
import ./money { Cents, cents }
import ./outline { HeadingId, Outline }
import ./payout { Payout, Policy }
import ./replacement
import ./totals { Subtotal, directly_under, is_rolled_up, passed_up }
import ./valuation { Facts, ItemTerms, Quantity, Valuation }

// Each list is in the order of the inventory's items, or of its categories.
pub data Coverage {
  items: List<Valuation>,
  // The terms that apply in each category, including those that it inherits.
  item_terms: List<ItemTerms>,
  category_losses: List<Cents>,
  categories: List<Subtotal>,
}

pub data Estimate { coverage: Coverage, place_losses: List<Cents>, payout: Payout }

// All that an item's estimate depends on. Its place is left out on purpose.
data Filed { facts: Facts, category: HeadingId }

// What was entered for the category at this position, leaving out what it inherits.
spec fn own_item_terms(categories: Outline, terms: Map<HeadingId, Terms>, at: Int) -> ItemTerms {
  if categories.headings.get(at) is some(category) and terms.get(category.id) is some(own) {
    own.each_item
  } else {
    ItemTerms {}
  }
}

pub fn Estimate.of(list: Inventory) -> Estimate {
  claim result.coverage == cover(list.categories, list.terms, filed_items(list))

  // Each item counts once, and both views show the same total loss.
  claim result.coverage.items.size == list.items.size
  claim result.place_losses[0] == result.coverage.items.sum(item => item.loss)
  claim result.coverage.category_losses[0] == result.place_losses[0]

  // Each item is valued from its own facts, on the terms of its own category.
  claim every at, item in list.items {
    result.coverage.items[at] == valuation.value(
      item.details.facts,
      result.coverage.item_terms[list.categories.position(item.category)],
    )
  }

  // Each article is held to the limit per item of its own category, and of every one around it.
  claim every at, item in list.items {
    every outer in 0..list.categories.headings.size {
      if list.categories.encloses(outer, list.categories.position(item.category))
          and own_item_terms(list.categories, list.terms, outer).item_limit is some(limit) {
        result.coverage.items[at].estimate <= limit.units * item.details.facts.quantity
      }
    }
  }

  // Nothing else comes off an item's loss.
  claim every at, item in list.items {
    result.coverage.items[at].estimate == result.coverage.items[at].loss
      or any outer in 0..list.categories.headings.size {
        list.categories.encloses(outer, list.categories.position(item.category))
          and own_item_terms(list.categories, list.terms, outer).item_limit is some(limit)
          and result.coverage.items[at].estimate == limit.units * item.details.facts.quantity
      }
  }

  claim result.payout == payout_of(list, result.coverage.item_terms)

  // Payable now is the lower of the claim estimate and the total loss less the deductible.
  claim result.payout.payable_now()
    == max(0, min(result.total(), result.place_losses[0] - (list.deductible?.units else 0)))

  coverage = cover(list.categories, list.terms, filed_items(list))
  homes = list.items.map(item => list.places.position(item.place))
  place_losses = losses_by_heading(list.places, homes, coverage.items)
  payout = payout_of(list, coverage.item_terms)
  proof starts_from_coverage(payout, coverage)
  Estimate { coverage, place_losses, payout }
}

// With no receipt counted, the payment is worked out from the same figures as the claim estimate.
proof fn starts_from_coverage(payout: Payout, coverage: Coverage) {
  spec policy = payout.policy
  spec estimates = estimates_of(coverage.items)

  require is_rolled_up(coverage.categories, policy.parents, policy.limits, policy.homes, estimates)
  require payout.items.size == coverage.items.size
  require every at, item in coverage.items {
    payout.items[at].without_receipt.before_limit == item.loss
      and payout.items[at].without_receipt.allowed == item.estimate
  }

  claim payout.payable_now() == max(
    0,
    min(coverage.categories[0].allowed, coverage.items.sum(item => item.loss) - policy.deductible),
  )

  spec now = payout.items.map(item => item.without_receipt)
  spec (own, other) = (payout.without_receipts.categories, coverage.categories)
  prove now.map(item => item.allowed) == estimates
  totals.more_never_allows_less(
    policy.parents,
    policy.limits,
    policy.homes,
    estimates,
    estimates,
    own,
    other,
    0,
  )
  totals.more_never_allows_less(
    policy.parents,
    policy.limits,
    policy.homes,
    estimates,
    estimates,
    other,
    own,
    0,
  )
}

fn payout_of(list: Inventory, item_terms: [ItemTerms]) -> Payout {
  // Each item counts once, with its own receipt, in its own category and on that category's terms.
  claim result.items.size == list.items.size
  claim every at, item in list.items {
    result.items[at] == replacement.stages(
      item.details.facts,
      item_terms[list.categories.position(item.category)],
      item.receipt,
    )
  }

  claim result.policy.homes == homes_of(filed_items(list), list.categories)
  claim result.policy.parents == list.categories.parents()
  claim result.policy.limits == limits_of(list.categories, list.terms)
  claim result.policy.deductible == (list.deductible?.units else 0)

  // No receipt takes a category past its limit, or the payment past the top line's.
  claim every at, category in list.categories.headings {
    if list.terms.get(category.id)?.limit is some(limit) {
      result.with_receipts.categories[at].allowed <= limit.units
        and result.all_replaced.categories[at].allowed <= limit.units
        and if at == 0 { result.all_replaced.paid <= limit.units }
    }
  }

  homes = homes_of(filed_items(list), list.categories)
  items = List.filled_by(list.items.size, at => {
    item = list.items[at]
    replacement.stages(item.details.facts, item_terms[homes[at]], item.receipt)
  })

  policy = Policy(
    list.categories.parents(),
    limits_of(list.categories, list.terms),
    homes,
    list.deductible.map(amount => cents(amount)) else 0,
  )

  Payout.of(policy, items)
}

// Moving things between rooms, or changing the rooms themselves, changes no figure but the rooms'.
pub proof fn rooms_are_ignored(before: Inventory, after: Inventory) {
  require differs_only_in_rooms(before, after)
  claim Estimate.of(before).coverage == Estimate.of(after).coverage
  claim Estimate.of(before).payout == Estimate.of(after).payout

  prove filed_items(before) == filed_items(after)
}

// Moving some of an item changes neither the total loss, nor what any category allows.
pub proof fn splits_are_ignored(
  before: Inventory,
  after: Inventory,
  id: ItemId,
  count: Quantity,
  earlier: Coverage,
  later: Coverage,
) {
  require is_split(before, after, id, count)
  require earlier == Estimate.of(before).coverage, later == Estimate.of(after).coverage
  claim earlier.category_losses[0] == later.category_losses[0]
  claim every at, category in earlier.categories {
    later.categories[at].allowed == category.allowed
  }

  spec at = before.position(id)
  spec homes = homes_of(filed_items(before), before.categories)
  prove homes_of(filed_items(after), after.categories) == homes + [homes[at]]
  spec (facts, terms) = (before.items[at].details.facts, earlier.item_terms[homes[at]])
  prove earlier.item_terms == later.item_terms
  prove earlier.items.size == before.items.size and later.items.size == before.items.size + 1
  prove every other in 0..before.items.size {
    other == at or later.items[other] == earlier.items[other]
  }

  prove earlier.items[at] == valuation.value(facts, terms)
  prove later.items[at] == valuation.value(facts.split(count).0, terms)
  prove later.items[before.items.size] == valuation.value(facts.split(count).1, terms)
  valuation.parts_add_up(facts, count, terms)
  totals.parts_have_same_sum(
    earlier.items.map(item => Cents(item.loss)),
    later.items.map(item => Cents(item.loss)),
    at,
  )
  prove earlier.items.sum(item => item.loss) == earlier.items.map(item => Cents(item.loss)).sum()
  prove later.items.sum(item => item.loss) == later.items.map(item => Cents(item.loss)).sum()
  prove earlier.items.sum(item => item.loss) == later.items.sum(item => item.loss)
  prove earlier.category_losses[0] == earlier.items.sum(item => item.loss)
  prove later.category_losses[0] == later.items.sum(item => item.loss)
  totals.parts_allow_the_same(
    before.categories.parents(),
    limits_of(before.categories, before.terms),
    homes,
    estimates_of(earlier.items),
    estimates_of(later.items),
    at,
    earlier.categories,
    later.categories,
    0,
  )
}

// Nor does it change Payable now or Due on receipts.
pub proof fn splits_pay_the_same(
  before: Inventory,
  after: Inventory,
  id: ItemId,
  count: Quantity,
  earlier: Payout,
  later: Payout,
) {
  require is_split(before, after, id, count)
  require earlier == Estimate.of(before).payout, later == Estimate.of(after).payout
  claim earlier.payable_now() == later.payable_now()
  claim earlier.due_on_receipts() == later.due_on_receipts()

  spec at = before.position(id)
  spec item = before.items[at]
  spec terms = Estimate.of(before).coverage.item_terms[earlier.policy.homes[at]]
  prove Estimate.of(before).coverage.item_terms == Estimate.of(after).coverage.item_terms
  prove later.policy.homes == earlier.policy.homes + [earlier.policy.homes[at]]
  prove every other in 0..before.items.size {
    other == at or later.items[other] == earlier.items[other]
  }

  replacement.parts_count_alike(item.details.facts, count, terms, item.receipt)
  earlier.policy.parts_pay_the_same(
    later.policy,
    earlier.items.map(each => each.without_receipt),
    later.items.map(each => each.without_receipt),
    at,
    earlier.without_receipts,
    later.without_receipts,
  )
  earlier.policy.parts_pay_the_same(
    later.policy,
    earlier.items.map(each => each.with_receipt),
    later.items.map(each => each.with_receipt),
    at,
    earlier.with_receipts,
    later.with_receipts,
  )
}

// Entering, updating or taking off a receipt changes no figure in either view, nor Payable now.
pub proof fn receipts_come_later(before: Inventory, after: Inventory, id: ItemId) {
  require differs_only_in_receipt(before, after, id)
  claim Estimate.of(before).coverage == Estimate.of(after).coverage
  claim Estimate.of(before).place_losses == Estimate.of(after).place_losses
  claim Estimate.of(before).payout.payable_now() == Estimate.of(after).payout.payable_now()

  prove filed_items(before) == filed_items(after)
  prove before.items.map(item => before.places.position(item.place))
    == after.items.map(item => after.places.position(item.place))
}

// Giving an item a receipt never lowers what's paid, whatever other receipts there are.
pub proof fn receipts_only_add(
  before: Inventory,
  after: Inventory,
  id: ItemId,
  earlier: Payout,
  later: Payout,
) {
  require differs_only_in_receipt(before, after, id)
  require every item in before.items { item.id != id or item.receipt is none }
  require earlier == Estimate.of(before).payout, later == Estimate.of(after).payout
  claim earlier.with_receipts.paid <= later.with_receipts.paid

  prove filed_items(before) == filed_items(after)
  prove earlier.policy == later.policy
  prove every at in 0..before.items.size {
    earlier.items[at].with_receipt.is_at_most(later.items[at].with_receipt)
  }

  earlier.policy.more_never_pays_less(
    earlier.items.map(item => item.with_receipt),
    later.items.map(item => item.with_receipt),
    earlier.with_receipts,
    later.with_receipts,
  )
}

// The three figures never come to more than would be payable now if everything had been new.
pub proof fn never_more_than_new(
  list: Inventory,
  all_new: Inventory,
  real: Payout,
  as_new: Payout,
) {
  require differs_only_in_items(list, all_new), list.items.size == all_new.items.size
  require every at, item in list.items {
    all_new.items[at].category == item.category
      and all_new.items[at].details.facts == Facts { ..item.details.facts, age: 0 }
  }

  require real == Estimate.of(list).payout, as_new == Estimate.of(all_new).payout
  claim real.payable_now() + real.due_on_receipts() + real.still_held_back() <= as_new.payable_now()

  prove real.policy == as_new.policy
  prove every at in 0..list.items.size {
    real.items[at].all_replaced.is_at_most(as_new.items[at].without_receipt)
  }

  real.policy.more_never_pays_less(
    real.items.map(item => item.all_replaced),
    as_new.items.map(item => item.without_receipt),
    real.all_replaced,
    as_new.without_receipts,
  )
}

// Editing one item, or giving it a category, changes no other item's figures.
pub proof fn other_items_are_unaffected(before: Inventory, after: Inventory, id: ItemId) {
  require differs_only_in_item(before, after, id)
  claim every at, item in before.items {
    item.id == id or Estimate.of(before).coverage.items[at] == Estimate.of(after).coverage.items[at]
  }
}

// What's said about a pair of possible duplicates changes no figure.
pub proof fn answers_are_ignored(before: Inventory, after: Inventory) {
  require before.items == after.items, differs_only_in_items(before, after)
  claim Estimate.of(before) == Estimate.of(after)
}

fn filed_items(list: Inventory) -> List<Filed> {
  list.items.map(item => Filed { facts: item.details.facts, category: item.category })
}

fn cover(categories: Outline, terms: Map<HeadingId, Terms>, filed: [Filed]) -> Coverage {
  claim result.items.size == filed.size
  claim result.categories.size == result.category_losses.size == categories.headings.size
  claim result.category_losses[0] == result.items.sum(item => item.loss)

  // Each item is valued on the terms of its own category.
  claim result.item_terms == inherit(categories, terms)
  claim result.item_terms.size == categories.headings.size
  claim every at, item in filed {
    result.items[at]
      == valuation.value(item.facts, result.item_terms[categories.position(item.category)])
  }

  // A category's limit is applied to its own items, and to what its inner limits let through.
  claim every at in 0..categories.headings.size {
    result.categories[at].before_limit
      == directly_under(at, homes_of(filed, categories), estimates_of(result.items))
        + passed_up(at, categories.parents(), result.categories, 1)
  }

  claim every at, category in categories.headings {
    (terms.get(category.id)?.limit is some(limit) and result.categories[at].allowed == limit.units)
      or result.categories[at].allowed == result.categories[at].before_limit
  }

  claim every category in result.categories { category.allowed <= category.before_limit }
  claim is_rolled_up(
    result.categories,
    categories.parents(),
    limits_of(categories, terms),
    homes_of(filed, categories),
    estimates_of(result.items),
  )

  // No category is allowed more than its limit.
  claim every at, category in categories.headings {
    if terms.get(category.id) is some(own) and own.limit is some(limit) {
      result.categories[at].allowed <= limit.units
    }
  }

  // Every cent of the loss is either in the estimate, or shown as over exactly one limit.
  claim result.category_losses[0]
    == result.categories[0].allowed
      + result.items.sum(item => item.loss - item.estimate)
      + result.categories.sum(category => category.before_limit - category.allowed)

  parents = categories.parents()
  item_terms = inherit(categories, terms)
  homes = homes_of(filed, categories)
  items = List.filled_by(filed.size, at => valuation.value(filed[at].facts, item_terms[homes[at]]))

  own = totals.by_heading(parents.size, homes, estimates_of(items))
  Coverage {
    items,
    item_terms,
    category_losses: losses_by_heading(categories, homes, items),
    categories: totals.roll_up(parents, own, limits_of(categories, terms)),
  }
}

fn homes_of(filed: [Filed], categories: Outline) -> List<Size> {
  claim result.size == filed.size
  claim every at, item in filed { result[at] == categories.position(item.category) }
  claim every home in result { home < categories.headings.size }

  filed.map(item => categories.position(item.category))
}

fn limits_of(categories: Outline, terms: Map<HeadingId, Terms>) -> List<Cents?> {
  claim result.size == categories.headings.size
  claim every at, category in categories.headings {
    if terms.get(category.id)?.limit is some(limit) {
      result[at] is some(most) and most == limit.units
    } else {
      result[at] is none
    }
  }

  categories.headings.map(category => terms.get(category.id)?.limit.map(limit => cents(limit)))
}

fn estimates_of(items: [Valuation]) -> List<Cents> { items.map(item => Cents(item.estimate)) }

// Returns the terms that apply in each category.
fn inherit(categories: Outline, terms: Map<HeadingId, Terms>) -> List<ItemTerms> {
  claim result.size == categories.headings.size
  claim every at in 0..result.size { has_lowest_limit(categories, terms, at, result[at]) }

  // Each percentage, and whether replacement is paid, comes from the nearest category that says.
  claim every at in 0..result.size {
    fills_blanks(
      result[at],
      own_item_terms(categories, terms, at),
      if at == 0 { ItemTerms {} } else { result[categories.parent(at)] },
    )
  }

  var inherited = List<ItemTerms>()
  for at, category in categories.headings {
    invariant inherited.size == at
    invariant every done in 0..at { has_lowest_limit(categories, terms, done, inherited[done]) }

    outer = if at == 0 { ItemTerms {} } else { inherited[categories.parent(at)] }
    own = terms.get(category.id) else Terms {}
    proof if at > 0 { categories.enclosed_through_parent(at) }
    inherited.push(own.each_item.inside(outer))
  }

  inherited
}

spec fn fills_blanks(applied: ItemTerms, own: ItemTerms, outer: ItemTerms) -> Bool {
  applied.yearly_allowance == (own.yearly_allowance else outer.yearly_allowance)
    and applied.max_allowance == (own.max_allowance else outer.max_allowance)
    and applied.pays_replacement == (own.pays_replacement else outer.pays_replacement)
}

// Whether `applied` has the lowest limit per item of the categories that enclose the one at
// `inner`.
spec fn has_lowest_limit(
  categories: Outline,
  terms: Map<HeadingId, Terms>,
  inner: Int,
  applied: ItemTerms,
) -> Bool {
  (every outer in 0..categories.headings.size {
    if categories.encloses(outer, inner)
        and own_item_terms(categories, terms, outer).item_limit is some(limit) {
      applied.item_limit is some(used) and used <= limit
    }
  })
    and (applied.item_limit is none or any outer in 0..categories.headings.size {
      categories.encloses(outer, inner)
        and own_item_terms(categories, terms, outer).item_limit == applied.item_limit
    })
}

fn losses_by_heading(outline: Outline, homes: [Size], items: [Valuation]) -> List<Cents> {
  proved require every home in homes { home < outline.headings.size }
  claim result.size == outline.headings.size and result[0] == items.sum(item => item.loss)

  own = totals.by_heading(outline.headings.size, homes, items.map(item => Cents(item.loss)))
  totals.with_contents(outline.parents(), own)
}

// The loss under each heading of this view, with all that's inside it. The first is the total.
pub fn Estimate.losses(self, side: Side) -> [Cents] {
  match side {
    :rooms => @place_losses
    :policy => @coverage.category_losses
  }
}

// What can be claimed, after every limit.
pub fn Estimate.total(self) -> Cents { @coverage.categories[0].allowed }

pub fn Estimate.over_limits(self) -> Cents { @coverage.category_losses[0] - @total() }
