// Works out every figure that the two views and the saved estimate show. The part comparisons
// proves what a change to the list does to them.
import ./inventory {
  Inventory, ItemId, Side, Terms, differs_only_in_item, differs_only_in_items,
  differs_only_in_receipt, differs_only_in_rooms, is_split,
}
import ./money { Cents, cents }
import ./outline { HeadingId, Outline }
import ./payout { Payout, Policy }
import ./replacement
import ./totals { Subtotal, directly_under, is_rolled_up, passed_up }
import ./valuation { Facts, ItemTerms, Quantity, Valuation }

part comparisons

// Each list is in the order of the inventory's items, or of its categories.
pub data Coverage {
  items: List<Valuation>,
  // The terms that apply in each category, including those that it inherits.
  item_terms: List<ItemTerms>,
  category_losses: List<Cents>,
  categories: List<Subtotal>,
}

pub data Estimate { coverage: Coverage, place_losses: List<Cents>, payout: Payout }

// All that an item's estimate depends on. Its place is left out on purpose.
data Filed { facts: Facts, category: HeadingId }

pub fn Estimate.of(list: Inventory) -> Estimate {
  claim result.coverage == cover(list.categories, list.terms, filed_items(list))

  // Each item counts once, and both views show the same total loss.
  claim result.coverage.items.size == list.items.size
  claim result.place_losses[0] == result.coverage.items.sum(item => item.loss)
  claim result.coverage.category_losses[0] == result.place_losses[0]

  // Each item is valued from its own facts, on the terms of its own category.
  claim every at, item in list.items {
    result.coverage.items[at] == valuation.value(
      item.details.facts,
      result.coverage.item_terms[list.categories.position(item.category)],
    )
  }

  // Each article is held to the limit per item of its own category, and of every one around it.
  claim every at, item in list.items {
    every outer in 0..list.categories.headings.size {
      if list.categories.encloses(outer, list.categories.position(item.category))
          and own_item_terms(list.categories, list.terms, outer).item_limit is some(limit) {
        result.coverage.items[at].estimate <= limit.units * item.details.facts.quantity
      }
    }
  }

  // Nothing else comes off an item's loss.
  claim every at, item in list.items {
    result.coverage.items[at].estimate == result.coverage.items[at].loss
      or any outer in 0..list.categories.headings.size {
        list.categories.encloses(outer, list.categories.position(item.category))
          and own_item_terms(list.categories, list.terms, outer).item_limit is some(limit)
          and result.coverage.items[at].estimate == limit.units * item.details.facts.quantity
      }
  }

  claim result.payout == payout_of(list, result.coverage.item_terms)

  // Payable now is the lower of the claim estimate and the total loss less the deductible.
  claim result.payout.payable_now()
    == max(0, min(result.total(), result.place_losses[0] - (list.deductible?.units else 0)))

  coverage = cover(list.categories, list.terms, filed_items(list))
  homes = list.items.map(item => list.places.position(item.place))
  place_losses = losses_by_heading(list.places, homes, coverage.items)
  payout = payout_of(list, coverage.item_terms)
  proof starts_from_coverage(payout, coverage)
  Estimate { coverage, place_losses, payout }
}

fn cover(categories: Outline, terms: Map<HeadingId, Terms>, filed: [Filed]) -> Coverage {
  claim result.items.size == filed.size
  claim result.categories.size == result.category_losses.size == categories.headings.size
  claim result.category_losses[0] == result.items.sum(item => item.loss)

  // Each item is valued on the terms of its own category.
  claim result.item_terms == inherit(categories, terms)
  claim result.item_terms.size == categories.headings.size
  claim every at, item in filed {
    result.items[at]
      == valuation.value(item.facts, result.item_terms[categories.position(item.category)])
  }

  // A category's limit is applied to its own items, and to what its inner limits let through.
  claim every at in 0..categories.headings.size {
    result.categories[at].before_limit
      == directly_under(at, homes_of(filed, categories), estimates_of(result.items))
        + passed_up(at, categories.parents(), result.categories, 1)
  }

  claim every at, category in categories.headings {
    (terms.get(category.id)?.limit is some(limit) and result.categories[at].allowed == limit.units)
      or result.categories[at].allowed == result.categories[at].before_limit
  }

  claim every category in result.categories { category.allowed <= category.before_limit }
  claim is_rolled_up(
    result.categories,
    categories.parents(),
    limits_of(categories, terms),
    homes_of(filed, categories),
    estimates_of(result.items),
  )

  // No category is allowed more than its limit.
  claim every at, category in categories.headings {
    if terms.get(category.id) is some(own) and own.limit is some(limit) {
      result.categories[at].allowed <= limit.units
    }
  }

  // Every cent of the loss is either in the estimate, or shown as over exactly one limit.
  claim result.category_losses[0]
    == result.categories[0].allowed
      + result.items.sum(item => item.loss - item.estimate)
      + result.categories.sum(category => category.before_limit - category.allowed)

  parents = categories.parents()
  item_terms = inherit(categories, terms)
  homes = homes_of(filed, categories)
  items = List.filled_by(filed.size, at => valuation.value(filed[at].facts, item_terms[homes[at]]))

  own = totals.by_heading(parents.size, homes, estimates_of(items))
  Coverage {
    items,
    item_terms,
    category_losses: losses_by_heading(categories, homes, items),
    categories: totals.roll_up(parents, own, limits_of(categories, terms)),
  }
}

// Returns the terms that apply in each category.
fn inherit(categories: Outline, terms: Map<HeadingId, Terms>) -> List<ItemTerms> {
  claim result.size == categories.headings.size
  claim every at in 0..result.size { has_lowest_limit(categories, terms, at, result[at]) }

  // Each percentage, and whether replacement is paid, comes from the nearest category that says.
  claim every at in 0..result.size {
    fills_blanks(
      result[at],
      own_item_terms(categories, terms, at),
      if at == 0 { ItemTerms {} } else { result[categories.parent(at)] },
    )
  }

  var inherited = List<ItemTerms>()
  for at, category in categories.headings {
    invariant inherited.size == at
    invariant every done in 0..at { has_lowest_limit(categories, terms, done, inherited[done]) }

    outer = if at == 0 { ItemTerms {} } else { inherited[categories.parent(at)] }
    own = terms.get(category.id) else Terms {}
    proof if at > 0 { categories.enclosed_through_parent(at) }
    inherited.push(own.each_item.inside(outer))
  }

  inherited
}

fn losses_by_heading(outline: Outline, homes: [Size], items: [Valuation]) -> List<Cents> {
  proved require every home in homes { home < outline.headings.size }
  claim result.size == outline.headings.size and result[0] == items.sum(item => item.loss)

  own = totals.by_heading(outline.headings.size, homes, items.map(item => Cents(item.loss)))
  totals.with_contents(outline.parents(), own)
}

fn payout_of(list: Inventory, item_terms: [ItemTerms]) -> Payout {
  // Each item counts once, with its own receipt, in its own category and on that category's terms.
  claim result.items.size == list.items.size
  claim every at, item in list.items {
    result.items[at] == replacement.stages(
      item.details.facts,
      item_terms[list.categories.position(item.category)],
      item.receipt,
    )
  }

  claim result.policy.homes == homes_of(filed_items(list), list.categories)
  claim result.policy.parents == list.categories.parents()
  claim result.policy.limits == limits_of(list.categories, list.terms)
  claim result.policy.deductible == (list.deductible?.units else 0)

  // No receipt takes a category past its limit, or the payment past the top line's.
  claim every at, category in list.categories.headings {
    if list.terms.get(category.id)?.limit is some(limit) {
      result.with_receipts.categories[at].allowed <= limit.units
        and result.all_replaced.categories[at].allowed <= limit.units
        and if at == 0 { result.all_replaced.paid <= limit.units }
    }
  }

  homes = homes_of(filed_items(list), list.categories)
  items = List.filled_by(list.items.size, at => {
    item = list.items[at]
    replacement.stages(item.details.facts, item_terms[homes[at]], item.receipt)
  })

  policy = Policy(
    list.categories.parents(),
    limits_of(list.categories, list.terms),
    homes,
    list.deductible.map(amount => cents(amount)) else 0,
  )

  Payout.of(policy, items)
}

fn filed_items(list: Inventory) -> List<Filed> {
  list.items.map(item => Filed { facts: item.details.facts, category: item.category })
}

fn homes_of(filed: [Filed], categories: Outline) -> List<Size> {
  claim result.size == filed.size
  claim every at, item in filed { result[at] == categories.position(item.category) }
  claim every home in result { home < categories.headings.size }

  filed.map(item => categories.position(item.category))
}

fn limits_of(categories: Outline, terms: Map<HeadingId, Terms>) -> List<Cents?> {
  claim result.size == categories.headings.size
  claim every at, category in categories.headings {
    if terms.get(category.id)?.limit is some(limit) {
      result[at] is some(most) and most == limit.units
    } else {
      result[at] is none
    }
  }

  categories.headings.map(category => terms.get(category.id)?.limit.map(limit => cents(limit)))
}

fn estimates_of(items: [Valuation]) -> List<Cents> { items.map(item => Cents(item.estimate)) }

// The loss under each heading of this view, with all that's inside it. The first is the total.
pub fn Estimate.losses(self, side: Side) -> [Cents] {
  match side {
    :rooms => @place_losses
    :policy => @coverage.category_losses
  }
}

// What can be claimed, after every limit.
pub fn Estimate.total(self) -> Cents { @coverage.categories[0].allowed }

pub fn Estimate.over_limits(self) -> Cents { @coverage.category_losses[0] - @total() }

// The rest is only for the claims above, and never runs.

// What was entered for the category at this position, leaving out what it inherits.
spec fn own_item_terms(categories: Outline, terms: Map<HeadingId, Terms>, at: Int) -> ItemTerms {
  if categories.headings.get(at) is some(category) and terms.get(category.id) is some(own) {
    own.each_item
  } else {
    ItemTerms {}
  }
}

spec fn fills_blanks(applied: ItemTerms, own: ItemTerms, outer: ItemTerms) -> Bool {
  applied.yearly_allowance == (own.yearly_allowance else outer.yearly_allowance)
    and applied.max_allowance == (own.max_allowance else outer.max_allowance)
    and applied.pays_replacement == (own.pays_replacement else outer.pays_replacement)
}

// Whether `applied` has the lowest limit per item of the categories that enclose the one at
// `inner`.
spec fn has_lowest_limit(
  categories: Outline,
  terms: Map<HeadingId, Terms>,
  inner: Int,
  applied: ItemTerms,
) -> Bool {
  (every outer in 0..categories.headings.size {
    if categories.encloses(outer, inner)
        and own_item_terms(categories, terms, outer).item_limit is some(limit) {
      applied.item_limit is some(used) and used <= limit
    }
  })
    and (applied.item_limit is none or any outer in 0..categories.headings.size {
      categories.encloses(outer, inner)
        and own_item_terms(categories, terms, outer).item_limit == applied.item_limit
    })
}

// With no receipt counted, the payment is worked out from the same figures as the claim estimate.
proof fn starts_from_coverage(payout: Payout, coverage: Coverage) {
  spec policy = payout.policy
  spec estimates = estimates_of(coverage.items)

  require is_rolled_up(coverage.categories, policy.parents, policy.limits, policy.homes, estimates)
  require payout.items.size == coverage.items.size
  require every at, item in coverage.items {
    payout.items[at].without_receipt.before_limit == item.loss
      and payout.items[at].without_receipt.allowed == item.estimate
  }

  claim payout.payable_now() == max(
    0,
    min(coverage.categories[0].allowed, coverage.items.sum(item => item.loss) - policy.deductible),
  )

  spec now = payout.items.map(item => item.without_receipt)
  spec (own, other) = (payout.without_receipts.categories, coverage.categories)
  prove now.map(item => item.allowed) == estimates
  totals.more_never_allows_less(
    policy.parents,
    policy.limits,
    policy.homes,
    estimates,
    estimates,
    own,
    other,
    0,
  )
  totals.more_never_allows_less(
    policy.parents,
    policy.limits,
    policy.homes,
    estimates,
    estimates,
    other,
    own,
    0,
  )
}
