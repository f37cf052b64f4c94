// Puts the figures into words, for the screen and the saved estimate alike.
import ./age
import ./estimate { Estimate }
import ./inventory { Details, Inventory, Item }
import ./money { Cents, show, show_amount, show_percent }
import ./replacement { count_replaced }
import ./valuation { ItemTerms }

pub fn name_and_count(details: Details) -> Text {
  if details.facts.quantity > 1 { "{details.name} ×{details.facts.quantity}" } else { details.name }
}

// Tells one item from another of the same name.
pub fn origin(list: Inventory, listed: Item) -> Text {
  "{listed_in(listed)} {list.places.path(listed.place)}"
}

// The words before the place.
pub fn listed_in(listed: Item) -> Text {
  lister = listed.details.listed_by
  if lister.is_empty() { "listed in" } else { "listed by {lister} in" }
}

pub fn category_of(list: Inventory, listed: Item) -> Text {
  if listed.category == list.categories.top() { return "no category yet" }
  list.categories.path(listed.category)
}

// The terms that apply to the item at this position.
pub fn terms_for(list: Inventory, estimate: Estimate, at: Size) -> ItemTerms {
  estimate.coverage.item_terms[list.categories.position(list.items[at].category)]
}

// Shows the working for the item at this position.
pub fn item(list: Inventory, estimate: Estimate, at: Size) -> Text {
  facts = list.items[at].details.facts
  worth = estimate.coverage.items[at]
  applied = terms_for(list, estimate, at)
  price = facts.price else return "No price yet, so it counts as 0.00"

  var working = if facts.quantity > 1 { "{facts.quantity} × {show_amount(price)} = " } else { "" }
  working.add("{show(worth.cost_new)} new")
  if valuation.yearly_allowance(facts, applied) is some(yearly) and yearly > 0 {
    if facts.age is some(months) {
      rate = "{age.show(months)} at {allowance(yearly, applied.max_allowance)}"
      working.add(", less {show(worth.allowance())} for age ({rate}) = {show(worth.loss)}")
    } else {
      working.add(", with nothing off because its age is blank")
    }
  }

  if worth.over_limit() > 0 and applied.item_limit is some(limit) {
    working.add(", held to {show(worth.estimate)} by the limit of {show_amount(limit)} an item")
  }

  working
}

// Shows the working for the receipt of the item at this position, if it has one.
pub fn receipt(list: Inventory, estimate: Estimate, at: Size) -> Text? {
  kept = try list.items[at].receipt
  facts = list.items[at].details.facts
  applied = terms_for(list, estimate, at)
  spent = money.cents(kept.spent)
  var working = "Receipt: {kept.replaced} of {facts.quantity} replaced for {show(spent)}"
  if not applied.is_replacement_paid() {
    return "{working}, which adds nothing, as its category doesn't pay replacement"
  }

  part = replacement.replaced_part(facts, applied, kept.replaced, spent)
  if part.before_limit != spent {
    bound = if part.before_limit < spent { "cost new" } else { "loss" }
    working.add(", counted at the {bound} of {show(part.before_limit)}")
  }

  if part.over_limit() > 0 { working.add(", held to {show(part.allowed)} by the limit") }
  working
}

pub fn receipt_note(listed: Item) -> Text? {
  kept = try listed.receipt
  if kept.note.is_empty() { none } else { "Receipt note: {kept.note}" }
}

// Says what's to be gained from the item at this position, if it has articles left to be paid for.
pub fn gain(list: Inventory, estimate: Estimate, at: Size) -> Text? {
  quantity = list.items[at].details.facts.quantity
  replaced = count_replaced(list.items[at].receipt)
  if replaced == quantity or not terms_for(list, estimate, at).is_replacement_paid() { return none }
  which = if replaced > 0 { "the rest" } else if quantity > 1 { "them all" } else { "it" }
  "Replacing {which} would bring {show(estimate.payout.gain_from(at))} more"
}

// Shows the working for the category at this position.
pub fn category(estimate: Estimate, at: Size) -> Text {
  loss = estimate.coverage.category_losses[at]
  subtotal = estimate.coverage.categories[at]
  var working = "Loss {show(loss)}"
  if subtotal.before_limit < loss {
    working.add(", less {show(loss - subtotal.before_limit)} over inner limits")
  }

  if subtotal.over_limit() > 0 {
    working.add(", less {show(subtotal.over_limit())} over its limit")
  }

  if subtotal.allowed < loss { working.add(" = {show(subtotal.allowed)}") }
  working
}

// Lists the terms that apply in the category at this position, including those that it inherits.
pub fn terms(list: Inventory, estimate: Estimate, at: Size) -> Text {
  own = list.terms_of(list.categories.headings[at].id)
  applied = estimate.coverage.item_terms[at]
  var parts: List<Text> = [
    if own.limit is some(limit) { "Limit {show_amount(limit)}" } else { "No limit of its own" },
  ]
  if applied.item_limit is some(limit) { parts.push("{show_amount(limit)} an item") }
  if applied.yearly_allowance is some(yearly) {
    parts.push("age takes {allowance(yearly, applied.max_allowance)}")
  } else if applied.max_allowance is some(most) {
    parts.push("age takes at most {show_percent(most)}")
  }

  if applied.is_replacement_paid() { parts.push("pays replacement") }
  parts.join("; ")
}

fn allowance(yearly: money.Percent, most: money.Percent?) -> Text {
  ceiling = if most is some(percent) { ", at most {show_percent(percent)}" } else { "" }
  "{show_percent(yearly)} a year{ceiling}"
}

pub fn payout_figures(estimate: Estimate) -> List<(Text, Cents)> {
  [
    ("Deductible", estimate.payout.policy.deductible),
    ("Payable now", estimate.payout.payable_now()),
    ("Due on receipts", estimate.payout.due_on_receipts()),
    ("Still held back", estimate.payout.still_held_back()),
  ]
}

// Something about an item that the family should look at before they claim.
pub table Gap | label: Str | advice: Str {
  no_price    | "no price" | "no price yet, so counted as 0.00"
  unsorted    | "unsorted" | "not in a category yet, so a limit may be missed"
  no_age      | "no age"   | "no age yet, so nothing taken off for it"
}

pub fn gaps(list: Inventory, estimate: Estimate, at: Size) -> List<Gap> {
  facts = list.items[at].details.facts
  yearly = valuation.yearly_allowance(facts, terms_for(list, estimate, at))
  Gap.all.filter(gap => match gap {
    :no_price => facts.price is none
    :unsorted => list.items[at].category == list.categories.top()
    :no_age => facts.age is none and yearly is some(percent) and percent > 0
  })
}
