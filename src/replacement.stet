// Receipts for what has been replaced, and what they make one item worth.
import json { Json }
import ./money { Amount, Cents, cents }
import ./totals { Subtotal }
import ./valuation { Facts, ItemTerms, Quantity, value }

// `spent` is for all the `replaced` articles together.
pub data Receipt is Json { spent: Amount, replaced: Quantity, note: Text = "" }

pub fn count_replaced(receipt: Receipt?) -> Int { receipt?.replaced else 0 }

// What an item counts as, before and after its limit per item.
pub data Stages {
  without_receipt: Subtotal,
  with_receipt: Subtotal,
  // If the articles that remain were bought at their price new, and added to the receipt.
  all_replaced: Subtotal,
}

pub spec fn Stages.never_falls(self) -> Bool {
  @without_receipt.is_at_most(@with_receipt) and @with_receipt.is_at_most(@all_replaced)
}

// Whether an item counts as this, once `count` of its articles have been replaced for `spent`. This
// is for the claims, and is kept apart from the code so that one slip can't change both.
spec fn counts_as(
  counted: Subtotal,
  facts: Facts,
  terms: ItemTerms,
  count: Quantity,
  spent: Int,
) -> Bool {
  own = value(Facts { ..facts, quantity: count }, terms)
  replaced = if spent > own.cost_new {
    own.cost_new
  } else if spent < own.loss {
    own.loss
  } else {
    spent
  }

  rest = value(facts, terms).loss - own.loss
  counted.before_limit == replaced + rest
    and counted.allowed
      == if terms.item_limit is some(limit) {
        min(replaced, limit.units * count) + min(rest, limit.units * (facts.quantity - count))
      } else {
        replaced + rest
      }
}

spec fn spent_in_the_end(facts: Facts, receipt: Receipt?) -> Int {
  remaining = facts.quantity - (receipt?.replaced else 0)
  (receipt?.spent.units else 0) + remaining * (facts.price?.units else 0)
}

pub fn stages(facts: Facts, terms: ItemTerms, receipt: Receipt?) -> Stages {
  require count_replaced(receipt) <= facts.quantity
  claim result.without_receipt.before_limit == value(facts, terms).loss
  claim result.without_receipt.allowed == value(facts, terms).estimate
  claim if receipt is none { result.with_receipt == result.without_receipt }

  claim if terms.pays_replacement == true {
    counts_as(result.all_replaced, facts, terms, facts.quantity, spent_in_the_end(facts, receipt))
      and if receipt is some(kept) {
        counts_as(result.with_receipt, facts, terms, kept.replaced, kept.spent.units)
      }
  } else {
    result.with_receipt == result.without_receipt and result.all_replaced == result.without_receipt
  }

  // Replacing never makes a thing count as less, or as more than it costs new or its limit allows.
  claim result.never_falls()
  claim result.all_replaced.allowed
    <= result.all_replaced.before_limit
    <= value(facts, terms).cost_new
  claim if terms.item_limit is some(limit) {
    result.all_replaced.allowed <= limit.units * facts.quantity
  }

  lost = value(facts, terms)
  without_receipt = Subtotal { before_limit: lost.loss, allowed: lost.estimate }
  if not terms.is_replacement_paid() {
    return Stages { without_receipt, with_receipt: without_receipt, all_replaced: without_receipt }
  }

  proof if receipt is some(kept) and terms.item_limit is some(limit) {
    valuation.parts_meet_limit_alike(facts, terms, kept.replaced, limit.units)
  }

  spent = if receipt is some(kept) { cents(kept.spent) } else { 0 }
  price = if facts.price is some(each) { cents(each) } else { 0 }
  to_spend = price * (facts.quantity - count_replaced(receipt))
  Stages {
    without_receipt,
    with_receipt: if receipt is some(kept) {
      partly_replaced(facts, terms, kept.replaced, spent)
    } else {
      without_receipt
    },
    all_replaced: replaced_part(facts, terms, facts.quantity, spent + to_spend),
  }
}

// With the receipt and without it, an item's two parts count as just what it did.
pub proof fn parts_count_alike(facts: Facts, count: Quantity, terms: ItemTerms, receipt: Receipt?) {
  require count < facts.quantity, count_replaced(receipt) <= facts.quantity - count

  spec whole = stages(facts, terms, receipt)
  spec staying = stages(facts.split(count).0, terms, receipt)
  spec moved = stages(facts.split(count).1, terms, none)
  claim whole.without_receipt.is_sum_of(staying.without_receipt, moved.without_receipt)
  claim whole.with_receipt.is_sum_of(staying.with_receipt, moved.with_receipt)

  valuation.parts_add_up(facts, count, terms)
  if receipt is some(kept) and terms.item_limit is some(limit) {
    valuation.parts_meet_limit_alike(facts.split(count).0, terms, kept.replaced, limit.units)
  }
}

// Each of the two parts is held to the limit per item on its own.
fn partly_replaced(facts: Facts, terms: ItemTerms, count: Quantity, spent: Cents) -> Subtotal {
  replaced = replaced_part(facts, terms, count, spent)
  loss_left = value(facts, terms).loss - value(Facts { ..facts, quantity: count }, terms).loss
  rest = held_to_limit(loss_left, facts.quantity - count, terms)
  Subtotal {
    before_limit: replaced.before_limit + rest.before_limit,
    allowed: replaced.allowed + rest.allowed,
  }
}

// What this many of an item's articles count as, once they've been replaced for `spent`.
pub fn replaced_part(facts: Facts, terms: ItemTerms, count: Quantity, spent: Cents) -> Subtotal {
  lost = value(Facts { ..facts, quantity: count }, terms)
  held_to_limit(max(min(spent, lost.cost_new), lost.loss), count, terms)
}

fn held_to_limit(amount: Cents, count: Int, terms: ItemTerms) -> Subtotal {
  allowed = if terms.item_limit is some(limit) { min(amount, cents(limit) * count) } else { amount }
  Subtotal { before_limit: amount, allowed }
}
