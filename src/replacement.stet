// Receipts for what has been replaced, and what they make one item worth.
import json { Json }
import ./money { Amount, Cents, cents }
import ./totals { Subtotal }
import ./valuation { Facts, ItemTerms, Quantity, value }

// `spent` is for all the `replaced` articles together.
pub data Receipt is Json { spent: Amount, replaced: Quantity, note: Text = "" }

pub fn count_replaced(receipt: Receipt?) -> Int { receipt?.replaced else 0 }

// What an item counts as, before and after its limit per item.
pub data Stages {
  without_receipt: Subtotal,
  with_receipt: Subtotal,
  // If the articles that remain were bought at their price new, and added to the receipt.
  all_replaced: Subtotal,
}

pub fn stages(facts: Facts, terms: ItemTerms, receipt: Receipt?) -> Stages {
  require count_replaced(receipt) <= facts.quantity

  lost = value(facts, terms)
  without_receipt = Subtotal { before_limit: lost.loss, allowed: lost.estimate }
  if not terms.is_replacement_paid() {
    return Stages { without_receipt, with_receipt: without_receipt, all_replaced: without_receipt }
  }

  spent = if receipt is some(kept) { cents(kept.spent) } else { 0 }
  price = if facts.price is some(each) { cents(each) } else { 0 }
  to_spend = price * (facts.quantity - count_replaced(receipt))
  Stages {
    without_receipt,
    with_receipt: if receipt is some(kept) {
      partly_replaced(facts, terms, kept.replaced, spent)
    } else {
      without_receipt
    },
    all_replaced: replaced_part(facts, terms, facts.quantity, spent + to_spend),
  }
}

// Each of the two parts is held to the limit per item on its own.
fn partly_replaced(facts: Facts, terms: ItemTerms, count: Quantity, spent: Cents) -> Subtotal {
  replaced = replaced_part(facts, terms, count, spent)
  loss_left = value(facts, terms).loss - value(Facts { ..facts, quantity: count }, terms).loss
  rest = held_to_limit(loss_left, facts.quantity - count, terms)
  Subtotal {
    before_limit: replaced.before_limit + rest.before_limit,
    allowed: replaced.allowed + rest.allowed,
  }
}

// What this many of an item's articles count as, once they've been replaced for `spent`.
pub fn replaced_part(facts: Facts, terms: ItemTerms, count: Quantity, spent: Cents) -> Subtotal {
  lost = value(Facts { ..facts, quantity: count }, terms)
  held_to_limit(max(min(spent, lost.cost_new), lost.loss), count, terms)
}

fn held_to_limit(amount: Cents, count: Int, terms: ItemTerms) -> Subtotal {
  allowed = if terms.item_limit is some(limit) { min(amount, cents(limit) * count) } else { amount }
  Subtotal { before_limit: amount, allowed }
}
