// What the insurer pays, now and as things are replaced.
import ./money { Cents }
import ./replacement { Stages }
import ./totals { Subtotal }

// What stands between the items and the payment. `parents` and `limits` have an entry for each
// category, and `homes` has the position of each item's category.
pub data Policy { parents: List<Size>, limits: List<Cents?>, homes: List<Size>, deductible: Cents }

// What's paid if the items count as this. The deductible comes off once, and what the limits cut
// off counts toward it.
fn Policy.payment(self, items: [Subtotal]) -> Cents {
  own = totals.by_heading(@parents.size, @homes, items.map(item => item.allowed))
  allowed = totals.roll_up(@parents, own, @limits)[0].allowed
  max(min(allowed, items.sum(item => item.before_limit) - @deductible), 0)
}

pub data Payout {
  policy: Policy,
  items: List<Stages>,
  payable_now: Cents,
  due_on_receipts: Cents,
  still_held_back: Cents,
}

pub fn Payout.of(take policy: Policy, take items: List<Stages>) -> Payout {
  now = policy.payment(items.map(item => item.without_receipt))
  with_receipts = policy.payment(items.map(item => item.with_receipt))
  in_the_end = policy.payment(items.map(item => item.all_replaced))
  Payout {
    policy,
    items,
    payable_now: now,
    due_on_receipts: with_receipts - now,
    still_held_back: in_the_end - with_receipts,
  }
}

// How much more is paid if just the item at this position has its remaining articles replaced.
pub fn Payout.gain_from(self, at: Size) -> Cents {
  var counted = @items.map(item => item.with_receipt)
  counted[at] = @items[at].all_replaced
  @policy.payment(counted) - (@payable_now + @due_on_receipts)
}
