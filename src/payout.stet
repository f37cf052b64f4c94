// What the insurer pays, now and as things are replaced.
import ./money { Cents }
import ./replacement { Stages }
import ./totals { Subtotal, is_rolled_up }

// What stands between the items and the payment. `parents` and `limits` have an entry for each
// category, and `homes` has the position of each item's category.
pub type Policy {
  pub readonly parents: List<Size>,
  pub readonly limits: List<Cents?>,
  pub readonly homes: List<Size>,
  pub readonly deductible: Cents,
}
  claim every at in 1..@parents.size { @parents[at] < at }
  claim every home in @homes { home < @parents.size }

pub fn Policy.new(
  take parents: List<Size>,
  take limits: List<Cents?>,
  take homes: List<Size>,
  deductible: Cents,
) -> Policy {
  proved require every at in 1..parents.size { parents[at] < at }
  proved require every home in homes { home < parents.size }

  Policy { parents, limits, homes, deductible }
}

// What each category allows, and what's paid in the end.
pub data Settlement { categories: List<Subtotal>, paid: Cents }

// Whether that's the settlement if the items count as this. The deductible comes off once, and what
// the limits cut off counts toward it.
pub spec fn Policy.settles(self, items: [Subtotal], settled: Settlement) -> Bool {
  after_deductible = items.sum(item => item.before_limit) - @deductible
  is_rolled_up(settled.categories, @parents, @limits, @homes, items.map(item => item.allowed))
    and settled.categories.first() is some(top)
    and settled.paid == max(0, min(top.allowed, after_deductible))
}

fn Policy.settle(self, items: [Subtotal]) -> Settlement {
  claim @settles(items, result)

  own = totals.by_heading(@parents.size, @homes, items.map(item => item.allowed))
  categories = totals.roll_up(@parents, own, @limits)
  after_deductible = items.sum(item => item.before_limit) - @deductible
  Settlement { paid: max(min(categories[0].allowed, after_deductible), 0), categories }
}

pub proof fn Policy.more_never_pays_less(
  self,
  less: [Subtotal],
  more: [Subtotal],
  lower: Settlement,
  higher: Settlement,
) {
  require less.size == more.size, every at in 0..less.size { less[at].is_at_most(more[at]) }
  require @settles(less, lower), @settles(more, higher)
  claim lower.paid <= higher.paid

  totals.more_never_allows_less(
    @parents,
    @limits,
    @homes,
    less.map(item => item.allowed),
    more.map(item => item.allowed),
    lower.categories,
    higher.categories,
    0,
  )
}

// `split` is this policy with one more item, which is part of the one at `at`, in the same
// category.
pub proof fn Policy.parts_pay_the_same(
  self,
  split: Policy,
  whole: [Subtotal],
  parts: [Subtotal],
  at: Size,
  earlier: Settlement,
  later: Settlement,
) {
  require at < whole.size, whole.size == @homes.size, parts.size == whole.size + 1
  require whole[at].is_sum_of(parts[at], parts[whole.size])
  require every other in 0..whole.size { other == at or parts[other] == whole[other] }
  require split.parents == @parents, split.limits == @limits, split.deductible == @deductible
  require split.homes == @homes + [@homes[at]]
  require @settles(whole, earlier), split.settles(parts, later)
  claim earlier.paid == later.paid

  totals.parts_have_same_sum(
    whole.map(item => item.before_limit),
    parts.map(item => item.before_limit),
    at,
  )
  totals.parts_allow_the_same(
    @parents,
    @limits,
    @homes,
    whole.map(item => item.allowed),
    parts.map(item => item.allowed),
    at,
    earlier.categories,
    later.categories,
    0,
  )
}

pub type Payout {
  pub readonly policy: Policy,
  pub readonly items: List<Stages>,
  pub readonly without_receipts: Settlement,
  pub readonly with_receipts: Settlement,
  pub readonly all_replaced: Settlement,
}
  claim @policy.settles(@items.map(item => item.without_receipt), @without_receipts)
  claim @policy.settles(@items.map(item => item.with_receipt), @with_receipts)
  claim @policy.settles(@items.map(item => item.all_replaced), @all_replaced)

  // Neither the receipts nor replacing the rest lowers what's paid.
  claim every item in @items { item.never_falls() }
  claim 0 <= @without_receipts.paid <= @with_receipts.paid <= @all_replaced.paid

pub fn Payout.of(take policy: Policy, take items: List<Stages>) -> Payout {
  proved require every item in items { item.never_falls() }
  claim result.policy == policy and result.items == items

  now = items.map(item => item.without_receipt)
  so_far = items.map(item => item.with_receipt)
  in_the_end = items.map(item => item.all_replaced)
  without_receipts = policy.settle(now)
  with_receipts = policy.settle(so_far)
  all_replaced = policy.settle(in_the_end)
  proof policy.more_never_pays_less(now, so_far, without_receipts, with_receipts)
  proof policy.more_never_pays_less(so_far, in_the_end, with_receipts, all_replaced)
  Payout { policy, items, without_receipts, with_receipts, all_replaced }
}

pub fn Payout.payable_now(self) -> Cents { @without_receipts.paid }

pub fn Payout.due_on_receipts(self) -> Cents {
  claim result >= 0 and @payable_now() + result == @with_receipts.paid

  @with_receipts.paid - @without_receipts.paid
}

pub fn Payout.still_held_back(self) -> Cents {
  claim result >= 0 and @payable_now() + @due_on_receipts() + result == @all_replaced.paid

  @all_replaced.paid - @with_receipts.paid
}

// How much more is paid if just the item at this position has its remaining articles replaced.
pub fn Payout.gain_from(self, at: Size) -> Cents {
  claim 0 <= result <= @still_held_back()

  var counted = @items.map(item => item.with_receipt)
  spec so_far = counted
  counted[at] = @items[at].all_replaced
  with_it = @policy.settle(counted)
  proof @policy.more_never_pays_less(so_far, counted, @with_receipts, with_it)
  proof @policy.more_never_pays_less(
    counted,
    @items.map(item => item.all_replaced),
    with_it,
    @all_replaced,
  )
  with_it.paid - @with_receipts.paid
}
