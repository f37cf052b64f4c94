// Adds amounts up through an outline, from the inside out.
import ./money { Cents }

pub data Subtotal {
  // A heading's own items, and what each heading directly inside it allows.
  before_limit: Cents,
  allowed: Cents,
}

pub spec fn Subtotal.is_at_most(self, other: Subtotal) -> Bool {
  @before_limit <= other.before_limit and @allowed <= other.allowed
}

pub spec fn Subtotal.is_sum_of(self, first: Subtotal, second: Subtotal) -> Bool {
  @before_limit == first.before_limit + second.before_limit
    and @allowed == first.allowed + second.allowed
}

pub fn Subtotal.over_limit(self) -> Cents { @before_limit - @allowed }

// Returns the total for each of `count` headings, of the amounts that are directly under it.
// `homes` has the position of each amount's heading.
pub fn by_heading(count: Size, homes: [Size], amounts: [Cents]) -> List<Cents> {
  require homes.size == amounts.size
  proved require every home in homes { home < count }
  claim result.size == count and result.sum() == amounts.sum()
  claim every heading in 0..count { result[heading] == directly_under(heading, homes, amounts) }

  var totals = List.filled(count, Cents(0))
  for at, amount in amounts { totals[homes[at]] += amount }
  totals
}

pub spec fn directly_under(heading: Int, homes: [Size], amounts: [Cents]) -> Int {
  range_list(0, min(homes.size, amounts.size))
    .sum(at => if homes[at] == heading { amounts[at] } else { 0 })
}

// What the headings from position `first` on allow, of those that are directly inside `heading`.
pub spec fn passed_up(heading: Int, parents: [Size], subtotals: [Subtotal], first: Size) -> Int {
  range_list(first, min(parents.size, subtotals.size))
    .sum(at => if parents[at] == heading { subtotals[at].allowed } else { 0 })
}

pub spec fn held_to(amount: Int, limit: Cents?) -> Int {
  if limit is some(most) and amount > most { most } else { amount }
}

// Each list has an entry for each heading. A heading comes after its parent, so going backward
// settles every inner limit before the one around it.
pub fn roll_up(parents: [Size], own: [Cents], limits: [Cents?]) -> List<Subtotal> {
  require 1 <= parents.size, parents.size == own.size == limits.size
  proved require every at in 1..parents.size { parents[at] < at }
  claim result.size == own.size

  // Inner limits apply before outer ones.
  claim every at in 0..own.size {
    result[at].before_limit == own[at] + passed_up(at, parents, result, 1)
  }

  claim every at in 0..own.size {
    result[at].allowed == held_to(result[at].before_limit, limits[at])
  }

  // Every cent is either allowed in the end, or shown as over exactly one limit.
  claim result[0].allowed + result.sum(subtotal => subtotal.before_limit - subtotal.allowed)
    == own.sum()

  var subtotals = own.map(amount => Subtotal { before_limit: amount, allowed: 0 })
  for at in reverse 0..own.size {
    invariant every heading in 0..own.size {
      subtotals[heading].before_limit
        == own[heading] + passed_up(heading, parents, subtotals, max(at, 1))
    }

    // A heading that's done has been held to its limit, and the rest have allowed nothing yet.
    invariant every done in at..own.size {
      subtotals[done].allowed == held_to(subtotals[done].before_limit, limits[done])
    }

    invariant every waiting in 0..at { subtotals[waiting].allowed == 0 }

    spec before = subtotals
    before_limit = subtotals[at].before_limit
    allowed = if limits[at] is some(limit) { min(before_limit, limit) } else { before_limit }
    subtotals[at].allowed = allowed
    if at > 0 { subtotals[parents[at]].before_limit += allowed }
    prove every heading in 0..own.size {
      passed_up(heading, parents, subtotals, at + 1) == passed_up(heading, parents, before, at + 1)
    }
  }

  subtotals
}

// Whether these are the subtotals of these amounts, with inner limits applied before outer ones.
pub spec fn is_rolled_up(
  subtotals: [Subtotal],
  parents: [Size],
  limits: [Cents?],
  homes: [Size],
  amounts: [Cents],
) -> Bool {
  subtotals.size == parents.size == limits.size and every at in 0..subtotals.size {
    subtotals[at].allowed == held_to(
      directly_under(at, homes, amounts) + passed_up(at, parents, subtotals, 1),
      limits[at],
    )
  }
}

// Raising amounts never lowers what's allowed under a heading, from position `first` on.
pub proof fn more_never_allows_less(
  parents: [Size],
  limits: [Cents?],
  homes: [Size],
  less: [Cents],
  more: [Cents],
  lower: [Subtotal],
  higher: [Subtotal],
  first: Size,
) {
  require every at in 1..parents.size { parents[at] < at }
  require less.size == more.size, every at in 0..less.size { less[at] <= more[at] }
  require is_rolled_up(lower, parents, limits, homes, less)
  require is_rolled_up(higher, parents, limits, homes, more)
  decreases parents.size - first
  claim every at in first..parents.size { lower[at].allowed <= higher[at].allowed }

  if first < parents.size {
    more_never_allows_less(parents, limits, homes, less, more, lower, higher, first + 1)
  }
}

// Whether `parts` is `whole`, but that some of the amount at `at` has become a last one of its own.
pub spec fn is_parted(whole: [Cents], parts: [Cents], at: Size) -> Bool {
  at < whole.size
    and parts.size == whole.size + 1
    and parts[at] + parts[whole.size] == whole[at]
    and every other in 0..whole.size { other == at or parts[other] == whole[other] }
}

pub proof fn parts_have_same_sum(whole: [Cents], parts: [Cents], at: Size) {
  require is_parted(whole, parts, at)
  claim parts.sum() == whole.sum()
}

proof fn parts_stay_under_heading(
  homes: [Size],
  whole: [Cents],
  parts: [Cents],
  at: Size,
  heading: Int,
) {
  require is_parted(whole, parts, at), homes.size == whole.size
  claim directly_under(heading, homes + [homes[at]], parts) == directly_under(heading, homes, whole)

  sum_differs_at(
    range_list(0, whole.size),
    at,
    i => if homes[i] == heading { whole[i] } else { 0 },
    i => if homes[i] == heading { parts[i] } else { 0 },
  )
}

// Parting an amount under its own heading changes nothing that's allowed, from position `first` on.
pub proof fn parts_allow_the_same(
  parents: [Size],
  limits: [Cents?],
  homes: [Size],
  whole: [Cents],
  parts: [Cents],
  at: Size,
  earlier: [Subtotal],
  later: [Subtotal],
  first: Size,
) {
  require every heading in 1..parents.size { parents[heading] < heading }
  require is_parted(whole, parts, at), homes.size == whole.size
  require is_rolled_up(earlier, parents, limits, homes, whole)
  require is_rolled_up(later, parents, limits, homes + [homes[at]], parts)
  decreases parents.size - first
  claim every heading in first..parents.size { earlier[heading].allowed == later[heading].allowed }

  if first < parents.size {
    parts_stay_under_heading(homes, whole, parts, at, first)
    parts_allow_the_same(parents, limits, homes, whole, parts, at, earlier, later, first + 1)
  }
}

// Returns each heading's total with all that's inside it, when there are no limits.
pub fn with_contents(parents: [Size], own: [Cents]) -> List<Cents> {
  require 1 <= parents.size == own.size
  proved require every at in 1..parents.size { parents[at] < at }
  claim result.size == own.size and result[0] == own.sum()

  no_limits: List<Cents?> = List.filled(own.size, none)
  roll_up(parents, own, no_limits).map(subtotal => subtotal.allowed)
}
