// What one item is worth. Nothing here knows where the item was kept.
import json { Json }
import ./age { Months }
import ./money { Amount, Cents, Percent, cents }

pub type Quantity = Int where 1 <= it <= 999_999

// What the family remembers about an item's worth. A blank is none.
pub data Facts is Json {
  quantity: Quantity = 1,
  // What one would cost new.
  price: Amount? = none,
  age: Months? = none,
  // This takes the place of its category's yearly allowance.
  yearly_allowance: Percent? = none,
  // If these articles were split off an item, how many of the first item's come before them. The
  // rounding carries on from those, so that the parts add up to the whole on any terms.
  split_after: EarlierArticles? = none,
}

// The loss of 120,000 articles is always whole cents, so the count starts again there.
type EarlierArticles = Int where 0 <= it < 120_000

// Returns the articles that stay, and then the `count` that are split off.
pub fn Facts.split(self, count: Quantity) -> (Facts, Facts) {
  require count < @quantity
  claim result.0 == Facts { ..self, quantity: @quantity - count }
  claim result.1 == Facts { ..self, quantity: count, split_after: result.1.split_after }

  staying = @quantity - count
  (
    Facts { ..self, quantity: staying },
    Facts { ..self, quantity: count, split_after: ((@split_after else 0) + staying) % 120_000 },
  )
}

// What the policy says about each item in a category. A blank is none.
pub data ItemTerms is Json {
  // The share of the cost new that comes off for each year of age.
  yearly_allowance: Percent? = none,
  // The most that comes off, however old the item is.
  max_allowance: Percent? = none,
  // The most that's paid for one article.
  item_limit: Amount? = none,
  // Whether the allowance for age is paid back once an item is replaced.
  pays_replacement: Bool? = none,
}

// Once they're inherited, terms that are still blank don't pay.
pub fn ItemTerms.is_replacement_paid(self) -> Bool { @pays_replacement == true }

// Returns the terms that apply in a category, given those of the category around it.
pub fn ItemTerms.inside(self, outer: ItemTerms) -> ItemTerms {
  // An inner category can tighten an item limit, but can't escape one.
  claim if outer.item_limit is some(limit) { result.item_limit is some(used) and used <= limit }
  claim if @item_limit is some(limit) { result.item_limit is some(used) and used <= limit }
  claim result.item_limit == @item_limit or result.item_limit == outer.item_limit

  ItemTerms {
    yearly_allowance: @yearly_allowance else outer.yearly_allowance,
    max_allowance: @max_allowance else outer.max_allowance,
    item_limit: match (@item_limit, outer.item_limit) {
      (some(own), some(around)) => min(own, around)
      else => @item_limit else outer.item_limit
    },
    pays_replacement: @pays_replacement else outer.pays_replacement,
  }
}

// More than the highest price times the highest quantity.
pub type ItemCents = Cents where 0 <= it <= 100_000_000_000_000_000

pub data Valuation {
  cost_new: ItemCents,
  // The cost new, less the allowance for age.
  loss: ItemCents,
  // The loss, held to the item limit. Its categories' limits come after this.
  estimate: ItemCents,
}

pub fn Valuation.allowance(self) -> Cents { @cost_new - @loss }
pub fn Valuation.over_limit(self) -> Cents { @loss - @estimate }

// A share of the cost is counted in twelfths of a hundredth of a percent, so that a month's
// allowance is exact.
const whole_share = 12 * 100 * 100

pub fn yearly_allowance(facts: Facts, terms: ItemTerms) -> Percent? {
  facts.yearly_allowance else terms.yearly_allowance
}

fn share_for_age(facts: Facts, terms: ItemTerms) -> Int {
  claim 0 <= result <= whole_share

  yearly = yearly_allowance(facts, terms) else return 0
  months = facts.age else return 0
  most: Percent = terms.max_allowance else 100
  min(yearly.units * months, most.units * 12)
}

// What age takes off, in twelfths of a hundredth of a percent. This is for the claims, and is kept
// apart from the code so that one slip can't change both.
spec fn twelfths_off(facts: Facts, terms: ItemTerms) -> Int {
  yearly = (facts.yearly_allowance else terms.yearly_allowance)?.units else 0
  most = terms.max_allowance?.units else 10_000
  min(yearly * (facts.age else 0), most * 12)
}

// The loss of this many such articles, to the nearest cent. This is for the claims too.
spec fn loss_of_first(count: Int, facts: Facts, terms: ItemTerms) -> Int {
  ((facts.price?.units else 0) * (120_000 - twelfths_off(facts, terms)) * count + 60_000) / 120_000
}

// This rounds to the nearest cent, and half a cent goes to the family.
fn rounded(shares: Cents) -> Cents { (shares + whole_share / 2) / whole_share }

pub fn value(facts: Facts, terms: ItemTerms) -> Valuation {
  claim result.cost_new == if facts.price is some(price) { price.units * facts.quantity } else { 0 }

  // Age never makes a thing worth less than nothing or more than new, and takes nothing off a new
  // thing.
  claim 0 <= result.loss <= result.cost_new
  claim if facts.age is none or facts.age == 0 { result.loss == result.cost_new }

  // No more comes off than the policy's most, give or take half a cent, or a cent after a split.
  claim if terms.max_allowance is some(most) {
    (result.cost_new - result.loss) * 10_000
      < result.cost_new * most.units + if facts.split_after is none { 5_000 } else { 10_000 }
  }

  // The allowance builds up by the month, and the loss is the nearest cent, rounding half a cent
  // up.
  claim if facts.split_after is none {
    -60_000
      < result.loss * 120_000 - result.cost_new * (120_000 - twelfths_off(facts, terms))
      <= 60_000
  }

  // Articles that were split off have what they add to the loss of those before them.
  claim result.loss
    == loss_of_first((facts.split_after else 0) + facts.quantity, facts, terms)
      - loss_of_first(facts.split_after else 0, facts, terms)

  claim result.estimate
    == if terms.item_limit is some(limit) {
      min(result.loss, limit.units * facts.quantity)
    } else {
      result.loss
    }

  price = if facts.price is some(amount) { cents(amount) } else { 0 }
  cost_new = price * facts.quantity
  each = price * (whole_share - share_for_age(facts, terms))
  before = facts.split_after else 0
  loss = rounded(each * (before + facts.quantity)) - rounded(each * before)
  limit = terms.item_limit else return Valuation { cost_new, loss, estimate: loss }
  Valuation { cost_new, loss, estimate: min(loss, cents(limit) * facts.quantity) }
}

// However the cents are rounded, some of an item's articles aren't over a limit while the others
// are under it. So holding each part to the limit on its own takes nothing more off.
pub proof fn parts_meet_limit_alike(facts: Facts, terms: ItemTerms, count: Quantity, limit: Int) {
  require count <= facts.quantity

  spec part = value(Facts { ..facts, quantity: count }, terms).loss
  spec rest = value(facts, terms).loss - part
  claim (part >= limit * count and rest >= limit * (facts.quantity - count))
    or (part <= limit * count and rest <= limit * (facts.quantity - count))

  spec each = (facts.price?.units else 0) * (120_000 - twelfths_off(facts, terms))
  rounded_alike(each, facts.split_after else 0, count, limit)
  rounded_alike(each, (facts.split_after else 0) + count, facts.quantity - count, limit)
}

// On any terms, an item's two parts are worth just what it was.
pub proof fn parts_add_up(facts: Facts, count: Quantity, terms: ItemTerms) {
  require count < facts.quantity

  spec whole = value(facts, terms)
  spec staying = value(facts.split(count).0, terms)
  spec moved = value(facts.split(count).1, terms)
  claim staying.cost_new + moved.cost_new == whole.cost_new
  claim staying.loss + moved.loss == whole.loss
  claim staying.estimate + moved.estimate == whole.estimate

  spec each = (facts.price?.units else 0) * (120_000 - twelfths_off(facts, terms))
  spec earlier = (facts.split_after else 0) + facts.quantity - count
  rounding_repeats(each, earlier, 0)
  rounding_repeats(each, earlier, count)
  if terms.item_limit is some(limit) {
    parts_meet_limit_alike(facts, terms, facts.quantity - count, limit.units)
  }
}

proof fn rounding_repeats(each: Int, earlier: Int, count: Int) {
  require 0 <= each, 0 <= earlier, 0 <= count
  claim (each * (earlier + count) + 60_000) / 120_000
    == (each * (earlier % 120_000 + count) + 60_000) / 120_000 + each * (earlier / 120_000)
}

// `each` is one article's exact loss, in 120,000ths of a cent, and `count` of them follow
// `earlier`.
proof fn rounded_alike(each: Int, earlier: Int, count: Int, limit: Int) {
  require 0 <= each, 0 <= earlier, 0 <= count

  spec loss = (each * (earlier + count) + 60_000) / 120_000 - (each * earlier + 60_000) / 120_000
  claim if each >= limit * 120_000 { loss >= limit * count } else { loss <= limit * count }
}
