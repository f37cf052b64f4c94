// A slow model, written from the README's words, and drawn lists to try it on. It finds its way
// around an outline by the depths alone, and asks each question afresh.
import ./inventory { Details, Inventory, Item, Side, Terms }
import ./money { Amount, Cents }
import ./outline { HeadingId, Outline }
import ./replacement { Receipt }
import ./sample { by, household }
import ./valuation { Facts, ItemTerms }

fn is_inside(outline: Outline, inner: HeadingId, outer: Size) -> Bool {
  for at in outer..outline.headings.size {
    if at > outer and outline.headings[at].depth <= outline.headings[outer].depth { break }
    if outline.headings[at].id == inner { return true }
  }

  false
}

// The terms that apply to each item in a category. Percentages are in hundredths.
pub data Applied {
  yearly: Int = 0,
  most: Int = 10_000,
  item_limit: Cents? = none,
  pays_replacement: Bool = false,
}

pub fn applied_in(list: Inventory, inner: HeadingId) -> Applied {
  var applied = Applied {}, limits = List<Cents>()
  for at, category in list.categories.headings {
    if not is_inside(list.categories, inner, at) { continue }
    terms = list.terms.get(category.id) else continue
    if terms.each_item.yearly_allowance is some(percent) { applied.yearly = percent.units }
    if terms.each_item.max_allowance is some(percent) { applied.most = percent.units }
    if terms.each_item.pays_replacement is some(is_paid) { applied.pays_replacement = is_paid }
    if terms.each_item.item_limit is some(limit) { limits.push(Cents(limit.units)) }
  }

  Applied { ..applied, item_limit: limits.min() }
}

pub data Worth { cost_new: Cents, loss: Cents, estimate: Cents, terms: Applied }

fn loss_of(count: Int, facts: Facts, terms: Applied) -> Cents {
  cost_new = Cents(facts.price?.units else 0) * count
  off = cost_new * min(terms.yearly * (facts.age else 0), terms.most * 12)
  cost_new - off / 120_000 - if off % 120_000 > 60_000 { 1 } else { 0 }
}

pub fn worth(list: Inventory, item: Item) -> Worth {
  facts = item.details.facts
  var terms = applied_in(list, item.category)
  if facts.yearly_allowance is some(percent) { terms.yearly = percent.units }
  cost_new = Cents(facts.price.map(price => price.units) else 0) * facts.quantity
  earlier = facts.split_after else 0
  loss = loss_of(earlier + facts.quantity, facts, terms) - loss_of(earlier, facts, terms)
  estimate = if terms.item_limit is some(limit) { min(loss, limit * facts.quantity) } else { loss }
  Worth { cost_new, loss, estimate, terms }
}

// Here and below, `at` is a heading's position in its outline.
pub fn loss_under(list: Inventory, side: Side, at: Size) -> Cents {
  list.items
    .filter(item => is_inside(list.outline(side), item.heading(side), at))
    .sum(item => worth(list, item).loss)
}

pub fn limit_of(list: Inventory, at: Size) -> Cents? {
  list.terms.get(list.categories.headings[at].id)?.limit.map(limit => Cents(limit.units))
}

pub fn before_limit(list: Inventory, at: Size) -> Cents {
  category = list.categories.headings[at]
  var total = Cents(0)
  for item in list.items {
    if item.category == category.id { total += worth(list, item).estimate }
  }

  for inner_at, inner in list.categories.headings {
    if inner.depth == category.depth + 1 and is_inside(list.categories, inner.id, at) {
      total += allowed(list, inner_at)
    }
  }

  total
}

pub fn allowed(list: Inventory, at: Size) -> Cents {
  total = before_limit(list, at)
  if limit_of(list, at) is some(limit) { min(total, limit) } else { total }
}

// The articles that have been replaced, and what they cost in all.
pub data Bought { count: Int = 0, spent: Cents = 0 }

pub fn on_receipt(item: Item) -> Bought {
  receipt = item.receipt else return Bought {}
  Bought { count: receipt.replaced, spent: receipt.spent.units }
}

pub fn with_the_rest(item: Item) -> Bought {
  var bought = on_receipt(item)
  facts = item.details.facts
  bought.spent += Cents(facts.price?.units else 0) * (facts.quantity - bought.count)
  Bought { ..bought, count: facts.quantity }
}

// An item's replaced articles and then its others, each as how many and what they count as.
fn parts(list: Inventory, item: Item, bought: Bought) -> [(Int, Cents); 2] {
  (quantity, whole) = (item.details.facts.quantity, worth(list, item))
  if bought.count == 0 or not whole.terms.pays_replacement {
    return [(0, 0), (quantity, whole.loss)]
  }

  var fewer = copy item
  fewer.details.facts.quantity = bought.count
  own = worth(list, fewer)
  counted = [own.loss, bought.spent, own.cost_new].sorted()[1]
  [(bought.count, counted), (quantity - bought.count, whole.loss - own.loss)]
}

fn within_item_limit(list: Inventory, item: Item, part: (Int, Cents)) -> Cents {
  limit = applied_in(list, item.category).item_limit else return part.1
  min(part.1, limit * part.0)
}

// `amounts` has what each item brings to its category.
fn within_limits(list: Inventory, at: Size, amounts: [Cents]) -> Cents {
  category = list.categories.headings[at]
  var total = Cents(0)
  for item_at, item in list.items {
    if item.category == category.id { total += amounts[item_at] }
  }

  for inner_at, inner in list.categories.headings {
    if inner.depth == category.depth + 1 and is_inside(list.categories, inner.id, at) {
      total += within_limits(list, inner_at, amounts)
    }
  }

  if limit_of(list, at) is some(limit) { min(total, limit) } else { total }
}

pub fn payment(list: Inventory, bought: fn(Item) -> Bought) -> Cents {
  var total = Cents(0), amounts = List<Cents>()
  for item in list.items {
    both = parts(list, item, bought(item))
    total += both.sum(part => part.1)
    amounts.push(both.sum(part => within_item_limit(list, item, part)))
  }

  deductible = list.deductible?.units else 0
  if total < deductible { 0 } else { min(within_limits(list, 0, amounts), total - deductible) }
}

// Payable now, Due on receipts and Still held back.
pub fn three_figures(list: Inventory) -> List<Cents> {
  now = payment(list, _ => Bought {})
  with_receipts = payment(list, on_receipt)
  [now, with_receipts - now, payment(list, with_the_rest) - with_receipts]
}

// The amounts in the working behind an item's estimate, in order.
pub fn item_working(list: Inventory, item: Item) -> List<Cents> {
  facts = item.details.facts
  price = facts.price else return [0]
  own = worth(list, item)
  var amounts: List<Cents> = if facts.quantity > 1 {
    [price.units, own.cost_new]
  } else {
    [own.cost_new]
  }

  if own.terms.yearly > 0 and facts.age is not none {
    amounts.append([own.cost_new - own.loss, own.loss])
  }

  if own.estimate < own.loss {
    amounts.append([own.estimate, own.estimate / facts.quantity])
  }

  amounts
}

// The amounts in the working behind an item's receipt, in order.
pub fn receipt_working(list: Inventory, item: Item) -> List<Cents> {
  if item.receipt is none { return [] }
  bought = on_receipt(item)
  var amounts: List<Cents> = [bought.spent]
  if not applied_in(list, item.category).pays_replacement { return amounts }
  replaced = parts(list, item, bought)[0]
  amounts.append([replaced.1, within_item_limit(list, item, replaced)])
  amounts.dedup()
  amounts
}

// How much more is paid by buying the rest of this item, where there's any to be paid for.
pub fn gain(list: Inventory, item: Item) -> List<Cents> {
  is_paid = applied_in(list, item.category).pays_replacement
  if not is_paid or on_receipt(item).count == item.details.facts.quantity { return [] }
  with_it =
    payment(list, each => if each.id == item.id { with_the_rest(each) } else { on_receipt(each) })
  [with_it - payment(list, on_receipt)]
}

// The amounts in a category's terms, and then in the working behind what it allows.
pub fn category_working(list: Inventory, at: Size) -> List<Cents> {
  limits = [limit_of(list, at), applied_in(list, list.categories.headings[at].id).item_limit]
  (loss, before, after) = (loss_under(list, :policy, at), before_limit(list, at), allowed(list, at))
  var amounts = limits.filter_map(limit => limit) + [loss]
  if before < loss { amounts.push(loss - before) }
  if after < before { amounts.push(before - after) }
  if after < loss { amounts.push(after) }
  amounts
}

// Reads back the amounts of money in what was written, in order.
pub fn amounts_in(text: Str) -> List<Cents> {
  text.words().filter_map(word => {
    (whole, some(cents)) =
      word.trim_chars(ascii_set(",;")).replace(",", "").cut('.') else return none
    if cents.size != 2 { return none }
    size = Cents(try whole.trim_prefix("-").to_int()) * 100 + try cents.to_int()
    if whole.starts_with("-") { -size } else { size }
  })
}

pub type Step =
  | add_heading(Side, u8)
  | remove_heading(Side, u8)
  | move_heading(Side, u8, u8)
  | set_terms(u8, Terms)
  | set_deductible(tens: u8?)
  | add_item(Facts, u8, u8)
  // What's spent on each article is a percentage of its price, so it's often between the bounds.
  | set_receipt(item: u8, count: u8, percent: u8)
  | move_item(u8, Side, u8)
  | split_item(item: u8, count: u8, place: u8)
  // An item in a new place and a new category, at the end of both outlines. Its price and its
  // limits are on the sample's scale, so that limits often bite, one inside another.
  | nest(price: u8, limit: u8?, item_limit: u8?)

fn pick(list: Inventory, side: Side, choice: u8) -> HeadingId {
  headings = list.outline(side).headings
  headings[choice % headings.size].id
}

fn last_heading(outline: Outline) -> HeadingId { outline.headings[outline.headings.size - 1].id }

fn tens(count: u8) -> Amount { Amount.units(Int(count) * 1000) }

fn take_step(edit list: Inventory, step: Step, number: Int) {
  match step {
    :add_heading(side, parent) =>
      _ = list.add_heading(side, pick(list, side, parent), "New{number}")
    :remove_heading(side, choice) => {
      id = pick(list, side, choice)
      if id != list.outline(side).top() { list.remove_heading(side, id) }
    }
    :move_heading(side, choice, target) => {
      (id, parent) = (pick(list, side, choice), pick(list, side, target))
      if not list.outline(side).is_within(parent, id) { list.move_heading(side, id, parent) }
    }
    :set_terms(category, terms) => list.set_terms(pick(list, :policy, category), terms)
    :set_deductible(amount) => list.set_deductible(amount.map(count => tens(count)))
    :add_item(facts, place, category) => {
      _ = list.add_item(
        by("Ann", "Thing{number}", facts),
        pick(list, :rooms, place),
        pick(list, :policy, category),
      )
    }
    :nest(price, limit, item_limit) => {
      place = list.add_heading(:rooms, last_heading(list.places), "New{number}")
      category = list.add_heading(:policy, last_heading(list.categories), "New{number}")
      each_item = ItemTerms { item_limit: item_limit.map(count => tens(count)) }
      list.set_terms(category, Terms { limit: limit.map(count => tens(count)), each_item })
      facts = Facts { price: tens(price), age: number, quantity: 1 + number % 3 }
      _ = list.add_item(by("Ann", "Thing{number}", facts), place, category)
    }
    :set_receipt(choice, count, percent) => {
      item = list.items[choice % list.items.size]
      replaced = 1 + count % item.details.facts.quantity
      spent = (item.details.facts.price?.units else 100) * replaced * (percent % 130) / 100
      receipt = Receipt {
        spent: Amount.units(min(spent, 99_999_999_999)),
        replaced,
        note: if number % 2 == 0 { "" } else { "Slip{number}" },
      }

      list.set_receipt(item.id, receipt)
    }
    :move_item(choice, side, target) => {
      list.move_item(list.items[choice % list.items.size].id, side, pick(list, side, target))
    }
    :split_item(choice, count, place) => {
      item = list.items[choice % list.items.size]
      most = item.details.facts.quantity - max(on_receipt(item).count, 1)
      if most == 0 { return }
      id = list.split_item(item.id, 1 + count % most, pick(list, :rooms, place))
      list.set_details(id, Details { ..list.item(id).details, name: "Thing{number}" })
    }
  }
}

// Few enough that every row fits on one tall screen.
pub type Steps = List<Step> where it.size <= 25

// Each item and heading has a name of its own, by which its line can be found.
pub fn household_after(steps: [Step]) -> Inventory { after(household(), steps) }

// A drawn household whose things start out old and whose policy pays replacement, so that receipts
// matter.
pub fn replacing_after(steps: [Step]) -> Inventory {
  var list = household()
  each_item = ItemTerms { yearly_allowance: 7.77, pays_replacement: true }
  list.set_terms(list.categories.top(), Terms { each_item })
  for item in copy list.items {
    facts = Facts { ..item.details.facts, age: 55 }
    list.set_details(item.id, Details { ..item.details, facts })
  }

  after(list, steps)
}

fn after(take start: Inventory, steps: [Step]) -> Inventory {
  var list = start
  for number, step in steps { take_step(edit list, step, number) }
  list
}
