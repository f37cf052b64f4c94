import ./sample { by, household, jewelry, ring, sofa, valuables }

test "the sample household, worked out by hand" {
  estimate = Estimate.of(household())
  expect estimate.coverage.items.map(item => item.estimate)
    == [90_000, 150_000, 60_000, 150_000, 6_000]
  expect estimate.losses(:rooms) == [486_000, 240_000, 246_000, 240_000]
  expect estimate.losses(:policy) == [486_000, 90_000, 390_000, 240_000]
  expect estimate.coverage.categories.map(category => category.over_limit())
    == [0, 0, 50_000, 10_000]
  expect estimate.total() == 396_000 and estimate.over_limits() == 90_000
}

test "an empty list comes to nothing" {
  estimate = Estimate.of(Inventory.new())
  expect estimate.losses(:rooms) == [0]
    and estimate.losses(:policy) == [0]
    and estimate.total() == 0
}

test "another category brings another allowance and other limits" {
  var list = household()
  list.move_item(sofa, :policy, jewelry)
  list.move_item(ring, :policy, valuables)
  items = Estimate.of(list).coverage.items
  expect items[0].estimate == 120_000 and items[1].estimate == 180_000
}

test "a total can be too large for 64 bits" {
  var list = Inventory.new()
  hoard = by("Ann", "Gold bars", Facts { price: 999_999_999.99, quantity: 999_999 })
  for _ in 0..100 {
    _ = list.add_item(hoard, list.places.top(), list.categories.top())
  }

  expect Estimate.of(list).total() == 9_999_989_999_900_000_100
}

// A slow model, written from the README's words. It finds its way around an outline by the depths
// alone, and asks each question afresh.

fn is_inside(outline: Outline, inner: HeadingId, outer: Size) -> Bool {
  for at in outer..outline.headings.size {
    if at > outer and outline.headings[at].depth <= outline.headings[outer].depth { break }
    if outline.headings[at].id == inner { return true }
  }

  false
}

// Returns an item's loss, and that loss after its item limits.
fn model_item(list: Inventory, item: inventory.Item) -> (Cents, Cents) {
  facts = item.details.facts
  var yearly = 0, most = 10_000, limits = List<Cents>()
  for at, category in list.categories.headings {
    if not is_inside(list.categories, item.category, at) { continue }
    terms = list.terms.get(category.id) else continue
    if terms.each_item.yearly_allowance is some(percent) { yearly = percent.units }
    if terms.each_item.max_allowance is some(percent) { most = percent.units }
    if terms.each_item.item_limit is some(limit) {
      limits.push(Cents(limit.units) * facts.quantity)
    }
  }

  if facts.yearly_allowance is some(percent) { yearly = percent.units }
  cost = Cents(facts.price.map(price => price.units) else 0) * facts.quantity
  off = cost * min(yearly * (facts.age else 0), most * 12)
  loss = cost - off / 120_000 - if off % 120_000 > 60_000 { 1 } else { 0 }
  (loss, min(loss, limits.min() else loss))
}

fn model_allowed(list: Inventory, at: Size) -> Cents {
  category = list.categories.headings[at]
  var total = Cents(0)
  for item in list.items {
    if item.category == category.id { total += model_item(list, item).1 }
  }

  for inner_at, inner in list.categories.headings {
    if inner.depth == category.depth + 1 and is_inside(list.categories, inner.id, at) {
      total += model_allowed(list, inner_at)
    }
  }

  if list.terms.get(category.id)?.limit is some(limit) { min(total, limit.units) } else { total }
}

type Step =
  | add_heading(Side, u8)
  | remove_heading(Side, u8)
  | move_heading(Side, u8, u8)
  | set_terms(u8, Terms)
  | add_item(Facts, u8, u8)
  | move_item(u8, Side, u8)

fn pick(list: Inventory, side: Side, choice: u8) -> HeadingId {
  headings = list.outline(side).headings
  headings[choice % headings.size].id
}

fn take_step(edit list: Inventory, step: Step) {
  match step {
    :add_heading(side, parent) => _ = list.add_heading(side, pick(list, side, parent), "New")
    :remove_heading(side, choice) => {
      id = pick(list, side, choice)
      if id != list.outline(side).top() { list.remove_heading(side, id) }
    }
    :move_heading(side, choice, target) => {
      (id, parent) = (pick(list, side, choice), pick(list, side, target))
      if not list.outline(side).is_within(parent, id) { list.move_heading(side, id, parent) }
    }
    :set_terms(category, terms) => list.set_terms(pick(list, :policy, category), terms)
    :add_item(facts, place, category) => {
      _ = list.add_item(
        by("Ann", "Thing", facts),
        pick(list, :rooms, place),
        pick(list, :policy, category),
      )
    }
    :move_item(choice, side, target) => {
      list.move_item(list.items[choice % list.items.size].id, side, pick(list, side, target))
    }
  }
}

test "every figure agrees with a slow model" (steps: List<Step>) {
  var list = household()
  for step in steps { take_step(edit list, step) }

  estimate = Estimate.of(list)
  expect estimate.coverage.items.map(item => (Cents(item.loss), Cents(item.estimate)))
    == list.items.map(item => model_item(list, item))
  for at, category in estimate.coverage.categories {
    expect category.allowed == model_allowed(list, at)
  }

  for side in Side.all {
    for at, loss in estimate.losses(side) {
      inside = list.items.filter(item => is_inside(list.outline(side), item.heading(side), at))
      expect loss == inside.sum(item => model_item(list, item).0)
    }
  }

  expect 0 <= estimate.total() <= estimate.losses(:rooms)[0]
}
