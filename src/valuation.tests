const ten_a_year = ItemTerms { yearly_allowance: 10 }

test "the allowance builds up month by month" {
  sofa = Facts { price: 1200, age: 30 }
  expect value(sofa, ten_a_year) == Valuation { cost_new: 120_000, loss: 90_000, estimate: 90_000 }
}

test "the allowance stops at the policy's most, or else at the whole cost" {
  heirloom = Facts { price: 100, age: 12_000 }
  expect value(heirloom, ItemTerms { ..ten_a_year, max_allowance: 80 }).loss == 2_000
  expect value(heirloom, ten_a_year).loss == 0
}

test "an item's own allowance replaces its category's, even if it's 0" {
  expect value(Facts { price: 100, age: 24, yearly_allowance: 0 }, ten_a_year).loss == 10_000
  expect value(Facts { price: 100, age: 24, yearly_allowance: 25 }, ten_a_year).loss == 5_000
}

test "a line is rounded once, and half a cent goes to the family" {
  half = ItemTerms { yearly_allowance: 50 }
  expect value(Facts { price: 0.01, age: 12 }, half).loss == 1
  expect value(Facts { price: 0.01, age: 12, quantity: 100 }, half).loss == 50
  expect value(Facts { price: 0.01, age: 13 }, half).loss == 0
}

test "an item limit is for each article, and comes after the allowance" {
  rings = Facts { price: 2000, age: 12, quantity: 2 }
  valuation = value(rings, ItemTerms { ..ten_a_year, item_limit: 1500 })
  expect valuation == Valuation { cost_new: 400_000, loss: 360_000, estimate: 300_000 }
}

test "blanks count for nothing" {
  expect value(Facts { age: 12 }, ten_a_year).cost_new == 0
  expect value(Facts { price: 5 }, ten_a_year).loss == 500
  expect value(Facts { price: 5, age: 120 }, ItemTerms {}).loss == 500
}

test "the dearest line is exact" {
  dearest = Facts { price: 999_999_999.99, quantity: 999_999, age: 12 }
  expect value(dearest, ten_a_year).loss == 89_999_909_999_100_001
}

test "a blank term comes from the category around it" {
  outer = ItemTerms { yearly_allowance: 10, max_allowance: 80, item_limit: 500 }
  expect ItemTerms {}.inside(outer) == outer
  expect ItemTerms { yearly_allowance: 0, item_limit: 900 }.inside(outer)
    == ItemTerms { ..outer, yearly_allowance: 0 }
}

test "a thing is never worth more for being older" (facts: Facts, terms: ItemTerms, age: Months) {
  younger = facts.age else return

  // An odd cent can pass between the parts of an item that was split.
  odd_cent = if facts.split_after is none { 0 } else { 1 }
  if younger <= age {
    expect value(Facts { ..facts, age }, terms).estimate <= value(facts, terms).estimate + odd_cent
  }
}

test "splitting an item neither makes a cent nor loses one" {
  // Each is a loss of 94.1666…, so three that were rounded apart would come to 282.51.
  chairs = Facts { price: 100, age: 7, quantity: 3 }
  (two, third) = chairs.split(1)
  (first, second) = two.split(1)
  expect value(chairs, ten_a_year).loss == 28_250
  expect [first, second, third].map(part => value(part, ten_a_year).loss) == [9_417, 9_416, 9_417]
}

test "on any terms, an item's parts add up to the whole" (
  facts: Facts,
  count: Quantity,
  terms: ItemTerms,
) {
  if facts.quantity == 1 { return }
  (staying, moved) = facts.split(1 + count % (facts.quantity - 1))
  (first, second, whole) = (value(staying, terms), value(moved, terms), value(facts, terms))
  expect first.loss + second.loss == whole.loss
  expect first.estimate + second.estimate == whole.estimate
}
