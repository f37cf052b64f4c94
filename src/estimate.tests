import ./model { Step }
import ./sample { by, household, jewelry, ring, sofa, valuables }

test "the sample household, worked out by hand" {
  estimate = Estimate.of(household())
  expect estimate.coverage.items.map(item => item.estimate)
    == [90_000, 150_000, 60_000, 150_000, 6_000]
  expect estimate.losses(:rooms) == [486_000, 240_000, 246_000, 240_000]
  expect estimate.losses(:policy) == [486_000, 90_000, 390_000, 240_000]
  expect estimate.coverage.categories.map(category => category.over_limit())
    == [0, 0, 50_000, 10_000]
  expect estimate.total() == 396_000 and estimate.over_limits() == 90_000
}

test "an empty list comes to nothing" {
  estimate = Estimate.of(Inventory.new())
  expect estimate.losses(:rooms) == [0]
    and estimate.losses(:policy) == [0]
    and estimate.total() == 0
}

test "another category brings another allowance and other limits" {
  var list = household()
  list.move_item(sofa, :policy, jewelry)
  list.move_item(ring, :policy, valuables)
  items = Estimate.of(list).coverage.items
  expect items[0].estimate == 120_000 and items[1].estimate == 180_000
}

test "a total can be too large for 64 bits" {
  var list = Inventory.new()
  hoard = by("Ann", "Gold bars", Facts { price: 999_999_999.99, quantity: 999_999 })
  for _ in 0..100 {
    _ = list.add_item(hoard, list.places.top(), list.categories.top())
  }

  expect Estimate.of(list).total() == 9_999_989_999_900_000_100
}

test "every figure agrees with a slow model" (steps: List<Step>) {
  list = model.household_after(steps)
  estimate = Estimate.of(list)
  expect estimate.coverage.items.map(item => (Cents(item.loss), Cents(item.estimate)))
    == list.items.map(item => model.worth(list, item)).map(worth => (worth.loss, worth.estimate))
  for at, category in estimate.coverage.categories {
    expect category.allowed == model.allowed(list, at)
  }

  for side in Side.all {
    for at, loss in estimate.losses(side) { expect loss == model.loss_under(list, side, at) }
  }

  expect 0 <= estimate.total() <= estimate.losses(:rooms)[0]
}
