import ./inventory { Terms }
import ./money { Amount }
import ./replacement { Receipt }
import ./sample { by, furniture, household, lounge }
import ./valuation { Facts }

test "an item's working shows each step that changes it" {
  list = household()
  estimate = Estimate.of(list)
  expect item(list, estimate, 0)
    == "1,200.00 new, less 300.00 for age (2y 6m at 10% a year, at most 80%) = 900.00"
  expect item(list, estimate, 1)
    == "1,800.00 new, held to 1,500.00 by the limit of 1,500.00 an item"
  expect item(list, estimate, 2) == "2 × 300.00 = 600.00 new"
}

test "a category's working tells its own limit from the inner ones" {
  estimate = Estimate.of(household())
  expect category(estimate, 1) == "Loss 900.00"
  expect category(estimate, 2)
    == "Loss 3,900.00, less 400.00 over inner limits, less 500.00 over its limit = 3,000.00"
}

test "a category's terms are listed" {
  list = household()
  estimate = Estimate.of(list)
  expect terms(list, estimate, 1) == "No limit of its own; age takes 10% a year, at most 80%"
  expect terms(list, estimate, 3) == "Limit 2,000.00; 1,500.00 an item"
}

test "a blank is pointed out only where it matters" {
  var list = household()
  _ = list.add_item(by("Ann", "Stool"), lounge, furniture)
  _ = list.add_item(by("Ann", "Desk", Facts { price: 90 }), lounge, furniture)
  estimate = Estimate.of(list)
  expect gaps(list, estimate, 1) == [] and gaps(list, estimate, 4) == [:unsorted]
  expect gaps(list, estimate, 5) == [:no_price, :no_age]
  expect item(list, estimate, 5) == "No price yet, so it counts as 0.00"
  expect item(list, estimate, 6) == "90.00 new, with nothing off because its age is blank"
}

test "a receipt's working says what it's counted at, if that isn't what was spent" {
  (price, spent, working): (Amount?, Amount, Str) = each(
    (100, 150, "150.00"),
    (100, 20, "20.00, counted at the loss of 100.00"),
    (100, 250, "250.00, counted at the cost new of 200.00, held to 180.00 by the limit"),
    (none, 20, "20.00, counted at the cost new of 0.00"),
  )
  var list = household()
  each_item = ItemTerms { yearly_allowance: 10, item_limit: 90, pays_replacement: true }
  list.set_terms(furniture, Terms { each_item })
  id = list.add_item(by("Ann", "Chair", Facts { price, age: 60, quantity: 3 }), lounge, furniture)
  list.set_receipt(id, Receipt { spent, replaced: 2 })
  expect receipt(list, Estimate.of(list), 5) == "Receipt: 2 of 3 replaced for {working}"
}
