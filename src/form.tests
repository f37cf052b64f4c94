fn Form.typed(self, field: Field, text: Str) -> Form {
  var form = copy self
  for edit input in form.inputs {
    if input.field == field { input.text = text }
  }

  form
}

fn lamp() -> Form { for_item("Edit", Details { name: "Lamp", facts: Facts {} }) }

test "a form that's sent untouched changes no figure" (
  facts: Facts,
  terms: Terms,
  deductible: money.Amount?,
) {
  details = Details { name: "Lamp", listed_by: "Ann", note: "Brass", facts }
  expect for_item("Edit", details).edited(details) == details
  expect for_category("Edit", "Art", terms).terms() == terms
  policy = for_policy("Edit", "Policy", terms, deductible)
  expect policy.terms() == terms and policy.deductible() == deductible
}

test "articles that were split off are rounded on their own once a figure is changed" {
  facts = Facts { price: 100, age: 7, quantity: 2, split_after: 4 }
  chairs = Details { name: "Chair", facts }
  form = for_item("Edit", chairs)
  expect form.typed(each(Field.name, :note, :listed_by), "Oak").edited(chairs).facts == facts
  changed = form.typed(each(Field.price, :age, :quantity, :own_allowance), "5")
  expect changed.edited(chairs) == changed.details() and changed.details().facts.split_after is none
}

test "spaces are tidied" {
  details = lamp().typed(:name, " Desk \t lamp ").typed(:price, " 45 ").details()
  expect details.name == "Desk lamp" and details.facts.price == 45
}

test "what can't be read is refused, and not taken for a blank" {
  (field, text): (Field, Str) = each(
    (:name, "  "),
    (:price, "about 50"),
    (:age, "2019"),
    (:quantity, "0"),
    (:quantity, "1.5"),
    (:own_allowance, "101"),
  )
  expect lamp().typed(field, text).details() fails Mistake { field }
}

test "a limit of 0 isn't the same as no limit" {
  art = for_category("Edit", "Art", Terms {})
  expect art.terms().limit is none and art.typed(:limit, "0").terms().limit == 0
  expect art.typed(:limit, "2.500").terms() fails Mistake { field: :limit }
}

test "replacement is paid or isn't, or that's left blank" {
  art = for_category("Edit", "Art", Terms {})
  (text, answer): (Str, Bool?) = each(("", none), (" Yes", true), ("y", true), ("NO", false))
  expect art.typed(:pays_replacement, text).terms().each_item.pays_replacement == answer
  expect art.typed(:pays_replacement, "maybe").terms() fails Mistake { field: :pays_replacement }
}

fn receipt_form(spent: Str, replaced: Str, note: Str) -> Form {
  for_receipt("Receipt", none)
    .typed(:spent, spent)
    .typed(:replaced, replaced)
    .typed(:receipt_note, note)
}

test "a receipt that's sent untouched is as it was" (spent: money.Amount, replaced: Quantity) {
  receipt = Receipt { spent, replaced, note: "Blue folder" }
  expect for_receipt("Receipt", receipt).receipt(999_999) == receipt
}

test "a receipt's blank count is the whole quantity, and a blank form is no receipt" {
  expect receipt_form("0", "", "").receipt(2) == Receipt { spent: 0, replaced: 2 }
  expect receipt_form(" ", "", " ").receipt(2) is none
}

test "a receipt needs what was spent, and a count from 1 to the quantity" {
  (spent, replaced, note, field): (Str, Str, Str, Field) = each(
    ("", "1", "", :spent),
    ("", "", "Blue folder", :spent),
    ("-5", "", "", :spent),
    ("5", "0", "", :replaced),
    ("5", "3", "", :replaced),
  )
  expect receipt_form(spent, replaced, note).receipt(2) fails Mistake { field }
}
