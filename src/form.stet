// The forms that the family fills in, and how what they type is read.
import unicode
import ./age
import ./inventory { Details, Terms }
import ./money
import ./replacement { Receipt }
import ./valuation { Facts, ItemTerms, Quantity }

pub table Field    | label: Str          | hint: Str {
  name             | "Name"              | "What you call it. This can't be blank."
  quantity         | "How many"          | "A whole number from 1 to 999999, and no fewer than its receipt has replaced. Blank is 1."
  price            | "Price new, each"   | "What one would cost today, such as 1,299.50. Blank if you don't know yet."
  age              | "Age"               | "At the time of the fire, such as 3, 2.5, 8m or 2y 6m. Blank if you don't know."
  own_allowance    | "Own % off a year"  | "From 0 to 100. Blank to use its category's allowance for age."
  listed_by        | "Listed by"         | "Who remembered it."
  note             | "Note"              | "A make, a model, or where there's a receipt or a photo."
  limit            | "Limit in all"      | "The most the policy pays for all of this together, such as 2,500. Blank for no limit."
  item_limit       | "Limit per item"    | "The most it pays for any one article in here, such as 1,000. Blank for no limit."
  yearly_allowance | "% off a year"      | "The allowance for age, from 0 to 100. Blank to follow the category around it."
  max_allowance    | "% off at most"     | "The most that age takes off, from 0 to 100. Blank to follow the category around it."
  pays_replacement | "Pays replacement"  | "Yes or no. Blank to follow the category around it, and no on the top line."
  deductible       | "Deductible"        | "What comes off once for the whole claim, such as 500. Blank for none."
  spent            | "Spent in all"      | "What the new ones cost together, such as 1,299.50. Blank all three to take the receipt off."
  replaced         | "How many replaced" | "From 1 to as many as were lost. Blank for all of them."
  receipt_note     | "Note"              | "The shop, the date, or where the receipt is kept."
  count_to_move    | "How many to move"  | "From 1 to all of them. Unless they all move, as many as a receipt has replaced must stay."
  lister           | "Your name"         | "What you add is marked with it, to spot things that two of you both list."
}

pub data Input { field: Field, text: Text }

// `mistake` is the field that couldn't be read, the last time that the form was sent.
pub data Form { title: Text, inputs: List<Input>, mistake: Field? = none }

pub data Mistake { field: Field }

fn with_inputs(title: Str, inputs: [(Field, Text)]) -> Form {
  Form { title, inputs: inputs.map(((field, text)) => Input { field, text }) }
}

fn amount_text(amount: money.Amount?) -> Text {
  amount.map(value => money.show_amount(value)) else ""
}

fn percent_text(percent: money.Percent?) -> Text {
  percent.map(value => money.show_percent(value)) else ""
}

fn answer_text(answer: Bool?) -> Text {
  answer.map(is_yes => if is_yes { "yes" } else { "no" }) else ""
}

pub fn for_item(title: Str, details: Details) -> Form {
  facts = details.facts
  with_inputs(title, [
    (:name, details.name),
    (:price, amount_text(facts.price)),
    (:age, facts.age.map(months => age.show(months)) else ""),
    (:quantity, if facts.quantity == 1 { "" } else { "{facts.quantity}" }),
    (:note, details.note),
    (:own_allowance, percent_text(facts.yearly_allowance)),
    (:listed_by, details.listed_by),
  ])
}

pub fn for_receipt(title: Str, receipt: Receipt?) -> Form {
  with_inputs(title, [
    (:spent, amount_text(receipt?.spent)),
    (:replaced, if receipt is some(kept) { "{kept.replaced}" } else { "" }),
    (:receipt_note, receipt?.note else ""),
  ])
}

pub fn for_move(title: Str) -> Form { with_inputs(title, [(:count_to_move, "")]) }

pub fn for_place(title: Str, name: Str) -> Form { with_inputs(title, [(:name, name)]) }

pub fn for_category(title: Str, name: Str, terms: Terms) -> Form {
  with_inputs(title, [
    (:name, name),
    (:limit, amount_text(terms.limit)),
    (:item_limit, amount_text(terms.each_item.item_limit)),
    (:yearly_allowance, percent_text(terms.each_item.yearly_allowance)),
    (:max_allowance, percent_text(terms.each_item.max_allowance)),
    (:pays_replacement, answer_text(terms.each_item.pays_replacement)),
  ])
}

// The top line is a category that also has the deductible.
pub fn for_policy(title: Str, name: Str, terms: Terms, deductible: money.Amount?) -> Form {
  var form = for_category(title, name, terms)
  form.inputs.push(Input { field: :deductible, text: amount_text(deductible) })
  form
}

pub fn for_lister() -> Form { with_inputs("Who is listing?", [(:lister, "")]) }

// What's typed in a field, with single spaces between its words.
pub fn Form.text(self, field: Field) -> Text {
  input = @inputs.first_where(input => input.field == field) else panic("the form has that field")
  unicode.words(input.text).join(" ")
}

// A blank is none. Anything else has to be understood, and is never taken for a blank.
fn Form.optional<T: Owned>(self, field: Field, read: fn(Str) -> T?) -> T? {
  typed = @text(field)
  if typed.is_empty() { return none }
  some(read(typed) else fail Mistake { field })
}

pub fn Form.name(self) -> Text {
  name = @text(:name)
  if name.is_empty() { fail Mistake { field: :name } }
  name
}

fn read_quantity(typed: Str) -> Quantity? { Quantity.of(try typed.parse_digits(10)) }

fn read_answer(typed: Str) -> Bool? {
  match typed.lower_ascii() {
    "yes" | "y" => true
    "no" | "n" => false
    else => none
  }
}

pub fn Form.details(self) -> Details {
  Details {
    name: @name(),
    listed_by: @text(:listed_by),
    note: @text(:note),
    facts: Facts {
      price: @optional(:price, money.read_amount),
      age: @optional(:age, age.read),
      quantity: @optional(:quantity, read_quantity) else 1,
      yearly_allowance: @optional(:own_allowance, money.read_percent),
    },
  }
}

// Articles that were split off keep their odd cent, until one of their figures is changed.
pub fn Form.edited(self, earlier: Details) -> Details {
  claim if succeeds {
    Details { ..result, facts: Facts { ..result.facts, split_after: none } } == @details()
  }

  typed = @details()
  is_same = typed.facts == Facts { ..earlier.facts, split_after: none }
  if is_same { Details { ..typed, facts: earlier.facts } } else { typed }
}

// Reads the receipt for an item of this many articles. A wholly blank form is no receipt.
pub fn Form.receipt(self, quantity: Quantity) -> Receipt? {
  if @inputs.all(input => @text(input.field).is_empty()) { return none }
  spent = @optional(:spent, money.read_amount) else fail Mistake { field: :spent }
  replaced = @optional(:replaced, read_quantity) else quantity
  if replaced > quantity { fail Mistake { field: :replaced } }
  Receipt { spent, replaced, note: @text(:receipt_note) }
}

// Reads how many to move of an item of this many articles, of which `replaced` are on its receipt.
pub fn Form.count_to_move(self, quantity: Quantity, replaced: Int) -> Quantity {
  claim if succeeds { result == quantity or result + max(replaced, 1) <= quantity }

  mistake = Mistake { field: :count_to_move }
  count = @optional(:count_to_move, read_quantity) else fail mistake
  if count > quantity or 0 < quantity - count < replaced { fail mistake }
  count
}

pub fn Form.terms(self) -> Terms {
  Terms {
    limit: @optional(:limit, money.read_amount),
    each_item: ItemTerms {
      item_limit: @optional(:item_limit, money.read_amount),
      yearly_allowance: @optional(:yearly_allowance, money.read_percent),
      max_allowance: @optional(:max_allowance, money.read_percent),
      pays_replacement: @optional(:pays_replacement, read_answer),
    },
  }
}

pub fn Form.deductible(self) -> money.Amount? { @optional(:deductible, money.read_amount) }
