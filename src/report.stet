// The itemized claim estimate, as a page to print and as a spreadsheet.
import csv
import printf
import unicode
import unicode/wrapping
import ./age
import ./estimate { Estimate }
import ./explain
import ./inventory { Inventory, Pair }
import ./money { Cents, plain, show }
import ./replacement { Receipt }
import ./rows

const page_width = 80

pub fn page(list: Inventory, estimate: Estimate, suspects: [Pair]) -> Text {
  sections = [
    section("CLAIM ESTIMATE", summary(list, estimate)),
    section("TO CHECK BEFORE CLAIMING", to_check(list, estimate, suspects)),
    section("ITEMS BY CATEGORY, WITH WHAT CAN BE CLAIMED", by_category(list, estimate)),
    section("LOSS BY ROOM, BEFORE LIMITS", by_room(list, estimate)),
  ]
  sections.filter(text => not text.is_empty()).join("\n")
}

fn section(title: Str, lines: [Text]) -> Text {
  if lines.is_empty() { return "" }
  body = lines.map(line => "{printf.replace_control_chars(line)}\n").join("")
  "{title}\n{"=".repeat(page_width)}\n{body}"
}

// A long label pushes its amount out, so that nothing is cut short.
fn amount_line(label: Str, amount: Cents) -> Text {
  figure = show(amount)
  "{unicode.pad_end(label, page_width - figure.size - 2)}  {figure}"
}

fn wrapped(indent: Str, text: Str) -> List<Text> {
  width = F64(page_width - indent.size)
  wrapping
    .at_spaces(text, width, word => F64(unicode.display_width(word)))
    .map(line => indent + line)
}

fn summary(list: Inventory, estimate: Estimate) -> List<Text> {
  items = estimate.coverage.items
  var lines: List<Text> = [
    amount_line(
      "Cost new of {items.size.with_noun("item", "items")}",
      items.sum(item => Cents(item.cost_new)),
    ),
    amount_line("Allowances for age", -items.sum(item => item.allowance())),
    amount_line("Total loss", estimate.losses(:policy)[0]),
  ]
  for at, worth in items {
    if worth.over_limit() > 0 {
      lines.push(
        amount_line("  Over the item limit: {list.items[at].details.name}", -worth.over_limit())
      )
    }
  }

  for cut in category_cuts(list, estimate) {
    lines.push(amount_line("  Over the limit of {cut.limit}: {cut.category}", -cut.amount))
  }

  lines.push(amount_line("Claim estimate", estimate.total()))
  caveat = "This is an estimate from the figures entered."
  if not shows_payout(list, estimate) {
    return lines + ["", "{caveat} No deductible has been taken off."]
  }

  payout = explain.payout_figures(estimate).map(((label, amount)) => amount_line(label, amount))
  lines + [""] + payout + ["", caveat]
}

// Whether the family has entered anything that makes the payment differ from the claim estimate, or
// that could.
fn shows_payout(list: Inventory, estimate: Estimate) -> Bool {
  list.deductible is not none
    or estimate.coverage.item_terms.any(terms => terms.is_replacement_paid())
    or list.items.any(item => item.receipt is not none)
}

data Cut { category: Text, limit: Text, amount: Cents }

// The category limits that bite, in the order that they're applied.
fn category_cuts(list: Inventory, estimate: Estimate) -> List<Cut> {
  var cuts = List<Cut>()
  for at, subtotal in reverse estimate.coverage.categories {
    if subtotal.over_limit() == 0 { continue }
    category = list.categories.path(list.categories.headings[at].id)
    cuts.push(Cut { category, limit: show(subtotal.allowed), amount: subtotal.over_limit() })
  }

  cuts
}

fn to_check(list: Inventory, estimate: Estimate, suspects: [Pair]) -> List<Text> {
  var lines = List<Text>()
  for pair in suspects {
    lines.push("- These may be one thing, and both are counted:")
    for id in [pair.first, pair.second] {
      item = list.item(id)
      lines.push("    {item.details.name}, {explain.origin(list, item)}")
    }
  }

  for at, item in list.items {
    for gap in explain.gaps(list, estimate, at) {
      lines.push("- {item.details.name}: {gap.advice}")
    }
  }

  lines
}

fn by_category(list: Inventory, estimate: Estimate) -> List<Text> {
  var lines = List<Text>()
  for row in rows.of(list, :policy) {
    indent = "  ".repeat(row.depth)
    if not lines.is_empty() { lines.push("") }
    remarks: List<Text> = match row.entry {
      :heading(_) => {
        allowed = estimate.coverage.categories[row.at].allowed
        lines.push(amount_line("{indent}[{row.name(list, :policy)}]", allowed))
        [explain.terms(list, estimate, row.at), explain.category(estimate, row.at)]
      }
      :item(_) => {
        item = list.items[row.at]
        worth = estimate.coverage.items[row.at]
        lines.push(amount_line("{indent}- {explain.name_and_count(item.details)}", worth.estimate))
        how_old = item.details.facts.age.map(months => "{age.show(months)} old, ") else ""
        [
          item.details.note,
          how_old + explain.origin(list, item),
          explain.item(list, estimate, row.at),
          explain.receipt(list, estimate, row.at) else "",
          explain.receipt_note(item) else "",
        ]
      }
    }

    for remark in remarks {
      if not remark.is_empty() { lines.append(wrapped("{indent}  ", remark)) }
    }
  }

  lines
}

fn by_room(list: Inventory, estimate: Estimate) -> List<Text> {
  rows.of(list, :rooms).map(row => {
    indent = "  ".repeat(row.depth)
    match row.entry {
      :heading(_) =>
        amount_line("{indent}[{row.name(list, :rooms)}]", estimate.place_losses[row.at])
      :item(_) => {
        name = explain.name_and_count(list.items[row.at].details)
        amount_line("{indent}- {name}", estimate.coverage.items[row.at].loss)
      }
    }
  })
}

const item_titles: List<Text> = [
  "Item", "Category", "Place", "Listed by", "Note", "Quantity", "Price new", "Age", "Cost new",
  "Allowance for age", "Loss", "Over limit", "Estimate", "To check",
]

const receipt_titles: List<Text> = ["Replaced", "Spent", "Receipt note"]

// The first five columns and the last have what was typed, which mustn't be taken for a number.
const column_formats: List<csv.ColumnFormat> =
  List.filled(5, csv.ColumnFormat.words) + List.filled(11, csv.ColumnFormat.general) + [:words]

fn receipt_cells(receipt: Receipt?) -> List<Text> {
  kept = receipt else return ["", "", ""]
  ["{kept.replaced}", plain(money.cents(kept.spent)), kept.note]
}

// There's a row for each item, and then one for each category limit that bites. So the Loss column
// adds up to the total loss, and the Estimate column to the claim estimate.
pub fn spreadsheet(list: Inventory, estimate: Estimate, suspects: [Pair]) -> Text {
  shows_receipts = shows_payout(list, estimate)
  var sheet = csv.Writer.for_people(',', column_formats)
  sheet.write_row(if shows_receipts { item_titles + receipt_titles } else { item_titles })
  suspect_ids = Set.of(suspects.map(pair => pair.first) + suspects.map(pair => pair.second))
  for row in rows.of(list, :policy) {
    :item(id) = row.entry else continue
    item = list.items[row.at]
    facts = item.details.facts
    worth = estimate.coverage.items[row.at]
    var checks = explain.gaps(list, estimate, row.at).map(gap => Text(gap.label))
    if suspect_ids.has(id) { checks.push("possible duplicate") }
    var cells: List<Text> = [
      item.details.name,
      list.categories.path(item.category),
      list.places.path(item.place),
      item.details.listed_by,
      item.details.note,
      "{facts.quantity}",
      facts.price.map(price => plain(money.cents(price))) else "",
      facts.age.map(months => age.show(months)) else "",
      plain(worth.cost_new),
      plain(worth.allowance()),
      plain(worth.loss),
      plain(worth.over_limit()),
      plain(worth.estimate),
      checks.join("; "),
    ]
    if shows_receipts { cells.append(receipt_cells(item.receipt)) }
    sheet.write_row(cells)
  }

  for cut in category_cuts(list, estimate) {
    for cell in ["Over the limit of {cut.limit}", cut.category] { sheet.write_cell(cell) }
    for _ in 0..9 { sheet.write_cell("") }
    for cell in [plain(cut.amount), plain(-cut.amount), ""] { sheet.write_cell(cell) }
    if shows_receipts {
      for cell in receipt_cells(none) { sheet.write_cell(cell) }
    }

    sheet.end_row()
  }

  // Excel needs this mark to read the file as UTF-8.
  "\u{feff}{sheet.take_text()}"
}
