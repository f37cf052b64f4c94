import ./driver { squeezed }
import ./duplicates
import ./inventory { Terms }
import ./model { Steps, amounts_in }
import ./sample { by, furniture, household, lounge, sofa, valuables }
import ./valuation { Facts, ItemTerms }

fn page_of(list: Inventory) -> Text { page(list, Estimate.of(list), duplicates.find(list)) }

fn sheet_of(list: Inventory) -> List<List<Text>> {
  csv.rows(spreadsheet(list, Estimate.of(list), duplicates.find(list)), ',')
}

fn has_lines(text: Str, lines: [Str]) -> Bool {
  text.lines().map(line => squeezed(line)).join("\n").contains(lines.join("\n"))
}

test "the summary goes from the cost new to the estimate, inner limits first" {
  expect has_lines(page_of(household()), [
    "Cost new of 5 items 5,160.00",
    "Allowances for age -300.00",
    "Total loss 4,860.00",
    "Over the item limit: Gold ring -300.00",
    "Over the limit of 2,000.00: Valuables › Jewelry -100.00",
    "Over the limit of 3,000.00: Valuables -500.00",
    "Claim estimate 3,960.00",
  ])
}

test "each item is shown with its working, and again in its room" {
  text = page_of(household())
  expect has_lines(text, [
    "- Earrings ×2 600.00",
    "listed by Bo in Bedroom › Top drawer",
    "2 × 300.00 = 600.00 new",
  ])
  expect has_lines(text, ["[Home] 4,860.00", "[Lounge] 2,400.00", "- Sofa 900.00"])
}

test "what's unsettled is listed, and still counted" {
  var list = household()
  _ = list.add_item(by("Bo", "Couch"), lounge, furniture)
  text = page_of(list)
  expect has_lines(text, [
    "both are counted:",
    "Sofa, listed by Ann in Lounge",
    "Couch, listed by Bo in Lounge",
  ])
  expect text.contains("- Couch: no price yet") and text.contains("- Towels: not in a category")
  expect sheet_of(list)[1][13] == "possible duplicate"
  expect not page_of(Inventory.new()).contains("TO CHECK")
}

test "the spreadsheet has a row for each item and each category limit that bites" {
  sheet = sheet_of(household()).map(row => row.join("|"))
  expect sheet.size == 8
  expect sheet[1] == "Sofa|Furniture|Lounge|Ann||1|1200.00|2y 6m|1200.00|300.00|900.00|0.00|900.00|"
  expect sheet[7] == "Over the limit of 3,000.00|Valuables||||||||||500.00|-500.00|"
}

test "a name can't run as a formula, or forge a line" {
  var list = household()
  _ = list.add_item(by("Bo", "=1+1\nClaim estimate 9"), lounge, furniture)
  expect sheet_of(list)[2][0].starts_with("'=")
  expect page_of(list).lines().count(line => line.starts_with("Claim estimate")) == 1
}

fn column_total(sheet: [List<Text>], title: Str) -> Cents {
  column = sheet[0].find_where(cell => cell == title) else panic("there's no column {title}")
  sheet[1..]
    .filter(row => not row[column].is_empty())
    .sum(
      row => Cents(
        row[column].replace(".", "").to_int() else panic("{row[column]} isn't an amount")
      )
    )
}

test "the spreadsheet's columns add up to the totals" (
  items: List<(Text, Facts, u8)>,
  terms: [Terms; 4],
) {
  var list = household()
  ids = list.categories.headings.map(category => category.id)
  for at, id in ids { list.set_terms(id, terms[at]) }
  for (name, facts, choice) in items.first_items(20) {
    _ = list.add_item(by("Cy", name, facts), lounge, ids[choice % 4])
  }

  sheet = sheet_of(list)
  estimate = Estimate.of(list)
  expect column_total(sheet, "Loss") == estimate.losses(:rooms)[0]
  expect column_total(sheet, "Over limit") == estimate.over_limits()
  expect column_total(sheet, "Estimate") == estimate.total()
}

test "the page gives an item's age even where nothing comes off for it, and wraps long working" {
  var list = household()
  _ = list.add_item(by("Bo", "Clock", Facts { price: 90, age: 48 }), lounge, valuables)
  expect has_lines(page_of(list), ["- Clock 90.00", "4y old, listed by Bo in Lounge"])
  expect page_of(list).lines().all(line => line.char_count() <= page_width)
}

// The lines of the page from below this title's rule to the next title.
fn section_of(text: Str, title: Str) -> Text {
  (_, some(rest)) =
    text.cut_text("{title}\n{"=".repeat(page_width)}\n") else panic("there's no {title}")
  rest.cut_text("\n=").0
}

// The amounts in the one entry that starts with this label.
fn amounts_at(entries: [Str], label: Str) -> List<Cents> {
  found = entries.filter(entry => entry.trim().starts_with("{label} "))
  expect found.size == 1
  amounts_in(found[0])
}

test "the summary's figures agree with a slow model, and show every cent that comes off" (
  steps: Steps,
) {
  list = model.household_after(steps)
  lines = section_of(page_of(list), "CLAIM ESTIMATE").lines()
  cost_new = list.items.sum(item => model.worth(list, item).cost_new)
  loss = model.loss_under(list, :rooms, 0)
  expect amounts_at(lines, "Cost new of {list.items.size}") == [cost_new]
  expect amounts_at(lines, "Allowances for age") == [loss - cost_new]
  expect amounts_at(lines, "Total loss") == [loss]
  expect amounts_at(lines, "Claim estimate") == [model.allowed(list, 0)]

  var cuts = List<(Text, Cents)>()
  for item in list.items {
    worth = model.worth(list, item)
    cuts.push(("Over the item limit: {item.details.name}", worth.loss - worth.estimate))
  }

  for at, category in reverse list.categories.headings {
    limit = model.limit_of(list, at) else continue
    label = "Over the limit of {show(limit)}: {list.categories.path(category.id)}"
    cuts.push((label, model.before_limit(list, at) - model.allowed(list, at)))
  }

  cuts.retain(cut => cut.1 > 0)
  shown = lines.filter(line => line.starts_with("  Over")).map(line => squeezed(line))
  expect shown == cuts.map(((label, amount)) => "{label} -{show(amount)}")
  expect loss - cuts.sum(cut => cut.1) == model.allowed(list, 0)
}

test "each category and item is on the page once, with the model's figures and working" (
  steps: Steps,
) {
  list = model.household_after(steps)
  text = section_of(page_of(list), "WITH WHAT CAN BE CLAIMED")
  entries = text.split_text("\n\n").filter(entry => not entry.starts_with("LOSS BY ROOM"))
  expect entries.size == list.categories.headings.size + list.items.size
  for at, category in list.categories.headings {
    expect amounts_at(entries, "[{category.name}]")
      == [model.allowed(list, at)] + model.category_working(list, at)
  }

  for item in list.items {
    expect amounts_at(entries, "- {item.details.name}")
      == [model.worth(list, item).estimate]
        + model.item_working(list, item)
        + model.receipt_working(list, item)
  }
}

test "each place and item is in the list by room once, with the model's loss" (steps: Steps) {
  list = model.household_after(steps)
  lines = section_of(page_of(list), "BEFORE LIMITS").lines()
  expect lines.size == list.places.headings.size + list.items.size
  for at, place in list.places.headings {
    expect amounts_at(lines, "[{place.name}]") == [model.loss_under(list, :rooms, at)]
  }

  for item in list.items {
    expect amounts_at(lines, "- {item.details.name}") == [model.worth(list, item).loss]
  }
}

test "each item has one row of the spreadsheet, with the model's figures" (steps: Steps) {
  list = model.household_after(steps)
  sheet = sheet_of(list)
  for item in list.items {
    found = sheet.filter(row => row[0] == item.details.name)
    worth = model.worth(list, item)
    expect found.size == 1
    expect found[0][1..3] == [list.categories.path(item.category), list.places.path(item.place)]
    expect amounts_in(found[0][8..13].join(" ")) == [
      worth.cost_new,
      worth.cost_new - worth.loss,
      worth.loss,
      worth.loss - worth.estimate,
      worth.estimate,
    ]
  }
}

test "categories can be nested deeper than the page is wide" {
  var list = household(), inner = valuables
  for _ in 0..page_width / 2 { inner = list.add_heading(:policy, inner, "Inner") }
  _ = list.add_item(by("Bo", "Clock", Facts { price: 90 }), lounge, inner)
  expect has_lines(page_of(list), ["- Clock 90.00"])
}

test "the page and the spreadsheet point out each possible duplicate, and nothing else" (
  steps: Steps,
) {
  var list = model.household_after(steps)
  for name in ["Couch", "Ring", "Lamp"] {
    _ = list.add_item(by("Cy", name), list.places.top(), list.categories.top())
  }

  marked = sheet_of(list).filter(row => row[13].contains("possible duplicate")).map(row => row[0])
  named = section_of(page_of(list), "TO CHECK BEFORE CLAIMING")
    .lines()
    .filter_map(line => Text((try line.strip_prefix("    ")).cut(',').0))
  suspects = duplicates.find(list)
    .flat_map(pair => [pair.first, pair.second])
    .map(id => list.item(id).details.name)
  expect named == suspects and Set.of(marked) == Set.of(suspects)
  expect marked.has("Couch") and marked.has("Ring") and not marked.has("Lamp")
}

test "a deductible, a category that pays replacement or a receipt each brings the payment in" {
  var list = household()
  match each(0..3) {
    0 => list.set_deductible(0)
    1 => {
      empty = list.add_heading(:policy, valuables, "Coins")
      list.set_terms(empty, Terms { each_item: ItemTerms { pays_replacement: true } })
    }
    else => list.set_receipt(sofa, Receipt { spent: 1100, replaced: 1 })
  }

  expect has_lines(page_of(list), [
    "Claim estimate 3,960.00",
    "",
    "Deductible 0.00",
    "Payable now 3,960.00",
    "Due on receipts 0.00",
    "Still held back 0.00",
    "",
    "This is an estimate from the figures entered.",
    "",
  ])
  expect sheet_of(list)[0][13..] == ["To check", "Replaced", "Spent", "Receipt note"]
  expect sheet_of(list).map(row => row[..14].join("|"))
    == sheet_of(household()).map(row => row.join("|"))
}

test "saying that replacement isn't paid changes neither file" {
  var list = household(), terms = list.terms_of(furniture)
  terms.each_item.pays_replacement = false
  list.set_terms(furniture, terms)
  expect page_of(list) == page_of(household()) and sheet_of(list) == sheet_of(household())
}

test "a receipt's note can't run as a formula, be taken for a number, or forge a line" {
  var list = household()
  list.set_receipt(sofa, Receipt { spent: 1, replaced: 1, note: each("007", "=1\nPayable now 9") })
  expect sheet_of(list)[1][16].starts_with("'")
  expect page_of(list).lines().count(line => line.starts_with("Payable now")) == 1
}

test "the payment agrees with a slow model, and each receipt is with its item" (steps: Steps) {
  list = model.replacing_after([:set_receipt(4, 1, 90)] + steps + [:set_deductible(25)])
  (text, sheet) = (page_of(list), sheet_of(list))
  lines = section_of(text, "CLAIM ESTIMATE").lines()
  labels = ["Deductible", "Payable now", "Due on receipts", "Still held back"]
  expect labels.flat_map(label => amounts_at(lines, label)) == [25_000] + model.three_figures(list)
  expect sheet.all(row => row.size == 17)

  entries = section_of(text, "WITH WHAT CAN BE CLAIMED").split_text("\n\n").list()
  for item in list.items {
    entry = entries.first_where(entry => entry.trim().starts_with("- {item.details.name} ")) else ""
    cells = sheet.filter(row => row[0] == item.details.name)[0][14..]
    if item.receipt is some(kept) {
      expect entry.contains("Receipt: {kept.replaced} of ") and entry.contains(kept.note)
      expect amounts_in(entry.cut_text("Receipt").1 else "") == model.receipt_working(list, item)
      expect cells == ["{kept.replaced}", plain(kept.spent.units), kept.note]
    } else {
      expect not entry.contains("Receipt") and cells == ["", "", ""]
    }
  }
}
