import ./inventory { Terms }
import ./sample { by, furniture, household, lounge, valuables }
import ./valuation { Facts }

fn page_of(list: Inventory) -> Text { page(list, Estimate.of(list), duplicates.find(list)) }

fn sheet_of(list: Inventory) -> List<List<Text>> {
  csv.rows(spreadsheet(list, Estimate.of(list), duplicates.find(list)), ',')
}

fn has_lines(text: Str, lines: [Str]) -> Bool {
  text.lines().map(line => line.words().list().join(" ")).join("\n").contains(lines.join("\n"))
}

test "the summary goes from the cost new to the estimate, inner limits first" {
  expect has_lines(page_of(household()), [
    "Cost new of 5 items 5,160.00",
    "Allowances for age -300.00",
    "Total loss 4,860.00",
    "Over the item limit: Gold ring -300.00",
    "Over the limit of 2,000.00: Valuables › Jewelry -100.00",
    "Over the limit of 3,000.00: Valuables -500.00",
    "Claim estimate 3,960.00",
  ])
}

test "each item is shown with its working, and again in its room" {
  text = page_of(household())
  expect has_lines(text, [
    "- Earrings ×2 600.00",
    "listed by Bo in Bedroom › Top drawer",
    "2 × 300.00 = 600.00 new",
  ])
  expect has_lines(text, ["[Home] 4,860.00", "[Lounge] 2,400.00", "- Sofa 900.00"])
}

test "what's unsettled is listed, and still counted" {
  var list = household()
  _ = list.add_item(by("Bo", "Couch"), lounge, furniture)
  text = page_of(list)
  expect has_lines(text, [
    "both are counted:",
    "Sofa, listed by Ann in Lounge",
    "Couch, listed by Bo in Lounge",
  ])
  expect text.contains("- Couch: no price yet") and text.contains("- Towels: not in a category")
  expect sheet_of(list)[1][13] == "possible duplicate"
  expect not page_of(Inventory.new()).contains("TO CHECK")
}

test "the spreadsheet has a row for each item and each category limit that bites" {
  sheet = sheet_of(household()).map(row => row.join("|"))
  expect sheet.size == 8
  expect sheet[1] == "Sofa|Furniture|Lounge|Ann||1|1200.00|2y 6m|1200.00|300.00|900.00|0.00|900.00|"
  expect sheet[7] == "Over the limit of 3,000.00|Valuables||||||||||500.00|-500.00|"
}

test "a name can't run as a formula, or forge a line" {
  var list = household()
  _ = list.add_item(by("Bo", "=1+1\nClaim estimate 9"), lounge, furniture)
  expect sheet_of(list)[2][0].starts_with("'=")
  expect page_of(list).lines().count(line => line.starts_with("Claim estimate")) == 1
}

fn column_total(sheet: [List<Text>], title: Str) -> Cents {
  column = sheet[0].find_where(cell => cell == title) else panic("there's no column {title}")
  sheet[1..]
    .filter(row => not row[column].is_empty())
    .sum(
      row => Cents(
        row[column].replace(".", "").to_int() else panic("{row[column]} isn't an amount")
      )
    )
}

test "the spreadsheet's columns add up to the totals" (
  items: List<(Text, Facts, u8)>,
  terms: [Terms; 4],
) {
  var list = household()
  ids = list.categories.headings.map(category => category.id)
  for at, id in ids { list.set_terms(id, terms[at]) }
  for (name, facts, choice) in items.first_items(20) {
    _ = list.add_item(by("Cy", name, facts), lounge, ids[choice % 4])
  }

  sheet = sheet_of(list)
  estimate = Estimate.of(list)
  expect column_total(sheet, "Loss") == estimate.losses(:rooms)[0]
  expect column_total(sheet, "Over limit") == estimate.over_limits()
  expect column_total(sheet, "Estimate") == estimate.total()
}

test "the page gives an item's age even where nothing comes off for it, and wraps long working" {
  var list = household()
  _ = list.add_item(by("Bo", "Clock", Facts { price: 90, age: 48 }), lounge, valuables)
  expect has_lines(page_of(list), ["- Clock 90.00", "4y old, listed by Bo in Lounge"])
  expect page_of(list).lines().all(line => line.char_count() <= page_width)
}
