import unicode
import ./age
import ./explain
import ./driver { Command, Commands, Driver, down, escape, left, right, squeezed }
import ./inventory { Inventory, Terms }
import ./valuation { Facts, ItemTerms }
import ./model { Step, Steps, amounts_in }
import ./money { Cents }
import ./replacement { Receipt }
import ./rows { Entry }
import ./sample { by, home, household, whole_policy }

test "both views show the same totals" {
  var screen = Driver(household())
  totals = "Total loss 4,860.00 Over limits 900.00 Claim estimate 3,960.00"
  expect screen.shows(totals) and screen.shows("Home 4,860.00")
  expect screen.shows("Sofa Ann 2y 6m 1,200.00 900.00")
    and screen.shows("Earrings ×2 Bo 600.00 600.00")
  screen.press("\t")
  expect screen.shows(totals) and screen.shows("Whole policy 50,000.00 4,860.00 900.00 3,960.00")
}

test "the policy view marks each limit that bites" {
  var screen = Driver(household())
  screen.press("\t")
  expect screen.shows("Valuables limit bites 3,000.00 3,900.00 900.00 3,000.00")
  expect screen.shows("Jewelry limit bites 2,000.00 2,400.00 400.00 2,000.00")
  expect screen.shows("Gold ring limit bites 1,500.00 1,800.00 300.00 1,500.00")
  expect screen.shows("Furniture 900.00 900.00") and screen.shows("Towels ×6 unsorted 60.00 60.00")
}

test "b goes round the limits that bite" {
  var screen = Driver(household())
  for name in ["Valuables", "Jewelry", "Gold ring", "Valuables"] {
    screen.press("b")
    expect screen.selected_name() == name
  }

  screen = Driver(Inventory.new())
  screen.press("b")
  expect screen.shows("No limit bites.")
}

test "Tab follows the selected item into the other view, even into a fold" {
  var screen = Driver(household())
  screen.press("\tjjj{left}")
  expect screen.shows("▸ Valuables") and not screen.shows("Gold ring")
  screen.press("\t{down.repeat(6)}\t")
  expect screen.app.side is :policy and screen.selected_name() == "Gold ring"
  expect screen.shows("In Bedroom › Top drawer, under Valuables › Jewelry")
}

test "Left goes out and folds, and Right unfolds" {
  var screen = Driver(household())
  screen.press("jj{left}")
  expect screen.selected_name() == "Lounge" and screen.shows("Sofa")
  screen.press(left)
  expect screen.shows("▸ Lounge 2,400.00") and not screen.shows("Sofa")
  screen.press(right)
  expect screen.shows("Sofa")
}

test "a screen of any size can be drawn" (columns: u8, rows: u8) {
  var screen = Driver(household(), (Int(columns), Int(rows % 50)))
  for typed in [
    "jj\t",
    "e",
    escape,
    "m",
    escape,
    "x",
    escape,
    "aCouch\rd",
    "kD",
    escape,
    "R",
    escape,
    "/towels\rM",
    "2\r",
    escape,
    "P",
    escape,
    "?",
  ] {
    screen.press(typed)
  }
}

test "a newcomer is told what to do next" {
  var screen = Driver(Inventory.new())
  expect screen.shows("Press n to add the first room.")
  screen.press("nHall\r")
  expect screen.shows("Press a to add a thing")
  screen.press("aCoat\r")
  expect not screen.shows("Press")
  screen.press("\t")
  expect screen.shows("overall limit")
}

test "the help fits on a standard screen, and on a narrow one" {
  var screen = Driver(household(), (each(80, 60), 24))
  screen.press("?")
  expect keys.all.all(((key, action)) => screen.shows("{squeezed(key)} {action}"))
  expect screen.shows("M Move some") and screen.shows("Esc close")
  screen.press(escape)
  expect screen.app.dialog is none
}

// The amounts that the slow model expects in an entry's row, and whether a limit of its own bites.
fn expected_row(list: Inventory, side: Side, entry: Entry) -> (List<Cents>, Bool) {
  match (side, entry) {
    (:rooms, :heading(id)) => ([model.loss_under(list, :rooms, list.places.position(id))], false)
    (:rooms, :item(id)) => {
      worth = model.worth(list, list.item(id))
      has_price = list.item(id).details.facts.price is not none
      (if has_price { [worth.cost_new, worth.loss] } else { [worth.loss] }, false)
    }
    (:policy, :heading(id)) => {
      at = list.categories.position(id)
      allowed = model.allowed(list, at)
      amounts = policy_cells(model.limit_of(list, at), model.loss_under(list, :policy, at), allowed)
      (amounts, allowed < model.before_limit(list, at))
    }
    (:policy, :item(id)) => {
      worth = model.worth(list, list.item(id))
      is_cut = worth.estimate < worth.loss
      (
        policy_cells(
          if is_cut { worth.terms.item_limit } else { none },
          worth.loss,
          worth.estimate,
        ),
        is_cut,
      )
    }
  }
}

fn policy_cells(limit: Cents?, loss: Cents, estimate: Cents) -> List<Cents> {
  var cells = List<Cents>()
  if limit is some(amount) { cells.push(amount) }
  cells.push(loss)
  if estimate < loss { cells.push(loss - estimate) }
  cells + [estimate]
}

// The amounts that the slow model expects below the table, when this entry is selected.
fn expected_details(list: Inventory, side: Side, entry: Entry) -> List<Cents> {
  match (side, entry) {
    (_, :item(id)) => {
      item = list.item(id)
      model.item_working(list, item) + model.receipt_working(list, item) + model.gain(list, item)
    }
    (:rooms, :heading(id)) => [model.loss_under(list, :rooms, list.places.position(id))]
    (:policy, :heading(id)) => model.category_working(list, list.categories.position(id))
  }
}

fn expect_model_figures(screen: Driver) {
  (list, side) = (screen.app.list, screen.app.side)
  text = screen.frame.text()
  lines = text.lines()
  (loss, estimate) = (model.loss_under(list, :rooms, 0), model.allowed(list, 0))
  expect amounts_in(lines[1]) == [loss, loss - estimate, estimate]

  // The table's rows start on the fifth line, and the details lie between a rule and the last two.
  for at, row in screen.app.rows.value {
    line = lines[4 + at]
    expect line.contains(row.entry.name(list, side))
    expect (amounts_in(line), line.contains("limit bites")) == expected_row(list, side, row.entry)
  }

  rule = lines.find_last_where(line => line.contains("──")) else panic("there's a rule")
  details = lines[rule..screen.frame.rows - 2].join(" ")
  expect amounts_in(details) == expected_details(list, side, screen.app.row().entry)
}

test "every figure in both views agrees with a slow model" (steps: Steps, choice: u8) {
  list = model.household_after(steps)
  var screen = Driver(list, (200, 72))
  for side in Side.all {
    expect screen.app.rows.size == list.outline(side).headings.size + list.items.size
    screen.app.select(choice % screen.app.rows.size)
    screen.press("")
    expect_model_figures(screen)
    screen.press("\t")
  }
}

test "each item's receipt, and what replacing it would bring, agree with a slow model" (
  steps: Steps,
  receipts: [(u8, u8, u8); 3],
  choice: u8,
) {
  given = receipts.map(((item, count, percent)) => Step.set_receipt(item, count, percent))
  list = model.replacing_after(steps + given)
  var screen = Driver(list, (200, 72))
  for item in [choice, receipts[2].0] {
    screen.select_item(list.items[item % list.items.size].id)
    screen.press("")
    expect_model_figures(screen)
    screen.press("\t")
  }
}

test "whatever is done, the figures on the screen are those of the current list" (
  commands: Commands,
) {
  var screen = Driver(household(), (110, 34))
  for command in commands {
    screen.press(command.typed())
    expect_model_figures(screen)
  }
}

test "whatever is done, the screen has the latest message, and says if the list isn't saved" (
  commands: List<(Command, Bool)>,
) {
  var screen = Driver(household(), (120, 24))
  for (command, is_disk_full) in commands.first_items(8) {
    // A message lasts only until the next key, so look after each one.
    for key in command.typed().replace(down, "").chars {
      screen.press("{key}")
      if is_disk_full { screen.app.mark_failed("no room") } else { screen.app.mark_saved() }
      screen.press("")
      expect screen.shows(screen.app.notice)
      expect screen.shows("Not saved, still trying: no room") == is_disk_full
    }
  }
}

test "a narrow window shows what each row is, and all of the working" {
  var screen = Driver(Inventory.new(), (60, 24))
  screen.press("\te\t150000\rnJewelry\t\t1500\t7.5\t80\raGold ring\t12500\t2y 6m\t2\r")
  screen.press("NHousehold goods\t100000\raFurniture\t120000\r")
  screen.press("nElectronics\t10000\rnComputers\t2500\r")
  screen.press("aLaptop\t3000\raDesktop computer\t3000\r/gold\r")
  for (name, estimate, bites) in [
    ("Whole poli", "103,000.00", false),
    ("Gold ring", "3,000.00", true),
    ("Household ", "100,000.00", true),
    ("Computers", "2,500.00", true),
    ("Desktop co", "3,000.00", false),
  ] {
    expect screen.frame.text()
      .lines()
      .any(
        line => line.contains(name)
          and line.trim().ends_with(" {estimate}")
          and line.contains("limit bites") == bites
      )
  }

  expect screen.prose().contains("= 20,312.50, held to 3,000.00 by the limit of 1,500.00 an item")
}

test "the longest working leaves room for a long message, and to say that the list isn't saved" {
  var screen = Driver(Inventory.new(), (60, 24))
  screen.press("\te\t\t1,500.55\t7.55\t80.55\tyes\raGold ring\t2500.55\t2y 11m\t399\r")
  screen.press("R999,999\t398\t{long_note}\r")
  screen.app.mark_failed("claim/inventory.json: there's no room left on the disk")
  screen.press("")
  expect screen.shows("Gold ring ×399 limit bites")
  screen.app.notice = "A message of five rows. ".repeat(11)
  screen.press("")
  expect whole_working(screen.app).all(text => screen.prose().contains(text))
  expect screen.prose().contains("{screen.app.notice}Not saved") and screen.shows("on the disk")
}

type Modest = money.Amount where it <= 33_333.33

data Thing {
  price: Modest?,
  is_pair: Bool,
  age: age.Months?,
  limit: Modest?,
  each_item: valuation.ItemTerms,
  is_wide: Bool,
  spent_on_one: Modest?,
}

const long_note = "In the blue folder, on the shelf in the hall. ".repeat(9)

// Each thing is a level deeper than the last in both views, from the top line down to four below.
// The Piano takes the totals near to 1,000,000.00.
fn nested(things: [Thing; 4]) -> Inventory {
  var list = Inventory.new(), place = home, category = whole_policy
  _ = list.add_item(by("Bartholomew Jr", "Piano", Facts { price: 700_000 }), place, category)
  for depth, thing in things {
    // Each of the Japanese letters takes two columns.
    name = "{depth}{if thing.is_wide { "おばあちゃんのきものとおび" } else { " old things of Grandma's" }}"
    if depth > 0 {
      place = list.add_heading(:rooms, place, "P{name}")
      category = list.add_heading(:policy, category, "C{name}")
    }

    item_limit = thing.each_item.item_limit.map(limit => min(limit, 999_999.99))
    list.set_terms(category, Terms {
      limit: thing.limit,
      each_item: ItemTerms { ..thing.each_item, item_limit },
    })

    facts = Facts {
      price: thing.price,
      quantity: if thing.is_pair { 2 } else { 1 },
      age: thing.age,
    }

    id = list.add_item(by("Ann", "I{name}", facts), place, category)
    list.set_receipt(id, thing.spent_on_one.map(spent => Receipt {
      spent,
      replaced: 1,
      note: long_note,
    }))
  }

  list
}

fn whole_working(app: App) -> List<Text> {
  row = app.row()
  match (app.side, row.entry) {
    (_, :item(_)) => [
      explain.item(app.list, app.estimate, row.at),
      explain.receipt(app.list, app.estimate, row.at) else "",
      explain.gain(app.list, app.estimate, row.at) else "",
    ]
    (:rooms, :heading(_)) => [
      "Loss {money.show(app.estimate.place_losses[row.at])}, with all that's inside it",
    ]
    (:policy, :heading(_)) => [
      "{explain.terms(app.list, app.estimate, row.at)} {explain.category(app.estimate, row.at)}",
    ]
  }
}

type Columns = Int where 60 <= it <= 100

test "from 60 columns up, each row has its name, its last amount, its sign and its working" (
  things: [Thing; 4],
  columns: Columns,
) {
  list = nested(things)
  var screen = Driver(list, (columns, 24))
  for side in Side.all {
    for row in copy screen.app.rows.value {
      line = ui.highlighted_text(screen.frame)
      (amounts, bites) = expected_row(list, side, row.entry)
      expect line.contains(unicode.first_graphemes(row.name(list, side), 10))
      expect amounts_in(line).last() == amounts.last() and line.contains("limit bites") == bites
      expect whole_working(screen.app).all(text => screen.prose().contains(text))
      screen.press(down)
    }

    screen.press("\x1b[H\t")
  }
}

// The words in the selected row that start as a number does, but for those of its name and age.
fn figures_in(line: Str) -> List<Text> {
  line.words()
    .filter(word => word[0].is_digit() and not word.contains("y") and not word.contains("m"))
    .map(word => Text(word))
}

test "in a window of any size, an amount in the table is whole or isn't there" (
  steps: Steps,
  choice: u8,
  columns: u8,
) {
  list = model.household_after(steps)
  var screen = Driver(list, (Int(columns % 120), 60))
  for side in Side.all {
    screen.app.select(choice % screen.app.rows.size)
    screen.press("")
    whole = expected_row(list, side, screen.app.row().entry).0.map(amount => money.show(amount))
    expect figures_in(ui.highlighted_text(screen.frame)).filter(figure => not whole.has(figure))
      == []
    screen.press("\t")
  }
}
