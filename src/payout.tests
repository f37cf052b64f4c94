import ./driver { Driver, clear, escape }
import ./inventory { Inventory }
import ./model { Steps, amounts_in }
import ./estimate { Estimate }
import ./sample { by }
import ./valuation { Facts }

// A new list in the policy view, in the smallest window that has to show everything.
fn new_list() -> Driver {
  var screen = Driver(Inventory.new(), (60, 24))
  screen.press("\t")
  screen
}

fn Driver.set_deductible(edit self, amount: Str) {
  @press("/whole\re{"\t".repeat(6)}{clear}{amount}\r")
}

// The amounts that P shows beside these labels.
fn Driver.shown_by_p(self, labels: [Str]) -> Text {
  var screen = copy self
  screen.press("P")
  lines = screen.frame.text().lines().map(line => Text(line))
  labels
    .flat_map(label => amounts_in(lines.filter(line => line.contains("│  {label} ")).join(" ")))
    .map(amount => money.show(amount))
    .join(", ")
}

fn Driver.figures(self) -> Text {
  @shown_by_p(["Payable now", "Due on receipts", "Still held back"])
}

test "what the limits cut off counts toward the deductible" {
  var screen = new_list()
  screen.set_deductible("1,000")
  screen.press("aSofa\t900\r")
  expect screen.shown_by_p(["Deductible"]) == "1,000.00" and screen.figures() == "0.00, 0.00, 0.00"
  screen.set_deductible("500")
  screen.press("nJewelry\t1,500\raRing\t1,800\r")
  expect screen.shows("Total loss 2,700.00") and screen.prose().contains("Claim estimate 2,400.00")
  expect screen.figures() == "2,200.00, 0.00, 0.00"
  screen.press("e\t{clear}2,500\r")
  expect screen.figures() == "2,400.00, 0.00, 0.00"
}

test "only the top line has a deductible, which is undone and blanked like anything else" {
  var screen = new_list()
  screen.press("aSofa\t900\r/whole\rnArt")
  expect screen.shows("Pays replacement") and not screen.shows("Deductible")
  screen.press("\re")
  expect screen.shows("Pays replacement") and not screen.shows("Deductible")
  screen.press(escape)
  screen.set_deductible("lots")
  expect screen.shows("That won't do.") and screen.session.focused_name() == "deductible"
  screen.press("{clear}100\r\te upstairs\r\t/art\re too\r")
  expect screen.figures() == "800.00, 0.00, 0.00"
  screen.set_deductible("")
  expect screen.figures() == "900.00, 0.00, 0.00" and screen.app.list.deductible is none
  screen.press("u")
  expect screen.figures() == "800.00, 0.00, 0.00"
}

test "P shows the largest figures whole, and P or Esc closes it" {
  var list = Inventory.new()
  hoard = by("Ann", "Gold bars", Facts { price: 999_999_999.99, quantity: 999_999 })
  for _ in 0..100 {
    _ = list.add_item(hoard, list.places.top(), list.categories.top())
  }

  var screen = Driver(list, (60, 24))
  expect screen.figures() == "99,999,899,999,000,001.00, 0.00, 0.00"
  screen.press("P" + each("P", escape))
  expect screen.app.dialog is none
}

// A new list whose top line takes 10% a year and pays replacement.
fn replacing() -> Driver {
  var screen = new_list()
  screen.press("e\t\t\t10\t\tyes\r")
  screen
}

fn Driver.set_receipt(edit self, spent: Str, replaced: Str = "", note: Str = "") {
  @press("R{clear}{spent}\t{clear}{replaced}\t{clear}{note}\r")
}

test "a receipt counts at what was spent, between the loss and the cost new" {
  var screen = replacing()
  screen.set_deductible("500")
  screen.press("aSofa\t2,000\t4\r")
  expect screen.figures() == "700.00, 0.00, 800.00"
  for (spent, figures) in [
    ("2,300", "700.00, 800.00, 0.00"),
    ("1,000", "700.00, 0.00, 0.00"),
    ("1,700", "700.00, 500.00, 0.00"),
  ] {
    screen.set_receipt(spent)
    expect screen.figures() == figures and screen.prose().contains("Claim estimate 1,200.00")
  }

  screen.set_deductible("1,500")
  expect screen.figures() == "0.00, 200.00, 0.00"
}

test "the replaced articles and the others are each held to the limit per item" {
  var screen = replacing()
  screen.press("nJewelry\t\t1,500\raRing\t2,000\t5\t2\r")
  expect screen.figures() == "2,000.00, 0.00, 1,000.00"
  expect screen.shows("Replacing them all would bring 1,000.00 more")
  screen.set_receipt("2,000", "1")
  expect screen.shows("Replacing the rest would bring 500.00 more")
  expect screen.figures() == "2,000.00, 500.00, 500.00"
  for (spent, replaced) in [("2,000", "3"), ("", "1")] {
    screen.set_receipt(spent, replaced)
    expect screen.shows("That won't do.")
    screen.press(escape)
    expect screen.figures() == "2,000.00, 500.00, 500.00"
  }

  screen.set_receipt("4,000", "2")
  expect screen.figures() == "2,000.00, 1,000.00, 0.00"
  screen.press("e\t\t\t{clear}1\r")
  expect screen.shows("That won't do.") and screen.shows("Blank is 1.")
  screen.press(escape)
  screen.set_receipt("")
  expect screen.figures() == "2,000.00, 0.00, 1,000.00"
  screen.press("u")
  expect screen.figures() == "2,000.00, 1,000.00, 0.00"
}

test "receipts share what room there is under a category's limit" {
  var screen = replacing()
  screen.press("nElectronics\t2,500\t\t20\raLaptop\t1,500\t2\raTV\t2,000\t2\r")
  expect screen.figures() == "2,100.00, 0.00, 400.00"
  for name in ["Laptop", "TV"] {
    screen.press("/{name}\r")
    expect screen.shows("Replacing it would bring 400.00 more")
  }

  screen.set_receipt("2,000")
  expect screen.figures() == "2,100.00, 400.00, 0.00"
  expect screen.shows("Receipt: 1 of 1 replaced for 2,000.00") and not screen.shows("Replacing")
  screen.press("/laptop\r")
  expect screen.shows("Replacing it would bring 0.00 more")
}

test "a receipt adds something only in a category that pays replacement, in whatever room" {
  var screen = replacing()
  screen.press("nFurniture\rNAntiques\t\t\t\t\tno\raClock\t1,000\t3\r")
  screen.set_receipt("950", "", "Blue folder")
  expect screen.figures() == "700.00, 0.00, 0.00"
  expect screen.prose().contains("replaced for 950.00, which adds nothing")
  expect screen.shows("Receipt note: Blue folder")
  screen.press("mfurn\r")
  expect not screen.prose().contains("adds nothing")
  expect screen.figures() == "700.00, 250.00, 0.00"
  screen.press("\tnHall\r/clock\rmhall\r")
  expect screen.shows("Clock is now in Hall.") and screen.figures() == "700.00, 250.00, 0.00"
}

test "the articles that remain keep the rest of the loss, to the cent" {
  var screen = replacing()
  screen.press("aMug\t3.33\t5\t3\r")
  for (spent, replaced, figures) in [
    ("3.33", "1", "5.00, 1.66, 3.33"),
    ("1.00", "1", "5.00, 0.00, 2.66"),
    ("7.66", "3", "5.00, 2.66, 0.00"),
  ] {
    screen.set_receipt(spent, replaced)
    expect screen.figures() == figures and screen.shows("Total loss 5.00")
  }
}

test "what's still to buy can come to more than can be typed" {
  var screen = replacing()
  screen.press("aGold bars\t999,999,999.99\t10\t999999\r")
  screen.set_receipt("999,999,999.99", "1")
  expect screen.figures() == "0.00, 999,999,999.99, 999,997,999,990,000.02"
}

test "the three figures agree with a slow model" (steps: Steps, is_replacing: Bool) {
  list = if is_replacing { model.replacing_after(steps) } else { model.household_after(steps) }
  paid = Estimate.of(list).payout
  expect model.three_figures(list)
    == [paid.payable_now(), paid.due_on_receipts(), paid.still_held_back()]
}
