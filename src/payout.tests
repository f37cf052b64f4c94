import ./driver { Driver, escape }
import ./inventory { Inventory }
import ./model { Steps, amounts_in }
import ./estimate { Estimate }
import ./sample { by }
import ./valuation { Facts }

const clear = "\x15"

// A new list in the policy view, in the smallest window that has to show everything.
fn new_list() -> Driver {
  var screen = Driver(Inventory.new(), (60, 24))
  screen.press("\t")
  screen
}

fn Driver.set_deductible(edit self, amount: Str) {
  @press("/whole\re{"\t".repeat(6)}{clear}{amount}\r")
}

// The amounts that P shows beside these labels.
fn Driver.shown_by_p(self, labels: [Str]) -> Text {
  var screen = copy self
  screen.press("P")
  lines = screen.frame.text().lines().map(line => Text(line))
  labels
    .flat_map(label => amounts_in(lines.filter(line => line.contains("│  {label} ")).join(" ")))
    .map(amount => money.show(amount))
    .join(", ")
}

fn Driver.figures(self) -> Text { @shown_by_p(["Payable now"]) }

test "what the limits cut off counts toward the deductible" {
  var screen = new_list()
  screen.set_deductible("1,000")
  screen.press("aSofa\t900\r")
  expect screen.shown_by_p(["Deductible"]) == "1,000.00" and screen.figures() == "0.00"
  screen.set_deductible("500")
  screen.press("nJewelry\t1,500\raRing\t1,800\r")
  expect screen.shows("Total loss 2,700.00") and screen.prose().contains("Claim estimate 2,400.00")
  expect screen.figures() == "2,200.00"
  screen.press("e\t{clear}2,500\r")
  expect screen.figures() == "2,400.00"
}

test "only the top line has a deductible, which is undone and blanked like anything else" {
  var screen = new_list()
  screen.press("aSofa\t900\r/whole\rnArt")
  expect screen.shows("Pays replacement") and not screen.shows("Deductible")
  screen.press("\re")
  expect screen.shows("Pays replacement") and not screen.shows("Deductible")
  screen.press(escape)
  screen.set_deductible("lots")
  expect screen.shows("That won't do.") and screen.session.focused_name() == "deductible"
  screen.press("{clear}100\r\te upstairs\r\t/art\re too\r")
  expect screen.figures() == "800.00"
  screen.set_deductible("")
  expect screen.figures() == "900.00" and screen.app.list.deductible is none
  screen.press("u")
  expect screen.figures() == "800.00"
}

test "P shows the largest figures whole, and P or Esc closes it" {
  var list = Inventory.new()
  hoard = by("Ann", "Gold bars", Facts { price: 999_999_999.99, quantity: 999_999 })
  for _ in 0..100 {
    _ = list.add_item(hoard, list.places.top(), list.categories.top())
  }

  var screen = Driver(list, (60, 24))
  expect screen.figures() == "99,999,899,999,000,001.00"
  screen.press("P" + each("P", escape))
  expect screen.app.dialog is none
}

test "what's paid agrees with a slow model" (steps: Steps) {
  list = model.household_after(steps)
  expect Estimate.of(list).payout.payable_now == model.payable_now(list)
}
