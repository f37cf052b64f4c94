import ./driver { Driver, clear, down, escape }
import ./replacement { Receipt }
import ./sample { furniture, household, sofa, towels }

test "a family walks through a room and lists what was there" {
  var screen = Driver(Inventory.new())
  screen.press("wAnn\rnKitchen\rnDresser\raPlates\t12.50\t3\t8\tBlue rim\r")
  expect screen.shows("Plates ×8 Ann 3y 100.00 100.00") and screen.shows("Plates (Blue rim)")
  expect screen.shows("In Kitchen › Dresser, under no category yet")
  screen.press("NLarder\rwBo\raJam\r")
  expect screen.shows("In Kitchen › Larder") and screen.shows("Jam no price Bo 0.00")
}

test "a category is copied from the policy, and applies at once" {
  var screen = Driver(Inventory.new())
  screen.press("\tnElectronics\t1,000\t\t20\t60\raLaptop\t2000{down}2\r")
  expect screen.shows("Total loss 1,200.00 Over limits 200.00 Claim estimate 1,000.00")
  screen.press("ke\t{clear}\r")
  expect screen.shows("Claim estimate 1,200.00")
}

test "a category follows the one around it on replacement, unless it says otherwise" {
  var screen = Driver(Inventory.new())
  screen.press("\t")
  expect not screen.shows("pays replacement")
  screen.press("e\t\t\t\t\tyes\rnFurniture\r")
  expect screen.shows("No limit of its own; pays replacement")
  screen.press("nAntiques\t\t\t\t\tno\r")
  expect not screen.shows("pays replacement")
  screen.press("nClocks\r")
  expect not screen.shows("pays replacement")
  screen.press("e\t\t\t\t\tyes\r")
  expect screen.shows("pays replacement")
}

test "a mistake keeps the form open at that field, and changes nothing" {
  var screen = Driver(household())
  screen.press("\tnBikes\tlots\t500\r")
  expect screen.shows("That won't do.") and screen.session.focused_name() == "limit"
  expect screen.app.list.categories.headings.size == 4 and screen.app.saving is :saved
  screen.press("{clear}900\r")
  expect screen.shows("Limit 900.00; 500.00 an item") and screen.app.saving is :due
}

test "an edit is kept by Enter, and dropped by Esc" {
  var screen = Driver(household())
  screen.press("jje bed{escape}")
  expect screen.app.list.item(sofa).details.name == "Sofa"
  screen.press("\r, green\r")
  expect screen.shows("Sofa, green Ann 2y 6m 1,200.00 900.00")
}

test "editing an item, or giving it a category, leaves the others as they were" {
  at = each(0..5)
  before = household().items
  var screen = Driver(household())
  category = if before[at].category == furniture { "jewelry" } else { "furniture" }
  screen.press("/{before[at].details.name}\r" + each("e\t{clear}77\r", "c{category}\r"))
  after = screen.app.list.items
  expect after[..at] == before[..at] and after[at + 1..] == before[at + 1..]
  expect screen.app.saving is :due and after[at].place == before[at].place
}

test "a receipt is entered in either view, and is updated, taken off and undone" {
  var screen = Driver(household())
  screen.press(each("", "\t") + "/towels\rR25\t2\tBlue folder\r")
  two = Receipt { spent: 25, replaced: 2, note: "Blue folder" }
  expect screen.app.list.item(towels).receipt == two and screen.app.saving is :due
  screen.press("R")
  expect screen.shows("Receipt for Towels ×6") and screen.shows("Spent in all 25.00")
  screen.press("{clear}70\t{clear}\r")
  all_six = Receipt { ..two, spent: 70, replaced: 6 }
  expect screen.app.list.item(towels).receipt == all_six
  screen.press("R{clear}\t{clear}\t{clear}\r")
  expect screen.app.list.value == household()
  screen.press("u")
  expect screen.shows("Undid editing the receipt for Towels.")
  expect screen.app.list.item(towels).receipt == all_six
}

test "an item keeps its receipt as it's edited, and can't be fewer than were replaced" {
  var screen = Driver(household())
  screen.press("/towels\rR60\re\t\t\t{clear}9\r")
  expect screen.app.list.item(towels).receipt == Receipt { spent: 60, replaced: 6 }
  screen.press("e\t\t\t{clear}{each("5", "")}\r")
  expect screen.shows("That won't do.") and screen.session.focused_name() == "quantity"
  expect screen.app.list.item(towels).details.facts.quantity == 9
  screen.press("{clear}6\r")
  expect screen.app.dialog is none and screen.app.list.item(towels).details.facts.quantity == 6
}

test "a place or a category has no receipt" {
  var screen = Driver(household())
  screen.press(each("jR", "\tjR"))
  expect screen.shows("Only an item can have a receipt.") and screen.app.dialog is none
}

test "letters typed in a form aren't commands" {
  var screen = Driver(household())
  screen.press("aquilt and jacket\r")
  expect screen.selected_name() == "quilt and jacket" and not screen.session.has_quit()
}
