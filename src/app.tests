import ./driver { Driver, down, escape }
import ./sample { household, sofa }

const clear = "\x15"

test "a family walks through a room and lists what was there" {
  var screen = Driver(Inventory.new())
  screen.press("wAnn\rnKitchen\rnDresser\raPlates\t12.50\t3\t8\tBlue rim\r")
  expect screen.shows("Plates ×8 Ann 3y 100.00 100.00") and screen.shows("Plates (Blue rim)")
  expect screen.shows("In Kitchen › Dresser, under no category yet")
  screen.press("NLarder\rwBo\raJam\r")
  expect screen.shows("In Kitchen › Larder") and screen.shows("Jam no price Bo 0.00")
}

test "a category is copied from the policy, and applies at once" {
  var screen = Driver(Inventory.new())
  screen.press("\tnElectronics\t1,000\t\t20\t60\raLaptop\t2000{down}2\r")
  expect screen.shows("Total loss 1,200.00 Over limits 200.00 Claim estimate 1,000.00")
  screen.press("ke\t{clear}\r")
  expect screen.shows("Claim estimate 1,200.00")
}

test "a mistake keeps the form open at that field, and changes nothing" {
  var screen = Driver(household())
  screen.press("\tnBikes\tlots\t500\r")
  expect screen.shows("That won't do.") and screen.session.focused_name() == "limit"
  expect screen.app.list.categories.headings.size == 4 and screen.app.saving is :saved
  screen.press("{clear}900\r")
  expect screen.shows("Limit 900.00; 500.00 an item") and screen.app.saving is :due
}

test "an edit is kept by Enter, and dropped by Esc" {
  var screen = Driver(household())
  screen.press("jje bed{escape}")
  expect screen.app.list.item(sofa).details.name == "Sofa"
  screen.press("\r, green\r")
  expect screen.shows("Sofa, green Ann 2y 6m 1,200.00 900.00")
}

test "letters typed in a form aren't commands" {
  var screen = Driver(household())
  screen.press("aquilt and jacket\r")
  expect screen.selected_name() == "quilt and jacket" and not screen.session.has_quit()
}
