import ./driver { Driver, down, escape, left, right }
import ./inventory { Inventory }
import ./sample { household }

test "both views show the same totals" {
  var screen = Driver(household())
  totals = "Total loss 4,860.00 Over limits 900.00 Claim estimate 3,960.00"
  expect screen.shows(totals) and screen.shows("Home 4,860.00")
  expect screen.shows("Sofa Ann 2y 6m 1,200.00 900.00")
    and screen.shows("Earrings ×2 Bo 600.00 600.00")
  screen.press("\t")
  expect screen.shows(totals) and screen.shows("Whole policy 50,000.00 4,860.00 900.00 3,960.00")
}

test "the policy view marks each limit that bites" {
  var screen = Driver(household())
  screen.press("\t")
  expect screen.shows("Valuables limit bites 3,000.00 3,900.00 900.00 3,000.00")
  expect screen.shows("Jewelry limit bites 2,000.00 2,400.00 400.00 2,000.00")
  expect screen.shows("Gold ring limit bites 1,500.00 1,800.00 300.00 1,500.00")
  expect screen.shows("Furniture 900.00 900.00") and screen.shows("Towels ×6 unsorted 60.00 60.00")
}

test "b goes round the limits that bite" {
  var screen = Driver(household())
  for name in ["Valuables", "Jewelry", "Gold ring", "Valuables"] {
    screen.press("b")
    expect screen.selected_name() == name
  }

  screen = Driver(Inventory.new())
  screen.press("b")
  expect screen.shows("No limit bites.")
}

test "Tab follows the selected item into the other view, even into a fold" {
  var screen = Driver(household())
  screen.press("\tjjj{left}")
  expect screen.shows("▸ Valuables") and not screen.shows("Gold ring")
  screen.press("\t{down.repeat(6)}\t")
  expect screen.app.side is :policy and screen.selected_name() == "Gold ring"
  expect screen.shows("In Bedroom › Top drawer, under Valuables › Jewelry")
}

test "Left goes out and folds, and Right unfolds" {
  var screen = Driver(household())
  screen.press("jj{left}")
  expect screen.selected_name() == "Lounge" and screen.shows("Sofa")
  screen.press(left)
  expect screen.shows("▸ Lounge 2,400.00") and not screen.shows("Sofa")
  screen.press(right)
  expect screen.shows("Sofa")
}

test "a screen of any size can be drawn" (columns: u8, rows: u8) {
  var screen = Driver(household(), (Int(columns), Int(rows % 50)))
  for typed in ["jj\t", "e", escape, "m", escape, "x", escape, "aCouch\rd", escape, "?"] {
    screen.press(typed)
  }
}

test "a newcomer is told what to do next" {
  var screen = Driver(Inventory.new())
  expect screen.shows("Press n to add the first room.")
  screen.press("nHall\r")
  expect screen.shows("Press a to add a thing")
  screen.press("aCoat\r")
  expect not screen.shows("Press")
  screen.press("\t")
  expect screen.shows("overall limit")
}

test "the help fits on a standard screen" {
  var screen = Driver(household())
  screen.press("?")
  expect keys.all.all(((_, action)) => screen.shows(action))
  screen.press(escape)
  expect screen.app.dialog is none
}
