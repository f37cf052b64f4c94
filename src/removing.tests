import ./driver { Commands, Driver, escape }
import ./explain
import ./sample { household }

test "an item is removed only by a yes" {
  var screen = Driver(household())
  screen.press("jjx")
  expect screen.shows("Remove Sofa?") and screen.shows("900.00 off")
  screen.press("\r x" + each("n", escape))
  expect screen.app.list.items.size == 5 and screen.app.dialog is none
  screen.press("xy")
  expect screen.shows("Total loss 3,960.00") and screen.shows("Removed Sofa.")
}

test "x removes the selected item and no other, in either view" {
  name = each("Sofa", "Gold ring", "Earrings", "Oil painting", "Towels")
  var screen = Driver(household())
  others = item_names(screen).filter(other => other != name)
  screen.press(each("", "\t") + "/{name}\rx")
  expect screen.shows("Remove {name}?")
  screen.press("y")
  expect item_names(screen) == others
}

test "removing a heading keeps its items" {
  var screen = Driver(household())
  screen.press("/bedroom\rxy")
  expect screen.app.list.items.size == 5 and screen.shows("Top drawer 2,400.00")
  screen.press("\t/valuables\rxy")
  expect screen.shows("Total loss 4,860.00 Over limits 400.00")
  screen.press("/whole\rx")
  expect screen.app.dialog is none
}

test "x on a heading says where its contents go, and on a category that its terms end" {
  var screen = Driver(Inventory.new())
  screen.press("wAnn\r\tnValuables\rnJewelry\t1,000\raRing\t1,800\r/jewelry\rx")
  expect screen.shows("Claim estimate 1,000.00")
  expect screen.dialog_prose()
    == "Whatever is inside it is kept, and goes to Valuables."
      + " Its limits and allowances no longer apply. y remove n keep"
  screen.press("y")
  expect screen.shows("Claim estimate 1,800.00")
  screen.press("\tnHall\rx")
  expect screen.dialog_prose() == "Whatever is inside it is kept, and goes to Home. y remove n keep"
}

test "whatever is done, an item goes only at a yes to a question that names it" (
  commands: Commands,
) {
  var screen = with_three_suspects()
  for command in commands {
    (keys, answer) = command.typed().cut('y')
    before = copy screen.app.list.value
    screen.press(keys)
    expect before.items.all(item => screen.app.list.items.any(kept => kept.id == item.id))
    rest = answer else continue
    asking = copy screen
    screen.press("y{rest}")
    for item in before.items {
      is_named =
        asking.shows("{explain.name_and_count(item.details)}, listed by {item.details.listed_by}")
      expect is_named or screen.app.list.items.any(kept => kept.id == item.id)
    }
  }
}
