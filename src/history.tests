import json
import ./driver { Commands, Driver, clear, escape }
import ./sample { household }

test "a change can be undone and redone, from either view" {
  var screen = Driver(household())
  screen.press("jjxy\tu")
  expect screen.shows("Undid removing Sofa.") and screen.selected_name() == "Sofa"
  expect screen.app.list.items == household().items and screen.app.saving is :due
  screen.press("ry")
  expect screen.shows("Total loss 3,960.00")
  screen.press("uaLamp\rr")
  expect screen.shows("nothing to redo") and screen.app.list.items.size == 6
}

test "undo asks before it takes back an item that was added" {
  var screen = Driver(household())
  screen.press("aPiano\t5000\ru")
  expect screen.shows("Undo adding Piano?") and screen.shows("Piano, listed in Home, will go")
  screen.press("uq\r" + each("n", escape))
  expect screen.app.list.items.size == 6 and screen.app.dialog is none
  expect not screen.session.has_quit()
  screen.press("uy")
  expect screen.shows("Undid adding Piano.") and screen.app.list.items == household().items
  screen.press("r")
  expect screen.shows("Redid adding Piano.") and screen.shows("Total loss 9,860.00")
}

test "looking at an item doesn't end redo, and changing it does" {
  var screen = Driver(Inventory.new())
  screen.press("aSofa\t900\raPiano\t5000\ruy")
  var edited = copy screen
  screen.press("e\rr")
  expect screen.shows("Redid adding Piano.") and screen.shows("Total loss 5,900.00")
  edited.press("e\t{clear}901\rr")
  expect edited.shows("nothing to redo") and edited.shows("Total loss 901.00")
}

test "whatever was done, a dialog that leaves everything as it was is no change" (
  commands: Commands,
  choice: u8,
) {
  var screen = Driver(household())
  screen.press(
    "\tnBlank terms\r\t" + commands.map(command => command.typed()).join("") + "nAttic\ru"
  )
  for _ in Side.all {
    screen.app.select(choice % screen.app.rows.size)
    screen.app.mark_saved()
    before = copy screen.app

    // An item that's moved to where it already is stays as it was, too.
    screen.press(
      "e\re \re!\x7f\r" + if before.row().entry is :item(_) { "c\rp\rR\rM1\r\r" } else { "" }
    )
    expect screen.app.dialog is none and screen.app.list == before.list
    expect screen.app.past == before.past and screen.app.undone == before.undone
    expect screen.app.saving is :saved
    screen.press("\t")
  }
}

test "looking at a category that has never had terms is no change" {
  var screen = Driver(Inventory.new())
  screen.press("\te\ru")
  expect screen.shows("nothing to undo") and screen.app.saving is :saved
}

test "redo asks before it removes an item again" {
  var screen = Driver(household())
  screen.press("jjxyur")
  expect screen.shows("Redo removing Sofa?") and screen.shows("900.00 off")
  screen.press("r\r" + each("n", escape))
  expect screen.app.list.items == household().items and screen.app.dialog is none
}

test "undo and redo don't ask if every item stays" {
  var screen = Driver(household())
  screen.press(each("nAttic\r", "jje bed\r", "jjmbedroom\r", "jxy"))
  changed = json.encode(screen.app.list.value)
  screen.press("u")
  expect json.encode(screen.app.list.value) == json.encode(household())
  screen.press("r")
  expect json.encode(screen.app.list.value) == changed and screen.app.dialog is none
}

test "undo goes back only so far" {
  var screen = Driver(Inventory.new())
  screen.press("aCup\r".repeat(max_undo_steps + 2) + "uy".repeat(max_undo_steps) + "u")
  expect screen.shows("nothing to undo") and screen.app.list.items.size == 2
}
