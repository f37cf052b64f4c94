import csv
import json
import server/scenarios { read_file }
import ./main
import ./sitting { open, press, quit, sheet_file, shows }
import ./driver { Commands, Driver, clear, down, escape, right, up }
import ./explain
import ./inventory { Inventory }
import ./model { Step, Steps }
import ./replacement { Receipt }
import ./sample { by, home, household, whole_policy }

test "moving an item to another room changes only the rooms' totals" {
  var screen = Driver(household())
  before = copy screen.app.estimate.coverage
  screen.press("/ring gold\rmlounge\r")
  expect screen.shows("Gold ring is now in Lounge.") and screen.selected_name() == "Gold ring"
  expect screen.shows("Lounge 4,200.00") and screen.shows("Bedroom 660.00")
  expect screen.app.estimate.coverage == before
}

test "items are sorted into categories one after another" {
  var list = household()
  _ = list.add_item(by("Ann", "Brooch"), home, whole_policy)
  _ = list.add_item(by("Ann", "Stool"), home, whole_policy)
  var screen = Driver(list)
  screen.press("\t/brooch\rmjew\r")
  expect screen.selected_name() == "Stool"
  screen.press("m{down}\r")
  expect screen.shows("Stool is now in Furniture.") and screen.selected_name() == "Towels"
  screen.press("mfurn\r")
  expect screen.selected_name() == "Towels" and not screen.shows("unsorted")
}

test "an item can be given a category from the rooms, and a place from the policy" {
  var screen = Driver(household())
  screen.press("/towels\rcFURN\r\tpdrawer\r")
  expect screen.shows("In Bedroom › Top drawer, under Furniture")
}

test "a place moves with its contents, but not into itself" {
  var screen = Driver(household())
  screen.press("/bedroom\rmdrawer\r")
  expect screen.app.dialog is not none
  screen.press("{clear}lounge\r")
  expect screen.shows("Lounge 4,860.00") and screen.shows("Lounge › Bedroom")
}

test "a category that's moved out of a limit is free of it" {
  var screen = Driver(household())
  screen.press("\t/jewelry\rmwhole\r")
  expect screen.shows("Total loss 4,860.00 Over limits 400.00")
}

test "the top doesn't move, and a place has no category" {
  var screen = Driver(household())
  screen.press("m")
  expect screen.shows("Home holds everything") and screen.app.dialog is none
  screen.press("jc")
  expect screen.shows("Only an item") and screen.app.dialog is none
}

// Ann's six chairs are selected, in the smallest window that has to show everything.
fn with_chairs() -> Driver {
  var screen = Driver(Inventory.new(), (60, 24))
  screen.press("wAnn\r\te\t\t\t10\t\tyes\rnFurniture\r\tnDining room\rNKitchen\r")
  screen.press("/dining\raChair\t100\t2\t6\tOak\rcfurn\r")
  screen.app.mark_saved()
  screen
}

fn Driver.listed(self) -> List<Text> {
  @app.list.items.map(
    item => "{explain.name_and_count(item.details)}, {explain.origin(@app.list, item)}"
  )
}

const four_and_two: List<Text> = [
  "Chair ×4, listed by Ann in Dining room",
  "Chair ×2, listed by Ann in Kitchen",
]

test "two of six chairs move to the kitchen, and are selected" {
  var screen = with_chairs()
  screen.press("M")
  expect screen.shows("Move some of Chair ×6") and screen.shows("How many to move")
  screen.press("2\r")
  expect screen.shows("Which place for 2 of Chair ×6?") and screen.shows("│ Kitchen │")
  screen.press("kitchen\r")
  expect screen.prose().contains(
    "Dining room 320.00 Chair ×4 Ann 2y 400.00 320.00 ▾ Kitchen 160.00 Chair ×2 Ann 2y 200.00 160.00"
  )
  expect screen.shows("Chair (Oak)") and screen.shows("In Kitchen, under Furniture")
  expect screen.shows("Moved 2 of Chair ×6 to Kitchen.") and screen.app.saving is :due
  screen.press("\t")
  expect screen.prose()
    .contains("Furniture 480.00 480.00 Chair ×4 320.00 320.00 Chair ×2 160.00 160.00")
}

test "one undo joins the chairs again, after asking, and redo parts them" {
  var screen = with_chairs()
  before = copy screen.app.list
  screen.press("M2\rkitchen\ru")
  expect screen.shows("Undo moving 2 of Chair ×6?") and screen.listed() == four_and_two
  screen.press("y")
  expect screen.app.list == before and screen.shows("Chair ×6 Ann")
  screen.press("r")
  expect screen.listed() == four_and_two and screen.app.dialog is none
}

test "only the undo of a split says that the total stays" {
  var screen = with_chairs()
  screen.press("M2\rkitchen\ru")
  expect screen.shows("Chair ×2, listed by Ann in Kitchen, will be part of")
  expect screen.shows("Chair ×6 in Dining room again. The total loss stays")
  screen.press("n" + each("x", "xyur", "aStool\t160\ru"))
  expect screen.shows("That takes 160.00 off")
}

test "each undo of a split of a split names the item that the articles go back to" {
  var screen = Driver(Inventory.new())
  screen.press("wAnn\rnKitchen\rNHall\rNDining room\raChair\t100\t\t6\rM3\rkitchen\rM1\rhall\r")

  // A split that has been undone and redone is still a split.
  screen.press(each("", "uyuyrr"))
  for question in [
    "Chair, listed by Ann in Hall, will be part of Chair ×3 in Kitchen again.",
    "Chair ×3, listed by Ann in Kitchen, will be part of Chair ×6 in Dining room again.",
  ] {
    screen.press("u")
    expect screen.dialog_prose() == "{question} The total loss stays as it is. y remove n keep"
    expect screen.shows("Total loss 600.00")
    screen.press("y")
  }

  expect screen.listed() == ["Chair ×6, listed by Ann in Dining room"]
  expect screen.shows("Total loss 600.00")
}

test "a count that isn't from 1 to the quantity is refused" {
  var screen = with_chairs()
  screen.press("M{each("0", "7", "1.5", "", " ", "-1", "two")}\r")
  expect screen.shows("That won't do.") and screen.shows("replaced must stay.")
  expect screen.app.saving is :saved
  screen.press("{clear}2\rkitchen\r")
  expect screen.listed() == four_and_two
}

test "Esc at either step, or the place that it's in, changes nothing" {
  var screen = with_chairs()
  before = copy screen.app
  screen.press(each("M2{escape}", "M2\rkitchen{escape}", "M2\rdining\r", "M2\r\r", "M6\r\r"))
  expect screen.app.list == before.list and screen.app.selected == before.selected
  expect screen.app.dialog is none and screen.app.saving is :saved
}

test "M is only for items" {
  var screen = with_chairs()
  screen.press(each("/kitchen\rM", "\t/furniture\rM"))
  expect screen.shows("M is only for items.") and screen.app.dialog is none
}

test "the whole quantity is an ordinary move, receipt and all" {
  var screen = with_chairs()
  screen.press(each("", "R400\t4\r", "R300\t6\r"))
  var by_p = copy screen
  screen.press("M6\rkitchen\r")
  by_p.press("pkitchen\r")
  expect screen.listed() == ["Chair ×6, listed by Ann in Kitchen"]
  expect screen.app.list == by_p.app.list and screen.prose() == by_p.prose()
}

test "a receipt stays with the old item, and so do the articles on it" {
  var screen = with_chairs()
  screen.press("R400\t4\rM{each(3, 5)}\r")
  expect screen.shows("That won't do.")
  screen.press("{clear}2\rkitchen\rP")
  expect screen.listed() == four_and_two
  expect screen.app.list.items.map(item => item.receipt)
    == [Receipt { spent: 400, replaced: 4 }, none]
  expect screen.prose()
    .replace("│ ", "")
    .contains("Payable now 480.00 Due on receipts 80.00 Still held back 40.00")
}

test "a move that would raise or lower Still held back is refused" {
  var screen = with_chairs()

  // It would go from 20.00 to 40.00, or under a limit of 90 an item from 40.00 to 20.00.
  screen.press(each("R300\t4\r", "\t/furniture\re\t\t90\r/chair\rR340\t4\r"))
  screen.app.mark_saved()
  before = copy screen.app
  screen.press("M2\rkitchen\r")
  expect screen.prose().contains(screen.app.notice) and screen.shows("Not moved")
  expect screen.app.list == before.list and screen.app.saving is :saved

  screen.press("R{clear}\t{clear}\rM2\rkitchen\r/chair,\rR300\r")
  expect screen.listed() == four_and_two
}

test "a cheap receipt is no bar to a move that leaves the payment as it was" {
  var screen = with_chairs()
  screen.press(each("R320\t4\r", "\t/furniture\re\t\t\t\t\tno\r/chair\rR300\t4\r"))
  screen.press("M2\rkitchen\r")
  expect screen.listed() == four_and_two
}

test "whatever the receipts and the terms, M never changes the estimate or what's paid" (
  steps: Steps,
  receipt: (u8, u8),
  count: u8,
) {
  // The towels are the fifth item, and there are six of them.
  list = model.replacing_after([Step.set_receipt(4, receipt.0, receipt.1)] + steps)
  for item in list.items {
    if item.details.facts.quantity == 1 { continue }
    var screen = Driver(list)
    screen.select_item(item.id)
    elsewhere = if item.place == list.places.top() { down } else { up }
    screen.press("M{1 + count % item.details.facts.quantity}\r{elsewhere}\r{escape}")
    after = screen.app.list
    expect model.three_figures(after) == model.three_figures(list)
    expect model.allowed(after, 0) == model.allowed(list, 0)
    expect model.loss_under(after, :rooms, 0) == model.loss_under(list, :rooms, 0)
  }
}

test "the chairs that move make a kept pair with the rest, and with Bo's" {
  var screen = with_chairs()
  screen.press("wBo\r/kitchen\raChair\t50\rdk/chair dining\rM2\rkitchen\r")
  expect screen.listed().last() == "Chair ×2, listed by Ann in Kitchen"
  expect not screen.shows("duplicate?") and screen.app.suspects.is_empty()
  screen.press("D")
  for number in [2, 3, 1] {
    expect screen.shows("({number} of 3)")
    screen.press(right)
  }

  screen.press("{escape}pdining\r")
  expect screen.listed().filter(item => item.ends_with("Dining room"))
    == ["Chair ×4, listed by Ann in Dining room", "Chair ×2, listed by Ann in Dining room"]
  expect screen.app.suspects.is_empty()
}

test "in the policy view, each part is held to the limit per item" {
  var screen = with_chairs()
  screen.press("\t/furniture\re\t\t50\r/chair\rM1\rkitchen\r")
  expect screen.app.estimate.coverage.items.map(item => item.estimate) == [25_000, 5_000]
  expect screen.shows("Chair ×5 limit bites 400.00 150.00 250.00")
  expect screen.shows("Chair limit bites 80.00 30.00 50.00")
  expect screen.app.side is :policy and screen.shows("In Kitchen, under Furniture")
}

test "chairs that move one by one keep the total to the cent, even on new terms" {
  var screen = with_chairs()
  screen.press("e\t\t{clear}7m\r" + "/chair dining\rM1\rkitchen\r".repeat(5))
  expect screen.app.list.items.size == 6 and screen.shows("Total loss 565.00")
  screen.press("e of Gran's\r")
  expect screen.shows("Total loss 565.00")
  screen.press("\t/whole\re\t\t\t{clear}7\r")
  expect screen.shows("Total loss 575.50")
}

fn count_articles(list: Inventory) -> Int { list.items.sum(item => item.details.facts.quantity) }

test "whatever was done, M keeps every article, and one undo puts the list back" (
  commands: Commands,
  count: u8,
) {
  var screen = Driver(household())
  screen.press(commands.map(command => command.typed()).join(""))
  if screen.app.side is :policy { screen.press("\t") }
  screen.press("nShed\rNCellar\raCups\t3.33\t7m\t256\t\t10\r")
  before = copy screen.app
  screen.press("M{1 + Int(count)}\rshed\r")
  expect screen.app.list != before.list
  expect count_articles(screen.app.list) == count_articles(before.list)
  expect screen.app.estimate.losses(:rooms)[0] == before.estimate.losses(:rooms)[0]
  screen.press("uy")
  expect json.encode(screen.app.list.value) == json.encode(before.list.value)
}

test "both parts of an item are in the spreadsheet, and are there after a restart" with scenarios {
  scenarios.run(main.main, autostart: false, () => {
    first = open()
    first.type_text("\te\t\t\t10\t\tyes\rnFurniture\r\tnKitchen\rNDining room\r")
    press(first, "aChair\t100\t2\t6\tOak\rcfurn\rM2\rkitchen\rs", "Saved estimate.txt")
    quit(first)
    expect csv.rows(read_file(sheet_file) else "", ',')[1..].map(row => row[..6].join(", "))
      == ["Chair, Furniture, Dining room, Ann, Oak, 4", "Chair, Furniture, Kitchen, Ann, Oak, 2"]

    second = open()
    expect shows(second, "Kitchen 160.00 Chair ×2") and shows(second, "Dining room 320.00 Chair ×4")
    press(second, "D", "You kept both of these (1 of 1)")
  })
}
