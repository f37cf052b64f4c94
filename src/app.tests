import json
import random
import ./driver { Commands, Driver, clear, down, escape, left, right }
import ./explain
import ./replacement { Receipt }
import ./sample { by, household, sofa }

test "an item is removed only by a yes" {
  var screen = Driver(household())
  screen.press("jjx")
  expect screen.shows("Remove Sofa?") and screen.shows("900.00 off")
  screen.press("\r x" + each("n", escape))
  expect screen.app.list.items.size == 5 and screen.app.dialog is none
  screen.press("xy")
  expect screen.shows("Total loss 3,960.00") and screen.shows("Removed Sofa.")
}

test "removing a heading keeps its items" {
  var screen = Driver(household())
  screen.press("/bedroom\rxy")
  expect screen.app.list.items.size == 5 and screen.shows("Top drawer 2,400.00")
  screen.press("\t/valuables\rxy")
  expect screen.shows("Total loss 4,860.00 Over limits 400.00")
  screen.press("/whole\rx")
  expect screen.app.dialog is none
}

fn with_two_suspects() -> Driver {
  var screen = Driver(household())
  screen.press("wCy\raCouch\t1000\raRing\t50\r/home\r")
  screen
}

test "a possible duplicate is pointed out, and still counts" {
  screen = with_two_suspects()
  expect screen.shows("2 possible duplicates") and screen.shows("Total loss 5,910.00")
  expect screen.shows("Sofa duplicate? Ann") and screen.shows("Couch duplicate? Cy")
}

test "a duplicate is removed only after it's chosen and confirmed" {
  var screen = with_two_suspects()
  screen.press("d")
  expect screen.shows("listed by Ann in Lounge") and screen.shows("listed by Cy in Home")
  screen.press("\ry2")
  expect screen.shows("Remove Couch?") and screen.app.list.items.size == 7
  screen.press(each("n", escape))
  expect screen.shows("(1 of 2)") and screen.app.list.items.size == 7
  screen.press("1y")
  expect screen.shows("(1 of 1)") and screen.shows("Total loss 5,010.00")
  expect not screen.app.list.items.any(item => item.id == sofa)
}

test "the review and each question that would remove an item say if it has a receipt" {
  var screen = Driver(Inventory.new(), (60, 24))
  screen.press("\te\t\t\t10\t\tyes\rwAnn\raSofa\t900\rwBo\raCouch\t950\rR940\rd")
  (sofa_part, couch_part) = screen.prose().cut_text("2 Couch")
  expect not sofa_part.contains("has a receipt")
  expect couch_part is some(rest) and rest.contains("It has a receipt for 940.00")
  screen.press("1")
  expect screen.shows("Remove Sofa?") and not screen.prose().contains("has a receipt")

  screen.press("n2")
  expect screen.shows("Remove Couch?") and screen.shows("It has a receipt for 940.00")
  screen.press("yu")
  expect screen.app.list.items.map(item => item.receipt)
    == [none, Receipt { spent: 940, replaced: 1 }]
  screen.press(each("r", "x", "dkD"))
  expect screen.app.dialog is not none and screen.shows("It has a receipt for 940.00")
}

fn with_three_suspects() -> Driver {
  var screen = with_two_suspects()
  screen.press("aPainting\t70\r/home\r")
  screen
}

fn item_names(screen: Driver) -> List<Text> { screen.app.list.items.map(item => item.details.name) }

test "in any pair, a number removes the item that's shown beside it, and no other" {
  (skips, number, name) = each(
    (0, 1, "Sofa"),
    (0, 2, "Couch"),
    (1, 1, "Gold ring"),
    (1, 2, "Ring"),
    (2, 1, "Oil painting"),
    (2, 2, "Painting"),
  )
  var screen = with_three_suspects()
  others = item_names(screen).filter(other => other != name)
  screen.press("d" + right.repeat(skips))
  expect screen.shows("({skips + 1} of 3)") and screen.shows("{number} {name}")
  screen.press("{number}")
  expect screen.shows("Remove {name}?") and screen.shows("{name}, listed by")
  screen.press("y")
  expect item_names(screen) == others
}

test "k keeps the pair that's shown, and leaves the others to be looked at" {
  skips = each(0..3)
  var screen = with_three_suspects()
  var others = copy screen.app.suspects.value
  _ = others.remove(skips)
  screen.press("d{right.repeat(skips)}k")
  expect screen.app.suspects.value == others and screen.app.list.items.size == 8
}

test "x removes the selected item and no other, in either view" {
  name = each("Sofa", "Gold ring", "Earrings", "Oil painting", "Towels")
  var screen = Driver(household())
  others = item_names(screen).filter(other => other != name)
  screen.press(each("", "\t") + "/{name}\rx")
  expect screen.shows("Remove {name}?")
  screen.press("y")
  expect item_names(screen) == others
}

test "whatever is done, an item goes only at a yes to a question that names it" (
  commands: Commands,
) {
  var screen = with_three_suspects()
  for command in commands {
    (keys, answer) = command.typed().cut('y')
    before = copy screen.app.list.value
    screen.press(keys)
    expect before.items.all(item => screen.app.list.items.any(kept => kept.id == item.id))
    rest = answer else continue
    asking = copy screen
    screen.press("y{rest}")
    for item in before.items {
      is_named =
        asking.shows("{explain.name_and_count(item.details)}, listed by {item.details.listed_by}")
      expect is_named or screen.app.list.items.any(kept => kept.id == item.id)
    }
  }
}

test "a pair can be skipped, or kept for good" {
  var screen = with_two_suspects()
  screen.press("d{right}k")
  expect screen.shows("(1 of 1)") and screen.shows("1 Sofa")
  screen.press("k")
  expect screen.shows("No possible duplicates") and screen.shows("Total loss 5,910.00")
  expect App.new(json.decode_saved<Inventory>(json.encode(screen.app.list.value))).suspects
    .is_empty()
}

test "D starts at the selected item's pair, and goes round" {
  var screen = with_three_suspects()
  screen.press("dkkk/oil\rD")
  expect screen.shows("(3 of 3)") and screen.shows("│ Oil painting │")
  screen.press(right)
  expect screen.shows("(1 of 3)") and screen.shows("│ Sofa │")
  screen.press(left)
  expect screen.shows("(3 of 3)")
}

test "a reopened pair is judged by the names that it has now" {
  var screen = with_two_suspects()
  screen.press("dkk/couch\re{clear}Bench\rDo")
  expect screen.shows("Reopened Sofa and Bench.") and screen.app.suspects.is_empty()
  screen.press("{escape}e{clear}Settee\r")
  expect screen.shows("Settee duplicate?")
}

test "D leaves out a pair in the file that isn't two listed items" {
  saved = json.encode(household()).trim_suffix("}").trim_suffix(`,"told_apart":[]`)
  var screen = Driver(json.decode_saved<Inventory>(saved + `,"told_apart":[[1,9],[2,2]]}`))
  screen.press("D")
  expect screen.shows("no pair to show")
}

// The pairs of listed items that the family has kept, found by trying every two.
fn answered_pairs(list: Inventory) -> List<(ItemId, ItemId)> {
  var pairs = List<(ItemId, ItemId)>()
  for at, second in list.items {
    for first in list.items[..at] {
      if list.are_told_apart(first.id, second.id) { pairs.push((first.id, second.id)) }
    }
  }

  pairs
}

// The items whose names have a line of their own in the open dialog.
fn items_in_dialog(screen: Driver) -> List<ItemId> {
  screen.app.list.items
    .filter(item => screen.shows("│ {explain.name_and_count(item.details)} │"))
    .map(item => item.id)
}

// What can come between an answer and second thoughts about it.
type Detour = keep_another(skips: u8) | remove(item: u8) | rename(item: u8) | undo | restart
type Detours = List<Detour> where it.size <= 6

test "whatever was done since, each kept pair can be reopened, and nothing else changes" (
  detours: Detours,
  skips: u8,
) {
  var screen = with_three_suspects()
  screen.press("wDi\raSettee\rdkk{escape}")
  for at, detour in detours {
    names = item_names(screen)
    match detour {
      :keep_another(count) => screen.press("d{right.repeat(count % 3)}k{escape}")
      :remove(item) => screen.press("/{names[item % names.size]},\rxy")
      :rename(item) => screen.press("/{names[item % names.size]},\re{clear}Thing{at}\r")
      :undo => screen.press("uy")
      :restart => screen = Driver(json.decode_saved<Inventory>(json.encode(screen.app.list.value)))
    }
  }

  before = copy screen.app
  answered = answered_pairs(before.list)
  var remaining = copy answered
  screen.press("D")
  while not remaining.is_empty() {
    screen.press(right.repeat(skips % 4))
    shown = items_in_dialog(screen)
    expect shown.size == 2 and remaining.has((shown[0], shown[1]))
    remaining.retain(pair => pair != (shown[0], shown[1]))
    screen.app.mark_saved()
    screen.press("o")
    expect answered_pairs(screen.app.list) == remaining and screen.app.saving is :due
    expect screen.app.list.items == before.list.items and screen.app.estimate == before.estimate
  }

  screen.press("D")
  expect screen.app.dialog is none and screen.shows("no pair to show")
  screen.press("u".repeat(answered.size))
  expect screen.app.list == before.list
}

// These are all the keys that do anything, but for y, and some things to type in a form.
const harmless_keys: List<Text> = [
  "a",
  "n",
  "N",
  "e",
  "m",
  "M",
  "c",
  "p",
  "x",
  "d",
  "D",
  "R",
  "P",
  "o",
  "k",
  "j",
  "h",
  "l",
  "b",
  "w",
  "u",
  "r",
  "/",
  "1",
  "2",
  "\r",
  "\t",
  escape,
  down,
  right,
  clear,
  "Sofa\r",
  "Ring\t90\r",
  "Cup\t3.33\t7m\t9\t\t10\r",
  "M1\r{down}\r",
]

// A long draw repeats a few keys, and can add hundreds of items, each slower than the last.
type Choices = List<u8> where it.size <= 500

// Many more keys than a draw has, and the same ones every time. Every sixth is Esc, or most of them
// would be typed into a dialog that's been left open.
fn long_sitting() -> List<u8> {
  var rng = random.new(1)
  var choices = rng.bytes(5000)
  for at in 0..choices.size by 6 {
    choices[at] = u8(harmless_keys.find(escape) else panic("Esc is one of the keys"))
  }

  choices
}

fn Driver.is_changed_by(edit self, keys: Str) -> Bool {
  @app.mark_saved()
  @press(keys)
  @app.saving is :due
}

// Returns how many of the keys changed the list.
fn expect_no_item_lost(choices: [u8]) -> Int {
  var screen = with_two_suspects(), changes = 0

  // Now the next undo and the next redo would each take an item away.
  screen.press("/towels\rxyu")
  for choice in choices {
    before = screen.app.list.items.map(item => item.id)
    if screen.is_changed_by(harmless_keys[choice % harmless_keys.size]) { changes += 1 }
    expect screen.app.list.items.map(item => item.id).first_items(before.size) == before
  }

  changes
}

test "no keys lose an item without a yes" (choices: Choices) {
  set_time_limit(120s)
  _ = expect_no_item_lost(choices)
}

test "no keys lose an item without a yes, over a long sitting" {
  set_time_limit(120s)
  expect expect_no_item_lost(long_sitting()) > 2 * max_undo_steps
}

// Returns how many of the keys changed the list.
fn expect_views_agree_and_list_reads_back(choices: [u8]) -> Int {
  var screen = with_two_suspects(), changes = 0
  keys = harmless_keys + ["y", "uy", "ry", "xy", "d1y", "m{down}\r"]
  for choice in choices {
    if screen.is_changed_by(keys[choice % keys.size]) { changes += 1 }
    expect screen.app.estimate.value == Estimate.of(screen.app.list)
    expect screen.app.estimate.losses(:rooms)[0] == screen.app.estimate.losses(:policy)[0]
  }

  saved = json.encode(screen.app.list.value)
  expect json.encode(json.decode_saved<Inventory>(saved)) == saved
  changes
}

test "whatever is typed, the views agree and the list can be read back" (choices: Choices) {
  set_time_limit(120s)
  _ = expect_views_agree_and_list_reads_back(choices)
}

test "the views agree and the list can be read back, over a long sitting" {
  set_time_limit(120s)
  expect expect_views_agree_and_list_reads_back(long_sitting()) > 2 * max_undo_steps
}
