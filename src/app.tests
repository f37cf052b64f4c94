// Tests of the whole interface, with keys typed at random. Each part of app has its own tests,
// which can use the first three helpers here.
import json
import random
import ./driver { Driver, clear, down, escape, right }
import ./sample { by, household }

fn with_two_suspects() -> Driver {
  var screen = Driver(household())
  screen.press("wCy\raCouch\t1000\raRing\t50\r/home\r")
  screen
}

fn with_three_suspects() -> Driver {
  var screen = with_two_suspects()
  screen.press("aPainting\t70\r/home\r")
  screen
}

fn item_names(screen: Driver) -> List<Text> { screen.app.list.items.map(item => item.details.name) }

// These are all the keys that do anything, but for y, and some things to type in a form.
const harmless_keys: List<Text> = [
  "a",
  "n",
  "N",
  "e",
  "m",
  "M",
  "c",
  "p",
  "x",
  "d",
  "D",
  "R",
  "P",
  "o",
  "k",
  "j",
  "h",
  "l",
  "b",
  "w",
  "u",
  "r",
  "/",
  "1",
  "2",
  "\r",
  "\t",
  escape,
  down,
  right,
  clear,
  "Sofa\r",
  "Ring\t90\r",
  "Cup\t3.33\t7m\t9\t\t10\r",
  "M1\r{down}\r",
]

// A long draw repeats a few keys, and can add hundreds of items, each slower than the last.
type Choices = List<u8> where it.size <= 500

// Many more keys than a draw has, and the same ones every time. Every sixth is Esc, or most of them
// would be typed into a dialog that's been left open.
fn long_sitting() -> List<u8> {
  var rng = random.new(1)
  var choices = rng.bytes(5000)
  for at in 0..choices.size by 6 {
    choices[at] = u8(harmless_keys.find(escape) else panic("Esc is one of the keys"))
  }

  choices
}

fn Driver.is_changed_by(edit self, keys: Str) -> Bool {
  @app.mark_saved()
  @press(keys)
  @app.saving is :due
}

// Returns how many of the keys changed the list.
fn expect_no_item_lost(choices: [u8]) -> Int {
  var screen = with_two_suspects(), changes = 0

  // Now the next undo and the next redo would each take an item away.
  screen.press("/towels\rxyu")
  for choice in choices {
    before = screen.app.list.items.map(item => item.id)
    if screen.is_changed_by(harmless_keys[choice % harmless_keys.size]) { changes += 1 }
    expect screen.app.list.items.map(item => item.id).first_items(before.size) == before
  }

  changes
}

test "no keys lose an item without a yes" (choices: Choices) {
  set_time_limit(120s)
  _ = expect_no_item_lost(choices)
}

test "no keys lose an item without a yes, over a long sitting" {
  set_time_limit(120s)
  expect expect_no_item_lost(long_sitting()) > 2 * max_undo_steps
}

// Returns how many of the keys changed the list.
fn expect_views_agree_and_list_reads_back(choices: [u8]) -> Int {
  var screen = with_two_suspects(), changes = 0
  keys = harmless_keys + ["y", "uy", "ry", "xy", "d1y", "m{down}\r"]
  for choice in choices {
    if screen.is_changed_by(keys[choice % keys.size]) { changes += 1 }
    expect screen.app.estimate.value == Estimate.of(screen.app.list)
    expect screen.app.estimate.losses(:rooms)[0] == screen.app.estimate.losses(:policy)[0]
  }

  saved = json.encode(screen.app.list.value)
  expect json.encode(json.decode_saved<Inventory>(saved)) == saved
  changes
}

test "whatever is typed, the views agree and the list can be read back" (choices: Choices) {
  set_time_limit(120s)
  _ = expect_views_agree_and_list_reads_back(choices)
}

test "the views agree and the list can be read back, over a long sitting" {
  set_time_limit(120s)
  expect expect_views_agree_and_list_reads_back(long_sitting()) > 2 * max_undo_steps
}
