import json
import server/scenarios { read_file }
import ./main
import ./sitting { list_file, open, press, quit, shows, type_and_pause }
import ./driver { Driver, clear, escape, left, right }
import ./explain
import ./replacement { Receipt }
import ./sample { household, sofa }

test "a possible duplicate is pointed out, and still counts" {
  screen = with_two_suspects()
  expect screen.shows("2 possible duplicates") and screen.shows("Total loss 5,910.00")
  expect screen.shows("Sofa duplicate? Ann") and screen.shows("Couch duplicate? Cy")
}

test "a duplicate is removed only after it's chosen and confirmed" {
  var screen = with_two_suspects()
  screen.press("d")
  expect screen.shows("listed by Ann in Lounge") and screen.shows("listed by Cy in Home")
  screen.press("\ry2")
  expect screen.shows("Remove Couch?") and screen.app.list.items.size == 7
  screen.press(each("n", escape))
  expect screen.shows("(1 of 2)") and screen.app.list.items.size == 7
  screen.press("1y")
  expect screen.shows("(1 of 1)") and screen.shows("Total loss 5,010.00")
  expect not screen.app.list.items.any(item => item.id == sofa)
}

test "the review and each question that would remove an item say if it has a receipt" {
  var screen = Driver(Inventory.new(), (60, 24))
  screen.press("\te\t\t\t10\t\tyes\rwAnn\raSofa\t900\rwBo\raCouch\t950\rR940\rd")
  (sofa_part, couch_part) = screen.prose().cut_text("2 Couch")
  expect not sofa_part.contains("has a receipt")
  expect couch_part is some(rest) and rest.contains("It has a receipt for 940.00")
  screen.press("1")
  expect screen.shows("Remove Sofa?") and not screen.prose().contains("has a receipt")

  screen.press("n2")
  expect screen.shows("Remove Couch?") and screen.shows("It has a receipt for 940.00")
  screen.press("yu")
  expect screen.app.list.items.map(item => item.receipt)
    == [none, Receipt { spent: 940, replaced: 1 }]
  screen.press(each("r", "x", "dkD"))
  expect screen.app.dialog is not none and screen.shows("It has a receipt for 940.00")
}

test "in any pair, a number removes the item that's shown beside it, and no other" {
  (skips, number, name) = each(
    (0, 1, "Sofa"),
    (0, 2, "Couch"),
    (1, 1, "Gold ring"),
    (1, 2, "Ring"),
    (2, 1, "Oil painting"),
    (2, 2, "Painting"),
  )
  var screen = with_three_suspects()
  others = item_names(screen).filter(other => other != name)
  screen.press("d" + right.repeat(skips))
  expect screen.shows("({skips + 1} of 3)") and screen.shows("{number} {name}")
  screen.press("{number}")
  expect screen.shows("Remove {name}?") and screen.shows("{name}, listed by")
  screen.press("y")
  expect item_names(screen) == others
}

test "k keeps the pair that's shown, and leaves the others to be looked at" {
  skips = each(0..3)
  var screen = with_three_suspects()
  var others = copy screen.app.suspects.value
  _ = others.remove(skips)
  screen.press("d{right.repeat(skips)}k")
  expect screen.app.suspects.value == others and screen.app.list.items.size == 8
}

test "d starts at the selected item's pair, goes round, and comes back to it after a no" {
  var screen = Driver(Inventory.new())
  screen.press("wAnn\raSofa\raLamp\raRug\rwBo\raSofa\raLamp\raRug\rkd")
  expect screen.shows("(2 of 3)") and screen.shows("1 Lamp") and screen.shows("2 Lamp")
  screen.press(left)
  expect screen.shows("(1 of 3)") and screen.shows("1 Sofa") and screen.shows("2 Sofa")
  screen.press(left)
  expect screen.shows("(3 of 3)") and screen.shows("1 Rug") and screen.shows("2 Rug")
  screen.press("2")
  expect screen.shows("Remove Rug?") and screen.shows("Rug, listed by Bo")
  screen.press("n")
  expect screen.shows("(3 of 3)")
}

test "a pair can be skipped, or kept for good" {
  var screen = with_two_suspects()
  screen.press("d{right}k")
  expect screen.shows("(1 of 1)") and screen.shows("1 Sofa")
  screen.press("k")
  expect screen.shows("No possible duplicates") and screen.shows("Total loss 5,910.00")
  expect App.new(json.decode_saved<Inventory>(json.encode(screen.app.list.value))).suspects
    .is_empty()
}

test "D starts at the selected item's pair, and goes round" {
  var screen = with_three_suspects()
  screen.press("dkkk/oil\rD")
  expect screen.shows("(3 of 3)") and screen.shows("│ Oil painting │")
  screen.press(right)
  expect screen.shows("(1 of 3)") and screen.shows("│ Sofa │")
  screen.press(left)
  expect screen.shows("(3 of 3)")
}

test "reopening the only kept pair closes the dialog, and marks both again" {
  var screen = Driver(Inventory.new())
  screen.press("wAnn\raSofa\t900\rwBo\raCouch\t950\rdkDo")
  expect screen.app.dialog is none
  expect screen.shows("Sofa duplicate?") and screen.shows("Couch duplicate?")
  expect screen.shows(
    `Reopened Sofa and Couch. There's no pair to show where you chose "Keep both".`
  )
}

test "a reopened pair is judged by the names that it has now" {
  var screen = with_two_suspects()
  screen.press("dkk/couch\re{clear}Bench\rDo")
  expect screen.shows("Reopened Sofa and Bench.") and screen.app.suspects.is_empty()
  screen.press("{escape}e{clear}Settee\r")
  expect screen.shows("Settee duplicate?")
}

test "D leaves out a pair in the file that isn't two listed items" {
  saved = json.encode(household()).trim_suffix("}").trim_suffix(`,"told_apart":[]`)
  var screen = Driver(json.decode_saved<Inventory>(saved + `,"told_apart":[[1,9],[2,2]]}`))
  screen.press("D")
  expect screen.shows("no pair to show")
}

// The pairs of listed items that the family has kept, found by trying every two.
fn kept_pairs_by_search(list: Inventory) -> List<Pair> {
  var pairs = List<Pair>()
  for at, second in list.items {
    for first in list.items[..at] {
      pair = Pair(first.id, second.id)
      if list.is_kept(pair) { pairs.push(pair) }
    }
  }

  pairs
}

// The items whose names have a line of their own in the open dialog.
fn items_in_dialog(screen: Driver) -> List<ItemId> {
  screen.app.list.items
    .filter(item => screen.shows("│ {explain.name_and_count(item.details)} │"))
    .map(item => item.id)
}

// What can come between an answer and second thoughts about it.
type Detour = keep_another(skips: u8) | remove(item: u8) | rename(item: u8) | undo | restart
type Detours = List<Detour> where it.size <= 6

test "whatever was done since, each kept pair can be reopened, and nothing else changes" (
  detours: Detours,
  skips: u8,
) {
  var screen = with_three_suspects()
  screen.press("wDi\raSettee\rdkk{escape}")
  for at, detour in detours {
    names = item_names(screen)
    match detour {
      :keep_another(count) => screen.press("d{right.repeat(count % 3)}k{escape}")
      :remove(item) => screen.press("/{names[item % names.size]},\rxy")
      :rename(item) => screen.press("/{names[item % names.size]},\re{clear}Thing{at}\r")
      :undo => screen.press("uy")
      :restart => screen = Driver(json.decode_saved<Inventory>(json.encode(screen.app.list.value)))
    }
  }

  before = copy screen.app
  kept = kept_pairs_by_search(before.list)
  var remaining = copy kept
  screen.press("D")
  while not remaining.is_empty() {
    screen.press(right.repeat(skips % 4))
    shown = items_in_dialog(screen)
    expect shown.size == 2 and remaining.has(Pair(shown[0], shown[1]))
    remaining.retain(pair => pair != Pair(shown[0], shown[1]))
    screen.app.mark_saved()
    screen.press("o")
    expect kept_pairs_by_search(screen.app.list) == remaining and screen.app.saving is :due
    expect screen.app.list.items == before.list.items and screen.app.estimate == before.estimate
  }

  screen.press("D")
  expect screen.app.dialog is none and screen.shows("no pair to show")
  screen.press("u".repeat(kept.size))
  expect screen.app.list == before.list
}

test "a pair that was kept can be reopened after a restart" with scenarios {
  scenarios.run(main.main, autostart: false, () => {
    first = open()
    press(first, "aSofa\t900\rwBo\raCouch\t950\rdk", "No possible duplicates")
    quit(first)

    second = open()
    press(second, "D", "listed by Ann")
    expect shows(second, "listed by Bo")
    press(second, "o", "Sofa duplicate?")
    expect shows(second, "Couch duplicate?") and shows(second, "Total loss 1,850.00")
    expect duplicates.find(json.decode_saved<Inventory>(read_file(list_file) else "")).size == 1
    press(second, "d", "Is this one thing, listed twice? (1 of 1)")

    type_and_pause(second, escape)
    press(second, "u", "Undid")
    expect not shows(second, "duplicate?")
    press(second, "D", "listed by Bo")
    type_and_pause(second, escape)
    press(second, "/couch\rxyD", "no pair to show")
  })
}
