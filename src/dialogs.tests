import unicode
import ./driver { Driver, clear, escape }
import ./inventory { Side }
import ./sample { by }
import ./valuation { Facts }

fn Driver.has_line_ending(self, end: Str) -> Bool {
  @dialog_lines().any(line => line.ends_with(end))
}

fn with_two_scarves(columns: Int) -> Driver {
  var screen = Driver(Inventory.new(), (columns, 24))
  screen.press("nUpstairs\rnMaster bedroom\rnWalk-in closet\rnOak chest of drawers\r")
  screen.press("nTop drawer\rwBo\raScarf\rNBottom drawer\rwAnn\raScarf\t\t\t3\r")
  screen
}

test "two drawers of one chest can be told apart in each list" {
  var screen = with_two_scarves(each(60, 80, 200))
  for keys in [each("p", "M1\r", "/"), "upstairs"] {
    screen.press(keys)
    expect screen.has_line_ending("› Top drawer") and screen.has_line_ending("› Bottom drawer")
  }
}

test "d and D show which drawer each scarf is in" {
  var screen = with_two_scarves(each(60, 80, 200))
  for keys in ["d", "kD"] {
    screen.press(keys)
    origins = screen.dialog_lines().filter(line => line.starts_with("listed by"))
    expect origins[0].starts_with("listed by Bo in …") and origins[0].ends_with("Top drawer")
    expect origins[1].starts_with("listed by Ann in …") and origins[1].ends_with("Bottom drawer")
  }
}

test "two categories under one long heading can be told apart" {
  var screen = Driver(Inventory.new(), (60, 24))
  screen.press("\tnPersonal property at home\rnSpecial limits of liability\r")
  screen.press("nJewelry\rNSilverware\r\taRing\rc")
  expect screen.dialog_lines().any(line => line.starts_with("…") and line.ends_with("Jewelry"))
  expect screen.has_line_ending("Silverware")
  expect screen.dialog_lines().has("Personal property at home")
}

type NameLength = Int where 0 <= it <= 70
type Columns = Int where 50 <= it <= 80

// Each of the Japanese letters takes two columns, and each é is two characters in one.
fn drawn_name(depth: Int, length: NameLength, is_wide: Bool) -> Text {
  letters = if is_wide { "おばあちゃんのたんす" } else { "-che\u{301}st-of-drawers" }
  "{depth}{unicode.first_graphemes(letters.repeat(7), length)}"
}

// A path that doesn't fit loses its start, marked by "…". Its last name is cut, at its end, only if
// there's no room for it and that mark. A wide letter may leave a column unused.
fn expect_path(shown: Str, names: [Text], room: Int) {
  (path, last) = (names.join(" › "), names[names.size - 1])
  if tui.display_width(path) <= room {
    expect shown == path
    return
  }

  unused = room - tui.display_width(shown)
  expect unused == 0 or (unused == 1 and path.contains("お"))
  expect shown.starts_with("…") == (names.size > 1)
  kept = shown.trim_prefix("…")
  if tui.display_width("…{last}") <= room {
    expect path.ends_with(kept) and kept.ends_with(last)
  } else {
    expect kept.ends_with("…") and last.starts_with(kept.trim_suffix("…"))
  }
}

// In a review, a path may go on the line below, but only to keep more of its last name.
fn expect_path_after(lead: Str, lines: [Text], names: [Text], room: Int) {
  at = lines.find_where(line => line.starts_with(lead)) else panic("a line starts with {lead}")
  beside = room - tui.display_width("{lead} ")
  if tui.display_width("…{names[names.size - 1]}") <= beside {
    expect_path(lines[at].trim_prefix("{lead} "), names, beside)
  } else {
    expect lines[at] == lead
    expect_path(lines[at + 1], names, room)
  }
}

test "each list and review shows as much of the end of a path as fits" (
  drawn: [(NameLength, Bool); 3],
  columns: Columns,
) {
  names = List.filled_by(3, at => drawn_name(at, drawn[at].0, drawn[at].1))
  var list = Inventory.new(), place = list.places.top(), category = list.categories.top()
  for name in names {
    place = list.add_heading(:rooms, place, name)
    category = list.add_heading(:policy, category, name)
  }

  for lister in ["Ann", "Bo"] {
    _ = list.add_item(by(lister, "Scarf", Facts { quantity: 2 }), place, category)
  }

  // The border and its padding take six columns. A list keeps one more for its scrollbar, and a
  // review's numbers take three.
  room = min(columns, 72) - 6
  var screen = Driver(list, (columns, 24))
  screen.press("jjjj")
  for _ in Side.all {
    for keys in ["p", "c", "m", "M1\r", "/"] {
      screen.press(keys)

      // These come after the query, a rule and the top line.
      choices = screen.dialog_lines()[3..]
      for at in 0..names.size { expect_path(choices[at], names[..=at], room - 1) }
      if keys == "/" {
        expect choices[3].starts_with("Scarf, in ")
        expect_path(choices[3].trim_prefix("Scarf, in "), names, room - 11)
      }

      screen.press(escape)
    }

    screen.press("\t")
  }

  for (keys, width) in [("d", room - 3), ("kD", room)] {
    screen.press(keys)
    for lead in ["listed by Ann in", "listed by Bo in", "no price, no age, under"] {
      expect_path_after(lead, screen.dialog_lines(), names, width)
    }
  }
}

test "a list that scrolls leaves the end of each path clear of its scrollbar" {
  var screen = with_two_scarves(each(60, 80))
  screen.press("NShelf 1\rNShelf 2\rNShelf 3\rNShelf 4\r/")
  for keys in ["", "drawer", clear] {
    screen.press(keys)
    lines = screen.dialog_lines().map(line => Text(line.trim_suffix("┃").trim()))
    expect lines.count(line => line.ends_with("› Top drawer")) == 2
    expect not lines.any(line => line.ends_with("…"))
  }
}

test "Find keeps an item's name in front of its path, and narrows by all of both" {
  var screen = with_two_scarves(60)
  screen.press("aGrandma's long blue scarf that she knitted in the winter of 1962\r/upstairs scarf")
  expect screen.dialog_lines()[2..5] == [
    "Scarf, in …closet › Oak chest of drawers › Top drawer",
    "Scarf, in …set › Oak chest of drawers › Bottom drawer",
    "Grandma's long blue scarf that sh…, in …Bottom drawer",
  ]
  screen.press(" 1962\r")
  expect screen.selected_name().starts_with("Grandma's")
}
