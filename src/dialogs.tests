import ./driver { Driver }

// What's inside the open dialog's border, a line at a time.
fn Driver.dialog_lines(self) -> List<Text> {
  @frame.text()
    .lines()
    .filter_map(line => line.split_text("│").get(1).map(part => Text(part.trim())))
}

fn Driver.has_line_ending(self, end: Str) -> Bool {
  @dialog_lines().any(line => line.ends_with(end))
}

fn with_two_scarves(columns: Int) -> Driver {
  var screen = Driver(Inventory.new(), (columns, 24))
  screen.press("nUpstairs\rnMaster bedroom\rnWalk-in closet\rnOak chest of drawers\r")
  screen.press("nTop drawer\rwBo\raScarf\rNBottom drawer\rwAnn\raScarf\t\t\t3\r")
  screen
}

test "two drawers of one chest can be told apart in each list" {
  var screen = with_two_scarves(each(60, 80, 200))
  for keys in [each("p", "M1\r", "/"), "upstairs"] {
    screen.press(keys)
    expect screen.has_line_ending("› Top drawer") and screen.has_line_ending("› Bottom drawer")
  }
}

test "d and D show which drawer each scarf is in" {
  var screen = with_two_scarves(each(60, 80, 200))
  for keys in ["d", "kD"] {
    screen.press(keys)
    origins = screen.dialog_lines().filter(line => line.starts_with("listed by"))
    expect origins[0].starts_with("listed by Bo in …") and origins[0].ends_with("Top drawer")
    expect origins[1].starts_with("listed by Ann in …") and origins[1].ends_with("Bottom drawer")
  }
}

test "two categories under one long heading can be told apart" {
  var screen = Driver(Inventory.new(), (60, 24))
  screen.press("\tnPersonal property at home\rnSpecial limits of liability\r")
  screen.press("nJewelry\rNSilverware\r\taRing\rc")
  expect screen.dialog_lines().any(line => line.starts_with("…") and line.ends_with("Jewelry"))
  expect screen.has_line_ending("Silverware")
  expect screen.dialog_lines().has("Personal property at home")
}
