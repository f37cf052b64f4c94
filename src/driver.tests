// Types into the interface with no terminal, for other tests.
import extra/term_ui as ui
import extra/tui
import ./app { App }
import ./inventory { Inventory, ItemId }
import ./view

pub const up = "\x1b[A"
pub const down = "\x1b[B"
pub const right = "\x1b[C"
pub const left = "\x1b[D"
pub const escape = "\x1b"

// Ctrl-U, which empties a field.
pub const clear = "\x15"

// The text's words, with one space between them however they were laid out.
pub fn squeezed(text: Str) -> Text { text.words().list().join(" ") }

pub data Driver { app: App, session: ui.Session, frame: tui.Frame }

pub fn Driver.new(list: Inventory, size: (Int, Int) = (80, 24)) -> Driver {
  var driver = Driver {
    app: App.new(list),
    session: ui.Session.new(size),
    frame: tui.Frame.new(size),
  }

  driver.press("")
  driver
}

// Each Esc here is pressed by itself, whatever follows it. Alt is tested on the real main.
pub fn Driver.press(edit self, keys: Str) {
  @session.send_keys(keys, uses_alt: false)
  edit app = @app
  @frame = @session.render((edit provider) => with ui.View = edit provider { view.show(edit app) })
}

// Whether a line of the screen has this text, however many spaces there are between its words.
pub fn Driver.shows(self, text: Str) -> Bool {
  @frame.text().lines().any(line => squeezed(line).contains(text))
}

// All the screen's words in order, for text that wraps.
pub fn Driver.prose(self) -> Text { squeezed(@frame.text()) }

// What's inside the open dialog's border, a line at a time.
pub fn Driver.dialog_lines(self) -> List<Text> {
  @frame.text()
    .lines()
    .filter_map(line => line.split_text("│").get(1).map(part => Text(part.trim())))
}

// All the open dialog's words in order, for text that wraps.
pub fn Driver.dialog_prose(self) -> Text { squeezed(@dialog_lines().join(" ")) }

pub fn Driver.selected_name(self) -> Str { @app.row().name(@app.list, @app.side) }

pub fn Driver.select_item(edit self, id: ItemId) {
  @app.select(@app.rows.find_where(row => row.entry == :item(id)) else panic("it has a row"))
}

// Whole commands, for drawn tests that have to get further than single keys do.
pub table Command | keys: Str {
  next_row        | "j"
  three_rows_on   | "jjj"
  other_view      | "\t"
  fold            | "h"
  add_item        | "aCouch\t1000\t3\r"
  add_heading     | "nMore\t700\r"
  rename          | "e too\r"
  move            | "m\x1b[B\r"
  move_some       | "/towels\rM1\r\x1b[B\r"
  categorize      | "c\x1b[B\r"
  receipt         | "R7\t\x151\r"
  policy_terms    | "/whole\re\t\t\t\t\t\x15yes\t\x155\r"
  remove          | "xy"
  remove_suspect  | "d1y"
  keep_suspects   | "dk"
  reopen          | "Do"
  undo            | "uy"
  redo            | "ry"
}

pub type Commands = List<Command> where it.size <= 12

// Esc closes whatever is left open where the command doesn't apply.
pub fn Command.typed(self) -> Text { @keys + escape }
