// Types into the real main on a simulated machine, with a terminal and a disk, for other tests.
import json
import extra/tui
import server/scenarios { HostProcess, becomes_true, read_file, start_command, wait, write_file }
import ./driver { Driver, squeezed }
import ./folder
import ./inventory { Inventory }
import ./sample { household }

pub const list_file = "claim/inventory.json"
pub const page_file = "claim/estimate.txt"
pub const sheet_file = "claim/estimate.csv"

pub fn screen_of(program: HostProcess, columns: tui.Dimension = 80) -> tui.Frame {
  var pane = tui.Pane.new(columns, 24, 0)
  _ = pane.push(program.terminal_output().bytes)
  pane.frame(0)
}

// The text may wrap from one line to the next.
pub fn shows(program: HostProcess, text: Str, columns: tui.Dimension = 80) -> Bool {
  squeezed(screen_of(program, columns).text()).contains(text)
}

// Types the keys, and waits for the screen to show the text.
pub fn press(program: HostProcess, keys: Str, expected: Str) {
  program.type_text(keys)
  expect becomes_true(5s, () => shows(program, expected))
}

// Types the keys, and pauses before any more. Without that, an Esc at the end would be read as Alt.
pub fn type_and_pause(program: HostProcess, keys: Str) {
  program.type_text(keys)
  wait(200ms)
}

pub fn open(arguments: Str = "") -> HostProcess {
  program = start_command(arguments, has_terminal: true)
  press(program, "", "Who is listing?")
  press(program, "Ann\r", "Listing: Ann")
  program
}

pub fn quit(program: HostProcess) {
  program.type_text("q")
  expect program.wait_for_exit(5s) == 0
}

pub fn saved_names() -> List<Text> {
  saved = read_file(list_file) else return []
  json.decode_saved<Inventory>(saved).items.map(item => item.details.name)
}

// Starts the program on the sample household, and a twin that shows what its list should be.
pub fn open_with_twin() -> (HostProcess, Driver) {
  write_file(list_file, folder.encode(household()))
  var twin = Driver(household())
  program = open()
  press(program, "wCy\r", "Listing: Cy")
  twin.press("wCy\r")
  (program, twin)
}
