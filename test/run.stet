// Types into the built program, PROGRAM, on a terminal of its own, and checks what it draws.
//
// It follows the walk-through in README.md.
import exec
import net
import settings
import tasks
import extra/tui

// The table as README.md shows it.
const picture: List<Text> = [
  "                                             Limit      Loss    Over  Estimate",
  " ▾ Whole policy                                     1,800.00  800.00  1,000.00",
  "   ▾ Jewelry                 limit bites  1,000.00  1,800.00  800.00  1,000.00",
  "       Gold ring                                    1,800.00          1,800.00",
]

// Plays the program's output on `screen`, which is a terminal emulator, until that shows `text`.
fn wait_for(terminal: net.Conn, edit screen: tui.Pane, text: Str) {
  while not screen.frame(0).text().contains(text) {
    output = tasks.limit_waits(10s, () => terminal.next()) catch _ { none }
    _ = screen.push(output else panic("it didn't show {text}, but {screen.frame(0).text()}"))
  }
}

fn main() {
  program = settings.program("PROGRAM") else panic("PROGRAM isn't set")
  options = exec.Start {
    input: :terminal,
    output: :terminal,
    rows: 24,
    columns: 80,
    input_permit: exec.any_input(),
  }

  :started(child) = exec.start(program, options) else panic("it didn't start")
  terminal = Exec.stream(child, :input) else panic("it has no terminal")
  var screen = tui.Pane.new(80, 24, 0)
  wait_for(terminal, edit screen, "Who is listing?")
  for (keys, expected) in [
    ("Ann\rnBedroom\rnTop drawer\raGold ring\t1800\r", "Total loss 1,800.00"),
    ("wBo\raRing\t1500\r", "1 possible duplicate"),
    ("d2y", "Removed Ring."),
    ("\tnJewelry\t1000\r/ring\rmJewelry\r", "Over limits 800.00   Claim estimate 1,000.00"),
  ] {
    terminal.add(keys.bytes)
    wait_for(terminal, edit screen, expected)
  }

  for line in picture { wait_for(terminal, edit screen, line) }
  terminal.add("s".bytes)
  wait_for(terminal, edit screen, "Saved estimate.txt")

  terminal.add("q".bytes)

  // Read to the end, since it can't end while the terminal's buffer is full.
  while tasks.limit_waits(10s, () => terminal.next()) is not none {}
  if not exec.wait_for_end(child) is :exited(0) { panic("it didn't end cleanly") }
}
