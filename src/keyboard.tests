import server/scenarios { read_file, set_disk_fault }
import ./driver
import ./main
import ./sitting {
  list_file, open, open_with_twin, page_file, press, quit, saved_names, screen_of, shows,
  type_and_pause,
}

test "Esc by itself, a key with Alt and a sequence are all passed on" {
  typed = each("\x1b", "ab\x1b", "\x1bb", "\x1b[A\x1b[B", "\x1b\x1b[A", "\x1b\x1bOA")
  expect without_stray_escapes(typed) == typed.bytes
}

test "a stray Esc is taken out, and never frees the next key from its Alt" {
  (typed, kept) = each(
    ("\x1b\x1b", ""),
    ("ab\x1b\x1b\x1b\x1b", "ab"),
    ("\x1b\x1bOZ", "\x1bOZ"),
    ("\x1b\x1by", "\x1by"),
    ("\x1b\x1b\x1by", "\x1by"),
    ("\x1b\x1b\x1b[", "\x1b["),
    ("\x1b\x1b\x1b[3~", "\x1b\x1b[3~"),
  )
  expect without_stray_escapes(typed) == kept.bytes
}

test "nothing but Esc is ever taken out" (keys: List<(Bool, u8)>) {
  typed = keys.map(((is_escape, byte)) => if is_escape { escape } else { byte })
  expect without_stray_escapes(typed).filter(byte => byte != escape)
    == typed.filter(byte => byte != escape)
}

// A terminal sends Alt and a key as Esc and that key together.
fn alt(key: Str) -> Text { driver.escape + key }

test "Alt and a key leaves a form open, with what was typed" with scenarios {
  scenarios.run(main.main, autostart: false, () => {
    program = open()
    program.type_text("aLamp\t10\raOak table\t1200\t3\t\tFrom Grandma")
    press(program, "{alt("b")}sturdy \r", "Total loss 1,210.00")
    expect shows(program, "Oak table (From sturdy Grandma)")
    expect saved_names() == ["Lamp", "Oak table"] and read_file(page_file) is none

    program.type_text("aPine chest")
    for key in ["\x7f", "f", "\r"] {
      type_and_pause(program, alt(key))
      expect shows(program, "New item in Home") and shows(program, "Name Pine │")
    }

    type_and_pause(program, driver.escape)
    expect not shows(program, "New item") and saved_names() == ["Lamp", "Oak table"]
  })
}

test "Alt and a key runs no command, and answers no question" with scenarios {
  scenarios.run(main.main, autostart: false, () => {
    program = open()
    type_and_pause(program, "aLamp\t10\r{alt("s")}{alt("q")}")
    expect read_file(page_file) is none
    press(program, "x", "Remove Lamp?")
    type_and_pause(program, alt("y"))
    expect shows(program, "Remove Lamp?")
    program.type_text("n")
    quit(program)
    expect saved_names() == ["Lamp"]
  })
}

// Every ASCII key, Esc and those with Ctrl among them, and then the keys that send a sequence. Some
// terminals put Esc before that, and others put Alt inside it.
fn every_key_with_alt() -> List<Text> {
  var keys = List.filled_by(128, code => alt("{Char(u8(code))}")) + [alt("é")]
  for last in ["A", "B", "C", "D", "F", "H", "Z"] {
    keys.append([alt("\x1b[{last}"), alt("\x1bO{last}"), "\x1b[1;3{last}"])
  }

  for number in 1..=6 { keys.append([alt("\x1b[{number}~"), "\x1b[{number};3~"]) }
  keys
}

test "no key with Alt changes any screen or any file" with scenarios {
  set_time_limit(120s)

  // The cursor is in a blank field, where there's no word to move by or delete.
  (keys, title) = each(
    ("k", "Total loss"),
    ("aOak table\t", "New item"),
    ("R", "Receipt for"),
    ("w", "Who is listing?"),
    ("p", "Which place"),
    ("/", "Find"),
    ("x", "Remove Sofa?"),
    ("u", "Undo adding Sofa?"),
    ("d", "listed twice?"),
    ("D", "You kept both"),
    ("P", "What the insurer pays"),
    ("?", "Keys"),
    ("aLamp\rq", "Quit anyway?"),
  )
  scenarios.run(main.main, autostart: false, () => {
    (program, _) = open_with_twin()
    type_and_pause(program, "aSofa\raSofa\rdk{driver.escape}")
    type_and_pause(program, "aSofa\r")
    if title == "Quit anyway?" { set_disk_fault(:full) }
    type_and_pause(program, keys)
    expect shows(program, title)
    (screen, saved) = (screen_of(program).runs(), read_file(list_file))
    culprit = every_key_with_alt().first_where(key => {
      type_and_pause(program, key)
      screen_of(program).runs() != screen or program.exit_code() is not none
    })

    expect culprit is none
    expect read_file(list_file) == saved and read_file(page_file) is none
  })
}
