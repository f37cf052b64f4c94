// These tests run the real main on a simulated machine, with a terminal and a disk.
import csv
import json
import server/scenarios {
  HostProcess, read_file, run_command, set_disk_fault, start_command, write_file,
}
import ./driver { escape }
import ./folder
import ./inventory { Inventory }
import ./sample { household }
import ./sitting {
  list_file, open, open_with_twin, page_file, press, quit, saved_names, screen_of, sheet_file,
  shows, type_and_pause,
}

fn expect_terminal_put_back(program: HostProcess) {
  expect program.terminal_output().contains("\x1b[?1049l")
}

test "a saved list is opened, q quits, and the terminal is put back" with scenarios {
  scenarios.run(main, autostart: false, () => {
    write_file("ours/inventory.json", folder.encode(household()))
    program = open("ours")
    press(program, "\t", "Valuables")
    expect shows(program, "Claim estimate 3,960.00")
    quit(program)
    expect_terminal_put_back(program)
  })
}

test "Ctrl-C isn't a success" with scenarios {
  scenarios.run(main, autostart: false, () => {
    program = open()
    program.type_text("\x03")
    expect program.wait_for_exit(5s) == 130
  })
}

test "the terminal is put back after SIGTERM" with scenarios {
  scenarios.run(main, autostart: false, () => {
    program = open()
    program.signal(:term)
    expect program.wait_for_exit(5s) == 143
    expect_terminal_put_back(program)
  })
}

test "it says so if there's no terminal" with scenarios {
  scenarios.run(main, autostart: false, () => {
    result = run_command("")
    expect result.exit_code == 1 and result.stderr.contains("can't use the terminal")
  })
}

test "a file that isn't a list is left alone" with scenarios {
  scenarios.run(main, autostart: false, () => {
    write_file(list_file, "shopping list")
    program = start_command("", has_terminal: true)
    expect program.wait_for_exit(5s) == 1 and read_file(list_file) == "shopping list"
    expect program.terminal_output().contains("isn't a valid list")
  })
}

test "two relatives can't have one folder open at once" with scenarios {
  scenarios.run(main, autostart: false, () => {
    first = open()
    second = start_command("", has_terminal: true)
    expect second.wait_for_exit(5s) == 1 and second.terminal_output().contains("already open")
    quit(first)
    quit(open())
  })
}

test "a pair that was kept can be reopened after a restart" with scenarios {
  scenarios.run(main, autostart: false, () => {
    first = open()
    press(first, "aSofa\t900\rwBo\raCouch\t950\rdk", "No possible duplicates")
    quit(first)

    second = open()
    press(second, "D", "listed by Ann")
    expect shows(second, "listed by Bo")
    press(second, "o", "Sofa duplicate?")
    expect shows(second, "Couch duplicate?") and shows(second, "Total loss 1,850.00")
    expect duplicates.find(json.decode_saved<Inventory>(read_file(list_file) else "")).size == 1
    press(second, "d", "Is this one thing, listed twice? (1 of 1)")

    type_and_pause(second, escape)
    press(second, "u", "Undid")
    expect not shows(second, "duplicate?")
    press(second, "D", "listed by Bo")
    type_and_pause(second, escape)
    press(second, "/couch\rxyD", "no pair to show")
  })
}

test "both parts of an item are in the spreadsheet, and are there after a restart" with scenarios {
  scenarios.run(main, autostart: false, () => {
    first = open()
    first.type_text("\te\t\t\t10\t\tyes\rnFurniture\r\tnKitchen\rNDining room\r")
    press(first, "aChair\t100\t2\t6\tOak\rcfurn\rM2\rkitchen\rs", "Saved estimate.txt")
    quit(first)
    expect csv.rows(read_file(sheet_file) else "", ',')[1..].map(row => row[..6].join(", "))
      == ["Chair, Furniture, Dining room, Ann, Oak, 4", "Chair, Furniture, Kitchen, Ann, Oak, 2"]

    second = open()
    expect shows(second, "Kitchen 160.00 Chair ×2") and shows(second, "Dining room 320.00 Chair ×4")
    press(second, "D", "You kept both of these (1 of 1)")
  })
}

// A terminal sends Alt and a key as Esc and that key together.
fn alt(key: Str) -> Text { escape + key }

test "Alt and a key leaves a form open, with what was typed" with scenarios {
  scenarios.run(main, autostart: false, () => {
    program = open()
    program.type_text("aLamp\t10\raOak table\t1200\t3\t\tFrom Grandma")
    press(program, "{alt("b")}sturdy \r", "Total loss 1,210.00")
    expect shows(program, "Oak table (From sturdy Grandma)")
    expect saved_names() == ["Lamp", "Oak table"] and read_file(page_file) is none

    program.type_text("aPine chest")
    for key in ["\x7f", "f", "\r"] {
      type_and_pause(program, alt(key))
      expect shows(program, "New item in Home") and shows(program, "Name Pine │")
    }

    type_and_pause(program, escape)
    expect not shows(program, "New item") and saved_names() == ["Lamp", "Oak table"]
  })
}

test "Alt and a key runs no command, and answers no question" with scenarios {
  scenarios.run(main, autostart: false, () => {
    program = open()
    type_and_pause(program, "aLamp\t10\r{alt("s")}{alt("q")}")
    expect read_file(page_file) is none
    press(program, "x", "Remove Lamp?")
    type_and_pause(program, alt("y"))
    expect shows(program, "Remove Lamp?")
    program.type_text("n")
    quit(program)
    expect saved_names() == ["Lamp"]
  })
}

// Every ASCII key, Esc and those with Ctrl among them, and then the keys that send a sequence. Some
// terminals put Esc before that, and others put Alt inside it.
fn every_key_with_alt() -> List<Text> {
  var keys = List.filled_by(128, code => alt("{Char(u8(code))}")) + [alt("é")]
  for last in ["A", "B", "C", "D", "F", "H", "Z"] {
    keys.append([alt("\x1b[{last}"), alt("\x1bO{last}"), "\x1b[1;3{last}"])
  }

  for number in 1..=6 { keys.append([alt("\x1b[{number}~"), "\x1b[{number};3~"]) }
  keys
}

test "no key with Alt changes any screen or any file" with scenarios {
  set_time_limit(120s)

  // The cursor is in a blank field, where there's no word to move by or delete.
  (keys, title) = each(
    ("k", "Total loss"),
    ("aOak table\t", "New item"),
    ("R", "Receipt for"),
    ("w", "Who is listing?"),
    ("p", "Which place"),
    ("/", "Find"),
    ("x", "Remove Sofa?"),
    ("u", "Undo adding Sofa?"),
    ("d", "listed twice?"),
    ("D", "You kept both"),
    ("P", "What the insurer pays"),
    ("?", "Keys"),
    ("aLamp\rq", "Quit anyway?"),
  )
  scenarios.run(main, autostart: false, () => {
    (program, _) = open_with_twin()
    type_and_pause(program, "aSofa\raSofa\rdk{escape}")
    type_and_pause(program, "aSofa\r")
    if title == "Quit anyway?" { set_disk_fault(:full) }
    type_and_pause(program, keys)
    expect shows(program, title)
    (screen, saved) = (screen_of(program).runs(), read_file(list_file))
    culprit = every_key_with_alt().first_where(key => {
      type_and_pause(program, key)
      screen_of(program).runs() != screen or program.exit_code() is not none
    })

    expect culprit is none
    expect read_file(list_file) == saved and read_file(page_file) is none
  })
}

test "names that only look or read alike are marked, and are counted and saved as they were entered"
    with scenarios {
  names: List<Text> = [
    "Thermos™",
    "Thermos",
    "Łóżko",
    "Lozko",
    "\u{200e}Sam\u{200b}sung",
    "Samsung",
  ]
  scenarios.run(main, autostart: false, () => {
    program = open()
    for name in names { program.type_text("a\x1b[200~{name}\x1b[201~\t10\r") }
    press(program, "s", "Saved estimate.txt")
    expect shows(program, "Total loss 60.00") and shows(program, "3 possible duplicates")
    expect saved_names() == names
    expect csv.rows(read_file(sheet_file) else "", ',')[1..].map(row => row[0]) == names
  })
}
