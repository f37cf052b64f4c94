// These tests run the real main on a simulated machine, with a terminal and a disk.
import csv
import json
import server/scenarios {
  HostProcess, becomes_true, power_loss, read_file, remove_file, run_command, set_disk_fault,
  start_command, wait, write_file,
}
import ./driver { Command, Commands, Driver, escape }
import ./folder
import ./inventory { Inventory }
import ./sample { by, household }
import ./sitting {
  list_file, open, open_with_twin, page_file, press, quit, saved_names, screen_of, sheet_file,
  shows, type_and_pause,
}

fn expect_terminal_put_back(program: HostProcess) {
  expect program.terminal_output().contains("\x1b[?1049l")
}

test "a saved list is opened, q quits, and the terminal is put back" with scenarios {
  scenarios.run(main, autostart: false, () => {
    write_file("ours/inventory.json", folder.encode(household()))
    program = open("ours")
    press(program, "\t", "Valuables")
    expect shows(program, "Claim estimate 3,960.00")
    quit(program)
    expect_terminal_put_back(program)
  })
}

test "Ctrl-C isn't a success" with scenarios {
  scenarios.run(main, autostart: false, () => {
    program = open()
    program.type_text("\x03")
    expect program.wait_for_exit(5s) == 130
  })
}

test "the terminal is put back after SIGTERM" with scenarios {
  scenarios.run(main, autostart: false, () => {
    program = open()
    program.signal(:term)
    expect program.wait_for_exit(5s) == 143
    expect_terminal_put_back(program)
  })
}

test "it says so if there's no terminal" with scenarios {
  scenarios.run(main, autostart: false, () => {
    result = run_command("")
    expect result.exit_code == 1 and result.stderr.contains("can't use the terminal")
  })
}

test "a file that isn't a list is left alone" with scenarios {
  scenarios.run(main, autostart: false, () => {
    write_file(list_file, "shopping list")
    program = start_command("", has_terminal: true)
    expect program.wait_for_exit(5s) == 1 and read_file(list_file) == "shopping list"
    expect program.terminal_output().contains("isn't a valid list")
  })
}

test "two relatives can't have one folder open at once" with scenarios {
  scenarios.run(main, autostart: false, () => {
    first = open()
    second = start_command("", has_terminal: true)
    expect second.wait_for_exit(5s) == 1 and second.terminal_output().contains("already open")
    quit(first)
    quit(open())
  })
}

fn expect_saved_after(command: Command, program: HostProcess, edit twin: Driver) {
  program.type_text(command.typed())
  twin.press(command.typed())
  wait(1s)
  expect read_file(list_file) == folder.encode(twin.app.list)
}

test "every kind of change is saved at once, down to the last undo and the last redo"
    with scenarios {
  scenarios.run(main, autostart: false, () => {
    var (program, twin) = open_with_twin()
    changes: List<Command> = [
      :add_heading,
      :rename,
      :move,
      :add_item,
      :rename,
      :categorize,
      :receipt,
      :move,
      :remove_suspect,
      :add_item,
      :add_item,
      :keep_suspects,
      :reopen,
      :remove,
      :move_some,
    ]
    for command in changes + changes.map(_ => Command.undo) + changes.map(_ => Command.redo) {
      before = read_file(list_file)
      expect_saved_after(command, program, edit twin)
      expect read_file(list_file) != before
    }
  })
}

test "whatever is done, the file holds the list that's on the screen" (commands: Commands)
    with scenarios {
  scenarios.run(main, autostart: false, () => {
    var (program, twin) = open_with_twin()
    for command in commands { expect_saved_after(command, program, edit twin) }
  })
}

test "what was typed outlasts a kill" with scenarios {
  scenarios.run(main, autostart: false, () => {
    first = open()
    press(first, "nLounge\raSofa\t1200\r", "Total loss 1,200.00")
    first.signal(:kill)
    _ = first.wait_for_exit(5s)
    second = open()
    expect shows(second, "Sofa") and shows(second, "Total loss 1,200.00")
    quit(second)
  })
}

test "a failing save is shown, and tried again until it works" with scenarios {
  scenarios.run(main, autostart: false, () => {
    program = open()
    set_disk_fault(:full)
    press(program, "aSofa\r", "Not saved")
    press(program, "aLamp\rq", "Quit anyway?")
    program.type_text("n")
    set_disk_fault(:ok)
    expect becomes_true(5s, () => not shows(program, "Not saved"))
    expect saved_names() == ["Sofa", "Lamp"]
    quit(program)
  })
}

test "a list that can't be saved is printed at the end" with scenarios {
  scenarios.run(main, autostart: false, () => {
    program = open()
    set_disk_fault(:full)
    press(program, "aSofa\r", "Not saved")
    program.type_text("qy")
    expect program.wait_for_exit(5s) == 1 and program.terminal_output().contains(`"name": "Sofa"`)
  })
}

test "Ctrl-C or a signal also prints a list that can't be saved" with scenarios {
  scenarios.run(main, autostart: false, () => {
    program = open()
    set_disk_fault(:full)
    press(program, "aSofa\r", "Not saved")
    if each(true, false) { program.type_text("\x03") } else { program.signal(:term) }
    expect program.wait_for_exit(5s) != 0 and program.terminal_output().contains(`"name": "Sofa"`)
  })
}

test "a power cut or a failing disk never damages the list" with scenarios {
  scenarios.run(main, autostart: false, () => {
    first = open()
    press(first, "aSofa\t1200\r", "Total loss 1,200.00")
    simulate(() => {
      first.type_text("aLamp\raRug\r")
      wait(3s)
    })

    power_loss()
    names = saved_names()
    expect names.size >= 1 and "Sofa Lamp Rug".starts_with(names.join(" "))
  })
}

test "a panic while saving doesn't take back what was typed" with scenarios {
  scenarios.run(main, autostart: false, () => {
    first = open()
    press(first, "aSofa\t1200\r", "Total loss 1,200.00")
    simulate(replay: "task_panic(Disk.publish, 1)", () => {
      first.type_text("aLamp\raRug\r")
      wait(3s)
    })

    expect saved_names() == ["Sofa", "Lamp", "Rug"]
  })
}

test "a pair that was kept can be reopened after a restart" with scenarios {
  scenarios.run(main, autostart: false, () => {
    first = open()
    press(first, "aSofa\t900\rwBo\raCouch\t950\rdk", "No possible duplicates")
    quit(first)

    second = open()
    press(second, "D", "listed by Ann")
    expect shows(second, "listed by Bo")
    press(second, "o", "Sofa duplicate?")
    expect shows(second, "Couch duplicate?") and shows(second, "Total loss 1,850.00")
    expect duplicates.find(json.decode_saved<Inventory>(read_file(list_file) else "")).size == 1
    press(second, "d", "Is this one thing, listed twice? (1 of 1)")

    type_and_pause(second, escape)
    press(second, "u", "Undid")
    expect not shows(second, "duplicate?")
    press(second, "D", "listed by Bo")
    type_and_pause(second, escape)
    press(second, "/couch\rxyD", "no pair to show")
  })
}

// The next three are what the program wrote before it knew of deductibles and receipts.
const earlier_list = `{"places":{"headings":[{"id":1,"depth":0,"name":"Home"}]},`
  + `"categories":{"headings":[{"id":1,"depth":0,"name":"Whole policy"},`
  + `{"id":2,"depth":1,"name":"Jewelry"}]},"terms":[[1,{"each_item":{"yearly_allowance":10.00}}],`
  + `[2,{"limit":1000.00,"each_item":{"item_limit":1500.00}}]],"items":[{"id":1,"details":`
  + `{"name":"Ring","listed_by":"Ann","note":"","facts":{"quantity":1,"price":2500.00,"age":24}},`
  + `"place":1,"category":2}],"told_apart":[]}`

const earlier_page = """
  CLAIM ESTIMATE
  ================================================================================
  Cost new of 1 item                                                      2,500.00
  Allowances for age                                                       -500.00
  Total loss                                                              2,000.00
    Over the item limit: Ring                                              -500.00
    Over the limit of 1,000.00: Jewelry                                    -500.00
  Claim estimate                                                          1,000.00

  This is an estimate from the figures entered. No deductible has been taken off.

  ITEMS BY CATEGORY, WITH WHAT CAN BE CLAIMED
  ================================================================================
  [Whole policy]                                                          1,000.00
    No limit of its own; age takes 10% a year
    Loss 2,000.00, less 1,000.00 over inner limits = 1,000.00

    [Jewelry]                                                             1,000.00
      Limit 1,000.00; 1,500.00 an item; age takes 10% a year
      Loss 2,000.00, less 500.00 over inner limits, less 500.00 over its limit =
      1,000.00

      - Ring                                                              1,500.00
        2y old, listed by Ann in Home
        2,500.00 new, less 500.00 for age (2y at 10% a year) = 2,000.00, held to
        1,500.00 by the limit of 1,500.00 an item

  LOSS BY ROOM, BEFORE LIMITS
  ================================================================================
  [Home]                                                                  2,000.00
    - Ring                                                                2,000.00

  """

const earlier_sheet = "\u{feff}Item,Category,Place,Listed by,Note,Quantity,Price new,Age,Cost new,"
  + "Allowance for age,Loss,Over limit,Estimate,To check\r\n"
  + "Ring,Jewelry,Home,Ann,,1,2500.00,2y,2500.00,500.00,2000.00,500.00,1500.00,\r\n"
  + "\"Over the limit of 1,000.00\",Jewelry,,,,,,,,,,500.00,\"-500.00\",\"\"\r\n"

test "a list from before receipts has the same figures, and the same estimate" with scenarios {
  scenarios.run(main, autostart: false, () => {
    write_file(list_file, earlier_list)
    write_file(page_file, earlier_page)
    write_file(sheet_file, earlier_sheet)
    first = open()
    expect shows(first, "Total loss 2,000.00 Over limits 1,000.00 Claim estimate 1,000.00")
    press(first, "P", "Payable now 1,000.00")
    expect shows(first, "Due on receipts 0.00") and shows(first, "Still held back 0.00")
    first.type_text("P")
    quit(first)
    expect not first.terminal_output().contains("no longer matches")

    for file in [page_file, sheet_file] { remove_file(file) }
    press(open(), "s", "Saved estimate.txt")
    expect read_file(page_file) == earlier_page and read_file(sheet_file) == earlier_sheet
  })
}

test "the deductible, the terms and a receipt are all there after a restart" with scenarios {
  scenarios.run(main, autostart: false, () => {
    first = open()
    press(first, "\te\t\t\t10\t\tyes\t500\raSofa\t2000\t4\rR1700\r", "Claim estimate 1,200.00")
    quit(first)

    second = open()
    press(second, "P", "Deductible 500.00")
    expect shows(second, "Payable now 700.00") and shows(second, "Due on receipts 500.00")
    expect shows(second, "Still held back 0.00")
  })
}

test "both parts of an item are in the spreadsheet, and are there after a restart" with scenarios {
  scenarios.run(main, autostart: false, () => {
    first = open()
    first.type_text("\te\t\t\t10\t\tyes\rnFurniture\r\tnKitchen\rNDining room\r")
    press(first, "aChair\t100\t2\t6\tOak\rcfurn\rM2\rkitchen\rs", "Saved estimate.txt")
    quit(first)
    expect csv.rows(read_file(sheet_file) else "", ',')[1..].map(row => row[..6].join(", "))
      == ["Chair, Furniture, Dining room, Ann, Oak, 4", "Chair, Furniture, Kitchen, Ann, Oak, 2"]

    second = open()
    expect shows(second, "Kitchen 160.00 Chair ×2") and shows(second, "Dining room 320.00 Chair ×4")
    press(second, "D", "You kept both of these (1 of 1)")
  })
}

// A terminal sends Alt and a key as Esc and that key together.
fn alt(key: Str) -> Text { escape + key }

test "Alt and a key leaves a form open, with what was typed" with scenarios {
  scenarios.run(main, autostart: false, () => {
    program = open()
    program.type_text("aLamp\t10\raOak table\t1200\t3\t\tFrom Grandma")
    press(program, "{alt("b")}sturdy \r", "Total loss 1,210.00")
    expect shows(program, "Oak table (From sturdy Grandma)")
    expect saved_names() == ["Lamp", "Oak table"] and read_file(page_file) is none

    program.type_text("aPine chest")
    for key in ["\x7f", "f", "\r"] {
      type_and_pause(program, alt(key))
      expect shows(program, "New item in Home") and shows(program, "Name Pine │")
    }

    type_and_pause(program, escape)
    expect not shows(program, "New item") and saved_names() == ["Lamp", "Oak table"]
  })
}

test "Alt and a key runs no command, and answers no question" with scenarios {
  scenarios.run(main, autostart: false, () => {
    program = open()
    type_and_pause(program, "aLamp\t10\r{alt("s")}{alt("q")}")
    expect read_file(page_file) is none
    press(program, "x", "Remove Lamp?")
    type_and_pause(program, alt("y"))
    expect shows(program, "Remove Lamp?")
    program.type_text("n")
    quit(program)
    expect saved_names() == ["Lamp"]
  })
}

// Every ASCII key, Esc and those with Ctrl among them, and then the keys that send a sequence. Some
// terminals put Esc before that, and others put Alt inside it.
fn every_key_with_alt() -> List<Text> {
  var keys = List.filled_by(128, code => alt("{Char(u8(code))}")) + [alt("é")]
  for last in ["A", "B", "C", "D", "F", "H", "Z"] {
    keys.append([alt("\x1b[{last}"), alt("\x1bO{last}"), "\x1b[1;3{last}"])
  }

  for number in 1..=6 { keys.append([alt("\x1b[{number}~"), "\x1b[{number};3~"]) }
  keys
}

test "no key with Alt changes any screen or any file" with scenarios {
  set_time_limit(120s)

  // The cursor is in a blank field, where there's no word to move by or delete.
  (keys, title) = each(
    ("k", "Total loss"),
    ("aOak table\t", "New item"),
    ("R", "Receipt for"),
    ("w", "Who is listing?"),
    ("p", "Which place"),
    ("/", "Find"),
    ("x", "Remove Sofa?"),
    ("u", "Undo adding Sofa?"),
    ("d", "listed twice?"),
    ("D", "You kept both"),
    ("P", "What the insurer pays"),
    ("?", "Keys"),
    ("aLamp\rq", "Quit anyway?"),
  )
  scenarios.run(main, autostart: false, () => {
    (program, _) = open_with_twin()
    type_and_pause(program, "aSofa\raSofa\rdk{escape}")
    type_and_pause(program, "aSofa\r")
    if title == "Quit anyway?" { set_disk_fault(:full) }
    type_and_pause(program, keys)
    expect shows(program, title)
    (screen, saved) = (screen_of(program).runs(), read_file(list_file))
    culprit = every_key_with_alt().first_where(key => {
      type_and_pause(program, key)
      screen_of(program).runs() != screen or program.exit_code() is not none
    })

    expect culprit is none
    expect read_file(list_file) == saved and read_file(page_file) is none
  })
}

test "names that only look or read alike are marked, and are counted and saved as they were entered"
    with scenarios {
  names: List<Text> = [
    "Thermos™",
    "Thermos",
    "Łóżko",
    "Lozko",
    "\u{200e}Sam\u{200b}sung",
    "Samsung",
  ]
  scenarios.run(main, autostart: false, () => {
    program = open()
    for name in names { program.type_text("a\x1b[200~{name}\x1b[201~\t10\r") }
    press(program, "s", "Saved estimate.txt")
    expect shows(program, "Total loss 60.00") and shows(program, "3 possible duplicates")
    expect saved_names() == names
    expect csv.rows(read_file(sheet_file) else "", ',')[1..].map(row => row[0]) == names
  })
}
