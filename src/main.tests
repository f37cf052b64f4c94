// These tests run the real main on a simulated machine, with a terminal and a disk.
import csv
import json
import system
import server/scenarios {
  HostProcess, becomes_true, main_host, power_loss, read_file, read_file_bytes, remove_file,
  run_command, set_disk_fault, start_command, wait, write_file,
}
import ./driver { Command, Commands, Driver, clear, escape, squeezed }
import ./folder { Document }
import ./inventory { Inventory }
import ./sample { by, household }
import ./sitting {
  list_file, open, open_with_twin, page_file, press, quit, saved_names, screen_of, sheet_file,
  shows, type_and_pause,
}

fn expect_terminal_put_back(program: HostProcess) {
  expect program.terminal_output().contains("\x1b[?1049l")
}

test "a saved list is opened, q quits, and the terminal is put back" with scenarios {
  scenarios.run(main, autostart: false, () => {
    write_file("ours/inventory.json", folder.encode(household()))
    program = open("ours")
    press(program, "\t", "Valuables")
    expect shows(program, "Claim estimate 3,960.00")
    quit(program)
    expect_terminal_put_back(program)
  })
}

test "Ctrl-C isn't a success" with scenarios {
  scenarios.run(main, autostart: false, () => {
    program = open()
    program.type_text("\x03")
    expect program.wait_for_exit(5s) == 130
  })
}

test "the terminal is put back after SIGTERM" with scenarios {
  scenarios.run(main, autostart: false, () => {
    program = open()
    program.signal(:term)
    expect program.wait_for_exit(5s) == 143
    expect_terminal_put_back(program)
  })
}

test "it says so if there's no terminal" with scenarios {
  scenarios.run(main, autostart: false, () => {
    result = run_command("")
    expect result.exit_code == 1 and result.stderr.contains("can't use the terminal")
  })
}

test "a file that isn't a list is left alone" with scenarios {
  scenarios.run(main, autostart: false, () => {
    write_file(list_file, "shopping list")
    program = start_command("", has_terminal: true)
    expect program.wait_for_exit(5s) == 1 and read_file(list_file) == "shopping list"
    expect program.terminal_output().contains("isn't a valid list")
  })
}

test "two relatives can't have one folder open at once" with scenarios {
  scenarios.run(main, autostart: false, () => {
    first = open()
    second = start_command("", has_terminal: true)
    expect second.wait_for_exit(5s) == 1 and second.terminal_output().contains("already open")
    quit(first)
    quit(open())
  })
}

fn expect_saved_after(command: Command, program: HostProcess, edit twin: Driver) {
  program.type_text(command.typed())
  twin.press(command.typed())
  wait(1s)
  expect read_file(list_file) == folder.encode(twin.app.list)
}

test "every kind of change is saved at once, down to the last undo and the last redo"
    with scenarios {
  scenarios.run(main, autostart: false, () => {
    var (program, twin) = open_with_twin()
    changes: List<Command> = [
      :add_heading,
      :rename,
      :move,
      :add_item,
      :rename,
      :categorize,
      :receipt,
      :move,
      :remove_suspect,
      :add_item,
      :add_item,
      :keep_suspects,
      :reopen,
      :remove,
      :move_some,
    ]
    for command in changes + changes.map(_ => Command.undo) + changes.map(_ => Command.redo) {
      before = read_file(list_file)
      expect_saved_after(command, program, edit twin)
      expect read_file(list_file) != before
    }
  })
}

test "whatever is done, the file holds the list that's on the screen" (commands: Commands)
    with scenarios {
  scenarios.run(main, autostart: false, () => {
    var (program, twin) = open_with_twin()
    for command in commands { expect_saved_after(command, program, edit twin) }
  })
}

test "what was typed outlasts a kill" with scenarios {
  scenarios.run(main, autostart: false, () => {
    first = open()
    press(first, "nLounge\raSofa\t1200\r", "Total loss 1,200.00")
    first.signal(:kill)
    _ = first.wait_for_exit(5s)
    second = open()
    expect shows(second, "Sofa") and shows(second, "Total loss 1,200.00")
    quit(second)
  })
}

test "a failing save is shown, and tried again until it works" with scenarios {
  scenarios.run(main, autostart: false, () => {
    program = open()
    set_disk_fault(:full)
    press(program, "aSofa\r", "Not saved")
    press(program, "aLamp\rq", "Quit anyway?")
    program.type_text("n")
    set_disk_fault(:ok)
    expect becomes_true(5s, () => not shows(program, "Not saved"))
    expect saved_names() == ["Sofa", "Lamp"]
    quit(program)
  })
}

test "a list that can't be saved is printed at the end" with scenarios {
  scenarios.run(main, autostart: false, () => {
    program = open()
    set_disk_fault(:full)
    press(program, "aSofa\r", "Not saved")
    program.type_text("qy")
    expect program.wait_for_exit(5s) == 1 and program.terminal_output().contains(`"name": "Sofa"`)
  })
}

test "Ctrl-C or a signal also prints a list that can't be saved" with scenarios {
  scenarios.run(main, autostart: false, () => {
    program = open()
    set_disk_fault(:full)
    press(program, "aSofa\r", "Not saved")
    if each(true, false) { program.type_text("\x03") } else { program.signal(:term) }
    expect program.wait_for_exit(5s) != 0 and program.terminal_output().contains(`"name": "Sofa"`)
  })
}

test "s saves the estimate, and one that's out of date is pointed out" with scenarios {
  scenarios.run(main, autostart: false, () => {
    first = open()
    press(first, "aSofa\t1200\rs", "Saved estimate.txt and estimate.csv in claim")
    quit(first)
    expect read_file("claim/estimate.txt") is some(page) and page.contains("1,200.00")
    expect read_file("claim/estimate.csv") is some(sheet) and sheet.contains("Sofa")
    expect not first.terminal_output().contains("no longer matches")

    second = open()
    press(second, "aLamp\t40\r", "1,240.00")
    quit(second)
    expect second.terminal_output().contains("no longer matches")
  })
}

test "s writes both files from the list as it's saved" (commands: Commands) with scenarios {
  scenarios.run(main, autostart: false, () => {
    (program, _) = open_with_twin()
    program.type_text("s")
    for command in commands { type_and_pause(program, command.typed()) }

    // This leaves a possible duplicate, whatever came before.
    program.type_text("aPiano\raPiano\rsq")
    expect program.wait_for_exit(5s) == 0
    expect not program.terminal_output().contains("no longer matches")

    list = json.decode_saved<Inventory>(read_file(list_file) else "")
    (figures, suspects) = (Estimate.of(list), duplicates.find(list))
    page = read_file("claim/estimate.txt") else ""
    sheet = read_file("claim/estimate.csv") else ""
    expect page == report.page(list, figures, suspects) and page.contains("may be one thing")
    expect sheet == report.spreadsheet(list, figures, suspects)
    expect csv.rows(sheet, ',').count(row => row[0] == "Piano" and row[13].contains("duplicate"))
      == 2
  })
}

test "a spreadsheet that's left from half a save is pointed out" with scenarios {
  scenarios.run(main, autostart: false, () => {
    program = open()
    press(program, "aSofa\t1200\rs", "Saved estimate.txt")
    main_host().edit_disk(disk => disk.denied = ["claim/estimate.txt"])
    press(program, "aLamp\t40\rs", "The estimate wasn't saved")
    main_host().edit_disk(disk => disk.denied = [])

    // The page is right again, but the spreadsheet still claims for the lamp.
    press(program, "uy", "Undid adding Lamp")
    quit(program)
    expect read_file("claim/estimate.csv") is some(sheet) and sheet.contains("Lamp")
    expect program.terminal_output().contains("no longer matches")
  })
}

test "it says so if the estimate can't be saved" with scenarios {
  scenarios.run(main, autostart: false, () => {
    program = open()
    set_disk_fault(:full)
    press(program, "s", "The estimate wasn't saved")
    quit(program)
  })
}

test "a power cut or a failing disk never damages the list" with scenarios {
  scenarios.run(main, autostart: false, () => {
    first = open()
    press(first, "aSofa\t1200\r", "Total loss 1,200.00")
    simulate(() => {
      first.type_text("aLamp\raRug\r")
      wait(3s)
    })

    power_loss()
    names = saved_names()
    expect names.size >= 1 and "Sofa Lamp Rug".starts_with(names.join(" "))
  })
}

test "a panic while saving doesn't take back what was typed" with scenarios {
  scenarios.run(main, autostart: false, () => {
    first = open()
    press(first, "aSofa\t1200\r", "Total loss 1,200.00")
    simulate(replay: "task_panic(Disk.publish, 1)", () => {
      first.type_text("aLamp\raRug\r")
      wait(3s)
    })

    expect saved_names() == ["Sofa", "Lamp", "Rug"]
  })
}

test "a failing save doesn't hide that the estimate wasn't saved" with scenarios {
  scenarios.run(main, autostart: false, () => {
    program = open()
    set_disk_fault(:full)
    press(program, "aSofa\t1200\r", "Not saved")
    press(program, "s", "The estimate wasn't saved")
    expect shows(program, "Not saved")
  })
}

test "an estimate that's out of date is pointed out even if the list can't be saved"
    with scenarios {
  scenarios.run(main, autostart: false, () => {
    program = open()
    press(program, "aSofa\t1200\rs", "Saved estimate.txt")
    set_disk_fault(:full)
    press(program, "aLamp\t40\r", "Not saved")
    program.type_text(each("qy", "\x03"))
    expect program.wait_for_exit(5s) == 1 and program.terminal_output().contains(`"name": "Lamp"`)
    expect program.terminal_output().contains("no longer matches")
  })
}

// Adds a line to a file by hand, and returns all that's then in it.
fn add_line(file: Str, line: Str) -> Text {
  edited = "{read_file(file) else ""}{line}\n"
  write_file(file, edited)
  edited
}

fn edited_copies() -> List<Text> {
  files = main_host().edit_disk(disk => disk.files.keys())
  files.filter(file => file.contains("estimate-edited")).sorted()
}

test "s keeps a spreadsheet that was edited, each time under the next number" with scenarios {
  scenarios.run(main, autostart: false, () => {
    first = open()
    press(first, "aSofa\t900\rs", "Saved estimate.txt")
    quit(first)
    with_receipt = add_line(sheet_file, "Receipt in the blue folder")

    second = open()
    press(second, "aLamp\t50\rs", "estimate-edited-1.csv")
    expect csv.rows(read_file(sheet_file) else "", ',')[1..].map(row => row[0]) == ["Sofa", "Lamp"]
    expect edited_copies() == ["claim/estimate-edited-1.csv"]

    with_photo = add_line(sheet_file, "Photo on Bo's phone")
    press(second, "s", "estimate-edited-2.csv")
    expect read_file("claim/estimate-edited-1.csv") == with_receipt
    expect read_file("claim/estimate-edited-2.csv") == with_photo
  })
}

test "an estimate that's as the program wrote it is replaced with no copy" with scenarios {
  scenarios.run(main, autostart: false, () => {
    first = open()
    press(first, "aSofa\t900\rsaLamp\t50\r", "Total loss 950.00")
    quit(first)

    second = open()
    press(second, "aRug\t200\rss", "Saved estimate.txt")
    quit(second)
    lines = (read_file(page_file) else "").lines().map(line => squeezed(line))
    expect lines.has("Claim estimate 1,150.00") and edited_copies() == []
  })
}

test "an edited file isn't replaced if the disk refuses its copy" with scenarios {
  scenarios.run(main, autostart: false, () => {
    program = open()
    press(program, "aSofa\t900\rs", "Saved estimate.txt")
    edited = add_line(page_file, "Ask about the curtains")
    main_host().edit_disk(disk => disk.denied = ["claim/estimate-edited-1.txt"])
    press(program, "aLamp\t50\rs", "estimate.txt wasn't replaced")
    expect read_file(page_file) == edited and edited_copies() == []
    expect read_file(sheet_file) is some(sheet) and sheet.contains("Lamp")
  })
}

test "an estimate that the program has no record of is kept" with scenarios {
  scenarios.run(main, autostart: false, () => {
    list = household()
    page = report.page(list, Estimate.of(list), [])
    write_file(list_file, folder.encode(list))
    write_file(page_file, page)
    press(open(), "aLamp\t50\rs", "estimate-edited-1.txt")
    expect read_file("claim/estimate-edited-1.txt") == page
  })
}

test "an edit that happens to leave an earlier estimate is kept too" with scenarios {
  scenarios.run(main, autostart: false, () => {
    program = open()
    press(program, "aSofa\t900\rs", "Saved estimate.txt")
    without_lamp = read_file(sheet_file) else ""
    press(program, "aLamp\t50\rs", "Total loss 950.00")
    write_file(sheet_file, without_lamp)
    press(program, "s", "estimate-edited-1.csv")
    expect read_file("claim/estimate-edited-1.csv") == without_lamp
  })
}

test "an edit that arrives while the copy is being made isn't written over" with scenarios {
  scenarios.run(main, autostart: false, () => {
    program = open()
    press(program, "aSofa\t900\rs", "Saved estimate.txt")
    _ = add_line(page_file, "Ask about the curtains")
    set_disk_fault(:slow(2s))
    program.type_text("s")
    wait(1s)
    edited = add_line(page_file, "And the blinds")
    set_disk_fault(:ok)
    press(program, "", "estimate.txt wasn't replaced")
    expect read_file(page_file) == edited and shows(program, "estimate-edited-1.txt")
  })
}

test "a power cut or a failing disk never loses an edited estimate" with scenarios {
  scenarios.run(main, autostart: false, () => {
    program = open()
    press(program, "aSofa\t900\rs", "Saved estimate.txt")
    edited = add_line(sheet_file, "Receipt in the blue folder")
    simulate(() => {
      program.type_text("ss")
      wait(3s)
    })

    power_loss()
    expect read_file(sheet_file) == edited or read_file("claim/estimate-edited-1.csv") == edited
  })
}

test "a narrow window has all that s has to say" with scenarios {
  scenarios.run(main, autostart: false, () => {
    for file in [page_file, sheet_file] { write_file(file, "Notes") }
    program = open()
    program.resize(60, 24)
    set_disk_fault(:full)
    program.type_text("s")
    wait(1s)
    reason = "a copy of it can't be kept ({system.FsError.full})."
    expect shows(program, "estimate.csv wasn't replaced: {reason}", 60)
    set_disk_fault(:ok)
    program.type_text("s")
    wait(1s)
    expect shows(
      program,
      "estimate-edited-1.txt and estimate-edited-1.csv. Saved estimate.txt and estimate.csv in claim",
      60,
    )
  })
}

fn Document.file(self) -> Text { "claim/{@file_name}" }

fn Document.next_copy(self, copies: Map<Text, List<u8>>) -> Text {
  "claim/estimate-edited-{copies.keys().count(file => file.ends_with(@extension)) + 1}.{@extension}"
}

// What can happen between one s and the next. A fault lasts for that s alone.
type Mishap =
  | edit_by_hand(Document, List<u8>)
  | delete(Document)
  | deny_file(Document)
  | deny_copy(Document)
  | add_item
  | restart

type Round = List<Mishap> where it.size <= 3
type Rounds = List<Round> where it.size <= 5

test "whatever happens between saves, s copies each edit once, and nothing else" (rounds: Rounds)
    with scenarios {
  scenarios.run(main, autostart: false, () => {
    var program = open(), edits = Map<Document, List<u8>>(), copies = Map<Text, List<u8>>()
    for round in rounds {
      var denied = List<Text>()
      for mishap in round {
        match mishap {
          :edit_by_hand(document, note) => {
            edits[document] = concat([read_file_bytes(document.file()) else [], note, "\n"])
            write_file(document.file(), edits[document])
          }
          :delete(document) => {
            _ = edits.swap_remove(document)
            if read_file_bytes(document.file()) is not none { remove_file(document.file()) }
          }
          :deny_file(document) => denied.push(document.file())
          :deny_copy(document) => denied.push(document.next_copy(copies))
          :add_item => press(program, "aLamp\t50\r", "Lamp")
          :restart => {
            quit(program)
            program = open()
          }
        }
      }

      main_host().edit_disk(disk => disk.denied = denied)
      program.type_text("s")
      wait(1s)
      main_host().edit_disk(disk => disk.denied = [])
      for document in Document.all {
        copy_file = document.next_copy(copies)
        is_refused = denied.has(document.file()) or (edits.has(document) and denied.has(copy_file))
        expect shows(program, "{document.file_name} wasn't replaced") == is_refused
        if not is_refused and edits.swap_remove(document) is some(edited) {
          copies[copy_file] = edited
          expect shows(program, copy_file.trim_prefix("claim/"))
        }

        if edits.get(document) is some(edited) { expect read_file_bytes(document.file()) == edited }
        if not is_refused {
          expect (read_file(document.file()) else "").contains("Lamp")
            == not saved_names().is_empty()
        }
      }

      expect edited_copies() == copies.keys().sorted()
      for file, edited in copies { expect read_file_bytes(file) == edited }
    }
  })
}

test "a pair that was kept can be reopened after a restart" with scenarios {
  scenarios.run(main, autostart: false, () => {
    first = open()
    press(first, "aSofa\t900\rwBo\raCouch\t950\rdk", "No possible duplicates")
    quit(first)

    second = open()
    press(second, "D", "listed by Ann")
    expect shows(second, "listed by Bo")
    press(second, "o", "Sofa duplicate?")
    expect shows(second, "Couch duplicate?") and shows(second, "Total loss 1,850.00")
    expect duplicates.find(json.decode_saved<Inventory>(read_file(list_file) else "")).size == 1
    press(second, "d", "Is this one thing, listed twice? (1 of 1)")

    type_and_pause(second, escape)
    press(second, "u", "Undid")
    expect not shows(second, "duplicate?")
    press(second, "D", "listed by Bo")
    type_and_pause(second, escape)
    press(second, "/couch\rxyD", "no pair to show")
  })
}

// The next three are what the program wrote before it knew of deductibles and receipts.
const earlier_list = `{"places":{"headings":[{"id":1,"depth":0,"name":"Home"}]},`
  + `"categories":{"headings":[{"id":1,"depth":0,"name":"Whole policy"},`
  + `{"id":2,"depth":1,"name":"Jewelry"}]},"terms":[[1,{"each_item":{"yearly_allowance":10.00}}],`
  + `[2,{"limit":1000.00,"each_item":{"item_limit":1500.00}}]],"items":[{"id":1,"details":`
  + `{"name":"Ring","listed_by":"Ann","note":"","facts":{"quantity":1,"price":2500.00,"age":24}},`
  + `"place":1,"category":2}],"told_apart":[]}`

const earlier_page = """
  CLAIM ESTIMATE
  ================================================================================
  Cost new of 1 item                                                      2,500.00
  Allowances for age                                                       -500.00
  Total loss                                                              2,000.00
    Over the item limit: Ring                                              -500.00
    Over the limit of 1,000.00: Jewelry                                    -500.00
  Claim estimate                                                          1,000.00

  This is an estimate from the figures entered. No deductible has been taken off.

  ITEMS BY CATEGORY, WITH WHAT CAN BE CLAIMED
  ================================================================================
  [Whole policy]                                                          1,000.00
    No limit of its own; age takes 10% a year
    Loss 2,000.00, less 1,000.00 over inner limits = 1,000.00

    [Jewelry]                                                             1,000.00
      Limit 1,000.00; 1,500.00 an item; age takes 10% a year
      Loss 2,000.00, less 500.00 over inner limits, less 500.00 over its limit =
      1,000.00

      - Ring                                                              1,500.00
        2y old, listed by Ann in Home
        2,500.00 new, less 500.00 for age (2y at 10% a year) = 2,000.00, held to
        1,500.00 by the limit of 1,500.00 an item

  LOSS BY ROOM, BEFORE LIMITS
  ================================================================================
  [Home]                                                                  2,000.00
    - Ring                                                                2,000.00

  """

const earlier_sheet = "\u{feff}Item,Category,Place,Listed by,Note,Quantity,Price new,Age,Cost new,"
  + "Allowance for age,Loss,Over limit,Estimate,To check\r\n"
  + "Ring,Jewelry,Home,Ann,,1,2500.00,2y,2500.00,500.00,2000.00,500.00,1500.00,\r\n"
  + "\"Over the limit of 1,000.00\",Jewelry,,,,,,,,,,500.00,\"-500.00\",\"\"\r\n"

test "a list from before receipts has the same figures, and the same estimate" with scenarios {
  scenarios.run(main, autostart: false, () => {
    write_file(list_file, earlier_list)
    write_file(page_file, earlier_page)
    write_file(sheet_file, earlier_sheet)
    first = open()
    expect shows(first, "Total loss 2,000.00 Over limits 1,000.00 Claim estimate 1,000.00")
    press(first, "P", "Payable now 1,000.00")
    expect shows(first, "Due on receipts 0.00") and shows(first, "Still held back 0.00")
    first.type_text("P")
    quit(first)
    expect not first.terminal_output().contains("no longer matches")

    for file in [page_file, sheet_file] { remove_file(file) }
    press(open(), "s", "Saved estimate.txt")
    expect read_file(page_file) == earlier_page and read_file(sheet_file) == earlier_sheet
  })
}

test "the deductible, the terms and a receipt are all there after a restart" with scenarios {
  scenarios.run(main, autostart: false, () => {
    first = open()
    press(first, "\te\t\t\t10\t\tyes\t500\raSofa\t2000\t4\rR1700\r", "Claim estimate 1,200.00")
    quit(first)

    second = open()
    press(second, "P", "Deductible 500.00")
    expect shows(second, "Payable now 700.00") and shows(second, "Due on receipts 500.00")
    expect shows(second, "Still held back 0.00")
  })
}

test "s saves the three figures, and a receipt with its item" with scenarios {
  scenarios.run(main, autostart: false, () => {
    program = open()
    program.type_text("\te\t\t\t10\t\tyes\rnFurniture\rNAntiques\t\t\t\t\tno\r")
    press(program, "aClock\t1000\t3\rR950\t\tBlue folder\rmfurn\rs", "Saved estimate.txt")
    page = squeezed(read_file(page_file) else "")
    expect page.contains("Payable now 700.00 Due on receipts 250.00 Still held back 0.00")
    expect page.contains("Receipt: 1 of 1 replaced for 950.00 Receipt note: Blue folder")
    expect not page.contains("No deductible")
    clock = csv.rows(read_file(sheet_file) else "", ',')[1]
    expect clock[12..] == ["700.00", "", "1", "950.00", "Blue folder"]

    press(program, "R{clear}960\r", "replaced for 960.00")
    quit(program)
    expect program.terminal_output().contains("no longer matches")
  })
}

test "both parts of an item are in the spreadsheet, and are there after a restart" with scenarios {
  scenarios.run(main, autostart: false, () => {
    first = open()
    first.type_text("\te\t\t\t10\t\tyes\rnFurniture\r\tnKitchen\rNDining room\r")
    press(first, "aChair\t100\t2\t6\tOak\rcfurn\rM2\rkitchen\rs", "Saved estimate.txt")
    quit(first)
    expect csv.rows(read_file(sheet_file) else "", ',')[1..].map(row => row[..6].join(", "))
      == ["Chair, Furniture, Dining room, Ann, Oak, 4", "Chair, Furniture, Kitchen, Ann, Oak, 2"]

    second = open()
    expect shows(second, "Kitchen 160.00 Chair ×2") and shows(second, "Dining room 320.00 Chair ×4")
    press(second, "D", "You kept both of these (1 of 1)")
  })
}

// A terminal sends Alt and a key as Esc and that key together.
fn alt(key: Str) -> Text { escape + key }

test "Alt and a key leaves a form open, with what was typed" with scenarios {
  scenarios.run(main, autostart: false, () => {
    program = open()
    program.type_text("aLamp\t10\raOak table\t1200\t3\t\tFrom Grandma")
    press(program, "{alt("b")}sturdy \r", "Total loss 1,210.00")
    expect shows(program, "Oak table (From sturdy Grandma)")
    expect saved_names() == ["Lamp", "Oak table"] and read_file(page_file) is none

    program.type_text("aPine chest")
    for key in ["\x7f", "f", "\r"] {
      type_and_pause(program, alt(key))
      expect shows(program, "New item in Home") and shows(program, "Name Pine │")
    }

    type_and_pause(program, escape)
    expect not shows(program, "New item") and saved_names() == ["Lamp", "Oak table"]
  })
}

test "Alt and a key runs no command, and answers no question" with scenarios {
  scenarios.run(main, autostart: false, () => {
    program = open()
    type_and_pause(program, "aLamp\t10\r{alt("s")}{alt("q")}")
    expect read_file(page_file) is none
    press(program, "x", "Remove Lamp?")
    type_and_pause(program, alt("y"))
    expect shows(program, "Remove Lamp?")
    program.type_text("n")
    quit(program)
    expect saved_names() == ["Lamp"]
  })
}

// Every ASCII key, Esc and those with Ctrl among them, and then the keys that send a sequence. Some
// terminals put Esc before that, and others put Alt inside it.
fn every_key_with_alt() -> List<Text> {
  var keys = List.filled_by(128, code => alt("{Char(u8(code))}")) + [alt("é")]
  for last in ["A", "B", "C", "D", "F", "H", "Z"] {
    keys.append([alt("\x1b[{last}"), alt("\x1bO{last}"), "\x1b[1;3{last}"])
  }

  for number in 1..=6 { keys.append([alt("\x1b[{number}~"), "\x1b[{number};3~"]) }
  keys
}

test "no key with Alt changes any screen or any file" with scenarios {
  set_time_limit(120s)

  // The cursor is in a blank field, where there's no word to move by or delete.
  (keys, title) = each(
    ("k", "Total loss"),
    ("aOak table\t", "New item"),
    ("R", "Receipt for"),
    ("w", "Who is listing?"),
    ("p", "Which place"),
    ("/", "Find"),
    ("x", "Remove Sofa?"),
    ("u", "Undo adding Sofa?"),
    ("d", "listed twice?"),
    ("D", "You kept both"),
    ("P", "What the insurer pays"),
    ("?", "Keys"),
    ("aLamp\rq", "Quit anyway?"),
  )
  scenarios.run(main, autostart: false, () => {
    (program, _) = open_with_twin()
    type_and_pause(program, "aSofa\raSofa\rdk{escape}")
    type_and_pause(program, "aSofa\r")
    if title == "Quit anyway?" { set_disk_fault(:full) }
    type_and_pause(program, keys)
    expect shows(program, title)
    (screen, saved) = (screen_of(program).runs(), read_file(list_file))
    culprit = every_key_with_alt().first_where(key => {
      type_and_pause(program, key)
      screen_of(program).runs() != screen or program.exit_code() is not none
    })

    expect culprit is none
    expect read_file(list_file) == saved and read_file(page_file) is none
  })
}

test "names that only look or read alike are marked, and are counted and saved as they were entered"
    with scenarios {
  names: List<Text> = [
    "Thermos™",
    "Thermos",
    "Łóżko",
    "Lozko",
    "\u{200e}Sam\u{200b}sung",
    "Samsung",
  ]
  scenarios.run(main, autostart: false, () => {
    program = open()
    for name in names { program.type_text("a\x1b[200~{name}\x1b[201~\t10\r") }
    press(program, "s", "Saved estimate.txt")
    expect shows(program, "Total loss 60.00") and shows(program, "3 possible duplicates")
    expect saved_names() == names
    expect csv.rows(read_file(sheet_file) else "", ',')[1..].map(row => row[0]) == names
  })
}
