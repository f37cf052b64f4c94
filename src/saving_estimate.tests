// What s writes, what it keeps of a file that was edited, and when an estimate is out of date.
import csv
import json
import system
import server/scenarios {
  main_host, power_loss, read_file, read_file_bytes, remove_file, set_disk_fault, wait, write_file,
}
import ./driver { Commands, clear, squeezed }
import ./duplicates
import ./estimate { Estimate }
import ./folder { Document }
import ./inventory { Inventory }
import ./report
import ./sample { household }
import ./sitting {
  list_file, open, open_with_twin, page_file, press, quit, saved_names, sheet_file, shows,
  type_and_pause,
}

test "s saves the estimate, and one that's out of date is pointed out" with scenarios {
  scenarios.run(main, autostart: false, () => {
    first = open()
    press(first, "aSofa\t1200\rs", "Saved estimate.txt and estimate.csv in claim")
    quit(first)
    expect read_file("claim/estimate.txt") is some(page) and page.contains("1,200.00")
    expect read_file("claim/estimate.csv") is some(sheet) and sheet.contains("Sofa")
    expect not first.terminal_output().contains("no longer matches")

    second = open()
    press(second, "aLamp\t40\r", "1,240.00")
    quit(second)
    expect second.terminal_output().contains("no longer matches")
  })
}

test "s writes both files from the list as it's saved" (commands: Commands) with scenarios {
  scenarios.run(main, autostart: false, () => {
    (program, _) = open_with_twin()
    program.type_text("s")
    for command in commands { type_and_pause(program, command.typed()) }

    // This leaves a possible duplicate, whatever came before.
    program.type_text("aPiano\raPiano\rsq")
    expect program.wait_for_exit(5s) == 0
    expect not program.terminal_output().contains("no longer matches")

    list = json.decode_saved<Inventory>(read_file(list_file) else "")
    (figures, suspects) = (Estimate.of(list), duplicates.find(list))
    page = read_file("claim/estimate.txt") else ""
    sheet = read_file("claim/estimate.csv") else ""
    expect page == report.page(list, figures, suspects) and page.contains("may be one thing")
    expect sheet == report.spreadsheet(list, figures, suspects)
    expect csv.rows(sheet, ',').count(row => row[0] == "Piano" and row[13].contains("duplicate"))
      == 2
  })
}

test "a spreadsheet that's left from half a save is pointed out" with scenarios {
  scenarios.run(main, autostart: false, () => {
    program = open()
    press(program, "aSofa\t1200\rs", "Saved estimate.txt")
    main_host().edit_disk(disk => disk.denied = ["claim/estimate.txt"])
    press(program, "aLamp\t40\rs", "The estimate wasn't saved")
    main_host().edit_disk(disk => disk.denied = [])

    // The page is right again, but the spreadsheet still claims for the lamp.
    press(program, "uy", "Undid adding Lamp")
    quit(program)
    expect read_file("claim/estimate.csv") is some(sheet) and sheet.contains("Lamp")
    expect program.terminal_output().contains("no longer matches")
  })
}

test "s says so if the estimate can't be saved" with scenarios {
  scenarios.run(main, autostart: false, () => {
    program = open()
    set_disk_fault(:full)
    press(program, "s", "The estimate wasn't saved")
    quit(program)
  })
}

test "a folder in the spreadsheet's place is reported, and the page is still saved" with scenarios {
  scenarios.run(main, autostart: false, () => {
    program = open()
    press(program, "aLamp\t10\r", "Total loss 10.00")
    write_file("{sheet_file}/notes.txt", "This makes the folder.")
    press(
      program,
      "s",
      "The estimate wasn't saved in full. estimate.csv wasn't replaced: it can't be read (it's a folder).",
    )
    expect read_file(page_file) is some(page) and page.contains("Lamp")
    quit(program)
    expect program.terminal_output().contains(
      "Can't tell whether the saved estimate is up to date: claim/estimate.csv: it's a folder"
    )
  })
}

test "a failing save doesn't hide that the estimate wasn't saved" with scenarios {
  scenarios.run(main, autostart: false, () => {
    program = open()
    set_disk_fault(:full)
    press(program, "aSofa\t1200\r", "Not saved")
    press(program, "s", "The estimate wasn't saved")
    expect shows(program, "Not saved")
  })
}

test "an estimate that's out of date is pointed out even if the list can't be saved"
    with scenarios {
  scenarios.run(main, autostart: false, () => {
    program = open()
    press(program, "aSofa\t1200\rs", "Saved estimate.txt")
    set_disk_fault(:full)
    press(program, "aLamp\t40\r", "Not saved")
    program.type_text(each("qy", "\x03"))
    expect program.wait_for_exit(5s) == 1 and program.terminal_output().contains(`"name": "Lamp"`)
    expect program.terminal_output().contains("no longer matches")
  })
}

test "s saves the three figures, and a receipt with its item" with scenarios {
  scenarios.run(main, autostart: false, () => {
    program = open()
    program.type_text("\te\t\t\t10\t\tyes\rnFurniture\rNAntiques\t\t\t\t\tno\r")
    press(program, "aClock\t1000\t3\rR950\t\tBlue folder\rmfurn\rs", "Saved estimate.txt")
    page = squeezed(read_file(page_file) else "")
    expect page.contains("Payable now 700.00 Due on receipts 250.00 Still held back 0.00")
    expect page.contains("Receipt: 1 of 1 replaced for 950.00 Receipt note: Blue folder")
    expect not page.contains("No deductible")
    clock = csv.rows(read_file(sheet_file) else "", ',')[1]
    expect clock[12..] == ["700.00", "", "1", "950.00", "Blue folder"]

    press(program, "R{clear}960\r", "replaced for 960.00")
    quit(program)
    expect program.terminal_output().contains("no longer matches")
  })
}

// Adds a line to a file by hand, and returns all that's then in it.
fn add_line(file: Str, line: Str) -> Text {
  edited = "{read_file(file) else ""}{line}\n"
  write_file(file, edited)
  edited
}

fn edited_copies() -> List<Text> {
  files = main_host().edit_disk(disk => disk.files.keys())
  files.filter(file => file.contains("estimate-edited")).sorted()
}

test "s keeps a spreadsheet that was edited, each time under the next number" with scenarios {
  scenarios.run(main, autostart: false, () => {
    first = open()
    press(first, "aSofa\t900\rs", "Saved estimate.txt")
    quit(first)
    with_receipt = add_line(sheet_file, "Receipt in the blue folder")

    second = open()
    press(second, "aLamp\t50\rs", "estimate-edited-1.csv")
    expect csv.rows(read_file(sheet_file) else "", ',')[1..].map(row => row[0]) == ["Sofa", "Lamp"]
    expect edited_copies() == ["claim/estimate-edited-1.csv"]

    with_photo = add_line(sheet_file, "Photo on Bo's phone")
    press(second, "s", "estimate-edited-2.csv")
    expect read_file("claim/estimate-edited-1.csv") == with_receipt
    expect read_file("claim/estimate-edited-2.csv") == with_photo
  })
}

test "an estimate that's as the program wrote it is replaced with no copy" with scenarios {
  scenarios.run(main, autostart: false, () => {
    first = open()
    press(first, "aSofa\t900\rsaLamp\t50\r", "Total loss 950.00")
    quit(first)

    second = open()
    press(second, "aRug\t200\rss", "Saved estimate.txt")
    quit(second)
    lines = (read_file(page_file) else "").lines().map(line => squeezed(line))
    expect lines.has("Claim estimate 1,150.00") and edited_copies() == []
  })
}

test "an edited file isn't replaced if the disk refuses its copy" with scenarios {
  scenarios.run(main, autostart: false, () => {
    program = open()
    press(program, "aSofa\t900\rs", "Saved estimate.txt")
    edited = add_line(page_file, "Ask about the curtains")
    main_host().edit_disk(disk => disk.denied = ["claim/estimate-edited-1.txt"])
    press(program, "aLamp\t50\rs", "estimate.txt wasn't replaced")
    expect read_file(page_file) == edited and edited_copies() == []
    expect read_file(sheet_file) is some(sheet) and sheet.contains("Lamp")
  })
}

test "an estimate that the program has no record of is kept" with scenarios {
  scenarios.run(main, autostart: false, () => {
    list = household()
    page = report.page(list, Estimate.of(list), [])
    write_file(list_file, folder.encode(list))
    write_file(page_file, page)
    press(open(), "aLamp\t50\rs", "estimate-edited-1.txt")
    expect read_file("claim/estimate-edited-1.txt") == page
  })
}

test "an edit that happens to leave an earlier estimate is kept" with scenarios {
  scenarios.run(main, autostart: false, () => {
    program = open()
    press(program, "aSofa\t900\rs", "Saved estimate.txt")
    without_lamp = read_file(sheet_file) else ""
    press(program, "aLamp\t50\rs", "Total loss 950.00")
    write_file(sheet_file, without_lamp)
    press(program, "s", "estimate-edited-1.csv")
    expect read_file("claim/estimate-edited-1.csv") == without_lamp
  })
}

test "an edit that arrives while the copy is being made isn't written over" with scenarios {
  scenarios.run(main, autostart: false, () => {
    program = open()
    press(program, "aSofa\t900\rs", "Saved estimate.txt")
    _ = add_line(page_file, "Ask about the curtains")
    set_disk_fault(:slow(2s))
    program.type_text("s")
    wait(1s)
    edited = add_line(page_file, "And the blinds")
    set_disk_fault(:ok)
    press(program, "", "estimate.txt wasn't replaced")
    expect read_file(page_file) == edited and shows(program, "estimate-edited-1.txt")
  })
}

test "a power cut or a failing disk never loses an edited estimate" with scenarios {
  scenarios.run(main, autostart: false, () => {
    program = open()
    press(program, "aSofa\t900\rs", "Saved estimate.txt")
    edited = add_line(sheet_file, "Receipt in the blue folder")
    simulate(() => {
      program.type_text("ss")
      wait(3s)
    })

    power_loss()
    expect read_file(sheet_file) == edited or read_file("claim/estimate-edited-1.csv") == edited
  })
}

test "a narrow window has all that s has to say" with scenarios {
  scenarios.run(main, autostart: false, () => {
    for file in [page_file, sheet_file] { write_file(file, "Notes") }
    program = open()
    program.resize(60, 24)
    set_disk_fault(:full)
    program.type_text("s")
    wait(1s)
    reason = "a copy of it can't be kept ({system.FsError.full})."
    expect shows(program, "estimate.csv wasn't replaced: {reason}", 60)
    set_disk_fault(:ok)
    program.type_text("s")
    wait(1s)
    expect shows(
      program,
      "estimate-edited-1.txt and estimate-edited-1.csv. Saved estimate.txt and estimate.csv in claim",
      60,
    )
  })
}

fn Document.file(self) -> Text { "claim/{@file_name}" }

fn Document.next_copy(self, copies: Map<Text, List<u8>>) -> Text {
  "claim/estimate-edited-{copies.keys().count(file => file.ends_with(@extension)) + 1}.{@extension}"
}

// What can happen between one s and the next. A fault lasts for that s alone.
type Mishap =
  | edit_by_hand(Document, List<u8>)
  | delete(Document)
  | deny_file(Document)
  | deny_copy(Document)
  | add_item
  | restart

type Round = List<Mishap> where it.size <= 3
type Rounds = List<Round> where it.size <= 5

test "whatever happens between saves, s copies each edit once, and nothing else" (rounds: Rounds)
    with scenarios {
  scenarios.run(main, autostart: false, () => {
    var program = open(), edits = Map<Document, List<u8>>(), copies = Map<Text, List<u8>>()
    for round in rounds {
      var denied = List<Text>()
      for mishap in round {
        match mishap {
          :edit_by_hand(document, note) => {
            edits[document] = concat([read_file_bytes(document.file()) else [], note, "\n"])
            write_file(document.file(), edits[document])
          }
          :delete(document) => {
            _ = edits.swap_remove(document)
            if read_file_bytes(document.file()) is not none { remove_file(document.file()) }
          }
          :deny_file(document) => denied.push(document.file())
          :deny_copy(document) => denied.push(document.next_copy(copies))
          :add_item => press(program, "aLamp\t50\r", "Lamp")
          :restart => {
            quit(program)
            program = open()
          }
        }
      }

      main_host().edit_disk(disk => disk.denied = denied)
      program.type_text("s")
      wait(1s)
      main_host().edit_disk(disk => disk.denied = [])
      for document in Document.all {
        copy_file = document.next_copy(copies)
        is_refused = denied.has(document.file()) or (edits.has(document) and denied.has(copy_file))
        expect shows(program, "{document.file_name} wasn't replaced") == is_refused
        if not is_refused and edits.swap_remove(document) is some(edited) {
          copies[copy_file] = edited
          expect shows(program, copy_file.trim_prefix("claim/"))
        }

        if edits.get(document) is some(edited) { expect read_file_bytes(document.file()) == edited }
        if not is_refused {
          expect (read_file(document.file()) else "").contains("Lamp")
            == not saved_names().is_empty()
        }
      }

      expect edited_copies() == copies.keys().sorted()
      for file, edited in copies { expect read_file_bytes(file) == edited }
    }
  })
}
