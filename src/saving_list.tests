// The list is saved as it changes, whatever the disk does, and opens again as it was.
import server/scenarios {
  HostProcess, becomes_true, power_loss, read_file, remove_file, set_disk_fault, wait, write_file,
}
import ./driver { Command, Commands, Driver }
import ./folder
import ./sitting {
  list_file, open, open_with_twin, page_file, press, quit, saved_names, sheet_file, shows,
}

fn expect_saved_after(command: Command, program: HostProcess, edit twin: Driver) {
  program.type_text(command.typed())
  twin.press(command.typed())
  wait(1s)
  expect read_file(list_file) == folder.encode(twin.app.list)
}

test "every kind of change is saved at once, down to the last undo and the last redo"
    with scenarios {
  scenarios.run(main, autostart: false, () => {
    var (program, twin) = open_with_twin()
    changes: List<Command> = [
      :add_heading,
      :rename,
      :move,
      :add_item,
      :rename,
      :categorize,
      :receipt,
      :move,
      :remove_suspect,
      :add_item,
      :add_item,
      :keep_suspects,
      :reopen,
      :remove,
      :move_some,
    ]
    for command in changes + changes.map(_ => Command.undo) + changes.map(_ => Command.redo) {
      before = read_file(list_file)
      expect_saved_after(command, program, edit twin)
      expect read_file(list_file) != before
    }
  })
}

test "whatever is done, the file holds the list that's on the screen" (commands: Commands)
    with scenarios {
  scenarios.run(main, autostart: false, () => {
    var (program, twin) = open_with_twin()
    for command in commands { expect_saved_after(command, program, edit twin) }
  })
}

test "what was typed outlasts a kill" with scenarios {
  scenarios.run(main, autostart: false, () => {
    first = open()
    press(first, "nLounge\raSofa\t1200\r", "Total loss 1,200.00")
    first.signal(:kill)
    _ = first.wait_for_exit(5s)
    second = open()
    expect shows(second, "Sofa") and shows(second, "Total loss 1,200.00")
    quit(second)
  })
}

test "a failing save is shown, and tried again until it works" with scenarios {
  scenarios.run(main, autostart: false, () => {
    program = open()
    set_disk_fault(:full)
    press(program, "aSofa\r", "Not saved")
    press(program, "aLamp\rq", "Quit anyway?")
    program.type_text("n")
    set_disk_fault(:ok)
    expect becomes_true(5s, () => not shows(program, "Not saved"))
    expect saved_names() == ["Sofa", "Lamp"]
    quit(program)
  })
}

test "a list that can't be saved is printed at the end" with scenarios {
  scenarios.run(main, autostart: false, () => {
    program = open()
    set_disk_fault(:full)
    press(program, "aSofa\r", "Not saved")
    program.type_text("qy")
    expect program.wait_for_exit(5s) == 1 and program.terminal_output().contains(`"name": "Sofa"`)
  })
}

test "Ctrl-C or a signal prints a list that can't be saved" with scenarios {
  scenarios.run(main, autostart: false, () => {
    program = open()
    set_disk_fault(:full)
    press(program, "aSofa\r", "Not saved")
    if each(true, false) { program.type_text("\x03") } else { program.signal(:term) }
    expect program.wait_for_exit(5s) != 0 and program.terminal_output().contains(`"name": "Sofa"`)
  })
}

test "a power cut or a failing disk never damages the list" with scenarios {
  scenarios.run(main, autostart: false, () => {
    first = open()
    press(first, "aSofa\t1200\r", "Total loss 1,200.00")
    simulate(() => {
      first.type_text("aLamp\raRug\r")
      wait(3s)
    })

    power_loss()
    names = saved_names()
    expect names.size >= 1 and "Sofa Lamp Rug".starts_with(names.join(" "))
  })
}

test "a panic while saving doesn't take back what was typed" with scenarios {
  scenarios.run(main, autostart: false, () => {
    first = open()
    press(first, "aSofa\t1200\r", "Total loss 1,200.00")
    simulate(replay: "task_panic(Disk.publish, 1)", () => {
      first.type_text("aLamp\raRug\r")
      wait(3s)
    })

    expect saved_names() == ["Sofa", "Lamp", "Rug"]
  })
}

test "the deductible, the terms and a receipt are all there after a restart" with scenarios {
  scenarios.run(main, autostart: false, () => {
    first = open()
    press(first, "\te\t\t\t10\t\tyes\t500\raSofa\t2000\t4\rR1700\r", "Claim estimate 1,200.00")
    quit(first)

    second = open()
    press(second, "P", "Deductible 500.00")
    expect shows(second, "Payable now 700.00") and shows(second, "Due on receipts 500.00")
    expect shows(second, "Still held back 0.00")
  })
}

// The next three are what the program wrote before it knew of deductibles and receipts.
const earlier_list = `{"places":{"headings":[{"id":1,"depth":0,"name":"Home"}]},`
  + `"categories":{"headings":[{"id":1,"depth":0,"name":"Whole policy"},`
  + `{"id":2,"depth":1,"name":"Jewelry"}]},"terms":[[1,{"each_item":{"yearly_allowance":10.00}}],`
  + `[2,{"limit":1000.00,"each_item":{"item_limit":1500.00}}]],"items":[{"id":1,"details":`
  + `{"name":"Ring","listed_by":"Ann","note":"","facts":{"quantity":1,"price":2500.00,"age":24}},`
  + `"place":1,"category":2}],"told_apart":[]}`

const earlier_page = """
  CLAIM ESTIMATE
  ================================================================================
  Cost new of 1 item                                                      2,500.00
  Allowances for age                                                       -500.00
  Total loss                                                              2,000.00
    Over the item limit: Ring                                              -500.00
    Over the limit of 1,000.00: Jewelry                                    -500.00
  Claim estimate                                                          1,000.00

  This is an estimate from the figures entered. No deductible has been taken off.

  ITEMS BY CATEGORY, WITH WHAT CAN BE CLAIMED
  ================================================================================
  [Whole policy]                                                          1,000.00
    No limit of its own; age takes 10% a year
    Loss 2,000.00, less 1,000.00 over inner limits = 1,000.00

    [Jewelry]                                                             1,000.00
      Limit 1,000.00; 1,500.00 an item; age takes 10% a year
      Loss 2,000.00, less 500.00 over inner limits, less 500.00 over its limit =
      1,000.00

      - Ring                                                              1,500.00
        2y old, listed by Ann in Home
        2,500.00 new, less 500.00 for age (2y at 10% a year) = 2,000.00, held to
        1,500.00 by the limit of 1,500.00 an item

  LOSS BY ROOM, BEFORE LIMITS
  ================================================================================
  [Home]                                                                  2,000.00
    - Ring                                                                2,000.00

  """

const earlier_sheet = "\u{feff}Item,Category,Place,Listed by,Note,Quantity,Price new,Age,Cost new,"
  + "Allowance for age,Loss,Over limit,Estimate,To check\r\n"
  + "Ring,Jewelry,Home,Ann,,1,2500.00,2y,2500.00,500.00,2000.00,500.00,1500.00,\r\n"
  + "\"Over the limit of 1,000.00\",Jewelry,,,,,,,,,,500.00,\"-500.00\",\"\"\r\n"

test "a list from before receipts has the same figures, and the same estimate" with scenarios {
  scenarios.run(main, autostart: false, () => {
    write_file(list_file, earlier_list)
    write_file(page_file, earlier_page)
    write_file(sheet_file, earlier_sheet)
    first = open()
    expect shows(first, "Total loss 2,000.00 Over limits 1,000.00 Claim estimate 1,000.00")
    press(first, "P", "Payable now 1,000.00")
    expect shows(first, "Due on receipts 0.00") and shows(first, "Still held back 0.00")
    first.type_text("P")
    quit(first)
    expect not first.terminal_output().contains("no longer matches")

    for file in [page_file, sheet_file] { remove_file(file) }
    press(open(), "s", "Saved estimate.txt")
    expect read_file(page_file) == earlier_page and read_file(sheet_file) == earlier_sheet
  })
}
