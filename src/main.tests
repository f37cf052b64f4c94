// How the program starts and ends.
import server/scenarios { HostProcess, read_file, run_command, start_command, write_file }
import ./folder
import ./sample { household }
import ./sitting { list_file, open, press, quit, shows }

fn expect_terminal_put_back(program: HostProcess) {
  expect program.terminal_output().contains("\x1b[?1049l")
}

test "a saved list is opened, q quits, and the terminal is put back" with scenarios {
  scenarios.run(main, autostart: false, () => {
    write_file("ours/inventory.json", folder.encode(household()))
    program = open("ours")
    press(program, "\t", "Valuables")
    expect shows(program, "Claim estimate 3,960.00")
    quit(program)
    expect_terminal_put_back(program)
  })
}

test "Ctrl-C isn't a success" with scenarios {
  scenarios.run(main, autostart: false, () => {
    program = open()
    program.type_text("\x03")
    expect program.wait_for_exit(5s) == 130
  })
}

test "the terminal is put back after SIGTERM" with scenarios {
  scenarios.run(main, autostart: false, () => {
    program = open()
    program.signal(:term)
    expect program.wait_for_exit(5s) == 143
    expect_terminal_put_back(program)
  })
}

test "the program says so if there's no terminal" with scenarios {
  scenarios.run(main, autostart: false, () => {
    result = run_command("")
    expect result.exit_code == 1 and result.stderr.contains("can't use the terminal")
  })
}

test "a file that isn't a list is left alone" with scenarios {
  scenarios.run(main, autostart: false, () => {
    write_file(list_file, "shopping list")
    program = start_command("", has_terminal: true)
    expect program.wait_for_exit(5s) == 1 and read_file(list_file) == "shopping list"
    expect program.terminal_output().contains("isn't a valid list")
  })
}

test "two relatives can't have one folder open at once" with scenarios {
  scenarios.run(main, autostart: false, () => {
    first = open()
    second = start_command("", has_terminal: true)
    expect second.wait_for_exit(5s) == 1 and second.terminal_output().contains("already open")
    quit(first)
    quit(open())
  })
}
