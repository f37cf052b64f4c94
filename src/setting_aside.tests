// Something else, such as a syncing service, changes the list's file while the program is open.
import json
import server/scenarios {
  count_files_containing, power_loss, read_file, remove_file, set_disk_fault, wait, write_file,
}
import ./folder
import ./main { time_between_tries }
import ./sample { by, home, household, whole_policy }
import ./sitting { list_file, open, open_with_twin, press, quit, saved_names, shows }

// The sample household, as it would come from a relative's computer with one more thing in it.
fn synced_list(name: Str) -> Text {
  var list = household()
  _ = list.add_item(by("Di", name), home, whole_policy)
  folder.encode(list)
}

test "a list that a syncing service brings isn't lost at the next save" with scenarios {
  scenarios.run(main.main, autostart: false, () => {
    (program, _) = open_with_twin()
    write_file(list_file, synced_list("Piano"))
    press(program, "aLamp\t40\r", "Total loss 4,900.00")
    press(program, "\t", "Whole policy")
    expect shows(program, "That version is now in set-aside-1.")
    quit(program)
    expect count_files_containing("Piano") == 1 and saved_names().has("Lamp")
    expect program.terminal_output().contains("open the folder claim/set-aside-1")
    expect shows(open("claim/set-aside-1"), "Piano")
  })
}

test "a sitting that changes nothing leaves a newer list where it is" with scenarios {
  scenarios.run(main.main, autostart: false, () => {
    (program, _) = open_with_twin()
    write_file(list_file, synced_list("Piano"))
    quit(program)
    expect saved_names().has("Piano") and count_files_containing("Sofa") == 1
  })
}

test "the same list in another layout isn't set aside" with scenarios {
  scenarios.run(main.main, autostart: false, () => {
    write_file(list_file, json.encode(household()))
    program = open()
    press(program, "aLamp\t40\r", "Total loss 4,900.00")
    write_file(list_file, (read_file(list_file) else "").replace("\n", "\r\n"))
    quit(program)
    expect count_files_containing("Sofa") == 1
  })
}

test "other line endings are replaced at the end only if the list was changed" with scenarios {
  scenarios.run(main.main, autostart: false, () => {
    first = open()
    press(first, "aLamp\t10\r", "Total loss 10.00")
    as_saved = read_file(list_file) else ""
    with_crlf = as_saved.replace("\n", "\r\n")
    write_file(list_file, with_crlf)
    quit(first)
    expect read_file(list_file) == as_saved

    second = open()
    write_file(list_file, with_crlf)
    quit(second)
    expect read_file(list_file) == with_crlf and count_files_containing("Lamp") == 1
    for program in [first, second] {
      expect not program.terminal_output().contains("Something else changed")
    }
  })
}

test "a power cut or a failing disk never loses a list that's being set aside" with scenarios {
  scenarios.run(main.main, autostart: false, () => {
    (program, _) = open_with_twin()
    write_file(list_file, synced_list("Piano"))
    simulate(() => {
      program.type_text("aLamp\r")
      wait(3s)
    })

    power_loss()
    files: List<Text> = [list_file, "claim/set-aside-1/inventory.json"]
    expect files.any(file => read_file(file) == synced_list("Piano"))
  })
}

test "what was typed isn't lost if its file is replaced or removed before quitting" with scenarios {
  scenarios.run(main.main, autostart: false, () => {
    (program, _) = open_with_twin()
    press(program, "aLamp\t40\r", "Total loss 4,900.00")
    if each(true, false) {
      write_file(list_file, synced_list("Piano"))
    } else {
      remove_file(list_file)
    }

    quit(program)
    expect saved_names().has("Lamp")
  })
}

// What can happen in a sitting. A sync brings a list, or a file that isn't one.
type Event = add_item | sync(is_readable: Bool) | remove_file | fill_disk | free_disk | pause
type Events = List<Event> where it.size <= 10

test "whatever else happens to the file, no version of the list is lost or kept twice" (
  events: Events,
) with scenarios {
  scenarios.run(main.main, autostart: false, () => {
    var (program, twin) = open_with_twin()
    var synced = List<Text>()
    for at, event in events {
      // The program isn't to blame for a version that the service itself takes away.
      if event is :sync(_) | :remove_file and read_file(list_file) is some(replaced) {
        synced.retain(name => not replaced.contains(name) or count_files_containing(name) > 1)
      }

      match event {
        :add_item => {
          program.type_text("aLamp\r")
          twin.press("aLamp\r")
        }
        :sync(is_readable) => {
          name = "Piano {at} of Di"
          write_file(list_file, if is_readable { synced_list(name) } else { name })
          synced.push(name)
        }
        :remove_file => if read_file(list_file) is not none { remove_file(list_file) }
        :fill_disk => set_disk_fault(:full, optional: true)
        :free_disk => set_disk_fault(:ok)
        :pause => wait(5s)
      }

      wait(1s)
    }

    set_disk_fault(:ok)
    program.type_text("qy")
    expect program.wait_for_exit(5s) == 0
    for name in synced { expect count_files_containing(name) == 1 }
    if events.has(:add_item) {
      expect read_file(list_file) == folder.encode(twin.app.list)
      expect count_files_containing("Lamp") == 1
    }
  })
}

fn set_aside_file(number: Int) -> Text { "claim/set-aside-{number}/inventory.json" }

test "the previous version of the list is kept if it's put back" with scenarios {
  (keys, names) = each(("q", "Ring"), ("aVase\rq", "Ring Vase"))
  scenarios.run(main.main, autostart: false, () => {
    program = open()
    press(program, "aRing\t10\raLamp\t20\r", "Total loss 30.00")
    backup = read_file(list_file) else ""
    press(program, "xy", "Total loss 10.00")
    write_file(list_file, backup)
    program.type_text(keys)
    expect program.wait_for_exit(5s) == 0 and saved_names().join(" ") == names
    expect read_file(set_aside_file(1)) == backup and backup.contains("Lamp")
    expect program.terminal_output().contains("open the folder claim/set-aside-1")
  })
}

test "a list that's replaced by an exact copy of itself isn't set aside" with scenarios {
  scenarios.run(main.main, autostart: false, () => {
    program = open()
    press(program, "aRing\t10\raLamp\t20\rxy", "Removed Lamp")
    write_file(list_file, read_file(list_file) else "")
    program.type_text(each("q", "aVase\rq"))
    expect program.wait_for_exit(5s) == 0 and count_files_containing("Ring") == 1
    expect not program.terminal_output().contains("set-aside")
  })
}

// Before an item is added, or that's undone, the list of so many turns ago may be put back in the
// file, even if it was never saved.
data Turn { put_back: TurnsAgo? = none, is_undo: Bool = false, is_disk_full: Bool = false }
type TurnsAgo = Int where 0 <= it <= 4

// What the files should hold. `kept` is in the order of the folders' numbers.
data Files { list: Text, last_saved: Text, kept: List<Text> = [], last_kept: Text? = none }

fn Files.save(edit self, list: Str) {
  if @list != @last_saved {
    _ = @kept.push_unique(@list)
    @last_kept = @list
  }

  (@list, @last_saved) = (list, list)
}

fn expect_files(files: Files) {
  expect read_file(list_file) == files.list
  for at, version in files.kept { expect read_file(set_aside_file(at + 1)) == version }
  expect read_file(set_aside_file(files.kept.size + 1)) is none
}

fn expect_versions_kept(turns: [Turn]) {
  var (program, twin) = open_with_twin()
  first = folder.encode(household())
  var versions: List<Text> = [first], files = Files { list: first, last_saved: first }
  for turn in [Turn {}] + turns + [Turn {}] {
    if turn.put_back is some(ago) {
      files.list = versions.last_items(ago + 1)[0]
      write_file(list_file, files.list)
    }

    set_disk_fault(if turn.is_disk_full { :full } else { :ok }, optional: true)
    keys = if turn.is_undo { "uy" } else { "aLamp\r" }
    program.type_text(keys)
    twin.press(keys)
    versions.push(folder.encode(twin.app.list))

    // This is long enough for another try at saving, and never ends in the middle of one.
    wait(time_between_tries + 100ms)
    if twin.app.saving is :due and not turn.is_disk_full {
      files.save(folder.encode(twin.app.list))
      twin.app.mark_saved()
    }

    expect_files(files)
    if files.kept.find_where(version => files.last_kept == version) is some(at) {
      expect shows(program, "That version is now in set-aside-{at + 1}.")
    }
  }

  quit(program)
  expect_files(files)
  expect program.terminal_output().count("open the folder") == files.kept.size
}

test "whatever is put in the file, all but the last list saved is kept and named" (turns: [Turn; 6])
    with scenarios {
  scenarios.run(main.main, autostart: false, () => expect_versions_kept(turns))
}

test "a list that's put back is kept and named, even if it was never saved or has come back before"
    with scenarios {
  turns: List<Turn> = if each(true, false) {
    [Turn { is_undo: true, is_disk_full: true }, Turn { put_back: 0 }]
  } else {
    [Turn {}, Turn { put_back: 2 }, Turn { put_back: 2 }, Turn { put_back: 4 }]
  }

  scenarios.run(main.main, autostart: false, () => expect_versions_kept(turns))
}

test "a save that fails, or is stopped by a signal, isn't taken for another program's"
    with scenarios {
  (fault, is_stopped) = (each(0, 1, 2), each(true, false))
  scenarios.run(main.main, autostart: false, () => {
    (program, _) = open_with_twin()

    // Either way, this falls before, between or after the save's two syncs.
    set_disk_fault(if is_stopped { :slow(1s) } else { :error_after(fault) }, optional: true)
    program.type_text("aLamp\r")
    wait(500ms + 1s * fault)
    if is_stopped { program.signal(:term) }
    set_disk_fault(:ok)
    if not is_stopped { program.type_text("aRug\rq") }
    expect program.wait_for_exit(10s) == if is_stopped { 143 } else { 0 }
    expect saved_names().has("Lamp") and read_file(set_aside_file(1)) is none
  })
}

test "a list that arrives while another is being set aside, or during the save, is kept too"
    with scenarios {
  scenarios.run(main.main, autostart: false, () => {
    (program, _) = open_with_twin()
    if each(true, false) { write_file(list_file, synced_list("Piano")) }
    set_disk_fault(:slow(2s))
    program.type_text("aLamp\r")
    wait(1s)
    write_file(list_file, synced_list("Harp"))
    set_disk_fault(:ok)
    wait(10s)
    expect saved_names().has("Lamp") and count_files_containing("Harp") == 1
  })
}
