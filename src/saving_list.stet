// When the list is saved, and what happens if it can't be.
part of main

pub const time_between_tries = 2s

// The list is marked as saved only once that very list has been written.
claim never uses App.mark_saved except [save_list]
claim never uses App.mark_written except [save_list]
claim never uses folder.save except [save_list]

fn save_list(path: Path, edit app: App) {
  claim before App.mark_saved(marked) {
    any folder.save(_, _, written) returned _ { identical(written, marked.list.value) }
  }

  // What something else wrote to the file is set aside before it's written over.
  claim before folder.save(_, replaced, _) {
    any folder.make_way(_, own) returned made {
      identical(own, (old app).last_saved.value) and replaced == made.contents
    }
  }

  // A panic here has to count as a failed save. Otherwise the screen's loop would take back the key
  // that made the change.
  found = tasks.isolated(() => folder.make_way(path, app.last_saved))
  if found.set_aside_in is some(name) {
    app.set_aside = app.set_aside.filter(earlier => earlier != name) + [name]
  }

  tasks.isolated(() => folder.save(path, found.contents, app.list)) catch e {
    // A save can fail after the new file has taken its place.
    if tasks.isolated(() => folder.is_saved_exactly(path, app.list)) { app.mark_written() }
    fail e
  }

  app.mark_saved()
}

// The family can carry on while a save is failing, and it's tried again until it works.
fn autosave(path: Path, edit app: App) {
  claim app.saving is not :due
  claim if old app.saving is :due { save_list called }

  is_due = match app.saving {
    :saved => false
    :due => true
    :failed(_) => ui.every("save again", time_between_tries)
  }

  if is_due {
    save_list(path, edit app) catch e { app.mark_failed("{e}") }
  }
}

fn save_or_print(path: Path, edit app: App) {
  claim if succeeds { app.saving is :saved }
  claim if fails {
    any Console.print(text) returned _ { text == folder.encode(app.list) }
  }

  // What was saved earlier in this sitting may have been replaced or removed since.
  claim if succeeds and (old app).has_changed() {
    save_list returned _
      or any folder.is_saved_exactly(_, held) returned true { identical(held, app.list.value) }
  }

  if app.saving is :saved and (not app.has_changed() or folder.is_saved_exactly(path, app.list)) {
    return
  }

  save_list(path, edit app) catch e {
    Console.print(folder.encode(app.list))
    fail Unusable {
      message: "can't save the list, so it's printed above, to keep as {folder.list_name}: {e}",
    }
  }
}
