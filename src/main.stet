// roomclaim [FOLDER]
//
// Opens a claim's folder, runs the interface on the terminal, and saves the list as it changes.
import cli
import io
import screen_io { ScreenIo }
import tasks
import terminal
import extra/term_ui as ui
import ./app { App }
import ./duplicates
import ./estimate { Estimate }
import ./folder { Outcome, Unusable }
import ./keyboard
import ./report
import ./view

// Lists what was lost in a fire, by room and by insurance limit, and estimates the claim.
data Options {
  folder: cli.File?,  // where the list and the estimate are kept (default: claim)
}

Options is cli.Cli { folder as "FOLDER" }

// How long the program has to finish after a signal such as SIGTERM.
const time_to_stop = 5s

pub const time_between_tries = 2s

// The list is marked as saved only once that very list has been written.
claim never uses App.mark_saved except [save_list]
claim never uses App.mark_written except [save_list]
claim never uses folder.save except [save_list]

fn save_list(path: Path, edit app: App) {
  claim before App.mark_saved(marked) {
    any folder.save(_, _, written) returned _ { identical(written, marked.list.value) }
  }

  // What something else wrote to the file is set aside before it's written over.
  claim before folder.save(_, replaced, _) {
    any folder.make_way(_, own) returned made {
      identical(own, (old app).last_saved.value) and replaced == made.contents
    }
  }

  // A panic here has to count as a failed save. Otherwise the screen's loop would take back the key
  // that made the change.
  found = tasks.isolated(() => folder.make_way(path, app.last_saved))
  if found.set_aside_in is some(name) {
    app.set_aside = app.set_aside.filter(earlier => earlier != name) + [name]
  }

  tasks.isolated(() => folder.save(path, found.contents, app.list)) catch e {
    // A save can fail after the new file has taken its place.
    if tasks.isolated(() => folder.is_saved_exactly(path, app.list)) { app.mark_written() }
    fail e
  }

  app.mark_saved()
}

// The family can carry on while a save is failing, and it's tried again until it works.
fn autosave(path: Path, edit app: App) {
  claim app.saving is not :due
  claim if old app.saving is :due { save_list called }

  is_due = match app.saving {
    :saved => false
    :due => true
    :failed(_) => ui.every("save again", time_between_tries)
  }

  if is_due {
    save_list(path, edit app) catch e { app.mark_failed("{e}") }
  }
}

fn page_of(app: App) -> Text { report.page(app.list, app.estimate, app.suspects) }
fn sheet_of(app: App) -> Text { report.spreadsheet(app.list, app.estimate, app.suspects) }

// The estimate's files are always written from the current list, with its figures and duplicates.
claim never uses folder.save_estimate except [save_estimate]

// Returns what to tell the family.
fn save_estimate(path: Path, app: App) -> Text {
  claim before folder.save_estimate(_, page, spreadsheet) {
    page == report.page(app.list, Estimate.of(app.list), duplicates.find(app.list))
      and spreadsheet
        == report.spreadsheet(app.list, Estimate.of(app.list), duplicates.find(app.list))
  }

  describe(folder.save_estimate(path, page_of(app), sheet_of(app)), path)
}

// The folder comes last, so that a long path can't push a copy's name off the screen.
fn describe(outcomes: [Outcome], path: Path) -> Text {
  copies = outcomes.filter_map(outcome => outcome.kept_as).join(" and ")
  kept = if copies.is_empty() { "" } else { "Kept what was there as {copies}. " }
  problems = outcomes.filter_map(
    outcome => outcome.problem.map(
      problem => "{outcome.document.file_name} wasn't replaced: {problem}."
    )
  )
  if problems.is_empty() {
    names = outcomes.map(outcome => Text(outcome.document.file_name)).join(" and ")
    return "{kept}Saved {names} in {path.display()}"
  }

  extent = if problems.size < outcomes.size { " in full" } else { "" }
  "{kept}The estimate wasn't saved{extent}. {problems.join(" ")}"
}

// An old estimate could be sent to the insurer by mistake.
fn warn_of_stale_estimate(path: Path, app: App) {
  is_stale = folder.has_stale_estimate(path, page_of(app), sheet_of(app)) catch e {
    return io.print_error("Can't tell whether the saved estimate is up to date: {e.unquoted()}")
  }

  if is_stale {
    io.print_error("The saved estimate no longer matches the list. Open it again and press s.")
  }
}

fn show_and_save(path: Path, edit app: App) {
  // Before the next key is read, the list has been saved or is marked as failing to be.
  claim app.saving is not :due

  view.show(edit app)
  autosave(path, edit app)
  if replace(edit app.wants_estimate_saved, false) { app.notice = save_estimate(path, app) }
}

// Takes over the terminal, runs the view until it ends, and then puts the terminal back.
fn run_on_screen(path: Path, edit app: App) -> ui.Ending {
  // Every key is followed by a save, and no key starts a new App, which would count as saved.
  claim never uses view.show except [show_and_save]
  claim never uses App.new

  (ending, received) = terminal.full_screen(time_to_stop, screen => with ScreenIo = screen.io() {
    with ScreenIo = keyboard.WithoutStrayEscapes {} {
      ui.run(edit app, (edit draft, edit provider) => with ui.View = edit provider {
        show_and_save(path, edit draft)
      })
    }
  })

  // If a signal stopped the program, it exits by that signal once main has returned.
  if received is some(signal) { Signals.exit_with_signal(signal) }
  ending
}

fn run(path: Path) -> ui.Ending {
  // A list that couldn't be read is never written over.
  claim before folder.save(_, _, _) { folder.load returned _ }

  // Nor is one that could: the family carries on from that very list.
  claim before run_on_screen(_, started) {
    any folder.load returned loaded { identical(started.list.value, loaded) }
  }

  // However the screen ends, the list is then saved or printed.
  claim after run_on_screen(_, _) returned _ { save_or_print called }
  claim after run_on_screen(_, _) failed _ { save_or_print called }

  // Whether or not that works, the saved estimate is then compared with the list.
  claim after save_or_print(_, _) returned _ { warn_of_stale_estimate called }
  claim after save_or_print(_, _) failed _ { warn_of_stale_estimate called }

  _lock = folder.lock(path)
  var app = App.new(folder.load(path))
  app.ask_who()
  ending = run_on_screen(path, edit app) catch e {
    finish(path, edit app)
    fail Unusable { message: "can't use the terminal: {e}" }
  }

  finish(path, edit app)
  ending
}

// The warnings come last, since a list that's printed would push them off the screen.
fn finish(path: Path, edit app: App) {
  save_or_print(path, edit app) catch e {
    warn(path, app)
    fail e
  }

  warn(path, app)
}

fn warn(path: Path, app: App) {
  for name in app.set_aside {
    other: Path = "{path}/{name}"
    io.print_error(
      "Something else changed the saved list. To see that version, open the folder {other.display()}"
    )
  }

  warn_of_stale_estimate(path, app)
}

fn save_or_print(path: Path, edit app: App) {
  claim if succeeds { app.saving is :saved }
  claim if fails {
    any Console.print(text) returned _ { text == folder.encode(app.list) }
  }

  // What was saved earlier in this sitting may have been replaced or removed since.
  claim if succeeds and (old app).has_changed() {
    save_list returned _
      or any folder.is_saved_exactly(_, held) returned true { identical(held, app.list.value) }
  }

  if app.saving is :saved and (not app.has_changed() or folder.is_saved_exactly(path, app.list)) {
    return
  }

  save_list(path, edit app) catch e {
    Console.print(folder.encode(app.list))
    fail Unusable {
      message: "can't save the list, so it's printed above, to keep as {folder.list_name}: {e}",
    }
  }
}

fn main() -> u8 {
  options = cli.read<Options>("roomclaim") catch e { return cli.report(e) }
  path: Path = if options.folder is some(named) { named.path() } else { "claim" }
  ending = run(path) catch e { return io.report(1, "roomclaim: {e.message}") }
  match ending {
    :quit => 0
    :interrupted => 130  // as a shell reports Ctrl-C
  }
}
