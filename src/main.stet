// roomclaim [FOLDER]
//
// Opens a claim's folder, runs the interface on the terminal, and ends. Its parts have the rules of
// saving, and the messages about that.
import cli
import io
import screen_io { ScreenIo }
import tasks
import terminal
import extra/term_ui as ui
import ./app { App }
import ./duplicates
import ./estimate { Estimate }
import ./folder { Outcome, Unusable }
import ./keyboard
import ./report
import ./view

part messages, saving_estimate, saving_list

// Lists what was lost in a fire, by room and by insurance limit, and estimates the claim.
data Options {
  folder: cli.File?,  // where the list and the estimate are kept (default: claim)
}

Options is cli.Cli { folder as "FOLDER" }

// How long the program has to finish after a signal such as SIGTERM.
const time_to_stop = 5s

fn show_and_save(path: Path, edit app: App) {
  // Before the next key is read, the list has been saved or is marked as failing to be.
  claim app.saving is not :due

  view.show(edit app)
  autosave(path, edit app)
  if replace(edit app.wants_estimate_saved, false) {
    app.notice = notice_of_saved_estimate(save_estimate(path, app), path)
  }
}

// Takes over the terminal, runs the view until it ends, and then puts the terminal back.
fn run_on_screen(path: Path, edit app: App) -> ui.Ending {
  // Every key is followed by a save, and no key starts a new App, which would count as saved.
  claim never uses view.show except [show_and_save]
  claim never uses App.new

  (ending, received) = terminal.full_screen(time_to_stop, screen => with ScreenIo = screen.io() {
    with ScreenIo = keyboard.WithoutStrayEscapes {} {
      ui.run(edit app, (edit draft, edit provider) => with ui.View = edit provider {
        show_and_save(path, edit draft)
      })
    }
  })

  // If a signal stopped the program, it exits by that signal once main has returned.
  if received is some(signal) { Signals.exit_with_signal(signal) }
  ending
}

fn run(path: Path) -> ui.Ending {
  // A list that couldn't be read is never written over.
  claim before folder.save(_, _, _) { folder.load returned _ }

  // Nor is one that could: the family carries on from that very list.
  claim before run_on_screen(_, started) {
    any folder.load returned loaded { identical(started.list.value, loaded) }
  }

  // However the screen ends, the list is then saved or printed.
  claim after run_on_screen(_, _) returned _ { save_or_print called }
  claim after run_on_screen(_, _) failed _ { save_or_print called }

  // Whether or not that works, the saved estimate is then compared with the list.
  claim after save_or_print(_, _) returned _ { warn_of_stale_estimate called }
  claim after save_or_print(_, _) failed _ { warn_of_stale_estimate called }

  _lock = folder.lock(path)
  var app = App.new(folder.load(path))
  app.ask_who()
  ending = run_on_screen(path, edit app) catch e {
    finish(path, edit app)
    fail Unusable { message: "can't use the terminal: {e}" }
  }

  finish(path, edit app)
  ending
}

// The warnings come last, since a list that's printed would push them off the screen.
fn finish(path: Path, edit app: App) {
  save_or_print(path, edit app) catch e {
    print_closing_warnings(path, app)
    fail e
  }

  print_closing_warnings(path, app)
}

fn main() -> u8 {
  options = cli.read<Options>("roomclaim") catch e { return cli.report(e) }
  path: Path = if options.folder is some(named) { named.path() } else { "claim" }
  ending = run(path) catch e { return io.report(1, "roomclaim: {e.message}") }
  match ending {
    :quit => 0
    :interrupted => 130  // as a shell reports Ctrl-C
  }
}
