// What the family is told about its files, after s and as the program ends.
part of main

// The folder comes last, so that a long path can't push a copy's name off the screen.
fn notice_of_saved_estimate(outcomes: [Outcome], path: Path) -> Text {
  copies = outcomes.filter_map(outcome => outcome.kept_as).join(" and ")
  kept = if copies.is_empty() { "" } else { "Kept what was there as {copies}. " }
  problems = outcomes.filter_map(
    outcome => outcome.problem.map(
      problem => "{outcome.document.file_name} wasn't replaced: {problem}."
    )
  )
  if problems.is_empty() {
    names = outcomes.map(outcome => Text(outcome.document.file_name)).join(" and ")
    return "{kept}Saved {names} in {path.display()}"
  }

  extent = if problems.size < outcomes.size { " in full" } else { "" }
  "{kept}The estimate wasn't saved{extent}. {problems.join(" ")}"
}

fn print_closing_warnings(path: Path, app: App) {
  warn_of_lists_set_aside(path, app)
  warn_of_stale_estimate(path, app)
}

fn warn_of_lists_set_aside(path: Path, app: App) {
  for name in app.set_aside {
    other: Path = "{path}/{name}"
    io.print_error(
      "Something else changed the saved list. To see that version, open the folder {other.display()}"
    )
  }
}

// An old estimate could be sent to the insurer by mistake.
fn warn_of_stale_estimate(path: Path, app: App) {
  is_stale = is_estimate_stale(path, app) catch e {
    return io.print_error("Can't tell whether the saved estimate is up to date: {e.unquoted()}")
  }

  if is_stale {
    io.print_error("The saved estimate no longer matches the list. Open it again and press s.")
  }
}
