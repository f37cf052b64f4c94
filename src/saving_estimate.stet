// Which figures go in the estimate's files, and whether the saved ones are still those.
part of main

fn page_of(app: App) -> Text { report.page(app.list, app.estimate, app.suspects) }
fn sheet_of(app: App) -> Text { report.spreadsheet(app.list, app.estimate, app.suspects) }

// The estimate's files are always written from the current list, with its figures and duplicates.
claim never uses folder.save_estimate except [save_estimate]

fn save_estimate(path: Path, app: App) -> List<Outcome> {
  claim before folder.save_estimate(_, page, spreadsheet) {
    page == report.page(app.list, Estimate.of(app.list), duplicates.find(app.list))
      and spreadsheet
        == report.spreadsheet(app.list, Estimate.of(app.list), duplicates.find(app.list))
  }

  folder.save_estimate(path, page_of(app), sheet_of(app))
}

fn is_estimate_stale(path: Path, app: App) -> Bool {
  folder.has_stale_estimate(path, page_of(app), sheet_of(app))
}
