// The main screen, and what each key does there.
import extra/term_ui as ui
import extra/tui { Run, Style }
import ./app { App, keeps_all_but }
import ./dialogs
import ./keys
import ./inventory { Inventory, Side }
import ./money
import ./outline_table

// Enough for all that s can have to say, in a narrow window.
const max_notice_rows = 5

// This runs again after every key or timer, so the state changes only inside a handler.
pub fn show(edit app: App) {
  // No item is removed unless the family has just answered yes.
  claim before Inventory.remove_item(_, _) { last dialogs.is_removal_confirmed returned true }

  // However an item leaves the list, undo and redo included, that yes was about that very item.
  claim dialogs.drops_only_confirmed((old app).list, app.list)

  ui.intercept_keys(_ => {
    app.notice.clear()
    false
  })

  ui.column(height: :fill, padding: (1, 0), () => {
    title_bar(app)
    totals_bar(app)
    suspects_bar(app)
    outline_table.show(edit app)
    if first_step(app) is some(advice) { ui.text(advice, style: Style { color: :cyan }) }
    ui.separator()
    at_least(4, () => outline_table.show_details(app))
    at_least(2, () => ui.column(height: :at_most(max_notice_rows), () => status(app)))
    warnings(app)
  })

  handle_keys(edit app)
  dialogs.show(edit app)
}

// A column that has this many rows, or more if what's in it needs them.
fn at_least(rows: Size, contents: fn()) {
  ui.row(() => {
    ui.column(width: :fixed(0), height: :fixed(rows), () => {})
    ui.column(width: :fill, contents)
  })
}

table tab_title(side: Side) -> Str {
  :rooms  => " By room "
  :policy => " By policy limit "
}

fn title_bar(app: App) {
  ui.row(gap: 2, () => {
    ui.label("Room by Room Claim", style: Style { bold: true })
    for side in Side.all {
      is_shown = side == app.side
      ui.label(tab_title(side), style: Style {
        color: :cyan,
        bold: is_shown,
        underline: is_shown,
        dim: not is_shown,
      })
    }

    if not app.lister.is_empty() {
      ui.label("Listing: {app.lister}", align: :right, width: :fill)
    }
  })
}

// Each view shows the total that its own outline adds up to.
fn totals_bar(app: App) {
  over = app.estimate.over_limits()
  ui.styled_text([
    Run { text: "Total loss " },
    figure(app.estimate.losses(app.side)[0], :usual),
    Run { text: "   Over limits " },
    figure(over, if over > 0 { :red } else { :usual }),
    Run { text: "   Claim estimate " },
    figure(app.estimate.total(), :green),
  ])
}

fn suspects_bar(app: App) {
  if app.suspects.is_empty() { return ui.label("") }
  count = app.suspects.size.with_noun("possible duplicate", "possible duplicates")
  ui.label("{count}, still counted. Press d to look.", style: Style { color: :yellow })
}

fn figure(amount: money.Cents, color: tui.Color) -> Run {
  Run { text: money.show(amount), style: Style { color, bold: true } }
}

// What to do next, for someone who has only just begun.
fn first_step(app: App) -> Str? {
  // A small window needs these rows for the receipt.
  if app.row().entry is :item(_) and app.list.items[app.row().at].receipt is not none {
    return none
  }

  has_headings = app.list.outline(app.side).headings.size > 1
  match app.side {
    :rooms if not has_headings =>
      "Walk through your home in your mind. Press n to add the first room."
    :rooms if app.list.items.is_empty() => {
      "Press a to add a thing that was here, n for a cupboard or a drawer inside it, or N for the next room."
    }
    :policy if not has_headings => {
      "Press e on the top line for the policy's overall limit, and n to copy each category. Then press m on each item to sort it."
    }
    else => none
  }
}

// These outlast the next key, so they have lines of their own and leave room for the notice.
fn warnings(app: App) {
  if app.set_aside.last() is some(name) {
    ui.text("Something else changed the saved list. That version is now in {name}.", style: Style {
      color: :yellow,
      bold: true,
    })
  }

  if app.saving is :failed(reason) {
    ui.text("Not saved, still trying: {reason}", style: Style { color: :red, bold: true })
  }
}

fn status(app: App) {
  if not app.notice.is_empty() { return ui.text(app.notice, style: Style { color: :cyan }) }
  keys.show([
    ("a", "add item"),
    ("n", "new {app.side.noun}"),
    ("e", "edit"),
    ("m", "move"),
    ("x", "remove"),
    ("u", "undo"),
    ("/", "find"),
  ])
  keys.show([
    ("Tab", "other view"),
    ("d", "duplicates"),
    ("s", "save estimate"),
    ("?", "help"),
    ("q", "quit"),
  ])
}

fn handle_keys(edit app: App) {
  claim keeps_all_but([], (old app).list, app.list)

  if ui.is_pressed(:tab) { app.switch_view() }
  if ui.is_pressed(:char('j')) { app.step(1) }
  if ui.is_pressed(:char('k')) { app.step(-1) }
  if ui.is_pressed(:left) or ui.is_pressed(:char('h')) { app.fold() }
  if ui.is_pressed(:right) or ui.is_pressed(:char('l')) { app.unfold() }
  if ui.is_pressed(:char('b')) { app.go_to_next_bite() }
  if ui.is_pressed(:char('a')) { app.begin_item() }
  if ui.is_pressed(:char('n')) { app.begin_heading_inside() }
  if ui.is_pressed(:char('N')) { app.begin_heading_beside() }
  if ui.is_pressed(:char('e')) or ui.is_pressed(:enter) { app.begin_edit() }
  if ui.is_pressed(:char('m')) { app.begin_move(app.side) }
  if ui.is_pressed(:char('M')) { app.begin_move_some() }
  if ui.is_pressed(:char('c')) { app.begin_move(:policy) }
  if ui.is_pressed(:char('p')) { app.begin_move(:rooms) }
  if ui.is_pressed(:char('/')) { app.begin_find() }
  if ui.is_pressed(:char('x')) or ui.is_pressed(:delete) { app.ask_to_remove() }
  if ui.is_pressed(:char('d')) { app.begin_review(:suspects) }
  if ui.is_pressed(:char('D')) { app.begin_review(:kept) }
  if ui.is_pressed(:char('u')) { app.retrace(:undo) }
  if ui.is_pressed(:char('r')) { app.retrace(:redo) }
  if ui.is_pressed(:char('R')) { app.begin_receipt() }
  if ui.is_pressed(:char('P')) { app.dialog = :payout }
  if ui.is_pressed(:char('s')) { app.wants_estimate_saved = true }
  if ui.is_pressed(:char('?')) { app.dialog = :help }
  if ui.is_pressed(:char('w')) { app.ask_who() }
  if ui.is_pressed(:char('q')) {
    if app.saving is :failed(_) { app.dialog = :quit_unsaved } else { ui.quit() }
  }
}
