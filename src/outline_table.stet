// The table that shows the current view, and the lines below it about the selected row.
import unicode
import extra/term_ui as ui
import extra/tui { Run, Style }
import ./age
import ./app { App }
import ./explain
import ./inventory { Side }
import ./money { Cents }
import ./outline { HeadingId }
import ./rows { Row }

table Column | title: Str  | align: ui.Align {
  name       | ""          | :left
  check      | ""          | :left
  listed_by  | "Listed by" | :left
  age        | "Age"       | :right
  cost_new   | "Cost new"  | :right
  loss       | "Loss"      | :right
  limit      | "Limit"     | :right
  over       | "Over"      | :right
  estimate   | "Estimate"  | :right
}

fn columns_of(side: Side) -> List<Column> {
  match side {
    :rooms => [:name, :check, :listed_by, :age, :cost_new, :loss]
    :policy => [:name, :check, :limit, :loss, :over, :estimate]
  }
}

// The columns that make room for the names, in the order that they're left out.
fn spare_columns(side: Side) -> List<Column> {
  match side {
    :rooms => [:listed_by, :age, :cost_new]
    :policy => [:limit, :over, :loss]
  }
}

const name_characters = 10
const max_lister_width = 12

data Placed { column: Column, width: Size }

// Chooses the columns for a table of this size. An amount's column is as wide as its widest cell,
// or is left out, so that no figure is cut short.
fn fit_columns(app: App, width: Size, height: Size) -> List<Placed> {
  // The selected row is always on the screen, so no row that's further from it can be. The top line
  // has the totals, which keep the columns steady as the table scrolls.
  nearby = app.rows[max(app.selected - height, 0)..].first_items(2 * height)
  measured = app.rows[..1] + nearby
  var placed = columns_of(app.side)
    .map(column => Placed { column, width: width_needed(app, measured, column) })

  for spare in spare_columns(app.side) {
    if total_width(placed) > width { placed.retain(each => each.column != spare) }
  }

  // If that isn't enough the names give way, and then the other columns, the amount last.
  placed[0].width = 1
  while placed.size > 1 and total_width(placed) > width { _ = placed.remove(1) }
  placed
}

// Each column is followed by a gap, or by the scrollbar.
fn total_width(placed: [Placed]) -> Int { placed.sum(each => each.width + 1) }

fn width_needed(app: App, rows: [Row], column: Column) -> Size {
  var widest = tui.display_width(column.title)
  for row in rows {
    text = cell(app, row, column).text
    whole = tui.display_width(text)
    widest = max(widest, match column {
      :name => {
        // The name comes after the indent and the fold's mark, and is followed by an ellipsis.
        start = unicode.first_graphemes(text, indent(row).size + 2 + name_characters)
        min(whole, tui.display_width(start) + 1)
      }
      :listed_by => min(whole, max_lister_width)
      else => whole
    })
  }

  widest
}

pub fn show(edit app: App) {
  ui.with_size((width, height) => {
    placed = fit_columns(app, width, height)
    headers = placed.map(each => ui.TableColumn {
      title: each.column.title,
      width: if each.column is :name { :fill } else { :fixed(each.width) },
      align: each.column.align,
    })

    selected = ui.table_list(app.side.name, headers, app.rows.size, app.selected, (row, at) => {
      run = cell(app, app.rows[row], placed[at].column)
      ui.label(run.text, style: run.style, align: placed[at].column.align)
    })

    app.select(selected)
  })
}

fn cell(app: App, row: Row, column: Column) -> Run {
  text = match row.entry {
    :heading(id) => heading_cell(app, row, id, column)
    :item(_) => item_cell(app, row, column)
  }

  is_cut = app.side is :policy and app.limit_bites(row) and column is :check | :limit | :over
  color: tui.Color = if is_cut { :red } else if column is :check { :yellow } else { :usual }
  gap = if column.align is :right { " " } else { "" }
  Run { text: gap + text, style: Style { color, bold: row.entry is :heading(_) } }
}

fn heading_cell(app: App, row: Row, id: HeadingId, column: Column) -> Text {
  loss = app.estimate.losses(app.side)[row.at]
  match column {
    :name =>
      indent(row) + (if app.is_folded(id) { "▸ " } else { "▾ " }) + row.name(app.list, app.side)
    :check => if app.side is :policy and app.limit_bites(row) { "limit bites" } else { "" }
    :loss => money.show(loss)
    :limit => app.list.terms_of(id).limit.map(limit => money.show_amount(limit)) else ""
    :over => unless_zero(loss - app.estimate.coverage.categories[row.at].allowed)
    :estimate => money.show(app.estimate.coverage.categories[row.at].allowed)
    :listed_by | :age | :cost_new => ""
  }
}

fn item_cell(app: App, row: Row, column: Column) -> Text {
  details = app.list.items[row.at].details
  worth = app.estimate.coverage.items[row.at]
  match column {
    :name => indent(row) + "  " + explain.name_and_count(details)
    :check => item_check(app, row)
    :listed_by => details.listed_by
    :age => details.facts.age.map(months => age.show(months)) else ""
    :cost_new => if details.facts.price is none { "" } else { money.show(worth.cost_new) }
    :loss => money.show(worth.loss)
    :limit => {
      limit = explain.terms_for(app.list, app.estimate, row.at).item_limit
      if app.limit_bites(row) and limit is some(each) { money.show_amount(each) } else { "" }
    }
    :over => unless_zero(worth.over_limit())
    :estimate => money.show(worth.estimate)
  }
}

// Sorting is the policy view's job, so the rooms don't nag about it.
fn item_check(app: App, row: Row) -> Text {
  if app.side is :policy and app.limit_bites(row) { return "limit bites" }
  if app.is_suspect(app.list.items[row.at].id) { return "duplicate?" }
  gaps = explain.gaps(app.list, app.estimate, row.at)
  gaps.first_where(gap => app.side is :policy or gap is not :unsorted)?.label else ""
}

fn indent(row: Row) -> Text { "  ".repeat(row.depth) }

fn unless_zero(amount: Cents) -> Text {
  if amount == 0 { "" } else { money.show(amount) }
}

// A long note on a receipt mustn't push the figures off the screen.
const max_note_rows = 2

pub fn show_details(app: App) {
  row = app.row()
  match row.entry {
    :item(_) => {
      item = app.list.items[row.at]
      note = if item.details.note.is_empty() { "" } else { " ({item.details.note})" }
      ui.label(item.details.name + note, style: Style { bold: true })
      ui.label("In {app.list.places.path(item.place)}, under {explain.category_of(app.list, item)}")
      ui.text(explain.item(app.list, app.estimate, row.at))
      if explain.receipt(app.list, app.estimate, row.at) is some(working) { ui.text(working) }
      if explain.receipt_note(item) is some(remark) {
        ui.column(height: :at_most(max_note_rows), () => ui.text(remark))
      }

      if explain.gain(app.list, app.estimate, row.at) is some(advice) { ui.text(advice) }
    }
    :heading(id) => {
      ui.label(app.list.outline(app.side).path(id), style: Style { bold: true })
      if app.side is :policy {
        ui.text(explain.terms(app.list, app.estimate, row.at))
        ui.text(explain.category(app.estimate, row.at))
      } else {
        ui.label("Loss {money.show(app.estimate.place_losses[row.at])}, with all that's inside it")
      }
    }
  }
}
