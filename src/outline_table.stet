// The table that shows the current view, and the lines below it about the selected row.
import extra/term_ui as ui
import extra/tui { Run, Style }
import ./age
import ./app { App }
import ./explain
import ./inventory { Side }
import ./money { Cents }
import ./outline { HeadingId }
import ./rows { Row }

table Column | title: Str  | align: ui.Align {
  name       | ""          | :left
  check      | ""          | :left
  listed_by  | "Listed by" | :left
  age        | "Age"       | :right
  cost_new   | "Cost new"  | :right
  loss       | "Loss"      | :right
  limit      | "Limit"     | :right
  over       | "Over"      | :right
  estimate   | "Estimate"  | :right
}

fn columns_of(side: Side) -> List<Column> {
  match side {
    :rooms => [:name, :check, :listed_by, :age, :cost_new, :loss]
    :policy => [:name, :check, :limit, :loss, :over, :estimate]
  }
}

// An amount's column grows to fit, so that no figure is cut short.
table width_of(column: Column) -> ui.Length {
  :name      => :fill
  :listed_by => :at_most(12)
  else       => :fit
}

pub fn show(edit app: App) {
  columns = columns_of(app.side)
  headers = columns.map(column => ui.TableColumn {
    title: column.title,
    width: width_of(column),
    align: column.align,
  })

  selected = ui.table_list(app.side.name, headers, app.rows.size, app.selected, (row, column) => {
    run = cell(app, app.rows[row], columns[column])
    gap = if columns[column].align is :right { " " } else { "" }
    ui.label(gap + run.text, style: run.style, align: columns[column].align)
  })

  app.select(selected)
}

fn cell(app: App, row: Row, column: Column) -> Run {
  text = match row.entry {
    :heading(id) => heading_cell(app, row, id, column)
    :item(_) => item_cell(app, row, column)
  }

  is_cut = app.side is :policy and app.limit_bites(row) and column is :check | :limit | :over
  color: tui.Color = if is_cut { :red } else if column is :check { :yellow } else { :usual }
  Run { text, style: Style { color, bold: row.entry is :heading(_) } }
}

fn heading_cell(app: App, row: Row, id: HeadingId, column: Column) -> Text {
  loss = app.estimate.losses(app.side)[row.at]
  match column {
    :name =>
      indent(row) + (if app.is_folded(id) { "▸ " } else { "▾ " }) + row.name(app.list, app.side)
    :check => if app.side is :policy and app.limit_bites(row) { "limit bites" } else { "" }
    :loss => money.show(loss)
    :limit => app.list.terms_of(id).limit.map(limit => money.show_amount(limit)) else ""
    :over => unless_zero(loss - app.estimate.coverage.categories[row.at].allowed)
    :estimate => money.show(app.estimate.coverage.categories[row.at].allowed)
    :listed_by | :age | :cost_new => ""
  }
}

fn item_cell(app: App, row: Row, column: Column) -> Text {
  details = app.list.items[row.at].details
  worth = app.estimate.coverage.items[row.at]
  match column {
    :name => indent(row) + "  " + explain.name_and_count(details)
    :check => item_check(app, row)
    :listed_by => details.listed_by
    :age => details.facts.age.map(months => age.show(months)) else ""
    :cost_new => if details.facts.price is none { "" } else { money.show(worth.cost_new) }
    :loss => money.show(worth.loss)
    :limit => {
      limit = explain.terms_for(app.list, app.estimate, row.at).item_limit
      if app.limit_bites(row) and limit is some(each) { money.show_amount(each) } else { "" }
    }
    :over => unless_zero(worth.over_limit())
    :estimate => money.show(worth.estimate)
  }
}

// Sorting is the policy view's job, so the rooms don't nag about it.
fn item_check(app: App, row: Row) -> Text {
  if app.side is :policy and app.limit_bites(row) { return "limit bites" }
  if app.is_suspect(app.list.items[row.at].id) { return "duplicate?" }
  gaps = explain.gaps(app.list, app.estimate, row.at)
  gaps.first_where(gap => app.side is :policy or gap is not :unsorted)?.label else ""
}

fn indent(row: Row) -> Text { "  ".repeat(row.depth) }

fn unless_zero(amount: Cents) -> Text {
  if amount == 0 { "" } else { money.show(amount) }
}

pub fn show_details(app: App) {
  row = app.row()
  match row.entry {
    :item(_) => {
      item = app.list.items[row.at]
      note = if item.details.note.is_empty() { "" } else { " ({item.details.note})" }
      ui.label(item.details.name + note, style: Style { bold: true })
      ui.label("In {app.list.places.path(item.place)}, under {explain.category_of(app.list, item)}")
      ui.text(explain.item(app.list, app.estimate, row.at))
    }
    :heading(id) => {
      ui.label(app.list.outline(app.side).path(id), style: Style { bold: true })
      if app.side is :policy {
        ui.label(explain.terms(app.list, app.estimate, row.at))
        ui.text(explain.category(app.estimate, row.at))
      } else {
        ui.label("Loss {money.show(app.estimate.place_losses[row.at])}, with all that's inside it")
      }
    }
  }
}
