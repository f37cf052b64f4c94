// The boxes that open over the main screen, and their keys.
import extra/term_ui as ui
import extra/tui { Style }
import ./age
import ./app { App, Direction, Review, keeps_all_but }
import ./explain
import ./form { Form }
import ./inventory { Inventory, Item, ItemId }
import ./keys
import ./money
import ./outline { HeadingId }
import ./replacement { Receipt }
import ./rows { Entry }
import ./trail { Trail }

// Whether each item that has left the list was named in a question that got a yes.
pub spec fn drops_only_confirmed(before: Inventory, after: Inventory) -> Bool {
  every item in before.items {
    after.has_item(item.id)
      or any is_removal_confirmed(_, asked, _) returned true { asked.has(:item(item.id)) }
  }
}

pub fn show(edit app: App) {
  claim drops_only_confirmed((old app).list, app.list)

  match app.dialog else return {
    :form(_, filled) => show_form(edit app, filled)
    :picker(_, open) => show_picker(edit app, open.title)
    :removal(entry, _) => show_removal(edit app, entry)
    :retrace(direction) => show_retrace(edit app, direction)
    :review(:suspects, at) => show_suspect_pair(edit app, at)
    :review(:kept, at) => show_kept_pair(edit app, at)
    :payout => show_payout(edit app)
    :help => show_help(edit app)
    :quit_unsaved => show_quit_unsaved(edit app)
  }
}

// Esc closes any dialog, and changes nothing.
fn dialog(edit app: App, name: Str, title: Str, contents: fn(edit App)) {
  ui.dialog(name, title, width: :fixed(72), () => ui.column(padding: (1, 0), () => {
    contents(edit app)
    if ui.is_pressed(:escape) { app.close_dialog() }
  }))
}

fn show_form(edit app: App, filled: Form) {
  claim keeps_all_but([], (old app).list, app.list)

  dialog(edit app, "form", filled.title, (edit current) => {
    some(:form(_, open)) = edit current.dialog else return
    is_sent = form_fields(edit open)
    keys.show([("Enter", "done"), ("Tab", "next field"), ("Esc", "cancel")])
    if is_sent {
      current.send_form()
      if current.dialog is some(:form(_, refused)) and refused.mistake is some(field) {
        ui.focus(field.name)
      }
    }
  })
}

// Returns true when Enter is pressed in any of the fields.
fn form_fields(edit filled: Form) -> Bool {
  var is_sent = false
  for edit input in filled.inputs {
    style = if ui.has_focus(input.field.name) { keys.key_style } else { Style {} }
    ui.row(() => {
      ui.label(input.field.label, style: style, width: :fixed(18))
      if ui.text_input(input.field.name, edit input.text) { is_sent = true }
    })
  }

  ui.separator()
  ui.column(height: :fixed(2), () => {
    field = filled.inputs.first_where(input => ui.has_focus(input.field.name))?.field else return
    if filled.mistake == field {
      ui.text("That won't do. {field.hint}", style: ui.theme().error)
    } else {
      ui.text(field.hint, style: ui.theme().muted)
    }
  })

  is_sent
}

fn show_picker(edit app: App, title: Str) {
  claim keeps_all_but([], (old app).list, app.list)

  dialog(edit app, "picker", title, (edit current) => {
    some(:picker(_, open)) = edit current.dialog else return
    is_sent = ui.text_input("query", edit open.query, placeholder: "Type to narrow the list")
    if ui.has_changed("query", open.query) { open.selected = 0 }
    ui.separator()
    matches = open.matches()
    open.selected = ui.list(
      "choices",
      matches.size,
      open.selected,
      takes_focus: false,
      height: :fixed(10),
      row => {
        choice = open.choice(matches[row])
        ui.with_size(height: :fixed(1), (width, _) => ui.label(choice.label(width)))
      },
    )
    keys.show([("↑↓", "choose"), ("Enter", "done"), ("Esc", "cancel")])
    if is_sent { current.pick() }
  })
}

fn show_removal(edit app: App, entry: Entry) {
  claim drops_only_confirmed((old app).list, app.list)

  dialog(edit app, "removal", "Remove {entry.name(app.list, app.side)}?", (edit current) => {
    if is_removal_confirmed(current, [entry]) { return current.confirm_removal(entry) }
    if ui.is_pressed(:char('n')) { current.close_dialog() }
  })
}

fn show_retrace(edit app: App, direction: Direction) {
  claim drops_only_confirmed((old app).list, app.list)

  dialog(edit app, "retrace", "{direction.title} {app.next_action(direction)}?", (edit current) => {
    if is_removal_confirmed(
      current,
      current.dropped_by(direction),
      current.rejoined_by(direction),
    ) {
      return current.confirm_retrace(direction)
    }

    if ui.is_pressed(:char('n')) { current.close_dialog() }
  })
}

// Only y says yes. Enter doesn't, since it's so often pressed once too many. If the question is
// about undoing a split, `rejoined` is the item that the articles go back to.
pub fn is_removal_confirmed(app: App, entries: [Entry], rejoined: Item? = none) -> Bool {
  claim if result { ui.is_pressed(key: :char('y')) returned true }

  for entry in entries {
    ui.text(match entry {
      :heading(id) => heading_warning(app, id)
      :item(id) if rejoined is some(whole) => rejoin_warning(app, id, whole)
      :item(id) => item_warning(app, id)
    })
  }

  keys.show([("y", "remove"), ("n", "keep")])
  ui.is_pressed(:char('y'))
}

fn heading_warning(app: App, id: HeadingId) -> Text {
  outline = app.list.outline(app.side)
  moved = "Whatever is inside it is kept, and goes to {outline.name(outline.around(id))}."
  if app.side is :rooms { moved } else { "{moved} Its limits and allowances no longer apply." }
}

fn item_warning(app: App, id: ItemId) -> Text {
  at = app.list.position(id)
  item = app.list.items[at]
  loss = money.show(app.estimate.coverage.items[at].loss)
  receipt = item.receipt.map(kept => "\n{has_receipt(kept)}, which goes too.") else ""
  "{name_and_origin(app.list, item)}, will go from both views."
    + " That takes {loss} off the total loss.{receipt}"
}

fn rejoin_warning(app: App, id: ItemId, whole: Item) -> Text {
  "{name_and_origin(app.list, app.list.item(id))}, will be part of"
    + " {explain.name_and_count(whole.details)} in {app.list.places.path(whole.place)} again."
    + " The total loss stays as it is."
}

fn name_and_origin(list: Inventory, item: Item) -> Text {
  "{explain.name_and_count(item.details)}, {explain.origin(list, item)}"
}

fn has_receipt(receipt: Receipt) -> Text {
  "It has a receipt for {money.show_amount(receipt.spent)}"
}

fn show_suspect_pair(edit app: App, at: Size) {
  claim keeps_all_but([], (old app).list, app.list)

  // A number asks about the item that's shown beside it.
  claim if (old app).dialog is some(:review(:suspects, _))
      and app.dialog is some(:removal(asked, _)) {
    any suspect(_, number, shown) returned _ {
      asked == :item(shown) and ui.is_pressed(key: :char(number)) returned true
    }
  }

  pair = app.suspects[at]
  title = "Is this one thing, listed twice? ({at + 1} of {app.suspects.size})"
  dialog(edit app, "review", title, (edit current) => {
    for (number, id) in [('1', pair.first), ('2', pair.second)] { suspect(current, number, id) }
    keys.show([("1 or 2", "remove that one"), ("k", "keep both"), ("←→", "skip"), ("Esc", "close")])
    if ui.is_pressed(:char('1')) { current.dialog = :removal(:item(pair.first), at) }
    if ui.is_pressed(:char('2')) { current.dialog = :removal(:item(pair.second), at) }
    if ui.is_pressed(:char('k')) { current.keep_both(pair, at) }
    skip_with_arrows(edit current, :suspects, at)
  })
}

fn skip_with_arrows(edit app: App, review: Review, at: Size) {
  if ui.is_pressed(:right) { app.review_at(review, at + 1) }
  if ui.is_pressed(:left) { app.review_at(review, at - 1) }
}

fn suspect(app: App, number: Char, id: ItemId) {
  ui.row(gap: 2, () => {
    ui.label("{number}", style: keys.key_style)
    item_summary(app, id)
  })

  ui.separator()
}

fn item_summary(app: App, id: ItemId) {
  item = app.list.item(id)
  facts = item.details.facts
  price = facts.price.map(each => "{money.show_amount(each)} new") else "no price"
  how_old = facts.age.map(months => "{age.show(months)} old") else "no age"
  ui.column(width: :fill, () => {
    ui.label(explain.name_and_count(item.details), style: Style { bold: true })
    path_after(explain.listed_in(item), Trail(app.list.places, item.place))
    lead = "{price}, {how_old}, under"
    if item.category == app.list.categories.top() {
      ui.label("{lead} {explain.category_of(app.list, item)}")
    } else {
      path_after(lead, Trail(app.list.categories, item.category))
    }

    if item.receipt is some(kept) { ui.label(has_receipt(kept), style: Style { color: :yellow }) }
    ui.label(item.details.note)
  })
}

// The path has a line of its own if there's no room for its last name after the lead.
fn path_after(lead: Str, trail: Trail) {
  ui.with_size(height: :fit, (width, _) => {
    room = width - tui.display_width(lead) - 1
    if trail.least_width() <= room { return ui.label("{lead} {trail.fitted(room)}") }
    ui.label(lead)
    ui.label(trail.fitted(width))
  })
}

fn show_kept_pair(edit app: App, at: Size) {
  claim keeps_all_but([], (old app).list, app.list)

  pairs = app.list.kept_pairs()
  pair = pairs[at]
  dialog(edit app, "kept", "You kept both of these ({at + 1} of {pairs.size})", (edit current) => {
    for id in [pair.first, pair.second] {
      item_summary(current, id)
      ui.separator()
    }

    keys.show([("o", "reopen"), ("←→", "skip"), ("Esc", "close")])
    if ui.is_pressed(:char('o')) { current.reopen(pair, at) }
    skip_with_arrows(edit current, :kept, at)
  })
}

fn show_payout(edit app: App) {
  claim keeps_all_but([], (old app).list, app.list)

  dialog(edit app, "payout", "What the insurer pays", (edit current) => {
    for (label, amount) in explain.payout_figures(current.estimate) {
      ui.row(() => {
        ui.label(label)
        ui.label(money.show(amount), style: Style { bold: true }, align: :right, width: :fill)
      })
    }

    ui.separator()
    keys.show([("Esc", "close")])
    if ui.is_pressed(:char('P')) { current.close_dialog() }
  })
}

fn show_help(edit app: App) {
  claim keeps_all_but([], (old app).list, app.list)

  dialog(edit app, "help", "Keys", (edit current) => {
    for (key, action) in keys.all {
      ui.row(() => {
        ui.label(key, style: keys.key_style, width: :fixed(10))
        ui.label(action)
      })
    }

    ui.separator()
    keys.show([("Esc", "close")])
    if ui.is_pressed(:char('?')) { current.close_dialog() }
  })
}

fn show_quit_unsaved(edit app: App) {
  claim keeps_all_but([], (old app).list, app.list)

  dialog(edit app, "quit", "Quit anyway?", (edit current) => {
    ui.text("The latest changes aren't saved. If they still can't be, the list will be printed.")
    keys.show([("y", "quit"), ("n", "stay")])
    if ui.is_pressed(:char('y')) { ui.quit() }
    if ui.is_pressed(:char('n')) { current.close_dialog() }
  })
}
