// Moving things within either outline, and finding them again.
part of app

// What a picker is for.
pub type Goal = move(Entry, Side) | move_some(ItemId, Quantity) | find

// An item can be moved in either outline from either view. A heading has only its own.
pub fn App.begin_move(edit self, side: Side) {
  row = @row()
  outline = @list.outline(side)
  var targets = outline.headings.map(heading => heading.id)
  current = match row.entry {
    :item(id) => @list.item(id).heading(side)
    :heading(id) => {
      if side != @side {
        return @notice.add("Only an item can be put in a {side.noun} from here.")
      }

      if id == outline.top() {
        return @notice.add("{outline.name(id)} holds everything, so it stays.")
      }

      targets.retain(target => not outline.is_within(target, id))
      outline.around(id)
    }
  }

  choices = targets.map(target => Choice(:heading(target), Trail(outline, target)))
  title = "Which {side.noun} for {row.name(@list, @side)}?"
  @dialog = :picker(:move(row.entry, side), Picker(title, choices, :heading(current)))
}

pub fn App.begin_move_some(edit self) {
  :item(id) = @row().entry else return @notice.add("M is only for items.")
  title = "Move some of {explain.name_and_count(@list.item(id).details)}"
  @dialog = :form(:move_some(id), form.for_move(title))
}

fn App.ask_where_to(edit self, id: ItemId, count: Quantity) {
  item = @list.item(id)
  choices =
    @list.places.headings.map(place => Choice(:heading(place.id), Trail(@list.places, place.id)))
  title = "Which place for {some_of(item.details, count)}?"
  @dialog = :picker(:move_some(id, count), Picker(title, choices, :heading(item.place)))
}

fn some_of(details: Details, count: Quantity) -> Text {
  "{count} of {explain.name_and_count(details)}"
}

pub fn App.begin_find(edit self) {
  outline = @list.outline(@side)
  trails = outline.headings.map(heading => Trail(outline, heading.id))
  choices = rows.of(@list, @side).map(row => match row.entry {
    :heading(_) => Choice(row.entry, trails[row.at])
    :item(_) => {
      item = @list.items[row.at]
      Choice(row.entry, trails[outline.position(item.heading(@side))], item.details.name)
    }
  })

  @dialog = :picker(:find, Picker("Find", choices, @row().entry))
}

// Acts on the open picker's choice and closes it, unless nothing matches.
pub fn App.pick(edit self) {
  some(:picker(goal, open)) = copy @dialog else panic("a picker is open")
  chosen = open.chosen() else return
  @dialog = none
  match (goal, chosen) {
    (:find, _) => @go_to(@side, chosen)
    (:move(entry, side), :heading(target)) => @move(entry, side, target)
    (:move_some(id, count), :heading(place)) => @move_some(id, count, place)
    (:move(_, _) | :move_some(_, _), :item(_)) => panic("only headings are offered for a move")
  }
}

fn App.move(edit self, entry: Entry, side: Side, target: HeadingId) {
  // So by `estimate.rooms_are_ignored`, a move between rooms changes no estimate.
  claim if side is :rooms { differs_only_in_rooms(old @list, @list) }
  claim if entry is :item(id) {
    differs_only_in_item(old @list, @list, id)
      and @list.item(id).heading(side) == target
      and @list.item(id).receipt == (old @list).item(id).receipt
  }

  claim @can_undo_to(old @list)

  name = Text(entry.name(@list, @side))
  next = if side == @side { @next_unsorted() else entry } else { entry }
  @change("moving {name}", (edit list) => {
    match entry {
      // allow(slow-guard): it's checked once for each change
      :item(id) => list.move_item(id, side, target)
      :heading(id) => list.move_heading(side, id, target)
    }

    next
  })

  @notice = "{name} is now in {@list.outline(side).path(target)}."
}

// Articles that are split off no longer average out with a receipt for less than the price new.
type ChangesPayment {}

fn App.move_some(edit self, id: ItemId, count: Quantity, place: HeadingId) {
  spec before = old @list
  spec is_whole = count == before.item(id).details.facts.quantity

  // So by estimate's `rooms_are_ignored`, `splits_are_ignored` and `splits_pay_the_same`, it
  // changes no total.
  claim @list.value == before.value
    or (is_whole and differs_only_in_rooms(before, @list))
    or (is_split(before, @list, id, count) and @list.items.last()?.place == place)

  claim @list.count_articles() == before.count_articles()
  claim is_whole or @estimate.payout.still_held_back() == (old @estimate).payout.still_held_back()
  claim @can_undo_to(before)

  item = copy @list.item(id)
  path = @list.places.path(place)
  if place == item.place {
    return @notice.add("{item.details.name} is already in {path}.")
  }

  if count == item.details.facts.quantity { return @move(:item(id), :rooms, place) }

  moved = some_of(item.details, count)
  held_back = @estimate.payout.still_held_back()
  @change("moving {moved}", split_from: id, (edit list) => {
    new_id = list.split_item(id, count, place)
    if Estimate.of(list).payout.still_held_back() != held_back { fail ChangesPayment {} }
    :item(new_id)
  }) catch _ {
    return @notice.add(
      "Not moved, since that would change Still held back: these articles average out with the"
        + " receipt. To move them anyway, take the receipt off with R, and enter it again afterward."
    )
  }

  @notice = "Moved {moved} to {path}."
}

// While the items that wait at the top are being sorted, the selection stays among them.
fn App.next_unsorted(self) -> Entry? {
  if not is_unsorted(@row()) { return none }
  if @rows.get(@selected + 1) is some(below) { return below.entry }
  above = @rows[@selected - 1]
  if is_unsorted(above) { above.entry } else { none }
}

fn is_unsorted(row: Row) -> Bool { row.entry is :item(_) and row.depth == 1 }
