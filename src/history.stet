// Undo and redo, for one sitting.
part of app

// Each step holds a whole list, so the oldest are let go.
const max_undo_steps = 50

pub table Direction | title: Str {
  undo              | "Undo"
  redo              | "Redo"
}

// What was done. `action` is worded to follow "Undid". If some of an item's articles were split
// off, `split_from` is that item.
type Change { action: Text, split_from: ItemId? }

// The list and the selection on the other side of a change.
type Step { change: Change, list: Frozen<Inventory>, side: Side, entry: Entry }

fn App.as_step(self, take change: Change) -> Step {
  Step { change, list: @list, side: @side, entry: @row().entry }
}

fn App.remember(edit self, take change: Change) {
  if @past.size == max_undo_steps { _ = @past.remove(0) }
  @past.push(@as_step(change))
  @undone.clear()
}

// Whether the list has been changed in this sitting, even if that was undone.
pub fn App.has_changed(self) -> Bool { not (@past.is_empty() and @undone.is_empty()) }

fn App.next_step(self, direction: Direction) -> read Step? {
  match direction {
    :undo => @past.last()
    :redo => @undone.last()
  }
}

// Whether this is the list still, or is just what one undo would put back.
spec fn App.can_undo_to(self, list: Inventory) -> Bool {
  @list.value == list or (@next_step(:undo) is some(step) and identical(step.list.value, list))
}

// The change that would be undone or redone next.
pub fn App.next_action(self, direction: Direction) -> Str {
  (@next_step(direction) else panic("there's a step that way")).change.action
}

// The items that the next undo or redo would take off the list.
pub fn App.dropped_by(self, direction: Direction) -> List<Entry> {
  claim if @next_step(direction) is some(next) { keeps_all_but(result, @list, next.list) }

  step = @next_step(direction) else return []
  kept = Set.of(step.list.items.map(item => item.id))
  @list.items.filter(item => not kept.has(item.id)).map(item => Entry.item(item.id))
}

// If the next step takes back a split, returns the whole item that it would restore.
pub fn App.rejoined_by(self, direction: Direction) -> Item? {
  if direction is :redo { return none }
  step = try @next_step(direction)
  step.list.item(try step.change.split_from)
}

// Undoes or redoes a change, but asks first if an item would go, since quitting would make that
// final.
pub fn App.retrace(edit self, direction: Direction) {
  if @next_step(direction) is none { return @notice.add("There's nothing to {direction.name}.") }
  if @dropped_by(direction).is_empty() {
    @take_step(direction)
  } else {
    @dialog = :retrace(direction)
  }
}

pub fn App.confirm_retrace(edit self, direction: Direction) {
  claim keeps_all_but((old self).dropped_by(direction), old @list, @list)
  claim (old self).next_step(direction) is some(taken) and identical(@list, taken.list)

  @take_step(direction)
  @dialog = none
}

fn App.take_step(edit self, direction: Direction) {
  claim (old self).next_step(direction) is some(taken) and identical(@list, taken.list)

  step = copy (@next_step(direction) else panic("there's a step that way"))
  match direction {
    :undo => {
      _ = @past.pop()
      @undone.push(@as_step(step.change))
      @notice = "Undid {step.change.action}. Press r to redo it."
    }
    :redo => {
      _ = @undone.pop()
      @past.push(@as_step(step.change))
      @notice = "Redid {step.change.action}."
    }
  }

  @show_list(step.list, step.side, step.entry)
}
