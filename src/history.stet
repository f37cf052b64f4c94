// Undo and redo, for one sitting.
part of app

// Each step holds a whole list, so the oldest are let go.
const max_undo_steps = 50

pub table Direction | title: Str {
  undo              | "Undo"
  redo              | "Redo"
}

// The list and the selection on the other side of a change. `action` is worded to follow "Undid".
type Step { action: Text, list: Frozen<Inventory>, side: Side, entry: Entry }

fn App.as_step(self, action: Str) -> Step {
  Step { action, list: @list, side: @side, entry: @row().entry }
}

fn App.remember(edit self, action: Str) {
  if @past.size == max_undo_steps { _ = @past.remove(0) }
  @past.push(@as_step(action))
  @undone.clear()
}

// Whether the list has been changed in this sitting, even if that was undone.
pub fn App.has_changed(self) -> Bool { not (@past.is_empty() and @undone.is_empty()) }

fn App.next_step(self, direction: Direction) -> read Step? {
  match direction {
    :undo => @past.last()
    :redo => @undone.last()
  }
}

// Whether this is the list still, or is just what one undo would put back.
spec fn App.can_undo_to(self, list: Inventory) -> Bool {
  @list.value == list or (@next_step(:undo) is some(step) and identical(step.list.value, list))
}

// The change that would be undone or redone next.
pub fn App.next_action(self, direction: Direction) -> Str {
  (@next_step(direction) else panic("there's a step that way")).action
}

// The items that the next undo or redo would take off the list.
pub fn App.dropped_by(self, direction: Direction) -> List<Entry> {
  claim if @next_step(direction) is some(next) { keeps_all_but(result, @list, next.list) }

  step = @next_step(direction) else return []
  kept = Set.of(step.list.items.map(item => item.id))
  @list.items.filter(item => not kept.has(item.id)).map(item => Entry.item(item.id))
}

// If the next step takes back a split, returns the whole item that it would restore. No other step
// both drops an item and raises a count.
pub fn App.rejoined_by(self, direction: Direction) -> Item? {
  list = (try @next_step(direction)).list
  if list.items.size >= @list.items.size { return none }
  for at, item in list.items {
    now = @list.items[at]
    if now.id == item.id and now.details.facts.quantity < item.details.facts.quantity {
      return item
    }
  }

  none
}

// Undoes or redoes a change, but asks first if an item would go, since quitting would make that
// final.
pub fn App.retrace(edit self, direction: Direction) {
  if @next_step(direction) is none { return @notice.add("There's nothing to {direction.name}.") }
  if @dropped_by(direction).is_empty() {
    @take_step(direction)
  } else {
    @dialog = :retrace(direction)
  }
}

pub fn App.confirm_retrace(edit self, direction: Direction) {
  claim keeps_all_but((old self).dropped_by(direction), old @list, @list)
  claim (old self).next_step(direction) is some(taken) and identical(@list, taken.list)

  @take_step(direction)
  @dialog = none
}

fn App.take_step(edit self, direction: Direction) {
  claim (old self).next_step(direction) is some(taken) and identical(@list, taken.list)

  step = copy (@next_step(direction) else panic("there's a step that way"))
  match direction {
    :undo => {
      _ = @past.pop()
      @undone.push(@as_step(step.action))
      @notice = "Undid {step.action}. Press r to redo it."
    }
    :redo => {
      _ = @undone.pop()
      @past.push(@as_step(step.action))
      @notice = "Redid {step.action}."
    }
  }

  @show_list(step.list, step.side, step.entry)
}
