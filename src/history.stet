// Undo and redo, for one sitting.
part of app

// Each step holds a whole list, so the oldest are let go.
const max_undo_steps = 50

// The list and the selection on the other side of a change. `action` is worded to follow "Undid".
type Step { action: Text, list: Frozen<Inventory>, side: Side, entry: Entry }

fn App.as_step(self, action: Str) -> Step {
  Step { action, list: @list, side: @side, entry: @row().entry }
}

fn App.remember(edit self, action: Str) {
  if @past.size == max_undo_steps { _ = @past.remove(0) }
  @past.push(@as_step(action))
  @undone.clear()
}

pub fn App.undo(edit self) {
  step = @past.pop() else return @notice.add("There's nothing to undo.")
  @undone.push(@as_step(step.action))
  @restore(step)
  @notice = "Undid {step.action}. Press r to redo it."
}

pub fn App.redo(edit self) {
  step = @undone.pop() else return @notice.add("There's nothing to redo.")
  @past.push(@as_step(step.action))
  @restore(step)
  @notice = "Redid {step.action}."
}

fn App.restore(edit self, step: Step) {
  @side = step.side
  @show_list(step.list, step.entry)
}
