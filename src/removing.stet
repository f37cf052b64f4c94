// Removing an entry, which always takes a question and an answer.
part of app

pub fn App.ask_to_remove(edit self) {
  claim if (old self).row().depth > 0 {
    @dialog is some(:removal(asked, _)) and asked == (old self).row().entry
  }

  row = @row()
  if row.depth == 0 {
    return @notice.add("{row.name(@list, @side)} holds everything, so it stays.")
  }

  @dialog = :removal(row.entry, none)
}

pub fn App.confirm_removal(edit self, entry: Entry) {
  claim keeps_all_but([entry], old @list, @list)
  claim if entry is :item(id) { not @list.has_item(id) }

  // So by `estimate.rooms_are_ignored`, removing a place changes no estimate.
  claim if old @side is :rooms and entry is :heading(_) { differs_only_in_rooms(old @list, @list) }

  side = @side
  name = Text(entry.name(@list, side))
  @go_to(side, entry)

  // The top heading is always above it.
  above = @rows[@selected - 1].entry
  @change("removing {name}", (edit list) => {
    match entry {
      :item(id) => list.remove_item(id)
      :heading(id) => list.remove_heading(side, id)
    }

    above
  })

  @close_dialog()
  @notice = "Removed {name}. Press u to undo that."
}

pub fn App.close_dialog(edit self) {
  if @dialog is some(:removal(_, some(at))) { @review_at(:suspects, at) } else { @dialog = none }
}
