// Going through the possible duplicates, a pair at a time.
part of app

pub fn App.is_suspect(self, id: ItemId) -> Bool {
  @suspects.any(pair => pair.first == id or pair.second == id)
}

// Starts at the selected item's pair, if it has one.
pub fn App.begin_review(edit self) {
  entry = @row().entry
  own = @suspects.find_where(pair => entry == :item(pair.first) or entry == :item(pair.second))
  @review(own else 0)
}

// Shows the pair at this position, going round from the last to the first.
pub fn App.review(edit self, at: Int) {
  if @suspects.is_empty() {
    @dialog = none
    @notice = "No possible duplicates are left to look at."
  } else {
    @dialog = :review(at.floor_mod(@suspects.size))
  }
}

pub fn App.keep_both(edit self, at: Size) {
  pair = @suspects[at]
  @change("marking {@list.item(pair.first).details.name} as no duplicate", (edit list) => {
    list.tell_apart(pair.first, pair.second)
    :item(pair.second)
  })

  @review(at)
}
