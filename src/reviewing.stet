// Going through the possible duplicates, or those that were kept, a pair at a time.
part of app

pub fn App.is_suspect(self, id: ItemId) -> Bool { @suspects.any(pair => pair.has(id)) }

// Starts at the selected item's pair, if it has one.
pub fn App.begin_review(edit self) {
  entry = @row().entry
  own = @suspects.find_where(pair => entry is :item(id) and pair.has(id))
  @review(own else 0)
}

// Shows the pair at this position, going round from the last to the first.
pub fn App.review(edit self, at: Int) {
  if @suspects.is_empty() {
    @dialog = none
    @notice = "No possible duplicates are left to look at."
  } else {
    @dialog = :review(at.floor_mod(@suspects.size))
  }
}

pub fn App.keep_both(edit self, at: Size) {
  claim @dialog is none | some(:review(_))

  pair = @suspects[at]
  @change("marking {@list.item(pair.first).details.name} as no duplicate", (edit list) => {
    list.keep_both(pair)
    :item(pair.second)
  })

  @review(at)
}

// Starts at the selected item's pair, if it has one.
pub fn App.begin_review_kept(edit self) {
  entry = @row().entry
  own = @list.kept_pairs().find_where(pair => entry is :item(id) and pair.has(id))
  @review_kept(own else 0)
}

// Shows the kept pair at this position, going round from the last to the first.
pub fn App.review_kept(edit self, at: Int) {
  count = @list.kept_pairs().size
  if count == 0 {
    @dialog = none
    @notice.add("There's no pair to show where you chose \"Keep both\".")
  } else {
    @dialog = :review_kept(at.floor_mod(count))
  }
}

pub fn App.reopen(edit self, pair: Pair) {
  claim not @list.is_kept(pair)

  // So by `estimate.answers_are_ignored`, it changes no figure.
  claim @list.items == (old @list).items and differs_only_in_items(old @list, @list)

  names = "{@list.item(pair.first).details.name} and {@list.item(pair.second).details.name}"
  @change("reopening {names}", (edit list) => {
    list.reopen(pair)
    :item(pair.second)
  })

  @notice = "Reopened {names}. "
}
