// Going through the possible duplicates, or the kept pairs, a pair at a time.
part of app

// Which pairs are gone through, and what's said if there are none.
pub table Review | if_none: Str {
  suspects       | "No possible duplicates are left to look at."
  kept           | "There's no pair to show where you chose \"Keep both\"."
}

pub fn App.is_suspect(self, id: ItemId) -> Bool { @suspects.any(pair => pair.has(id)) }

fn App.pairs_in(self, review: Review) -> Frozen<List<Pair>> {
  match review {
    :suspects => @suspects
    :kept => Frozen.of(@list.kept_pairs())
  }
}

// Starts at the selected item's pair, if it has one.
pub fn App.begin_review(edit self, review: Review) {
  entry = @row().entry
  own = @pairs_in(review).find_where(pair => entry is :item(id) and pair.has(id))
  @review_at(review, own else 0)
}

// Shows the pair at this position, going round from the last to the first.
pub fn App.review_at(edit self, review: Review, at: Int) {
  count = @pairs_in(review).size
  if count == 0 {
    @dialog = none
    @notice = review.if_none
  } else {
    @dialog = :review(review, at.floor_mod(count))
  }
}

// The pair leaves the review, which carries on from position `at`.
pub fn App.keep_both(edit self, pair: Pair, at: Size) {
  claim @dialog is none | some(:review(:suspects, _))

  @change("marking {@list.item(pair.first).details.name} as no duplicate", (edit list) => {
    list.keep_both(pair)
    :item(pair.second)
  })

  @review_at(:suspects, at)
}

// Takes back "Keep both", and carries on through the kept pairs from position `at`.
pub fn App.reopen(edit self, pair: Pair, at: Size) {
  claim not @list.is_kept(pair)

  // So by `estimate.answers_are_ignored`, it changes no figure.
  claim @list.items == (old @list).items and differs_only_in_items(old @list, @list)

  names = "{@list.item(pair.first).details.name} and {@list.item(pair.second).details.name}"
  @change("reopening {names}", (edit list) => {
    list.reopen(pair)
    :item(pair.second)
  })

  @review_at(:kept, at)
  @notice = "Reopened {names}." + if @dialog is none { " {Review.kept.if_none}" } else { "" }
}
