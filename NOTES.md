# Notes

## Open questions
- **Is a deductible wanted?** The spec names none, and policies differ on whether it comes off before
  or after a limit. None is applied, and the saved estimate says so.
- **What is "total loss"?** It's taken to be the cost new less the allowances for age, before any
  limit. What's left after the limits is called the claim estimate.
- **What is an item's own estimate when its category is over a limit?** A category's cut isn't shared
  out among its items, since policies don't say which of them goes unpaid. It's shown on the category.
- **Do relatives list things on separate computers?** They're taken to share one list, and to say
  who is typing. Two lists can't be merged. If two are in use at once through a syncing service, the
  one on the screen is saved and the other is set aside, even if it's newer, to be copied across by
  hand.
- **Should undo also ask before it takes back a place, a category or an edit?** Rule 5 is taken to be
  about items, so it doesn't. Redo brings those back, but only until the program ends or another
  change is made. A form that's sent untouched counts as a change.
- **Should one person's two sofas in different rooms be suspected?** They aren't, or every room's lamp
  would be. So a duplicate is missed if a second relative types without pressing `w` first.
- **Should "Keep both" be reviewable?** It's final once undo can't reach it, and the pair is no longer
  marked on the screen or in the estimate.
- **Should `s` ask before it replaces an estimate that was edited by hand?** It doesn't, so notes that
  are added to `estimate.csv` in a spreadsheet are lost unless they're saved under another name.
- **Where should a list go if it can't be saved in its folder?** It's printed at the end, which is no
  help if the window has been closed. The program writes nowhere outside that folder.

## Rules that must always hold
1. Each thing we list counts once, and both views show the same total loss, to the cent.
2. Moving a thing to another room never changes what it's worth, or what we can claim.
3. Inner limits apply before outer ones. No category is allowed more than its limit, and every cent
   that a limit takes off is shown.
4. An allowance for age never makes a thing worth less than nothing, or more than it costs new.
5. Nothing we listed is removed without asking us, even if it looks like a duplicate.
6. What we typed isn't lost: it's saved as we go, we're told if it can't be, and a list that can't be
   read is never written over.

## Other rules
- An amount has two decimal places and no currency, and is at most 999,999,999.99. A comma can only
  set off thousands. A quantity is at most 999,999 and an age 1,000 years, so a year of purchase
  isn't taken for an age. An age such as 1.2 years is rounded to the nearest month.
- A blank price counts as 0.00, and a blank age takes nothing off. An item that isn't in a category
  yet counts under the top line's terms alone. The policy view and the estimate point these out.
- A blank limit is no limit, and a limit of 0 allows nothing.
- Two items are possible duplicates if they share two thirds of the words in the shorter name, in
  whatever rooms. Case, accents, plurals, a few English synonyms and a slip in a long word don't
  matter. A word is long at six letters from a to z, not counting a final s or a plural's ending,
  and its first letter has to be right. If one named person listed both, they need to share every
  word, and the place.
- Possible duplicates both count until one is removed. "Keep both" is remembered, even after a rename.
- Removing a place or a category keeps what was inside it, which goes to the one around it.
- Undo goes back 50 changes, within one sitting. An undo or a redo asks first if it would take an
  item off the list. Any other goes ahead, even if it takes back a place or a category, and says
  what it did.
- The estimate's files are written only on `s`, over the earlier ones. If either no longer
  matches the list, the program says so as it ends.
- Only one copy of the program on a computer can have a folder open. If something else changes
  `inventory.json` meanwhile, such as a syncing service, the next save first copies that version to
  `set-aside-1`, or the next free number. The program says so until it ends, and again as it ends.
  A change that lands between that look and the save itself is still written over.
- If the list was changed in this sitting and its file no longer holds it, it's saved again at the
  end.
- If the list still can't be saved as the program ends, it's printed, and the exit code is 1.
