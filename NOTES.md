# Notes

## Open questions
None.

## Rules that must always hold
1. Each thing we list counts once, and both views show the same total loss, to the cent. Moving some of
   an item's articles gains or loses none, and one undo puts the list back just as it was before.
2. Moving a thing, or some of its articles, to another room never changes what it's worth, what we can
   claim, or what we're paid, now or as we replace things. For a move of some articles, that covers the
   figures at the time of the move, and not later purchases.
3. Inner limits apply before outer ones. No category is allowed more than its limit, and every cent
   that a limit takes off is shown.
4. An allowance for age never makes a thing worth less than nothing, or more than it costs new.
5. Nothing we listed is removed without asking us, even if it looks like a duplicate. Any "Keep both"
   can be taken back while both items are listed, and doing so removes nothing.
6. What we typed isn't lost: it's saved as we go, we're told if it can't be, and a list that can't be
   read is never written over. A version of the list that something else put in its file, even one that
   we once saved, is kept before it's written over. So is what we wrote into a saved estimate.
7. A receipt never lowers what we're paid, compared with none for that item, and never changes Payable
   now. Receipts never get us past a limit, or more than we'd be paid if everything had been new.
8. A key pressed with Alt never closes a form, answers a question or runs a command.
9. Two names that differ only in what README.md says doesn't matter, or in a plural that it lists, are
   treated as the same name.

## Other rules
- An amount has two decimal places and no currency, and is at most 999,999,999.99. A comma can only
  set off thousands. A quantity is at most 999,999 and an age 1,000 years, so a year of purchase
  isn't taken for an age. An age such as 1.2 years is rounded to the nearest month.
- A blank price counts as 0.00, and a blank age takes nothing off. An item that isn't in a category
  yet counts under the top line's terms alone. The policy view and the estimate point these out.
- A blank limit is no limit, and a limit of 0 allows nothing.
- The total loss is the sum of the items' losses, before any limit. The deductible and receipts come into
  neither it, the claim estimate nor the tables.
- "Pays replacement" takes yes, no, y or n, in either case. A category's terms say so where it pays.
- A receipt's blank count is stored as the item's quantity, so it stays as it is if that's raised
  later. Spent can be 0. A count or a note with nothing spent is refused, and so is a quantity below
  the count. Taking a receipt off doesn't ask first, and can be undone.
- An item with no price has a cost new of 0.00, so its receipt adds nothing until it has one.
- The review of duplicates, the kept pairs and any question that would remove an item say if it has a
  receipt.
- An item's working shows its receipt, and says if its category doesn't pay replacement. It says what
  buying the rest would bring only where that's paid and articles remain, and counts every limit and the
  deductible. A long note on a receipt is cut short there, and is whole on the page.
- The advice for newcomers isn't shown while an item with a receipt is selected, to leave it room.
- A deductible of 0, or an empty category that pays replacement, is enough to put the three figures in
  the saved estimate. Without those figures, the page says that no deductible was taken off. With them,
  it gives the deductible, and a blank one is shown as 0.00.
- What a category's limit takes off is shown on the category, and isn't shared among its items.
- "Keep both" is remembered, even after a rename, until the pair is reopened or one of the two is
  removed. A reopened pair is judged as if it had never been answered, so it's marked only if it's still
  a possible duplicate.
- In a window of at least 60 columns and 24 rows, with amounts under 1,000,000.00 and rows up to four
  levels below the top line, both views show the first ten characters of each name, and the selected
  row's whole working. To make room, the room view leaves out Listed by, then Age, then Cost new, and
  the policy view Limit, then Over, then Loss. In a window of any size, an amount in the table is
  shown whole or not at all.
- In a list to choose from, and under `d` and `D`, a path that doesn't fit loses its start, marked by
  "…". Its last name is cut, at its end, only if there's no room for it and that mark. Typing narrows a
  list by the whole path, even the part that isn't shown.
- `/` gives each item's name and then its whole path. A long name is cut to make room for the path's
  last name, but keeps at least half of the room. Under `d` and `D`, such a path gets a line of its own.
- `M` refuses a blank, a count outside 1 to the quantity, and one that would leave fewer articles than
  the receipt has replaced, unless they all move. Choosing the place that the item is in says so.
- The item that `M` splits off is listed after the others, and is selected. The two are never joined
  again, but by undo, which asks first and says which item the articles go back to. Each kept pair that
  the move makes is reopened on its own.
- Removing a place or a category keeps what was inside it, which goes to the one around it.
- Undo goes back 50 changes, within one sitting. An undo or a redo asks first if it would take an
  item off the list. Any other goes ahead, even if it takes back a place or a category, and says
  what it did.
- A form or a move that leaves everything as it was is no change: nothing is saved, and undo and redo
  stay as they were. Any real change ends redo.
- The estimate's files are written only on `s`, over the earlier ones. If either no longer
  matches the list, the program says so as it ends.
- Only one copy of the program on a computer can have a folder open.
- If the list was changed in this sitting and its file no longer holds it, byte for byte, it's saved again
  at the end.
- If the list still can't be saved as the program ends, it's printed, and the exit code is 1.
