# Reviews

## 2027-01-09, at 147adf6, after `M` was added

I ran the built program on a terminal, and changed no code. I found one small bug. I found no wrong
figure, lost data or panic.

### Bug

**Some irregular plurals hide a duplicate.**
- Input: in a new list, Ann adds `Man's watch` at 100. Press `w` to become Bo, add `Men's watch` at
  100, and press `s` and `d`.
- Right answer: they're marked as a possible duplicate. NOTES.md says that plurals don't matter, and
  names no exception. `Boy's watch` and `Boys' watches` are marked, and so are `Knife` and `Knives`.
- What it did: it marked neither, and said "No possible duplicates are left to look at." The total loss
  was 200.00, and `estimate.txt` didn't warn that they may be one thing.
- The same happens with `Child's books` and `Children's books`, `Woman's coat` and `Women's coats`,
  `Toy wolf` and `Toy wolves`, and `Cactus` and `Cacti`.

### For the owner to decide

The first two start from the ticket's six chairs, at 100 each, with a loss of 80 each.

1. **May moving some of an item change what's paid later?** This is the open question in NOTES.md.
   Rule 2 says no, and `M` refuses some counts that the ticket allows in order to keep it. But the
   refusal only covers the figures at the moment of the move:
   - Move two chairs, and then buy four for 300 and two for 200. Due on receipts is 40.00. Without the
     move, the same 500 brings 20.00.
   - With a receipt for four at 300, move two before the policy is marked as paying replacement. The
     move goes ahead. Once it's marked, Still held back is 40.00, where without the move it's 20.00.
   - With a limit of 90 an item and a receipt for four at 340, moving two is refused. Following the
     message's advice lowers Still held back from 40.00 to 20.00. The message doesn't give the amount,
     or say which way it goes.
2. **Should `s` warn if the list's file has been replaced?** Open the list, let a syncing service replace
   `inventory.json` with one that has nine chairs, and press `s` and `q` without changing anything. The
   estimate has six chairs, the saved list has nine, and nothing is said, on the screen or at the end.
   No version is lost, but the older figures could be sent to the insurer.
3. **Should a long place keep its end, and not its start, where it's cut short?** Put a Top drawer and a
   Bottom drawer in `Upstairs › Master bedroom › Walk-in closet › Oak chest of drawers`. `M` offers two
   lines that look the same, both ending in `drawer…`, even at 200 columns. Typing `top` picks out the
   right one. At 60 columns, the reviews under `d` and `D` also lose the drawer's name.
4. **Is it all right for two identical articles to differ by a cent?** Take two at 19.99, aged 5m, at 10%
   a year, and move one. The spreadsheet has 19.16 for one and 19.15 for the other. That keeps the
   total, as README.md says, but nothing on either row explains it to an insurer.

### What I tried, and found right

- 300 drawn lists with nested limits, odd cents, receipts and counts up to 999,999, each split once or
  twice with `M`. The total loss, the claim estimate and the three figures matched a separate model in
  exact fractions, and no article was gained or lost. All 30 refusals had a receipt for less than the
  price new.
- `M` at 60 columns: a count that's too high, the item's own place, a split of a split, undo and redo,
  and the help. Undo gave back the very same file.
- Names with formulas, quotes, Japanese, emoji, a change of writing direction, or 300 letters, through
  the page, the spreadsheet and a restart. Also 45 nested categories, and windows down to 1 by 1.
- A list that was empty, cut short, doubled or had an unknown field was refused and left alone. A linked
  folder opens. An `inventory.json` that links outside its folder is refused.
- A second window on the same folder, a list replaced just before a change, and an estimate edited by hand.
- With 10,000 items that all look alike, opening took 2 s and a split 2 s more. Splitting one item 150
  times, which makes 11,325 kept pairs, took 2.4 s in all.
