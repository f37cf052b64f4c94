# Reviews

## 2027-01-09, at 147adf6, after `M` was added

I ran the built program on a terminal, and changed no code. I found one small bug. I found no wrong
figure, lost data or panic.

### Bug

**Some irregular plurals hide a duplicate.**
- Input: in a new list, Ann adds `Man's watch` at 100. Press `w` to become Bo, add `Men's watch` at
  100, and press `s` and `d`.
- Right answer: they're marked as a possible duplicate. NOTES.md says that plurals don't matter, and
  names no exception. `Boy's watch` and `Boys' watches` are marked, and so are `Knife` and `Knives`.
- What it did: it marked neither, and said "No possible duplicates are left to look at." The total loss
  was 200.00, and `estimate.txt` didn't warn that they may be one thing.
- The same happens with `Child's books` and `Children's books`, `Woman's coat` and `Women's coats`,
  `Toy wolf` and `Toy wolves`, and `Cactus` and `Cacti`.

### For the owner to decide

The first two start from the ticket's six chairs, at 100 each, with a loss of 80 each.

1. **May moving some of an item change what's paid later?** This is the open question in NOTES.md.
   Rule 2 says no, and `M` refuses some counts that the ticket allows in order to keep it. But the
   refusal only covers the figures at the moment of the move:
   - Move two chairs, and then buy four for 300 and two for 200. Due on receipts is 40.00. Without the
     move, the same 500 brings 20.00.
   - With a receipt for four at 300, move two before the policy is marked as paying replacement. The
     move goes ahead. Once it's marked, Still held back is 40.00, where without the move it's 20.00.
   - With a limit of 90 an item and a receipt for four at 340, moving two is refused. Following the
     message's advice lowers Still held back from 40.00 to 20.00. The message doesn't give the amount,
     or say which way it goes.
2. **Should `s` warn if the list's file has been replaced?** Open the list, let a syncing service replace
   `inventory.json` with one that has nine chairs, and press `s` and `q` without changing anything. The
   estimate has six chairs, the saved list has nine, and nothing is said, on the screen or at the end.
   No version is lost, but the older figures could be sent to the insurer.
3. **Should a long place keep its end, and not its start, where it's cut short?** Put a Top drawer and a
   Bottom drawer in `Upstairs › Master bedroom › Walk-in closet › Oak chest of drawers`. `M` offers two
   lines that look the same, both ending in `drawer…`, even at 200 columns. Typing `top` picks out the
   right one. At 60 columns, the reviews under `d` and `D` also lose the drawer's name.
4. **Is it all right for two identical articles to differ by a cent?** Take two at 19.99, aged 5m, at 10%
   a year, and move one. The spreadsheet has 19.16 for one and 19.15 for the other. That keeps the
   total, as README.md says, but nothing on either row explains it to an insurer.

### What I tried, and found right

- 300 drawn lists with nested limits, odd cents, receipts and counts up to 999,999, each split once or
  twice with `M`. The total loss, the claim estimate and the three figures matched a separate model in
  exact fractions, and no article was gained or lost. All 30 refusals had a receipt for less than the
  price new.
- `M` at 60 columns: a count that's too high, the item's own place, a split of a split, undo and redo,
  and the help. Undo gave back the very same file.
- Names with formulas, quotes, Japanese, emoji, a change of writing direction, or 300 letters, through
  the page, the spreadsheet and a restart. Also 45 nested categories, and windows down to 1 by 1.
- A list that was empty, cut short, doubled or had an unknown field was refused and left alone. A linked
  folder opens. An `inventory.json` that links outside its folder is refused.
- A second window on the same folder, a list replaced just before a change, and an estimate edited by hand.
- With 10,000 items that all look alike, opening took 2 s and a split 2 s more. Splitting one item 150
  times, which makes 11,325 kept pairs, took 2.4 s in all.

## 2027-01-09, at d89c92c, a second look

I ran the built program on a terminal, looked where the review above didn't, and changed no code. I
found four bugs, of which the last three are small. I found no wrong figure or panic.

### Bugs, worst first

1. **Alt and a key throws away a form, and what's typed next is run as commands.**
   - Input: in a new list, add `Lamp` at 10. Press `a`, and fill in `Oak table`, 1200, an age of 3 and
     the note `From Grandma`. Press Alt-B, the usual key for going back a word, which a terminal sends
     as Esc and `b` together. Then type `sturdy `.
   - Right answer: the form stays open with all that was typed, whether or not the cursor moves. Rule 6
     says that what we typed isn't lost, and nobody pressed Esc.
   - What it did: the form closed, the table was gone, and the only message was "No limit bites."
     Then `s` wrote the estimate, `u` asked about undoing the lamp, and the `y` of `sturdy` answered it.
     The screen and `inventory.json` were left with no items, and no message. `r` brings the lamp back
     if someone notices in time, but nothing brings back the form. Alt-Backspace closes a form too.
2. **Putting back the previous version of the list is written over, with no copy and no word.**
   - Input: add `Ring` and `Lamp`, copy `inventory.json`, and remove the lamp with `x` and `y`. With the
     program still open, put the copy back, as a syncing service's "restore" would. Press `q`.
   - Right answer: that version is kept in `set-aside-1`, and the program says so. README.md and
     NOTES.md both promise that when something else changes the file.
   - What it did: it saved the list without the lamp over it, kept no copy, said nothing and exited
     with 0. With one more change before the copy is put back, it's set aside as it should be.
3. **A slip in some long words hides a duplicate.**
   - Input: Ann adds `Bookshelves` at 100. Press `w` to become Bo, add `Bookshlves` at 100, and press
     `s` and `d`.
   - Right answer: they're marked. NOTES.md says that a slip in a word of six letters or more doesn't
     matter, and `Bookshelf` and `Bookshlf` are marked.
   - What it did: it marked neither, the total loss was 200.00, and `estimate.txt` had no warning.
   - The same happens with `Headscarves` and `Headscraves`, and `Penknives` and `Penknves`. It also
     happens with `Hoodie` and `Hodie`, though `Jacket` and `Jaket` are marked.
4. **An unseen character, a ™ or a stroked letter hides a duplicate.**
   - Input: as in 3, with `Samsung TV`, and the same name pasted with a left-to-right mark (U+200E)
     before it, as text from a web page can have.
   - Right answer: they're marked, since the two rows show the very same name.
   - What it did: as in 3. It's the same with a zero-width space, and with `Thermos™` and `Thermos`,
     though `Lego® set` and `Lego` are marked. So it is with `Łóżko` and `Lozko`, and `Søren's watch` and
     `Soren's watch`, though NOTES.md says that accents don't matter.

### For the owner to decide

1. **Should a note in the estimate make it count as out of date?** README.md invites notes. Press `s`,
   add a line to `estimate.txt`, and open and quit with no change. It says "The saved estimate no longer
   matches the list", though every figure does. Following its advice moves the notes to a copy. While
   the notes stay, the warning can't tell the family when the figures really are old.
2. **Should one answer settle a group of look-alikes?** Ann and Bo each list a `Lamp` in each of eight
   rooms, and all 16 are real. The review opens at "1 of 8", climbs to "1 of 14", and takes 64 presses
   of `k` to finish.
3. **Should a word match the same word in two parts?** `Bookshelf` and `Book shelf`, `Earrings` and
   `Ear rings`, `Xbox` and `X-box`, `PS5` and `PS 5`, and `TV` and `T.V.` aren't marked, so both count
   with no warning. That follows the rule in NOTES.md.
4. **Should a copy be as private as its original?** With the files at mode 600, saving keeps that mode,
   but `estimate-edited-1.txt` and `set-aside-1/inventory.json` are made readable by every user.

### What I tried, and found right

- 60 drawn sittings of 400 commands, with clicks, the wheel, pastes, resizing, moving and removing
  headings, undo and redo. None panicked, each item was in the spreadsheet once, and its totals matched
  a separate model in exact fractions.
- 39 odd prices, ages, counts and percentages. Each was refused or read as meant, and an untouched
  form then changed nothing. Pasted tabs, line breaks and control characters ran no command.
- 1,258 single slips in 36 words. The only misses were those of bug 3, and `canvas`, which NOTES.md
  doesn't count as long.
- The folder renamed, deleted, made again, or swapped for a copy while open, and then a second window
  on it. Each list was saved, set aside or printed. Finished entries outlasted SIGHUP, SIGTERM and SIGKILL.
- A folder named `.`, with spaces, or not there yet, a file named as the folder, and piped input. An
  `estimate.txt` that links to the list, or an `estimate.csv` that's a folder, is reported and left alone.
- At 60 columns, an item under three nested limits with a receipt and six-figure amounts: its whole
  working, the questions, the forms' refusals, the page and the spreadsheet.
