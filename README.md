# Room by Room Claim

A full-screen terminal program for listing what was lost in a house fire. List your belongings by
walking through the rooms, cupboards and drawers, then sort the same items under the categories and
limits of your policy. It applies your allowances for age, points out things that two relatives may
both have listed, shows where a limit bites and what the insurer pays, and saves an itemized claim
estimate.

## Running it

Build the program, and then start it in a terminal.

    stet build
    tmp/main            # keeps its files in the folder ./claim
    tmp/main our-claim  # or in a folder that you name

In a form, Tab goes to the next field, Enter finishes and Esc cancels. Press `?` on the main screen for
all the keys. These steps make a first claim, starting from an empty folder:

1. The program asks who is listing. Type `Ann`, and press Enter.
2. Press `n` to add a place named `Bedroom`, and `n` again to add `Top drawer` inside it. Then press `a`
   to add an item named `Gold ring`, with a price of `1800`.
3. Press `w` to become `Bo`, and `a` to add a `Ring` at `1500`. It's marked as a possible duplicate.
   Press `d` to compare the two, and `2` and then `y` to remove Bo's.
4. Press Tab for the policy view, and `n` to add a category named `Jewelry`, with a limit of `1000`.
5. To select the ring, press `/`, type `ring` and press Enter. To sort it, press `m`, type `Jewelry` and
   press Enter. The limit bites by 800.00, and the screen shows this:

   ```
    Total loss 1,800.00   Over limits 800.00   Claim estimate 1,000.00

                                                Limit      Loss    Over  Estimate
    ▾ Whole policy                                     1,800.00  800.00  1,000.00
      ▾ Jewelry                 limit bites  1,000.00  1,800.00  800.00  1,000.00
          Gold ring                                    1,800.00          1,800.00
   ```

6. Press `s` to save `estimate.txt` for printing and `estimate.csv` for a spreadsheet, and `q` to quit.

## How the estimate is worked out

1. An item's **cost new** is its price times how many there were.
2. Its **loss** is that, less a percentage for each year of its age, counted by the month and up to a
   maximum. Each of those two percentages comes from the nearest category around it that gives one,
   and an item can have a yearly percentage of its own. The loss is rounded once, to the nearest
   cent, and half a cent goes to you. Articles that `M` has split off are rounded as "Moving some of an
   item" says.
3. Its **estimate** is the loss, with each article held to the lowest limit per item of the categories
   around it.
4. Each category adds up its own items and what its inner categories allow, and holds that to its
   limit. What the top one allows is the **claim estimate**.

## What the insurer pays

In the policy view, press `e` on the top line to enter the **deductible**. Any category's form says
whether it **pays replacement**, which is to pay back the allowance for age once you replace a thing.
A blank follows the category around it, and on the top line it means no.

Press `R` on an item to enter its one receipt, and again to update it as you buy more: what you've
spent in all, how many you've replaced, and a note. Blank the whole form to take it off.

1. Where replacement is paid, the replaced articles count at what you spent, but at no more than their
   cost new, and no less than the loss of an item of that many. **Articles on one receipt are taken to
   have cost the same each,** so a cheap one and a dear one average out, and an updated receipt can
   bring less than it did before. The other articles keep the rest of the item's loss. In any other
   category, a receipt is kept but adds nothing.
2. Each of those two parts is held to the limit per item on its own, and then the categories' limits
   apply as above.
3. The deductible comes off once, and what the limits cut off counts toward it. So the payment is the
   lower of what the limits allow and the total before any limit less the deductible, and is never
   below 0.00.

Press `P` for the deductible and three figures:

- **Payable now** is the payment with no receipt counted.
- **Due on receipts** is how much more it is with them.
- **Still held back** is how much more again it would be if every article not yet replaced were bought
  at its price new and added to its item's receipt.

The selected item's working says how much more you'd be paid by buying just its remaining articles in
that way. Items share their categories' limits and the deductible, so those amounts needn't add up to
Still held back.

Once there's a deductible, a category that pays replacement or a receipt, `estimate.txt` has those
figures and each receipt, and `estimate.csv` ends with the columns Replaced, Spent and Receipt note.

## Moving some of an item

If two of six chairs stood in another room, select the chairs, press `M`, and give the count and the
place. The two become an item of their own, and a receipt stays with the other four.

A move never changes a total. Articles that move no longer average out with a receipt for less than the
price new, so if that would change Still held back, `M` refuses, and says what to do. After a move, each
part has its own receipt, so buying the same things at the same prices can bring more or less than it
would have without the move.

Articles that are split off are rounded together with the ones before them: their loss is that of all
those articles, less that of the earlier ones. So the parts add up to the whole to the cent, whatever
the allowances are later changed to, and a part can be a cent from what it would be if it were typed in
afresh. Editing an item's price, age, count or own allowance rounds it on its own again.

## Spotting duplicates

Two items that may be one thing are marked, and both count until you remove one. Press `d` to go through
those pairs, and either remove an item or choose "Keep both". If you chose that by mistake, press `D` to
go through the pairs that you kept, and `o` to reopen the one on the screen.

Two items are marked if they share two thirds of the words in the shorter name, in whatever rooms. If
one named person listed both, they need to share every word, and the place. A few English synonyms, such
as sofa and couch, count as one word. Case, invisible characters, ™ and ℠ don't matter, and nor do
accents on Latin, Greek or Cyrillic letters, or the strokes of ø, ł and đ. A name is saved as you
entered it.

The program misses some things, so read through the list before you send it.

- **Plurals.** In a word of three letters or more, it knows a final s, es after s, x, ch or sh, and ies
  for y. The only others that it knows are men, women, children, people, feet, teeth, geese, mice,
  cacti, heroes, potatoes, tomatoes, knives, wives, calves, elves, halves, leaves, loaves, scarves,
  shelves and wolves. All but mice count at the end of a longer word too, as in snowmen. Any other can
  be missed, such as Oxen for Ox.
- **A word written in two parts** is missed: Book shelf for Bookshelf, X-box for Xbox, or PS 5 for PS5.
- **Slips.** One letter that's dropped, added, mistyped or swapped with the next is forgiven in a long
  word, which has 6 to 30 letters, all from a to z. These can be missed:
  - A slip in a shorter word. A final s or a plural's ending isn't counted, and a final ie counts as one
    letter. So Hodie for Hoodie is missed, and so is Cnvas for Canvas.
  - A slip that gives the word an ending like a plural's, or ie, as in Washes for Washer, or Kettie for
    Kettle.
  - A slip in the first letter, one that isn't a letter, two slips in a word, or one in a model number.

## Your files

The list itself is saved in `inventory.json` after every change.

Something else, such as a syncing service, may change that file while the program is open, or you may
put an earlier copy back. The list on the screen wins, even if the other is newer, but the next save
first copies the other to a folder such as `claim/set-aside-1`. It takes the next free number, unless
one of those folders already has that very version. Only the list that the program last saved, or else
the one that it opened, needs no copy, however that's laid out. The program names the folder on the
screen until it ends, and again as it ends. To see what's in that folder, name it when you start the
program. If the file changes again during a save, that save fails and is tried again.

You can add your own notes to `estimate.txt` or `estimate.csv`. Before `s` replaces a file that you've
edited, it keeps it as `estimate-edited-1.txt` or `estimate-edited-1.csv`, or under that file's next
free number, and names the copy on the screen. It never replaces or removes a copy. A file counts as
edited unless it's just what the program last wrote there. The program tells by a checksum in a hidden
file beside it, and keeps a copy if that's missing or can't be read. If one of the two files can't be
read, copied or written, or changes while `s` is at work, it stays as it is and `s` says so. The other
is still saved.

With the list and the estimate alike, a change in the instant before the new file takes the old one's
place goes unnoticed.

## Esc and Alt

Esc by itself cancels. In a field, Alt-B and Alt-F move by a word, and Alt-Backspace and Alt-D delete
one. Alt never closes or answers anything, or runs a command. A terminal sends Alt and a key as Esc and
that key, so a key that comes within a twentieth of a second of Esc is taken as Alt. So is one that
follows an Esc while the program is still busy.

## Limits of the program

- Lists can't be merged, so relatives take turns with one list.
- `s` writes the estimate of the list on the screen, and doesn't say if `inventory.json` has been
  replaced since it was read.
- A note added to `estimate.txt` makes the program call the estimate out of date as it ends.
- Look-alikes are settled one pair at a time.
- A set-aside list or an edited estimate's copy doesn't keep its original's private permissions.
- If `inventory.json` is a link to another file in its folder, it opens but can't be saved.

## What's proved

`stet prove` proves what's in this section for every input. The proofs say nothing about a call that
panics, as a bug could make one do. They stop at the calls that read a key and that read or write a
file, and don't cover which file is named. The jobs around them that are only tested are in the next
section, under the same headings.

### The figures

- Each item is in the list once, in one place and one category, and both outlines add up to the same
  total loss, which is the sum of the items' losses.
- An item's loss is worked out exactly as step 2 of "How the estimate is worked out" says, with the
  rounding of articles that were split off. Age never makes it worth less than nothing or more than
  new.
- Each article is held to the lowest limit per item of its own category and of all those around it,
  and nothing else comes off an item's loss.
- Each category's limit is applied to what its inner limits let through, and no category is allowed
  more than its limit. The claim estimate and the amounts over the limits add up to the total loss.
- Moving a whole item or a place to another room, or adding, renaming or removing a place, changes no
  item's estimate, no category's figures and nothing about what's paid.
- Editing an item, or giving it a place or a category, leaves the other items, their losses and
  their estimates as they were.
- The figures, the possible duplicates and the rows that the program keeps for drawing the screen are
  always worked out from the current list, even after an undo.

### What's paid

- The three figures are worked out exactly as "What the insurer pays" says, from each item's own
  receipt and its own category's terms, and none is below 0.00.
- Entering, updating or taking off a receipt changes no loss, no estimate and not Payable now. With a
  receipt for an item, you're never paid less than with none for it.
- With the receipts, or with everything replaced, no item counts as more than its limit per item times
  its quantity, and no category is allowed more than its limit. The three figures never come to more
  than would be payable now if everything had been new.
- No receipt is for more articles than its item has. Editing or moving an item leaves its receipt as
  it was.
- What replacing one item would bring is from 0.00 to Still held back.

### Moving some of an item

- No article is gained or lost: the two counts add up to the old one. The new item has the same
  details and category, and the receipt stays with the old one. No other item changes.
- The total loss, what each category allows, Payable now and Due on receipts stay as they were, to the
  cent. This covers only the figures at the time of the move.
- The two items are a kept pair, and each "Keep both" of the old one holds for the new one.
- The move is one change, and what undo puts back is the very list from before it.

### Removing, duplicates and undo

- An item leaves the list only when `y` is pressed at a question about that very item. That covers
  undo and redo too.
- In the review of duplicates, `1` or `2` asks about no item but the one that was drawn with that
  number.
- The program's list of kept pairs has just those that were kept and whose items are both listed.
  Reopening a pair takes the answer back, and changes no item and no figure.
- A form or a move that changes nothing in the list doesn't alter what you can undo or redo.

### Saving

- Any change to the list marks it as not saved, and the mark comes off only once that very list has
  been written. A save is tried straight after the key that made the change.
- When you quit, the list has been saved, or else it's printed. If the program can tell that you changed
  it, that's so even if its file has since been replaced or removed.
- The list is never saved unless it was first read without error, or there wasn't one yet, and you
  carry on from the very list that was read.
- Before each save, what's found in the file is copied elsewhere, unless the program takes it for the
  list that was last saved.
- Both files of the estimate are made from the current list, with its own figures and possible
  duplicates.
- Before `s` replaces a file of the estimate, it copies what it finds there, unless it takes that for
  what it last wrote.

Neither copy is sure to have a change that lands in the instant before the file is replaced.

## What's only tested

`stet test --scripts` runs the tests. Many of them try lists, names or keys that are drawn at random.
Some compare the program with a slow model, which is a second and plainer working of the same rules.

### The figures

- Drawing the screen is only tested, and so is what goes on each line of `estimate.txt` and
  `estimate.csv`. The model checks the subtotal of each room and category, the amounts in each row of
  both views and in the working below them, and the amounts in both files. The tests also check that
  each item appears there once.
- From 60 columns up, each row is tested to keep the start of its name and its whole working. On drawn
  widths, the tests also check that no amount in the table is cut short, and that each list to choose
  from and each review of duplicates shows as much of the end of a path as fits.
- Reading what's typed is only tested, and so is moving or removing a heading with its contents.

### What's paid

- Which label each of the three figures gets, on the screen and on the page, is only tested. So are
  each receipt's working, and the amount that replacing one item would bring. The model checks them all.
- A list from before receipts is tested to give the very same page and spreadsheet.

### Moving some of an item

- It's only tested that `M` moves the count that you typed to the place that you chose, and that it
  refuses no move that it should allow.

### Removing, duplicates and undo

- The wording of each question is only tested, and so is that `x` asks about the selected row.
- Spotting duplicates is only tested. So is that `D` goes through the kept pairs, and that `o` reopens
  the pair on the screen and no other.
- It's only tested that an untouched form changes nothing. So is what undo and redo put back, apart
  from the undo of a move.
- Two tests type keys at random, up to 500 on each draw and 5,000 in one fixed sitting. They check that
  no item goes without a yes, that the views agree, and that the list can be read back.

### Saving

- It's only tested that a saved list reads back with all that was entered.
- Showing a failed save and trying it again are only tested. So are telling whether a failed save
  reached the file, and telling whether you changed the list.
- Recognizing the list that was last saved, or an estimate that the program wrote, is only tested. So is
  that each copy is named to you and replaces no other.
- The warning that an estimate is out of date is only tested, and so is saving through a full disk or a
  power cut.
- The whole program is run on drawn commands, to check that `inventory.json` holds the current list
  after each one, and that `s` writes the estimate of that list. It's also run while something else
  replaces or removes that file or puts an earlier list back, to check that no version is lost, and
  while the estimate's files are edited, removed or refused by the disk, to check that each edit is
  copied once and nothing else is.

### The whole program

- Each ASCII key, the arrows and the editing keys are sent with Alt, on the main screen and in each kind
  of dialog, to check that none closes it, answers it or runs a command.
- The built program is run on the steps under "Running it", and on a list of 10,000 items.

## What's checked at run time

- Still held back is checked on every move of some of an item, and the move is refused if that figure
  would change.
- A list that's read from a file is refused if an item is in it twice, has no place or category, or has
  a receipt for more articles than it has.
