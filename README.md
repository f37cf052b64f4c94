# Room by Room Claim

A full-screen terminal program for listing what was lost in a house fire. List your belongings by
walking through the rooms, cupboards and drawers, then sort the same items under the categories and
limits of your policy. It applies your allowances for age, points out things that two relatives may
both have listed, shows where a limit bites and what the insurer pays, and saves an itemized claim
estimate.

## Running it

Build the program, and then start it in a terminal.

    stet build
    tmp/main            # keeps its files in the folder ./claim
    tmp/main our-claim  # or in a folder that you name

In a form, Tab goes to the next field, Enter finishes and Esc cancels. Press `?` on the main screen for
all the keys. These steps make a first claim, starting from an empty folder:

1. The program asks who is listing. Type `Ann`, and press Enter.
2. Press `n` to add a place named `Bedroom`, and `n` again to add `Top drawer` inside it. Then press `a`
   to add an item named `Gold ring`, with a price of `1800`.
3. Press `w` to become `Bo`, and `a` to add a `Ring` at `1500`. It's marked as a possible duplicate.
   Press `d` to compare the two, and `2` and then `y` to remove Bo's.
4. Press Tab for the policy view, and `n` to add a category named `Jewelry`, with a limit of `1000`.
5. To select the ring, press `/`, type `ring` and press Enter. To sort it, press `m`, type `Jewelry` and
   press Enter. The limit bites by 800.00, and the screen shows this:

   ```
    Total loss 1,800.00   Over limits 800.00   Claim estimate 1,000.00

                                                Limit      Loss    Over  Estimate
    ▾ Whole policy                                     1,800.00  800.00  1,000.00
      ▾ Jewelry                 limit bites  1,000.00  1,800.00  800.00  1,000.00
          Gold ring                                    1,800.00          1,800.00
   ```

6. Press `s` to save `estimate.txt` for printing and `estimate.csv` for a spreadsheet, and `q` to quit.

## How the estimate is worked out

1. An item's **cost new** is its price times how many there were.
2. Its **loss** is that, less a percentage for each year of its age, counted by the month and up to a
   maximum. Each of those two percentages comes from the nearest category around it that gives one,
   and an item can have a yearly percentage of its own. The loss is rounded once, to the nearest
   cent, and half a cent goes to you. Articles that `M` has split off are rounded together with the
   ones before them: their loss is that of all those articles, less that of the earlier ones. So it
   can be a cent from the nearest, and the parts always add up to the whole.
3. Its **estimate** is the loss, with each article held to the lowest limit per item of the categories
   around it.
4. Each category adds up its own items and what its inner categories allow, and holds that to its
   limit. What the top one allows is the **claim estimate**.

## What the insurer pays

In the policy view, press `e` on the top line to enter the **deductible**. Any category's form says
whether it **pays replacement**, which is to pay back the allowance for age once you replace a thing.
A blank follows the category around it, and on the top line it means no.

Press `R` on an item to enter its one receipt, and again to update it as you buy more: what you've
spent in all, how many you've replaced, and a note. Blank the whole form to take it off.

1. Where replacement is paid, the replaced articles count at what you spent, but at no more than their
   cost new, and no less than the loss of an item of that many. **Articles on one receipt are taken to
   have cost the same each,** so a cheap one and a dear one average out. The other articles keep the
   rest of the item's loss. In any other category, a receipt is kept but adds nothing.
2. Each of those two parts is held to the limit per item on its own, and then the categories' limits
   apply as above.
3. The deductible comes off once, and what the limits cut off counts toward it. So the payment is the
   lower of what the limits allow and the total before any limit less the deductible, and is never
   below 0.00.

Press `P` for the deductible and three figures:

- **Payable now** is the payment with no receipt counted.
- **Due on receipts** is how much more it is with them.
- **Still held back** is how much more again it would be if every article not yet replaced were bought
  at its price new and added to its item's receipt.

The selected item's working says how much more you'd be paid by buying just its remaining articles in
that way. Items share their categories' limits and the deductible, so those amounts needn't add up to
Still held back.

Once there's a deductible, a category that pays replacement or a receipt, `estimate.txt` has those
figures and each receipt, and `estimate.csv` ends with the columns Replaced, Spent and Receipt note.

## Moving some of an item

If two of six chairs stood in another room, select the chairs, press `M`, and give the count and the
place. The two become an item of their own, and a receipt stays with the other four. A move never
changes a total. So if a cheap receipt means that this one would change Still held back, `M` refuses,
and says what to do.

## Spotting duplicates

If you chose "Keep both" by mistake, press `D` to go through the pairs that you kept, and `o` to reopen
the one on the screen.

Names are compared by their words, as NOTES.md says, and case, accents, invisible characters and ™ don't
matter. It misses some things, so read through the list before you send it.

- **Plurals.** It knows a final s, es after s, x, ch or sh, and ies for y. The only others that it knows
  are men, women, children, people, feet, teeth, geese, mice, cacti, heroes, potatoes, tomatoes, knives,
  wives, calves, elves, halves, leaves, loaves, scarves, shelves and wolves. All but mice count
  at the end of a longer word too, as in snowmen. Any other can be missed, such as Oxen for Ox.
- **A word written in two parts** is missed: Book shelf for Bookshelf, X-box for Xbox, or PS 5 for PS5.
- **Slips.** One letter that's dropped, added, mistyped or swapped with the next is forgiven in a long
  word, which has 6 to 30 letters, all from a to z. These can be missed:
  - A slip in a shorter word. A final s or a plural's ending isn't counted, and a final ie counts as one
    letter. So Hodie for Hoodie is missed, and so is Cnvas for Canvas.
  - A slip that gives the word an ending like a plural's, or ie, as in Washes for Washer, or Kettie for
    Kettle.
  - A slip in the first letter, one that isn't a letter, two slips in a word, or one in a model number.

## Your files

The list itself is saved in `inventory.json` after every change. If something else, such as a syncing
service, changes that file while the program is open, its version is kept in a folder such as
`claim/set-aside-1`. So is an earlier copy that you put back. Name that folder when you start the
program, to see what's in it.

You can add your own notes to `estimate.txt` or `estimate.csv`. Before `s` replaces a file that you've
edited, it keeps it as `estimate-edited-1.txt` or `estimate-edited-1.csv`, or under the next free
number, and names that copy on the screen.

## Esc and Alt

Esc by itself cancels. In a field, Alt-B and Alt-F move by a word, and Alt-Backspace and Alt-D delete
one. Alt never closes or answers anything, or runs a command. A terminal sends Alt and a key as Esc and
that key, so a key that comes within a twentieth of a second of Esc is taken as Alt. So is one that
follows an Esc while the program is still busy.

## Limits of the program

- Lists can't be merged, so relatives take turns with one list.
- `s` writes the estimate of the list on the screen, and doesn't say if `inventory.json` has been
  replaced since it was read.
- A note added to `estimate.txt` makes the program call the estimate out of date as it ends.
- Look-alikes are settled one pair at a time.
- A set-aside list or an edited estimate's copy doesn't keep its original's private permissions.
- If `inventory.json` is a link to another file in its folder, it opens but can't be saved.

## What's proved

The figures:

- Each item is in the list once, in one place and one category, and both outlines add up to the same
  total loss, which is the sum of the items' losses.
- An item's loss is worked out exactly as step 2 says. Age never makes it worth less than nothing or
  more than new.
- Each article is held to the lowest limit per item of its own category and of all those around it,
  and nothing else comes off an item's loss.
- Each category's limit is applied to what its inner limits let through, and no category is allowed
  more than its limit. The claim estimate and the amounts over the limits add up to the total loss.
- Moving a whole item or a place to another room, or adding, renaming or removing a place, changes no
  item's estimate, no category's figures and nothing about what's paid.
- Editing an item, or giving it a place or a category, leaves the other items, their losses and
  their estimates as they were.
- The figures, the possible duplicates and the rows that the screen is drawn from are always those of
  the current list, even after an undo. Drawing them is only tested.

Moving some of an item:

- No article is gained or lost: the two counts add up to the old one. The new item has the same
  details and category, and the receipt stays with the old one. No other item changes.
- The total loss, what each category allows, Payable now and Due on receipts stay as they were, to the
  cent. Still held back is checked on every such move, which is refused if that figure would change.
  This covers only the figures at the time of the move. From then on each part has its own receipt, so
  buying the same things at the same prices can bring more or less than it would have without the move.
- The two items are a kept pair, and each "Keep both" of the old one holds for the new one.
- It's one change, and what undo puts back is the very list from before it.
- It's only tested that `M` moves the count that you typed to the place that you chose, and that it
  refuses no move that it should allow.

What's paid:

- The three figures are worked out exactly as "What the insurer pays" says, from each item's own
  receipt and its own category's terms, and none is below 0.00. Which label each gets, on the screen
  and on the page, is only tested.
- Entering, updating or taking off a receipt changes no loss, no estimate and not Payable now. With a
  receipt for an item, you're never paid less than with none for it. An update can bring less than the
  receipt did before, as NOTES.md explains.
- With the receipts, or with everything replaced, no item counts as more than its limit per item times
  its quantity, and no category is allowed more than its limit. The three figures never come to more
  than would be payable now if everything had been new.
- No receipt is for more articles than its item has. Editing or moving an item leaves its receipt as
  it was.
- What replacing one item would bring is from 0.00 to Still held back. The amount itself is only tested.

Removing:

- An item leaves the list only when `y` is pressed at a question about that very item. That covers
  undo and redo too. The question's wording is only tested.
- In the review of duplicates, `1` or `2` asks about no item but the one that was drawn with that
  number. That `x` asks about the selected row is only tested.
- The pairs that `D` goes through are just those that were kept and whose items are both listed.
  Reopening one takes the answer back, and changes no item and no figure. That `o` reopens the pair
  on the screen, and no other, is only tested.

Undo:

- A form or a move that changes nothing in the list doesn't alter what you can undo or redo. That an
  untouched form changes nothing is only tested.

Saving:

- Any change to the list marks it as not saved, and the mark comes off only once that very list has
  been written. A save is tried straight after the key that made the change. Showing a failed save,
  and trying it again, are only tested.
- When you quit, the list has been saved, or else it's printed. If you changed it, that's so even if
  its file has since been replaced or removed. Telling that you changed it is only tested.
- The list is never saved unless it was first read without error, or there wasn't one yet, and you
  carry on from the very list that was read.
- Before each save, what's in the file is copied elsewhere, unless it's recognized as the list that was
  last saved. A version that lands in the instant before the file is replaced can be missed. Comparing
  the two lists, telling whether a failed save reached the file, and that the copy is named and replaces
  no other, are only tested.
- Both files of the estimate are made from the current list, with its own figures and possible
  duplicates. What goes on each of their lines is only tested.
- Before `s` replaces a file of the estimate, it copies it, unless it recognizes the file as one that it
  wrote. An edit that lands in the instant before the file is replaced can be missed. Recognizing the
  file, naming the copy, and that the copy replaces no other, are only tested.

The proofs say nothing about a call that panics, as a bug could make one do. They stop at the calls
that read a key and that read or write a file, and don't cover which file is named. That a saved list
reads back with all that was entered is only tested.

## What's only tested

- On drawn lists, a slow model checks the subtotal of each room and category, the amounts in each row
  of both views and in the working below them, and the amounts that are worked out for `estimate.txt`
  and `estimate.csv`. The tests also check that each item appears there once.
- The model also checks the three figures, each receipt's working, and what replacing an item would
  bring. A list from before receipts is tested to give the very same page and spreadsheet.
- The whole program is run on drawn commands, to check that `inventory.json` holds the current list
  after each one, and that `s` writes the estimate of that list. It's also run while something else
  replaces or removes that file or puts an earlier list back, to check that no version is lost, and
  while the estimate's files are edited, removed or refused by the disk, to check that each edit is
  copied once and nothing else is.
- On drawn lists and window widths, the tests check that from 60 columns up each row keeps the start
  of its name and its whole working, and that at any width no amount in the table is cut short.
- On drawn names and window widths, the tests check that each list to choose from, and each review of
  duplicates, shows as much of the end of a path as fits.
- Two tests type keys at random, up to 500 on each draw and 5,000 in one fixed sitting. They check that
  no item goes without a yes, that the views agree, and that the list can be read back.
- Each ASCII key, the arrows and the editing keys are sent with Alt to the whole program, on the main
  screen and in each kind of dialog, to check that none closes it, answers it or runs a command.
- Reading what's typed, spotting duplicates, moving and removing headings with their contents, what
  undo and redo put back after other changes, the warning that an estimate is out of date, and saving
  through a full disk or a power cut are tested too, and so is a list of 10,000 items.

## What's checked at run time

A list that's read from a file is refused if an item is in it twice, has no place or category, or has
a receipt for more articles than it has.
