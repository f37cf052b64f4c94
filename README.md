# Room by Room Claim

A full-screen terminal program for listing what was lost in a house fire. List your belongings by
walking through the rooms, cupboards and drawers, then sort the same items under the categories and
limits of your policy. It applies your allowances for age, points out things that two relatives may
both have listed, shows where a limit bites, and saves an itemized claim estimate.

```
 Total loss 3,780.00   Over limits 400.00   Claim estimate 3,380.00

                                             Limit      Loss    Over  Estimate
 ▾ Whole policy                                     3,780.00  400.00  3,380.00
   ▾ Jewelry                 limit bites  2,000.00  2,400.00  400.00  2,000.00
       Gold ring             limit bites  1,500.00  1,800.00  300.00  1,500.00
       Earrings ×2                                    600.00            600.00
   ▸ Household                                      1,380.00          1,380.00
```

## Running it

    stet build
    tmp/main            # keeps its files in the folder ./claim
    tmp/main our-claim  # or in a folder that you name

Press `?` for all the keys. In a form, Tab goes to the next field and Enter finishes. To try it:

1. Give your name, `Ann`. Press `n` to add `Bedroom`, and `n` again to add `Top drawer` inside it.
2. Press `a` to add a `Gold ring` at `1800`.
3. Press `w` to become `Bo`, and add a `Ring` at `1500`. It's marked as a possible duplicate. Press
   `d` to compare them, and `2` and then `y` to remove Bo's.
4. Press Tab for the policy view, and `n` to add `Jewelry` with a limit of `1000`.
5. Select the ring, press `m` and choose Jewelry. The limit bites by 800.00.
6. Press `s` to save `estimate.txt` for printing and `estimate.csv` for a spreadsheet, and `q` to quit.

The list itself is saved in `inventory.json` after every change.

## How the estimate is worked out

1. An item's **cost new** is its price times how many there were.
2. Its **loss** is that, less a percentage for each year of its age, counted by the month and up to a
   maximum. Each of those two percentages comes from the nearest category around it that gives one,
   and an item can have a yearly percentage of its own. The loss is rounded once, to the nearest
   cent, and half a cent goes to you.
3. Its **estimate** is the loss, with each article held to the lowest limit per item of the categories
   around it.
4. Each category adds up its own items and what its inner categories allow, and holds that to its
   limit. What the top one allows is the **claim estimate**.

## What's proved

- Each item is in the list once, in one place and one category, and both outlines add up to the same
  total loss, which is the sum of the items' losses.
- Moving an item or a place to another room, or removing a place, changes no item's estimate and no
  category's figures.
- Each category's limit is applied to what its inner limits let through, and no category is allowed
  more than its limit. The claim estimate and the amounts over the limits add up to the total loss.
- Age never makes an item worth less than nothing or more than new.
- The only operation on the list that drops an item is removing it, and the interface does that only
  after `y` at its question. That undo and redo also ask is only tested.
- The list is never saved unless it was first read without error, or there wasn't one yet.

## What's only tested

The exact allowance for age, the terms that a category inherits and the subtotals of each room are
tested against a slow model. Reading what's typed, spotting duplicates, the screens, the saved
estimate, undo, and saving through a full disk or a power cut are tested too, and so is a list of
10,000 items. A list that's read from a file is checked at run time, and refused if it breaks the
first rule above.
