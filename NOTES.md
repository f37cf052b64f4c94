# Notes

## Open questions
- **Is a deductible wanted?** The spec names none, and policies differ on whether it comes off before
  or after a limit. None is applied, and the saved estimate says so.
- **What is "total loss"?** It's taken to be the cost new less the allowances for age, before any
  limit. What's left after the limits is called the claim estimate.
- **What is an item's own estimate when its category is over a limit?** A category's cut isn't shared
  out among its items, since policies don't say which of them goes unpaid. It's shown on the category.
- **Do relatives list things on separate computers?** They're taken to share one list, and to say who
  is typing. Two lists can't be merged.

## Rules that must always hold
1. Each thing we list counts once, and both views show the same total loss, to the cent.
2. Moving a thing to another room never changes what it's worth, or what we can claim.
3. Inner limits apply before outer ones. No category is allowed more than its limit, and every cent
   that a limit takes off is shown.
4. An allowance for age never makes a thing worth less than nothing, or more than it costs new.
5. Nothing we listed is removed without asking us, even if it looks like a duplicate.
6. What we typed isn't lost: it's saved as we go, we're told if it can't be, and a list that can't be
   read is never written over.
