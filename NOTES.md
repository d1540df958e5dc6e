# Notes

## Open questions
The spec is a short brief. These are the readings that I chose, for the owner to confirm.

1. **Which date is "that date"?** I took the charge's date. So a department that existed in February
   and closed in April gets its February costs, though the entry is posted in May.
2. **Does a sender outrank a deliberate cross-charge?** I took "follows that person" literally. If
   the staff moves place the sender, the charge goes there, even if it was billed to a department
   that the reorganization didn't touch. To leave such a charge alone, give it no sender.
3. **How do budgets move?** I read "costs and their budgets" to mean that budget goes with the costs
   that it paid for, and only the unspent rest goes by the agreed shares. By shares alone, a
   department that inherits the heavy senders would look overspent through no fault of its own.
4. **Where does a charge with no rightful owner sit?** It stays where it was billed, and is listed.
   The spec names no suspense account, so I made none up.

## Rules that must always hold
1. Every correcting entry adds up to zero.
2. Nothing is posted in a closed month. A closed month is corrected in the first open one.
3. A charge with a known sender goes whole to that person's department, before any percentage split.
4. Nothing is assigned to a department that didn't exist on the charge's date, or in the budget's
   month.
5. No cent is lost or made up. All of a charge or a budget is either given an owner or listed as
   having none.
6. If a budget covered its costs, whoever takes over a cost gets the budget to cover it.
