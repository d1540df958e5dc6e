# Notes

## Open questions
None.

## Rules that must always hold
1. Every entry, budget transfer and adjustment adds up to zero.
2. Nothing is posted in a closed month. A closed month is corrected in the first open one.
3. A charge with a known sender goes whole to that person's department, before any percentage split.
   It follows them through mergers, even if they joined a department that had ended.
4. Nothing is assigned to a department that didn't exist on the charge's date, or in the month of the
   budget or the adjustment. Such a department only gets a line to undo what was posted, and once
   everything is posted, only what's listed as ownerless stays with it.
5. No cent is lost or made up. All of a charge or a budget is either given an owner or listed as
   having none.
6. If a budget covered its costs, with the ownerless ones netted, whoever takes over a cost gets the
   budget to cover it. A department whose refunds outweigh its charges counts as having no costs.
7. At each split, each part of a charge is its exact share rounded up or down, and two successors with
   the same percentage get monthly totals within a cent of each other, however the books are ordered.
   A charge that was already posted may stay a cent from its part, and an adjustment makes that up.
8. Once everything is posted, each department has exactly what one first run on today's books would
   give it, of each budget and of each billed department's month of charges.
9. If the output is added to `posted`, a second run has nothing to post.
10. A charge that has no ownerless part, or has its own `owner`, gets exactly the entry that it would
    get with no `default_owner`.
11. A sender or a project that can't be placed never changes who gets a charge that was billed to a
    department that existed on its date.
12. Unless it has its own `owner`, none of a charge that was billed to an unknown department ends up
    with any department.
13. A default owner's charges follow its mergers, and never go to a department that didn't exist on
    their date.

## Other rules
- A department has to exist on the charge's date, and not when the entry is posted. So one that closed
  in April gets its February costs in May.
- A sender outranks a deliberate cross-charge. If the staff moves place the sender, the charge goes
  there, even if it was billed to a department that the reorganization didn't touch, or before it took
  effect. To leave it alone, give it no sender.
- Nothing in the input is taken to reflect the changes. So after a spin-off, a charge to the old name
  is divided even if it was billed after the announcement.
- A refund goes by its own date, as nothing links it to its charge. If the sender moved in between, one
  department pays and another is refunded.
- A change or a move counts from its own day. The changes of one day happen at once, so a department
  has at most one, and a successor has to exist afterward. Absorbing others doesn't count as a change
  of the absorbing department, even if the merger lists it among them.
- A person or a project with no new move goes along with a merger, and stays put in a spin-off.
- A move may be to a department that has ended by that day. From the move's day on, the person or
  project is treated as if it had been in that department when it ended. Two moves on one day still
  disagree if one names that department and the other its successor.
- If its department splits up or closes, it can't be placed. When neither the sender nor the project
  can be, the shares start from the billed department, if that existed on the charge's date. If it
  didn't, they start from the sender's last department, or else the project's, or else the billed one.
  So if the sender's closed, that charge has no owner, even if the billed one has successors.
- A sender who has left, or isn't in `staff`, is treated as no sender, with no warning. So "Ann" for
  "ann" goes unnoticed. The same goes for a project.
- A charge with no rightful owner stays where it was billed, or goes back there, and is listed in every
  run, unless its `owner` or the `default_owner` takes it.
- A charge's `owner` takes the parts that would be listed, and nothing else. The charge still counts in
  the tallies. Budget follows that cost, but the unspent rest doesn't go to the `owner`.
- The `default_owner` does the same for each charge or refund that has no `owner`. If it takes anything,
  the `basis` is `default_owner`, and the charge gets its entry even for one cent. It has one line for
  that and any share of its own. If it was billed, what it takes stays there.
- Once the `default_owner` has merged, all of that goes for its successor. A charge's own `owner` doesn't
  follow mergers. For a person, a project and the `default_owner`, a split into just one other
  department is a merger.
- The `default_owner` may be set, changed or removed between runs, and the next corrects the difference.
  One that isn't among the departments is refused, even if no charge needs it.
- Each split keeps a tally for each calendar month of the charges' dates, starting afresh. Charges pass
  through it by date, and then by id, compared as names are, so "10" comes before "9". A charge's parts
  that reach the same split are added up first. Charges that a sender or a project places don't count.
- Each successor gets its exact share, rounded toward zero. The odd cents go, one each, to successors
  whose share was rounded. First come those furthest short of their exact share of the month's tally,
  counting this amount and what they've just got of it, or for a refund, those furthest over. Ties go
  by name. So a refund needn't mirror its charge to the cent, and adding or removing a charge can move
  the odd cents of that month's later ones.
- The unspent rest of a budget is in no tally. It's rounded by itself at each split, as an overspent
  budget is.
- An open month is corrected in itself. A charge or a part that doesn't move gets no line, and an
  amount of 0.00 is never listed, except as a first line.
- Every posted line counts, whatever its `posted_in`, its `basis` or its department, and as often as
  it's given. The ownerless lists in `posted` have to be well formed, but are otherwise ignored.
- A charge that has a posted entry can't be taken out of the books. To undo it, make its amount 0.00.
  The same goes for a budget.
- A charge gets no new entry if it has a posted one, goes by `shares` with no ownerless part, and each
  department that's off is off by 0.01 and existed on its date. The billed department counts too. Such
  a charge may leave a department with a cent that it has no share in, or with a cent below zero.
- One adjustment for each billed department and month makes up those cents, and takes back any posted
  adjustments that are no longer right, however large. Budget follows the adjusted totals.
- Budget goes with the costs that it paid for, and only the unspent rest goes by the agreed shares.
- An overspent budget is divided in proportion to the costs. Odd cents go to those that lost the most
  by rounding down, and ties go by name.
- All the ownerless charges and refunds against one budget count as one net cost, never below zero.
  That's divided among the `traced_to` and `reason` pairs with positive totals, in proportion, and is
  rounded as an overspent budget is. Budget that paid for it has no owner either.
- A change during a month divides the unspent budget by calendar days. A department that opens during
  a month has that budget for the days from then on. The part for each run of days between changes is
  rounded first, with a tied cent going to the earlier run, and then goes by the shares.
- A budget for an unknown department isn't refused. It goes with that name's costs, and the rest is
  listed. A change or a move that names one is refused, as is a move to a department that hasn't opened
  by that day.
- Whether a department would get any of a charge to an unknown one is judged after rounding. If such a
  charge has an `owner`, it's placed like any other, so its sender or project still comes first. If it's
  for 0.00, the one-cent rule holds as usual, so an adjustment may take back stray posted cents.
- These are refused too: a repeated charge id, two budgets for one department and month, two moves
  on one day that disagree, a negative budget, an unknown JSON field, and charges whose sizes add up
  to more than 92,233,720,368,547,758.07.
- So are an `owner` that didn't exist on the charge's date, even if it isn't needed, and anything posted
  that has no lines or doesn't add up to zero. A posted entry needs a charge with its id, date and
  billed department, a transfer needs its budget, and an adjustment needs a charge that was billed to
  its department that month.
- Posted amounts are too large only if what's left to correct for one department, of one charge, budget
  or month's adjustment, goes beyond what an amount can hold as the posted lines are taken off in turn.
  So adding a run's own output to the end of `posted` never gets the books refused.
- Amounts are in one currency. They and percentages have two decimal places. Names match exactly.
