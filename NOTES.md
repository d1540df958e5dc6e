# Notes
[README.md](README.md) gives the main rules, and explains the words that are used here.

## Rules that must always hold
1. Every entry, budget transfer and adjustment adds up to zero.
2. Nothing is posted in a closed month. A closed month is corrected in the first open one.
3. A charge with a known sender goes whole to that person's department, before any percentage split.
   It follows them through mergers, even if they joined a department that had ended.
4. Nothing is assigned to a department that didn't exist on the charge's date, or in the month of the
   budget or the adjustment. Such a department only gets a line to undo what was posted. Once everything
   is posted, only what's listed as ownerless stays with it.
5. No cent is lost or made up. All of a charge or a budget is either given an owner or listed as
   having none.
6. If a budget covered its costs, with the ownerless ones netted, whoever takes over a cost gets the
   budget to cover it. A department whose refunds outweigh its charges counts as having no costs.
7. At each split, each part of a charge is its exact share rounded up or down. Two successors with the
   same percentage get monthly totals within a cent of each other, however the books are ordered. A
   charge that was already posted may stay a cent from its part, and an adjustment makes that up.
8. Once everything is posted, each department has exactly what one first run on today's books would
   give it, of each budget and of each billed department's month of charges. A further run then has
   nothing to post.
9. The `default_owner` takes only what would be listed, and what it takes follows its mergers. A charge
   that has no ownerless part, or has its own `owner`, gets exactly the entry that it would without it.
10. A sender or a project that can't be placed never changes who gets a charge that was billed to a
    department that existed on its date.
11. Unless it has its own `owner`, none of a charge that was billed to an unknown department ends up
    with any department.

## Other rules

### Names, amounts and dates
- Amounts are in one currency. They and percentages have two decimal places. Names match exactly.
- A change or a move counts from its own day. The changes of one day happen at once, so a department
  has at most one, and a successor has to exist afterward. Absorbing others doesn't count as a change
  of the absorbing department, even if the merger lists it among them.
- A department needn't exist when an entry is posted. One that closed in April gets its February costs
  in May.

### Charges
- A sender outranks a deliberate cross-charge. If the sender can be placed, the charge goes there, even
  if it was billed to a department that the reorganization didn't touch, or before it took effect. To
  leave it alone, give it no sender.
- A sender who has left, or isn't in `staff`, is treated as no sender, with no warning. So "Ann" for
  "ann" goes unnoticed. The same goes for a project.
- If a charge goes by the shares and the billed department didn't exist on its date, they start from the
  sender's last department, or else the project's, or else the billed one. So if the sender's department
  closed, the charge is ownerless, even if the billed one has successors.
- Nothing links a refund to its charge. If the sender moved in between, one department pays and another
  is refunded.
- An `owner` or the `default_owner` gets one line for what it takes and any share of its own. If it's the
  billed department, what it takes stays there.

### Odd cents
- Each split starts its tally afresh in each calendar month of the charges' dates. Charges pass through
  it by date and then by id. Ids are compared as names are, so "10" comes before "9". A charge's parts
  that reach the same split are added up first. Every charge that goes by the shares counts, whoever
  takes its ownerless part, and no other charge does.
- Each successor gets its exact share, rounded toward zero. The odd cents go, one each, to successors
  whose share was rounded. First come those furthest short of their exact share of the month's tally,
  counting this amount and what they've just got of it, or for a refund, those furthest over. Ties go
  by name. So a refund needn't mirror its charge to the cent, and adding or removing a charge can move
  the odd cents of that month's later ones.
- The one-cent rule may leave a department with a cent of a charge that it has no share in, or with a
  cent below zero.

### Budgets
- An overspent budget is divided in proportion to the costs. Odd cents go to those that lost the most
  by rounding down, and ties go by name.
- The net ownerless cost against a budget is divided in proportion among the `traced_to` and `reason`
  pairs with positive totals. It's rounded as an overspent budget is. Budget that paid for it is
  ownerless too.
- A change during a month divides the unspent budget by calendar days. A department that opens during
  a month has that budget for the days from then on. The part for each run of days between changes is
  rounded first, with a tied cent going to the earlier run. It then goes by the shares, in no tally, and
  is rounded at each split as an overspent budget is.
- A budget for an unknown department goes with that name's costs, and the rest is listed.

### What's posted
- A posted line counts whatever its `posted_in`, its `basis` or its department. The ownerless lists in
  `posted` have to be well formed, but are otherwise ignored.
- A charge or a budget that has posted lines can't be taken out of the books. To undo it, make its
  amount 0.00.

### What's refused
- A change or a move is refused if it names an unknown department. So is a move to a department that
  hasn't opened by that day.
- Two moves on one day that disagree are refused, even if one names a department that has ended and the
  other its successor.
- A repeated charge id, two budgets for one department and month, a negative budget and an unknown JSON
  field are refused. So are charges whose sizes add up to more than 92,233,720,368,547,758.07.
- An `owner` is refused if it didn't exist on the charge's date, so it never follows a merger. That, and
  an unknown `default_owner`, are refused even if they aren't needed.
- Whether a department would get any of a charge to an unknown one is judged after rounding.
- Anything posted is refused if it has no lines or doesn't add up to zero. A posted entry needs a charge
  with its id, date and billed department, and a transfer needs its budget. An adjustment needs a charge
  that was billed to its department that month.
- Posted amounts are too large only if what's left to correct for one department, of one charge, budget
  or month's adjustment, goes beyond what an amount can hold as the posted lines are taken off in turn.
  So adding a run's own output to the end of `posted` never gets the books refused.
