# Reviews

## 2027-01-09, at 3190cfb: no bug found
What I tried, through the built command:
- About 48,000 random runs against a separate model, written for this review. They had chains of
  splits, spin-offs, mergers and closures, late hires, refunds, owners, default owners, a leap day and
  odd names. Between runs, maps and moves were amended, and posted entries were lost or repeated. Every
  output matched to the cent, and once posted, left nothing to post.
- Odd input: repeated keys, unknown fields, exponents, the largest amounts, the years 0 and 9999, bad
  UTF-8, and a file that's cut short, doubled or reached through a link. Also the command's own output
  as its input, and a full disk. Each was answered rightly or refused with a message.
- Large books: a million charges with a default owner (6 s), those posted three times over (1.4 GB of
  input, 8 s), a split 10,000 ways, 300 mergers in a chain, and 300,000 budgets. The slowest was 500,000
  charges for a project with 2,000 moves (12 s).

The README's library example also works from another project.

### For the owner to decide
The program does each of these as README.md or NOTES.md says, but they could hurt. In the examples,
Sales splits 60/40 into North and South on January 1, Print closes that day, and a charge is for 100.00
on March 10.

1. **A default owner that merges stops taking charges.** Finance took a Print charge, and that was
   posted. Then the map is amended, so that Finance merged into Ops on March 1. The next run moves the
   100.00 back to Print and lists it. Naming Ops as the default owner gives Ops the February charges
   too. Should a default owner follow mergers, as a sender does? This is the open question in NOTES.md.
2. **A default owner hides a misspelled department.** A charge billed to "Slaes" used to be listed as
   `not_listed`. With a default owner it goes whole to Finance, and nothing is listed. Once that's
   posted, mending the spelling gets the books refused. The way out is to make the charge 0.00 and add
   it again with a new id. Should the output say what the default owner took, and why?
3. **A misspelled sender goes by the shares, with no warning.** With ann in South, a Sales charge from
   "Ann" gives North 60.00. Should senders and projects that aren't in the books be listed?
4. **An out-of-date staff record outranks a correct bill.** If ann's last move was to Sales, her charge
   that was billed to North loses 40.00 to South. If it was to Print, her charge that was billed to Ops
   has no owner, and now goes to the default owner without being listed.
5. **A sender undoes a deliberate cross-charge,** even one from before the reorganization. With ann in
   Ops, her charge of the June before, billed to Finance, is moved to Ops.
6. **A refund can go to a department that never paid.** If ann moves from South to North between a
   charge and its refund, South pays 100.00 and North gets 100.00 back.
7. **A spin-off goes on dividing for ever.** If Sales carries on and spins off 40% as South, a charge to
   Sales a year later, with no sender or project, still loses 40.00. Nothing in the books can say that
   billing has caught up.
8. **A budget that covered its net costs can leave a department short.** Sales had 100.00, and was billed
   100.00 for North, 50.00 for South and a refund of 50.00 for Ops. North gets 66.67 and South 33.33.
9. **An output that's pasted into `posted` twice is reversed, with no warning.** The next run moves the
   whole charge from North and South back to Sales. If it was really posted just once, posting that
   leaves the cost with a department that has ended.
