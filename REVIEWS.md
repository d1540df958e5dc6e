# Reviews

## 2027-01-09, at 3190cfb: no bug found
What I tried, through the built command:
- About 48,000 random runs against a separate model, written for this review. They had chains of
  splits, spin-offs, mergers and closures, late hires, refunds, owners, default owners, a leap day and
  odd names. Between runs, maps and moves were amended, and posted entries were lost or repeated. Every
  output matched to the cent, and once posted, left nothing to post.
- Odd input: repeated keys, unknown fields, exponents, the largest amounts, the years 0 and 9999, bad
  UTF-8, and a file that's cut short, doubled or reached through a link. Also the command's own output
  as its input, and a full disk. Each was answered rightly or refused with a message.
- Large books: a million charges with a default owner (6 s), those posted three times over (1.4 GB of
  input, 8 s), a split 10,000 ways, 300 mergers in a chain, and 300,000 budgets. The slowest was 500,000
  charges for a project with 2,000 moves (12 s).

The README's library example also works from another project.

### For the owner to decide
The program does each of these as README.md or NOTES.md says, but they could hurt. In the examples,
Sales splits 60/40 into North and South on January 1, Print closes that day, and a charge is for 100.00
on March 10.

1. **A default owner that merges stops taking charges.** Finance took a Print charge, and that was
   posted. Then the map is amended, so that Finance merged into Ops on March 1. The next run moves the
   100.00 back to Print and lists it. Naming Ops as the default owner gives Ops the February charges
   too. Should a default owner follow mergers, as a sender does? This is the open question in NOTES.md.
2. **A default owner hides a misspelled department.** A charge billed to "Slaes" used to be listed as
   `not_listed`. With a default owner it goes whole to Finance, and nothing is listed. Once that's
   posted, mending the spelling gets the books refused. The way out is to make the charge 0.00 and add
   it again with a new id. Should the output say what the default owner took, and why?
3. **A misspelled sender goes by the shares, with no warning.** With ann in South, a Sales charge from
   "Ann" gives North 60.00. Should senders and projects that aren't in the books be listed?
4. **An out-of-date staff record outranks a correct bill.** If ann's last move was to Sales, her charge
   that was billed to North loses 40.00 to South. If it was to Print, her charge that was billed to Ops
   has no owner, and now goes to the default owner without being listed.
5. **A sender undoes a deliberate cross-charge,** even one from before the reorganization. With ann in
   Ops, her charge of the June before, billed to Finance, is moved to Ops.
6. **A refund can go to a department that never paid.** If ann moves from South to North between a
   charge and its refund, South pays 100.00 and North gets 100.00 back.
7. **A spin-off goes on dividing for ever.** If Sales carries on and spins off 40% as South, a charge to
   Sales a year later, with no sender or project, still loses 40.00. Nothing in the books can say that
   billing has caught up.
8. **A budget that covered its net costs can leave a department short.** Sales had 100.00, and was billed
   100.00 for North, 50.00 for South and a refund of 50.00 for Ops. North gets 66.67 and South 33.33.
9. **An output that's pasted into `posted` twice is reversed, with no warning.** The next run moves the
   whole charge from North and South back to Sales. If it was really posted just once, posting that
   leaves the cost with a department that has ended.

## 2027-01-09, at fec2bd3: no bug found in a second review
I looked where the review above didn't:
- Wide and long books, against a new model: 657 runs, with up to 100,000 charges, splits up to 1,100
  ways with many ties and 0% shares, and names and ids that differ only after a long prefix. Every
  output matched to the cent, and once posted, left nothing to post.
- 4,000 books with posted lines at the limits of an amount. Each matched the model and took its own
  output back, or was refused as too large.
- Unequal shares over 5,000 small charges and refunds. No month's total was a cent from its exact share.
- About 100 odd spellings of amounts, dates, changes and keys. Each was read rightly or refused.
- A 5 GB output, which was then read back as `posted` from a file and from a pipe. Also signals during a
  run, slow and nonblocking pipes, closed streams and a limit on file size. No partial output exited with 0.
- The library from another project, with `Books` built by hand, a rerun and a caught refusal.
- Other large shapes. A million staff, 200,000 mergers and 300,000 posted runs each took under a second.
  Only far-fetched maps were slow: 100,000 charges to a department with 1,000 spin-offs (63 s, and 5 s
  with 200), and 10,000 charges and 6,600 budgets through 11 rounds of 50 splits, each 50 ways (51 s).

**One figure in README.md is too low.** It gives about 8 seconds and 4 GB for 200,000 charges shared over
200 departments. Charges of 0.73, which reach only 73 of them, took 6 s and 3 GB. Charges of 10.00, which
reach all 200, took 15 to 20 s and 8 GB, or 13 GB with names of 46 characters.

### For the owner to decide
Cases 3, 5, 6 and 7 above needn't be decided again: the ticket in 85c53ae said that they stand as built.
These are new. Each follows README.md or NOTES.md, and the examples are set up as above.

10. **A 0% share changes where a sender's charge goes.** Ann is in Sales, and her charge is for a project
    in Ops. If Sales splits into `{"North": 100}`, North gets it. With `{"North": 100, "South": 0}`, Ops
    gets it. With `{"North": 100, "Sales": 0}`, it stays in Sales, which never ends. Should a successor
    with 0% count as one?
11. **A sender hides a misspelled department, even with no default owner.** With ann in South, her charge
    that was billed to "Slaes" gets an entry that takes 100.00 from "Slaes", and nothing is listed. It
    doesn't count against Sales's budget of 100.00 either, so South gets the cost and only 40.00 of that.
12. **Budget doesn't follow a cost that was billed straight to a successor.** Sales has 100.00 for March,
    and the month's one charge was billed to North, which has no budget. All of Sales's counts as unspent,
    so North gets 60.00. Had the charge been billed to Sales and placed in North, it would get 100.00.
13. **A merger on the day of a spin-off escapes it.** Print merges into Sales on January 1, the day that
    Sales spins off 40% as South. A Print charge goes whole to Sales. If the merger is dated December 31,
    South gets 40.00. Should one day's changes be able to follow each other?
14. **A mistyped year isn't noticed.** A Sales charge dated 0026-03-10 stays in Sales, and isn't listed.
    One dated 2062-03-10 gets an entry to be posted in 2062-03. Once an entry is posted, mending its
    charge's date gets the books refused, as in case 2.
