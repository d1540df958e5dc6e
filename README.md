# Mailroom charges after a reorganization

A library, and a small command, for when a reorganization takes effect from a date that the mailroom
has already billed. Give it the charges, the budgets, the staff and project moves, and a dated map of
splits, mergers and closures. It returns correcting entries, budget transfers, and lists of what has
no rightful owner. It posts and saves nothing itself. Run it again with what you've posted, and it
corrects only the difference.

## The command

    stet build
    tmp/main examples/books.json

That reads [examples/books.json](examples/books.json) and prints
[examples/corrections.json](examples/corrections.json). With no file, it reads standard input. It
exits with 0 even if some charges have no owner, with 1 if the books are malformed or contradict
themselves, with 2 for a wrong option or an unreadable file, and with 3 if output was lost.

| Input field | What it holds |
|-|-|
| `first_open_month` | Every earlier month is closed. |
| `departments` | Old and new ones, by name. A new one has the day that it `opened`. |
| `changes` | Each has a `type`, and takes effect `on` a day. A `split` goes `from` one department `into` percentages that add up to 100. A `merge` goes `from` a list `into` one. A `close` names a `department`. A department ends unless it's among its own successors. A successor with 0% still counts as one. |
| `staff`, `projects` | Each one's moves: from the day `on`, it's in the department `to`, or if that has ended, wherever its end took those who were in it. A move with no `to`, or a null one, means that the person has left or the project is over. |
| `charges` | Each has an `id`, a `date`, the `department` that was billed and an `amount`, and may have a `sender`, a `project` and an `owner`. A refund is negative. |
| `budgets` | Each has a `department`, a `month` and an `amount`. |
| `default_owner` | One of `departments`, or null. It takes the parts of charges and refunds that would be listed as having no owner. It goes along with mergers up to their date, as a person does. |
| `posted` | Earlier outputs, as printed. Any of their lists may be left out. Every line counts as really posted, so an entry that's given twice counts twice. |

Give it charges and budgets as they stood **before** the changes, and before anything was posted. One
that already reflects a spin-off would be divided again.

The output has `entries`, `unowned_charges`, `budget_transfers`, `unowned_budgets` and `adjustments`.
The first line of an entry, a transfer or an adjustment is for the original department, even at 0.00.
The others are nonzero, in order of name. What has no owner stays with the original department, and is
listed in every run with the department that it was `traced_to` and a `reason`: `not_listed`,
`not_open_yet` or `ended`. The ownerless parts of one amount come by `traced_to`, and then in that
order of reasons. Adjustments come by month and then by department. The lists otherwise keep the
books' order.

## How it decides
A charge goes, as things stood on its own date:

1. whole to its sender's department, if the moves place the sender in one that exists,
2. or else whole to its project's department, likewise,
3. or else through each change in turn, by the agreed shares. If the billed department existed, they
   start there, so the charge stays unless that department's own spin-offs divide it. Each split keeps a
   monthly tally, so that the odd cents even out. If the charge has an `owner`, that takes any part
   that's left with none. Otherwise the `default_owner` does, or the department that its mergers have
   led to, and the entry's `basis` is `default_owner`. If that hadn't opened by the charge's date, or had
   closed or split up, the part is still listed.

A split into `{"North": 100}` is a merger, and takes people, projects and the default owner along. One
into `{"North": 100, "South": 0}` has two successors, so it doesn't. And if Sales splits into
`{"North": 100, "Sales": 0}`, it carries on, and they stay there.

The books are refused if any of that would give a department part of a charge that has no `owner`, and
was billed to a name that isn't among `departments`, even if its entry is already posted. The message
names the first such charge. One that's wholly ownerless is listed, and one for 0.00 is accepted.

A month's budget goes first with that month's charges, wherever they went. The unspent rest goes by
the shares, and neither kind of owner takes what's left of it with none. [NOTES.md](NOTES.md) has the
finer rules, and the open questions.

## Running again
Add each output that you've posted to `posted`. A run decides as a first run would, and gives each
charge one entry, and each budget one transfer, for whatever differs from its posted lines. What no
longer has an owner goes back to the original department.

A late move can shift the odd cents of the month's other charges. So a posted charge gets no new entry
if it goes by the shares with no ownerless part, and each department that's off is off by just 0.01 and
existed on its date. One adjustment for each billed department and month makes up those cents instead.
It has the form of a budget transfer, but moves **costs**. A charge that its `owner` or the
`default_owner` takes anything of gets its entry even for one cent.

**To mend a posted charge's date or department,** don't change those, or the books are refused, as its
posted entry no longer fits. Keep the charge with its `id`, `date` and `department`, and make its
`amount` 0.00. Then add the right one with a new `id`. The next run undoes the first and places the
second.

## The library
`mailroom.correct`, in [src/mailroom.stet](src/mailroom.stet), takes `Books` and returns
`Corrections`. Both are plain records with the fields above. To use it in another project, run
`stet add DIR/src scope/mailroom` there, where DIR is this folder, and `import scope/mailroom`. From a
file in this project's src/:

```stet
import io
import json
import ./mailroom

fn main() {
  books = json.decode_strict<mailroom.Books>(io.read("examples/books.json"))
  for entry in mailroom.correct(books).entries {
    for line in entry.lines { Console.print("{entry.posted_in} {line.department} {line.amount}") }
  }
}
```

It holds everything in memory. The command takes about 2 seconds and 1.1 GB for a million charges
that each go to a few departments. Both grow with the number of lines, so 200,000 charges that are
for 10.00 each, and so reach all of 200 departments, take about 18 seconds and 8 GB. Running that
million again, with each charge posted once, takes about as much time and memory as the first run.

## What's proved
These hold whenever `correct` accepts the books. That it accepts valid ones, such as a rerun's, is only
tested. What a department "ends up with" counts both the posted lines and the new ones. The claims are
in [src/mailroom.stet](src/mailroom.stet), and most of their terms in [src/rules.stet](src/rules.stet).

- **Balance.** Every entry, budget transfer and adjustment adds up to zero.
- **Months.** None is posted in a closed month. A closed month is corrected in the first open one, and
  an open month in itself.
- **Once.** A charge has at most one new entry, and a budget at most one new transfer. No entry or
  transfer is made, and nothing is listed, for a charge or a budget that wasn't given.
- **Every cent.** All of a charge either ends up with departments that existed on its date, or is listed
  as having no owner. The same goes for a budget, with departments that existed on some day of its
  month. After its first line, an adjustment names only departments that existed in its month, or else
  takes back what posted adjustments gave them.
- **Signs.** No part of a budget is negative. No part of a charge is negative, and no part of a refund
  is positive, except by one cent where it was posted before and gets no new entry.
- **Senders.** Take the sender's last move on or before the charge's date, and follow it through any
  mergers, even ones from before the move. If that leads to a department that existed on that date, the
  whole charge ends up there. If it was billed there, or is for 0.00, it gets no entry unless something
  was posted for it.
- **Projects.** A charge follows its project in the same way if it has no sender, or one who isn't in
  `staff`, has no move yet or has left.
- **Right bills.** If neither a charge's sender nor its project can be placed in that way, and the billed
  department existed on its date and had spun nothing off, the charge stays there and isn't listed. It
  gets no entry unless something was posted for it, and then ends up there to within the odd cents below.
- **Unknown departments.** A charge that was billed to one, and has no `owner`, is listed in full, and no
  department ends up with any of it. That's because the rule is checked on every call, and the books are
  refused otherwise. For a charge of 0.00, stray posted cents may be left to an adjustment.
- **Default owner.** Follow it through any mergers up to a charge's date. If that leads to a department
  that existed then, that takes just the parts that would be listed without a default owner. Those are no
  longer listed, any entry for them has the `basis` `default_owner`, and no other department's part
  changes. Every other charge has exactly the entry and the listed parts that it would have with no
  default owner. A default owner that isn't among the departments is refused.
- **Owner.** A charge with its own `owner` is never listed, and a default owner doesn't change its entry.
- **Cover.** If a budget was enough for the costs billed against it, each department ends up with enough
  of it for the costs that it ends up with, adjustments included. One department's refunds don't offset
  another's costs here. All that has no owner counts as one net cost, never below zero.
- **As a first run.** Each department ends up with exactly what it would if nothing had been posted, of
  each budget and of each billed department's month of charges.
- **Odd cents.** A charge gets no entry if nothing differs from what a first run decides, or if it meets
  the one-cent rule in "Running again". Otherwise its entry makes up the whole difference. A charge that
  the default owner takes anything of never meets that rule. The same for a charge's own `owner` is only
  tested, as is which charges count as going by the shares.
- **Nothing twice.** If the output is added to the end of `posted`, the next run has no entries,
  transfers or adjustments.

This is proved of a single split's tally ([src/tally.stet](src/tally.stet)), and not of the output:

- **Fair shares.** Each part of an amount is its exact share, rounded up or down. Two successors with
  the same percentage have totals within a cent of each other, whatever charges and refunds pass
  through, in whatever order.

## What's only tested
The first six are compared to the cent with a slow model, on random books
([src/model.tests](src/model.tests)). Those have mergers of several departments, overspent budgets,
changes and openings during a month, a year's end and a leap day. Some have up to three posted runs,
with late moves, amended maps, other default owners, and lost, repeated or stray lines.

- Who gets how much by the shares: that a charge meets the right splits, with their percentages and
  its own month's tallies, and who gets each odd cent. [src/fairness.tests](src/fairness.tests) checks
  fair shares on the output too.
- What happens when a sender's department has split up or closed: the project comes next, and then the
  shares. If the billed department existed, the whole output is the same as with no such sender or
  project, even where its spin-offs divide the charge.
- That a charge's `owner` takes its ownerless parts and nothing else, the `basis` that results, and that
  such a charge gets its entry even for one cent.
- How an overspent budget is divided, how much is listed for each ownerless cost, and how the unspent
  rest is divided, by shares and by days, with none of it taken by an `owner` or the `default_owner`.
- That only what has no owner is listed, and with the right `traced_to` and `reason`. It's proved just
  that the department it's traced to didn't exist on the charge's date, or on some day of the budget's
  month.
- The order of the output, and that a department's month gets at most one adjustment.
- Which books are refused, that valid ones aren't, and which misspelled charge is named. That's compared
  with a plain statement of the rules on random books, except for bad shares, too large a total and
  what's wrong in `posted`, which have examples.
- That it always finishes without a crash. Overflow and the like are checked at run time, where the
  compiler hasn't ruled them out.
- That changes on many different days don't slow it down ([test/speed.py](test/speed.py)), and nor
  do a million posted charges ([test/rerun.py](test/rerun.py)).
- The command: reading and writing JSON, its messages and its exit codes.
