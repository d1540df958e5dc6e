# Mailroom charges after a reorganization

A company announces in May that its reorganization took effect in January. By then the mailroom has
billed four months of postage to the old departments. This library, and the small command that drives
it, works out which departments should have had those costs.

You give it the books: the charges, the budgets, the moves of staff and projects, and the dates on
which departments split, merged or closed. It returns entries that correct the charges, transfers that
move the budgets, and lists of whatever it found no department for. It posts and saves nothing itself.

## An example
Sales split on January 1, with 60% going to North and 40% to South. Ann went to South, but her mail was
still billed to Sales. Build the command with `stet build`, and then run this:

```sh
tmp/main <<'END'
{
  "first_open_month": "2026-05",
  "departments": {"Sales": {}, "North": {"opened": "2026-01-01"}, "South": {"opened": "2026-01-01"}},
  "changes": [
    {"type": "split", "on": "2026-01-01", "from": "Sales", "into": {"North": 60, "South": 40}}
  ],
  "staff": {"ann": [{"on": "2026-01-01", "to": "South"}]},
  "charges": [
    {"id": "c1", "date": "2026-01-12", "department": "Sales", "amount": 80.00, "sender": "ann"}
  ],
  "budgets": [{"department": "Sales", "month": "2026-01", "amount": 100.00}]
}
END
```

It prints:

```json
{
  "entries": [
    {
      "charge": "c1",
      "date": "2026-01-12",
      "posted_in": "2026-05",
      "basis": "sender",
      "lines": [
        {
          "department": "Sales",
          "amount": -80.00
        },
        {
          "department": "South",
          "amount": 80.00
        }
      ]
    }
  ],
  "unowned_charges": [],
  "budget_transfers": [
    {
      "month": "2026-01",
      "posted_in": "2026-05",
      "lines": [
        {
          "department": "Sales",
          "amount": -100.00
        },
        {
          "department": "North",
          "amount": 12.00
        },
        {
          "department": "South",
          "amount": 88.00
        }
      ]
    }
  ],
  "unowned_budgets": [],
  "adjustments": []
}
```

The charge follows Ann to South, and 80.00 of the budget goes with it. The unspent 20.00 is divided
60 to 40. January is closed, so both corrections are to be posted in May.

The command also reads a file. `tmp/main examples/books.json` runs a
[larger example](examples/books.json), and prints [this answer](examples/corrections.json).

## The words that this page uses
- The **billed department** is the one that the mailroom charged.
- A **split** divides a department among its **successors**, by agreed percentages called **shares**.
  The department ends, unless it's one of its own successors.
- A **spin-off** is a split in which the department does carry on, and gives up only a part.
- A **merger** ends one or more departments, and hands all of each to a single successor.
- A sender or a project is **placed** on a day if its moves lead to a department that exists then. It
  goes along with a merger, and stays put in a spin-off. If its department splits up or closes, it
  can't be placed until it moves again.
- An amount is **ownerless** if it leads to no department that existed at the time, as when the billed
  department had closed. The output **lists** such amounts, for a person to decide.
- **Odd cents** are those left over when shares are rounded. A **tally** is a split's count of what each
  successor has had so far in a month. It decides who gets the next odd cent, so that they even out.

## How a charge moves
Each charge is judged as things stood on its own date, and so is each refund.

1. If its sender can be placed, the whole charge goes to the sender's department.
2. Otherwise, if its project can be placed, the whole charge goes to the project's department.
3. Otherwise it goes through each change in turn, by the shares. If the billed department existed, the
   shares start there, so the charge stays unless that department's own spin-offs divide it.

The shares may leave a part ownerless. If the charge names an `owner`, that department takes the part.
Otherwise the books' `default_owner` takes it, or the department that its mergers have led to. If that
department hadn't opened by the charge's date, or had closed or split up, the part stays ownerless.

An ownerless part stays with the billed department, and is listed in every run.

## How a budget moves
A budget belongs to one department and one month. It goes first with the charges that were billed to
that department in that month, wherever they went. The unspent rest goes by the shares. If any of that
rest is ownerless, it stays where it was and is listed, and neither an `owner` nor the `default_owner`
takes it.

[NOTES.md](NOTES.md) has the finer rules, such as those for rounding and for overspent budgets.

## Running again
When a late move or charge arrives, or anything else in the books changes, add each output that you've
posted to `posted` and run again. The run decides as a first run would. It then gives each charge one
entry, and each budget one transfer, for whatever differs from its posted lines. What has become
ownerless goes back to the original department.

A late move can shift the odd cents of the month's other charges. The **one-cent rule** spares those
charges new entries. A posted charge gets none if all of these are true:

- It goes by the shares and has no ownerless part, not even one that an `owner` or the `default_owner`
  takes.
- Each department that's off, the billed one included, is off by just 0.01.
- Each of those departments existed on the charge's date.

One **adjustment** for each billed department and month makes up those cents instead. It also takes back
any posted adjustments that are no longer right, however large. It has the form of a budget transfer,
but it moves costs, and budget follows the adjusted totals.

**To mend a posted charge's date or department,** don't change those fields. Its posted entry would no
longer fit, and the books would be refused. Keep the charge with its `id`, `date` and `department`, and
make its `amount` 0.00. Then add the right one with a new `id`. The next run undoes the first charge and
places the second.

## The input
| Field | What it holds |
|-|-|
| `first_open_month` | Every earlier month is closed, and is corrected in this one. An open month is corrected in itself. |
| `departments` | These are the old and the new ones, by name. A new one has the day that it `opened`. |
| `changes` | Each has a `type`, and takes effect `on` a day. A `split` goes `from` one department `into` percentages that add up to 100. A `merge` goes `from` a list `into` one department. A `close` names a `department`. |
| `staff`, `projects` | Each has a list of moves. From the day `on`, it's in the department `to`. If that has ended, it's wherever the end took those who were in it. A move with no `to`, or a null one, means that the person has left or the project is over. |
| `charges` | Each has an `id`, a `date`, the `department` that was billed and an `amount`. It may have a `sender`, a `project` and an `owner`. A refund is negative. |
| `budgets` | Each has a `department`, a `month` and an `amount`. |
| `default_owner` | This is one of `departments`, or null. |
| `posted` | These are earlier outputs, as printed, and any of their lists may be left out. Every line counts as really posted, so an entry that's given twice counts twice. |

Give charges and budgets as they stood **before** the changes, and before anything was posted. One that
already reflects a spin-off would be divided again, even if it was billed after the announcement.

A split into one other department, such as `{"North": 100}`, is a merger. So it takes people, projects
and the default owner along. A successor with 0% still counts, so `{"North": 100, "South": 0}` is not a
merger. If Sales splits into `{"North": 100, "Sales": 0}`, that's a spin-off, and they all stay in Sales.

A charge that was billed to a name that isn't among `departments` is probably misspelled. The books are
refused if a department would get any part of it, even if its entry is already posted. The message
names the first such charge. The charge is accepted if it has an `owner` or is for 0.00. If all of it
is ownerless, it's accepted and listed.

## The output
| List | What it holds |
|-|-|
| `entries` | Each corrects one charge. Its `basis` is `sender`, `project` or `shares`, or else `owner` or `default_owner` if that took any part. |
| `unowned_charges` | These are the ownerless parts of charges. |
| `budget_transfers` | Each moves one budget. |
| `unowned_budgets` | These are the ownerless parts of budgets. |
| `adjustments` | Each makes up the odd cents of one billed department's month. |

The first line of an entry, a transfer or an adjustment is for the original department, even at 0.00.
The other lines are never zero, and come in order of name. What doesn't move gets no line.

An ownerless part is never zero either. It has the department that it was `traced_to`, and a `reason`,
which is `not_listed`, `not_open_yet` or `ended`. The parts of one amount come by `traced_to`, and then
in that order of reasons. Adjustments come by month and then by department. The lists otherwise keep
the books' order.

The command exits with 0 even if some charges are ownerless. It exits with 1 if the books are malformed
or contradict themselves, with 2 for a wrong option or an unreadable file, and with 3 if output was lost.

## The library
`mailroom.correct`, in [src/mailroom.stet](src/mailroom.stet), takes `Books` and returns
`Corrections`. Both are plain records with the fields above. To use it in another project, run
`stet add DIR/src scope/mailroom` there, where DIR is this folder, and write `import scope/mailroom`.
A file in this project's src/ can use it like this:

```stet
import io
import json
import ./mailroom

fn main() {
  books = json.decode_strict<mailroom.Books>(io.read("examples/books.json"))
  for entry in mailroom.correct(books).entries {
    for line in entry.lines { Console.print("{entry.posted_in} {line.department} {line.amount}") }
  }
}
```

It holds everything in memory. The command takes about 2 seconds and 1.1 GB for a million charges that
each go to a few departments. Running that million again, with each charge posted once, takes about as
much. Time and memory grow with the number of lines. So 200,000 charges of 10.00, which each reach all
of 200 departments, take about 18 seconds and 8 GB.

## What's proved
`stet prove` shows that these rules hold whenever `correct` accepts the books. That it does accept valid
books, such as those of a second run, is only tested. What a department "ends up with" counts both the
posted lines and the new ones. The claims are in [src/mailroom.stet](src/mailroom.stet), and most of
their terms are in [src/rules.stet](src/rules.stet).

- **Balance.** Every entry, budget transfer and adjustment adds up to zero.
- **Months.** Nothing is posted in a closed month. A closed month is corrected in the first open one,
  and an open month in itself.
- **Once.** A charge has at most one new entry, and a budget at most one new transfer. A charge or a
  budget that wasn't given gets no entry or transfer, and isn't listed.
- **Every cent.** Each cent of a charge ends up with a department that existed on its date, or is listed.
  Each cent of a budget ends up with a department that existed on some day of its month, or is listed.
  After its first line, an adjustment names only departments that existed in its month. The exception
  is a line that takes back what posted adjustments gave.
- **Signs.** No part of a budget is negative. No part of a charge is negative, and no part of a refund
  is positive. The exception is one cent of a charge or refund that was posted before and gets no new
  entry.
- **Senders.** Take the sender's last move on or before the charge's date. Follow it through any
  mergers, even ones from before the move. If that leads to a department that existed on that date, the
  whole charge ends up there. A charge that was billed there, or is for 0.00, gets no entry unless
  something was posted for it.
- **Projects.** A charge with no sender follows its project in the same way. So does one whose sender
  isn't in `staff`, has no move yet or has left.
- **Right bills.** Suppose that neither a charge's sender nor its project can be placed. Suppose too that
  the billed department existed on its date, and had spun nothing off. Then the charge stays there and
  isn't listed. It gets no entry unless something was posted for it. In that case it ends up there to
  within the odd cents of the one-cent rule.
- **Unknown departments.** A charge with no `owner` that was billed to an unknown department is listed in
  full. No department ends up with any of it. This holds because the rule is checked on every call, and
  the books are refused otherwise. For a charge of 0.00, stray posted cents may be left to an adjustment.
- **Default owner.** Follow the default owner through any mergers up to a charge's date. If that leads to
  a department that existed then, it takes just the parts that would otherwise be listed. Those parts
  are no longer listed, and any entry for them has the `basis` `default_owner`. No other department's
  part changes. Every other charge has exactly the entry and the listed parts that it would have with no
  default owner. A default owner that isn't among the departments is refused.
- **Owner.** A charge with its own `owner` is never listed, and a default owner doesn't change its entry.
- **Cover.** Suppose that a budget was enough for the costs billed against it. Then each department ends
  up with enough of it for its own part of those costs, adjustments included. One department's refunds
  don't offset another's costs here. All that's ownerless counts as one net cost, never below zero.
- **As a first run.** Each department ends up with exactly what it would if nothing had been posted.
  That's so for each budget, and for each billed department's month of charges.
- **Odd cents.** A charge gets no entry if nothing differs from what a first run decides, or if it meets
  the one-cent rule. Otherwise its entry makes up the whole difference. A charge that the default owner
  takes anything of never meets that rule. The same for a charge's own `owner` is only tested. Which
  charges count as going by the shares is only tested too.
- **Nothing twice.** If the output is added to the end of `posted`, the next run has no entries,
  transfers or adjustments.

One more rule is proved of a single split's tally ([src/tally.stet](src/tally.stet)), and not of the
output:

- **Fair shares.** Each part of an amount is its exact share, rounded up or down. Two successors with
  the same percentage have totals within a cent of each other. That's so whatever charges and refunds
  pass through, and in whatever order.

## What's only tested
`stet test --scripts` runs the tests. Some of them compare the whole output, to the cent, with that of a
slow model ([src/model.tests](src/model.tests)). They use random books, which have mergers of several
departments, overspent budgets, changes and openings during a month, a year's end and a leap day. Some
of those books have up to three posted runs. These come with late moves, amended changes, other default
owners, and lost, repeated or stray lines. The comparison tests these rules:

- A charge that goes by the shares meets the right splits, with their percentages and its own month's
  tallies. Each odd cent goes to the right successor. [src/fairness.tests](src/fairness.tests) checks
  fair shares on the output too.
- When a sender's department has split up or closed, the project comes next, and then the shares. If the
  billed department existed, a sender or a project that can't be placed changes nothing in the output.
  That's so even where its spin-offs divide the charge.
- A charge's `owner` takes its ownerless parts and nothing else. Its entry then has the right `basis`,
  and is made even for one cent.
- An overspent budget is divided as NOTES.md says, and the right amount is listed for each ownerless
  cost. The unspent rest is divided by shares and by days, and neither kind of owner takes any of it.
- Only what's ownerless is listed, with the right `traced_to` and `reason`. What's proved is just that
  the department it's traced to didn't exist on the charge's date, or on some day of the budget's month.
- The output is in the right order, and a department's month gets at most one adjustment.

Other tests check these:

- The right books are refused, valid ones aren't, and the right misspelled charge is named.
  [src/refusals.tests](src/refusals.tests) compares that with a plain statement of the rules, on random
  books. Bad shares, too large a total and mistakes in `posted` have only examples.
- A run finishes without a crash. Overflow and the like are checked at run time, where the compiler
  hasn't ruled them out.
- Changes on many different days don't slow a run down ([test/speed.py](test/speed.py)), and nor do a
  million posted charges ([test/rerun.py](test/rerun.py)).
- The command reads and writes JSON, and gives the right messages and exit codes. The first example on
  this page prints what's shown.
