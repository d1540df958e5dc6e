# Mailroom charges after a reorganization

A library, and a small command, for when a reorganization takes effect from a date that the mailroom
has already billed. Give it the charges, the budgets, the staff and project moves, and a dated map of
splits, mergers and closures. It returns correcting entries, budget transfers, and lists of what has
no rightful owner. It posts and saves nothing itself.

## The command

    stet build
    tmp/main examples/books.json

That reads [examples/books.json](examples/books.json) and prints
[examples/corrections.json](examples/corrections.json). With no file, it reads standard input. It
exits with 0 even if some charges have no owner, with 1 if the books are malformed or contradict
themselves, with 2 for a wrong option or an unreadable file, and with 3 if output was lost.

| Input field | What it holds |
|-|-|
| `first_open_month` | Every earlier month is closed. |
| `departments` | Old and new ones, by name. A new one has the day that it `opened`. |
| `changes` | Each has a `type`, and takes effect `on` a day. A `split` goes `from` one department `into` percentages that add up to 100. A `merge` goes `from` a list `into` one. A `close` names a `department`. A department ends unless it's among its own successors. |
| `staff`, `projects` | Each one's moves: from the day `on`, it's in the department `to`. A move with no `to`, or a null one, means that the person has left or the project is over. |
| `charges` | Each has an `id`, a `date`, the `department` that was billed and an `amount`, and may have a `sender` and a `project`. A refund is negative. |
| `budgets` | Each has a `department`, a `month` and an `amount`. |

Give it charges and budgets as they stood **before** the changes. One that already reflects a
spin-off would be divided again.

The output has `entries`, `unowned_charges`, `budget_transfers` and `unowned_budgets`. The first line
of an entry or a transfer takes the amount off the old department, and the others give it out. What
has no owner stays where it is, and is listed with the department that it was `traced_to` and a
`reason`: `ended`, `not_open_yet` or `not_listed`.

## How it decides
A charge goes, as things stood on its own date:

1. whole to its sender's department, if the moves place the sender in one that exists,
2. or else whole to its project's department, likewise,
3. or else through each change in turn, by the agreed shares.

A month's budget goes first with that month's charges, wherever they went. The unspent rest goes by
the shares. [NOTES.md](NOTES.md) has the finer rules, and the open questions.

## The library
`mailroom.correct`, in [src/mailroom.stet](src/mailroom.stet), takes `Books` and returns
`Corrections`. Both are plain records with the fields above. From a file in src/:

```stet
import io
import json
import ./mailroom

fn main() {
  books = json.decode_strict<mailroom.Books>(io.read("examples/books.json"))
  for entry in mailroom.correct(books).entries {
    for line in entry.lines { Console.print("{entry.posted_in} {line.department} {line.amount}") }
  }
}
```

It holds everything in memory. The command takes about 2 seconds and 1.1 GB for a million charges.

## What's proved
Of everything that `correct` returns:

- Every entry and every budget transfer adds up to zero, and none is posted in a closed month.
- An entry gives costs only to departments that existed on the charge's date, and a transfer gives
  budget only to those that existed during its month.
- If a sender's latest move names a department that existed on the charge's date, and another was
  billed, there's an entry that moves the whole charge there (unless it's for 0.00).

Of the steps that it's made of:

- A charge's portions, owned or not, add up to the charge, and none has the opposite sign. A budget's
  add up to the budget, and none is negative.
- The lines move just the portions that other departments own, and the unowned lists add up to the
  portions that nobody does.
- A charge with no sender goes whole to the department that its project's latest move names, if that
  existed.
- If a budget is enough for every owner's costs, each owner gets enough for its own.

## What's only tested
- That `correct` passes each charge and budget through all of those steps, and matches each budget
  with the right costs.
- That the percentages, the rounding and the division by days give the right amounts, and that a
  sender or a project is followed through later mergers. Entries and budget transfers are compared
  to the cent with a slow model, on random books.
- Which books are refused, that it always finishes without a crash, and the command's JSON.
