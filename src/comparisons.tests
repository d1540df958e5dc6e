// Compares all of the library's output with the slow model's, on random books.
import ./mailroom { Books, correct }
import ./model { modeled_run }
import ./random_books { books_from, crowded_books_from, ownerless_books_from, posted_books_from }

fn expect_as_modeled(books: Books) { expect mailroom.correct(books) == modeled_run(books) }

test "every charge and every budget is corrected as the model says" (seed: u64) {
  expect_as_modeled(books_from(seed))
}

test "charges that meet at the splits, and their budgets, go as the model says" (seed: u64) {
  expect_as_modeled(crowded_books_from(seed))
}

test "a budget with ownerless costs to net goes as the model says" (seed: u64) {
  expect_as_modeled(ownerless_books_from(seed))
}

test "a run after posting corrects the difference, as the model says" (seed: u64) {
  expect_as_modeled(posted_books_from(seed))
}
