// A quick choice of books, for stock that's too tangled to search.

import ./stock { Book }

const charge_per_book = 4

// What a book would bring, if it were taken next.
pub data Candidate { book: Size, repeats: Int, fills: Int }

// Keeps taking the best candidate. `is_better` mustn't like one more for having more repeats or
// fewer fills.
pub fn choose_greedily(
  books: [Book],
  gap_count: Size,
  story_count: Size,
  is_better: fn(Candidate, Candidate) -> Bool,
) -> List<Size> {
  var is_held = List.filled(story_count, false), chosen = List<Size>()
  candidates = List.filled_by(books.size, book => as_candidate(book, books, is_held, gap_count))
  var waiting = Heap.of(candidates.filter(candidate => candidate.fills > 0), is_better)

  // A candidate can only get worse, so it needn't be updated until it seems to be the best.
  while waiting.pop(is_better) is some(candidate) {
    current = as_candidate(candidate.book, books, is_held, gap_count)
    if current == candidate {
      chosen.push(candidate.book)
      for story in books[candidate.book].unowned { is_held[story] = true }
    } else if current.fills > 0 {
      waiting.push(current, is_better)
    }
  }

  chosen
}

fn as_candidate(book: Size, books: [Book], is_held: [Bool], gap_count: Size) -> Candidate {
  Candidate {
    book,
    repeats: books[book].owned_count + books[book].unowned.count(story => is_held[story]),
    fills: books[book].unowned.count(story => story < gap_count and not is_held[story]),
  }
}

// At the same rate of repeats, the book that fills more comes first, and then the earlier one.
pub fn repeats_less_per_gap(a: Candidate, b: Candidate) -> Bool {
  (a.repeats * b.fills, b.fills, a.book) < (b.repeats * a.fills, a.fills, b.book)
}

// This accepts a few repeats in a large book, which may save many among the small ones.
pub fn fills_more(a: Candidate, b: Candidate) -> Bool {
  (b.fills, a.repeats, a.book) < (a.fills, b.repeats, b.book)
}

// Counts each book as a few more repeats. So this takes a nearly complete edition, as `fills_more`
// does, but then small books for the rest, and not a second such edition.
pub fn costs_less_per_gap(a: Candidate, b: Candidate) -> Bool {
  repeats_less_per_gap(
    Candidate { ..a, repeats: a.repeats + charge_per_book },
    Candidate { ..b, repeats: b.repeats + charge_per_book },
  )
}
