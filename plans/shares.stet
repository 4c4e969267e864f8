// Ranks books by how much of each a customer would take, if books could be bought in fractions.
//
// That's a linear program, and far easier than choosing whole books. But where some books fit
// together with no overlap, as an author's original collections do, its answer is often just those.
// It's solved roughly, by the primal-dual method of Chambolle and Pock.

import ./stock { Book }

// These two were chosen by trial, on stock with a known answer. More rounds found few more answers.
const rounds = 200

// Parts of books can avoid an owned story where whole ones can't. So shares are pulled toward 0 or
// 1, gently at first, and this hard by the end.
const most_pull = 0.3

// Returns every book's position, with the smallest share first.
pub fn rank_by_share(books: [Book], gap_count: Size, story_count: Size) -> List<Size> {
  var supplier_counts = List.filled(story_count, 0.0)
  for story in books.flat_map(book => book.unowned) { supplier_counts[story] += 1.0 }

  // A story's price is what one more copy of it is thought to cost, in repeats.
  var shares = List.filled(books.size, 0.0), prices = List.filled(story_count, 0.0)
  for round in 0..rounds {
    pull = most_pull * F64(round) / F64(rounds)
    var copies = List.filled(story_count, 0.0)
    for at, book in books {
      cost = F64(book.owned_count) + book.unowned.sum(story => prices[story])
      change = pull * (shares[at] - 0.5) - cost / F64(book.unowned.size)
      share = (shares[at] + change).clamp(0.0, 1.0)

      // Counting the share one step ahead keeps the prices from swinging forever.
      for story in book.unowned { copies[story] += share + (share - shares[at]) }
      shares[at] = share
    }

    // A price moves toward one copy of its story. A copy costs one repeat at most, and only a gap
    // is worth anything.
    for story, edit price in prices {
      price = min(price + (copies[story] - 1.0) / supplier_counts[story], 1.0)
      if story >= gap_count { price = max(price, 0.0) }
    }
  }

  List.filled_by(books.size, book => Size(book)).sorted_by(book => shares[book])
}
