// Scores purchases 64 at a time. Each has one bit of a word, its lane, so a single pass along the
// reading list serves them all. That's what makes it quick to try every purchase on a long list.

import arrays
import ./market { Cost, Market, Reach, Score, is_within }
import ./prices { is_affordable }

const lane_count = 64
const all_lanes = u64.max_value()

// Some books, as positions in the market, and their score.
pub data Pick { books: List<Size> = [], score: Score }

// Returns the best of these purchases that's within the budget, or no books if none beats that. No
// purchase may have a book twice.
pub fn best_among(market: Market, purchases: [List<Size>]) -> Pick {
  claim is_affordable(market.total_of(result.books), market.budget)

  var best = Pick { score: scores_of(market, [[]])[0] }, done = 0
  while done < purchases.size {
    batch = purchases[done..min(done + lane_count, purchases.size)]
    for lane, score in scores_of(market, batch) {
      if is_within(score.cost.total, market.budget) and score.beats(best.score) {
        best = Pick { books: batch[lane], score }
      }
    }

    done += batch.size
  }

  best
}

// Returns every choice among the first `count` books.
pub fn all_purchases(count: Size) -> List<List<Size>> {
  var purchases: List<List<Size>> = [[]]
  for book in 0..count { purchases += purchases.map(books => books + [book]) }
  purchases
}

// Flags each story that's read or within reach with these books, as is all before it.
pub fn readable_with(market: Market, books: [Size]) -> List<Bool> {
  readable_lanes(market, held_lanes(market, [books])).map(lanes => (lanes & 1) == 1)
}

fn scores_of(market: Market, batch: [List<Size>]) -> List<Score> {
  claim result.size == batch.size
  claim every lane, score in result { score.cost.total == market.total_of(batch[lane]) }

  held = held_lanes(market, batch)
  readable = readable_lanes(market, held)
  main = tally(readable, story => market.stories[story].is_main)
  all = tally(readable, story => market.stories[story].is_unread)
  added = tally(held, _ => true)
  List.filled_by(batch.size, lane => {
    books = batch[lane]
    size = books.sum(book => market.books[book].owned_count + market.books[book].unowned.size)
    Score {
      reach: Reach { main: main[lane], all: all[lane] },
      cost: Cost {
        total: books.sum(book => Int(market.books[book].price)),
        repeats: size - added[lane],
        books: books.size,
      },
    }
  })
}

// For each story, the lanes whose books have it.
fn held_lanes(market: Market, batch: [List<Size>]) -> List<u64> {
  var buyers = List.filled(market.books.size, u64(0))
  for lane, books in batch {
    for book in books { buyers[book] |= u64(1) << lane }
  }

  var held = List.filled(market.story_count, u64(0))
  for book, lanes in buyers {
    if lanes == 0 { continue }
    for story in market.books[book].unowned { held[story] |= lanes }
  }

  held
}

// For each story on the list, the lanes in which it's read or within reach, as is all before it.
fn readable_lanes(market: Market, held: [u64]) -> List<u64> {
  var readable = List.filled_by(market.stories.size, story => if market.stories[story].is_at_hand {
    all_lanes
  } else {
    held[story]
  })

  for at, story in market.stories {
    for later in story.later { readable[later] &= readable[at] }
  }

  readable
}

// For each lane, the number of counted stories whose word has it.
fn tally(words: [u64], is_counted: fn(Size) -> Bool) -> [Int; 64] {
  var counts = [0; 64], in_all = 0
  for story, word in words {
    // Most stories are the same for the whole batch.
    if word == 0 or not is_counted(story) { continue }
    if word == all_lanes {
      in_all += 1
    } else {
      for lane in 0..lane_count { counts[lane] += Int((word >> lane) & 1) }
    }
  }

  arrays.map(counts, count => count + in_all)
}
