// Scores purchases 64 at a time. Each has one bit of a word, its lane, so a single pass along the
// reading list serves them all. That's what makes it quick to try every purchase on a long list.

part proofs/scores

import ./market { Cost, Market, Reach, Score, is_within }
import ./prices { is_affordable }
import ./rivals { Rival, is_limit }

const lane_count = 64
const all_lanes = u64.max_value()

// Some books, as positions in the market, and their score.
pub data Scored { books: List<Size> = [], score: Score }

// Returns the best of these purchases that's within the budget, or no books if none beats that. No
// purchase may have a book twice.
pub fn best_among(market: Market, purchases: [List<Size>]) -> Scored {
  claim is_affordable(market.total_of(result.books), market.budget)
  claim every books in purchases { is_limit_for(result.score, books, market) }

  var best = Scored { score: scores_of(market, [[]])[0] }, done = 0
  while done < purchases.size {
    // No purchase that's been scored beats the best so far.
    invariant every books in purchases[..done] { is_limit_for(best.score, books, market) }

    batch = purchases[done..min(done + lane_count, purchases.size)]
    for lane, score in scores_of(market, batch) {
      invariant every books in purchases[..done + lane] { is_limit_for(best.score, books, market) }

      proof best_stays_limit(best.score, score, batch[lane], market)
      if is_within(score.cost.total, market.budget) and score.beats(best.score) {
        best = Scored { books: batch[lane], score }
      }
    }

    done += batch.size
  }

  best
}

// Returns the best purchase, by trying them all.
pub fn best_of_all(market: Market) -> Scored {
  claim is_affordable(market.total_of(result.books), market.budget)
  claim is_limit(result.score, market)

  best_among(market, all_purchases(market.books.size))
}

// Returns every choice among the first `count` books.
fn all_purchases(count: Size) -> List<List<Size>> {
  claim every rival: Rival {
    any books in result { books == rival.bought(count) }
  }

  var purchases: List<List<Size>> = [[]]
  for book in 0..count { purchases += purchases.map(books => books + [book]) }

  purchases
}

// Flags each story that's read or within reach with these books, as is all before it.
pub fn readable_with(market: Market, books: [Size]) -> List<Bool> {
  readable_lanes(market, held_lanes(market, [books])).map(lanes => (lanes & 1) == 1)
}

fn scores_of(market: Market, batch: [List<Size>]) -> List<Score> {
  require batch.size <= lane_count

  claim result.size == batch.size
  claim every lane, score in result { score.cost.total == market.total_of(batch[lane]) }
  claim every lane, score in result { is_limit_for(score, batch[lane], market) }

  held = held_lanes(market, batch)
  readable = readable_lanes(market, held)
  main = tally(readable, story => market.is_main(story))
  all = tally(readable, story => market.is_unread(story))
  added = tally(held, _ => true)
  scores = List.filled_by(batch.size, lane => {
    books = batch[lane]
    size = books.sum(book => market.books[book].owned_count + market.books[book].unowned.size)
    Score {
      reach: Reach { main: main[lane], all: all[lane] },
      cost: Cost {
        total: books.sum(book => Int(market.books[book].price)),
        repeats: size - added[lane],
        books: books.size,
      },
    }
  })

  prove every lane, score in scores { is_limit_for(score, batch[lane], market) } by {
    prove every rival: Rival {
      if batch[lane] == rival.bought(market.books.size) { holds_as_much(held, lane, rival, market) }
    }

    lane_is_limit(market, batch[lane], readable, lane, score)
  }

  scores
}

// For each story, the lanes whose books have it.
fn held_lanes(market: Market, batch: [List<Size>]) -> List<u64> {
  require batch.size <= lane_count

  claim every lane, books in batch {
    every book in books {
      book < market.books.size and every story in market.books[book].unowned {
        story < result.size and has_lane(result[story], lane)
      }
    }
  }

  var buyers = List.filled(market.books.size, u64(0))
  for lane, books in batch {
    invariant every each in 0..lane {
      every book in batch[each] { book < buyers.size and has_lane(buyers[book], each) }
    }

    add_lanes(edit buyers, books, u64(1) << lane)
  }

  var held = List.filled(market.story_count, u64(0))
  for book, lanes in buyers {
    invariant every each in 0..book {
      every lane in 0..lane_count {
        if has_lane(buyers[each], lane) {
          every story in market.books[each].unowned {
            story < held.size and has_lane(held[story], lane)
          }
        }
      }
    }

    if lanes != 0 { add_lanes(edit held, market.books[book].unowned, lanes) }
  }

  held
}

fn add_lanes(edit words: [u64], positions: [Size], lanes: u64) {
  claim every at in positions { at < words.size }
  claim every at in 0..words.size {
    every lane in 0..lane_count {
      if has_lane((old words)[at], lane) or (positions.has(at) and has_lane(lanes, lane)) {
        has_lane(words[at], lane)
      }
    }
  }

  for at in positions { words[at] |= lanes }
}

// For each story on the list, the lanes in which it's read or within reach, as is all before it.
fn readable_lanes(market: Market, held: [u64]) -> List<u64> {
  claim result.size == market.stories.size
  claim every lane in 0..lane_count { misses_nothing(result, held, lane, market) }

  var readable = List.filled_by(market.stories.size, story => if market.stories[story].is_at_hand {
    all_lanes
  } else {
    held[story]
  })

  for at, story in market.stories {
    invariant every lane in 0..lane_count { misses_nothing(readable, held, lane, market) }

    for later in story.later { readable[later] &= readable[at] }
  }

  readable
}

// For each lane, the number of counted stories whose word has it.
fn tally(words: [u64], is_counted: fn(Int) -> Bool) -> List<Int> {
  claim result.size == lane_count
  claim every lane in 0..lane_count {
    result[lane] == lane_count_in(words, lane, words.size, is_counted)
  }

  var counts = [0; 64], in_all = 0
  for story, word in words {
    invariant every lane in 0..lane_count {
      counts[lane] + in_all == lane_count_in(words, lane, story, is_counted)
    }

    // Most stories are the same for the whole batch.
    if word == 0 or not is_counted(story) { continue }
    if word == all_lanes { in_all += 1 } else { count_lanes(edit counts, word) }
  }

  List.filled_by(lane_count, lane => counts[lane] + in_all)
}

fn count_lanes(edit counts: [Int; 64], word: u64) {
  claim every lane in 0..lane_count {
    counts[lane] == (old counts)[lane] + Int(has_lane(word, lane))
  }

  for lane in 0..lane_count { counts[lane] += Int((word >> lane) & 1) }
}
