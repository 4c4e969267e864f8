// Makes small markets for the tests of the searches.

import random
import ./market { Book, Market, Story }

// Ten stories with random links, and two that only pad books. The books are in no order.
pub fn random_market(edit rng: random.Rng, book_count: Size) -> Market {
  numbers = List.filled_by(12, story => Size(story))
  var stories = List.filled_by(10, at => {
    is_unread = rng.chance(0.8)
    Story {
      later: numbers[at + 1..10].filter(_ => rng.chance(0.2)),
      is_at_hand: at > 0 and (not is_unread or rng.chance(0.15)),
      is_unread: at == 0 or is_unread,
      is_main: is_unread and rng.chance(0.5),
      reading_turn: 0,
    }
  })

  // The reading list follows the links, but not the numbers.
  for at in 0..10 {
    stories[at].reading_turn += 10 * rng.below(3) + 1
    for later in copy stories[at].later {
      stories[later].reading_turn = max(stories[later].reading_turn, stories[at].reading_turn)
    }
  }

  lacking = numbers[..10].filter(story => not stories[story].is_at_hand)
  var positions = List.filled_by(book_count, at => Size(at))
  rng.shuffle(edit positions)
  books = positions.map(first_offered_at => {
    count = rng.below(4)
    var unowned = rng.sample(numbers, count)
    unowned.push_unique(lacking[rng.below(lacking.size)])
    Book {
      price: u32(rng.below(6)),
      first_offered_at,
      owned_count: rng.below(2),
      unowned: unowned.sorted(),
    }
  })

  budget: u64? = if rng.chance(0.25) { none } else { u64(rng.below(12)) }
  Market { stories, story_count: 12, books, budget }
}
