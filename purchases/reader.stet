// How far a regular could read along a reading list.

part proofs/reader

import ../catalog { EditionId, Offer, Regular, StoryId }
import ../editions { Editions }
import ../order { Order }
import ./market { Reach, Score }
import ./prices { is_purchase }

pub data Reader {
  regular: Regular,
  list: List<StoryId>,
  // The asked series' stories, one series after another.
  members: List<StoryId>,
  // The stories in the asked series' own reading orders.
  main: List<StoryId>,
  owned: Set<StoryId>,
  finished: Set<StoryId>,
}

pub spec fn Reader.is_sound(self, editions: Editions, order: Order) -> Bool {
  order.is_reading_list(@list)
    and every story: StoryId {
      @owned.has(story) == editions.is_in_any(story, @regular.owned)
    }
    and every story: StoryId { @finished.has(story) == @regular.finished.has(story) }
}

// Whether the story is unread, the regular owns it or it's in these books, and all that should
// precede it is read or in `reached`.
pub spec fn is_within_reach(
  editions: Editions,
  order: Order,
  regular: Regular,
  books: [EditionId],
  reached: [StoryId],
  story: StoryId,
) -> Bool {
  not regular.finished.has(story)
    and (editions.is_in_any(story, regular.owned) or editions.is_in_any(story, books))
    and order.is_caught_up(story, regular.finished + reached)
}

// Whether these can be read in turn, and never while one that should precede is unread.
pub spec fn can_be_read_in_turn(order: Order, stories: [StoryId], finished: [StoryId]) -> Bool {
  every at, story in stories { order.is_caught_up(story, finished + stories[..at]) }
}

// Whether these are different stories on the list, which that purchase puts within reach.
pub spec fn can_reach(
  editions: Editions,
  order: Order,
  regular: Regular,
  list: [StoryId],
  bought: [Offer],
  reached: [StoryId],
) -> Bool {
  reached.all_distinct(story => story) and every story in reached {
    list.has(story)
      and is_within_reach(
        editions,
        order,
        regular,
        bought.map(offer => offer.edition),
        reached,
        story,
      )
  }
}

// Whether a purchase gets further than so many main stories and so many in all, or as far for less
// than this total.
pub spec fn does_better(
  bought: [Offer],
  reached: [StoryId],
  main: [StoryId],
  than: (Int, Int, Int),
) -> Bool {
  (reached.count(story => main.has(story)), reached.size, -bought.sum(offer => offer.price))
    > (than.0, than.1, -than.2)
}

pub spec fn Reader.cannot_beat(
  self,
  score: Score,
  editions: Editions,
  order: Order,
  offers: [Offer],
  budget: u64?,
) -> Bool {
  every bought: List<Offer> {
    every reached: List<StoryId> {
      if is_purchase(bought, offers, budget)
          and can_reach(editions, order, @regular, @list, bought, reached) {
        not does_better(
          bought,
          reached,
          @main,
          (score.reach.main, score.reach.all, score.cost.total),
        )
      }
    }
  }
}

// Whether the regular has read or owns the story, or some offer has it.
pub spec fn Reader.can_have(self, editions: Editions, offers: [Offer], story: StoryId) -> Bool {
  @regular.finished.has(story)
    or editions.is_in_any(story, @regular.owned)
    or any offer in offers { editions.stories_in(offer.edition).has(story) }
}

// Whether no offer would get the reader any further, once they've read these.
pub spec fn Reader.is_everything(
  self,
  reached: [StoryId],
  editions: Editions,
  order: Order,
  offers: [Offer],
) -> Bool {
  read = @regular.finished + reached
  every story in @list {
    if order.is_caught_up(story, read) and @can_have(editions, offers, story) { read.has(story) }
  }
}

// Whether each purchase within the budget that reaches everything costs at least this much.
pub spec fn Reader.cannot_undercut(
  self,
  floor: Int,
  editions: Editions,
  order: Order,
  offers: [Offer],
  budget: u64?,
) -> Bool {
  every bought: List<Offer> {
    every reached: List<StoryId> {
      if is_purchase(bought, offers, budget)
          and can_reach(editions, order, @regular, @list, bought, reached)
          and @is_everything(reached, editions, order, offers) {
        floor <= bought.sum(offer => offer.price)
      }
    }
  }
}

// Whether the reader can get past this story without buying it.
pub fn Reader.has_at_hand(self, story: StoryId) -> Bool {
  @finished.has(story) or @owned.has(story)
}

pub fn Reader.unowned_among(self, stories: [StoryId]) -> List<StoryId> {
  stories.filter(story => not @owned.has(story))
}

// The stories on the list that the reader has read, owns or has bought.
pub spec fn Reader.at_hand_with(self, bought: Set<StoryId>) -> [StoryId] {
  @list.filter(story => @finished.has(story) or @owned.has(story) or bought.has(story))
}

pub spec fn Reader.can_get_past(self, order: Order, bought: Set<StoryId>, story: StoryId) -> Bool {
  @at_hand_with(bought).has(story) and order.is_caught_up(story, @at_hand_with(bought))
}

pub spec fn Reader.reaches(self, order: Order, bought: Set<StoryId>, story: StoryId) -> Bool {
  @can_get_past(order, bought, story) and not @finished.has(story)
}

// Returns the stories on the list that are read or within reach, as is all that should precede
// them, once these are bought.
pub fn Reader.readable(self, order: Order, bought: Set<StoryId>) -> List<StoryId> {
  claim result == @list.filter(story => @can_get_past(order, bought, story))

  order.readable_among(@list, @list.filter(story => @has_at_hand(story) or bought.has(story)))
}

pub fn Reader.within_reach(self, order: Order, bought: Set<StoryId>) -> List<StoryId> {
  claim result == @list.filter(story => @reaches(order, bought, story))

  readable = Set.of(@readable(order, bought))
  @list.filter(story => readable.has(story) and not @finished.has(story))
}

pub fn Reader.measure(self, within_reach: [StoryId]) -> Reach {
  claim result.main == within_reach.count(story => @main.has(story))
  claim result.all == within_reach.size

  main = Set.of(@main)
  Reach { main: within_reach.count(story => main.has(story)), all: within_reach.size }
}
