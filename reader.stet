// How far a regular could read along a reading list.

import ./catalog { StoryId }
import ./market { Reach }
import ./order { Order }

pub data Reader {
  list: List<StoryId>,
  // The asked series' stories, one series after another.
  members: List<StoryId>,
  // The stories in the asked series' own reading orders.
  main: Set<StoryId>,
  owned: Set<StoryId>,
  finished: Set<StoryId>,
}

// Whether the reader can get past this story without buying it.
pub fn Reader.has_at_hand(self, story: StoryId) -> Bool {
  @finished.has(story) or @owned.has(story)
}

pub fn Reader.unowned_among(self, stories: [StoryId]) -> List<StoryId> {
  stories.filter(story => not @owned.has(story))
}

// Returns the stories on the list that are read or within reach, as is all that should precede
// them, once these are bought.
pub fn Reader.readable(self, order: Order, bought: Set<StoryId>) -> List<StoryId> {
  order.readable_among(@list, @list.filter(story => @has_at_hand(story) or bought.has(story)))
}

pub fn Reader.within_reach(self, order: Order, bought: Set<StoryId>) -> List<StoryId> {
  @readable(order, bought).filter(story => not @finished.has(story))
}

pub fn Reader.measure(self, within_reach: [StoryId]) -> Reach {
  Reach { main: within_reach.count(story => @main.has(story)), all: within_reach.size }
}
