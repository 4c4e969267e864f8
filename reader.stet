// How far a regular could read along a reading list.

import ./catalog { StoryId }
import ./order { Order }

pub data Reader { list: List<StoryId>, owned: Set<StoryId>, finished: Set<StoryId> }

// Returns the stories on the list that are read or within reach, once these are bought.
pub fn Reader.readable(self, order: Order, bought: Set<StoryId>) -> List<StoryId> {
  at_hand = @list.filter(story => @finished.has(story) or @owned.has(story) or bought.has(story))
  order.readable_among(@list, at_hand)
}

pub fn Reader.within_reach(self, order: Order, bought: Set<StoryId>) -> List<StoryId> {
  @readable(order, bought).filter(story => not @finished.has(story))
}
