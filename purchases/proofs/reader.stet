// Why the stories that a reader reaches are just those that the rules put within reach.

part of reader

// Any books will do that have the unowned stories that are reached, and none that weren't bought.
pub proof fn Reader.reach_is_exact(
  self,
  editions: Editions,
  order: Order,
  bought: Set<StoryId>,
  reached: [StoryId],
  books: [EditionId],
) {
  require @is_sound(editions, order)
  require reached == @list.filter(story => @reaches(order, bought, story))
  require every story in reached { @owned.has(story) or editions.is_in_any(story, books) }
  require every story: StoryId { bought.has(story) or not editions.is_in_any(story, books) }

  claim reached
    == @list.filter(story => is_within_reach(editions, order, @regular, books, reached, story))

  prove every story in @list {
    @reaches(order, bought, story)
      == is_within_reach(editions, order, @regular, books, reached, story)
  } by {
    list_has_all_before(order, @list, story)
    if order.is_caught_up(story, @at_hand_with(bought)) {
      order.stays_caught_up(story, @list, @at_hand_with(bought), @regular.finished + reached)
    }

    if order.is_caught_up(story, @regular.finished + reached) {
      order.stays_caught_up(story, @list, @regular.finished + reached, @at_hand_with(bought))
    }
  }
}

pub proof fn list_has_all_before(order: Order, list: [StoryId], story: StoryId) {
  require order.is_reading_list(list), list.has(story)

  claim order.has_all_before(list, story)
}

// This is about the first `done` stories on the list.
pub proof fn Reader.reach_is_in_order(
  self,
  editions: Editions,
  order: Order,
  bought: Set<StoryId>,
  done: Int,
) {
  require @is_sound(editions, order), 0 <= done <= @list.size

  decreases done

  claim can_be_read_in_turn(
    order,
    @list[..done].filter(story => @reaches(order, bought, story)),
    @regular.finished,
  )

  if done > 0 {
    @reach_is_in_order(editions, order, bought, done - 1)
    scope = @list[..done - 1]
    before = scope.filter(story => @reaches(order, bought, story))
    last = @list[done - 1]
    if @reaches(order, bought, last) {
      order.stays_caught_up(last, scope, @at_hand_with(bought), @regular.finished + before)
    }
  }
}

// Whoever reaches everything is caught up wherever other stories that they could have would get
// them. This is about the first `done` stories on the list.
pub proof fn Reader.nothing_is_further(
  self,
  editions: Editions,
  order: Order,
  offers: [Offer],
  everything: [StoryId],
  others: [StoryId],
  done: Int,
) {
  require @is_sound(editions, order), 0 <= done <= @list.size
  require @is_everything(everything, editions, order, offers)
  require every story in others { @can_have(editions, offers, story) }

  decreases done

  claim every story in @list[..done] {
    if order.is_caught_up(story, others) {
      order.is_caught_up(story, @regular.finished + everything)
    }
  }

  if done > 0 {
    @nothing_is_further(editions, order, offers, everything, others, done - 1)
    last = @list[done - 1]
    if order.is_caught_up(last, others) {
      order.stays_caught_up(last, @list[..done - 1], others, @regular.finished + everything)
    }
  }
}
