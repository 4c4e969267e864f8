// Why a score that no purchase in the market beats is one that no choice of offers beats.

part of survey

// The `listed` stories and `useful` editions, and the market that stands for them in the search.
spec data Translation {
  editions: Editions,
  order: Order,
  reader: Reader,
  prices: Prices,
  // The stories of every affordable edition.
  on_sale: Set<StoryId>,
  listed: List<StoryId>,
  useful: List<EditionId>,
  market: Market,
}

spec fn stand_for_stories(
  stories: [Story],
  listed: [StoryId],
  order: Order,
  reader: Reader,
) -> Bool {
  stories.size == listed.size and every at, story in stories {
    story.is_at_hand == (reader.finished.has(listed[at]) or reader.owned.has(listed[at]))
      and story.is_unread == not reader.finished.has(listed[at])
      and story.is_main == (story.is_unread and reader.main.has(listed[at]))
      and every later in story.later {
        later < listed.size and order.has_link(listed[at], listed[later])
      }
  }
}

spec fn stands_for(book: Book, stories: [StoryId], listed: [StoryId], reader: Reader) -> Bool {
  every at, story in listed {
    if stories.has(story) and not reader.owned.has(story) { book.unowned.any(each => each == at) }
  }
}

spec fn is_needed(stories: [StoryId], listed: [StoryId], reader: Reader) -> Bool {
  any story in stories {
    listed.has(story) and not reader.finished.has(story) and not reader.owned.has(story)
  }
}

spec fn Translation.is_faithful(self) -> Bool {
  @reader.is_sound(@editions, @order)
    and @listed.all_distinct(story => story)
    and @useful.all_distinct(book => book)
    and stand_for_stories(@market.stories, @listed, @order, @reader)
    and @market.books.size == @useful.size
    and every at, book in @market.books {
      @prices.get(@useful[at]) == book.price
        and stands_for(book, @editions.stories_in(@useful[at]), @listed, @reader)
    }
    and every story in @reader.list {
      @listed.has(story) or not @reader.can_get_past(@order, @on_sale, story)
    }
    and every book, price in @prices {
      if is_affordable(price, @market.budget) {
        every story in @editions.stories_in(book) { @on_sale.has(story) }
          and (@useful.has(book) or not is_needed(@editions.stories_in(book), @listed, @reader))
      }
    }
}

// Whether these editions are each affordable, and put all of `reached` within reach.
spec fn Translation.allows(self, books: [EditionId], reached: [StoryId]) -> Bool {
  every book in books {
    @prices.get(book) is some(price) and is_affordable(price, @market.budget)
  }
    and every story in reached {
      @reader.list.has(story)
        and is_within_reach(@editions, @order, @reader.regular, books, reached, story)
    }
}

spec fn Translation.as_rival(self, books: [EditionId], reached: [StoryId]) -> Rival {
  read = @reader.regular.finished + reached
  Rival {
    books: @useful.map(book => books.has(book)),
    stories: @listed.map(story => read.has(story) and @order.is_caught_up(story, read)),
  }
}

proof fn Translation.lists_all_reached(self, books: [EditionId], reached: [StoryId]) {
  require @is_faithful(), @allows(books, reached)

  claim every story in reached { @listed.has(story) }

  prove every story in reached { @listed.has(story) } by {
    list_has_all_before(@order, @reader.list, story)
    @order.stays_caught_up(
      story,
      @reader.list,
      @reader.regular.finished + reached,
      @reader.at_hand_with(@on_sale),
    )
  }
}

proof fn Translation.rival_is_possible(self, books: [EditionId], reached: [StoryId]) {
  spec rival = @as_rival(books, reached)

  require @is_faithful(), @allows(books, reached)

  claim rival.is_possible(@market)

  prove every at, story in @market.stories {
    if rival.passes(at) and not story.is_at_hand { rival.holds(@market, at, @market.books.size) }
  } by {
    prove reached.has(@listed[at])
    if books.first_where(book => @editions.stories_in(book).has(@listed[at])) is some(book) {
      prove is_needed(@editions.stories_in(book), @listed, @reader)
      if @useful.find(book) is some(number) {
        prove rival.buys(number) and @market.books[number].unowned.any(each => each == at)
      }
    }
  }
}

proof fn Translation.rival_reaches_as_far(self, books: [EditionId], reached: [StoryId]) {
  spec rival = @as_rival(books, reached)

  require @is_faithful(), @allows(books, reached), reached.all_distinct(story => story)

  claim rival.main_reach(@market, @listed.size) == reached.count(story => @reader.main.has(story))
  claim rival.reach(@market, @listed.size) == reached.size

  @lists_all_reached(books, reached)
  counts_by_story(rival, @market, @listed, reached, @reader.main, @listed.size)
  count_in_both(@listed, reached, story => @reader.main.has(story))
  count_in_both(@listed, reached, _ => true)
}

proof fn counts_by_story(
  rival: Rival,
  market: Market,
  listed: [StoryId],
  reached: [StoryId],
  main: [StoryId],
  count: Int,
) {
  require 0 <= count <= listed.size, market.stories.size == listed.size
  require every at, story in market.stories {
    (rival.passes(at) and story.is_unread) == reached.has(listed[at])
      and story.is_main == (story.is_unread and main.has(listed[at]))
  }

  decreases count

  claim rival.main_reach(market, count)
    == listed[..count].count(story => reached.has(story) and main.has(story))
  claim rival.reach(market, count) == listed[..count].count(story => reached.has(story))

  if count > 0 {
    counts_by_story(rival, market, listed, reached, main, count - 1)
  }
}

proof fn Translation.rival_pays_for(self, books: [EditionId], reached: [StoryId], count: Int) {
  require @is_faithful(), 0 <= count <= @useful.size

  decreases count

  claim @as_rival(books, reached).total(@market, count)
    == total_of(@prices, @useful[..count].filter(book => books.has(book)))

  if count > 0 { @rival_pays_for(books, reached, count - 1) }
}

proof fn Translation.rival_pays_no_more(
  self,
  offers: [Offer],
  bought: [Offer],
  reached: [StoryId],
) {
  spec books = bought.map(offer => offer.edition)

  require @is_faithful(), are_lowest(@prices, offers), is_purchase(bought, offers, @market.budget)

  claim @as_rival(books, reached).total(@market, @useful.size) <= bought.sum(offer => offer.price)

  @rival_pays_for(books, reached, @useful.size)
  fewer_books_cost_no_more(@prices, @useful.filter(book => books.has(book)), books)
  prove total_of(@prices, books) <= bought.sum(offer => offer.price)
}

proof fn Translation.offers_are_matched(
  self,
  offers: [Offer],
  bought: [Offer],
  reached: [StoryId],
  limit: Score,
) {
  require @is_faithful(), are_lowest(@prices, offers), is_limit(limit, @market)
  require is_purchase(bought, offers, @market.budget)
  require can_reach(@editions, @order, @reader.regular, @reader.list, bought, reached)

  claim not does_better(
    bought,
    reached,
    @reader.main,
    (limit.reach.main, limit.reach.all, limit.cost.total),
  )

  books = bought.map(offer => offer.edition)
  @rival_is_possible(books, reached)
  @rival_reaches_as_far(books, reached)
  @rival_pays_no_more(offers, bought, reached)
}

proof fn Translation.limit_holds(self, offers: [Offer], limit: Score) {
  require @is_faithful(), are_lowest(@prices, offers), is_limit(limit, @market)

  claim @reader.cannot_beat(limit, @editions, @order, offers, @market.budget)

  prove every bought: List<Offer> {
    every reached: List<StoryId> {
      if is_purchase(bought, offers, @market.budget)
          and can_reach(@editions, @order, @reader.regular, @reader.list, bought, reached) {
        not does_better(
          bought,
          reached,
          @reader.main,
          (limit.reach.main, limit.reach.all, limit.cost.total),
        )
      }
    }
  } by {
    @offers_are_matched(offers, bought, reached, limit)
  }
}

// Whether the offers could put each listed story within reach.
spec fn Translation.lists_only_reachable(self, offers: [Offer]) -> Bool {
  every story in @listed { @reader.can_get_past(@order, @on_sale, story) }
    and every story in @reader.at_hand_with(@on_sale) { @reader.can_have(@editions, offers, story) }
}

proof fn Translation.everything_costs_the_floor(
  self,
  offers: [Offer],
  bought: [Offer],
  reached: [StoryId],
  floor: Int,
) {
  require @is_faithful(), @lists_only_reachable(offers), are_lowest(@prices, offers)
  require is_floor(floor, @market), is_purchase(bought, offers, @market.budget)
  require can_reach(@editions, @order, @reader.regular, @reader.list, bought, reached)
  require @reader.is_everything(reached, @editions, @order, offers)

  claim floor <= bought.sum(offer => offer.price)

  books = bought.map(offer => offer.edition)
  at_hand = @reader.at_hand_with(@on_sale)
  @rival_is_possible(books, reached)
  @reader.nothing_is_further(@editions, @order, offers, reached, at_hand, @reader.list.size)
  prove @as_rival(books, reached).passes_all(@market)
  @rival_pays_no_more(offers, bought, reached)
}

proof fn Translation.floor_holds(self, offers: [Offer], floor: Int) {
  require @is_faithful(), @lists_only_reachable(offers), are_lowest(@prices, offers)
  require is_floor(floor, @market)

  claim @reader.cannot_undercut(floor, @editions, @order, offers, @market.budget)

  prove every bought: List<Offer> {
    every reached: List<StoryId> {
      if is_purchase(bought, offers, @market.budget)
          and can_reach(@editions, @order, @reader.regular, @reader.list, bought, reached)
          and @reader.is_everything(reached, @editions, @order, offers) {
        floor <= bought.sum(offer => offer.price)
      }
    }
  } by {
    @everything_costs_the_floor(offers, bought, reached, floor)
  }
}

proof fn Translation.bounds_hold(self, offers: [Offer]) {
  require @is_faithful(), @lists_only_reachable(offers), are_lowest(@prices, offers)

  claim every limit: Score {
    if is_limit(limit, @market) {
      @reader.cannot_beat(limit, @editions, @order, offers, @market.budget)
    }
  } by {
    @limit_holds(offers, limit)
  }

  claim every floor: Int {
    if is_floor(floor, @market) {
      @reader.cannot_undercut(floor, @editions, @order, offers, @market.budget)
    }
  } by {
    @floor_holds(offers, floor)
  }
}
