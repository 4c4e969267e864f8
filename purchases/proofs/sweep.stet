// Why no purchase beats the best basket of a sweep that ends.
//
// Any rival is matched, step by step, by a basket that takes just the books that the rival buys, or
// by one that stands in for that.

part of sweep

// The sweep as it comes to a story and a book, having dealt with those before them.
spec data Stage { market: Market, story: Int, book: Int }

// Whether it holds what the rival will need, and blocks nothing that the rival gets past.
spec fn Ahead.suits(self, rival: Rival, stage: Stage) -> Bool {
  every story: Size {
    if story >= stage.story
        and stage.market.lacks(story)
        and rival.holds(stage.market, story, stage.book) {
      @held.has(story)
    }
  } and every story in @blocked { not rival.passes(story) }
}

// Whether a score does as well as a reach and a total, whatever is bought later.
spec fn does_as_well(score: Score, main: Int, all: Int, total: Int, budget: u64?) -> Bool {
  ((score.reach.main, score.reach.all) >= (main, all) and score.cost.total <= total)
    or (budget is none and (score.reach.main, score.reach.all) > (main, all))
}

spec fn Basket.keeps_up(self, rival: Rival, stage: Stage) -> Bool {
  does_as_well(
    @score,
    rival.main_reach(stage.market, stage.story),
    rival.reach(stage.market, stage.story),
    rival.total(stage.market, stage.book),
    stage.market.budget,
  )
}

spec fn Group.keeps_up(self, rival: Rival, stage: Stage) -> Bool {
  @ahead.suits(rival, stage) and any basket in @baskets { basket.keeps_up(rival, stage) }
}

spec fn miss_nothing(groups: [Group], stage: Stage) -> Bool {
  every rival: Rival {
    if rival.is_allowed(stage.market) {
      any group in groups { group.keeps_up(rival, stage) }
    }
  }
}

// Whether each of the `others` has a basket here that stands in for it.
spec fn stand_in_for(baskets: [Basket], others: [Basket], budget: u64?) -> Bool {
  every other in others {
    any basket in baskets {
      does_as_well(
        basket.score, other.score.reach.main, other.score.reach.all, other.score.cost.total, budget,
      )
    }
  }
}

// Whether this is what adding the book makes of the group `before`.
spec fn Group.adds(self, before: Group, book: Book, budget: u64?) -> Bool {
  @ahead.blocked == before.ahead.blocked
    and every story in before.ahead.held + book.unowned { @ahead.held.has(story) }
    and every was in before.baskets {
      if is_affordable(was.score.cost.total + book.price, budget) {
        any basket in @baskets {
          basket.score.reach == was.score.reach
            and basket.score.cost.total == was.score.cost.total + book.price
        }
      }
    }
}

proof fn book_is_matched(left: Group, taken: Group, rival: Rival, stage: Stage) {
  spec market = stage.market
  spec next = Stage { ..stage, book: stage.book + 1 }

  require 0 <= stage.book < market.books.size, rival.is_allowed(market)
  require left.keeps_up(rival, stage), taken.adds(left, market.books[stage.book], market.budget)

  claim if rival.buys(stage.book) {
    taken.keeps_up(rival, next)
  } else {
    left.keeps_up(rival, next)
  }
}

// Whether every book that could supply the next story has been taken or left.
spec fn Stage.can_pass(self) -> Bool {
  0 <= @story < @market.stories.size and every at, book in @market.books {
    at < @book or @market.stories[@story].is_at_hand or not book.unowned.any(each => each == @story)
  }
}

// Whether this is what passing the story at `at` makes of the group `before`.
spec fn Group.follows(self, before: Group, story: Story, at: Int) -> Bool {
  is_passed = not before.ahead.blocked.any(each => each == at)
    and (story.is_at_hand or before.ahead.held.any(each => each == at))
  @ahead.held == before.ahead.held
    and every each in @ahead.blocked {
      before.ahead.blocked.has(each) or (not is_passed and story.later.has(each))
    }
    and @baskets.size == before.baskets.size
    and every i, was in before.baskets {
      @baskets[i].score.cost.total == was.score.cost.total
        and @baskets[i].score.reach.main == was.score.reach.main + Int(is_passed and story.is_main)
        and @baskets[i].score.reach.all == was.score.reach.all + Int(is_passed and story.is_unread)
    }
}

proof fn story_is_matched(before: Group, after: Group, rival: Rival, stage: Stage) {
  require stage.can_pass(), rival.is_allowed(stage.market), before.keeps_up(rival, stage)
  require after.follows(before, stage.market.stories[stage.story], stage.story)

  claim after.keeps_up(rival, Stage { ..stage, story: stage.story + 1 })
}

spec fn has_all(baskets: [Basket], others: [Basket]) -> Bool {
  every other in others {
    any basket in baskets { basket.score == other.score }
  }
}

spec fn has_group(joined: Map<Ahead, List<Basket>>, ahead: Ahead, baskets: [Basket]) -> Bool {
  any key, all in joined { identical(key, ahead) and has_all(all, baskets) }
}

// Whether it has all of `other` that a rival could still need.
spec fn Ahead.keeps(self, other: Ahead, stage: Stage) -> Bool {
  @blocked == other.blocked and every story in other.held {
    @held.has(story) or story < stage.story or not stage.market.lacks(story)
  }
}

spec fn is_joined(group: Group, joined: Map<Ahead, List<Basket>>, stage: Stage) -> Bool {
  group.baskets.size == 0 or any ahead, baskets in joined {
    ahead.keeps(group.ahead, stage) and has_all(baskets, group.baskets)
  }
}

proof fn nothing_is_lost(
  before: [Group],
  joined: Map<Ahead, List<Basket>>,
  after: [Group],
  stage: Stage,
) {
  require every group in before { is_joined(group, joined, stage) }
  require every ahead, baskets in joined {
    any group in after {
      identical(group.ahead, ahead) and stand_in_for(group.baskets, baskets, stage.market.budget)
    }
  }

  claim if miss_nothing(before, stage) { miss_nothing(after, stage) }
}
