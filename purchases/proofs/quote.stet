// Why a budget that covers the quote gets all of it, even when the quote isn't worked out again.

part of quote

// Whether this is a true account of some offered books.
spec fn Question.is_answered_by(self, purchase: Purchase) -> Bool {
  read = @reader.regular.finished + purchase.within_reach
  @reader.is_sound(@editions, @order)
    and purchase.within_reach == @reader.list.filter(
      story => is_within_reach(
        @editions,
        @order,
        @reader.regular,
        purchase.editions(),
        purchase.within_reach,
        story,
      )
    )
    and every each in purchase.books { is_lowest_price(@offers, each.book.edition, each.price) }
    and purchase.total == purchase.books.sum(each => each.price)
    and purchase.stops.map(stop => stop.story)
      == @reader.list.filter(story => not read.has(story) and @order.is_caught_up(story, read))
    and every stop in purchase.stops { stop.has_lowest_price(@editions, @offers) }
}

// Whether it's also one that only stops at stories that no offer has.
spec fn Question.is_quoted_by(self, quote: Purchase) -> Bool {
  @is_answered_by(quote) and every stop in quote.stops { stop.price is none }
}

proof fn Question.quote_is_everything(self, quote: Purchase) {
  require @is_quoted_by(quote)

  claim @reader.is_everything(quote.within_reach, @editions, @order, @offers)
}

proof fn Question.quote_is_affordable(self, quote: Purchase, budget: u64) {
  spec bought = quote.books.map(each => Offer { edition: each.book.edition, price: each.price })

  require @is_quoted_by(quote), quote.total <= budget

  claim is_purchase(bought, @offers, budget) and bought.sum(offer => offer.price) == quote.total
  claim can_reach(@editions, @order, @reader.regular, @reader.list, bought, quote.within_reach)
  claim @reader.is_everything(quote.within_reach, @editions, @order, @offers)

  prove bought.map(offer => offer.edition) == quote.editions()
}

proof fn Question.quote_keeps_up(self, quote: Purchase, other: Purchase) {
  spec finished = @reader.regular.finished

  require @is_quoted_by(quote), @is_answered_by(other)

  claim every story in @reader.list {
    if @order.is_caught_up(story, finished + other.within_reach)
        and @reader.can_have(@editions, @offers, story) {
      finished.has(story) or quote.within_reach.has(story)
    }
  }

  @quote_is_everything(quote)
  @reader.nothing_is_further(
    @editions,
    @order,
    @offers,
    quote.within_reach,
    finished + other.within_reach,
    @reader.list.size,
  )
}

// The quote has a book for each priced stop of any other purchase.
proof fn Question.quote_covers_the_stops(self, quote: Purchase, other: Purchase) {
  require @is_quoted_by(quote), @is_answered_by(other)

  claim every stop in other.stops { stop.price is not some(price) or price <= quote.total }

  @quote_keeps_up(quote, other)
  prove every stop in other.stops {
    if stop.price is some(price) { price <= quote.total }
  } by {
    prove @editions.is_in_any(stop.story, quote.editions())
  }
}

proof fn Question.quote_goes_as_far(self, quote: Purchase, other: Purchase) {
  require @is_quoted_by(quote), @is_answered_by(other)

  claim other.within_reach.count(story => @reader.main.has(story))
    <= quote.within_reach.count(story => @reader.main.has(story))
  claim other.within_reach.size < quote.within_reach.size
    or other.within_reach == quote.within_reach

  @quote_keeps_up(quote, other)
  prove every story in other.within_reach { quote.within_reach.has(story) }

  prove other.within_reach == @reader.list.filter(story => other.within_reach.has(story))
  prove quote.within_reach == @reader.list.filter(story => quote.within_reach.has(story))
  part_is_smaller(@reader.list, other.within_reach, quote.within_reach)
}

proof fn part_is_smaller(list: [StoryId], few: [StoryId], all: [StoryId]) {
  spec (fewer, more) = (list.filter(story => few.has(story)), list.filter(story => all.has(story)))

  require every story in few { all.has(story) }

  decreases list.size

  claim fewer.size < more.size or fewer == more

  if list.size > 0 { part_is_smaller(list[..list.size - 1], few, all) }
}

pub proof fn Question.honors_its_quote(self, budget: u64) {
  require @is_sound()

  claim if @answer_honoring_quote(none) returns quote
      and @answer_honoring_quote(budget) returns purchase
      and quote.total <= budget
      and every stop in quote.stops { stop.price is none } {
    purchase.within_reach == quote.within_reach and purchase.total <= quote.total
  }

  if @answer_honoring_quote(none) returns quote
      and quote.total <= budget
      and every stop in quote.stops { stop.price is none }
      and @survey(budget) returns survey
      and @purchase_from(survey) returns first {
    @quote_is_affordable(quote, budget)
    @quote_covers_the_stops(quote, first)
    @quote_goes_as_far(quote, first)
  }
}
