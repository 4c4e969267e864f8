// Keeps the search for a cover within its room, by dropping the least promising baskets. No other
// code drops one that could have been the best. The search turns to it at three points:
// - before it extends each basket, to `make_room` among those that it has made so far,
// - for each basket that it might make, to ask whether the beam `admits` it,
// - and once a gap is filled, to `narrow` the baskets to those that go on to the next.

part of cover

// Up to this many stories, a book adds little to the time that it takes to make a basket.
const short_book = 32

// When the search last ran out of room. The more recent that is, the more readily a basket goes.
type Overflow =
  | not_yet
  // A tangle ends once no basket has anything ahead, so one author's doesn't narrow the next's
  // search.
  | in_earlier_tangle
  | in_this_tangle
  // The room is already full of baskets with no more repeats than this.
  | at_this_gap(most_repeats: Int)

type Beam {
  // The total weight of the baskets that are kept from one gap to the next.
  room: Size,
  overflow: Overflow = :not_yet,
  // The weight of the baskets that have been made since they were last fitted to the room.
  weight_made: Int = 0,
}

// Whether no basket has been dropped.
fn Beam.is_exact(self) -> Bool { @overflow is :not_yet }

// Whether a basket with this many repeats is worth making.
fn Beam.admits(self, repeats: Int) -> Bool {
  @overflow is not :at_this_gap(most_repeats) or repeats <= most_repeats
}

fn Beam.count_made(edit self, stories: [Size]) { @weight_made += weight_of(stories) }

// A story may be in thousands of books, so the new baskets can't all be kept until its gap is
// filled. But fitting them to the room takes a sort, so that waits for several rooms' worth.
fn Beam.make_room(edit self, edit cheapest: Cheapest) {
  claim if @is_exact() { (old self).is_exact() and identical(cheapest, old cheapest) }
  claim every ahead, best in cheapest {
    any other, was in old cheapest { identical(ahead, other) and identical(best, was) }
  }

  if @weight_made <= 8 * @room { return }
  @weight_made = 0

  var baskets = as_baskets(copy cheapest)
  if not fit_to_room(edit baskets, @room) { return }
  kept = Set.of(baskets.map(basket => basket.ahead))
  cheapest.retain((ahead, _) => kept.has(ahead))
  @overflow =
    :at_this_gap(baskets.map(basket => basket.cost.repeats).max() else panic("one is kept"))
}

// Leaves the baskets that go on to the next gap. `suppliers` has the books with each story.
fn Beam.narrow(
  edit self,
  edit baskets: List<Basket>,
  next_gap: Size,
  books: [Book],
  suppliers: [List<Size>],
) {
  claim every basket in baskets { (old baskets).has(basket) }
  claim if @is_exact() { (old self).is_exact() and identical(baskets, old baskets) }

  @weight_made = 0
  if fit_to_room(edit baskets, @room) or @overflow is :at_this_gap(_) {
    @overflow = :in_this_tangle
  }

  if @overflow is not :in_this_tangle { return }

  if baskets.all(basket => basket.ahead.is_empty()) {
    @overflow = :in_earlier_tangle
  } else {
    baskets = worth_extending(baskets, next_gap, books, suppliers[next_gap], @room)
  }
}

// Roughly the time and memory that a basket takes, in units of one story.
fn weight_of(ahead: [Size]) -> Int { 32 + ahead.size }

// The most promising basket has the least rank. Of two with as many repeats, the one that has more
// of what's ahead has less left to buy.
fn Basket.rank(self) -> (Int, Int, Int) { (@cost.repeats, -@ahead.size, @cost.books) }

// Keeps the most promising baskets that fit, or at least one, and returns whether any had to go.
fn fit_to_room(edit baskets: List<Basket>, room: Size) -> Bool {
  claim every basket in baskets { (old baskets).has(basket) }
  claim result or identical(baskets, old baskets)

  if baskets.size <= 1 or baskets.sum(basket => weight_of(basket.ahead)) <= room { return false }

  baskets.sort_by(basket => basket.rank())
  var kept = 1, weight = weight_of(baskets[0].ahead)
  while kept < baskets.size and weight + weight_of(baskets[kept].ahead) <= room {
    weight += weight_of(baskets[kept].ahead)
    kept += 1
  }

  baskets.truncate(kept)
  true
}

// A basket that lacks the next gap is tried with every book that has it. The room holds hundreds of
// small baskets, which takes too long if those books are collected editions. So then only the most
// promising are kept, as many as can be tried in about a room's worth of work.
fn worth_extending(
  take baskets: List<Basket>,
  gap: Size,
  books: [Book],
  suppliers: [Size],
  room: Size,
) -> List<Basket> {
  claim every basket in result { (old baskets).has(basket) }

  work = suppliers.sum(book => max(books[book].unowned.size - short_book, 0))
  if work * baskets.count(basket => basket.ahead.first() != gap) <= room { return baskets }

  baskets.sort_by(basket => basket.rank())
  var kept = List<Basket>(), spent = 0, most_ahead = 0
  for basket in take baskets {
    if basket.ahead.first() != gap {
      // Nor is it worth the time if one with no more repeats has twice as much of what's ahead.
      if spent > room or 2 * basket.ahead.size < most_ahead { continue }
      spent += work
    }

    most_ahead = max(most_ahead, basket.ahead.size)
    kept.push(basket)
  }

  kept
}
