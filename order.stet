// Which stories should precede which, across every series.

import ./catalog { CatalogError, Precedence, StoryId, Unknown }
import ./sorting { sort_by_needs }

// The stories are kept in one reading order, and a story's place is its position in that. Links
// only lead back, so a single pass in either direction follows them to any depth.
pub type Order {
  stories: Set<StoryId>,
  // For each place, the places of the stories that come directly before it.
  earlier: List<List<Size>>,
}
  claim @earlier.size == @stories.size
  // No story has to precede itself, so none can be out of reach for good.
  claim every later, places in @earlier {
    every place in places { place < later }
  }

pub spec fn Order.has(self, story: StoryId) -> Bool { @stories.has(story) }

spec fn Order.rank(self, story: StoryId) -> Size { @stories.position(story) else 0 }

// Whether `earlier` comes directly before `later`.
pub spec fn Order.has_link(self, earlier: StoryId, later: StoryId) -> Bool {
  @stories.position(earlier) is some(from)
    and @stories.position(later) is some(to)
    and @earlier[to].any(place => place == from)
}

// Whether all that should precede this story has been read.
pub spec fn Order.is_caught_up(self, story: StoryId, finished: [StoryId]) -> Bool {
  @stories.position(story) is some(place) and @is_caught_up_at(place, finished)
}

spec fn Order.is_caught_up_at(self, later: Int, finished: [StoryId]) -> Bool {
  decreases later

  0 <= later < @earlier.size and every place in @earlier[later] {
    finished.has(@stories.key_at(place)) and @is_caught_up_at(place, finished)
  }
}

// Whoever has read all that comes directly before `story`, or before any of `basis`, is caught up.
pub proof fn Order.basis_is_enough(self, story: StoryId, basis: [StoryId], finished: [StoryId]) {
  require @has(story), every each in basis { finished.has(each) }
  require every link: Precedence {
    if @has_link(link.earlier, link.later) and (link.later == story or basis.has(link.later)) {
      basis.has(link.earlier)
    }
  }

  decreases @rank(story)

  claim @is_caught_up(story, finished)

  prove every place in @earlier[@rank(story)] {
    finished.has(@stories.key_at(place)) and @is_caught_up_at(place, finished)
  } by {
    link = Precedence { earlier: @stories.key_at(place), later: story }
    prove @has_link(link.earlier, link.later)
    @basis_is_enough(link.earlier, basis, finished)
  }
}

// Whether no link enters these stories from outside, and none leads to `story` from outside either.
pub spec fn Order.has_all_before(self, stories: [StoryId], story: StoryId) -> Bool {
  every link: Precedence {
    if @has_link(link.earlier, link.later) and (link.later == story or stories.has(link.later)) {
      stories.has(link.earlier)
    }
  }
}

// Whether these stories come once each, and after all that should precede them.
pub spec fn Order.is_reading_list(self, list: [StoryId]) -> Bool {
  list.all_distinct(story => story)
    and every at, story in list { @has(story) and @has_all_before(list[..at], story) }
}

// Someone who's caught up by reading `was` is also caught up by reading `now`, if that has all that
// they could get to in `scope`.
pub proof fn Order.stays_caught_up(
  self,
  story: StoryId,
  scope: [StoryId],
  was: [StoryId],
  now: [StoryId],
) {
  require @is_caught_up(story, was), @has_all_before(scope, story)
  require every each in scope {
    if was.has(each) and @is_caught_up(each, was) { now.has(each) }
  }

  decreases @rank(story)

  claim @is_caught_up(story, now)

  prove every place in @earlier[@rank(story)] {
    now.has(@stories.key_at(place)) and @is_caught_up_at(place, now)
  } by {
    link = Precedence { earlier: @stories.key_at(place), later: story }
    @stays_caught_up(link.earlier, scope, was, now)
  }
}

// Links only lead one way, so a chain of them never comes back to its start.
pub proof fn Order.has_no_loop(self, chain: [StoryId]) {
  claim if chain.size >= 1 and every at in 1..chain.size { @has_link(chain[at - 1], chain[at]) } {
    not @has_link(chain[chain.size - 1], chain[0])
  }
}

// Whether each of these stories is linked to the next, and the last to the first.
pub spec fn is_ring(links: [Precedence], ring: [StoryId]) -> Bool {
  ring.size >= 1
    and links.has(Precedence { earlier: ring[ring.size - 1], later: ring[0] })
    and every at in 1..ring.size {
      links.has(Precedence { earlier: ring[at - 1], later: ring[at] })
    }
}

pub fn Order.new(stories: Set<StoryId>, links: [Precedence]) -> Order fails CatalogError {
  proved require every link in links { stories.has(link.earlier) and stories.has(link.later) }

  claim never panics
  claim terminates
  claim if succeeds {
    every story: StoryId { result.has(story) == stories.has(story) }
  }

  claim if succeeds {
    every link: Precedence { result.has_link(link.earlier, link.later) == links.has(link) }
  }

  claim if fails { fails :contradiction(ring) and is_ring(links, ring) }

  sorted = in_reading_order(stories, links)
  earlier = needs_of(sorted, links)
  prove every later, places in earlier {
    every place in places { place < later }
  } by {
    prove links.has(Precedence { earlier: sorted.key_at(place), later: sorted.key_at(later) })
  }

  Order { stories: sorted, earlier }
}

fn in_reading_order(stories: Set<StoryId>, links: [Precedence]) -> Set<StoryId> fails CatalogError {
  proved require every link in links { stories.has(link.earlier) and stories.has(link.later) }

  claim if succeeds {
    every story: StoryId { result.has(story) == stories.has(story) }
  }

  claim if succeeds {
    every link in links {
      result.position(link.earlier) is some(from)
        and result.position(link.later) is some(to)
        and from < to
    }
  }

  claim if fails { fails :contradiction(ring) and is_ring(links, ring) }

  needs = needs_of(stories, links)
  numbers = sort_by_needs(needs) catch cycle {
    fail :contradiction(cycle.nodes.map(number => copy stories.key_at(number)).reversed())
  }

  list = numbers.map(number => copy stories.key_at(number))
  prove every story in stories {
    stories.position(story) is some(n) and numbers.has(n) and list.has(story)
  }

  prove list.all_distinct(story => story)
  sorted = Set.of(list)
  prove sorted.size == list.size
  prove every at, story in list { sorted.position(story) == at }
  prove every link in links {
    sorted.position(link.earlier) is some(from)
      and sorted.position(link.later) is some(to)
      and from < to
  } by {
    if stories.position(link.earlier) is some(a)
        and stories.position(link.later) is some(b)
        and numbers.find(b) is some(to) {
      prove needs[b].has(a)
      prove numbers[..to].has(a)
      prove list[to] == link.later
      if numbers[..to].find(a) is some(from) { prove list[from] == link.earlier }
    }
  }

  sorted
}

// For each story's position, returns the positions of those that come directly before it.
fn needs_of(stories: Set<StoryId>, links: [Precedence]) -> List<List<Size>> {
  proved require every link in links { stories.has(link.earlier) and stories.has(link.later) }

  claim result.size == stories.size
  claim every list in result {
    every earlier in list { earlier < stories.size }
  }

  claim every later in 0..stories.size {
    every earlier in 0..stories.size {
      result[later].has(earlier)
        == links.has(Precedence { earlier: stories.key_at(earlier), later: stories.key_at(later) })
    }
  }

  var needs = List.filled(stories.size, List<Size>())
  for link in links {
    needs[position_in(stories, link.later)].push(position_in(stories, link.earlier))
  }

  needs
}

pub fn position_in(stories: Set<StoryId>, story: StoryId) -> Size {
  stories.position(story) else panic("stories are checked where they come in")
}

// Fails at the first of these stories that isn't in the catalog.
pub fn Order.check_known(self, stories: [StoryId]) fails Unknown {
  claim succeeds == every story in stories { @has(story) }

  for story in stories {
    if not @stories.has(story) { fail :story(story) }
  }
}

fn Order.place_of(self, story: StoryId) -> Size { position_in(@stories, story) }

// Returns a flag for each place, which is set if its story is one of these.
fn Order.flags_for(self, stories: [StoryId]) -> List<Bool> {
  claim result.size == @stories.size
  claim every story in stories { @has(story) }
  claim every place, flag in result { flag == stories.has(@stories.key_at(place)) }

  var flags = List.filled(@stories.size, false)
  for story in stories { flags[@place_of(story)] = true }
  flags
}

// Returns `goals` and all that should precede them, each once, in an order that they can be read
// in.
pub fn Order.leading_to(self, goals: [StoryId]) -> List<StoryId> {
  claim every story: StoryId {
    result.has(story) == (goals.has(story) or any later in result { @has_link(story, later) })
  }

  claim every j in 0..result.size {
    every i in 0..j {
      result[i] != result[j] and not @has_link(result[j], result[i])
    }
  }

  claim every story in result { @has(story) }
  claim @is_reading_list(result)

  @flagged(@with_earlier(@flags_for(goals)))
}

// Also flags every place that should precede a flagged one.
fn Order.with_earlier(self, is_goal: [Bool]) -> List<Bool> {
  require is_goal.size == @earlier.size

  claim result.size == is_goal.size
  claim every place in 0..result.size {
    result[place]
      == (is_goal[place]
        or any later in 0..result.size { result[later] and @earlier[later].has(place) })
  }

  var is_needed = copy is_goal
  for at in reverse 0..@earlier.size {
    // Links only lead back, so the flags from `at` on are final.
    invariant every place in 0..is_goal.size {
      is_needed[place]
        == (is_goal[place]
          or any later in at..is_goal.size { is_needed[later] and @earlier[later].has(place) })
    }

    if is_needed[at] { set_flags(edit is_needed, @earlier[at]) }
  }

  is_needed
}

fn set_flags(edit flags: [Bool], places: [Size]) {
  claim every place in 0..flags.size { flags[place] == ((old flags)[place] or places.has(place)) }

  for place in places { flags[place] = true }
}

// Returns the stories at the flagged places, in reading order.
fn Order.flagged(self, flags: [Bool]) -> List<StoryId> {
  require flags.size == @stories.size

  claim every story: StoryId { result.has(story) == (@has(story) and flags[@rank(story)]) }
  claim every j in 0..result.size {
    every i in 0..j { @rank(result[i]) < @rank(result[j]) }
  }

  var stories = List<StoryId>()
  for place in 0..flags.size {
    invariant every story: StoryId {
      stories.has(story) == (@has(story) and @rank(story) < place and flags[@rank(story)])
    }

    if flags[place] { stories.push(@stories.key_at(place)) }
  }

  stories
}

// Puts these stories in an order that they can be read in. It keeps to theirs where it can, and
// puts what a story needs just before it.
pub fn Order.one_by_one(self, stories: Set<StoryId>) -> List<StoryId> {
  claim every story in stories { result.has(story) }

  numbers = sort_by_needs(@earlier_among(stories)) catch _ { panic("links only lead back") }
  numbers.map(number => copy stories.key_at(number))
}

// For each of these stories, returns the positions of those among them that come directly before
// it.
pub fn Order.earlier_among(self, stories: Set<StoryId>) -> List<List<Size>> {
  claim result.size == stories.size
  claim every later, list in result {
    every earlier in list {
      earlier < stories.size and @has_link(stories.key_at(earlier), stories.key_at(later))
    }
  }

  stories.keys().map(
    story => @earlier[@place_of(story)].filter_map(
      place => stories.position(@stories.key_at(place))
    )
  )
}

// Returns the candidates that are unread, and that no unread story should precede.
pub fn Order.ready_among(self, candidates: [StoryId], finished: [StoryId]) -> List<StoryId> {
  claim result
    == candidates.filter(story => not finished.has(story) and @is_caught_up(story, finished))

  is_finished = @flags_for(finished)
  is_blocked = @blocked_flags(is_finished, proof_only(finished))
  candidates.filter(story => not is_finished[@place_of(story)] and not is_blocked[@place_of(story)])
}

// Returns the candidates that are at hand, as is all that should precede them.
pub fn Order.readable_among(self, candidates: [StoryId], at_hand: [StoryId]) -> List<StoryId> {
  claim result == candidates.filter(story => at_hand.has(story) and @is_caught_up(story, at_hand))

  is_at_hand = @flags_for(at_hand)
  is_blocked = @blocked_flags(is_at_hand, proof_only(at_hand))
  candidates.filter(story => is_at_hand[@place_of(story)] and not is_blocked[@place_of(story)])
}

// Flags each place that an unfinished one should precede.
fn Order.blocked_flags(
  self,
  is_finished: [Bool],
  finished: ProofOnly<List<StoryId>>,
) -> List<Bool> {
  proved require is_finished.size == @stories.size
  proved require every place, flag in is_finished { flag == finished.has(@stories.key_at(place)) }

  claim result.size == @stories.size
  claim every place, flag in result { flag == not @is_caught_up_at(place, finished) }

  // A story that was read out of turn passes the block on, so that it doesn't unlock its sequel.
  var is_blocked = List<Bool>()
  for places in @earlier {
    is_blocked.push(places.any(place => not is_finished[place] or is_blocked[place]))
  }

  is_blocked
}
