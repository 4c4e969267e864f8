// Which stories should precede which, across every series.

import graph
import ./catalog { CatalogError, Precedence, StoryId, Unknown }

// The stories are kept in one reading order, and a story's place is its position in that. Links
// only lead back, so a single pass in either direction follows them to any depth.
pub type Order {
  stories: Set<StoryId>,
  // For each place, the places of the stories that come directly before it.
  earlier: List<List<Size>>,
}
  claim @earlier.size == @stories.size
  // No story has to precede itself, so none can be out of reach for good.
  claim every later, places in @earlier {
    every place in places { place < later }
  }

pub spec fn Order.has(self, story: StoryId) -> Bool { @stories.has(story) }

spec fn Order.rank(self, story: StoryId) -> Size { @stories.position(story) else 0 }

// Whether `earlier` comes directly before `later`.
pub spec fn Order.has_link(self, earlier: StoryId, later: StoryId) -> Bool {
  @stories.position(earlier) is some(from)
    and @stories.position(later) is some(to)
    and @earlier[to].any(place => place == from)
}

// Whether all that should precede this story has been read.
pub spec fn Order.is_caught_up(self, story: StoryId, finished: [StoryId]) -> Bool {
  @stories.position(story) is some(place) and @is_caught_up_at(place, finished)
}

spec fn Order.is_caught_up_at(self, later: Int, finished: [StoryId]) -> Bool {
  decreases later

  0 <= later < @earlier.size and every place in @earlier[later] {
    finished.has(@stories.key_at(place)) and @is_caught_up_at(place, finished)
  }
}

// Whoever has read all that comes directly before `story`, or before any of `basis`, is caught up.
pub proof fn Order.basis_is_enough(self, story: StoryId, basis: [StoryId], finished: [StoryId]) {
  require @has(story), every each in basis { finished.has(each) }
  require every link: Precedence {
    if @has_link(link.earlier, link.later) and (link.later == story or basis.has(link.later)) {
      basis.has(link.earlier)
    }
  }

  decreases @rank(story)

  claim @is_caught_up(story, finished)

  prove every place in @earlier[@rank(story)] {
    finished.has(@stories.key_at(place)) and @is_caught_up_at(place, finished)
  } by {
    link = Precedence { earlier: @stories.key_at(place), later: story }
    prove @has_link(link.earlier, link.later)
    @basis_is_enough(link.earlier, basis, finished)
  }
}

// Each link has to be between two of `stories`.
pub fn Order.new(stories: [StoryId], links: [Precedence]) -> Order fails CatalogError {
  claim if succeeds {
    every link: Precedence { result.has_link(link.earlier, link.later) == links.has(link) }
  }

  needs = links.map(link => (link.later, link.earlier))
  sorted = match graph.dependency_order(stories, needs) {
    :sorted(all) => Set.of(all)
    :cycle(ring) => fail :contradiction(ring.reversed())
  }

  var order = Order { stories: sorted, earlier: List.filled(sorted.size, List<Size>()) }
  for link in links { order.add_link(link) }
  order
}

fn Order.add_link(edit self, link: Precedence) {
  claim every other: Precedence {
    @has_link(other.earlier, other.later)
      == (other == link or (old self).has_link(other.earlier, other.later))
  }

  (earlier, later) = (@place_of(link.earlier), @place_of(link.later))
  if earlier >= later { panic("the stories were sorted by their links") }
  @earlier[later].push(earlier)
}

// Fails at the first of these stories that isn't in the catalog.
pub fn Order.check_known(self, stories: [StoryId]) fails Unknown {
  claim succeeds == every story in stories { @has(story) }

  for story in stories {
    if not @stories.has(story) { fail :story(story) }
  }
}

fn Order.place_of(self, story: StoryId) -> Size {
  @stories.position(story) else panic("stories are checked where they come in")
}

// Returns a flag for each place, which is set if its story is one of these.
fn Order.flags_for(self, stories: [StoryId]) -> List<Bool> {
  claim result.size == @stories.size
  claim every story in stories { @has(story) }
  claim every place, flag in result { flag == stories.has(@stories.key_at(place)) }

  var flags = List.filled(@stories.size, false)
  for story in stories { flags[@place_of(story)] = true }
  flags
}

// Returns `goals` and all that should precede them, each once, in an order that they can be read
// in.
pub fn Order.leading_to(self, goals: [StoryId]) -> List<StoryId> {
  claim every story: StoryId {
    result.has(story) == (goals.has(story) or any later in result { @has_link(story, later) })
  }

  claim every j in 0..result.size {
    every i in 0..j {
      result[i] != result[j] and not @has_link(result[j], result[i])
    }
  }

  claim every story in result { @has(story) }

  @flagged(@with_earlier(@flags_for(goals)))
}

// Also flags every place that should precede a flagged one.
fn Order.with_earlier(self, is_goal: [Bool]) -> List<Bool> {
  require is_goal.size == @earlier.size

  claim result.size == is_goal.size
  claim every place in 0..result.size {
    result[place]
      == (is_goal[place]
        or any later in 0..result.size { result[later] and @earlier[later].has(place) })
  }

  var is_needed = copy is_goal
  for at in reverse 0..@earlier.size {
    // Links only lead back, so the flags from `at` on are final.
    invariant every place in 0..is_goal.size {
      is_needed[place]
        == (is_goal[place]
          or any later in at..is_goal.size { is_needed[later] and @earlier[later].has(place) })
    }

    if is_needed[at] { set_flags(edit is_needed, @earlier[at]) }
  }

  is_needed
}

fn set_flags(edit flags: [Bool], places: [Size]) {
  claim every place in 0..flags.size { flags[place] == ((old flags)[place] or places.has(place)) }

  for place in places { flags[place] = true }
}

// Returns the stories at the flagged places, in reading order.
fn Order.flagged(self, flags: [Bool]) -> List<StoryId> {
  require flags.size == @stories.size

  claim every story: StoryId { result.has(story) == (@has(story) and flags[@rank(story)]) }
  claim every j in 0..result.size {
    every i in 0..j { @rank(result[i]) < @rank(result[j]) }
  }

  var stories = List<StoryId>()
  for place in 0..flags.size {
    invariant every story: StoryId {
      stories.has(story) == (@has(story) and @rank(story) < place and flags[@rank(story)])
    }

    if flags[place] { stories.push(@stories.key_at(place)) }
  }

  stories
}

// Returns the candidates that are unread, and that no unread story should precede.
pub fn Order.ready_among(self, candidates: [StoryId], finished: [StoryId]) -> List<StoryId> {
  claim result
    == candidates.filter(story => not finished.has(story) and @is_caught_up(story, finished))

  is_finished = @flags_for(finished)

  // A story that was read out of turn passes the block on, so that it doesn't unlock its sequel.
  var is_blocked = List<Bool>()
  for at, places in @earlier {
    invariant is_blocked.size == at
    invariant every place in 0..at { is_blocked[place] == not @is_caught_up_at(place, finished) }

    is_blocked.push(places.any(place => not is_finished[place] or is_blocked[place]))
  }

  candidates.filter(story => not is_finished[@place_of(story)] and not is_blocked[@place_of(story)])
}
