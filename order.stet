// Which stories should precede which, across every series.

import graph
import ./catalog { CatalogError, Precedence, StoryId, Unknown }

// The stories are kept in one reading order, and a story's place is its position in that. Links
// only lead back, so a single pass in either direction follows them to any depth.
pub type Order {
  stories: Set<StoryId>,
  // For each place, the places of the stories that come directly before it.
  earlier: List<List<Size>>,
}
  claim @earlier.size == @stories.size
  // No story has to precede itself, so none can be out of reach for good.
  claim every later, places in @earlier {
    every place in places { place < later }
  }

// Each link has to be between two of `stories`.
pub fn Order.new(stories: [StoryId], links: [Precedence]) -> Order fails CatalogError {
  needs = links.map(link => (link.later, link.earlier))
  sorted = match graph.dependency_order(stories, needs) {
    :sorted(all) => Set.of(all)
    :cycle(ring) => fail :contradiction(ring.reversed())
  }

  var order = Order { stories: sorted, earlier: List.filled(sorted.size, List<Size>()) }
  for link in links { order.add_link(link) }
  order
}

fn Order.add_link(edit self, link: Precedence) {
  (earlier, later) = (@place_of(link.earlier), @place_of(link.later))
  if earlier >= later { panic("the stories were sorted by their links") }
  @earlier[later].push(earlier)
}

// Fails at the first of these stories that isn't in the catalog.
pub fn Order.check_known(self, stories: [StoryId]) fails Unknown {
  for story in stories {
    if not @stories.has(story) { fail :story(story) }
  }
}

fn Order.place_of(self, story: StoryId) -> Size {
  @stories.position(story) else panic("stories are checked where they come in")
}

// Returns a flag for each place, which is set if its story is one of these.
fn Order.flags_for(self, stories: [StoryId]) -> List<Bool> {
  var flags = List.filled(@stories.size, false)
  for story in stories { flags[@place_of(story)] = true }
  flags
}

// Returns `goals` and all that should precede them, each once, in an order that they can be read
// in.
pub fn Order.leading_to(self, goals: [StoryId]) -> List<StoryId> {
  var is_needed = @flags_for(goals)
  for later in reverse 0..@earlier.size {
    if is_needed[later] {
      for place in @earlier[later] { is_needed[place] = true }
    }
  }

  var stories = List<StoryId>()
  for place in 0..is_needed.size {
    if is_needed[place] { stories.push(@stories.key_at(place)) }
  }

  stories
}

// Returns the candidates that are unread, and that no unread story should precede.
pub fn Order.ready_among(self, candidates: [StoryId], finished: [StoryId]) -> List<StoryId> {
  is_finished = @flags_for(finished)

  // A story that was read out of turn passes the block on, so that it doesn't unlock its sequel.
  var is_blocked = List<Bool>()
  for places in @earlier {
    is_blocked.push(places.any(place => not is_finished[place] or is_blocked[place]))
  }

  candidates.filter(story => not is_finished[@place_of(story)] and not is_blocked[@place_of(story)])
}
