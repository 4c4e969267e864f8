// Which stories each edition contains, and so which stories a customer owns.

import ./catalog { CatalogError, Edition, EditionId, StoryId, Unknown, is_twice_in }

pub type Editions { contents: Map<EditionId, List<StoryId>> }
  claim every _, stories in @contents { stories.all_distinct(story => story) }

pub fn Editions.new(editions: [Edition]) -> Editions fails CatalogError {
  claim if succeeds {
    every edition in editions {
      result.has(edition.id) and result.stories_in(edition.id) == edition.stories
    }
  }

  claim if succeeds {
    every id: EditionId {
      result.has(id) == any edition in editions { edition.id == id }
    }
  }

  claim if succeeds { editions.all_distinct(edition => edition.id) }
  claim if succeeds {
    every edition in editions { edition.stories.all_distinct(story => story) }
  }

  claim if fails {
    (fails :duplicate_edition(id) and is_twice_in(editions.map(edition => edition.id), id))
      or (fails :twice_in_edition(id, story)
        and any edition in editions { edition.id == id and is_twice_in(edition.stories, story) })
  }

  var contents = Map<EditionId, List<StoryId>>()
  for edition in editions {
    if contents.has(edition.id) { fail :duplicate_edition(edition.id) }
    if first_repeat(edition.stories) is some(story) { fail :twice_in_edition(edition.id, story) }

    contents[edition.id] = edition.stories
  }

  Editions { contents }
}

fn first_repeat(stories: [StoryId]) -> StoryId? {
  claim if result is some(story) {
    is_twice_in(stories, story)
  } else {
    stories.all_distinct(story => story)
  }

  var seen = Set<StoryId>()
  for at, story in stories {
    invariant every each: StoryId { seen.has(each) == stories[..at].has(each) }

    if not seen.add(story) { return story }
  }

  none
}

pub spec fn Editions.has(self, edition: EditionId) -> Bool { @contents.has(edition) }

pub spec fn Editions.stories_in(self, edition: EditionId) -> [StoryId] {
  @contents.get(edition) else []
}

pub proof fn Editions.lists_once(self, edition: EditionId) {
  claim @stories_in(edition).all_distinct(story => story)
}

// Whether the story is in at least one of these books.
pub spec fn Editions.is_in_any(self, story: StoryId, books: [EditionId]) -> Bool {
  any book in books { @stories_in(book).has(story) }
}

pub fn Editions.look_up(self, edition: EditionId) -> [StoryId] fails Unknown {
  claim succeeds == @has(edition)
  claim if succeeds {
    result == @stories_in(edition) and result.all_distinct(story => story)
  }

  @contents.get(edition) else fail :edition(edition)
}

// Returns every story that's in at least one of these books.
pub fn Editions.stories_in_any(self, books: [EditionId]) -> Set<StoryId> fails Unknown {
  claim succeeds == every book in books { @has(book) }
  claim if fails { fails :edition(id) and not @has(id) and books.has(id) }
  claim if succeeds {
    every story: StoryId { result.has(story) == @is_in_any(story, books) }
  }

  var stories = Set<StoryId>()
  for book in books { stories.extend(@look_up(book)) }
  stories
}
