// Which stories each edition contains, and so which stories a customer owns.

import ./catalog { CatalogError, Edition, EditionId, StoryId, Unknown }

pub type Editions { contents: Map<EditionId, List<StoryId>> }

pub fn Editions.new(editions: [Edition]) -> Editions fails CatalogError {
  claim if succeeds {
    every edition in editions {
      result.has(edition.id) and result.stories_in(edition.id) == edition.stories
    }
  }

  var contents = Map<EditionId, List<StoryId>>()
  for edition in editions {
    if contents.has(edition.id) { fail :duplicate_edition(edition.id) }

    var seen = Set<StoryId>()
    for story in edition.stories {
      if not seen.add(story) { fail :twice_in_edition(edition.id, story) }
    }

    contents[edition.id] = edition.stories
  }

  Editions { contents }
}

pub spec fn Editions.has(self, edition: EditionId) -> Bool { @contents.has(edition) }

pub spec fn Editions.stories_in(self, edition: EditionId) -> [StoryId] {
  @contents.get(edition) else []
}

// Whether the story is in at least one of these books.
pub spec fn Editions.is_in_any(self, story: StoryId, books: [EditionId]) -> Bool {
  any book in books { @stories_in(book).has(story) }
}

pub fn Editions.look_up(self, edition: EditionId) -> [StoryId] fails Unknown {
  claim succeeds == @has(edition)
  claim if succeeds { result == @stories_in(edition) }

  @contents.get(edition) else fail :edition(edition)
}

// Returns every story that's in at least one of these books.
pub fn Editions.stories_in_any(self, books: [EditionId]) -> Set<StoryId> fails Unknown {
  claim succeeds == every book in books { @has(book) }
  claim if succeeds {
    every story: StoryId { result.has(story) == @is_in_any(story, books) }
  }

  var stories = Set<StoryId>()
  for book in books { stories.extend(@look_up(book)) }
  stories
}
