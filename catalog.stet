// What the shop tells the library. Titles, prices and names stay with the shop, under these ids.

// A story keeps its id whatever title it's reissued under.
pub type StoryId = distinct Text

// Names one edition, as an ISBN does.
pub type EditionId = distinct Text

// A book that can be bought or owned, such as a novel, an omnibus or an anthology.
pub data Edition { id: EditionId, stories: List<StoryId> }

// All that the shop knows about its books.
pub data Catalog {
  // Every story that the other fields mention.
  stories: List<StoryId>,
  // Every edition that's in stock or that a regular owns, even if it's out of print.
  editions: List<Edition> = [],
}

// What one customer owns and has read. Neither list's order matters, and nor do duplicates.
pub data Regular { owned: List<EditionId> = [], finished: List<StoryId> = [] }

// Why a catalog was refused.
pub type CatalogError =
  | duplicate_story(StoryId)
  | duplicate_edition(EditionId)
  | undeclared_story(StoryId)
  | twice_in_edition(edition: EditionId, story: StoryId)

CatalogError is Shown {
  fn text(self) -> Text {
    match self {
      :duplicate_story(id) => "the catalog lists the story {id} twice"
      :duplicate_edition(id) => "the catalog lists the edition {id} twice"
      :undeclared_story(id) => "{id} isn't among the catalog's stories"
      :twice_in_edition(edition, story) => "the edition {edition} lists {story} twice"
    }
  }
}

// A question named something that isn't in the catalog. Ignoring it would give a wrong answer, such
// as a book that the customer already has.
pub type Unknown = story(StoryId) | edition(EditionId)

Unknown is Shown {
  fn text(self) -> Text {
    match self {
      :story(id) => "the catalog has no story {id}"
      :edition(id) => "the catalog has no edition {id}"
    }
  }
}
