// What the shop tells the library. Titles, prices and names stay with the shop, under these ids.

// A story keeps its id whatever title it's reissued under.
pub type StoryId = distinct Text

// Names one edition, as an ISBN does.
pub type EditionId = distinct Text

pub type SeriesId = distinct Text

// A book that can be bought or owned, such as a novel, an omnibus or an anthology.
pub data Edition { id: EditionId, stories: List<StoryId> }

// A story may belong to any number of series.
pub data Series {
  id: SeriesId,
  // In reading order, so each should precede the next.
  stories: List<StoryId>,
  // These belong to the series too, but can be read at any time unless something else orders them.
  side_stories: List<StoryId> = [],
}

// Says that one story should be read before another, as for a crossover or a side story.
pub data Precedence { earlier: StoryId, later: StoryId }

// All that the shop knows about its books.
pub data Catalog {
  // Every story that the other fields mention.
  stories: List<StoryId>,
  // Every edition that's in stock or that a regular owns, even if it's out of print.
  editions: List<Edition> = [],
  series: List<Series> = [],
  precedences: List<Precedence> = [],
}

// Whether the catalog puts `earlier` directly before `later`.
pub spec fn Catalog.has_link(self, earlier: StoryId, later: StoryId) -> Bool {
  @precedences.has(Precedence { earlier, later })
    or any series in @series { series.has_link(earlier, later) }
}

pub spec fn Series.has_link(self, earlier: StoryId, later: StoryId) -> Bool {
  any at in 1..@stories.size { @stories[at - 1] == earlier and @stories[at] == later }
}

// Returns each pair of stories that the catalog puts in order directly.
pub fn Catalog.links(self) -> List<Precedence> {
  claim every link: Precedence { result.has(link) == @has_link(link.earlier, link.later) }

  var links = copy @precedences
  for series in @series { links.append(series.links()) }
  links
}

fn Series.links(self) -> List<Precedence> {
  claim every link: Precedence { result.has(link) == @has_link(link.earlier, link.later) }

  var links = List<Precedence>()
  for at in 1..@stories.size {
    links.push(Precedence { earlier: @stories[at - 1], later: @stories[at] })
  }

  links
}

// What one customer owns and has read. Neither list's order matters, and nor do duplicates.
pub data Regular { owned: List<EditionId> = [], finished: List<StoryId> = [] }

// Why a catalog was refused.
pub type CatalogError =
  | duplicate_story(StoryId)
  | duplicate_edition(EditionId)
  | duplicate_series(SeriesId)
  | undeclared_story(StoryId)
  | twice_in_edition(edition: EditionId, story: StoryId)
  // Each of these stories should precede the next, and the last should precede the first.
  | contradiction(List<StoryId>)

CatalogError is Shown {
  fn text(self) -> Text {
    match self {
      :duplicate_story(id) => "the catalog lists the story {id} twice"
      :duplicate_edition(id) => "the catalog lists the edition {id} twice"
      :duplicate_series(id) => "the catalog lists the series {id} twice"
      :undeclared_story(id) => "{id} isn't among the catalog's stories"
      :twice_in_edition(edition, story) => "the edition {edition} lists {story} twice"
      :contradiction(ring) => {
        names = (ring + ring.first_items(1)).map(story => Text(story))
        "the reading orders contradict each other: {names.join(" before ")}"
      }
    }
  }
}

// A question named something that isn't in the catalog. Ignoring it would give a wrong answer, such
// as a book that the customer already has.
pub type Unknown = story(StoryId) | edition(EditionId) | series(SeriesId)

Unknown is Shown {
  fn text(self) -> Text {
    match self {
      :story(id) => "the catalog has no story {id}"
      :edition(id) => "the catalog has no edition {id}"
      :series(id) => "the catalog has no series {id}"
    }
  }
}
