// What the shop tells the library. Titles and names stay with the shop, under these ids.

// A story keeps its id whatever title it's reissued under.
pub type StoryId = distinct Text

// Names one edition, as an ISBN does.
pub type EditionId = distinct Text

pub type SeriesId = distinct Text

// A book that can be bought or owned, such as a novel, an omnibus or an anthology.
pub data Edition { id: EditionId, stories: List<StoryId> }

// A story may belong to any number of series.
pub data Series {
  id: SeriesId,
  // In reading order, so each should precede the next.
  stories: List<StoryId>,
  // These belong to the series too, but can be read at any time unless something else orders them.
  side_stories: List<StoryId> = [],
}

// Says that one story should be read before another, as for a crossover or a side story.
pub data Precedence { earlier: StoryId, later: StoryId }

// All that the shop knows about its books.
pub data Catalog {
  // Every story that the other fields mention.
  stories: List<StoryId>,
  // Every edition that's in stock or that a regular owns, even if it's out of print.
  editions: List<Edition> = [],
  series: List<Series> = [],
  precedences: List<Precedence> = [],
}

// Whether the catalog puts `earlier` directly before `later`.
pub spec fn Catalog.has_link(self, earlier: StoryId, later: StoryId) -> Bool {
  @precedences.has(Precedence { earlier, later })
    or any series in @series { series.has_link(earlier, later) }
}

pub spec fn Series.has_link(self, earlier: StoryId, later: StoryId) -> Bool {
  any at in 1..@stories.size { @stories[at - 1] == earlier and @stories[at] == later }
}

// Whether each of these stories comes directly before the next, and the last before the first.
pub spec fn Catalog.has_loop(self, ring: [StoryId]) -> Bool {
  ring.size >= 1
    and @has_link(ring[ring.size - 1], ring[0])
    and every at in 1..ring.size { @has_link(ring[at - 1], ring[at]) }
}

// Whether an edition, a series or a precedence names this story.
pub spec fn Catalog.mentions(self, story: StoryId) -> Bool {
  any edition in @editions { edition.stories.has(story) }
    or any series in @series { series.stories.has(story) or series.side_stories.has(story) }
    or any link in @precedences { link.earlier == story or link.later == story }
}

// Whether the catalog should be accepted.
pub spec fn Catalog.is_sound(self) -> Bool {
  @stories.all_distinct(story => story)
    and @editions.all_distinct(edition => edition.id)
    and @series.all_distinct(series => series.id)
    and every edition in @editions { edition.stories.all_distinct(story => story) }
    and every story: StoryId { @stories.has(story) or not @mentions(story) }
    and every ring: List<StoryId> { not @has_loop(ring) }
}

// Whether the catalog really has the mistake that this error describes.
pub spec fn Catalog.has_mistake(self, error: CatalogError) -> Bool {
  match error {
    :duplicate_story(id) => is_twice_in(@stories, id)
    :duplicate_edition(id) => is_twice_in(@editions.map(edition => edition.id), id)
    :duplicate_series(id) => is_twice_in(@series.map(series => series.id), id)
    :undeclared_story(id) => @mentions(id) and not @stories.has(id)
    :twice_in_edition(id, story) => any edition in @editions {
      edition.id == id and is_twice_in(edition.stories, story)
    }
    :contradiction(ring) => @has_loop(ring)
  }
}

pub spec fn is_twice_in<T: Exact>(items: [T], item: T) -> Bool {
  any j in 0..items.size {
    any i in 0..j { items[i] == item and items[j] == item }
  }
}

// Returns each pair of stories that the catalog puts in order directly.
pub fn Catalog.links(self) -> List<Precedence> {
  claim every link: Precedence { result.has(link) == @has_link(link.earlier, link.later) }

  var links = copy @precedences
  for series in @series { links.append(series.links()) }
  links
}

fn Series.links(self) -> List<Precedence> {
  claim every link: Precedence { result.has(link) == @has_link(link.earlier, link.later) }

  var links = List<Precedence>()
  for at in 1..@stories.size {
    links.push(Precedence { earlier: @stories[at - 1], later: @stories[at] })
  }

  links
}

// What one customer owns and has read. Neither list's order matters, and nor do duplicates.
pub data Regular { owned: List<EditionId> = [], finished: List<StoryId> = [] }

// An edition that's in stock, and its price in cents.
pub data Offer { edition: EditionId, price: u32 }

// Why a catalog was refused.
pub type CatalogError =
  | duplicate_story(StoryId)
  | duplicate_edition(EditionId)
  | duplicate_series(SeriesId)
  | undeclared_story(StoryId)
  | twice_in_edition(edition: EditionId, story: StoryId)
  // Each of these stories should precede the next, and the last should precede the first.
  | contradiction(List<StoryId>)

CatalogError is Shown {
  fn text(self) -> Text {
    match self {
      :duplicate_story(id) => "the catalog lists the story {id} twice"
      :duplicate_edition(id) => "the catalog lists the edition {id} twice"
      :duplicate_series(id) => "the catalog lists the series {id} twice"
      :undeclared_story(id) => "{id} isn't among the catalog's stories"
      :twice_in_edition(edition, story) => "the edition {edition} lists {story} twice"
      :contradiction(ring) => {
        names = (ring + ring.first_items(1)).map(story => Text(story))
        "the reading orders contradict each other: {names.join(" before ")}"
      }
    }
  }
}

// A question named something that isn't in the catalog. Ignoring it would give a wrong answer, such
// as a book that the customer already has.
pub type Unknown = story(StoryId) | edition(EditionId) | series(SeriesId)

Unknown is Shown {
  fn text(self) -> Text {
    match self {
      :story(id) => "the catalog has no story {id}"
      :edition(id) => "the catalog has no edition {id}"
      :series(id) => "the catalog has no series {id}"
    }
  }
}
