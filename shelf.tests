import ./catalog { Edition, Precedence }
import ./suggestion { Suggestion }
import ./tests/helpers { stories }

// The short story gull is a side story of Tide, which follows tide2, and it also opens Ember.
fn sample_catalog() -> Catalog {
  Catalog {
    stories: ["tide1", "tide2", "tide3", "gull", "ember1", "ember2"],
    editions: [
      Edition { id: "tide1-first", stories: ["tide1"] },
      Edition { id: "tide1-retitled", stories: ["tide1"] },
      Edition { id: "tide2-padded", stories: ["tide2", "gull"] },
      Edition { id: "tide3-first", stories: ["tide3"] },
      Edition { id: "tide-omnibus", stories: ["tide1", "tide2", "tide3"] },
      Edition { id: "ember1-padded", stories: ["gull", "ember1"] },
    ],
    series: [
      Series { id: "tide", stories: ["tide1", "tide2", "tide3"], side_stories: ["gull"] },
      Series { id: "ember", stories: ["gull", "ember1", "ember2"] },
    ],
    precedences: [Precedence { earlier: "tide2", later: "gull" }],
  }
}

fn sample() -> Shelf { Shelf.new(sample_catalog()) }

test "a story that's owned under another title is a repeat" {
  expect sample().overlap(Regular { owned: ["tide1-first"] }, "tide1-retitled")
    == Overlap { repeats: ["tide1"], new_stories: [] }
}

test "an omnibus is compared with all of a customer's books, and each repeat is listed once" {
  regular = Regular { owned: ["tide3-first", "tide1-first", "tide1-retitled", "tide1-first"] }
  expect sample().overlap(regular, "tide-omnibus")
    == Overlap { repeats: ["tide1", "tide3"], new_stories: ["tide2"] }
}

test "ids that differ in case, spacing or how an accent is written are different" {
  ids: List<StoryId> = ["caf\u{e9}", "cafe\u{301}", "Caf\u{e9}", "caf\u{e9} "]
  editions = [Edition { id: "book", stories: [ids[0]] }, Edition { id: "Book", stories: ids }]
  expect Shelf.new(Catalog { stories: ids, editions }).overlap(Regular { owned: ["book"] }, "Book")
    == Overlap { repeats: ids[..1], new_stories: ids[1..] }
}

test "reading a story isn't owning it" {
  expect sample().overlap(Regular { finished: ["gull"] }, "tide2-padded")
    == Overlap { repeats: [], new_stories: ["tide2", "gull"] }
}

test "an overlap with an unknown edition is refused" {
  expect sample().overlap(Regular {}, "typo") fails :edition("typo")
  expect sample().overlap(Regular { owned: ["typo"] }, "tide1-first") fails :edition("typo")
}

test "a catalog with a mistake in its stories or editions is refused" {
  book = Edition { id: "book", stories: ["a"] }
  doubled = Edition { id: "book", stories: ["a", "a"] }

  expect Shelf.new(Catalog { stories: ["a", "b", "a"] }) fails :duplicate_story("a")
  expect Shelf.new(Catalog { stories: ["b"], editions: [book] }) fails :undeclared_story("a")
  expect Shelf.new(Catalog { stories: ["a"], editions: [book, book] }) fails :duplicate_edition(
    "book"
  )
  expect Shelf.new(Catalog { stories: ["a"], editions: [doubled] }) fails :twice_in_edition(
    "book",
    "a",
  )
}

test "a catalog may be bare, repeat a link, or use one name for a story, an edition and a series" {
  expect Shelf.new(Catalog { stories: [] }).reading_list([]) == []

  link = Precedence { earlier: "a", later: "b" }
  shelf = Shelf.new(Catalog {
    stories: ["b", "a", "", "loose"],
    editions: [Edition { id: "a", stories: [] }],
    series: [
      Series { id: "a", stories: ["a", "b"], side_stories: ["a", "", ""] },
      Series { id: "", stories: [] },
    ],
    precedences: [link, link],
  })

  expect shelf.reading_list(["a", ""]) == ["a", "b", ""]
  expect shelf.suggest_books(Regular {}, ["loose"], ["a"]).unavailable == ["loose"]
}

test "a reading list follows links into other series, but only backward" {
  expect sample().reading_list(["ember"]) == ["tide1", "tide2", "gull", "ember1", "ember2"]
  expect sample().reading_list(["tide"]) == ["tide1", "tide2", "tide3", "gull"]
  expect sample().reading_list([]) == []
  expect sample().reading_list(["tide", "typo"]) fails :series("typo")
}

test "a story that two series share is listed once" {
  expect sample().reading_list(["ember", "tide", "ember"])
    == ["tide1", "tide2", "tide3", "gull", "ember1", "ember2"]
}

test "a prequel that was written last is read first" {
  series = Series { id: "s", stories: ["prequel", "a", "b"] }
  shelf = Shelf.new(Catalog { stories: ["a", "b", "prequel"], series: [series] })
  expect shelf.reading_list(["s"]) == ["prequel", "a", "b"]
}

test "orders that contradict each other across series are refused" {
  var catalog = sample_catalog()
  catalog.precedences.push(Precedence { earlier: "ember1", later: "tide2" })
  expect Shelf.new(catalog) fails :contradiction(["gull", "ember1", "tide2"])
  expect "{CatalogError.contradiction(["a", "b"])}"
    == "the reading orders contradict each other: a before b before a"
}

test "a catalog with a mistake in its series is refused" {
  series = Series { id: "s", stories: ["a"], side_stories: ["b"] }
  stutter = Series { id: "s", stories: ["a", "a"] }
  link = Precedence { earlier: "a", later: "b" }

  expect Shelf.new(Catalog {
    stories: ["a", "b"],
    series: [series, series],
  }) fails :duplicate_series("s")

  expect Shelf.new(Catalog { stories: ["a"], series: [stutter] }) fails :contradiction(["a"])
  for (declared, left_out) in [(StoryId("a"), StoryId("b")), (StoryId("b"), StoryId("a"))] {
    expect Shelf.new(Catalog { stories: [declared], series: [series] }) fails :undeclared_story(
      story
    ) and story == left_out
    expect Shelf.new(Catalog { stories: [declared], precedences: [link] }) fails :undeclared_story(
      story
    ) and story == left_out
  }
}

test "each refusal says what's wrong, and with which id" {
  expect "{CatalogError.duplicate_story("a")}" == "the catalog lists the story a twice"
  expect "{CatalogError.duplicate_edition("a")}" == "the catalog lists the edition a twice"
  expect "{CatalogError.duplicate_series("a")}" == "the catalog lists the series a twice"
  expect "{CatalogError.undeclared_story("a")}" == "a isn't among the catalog's stories"
  expect "{CatalogError.twice_in_edition("book", "a")}" == "the edition book lists a twice"
  expect "{Unknown.story("a")}" == "the catalog has no story a"
  expect "{Unknown.edition("a")}" == "the catalog has no edition a"
  expect "{Unknown.series("a")}" == "the catalog has no series a"
}

fn next_after(finished: [StoryId], series: [SeriesId]) -> List<StoryId> {
  sample().next_stories(Regular { finished }, series)
}

test "what's next moves along a series, and can be more than one story" {
  expect next_after([], ["tide"]) == ["tide1"]
  expect next_after(["tide1"], ["tide"]) == ["tide2"]
  expect next_after(["tide2", "tide1"], ["tide"]) == ["tide3", "gull"]
  expect next_after(["tide1", "tide2", "tide3", "gull"], ["tide"]) == []
}

test "a story that was read out of turn doesn't unlock its sequel" {
  expect next_after(["tide2"], ["tide"]) == ["tide1"]
}

test "a series that waits on another points to the story that holds it up" {
  expect next_after(["tide1", "gull", "ember1"], ["ember"]) == ["tide2"]
  expect next_after(["tide1", "tide2", "gull", "ember1"], ["ember"]) == ["ember2"]
}

test "owning a story isn't reading it" {
  expect sample().next_stories(Regular { owned: ["tide-omnibus"] }, ["tide"]) == ["tide1"]
}

test "asking what's next with an unknown id is refused" {
  expect next_after(["typo"], ["tide"]) fails :story("typo")
  expect next_after([], ["typo"]) fails :series("typo")
}

test "a story isn't a gap if any owned edition has it, even one from another series" {
  expect sample().gaps(Regular { owned: ["tide1-retitled", "ember1-padded"] }, ["tide"])
    == Gaps { in_series: ["tide2", "tide3"], leading_in: [] }
}

test "gaps from outside a series are listed apart" {
  expect sample().gaps(Regular { owned: ["tide1-first"] }, ["ember"])
    == Gaps { in_series: ["gull", "ember1", "ember2"], leading_in: ["tide2"] }
}

test "a borrowed story that was read is still a gap" {
  regular = Regular { owned: ["tide-omnibus"], finished: ["gull"] }
  expect sample().gaps(regular, ["tide"]).in_series == ["gull"]
}

test "asking for gaps with an unknown id is refused" {
  expect sample().gaps(Regular { owned: ["typo"] }, ["tide"]) fails :edition("typo")
  expect sample().gaps(Regular {}, ["typo"]) fails :series("typo")
}

test "a suggestion accounts for every story in the book" {
  regular = Regular { owned: ["tide1-first"] }
  plan = sample().suggest_books(regular, ["tide1", "tide3"], ["tide1-retitled", "tide-omnibus"])
  omnibus = Suggestion {
    edition: "tide-omnibus",
    fills: ["tide3"],
    extras: ["tide2"],
    repeats: ["tide1"],
    repeats_in_plan: [],
  }

  expect plan.books == [omnibus] and plan.unavailable == []
}

test "a story that pads two suggested books is a repeat in the second" {
  plan = sample().suggest_books(Regular {}, ["tide2", "ember1"], ["tide2-padded", "ember1-padded"])
  expect plan.books.map(book => book.extras) == [["gull"], []]
  expect plan.books.map(book => book.repeats_in_plan) == [[], ["gull"]]
}

test "what the stock can't supply is reported, and duplicates in a question change nothing" {
  wanted: List<StoryId> = ["ember2", "tide3", "tide1", "tide3", "ember2"]
  plan = sample().suggest_books(Regular {}, wanted, ["tide3-first", "tide3-first"])
  expect plan.books.map(book => book.edition) == ["tide3-first"]
  expect plan.unavailable == ["ember2", "tide1"]
  expect sample().suggest_books(Regular {}, ["gull"], []).unavailable == ["gull"]
  expect sample().suggest_books(Regular {}, [], ["tide3-first"]).books == []
}

test "asking for books with an unknown id is refused" {
  expect sample().suggest_books(Regular { owned: ["typo"] }, [], []) fails :edition("typo")
  expect sample().suggest_books(Regular {}, ["typo"], []) fails :story("typo")
  expect sample().suggest_books(Regular {}, [], ["typo"]) fails :edition("typo")
}

// Returns the books that are suggested from this stock, to someone who owns the one called "owned".
// Each is written as its stories' one-letter ids.
fn books_for(wanted: Str, in_stock: [Str], owned: Str = "") -> List<Text> {
  var editions = in_stock.map(book => Edition { id: EditionId(book), stories: stories(book) })
  stock = editions.map(edition => edition.id)
  editions.push(Edition { id: "owned", stories: stories(owned) })
  shelf = Shelf.new(Catalog { stories: stories("abcdefxyz"), editions })
  plan = shelf.suggest_books(Regular { owned: ["owned"] }, stories(wanted), stock)
  plan.books.map(book => Text(book.edition))
}

test "an omnibus is suggested only if it brings no more repeats than single volumes" {
  expect books_for("abc", ["a", "b", "c", "abc"]) == ["abc"]
  expect books_for("abc", ["abc", "a", "b", "c"], owned: "a") == ["b", "c"]
  expect books_for("abc", ["b", "abc"], owned: "a") == ["abc"]
}

test "the biggest book is passed over if the rest would then overlap it" {
  expect books_for("abcdef", ["bcde", "ab", "ef", "cd"]) == ["ab", "cd", "ef"]
}

test "the same padding in two books counts as duplication" {
  expect books_for("ab", ["ax", "bx", "byz"]) == ["ax", "byz"]
}

test "between books with no repeats, the one with less padding wins" {
  expect books_for("a", ["axy", "az"]) == ["az"]
}

test "books are listed in the order that their stories were asked for" {
  expect books_for("fedcba", ["ac", "b", "de", "f"]) == ["f", "de", "ac", "b"]
  expect books_for("abc", ["ax", "b", "cx"]) == ["ax", "b", "cx"]
}

test "a book is placed by the stories that it fills, and not by those that it repeats" {
  expect books_for("abcd", ["ab", "ad", "c"]) == ["ab", "c", "ad"]
  expect books_for("abcd", ["c", "ad", "ab"]) == ["ab", "c", "ad"]
  expect books_for("abcd", ["b", "c", "ad"], owned: "a") == ["b", "c", "ad"]
}

test "a story that's asked for twice keeps its first place" {
  expect books_for("bab", ["a", "b"]) == ["b", "a"]
}
