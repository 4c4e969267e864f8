import ./catalog { Edition }

fn sample_catalog() -> Catalog {
  Catalog {
    stories: ["tide1", "tide2", "tide3", "gull", "ember1", "ember2"],
    editions: [
      Edition { id: "tide1-first", stories: ["tide1"] },
      Edition { id: "tide1-retitled", stories: ["tide1"] },
      Edition { id: "tide2-padded", stories: ["tide2", "gull"] },
      Edition { id: "tide3-first", stories: ["tide3"] },
      Edition { id: "tide-omnibus", stories: ["tide1", "tide2", "tide3"] },
      Edition { id: "ember1-padded", stories: ["gull", "ember1"] },
    ],
  }
}

fn sample() -> Shelf { Shelf.new(sample_catalog()) }

test "a story that's owned under another title is a repeat" {
  expect sample().overlap(Regular { owned: ["tide1-first"] }, "tide1-retitled")
    == Overlap { repeats: ["tide1"], new_stories: [] }
}

test "an omnibus is compared with all of a customer's books, and each repeat is listed once" {
  regular = Regular { owned: ["tide3-first", "tide1-first", "tide1-retitled", "tide1-first"] }
  expect sample().overlap(regular, "tide-omnibus")
    == Overlap { repeats: ["tide1", "tide3"], new_stories: ["tide2"] }
}

test "reading a story isn't owning it" {
  expect sample().overlap(Regular { finished: ["gull"] }, "tide2-padded")
    == Overlap { repeats: [], new_stories: ["tide2", "gull"] }
}

test "an overlap with an unknown edition is refused" {
  expect sample().overlap(Regular {}, "typo") fails :edition("typo")
  expect sample().overlap(Regular { owned: ["typo"] }, "tide1-first") fails :edition("typo")
}

test "a catalog with a mistake in its stories or editions is refused" {
  book = Edition { id: "book", stories: ["a"] }
  doubled = Edition { id: "book", stories: ["a", "a"] }

  expect Shelf.new(Catalog { stories: ["a", "b", "a"] }) fails :duplicate_story("a")
  expect Shelf.new(Catalog { stories: ["b"], editions: [book] }) fails :undeclared_story("a")
  expect Shelf.new(Catalog { stories: ["a"], editions: [book, book] }) fails :duplicate_edition(
    "book"
  )
  expect Shelf.new(Catalog { stories: ["a"], editions: [doubled] }) fails :twice_in_edition(
    "book",
    "a",
  )
}
