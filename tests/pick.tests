// Plans that start from the book in a regular's hand.

import ../catalog { Catalog, EditionId, Regular }
import ../plans/plan { Plan }
import ../shelf { Shelf }
import ../suggestion { Suggestion }
import ./helpers { editions, named_for_stories, stories }

const ann = Regular { owned: ["a"] }

// Tide is A, B, C and D, and X is from elsewhere. An edition is named for its stories.
fn tide() -> Shelf {
  Shelf.new(Catalog {
    stories: stories("ABCDX"),
    editions: named_for_stories("a b c d x ab ax bc bx cd abc acd bcd cdx dcba"),
  })
}

fn without_pick(stock: Str) -> Plan { tide().suggest_books(ann, stories("BCD"), editions(stock)) }

fn around(pick: EditionId, stock: Str, wanted: Str = "BCD") -> Plan {
  tide().suggest_books_around(ann, stories(wanted), editions(stock), pick)
}

fn book(
  edition: EditionId,
  fills: Str,
  extras: Str = "",
  repeats: Str = "",
  in_plan: Str = "",
) -> Suggestion {
  Suggestion {
    edition,
    fills: stories(fills),
    extras: stories(extras),
    repeats: stories(repeats),
    repeats_in_plan: stories(in_plan),
  }
}

fn best(books: [Suggestion], unavailable: Str = "") -> Plan {
  Plan { books, unavailable: stories(unavailable), is_best: true }
}

test "a picked single volume is finished with others, and not with the omnibus" {
  stock = "b c d bcd"
  expect without_pick(stock) == best([book("bcd", "BCD")])
  expect around("bcd", stock) == best([book("bcd", "BCD")])
  expect around("c", stock) == best([book("c", "C"), book("b", "B"), book("d", "D")])
}

test "a pick is kept, and its plan is the best, though a plan without it has fewer repeats" {
  stock = "b c d abc"
  expect without_pick(stock) == best([book("b", "B"), book("c", "C"), book("d", "D")])
  expect around("abc", stock) == best([book("abc", "BC", repeats: "A"), book("d", "D")])
}

test "a story that a later book shares with the pick is a repeat in the plan" {
  stock = "b bc cd"
  expect without_pick(stock) == best([book("b", "B"), book("cd", "CD")])
  expect around("bc", stock) == best([book("bc", "BC"), book("cd", "D", in_plan: "C")])
}

test "the pick's extras aren't bought again" {
  stock = "b bx c d cdx"
  expect without_pick(stock) == best([book("b", "B"), book("cdx", "CD", extras: "X")])
  expect around("bx", stock) == best([book("bx", "B", extras: "X"), book("c", "C"), book("d", "D")])
}

test "an owned story that a later book shares with the pick is a plain repeat in both" {
  expect around("acd", "ab acd")
    == best([book("acd", "CD", repeats: "A"), book("ab", "B", repeats: "A")])
}

test "the books after the pick come in the order that their stories were asked for" {
  expect around("c", "b c d", wanted: "DCB")
    == best([book("c", "C"), book("d", "D"), book("b", "B")])
}

test "what neither the pick nor the stock has is unavailable" {
  expect around("c", "b c") == best([book("c", "C"), book("b", "B")], unavailable: "D")
}

test "an unknown pick is refused, and so is any other unknown id beside a pick" {
  expect around("zz", "b c d") fails :edition("zz")
  expect around("zz", "b c d zz", wanted: "") fails :edition("zz")
  expect around(each("a", "c"), "a c zz") fails :edition("zz")
  expect around("c", "c", wanted: "CZ") fails :story("Z")
  expect tide().suggest_books_around(Regular { owned: ["zz"] }, [], ["c"], "c") fails :edition("zz")
}

test "a pick is kept even if a later book has all that it fills" {
  expect around("c", "c dcba")
    == best([book("c", "C"), book("dcba", "DB", repeats: "A", in_plan: "C")])
}

test "a pick that fills no gap is left out, and none of its stories is called a repeat" {
  stock = "a x ax b c d cdx"
  expect around(each("a", "x", "ax"), stock)
    == best([book("b", "B"), book("cdx", "CD", extras: "X")])
  expect around("c", stock, wanted: "") == best([])
}

test "a pick that isn't in stock is left out, and its stories are still gaps" {
  expect around("bc", "b d") == best([book("b", "B"), book("d", "D")], unavailable: "C")
  expect around("bc", "") == best([], unavailable: "BCD")
}
