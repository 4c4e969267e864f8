// Examples of reading on within a budget. A story is a capital letter, and an edition is named for
// its stories, so that "bc" has B and C.

import ../catalog { Catalog, Edition, EditionId, Offer, Precedence, Regular, Series, StoryId }
import ../purchase { Purchase }
import ../shelf { Shelf }

const editions = ["a", "b", "c", "d", "abcd", "abc", "bc", "xyz", "m", "n"]

fn stories(letters: Str) -> List<StoryId> {
  letters.upper_ascii().char_list().map(letter => StoryId("{letter}"))
}

fn tide() -> Catalog {
  Catalog {
    stories: stories("ABCDMNXYZ"),
    editions: editions.map(name => Edition { id: EditionId(name), stories: stories(name) }),
    series: [Series { id: "Tide", stories: stories("ABCD") }],
  }
}

fn regular(owns: Str, has_read: Str) -> Regular {
  Regular { owned: owns.words().map(name => EditionId(name)), finished: stories(has_read) }
}

// Reads offers that are written as "b=900 c=500".
fn offers(text: Str) -> List<Offer> {
  text.words().map(word => {
    (name, price) = word.cut('=')
    Offer { edition: EditionId(name), price: u32(price?.to_int() else panic("it has a price")) }
  })
}

const usual_offers = "b=900 c=900 d=900 abcd=2500"

fn ask(
  budget: u64?,
  offered: Str = usual_offers,
  who: Regular = regular("a", "A"),
  catalog: Catalog = tide(),
) -> Purchase {
  Shelf.new(catalog).read_on(who, ["Tide"], offers(offered), budget)
}

fn summary(purchase: Purchase) -> Text {
  books = purchase.books.map(each => "{each.book.edition}={each.price}").join(" ")
  reach = purchase.within_reach.map(story => Text(story)).join("")
  stops = purchase.stops
    .map(stop => if stop.price is some(price) { "{stop.story}={price}" } else { "{stop.story}" })
    .join(" ")
  "buy [{books}] for {purchase.total}, read [{reach}], stop at [{stops}]"
}

test "with too little for any book, the stop is the next story" {
  expect summary(ask(899)) == "buy [] for 0, read [], stop at [B=900]"
}

test "a stop has the lowest price of any offer that contains it, or none" {
  expect summary(ask(2000, "c=100 d=100 abcd=2500")) == "buy [] for 0, read [], stop at [B=2500]"
  expect summary(ask(none, "c=100 d=100")) == "buy [] for 0, read [], stop at [B]"
  expect summary(ask(0, "b=900 b=400 b=700 bc=500")) == "buy [] for 0, read [], stop at [B=400]"
}

test "a book at home is within reach for nothing, unless an unread one should precede it" {
  expect summary(ask(0, who: regular("a b d", "A"))) == "buy [] for 0, read [B], stop at [C=900]"
}

test "a story that was read out of turn doesn't put its sequel within reach" {
  expect summary(ask(0, who: regular("c", "B"))) == "buy [] for 0, read [], stop at [A=2500]"
  expect summary(ask(0, who: regular("a c", "B"))) == "buy [] for 0, read [AC], stop at [D=900]"
}

test "an unknown id is refused, wherever it is in the question" {
  expect ask(0, "b=900 typo=1") fails :edition("typo")
  expect ask(0, who: regular("typo", "")) fails :edition("typo")
  expect ask(0, who: regular("", "Q")) fails :story("Q")
  expect Shelf.new(tide()).read_on(Regular {}, ["typo"], [], none) fails :series("typo")
}
