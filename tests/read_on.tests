// Examples of reading on within a budget. A story is a capital letter, and an edition is named for
// its stories, so that "bc" has B and C.

import ../catalog {
  Catalog, Edition, EditionId, Offer, Precedence, Regular, Series, SeriesId, StoryId,
}
import ../purchases/purchase { Purchase }
import ../shelf { Overlap, Shelf }
import ../suggestion { Suggestion }
import ./helpers { editions, named_for_stories, stories }

fn tide() -> Catalog {
  Catalog {
    stories: stories("ABCDMNXYZ"),
    editions: named_for_stories("a b c d abcd abc bc xyz m n"),
    series: [Series { id: "Tide", stories: stories("ABCD") }],
  }
}

fn regular(owns: Str, has_read: Str) -> Regular {
  Regular { owned: editions(owns), finished: stories(has_read) }
}

// Reads offers that are written as "b=900 c=500".
fn offers(text: Str) -> List<Offer> {
  text.words().map(word => {
    (name, price) = word.cut('=')
    Offer { edition: EditionId(name), price: u32(price?.to_int() else panic("it has a price")) }
  })
}

const usual_offers = "b=900 c=900 d=900 abcd=2500"

fn ask(
  budget: u64?,
  offered: Str = usual_offers,
  who: Regular = regular("a", "A"),
  catalog: Catalog = tide(),
) -> Purchase {
  Shelf.new(catalog).read_on(who, ["Tide"], offers(offered), budget)
}

// Each of these examples is small enough that its answer has to be sure.
fn summary(purchase: Purchase) -> Text {
  expect purchase.is_best
  books = purchase.books.map(each => "{each.book.edition}={each.price}").join(" ")
  reach = purchase.within_reach.map(story => Text(story)).join("")
  stops = purchase.stops
    .map(stop => if stop.price is some(price) { "{stop.story}={price}" } else { "{stop.story}" })
    .join(" ")
  "buy [{books}] for {purchase.total}, read [{reach}], stop at [{stops}]"
}

test "with too little for any book, the stop is the next story" {
  expect summary(ask(899)) == "buy [] for 0, read [], stop at [B=900]"
}

test "a stop has the lowest price of any offer that contains it, or none" {
  expect summary(ask(2000, "c=100 d=100 abcd=2500")) == "buy [] for 0, read [], stop at [B=2500]"
  expect summary(ask(none, "c=100 d=100")) == "buy [] for 0, read [], stop at [B]"
  expect summary(ask(0, "b=900 b=400 b=700 bc=500")) == "buy [] for 0, read [], stop at [B=400]"
}

test "a book at home is within reach for nothing, unless an unread one should precede it" {
  expect summary(ask(0, who: regular("a b d", "A"))) == "buy [] for 0, read [B], stop at [C=900]"
}

test "a story that was read out of turn doesn't put its sequel within reach" {
  expect summary(ask(0, who: regular("c", "B"))) == "buy [] for 0, read [], stop at [A=2500]"
  expect summary(ask(0, who: regular("a c", "B"))) == "buy [] for 0, read [AC], stop at [D=900]"
}

test "an unknown id is refused, wherever it is in the question" {
  expect ask(0, "b=900 typo=1") fails :edition("typo")
  expect ask(0, who: regular("typo", "")) fails :edition("typo")
  expect ask(0, who: regular("", "Q")) fails :story("Q")
  expect Shelf.new(tide()).read_on(Regular {}, ["typo"], [], none) fails :series("typo")
}

test "an omnibus is bought if it costs less than the single volumes" {
  purchase = ask(each(none, 2500))
  expect summary(purchase) == "buy [abcd=2500] for 2500, read [BCD], stop at []"
  expect purchase.books[0].book == Suggestion {
    edition: "abcd",
    fills: stories("BCD"),
    extras: [],
    repeats: ["A"],
    repeats_in_plan: [],
  }
}

test "a smaller budget buys as many of the next novels as it can" {
  expect summary(ask(1800)) == "buy [b=900 c=900] for 1800, read [BC], stop at [D=900]"
  expect summary(ask(1799)) == "buy [b=900] for 900, read [B], stop at [C=900]"
}

test "one cheap book can open up several that are at home" {
  purchase = ask(5000, who: regular("a c d", "A"))
  expect summary(purchase) == "buy [b=900] for 900, read [BCD], stop at []"
  expect purchase.books[0].book.fills == ["B"]
}

test "a story that was borrowed and read needn't be bought" {
  (offered, ben) = ("a=900 b=900 c=500 d=500", regular("", "B"))
  expect summary(ask(1000, offered, ben)) == "buy [a=900] for 900, read [A], stop at [C=500]"
  expect summary(ask(1400, offered, ben))
    == "buy [a=900 c=500] for 1400, read [AC], stop at [D=500]"
}

test "a book's stories that are read, or out of reach, are extras" {
  book = ask(none, "abc=1", regular("", "B")).books[0].book
  expect book.fills == stories("AC") and book.extras == ["B"]
  expect ask(300, "m=300 abcd=1", regular("", ""), crossover()).books[0].book.extras
    == stories("CD")
}

test "side stories never displace the next novel" {
  var catalog = tide()
  catalog.series[0].side_stories = stories("XYZ")
  offered = "{usual_offers} xyz=600"
  expect summary(ask(899, offered, catalog: catalog))
    == "buy [xyz=600] for 600, read [XYZ], stop at [B=900]"
  expect summary(ask(900, offered, catalog: catalog))
    == "buy [b=900] for 900, read [B], stop at [C=900 X=600 Y=600 Z=600]"
  expect summary(ask(1500, offered, catalog: catalog))
    == "buy [b=900 xyz=600] for 1500, read [BXYZ], stop at [C=900]"
}

fn crossover() -> Catalog {
  var catalog = tide()
  catalog.series.push(Series { id: "Moor", stories: stories("MN") })
  catalog.precedences.push(Precedence { earlier: "N", later: "C" })
  catalog
}

test "stories that lead in from another series are bought first" {
  offered = "{usual_offers} m=300 n=300"
  expect summary(ask(each(2400, 2500), offered, catalog: crossover()))
    == "buy [b=900 m=300 n=300 c=900] for 2400, read [BMNC], stop at [D=900]"
  expect summary(ask(2399, offered, catalog: crossover()))
    == "buy [b=900 m=300 n=300] for 1500, read [BMN], stop at [C=900]"
}

test "an edition counts at its lower price, and ties go to fewer repeats and then fewer books" {
  offered = "a=0 b=900 b=400 c=900 abc=1300"
  expect summary(ask(1300, offered)) == "buy [b=400 c=900] for 1300, read [BC], stop at [D]"
  expect summary(ask(1300, "{offered} bc=1300")) == "buy [bc=1300] for 1300, read [BC], stop at [D]"
  expect ask(1300, "{offered} typo=100") fails :edition("typo")
}

test "a free book is only given if it's needed" {
  expect summary(ask(0, "a=0 b=0 c=900 d=0")) == "buy [b=0] for 0, read [B], stop at [C=900]"
  expect summary(ask(none, "abcd=0", regular("", "ABCD"))) == "buy [] for 0, read [], stop at []"
}

test "a story counts once, though it's in two reading orders and is a side story too" {
  var catalog = tide()
  catalog.series.push(Series { id: "Moor", stories: stories("MN") })
  catalog.series.push(Series { id: "Again", stories: ["A"], side_stories: ["A"] })
  offered = offers("a=500 m=300 n=300")
  purchase = Shelf.new(catalog).read_on(Regular {}, ["Tide", "Again", "Moor"], offered, 600)
  expect summary(purchase) == "buy [m=300 n=300] for 600, read [MN], stop at [A=500]"
}

test "an edition with no stories overlaps nothing, and is never suggested or bought" {
  var catalog = tide()
  catalog.editions.push(Edition { id: "blank", stories: [] })
  (shelf, ann) = (Shelf.new(catalog), regular("a", "A"))
  expect shelf.overlap(ann, "blank") == Overlap { repeats: [], new_stories: [] }

  plan = shelf.suggest_books_around(ann, ["B"], ["blank", "b"], "blank")
  expect plan.is_best and plan.books.map(book => book.edition) == ["b"] and plan.unavailable == []
  expect summary(ask(none, "blank=0 b=900", catalog: catalog))
    == "buy [b=900] for 900, read [B], stop at [C]"
}

test "totals are exact at the highest prices" {
  offered = "b=4294967295 c=4294967295 d=4294967295"
  expect ask(each(none, 12_884_901_885, u64.max_value()), offered).total == 12_884_901_885
  expect ask(12_884_901_884, offered).total == 8_589_934_590
}

test "with no series or no offers, nothing is bought" {
  purchase = Shelf.new(tide()).read_on(Regular {}, [], offers(usual_offers), none)
  expect summary(purchase) == "buy [] for 0, read [], stop at []"
  expect summary(ask(none, "")) == "buy [] for 0, read [], stop at [B]"
}

test "two long series that were published in turn share a budget" {
  // Each has 20 novels, which are sold singly and in fours. The second's are each a cent dearer.
  novels = List.filled_by(40, at => StoryId("{at % 2}.{at / 2}"))
  var catalog = Catalog { stories: novels }, offered = List<Offer>()
  for number in 0..2 {
    own = novels.filter(story => Text(story).starts_with("{number}."))
    catalog.series.push(Series { id: SeriesId("{number}"), stories: own })
    for (size, price) in [(1, 900), (4, 2500)] {
      for volume in own.chunks(size) {
        edition = EditionId("{volume[0]}x{size}")
        catalog.editions.push(Edition { id: edition, stories: volume })
        offered.push(Offer { edition, price: u32(price + number * size) })
      }
    }
  }

  purchase = Shelf.new(catalog).read_on(Regular {}, ["0", "1"], offered, 16_000)
  expect purchase.is_best and purchase.within_reach.size == 25 and purchase.total == 15_905
  expect purchase.books.map(each => each.book.edition)
    == ["0.0x4", "1.0x4", "0.4x4", "1.4x1", "0.8x4", "0.12x4", "0.16x4"]
}
