use bookshop::{id, ids, sample, Shop};
use stet_shelf::{stet, Catalog, CatalogError, Plan, Precedence, Regular, Shelf, Unknown};

/// A shop with one copy of each edition, and no prices.
fn stocked_shop() -> Shop {
    let catalog = sample::catalog();
    let mut shop = Shop::new(&catalog).unwrap();
    for edition in &catalog.editions {
        shop.receive(&edition.id.0, 1).unwrap();
    }
    shop
}

/// That shop, once Ann has bought and read the first Tide novel.
fn shop_after_low_water() -> Shop {
    let mut shop = stocked_shop();
    shop.sell("Ann", "The Drowned Road").unwrap();
    shop.finish("Ann", "Low Water").unwrap();
    shop
}

/// A shop with prices too, which has then sold Ann the first Tide novel.
fn shop() -> Shop {
    let mut shop = stocked_shop();
    for (edition, cents) in sample::PRICES {
        shop.set_price(edition, cents).unwrap();
    }
    shop.sell("Ann", "Low Water (1988)").unwrap();
    shop
}

fn titles(plan: &Plan) -> Vec<&str> {
    plan.books.iter().map(|book| book.edition.0.as_str()).collect()
}

#[test]
fn a_retitled_book_is_all_repeats() {
    let overlap = shop().overlap("Ann", "The Drowned Road").unwrap();
    assert_eq!(overlap.repeats, ids(&["Low Water"]));
    assert!(overlap.new_stories.is_empty());
}

#[test]
fn what_is_next_crosses_from_one_series_to_another() {
    let mut shop = shop();
    for story in ["Low Water", "Slack Tide", "Gull Light", "Kindling", "Ashfall"] {
        assert_eq!(shop.next_stories("Ann", "Ember").unwrap(), ids(&[story]));
        shop.finish("Ann", story).unwrap();
    }
    assert!(shop.next_stories("Ann", "Ember").unwrap().is_empty());
}

#[test]
fn a_sale_closes_gaps_in_every_series_that_the_book_touches() {
    let mut shop = shop();
    shop.sell("Ann", "Kindling (2010)").unwrap();
    assert_eq!(shop.gaps("Ann", "Tide").unwrap().in_series, ids(&["Slack Tide", "Flood"]));
    let ember = shop.gaps("Ann", "Ember").unwrap();
    assert_eq!((ember.in_series, ember.leading_in), (ids(&["Ashfall"]), ids(&["Slack Tide"])));
}

#[test]
fn a_book_that_sells_out_is_no_longer_suggested() {
    let mut shop = shop();
    shop.sell("Bo", "Ashfall (2012)").unwrap();
    let plan = shop.suggest_books("Ann", "Ember").unwrap();
    assert_eq!(plan.books.len(), 2);
    assert_eq!(plan.books[0].fills, ids(&["Slack Tide", "Gull Light"]));
    assert_eq!(plan.books[1].fills, ids(&["Kindling"]));
    assert_eq!(plan.unavailable, ids(&["Ashfall"]));
}

#[test]
fn a_sale_that_is_refused_does_not_make_a_regular() {
    let mut shop = stocked_shop();
    shop.sell("Ann", "The Drowned Road").unwrap();
    let refusal = shop.sell("Cy", "The Drowned Road").unwrap_err();
    assert_eq!(refusal.to_string(), "The Drowned Road is out of stock");
    assert_eq!(shop.next_stories("Cy", "Tide").unwrap_err().to_string(), "Cy isn't a regular");

    shop.receive("The Drowned Road", 1).unwrap();
    shop.sell("Cy", "The Drowned Road").unwrap();
    assert_eq!(shop.next_stories("Cy", "Tide").unwrap(), ids(&["Low Water"]));
}

#[test]
fn a_pick_starts_the_plan_until_it_sells_out() {
    let mut shop = shop();
    let plan = shop.suggest_books_around("Ann", "Ember", "Slack Tide (2004)").unwrap();
    assert_eq!(titles(&plan), ["Slack Tide (2004)", "Kindling (2010)", "Ashfall (2012)"]);
    assert_eq!(plan.books[1].repeats_in_plan, ids(&["Gull Light"]));
    assert!(plan.books[1].repeats.is_empty());

    shop.sell("Bo", "Slack Tide (2004)").unwrap();
    let plan = shop.suggest_books_around("Ann", "Ember", "Slack Tide (2004)").unwrap();
    assert_eq!(plan, shop.suggest_books("Ann", "Ember").unwrap());
}

#[test]
fn a_plan_for_ember_starts_with_the_story_that_leads_in() {
    let shop = shop_after_low_water();
    let plan = shop.suggest_books("Ann", "Ember").unwrap();
    assert_eq!(titles(&plan), ["Slack Tide (2004)", "Kindling (2010)", "Ashfall (2012)"]);
    assert_eq!(plan.books[0].fills, ids(&["Slack Tide", "Gull Light"]));
    assert_eq!(plan.books[1].fills, ids(&["Kindling"]));
    assert_eq!(plan.books[1].repeats_in_plan, ids(&["Gull Light"]));
    assert_eq!(shop.suggest_books_around("Ann", "Ember", "Low Water (1988)").unwrap(), plan);
}

#[test]
fn a_pick_that_only_fills_a_gap_leading_in_starts_the_plan() {
    let shop = shop_after_low_water();
    let plan = shop.suggest_books_around("Ann", "Ember", "The Tide Trilogy").unwrap();
    assert_eq!(titles(&plan), ["The Tide Trilogy", "Kindling (2010)", "Ashfall (2012)"]);
    assert_eq!(plan.books[0].fills, ids(&["Slack Tide"]));
    assert_eq!(plan.books[0].repeats, ids(&["Low Water"]));
    assert_eq!(plan.books[0].extras, ids(&["Flood"]));
    assert_eq!(plan.books[1].fills, ids(&["Gull Light", "Kindling"]));
}

/// Every choice of the catalog's editions.
fn choices(catalog: &Catalog) -> Vec<Vec<&str>> {
    let mut choices = vec![vec![]];
    for edition in &catalog.editions {
        let with_it = choices.iter().map(|books| [books, &[edition.id.0.as_str()][..]].concat());
        choices.extend(with_it.collect::<Vec<_>>());
    }
    choices
}

#[test]
fn whatever_she_owns_or_picks_a_plan_has_all_that_she_needs_in_reading_order() {
    // With Flood between Kindling and Ashfall, each series leads into the middle of the other.
    let mut catalog = sample::catalog();
    for (earlier, later) in [("Kindling", "Flood"), ("Flood", "Ashfall")] {
        catalog.precedences.push(Precedence { earlier: id(earlier), later: id(later) });
    }
    let shelf = Shelf::new(&catalog).unwrap();
    for (owned, series) in choices(&catalog).iter().flat_map(|o| [(o, "Tide"), (o, "Ember")]) {
        let mut shop = Shop::new(&catalog).unwrap();
        catalog.editions.iter().for_each(|book| shop.receive(&book.id.0, 2).unwrap());
        shop.finish("Ann", "Low Water").unwrap();
        owned.iter().for_each(|book| shop.sell("Ann", book).unwrap());
        let has = |book: &str, story| {
            catalog.editions.iter().any(|each| each.id.0 == book && each.stories.contains(story))
        };
        let list = shelf.reading_list(&[id(series)]).unwrap();
        let lacking = list.iter().filter(|story| !owned.iter().any(|book| has(book, story)));

        for pick in catalog.editions.iter().map(|book| Some(book.id.0.as_str())).chain([None]) {
            let plan = match pick {
                Some(pick) => shop.suggest_books_around("Ann", series, pick),
                None => shop.suggest_books("Ann", series),
            };

            // After a pick that she needs, each book has the first story that she still lacks.
            let mut left: Vec<_> = lacking.clone().collect();
            let mut useful_pick = pick.filter(|pick| left.iter().any(|story| has(pick, story)));
            for book in titles(&plan.unwrap()) {
                let is_due = useful_pick.take().map_or(has(book, left[0]), |pick| pick == book);
                assert!(is_due, "{book} is out of turn in {series}, with {owned:?} and {pick:?}");
                left.retain(|story| !has(book, story));
            }
            assert!(left.is_empty(), "{series} lacks {left:?}, with {owned:?} and {pick:?}");
        }
    }
}

#[test]
fn a_picked_cookbook_is_refused_by_name() {
    let refusal = shop().suggest_books_around("Ann", "Tide", "Cookery").unwrap_err();
    assert_eq!(refusal.to_string(), "the catalog has no edition Cookery");
}

#[test]
fn reading_on_follows_the_stock_and_the_prices() {
    let mut shop = shop();
    let total = |shop: &Shop| shop.read_on("Ann", "Tide", Some(2000)).unwrap().total;
    assert_eq!(total(&shop), 950 + 900);
    shop.set_price("Flood (1993)", 100).unwrap();
    assert_eq!(total(&shop), 950 + 100);
    shop.sell("Bo", "Flood (1993)").unwrap();
    assert_eq!(total(&shop), 1500);
}

#[test]
fn a_story_has_to_be_ordered_in_only_once_its_last_copy_is_sold() {
    let mut shop = shop_after_low_water();
    let told = |shop: &Shop| {
        let purchase = shop.read_on("Ann", "Tide", Some(2000)).unwrap();
        assert!(purchase.books.is_empty());
        purchase.stops.iter().map(|stop| shop.describe_stop(stop)).collect::<Vec<_>>()
    };
    let unpriced = ["Stops at Slack Tide, which is on the shelves, but has no price yet"];
    assert_eq!(told(&shop), unpriced);
    shop.sell("Bo", "Slack Tide (2004)").unwrap();
    assert_eq!(told(&shop), unpriced);
    shop.sell("Bo", "The Tide Trilogy").unwrap();
    assert_eq!(told(&shop), ["Stops at Slack Tide, which has to be ordered in"]);
}

#[test]
fn whatever_is_in_stock_or_priced_what_she_is_told_of_a_stop_is_true() {
    let catalog = sample::catalog();
    let choices = choices(&catalog);
    for (stocked, priced) in choices.iter().flat_map(|a| choices.iter().map(move |b| (a, b))) {
        let mut shop = Shop::new(&catalog).unwrap();
        stocked.iter().for_each(|book| shop.receive(book, 1).unwrap());
        priced.iter().for_each(|book| shop.set_price(book, 700).unwrap());
        shop.finish("Ann", "Low Water").unwrap();
        let purchase = shop.read_on("Ann", "Tide", Some(700)).unwrap();
        assert!(purchase.books.iter().all(|each| priced.contains(&each.book.edition.0.as_str())));

        for stop in &purchase.stops {
            let with_it = catalog.editions.iter().filter(|book| book.stories.contains(&stop.story));
            let on_hand: Vec<_> =
                with_it.map(|book| book.id.0.as_str()).filter(|id| stocked.contains(id)).collect();
            let told = shop.describe_stop(stop);
            let context = format!("{told}, with {stocked:?} in stock and {priced:?} priced");
            assert_eq!(told.ends_with("ordered in"), on_hand.is_empty(), "{context}");
            let is_for_sale = on_hand.iter().any(|book| priced.contains(book));
            assert_eq!(told.ends_with("from $7.00"), is_for_sale, "{context}");
        }
    }
}

#[test]
fn a_bad_catalog_arrives_as_its_own_error() {
    let mut catalog = sample::catalog();
    catalog.editions[0].stories.push(id("Low Waters"));
    let Err(stet::Error::Failed(error)) = Shelf::new(&catalog) else { panic!("it wasn't refused") };
    assert_eq!(error, CatalogError::UndeclaredStory(id("Low Waters")));
    assert_eq!(error.to_string(), "Low Waters isn't among the catalog's stories");
}

#[test]
fn a_shelf_still_answers_after_a_refused_question() {
    let shelf = Shelf::new(&sample::catalog()).unwrap();
    let regular = Regular::default();
    let refused = shelf.overlap(&regular, &id("Cookery"));
    assert!(matches!(refused, Err(stet::Error::Failed(Unknown::Edition(e))) if e.0 == "Cookery"));
    assert_eq!(shelf.overlap(&regular, &id("Flood (1993)")).unwrap().new_stories, ids(&["Flood"]));
}

#[test]
fn several_tills_can_ask_at_once() {
    let shop = shop();
    let expected = shop.suggest_books("Ann", "Tide").unwrap();
    let around_pick = || shop.suggest_books_around("Ann", "Tide", "The Tide Trilogy").unwrap();
    let picked = around_pick();
    let purchase = shop.read_on("Ann", "Tide", Some(1500)).unwrap();
    std::thread::scope(|scope| {
        for _ in 0..4 {
            scope.spawn(|| {
                for _ in 0..200 {
                    assert_eq!(shop.suggest_books("Ann", "Tide").unwrap(), expected);
                    assert_eq!(around_pick(), picked);
                    assert_eq!(shop.read_on("Ann", "Tide", Some(1500)).unwrap(), purchase);
                }
            });
        }
    });
}

#[test]
fn the_demo_prints_its_advice() {
    let run = std::process::Command::new(env!("CARGO_BIN_EXE_bookshop")).output().unwrap();
    assert!(run.status.success());
    assert_eq!(String::from_utf8(run.stdout).unwrap(), include_str!("demo.txt"));
}

#[test]
fn a_cookbook_or_a_misspelled_story_does_not_stop_the_advice() {
    let mut shop = shop();
    let refusal = shop.receive("Cookery", 1).unwrap_err();
    assert_eq!(refusal.to_string(), "the catalog has no edition Cookery");
    assert_eq!(shop.suggest_books("Ann", "Tide").unwrap().books.len(), 2);
    assert!(shop.sell("Ann", "Cookery").is_err());
    assert_eq!(shop.gaps("Ann", "Tide").unwrap().in_series.len(), 3);
    assert!(shop.finish("Ann", "Low Waters").is_err());
    assert_eq!(shop.next_stories("Ann", "Tide").unwrap(), ids(&["Low Water"]));
}

#[test]
fn whatever_is_typed_at_the_till_every_question_still_has_an_answer() {
    let catalog = sample::catalog();
    let editions = catalog.editions.iter().map(|edition| edition.id.0.as_str());
    let stories = catalog.stories.iter().map(|story| story.0.as_str());
    let names: Vec<_> = editions.chain(stories).chain(["Tide", "Cookery", ""]).collect();
    let entries: Vec<_> =
        names.iter().flat_map(|name| (0..4).map(move |kind| (kind, name))).collect();
    for pair in entries.iter().flat_map(|first| entries.iter().map(move |second| [first, second])) {
        let mut shop = shop();
        for (kind, name) in pair {
            match kind {
                0 => _ = shop.receive(name, 1),
                1 => _ = shop.sell("Ann", name),
                2 => _ = shop.set_price(name, 1),
                _ => _ = shop.finish("Ann", name),
            }
        }
        assert!(shop.next_stories("Ann", "Tide").is_ok(), "after {pair:?}");
        assert!(shop.suggest_books("Ann", "Tide").is_ok(), "after {pair:?}");
        assert!(shop.suggest_books_around("Ann", "Tide", "Flood (1993)").is_ok(), "after {pair:?}");
        assert!(shop.read_on("Ann", "Tide", None).is_ok(), "after {pair:?}");
        assert!(shop.overlap("Ann", "The Tide Trilogy").is_ok(), "after {pair:?}");
    }
}
