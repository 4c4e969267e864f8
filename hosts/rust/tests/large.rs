//! Catalogs that are far larger, deeper and more tangled than the sample.
mod common;

use bookshop::id;
use common::{
    anthologies, bookshop, checked_plan, checked_plan_around, every_edition, first_stories,
    publish, repeat_count, sample, story, Rng, SIDE_STORIES,
};
use stet_shelf::{stet::Limits, Catalog, Regular, Series, SeriesId, Shelf};

#[test]
fn a_shop_of_100_000_stories() {
    let mut rng = Rng(1);
    let catalog = bookshop(5000, &mut rng);
    let shelf = Shelf::new(&catalog).unwrap();
    let in_stock = sample(&catalog.editions, 60, &mut rng);
    let regular = Regular { owned: sample(&catalog.editions, 10, &mut rng), finished: vec![] };
    let plan_for = |series_count: usize| {
        let series: Vec<SeriesId> =
            catalog.series[..series_count].iter().map(|s| s.id.clone()).collect();
        let next = shelf.next_stories(&regular, &series).unwrap();
        assert_eq!(next.len(), series_count * (1 + SIDE_STORIES));
        checked_plan(
            &catalog,
            &regular,
            &shelf.gaps(&regular, &series).unwrap().in_series,
            &in_stock,
        )
    };

    assert!(plan_for(1).is_best);
    // This is the least possible, as a search that drops nothing confirms.
    assert_eq!(repeat_count(&plan_for(100)), 168);
    plan_for(5000);
}

#[test]
fn a_pick_in_a_shop_of_100_000_stories() {
    let mut rng = Rng(1);
    let catalog = bookshop(5000, &mut rng);
    let shelf = Shelf::new(&catalog).unwrap();
    let in_stock = sample(&catalog.editions, 60, &mut rng);
    let regular = Regular { owned: sample(&catalog.editions, 10, &mut rng), finished: vec![] };
    let plan_for = |series: &[Series]| {
        let series: Vec<SeriesId> = series.iter().map(|s| s.id.clone()).collect();
        let wanted = shelf.gaps(&regular, &series).unwrap().in_series;
        let usual = checked_plan(&catalog, &regular, &wanted, &in_stock);
        let pick = &usual.books.last().unwrap().edition;
        (checked_plan_around(&catalog, &regular, &wanted, &in_stock, Some(pick)), usual)
    };

    // Picking a book of the best plan costs nothing.
    let (picked, usual) = plan_for(&catalog.series[..1]);
    assert!(picked.is_best && repeat_count(&picked) == repeat_count(&usual));
    plan_for(&catalog.series);
}

#[test]
fn a_pick_of_100_000_stories_that_a_later_book_repeats() {
    let stories: Vec<_> = (0..=100_000).map(|n| story(0, n)).collect();
    let mut catalog = Catalog::with_defaults(stories.clone());
    publish(&mut catalog, stories[1..].to_vec());
    publish(&mut catalog, stories.clone());
    let in_stock = every_edition(&catalog);
    let pick = Some(&in_stock[0]);
    let plan = checked_plan_around(&catalog, &Regular::default(), &stories, &in_stock, pick);
    assert!(plan.is_best && plan.books[1].repeats_in_plan == catalog.editions[0].stories);
}

#[test]
fn one_series_of_100_000_stories() {
    let stories = first_stories(0, 100_000);
    let mut catalog = Catalog::with_defaults(stories.iter().rev().cloned().collect());
    catalog.series.push(Series::with_defaults(id("saga"), stories.clone()));
    let shelf = Shelf::new(&catalog).unwrap();
    assert!(shelf.reading_list(&[id("saga")]).unwrap() == stories);

    // The only thing that holds up the last story is the first.
    let regular = Regular { owned: vec![], finished: stories[1..99_999].to_vec() };
    assert_eq!(shelf.next_stories(&regular, &[id("saga")]).unwrap(), [story(0, 0)]);
}

#[test]
fn anthologies_that_overlap_at_random() {
    let catalog = anthologies(5000, 5000, 20, &mut Rng(2));
    let in_stock = every_edition(&catalog);
    for count in [50, 5000] {
        let wanted = &catalog.stories[..count];
        assert!(!checked_plan(&catalog, &Regular::default(), wanted, &in_stock).is_best);
    }
}

#[test]
fn complete_works_beside_single_volumes() {
    let stories = first_stories(0, 10_000);
    let mut catalog = Catalog::with_defaults(stories.clone());
    for volume in stories.chunks(1).chain(stories.chunks(10_000)) {
        publish(&mut catalog, volume.to_vec());
    }
    let in_stock = every_edition(&catalog);
    let plan = checked_plan(&catalog, &Regular::default(), &stories, &in_stock);
    assert!(plan.is_best && plan.books.len() == 1);
}

/// Each edition has one of the first ten stories, and 30 others.
fn reprinted_classics(editions: usize, rng: &mut Rng) -> Catalog {
    let mut catalog = anthologies(2000, editions, 30, rng);
    for (at, padding) in std::mem::take(&mut catalog.editions).into_iter().enumerate() {
        publish(&mut catalog, [padding.stories, vec![story(0, at % 10)]].concat());
    }
    catalog
}

/// Asks for the first `wanted` stories, and fails if that takes more than 64 MB.
fn plan_in_little_memory(catalog: &Catalog, wanted: usize) {
    let shelf = Shelf::new(catalog).unwrap();
    let in_stock = every_edition(catalog);
    let ask = || shelf.suggest_books(&Regular::default(), &catalog.stories[..wanted], &in_stock);
    assert!(Limits::new().memory(64 << 20).run(ask).unwrap().unavailable.is_empty());
}

#[test]
fn a_short_wish_list_of_much_reprinted_stories_takes_little_memory() {
    plan_in_little_memory(&reprinted_classics(5000, &mut Rng(3)), 10);
}

#[test]
fn memory_stays_small_whether_the_books_are_many_or_long() {
    let mut rng = Rng(4);
    for (stories, editions, size) in [(60, 3000, 12), (500, 3000, 30), (3000, 600, 600)] {
        let catalog = anthologies(stories, editions, size, &mut rng);
        for wanted in [3, 30] {
            println!("{wanted} of {stories} stories, in {editions} editions of {size}");
            plan_in_little_memory(&catalog, wanted);
        }
    }
}
