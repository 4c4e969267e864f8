//! How long a plan takes, with and without a pick.
mod common;

use common::{checked_plan_around, publish, repeat_count, sample, story, Rng};
use std::time::{Duration, Instant};
use stet_shelf::{Catalog, Plan, Regular, Shelf};

/// Plans for a newcomer who wants everything, and has perhaps picked the edition at this position.
/// The time is the least of three, since the machine may be busy.
fn timed_plan(catalog: &Catalog, pick: Option<usize>) -> (Plan, Duration) {
    let (shelf, ann, wanted) = (Shelf::new(catalog).unwrap(), Regular::default(), &catalog.stories);
    let in_stock = sample(&catalog.editions, 100, &mut Rng(0));
    let pick = pick.map(|at| &in_stock[at]);
    let time = |_| {
        let started = Instant::now();
        match pick {
            Some(pick) => shelf.suggest_books_around(&ann, wanted, &in_stock, pick).unwrap(),
            None => shelf.suggest_books(&ann, wanted, &in_stock).unwrap(),
        };
        started.elapsed()
    };
    let least = (0..3).map(time).min().unwrap();
    (checked_plan_around(catalog, &ann, wanted, &in_stock, pick), least)
}

#[test]
fn a_plan_for_the_poems_takes_under_a_second() {
    let mut catalog = Catalog::with_defaults((0..1800).map(|n| story(0, n)).collect());
    for k in 0..600 {
        publish(&mut catalog, (0..12).map(|j| story(0, (3 * k + 7 * j * j) % 1800)).collect());
    }
    for k in 0..25 {
        publish(&mut catalog, (0..1800).filter(|n| n / 5 != k).map(|n| story(0, n)).collect());
    }
    for (pick, books, repeats) in [(None, 2, 1790), (Some(0), 3, 1802), (Some(300), 3, 1802)] {
        let (plan, time) = timed_plan(&catalog, pick);
        assert_eq!((plan.books.len(), repeat_count(&plan)), (books, repeats));
        assert!(time < Duration::from_secs(1), "{time:?} with {pick:?} picked");
    }
}
