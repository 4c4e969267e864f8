//! How long a plan takes with a pick, and a purchase with a budget.
mod common;

use common::{
    all_but, every_edition, first_stories, publish, publish_anthology, repeat_count, story,
    tangled_series, usual_prices, Rng, Visit,
};
use std::time::{Duration, Instant};
use stet_shelf::{Catalog, Plan, Regular, Shelf};

/// Plans for a newcomer who wants everything, and has perhaps picked the edition at this position.
fn timed_plan(catalog: &Catalog, pick: Option<usize>) -> (Plan, Duration) {
    let (shelf, ann, wanted) = (Shelf::new(catalog).unwrap(), Regular::default(), &catalog.stories);
    let in_stock = every_edition(catalog);
    let started = Instant::now();
    let plan = match pick {
        Some(at) => shelf.suggest_books_around(&ann, wanted, &in_stock, &in_stock[at]),
        None => shelf.suggest_books(&ann, wanted, &in_stock),
    };
    (plan.unwrap(), started.elapsed())
}

/// A plan gets three tries to be in time, since the machine may be busy.
fn plan_within(limit: Duration, catalog: &Catalog, pick: Option<usize>) -> Plan {
    let found = (0..3).map(|_| timed_plan(catalog, pick)).find(|(_, time)| *time < limit);
    let poems = catalog.stories.len();
    found.unwrap_or_else(|| panic!("{poems} poems took over {limit:?}, with {pick:?} picked")).0
}

#[test]
fn a_plan_for_the_poems_takes_under_a_second() {
    let mut catalog = Catalog::with_defaults(first_stories(0, 1800));
    for k in 0..600 {
        publish(&mut catalog, (0..12).map(|j| story(0, (3 * k + 7 * j * j) % 1800)).collect());
    }
    for k in 0..25 {
        publish(&mut catalog, (0..1800).filter(|n| n / 5 != k).map(|n| story(0, n)).collect());
    }
    for (pick, books, repeats) in [(None, 2, 1790), (Some(0), 3, 1802), (Some(300), 3, 1802)] {
        let plan = plan_within(Duration::from_secs(1), &catalog, pick);
        assert_eq!((plan.books.len(), repeat_count(&plan)), (books, repeats));
    }
}

#[test]
fn among_selections_and_nearly_complete_editions_a_pick_takes_about_as_long() {
    let mut rng = Rng(1);
    for (poems, selections, size, collected, lacking) in [
        (100, 300, 6, 400, 3),
        (300, 3000, 5, 200, 5),
        (600, 300, 60, 80, 20),
        (1800, 600, 12, 25, 5),
        (1800, 600, 12, 3, 100),
        (5000, 20_000, 8, 10, 5),
        (10_000, 3000, 12, 5, 5),
    ] {
        let pool = first_stories(0, poems);
        let mut catalog = Catalog::with_defaults(pool.clone());
        for size in [vec![poems / 5, poems], vec![size; selections]].concat() {
            publish_anthology(&mut catalog, &pool, size, &mut rng);
        }
        for _ in 0..collected {
            publish(&mut catalog, all_but(lacking, &pool, &mut rng));
        }

        // The picks are a long selection, a very long one, a usual one and a collected edition.
        let (_, usual) = timed_plan(&catalog, None);
        for pick in [0, 1, 2, 2 + selections] {
            plan_within(3 * usual + Duration::from_millis(200), &catalog, Some(pick));
        }
    }
}

#[test]
fn a_small_budget_does_not_wait_for_a_quote_for_everything() {
    let mut rng = Rng(2);
    let catalog = tangled_series(0, 30_000, 60_000, 5, &mut rng);
    let visit = Visit::by_newcomer(catalog, usual_prices(&mut rng));
    let time = |budget| {
        let started = Instant::now();
        let purchase = visit.ask(budget);
        assert!(!purchase.is_best, "this test is for stock that's too tangled to search");
        started.elapsed()
    };

    // Only one book in twenty costs as little as $6. The machine may be busy, so it has three tries.
    assert!((0..3).any(|_| time(Some(600)) < time(None) * 2 / 3));
}
