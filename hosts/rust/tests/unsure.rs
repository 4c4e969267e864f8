//! What a regular can count on, even when a purchase is unsure.
mod common;

use bookshop::id;
use common::{publish, story};
use stet_shelf::{Catalog, Offer, Purchase, Regular, Series, Shelf};

/// Asks about a catalog's only series, for a newcomer. Each edition is offered, at the next price.
fn ask(catalog: &Catalog, prices: impl Iterator<Item = u32>, budget: Option<u64>) -> Purchase {
    let editions = catalog.editions.iter().map(|book| book.id.clone());
    let offers: Vec<_> =
        editions.zip(prices).map(|(edition, price)| Offer { edition, price }).collect();
    let series = [catalog.series[0].id.clone()];
    Shelf::new(catalog).unwrap().read_on(&Regular::default(), &series, &offers, budget).unwrap()
}

#[test]
fn more_money_buys_at_least_as_many_of_the_tales_as_it_would_singly() {
    let tales: Vec<_> = (0..25).map(|n| story(0, n)).collect();
    let mut catalog = Catalog::with_defaults(tales.clone());
    for single in tales.chunks(1) {
        publish(&mut catalog, single.to_vec());
    }
    for k in 0..25 {
        publish(&mut catalog, [0, 1, 3, 7, 12, 20].map(|n| story(0, (k + n) % 25)).to_vec());
    }
    catalog.series.push(Series::with_defaults(id("Tales"), tales));
    let with = |budget| ask(&catalog, [300; 25].into_iter().chain([1200; 25]), Some(budget));

    let sure = with(4500);
    assert_eq!((sure.within_reach.len(), sure.total, sure.is_best), (17, 4500, true));
    for (budget, least) in [(4800, 16), (5100, 17), (5400, 18), (5700, 19)] {
        let reach = with(budget).within_reach.len();
        assert!(reach >= least, "{budget} cents reach {reach} stories");
    }
}
