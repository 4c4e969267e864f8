//! What a regular can count on, even when a purchase is unsure.
mod common;

use bookshop::id;
use common::{first_stories, publish, publish_anthology, sample, story, Rng, Visit};
use std::iter::repeat_with;
use stet_shelf::{Catalog, EditionId, Offer, Precedence, Regular, Series, Stop, StoryId};

#[test]
fn more_money_buys_at_least_as_many_of_the_tales_as_it_would_singly() {
    let tales = first_stories(0, 25);
    let mut catalog = Catalog::with_defaults(tales.clone());
    for single in tales.chunks(1) {
        publish(&mut catalog, single.to_vec());
    }
    for k in 0..25 {
        publish(&mut catalog, [0, 1, 3, 7, 12, 20].map(|n| story(0, (k + n) % 25)).to_vec());
    }
    catalog.series.push(Series::with_defaults(id("Tales"), tales));
    let visit = Visit::by_newcomer(catalog, [300; 25].into_iter().chain([1200; 25]));

    let sure = visit.ask(Some(4500));
    assert_eq!((sure.within_reach.len(), sure.total, sure.is_best), (17, 4500, true));
    for (budget, least) in [(4800, 16), (5100, 17), (5400, 18), (5700, 19)] {
        let reach = visit.ask(Some(budget)).within_reach.len();
        assert!(reach >= least, "{budget} cents reach {reach} stories");
    }
}

#[test]
fn in_the_plain_way_a_tie_goes_to_the_book_offered_first() {
    // Each story is in two pairs, and the one that has its sequel is offered first.
    let tales = first_stories(0, 100);
    let mut catalog = Catalog::with_defaults(tales.clone());
    for pair in tales.windows(2).rev() {
        publish(&mut catalog, pair.to_vec());
    }
    for k in 0..100 {
        publish(&mut catalog, (0..12).map(|n| story(0, (k + 7 * n * n) % 100)).collect());
    }
    catalog.series.push(Series::with_defaults(id("Tales"), tales));
    let visit = Visit::by_newcomer(catalog, [300; 99].into_iter().chain([1200; 100]));
    let purchase = visit.ask(Some(4800));
    assert!(!purchase.is_best, "this test is for stock that's too tangled to search");
    assert!(purchase.within_reach.len() >= 32);
}

/// Novels are sold singly and in threes, and side stories singly, in fives and with a novel each.
fn saga(novels: usize, side_stories: usize) -> Catalog {
    let novels = first_stories(0, novels);
    let sides = first_stories(1, side_stories);
    let mut catalog = Catalog::with_defaults([&novels[..], &sides].concat());
    for (stories, size) in [(&novels, 1), (&novels, 3), (&sides, 1), (&sides, 5)] {
        stories.chunks(size).for_each(|book| publish(&mut catalog, book.to_vec()));
    }
    for (novel, side) in novels.iter().zip(&sides) {
        publish(&mut catalog, vec![novel.clone(), side.clone()]);
    }
    catalog.series.push(Series { id: id("Saga"), stories: novels, side_stories: sides });
    catalog
}

fn visit_for_the_saga() -> Visit {
    Visit::by_newcomer(saga(18, 12), [500, 900, 1300, 1700, 2100].into_iter().cycle())
}

#[test]
fn the_total_that_was_quoted_for_the_saga_buys_all_of_it() {
    let visit = visit_for_the_saga();
    let quote = visit.ask(None);
    assert!(visit.offers.len() == 51 && quote.within_reach.len() == 30 && quote.total <= 12_100);
    for budget in [quote.total, 12_500] {
        let purchase = visit.ask(Some(budget));
        assert_eq!(purchase.within_reach.len(), 30, "with {budget} cents");
        assert!(purchase.total <= quote.total);
    }
}

#[test]
fn the_saga_stops_at_a_withdrawn_novel_with_no_budget_or_the_quoted_total() {
    let mut visit = visit_for_the_saga();
    let Series { stories: novels, side_stories, .. } = visit.series()[0].clone();
    let left = visit.offers.iter().filter(|offer| !visit.has(&offer.edition, &novels[15]));
    visit.offers = left.cloned().collect();
    assert_eq!(visit.offers.len(), 49);
    for budget in [None, Some(10_400)] {
        let purchase = visit.ask(budget);
        assert_eq!(purchase.within_reach, [&novels[..15], &side_stories].concat());
        assert_eq!(purchase.total, 10_400);
        assert_eq!(purchase.stops, [Stop { story: novels[15].clone(), price: None }]);
    }
}

#[test]
fn a_free_saga_is_all_within_reach_for_nothing() {
    for budget in [None, Some(0)] {
        let purchase = Visit::by_newcomer(saga(18, 12), [0; 51]).ask(budget);
        assert_eq!((purchase.within_reach.len(), purchase.total, purchase.stops), (30, 0, vec![]));
    }
}

impl Visit {
    /// A question about the first two of three series, in stock that's mostly too tangled to search.
    /// The series were published in turn, and lead into each other. Prices are often tied, a few
    /// are very high, and some editions are offered twice.
    fn random(rng: &mut Rng) -> Visit {
        let novels = 10 + rng.below(30);
        let length = novels + rng.below(8);
        let stories: Vec<_> = (0..length).flat_map(|n| [2, 1, 0].map(|s| story(s, n))).collect();
        let mut catalog = Catalog::with_defaults(stories.clone());
        for series in 0..3 {
            catalog.series.push(Series {
                id: id(&format!("series {series}")),
                stories: first_stories(series, novels),
                side_stories: (novels..length).map(|n| story(series, n)).collect(),
            });
            let (a, b) = (rng.below(stories.len()), rng.below(stories.len()));
            if a < b {
                let (earlier, later) = (stories[a].clone(), stories[b].clone());
                catalog.precedences.push(Precedence { earlier, later });
            }
        }
        for single in stories.chunks(1) {
            publish(&mut catalog, single.to_vec());
        }
        let size = 4 + rng.below(12);
        for _ in 0..80 + rng.below(120) {
            publish_anthology(&mut catalog, &stories, size, rng);
        }

        let (each_story, mut offers) = ([0, 100, 200][rng.below(3)], vec![]);
        for book in catalog.editions.iter().chain(&catalog.editions) {
            if rng.below(4) > 0 {
                let price = [100, 100, 100, 200, 200, 300, 20_000][rng.below(7)];
                let price = price + each_story * book.stories.len() as u32;
                offers
                    .insert(rng.below(offers.len() + 1), Offer { edition: book.id.clone(), price });
            }
        }
        let owned = sample(&catalog.editions, rng.below(4), rng);
        let finished = stories.into_iter().filter(|_| rng.below(12) == 0).collect();
        Visit::new(catalog, 2, Regular { owned, finished }, offers)
    }

    /// How many of these are from the series' own reading orders, and how many there are in all.
    fn measure(&self, stories: &[StoryId]) -> (usize, usize) {
        let main = self.series().iter().flat_map(|series| &series.stories);
        (main.filter(|story| stories.contains(story)).count(), stories.len())
    }

    fn has(&self, book: &EditionId, story: &StoryId) -> bool {
        self.stories_in(book).contains(story)
    }

    /// Reads all that's at hand, buys the cheapest book for the first stop that the money allows,
    /// and does so again and again. Returns the stories that were read.
    fn plain_way(&self, mut money: u64) -> Vec<StoryId> {
        let mut ann = self.regular.clone();
        let first_offered = |book| self.offers.iter().position(|offer| offer.edition == book);
        loop {
            let next = self.shelf.next_stories(&ann, &self.series_ids()).unwrap();
            let at_hand = |story: &&StoryId| ann.owned.iter().any(|book| self.has(book, story));
            if let Some(story) = next.iter().find(at_hand) {
                ann.finished.push(story.clone());
                continue;
            }
            let mut cheapest = next.iter().filter_map(|stop| {
                let offers = self.offers.iter().filter(|offer| self.has(&offer.edition, stop));
                offers.min_by_key(|offer| (offer.price, first_offered(offer.edition.clone())))
            });
            let Some(offer) = cheapest.find(|offer| u64::from(offer.price) <= money) else {
                return ann.finished.split_off(self.regular.finished.len());
            };
            money -= u64::from(offer.price);
            ann.owned.push(offer.edition.clone());
        }
    }
}

#[test]
fn a_purchase_gets_at_least_as_far_as_buying_the_cheapest_book_for_each_stop() {
    let (mut rng, mut unsure) = (Rng(1), 0);
    for case in 0..60 {
        let visit = Visit::random(&mut rng);
        let budget = 1500 + rng.below(6000) as u64;
        let purchase = visit.ask(Some(budget));
        let (found, plain) =
            (visit.measure(&purchase.within_reach), visit.measure(&visit.plain_way(budget)));
        assert!(found >= plain, "case {case} reaches {found:?}, and the plain way {plain:?}");
        unsure += usize::from(!purchase.is_best);
    }
    assert!(unsure >= 40, "this test is for stock that's too tangled to search");
}

/// Expects the quoted total, or more, to buy all that was quoted. Says whether the quote was sure.
fn check_quote(case: &str, visit: &Visit) -> bool {
    let quote = visit.ask(None);
    assert!(quote.stops.iter().all(|stop| stop.price.is_none()), "{case} stops short");
    for budget in [quote.total, quote.total * 11 / 10, u64::MAX] {
        let purchase = visit.ask(Some(budget));
        assert!(
            purchase.within_reach == quote.within_reach && purchase.total <= quote.total,
            "{case} was quoted {} stories for {}, and {budget} buys {} for {}",
            quote.within_reach.len(),
            quote.total,
            purchase.within_reach.len(),
            purchase.total
        );
    }
    quote.is_best
}

#[test]
fn a_quoted_total_buys_all_that_was_quoted_in_tangled_stock() {
    let mut rng = Rng(2);
    for case in 0..20 {
        let visit = Visit::random(&mut rng);
        check_quote(&format!("case {case}"), &visit);
    }
}

#[test]
fn a_quoted_total_buys_all_that_was_quoted_in_a_padded_series() {
    let mut rng = Rng(3);
    let are_sure = [(18, 13), (24, 12), (60, 12), (300, 6), (500, 4)].map(|(novels, sides)| {
        let prices = repeat_with(|| 500 + 400 * rng.below(5) as u32);
        check_quote(&format!("{novels} novels"), &Visit::by_newcomer(saga(novels, sides), prices))
    });
    assert!(are_sure.contains(&true) && are_sure.contains(&false), "both kinds should be tried");
}
