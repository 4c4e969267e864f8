//! Reading on within a budget, at the sizes where it has to be sure or quick.
mod common;

use bookshop::id;
use common::{
    bookshop, every_edition, first_stories, priced, publish, sample, story, tangled_series,
    usual_prices, Rng, Visit,
};
use std::collections::{HashMap, HashSet};
use std::iter::{repeat, repeat_with};
use std::time::Instant;
use stet_shelf::{stet::Limits, Catalog, EditionId, Offer, Purchase, Regular, Series, StoryId};

/// Minus the main stories within reach, minus all of those, the total, the repeats and the books.
/// The best purchase has the least.
type Rank = [i64; 5];

impl Visit {
    /// This assumes that only the series put stories in order, and that they share none.
    fn rank(&self, series: &[Series], bought: &[Offer]) -> Rank {
        let mut held: HashSet<_> =
            self.regular.owned.iter().flat_map(|book| self.stories_in(book)).collect();
        let added = bought.iter().flat_map(|offer| self.stories_in(&offer.edition));
        let repeats = added.filter(|story| !held.insert(story)).count();
        let read: HashSet<_> = self.regular.finished.iter().collect();
        let at_hand = |story: &&StoryId| held.contains(story) || read.contains(story);
        let novels = series.iter().flat_map(|each| each.stories.iter().take_while(at_hand));
        let sides = series.iter().flat_map(|each| each.side_stories.iter().filter(at_hand));
        let main = novels.filter(|story| !read.contains(story)).count() as i64;
        let all = main + sides.filter(|story| !read.contains(story)).count() as i64;
        let total = bought.iter().map(|offer| i64::from(offer.price)).sum();
        [-main, -all, total, repeats as i64, bought.len() as i64]
    }

    /// Asks in at most 256 MB, and checks what holds whether or not the answer is sure.
    fn checked_purchase(&self, budget: Option<u64>) -> (Purchase, Rank) {
        let started = Instant::now();
        let purchase = Limits::new().memory(256 << 20).run(|| self.ask(budget));
        let time = started.elapsed();

        let books = purchase.books.iter();
        let bought: Vec<_> = books
            .map(|each| Offer { edition: each.book.edition.clone(), price: each.price })
            .collect();
        let rank = self.rank(self.series(), &bought);
        println!(
            "{} series, {budget:?}: {rank:?}, sure: {}, {time:?}",
            self.series_count, purchase.is_best
        );
        assert_eq!(
            [-rank[1], rank[2]],
            [purchase.within_reach.len() as i64, purchase.total as i64]
        );
        assert!(purchase.total <= budget.unwrap_or(u64::MAX));
        if budget.is_none() {
            assert_eq!(rank[..2], self.rank(self.series(), &self.offers)[..2]);
        }

        // Each book fills a story that no other has.
        let again: HashSet<_> =
            purchase.books.iter().flat_map(|each| &each.book.repeats_in_plan).collect();
        assert!(purchase.books.iter().all(|each| each
            .book
            .fills
            .iter()
            .any(|story| !again.contains(story))));
        (purchase, rank)
    }
}

/// Five series of 40 novels, published in turn. Each novel is in six editions, of which one has it
/// alone and the others have up to `longest` novels.
fn five_series(longest: usize, rng: &mut Rng) -> Catalog {
    let by_date = (0..40).flat_map(|n| (0..5).map(move |series| story(series, n)));
    let mut catalog = Catalog::with_defaults(by_date.collect());
    for series in 0..5 {
        let novels = first_stories(series, 40);
        for most in [1, longest, longest, longest, longest, longest] {
            let mut left = &novels[..];
            while !left.is_empty() {
                let (volume, rest) = left.split_at(left.len().min(1 + rng.below(most)));
                publish(&mut catalog, volume.to_vec());
                left = rest;
            }
        }
        catalog.series.push(Series::with_defaults(id(&format!("series {series}")), novels));
    }
    catalog
}

/// For each number of stories, the best purchase that reaches that many in one series. From each
/// purchase, it tries every book with the novel that's next, and keeps the best for what's then held.
fn best_by_reach(visit: &Visit, series: &Series) -> HashMap<i64, Rank> {
    let stories = |book: &EditionId| visit.stories_in(book).iter();
    let bits = |of: &mut dyn Iterator<Item = &StoryId>| -> u64 {
        of.filter_map(|story| series.stories.iter().position(|each| each == story))
            .fold(0, |bits, at| bits | 1 << at)
    };
    let read = bits(&mut visit.regular.finished.iter());
    let owned = bits(&mut visit.regular.owned.iter().flat_map(stories));
    let books: Vec<_> = visit
        .offers
        .iter()
        .map(|offer| (bits(&mut stories(&offer.edition)), offer.price))
        .collect();

    // A novel that's behind only matters while a book with a later one could repeat it.
    let behind = |next: u32| {
        let later = books.iter().filter(|(book, _)| book >> next > 0);
        later.fold((1 << next) - 1, |bits, (book, _)| bits & !book)
    };
    let forgotten: Vec<u64> = (0..=40).map(behind).collect();

    // Buying adds bits, so the least key is never reached again.
    let mut waiting = std::collections::BTreeMap::from([(owned, [0; 3])]);
    let mut best = HashMap::new();
    while let Some((held, [total, repeats, count])) = waiting.pop_first() {
        let next = (held | read).trailing_ones();
        let reach = i64::from((((1 << next) - 1) & !read).count_ones());
        keep_least(
            best.entry(reach).or_insert([i64::MAX; 5]),
            [-reach, -reach, total, repeats, count],
        );
        for (book, price) in books.iter().filter(|(book, _)| book >> next & 1 == 1) {
            let cost = [
                total + i64::from(*price),
                repeats + i64::from((held & book).count_ones()),
                count + 1,
            ];
            keep_least(waiting.entry(held | book | forgotten[next as usize]).or_insert(cost), cost);
        }
    }
    best
}

fn keep_least<T: Ord + Copy>(least: &mut T, other: T) {
    *least = other.min(*least);
}

#[test]
fn five_series_of_40_novels_get_the_best_purchase_and_are_sure_of_it() {
    let mut rng = Rng(5);
    for round in 0..36 {
        let catalog = five_series([1, 2, 3, 6, 12, 40][round % 6], &mut rng);
        let borrowed = [0, 20, 60][round / 6 % 3];
        let regular = Regular {
            owned: sample(&catalog.editions, round % 4, &mut rng),
            finished: catalog
                .stories
                .iter()
                .filter(|_| rng.below(100) < borrowed)
                .cloned()
                .collect(),
        };
        // Prices are either often tied, or hardly ever.
        let dearest = [4, 1_000_000_001][round / 18];
        let offers = priced(every_edition(&catalog), repeat_with(|| rng.below(dearest) as u32));
        let visit = Visit::new(catalog, 5, regular, offers);

        let mut best = HashMap::from([(0, [0; 5])]);
        for series in visit.series() {
            let (before, more) = (std::mem::take(&mut best), best_by_reach(&visit, series));
            for (a, b) in before.values().flat_map(|a| more.values().map(move |b| (a, b))) {
                let both: Rank = std::array::from_fn(|at| a[at] + b[at]);
                keep_least(best.entry(both[0]).or_insert(both), both);
            }
        }

        let all = best.values().min().unwrap()[2] as u64;
        for budget in [None, Some(0), Some(all / 3), Some(all.saturating_sub(1)), Some(u64::MAX)] {
            let (purchase, rank) = visit.checked_purchase(budget);
            let affordable = best.values().filter(|rank| rank[2] as u64 <= budget.unwrap_or(all));
            assert!(purchase.is_best);
            assert_eq!(Some(&rank), affordable.min(), "in round {round}");
        }
    }
}

#[test]
fn sixteen_editions_are_sure_however_long_and_tangled() {
    let mut rng = Rng(6);
    for (novels, sides, size) in [(20, 180, 40), (100, 99_900, 6000), (50_000, 50_000, 70_000)] {
        let catalog = tangled_series(novels, sides, 16, size, &mut rng);
        let visit = Visit::by_newcomer(catalog, usual_prices(&mut rng));
        assert!(visit.checked_purchase(Some(12_000)).0.is_best);
    }
}

#[test]
fn tangled_stock_is_unsure_but_no_worse_than_any_one_book() {
    let mut rng = Rng(7);
    for (novels, sides, books, size) in
        [(200, 0, 2000, 12), (20, 180, 400, 12), (0, 5000, 500, 200)]
    {
        let catalog = tangled_series(novels, sides, books, size, &mut rng);
        let visit = Visit::by_newcomer(catalog, usual_prices(&mut rng));
        let ranks: Vec<_> =
            visit.offers.chunks(1).map(|one| visit.rank(visit.series(), one)).collect();
        for budget in [Some(2400), Some(20_000), None] {
            let (purchase, rank) = visit.checked_purchase(budget);
            let mut affordable =
                ranks.iter().filter(|one| one[2] as u64 <= budget.unwrap_or(u64::MAX));
            assert!(affordable.all(|one| rank <= *one));
            assert!(budget.is_some() || !purchase.is_best);
        }
    }
}

#[test]
fn a_shop_of_100_000_stories_and_140_000_offers() {
    let mut rng = Rng(1);
    let catalog = bookshop(5000, &mut rng);
    let offers = priced(sample(&catalog.editions, 60, &mut rng), usual_prices(&mut rng));
    assert!(offers.len() >= 140_000);
    let regular = Regular { owned: sample(&catalog.editions, 10, &mut rng), finished: vec![] };
    let mut visit = Visit::new(catalog, 1, regular, offers);
    for count in [1, 5000] {
        visit.series_count = count;
        for budget in [Some(5000), None] {
            assert!(visit.checked_purchase(budget).0.is_best || count > 1);
        }
    }
}

#[test]
fn one_series_of_100_000_novels_that_are_sold_singly() {
    let mut rng = Rng(8);
    let mut catalog = tangled_series(100_000, 0, 0, 0, &mut rng);
    for n in 0..100_000 {
        publish(&mut catalog, vec![story(0, n)]);
    }
    let visit = Visit::by_newcomer(catalog, repeat(1_000_000_000));
    assert_eq!(visit.checked_purchase(None).0.total, 100_000_000_000_000);
    assert_eq!(visit.checked_purchase(Some(49_999_999_999_999)).0.within_reach.len(), 49_999);
}

#[test]
fn a_tangle_of_100_000_side_stories_and_140_000_offers() {
    let mut rng = Rng(9);
    let catalog = tangled_series(0, 100_000, 140_000, 5, &mut rng);
    let visit = Visit::by_newcomer(catalog, usual_prices(&mut rng));
    assert!(visit.checked_purchase(Some(1_000_000)).0.within_reach.len() > 9000);
}
