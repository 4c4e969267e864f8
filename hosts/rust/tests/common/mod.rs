//! Helpers for the tests that generate a catalog.
#![allow(dead_code)] // Each file of tests uses only some of them.
use bookshop::id;
use std::collections::{HashMap, HashSet};
use std::time::Instant;
use stet_shelf::{
    Catalog, Edition, EditionId, Offer, Plan, Purchase, Regular, Series, SeriesId, Shelf, StoryId,
};

pub struct Rng(pub u64);

impl Rng {
    pub fn below(&mut self, limit: usize) -> usize {
        self.0 = self.0.wrapping_mul(6364136223846793005).wrapping_add(1442695040888963407);
        (self.0 >> 33) as usize % limit
    }
}

pub fn story(series: usize, number: usize) -> StoryId {
    id(&format!("story {series}.{number}"))
}

pub fn first_stories(series: usize, count: usize) -> Vec<StoryId> {
    (0..count).map(|number| story(series, number)).collect()
}

pub fn publish(catalog: &mut Catalog, mut stories: Vec<StoryId>) {
    stories.sort();
    stories.dedup();
    let id = id(&format!("edition {}", catalog.editions.len()));
    catalog.editions.push(Edition { id, stories });
}

/// Draws `size` stories from `pool`. Some may be drawn twice, and then the book is shorter.
pub fn publish_anthology(catalog: &mut Catalog, pool: &[StoryId], size: usize, rng: &mut Rng) {
    publish(catalog, (0..size).map(|_| pool[rng.below(pool.len())].clone()).collect());
}

/// Leaves out `count` of these stories, at random.
pub fn all_but(count: usize, stories: &[StoryId], rng: &mut Rng) -> Vec<StoryId> {
    let mut kept = stories.to_vec();
    for _ in 0..count {
        kept.swap_remove(rng.below(kept.len()));
    }
    kept
}

/// Stories that are in no series, in anthologies that each have up to `size` of them.
pub fn anthologies(stories: usize, books: usize, size: usize, rng: &mut Rng) -> Catalog {
    let pool = first_stories(0, stories);
    let mut catalog = Catalog::with_defaults(pool.clone());
    for _ in 0..books {
        publish_anthology(&mut catalog, &pool, size, rng);
    }
    catalog
}

/// The same, but the stories are the novels and the side stories of one series.
pub fn tangled_series(
    novels: usize,
    sides: usize,
    books: usize,
    size: usize,
    rng: &mut Rng,
) -> Catalog {
    let mut catalog = anthologies(novels + sides, books, size, rng);
    let (stories, side_stories) =
        (catalog.stories[..novels].to_vec(), catalog.stories[novels..].to_vec());
    catalog.series.push(Series { id: id("tangle"), stories, side_stories });
    catalog
}

const NOVELS: usize = 15;
pub const SIDE_STORIES: usize = 5;

/// Each novel has a plain edition and a padded one, and is in omnibuses. Anthologies mix the side
/// stories of five series. The stories are listed as if by date, so the series are interleaved.
pub fn bookshop(series_count: usize, rng: &mut Rng) -> Catalog {
    let by_date =
        (0..NOVELS + SIDE_STORIES).flat_map(|n| (0..series_count).map(move |s| story(s, n)));
    let mut catalog = Catalog::with_defaults(by_date.collect());
    for series in 0..series_count {
        let novels = first_stories(series, NOVELS);
        let side_stories: Vec<_> = (0..SIDE_STORIES).map(|n| story(series, NOVELS + n)).collect();
        for novel in &novels {
            publish(&mut catalog, vec![novel.clone()]);
            publish(
                &mut catalog,
                vec![novel.clone(), side_stories[rng.below(SIDE_STORIES)].clone()],
            );
        }
        for omnibus in novels.chunks(2).chain(novels.chunks(3)).chain(novels.chunks(5)) {
            publish(&mut catalog, omnibus.to_vec());
        }
        let neighbor = |_| story(series / 5 * 5 + rng.below(5), NOVELS + rng.below(SIDE_STORIES));
        publish(&mut catalog, (0..6).map(neighbor).collect());
        catalog.series.push(Series {
            id: id(&format!("series {series}")),
            stories: novels,
            side_stories,
        });
    }
    catalog
}

pub fn every_edition(catalog: &Catalog) -> Vec<EditionId> {
    catalog.editions.iter().map(|book| book.id.clone()).collect()
}

/// Chooses about this percentage of the editions, at random.
pub fn sample(editions: &[Edition], percent: usize, rng: &mut Rng) -> Vec<EditionId> {
    editions.iter().filter(|_| rng.below(100) < percent).map(|book| book.id.clone()).collect()
}

/// Offers each edition at the next of these prices.
pub fn priced(editions: Vec<EditionId>, prices: impl IntoIterator<Item = u32>) -> Vec<Offer> {
    let mut prices = prices.into_iter();
    editions.into_iter().map(|edition| Offer { edition, price: prices.next().unwrap() }).collect()
}

/// Random prices, from $5 to $25.
pub fn usual_prices(rng: &mut Rng) -> impl Iterator<Item = u32> + '_ {
    std::iter::repeat_with(|| 500 + rng.below(2000) as u32)
}

/// A question about reading on, without its budget.
pub struct Visit {
    pub catalog: Catalog,
    pub shelf: Shelf,
    /// The regular follows this many of the catalog's series, from the first.
    pub series_count: usize,
    pub regular: Regular,
    pub offers: Vec<Offer>,
    positions: HashMap<EditionId, usize>,
}

impl Visit {
    pub fn new(
        catalog: Catalog,
        series_count: usize,
        regular: Regular,
        offers: Vec<Offer>,
    ) -> Self {
        let positions = every_edition(&catalog).into_iter().zip(0..).collect();
        let shelf = Shelf::new(&catalog).unwrap();
        Visit { catalog, shelf, series_count, regular, offers, positions }
    }

    /// A newcomer follows the first series, and every edition is offered.
    pub fn by_newcomer(catalog: Catalog, prices: impl IntoIterator<Item = u32>) -> Self {
        let offers = priced(every_edition(&catalog), prices);
        Visit::new(catalog, 1, Regular::default(), offers)
    }

    pub fn series(&self) -> &[Series] {
        &self.catalog.series[..self.series_count]
    }

    pub fn series_ids(&self) -> Vec<SeriesId> {
        self.series().iter().map(|series| series.id.clone()).collect()
    }

    pub fn stories_in(&self, book: &EditionId) -> &[StoryId] {
        &self.catalog.editions[self.positions[book]].stories
    }

    pub fn ask(&self, budget: Option<u64>) -> Purchase {
        self.shelf.read_on(&self.regular, &self.series_ids(), &self.offers, budget).unwrap()
    }
}

pub fn repeat_count(plan: &Plan) -> usize {
    plan.books.iter().map(|book| book.repeats.len() + book.repeats_in_plan.len()).sum()
}

/// Asks for books, and checks the plan against the catalog.
pub fn checked_plan(
    catalog: &Catalog,
    regular: &Regular,
    wanted: &[StoryId],
    in_stock: &[EditionId],
) -> Plan {
    checked_plan_around(catalog, regular, wanted, in_stock, None)
}

/// The same, but if there's a pick, the plan has to start with it.
pub fn checked_plan_around(
    catalog: &Catalog,
    regular: &Regular,
    wanted: &[StoryId],
    in_stock: &[EditionId],
    pick: Option<&EditionId>,
) -> Plan {
    let shelf = Shelf::new(catalog).unwrap();
    let started = Instant::now();
    let plan = match pick {
        Some(pick) => shelf.suggest_books_around(regular, wanted, in_stock, pick).unwrap(),
        None => shelf.suggest_books(regular, wanted, in_stock).unwrap(),
    };
    println!(
        "{} stories wanted, {pick:?} picked: {} repeats in {:?}",
        wanted.len(),
        repeat_count(&plan),
        started.elapsed()
    );

    let contents: HashMap<_, _> = catalog.editions.iter().map(|e| (&e.id, &e.stories)).collect();
    let mut held: HashSet<_> = regular.owned.iter().flat_map(|book| contents[book]).collect();
    for book in &plan.books {
        let repeats = contents[&book.edition].iter().filter(|story| !held.insert(story)).count();
        assert_eq!(repeats, book.repeats.len() + book.repeats_in_plan.len());
        assert!(!book.fills.is_empty());
    }
    let places: HashMap<_, _> = wanted.iter().zip(0..).collect();
    let (picked, others) = plan.books.split_at(pick.iter().count());
    assert!(picked.iter().map(|book| &book.edition).eq(pick));
    let first_fills = others.iter().map(|book| book.fills.iter().map(|id| places[id]).min());
    assert!(first_fills.is_sorted());
    assert!(wanted.iter().filter(|story| !held.contains(story)).eq(&plan.unavailable));
    let stocked: HashSet<_> = in_stock.iter().flat_map(|book| contents[book]).collect();
    assert!(!plan.unavailable.iter().any(|story| stocked.contains(story)));
    plan
}
