//! Catalogs that are far larger, deeper and more tangled than the sample.
use bookshop::id;
use std::collections::{HashMap, HashSet};
use std::time::Instant;
use stet_shelf::{Catalog, Edition, EditionId, Plan, Regular, Series, SeriesId, Shelf, StoryId};

const NOVELS: usize = 15;
const SIDE_STORIES: usize = 5;

struct Rng(u64);

impl Rng {
    fn below(&mut self, limit: usize) -> usize {
        self.0 = self.0.wrapping_mul(6364136223846793005).wrapping_add(1442695040888963407);
        (self.0 >> 33) as usize % limit
    }
}

fn story(series: usize, number: usize) -> StoryId {
    id(&format!("story {series}.{number}"))
}

fn publish(catalog: &mut Catalog, mut stories: Vec<StoryId>) {
    stories.sort();
    stories.dedup();
    let id = id(&format!("edition {}", catalog.editions.len()));
    catalog.editions.push(Edition { id, stories });
}

/// Each novel has a plain edition and a padded one, and is in omnibuses. Anthologies mix the side
/// stories of five series. The stories are listed as if by date, so the series are interleaved.
fn bookshop(series_count: usize, rng: &mut Rng) -> Catalog {
    let by_date =
        (0..NOVELS + SIDE_STORIES).flat_map(|n| (0..series_count).map(move |s| story(s, n)));
    let mut catalog = Catalog::with_defaults(by_date.collect());
    for series in 0..series_count {
        let novels: Vec<_> = (0..NOVELS).map(|n| story(series, n)).collect();
        let side_stories: Vec<_> = (0..SIDE_STORIES).map(|n| story(series, NOVELS + n)).collect();
        for novel in &novels {
            publish(&mut catalog, vec![novel.clone()]);
            publish(
                &mut catalog,
                vec![novel.clone(), side_stories[rng.below(SIDE_STORIES)].clone()],
            );
        }
        for omnibus in novels.chunks(2).chain(novels.chunks(3)).chain(novels.chunks(5)) {
            publish(&mut catalog, omnibus.to_vec());
        }
        let neighbor = |_| story(series / 5 * 5 + rng.below(5), NOVELS + rng.below(SIDE_STORIES));
        publish(&mut catalog, (0..6).map(neighbor).collect());
        catalog.series.push(Series {
            id: id(&format!("series {series}")),
            stories: novels,
            side_stories,
        });
    }
    catalog
}

fn sample(editions: &[Edition], percent: usize, rng: &mut Rng) -> Vec<EditionId> {
    editions.iter().filter(|_| rng.below(100) < percent).map(|book| book.id.clone()).collect()
}

fn repeat_count(plan: &Plan) -> usize {
    plan.books.iter().map(|book| book.repeats.len() + book.repeats_in_plan.len()).sum()
}

/// Asks for books, and checks the plan against the catalog.
fn checked_plan(
    catalog: &Catalog,
    regular: &Regular,
    wanted: &[StoryId],
    in_stock: &[EditionId],
) -> Plan {
    let shelf = Shelf::new(catalog).unwrap();
    let started = Instant::now();
    let plan = shelf.suggest_books(regular, wanted, in_stock).unwrap();
    println!(
        "{} stories wanted: {} repeats in {:?}",
        wanted.len(),
        repeat_count(&plan),
        started.elapsed()
    );

    let contents: HashMap<_, _> = catalog.editions.iter().map(|e| (&e.id, &e.stories)).collect();
    let mut held: HashSet<_> = regular.owned.iter().flat_map(|book| contents[book]).collect();
    for book in &plan.books {
        let repeats = contents[&book.edition].iter().filter(|story| !held.insert(story)).count();
        assert_eq!(repeats, book.repeats.len() + book.repeats_in_plan.len());
        assert!(!book.fills.is_empty());
    }
    assert!(wanted.iter().filter(|story| !held.contains(story)).eq(&plan.unavailable));
    let stocked: HashSet<_> = in_stock.iter().flat_map(|book| contents[book]).collect();
    assert!(!plan.unavailable.iter().any(|story| stocked.contains(story)));
    plan
}

#[test]
fn a_shop_of_100_000_stories() {
    let mut rng = Rng(1);
    let catalog = bookshop(5000, &mut rng);
    let shelf = Shelf::new(&catalog).unwrap();
    let in_stock = sample(&catalog.editions, 60, &mut rng);
    let regular = Regular { owned: sample(&catalog.editions, 10, &mut rng), finished: vec![] };
    let plan_for = |series_count: usize| {
        let series: Vec<SeriesId> =
            catalog.series[..series_count].iter().map(|s| s.id.clone()).collect();
        let next = shelf.next_stories(&regular, &series).unwrap();
        assert_eq!(next.len(), series_count * (1 + SIDE_STORIES));
        checked_plan(
            &catalog,
            &regular,
            &shelf.gaps(&regular, &series).unwrap().in_series,
            &in_stock,
        )
    };

    assert!(plan_for(1).is_best);
    // This is the least possible, as a search that drops nothing confirms.
    assert_eq!(repeat_count(&plan_for(100)), 168);
    plan_for(5000);
}

#[test]
fn one_series_of_100_000_stories() {
    let stories: Vec<_> = (0..100_000).map(|n| story(0, n)).collect();
    let mut catalog = Catalog::with_defaults(stories.iter().rev().cloned().collect());
    catalog.series.push(Series::with_defaults(id("saga"), stories.clone()));
    let shelf = Shelf::new(&catalog).unwrap();
    assert!(shelf.reading_list(&[id("saga")]).unwrap() == stories);

    // The only thing that holds up the last story is the first.
    let regular = Regular { owned: vec![], finished: stories[1..99_999].to_vec() };
    assert_eq!(shelf.next_stories(&regular, &[id("saga")]).unwrap(), [story(0, 0)]);
}

#[test]
fn anthologies_that_overlap_at_random() {
    let mut rng = Rng(2);
    let stories: Vec<_> = (0..5000).map(|n| story(0, n)).collect();
    let mut catalog = Catalog::with_defaults(stories.clone());
    for _ in 0..5000 {
        publish(&mut catalog, (0..20).map(|_| story(0, rng.below(5000))).collect());
    }
    let in_stock = sample(&catalog.editions, 100, &mut rng);
    for count in [50, 5000] {
        assert!(!checked_plan(&catalog, &Regular::default(), &stories[..count], &in_stock).is_best);
    }
}

#[test]
fn complete_works_beside_single_volumes() {
    let stories: Vec<_> = (0..10_000).map(|n| story(0, n)).collect();
    let mut catalog = Catalog::with_defaults(stories.clone());
    for volume in stories.chunks(1).chain(stories.chunks(10_000)) {
        publish(&mut catalog, volume.to_vec());
    }
    let in_stock: Vec<_> = catalog.editions.iter().map(|book| book.id.clone()).collect();
    let plan = checked_plan(&catalog, &Regular::default(), &stories, &in_stock);
    assert!(plan.is_best && plan.books.len() == 1);
}
