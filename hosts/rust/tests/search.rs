//! How good a plan is, around and beyond the point where the search starts to drop baskets.
mod common;

use common::{
    all_but, checked_plan, checked_plan_around, every_edition, first_stories, publish,
    publish_anthology, repeat_count, Rng,
};
use std::collections::{HashMap, HashSet};
use stet_shelf::{Catalog, Edition, EditionId, Plan, Regular, StoryId};

/// A regular who wants some stories, in a shop that has every edition in stock.
struct Question {
    catalog: Catalog,
    regular: Regular,
    wanted: Vec<StoryId>,
}

impl Question {
    /// Anthologies of about `size` stories overlap at random, and the regular owns none of them.
    fn tangled(stories: usize, wanted: usize, books: usize, size: usize, rng: &mut Rng) -> Self {
        let pool = first_stories(0, stories);
        let mut catalog = Catalog::with_defaults(pool.clone());
        for _ in 0..books {
            publish_anthology(&mut catalog, &pool, size - 1 + rng.below(3), rng);
        }
        let wanted = pool[..wanted].to_vec();
        Question { catalog, regular: Regular::default(), wanted }
    }

    fn owning(mut self, stories: usize) -> Self {
        publish(&mut self.catalog, first_stories(0, stories));
        self.regular.owned.push(self.catalog.editions.last().unwrap().id.clone());
        self
    }

    /// Adds volumes that have each wanted story once. They only repeat what the regular owns.
    fn collected_in(mut self, size: usize, rng: &mut Rng) -> Self {
        let mut left = self.wanted.clone();
        while !left.is_empty() {
            let count = size.min(left.len());
            let volume = (0..count).map(|_| left.swap_remove(rng.below(left.len()))).collect();
            publish(&mut self.catalog, volume);
        }
        self
    }

    fn plan(&self) -> Plan {
        let in_stock = every_edition(&self.catalog);
        checked_plan(&self.catalog, &self.regular, &self.wanted, &in_stock)
    }

    /// Returns the part of the plan that follows the pick.
    fn plan_after(&self, pick: &EditionId) -> Plan {
        let in_stock = every_edition(&self.catalog);
        let mut plan =
            checked_plan_around(&self.catalog, &self.regular, &self.wanted, &in_stock, Some(pick));
        plan.books.remove(0);
        plan
    }

    fn owned(&self) -> HashSet<&StoryId> {
        let is_owned = |book: &&Edition| self.regular.owned.contains(&book.id);
        self.catalog.editions.iter().filter(is_owned).flat_map(|book| &book.stories).collect()
    }

    /// Takes or leaves each book in turn, and keeps the fewest repeats for each set of stories.
    fn fewest_repeats(&self) -> usize {
        let bits: HashMap<_, _> =
            self.catalog.stories.iter().enumerate().map(|(n, id)| (id, 1usize << n)).collect();
        let as_bits = |stories: &[StoryId]| stories.iter().map(|id| bits[id]).sum::<usize>();
        let owned: usize = self.owned().into_iter().map(|id| bits[id]).sum();
        let mut fewest = vec![None; 1 << bits.len()];
        fewest[owned] = Some(0);
        let (mut reached, mut stocked) = (vec![owned], 0);
        for book in self.catalog.editions.iter().map(|book| as_bits(&book.stories)) {
            stocked |= book;
            for at in 0..reached.len() {
                let held = reached[at];
                let repeats = fewest[held].unwrap() + (held & book).count_ones();
                let before = fewest[held | book];
                if before.is_none() {
                    reached.push(held | book);
                }
                fewest[held | book] = Some(before.map_or(repeats, |other: u32| other.min(repeats)));
            }
        }
        let needed = as_bits(&self.wanted) & stocked;
        let complete = reached.into_iter().filter(|held| held & needed == needed);
        complete.filter_map(|held| fewest[held]).min().unwrap() as usize
    }

    /// What a bookseller would do: keep taking the book with the fewest repeats for each gap that
    /// it fills, or of those, the first that fills the most.
    fn greedy_repeats(&self) -> usize {
        let mut held = self.owned();
        let wanted: HashSet<_> = self.wanted.iter().collect();
        let mut total = 0;
        loop {
            let candidates = self.catalog.editions.iter().map(|book| {
                let new: Vec<_> = book.stories.iter().filter(|id| !held.contains(id)).collect();
                let fills = new.iter().filter(|id| wanted.contains(*id)).count();
                (book.stories.len() - new.len(), fills, new)
            });
            let best = candidates
                .filter(|(_, fills, _)| *fills > 0)
                .min_by(|a, b| (a.0 * b.1, b.1).cmp(&(b.0 * a.1, a.1)));
            let Some((repeats, _, new)) = best else { return total };
            total += repeats;
            held.extend(new);
        }
    }
}

#[test]
fn around_the_first_dropped_basket_a_plan_has_the_fewest_repeats() {
    let mut rng = Rng(3);
    let (mut sure, mut unsure) = (0, 0);
    for case in 0..100 {
        let question = Question::tangled(20, 18, 26 + case / 4, 4, &mut rng).owning(1);
        let plan = question.plan();
        // Only is_best promises this, but so near to the limit, nothing good should be dropped.
        assert_eq!(repeat_count(&plan), question.fewest_repeats(), "case {case}");
        *(if plan.is_best { &mut sure } else { &mut unsure }) += 1;
    }
    // If the search's room changes, change the number of books so that both sides are still tried.
    assert!(sure >= 25 && unsure >= 25, "{sure} plans were best, and {unsure} weren't");
}

#[test]
fn a_hidden_set_of_books_without_repeats_is_found() {
    let mut rng = Rng(4);
    for stories in [40, 60, 100, 200] {
        for case in 0..10 {
            let question =
                Question::tangled(stories, stories, stories, 5, &mut rng).collected_in(5, &mut rng);
            assert_eq!(repeat_count(&question.plan()), 0, "case {case} among {stories} stories");
        }
    }
}

#[test]
fn however_tangled_the_stock_a_plan_is_no_worse_than_a_greedy_choice() {
    let mut rng = Rng(5);
    for (stories, wanted, size) in [(60, 60, 5), (200, 200, 8), (500, 500, 10), (1000, 100, 10)] {
        for _ in 0..3 {
            let question = Question::tangled(stories, wanted, stories, size, &mut rng).owning(1);
            let plan = question.plan();
            let (found, greedy) = (repeat_count(&plan), question.greedy_repeats());
            assert!(!plan.is_best, "this test is for stock that's too tangled to search");
            assert!(found <= greedy, "{wanted} of {stories}: {found} repeats, and not {greedy}");
        }
    }
}

#[test]
fn the_books_after_a_pick_are_no_worse_than_a_greedy_choice() {
    let mut rng = Rng(12);
    for (stories, size) in [(60, 5), (100, 8), (200, 8)] {
        let mut question = Question::tangled(stories, stories, stories, size, &mut rng).owning(1);
        let pick = question.catalog.editions[0].id.clone();
        let rest = question.plan_after(&pick);
        question.regular.owned.push(pick);
        let (found, greedy) = (repeat_count(&rest), question.greedy_repeats());
        assert!(!rest.is_best, "this test is for stock that's too tangled to search");
        assert!(found <= greedy, "{stories} stories: {found} repeats, and not {greedy}");
    }
}

#[test]
fn two_authors_cost_no_more_repeats_together_than_apart() {
    let mut rng = Rng(7);
    let mut question = Question::tangled(200, 200, 200, 8, &mut rng);
    let first = question.wanted.clone();
    let second = first_stories(1, 200);
    question.catalog.stories.extend(second.clone());
    for _ in 0..200 {
        publish_anthology(&mut question.catalog, &second, 4, &mut rng);
    }
    let mut repeats_for = |wanted: &[StoryId]| {
        question.wanted = wanted.to_vec();
        repeat_count(&question.plan())
    };

    let apart = repeats_for(&first) + repeats_for(&second);
    assert_eq!(repeats_for(&[first, second].concat()), apart);
}

#[test]
fn two_authors_with_collected_editions_cost_no_more_repeats_together_than_apart() {
    let mut rng = Rng(13);
    let mut question = Question::tangled(0, 0, 0, 0, &mut rng);
    let mut authors = vec![];
    for (author, selections, collected) in [(0, 400, 30), (1, 100, 4), (2, 40, 60)] {
        let poems = first_stories(author, 150);
        question.catalog.stories.extend(poems.clone());
        for size in [vec![5; selections], vec![300; collected]].concat() {
            publish_anthology(&mut question.catalog, &poems, size, &mut rng);
        }
        authors.push(poems);
    }
    let mut repeats_for = |wanted: &[StoryId]| {
        question.wanted = wanted.to_vec();
        repeat_count(&question.plan())
    };

    for (a, b) in [(0, 1), (1, 2), (2, 0)].map(|(a, b)| (&authors[a], &authors[b])) {
        assert_eq!(repeats_for(&[&a[..], b].concat()), repeats_for(a) + repeats_for(b));
    }
}

#[test]
fn the_complete_stories_are_not_passed_over_for_a_pile_of_anthologies() {
    let mut question = Question::tangled(200, 200, 200, 8, &mut Rng(8)).owning(5);
    publish(&mut question.catalog, question.wanted.clone());
    let plan = question.plan();
    assert_eq!((plan.books.len(), repeat_count(&plan)), (1, 5));
}

#[test]
fn the_complete_stories_are_not_passed_over_after_a_pick() {
    let mut question = Question::tangled(200, 200, 200, 8, &mut Rng(8));
    publish(&mut question.catalog, question.wanted.clone());
    let pick = &question.catalog.editions[0];
    let rest = question.plan_after(&pick.id);
    assert!(!rest.is_best, "this test is for stock that's too tangled to search");
    assert_eq!((rest.books.len(), repeat_count(&rest)), (1, pick.stories.len()));
}

/// Hides a collected edition in volumes of `size` among anthologies, and expects as good a plan.
fn check_collected(stories: usize, anthologies: usize, size: usize, rng: &mut Rng) {
    for owned in [1, 5, 15] {
        let question = Question::tangled(stories, stories, anthologies, 8, rng)
            .collected_in(size, rng)
            .owning(owned);
        let found = repeat_count(&question.plan());
        assert!(found <= owned, "{stories} in volumes of {size}: {found} repeats, not {owned}");
    }
}

#[test]
fn a_plan_has_no_more_repeats_than_a_collected_edition() {
    let mut rng = Rng(9);
    for (stories, anthologies) in [(60, 100), (60, 300), (200, 200)] {
        for size in [stories, stories / 3, stories / 5] {
            check_collected(stories, anthologies, size, &mut rng);
        }
    }
}

#[test]
fn a_plan_has_no_more_repeats_than_a_collected_edition_in_short_volumes() {
    let mut rng = Rng(10);
    for stories in [100, 300, 1000] {
        for size in [3, 6, 9] {
            check_collected(stories, stories, size, &mut rng);
        }
    }
}

/// Adds an edition that lacks five stories. Returns the repeats for someone who buys it, and then
/// chooses greedily.
fn add_nearly_complete(question: &mut Question, rng: &mut Rng) -> usize {
    let stories = all_but(5, &question.wanted, rng);
    let repeats = question.owned().iter().filter(|id| stories.contains(id)).count();
    publish(&mut question.catalog, stories);
    question.regular.owned.push(question.catalog.editions.last().unwrap().id.clone());
    let for_the_rest = question.greedy_repeats();
    question.regular.owned.pop();
    repeats + for_the_rest
}

#[test]
fn a_plan_is_no_worse_than_starting_from_one_of_several_nearly_complete_editions() {
    let mut rng = Rng(11);
    for (stories, editions) in [(100, 2), (200, 2), (200, 4), (400, 10)] {
        for _ in 0..3 {
            let mut question = Question::tangled(stories, stories, stories, 8, &mut rng).owning(5);
            let known =
                (0..editions).map(|_| add_nearly_complete(&mut question, &mut rng)).max().unwrap();
            let found = repeat_count(&question.plan());
            assert!(found <= known, "{stories} stories: {found} repeats, not {known}");
        }
    }
}
