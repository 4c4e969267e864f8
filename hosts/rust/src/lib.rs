//! A small bookshop, which keeps its own records and asks the library about its regulars.
use std::collections::{BTreeMap, BTreeSet};
use std::error::Error;
use stet_shelf::{
    Catalog, Edition, EditionId, Gaps, Offer, Overlap, Plan, Purchase, Regular, Shelf, Stop,
    StoryId, Unknown,
};

pub mod sample;

pub type Result<T> = std::result::Result<T, Box<dyn Error>>;

/// Makes whichever kind of id is expected.
pub fn id<Id: From<String>>(name: &str) -> Id {
    name.to_string().into()
}

pub fn ids<Id: From<String>>(names: &[&str]) -> Vec<Id> {
    names.iter().map(|name| id(name)).collect()
}

pub fn dollars(cents: u64) -> String {
    format!("${}.{:02}", cents / 100, cents % 100)
}

/// Only records ids that are in the catalog. The shelf would refuse every question that had another.
pub struct Shop {
    shelf: Shelf,
    stories: BTreeSet<StoryId>,
    editions: Vec<Edition>,
    /// The number of copies of each edition in the catalog.
    stock: BTreeMap<EditionId, u32>,
    /// In cents. An edition isn't offered within a budget until it has a price.
    prices: BTreeMap<EditionId, u32>,
    regulars: BTreeMap<String, Regular>,
}

impl Shop {
    pub fn new(catalog: &Catalog) -> Result<Shop> {
        Ok(Shop {
            shelf: Shelf::new(catalog)?,
            stories: catalog.stories.iter().cloned().collect(),
            editions: catalog.editions.clone(),
            stock: catalog.editions.iter().map(|edition| (edition.id.clone(), 0)).collect(),
            prices: BTreeMap::new(),
            regulars: BTreeMap::new(),
        })
    }

    pub fn receive(&mut self, edition: &str, copies: u32) -> Result<()> {
        *self.stock.get_mut(&id(edition)).ok_or(Unknown::Edition(id(edition)))? += copies;
        Ok(())
    }

    pub fn set_price(&mut self, edition: &str, cents: u32) -> Result<()> {
        if !self.stock.contains_key(&id(edition)) {
            return Err(Unknown::Edition(id(edition)).into());
        }
        self.prices.insert(id(edition), cents);
        Ok(())
    }

    pub fn sell(&mut self, name: &str, edition: &str) -> Result<()> {
        match self.stock.get_mut(&id(edition)) {
            Some(copies) if *copies > 0 => *copies -= 1,
            _ => return Err(format!("{edition} is out of stock").into()),
        }
        self.enroll(name).owned.push(id(edition));
        Ok(())
    }

    pub fn finish(&mut self, name: &str, story: &str) -> Result<()> {
        let story = self.stories.get(&id(story)).ok_or(Unknown::Story(id(story)))?.clone();
        self.enroll(name).finished.push(story);
        Ok(())
    }

    pub fn next_stories(&self, name: &str, series: &str) -> Result<Vec<StoryId>> {
        Ok(self.shelf.next_stories(self.regular(name)?, &[id(series)])?)
    }

    pub fn gaps(&self, name: &str, series: &str) -> Result<Gaps> {
        Ok(self.shelf.gaps(self.regular(name)?, &[id(series)])?)
    }

    /// Suggests books on the shelves that fill a regular's gaps in one series, and those leading in.
    pub fn suggest_books(&self, name: &str, series: &str) -> Result<Plan> {
        let wanted = self.wanted(name, series)?;
        Ok(self.shelf.suggest_books(self.regular(name)?, &wanted, &self.in_stock())?)
    }

    /// The same, starting from the book in their hand, which is still stock until it's sold.
    pub fn suggest_books_around(&self, name: &str, series: &str, pick: &str) -> Result<Plan> {
        let wanted = self.wanted(name, series)?;
        let regular = self.regular(name)?;
        Ok(self.shelf.suggest_books_around(regular, &wanted, &self.in_stock(), &id(pick))?)
    }

    /// Says which books on the shelves get a regular furthest in one series, for this many cents.
    pub fn read_on(&self, name: &str, series: &str, budget: Option<u64>) -> Result<Purchase> {
        let on_hand = self.prices.iter().filter(|(edition, _)| self.stock[*edition] > 0);
        let offers: Vec<Offer> =
            on_hand.map(|(edition, &price)| Offer { edition: edition.clone(), price }).collect();
        Ok(self.shelf.read_on(self.regular(name)?, &[id(series)], &offers, budget)?)
    }

    /// What a regular is told about a story that their purchase stops at.
    pub fn describe_stop(&self, stop: &Stop) -> String {
        let story = &stop.story.0;
        match stop.price {
            Some(price) => format!("Stops at {story}, from {}", dollars(price.into())),
            None if self.is_on_the_shelves(&stop.story) => {
                format!("Stops at {story}, which is on the shelves, but has no price yet")
            }
            None => format!("Stops at {story}, which has to be ordered in"),
        }
    }

    pub fn overlap(&self, name: &str, edition: &str) -> Result<Overlap> {
        Ok(self.shelf.overlap(self.regular(name)?, &id(edition))?)
    }

    /// A regular's gaps of both kinds, in reading order.
    fn wanted(&self, name: &str, series: &str) -> Result<Vec<StoryId>> {
        let gaps = self.gaps(name, series)?;
        let gaps: BTreeSet<_> = gaps.in_series.into_iter().chain(gaps.leading_in).collect();
        let list = self.shelf.reading_list(&[id(series)])?;
        Ok(list.into_iter().filter(|story| gaps.contains(story)).collect())
    }

    fn in_stock(&self) -> Vec<EditionId> {
        let on_hand = self.stock.iter().filter(|(_, copies)| **copies > 0);
        on_hand.map(|(edition, _)| edition.clone()).collect()
    }

    fn is_on_the_shelves(&self, story: &StoryId) -> bool {
        self.editions.iter().any(|book| book.stories.contains(story) && self.stock[&book.id] > 0)
    }

    fn enroll(&mut self, name: &str) -> &mut Regular {
        self.regulars.entry(name.into()).or_default()
    }

    fn regular(&self, name: &str) -> Result<&Regular> {
        self.regulars.get(name).ok_or_else(|| format!("{name} isn't a regular").into())
    }
}

/// Runs the example in the project's README as a test.
#[cfg(doctest)]
#[doc = include_str!("../../../README.md")]
struct Readme;
