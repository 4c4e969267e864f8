//! Follows one regular through two visits to the sample shop.
use bookshop::{sample, Result, Shop};
use stet_shelf::StoryId;

fn main() -> Result<()> {
    let catalog = sample::catalog();
    let mut shop = Shop::new(&catalog)?;
    for edition in &catalog.editions {
        shop.receive(&edition.id.0, 1)?;
    }

    println!("Ann buys and reads The Drowned Road.");
    shop.sell("Ann", "The Drowned Road")?;
    shop.finish("Ann", "Low Water")?;
    print_stories("In The Tide Trilogy she has", &shop.overlap("Ann", "The Tide Trilogy")?.repeats);
    advise(&shop, "Ann", "Tide")?;

    println!("\nBo buys the last copies of Flood and Ashfall.");
    shop.sell("Bo", "Flood (1993)")?;
    shop.sell("Bo", "Ashfall (2012)")?;
    advise(&shop, "Ann", "Tide")?;
    advise(&shop, "Ann", "Ember")
}

fn advise(shop: &Shop, name: &str, series: &str) -> Result<()> {
    println!("{name} asks about {series}.");
    print_stories("  Next", &shop.next_stories(name, series)?);
    let gaps = shop.gaps(name, series)?;
    print_stories("  Gaps", &gaps.in_series);
    print_stories("  Gaps leading in", &gaps.leading_in);

    let plan = shop.suggest_books(name, series)?;
    for book in &plan.books {
        print_stories(&format!("  Buy {} for", book.edition.0), &book.fills);
        print_stories("    It also adds", &book.extras);
        print_stories("    Already owned", &book.repeats);
        print_stories("    Also in a book above", &book.repeats_in_plan);
    }
    print_stories("  Not in stock", &plan.unavailable);
    Ok(())
}

fn print_stories(label: &str, stories: &[StoryId]) {
    if !stories.is_empty() {
        let titles: Vec<&str> = stories.iter().map(|story| story.0.as_str()).collect();
        println!("{label}: {}", titles.join(", "));
    }
}
