//! Follows one regular through two visits to the sample shop.
use bookshop::{dollars, sample, Result, Shop};
use stet_shelf::{Plan, StoryId, Suggestion};

fn main() -> Result<()> {
    let catalog = sample::catalog();
    let mut shop = Shop::new(&catalog)?;
    for edition in &catalog.editions {
        shop.receive(&edition.id.0, 1)?;
    }
    for (edition, cents) in sample::PRICES {
        shop.set_price(edition, cents)?;
    }

    println!("Ann buys and reads The Drowned Road.");
    shop.sell("Ann", "The Drowned Road")?;
    shop.finish("Ann", "Low Water")?;
    print_stories("In The Tide Trilogy she has", &shop.overlap("Ann", "The Tide Trilogy")?.repeats);
    advise(&shop, "Ann", "Tide")?;
    advise_around(&shop, "Ann", "Tide", "Kindling (2010)")?;
    advise_around(&shop, "Ann", "Tide", "Low Water (1988)")?;
    read_on(&shop, "Ann", "Tide", Some(1000))?;
    read_on(&shop, "Ann", "Tide", Some(1500))?;

    println!("\nBo buys the last copies of Flood and Ashfall.");
    shop.sell("Bo", "Flood (1993)")?;
    shop.sell("Bo", "Ashfall (2012)")?;
    advise(&shop, "Ann", "Tide")?;
    advise(&shop, "Ann", "Ember")?;
    read_on(&shop, "Ann", "Ember", None)
}

fn advise(shop: &Shop, name: &str, series: &str) -> Result<()> {
    println!("{name} asks about {series}.");
    print_stories("  Next", &shop.next_stories(name, series)?);
    let gaps = shop.gaps(name, series)?;
    print_stories("  Gaps", &gaps.in_series);
    print_stories("  Gaps leading in", &gaps.leading_in);
    print_plan(&shop.suggest_books(name, series)?);
    Ok(())
}

fn advise_around(shop: &Shop, name: &str, series: &str, pick: &str) -> Result<()> {
    println!("{name} has picked {pick}, and asks what else {series} needs.");
    let plan = shop.suggest_books_around(name, series, pick)?;
    if !plan.books.first().is_some_and(|book| book.edition.0 == pick) {
        println!("  That book fills no gap or isn't in stock, so this plan is without it.");
    }
    print_plan(&plan);
    Ok(())
}

fn read_on(shop: &Shop, name: &str, series: &str, budget: Option<u64>) -> Result<()> {
    let limit = budget.map_or("no limit".into(), dollars);
    println!("{name} wants to read on in {series}, with {limit}.");
    let purchase = shop.read_on(name, series, budget)?;
    for each in &purchase.books {
        let label = format!("{} at {}", each.book.edition.0, dollars(each.price.into()));
        print_book(&label, &each.book);
    }
    let verdict = if purchase.is_best { "the best there is" } else { "the best that was found" };
    println!("  Total: {}, {verdict}", dollars(purchase.total));
    print_stories("  Within reach", &purchase.within_reach);
    for stop in &purchase.stops {
        println!("  {}", shop.describe_stop(stop));
    }
    Ok(())
}

fn print_plan(plan: &Plan) {
    for book in &plan.books {
        print_book(&book.edition.0, book);
    }
    print_stories("  Not in stock", &plan.unavailable);
}

fn print_book(label: &str, book: &Suggestion) {
    print_stories(&format!("  Buy {label} for"), &book.fills);
    print_stories("    It also adds", &book.extras);
    print_stories("    Already owned", &book.repeats);
    print_stories("    Also in a book above", &book.repeats_in_plan);
}

fn print_stories(label: &str, stories: &[StoryId]) {
    if !stories.is_empty() {
        let titles: Vec<&str> = stories.iter().map(|story| story.0.as_str()).collect();
        println!("{label}: {}", titles.join(", "));
    }
}
