//! Two made-up series, which share the short story "Gull Light".
use crate::{id, ids};
use stet_shelf::{Catalog, Edition, Precedence, Series};

fn edition(name: &str, stories: &[&str]) -> Edition {
    Edition { id: id(name), stories: ids(stories) }
}

pub fn catalog() -> Catalog {
    Catalog {
        stories: ids(&["Low Water", "Slack Tide", "Flood", "Gull Light", "Kindling", "Ashfall"]),
        editions: vec![
            edition("Low Water (1988)", &["Low Water"]),
            edition("The Drowned Road", &["Low Water"]),
            edition("Slack Tide (2004)", &["Slack Tide", "Gull Light"]),
            edition("Flood (1993)", &["Flood"]),
            edition("The Tide Trilogy", &["Low Water", "Slack Tide", "Flood"]),
            edition("Kindling (2010)", &["Gull Light", "Kindling"]),
            edition("Ashfall (2012)", &["Ashfall"]),
        ],
        series: vec![
            Series {
                id: id("Tide"),
                stories: ids(&["Low Water", "Slack Tide", "Flood"]),
                side_stories: ids(&["Gull Light"]),
            },
            Series::with_defaults(id("Ember"), ids(&["Gull Light", "Kindling", "Ashfall"])),
        ],
        precedences: vec![Precedence { earlier: id("Slack Tide"), later: id("Gull Light") }],
    }
}

/// The price of each edition, in cents.
pub const PRICES: [(&str, u32); 7] = [
    ("Low Water (1988)", 800),
    ("The Drowned Road", 900),
    ("Slack Tide (2004)", 950),
    ("Flood (1993)", 900),
    ("The Tide Trilogy", 1500),
    ("Kindling (2010)", 700),
    ("Ashfall (2012)", 1200),
];
