// Makes books for the tests of the searches.

import ./stock { Book }

pub fn book(owned_count: Size, take unowned: List<Size>) -> Book { Book { owned_count, unowned } }
