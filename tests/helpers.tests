// Short ways for the tests to write ids.

import ../catalog { Edition, EditionId, StoryId }

// Each letter is a story.
pub fn stories(letters: Str) -> List<StoryId> {
  letters.char_list().map(letter => StoryId("{letter}"))
}

// Each word is an edition.
pub fn editions(names: Str) -> List<EditionId> { names.words().map(name => EditionId(name)) }

// Returns editions that are named for their stories, so that "bc" has B and C.
pub fn named_for_stories(names: Str) -> List<Edition> {
  editions(names).map(id => Edition { id, stories: stories(Text(id).upper_ascii()) })
}
