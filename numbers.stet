// Lists of numbered stories, as the searches for plans and for purchases both use them.

// Where the compiler can't see that a list is in order, it checks that at run time, which would
// slow the searches by a tenth. `merge` and `kept_where` are written so that it can see. After
// changing them, look at `stet review --guards`.
pub type Ascending = List<Size> where every at in 1..it.size { it[at - 1] < it[at] }

// Returns the union of two ascending lists.
pub fn merge(left: Ascending, right: Ascending) -> Ascending {
  claim every story: Size { result.has(story) == (left.has(story) or right.has(story)) }
  claim result.size == left.size + right.size - right.count(story => left.has(story))

  var merged = List<Size>(), at = 0
  merged.reserve(left.size + right.size)
  for done, story in left {
    invariant every each: Size {
      merged.has(each) == (left[..done].has(each) or right[..at].has(each))
    }

    // The list so far is in order, and ends below all that's left to merge.
    invariant every i in 1..merged.size { merged[i - 1] < merged[i] }
    invariant merged.size == 0 or (done > 0 and merged[merged.size - 1] == left[done - 1])
    invariant done == 0 or at == right.size or right[at] > left[done - 1]
    invariant merged.size == done + at - right[..at].count(each => left.has(each))

    while at < right.size and right[at] <= story {
      // Whichever story is pushed next, the list stays in ascending order.
      invariant every i in 1..merged.size { merged[i - 1] < merged[i] }
      invariant merged.size == 0 or merged[merged.size - 1] < story
      invariant merged.size == 0 or at == right.size or merged[merged.size - 1] < right[at]
      invariant merged.size == done + at - right[..at].count(each => left.has(each))

      if right[at] < story { merged.push(right[at]) }
      at += 1
    }

    merged.push(story)
  }

  prove right[at..].count(story => left.has(story)) == 0
  followed_by(merged, right, at)
}

// Adds the part of `rest` that begins at `start`.
fn followed_by(take first: Ascending, rest: Ascending, start: Size) -> Ascending {
  require start <= rest.size
  require first.size == 0 or start == rest.size or first[first.size - 1] < rest[start]

  var all: List<Size> = first
  all.extend(rest[start..])
  all
}

// Like `retain`, this reuses the list.
pub fn kept_where(take stories: Ascending, is_kept: pure fn(Size) -> Bool) -> Ascending {
  claim every story: Size {
    result.has(story) == ((old stories).has(story) and is_kept(story))
  }

  var kept: List<Size> = stories, count: Size = 0
  for at in 0..kept.size {
    // Those that are kept have been moved to the front. They're in order, as are those still to
    // come.
    invariant count <= at
    invariant every i in 1..count { kept[i - 1] < kept[i] }
    invariant every i in at + 1..kept.size { kept[i - 1] < kept[i] }
    invariant count == 0 or at == kept.size or kept[count - 1] < kept[at]
    invariant kept[at..] == (old stories)[at..]
    invariant kept[..count] == (old stories)[..at].filter(story => is_kept(story))

    story = kept[at]
    if is_kept(story) {
      kept[count] = story
      count += 1
    }
  }

  kept.truncate(count)
  kept
}

// Goes through the books in order, and drops each one whose needed stories are all in others that
// are left. Those stories are numbered below `story_count`.
pub fn without_needless(
  books: [Size],
  story_count: Size,
  needed_from: fn(Size) -> List<Size>,
) -> List<Size> {
  stories = books.map(book => needed_from(book))
  var copies = List.filled(story_count, 0), kept = List<Size>()
  for story in stories.flat_map(each => each) { copies[story] += 1 }
  for at, book in books {
    if stories[at].any(story => copies[story] == 1) {
      kept.push(book)
    } else {
      for story in stories[at] { copies[story] -= 1 }
    }
  }

  kept
}

// For each number below `count`, returns the positions of the items that have it, in order. Given
// books and their stories, that's the books that supply each story.
pub fn inverted<T>(items: [T], count: Size, numbers_of: fn(T) -> [Size]) -> List<List<Size>> {
  claim result.size == count
  claim every number: Size {
    number >= count or every position: Size {
      result[number].has(position)
        == (position < items.size and numbers_of(items[position]).has(number))
    }
  }

  var found = List.filled(count, List<Size>())
  for position, item in items {
    numbers = numbers_of(item)
    for done, number in numbers {
      invariant every each in 0..count {
        every other: Size {
          found[each].has(other)
            == ((other < position and numbers_of(items[other]).has(each))
              or (other == position and numbers[..done].has(each)))
        }
      }

      if found[number].last() != position { found[number].push(position) }
    }
  }

  found
}
